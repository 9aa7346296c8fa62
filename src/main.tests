// Starts the real server on a simulated network, disk and clock, for the tests in src/scenes/.
import server/scenarios { run_command, start }

// The admin is called "admin". Everyone's password is their name, and then " password".
pub fn with_server(scene: fn()) {
  scenarios.run(main, settings: ["ADMIN_NAME=admin", "ADMIN_PASSWORD=admin password"], scene)
}

// Stands for the builds that gave every admin the role 1.
fn earlier_build(_program: Str) -> u8 {
  with saved_state.Store = saved_state_disk.open(database, saved_state.Options {}) {
    members.add_admin_from_env("ADMIN_NAME", "ADMIN_PASSWORD", database, 1)
    database.close()
  } catch _ {
    return 1
  }

  0
}

// Starts the server on data in which such a build has stored these admins.
pub fn with_earlier_admins(names: [Str], scene: fn()) {
  scenarios.run(main, autostart: false, other_programs: earlier_build, scene: () => {
    for name in names {
      variables = "DATA=data ADMIN_NAME={name} ADMIN_PASSWORD='{name} password'"
      expect run_command(variables, program: "earlier").exit_code == 0
    }

    start([])
    scene()
  })
}
