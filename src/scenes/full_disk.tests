// What can still be done when the disk is full.
import server/scenarios { TestClient, count_writes_containing, main_host, served_routes, wait }
import ../main { with_server }
import ../samples { second, verify_first }
import ./helpers { add_engineer, add_gateway, call, define, issue_key, log_in, report, summary }

// Uses up the disk's free space, which leaves only the store's reserve.
fn fill_disk(gateway: TestClient) {
  main_host().edit_disk(disk => { disk.free_bytes = 0 })
  expect report(gateway, List.filled_by(400, n => call("filler-{n}", "other", second(0)))).status()
    == 507
  wait(5s)
}

test "on a full disk, a report is refused just if it has a new event or a `reported_to`"
    with scenarios {
  with_server(() => {
    lagos = add_gateway(log_in("admin"), "lagos")
    ack = call("p1", "ack", second(0))
    _ = report(lagos, [ack], second(9))
    fill_disk(lagos)
    expect report(lagos, []).status() == 200 and report(lagos, [ack]).status() == 200
    expect report(lagos, [], second(each(9, 10))).status() == 507
  })
}

test "on a full disk, an expectation can be removed, and its cases are deleted" with scenarios {
  set_time_limit(2m)
  with_server(() => {
    admin = log_in("admin")
    _ = add_engineer(admin, "ada")
    (ada, lagos) = (log_in("ada"), add_gateway(admin, "lagos"))
    id = define(admin, verify_first)
    for batch in 0..3 {
      _ = report(lagos, List.filled_by(400, n => call("p{batch}-{n}", "fulfill", second(10))))
    }

    wait(5s)
    expect summary(admin).totals.triggered == 1_200
    fill_disk(lagos)
    expect ada.delete("/expectations/{id}").status() == 204

    // No route shows those cases now. But the steps that delete them are saved while the disk is
    // still full, and leave nothing to do once there's room.
    at_removal = count_writes_containing(id)
    wait(1m)
    while_full = count_writes_containing(id)
    main_host().edit_disk(disk => { disk.free_bytes = 1 << 30 })
    wait(2m)
    expect at_removal < while_full and count_writes_containing(id) == while_full
  })
}

test "every route that removes something works on a full disk" with scenarios {
  set_time_limit(2m)
  with_server(() => {
    admin = log_in("admin")
    bo = add_engineer(admin, "bo")
    _ = add_engineer(admin, "ada")
    (ada, lagos) = (log_in("ada"), add_gateway(admin, "lagos"))
    gateway_key = admin.get("/gateways/lagos/keys").text_at("keys.0.id")
    merchant_key = issue_key(admin, "/merchants/buka").id
    paths = Map.of_pairs([
      ("/engineers/:id", "/engineers/{bo}"),
      ("/expectations/:id", "/expectations/{define(admin, verify_first)}"),
      ("/gateways/:name", "/gateways/lagos"),
      ("/gateways/:name/keys/:id", "/gateways/lagos/keys/{gateway_key}"),
      ("/merchants/:name/keys/:id", "/merchants/buka/keys/{merchant_key}"),
    ])

    removals = served_routes().filter(((method, _)) => method == "DELETE")
    route = removals[each(0..removals.size)].1
    path = paths.get(route) else panic("give the new route something to remove")
    wait(5s)
    fill_disk(lagos)

    // The store lets more of an admin's changes through, so the admin does only what others can't.
    caller = if route == "/engineers/:id" { admin } else { ada }
    expect caller.delete(path).status() == 204
  })
}
