// Whether a merchant's fix has held.
import server/scenarios { wait }
import ../main { with_server }
import ../samples { ack_in_time, no_retry, second }
import ./helpers {
  add_gateway, call, declare_fix, define, fix_status, issue_key, log_in, report, totals_of,
}

test "a fix has held once a later case is confirmed, until the mistake returns" with scenarios {
  with_server(() => {
    admin = log_in("admin")
    (lagos, buka) = (add_gateway(admin, "lagos"), issue_key(admin, "/merchants/buka").client)
    id = define(admin, ack_in_time)
    wait(5s)

    // This mistake was made before the fix, though its deadline comes after.
    _ = report(lagos, [call("p1", "webhook", second(99))], second(200))
    expect declare_fix(buka, id, Clock.now() + 1h).status() == 400
    expect declare_fix(buka, id, second(100)).text_at("status") == "unproven"

    _ = report(
      lagos,
      [call("p2", "webhook", second(200)), call("p2", "ack", second(201))],
      second(260),
    )
    expect fix_status(buka, id) == "unproven"
    _ = report(lagos, [call("p3", "webhook", second(300))], second(301))
    expect fix_status(buka, id) == "held"
    _ = report(lagos, [], second(361))
    expect buka.get("/merchants/buka").json_at("expectations.0.fix")
      == `{"at":"2027-01-01T00:01:40.000Z","status":"relapsed",`
        + `"since":{"triggered":2,"kept":1,"broken":1,"pending":0},"is_catching_up":false}`

    expect buka.put("/merchants/buka/expectations/{id}/fix", "\{}").text_at("status") == "unproven"
    expect totals_of(buka) == (3, 1, 2, 0)
  })
}

test "a retry since the fix is a relapse, even of a payment from before it" with scenarios {
  with_server(() => {
    admin = log_in("admin")
    lagos = add_gateway(admin, "lagos")
    id = define(admin, no_retry)
    wait(5s)

    _ = report(lagos, [
      call("p1", "success", second(0)),
      call("p1", "retry", second(5)),
      call("p2", "success", second(100)),
    ])
    _ = report(lagos, [], second(701))
    expect declare_fix(admin, id, second(100)).text_at("status") == "held"
    _ = report(lagos, [call("p1", "retry", second(800))])
    expect fix_status(admin, id) == "relapsed"
  })
}
