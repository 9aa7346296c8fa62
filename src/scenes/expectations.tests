// Defining and removing expectations.
import server/scenarios
import ../main { with_server }
import ../samples { ack_in_time }
import ./helpers { define, log_in }

test "an expectation is listed as it was defined, and a senseless one is refused" with scenarios {
  with_server(() => {
    admin = log_in("admin")
    _ = define(admin, ack_in_time)
    expect admin.get("/expectations").json_at("expectations.0.pattern")
      == `{"type":"within","call":"ack","trigger":"webhook","seconds":60}`

    for pattern in [
      `{"type":"before","call":"verify","trigger":"verify"}`,
      `{"type":"within","call":"ack","trigger":"webhook","seconds":-1}`,
      `{"type":"within","call":"ack","trigger":"webhook"}`,
      `{"type":"sometimes","call":"ack","trigger":"webhook"}`,
    ] {
      expect admin.post("/expectations", `{"title":"Odd","pattern":` + pattern + "}").status()
        == 400
    }
  })
}
