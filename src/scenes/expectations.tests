// Defining and removing expectations.
import json
import server/scenarios { Reply, TestClient }
import ../main { with_server }
import ../samples { ack_in_time }
import ./helpers { define, log_in }

test "an expectation is listed as it was defined, and a senseless one is refused" with scenarios {
  with_server(() => {
    admin = log_in("admin")
    _ = define(admin, ack_in_time)
    expect admin.get("/expectations").json_at("expectations.0.pattern")
      == `{"type":"within","call":"ack","trigger":"webhook","seconds":60}`

    for pattern in [
      `{"type":"before","call":"verify","trigger":"verify"}`,
      `{"type":"within","call":"ack","trigger":"webhook","seconds":-1}`,
      `{"type":"within","call":"ack","trigger":"webhook"}`,
      `{"type":"sometimes","call":"ack","trigger":"webhook"}`,
    ] {
      expect admin.post("/expectations", `{"title":"Odd","pattern":` + pattern + "}").status()
        == 400
    }
  })
}

fn post_expectation(admin: TestClient, title: Str, seconds: Int) -> Reply {
  pattern = json.object().put("type", "within").put("call", "ack").put("trigger", "webhook")
  body = json.object().put("title", title).object("pattern", pattern.put("seconds", seconds))
  admin.post("/expectations", body.finish())
}

test "there can be 50 expectations, each with 200 characters and 366 days" with scenarios {
  with_server(() => {
    admin = log_in("admin")
    (title, seconds) = ("é".repeat(200), 31_622_400)
    expect post_expectation(admin, " ", seconds).status() == 400
    expect post_expectation(admin, title + "é", seconds).status() == 400
    expect post_expectation(admin, title, seconds + 1).status() == 400

    defined = List.filled_by(50, _ => post_expectation(admin, title, seconds))
    expect defined.all(reply => reply.status() == 201)
    refused = post_expectation(admin, title, seconds)
    expect refused.status() == 409 and refused.text_at("error") == "too_many"

    expect admin.delete("/expectations/{defined[0].text_at("id")}").status() == 204
    expect post_expectation(admin, title, seconds).status() == 201
  })
}
