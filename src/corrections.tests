import keys
import tasks
import server/scenarios
import ./samples { minute, north }
import ./scene { add_register, admin, agree, assign, hire, tip, with_stadium }

with scenarios, Keys, keys.KeyChecks = scene.fake_keys()

fn clock_in_at(at: Int) -> Text {
  json.object().put("starts_at", minute(at)).put("reason", "the badge reader was down").finish()
}

test "a corrected clock-in changes the statement, and shows in the history" {
  with_stadium(() => {
    ann = hire("ann", :worker)
    agree(0)
    id = assign(ann, north, :cashier, 50, 90)
    _ = tip(add_register(north), "a", 45, 200)
    expect ann.client.get("/statement").int_at("earned_cents") == 0

    expect admin().post("/assignments/{id}/corrections", clock_in_at(40)).status() == 200
    expect ann.client.get("/statement").int_at("earned_cents") == 200
    versions = ann.client.get("/assignments/{id}/history")
    expect versions.text_at("items.1.reason") == "corrected: the badge reader was down"

    // A clock-in can't be after the clock-out, but one at the same time cancels the assignment.
    expect admin().post("/assignments/{id}/corrections", clock_in_at(91)).status() == 400
    expect admin().post("/assignments/{id}/corrections", clock_in_at(90)).status() == 200
    expect ann.client.get("/statement").int_at("stretches.size") == 0
    expect ann.client.get("/assignments").int_at("items.0.id") == id
  })
}

test "a manager can't correct their own clock-in" {
  with_stadium(() => {
    meg = hire("meg", :manager)
    id = assign(meg, north, :cashier, 50, 90)
    expect meg.client.post("/assignments/{id}/corrections", clock_in_at(0)).status() == 404
  })
}

test "a correction and a clock-out that come at once both count" {
  with_stadium(() => {
    id = assign(hire("ann", :worker), north, :cashier, 50, none)
    calls = [
      ("corrections", clock_in_at(40)),
      ("end", json.object().put("at", minute(90)).finish()),
    ]
    statuses = tasks.map(
      calls,
      ((action, body)) => admin().post("/assignments/{id}/{action}", body).status(),
    )
    expect statuses == [200, 200]

    job = json.decode<Assignment>(admin().get("/assignments").json_at("items.0"))
    expect job.span() == samples.minutes(40, 90)
  })
}
