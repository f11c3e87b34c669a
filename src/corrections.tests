import keys
import tasks
import server/scenarios { TestClient }
import ./samples { minute, north, south }
import ./scene { add_register, admin, agree, assign, hire, tip, with_stadium }

with scenarios, Keys, keys.KeyChecks = scene.fake_keys()

fn clock_in_at(at: Int) -> Text {
  json.object().put("starts_at", minute(at)).put("reason", "the badge reader was down").finish()
}

test "a corrected clock-in changes the statement, and shows in the history" {
  with_stadium(() => {
    ann = hire("ann", :worker)
    agree(0)
    id = assign(ann, north, :cashier, 50, 90)
    _ = tip(add_register(north), "a", 45, 200)
    expect ann.client.get("/statement").int_at("earned_cents") == 0

    expect admin().post("/assignments/{id}/corrections", clock_in_at(40)).status() == 200
    expect ann.client.get("/statement").int_at("earned_cents") == 200
    versions = ann.client.get("/assignments/{id}/history")
    expect versions.text_at("items.1.reason") == "corrected: the badge reader was down"

    // A clock-in can't be after the clock-out, but one at the same time cancels the assignment.
    expect admin().post("/assignments/{id}/corrections", clock_in_at(91)).status() == 400
    expect admin().post("/assignments/{id}/corrections", clock_in_at(90)).status() == 200
    expect ann.client.get("/statement").int_at("stretches.size") == 0
    expect ann.client.get("/assignments").int_at("items.0.id") == id
  })
}

test "a manager can't correct their own clock-in" {
  with_stadium(() => {
    meg = hire("meg", :manager)
    id = assign(meg, north, :cashier, 50, 90)
    expect meg.client.post("/assignments/{id}/corrections", clock_in_at(0)).status() == 404
  })
}

test "a correction and a clock-out that come at once both count" {
  with_stadium(() => {
    id = assign(hire("ann", :worker), north, :cashier, 50, none)
    calls = [
      ("corrections", clock_in_at(40)),
      ("end", json.object().put("at", minute(90)).finish()),
    ]
    statuses = tasks.map(
      calls,
      ((action, body)) => admin().post("/assignments/{id}/{action}", body).status(),
    )
    expect statuses == [200, 200]

    job = json.decode<Assignment>(admin().get("/assignments").json_at("items.0"))
    expect job.span() == samples.minutes(40, 90)
  })
}

data Moved { at_north: Int, at_south: Int, north_register: TestClient }

// Ann and Bo are cashiers at North and Cy is one at South, for four hours. Ann moves to South at
// minute 120, and each stand takes a tip ten minutes before that.
fn move_ann() -> Moved {
  (ann, bo, cy) = (hire("ann", :worker), hire("bo", :worker), hire("cy", :worker))
  agree(0)
  at_north = assign(ann, north, :cashier, 0, 240)
  _ = assign(bo, north, :cashier, 0, 240)
  _ = assign(cy, south, :cashier, 0, 240)
  move = json.object().put("at", minute(120)).put("place_id", south).finish()
  at_south = admin().post("/assignments/{at_north}/move", move).int_at("id")

  north_register = add_register(north)
  _ = tip(north_register, "a", 110, 600)
  _ = tip(add_register(south), "a", 110, 1000)
  expect payouts() == [300, 300, 1000]
  Moved { at_north, at_south, north_register }
}

// Ann's, Bo's and Cy's.
fn payouts() -> List<Int> {
  paid = admin().get("/payouts")
  List.filled_by(3, i => paid.int_at("workers.{i}.earned_cents"))
}

fn history_size(id: Int) -> Int {
  admin().get("/assignments/{id}/history").int_at("items.size")
}

test "someone who really moved earlier isn't paid at both counters" {
  with_stadium(() => {
    Moved { at_north, at_south, .. } = move_ann()
    expect [at_north, at_south].map(history_size) == [2, 1]

    expect admin().post("/assignments/{at_south}/corrections", clock_in_at(105)).status() == 200
    expect payouts() == [500, 600, 500]
    expect [at_north, at_south].map(history_size) == [3, 2]
    expect admin().get("/assignments/{at_north}/history").text_at("items.2.reason")
      == "corrected: the badge reader was down"
  })
}
