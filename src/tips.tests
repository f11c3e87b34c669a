import keys
import tasks
import server/scenarios
import server/test_db
import ./samples { north, south }
import ./scene { add_register, admin, tip, with_stadium }

with scenarios, Keys, keys.KeyChecks = scene.fake_keys()

fn saved_count() -> Int { test_db.rows("select id from tip").size }

test "a tip that's sent several times at once counts once" {
  with_stadium(() => {
    register = add_register(north)
    ids = tasks.map_index(4, _ => tip(register, "a", 45, 200).int_at("id"))
    expect ids.all(id => id == ids[0]) and saved_count() == 1
  })
}

test "a tip counts once when it's sent again after a fault" {
  set_time_limit(5m)
  with_stadium(() => {
    register = add_register(north)
    first = simulate(() => tip(register, "a", 45, 200))
    if first.end is :status(201) { expect saved_count() == 1 }

    expect scenarios.becomes_true(1m, () => tip(register, "a", 45, 200).end is :status(201))
    expect saved_count() == 1
  })
}

test "a tip can be sent again though its time is finer than the database keeps" {
  with_stadium(() => {
    register = add_register(north)
    body = `{"order_id":"a","ordered_at":"2027-02-28T16:45:00.999999999+01:00","cents":200}`
    for _ in 0..2 { expect register.post("/tips", body).status() == 201 }
    expect saved_count() == 1
  })
}

test "an order has one tip, though another register may use its id" {
  with_stadium(() => {
    register = add_register(north)
    expect tip(register, "a", 45, 200).int_at("stand_id") == Int(north)
    expect tip(register, "a", 45, 300).text_at("code") == "order_reused"
    expect tip(register, "a", 46, 200).text_at("code") == "order_reused"
    expect tip(add_register(south), "a", 45, 300).int_at("stand_id") == Int(south)
    expect saved_count() == 2
  })
}

test "a tip needs a register, a positive amount and a time that has come" {
  with_stadium(() => {
    register = add_register(north)
    expect tip(admin(), "a", 45, 200).status() == 403
    for cents in [-1, 0, 100_000_001] { expect tip(register, "a", 45, cents).status() == 400 }

    scene_begins = 18 * 60
    expect tip(register, "a", scene_begins + 6, 200).text_at("code") == "future_order"
    expect tip(register, "a", scene_begins + 5, 200).status() == 201
  })
}
