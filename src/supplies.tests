import json
import keys
import tasks
import server/scenarios
import ./samples { fryer, grill, minute, north, south }
import ./scene { admin, supply, with_stadium }

with scenarios, Keys, keys.KeyChecks = scene.fake_keys()

test "a stand changes kitchens at half time" {
  with_stadium(() => {
    id = supply(north, grill, 0, none).int_at("id")
    expect supply(south, grill, 0, none).status() == 201
    expect supply(north, fryer, 45, none).text_at("code") == "already_supplied"

    ending = json.object().put("ends_at", minute(45)).finish()
    expect admin().patch("/supplies/{id}", ending).text_at("starts_at") == "{minute(0)}"
    expect supply(north, fryer, 45, none).status() == 201
    expect admin().patch("/supplies/{id}", `{"ends_at":null}`).text_at("code") == "already_supplied"

    second_half = admin().get("/supplies?stand_id={Int(north)}&from={minute(45)}")
    expect second_half.int_at("items.size") == 1
    expect second_half.int_at("items.0.kitchen_id") == Int(fryer)
  })
}

test "a supply that was canceled can be found, and reopened" {
  with_stadium(() => {
    id = supply(north, grill, 0, 90).int_at("id")
    _ = admin().patch("/supplies/{id}", json.object().put("ends_at", minute(0)).finish())

    listed = admin().get("/supplies?stand_id={Int(north)}")
    expect listed.int_at("items.size") == 1 and listed.int_at("items.0.id") == id
    expect admin().patch("/supplies/{id}", `{"ends_at":null}`).json_at("ends_at") == "null"
  })
}

test "of two kitchens that are given a stand at once, one gets it" {
  with_stadium(() => {
    statuses = tasks.map([grill, fryer], kitchen => supply(north, kitchen, 0, 90).status())
    expect statuses.sorted() == [201, 409]
  })
}

test "a supply needs a stand, a kitchen and a start before its end" {
  with_stadium(() => {
    expect supply(north, south, 0, 90).text_at("code") == "no_such_kitchen"
    expect supply(fryer, grill, 0, 90).text_at("code") == "no_such_stand"
    expect supply(north, grill, 90, 0).status() == 400
    expect supply(north, grill, 90, 90).status() == 400
  })
}
