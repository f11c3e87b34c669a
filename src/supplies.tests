import json
import keys
import tasks
import server/scenarios
import server/test_db
import ./main as server
import ./samples { fryer, grill, minute, north, south }
import ./scene { admin, hire, supply, with_stadium }

with scenarios, Keys, keys.KeyChecks = scene.fake_keys()

test "a stand changes kitchens at half time" {
  with_stadium(() => {
    id = supply(north, grill, 0, none).int_at("id")
    expect supply(south, grill, 0, none).status() == 201
    expect supply(north, fryer, 45, none).text_at("code") == "already_supplied"

    ending = json.object().put("ends_at", minute(45)).finish()
    expect admin().patch("/supplies/{id}", ending).text_at("starts_at") == "{minute(0)}"
    expect supply(north, fryer, 45, none).status() == 201
    expect admin().patch("/supplies/{id}", `{"ends_at":null}`).text_at("code") == "already_supplied"

    second_half = admin().get("/supplies?stand_id={Int(north)}&from={minute(45)}")
    expect second_half.int_at("items.size") == 1
    expect second_half.int_at("items.0.kitchen_id") == Int(fryer)
  })
}

test "a supply that was canceled can be found, and reopened" {
  with_stadium(() => {
    id = supply(north, grill, 0, 90).int_at("id")
    _ = admin().patch("/supplies/{id}", json.object().put("ends_at", minute(0)).finish())

    listed = admin().get("/supplies?stand_id={Int(north)}")
    expect listed.int_at("items.size") == 1 and listed.int_at("items.0.id") == id
    expect admin().patch("/supplies/{id}", `{"ends_at":null}`).json_at("ends_at") == "null"
  })
}

test "of two kitchens that are given a stand at once, one gets it" {
  with_stadium(() => {
    statuses = tasks.map([grill, fryer], kitchen => supply(north, kitchen, 0, 90).status())
    expect statuses.sorted() == [201, 409]
  })
}

test "a supply needs a stand, a kitchen and a start before its end" {
  with_stadium(() => {
    expect supply(north, south, 0, 90).text_at("code") == "no_such_kitchen"
    expect supply(fryer, grill, 0, 90).text_at("code") == "no_such_stand"
    expect supply(north, grill, 90, 0).status() == 400
    expect supply(north, grill, 90, 90).status() == 400
  })
}

// A line's `recorded_at` is left out.
data Line is Json {
  starts_at: Moment,
  ends_at: Moment?,
  recorded_by: Int?,
  token_issuers: List<Int>?,
}

fn Line.new(from: Int, to: Int?, recorded_by: Int?, take token_issuers: List<Int>?) -> Line {
  Line { starts_at: minute(from), ends_at: to.map(minute), recorded_by, token_issuers }
}

fn history_of(id: Int) -> List<Line> {
  reply = admin().get("/supplies/{id}/history")
  expect reply.status() == 200
  json.decode<List<Line>>(reply.json_at("items"))
}

test "a supply's history shows who added it and who canceled it" {
  with_stadium(() => {
    (sam, ann) = (hire("sam", :supervisor), hire("ann", :worker))
    id = supply(north, grill, 0, 240, supervisor: sam.client).int_at("id")
    _ = admin().patch("/supplies/{id}", json.object().put("ends_at", minute(0)).finish())
    too_early = json.object().put("ends_at", minute(-1)).finish()
    expect admin().patch("/supplies/{id}", too_early).status() == 400

    expect history_of(id) == [Line(0, 240, sam.id, [1]), Line(0, 0, 1, [])]
    expect ann.client.get("/supplies/{id}/history").status() == 403
    expect sam.client.get("/supplies/99/history").status() == 404

    first = sam.client.get("/supplies/{id}/history?limit=1")
    second = sam.client.get("/supplies/{id}/history?after={first.text_at("next")}")
    expect [first, second].map(page => page.int_at("items.0.recorded_by")) == [sam.id, 1]
    expect first.text_at("items.0.recorded_at").starts_with("2027-03-01T09:00")
  })
}

test "changes to a supply that come at once each add a line, unless they're refused" {
  with_stadium(() => {
    (meg, sam) = (hire("meg", :manager), hire("sam", :supervisor))
    editors = [meg.client, sam.with_token_from(meg).client, admin()]
    id = supply(north, grill, 0, 40).int_at("id")
    _ = supply(north, fryer, 90, none)

    changes = [("starts_at", 10), ("ends_at", 50), ("ends_at", 91)]
    statuses = simulate(only: [], () => tasks.map_index(3, i => {
      body = json.object().put(changes[i].0, minute(changes[i].1)).finish()
      editors[i].patch("/supplies/{id}", body).status()
    }))

    expect statuses == [200, 200, 409]
    (added, lines) = (Line(0, 40, 1, []), history_of(id))
    expect lines == [added, Line(10, 40, meg.id, [1]), Line(10, 50, sam.id, [1, meg.id])]
      or lines == [added, Line(0, 50, sam.id, [1, meg.id]), Line(10, 50, meg.id, [1])]
  })
}

test "a supply from before histories were kept begins with an unsigned line" {
  rows: Sql = """
    insert into place (name, kind) values ('North', 'stand'), ('Grill', 'kitchen');
    insert into supply (stand_id, kitchen_id, starts_at, ends_at)
    values (1, 2, '2027-02-28 15:00Z', '2027-02-28 15:00Z'), (1, 2, '2027-02-28 15:10Z', null)
    """

  old_build = scene.migrations_before("create table supply_version")
  test_db.run(server.main, old_build, inserts: [rows], () => {
    _ = admin().patch("/supplies/2", json.object().put("ends_at", minute(90)).finish())
    expect history_of(1) == [Line(0, 0, none, none)]
    expect history_of(2) == [Line(10, none, none, none), Line(10, 90, 1, [])]
    for field in ["recorded_by", "token_issuers", "recorded_at"] {
      expect admin().get("/supplies/1/history").json_at("items.0.{field}") == "null"
    }
  })
}
