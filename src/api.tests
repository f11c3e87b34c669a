import keys
import server/scenarios
import ./ids { PlaceId }
import ./samples { grill, minute }
import ./scene { admin, hire, with_stadium }

with scenarios, Keys, keys.KeyChecks = scene.fake_keys()

// Saves a supply and an assignment that have these times.
fn save_records(worker: scene.Person, from: Int, to: Int?) {
  place = json.object().put("name", "{from} to {to else -1}").put("kind", "stand").finish()
  stand = PlaceId(admin().post("/places", place).int_at("id"))
  supply = scene.supply(stand, grill, from, none).int_at("id")
  job = scene.assign(worker, stand, :cashier, from, none)

  ending = json.object().put("ends_at", minute(to else return))
  expect admin().patch("/supplies/{supply}", ending.finish()).status() == 200
  expect admin()
      .post("/assignments/{job}/corrections", ending.put("reason", "left").finish())
      .status()
    == 200
}

data Listed is Json { id: Int }

test "a list has each record that starts in its period or is under way then, even if canceled" {
  with_stadium(() => {
    (ann, spans) = (hire("ann", :worker), samples.all_spans(3))
    for (from, to) in spans { save_records(ann, from, to) }

    for (from, to) in spans.filter(((from, to)) => to != from) {
      var expected = List<Int>()
      for i, (start, end) in spans {
        is_there = if start < from { from < (end else 9) } else { start < (to else 9) }
        if is_there { expected.push(i + 1) }
      }

      query = "from={minute(from)}" + if to is some(end) { "&to={minute(end)}" } else { "" }
      for list in ["/assignments", "/supplies"] {
        items = json.decode<List<Listed>>(admin().get("{list}?{query}").json_at("items"))
        expect (list, items.map(item => item.id)) == (list, expected)
      }
    }
  })
}
