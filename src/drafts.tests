import keys
import server/scenarios
import server/test_db
import ./payroll { even_lines, lines_of, preview, totals_of, with_first_match }
import ./samples { december, minute, north, south }
import ./scene { admin, assign, tip }

with scenarios, Keys, keys.KeyChecks = scene.fake_keys()

test "a preview gives the run that would be made, and saves nothing" {
  with_first_match(_ => {
    saved = test_db.read_rows()
    shown = preview(december(6))
    expect shown.json_at("from") == "null" and shown.json_at("open_assignments") == "[]"
    expect totals_of(shown) == (1400, 400, 1000) and lines_of(shown) == even_lines
    expect test_db.read_rows() == saved
  })
}

test "a run's time can be from the earliest up to now, and leaves out an order at that time" {
  with_first_match(_ => {
    ordered_at = minute(december(5, 15))
    for (through, tipped) in [
      (Moment.epoch(), 0),
      (ordered_at, 0),
      (ordered_at + 1us, 1400),
      (Clock.now(), 1400),
    ] {
      expect admin().get("/pay-runs/preview?through={through}").int_at("tipped_cents") == tipped
    }

    for query in ["", "?through=", "?through={Clock.now() + 1m}"] {
      expect admin().get("/pay-runs/preview{query}").status() == 400
    }
  })
}

test "a preview lists each assignment with no end that starts before its time" {
  with_first_match(stadium => {
    supervising = assign(stadium.cy, south, :supervisor, december(6) - 1, none)
    _ = assign(stadium.cy, south, :cashier, december(6), none)
    _ = assign(stadium.cy, south, :cashier, december(5), december(7))
    forgotten = assign(stadium.ann, north, :cashier, december(2), none)

    listed = json.decode<List<Assignment>>(preview(december(6)).json_at("open_assignments"))
    expect listed.map(job => job.id) == [supervising, forgotten]
  })
}

fn fingerprint(day: Int = 6) -> Text { preview(december(day)).text_at("fingerprint") }

test "a fingerprint changes just when the times, lines or amounts do" {
  with_first_match(stadium => {
    var seen: List<Text> = [fingerprint(), fingerprint(7)]
    _ = tip(stadium.north_register, "later", december(12), 600)
    _ = assign(stadium.cy, north, :cashier, december(5, 16), none)
    same_moment = admin().get("/pay-runs/preview?through=2026-12-05T19:00:00-05:00")
    expect fingerprint() == seen[0] and same_moment.text_at("fingerprint") == seen[0]

    // The first of these changes only the totals, and the second only the lines.
    _ = tip(stadium.north_register, "pooled", december(4), 1)
    seen.push(fingerprint())
    payroll.correct_bos_start()
    seen.push(fingerprint())
    expect Set.of(seen).size == 4
  })
}
