import keys
import tasks
import server/scenarios { Reply }
import server/test_db
import ./payroll {
  Stadium, december, even_lines, lines_of, pay, preview, totals_of, with_first_match,
}
import ./samples { minute, minutes, north, south }
import ./scene { admin, assign, hire, tip }

with scenarios, Keys, keys.KeyChecks = scene.fake_keys()

fn expect_conflict(code: Str, request: fn() -> Reply) {
  saved = test_db.read_rows()
  reply = request()
  expect reply.status() == 409 and reply.text_at("code") == code
  expect test_db.read_rows() == saved
}

test "a run pays what its preview showed, and says who made it" {
  with_first_match(_ => {
    (meg, shown) = (hire("Meg", :manager), preview(december(6)))
    expect admin().get("/pay-runs").json_at("items") == "[]"

    run = pay(december(6), by: meg.client)
    expect run.status() == 201 and lines_of(run) == even_lines
    for field in ["from", "through", "tipped_cents", "pooled_cents", "pay_cents", "lines"] {
      expect run.json_at(field) == shown.json_at(field)
    }

    expect run.int_at("recorded_by") == meg.id and run.json_at("token_issuers") == "[1]"
    expect run.int_at("id") == 1 and run.is_time_near("recorded_at", 0s)
    expect not [`"id"`, "recorded", "token_issuers"].any(field => shown.body.contains(field))
  })
}

fn change_the_past_and_play_again(stadium: Stadium) {
  payroll.correct_bos_start()
  _ = payroll.work_shift(stadium.cy, south, 5)
  expect tip(stadium.north_register, "late", december(5, 14) + 30, 200).status() == 201
  stadium.play(12, 600)
  expect admin().delete("/accounts/{stadium.cy.id}/token").status() == 204
}

test "the next run settles late changes, even for someone who has left" {
  with_first_match(stadium => {
    first = pay(december(6))
    change_the_past_and_play_again(stadium)

    second = pay(december(13))
    expect second.json_at("from") == first.json_at("through")
      and totals_of(second) == (2200, 0, 1400)
    expect lines_of(second) == [
      ("Ann", (300, 700, 0, 1000, 0)),
      ("Bo", (300, -500, 0, 0, 200)),
      ("Cy", (0, 400, 0, 400, 0)),
    ]

    expect [1, 2].map(id => admin().get("/pay-runs/{id}").body) == [first.body, second.body]
    expect admin().get("/pay-runs/3").status() == 404

    payouts = admin().get("/payouts?to={minute(december(6))}")
    expect List.filled_by(3, i => payouts.int_at("workers.{i}.earned_cents")) == [1200, 0, 400]
  })
}

test "an overpayment comes out of that person's later pay" {
  with_first_match(stadium => {
    _ = pay(december(6))
    change_the_past_and_play_again(stadium)
    _ = pay(december(13))
    expect lines_of(pay(december(14))) == [("Bo", (0, 0, 200, 0, 200))]

    stadium.play(19, 1000)
    last = pay(december(20))
    expect totals_of(last) == (3200, 0, 800)
    expect lines_of(last) == [("Ann", (500, 0, 0, 500, 0)), ("Bo", (500, 0, 200, 300, 0))]
    expect payroll.payslips(stadium.bo).map(line => line.pay_cents) == [500, 0, 0, 300]
    expect payroll.payslips(stadium.ann).map(line => line.pay_cents) == [500, 1000, 500]
  })
}

test "of two managers who pay the same time at once, only one does" {
  with_first_match(_ => {
    managers = [hire("Meg", :manager), hire("Max", :manager)]
    empty = pay(december(5, 15))
    expect lines_of(empty).is_empty() and totals_of(empty) == (0, 0, 0)

    replies =
      simulate(only: [], () => tasks.map(managers, each => pay(december(6), by: each.client)))
    [made, refused] = replies.sorted_by(reply => reply.status()) else panic("two were sent")
    expect made.status() == 201 and lines_of(made) == even_lines
    expect refused.status() == 409 and refused.text_at("code") == "already_paid"

    for day in [5, 6] {
      expect_conflict("already_paid", () => preview(december(day)))
      expect_conflict("already_paid", () => pay(december(day)))
    }

    for body in [`{"through":"9000-01-01T00:00:00Z"}`, `{}`] {
      expect admin().post("/pay-runs", body).status() == 400
    }

    expect admin().get("/pay-runs").int_at("items.size") == 2
  })
}

test "a forgotten clock-out stops a run" {
  with_first_match(stadium => {
    _ = scene.correct(payroll.bos_shift, minutes(december(5, 14), none))
    expect preview(december(6)).int_at("open_assignments.0.id") == payroll.bos_shift
    expect_conflict("open_assignments", () => pay(december(6)))

    clock_out = json.object().put("at", minute(december(5, 18))).finish()
    _ = admin().post("/assignments/{payroll.bos_shift}/end", clock_out)
    _ = assign(stadium.cy, north, :cashier, december(6), none)
    expect lines_of(pay(december(6))) == even_lines
  })
}

test "a run with a fingerprint pays just what was checked" {
  with_first_match(stadium => {
    stale = preview(december(6)).text_at("fingerprint")
    payroll.correct_bos_start()
    expect_conflict("preview_changed", () => pay(december(6), stale))
    expect_conflict("preview_changed", () => pay(december(6), ""))

    fresh = preview(december(6)).text_at("fingerprint")
    _ = tip(stadium.north_register, "later", december(12, 15), 600)
    expect lines_of(pay(december(6), fresh)) == [("Ann", (1000, 0, 0, 1000, 0))]
  })
}

test "refusals come in order" {
  with_first_match(stadium => {
    _ = pay(december(6))
    _ = assign(stadium.cy, north, :cashier, december(1), none)
    expect pay(december(365), "wrong").status() == 400
    expect_conflict("already_paid", () => pay(december(6), "wrong"))
    expect_conflict("open_assignments", () => pay(december(7), "wrong"))
  })
}

test "restoring a canceled assignment doesn't get a supervisor paid" {
  with_first_match(stadium => {
    _ = pay(december(6))
    (start, end, id) = (december(5, 14), december(5, 18), payroll.anns_shift)
    supervising = assign(stadium.ann, south, :supervisor, start, end)
    expect scene.correct(id, minutes(start, start)).status() == 200

    shown = admin().get("/assignments/{id}/preview?ends_at={minute(end)}")
    expect shown.json_at("adjusted") == "[]" and shown.int_at("overlaps.0.id") == supervising
    expect shown.json_at("workers") == "[]"

    expect scene.correct(id, minutes(start, end)).status() == 200
    expect scene.listed_assignments()[supervising - 1].span() == minutes(start, end)
    run = pay(december(13))
    expect totals_of(run) == (1400, 400, 500)
    expect lines_of(run) == [("Ann", (0, -500, 0, 0, 500)), ("Bo", (0, 500, 0, 500, 0))]
  })
}

test "runs are listed oldest first, a page at a time, without their lines" {
  with_first_match(_ => {
    made = [6, 7, 8].map(day => json.decode<Summary>(pay(december(day)).body))
    first = admin().get("/pay-runs?limit=2")
    rest = admin().get("/pay-runs?after={first.text_at("next")}")
    expect [first, rest].flat_map(page => json.decode<List<Summary>>(page.json_at("items"))) == made
    expect first.json_at("items.0.from") == "null" and not first.body.contains("line")
  })
}

test "a repeat of an idempotency key gets the same run, as on the other routes" {
  with_first_match(_ => {
    sender = admin().with_header("idempotency-key", "first week")
    expect_conflict("preview_changed", () => pay(december(6), "wrong", by: sender))

    twins = simulate(only: [], () => tasks.map_index(2, _ => pay(december(6), by: sender)))
    expect pay(december(7)).int_at("id") == 2
    for reply in twins + [pay(december(6), by: sender)] {
      expect reply.status() == 201 and reply.body == admin().get("/pay-runs/1").body
    }

    expect_conflict("key_reused", () => pay(december(8), by: sender))
  })
}

test "a run that's overtaken by an earlier one is worked out again" {
  has_keys = each(false, true)
  with_first_match(stadium => {
    stadium.play(12, 600)
    [meg, max] = ["Meg", "Max"].map(name => {
      client = hire(name, :manager).client
      if has_keys { client.with_header("idempotency-key", name) } else { client }
    }) else panic("two were hired")

    (earlier, later) = simulate(only: [], () => {
      tasks.all(() => pay(december(6), by: meg), () => pay(december(13), by: max))
    })

    if earlier.status() == 201 {
      expect lines_of(earlier) == even_lines
      expect lines_of(later) == [("Ann", (300, 0, 0, 300, 0)), ("Bo", (300, 0, 0, 300, 0))]
    } else {
      expect earlier.text_at("code") == "already_paid"
      expect lines_of(later) == [("Ann", (800, 0, 0, 800, 0)), ("Bo", (800, 0, 0, 800, 0))]
    }
  })
}
