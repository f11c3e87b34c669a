import keys
import random
import tasks
import server/scenarios { Reply }
import server/test_db
import ./model
import ./payroll { Stadium, even_lines, lines_of, pay, preview, totals_of, with_first_match }
import ./records { Weights }
import ./samples { Amounts, december, minute, minutes, north, south }
import ./scene { Person, admin, assign, expect_refused, hire, tip, with_stadium }
import ./stretch { Tip }

with scenarios, Keys, keys.KeyChecks = scene.fake_keys()

test "a run pays what its preview showed, and says who made it" {
  with_first_match(_ => {
    (meg, shown) = (hire("Meg", :manager), preview(december(6)))
    expect admin().get("/pay-runs").json_at("items") == "[]"

    run = pay(december(6), by: meg.client)
    expect run.status() == 201 and lines_of(run) == even_lines
    for field in ["from", "through", "tipped_cents", "pooled_cents", "pay_cents", "lines"] {
      expect run.json_at(field) == shown.json_at(field)
    }

    expect run.int_at("recorded_by") == meg.id and run.json_at("token_issuers") == "[1]"
    expect run.int_at("id") == 1 and run.is_time_near("recorded_at", 0s)
    expect not [`"id"`, "recorded", "token_issuers"].any(field => shown.body.contains(field))
  })
}

fn change_the_past_and_play_again(stadium: Stadium) {
  payroll.correct_bos_start()
  _ = payroll.work_shift(stadium.cy, south, 5)
  expect tip(stadium.north_register, "late", december(5, 14) + 30, 200).status() == 201
  stadium.play(12, 600)
  expect admin().delete("/accounts/{stadium.cy.id}/token").status() == 204
}

test "the next run settles late changes, even for someone who has left" {
  with_first_match(stadium => {
    first = pay(december(6))
    change_the_past_and_play_again(stadium)

    second = pay(december(13))
    expect second.json_at("from") == first.json_at("through")
      and totals_of(second) == (2200, 0, 1400)
    expect lines_of(second) == [
      ("Ann", Amounts { new: 300, adjustment: 700, pay: 1000 }),
      ("Bo", Amounts { new: 300, adjustment: -500, overpaid_after: 200 }),
      ("Cy", Amounts { adjustment: 400, pay: 400 }),
    ]

    expect [1, 2].map(id => admin().get("/pay-runs/{id}").body) == [first.body, second.body]
    expect admin().get("/pay-runs/3").status() == 404

    payouts = admin().get("/payouts?to={minute(december(6))}")
    expect List.filled_by(3, i => payouts.int_at("workers.{i}.earned_cents")) == [1200, 0, 400]
  })
}

test "an overpayment comes out of that person's later pay" {
  with_first_match(stadium => {
    _ = pay(december(6))
    change_the_past_and_play_again(stadium)
    _ = pay(december(13))
    expect lines_of(pay(december(14)))
      == [("Bo", Amounts { overpaid_before: 200, overpaid_after: 200 })]

    stadium.play(19, 1000)
    last = pay(december(20))
    expect totals_of(last) == (3200, 0, 800)
    expect lines_of(last) == [
      ("Ann", Amounts { new: 500, pay: 500 }),
      ("Bo", Amounts { new: 500, overpaid_before: 200, pay: 300 }),
    ]
    expect payroll.payslips(stadium.bo).map(line => line.pay_cents) == [500, 0, 0, 300]
    expect payroll.payslips(stadium.ann).map(line => line.pay_cents) == [500, 1000, 500]
  })
}

test "of two managers who pay the same time at once, only one does" {
  with_first_match(_ => {
    managers = [hire("Meg", :manager), hire("Max", :manager)]
    empty = pay(december(5, 15))
    expect lines_of(empty).is_empty() and totals_of(empty) == (0, 0, 0)

    replies =
      simulate(only: [], () => tasks.map(managers, each => pay(december(6), by: each.client)))
    [made, refused] = replies.sorted_by(reply => reply.status()) else panic("two were sent")
    expect made.status() == 201 and lines_of(made) == even_lines
    expect refused.status() == 409 and refused.text_at("code") == "already_paid"

    for day in [5, 6] {
      expect_refused(409, "already_paid", () => preview(december(day)))
      expect_refused(409, "already_paid", () => pay(december(day)))
    }

    for body in [`{"through":"9000-01-01T00:00:00Z"}`, `{}`] {
      expect admin().post("/pay-runs", body).status() == 400
    }

    expect admin().get("/pay-runs").int_at("items.size") == 2
  })
}

test "a forgotten clock-out stops a run" {
  with_first_match(stadium => {
    _ = scene.correct(payroll.bos_shift, minutes(december(5, 14), none))
    expect preview(december(6)).int_at("open_assignments.0.id") == payroll.bos_shift
    expect_refused(409, "open_assignments", () => pay(december(6)))

    _ = scene.clock_out(payroll.bos_shift, december(5, 18))
    _ = assign(stadium.cy, north, :cashier, december(6), none)
    expect lines_of(pay(december(6))) == even_lines
  })
}

test "a run with a fingerprint pays just what was checked" {
  with_first_match(stadium => {
    stale = preview(december(6)).text_at("fingerprint")
    payroll.correct_bos_start()
    expect_refused(409, "preview_changed", () => pay(december(6), stale))
    expect_refused(409, "preview_changed", () => pay(december(6), ""))

    fresh = preview(december(6)).text_at("fingerprint")
    _ = tip(stadium.north_register, "later", december(12, 15), 600)
    expect lines_of(pay(december(6), fresh)) == [("Ann", Amounts { new: 1000, pay: 1000 })]
  })
}

test "refusals come in order" {
  with_first_match(stadium => {
    _ = pay(december(6))
    _ = assign(stadium.cy, north, :cashier, december(1), none)
    expect pay(samples.next_december, "wrong").status() == 400
    expect_refused(409, "already_paid", () => pay(december(6), "wrong"))
    expect_refused(409, "open_assignments", () => pay(december(7), "wrong"))
  })
}

test "restoring a canceled assignment doesn't get a supervisor paid" {
  with_first_match(stadium => {
    _ = pay(december(6))
    (start, end, id) = (december(5, 14), december(5, 18), payroll.anns_shift)
    supervising = assign(stadium.ann, south, :supervisor, start, end)
    expect scene.correct(id, minutes(start, start)).status() == 200

    shown = admin().get("/assignments/{id}/preview?ends_at={minute(end)}")
    expect shown.json_at("adjusted") == "[]" and shown.int_at("overlaps.0.id") == supervising
    expect shown.json_at("workers") == "[]"

    expect scene.correct(id, minutes(start, end)).status() == 200
    expect scene.listed_assignments()[supervising - 1].span() == minutes(start, end)
    run = pay(december(13))
    expect totals_of(run) == (1400, 400, 500)
    expect lines_of(run) == [
      ("Ann", Amounts { adjustment: -500, overpaid_after: 500 }),
      ("Bo", Amounts { adjustment: 500, pay: 500 }),
    ]
  })
}

test "runs are listed oldest first, a page at a time, without their lines" {
  with_first_match(_ => {
    made = [6, 7, 8].map(day => json.decode<Summary>(pay(december(day)).body))
    first = admin().get("/pay-runs?limit=2")
    rest = admin().get("/pay-runs?after={first.text_at("next")}")
    expect [first, rest].flat_map(page => json.decode<List<Summary>>(page.json_at("items"))) == made
    expect first.json_at("items.0.from") == "null" and not first.body.contains("line")
  })
}

test "a repeat of an idempotency key gets the same run, as on the other routes" {
  with_first_match(_ => {
    sender = admin().with_header("idempotency-key", "first week")
    expect_refused(409, "preview_changed", () => pay(december(6), "wrong", by: sender))

    twins = simulate(only: [], () => tasks.map_index(2, _ => pay(december(6), by: sender)))
    expect pay(december(7)).int_at("id") == 2
    for reply in twins + [pay(december(6), by: sender)] {
      expect reply.status() == 201 and reply.body == admin().get("/pay-runs/1").body
    }

    expect_refused(409, "key_reused", () => pay(december(8), by: sender))
  })
}

test "an empty idempotency key is refused, and saves nothing" {
  with_first_match(_ => {
    // HTTP trims the space. With no value at all, the test's client would leave the header out.
    refused = pay(december(6), by: admin().with_header("idempotency-key", " "))
    expect refused.status() == 400 and refused.text_at("code") == "odd_key"
    expect admin().get("/pay-runs").json_at("items") == "[]"

    sender = admin().with_header("idempotency-key", "a")
    (first, again) = (pay(december(6), by: sender), pay(december(6), by: sender))
    expect first.status() == 201 and again.status() == 201 and again.body == first.body
  })
}

test "a run that's overtaken by an earlier one is worked out again" {
  has_keys = each(false, true)
  with_first_match(stadium => {
    stadium.play(12, 600)
    [meg, max] = ["Meg", "Max"].map(name => {
      client = hire(name, :manager).client
      if has_keys { client.with_header("idempotency-key", name) } else { client }
    }) else panic("two were hired")

    (earlier, later) = simulate(only: [], () => {
      tasks.all(() => pay(december(6), by: meg), () => pay(december(13), by: max))
    })

    if earlier.status() == 201 {
      expect lines_of(earlier) == even_lines
      expect lines_of(later)
        == [("Ann", Amounts { new: 300, pay: 300 }), ("Bo", Amounts { new: 300, pay: 300 })]
    } else {
      expect earlier.text_at("code") == "already_paid"
      expect lines_of(later)
        == [("Ann", Amounts { new: 800, pay: 800 }), ("Bo", Amounts { new: 800, pay: 800 })]
    }
  })
}

// Makes a run on a slow database, and calls `meanwhile` once about that many statements are done.
fn pay_slowly(manager: Person, day: Int, statements: Int, meanwhile: concurrent fn()) -> Reply {
  scenarios.set_peer("sql", :slow(10ms))
  (run, _) = tasks.all(
    () => pay(december(day), by: manager.client),
    () => {
      scenarios.wait(10ms * statements)
      meanwhile()
    },
  )

  scenarios.set_peer("sql", :ok)
  run
}

test "a run sees all of a change or none of it, whenever that comes" {
  set_time_limit(2m)
  statements = 3 * each(0..12)
  with_first_match(stadium => {
    _ = payroll.work_shift(stadium.cy, south, 5)

    // This pools both stands' tips.
    run = pay_slowly(hire("Meg", :manager), 6, statements, () => {
      scene.agree(december(2), Weights { ..samples.usual_weights, cashier: 0 })
    })

    expect totals_of(run) is (1400, 0, 1400) | (1400, 1400, 0)
    overpaid = lines_of(pay(december(7))).sum(((_, amounts)) => amounts.overpaid_after)
    expect overpaid == run.int_at("pay_cents")
  })
}

test "a tip doesn't wait for a run, and the next one pays it" {
  with_first_match(stadium => {
    run = pay_slowly(hire("Meg", :manager), 6, 15, () => {
      expect tip(stadium.north_register, "late", december(5, 15), 200).status() == 201
      expect test_db.rows("select id from pay_run").is_empty()
    })

    expect lines_of(run) == even_lines
    expect lines_of(pay(december(7))) == [
      ("Ann", Amounts { adjustment: 100, pay: 100 }),
      ("Bo", Amounts { adjustment: 100, pay: 100 }),
    ]
  })
}

test "a run isn't saved if its token ends while it's being worked out" {
  ending = each("DELETE", "POST")
  with_first_match(_ => {
    meg = hire("Meg", :manager)
    run = pay_slowly(meg, 6, 15, () => {
      expect admin().call(ending, "/accounts/{meg.id}/token", "").status() < 300
    })

    expect run.status() == 401 and test_db.rows("select id from pay_run").is_empty()
  })
}

test "whatever fails, a run is saved whole or not at all, and trying again doesn't pay twice" {
  with_first_match(_ => {
    first = simulate(() => pay(december(6)))
    again = pay(december(6))
    if first.end is :status(201) or again.status() != 201 {
      expect again.text_at("code") == "already_paid"
    }

    expect admin().get("/pay-runs").int_at("items.size") == 1
    expect lines_of(admin().get("/pay-runs/1")) == even_lines
  })
}

test "after any late tips and corrections, each run agrees with a plain model" {
  set_time_limit(5m)
  seed = each(0..8)
  with_stadium(() => {
    people = ["ann", "bo", "cy", "di"].map(name => hire(name, :worker))
    ids = people.map(person => AccountId(person.id))
    var played = model.random_match(seed, ids), rng = random.new(seed)
    for edit job in played.roster.assignments { job.ends_at = job.ends_at else minute(30) }
    scene.play(played)
    register = scene.add_register(north)

    var last = model.no_runs(ids)
    for through in 2..20 by 3 {
      last = played.pay_run(ids, last, minute(through))
      expect json.decode<Run>(pay(through).body).lines
          .map(line => (line.worker_id, samples.amounts(line)))
        == last.lines
      for i, person in people {
        slips = payroll.payslips(person)
        expect slips.sum(line => line.pay_cents) - (slips.last()?.overpaid_after_cents else 0)
          == last.shares[i]
      }

      at = rng.below(16)
      late = Tip { id: played.tips.size + 1, ordered_at: minute(at), cents: 1 + rng.below(500) }
      expect tip(register, "{late.id}", at, late.cents).int_at("id") == late.id
      played.tips.push((north, late))
      for _ in 0..4 {
        from = rng.below(12)
        _ = scene.correct(1 + rng.below(12), minutes(from, from + rng.below(8)))
      }

      played.roster.assignments = scene.listed_assignments()
    }
  })
}
