import json
import keys
import random
import tasks
import server/db
import server/scenarios { Reply }
import server/test_db
import ./ids { AccountId, PlaceId }
import ./model
import ./open_stands {
  all_times, anns_job, bos_job, close, cys_job, dis_job, ended_by, history_sizes, new_times,
  with_open_stands,
}
import ./payroll
import ./records { Assignment }
import ./samples {
  Amounts, december, end_of_9999, grill, hour, hours, minute, minutes, next_december, north, south,
}
import ./scene {
  Person, admin, assign, expect_refused, hire, history_of, move, payouts, with_stadium,
}
import ./span { Span }

with scenarios, Keys, keys.KeyChecks = scene.fake_keys()

// ## Clocking out one person

test "a worker can see who clocked them out, and other workers can't" {
  with_stadium(() => {
    (ann, bo, sue) = (hire("ann", :worker), hire("bo", :worker), hire("sue", :supervisor))
    id = assign(ann, north, :cashier, 0, none)
    ended = scene.clock_out(id, 90, by: sue.client)
    expect ended.text_at("ends_at") == "{minute(90)}"

    versions = ann.client.get("/assignments/{id}/history")
    expect versions.json_at("items.0.ends_at") == "null"
    expect versions.text_at("items.1.reason") == "clocked out"
    expect versions.int_at("items.1.recorded_by") == sue.id
    expect bo.client.get("/assignments/{id}/history").status() == 404
  })
}

// ## Clocking out a place

test "clocking out a stand ends its crew's assignments, and doing it again changes nothing" {
  with_open_stands(sue => {
    ended = ended_by(scene.clock_out_place(north, hour(18), by: sue.client))
    expect ended.map(job => job.id) == [anns_job, bos_job]
    expect ended == scene.listed_assignments("?place_id={Int(north)}")
    expect all_times() == [hours(14, 18), hours(14, 18), hours(14, none), hours(14, none)]
    expect history_sizes() == [2, 2, 1, 1]
    for job in ended {
      versions = history_of(job.id)
      expect versions.text_at("items.1.reason") == "clocked out"
      expect versions.int_at("items.1.recorded_by") == sue.id
      expect versions.json_at("items.1.token_issuers") == "[1]"
    }

    expect payouts() == [("Ann", 300), ("Bo", 300), ("Cy", 1000)]

    saved = test_db.read_rows()
    expect close(sue.client, north) == [] and test_db.read_rows() == saved
  })
}

test "a pay run can be made once each place has been clocked out" {
  with_open_stands(sue => {
    _ = close(sue.client, north)
    refused = payroll.pay(december(6))
    expect refused.status() == 409 and refused.text_at("code") == "open_assignments"

    expect close(sue.client, grill) == [cys_job] and close(sue.client, south) == [dis_job]
    expect admin().get("/supplies").json_at("items.0.ends_at") == "null"

    run = payroll.pay(december(6))
    expect run.status() == 201 and payroll.totals_of(run) == (1600, 800, 800)
    expect payroll.lines_of(run).map(((name, amounts)) => (name, amounts.pay))
      == [("Ann", 300), ("Bo", 300), ("Cy", 200)]
  })
}

test "clocking out a stand leaves the last shift, the next and a canceled one as they are" {
  with_open_stands(sue => {
    _ = assign(hire("Eve", :worker), north, :cashier, hour(12), hour(18))
    fays_job = assign(hire("Fay", :worker), north, :cashier, hour(14), hour(20))
    _ = assign(hire("Gus", :worker), north, :cashier, hour(18), none)
    hals_job = assign(hire("Hal", :worker), north, :cashier, hour(16), none)
    expect scene.correct(hals_job, hours(16, 16)).status() == 200

    expect close(sue.client, north) == [anns_job, bos_job, fays_job]
    expect all_times()[4..] == [hours(12, 18), hours(14, 18), hours(18, none), hours(16, 16)]
    expect history_sizes() == [2, 2, 1, 1, 1, 2, 1, 2]
    expect payouts("?from={minute(hour(18))}") == [("Cy", 320), ("Gus", 480)]
  })
}

test "clocking out a stand ends supervising there, but doesn't follow someone who has moved" {
  with_open_stands(sue => {
    expect move(bos_job, hour(17), south, by: sue.client).status() == 201
    ivys_job = assign(hire("Ivy", :worker), north, :supervisor, hour(14), none)

    expect close(sue.client, north) == [anns_job, ivys_job]
    expect scene.assignments_of("Bo").map(job => (job.place_id, job.span()))
      == [(north, hours(14, 17)), (south, hours(17, none))]
  })
}

test "clocking out a place needs a supervisor, a place and a time" {
  with_open_stands(sue => {
    outsiders = [hire("Wes", :worker).client, scene.add_register(north)]
    saved = test_db.read_rows()
    for outsider in outsiders {
      expect scene.clock_out_place(north, hour(18), by: outsider).status() == 403
    }

    expect scene.clock_out_place(PlaceId(99), hour(18), by: sue.client).status() == 404
    for body in [`{}`, `{"at":"six"}`, `{"at":null}`, `{"at":"1969-12-31T23:59:59Z"}`] {
      expect sue.client.post("/places/{Int(north)}/clock-out", body).status() == 400
    }

    expect test_db.read_rows() == saved
  })
}

test "a place can be clocked out at a time that's been paid, and the next run settles that" {
  payroll.with_first_match(_ => {
    expect payroll.lines_of(payroll.pay(december(6))) == payroll.even_lines
    expect ended_by(scene.clock_out_place(north, hour(15))).size == 2

    run = payroll.pay(december(7))
    expect payroll.totals_of(run) == (1400, 1400, 0)
    expect payroll.lines_of(run) == [
      ("Ann", Amounts { adjustment: -500, overpaid_after: 500 }),
      ("Bo", Amounts { adjustment: -500, overpaid_after: 500 }),
    ]
  })
}

test "on any match, a place's clock-out agrees with a plain model, and moves no earlier cent" {
  set_time_limit(5m)
  seed = each(0..8)
  with_stadium(() => {
    ids = ["ann", "bo", "cy", "di"].map(name => AccountId(hire(name, :worker).id))
    scene.play(model.random_match(seed, ids))

    var rng = random.new(seed)
    for at in reverse 1..16 {
      place = [north, south, grill, samples.fryer][rng.below(4)]
      (before, earlier) = (scene.listed_assignments(), "/payouts?to={minute(at)}")
      shares = admin().get(earlier).body

      ended = ended_by(scene.clock_out_place(place, at))
      after = scene.listed_assignments()
      expect after == model.after_clock_out(before, place, minute(at))
      expect ended == after.filter(job => not before.has(job))
      expect admin().get(earlier).body == shares
    }
  })
}

// ## Whom a place's clock-out leaves on duty

fn left_by(reply: Reply) -> List<Assignment> {
  json.decode<List<Assignment>>(reply.json_at("left"))
}

test "clocking out a place leaves the hours of the caller, and of whoever handed out their token" {
  with_open_stands(sue => {
    meg = hire("Meg", :manager)
    sues_job = assign(sue, north, :supervisor, hour(14), none)
    megs_job = assign(meg, north, :cashier, hour(14), none)

    expect close(sue.with_token_from(meg).client, north) == [anns_job, bos_job]
    expect all_times()[4..] == [hours(14, none), hours(14, none)]
    expect close(meg.client, north) == [sues_job]
    expect close(admin(), north) == [megs_job]
  })
}

test "a place's clock-out lists the assignments that it left because of whose they are" {
  with_stadium(() => {
    people = [
      hire("Ann", :worker),
      hire("Bo", :worker),
      hire("Sue", :supervisor),
      hire("Mo", :manager),
    ]
    for person in people { _ = assign(person, north, :cashier, hour(14), hour(20)) }
    _ = assign(people[2], north, :cashier, hour(21), hour(22))
    _ = assign(people[2], south, :cashier, hour(14), none)
    (sue, theirs) = (people[2].with_token_from(people[3]), copy scene.listed_assignments()[2..4])

    for expected in [[anns_job, bos_job].list(), []] {
      reply = scene.clock_out_place(north, hour(18), by: sue.client)
      expect ended_by(reply).map(job => job.id) == expected and left_by(reply) == theirs
      expect all_times()[2..4] == [hours(14, 20), hours(14, 20)]
      expect history_sizes() == [2, 2, 1, 1, 1, 1]
    }

    reply = scene.clock_out_place(north, hour(18))
    expect ended_by(reply) == theirs.map(job => job.with_span(hours(14, 18)))
    expect reply.json_at("left") == "[]"
  })
}

test "on any match, whoever is on duty at a place's clock-out is in just one of ended and left" {
  set_time_limit(5m)
  seed = each(0..6)
  with_stadium(() => {
    (mo, meg) = (hire("mo", :manager), hire("meg", :manager))
    deputy = meg.with_token_from(mo)
    sue = hire("sue", :supervisor).with_token_from(deputy)
    ids = [mo.id, meg.id, sue.id, hire("ann", :worker).id].map(id => AccountId(id))
    scene.play(model.random_match(seed, ids))

    var rng = random.new(seed)
    for at in reverse 1..16 {
      // Each of these tokens came through those before it.
      (place, nth) = ([north, south, grill, samples.fryer][rng.below(4)], rng.below(3))
      (sender, spared) = ([mo, deputy, sue][nth], ids[..=nth])

      before = scene.listed_assignments()
      all_ended = model.after_clock_out(before, place, minute(at))
      on_duty = before.filter(job => not all_ended.has(job))

      reply = scene.clock_out_place(place, at, by: sender.client)
      (ended, after) = (ended_by(reply), scene.listed_assignments())
      expect left_by(reply) == on_duty.filter(job => spared.has(job.worker_id))
      expect ended.map(job => job.id)
        == on_duty.filter(job => not spared.has(job.worker_id)).map(job => job.id)
      expect ended == after.filter(job => not before.has(job))
    }
  })
}

// ## The times that are allowed

test "a place can be clocked out at any time from 1970 to a day from now, to the microsecond" {
  with_open_stands(sue => {
    start = minute(hour(14))
    for (at, count) in [
      (Moment.epoch(), 0),
      (start, 0),
      (Clock.now() + 24h, 2),
      (start + 2us, 2),
      (start + 1us, 2),
    ] {
      ended = ended_by(scene.clock_out_place(north, at, by: sue.client))
      expect ended.map(job => job.ends_at) == List.filled(count, some(at))
    }

    expect history_sizes() == [4, 4, 1, 1]
  })
}

fn expect_too_far_ahead(request: fn() -> Reply) { expect_refused(400, "future_clock_out", request) }

test "a clock-out can be 23 hours ahead of the server's clock, but not 25" {
  with_stadium(() => {
    for name in ["Ann", "Bo"] {
      _ = assign(hire(name, :worker), north, :cashier, hour(14), none)
    }

    sue = hire("Sue", :supervisor).client

    expect_too_far_ahead(() => scene.clock_out(anns_job, Clock.now() + 25h, by: sue))
    expect_too_far_ahead(() => scene.clock_out_place(north, Clock.now() + 25h, by: sue))
    expect_refused(409, "open_assignments", () => payroll.pay(december(6)))

    at = Clock.now() + 23h
    expect scene.clock_out(anns_job, at, by: sue).status() == 200
    expect ended_by(scene.clock_out_place(north, at, by: sue)).map(job => job.id) == [bos_job]
  })
}

test "a clock-out that's over a day ahead is refused even if it would end nothing, unlike other ends" {
  with_open_stands(sue => {
    for at in [Clock.now() + 24h + 1m, end_of_9999] {
      expect_too_far_ahead(() => scene.clock_out(anns_job, at, by: sue.client))
      for place in [north, samples.fryer] {
        expect_too_far_ahead(() => scene.clock_out_place(place, at, by: sue.client))
      }
    }

    expect new_times(move(anns_job, next_december, south, until: next_december + 1))
      == minutes(next_december, next_december + 1)
    expect scene.correct(bos_job, Span { ..hours(14, none), ends_at: end_of_9999 }).status() == 200
    _ = assign(sue, north, :cashier, hour(14), next_december)
  })
}

test "a clock-out's time is checked before its assignment or place is looked up" {
  scene.with_agreed_weights(() => {
    expect_too_far_ahead(() => scene.clock_out(99, Clock.now() + 25h))
    expect_too_far_ahead(() => scene.clock_out_place(PlaceId(99), Clock.now() + 25h))
    expect scene.clock_out(99, hour(18)).status() == 404
    expect scene.clock_out_place(PlaceId(99), hour(18)).status() == 404
  })
}

// ## Faults and races

test "whatever fails, all of a place is clocked out or none of it is" {
  with_open_stands(sue => {
    first = simulate(() => scene.clock_out_place(north, hour(18), by: sue.client))
    again = close(sue.client, north)
    expect again == [] or (again == [anns_job, bos_job] and first.end is not :status(200))
    expect all_times()[..2] == [hours(14, 18), hours(14, 18)] and history_sizes() == [2, 2, 1, 1]
  })
}

test "when two people clock out a place at once, each assignment is ended by just one" {
  with_open_stands(sue => {
    senders = [sue, hire("Meg", :manager)]
    ended = simulate(only: [], () => tasks.map(senders, each => close(each.client, north)))
    expect ended.sorted() == [[], [anns_job, bos_job]] and history_sizes() == [2, 2, 1, 1]
  })
}

test "when two who work at a place clock it out at once, only the first is told that they're left" {
  with_stadium(() => {
    senders = [hire("Sue", :supervisor), hire("Sam", :supervisor)]
    for person in senders { _ = assign(person, north, :cashier, hour(14), none) }
    replies = simulate(only: [], () => {
      tasks.map(senders, each => scene.clock_out_place(north, hour(18), by: each.client))
    })

    expect replies.map(reply => ended_by(reply).map(job => job.id)) == [[2], [1]]
    expect replies.map(reply => left_by(reply).size).sorted() == [0, 1]
  })
}

// Sue clocks out North, but has to wait for a change to Ann's hours until `meanwhile` is done.
fn close_after(sue: Person, meanwhile: concurrent fn()) -> List<Int> {
  anns_lock = " hours {scene.id_of("Ann")}"
  (ended, _) = tasks.all(
    () => {
      scenarios.wait(1s)
      close(sue.client, north)
    },
    () => with db.Pool = db.new_pool(), db.Db = test_db.of_scene() {
      db.transaction_no_retry(tx => {
        _ = tx.execute_and_count(
          "select pg_advisory_xact_lock(hashtextextended(current_schema() || {anns_lock}::text, 0))"
        )
        scenarios.wait(2s)
        meanwhile()
      })
    },
  )

  ended
}

test "a clock-out that has to wait goes by the moves and corrections that were saved first" {
  with_open_stands(sue => {
    eves_job = assign(hire("Eve", :worker), north, :cashier, hour(14), none)
    fays_job = assign(hire("Fay", :worker), north, :cashier, hour(14), hour(16))
    guss_job = assign(hire("Gus", :worker), north, :cashier, hour(14), none)
    ended = close_after(sue, () => {
      // Di arrives before Bo leaves, so a clock-out that leaves Bo alone can't miss Di.
      for (id, place) in [(dis_job, north), (eves_job, north), (bos_job, south)] {
        expect move(id, hour(17), place).status() == 201
      }

      expect scene.correct(fays_job, hours(14, 20)).status() == 200
      expect scene.correct(guss_job, hours(19, none)).status() == 200
    })

    (dis_next, eves_next) = (guss_job + 1, guss_job + 2)
    expect ended == [anns_job, fays_job, dis_next, eves_next]
    expect scene.listed_assignments("?place_id={Int(north)}&from={minute(hour(18))}")
        .map(job => job.id)
      == [guss_job]
    expect history_sizes() == [2, 2, 1, 2, 2, 3, 2, 2, 2, 1]
  })
}
