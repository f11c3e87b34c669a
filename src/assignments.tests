import json
import keys
import random
import tasks
import server/scenarios { Reply, TestClient }
import server/test_db
import ./model
import ./payroll
import ./samples {
  Amounts, december, end_of_9999, grill, hour, hours, minute, minutes, next_december, north, south,
}
import ./scene {
  Person, admin, assign, expect_refused, hire, history_of, move, payouts, with_stadium,
}

with scenarios, Keys, keys.KeyChecks = scene.fake_keys()

test "a worker sees their own assignments, and a supervisor everyone's" {
  with_stadium(() => {
    (ann, bo, sue) = (hire("ann", :worker), hire("bo", :worker), hire("sue", :supervisor))
    _ = assign(ann, north, :cashier, 0, 45)
    _ = assign(bo, south, :runner, 0, none)

    expect ann.client.get("/assignments").int_at("items.size") == 1
    expect ann.client.get("/assignments?worker_id={bo.id}").int_at("items.size") == 0
    expect sue.client.get("/assignments").int_at("items.size") == 2
    for filter in ["worker_id={bo.id}", "place_id={Int(south)}", "from={minute(45)}"] {
      found = sue.client.get("/assignments?{filter}")
      expect found.int_at("items.size") == 1 and found.int_at("items.0.worker_id") == bo.id
    }
  })
}

test "a supervisor can assign others, but not themselves" {
  with_stadium(() => {
    (ann, sue) = (hire("ann", :worker), hire("sue", :supervisor))
    expect scene.record(sue.client, samples.works(AccountId(ann.id), north, :cashier, 0, 90))
        .status()
      == 201
    expect scene.record(sue.client, samples.works(AccountId(sue.id), north, :cashier, 0, 90))
        .status()
      == 403
  })
}

test "an assignment needs a person, a place and a start before its end" {
  with_stadium(() => {
    job = samples.works(AccountId(hire("ann", :worker).id), north, :cashier, 0, 90)
    (no_worker, no_place) =
      (Assignment { ..job, worker_id: AccountId(99) }, Assignment { ..job, place_id: PlaceId(99) })
    expect scene.record(admin(), no_worker).text_at("code") == "no_such_worker"
    expect scene.record(admin(), no_place).text_at("code") == "no_such_place"
    expect scene.record(admin(), Assignment { ..job, starts_at: minute(90) }).status() == 400
  })
}

test "a move gives the rest of an assignment to the new stand" {
  with_stadium(() => {
    (ann, sue) = (hire("ann", :worker), hire("sue", :supervisor))
    id = assign(ann, north, :cashier, 0, 90)
    expect move(id, 30, PlaceId(99), by: sue.client).status() == 400
    expect move(id, 45, south, by: sue.client).status() == 201

    jobs = json.decode<List<Assignment>>(ann.client.get("/assignments").json_at("items"))
    expect jobs.map(job => (job.place_id, job.role, job.span()))
      == [(north, :cashier, samples.minutes(0, 45)), (south, :cashier, samples.minutes(45, 90))]
  })
}

test "when two supervisors move a worker at once, the worker ends up in one place" {
  with_stadium(() => {
    (ann, supervisors) =
      (hire("ann", :worker), [hire("sue", :supervisor), hire("sam", :supervisor)])
    id = assign(ann, north, :cashier, 0, none)
    statuses = tasks.map_index(2, i => {
      move(id, 45, [south, grill][i], by: supervisors[i].client).status()
    })

    expect statuses.sorted() == [201, 409]
    expect ann.client.get("/assignments?from={minute(45)}").int_at("items.size") == 1
  })
}

test "a worker can see who clocked them out, and other workers can't" {
  with_stadium(() => {
    (ann, bo, sue) = (hire("ann", :worker), hire("bo", :worker), hire("sue", :supervisor))
    id = assign(ann, north, :cashier, 0, none)
    ended = scene.clock_out(id, 90, by: sue.client)
    expect ended.text_at("ends_at") == "{minute(90)}"

    versions = ann.client.get("/assignments/{id}/history")
    expect versions.json_at("items.0.ends_at") == "null"
    expect versions.text_at("items.1.reason") == "clocked out"
    expect versions.int_at("items.1.recorded_by") == sue.id
    expect bo.client.get("/assignments/{id}/history").status() == 404
  })
}

test "a supervisor can't end their own supervising, or move themselves" {
  with_stadium(() => {
    sue = hire("sue", :supervisor)
    id = assign(sue, north, :supervisor, 0, none)
    expect scene.clock_out(id, 45, by: sue.client).status() == 404
    expect move(id, 45, by: sue.client).status() == 404
  })
}

// ## Clocking out a place

const anns_job = 1
const bos_job = 2
const cys_job = 3
const dis_job = 4

// From 14:00, with no end, Ann and Bo are cashiers at North, Cy cooks for it in the Grill, and Di
// is a cashier at South. North takes 800 cents at 15:00 and at 18:30. `check` is given Sue, a
// supervisor.
fn with_open_stands(check: fn(Person)) {
  with_stadium(() => {
    scene.agree(december(1))
    _ = assign(hire("Ann", :worker), north, :cashier, hour(14), none)
    _ = assign(hire("Bo", :worker), north, :cashier, hour(14), none)
    _ = assign(hire("Cy", :worker), grill, :cook, hour(14), none)
    _ = assign(hire("Di", :worker), south, :cashier, hour(14), none)
    expect scene.supply(north, grill, hour(14), none).status() == 201

    register = scene.add_register(north)
    for at in [hour(15), hour(18) + 30] {
      expect scene.tip(register, "{at}", at, 800).status() == 201
    }

    check(hire("Sue", :supervisor))
  })
}

fn ended_by(reply: Reply) -> List<Assignment> {
  expect reply.status() == 200
  json.decode<List<Assignment>>(reply.json_at("ended"))
}

// Clocks out a place at 18:00, and returns the ids of the assignments that it ended.
fn close(supervisor: TestClient, place: PlaceId) -> List<Int> {
  ended_by(scene.clock_out_place(place, hour(18), by: supervisor)).map(job => job.id)
}

// These two have an item for each assignment, in order of id.
fn all_times() -> List<Span> { scene.listed_assignments().map(job => job.span()) }

fn history_sizes() -> List<Int> {
  scene.listed_assignments().map(job => scene.history_size(job.id))
}

test "clocking out a stand ends its crew's assignments, and doing it again changes nothing" {
  with_open_stands(sue => {
    ended = ended_by(scene.clock_out_place(north, hour(18), by: sue.client))
    expect ended.map(job => job.id) == [anns_job, bos_job]
    expect ended == scene.listed_assignments("?place_id={Int(north)}")
    expect all_times() == [hours(14, 18), hours(14, 18), hours(14, none), hours(14, none)]
    expect history_sizes() == [2, 2, 1, 1]
    for job in ended {
      versions = history_of(job.id)
      expect versions.text_at("items.1.reason") == "clocked out"
      expect versions.int_at("items.1.recorded_by") == sue.id
      expect versions.json_at("items.1.token_issuers") == "[1]"
    }

    expect payouts() == [("Ann", 300), ("Bo", 300), ("Cy", 1000)]

    saved = test_db.read_rows()
    expect close(sue.client, north) == [] and test_db.read_rows() == saved
  })
}

test "a pay run can be made once each place has been clocked out" {
  with_open_stands(sue => {
    _ = close(sue.client, north)
    refused = payroll.pay(december(6))
    expect refused.status() == 409 and refused.text_at("code") == "open_assignments"

    expect close(sue.client, grill) == [cys_job] and close(sue.client, south) == [dis_job]
    expect admin().get("/supplies").json_at("items.0.ends_at") == "null"

    run = payroll.pay(december(6))
    expect run.status() == 201 and payroll.totals_of(run) == (1600, 800, 800)
    expect payroll.lines_of(run).map(((name, amounts)) => (name, amounts.pay))
      == [("Ann", 300), ("Bo", 300), ("Cy", 200)]
  })
}

test "clocking out a stand leaves the last shift, the next and a canceled one as they are" {
  with_open_stands(sue => {
    _ = assign(hire("Eve", :worker), north, :cashier, hour(12), hour(18))
    fays_job = assign(hire("Fay", :worker), north, :cashier, hour(14), hour(20))
    _ = assign(hire("Gus", :worker), north, :cashier, hour(18), none)
    hals_job = assign(hire("Hal", :worker), north, :cashier, hour(16), none)
    expect scene.correct(hals_job, hours(16, 16)).status() == 200

    expect close(sue.client, north) == [anns_job, bos_job, fays_job]
    expect all_times()[4..] == [hours(12, 18), hours(14, 18), hours(18, none), hours(16, 16)]
    expect history_sizes() == [2, 2, 1, 1, 1, 2, 1, 2]
    expect payouts("?from={minute(hour(18))}") == [("Cy", 320), ("Gus", 480)]
  })
}

test "clocking out a stand ends supervising there, but doesn't follow someone who has moved" {
  with_open_stands(sue => {
    expect move(bos_job, hour(17), south, by: sue.client).status() == 201
    ivys_job = assign(hire("Ivy", :worker), north, :supervisor, hour(14), none)

    expect close(sue.client, north) == [anns_job, ivys_job]
    expect scene.assignments_of("Bo").map(job => (job.place_id, job.span()))
      == [(north, hours(14, 17)), (south, hours(17, none))]
  })
}

test "clocking out a place needs a supervisor, a place and a time" {
  with_open_stands(sue => {
    outsiders = [hire("Wes", :worker).client, scene.add_register(north)]
    saved = test_db.read_rows()
    for outsider in outsiders {
      expect scene.clock_out_place(north, hour(18), by: outsider).status() == 403
    }

    expect scene.clock_out_place(PlaceId(99), hour(18), by: sue.client).status() == 404
    for body in [`{}`, `{"at":"six"}`, `{"at":null}`, `{"at":"1969-12-31T23:59:59Z"}`] {
      expect sue.client.post("/places/{Int(north)}/clock-out", body).status() == 400
    }

    expect test_db.read_rows() == saved
  })
}

test "clocking out a place leaves the hours of the caller, and of whoever handed out their token" {
  with_open_stands(sue => {
    meg = hire("Meg", :manager)
    sues_job = assign(sue, north, :supervisor, hour(14), none)
    megs_job = assign(meg, north, :cashier, hour(14), none)

    expect close(sue.with_token_from(meg).client, north) == [anns_job, bos_job]
    expect all_times()[4..] == [hours(14, none), hours(14, none)]
    expect close(meg.client, north) == [sues_job]
    expect close(admin(), north) == [megs_job]
  })
}

test "a place can be clocked out at a time that's been paid, and the next run settles that" {
  payroll.with_first_match(_ => {
    expect payroll.lines_of(payroll.pay(december(6))) == payroll.even_lines
    expect ended_by(scene.clock_out_place(north, hour(15))).size == 2

    run = payroll.pay(december(7))
    expect payroll.totals_of(run) == (1400, 1400, 0)
    expect payroll.lines_of(run) == [
      ("Ann", Amounts { adjustment: -500, overpaid_after: 500 }),
      ("Bo", Amounts { adjustment: -500, overpaid_after: 500 }),
    ]
  })
}

test "a place can be clocked out at any time from 1970 to a day from now, to the microsecond" {
  with_open_stands(sue => {
    start = minute(hour(14))
    for (at, count) in [
      (Moment.epoch(), 0),
      (start, 0),
      (Clock.now() + 24h, 2),
      (start + 2us, 2),
      (start + 1us, 2),
    ] {
      ended = ended_by(scene.clock_out_place(north, at, by: sue.client))
      expect ended.map(job => job.ends_at) == List.filled(count, some(at))
    }

    expect history_sizes() == [4, 4, 1, 1]
  })
}

test "on any match, a place's clock-out agrees with a plain model, and moves no earlier cent" {
  set_time_limit(5m)
  seed = each(0..8)
  with_stadium(() => {
    ids = ["ann", "bo", "cy", "di"].map(name => AccountId(hire(name, :worker).id))
    scene.play(model.random_match(seed, ids))

    var rng = random.new(seed)
    for at in reverse 1..16 {
      place = [north, south, grill, samples.fryer][rng.below(4)]
      (before, earlier) = (scene.listed_assignments(), "/payouts?to={minute(at)}")
      shares = admin().get(earlier).body

      ended = ended_by(scene.clock_out_place(place, at))
      after = scene.listed_assignments()
      expect after == model.after_clock_out(before, place, minute(at))
      expect ended == after.filter(job => not before.has(job))
      expect admin().get(earlier).body == shares
    }
  })
}

test "whatever fails, all of a place is clocked out or none of it is" {
  with_open_stands(sue => {
    first = simulate(() => scene.clock_out_place(north, hour(18), by: sue.client))
    again = close(sue.client, north)
    expect again == [] or (again == [anns_job, bos_job] and first.end is not :status(200))
    expect all_times()[..2] == [hours(14, 18), hours(14, 18)] and history_sizes() == [2, 2, 1, 1]
  })
}

test "when two people clock out a place at once, each assignment is ended by just one" {
  with_open_stands(sue => {
    senders = [sue, hire("Meg", :manager)]
    ended = simulate(only: [], () => tasks.map(senders, each => close(each.client, north)))
    expect ended.sorted() == [[], [anns_job, bos_job]] and history_sizes() == [2, 2, 1, 1]
  })
}

// Sue clocks out North, but has to wait for a change to Ann's hours until `meanwhile` is done.
fn close_after(sue: Person, meanwhile: concurrent fn()) -> List<Int> {
  anns_lock = " hours {scene.id_of("Ann")}"
  (ended, _) = tasks.all(
    () => {
      scenarios.wait(1s)
      close(sue.client, north)
    },
    () => with db.Pool = db.new_pool(), db.Db = test_db.of_scene() {
      db.transaction_no_retry(tx => {
        _ = tx.execute_and_count(
          "select pg_advisory_xact_lock(hashtextextended(current_schema() || {anns_lock}::text, 0))"
        )
        scenarios.wait(2s)
        meanwhile()
      })
    },
  )

  ended
}

test "a clock-out that has to wait goes by the moves and corrections that were saved first" {
  with_open_stands(sue => {
    eves_job = assign(hire("Eve", :worker), north, :cashier, hour(14), none)
    fays_job = assign(hire("Fay", :worker), north, :cashier, hour(14), hour(16))
    guss_job = assign(hire("Gus", :worker), north, :cashier, hour(14), none)
    ended = close_after(sue, () => {
      // Di arrives before Bo leaves, so a clock-out that leaves Bo alone can't miss Di.
      for (id, place) in [(dis_job, north), (eves_job, north), (bos_job, south)] {
        expect move(id, hour(17), place).status() == 201
      }

      expect scene.correct(fays_job, hours(14, 20)).status() == 200
      expect scene.correct(guss_job, hours(19, none)).status() == 200
    })

    (dis_next, eves_next) = (guss_job + 1, guss_job + 2)
    expect ended == [anns_job, fays_job, dis_next, eves_next]
    expect scene.listed_assignments("?place_id={Int(north)}&from={minute(hour(18))}")
        .map(job => job.id)
      == [guss_job]
    expect history_sizes() == [2, 2, 1, 2, 2, 3, 2, 2, 2, 1]
  })
}

// ## Moves that are recorded late

fn new_times(reply: Reply) -> Span {
  expect reply.status() == 201
  json.decode<Assignment>(reply.body).span()
}

test "a move that's recorded after its stand's clock-out has to give its own end" {
  end: Int? = each(none, some(19))
  with_stadium(() => {
    scene.agree(december(1))
    _ = assign(hire("Ann", :worker), north, :cashier, hour(14), none)
    _ = assign(hire("Bo", :worker), south, :cashier, hour(14), none)
    sue = hire("Sue", :supervisor).client
    expect scene.tip(scene.add_register(south), "a", hour(18) + 30, 800).status() == 201
    expect close(sue, north) == [anns_job]

    expect_refused(409, "end_needed", () => move(anns_job, hour(17), south, by: sue))
    saved = test_db.read_rows()
    for too_early in [hour(17), hour(16)] {
      expect move(anns_job, hour(17), south, until: too_early, by: sue).status() == 400
    }

    expect test_db.read_rows() == saved
    moved = move(anns_job, hour(17), south, until: some(end.map(hour)), by: sue)
    expect moved.status() == 201
    expect all_times() == [hours(14, 17), hours(14, none), hours(17, end)]

    ended = ended_by(scene.clock_out_place(south, hour(19), by: sue))
    expect ended.map(job => job.id)
      == if end is none { [bos_job, moved.int_at("id")] } else { [bos_job] }
    expect payroll.lines_of(payroll.pay(december(6))).map(((name, amounts)) => (name, amounts.pay))
      == [("Ann", 400), ("Bo", 400)]
  })
}

test "a move needs an end only if it's to another place, and a clock-out last changed the end" {
  with_stadium(() => {
    _ = assign(hire("Ann", :worker), north, :cashier, hour(14), hour(18))
    for name in ["Bo", "Cy", "Di"] {
      id = assign(hire(name, :worker), north, :cashier, hour(14), none)
      expect scene.clock_out(id, hour(18)).status() == 200
    }

    dis_end = minute(hour(18) + 30)
    expect scene.correct(cys_job, hours(13, 18)).status() == 200
    expect scene.correct(dis_job, Span { ..hours(14, 18), ends_at: dis_end }).status() == 200

    expect new_times(move(anns_job, hour(17), south)) == hours(17, 18)
    for id in [bos_job, cys_job] {
      expect_refused(409, "end_needed", () => move(id, hour(17), south))
    }

    expect_refused(409, "not_on_duty", () => move(bos_job, hour(18), south))
    expect_refused(400, "no_such_place", () => move(bos_job, hour(17), PlaceId(99)))
    expect new_times(move(dis_job, hour(17), south)).ends_at == dis_end

    expect new_times(move(bos_job, hour(17), role: :runner)) == hours(17, 18)
  })
}

// Tries a move to a random place, time and end. `is_clocked_out` says whether a clock-out gave the
// assignment its end.
fn check_random_move(edit rng: random.Rng, job: Assignment, is_clocked_out: Bool) {
  (at, place) = (rng.below(12), [north, south, grill][rng.below(3)])
  given: Int?? = [none, none, some(none), some(some(at + 1 + rng.below(9)))][rng.below(4)]
  if not job.span().has(minute(at)) {
    return expect_refused(409, "not_on_duty", () => move(job.id, at, place, until: given))
  }

  if is_clocked_out and place != job.place_id and given is none {
    return expect_refused(409, "end_needed", () => move(job.id, at, place, until: given))
  }

  ends_at = if given is some(end) { end.map(minute) } else { job.ends_at }
  expect new_times(move(job.id, at, place, until: given)) == Span { starts_at: minute(at), ends_at }
  expect scene.listed_assignments()[job.id - 1].ends_at == minute(at)
}

test "after any edits, a move never takes a clock-out's end to another place, and takes any other" {
  set_time_limit(5m)
  seed = each(0..8)
  with_stadium(() => {
    for name in ["Ann", "Bo", "Cy"] { _ = assign(hire(name, :worker), north, :cashier, 0, none) }

    // Unlike the program, this watches each end change, and reads no history.
    var rng = random.new(seed), clocked_out = Map<Int, Bool>(), jobs = scene.listed_assignments()
    for _ in 0..50 {
      (job, step) = (jobs[rng.below(jobs.size)], rng.below(8))
      match step {
        0 => _ = scene.clock_out(job.id, 6 + rng.below(9))
        1 => _ = scene.clock_out_place(job.place_id, 6 + rng.below(9))
        2 => _ = scene.correct(job.id, Span { ..job.span(), starts_at: minute(rng.below(6)) })
        3 => _ = scene.correct(job.id, Span { ..job.span(), ends_at: minute(6 + rng.below(9)) })
        else => check_random_move(edit rng, job, clocked_out.get(job.id) == true)
      }

      after = scene.listed_assignments()
      for i, before in jobs {
        if after[i].ends_at != before.ends_at { clocked_out[before.id] = step <= 1 }
      }

      jobs = after
    }
  })
}

test "a move and a clock-out that come at once act as if one had come first" {
  is_whole_place = each(false, true)
  with_open_stands(sue => {
    (moved, clocked_out) = simulate(
      only: [],
      () => tasks.all(
        () => move(anns_job, hour(17), south, by: sue.client),
        () => if is_whole_place {
          scene.clock_out_place(north, hour(18))
        } else {
          scene.clock_out(anns_job, hour(18))
        },
      ),
    )

    anns = scene.assignments_of("Ann").map(job => job.span())
    if moved.status() == 201 {
      expect anns == [hours(14, 17), hours(17, none)]
      if is_whole_place {
        expect ended_by(clocked_out).map(job => job.id) == [bos_job]
      } else {
        expect clocked_out.text_at("code") == "not_on_duty"
      }
    } else {
      expect moved.text_at("code") == "end_needed" and clocked_out.status() == 200
      expect anns == [hours(14, 18)]
    }
  })
}

test "whatever fails, a move is saved whole or not at all" {
  with_open_stands(sue => {
    _ = close(sue.client, north)
    first = simulate(() => move(anns_job, hour(17), south, until: hour(19), by: sue.client))
    again = move(anns_job, hour(17), south, until: hour(19), by: sue.client)
    if first.end is :status(201) or again.status() != 201 {
      expect again.text_at("code") == "not_on_duty"
    }

    expect scene.assignments_of("Ann").map(job => job.span()) == [hours(14, 17), hours(17, 19)]
    expect history_sizes() == [3, 2, 1, 1, 1]
  })
}

// ## Clock-outs in the future

test "a clock-out can be 23 hours ahead of the server's clock, but not 25" {
  with_stadium(() => {
    for name in ["Ann", "Bo"] {
      _ = assign(hire(name, :worker), north, :cashier, hour(14), none)
    }

    sue = hire("Sue", :supervisor).client

    expect_refused(
      400,
      "future_clock_out",
      () => scene.clock_out(anns_job, Clock.now() + 25h, by: sue),
    )
    expect_refused(
      400,
      "future_clock_out",
      () => scene.clock_out_place(north, Clock.now() + 25h, by: sue),
    )
    expect_refused(409, "open_assignments", () => payroll.pay(december(6)))

    at = Clock.now() + 23h
    expect scene.clock_out(anns_job, at, by: sue).status() == 200
    expect ended_by(scene.clock_out_place(north, at, by: sue)).map(job => job.id) == [bos_job]
  })
}

test "a clock-out that's over a day ahead is refused even if it would end nothing, unlike other ends" {
  with_open_stands(sue => {
    for at in [Clock.now() + 24h + 1m, end_of_9999] {
      expect_refused(400, "future_clock_out", () => scene.clock_out(anns_job, at, by: sue.client))
      for place in [north, samples.fryer] {
        expect_refused(
          400,
          "future_clock_out",
          () => scene.clock_out_place(place, at, by: sue.client),
        )
      }
    }

    expect new_times(move(anns_job, next_december, south, until: next_december + 1))
      == minutes(next_december, next_december + 1)
    expect scene.correct(bos_job, Span { ..hours(14, none), ends_at: end_of_9999 }).status() == 200
    _ = assign(sue, north, :cashier, hour(14), next_december)
  })
}

// ## Whom a place's clock-out leaves on duty

fn left_by(reply: Reply) -> List<Assignment> {
  json.decode<List<Assignment>>(reply.json_at("left"))
}

test "a place's clock-out lists the assignments that it left because of whose they are" {
  with_stadium(() => {
    people = [
      hire("Ann", :worker),
      hire("Bo", :worker),
      hire("Sue", :supervisor),
      hire("Mo", :manager),
    ]
    for person in people { _ = assign(person, north, :cashier, hour(14), hour(20)) }
    _ = assign(people[2], north, :cashier, hour(21), hour(22))
    _ = assign(people[2], south, :cashier, hour(14), none)
    (sue, theirs) = (people[2].with_token_from(people[3]), copy scene.listed_assignments()[2..4])

    for expected in [[anns_job, bos_job].list(), []] {
      reply = scene.clock_out_place(north, hour(18), by: sue.client)
      expect ended_by(reply).map(job => job.id) == expected and left_by(reply) == theirs
      expect all_times()[2..4] == [hours(14, 20), hours(14, 20)]
      expect history_sizes() == [2, 2, 1, 1, 1, 1]
    }

    reply = scene.clock_out_place(north, hour(18))
    expect ended_by(reply) == theirs.map(job => job.with_span(hours(14, 18)))
    expect reply.json_at("left") == "[]"
  })
}

test "on any match, whoever is on duty at a place's clock-out is in just one of ended and left" {
  set_time_limit(5m)
  seed = each(0..6)
  with_stadium(() => {
    (mo, meg) = (hire("mo", :manager), hire("meg", :manager))
    deputy = meg.with_token_from(mo)
    sue = hire("sue", :supervisor).with_token_from(deputy)
    ids = [mo.id, meg.id, sue.id, hire("ann", :worker).id].map(id => AccountId(id))
    scene.play(model.random_match(seed, ids))

    var rng = random.new(seed)
    for at in reverse 1..16 {
      // Each of these tokens came through those before it.
      (place, nth) = ([north, south, grill, samples.fryer][rng.below(4)], rng.below(3))
      (sender, spared) = ([mo, deputy, sue][nth], ids[..=nth])

      before = scene.listed_assignments()
      all_ended = model.after_clock_out(before, place, minute(at))
      on_duty = before.filter(job => not all_ended.has(job))

      reply = scene.clock_out_place(place, at, by: sender.client)
      (ended, after) = (ended_by(reply), scene.listed_assignments())
      expect left_by(reply) == on_duty.filter(job => spared.has(job.worker_id))
      expect ended.map(job => job.id)
        == on_duty.filter(job => not spared.has(job.worker_id)).map(job => job.id)
      expect ended == after.filter(job => not before.has(job))
    }
  })
}

test "when two who work at a place clock it out at once, only the first is told that they're left" {
  with_stadium(() => {
    senders = [hire("Sue", :supervisor), hire("Sam", :supervisor)]
    for person in senders { _ = assign(person, north, :cashier, hour(14), none) }
    replies = simulate(only: [], () => {
      tasks.map(senders, each => scene.clock_out_place(north, hour(18), by: each.client))
    })

    expect replies.map(reply => ended_by(reply).map(job => job.id)) == [[2], [1]]
    expect replies.map(reply => left_by(reply).size).sorted() == [0, 1]
  })
}
