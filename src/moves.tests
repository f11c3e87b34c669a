import json
import keys
import random
import tasks
import server/scenarios
import server/test_db
import ./ids { PlaceId }
import ./open_stands {
  all_times, anns_job, bos_job, close, cys_job, dis_job, ended_by, history_sizes, new_times,
  with_open_stands,
}
import ./payroll
import ./records { Assignment }
import ./samples { december, grill, hour, hours, minute, north, south }
import ./scene { assign, expect_refused, hire, move, with_stadium }
import ./span { Span }

with scenarios, Keys, keys.KeyChecks = scene.fake_keys()

test "a move gives the rest of an assignment to the new stand" {
  with_stadium(() => {
    (ann, sue) = (hire("ann", :worker), hire("sue", :supervisor))
    id = assign(ann, north, :cashier, 0, 90)
    expect move(id, 30, PlaceId(99), by: sue.client).status() == 400
    expect move(id, 45, south, by: sue.client).status() == 201

    jobs = json.decode<List<Assignment>>(ann.client.get("/assignments").json_at("items"))
    expect jobs.map(job => (job.place_id, job.role, job.span()))
      == [(north, :cashier, samples.minutes(0, 45)), (south, :cashier, samples.minutes(45, 90))]
  })
}

test "a move's end is checked before its assignment is looked up" {
  scene.with_agreed_weights(() => {
    expect move(99, hour(17), until: hour(17)).status() == 400
    expect move(99, hour(17), until: hour(18)).status() == 404
  })
}

// ## Which end a move gives

test "a move that's recorded after its stand's clock-out has to give its own end" {
  end: Int? = each(none, some(19))
  with_stadium(() => {
    scene.agree(december(1))
    _ = assign(hire("Ann", :worker), north, :cashier, hour(14), none)
    _ = assign(hire("Bo", :worker), south, :cashier, hour(14), none)
    sue = hire("Sue", :supervisor).client
    expect scene.tip(scene.add_register(south), "a", hour(18) + 30, 800).status() == 201
    expect close(sue, north) == [anns_job]

    expect_refused(409, "end_needed", () => move(anns_job, hour(17), south, by: sue))
    saved = test_db.read_rows()
    for too_early in [hour(17), hour(16)] {
      expect move(anns_job, hour(17), south, until: too_early, by: sue).status() == 400
    }

    expect test_db.read_rows() == saved
    moved = move(anns_job, hour(17), south, until: some(end.map(hour)), by: sue)
    expect moved.status() == 201
    expect all_times() == [hours(14, 17), hours(14, none), hours(17, end)]

    ended = ended_by(scene.clock_out_place(south, hour(19), by: sue))
    expect ended.map(job => job.id)
      == if end is none { [bos_job, moved.int_at("id")] } else { [bos_job] }
    expect payroll.lines_of(payroll.pay(december(6))).map(((name, amounts)) => (name, amounts.pay))
      == [("Ann", 400), ("Bo", 400)]
  })
}

test "a move needs an end only if it's to another place, and a clock-out last changed the end" {
  with_stadium(() => {
    _ = assign(hire("Ann", :worker), north, :cashier, hour(14), hour(18))
    for name in ["Bo", "Cy", "Di"] {
      id = assign(hire(name, :worker), north, :cashier, hour(14), none)
      expect scene.clock_out(id, hour(18)).status() == 200
    }

    dis_end = minute(hour(18) + 30)
    expect scene.correct(cys_job, hours(13, 18)).status() == 200
    expect scene.correct(dis_job, Span { ..hours(14, 18), ends_at: dis_end }).status() == 200

    expect new_times(move(anns_job, hour(17), south)) == hours(17, 18)
    for id in [bos_job, cys_job] {
      expect_refused(409, "end_needed", () => move(id, hour(17), south))
    }

    expect_refused(409, "not_on_duty", () => move(bos_job, hour(18), south))
    expect_refused(400, "no_such_place", () => move(bos_job, hour(17), PlaceId(99)))
    expect new_times(move(dis_job, hour(17), south)).ends_at == dis_end

    expect new_times(move(bos_job, hour(17), role: :runner)) == hours(17, 18)
  })
}

test "after a change of role, a later move takes the clock-out's end" {
  scene.with_agreed_weights(() => {
    id = assign(hire("Bo", :worker), north, :cashier, hour(14), none)
    expect scene.clock_out(id, hour(18)).status() == 200

    as_runner = move(id, hour(17), role: :runner)
    expect new_times(as_runner) == hours(17, 18)
    expect new_times(move(as_runner.int_at("id"), hour(17) + 30, south))
      == samples.minutes(hour(17) + 30, hour(18))
  })
}

test "a correction doesn't count as a clock-out, even if that's the reason that it gives" {
  scene.with_agreed_weights(() => {
    ann = hire("Ann", :worker)
    at_north = assign(ann, north, :cashier, hour(14), none)
    expect scene.clock_out(at_north, hour(18)).status() == 200
    at_south = assign(ann, south, :cashier, hour(18), hour(20))

    half_past = hour(17) + 30
    expect scene.correct(at_south, samples.minutes(half_past, hour(20)), "clocked out").status()
      == 200
    expect all_times()[0] == samples.minutes(hour(14), half_past)
    expect new_times(move(at_north, hour(17), grill)) == samples.minutes(hour(17), half_past)

    history = scene.history_of(at_north)
    expect List.filled_by(history.int_at("items.size"), i => history.text_at("items.{i}.reason"))
      == ["assigned", "clocked out", "corrected: clocked out", "moved"]
  })
}

// Tries a move to a random place, time and end. `is_clocked_out` says whether a clock-out gave the
// assignment its end.
fn check_random_move(edit rng: random.Rng, job: Assignment, is_clocked_out: Bool) {
  (at, place) = (rng.below(12), [north, south, grill][rng.below(3)])
  given: Int?? = [none, none, some(none), some(some(at + 1 + rng.below(9)))][rng.below(4)]
  if not job.span().has(minute(at)) {
    return expect_refused(409, "not_on_duty", () => move(job.id, at, place, until: given))
  }

  if is_clocked_out and place != job.place_id and given is none {
    return expect_refused(409, "end_needed", () => move(job.id, at, place, until: given))
  }

  ends_at = if given is some(end) { end.map(minute) } else { job.ends_at }
  expect new_times(move(job.id, at, place, until: given)) == Span { starts_at: minute(at), ends_at }
  expect scene.listed_assignments()[job.id - 1].ends_at == minute(at)
}

test "after any edits, a move never takes a clock-out's end to another place, and takes any other" {
  set_time_limit(5m)
  seed = each(0..8)
  with_stadium(() => {
    for name in ["Ann", "Bo", "Cy"] { _ = assign(hire(name, :worker), north, :cashier, 0, none) }

    // Unlike the program, this watches each end change, and reads no history.
    var rng = random.new(seed), clocked_out = Map<Int, Bool>(), jobs = scene.listed_assignments()
    for _ in 0..50 {
      (job, step) = (jobs[rng.below(jobs.size)], rng.below(8))
      match step {
        0 => _ = scene.clock_out(job.id, 6 + rng.below(9))
        1 => _ = scene.clock_out_place(job.place_id, 6 + rng.below(9))
        2 => _ = scene.correct(job.id, Span { ..job.span(), starts_at: minute(rng.below(6)) })
        3 => _ = scene.correct(job.id, Span { ..job.span(), ends_at: minute(6 + rng.below(9)) })
        else => check_random_move(edit rng, job, clocked_out.get(job.id) == true)
      }

      after = scene.listed_assignments()
      for i, before in jobs {
        if after[i].ends_at != before.ends_at { clocked_out[before.id] = step <= 1 }
      }

      jobs = after
    }
  })
}

// ## Faults and races

test "when two supervisors move a worker at once, the worker ends up in one place" {
  with_stadium(() => {
    (ann, supervisors) =
      (hire("ann", :worker), [hire("sue", :supervisor), hire("sam", :supervisor)])
    id = assign(ann, north, :cashier, 0, none)
    statuses = tasks.map_index(2, i => {
      move(id, 45, [south, grill][i], by: supervisors[i].client).status()
    })

    expect statuses.sorted() == [201, 409]
    expect ann.client.get("/assignments?from={minute(45)}").int_at("items.size") == 1
  })
}

test "a move and a clock-out that come at once act as if one had come first" {
  is_whole_place = each(false, true)
  with_open_stands(sue => {
    (moved, clocked_out) = simulate(
      only: [],
      () => tasks.all(
        () => move(anns_job, hour(17), south, by: sue.client),
        () => if is_whole_place {
          scene.clock_out_place(north, hour(18))
        } else {
          scene.clock_out(anns_job, hour(18))
        },
      ),
    )

    anns = scene.assignments_of("Ann").map(job => job.span())
    if moved.status() == 201 {
      expect anns == [hours(14, 17), hours(17, none)]
      if is_whole_place {
        expect ended_by(clocked_out).map(job => job.id) == [bos_job]
      } else {
        expect clocked_out.text_at("code") == "not_on_duty"
      }
    } else {
      expect moved.text_at("code") == "end_needed" and clocked_out.status() == 200
      expect anns == [hours(14, 18)]
    }
  })
}

test "whatever fails, a move is saved whole or not at all" {
  with_open_stands(sue => {
    _ = close(sue.client, north)
    first = simulate(() => move(anns_job, hour(17), south, until: hour(19), by: sue.client))
    again = move(anns_job, hour(17), south, until: hour(19), by: sue.client)
    if first.end is :status(201) or again.status() != 201 {
      expect again.text_at("code") == "not_on_duty"
    }

    expect scene.assignments_of("Ann").map(job => job.span()) == [hours(14, 17), hours(17, 19)]
    expect history_sizes() == [3, 2, 1, 1, 1]
  })
}
