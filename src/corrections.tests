import keys
import tasks
import server/scenarios { Reply, TestClient }
import server/test_db
import ./model
import ./samples { grill, minute, minutes, north, south }
import ./scene {
  add_register, admin, agree, assign, earned, hire, history_size, payouts, tip, with_stadium,
}
import ./span { Span }

with scenarios, Keys, keys.KeyChecks = scene.fake_keys()

fn clock_in_at(at: Int) -> Text {
  json.object().put("starts_at", minute(at)).put("reason", "the badge reader was down").finish()
}

test "a corrected clock-in changes the statement, and shows in the history" {
  with_stadium(() => {
    ann = hire("ann", :worker)
    agree(0)
    id = assign(ann, north, :cashier, 50, 90)
    _ = tip(add_register(north), "a", 45, 200)
    expect earned(ann) == 0

    expect admin().post("/assignments/{id}/corrections", clock_in_at(40)).status() == 200
    expect earned(ann) == 200
    versions = ann.client.get("/assignments/{id}/history")
    expect versions.text_at("items.1.reason") == "corrected: the badge reader was down"

    // A clock-in can't be after the clock-out, but one at the same time cancels the assignment.
    expect admin().post("/assignments/{id}/corrections", clock_in_at(91)).status() == 400
    expect admin().post("/assignments/{id}/corrections", clock_in_at(90)).status() == 200
    expect ann.client.get("/statement").int_at("stretches.size") == 0
    expect ann.client.get("/assignments").int_at("items.0.id") == id
  })
}

test "a manager can't correct their own clock-in" {
  with_stadium(() => {
    meg = hire("meg", :manager)
    id = assign(meg, north, :cashier, 50, 90)
    expect meg.client.post("/assignments/{id}/corrections", clock_in_at(0)).status() == 404
  })
}

test "a correction and a clock-out that come at once both count" {
  with_stadium(() => {
    id = assign(hire("ann", :worker), north, :cashier, 50, none)
    (corrected, ended) = tasks.all(
      () => admin().post("/assignments/{id}/corrections", clock_in_at(40)),
      () => scene.clock_out(id, 90),
    )

    expect (corrected.status(), ended.status()) == (200, 200)

    job = json.decode<Assignment>(admin().get("/assignments").json_at("items.0"))
    expect job.span() == samples.minutes(40, 90)
  })
}

data Moved { at_north: Int, at_south: Int, north_register: TestClient }

// Ann and Bo are cashiers at North and Cy is one at South, for four hours. Ann moves to South at
// minute 120, and each stand takes a tip ten minutes before that.
fn move_ann() -> Moved {
  (ann, bo, cy) = (hire("ann", :worker), hire("bo", :worker), hire("cy", :worker))
  agree(0)
  at_north = assign(ann, north, :cashier, 0, 240)
  _ = assign(bo, north, :cashier, 0, 240)
  _ = assign(cy, south, :cashier, 0, 240)
  at_south = scene.move(at_north, 120, south).int_at("id")

  north_register = add_register(north)
  _ = tip(north_register, "a", 110, 600)
  _ = tip(add_register(south), "a", 110, 1000)
  expect payouts() == [("ann", 300), ("bo", 300), ("cy", 1000)]
  Moved { at_north, at_south, north_register }
}

fn anns_times() -> List<Span> { scene.assignments_of("ann").map(job => job.span()) }

fn preview(id: Int, query: Str) -> Reply { admin().get("/assignments/{id}/preview?{query}") }

test "someone who really moved earlier isn't paid at both counters" {
  with_stadium(() => {
    Moved { at_north, at_south, .. } = move_ann()
    expect [at_north, at_south].map(history_size) == [2, 1]

    shown = preview(at_south, "starts_at={minute(105)}")
    expect List.filled_by(3, i => shown.int_at("workers.{i}.change_cents")) == [200, 300, -500]
    expect shown.int_at("pool.change_cents") == 0 and shown.json_at("overlaps") == "[]"
    adjusted = json.decode<List<Assignment>>(shown.json_at("adjusted"))
    expect adjusted.map(job => (job.id, job.span())) == [(at_north, minutes(0, 105))]

    expect admin().post("/assignments/{at_south}/corrections", clock_in_at(105)).status() == 200
    expect payouts() == [("ann", 500), ("bo", 600), ("cy", 500)]
    expect [at_north, at_south].map(history_size) == [3, 2]
    expect scene.history_of(at_north).text_at("items.2.reason")
      == "corrected: the badge reader was down"
  })
}

test "a later end to the first side of a move makes the second start later" {
  with_stadium(() => {
    Moved { at_north, north_register, .. } = move_ann()
    _ = tip(north_register, "b", 125, 400)
    expect payouts() == [("ann", 300), ("bo", 700), ("cy", 1000)]

    body = json.object().put("ends_at", minute(130)).put("reason", "stayed on").finish()
    expect admin().post("/assignments/{at_north}/corrections", body).status() == 200
    expect anns_times() == [minutes(0, 130), minutes(130, 240)]
    expect payouts() == [("ann", 500), ("bo", 500), ("cy", 1000)]
  })
}

test "a correction can cancel a neighbor, but not go past it" {
  with_stadium(() => {
    Moved { at_north, at_south, .. } = move_ann()
    saved = test_db.read_rows()
    for reply in [
      preview(at_south, "starts_at={minute(-1)}"),
      admin().post("/assignments/{at_south}/corrections", clock_in_at(-1)),
      preview(at_north, "ends_at="),
      admin().post("/assignments/{at_north}/corrections", `{"ends_at":null,"reason":"stayed on"}`),
    ] {
      expect reply.status() == 409 and reply.text_at("code") == "passes_neighbor"
    }

    expect test_db.read_rows() == saved
    expect admin().post("/assignments/{at_south}/corrections", clock_in_at(0)).status() == 200
    expect anns_times() == [minutes(0, 0), minutes(0, 240)]

    // The canceled side still has its neighbor, so restoring it doesn't put Ann at both counters.
    expect preview(at_north, "ends_at=").text_at("code") == "passes_neighbor"
    expect scene.correct(at_north, minutes(0, 120)).status() == 200
    expect anns_times() == [minutes(0, 120), minutes(120, 240)]
  })
}

test "a correction that leaves a gap doesn't lengthen the neighbor" {
  with_stadium(() => {
    Moved { at_north, at_south, .. } = move_ann()
    expect preview(at_south, "starts_at={minute(130)}").json_at("adjusted") == "[]"
    expect admin().post("/assignments/{at_south}/corrections", clock_in_at(130)).status() == 200
    expect anns_times() == [minutes(0, 120), minutes(130, 240)] and history_size(at_north) == 2
  })
}

test "supervising is the neighbor of any assignment but a canceled one" {
  is_canceled = each(true, false)
  with_stadium(() => {
    ann = hire("ann", :worker)
    end = if is_canceled { 30 } else { 40 }
    id = assign(ann, north, :cashier, 30, none)
    expect scene.correct(id, minutes(30, end)).status() == 200
    _ = assign(ann, south, :supervisor, 0, 30)
    _ = assign(ann, south, :supervisor, end, 90)
    _ = assign(ann, grill, :cook, end, 90)

    expect scene.correct(id, minutes(20, 50)).status() == 200
    (until, from) = if is_canceled { (30, 30) } else { (20, 50) }
    expect anns_times() == [minutes(20, 50), minutes(0, until), minutes(from, 90), minutes(50, 90)]
  })
}

// One worker's assignments, of which the first is to be corrected.
const layouts: List<List<(Int, Int?)>> = [
  [(3, 4), (2, 3), (4, 6), (3, 3), (4, 4)],  // Two neighbors, and two that are canceled.
  [(3, 4), (1, 3), (2, 3), (4, none)],       // Two neighbors on one side, and one with no end.
  [(3, 4), (1, 2), (5, 6), (2, 5)],          // No neighbors.
  [(3, 3), (1, 3), (3, 5)],
  [(3, none), (1, 3), (4, 6)],
]

fn assign_all(person: scene.Person, layout: [(Int, Int?)]) {
  for (from, to) in layout {
    id = assign(person, north, :cashier, from, none)
    if to is some(end) { expect scene.clock_out(id, end).status() == 200 }
  }
}

test "every small correction changes just the times and histories that it should" {
  set_time_limit(5m)
  layout = layouts[each(0..layouts.size)]
  with_stadium(() => {
    for (from, to) in samples.all_spans(7) {
      person = hire("ann", :worker)
      assign_all(person, layout)
      before = scene.listed_assignments("?worker_id={person.id}")
      sizes = before.map(job => history_size(job.id))

      expected = model.after_correction(before, before[0], minutes(from, to))
      reply = scene.correct(before[0].id, minutes(from, to))
      after = scene.listed_assignments("?worker_id={person.id}")
      expect (from, to, after) == (from, to, expected else before)
      if expected is none {
        expect reply.status() == 409 and reply.text_at("code") == "passes_neighbor"
      } else {
        expect reply.status() == 200
      }

      for i, job in after {
        is_changed = job != before[i] or (i == 0 and expected is not none)
        expect history_size(job.id) == sizes[i] + if is_changed { 1 } else { 0 }
      }
    }
  })
}

test "whatever fails, both sides of a move are corrected or neither is" {
  with_stadium(() => {
    Moved { at_north, at_south, .. } = move_ann()
    reply = simulate(() => scene.correct(at_south, minutes(105, 240)))

    saved = (anns_times(), [at_north, at_south].map(history_size))
    if reply.end is :status(200) or saved != ([minutes(0, 120), minutes(120, 240)], [2, 1]) {
      expect saved == ([minutes(0, 105), minutes(105, 240)], [3, 2])
    }
  })
}

test "two sides of a move that are corrected at once still meet" {
  with_stadium(() => {
    Moved { at_north, at_south, .. } = move_ann()
    (early, late) = simulate(
      only: [],
      () => tasks.all(
        () => scene.correct(at_south, minutes(105, 240)),
        () => scene.correct(at_north, minutes(0, 130)),
      ),
    )

    expect (early.status(), late.status()) == (200, 200)
    expect [105, 130].any(at => anns_times() == [minutes(0, at), minutes(at, 240)])
  })
}

test "a correction sees the neighbor that a move is making" {
  with_stadium(() => {
    Moved { at_north, at_south, .. } = move_ann()
    (correction, move) = simulate(
      only: [],
      () => tasks.all(
        () => scene.correct(at_south, minutes(105, 240)),
        () => scene.move(at_north, 110, grill),
      ),
    )

    // Whichever comes second no longer fits.
    if move.status() == 201 {
      expect correction.text_at("code") == "passes_neighbor"
      expect anns_times() == [minutes(0, 110), minutes(120, 240), minutes(110, 120)]
    } else {
      expect move.text_at("code") == "not_on_duty"
      expect anns_times() == [minutes(0, 105), minutes(105, 240)]
    }
  })
}
