import keys
import random
import server/scenarios
import server/test_db
import ./model
import ./records { Role }
import ./samples { grill, minute, minutes, north, south }
import ./scene { add_register, admin, agree, assign, earned, hire, supply, tip, with_stadium }

with scenarios, Keys, keys.KeyChecks = scene.fake_keys()

fn preview(id: Int, query: Str) -> Preview {
  json.decode<Preview>(admin().get("/assignments/{id}/preview?{query}").body)
}

fn Preview.change_for(self, worker: Int) -> Int {
  @workers.filter(row => Int(row.worker_id) == worker).sum(row => row.change.value.change_cents)
}

test "a cook's earlier clock-in would take from a cashier and the pool, but nothing is saved" {
  with_stadium(() => {
    (ann, bo) = (hire("ann", :worker), hire("bo", :worker))
    agree(0)
    _ = assign(ann, north, :cashier, 0, 90)
    id = assign(bo, grill, :cook, 50, 90)
    for stand in [north, south] {
      _ = supply(stand, grill, 0, none)
      _ = tip(add_register(stand), "a", 45, 500)
    }

    saved = test_db.read_rows()
    shown = preview(id, "starts_at={minute(45)}")
    expect shown.workers.map(row => (Int(row.worker_id), row.change.value))
      == [(ann.id, Change(500, 300)), (bo.id, Change(0, 700))]
    expect shown.pool == Change { before_cents: 500, after_cents: 0, change_cents: -500 }
    expect test_db.read_rows() == saved

    expect preview(id, "starts_at={minute(46)}").workers.is_empty()
    expect admin().get("/assignments/{id}/preview?misspelled={minute(45)}").status() == 400
  })
}

test "a later start to supervising restores a share at another stand" {
  with_stadium(() => {
    ann = hire("ann", :worker)
    agree(0)
    _ = assign(ann, north, :cashier, 0, 90)
    id = assign(ann, south, :supervisor, 40, 60)
    _ = tip(add_register(north), "a", 45, 500)
    expect preview(id, "starts_at={minute(50)}").change_for(ann.id) == 500
  })
}

test "restoring a canceled assignment gives nothing to someone who was supervising" {
  start = each(-1, 0)
  with_stadium(() => {
    ann = hire("ann", :worker)
    agree(0)
    supervising = assign(ann, south, :supervisor, start, 90)
    id = assign(ann, north, :cashier, 0, 90)
    _ = scene.clock_out(id, at: 0)
    _ = tip(add_register(north), "a", 45, 500)

    shown = preview(id, "ends_at=")
    expect shown.corrected.span() == minutes(0, none)
    expect shown.workers.is_empty() and shown.overlaps.map(job => job.id) == [supervising]
  })
}

test "a preview shows just what the correction then does to statements and the pool" {
  set_time_limit(5m)
  seed = each(0..6)
  with_stadium(() => {
    people = ["ann", "bo", "cy", "di"].map(name => hire(name, :worker))
    scene.play(model.random_match(seed, people.map(person => AccountId(person.id))))

    var rng = random.new(seed)
    for id in 1..=6 {
      from = rng.below(12)
      preview_and_correct(people, id, minutes(from, from + rng.below(8)))
    }

    // Few of those had a neighbor, so move people, and then correct either side of the move.
    for job in scene.listed_assignments().last_items(6) {
      at = job.starts_at + 1m * (1 + rng.below(4))
      if not job.span().has(at) { continue }
      (place, role) = ([north, south, grill][rng.below(3)], Role.all[rng.below(Role.all.size)])
      next = scene.move(job.id, at, place, role).int_at("id")

      shift = 1m * (1 + rng.below(3))
      if rng.chance(0.5) {
        preview_and_correct(people, job.id, Span { ..job.span(), ends_at: at + shift })
      } else {
        preview_and_correct(people, next, Span { ..job.span(), starts_at: at - shift })
      }
    }
  })
}

fn preview_and_correct(people: [scene.Person], id: Int, times: Span) {
  query = "starts_at={times.starts_at}&ends_at=" + (times.ends_at.map(end => "{end}") else "")
  before = scene.listed_assignments()
  after = model.after_correction(before, before[id - 1], times) else {
    expect admin().get("/assignments/{id}/preview?{query}").text_at("code") == "passes_neighbor"
    expect scene.correct(id, times).text_at("code") == "passes_neighbor"
    return
  }

  shown = preview(id, query)
  expected = people.map(person => earned(person) + shown.change_for(person.id))
  expected_pool = pooled() + shown.pool.change_cents

  expect scene.correct(id, times).status() == 200
  expect people.map(person => earned(person)) == expected and pooled() == expected_pool
  expect scene.listed_assignments() == after and shown.corrected == after[id - 1]

  others = after.filter(job => job.worker_id == shown.corrected.worker_id and job.id != id)
  expect shown.adjusted == others.filter(job => not before.has(job))
  expect shown.overlaps == others.filter(job => model.share_a_minute(job.span(), times))
}

fn pooled() -> Int { admin().get("/pool").int_at("pooled_cents") }
