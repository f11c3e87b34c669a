import keys
import server/scenarios
import ./samples { grill, hour, minute, north, south }
import ./scene { Person, add_register, admin, agree, assign, hire, supply, tip, with_stadium }

with scenarios, Keys, keys.KeyChecks = scene.fake_keys()

fn statement_of(person: Person, query: Str = "") -> Statement {
  json.decode<Statement>(person.client.get("/statement{query}").body)
}

fn Statement.summary(self) -> List<(Moment, PlaceId, Int)> {
  @stretches.map(line => (line.starts_at, line.stand_id, line.earned_cents))
}

test "a cook has a share from each stand, and a cashier from the one that they're at" {
  with_stadium(() => {
    // The tips arrive before the roster is recorded.
    for register in [add_register(north), add_register(south)] {
      for at in [44, 45] { _ = tip(register, "order {at}", at, 500) }
    }

    (ann, bo) = (hire("ann", :worker), hire("bo", :worker))
    agree(0)
    for stand in [north, south] { _ = supply(stand, grill, 0, none) }
    _ = assign(ann, north, :cashier, 0, 45)
    _ = assign(ann, south, :cashier, 45, 90)
    _ = assign(bo, grill, :cook, 0, 90)

    expect statement_of(ann).summary() == [(minute(0), north, 300), (minute(45), south, 300)]
    expect statement_of(bo).summary() == [
      (minute(0), north, 200),
      (minute(0), south, 500),
      (minute(45), north, 500),
      (minute(45), south, 200),
    ]

    expect admin().get("/accounts/{bo.id}/statement").int_at("earned_cents") == 1400
    expect ann.client.get("/accounts/{bo.id}/statement").status() == 403
    expect admin().get("/accounts/99/statement").status() == 404

    expect statement_of(ann, "?from={minute(44)}&to={minute(45)}").stretches == [
      Line {
        starts_at: minute(44),
        ends_at: minute(45),
        stand_id: north,
        role: :cashier,
        weight: 3,
        crew_weight: 5,
        tip_count: 1,
        tipped_cents: 500,
        earned_cents: 300,
      },
    ]
  })
}

test "overlapping assignments show a tip once, and supervising elsewhere leaves a gap" {
  with_stadium(() => {
    (bo, register) = (hire("bo", :worker), add_register(north))
    agree(0)
    _ = supply(north, grill, 0, none)
    _ = assign(bo, grill, :cook, 0, 90)
    _ = assign(bo, north, :runner, 10, 60)
    _ = assign(bo, south, :supervisor, 30, 40)
    for at in [20, 30, 40] { _ = tip(register, "order {at}", at, 100) }

    expect statement_of(bo).summary() == [(minute(0), north, 100), (minute(40), north, 100)]
  })
}

test "of two roles with the same weight, a statement shows the one that's listed first" {
  scene.with_agreed_weights(() => {
    (ann, bo, register) = (hire("Ann", :worker), hire("Bo", :worker), add_register(north))
    _ = supply(north, grill, hour(14), none)
    _ = assign(ann, north, :cashier, hour(14), hour(18))
    _ = assign(bo, grill, :cook, hour(14), hour(18))
    _ = assign(bo, north, :runner, hour(16), hour(18))
    _ = tip(register, "a", hour(15), 500)
    _ = tip(register, "b", hour(17), 1000)

    lines = statement_of(bo).stretches
    expect lines.map(line => Span { starts_at: line.starts_at, ends_at: line.ends_at })
      == [samples.hours(14, 16), samples.hours(16, 18)]
    expect lines.map(line => (line.role, line.earned_cents)) == [(:cook, 200), (:runner, 400)]
    expect lines.all(line => line.weight == 2 and line.crew_weight == 5)
    expect statement_of(ann).earned_cents == 900
  })
}

test "a cashier who is moved into the supervisor's role shares nothing until they're moved back" {
  with_stadium(() => {
    (ann, register) = (hire("ann", :worker), add_register(north))
    agree(0)
    var id = assign(ann, north, :cashier, 0, 90)
    for (at, role) in [(30, Role.supervisor), (60, :cashier)] {
      id = scene.move(id, at, role: role).int_at("id")
    }

    for at in [29, 30, 59, 60] { _ = tip(register, "order {at}", at, at) }
    expect statement_of(ann).summary() == [(minute(0), north, 29), (minute(60), north, 60)]
  })
}

test "a supply's new times decide which tips its cook shares" {
  with_stadium(() => {
    (bo, register) = (hire("bo", :worker), add_register(north))
    agree(0)
    _ = assign(bo, grill, :cook, 0, 90)
    id = supply(north, grill, 30, 60).int_at("id")
    for at in [20, 50] { _ = tip(register, "order {at}", at, at) }

    times = json.object().put("starts_at", minute(10)).put("ends_at", minute(40)).finish()
    expect admin().patch("/supplies/{id}", times).status() == 200
    expect statement_of(bo).summary() == [(minute(10), north, 20)]
  })
}
