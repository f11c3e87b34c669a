// No proof sees which rows a statement returns, so these try the edges of what books.stet reads.
import json
import keys
import server/scenarios
import server/test_db
import ./records { Weights }
import ./samples { grill, minute, north }
import ./scene { add_register, admin, agree, assign, earned, hire, tip, with_stadium }

with scenarios, Keys, keys.KeyChecks = scene.fake_keys()

test "a microsecond decides which side of a change a tip is on" {
  (shift, supply) = each(((0, 90), (20, 30)), ((20, 30), (0, 90)))
  with_stadium(() => {
    (ann, bo, register) = (hire("ann", :worker), hire("bo", :worker), add_register(north))
    agree(10)
    _ = assign(ann, north, :cashier, 0, 20)
    _ = assign(bo, grill, :cook, shift.0, shift.1)
    _ = scene.supply(north, grill, supply.0, supply.1)

    // Each tip has its own digit, so a total shows which tips are in it.
    var cents = 1
    for change in [10, 20, 30] {
      for at in [minute(change) - 1us, minute(change)] {
        expect tip(register, "{at}", at, cents).status() == 201
        cents *= 10
      }
    }

    expect (earned(ann), earned(bo)) == (110, 11_000)
    expect admin().get("/pool").int_at("pooled_cents") == 100_001

    instant = "?from={minute(20) - 1us}&to={minute(20)}"
    expect (earned(ann, instant), earned(bo, instant)) == (100, 0)
    expect admin().get("/payouts{instant}").int_at("tipped_cents") == 100
  })
}

test "tips with the same time each count once, though they fill more than a batch" {
  count = each(batch_size, batch_size + 1)
  with_stadium(() => {
    (ann, _) = (hire("ann", :worker), add_register(north))
    agree(0)
    _ = assign(ann, north, :cashier, 0, 90)
    with db.Pool = db.new_pool(), db.Db = test_db.of_scene() {
      db.transaction(tx => tx.execute("""
        insert into tip (register_id, order_id, stand_id, ordered_at, cents)
        select account.id, n, stand_id, {minute(45)}, n
        from account, generate_series(1, {count}::int) n where access = 'register'
        """))
    }

    total = count * (count + 1) / 2
    expect earned(ann) == total and admin().get("/payouts").int_at("tipped_cents") == total
  })
}

test "the earliest tip is shared by a shift that ends at the latest time" {
  with_stadium(() => {
    (first, last) = (Moment.epoch(), samples.end_of_9999)
    ann = hire("ann", :worker)
    for (starts_at, cashier) in [(first, 1), (last, 0)] {
      weights = Weights { ..samples.usual_weights, cashier }
      body = json.object().put("starts_at", starts_at).put("weights", weights).finish()
      expect admin().post("/agreements", body).status() == 201
    }

    job = samples.works(AccountId(ann.id), north, :cashier, 0, 90)
    _ = scene.record(admin(), job.with_span(Span { starts_at: first, ends_at: last }))
    _ = tip(add_register(north), "a", first, 500)
    expect earned(ann) == 500
  })
}

test "a kitchen's work is read only while it supplies the stand, but supervising there at any time" {
  with_stadium(() => {
    (ann, bo) = (hire("ann", :worker), hire("bo", :worker))
    for (from, to) in [(10, 20), (40, 50)] { _ = scene.supply(north, grill, from, to) }
    wanted = [
      assign(ann, north, :cashier, 0, 90),
      assign(ann, grill, :supervisor, 25, 35),
      assign(bo, grill, :cook, 15, 45),
    ]

    for (from, to) in [(0, 10), (20, 40), (50, 90)] { _ = assign(bo, grill, :cook, from, to) }
    with db.Pool = db.new_pool(), db.Db = test_db.of_scene() {
      found = db.snapshot(tx => roster(edit tx, [north], samples.minutes(0, none)))
      expect found.assignments.map(job => job.id).sorted() == wanted
    }
  })
}
