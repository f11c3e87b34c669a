import keys
import server/scenarios
import server/test_db
import ./model
import ./payroll
import ./records { Weights }
import ./samples { hour, minute, minutes, north, south }
import ./scene { add_register, admin, agree, assign, hire, tip, with_stadium }

with scenarios, Keys, keys.KeyChecks = scene.fake_keys()

test "workers see why tips are in the pool, until the roster is put right" {
  with_stadium(() => {
    (ann, sue, register) = (hire("ann", :worker), hire("sue", :supervisor), add_register(north))
    agree(10)
    _ = assign(ann, north, :cashier, 0, 20)
    _ = assign(sue, north, :supervisor, 0, 90)
    for at in [5, 15, 25] { _ = tip(register, "order {at}", at, at * 10) }

    pool = json.decode<Pool>(ann.client.get("/pool").body)
    expect pool.pooled_cents == 300
    expect pool.stretches.map(line => (line.reason, line.pooled_cents))
      == [(:no_agreement, 50), (:nobody_eligible, 250)]
    expect pool.stretches.map(line => (line.stand_id, line.starts_at, line.ends_at, line.tip_count))
      == [(north, Moment.epoch(), some(minute(10)), 1), (north, minute(20), none, 1)]
    expect json.decode<Payouts>(admin().get("/payouts").body) == Payouts {
      tipped_cents: 450,
      pooled_cents: 300,
      workers: [Payout { worker_id: AccountId(ann.id), earned_cents: 150 }],
    }

    agree(0)
    _ = assign(ann, north, :cashier, 20, 30)
    expect ann.client.get("/pool").body == `{"pooled_cents":0,"stretches":[]}`
    expect admin().get("/payouts").int_at("workers.0.earned_cents") == 450
  })
}

test "the pool's stretches are in order of their starts, and a new agreement doesn't divide one" {
  scene.with_agreed_weights(() => {
    _ = assign(hire("Ann", :worker), north, :cashier, hour(14), hour(15))
    agree(hour(16), Weights { cashier: 4, runner: 2, cook: 2, prep: 1 })
    north_register = add_register(north)
    _ = tip(north_register, "a", hour(15) + 30, 100)
    _ = tip(north_register, "b", hour(17), 200)
    _ = tip(add_register(south), "a", hour(17), 400)

    (noon, evening) = (minute(hour(12)), minute(hour(20)))
    pool = json.decode<Pool>(admin().get("/pool?from={noon}&to={evening}").body)
    expect pool.pooled_cents == 700
    expect pool.stretches.all(line => line.reason == :nobody_eligible and line.ends_at == evening)
    expect pool.stretches.map(
      line => (line.stand_id, line.starts_at, line.tip_count, line.pooled_cents)
    ) == [(south, noon, 1, 400), (north, minute(hour(15)), 2, 300)]
  })
}

test "payouts list someone whose stand took no tips, but not a supervisor, and a run pays neither" {
  scene.with_agreed_weights(() => {
    (ann, bo, cy) = (hire("Ann", :worker), hire("Bo", :worker), hire("Cy", :worker))
    _ = assign(ann, north, :cashier, hour(14), hour(18))
    _ = assign(bo, south, :cashier, hour(14), hour(18))
    _ = assign(cy, north, :supervisor, hour(14), hour(18))
    _ = tip(add_register(north), "a", hour(15), 500)

    rows = json.decode<Payouts>(admin().get("/payouts").body).workers
    expect rows.map(row => (Int(row.worker_id), row.earned_cents)) == [(ann.id, 500), (bo.id, 0)]

    run = payroll.pay(hour(24))
    expect run.int_at("lines.size") == 1 and run.int_at("lines.0.worker_id") == ann.id
    expect run.int_at("lines.0.pay_cents") == 500
  })
}

test "payouts, statements and the pool agree with sharing each tip by itself" {
  set_time_limit(5m)
  seed = each(0..12)
  with_stadium(() => {
    people = ["ann", "bo", "cy", "di"].map(name => hire(name, :worker))
    ids = people.map(person => AccountId(person.id))
    played = model.random_match(seed, ids)
    scene.play(played)

    for (from, to) in [(0, 20), (4, 9)] {
      query = "?from={minute(from)}&to={minute(to)}"
      expected = played.earnings(ids, minutes(from, to))
      in_period = played.tips.filter(((_, each)) => minute(from) <= each.ordered_at < minute(to))
      pooled = in_period.sum(((_, each)) => Int(each.cents)) - expected.sum()

      payouts = json.decode<Payouts>(admin().get("/payouts{query}").body)
      for i, person in people {
        expect scene.earned(person, query) == expected[i]
        expect payouts.workers.filter(row => row.worker_id == ids[i]).sum(row => row.earned_cents)
          == expected[i]
      }

      expect payouts.pooled_cents == pooled
      expect admin().get("/pool{query}").int_at("pooled_cents") == pooled
    }
  })
}

test "payouts and the pool are the same, stretch for stretch, however their period is divided" {
  set_time_limit(5m)
  seed = each(0..8)
  with_stadium(() => {
    ids = ["ann", "bo", "cy"].map(name => AccountId(hire(name, :worker).id))
    scene.play(model.random_match(seed, ids))

    for (from, to) in [(-5, none), (4, some(12))] {
      query = "?from={minute(from)}" + (to.map(end => "&to={minute(end)}") else "")
      expected = (admin().get("/payouts{query}").body, admin().get("/pool{query}").body)
      for (starts_per_read, changes_per_part) in [(1, 99), (3, 2), (99, 1)] {
        (period, sizes) = (minutes(from, to), Sizes { starts_per_read, changes_per_part })
        with db.Pool = db.new_pool(), db.Db = test_db.of_scene() {
          payouts = db.snapshot(tx => Payouts(parts.all_shares(edit tx, period, sizes)))
          pooled = db.snapshot(tx => pool(edit tx, period, sizes))
          expect (json.encode(payouts), json.encode(pooled)) == expected
        }
      }
    }
  })
}
