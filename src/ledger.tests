import ./model
import ./samples { agreed, ann, bo, cy, grill, minute, minutes, north, south, supplied, works }

test "a new stretch begins only when the sharing changes" {
  roster = Roster {
    assignments: [
      works(ann, north, :cashier, 10, 20),
      works(ann, north, :cashier, 20, 60),
      works(bo, grill, :cook, 0, 90),
      works(cy, north, :supervisor, 15, 35),
    ],
    supplies: [supplied(north, grill, 30, 60)],
    agreements: [agreed(1, 5)],
  }

  var ledger = Ledger(roster, north, minutes(0, none))
  for id, at in [4, 5, 29, 30, 59, 60] {
    ledger.add(Tip { id, ordered_at: minute(at), cents: 500 })
  }

  expect ledger.stretches.map(
    each => (each.span, copy each.shares, each.pooled_cents, each.pool_reason)
  )
    == [
      (minutes(0, 5), [], 500, :no_agreement),
      (minutes(5, 10), [], 500, :nobody_eligible),
      (minutes(10, 30), [500], 0, none),
      (minutes(30, 60), [600, 400], 0, none),
      (minutes(60, none), [], 500, :nobody_eligible),
    ]
}

type Minutes = Int where 0 <= it <= 16

test "ledgers agree with sharing each tip by itself" (seed: Int, from: Minutes, length: Minutes?) {
  (workers, period) = ([ann, bo, cy], minutes(from, length.map(n => from + n)))
  played = model.random_match(seed, workers)

  var earned = List.filled(workers.size, 0)
  for stand in [north, south] {
    var ledger = Ledger(played.roster, stand, period)
    for (tipped_at, tip) in played.tips {
      if tipped_at == stand and period.has(tip.ordered_at) { ledger.add(tip) }
    }

    for stretch in ledger.stretches {
      for i, member in stretch.crew { earned[Int(member.worker_id) - 1] += stretch.shares[i] }
    }
  }

  expect earned == played.earnings(workers, period)
}

test "a stand's own roster gives the same stretches as the whole stadium's" (seed: Int) {
  (whole, period) = (model.random_match(seed, [ann, bo, cy]).roster, minutes(0, none))
  for stand in [north, south] {
    own = whole.for_stand(stand)
    expect Ledger(own, stand, period).stretches
        .map(each => (each.span, each.crew, each.pool_reason))
      == Ledger(whole, stand, period).stretches
        .map(each => (each.span, each.crew, each.pool_reason))
  }
}
