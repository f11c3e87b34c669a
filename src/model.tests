// A slow, plain version of the rules, written from SPEC.md and NOTES.md. It looks at each tip by
// itself, and knows nothing of stretches. It borrows only the rounding, which has its own proof.
import random
import ./ids { AccountId, PlaceId }
import ./records { Agreement, Assignment, Role, Weights }
import ./roster { Roster }
import ./samples { Amounts, agreed, fryer, grill, minute, north, south, supplied, works }
import ./span { Span }
import ./split { TipCents, Weight }
import ./stretch { Tip }

pub data Match { roster: Roster, tips: List<(PlaceId, Tip)> }

// A few people and places in a few minutes, so that overlaps, gaps and ties are common.
pub fn random_match(seed: Int, workers: [AccountId]) -> Match {
  var rng = random.new(seed), roster = Roster { assignments: [], supplies: [], agreements: [] }
  for _ in 0..12 {
    (worker, place) = (workers[rng.below(workers.size)], [north, south, grill, fryer][rng.below(4)])
    from = rng.below(12)
    to = if rng.chance(0.2) { none } else { some(from + 1 + rng.below(8)) }
    roster.assignments.push(works(worker, place, Role.all[rng.below(Role.all.size)], from, to))
  }

  for stand in [north, south] {
    change = 3 + rng.below(8)
    roster.supplies.push(supplied(stand, [grill, fryer][rng.below(2)], rng.below(3), change))
    roster.supplies.push(supplied(stand, [grill, fryer][rng.below(2)], change + rng.below(2), none))
  }

  for id, from in [rng.below(3), rng.below(12), rng.below(12)] {
    [cashier, runner, cook, prep] = [rng.below(4), rng.below(4), rng.below(4), rng.below(4)]
    roster.agreements.push(agreed(id, from, Weights { cashier, runner, cook, prep }))
  }

  tips = List.filled_by(30, i => {
    cents: TipCents = 1 + rng.below(500)
    ([north, south][rng.below(2)], Tip { id: i + 1, ordered_at: minute(rng.below(16)), cents })
  })

  Match { roster, tips }
}

fn is_on(span: Span, at: Moment) -> Bool { span.starts_at <= at < (span.ends_at else at + 1s) }

fn weight_of(roster: Roster, worker: AccountId, stand: PlaceId, at: Moment) -> Weight {
  in_order = roster.agreements.sorted_by(each => each.id).sorted_by(each => each.starts_at)
  agreement: Agreement = in_order.last_where(each => each.starts_at <= at) else return 0

  var best: Weight = 0
  for job in roster.assignments.filter(job => job.worker_id == worker and is_on(job.span(), at)) {
    weight = match job.role {
      :supervisor => return 0
      :cashier => agreement.weights.cashier
      :runner => agreement.weights.runner
      :cook => agreement.weights.cook
      :prep => agreement.weights.prep
    }

    supplies_it = roster.supplies.any(supply => {
      supply.kitchen_id == job.place_id and supply.stand_id == stand and is_on(supply.span(), at)
    })

    if job.place_id == stand or supplies_it { best = max(best, weight) }
  }

  best
}

// Each worker's cents, for workers in order of id. Whatever is left over is the pool's.
pub fn Match.earnings(self, workers: [AccountId], period: Span) -> List<Int> {
  var earned = List.filled(workers.size, 0)
  for (stand, tip) in @tips {
    weights = workers.map(worker => weight_of(@roster, worker, stand, tip.ordered_at))
    if not is_on(period, tip.ordered_at) or weights.all(weight => weight == 0) { continue }
    for i, share in split.by_weight(tip.cents, weights, u64(tip.id)) { earned[i] += share }
  }

  earned
}

// For spans of whole minutes that start in the first hour.
pub fn share_a_minute(a: Span, b: Span) -> Bool {
  List.filled_by(60, minute).any(at => is_on(a, at) and is_on(b, at))
}

// All of the assignments once `job` has new times, or none if that's refused.
pub fn after_correction(jobs: [Assignment], job: Assignment, times: Span) -> List<Assignment>? {
  var after = copy jobs
  for edit other in after {
    if other.id == job.id {
      other = job.with_span(times)
      continue
    }

    if other.worker_id != job.worker_id or other.ends_at == other.starts_at { continue }
    if job.ends_at == job.starts_at and other.role == :supervisor { continue }
    overlaps = share_a_minute(times, other.span())
    if other.ends_at == job.starts_at and overlaps { other.ends_at = times.starts_at }
    if job.ends_at == other.starts_at {
      end = try times.ends_at
      if overlaps { other.starts_at = end }
    }

    if other.ends_at is some(end) and end < other.starts_at { return none }
  }

  after
}

// All of the assignments once someone who has none of them has clocked out a place.
pub fn after_clock_out(jobs: [Assignment], place: PlaceId, at: Moment) -> List<Assignment> {
  jobs.map(job => {
    is_ended = job.place_id == place and job.starts_at < at and (job.ends_at else at + 1s) > at
    if is_ended { Assignment { ..job, ends_at: at } } else { job }
  })
}

// `shares` and `overpaid` are for workers in order of id.
pub data PayRun {
  through: Moment,
  shares: List<Int>,
  overpaid: List<Int>,
  lines: List<(AccountId, Amounts)> = [],
}

pub fn no_runs(workers: [AccountId]) -> PayRun {
  zeros = List.filled(workers.size, 0)
  PayRun { through: Moment.epoch(), shares: zeros, overpaid: zeros }
}

// Unlike the program, this remembers the shares that the last run saw.
pub fn Match.pay_run(self, workers: [AccountId], last: PayRun, through: Moment) -> PayRun {
  earlier = @earnings(workers, Span { starts_at: Moment.epoch(), ends_at: last.through })
  shares = @earnings(workers, Span { starts_at: Moment.epoch(), ends_at: through })
  var run = PayRun { through, shares, overpaid: [] }
  for i, worker in workers {
    (new, adjustment) = (shares[i] - earlier[i], earlier[i] - last.shares[i])
    due = new + adjustment - last.overpaid[i]
    (pay, overpaid) = if due < 0 { (0, -due) } else { (due, 0) }
    run.overpaid.push(overpaid)

    amounts = Amounts {
      new,
      adjustment,
      overpaid_before: last.overpaid[i],
      pay,
      overpaid_after: overpaid,
    }

    if amounts != Amounts {} { run.lines.push((worker, amounts)) }
  }

  run
}
