// Shares out one stand's tips for a period, stretch by stretch.
import ./ids { AccountId, PlaceId }
import ./pace { give_way }
import ./roster { Roster, crew_lasts, crew_ignores_other_times }
import ./span { Span, is_during }
import ./stretch { Stretch, Tip, is_share, pooled_part }

pub type Ledger {
  pub readonly stand: PlaceId,
  pub readonly stretches: List<Stretch>,
  pub readonly roster: ProofOnly<Roster>,
  pub readonly period: ProofOnly<Span>,
}
  // The stretches are in order, and cover the period with no gaps.
  claim covers(@stretches, @period)

  // A stretch's crew is right for each moment in it.
  claim every stretch in @stretches {
    every at: Moment {
      if is_during(stretch.span, at) { stretch.follows(@roster, @stand, at) }
    }
  }

// Returns a ledger with no tips yet.
pub fn Ledger.new(roster: Roster, stand: PlaceId, period: Span) -> Ledger {
  claim if succeeds {
    result.roster == roster and result.stand == stand and result.period == period
  }

  claim if succeeds { result.tipped_cents() == 0 and result.pooled_cents() == 0 }
  claim if succeeds {
    every worker: AccountId { result.earned_by(worker) == 0 }
  }

  // `current` has only the assignments that are under way, so that a season's ledger doesn't search
  // all of the season's assignments for each stretch.
  by_start = roster.assignments.sorted_by(job => job.span().starts_at)
  var current = Roster { assignments: [], supplies: roster.supplies, agreements: roster.agreements }
  var started = 0, stretches = List<Stretch>()

  starts = possible_starts(roster, period)
  for done, at in starts {
    // `current` has lost only assignments that are over.
    invariant current.supplies == roster.supplies and current.agreements == roster.agreements
    invariant 0 <= started <= by_start.size
    invariant every job in current.assignments { roster.assignments.has(job) }
    invariant every i in 0..started {
      current.assignments.has(by_start[i])
        or (done > 0 and by_start[i].span().is_over_by(starts[done - 1]))
    }

    // The last stretch runs to the end of the period, and is right until the next possible start.
    invariant stretches.is_empty() == (done == 0) and (done == 0 or covers(stretches, period))
    invariant if stretches.last() is some(last) { last.span.starts_at <= starts[done - 1] }
    invariant every stretch in stretches {
      stretch.is_blank() and is_right_until(starts.get(done), stretch, roster, stand)
    }

    give_way()
    while by_start.get(started) is some(job) and job.span().starts_at <= at {
      current.assignments.push(job)
      started += 1
    }

    current.assignments.retain(job => not job.span().is_over_by(at))

    next = Stretch(current, stand, Span { starts_at: at, ends_at: period.ends_at })

    // That crew is the whole roster's too, for as long as nothing starts or ends.
    proof crew_ignores_other_times(current, roster, next.crew, stand, at)
    prove every moment: Moment {
      if roster.is_steady(at, moment) { next.follows(roster, stand, moment) }
    } by {
      crew_lasts(roster, next.crew, stand, at, moment)
    }

    continue_with(edit stretches, next)
  }

  Ledger { stand, stretches, roster: proof_only(roster), period: proof_only(period) }
}

// Ends the last stretch where `next` starts, unless the sharing is the same in both.
fn continue_with(edit stretches: List<Stretch>, take next: Stretch) {
  if edit stretches.last() is some(last) {
    if last.crew == next.crew and last.pool_reason == next.pool_reason { return }
    last.span.ends_at = next.span.starts_at
  }

  stretches.push(next)
}

// The start of the period, and each moment in it when anything on the roster starts or ends.
fn possible_starts(roster: Roster, period: Span) -> List<Moment> {
  claim every j in 0..result.size {
    every i in 0..j { result[i] < result[j] }
  }

  claim every at in result { is_during(period, at) }
  claim if is_during(period, period.starts_at) { result.first() == period.starts_at }
  claim every i, start in result {
    every at: Moment {
      if start <= at and is_during(period, at) and (i + 1 == result.size or at < result[i + 1]) {
        roster.is_steady(start, at)
      }
    }
  }

  var moments = roster.changes()
  moments.push(period.starts_at)
  moments.retain(at => period.has(at))
  moments.sort()
  moments.dedup()
  moments
}

// The tip's order has to be in the ledger's period.
pub fn Ledger.add(edit self, tip: Tip) {
  claim @roster == old @roster and @stand == old @stand and @period == old @period
  claim if succeeds { @tipped_cents() == (old self).tipped_cents() + tip.cents }

  // The tip goes to the crew of its order's time, by weight, or to the pool if there's none.
  claim if succeeds {
    any stretch in @stretches {
      @roster.is_crew(stretch.crew, @stand, tip.ordered_at)
        and @pooled_cents() == (old self).pooled_cents() + pooled_part(tip, stretch.crew)
        and every worker: AccountId {
          is_share(@earned_by(worker) - (old self).earned_by(worker), worker, tip, stretch.crew)
        }
    }
  }

  // It's shown in no stretch but the one that has its order.
  claim @stretches.size == old @stretches.size and every i, stretch in old @stretches {
    is_during(stretch.span, tip.ordered_at) or @stretches[i] == stretch
  }

  // Nobody loses by a tip, and nobody gains who was supervising then, or wasn't serving the stand.
  claim every worker: AccountId { @earned_by(worker) >= (old self).earned_by(worker) }
  claim every worker: AccountId {
    if @earned_by(worker) > (old self).earned_by(worker) {
      not @roster.supervises(worker, tip.ordered_at) and any job in @roster.assignments {
        job.worker_id == worker and @roster.serves(job, @stand, tip.ordered_at)
      }
    }
  }

  give_way()
  at = @position_of(tip.ordered_at)
  @stretches[at].add(tip)
}

fn Ledger.position_of(self, at: Moment) -> Int {
  // Every moment of the period has a stretch, so no tip is turned away.
  claim if is_during(@period, at) {
    @stretches.get(result) is some(found) and is_during(found.span, at)
  }

  @stretches.partition_point(stretch => stretch.span.starts_at <= at) - 1
}

// ## The terms of the claims

pub spec fn Ledger.tipped_cents(self) -> Int { @stretches.sum(stretch => stretch.tipped_cents) }
pub spec fn Ledger.pooled_cents(self) -> Int { @stretches.sum(stretch => stretch.pooled_cents) }

pub spec fn Ledger.earned_by(self, worker: AccountId) -> Int {
  @stretches.sum(stretch => stretch.earned_by(worker))
}

spec fn covers(stretches: [Stretch], period: Span) -> Bool {
  if stretches.is_empty() { return not is_during(period, period.starts_at) }

  in_order = every j in 0..stretches.size {
    every i in 0..j { stretches[i].span.starts_at < stretches[j].span.starts_at }
  }

  each_meets_the_next = every i in 1..stretches.size {
    stretches[i - 1].span.ends_at == stretches[i].span.starts_at
  }

  in_order
    and each_meets_the_next
    and stretches[0].span.starts_at == period.starts_at
    and stretches[stretches.size - 1].span.ends_at == period.ends_at
}

spec fn is_right_until(limit: Moment?, stretch: Stretch, roster: Roster, stand: PlaceId) -> Bool {
  every at: Moment {
    if is_during(stretch.span, at) and not (limit is some(end) and end <= at) {
      stretch.follows(roster, stand, at)
    }
  }
}
