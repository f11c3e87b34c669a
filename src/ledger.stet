// Shares out one stand's tips for a period, stretch by stretch.
import error
import tasks
import ./roster { PlaceId, Roster, crew_lasts, trimming_keeps_crew }
import ./span { Span, is_during }
import ./stretch { Stretch, Tip }

pub type Ledger {
  pub readonly stand: PlaceId,
  pub readonly stretches: List<Stretch>,
  pub readonly roster: ProofOnly<Roster>,
  pub readonly period: ProofOnly<Span>,
}
  // The stretches are in order, and cover the period with no gaps.
  claim covers(@stretches, @period)

  // A stretch's crew is right for each moment in it.
  claim every stretch in @stretches {
    every at: Moment {
      if is_during(stretch.span, at) { stretch.follows(@roster, @stand, at) }
    }
  }

// Returns a ledger with no tips yet.
pub fn Ledger.new(roster: Roster, stand: PlaceId, period: Span) -> Ledger {
  claim if succeeds {
    result.roster == roster and result.stand == stand and result.period == period
  }

  // `current` has only the assignments that are under way, so that a season's ledger doesn't search
  // all of the season's assignments for each stretch.
  by_start = roster.assignments.sorted_by(job => job.span().starts_at)
  var current = Roster { assignments: [], supplies: roster.supplies, agreements: roster.agreements }
  var started = 0, stretches = List<Stretch>()

  starts = possible_starts(roster, period)
  for done, at in starts {
    invariant current.supplies == roster.supplies and current.agreements == roster.agreements
    invariant 0 <= started <= by_start.size
    invariant every job in current.assignments { roster.assignments.has(job) }
    invariant every i in 0..started {
      current.assignments.has(by_start[i])
        or (done > 0 and by_start[i].span().is_over_by(starts[done - 1]))
    }

    invariant if done == 0 {
      stretches.is_empty()
    } else {
      stretches.size > 0
        and covers(stretches, period)
        and stretches[stretches.size - 1].span.starts_at <= starts[done - 1]
    }

    invariant every stretch in stretches {
      every moment: Moment {
        if is_during(stretch.span, moment) and (done == starts.size or moment < starts[done]) {
          stretch.follows(roster, stand, moment)
        }
      }
    }

    give_way()
    while by_start.get(started) is some(job) and job.span().starts_at <= at {
      current.assignments.push(job)
      started += 1
    }

    current.assignments.retain(job => not job.span().is_over_by(at))

    next = Stretch(current, stand, Span { starts_at: at, ends_at: period.ends_at })
    prove current.is_trimmed_from(roster, at)
    proof trimming_keeps_crew(current, roster, next.crew, stand, at)
    prove every moment: Moment {
      if roster.is_steady(at, moment) { next.follows(roster, stand, moment) }
    } by {
      crew_lasts(roster, next.crew, stand, at, moment)
    }

    continue_with(edit stretches, next)
  }

  Ledger { stand, stretches, roster: proof_only(roster), period: proof_only(period) }
}

// Ends the last stretch where `next` starts, unless the sharing is the same in both.
fn continue_with(edit stretches: List<Stretch>, take next: Stretch) {
  if edit stretches.last() is some(last) {
    if last.crew == next.crew and last.pool_reason == next.pool_reason { return }
    last.span.ends_at = next.span.starts_at
  }

  stretches.push(next)
}

// The start of the period, and each moment in it when anything on the roster starts or ends.
fn possible_starts(roster: Roster, period: Span) -> List<Moment> {
  claim every j in 0..result.size {
    every i in 0..j { result[i] < result[j] }
  }

  claim every at in result { is_during(period, at) }
  claim if is_during(period, period.starts_at) { result.first() == period.starts_at }
  claim every i, start in result {
    every at: Moment {
      if start <= at and is_during(period, at) and (i + 1 == result.size or at < result[i + 1]) {
        roster.is_steady(start, at)
      }
    }
  }

  var moments = roster.changes()
  moments.push(period.starts_at)
  moments.retain(at => period.has(at))
  moments.sort()
  moments.dedup()
  moments
}

// The tip's order has to be in the ledger's period.
pub fn Ledger.add(edit self, tip: Tip) {
  give_way()
  begun = @stretches.partition_point(stretch => stretch.span.starts_at <= tip.ordered_at)
  @stretches[begun - 1].add(tip)
}

// A long report mustn't hold up the registers whose requests share its core.
fn give_way() {
  if not tasks.yield_now() {
    fail error.stopped("the report was canceled or ran out of time")
  }
}

// ## The terms of the claims

spec fn covers(stretches: [Stretch], period: Span) -> Bool {
  if stretches.is_empty() { return not is_during(period, period.starts_at) }

  in_order = every j in 0..stretches.size {
    every i in 0..j { stretches[i].span.starts_at < stretches[j].span.starts_at }
  }

  each_meets_the_next = every i in 1..stretches.size {
    stretches[i - 1].span.ends_at == stretches[i].span.starts_at
  }

  in_order
    and each_meets_the_next
    and stretches[0].span.starts_at == period.starts_at
    and stretches[stretches.size - 1].span.ends_at == period.ends_at
}
