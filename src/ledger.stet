// Shares out one stand's tips for a period, stretch by stretch.
import error
import tasks
import ./roster { PlaceId, Roster }
import ./span { Span }
import ./stretch { Stretch, Tip }

// The stretches are in order, and cover the period with no gaps.
pub type Ledger { pub readonly stand: PlaceId, pub readonly stretches: List<Stretch> }

// Returns a ledger with no tips yet.
pub fn Ledger.new(roster: Roster, stand: PlaceId, period: Span) -> Ledger {
  // `current` has only the assignments that are under way, so that a season's ledger doesn't search
  // all of the season's assignments for each stretch.
  by_start = roster.assignments.sorted_by(job => job.span().starts_at)
  var current = Roster { assignments: [], supplies: roster.supplies, agreements: roster.agreements }
  var started = 0, stretches = List<Stretch>()

  for at in possible_starts(roster, period) {
    give_way()
    while by_start.get(started) is some(job) and job.span().starts_at <= at {
      current.assignments.push(job)
      started += 1
    }

    current.assignments.retain(job => not job.span().is_over_by(at))

    next = Stretch(current, stand, Span { starts_at: at, ends_at: period.ends_at })
    if edit stretches.last() is some(last) {
      if last.crew == next.crew and last.pool_reason == next.pool_reason { continue }
      last.span.ends_at = at
    }

    stretches.push(next)
  }

  Ledger { stand, stretches }
}

// The start of the period, and each moment in it when anything on the roster starts or ends.
fn possible_starts(roster: Roster, period: Span) -> List<Moment> {
  var moments = roster.agreements.map(agreement => agreement.starts_at)
  moments.push(period.starts_at)
  for span in roster.assignments.map(job => job.span())
      + roster.supplies.map(supply => supply.span()) {
    moments.push(span.starts_at)
    if span.ends_at is some(end) { moments.push(end) }
  }

  moments.retain(at => period.has(at))
  moments.sort()
  moments.dedup()
  moments
}

// The tip's order has to be in the ledger's period.
pub fn Ledger.add(edit self, tip: Tip) {
  give_way()
  begun = @stretches.partition_point(stretch => stretch.span.starts_at <= tip.ordered_at)
  @stretches[begun - 1].add(tip)
}

// A long report mustn't hold up the registers whose requests share its core.
fn give_way() {
  if not tasks.yield_now() {
    fail error.stopped("the report was canceled or ran out of time")
  }
}
