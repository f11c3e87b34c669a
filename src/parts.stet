// Works out ledgers from what books.stet reads. A ledger takes memory for each of its stretches, so
// a report that may cover many matches divides its period into parts, and has one ledger at a time.
import error
import server/db { Tx }
import ./books
import ./ids { PlaceId }
import ./ledger { Ledger }
import ./roster { Roster }
import ./span { Span, is_during }
import ./totals { Totals }

// Some of one stand's time, with all that decides who shares its tips then.
pub type Part {
  pub readonly stand: PlaceId,
  pub readonly period: Span,
  pub readonly roster: read Roster,
}

// This is here for the claim in `each_part`. A claim can be about each call of a named function,
// but not about a record's literal, or the calls of a parameter such as `visit`.
fn Part.new(stand: PlaceId, period: Span, roster: Roster) -> Part { Part { stand, period, roster } }

// Reads the part's tips, and shares them out.
pub fn Part.ledger(self, edit tx: Tx) -> Ledger {
  // The tips are read for the same stand and period as the ledger's.
  claim if succeeds {
    result.stand == @stand
      and result.period == @period
      and result.roster == @roster
      and books.each_tip(stand: @stand, period: @period) returned _
  }

  var filled = Ledger(@roster, @stand, @period)
  books.each_tip(edit tx, @stand, @period, tip => filled.add(tip))
  filled
}

// These bound what's in memory at once, however long the period is, and have no effect on any
// share. A ledger keeps a whole crew for each change in its roster, so it gets far less than is
// read. Every route uses the defaults. The functions that take a Sizes do so for payouts.tests,
// which passes tiny ones to show that dividing a period changes no report.
pub data Sizes { starts_per_read: Int = 20_000, changes_per_part: Int = 1000 }

// Divides each stand's period into parts, and visits them in order of time. The stands' roster is
// read for all of them together, so a kitchen's rows come once however many stands it has supplied.
pub fn each_part(
  edit tx: Tx,
  stands: [PlaceId],
  period: Span,
  sizes: Sizes,
  visit: fn(edit Tx, Part) fails error.Error,
) {
  // Each part's roster was read for its stand, and for a time that includes its own.
  claim before Part.new(stand, span, own) {
    last books.roster(stands: stands, period: window) returned whole
      and stands.has(stand)
      and own.is_narrowed_from(whole, stand)
      and every at: Moment {
        if is_during(span, at) { is_during(window, at) }
      }
  }

  for window in period.split_at(books.every_nth_start(edit tx, period, sizes.starts_per_read)) {
    whole = books.roster(edit tx, stands, window)
    for stand in stands {
      own = whole.for_stand(stand)
      for span in window.split_at(every_nth_change(own, sizes.changes_per_part)) {
        visit(edit tx, Part(stand, span, own))
      }
    }
  }
}

fn every_nth_change(own: Roster, n: Int) -> List<Moment> {
  changes = own.changes().sorted()
  List.filled_by(changes.size / n, i => changes[(i + 1) * n - 1])
}

// Adds up every stand's shares.
pub fn all_shares(edit tx: Tx, period: Span, sizes: Sizes = Sizes {}) -> Totals {
  var sums = Totals()
  all = books.stands(edit tx)
  each_part(edit tx, all, period, sizes, (same, part) => sums.add(part.ledger(edit same)))
  sums
}

// Treats the whole period as one part, whatever memory that takes. This is for a statement, which
// has a line for each stretch, and so would show where its period had been divided.
pub fn undivided_ledger(edit tx: Tx, stand: PlaceId, period: Span) -> Ledger {
  // The roster and the tips are read for the same stand and period as the ledger's.
  claim if succeeds {
    result.stand == stand
      and result.period == period
      and last books.roster(stands: [stand], period: period) returned found
      and result.roster.is_narrowed_from(found, stand)
      and books.each_tip(stand: stand, period: period) returned _
  }

  own = books.roster(edit tx, [stand], period).for_stand(stand)
  Part(stand, period, own).ledger(edit tx)
}
