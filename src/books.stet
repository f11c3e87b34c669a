// Reads rosters and tips into ledgers. Shares are never stored, so they can't fall behind the
// roster, and every report gets them from here.
import error
import sql { Row }
import server/db { Tx }
import ./access
import ./ledger { Ledger }
import ./place_index
import ./roster { AccountId, Agreement, Assignment, PlaceId, Roster, Supply }
import ./span { Span, is_during }
import ./stretch { Tip }
import ./totals { Totals }

pub fn stands(edit tx: Tx) -> List<PlaceId> {
  tx.all<PlaceId>("select id from {access.places()} where kind = 'stand' order by id")
}

// Returns the stands among the places, and those that the kitchens among them supply.
pub fn stands_served_from(edit tx: Tx, places: [PlaceId], period: Span) -> List<PlaceId> {
  tx.all<PlaceId>("""
    select id from {access.places()} where id = any({places}) and kind = 'stand'
    union
    select stand_id from {access.supplies_during(period)} where kitchen_id = any({places})
    """)
}

// Adds up every stand's shares.
pub fn all_shares(edit tx: Tx, period: Span, sizes: Sizes = Sizes {}) -> Totals {
  var sums = Totals()
  all = stands(edit tx)
  each_part(edit tx, all, period, sizes, (same, part) => sums.add(part.ledger(edit same)))
  sums
}

// Some of one stand's time, with all that decides who shares its tips then.
pub type Part {
  pub readonly stand: PlaceId,
  pub readonly period: Span,
  pub readonly roster: read Roster,
}

fn Part.new(stand: PlaceId, period: Span, roster: Roster) -> Part { Part { stand, period, roster } }

// These bound what's in memory at once, however long the period is, and have no effect on any
// share. A ledger keeps a whole crew for each change in its roster, so it gets far less than is
// read.
pub data Sizes { starts_per_read: Int = 20_000, changes_per_part: Int = 1000 }

// Divides each stand's period into parts, and visits them in order of time. The stands' roster is
// read for all of them together, so a kitchen's rows come once however many stands it has supplied.
pub fn each_part(
  edit tx: Tx,
  stands: [PlaceId],
  period: Span,
  sizes: Sizes,
  visit: fn(edit Tx, Part) fails error.Error,
) {
  // Each part's roster was read for its stand, and for a time that includes its own.
  claim before Part.new(stand, span, own) {
    last roster(stands: stands, period: window) returned whole
      and stands.has(stand)
      and own.is_narrowed_from(whole, stand)
      and every at: Moment {
        if is_during(span, at) { is_during(window, at) }
      }
  }

  for window in period.split_at(every_nth_start(edit tx, period, sizes.starts_per_read)) {
    whole = roster(edit tx, stands, window)
    for stand in stands {
      own = whole.for_stand(stand)
      for span in window.split_at(every_nth_change(own, sizes.changes_per_part)) {
        visit(edit tx, Part(stand, span, own))
      }
    }
  }
}

fn every_nth_start(edit tx: Tx, period: Span, n: Int) -> List<Moment> {
  tx.all<Moment>("""
    with record as (
      select starts_at from {access.assignments_during(period)}
      union all select starts_at from {access.supplies_during(period)}
      union all select starts_at from {agreements_during(period)}
    ), numbered as (
      select starts_at, row_number() over (order by starts_at) as position from record
    )
    select starts_at from numbered where position % {n} = 0 order by starts_at
    """)
}

fn every_nth_change(own: Roster, n: Int) -> List<Moment> {
  changes = own.changes().sorted()
  List.filled_by(changes.size / n, i => changes[(i + 1) * n - 1])
}

pub fn Part.ledger(self, edit tx: Tx) -> Ledger {
  // The tips are read for the same stand and period as the ledger's.
  claim if succeeds {
    result.stand == @stand
      and result.period == @period
      and result.roster == @roster
      and each_tip(stand: @stand, period: @period) returned _
  }

  var filled = Ledger(@roster, @stand, @period)
  each_tip(edit tx, @stand, @period, tip => filled.add(tip))
  filled
}

// Returns a ledger of the whole period, which takes memory for each stretch in it.
pub fn ledger(edit tx: Tx, stand: PlaceId, period: Span) -> Ledger {
  // The roster and the tips are read for the same stand and period as the ledger's.
  claim if succeeds {
    result.stand == stand
      and result.period == period
      and last roster(stands: [stand], period: period) returned found
      and result.roster.is_narrowed_from(found, stand)
      and each_tip(stand: stand, period: period) returned _
  }

  own = roster(edit tx, [stand], period).for_stand(stand)
  Part(stand, period, own).ledger(edit tx)
}

// Returns all that decides who shares these stands' tips in a period. That includes any supervising
// that their people do, wherever it is.
pub fn roster(edit tx: Tx, stands: [PlaceId], period: Span) -> Roster {
  supplies = tx.all<Supply>("select * from {supplies_of(stands, period)}")
  work = work_serving(edit tx, stands, period)
  sharers = Set.of(work.map(job => job.worker_id))
  supervising = tx.all<Assignment>("""
    select * from {access.assignments_during(period)}
    where role = 'supervisor' and worker_id = any({sharers})
    """)

  agreements = tx.all<Agreement>("select * from {agreements_during(period)}")
  Roster { assignments: work + supervising, supplies, agreements }
}

// This ends a lateral subquery. It skips no row, but it stops Postgres from turning the subquery
// into a join, which would scan every place's records by time and not look up each place.
const one_place_at_a_time: Sql = "offset 0"

// A set of spans that has every moment, since a null bound is no bound.
const all_times: Sql = "tstzmultirange(tstzrange(null, null))"

const is_at_source = place_index.same_place("place_id", "source.place_id")

// Work at a stand counts at all times, and work in a kitchen while that supplies one of the stands.
fn work_serving(edit tx: Tx, stands: [PlaceId], period: Span) -> List<Assignment> {
  tx.all<Assignment>("""
    with source as (
      select unnest({stands}::bigint[]) as place_id, {all_times} as times
      union all
      select kitchen_id, range_agg(tstzrange(starts_at, ends_at))
      from {supplies_of(stands, period)} group by kitchen_id
    )
    select job.* from source, lateral (
      select * from {access.assignments_during(period)}
      where {is_at_source} and during && source.times and role <> 'supervisor'
      {one_place_at_a_time}) job
    """)
}

const supplies_the_stand = place_index.same_place("stand_id", "stand.id")

fn supplies_of(stands: [PlaceId], period: Span) -> sql.Rows<Supply> {
  """
    select own.* from unnest({stands}::bigint[]) stand (id), lateral (
      select * from {access.supplies_during(period)}
      where {supplies_the_stand} {one_place_at_a_time}) own
    """
}

// Those that start in the period, and the one that was in force before it.
fn agreements_during(period: Span) -> sql.Rows<access.Agreements> {
  rows = access.agreements()
  rows.where("""
    starts_at <@ tstzrange({period.starts_at}, {period.ends_at})
    or id = (
      select id from {rows} where agreement.starts_at < {period.starts_at}
      order by agreement.starts_at desc, agreement.id desc limit 1)
    """)
}

const batch_size = 5000

// Tips are read in batches, so a long period takes little memory.
pub fn each_tip(edit tx: Tx, stand: PlaceId, period: Span, visit: fn(Tip) fails error.Error) {
  rows = access.tips_during(period).where("stand_id = {stand}")
  var wanted = db.PageRequest { limit: batch_size }
  loop {
    batch = tx.page<Tip>(rows, "ordered_at, id", wanted)
    for tip in batch.items { visit(tip) }
    wanted.after = batch.next else return
  }
}

pub data Posting { stand_id: PlaceId, span: Span }
Posting is Row

// Returns when a worker served each stand, at its counter or from a kitchen. One stand's postings
// never overlap, even if the worker's assignments do, so no tip is in two of them.
pub fn postings(edit tx: Tx, worker: AccountId, period: Span) -> List<Posting> {
  jobs = access.assignments_during(period).where("worker_id = {worker}")
  tx.all<Posting>("""
    with served as (
      select place.id as stand_id, assignment.during
      from {jobs} join {access.places()} on place.id = assignment.place_id and place.kind = 'stand'
      union all
      select supply.stand_id, supply.during * assignment.during
      from {jobs} join {access.supplies_during(period)}
        on supply.kitchen_id = assignment.place_id and supply.during && assignment.during
    ), merged as (
      select stand_id,
        unnest(range_agg(during * tstzrange({period.starts_at}, {period.ends_at}))) as during
      from served group by stand_id
    )
    select stand_id, lower(during) as starts_at, upper(during) as ends_at from merged
    """)
}
