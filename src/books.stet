// Reads the rosters and tips that shares are worked out from. Shares are never stored, so they
// can't fall behind the roster. package.stet lets only this module read those rows with no caller.
part postings

import error
import sql { Row }
import server/db { Tx }
import ./access
import ./ids { AccountId, PlaceId }
import ./place_index
import ./records { Agreement, Assignment, Supply }
import ./roster { Roster }
import ./span { Span }
import ./stretch { Tip }

pub fn stands(edit tx: Tx) -> List<PlaceId> {
  tx.all<PlaceId>("select id from {access.places()} where kind = 'stand' order by id")
}

// Returns all that decides who shares these stands' tips in a period. That includes any supervising
// that their people do, wherever it is.
pub fn roster(edit tx: Tx, stands: [PlaceId], period: Span) -> Roster {
  supplies = tx.all<Supply>("select * from {supplies_of(stands, period)}")
  work = work_serving(edit tx, stands, period)
  sharers = Set.of(work.map(job => job.worker_id))
  supervising = tx.all<Assignment>("""
    select * from {access.assignments_during(period)}
    where role = 'supervisor' and worker_id = any({sharers})
    """)

  agreements = tx.all<Agreement>("select * from {agreements_during(period)}")
  Roster { assignments: work + supervising, supplies, agreements }
}

// This ends a lateral subquery. It skips no row, but it stops Postgres from turning the subquery
// into a join, which would scan every place's records by time and not look up each place.
const one_place_at_a_time: Sql = "offset 0"

// A set of spans that has every moment, since a null bound is no bound.
const all_times: Sql = "tstzmultirange(tstzrange(null, null))"

const is_at_source = place_index.same_place("place_id", "source.place_id")

// Work at a stand counts at all times, and work in a kitchen while that supplies one of the stands.
fn work_serving(edit tx: Tx, stands: [PlaceId], period: Span) -> List<Assignment> {
  tx.all<Assignment>("""
    with source as (
      select unnest({stands}::bigint[]) as place_id, {all_times} as times
      union all
      select kitchen_id, range_agg(tstzrange(starts_at, ends_at))
      from {supplies_of(stands, period)} group by kitchen_id
    )
    select job.* from source, lateral (
      select * from {access.assignments_during(period)}
      where {is_at_source} and during && source.times and role <> 'supervisor'
      {one_place_at_a_time}) job
    """)
}

const supplies_the_stand = place_index.same_place("stand_id", "stand.id")

fn supplies_of(stands: [PlaceId], period: Span) -> sql.Rows<Supply> {
  """
    select own.* from unnest({stands}::bigint[]) stand (id), lateral (
      select * from {access.supplies_during(period)}
      where {supplies_the_stand} {one_place_at_a_time}) own
    """
}

// Those that start in the period, and the one that was in force before it.
fn agreements_during(period: Span) -> sql.Rows<access.Agreements> {
  rows = access.agreements()
  rows.where("""
    starts_at <@ tstzrange({period.starts_at}, {period.ends_at})
    or id = (
      select id from {rows} where agreement.starts_at < {period.starts_at}
      order by agreement.starts_at desc, agreement.id desc limit 1)
    """)
}

// Returns every nth start of a record in the period, so that a long period's roster can be read
// about n records at a time.
pub fn every_nth_start(edit tx: Tx, period: Span, n: Int) -> List<Moment> {
  tx.all<Moment>("""
    with record as (
      select starts_at from {access.assignments_during(period)}
      union all select starts_at from {access.supplies_during(period)}
      union all select starts_at from {agreements_during(period)}
    ), numbered as (
      select starts_at, row_number() over (order by starts_at) as position from record
    )
    select starts_at from numbered where position % {n} = 0 order by starts_at
    """)
}

const batch_size = 5000

// Tips are read in batches, so a long period takes little memory.
pub fn each_tip(edit tx: Tx, stand: PlaceId, period: Span, visit: fn(Tip) fails error.Error) {
  rows = access.tips_during(period).where("stand_id = {stand}")
  var wanted = db.PageRequest { limit: batch_size }
  loop {
    batch = tx.page<Tip>(rows, "ordered_at, id", wanted)
    for tip in batch.items { visit(tip) }
    wanted.after = batch.next else return
  }
}
