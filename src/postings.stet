// Which stands someone serves, at the counter or from a kitchen, so that a statement or a
// correction's preview can leave out the rest. This is a part of books.stet, since it reads every
// stand's supplies.
part of books

pub data Posting { stand_id: PlaceId, span: Span }
Posting is Row

// Returns when a worker served each stand, at its counter or from a kitchen. One stand's postings
// never overlap, even if the worker's assignments do, so no tip is in two of them.
pub fn postings(edit tx: Tx, worker: AccountId, period: Span) -> List<Posting> {
  jobs = access.assignments_during(period).where("worker_id = {worker}")
  tx.all<Posting>("""
    with served as (
      select place.id as stand_id, assignment.during
      from {jobs} join {access.places()} on place.id = assignment.place_id and place.kind = 'stand'
      union all
      select supply.stand_id, supply.during * assignment.during
      from {jobs} join {access.supplies_during(period)}
        on supply.kitchen_id = assignment.place_id and supply.during && assignment.during
    ), merged as (
      select stand_id,
        unnest(range_agg(during * tstzrange({period.starts_at}, {period.ends_at}))) as during
      from served group by stand_id
    )
    select stand_id, lower(during) as starts_at, upper(during) as ends_at from merged
    """)
}

// Returns the stands among the places, and those that the kitchens among them supply.
pub fn stands_served_from(edit tx: Tx, places: [PlaceId], period: Span) -> List<PlaceId> {
  tx.all<PlaceId>("""
    select id from {access.places()} where id = any({places}) and kind = 'stand'
    union
    select stand_id from {access.supplies_during(period)} where kitchen_id = any({places})
    """)
}
