// Supervisors record which kitchen supplies each stand, and when. Every version of a supply's
// times is kept, with who recorded it.
import error
import json { Json }
import sql { Row }
import server/db { Page, Tx }
import server/http { Created }
import server/row
import server/verbs { Verbs }
import ./access { Identity, Supervisor, WritingSupervisor }
import ./api { Paging, Period, Time }
import ./ids { AccountId, PlaceId }
import ./places
import ./records { Supply }

pub fn add_routes(edit router: http.Router<Identity>) {
  router.read("GET /supplies", list_supplies)
  router.change("POST /supplies", add_supply)
  router.change("PATCH /supplies/:id", change_times)
  router.query("GET /supplies/:id/history", list_versions)
}

data Filter is http.Query { stand_id: PlaceId? }

fn list_supplies(
  supervisor: Supervisor,
  filter: Filter,
  period: Period,
  paging: Paging,
) -> Page<Supply> {
  var rows = access.supplies(supervisor).where(period.listed())
  if filter.stand_id is some(stand_id) { rows = rows.where("stand_id = {stand_id}") }
  db.page<Supply>(rows, "id", paging.page())
}

data NewSupply is Json { stand_id: PlaceId, kitchen_id: PlaceId, starts_at: Time, ends_at: Time? }

fn add_supply(supervisor: WritingSupervisor, edit tx: Tx, new: NewSupply) -> Created<Supply> {
  span = api.nonempty_span(new.starts_at, new.ends_at)
  places.check_stand(edit tx, new.stand_id)
  places.check_kitchen(edit tx, new.kitchen_id)
  supply = row.required(tx.execute_one<Supply>("""
    insert into {access.supplies_to_manage(supervisor)} (stand_id, kitchen_id, starts_at, ends_at)
    values ({new.stand_id}, {new.kitchen_id}, {span.starts_at}, {span.ends_at}) returning *
    """))

  record_version(edit tx, supervisor.caller.id, supply)
  Created(supply)
}

data NewTimes is Json { starts_at: Time?, ends_at: Time?? }

fn change_times(supervisor: WritingSupervisor, edit tx: Tx, id: Int, new: NewTimes) -> Supply {
  rows = access.supplies_to_manage(supervisor)
  supply = error.found(tx.find_for_update<Supply>(rows, id))
  span = api.revised_span(supply.span(), new.starts_at, new.ends_at)
  changed = Supply { ..supply, starts_at: span.starts_at, ends_at: span.ends_at }
  tx.save(rows, supply, changed)
  record_version(edit tx, supervisor.caller.id, changed)
  changed
}

// The last three are none in the first line of a supply from before histories were kept.
data Version {
  id: Int,
  starts_at: Moment,
  ends_at: Moment?,
  recorded_by: AccountId?,
  token_issuers: List<AccountId>?,
  recorded_at: Moment?,
}

Version is Json { writes_null = true }
Version is Row

fn list_versions(supervisor: Supervisor, edit tx: Tx, id: Int, paging: Paging) -> Page<Version> {
  supply = error.found(tx.find<Supply>(access.supplies(supervisor), id))
  rows = access.supply_versions(supervisor).where("supply_id = {supply.id}")
  tx.page<Version>(rows, "id", paging.page())
}

fn record_version(edit tx: Tx, editor: Identity, supply: Supply) {
  tx.execute("""
    insert into {access.supply_versions_recorded_by(editor)}
      (supply_id, starts_at, ends_at, recorded_by, token_issuers)
    values ({supply.id}, {supply.starts_at}, {supply.ends_at},
      {editor.account}, {editor.token_issuers}::bigint[])
    """)
}
