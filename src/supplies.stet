// Supervisors record which kitchen supplies each stand, and when.
import error
import json { Json }
import server/db { Page, Tx }
import server/http { Created }
import server/row
import server/verbs { Verbs }
import ./access { Identity, Supervisor, WritingSupervisor }
import ./api { Paging, Period, Time }
import ./places
import ./roster { PlaceId, Supply }

pub fn add_routes(edit router: http.Router<Identity>) {
  router.read("GET /supplies", list_supplies)
  router.change("POST /supplies", add_supply)
  router.change("PATCH /supplies/:id", change_times)
}

data Filter is http.Query { stand_id: PlaceId? }

fn list_supplies(
  supervisor: Supervisor,
  filter: Filter,
  period: Period,
  paging: Paging,
) -> Page<Supply> {
  var rows = access.supplies(supervisor).where(period.listed())
  if filter.stand_id is some(stand_id) { rows = rows.where("stand_id = {stand_id}") }
  db.page<Supply>(rows, "id", paging.page())
}

data NewSupply is Json { stand_id: PlaceId, kitchen_id: PlaceId, starts_at: Time, ends_at: Time? }

fn add_supply(supervisor: WritingSupervisor, edit tx: Tx, new: NewSupply) -> Created<Supply> {
  span = api.nonempty_span(new.starts_at, new.ends_at)
  places.check_stand(edit tx, new.stand_id)
  places.check_kitchen(edit tx, new.kitchen_id)
  Created(row.required(tx.execute_one<Supply>("""
    insert into {access.supplies_to_manage(supervisor)} (stand_id, kitchen_id, starts_at, ends_at)
    values ({new.stand_id}, {new.kitchen_id}, {span.starts_at}, {span.ends_at}) returning *
    """)))
}

data NewTimes is Json { starts_at: Time?, ends_at: Time?? }

fn change_times(supervisor: WritingSupervisor, edit tx: Tx, id: Int, new: NewTimes) -> Supply {
  rows = access.supplies_to_manage(supervisor)
  supply = error.found(tx.find_for_update<Supply>(rows, id))
  span = api.revised_span(supply.span(), new.starts_at, new.ends_at)
  changed = Supply { ..supply, starts_at: span.starts_at, ends_at: span.ends_at }
  tx.save(rows, supply, changed)
  changed
}
