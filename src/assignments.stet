// Supervisors record who works where, in which role, and when. Once it's recorded, an assignment is
// changed in moves.stet, clock_outs.stet and corrections.stet.
import json { Json }
import server/db { Page, Tx }
import server/http { Created }
import server/verbs { Verbs }
import ./access { Identity, Worker, WritingSupervisor }
import ./api { Paging, Period, Time }
import ./ids { AccountId, PlaceId }
import ./records { Assignment, Role }
import ./timesheets

pub fn add_routes(edit router: http.Router<Identity>) {
  router.read("GET /assignments", list_assignments)
  router.change("POST /assignments", add_assignment)
}

data Filter is http.Query { worker_id: AccountId?, place_id: PlaceId? }

fn list_assignments(
  worker: Worker,
  filter: Filter,
  period: Period,
  paging: Paging,
) -> Page<Assignment> {
  var rows = access.assignments_seen_by(worker).where(period.listed())
  if filter.worker_id is some(worker_id) { rows = rows.where("worker_id = {worker_id}") }
  if filter.place_id is some(place_id) { rows = rows.where("place_id = {place_id}") }
  db.page<Assignment>(rows, "id", paging.page())
}

data NewAssignment is Json {
  worker_id: AccountId,
  place_id: PlaceId,
  role: Role,
  starts_at: Time,
  ends_at: Time?,
}

fn add_assignment(
  supervisor: WritingSupervisor,
  edit tx: Tx,
  new: NewAssignment,
) -> Created<Assignment> {
  span = api.nonempty_span(new.starts_at, new.ends_at)
  editor = supervisor.caller.id
  Created(timesheets.add(edit tx, editor, new.worker_id, new.place_id, new.role, span, :assigned))
}
