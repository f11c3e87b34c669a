// Supervisors move a worker to another place or role, which ends one assignment and starts another.
import error
import json { Json }
import server/db { Tx }
import server/http { Created }
import server/verbs { Verbs }
import ./access { Identity, WritingSupervisor }
import ./api { Time }
import ./history
import ./ids { PlaceId }
import ./places
import ./records { Assignment, Role }
import ./span { Span }
import ./timesheets

pub fn add_routes(edit router: http.Router<Identity>) {
  router.change("POST /assignments/:id/move", move_worker)
}

// What's left out is as in the old assignment. An `ends_at` that's null means no end.
data Move is Json { at: Time, place_id: PlaceId?, role: Role?, ends_at: Time?? }

fn move_worker(
  supervisor: WritingSupervisor,
  edit tx: Tx,
  id: Int,
  move: Move,
) -> Created<Assignment> {
  if move.ends_at is some(end) { api.check_ends_after_start(move.at, end) }

  editor = supervisor.caller.id
  job = timesheets.lock(edit tx, editor, id)
  kept = timesheets.cut_short(job, move.at)
  (place, role) = (move.place_id else job.place_id, move.role else job.role)
  if move.ends_at is none and needs_own_end(edit tx, job, place) {
    // Giving an end wouldn't help a move to an unknown place, so that's reported first.
    places.check_exists(edit tx, place)
    fail error.conflict("the assignment was clocked out, so give ends_at", code: "end_needed")
  }

  rest = Span { starts_at: move.at, ends_at: move.ends_at else job.ends_at }
  _ = timesheets.set_times(edit tx, editor, job, kept, :moved)
  Created(timesheets.add(edit tx, editor, job.worker_id, place, role, rest, :moved))
}

// A clock-out says when work ended at one place, and nothing of someone who had gone to another.
fn needs_own_end(edit tx: Tx, job: Assignment, new_place: PlaceId) -> Bool {
  new_place != job.place_id and history.is_ended_by_clock_out(edit tx, job)
}
