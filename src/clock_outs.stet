// Supervisors clock out one person, or everyone at a place.
import error
import json { Json }
import server/db { Tx }
import server/http
import server/verbs { Verbs }
import ./access { Identity, WritingSupervisor }
import ./api { Time }
import ./ids { PlaceId }
import ./places
import ./records { Assignment }
import ./timesheets

pub fn add_routes(edit router: http.Router<Identity>) {
  router.change("POST /assignments/:id/end", clock_out)
  router.change("POST /places/:id/clock-out", clock_out_place)
}

data ClockOut is Json { at: Time }

// An end in the wrong year would go on earning, and unlike a missing one, wouldn't stop a pay run.
fn ClockOut.check_time(self) {
  if @at > Clock.now() + 24h {
    fail error.bad_request("that time is over 24 hours from now", code: "future_clock_out")
  }
}

fn clock_out(supervisor: WritingSupervisor, edit tx: Tx, id: Int, request: ClockOut) -> Assignment {
  request.check_time()
  editor = supervisor.caller.id
  end_at(edit tx, editor, timesheets.lock(edit tx, editor, id), request.at)
}

data ClockedOut is Json { ended: List<Assignment>, left: List<Assignment> }

// Nobody changes their own hours, so this leaves those of anyone who could be sending the request.
fn clock_out_place(
  supervisor: WritingSupervisor,
  edit tx: Tx,
  id: PlaceId,
  request: ClockOut,
) -> ClockedOut {
  request.check_time()
  if places.kind_of(edit tx, id) is none { fail error.not_found("no place has that id") }

  editor = supervisor.caller.id
  senders = editor.possible_senders()
  var ended = List<Assignment>(), left = List<Assignment>()
  for job in timesheets.lock_place(edit tx, supervisor, id, request.at) {
    if senders.has(job.worker_id) {
      left.push(job)
    } else {
      ended.push(end_at(edit tx, editor, job, request.at))
    }
  }

  ClockedOut { ended, left }
}

fn end_at(edit tx: Tx, editor: Identity, job: Assignment, at: Moment) -> Assignment {
  timesheets.set_times(edit tx, editor, job, timesheets.cut_short(job, at), :clocked_out)
}
