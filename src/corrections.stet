// Managers correct the times of an assignment.
import json { Json }
import server/db { Tx }
import server/http
import server/verbs { Verbs }
import ./access { Identity, WritingManager }
import ./api { Time }
import ./history
import ./neighbors
import ./records { Assignment }
import ./timesheets

pub fn add_routes(edit router: http.Router<Identity>) {
  router.change("POST /assignments/:id/corrections", correct)
}

type Reason = Text
  where not it.is_blank() and it.char_count() <= 1000, "must have 1 to 1000 characters"

data Correction is Json { starts_at: Time?, ends_at: Time??, reason: Reason }

fn correct(manager: WritingManager, edit tx: Tx, id: Int, correction: Correction) -> Assignment {
  editor = manager.caller.id
  job = timesheets.lock(edit tx, editor, id)
  span = api.revised_span(job.span(), correction.starts_at, correction.ends_at)
  reason = history.Reason.corrected(correction.reason)

  rows = access.assignments_edited_by(editor).read_only()
  others = timesheets.others(edit tx, rows, job, job.span().extended_to(span))
  for cut in neighbors.cuts(job, span, others) {
    _ = timesheets.set_times(edit tx, editor, cut.neighbor, cut.kept, reason)
  }

  timesheets.set_times(edit tx, editor, job, span, reason)
}
