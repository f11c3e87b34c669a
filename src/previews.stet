// Shows a manager how a correction would change the shares, before it's made.
import error
import format
import json { Json }
import server/db { Tx }
import server/http
import server/verbs { Verbs }
import ./access { Identity, Manager }
import ./api { Time }
import ./books
import ./ids { AccountId }
import ./ledger { Ledger }
import ./neighbors
import ./parts
import ./records { Assignment }
import ./reports
import ./span { Span }
import ./timesheets
import ./totals { Totals }

pub fn add_routes(edit router: http.Router<Identity>) {
  router.read("GET /assignments/:id/preview", show_preview)
}

data Proposal is http.Query { starts_at: Time?, ends_at: Time?? }

// The amounts are of the tips at the stands that the worker serves, from the earlier of the
// assignment's two starts to the later of its two ends.
data Preview is Json {
  corrected: Assignment,
  adjusted: List<Assignment>,  // The neighbors that would be cut back, with their new times.
  // The worker's other assignments that would still be at the same time as the corrected one.
  overlaps: List<Assignment>,
  workers: List<WorkerChange>,
  pool: Change,
}

data Change { before_cents: Int, after_cents: Int, change_cents: Int }
data WorkerChange { worker_id: AccountId, change: format.Flat<Change> }

fn Change.new(before_cents: Int, after_cents: Int) -> Change {
  Change { before_cents, after_cents, change_cents: after_cents - before_cents }
}

fn show_preview(manager: Manager, id: Int, proposal: Proposal) -> Preview {
  reports.run(:managers, tx => {
    rows = access.all_assignments(manager)
    job = error.found(tx.find<Assignment>(rows, id))
    span = api.revised_span(job.span(), proposal.starts_at, proposal.ends_at)
    period = job.span().extended_to(span)
    others = timesheets.others(edit tx, rows, job, period)

    corrected = job.with_span(span)
    adjusted = neighbors.cuts(job, span, others).map(cut => cut.neighbor.with_span(cut.kept))
    unchanged = others.filter(other => not adjusted.any(each => each.id == other.id))
    (before, after) = compare(edit tx, job.worker_id, unchanged + adjusted + [corrected], period)
    Preview {
      corrected,
      adjusted,
      overlaps: unchanged.filter(other => other.span().overlaps(span)),
      workers: worker_changes(before, after),
      pool: Change(before.pooled_cents, after.pooled_cents),
    }
  })
}

// Shares the same tips by the roster as it is, and as it would be if `own_jobs` were all of the
// worker's assignments in the period.
fn compare(
  edit tx: Tx,
  worker: AccountId,
  own_jobs: [Assignment],
  period: Span,
) -> (Totals, Totals) {
  // A change to when someone supervises one place changes their shares wherever else they work.
  places = own_jobs.map(each => each.place_id)
  stands = books.stands_served_from(edit tx, places, period)

  var before = Totals(), after = Totals()
  parts.each_part(edit tx, stands, period, parts.Sizes {}, (same, part) => {
    var as_is = Ledger(part.roster, part.stand, part.period)

    // All of the worker's assignments are replaced. If the corrected one was canceled, the roster
    // doesn't have the worker at all, and so wouldn't know that they were supervising elsewhere.
    var corrected = copy part.roster
    corrected.assignments.retain(each => each.worker_id != worker)
    corrected.assignments.extend(own_jobs)
    var as_corrected = Ledger(corrected, part.stand, part.period)

    books.each_tip(edit same, part.stand, part.period, tip => {
      as_is.add(tip)
      as_corrected.add(tip)
    })

    before.add(as_is)
    after.add(as_corrected)
  })

  (before, after)
}

fn worker_changes(before: Totals, after: Totals) -> List<WorkerChange> {
  // It lists just the workers whose cents would change, each with their own amounts.
  claim every worker: AccountId {
    result.any(row => row.worker_id == worker)
      == (before.earned_by(worker) != after.earned_by(worker))
  }

  claim every row in result {
    (was, would_be) = (before.earned_by(row.worker_id), after.earned_by(row.worker_id))
    Change { before_cents, after_cents, change_cents } = row.change.value
    before_cents == was and after_cents == would_be and was + change_cents == would_be
  }

  workers = Set.of(before.earned.keys() + after.earned.keys())
  workers.keys().sorted().filter_map(worker_id => {
    change = Change(before.earned_by(worker_id), after.earned_by(worker_id))
    if change.change_cents == 0 { return none }
    WorkerChange { worker_id, change: format.Flat(change) }
  })
}
