// What one worker has earned, stretch by stretch.
import error
import json { Json }
import server/db { Tx }
import server/http
import server/verbs { Verbs }
import ./access { Identity, Manager, Worker }
import ./api { Period }
import ./books
import ./ids { AccountId, PlaceId }
import ./ledger { Ledger }
import ./parts
import ./records { Role }
import ./reports
import ./span { Span }
import ./stretch { Stretch }

pub fn add_routes(edit router: http.Router<Identity>) {
  router.read("GET /statement", show_own)
  router.read("GET /accounts/:id/statement", show_to_manager)
}

data Statement is Json { worker_id: AccountId, earned_cents: Int, stretches: List<Line> }

// The worker has `weight` parts in `crew_weight` of each tip in the stretch.
data Line {
  starts_at: Moment,
  ends_at: Moment?,
  stand_id: PlaceId,
  role: Role,
  weight: Int,
  crew_weight: Int,
  tip_count: Int,
  tipped_cents: Int,
  earned_cents: Int,
}

Line is Json { writes_null = true }

fn show_own(worker: Worker, period: Period) -> Statement {
  // A worker's statement is worked out for nobody but them.
  claim before statement(_, worker_id, _) { worker_id == worker.caller.id.account }
  claim never uses access.tips_during except [statement]

  reports.run(:statements, tx => statement(edit tx, worker.caller.id.account, period.span()))
}

fn show_to_manager(_: Manager, id: AccountId, period: Period) -> Statement {
  reports.run(:statements, tx => {
    if not access.is_person(edit tx, id) { fail error.not_found() }
    statement(edit tx, id, period.span())
  })
}

fn statement(edit tx: Tx, worker_id: AccountId, period: Span) -> Statement {
  var lines = List<Line>()
  for posting in books.postings(edit tx, worker_id, period) {
    ledger = parts.undivided_ledger(edit tx, posting.stand_id, posting.span)
    lines.append(lines_for(worker_id, ledger))
  }

  lines.sort_by(line => (line.starts_at, line.stand_id))
  Statement { worker_id, earned_cents: lines.sum(line => line.earned_cents), stretches: lines }
}

fn lines_for(worker: AccountId, ledger: Ledger) -> List<Line> {
  claim result.sum(line => line.earned_cents) == ledger.earned_by(worker)

  ledger.stretches.filter_map(stretch => line_for(worker, ledger.stand, stretch))
}

fn line_for(worker: AccountId, stand_id: PlaceId, stretch: Stretch) -> Line? {
  // A worker is shown just the stretches that they share in, each with their own cents.
  claim (result is not none) == any member in stretch.crew { member.worker_id == worker }
  claim (result?.earned_cents else 0) == stretch.earned_by(worker)

  at = try stretch.crew.find_where(member => member.worker_id == worker)
  Line {
    starts_at: stretch.span.starts_at,
    ends_at: stretch.span.ends_at,
    stand_id,
    role: stretch.crew[at].role,
    weight: stretch.crew[at].weight,
    crew_weight: stretch.crew.sum(member => Int(member.weight)),
    tip_count: stretch.tip_count,
    tipped_cents: stretch.tipped_cents,
    earned_cents: stretch.shares[at],
  }
}
