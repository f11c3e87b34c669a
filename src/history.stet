// Every version of an assignment's times, and who recorded it. A worker can see their own.
import error
import json { Json }
import sql { Row }
import server/db { Page, Tx }
import server/http
import server/verbs { Verbs }
import ./access { Identity, Worker }
import ./api { Paging }
import ./ids { AccountId }
import ./records { Assignment }

pub fn add_routes(edit router: http.Router<Identity>) {
  router.query("GET /assignments/:id/history", list_versions)
}

data Version {
  id: Int,
  starts_at: Moment,
  ends_at: Moment?,
  reason: Text,
  recorded_by: AccountId,
  token_issuers: List<AccountId>,  // Any of these could have acted in that account's name.
  recorded_at: Moment,
}

Version is Json { writes_null = true }
Version is Row

fn list_versions(worker: Worker, edit tx: Tx, id: Int, paging: Paging) -> Page<Version> {
  job = error.found(tx.find<Assignment>(access.assignments_seen_by(worker), id))
  tx.page<Version>(access.versions_of(job), "id", paging.page())
}

// Why a line was added. Both kinds of clock-out have the same reason.
pub type Reason = assigned | moved | clocked_out | corrected(Text)

// These words are saved, and `is_ended_by_clock_out` reads them back, so they can't be changed.
fn Reason.words(self) -> Text {
  // No correction can pass for a clock-out, whatever its manager writes.
  claim (result == "clocked out") == (self is :clocked_out)

  match self {
    :assigned => "assigned"
    :moved => "moved"
    :clocked_out => "clocked out"
    :corrected(why) => "corrected: {why}"
  }
}

pub fn record(edit tx: Tx, editor: Identity, job: Assignment, reason: Reason) {
  tx.execute("""
    insert into {access.versions_recorded_by(editor)}
      (assignment_id, starts_at, ends_at, reason, recorded_by, token_issuers)
    values ({job.id}, {job.starts_at}, {job.ends_at}, {reason.words()},
      {editor.account}, {editor.token_issuers}::bigint[])
    """)
}

// Whether the last change to its end was a clock-out. A later line may have changed only its start.
pub fn is_ended_by_clock_out(edit tx: Tx, job: Assignment) -> Bool {
  lines = access.versions_of(job)
  last_change = tx.one<Text>("""
    select reason from (
      select id, reason, ends_at, lag(ends_at) over (order by id) as ended_before from {lines}) line
    where ends_at is distinct from ended_before order by id desc limit 1
    """)

  last_change == Reason.clocked_out.words()
}
