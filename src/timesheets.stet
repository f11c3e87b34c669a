// The locking and saving that every change to someone's hours goes through. Each save adds a line
// to the assignment's history.
import error
import sql
import server/db { Tx }
import server/row
import ./access { Identity, WritingSupervisor }
import ./history { Reason }
import ./ids { AccountId, PlaceId }
import ./place_index
import ./places
import ./records { Assignment, Role }
import ./span { Span, is_during }

// ## Locking

// Returns an assignment, and keeps all of its worker's from changing, since a correction depends on
// the others. Locking their rows wouldn't do, as it would miss one that a move is adding.
pub fn lock(edit tx: Tx, editor: Identity, id: Int) -> Assignment {
  rows = access.assignments_edited_by(editor)
  lock_workers(edit tx, rows.where("id = {id}").read_only())
  tx.find_for_update<Assignment>(rows, id)
    else fail error.not_found("that isn't an assignment of someone else's")
}

// Like `lock`, for the assignments at a place that start before `at` and go on past it. That
// includes the caller's own, or two people who clock each other out could both be told they're
// left.
pub fn lock_place(
  edit tx: Tx,
  caller: WritingSupervisor,
  place: PlaceId,
  at: Moment,
) -> List<Assignment> {
  rows = access.assignments_seen_while_writing(caller)
  on_duty =
    rows.where(place_index.is_at(place)).where("during @> {at}::timestamptz and starts_at < {at}")

  loop {
    locked = tx.savepoint(same => {
      seen = same.all<Assignment>("select * from {on_duty}")
      lock_workers(edit same, rows.where("id = any({seen.map(job => job.id)})"))
      jobs = same.all<Assignment>("select * from {on_duty} order by id")
      workers = Set.of(seen.map(job => job.worker_id))
      if jobs.all(job => workers.has(job.worker_id)) { return some(jobs) }

      // Someone has arrived meanwhile. Locking them now would be out of order, so let go of all.
      same.rollback()
      none
    })

    return locked else continue
  }
}

// They're locked in order, so that clock-outs of two places with the same people can't deadlock.
fn lock_workers(edit tx: Tx, jobs: sql.Rows<access.Assignments>) {
  tx.execute("""
    select pg_advisory_xact_lock(hashtextextended(current_schema() || ' hours ' || worker_id, 0))
    from (select distinct worker_id from {jobs} order by worker_id) worker
    """)
}

// ## Working out a change

// Returns those of `rows` that `job`'s worker has in the period, besides that one.
pub fn others(
  edit tx: Tx,
  rows: sql.Rows<access.Assignments>,
  job: Assignment,
  period: Span,
) -> List<Assignment> {
  tx.all<Assignment>("""
    select * from {rows}
    where worker_id = {job.worker_id} and id <> {job.id}
      and during && tstzrange({period.starts_at}, {period.ends_at})
    order by id
    """)
}

// Returns the times that an assignment keeps when its worker leaves it, by a move or a clock-out.
pub fn cut_short(job: Assignment, at: Moment) -> Span {
  // The assignment keeps each moment that it had before `at`, and has no other.
  claim if succeeds {
    every moment: Moment {
      is_during(result, moment) == (moment < at and is_during(job.span(), moment))
    }
  }

  claim succeeds == is_during(job.span(), at)

  if not job.span().has(at) {
    fail error.conflict("the assignment doesn't include that time", code: "not_on_duty")
  }

  Span { starts_at: job.starts_at, ends_at: at }
}

// ## Saving

pub fn add(
  edit tx: Tx,
  editor: Identity,
  worker: AccountId,
  place: PlaceId,
  role: Role,
  span: Span,
  reason: Reason,
) -> Assignment {
  places.check_exists(edit tx, place)
  if not access.is_person(edit tx, worker) {
    fail error.bad_request("no person has that id", code: "no_such_worker")
  }

  rows = access.assignments_edited_by(editor)
  job = row.required(tx.execute_one<Assignment>("""
    insert into {rows} (worker_id, place_id, role, starts_at, ends_at)
    values ({worker}, {place}, {role}, {span.starts_at}, {span.ends_at}) returning *
    """))

  history.record(edit tx, editor, job, reason)
  job
}

// `job` has to be read after its worker was locked, in this transaction.
pub fn set_times(
  edit tx: Tx,
  editor: Identity,
  job: Assignment,
  span: Span,
  reason: Reason,
) -> Assignment {
  changed = job.with_span(span)
  tx.save(access.assignments_edited_by(editor), job, changed)
  history.record(edit tx, editor, changed, reason)
  changed
}
