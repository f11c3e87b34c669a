// Supervisors record who works where, in which role, and when.
import error
import json { Json }
import sql
import server/db { Page, Tx }
import server/http { Created }
import server/row
import server/verbs { Verbs }
import ./access { Identity, Worker, WritingSupervisor }
import ./api { Paging, Period, Time }
import ./history
import ./ids { AccountId, PlaceId }
import ./place_index
import ./places
import ./records { Assignment, Role }
import ./span { Span, is_during }

pub fn add_routes(edit router: http.Router<Identity>) {
  router.read("GET /assignments", list_assignments)
  router.change("POST /assignments", add_assignment)
  router.change("POST /assignments/:id/end", clock_out)
  router.change("POST /assignments/:id/move", move_worker)
  router.change("POST /places/:id/clock-out", clock_out_place)
}

data Filter is http.Query { worker_id: AccountId?, place_id: PlaceId? }

fn list_assignments(
  worker: Worker,
  filter: Filter,
  period: Period,
  paging: Paging,
) -> Page<Assignment> {
  var rows = access.assignments_seen_by(worker).where(period.listed())
  if filter.worker_id is some(worker_id) { rows = rows.where("worker_id = {worker_id}") }
  if filter.place_id is some(place_id) { rows = rows.where("place_id = {place_id}") }
  db.page<Assignment>(rows, "id", paging.page())
}

data NewAssignment is Json {
  worker_id: AccountId,
  place_id: PlaceId,
  role: Role,
  starts_at: Time,
  ends_at: Time?,
}

fn add_assignment(
  supervisor: WritingSupervisor,
  edit tx: Tx,
  new: NewAssignment,
) -> Created<Assignment> {
  Created(insert(edit tx, supervisor.caller.id, new, "assigned"))
}

data ClockOut is Json { at: Time }

// An end in the wrong year would go on earning, and unlike a missing one, wouldn't stop a pay run.
fn ClockOut.check_time(self) {
  if @at > Clock.now() + 24h {
    fail error.bad_request("that time is over 24 hours from now", code: "future_clock_out")
  }
}

fn clock_out(supervisor: WritingSupervisor, edit tx: Tx, id: Int, request: ClockOut) -> Assignment {
  request.check_time()
  editor = supervisor.caller.id
  end_at(edit tx, editor, lock(edit tx, editor, id), request.at)
}

data ClockedOut is Json { ended: List<Assignment>, left: List<Assignment> }

// Nobody changes their own hours, so this leaves those of anyone who could be sending the request.
fn clock_out_place(
  supervisor: WritingSupervisor,
  edit tx: Tx,
  id: PlaceId,
  request: ClockOut,
) -> ClockedOut {
  request.check_time()
  if places.kind_of(edit tx, id) is none { fail error.not_found("no place has that id") }

  editor = supervisor.caller.id
  senders = editor.possible_senders()
  var ended = List<Assignment>(), left = List<Assignment>()
  for job in lock_place(edit tx, supervisor, id, request.at) {
    if senders.has(job.worker_id) {
      left.push(job)
    } else {
      ended.push(end_at(edit tx, editor, job, request.at))
    }
  }

  ClockedOut { ended, left }
}

fn end_at(edit tx: Tx, editor: Identity, job: Assignment, at: Moment) -> Assignment {
  set_times(edit tx, editor, job, cut_short(job, at), history.clocked_out)
}

data Move is Json { at: Time, place_id: PlaceId?, role: Role?, ends_at: Time?? }

// Ends an assignment and starts another, which has the rest of its time unless it's given an end.
fn move_worker(
  supervisor: WritingSupervisor,
  edit tx: Tx,
  id: Int,
  move: Move,
) -> Created<Assignment> {
  if move.ends_at is some(end) { _ = api.nonempty_span(move.at, end) }

  editor = supervisor.caller.id
  job = lock(edit tx, editor, id)
  kept = cut_short(job, move.at)
  place_id = move.place_id else job.place_id
  rest = NewAssignment {
    worker_id: job.worker_id,
    place_id,
    role: move.role else job.role,
    starts_at: move.at,
    ends_at: move.ends_at else inherited_end(edit tx, job, place_id),
  }

  _ = set_times(edit tx, editor, job, kept, "moved")
  Created(insert(edit tx, editor, rest, "moved"))
}

// A clock-out says when work ended at one place, and nothing of someone who had gone to another.
fn inherited_end(edit tx: Tx, job: Assignment, new_place: PlaceId) -> Moment? {
  if new_place != job.place_id and history.is_ended_by_clock_out(edit tx, job) {
    places.check_exists(edit tx, new_place)
    fail error.conflict("the assignment was clocked out, so give ends_at", code: "end_needed")
  }

  job.ends_at
}

fn cut_short(job: Assignment, at: Moment) -> Span {
  // The assignment keeps each moment that it had before `at`, and has no other.
  claim if succeeds {
    every moment: Moment {
      is_during(result, moment) == (moment < at and is_during(job.span(), moment))
    }
  }

  claim succeeds == is_during(job.span(), at)

  if not job.span().has(at) {
    fail error.conflict("the assignment doesn't include that time", code: "not_on_duty")
  }

  Span { starts_at: job.starts_at, ends_at: at }
}

fn insert(edit tx: Tx, editor: Identity, new: NewAssignment, reason: Str) -> Assignment {
  span = api.nonempty_span(new.starts_at, new.ends_at)
  places.check_exists(edit tx, new.place_id)
  if not access.is_person(edit tx, new.worker_id) {
    fail error.bad_request("no person has that id", code: "no_such_worker")
  }

  rows = access.assignments_edited_by(editor)
  job = row.required(tx.execute_one<Assignment>("""
    insert into {rows} (worker_id, place_id, role, starts_at, ends_at)
    values ({new.worker_id}, {new.place_id}, {new.role}, {span.starts_at}, {span.ends_at})
    returning *
    """))

  history.record(edit tx, editor, job, reason)
  job
}

// Returns an assignment, and keeps all of its worker's from changing, since a correction depends on
// the others. Locking their rows wouldn't do, as it would miss one that a move is adding.
pub fn lock(edit tx: Tx, editor: Identity, id: Int) -> Assignment {
  rows = access.assignments_edited_by(editor)
  lock_workers(edit tx, rows.where("id = {id}").read_only())
  tx.find_for_update<Assignment>(rows, id)
    else fail error.not_found("that isn't an assignment of someone else's")
}

// Like `lock`, for the assignments at a place that start before `at` and go on past it. That
// includes the caller's own, or two people who clock each other out could both be told they're
// left.
fn lock_place(
  edit tx: Tx,
  caller: WritingSupervisor,
  place: PlaceId,
  at: Moment,
) -> List<Assignment> {
  rows = access.assignments_seen_while_writing(caller)
  on_duty =
    rows.where(place_index.is_at(place)).where("during @> {at}::timestamptz and starts_at < {at}")

  loop {
    locked = tx.savepoint(same => {
      seen = same.all<Assignment>("select * from {on_duty}")
      lock_workers(edit same, rows.where("id = any({seen.map(job => job.id)})"))
      jobs = same.all<Assignment>("select * from {on_duty} order by id")
      workers = Set.of(seen.map(job => job.worker_id))
      if jobs.all(job => workers.has(job.worker_id)) { return some(jobs) }

      // Someone has arrived meanwhile. Locking them now would be out of order, so let go of all.
      same.rollback()
      none
    })

    return locked else continue
  }
}

// They're locked in order, so that clock-outs of two places with the same people can't deadlock.
fn lock_workers(edit tx: Tx, jobs: sql.Rows<access.Assignments>) {
  tx.execute("""
    select pg_advisory_xact_lock(hashtextextended(current_schema() || ' hours ' || worker_id, 0))
    from (select distinct worker_id from {jobs} order by worker_id) worker
    """)
}

// Returns those of `rows` that `job`'s worker has in the period, besides that one.
pub fn others(
  edit tx: Tx,
  rows: sql.Rows<access.Assignments>,
  job: Assignment,
  period: Span,
) -> List<Assignment> {
  tx.all<Assignment>("""
    select * from {rows}
    where worker_id = {job.worker_id} and id <> {job.id}
      and during && tstzrange({period.starts_at}, {period.ends_at})
    order by id
    """)
}

// `job` has to be read after its worker was locked, in this transaction.
pub fn set_times(
  edit tx: Tx,
  editor: Identity,
  job: Assignment,
  span: Span,
  reason: Str,
) -> Assignment {
  changed = job.with_span(span)
  tx.save(access.assignments_edited_by(editor), job, changed)
  history.record(edit tx, editor, changed, reason)
  changed
}
