// Managers check, make and read pay runs, which record what each person has been paid.
import error
import format
import json { Json }
import sql { Row }
import server/db { Page, Tx }
import server/http { Created }
import server/repeats
import server/verbs { Verbs }
import ./access { Identity, Manager, WritingManager }
import ./api { Added, Paging, Time }
import ./drafts { Draft, Figures }
import ./ids { AccountId }
import ./reports
import ./settlement { Line }

pub fn add_routes(edit router: http.Router<Identity>) {
  router.read("GET /pay-runs/preview", show_preview)
  router.write("POST /pay-runs", add_run)
  router.read("GET /pay-runs", list_runs)
  router.query("GET /pay-runs/:id", show_run)
}

data Summary is Json, Row {
  id: Int,
  figures: format.Flat<Figures>,
  recorded_by: AccountId,
  token_issuers: List<AccountId>,
  recorded_at: Moment,
}

data Run is Json { summary: format.Flat<Summary>, lines: List<Line> }

// ## Making a run

data Proposal is http.Query { through: Time }

fn show_preview(manager: Manager, proposal: Proposal) -> Draft {
  draft(manager, proposal.through) else fail already_paid()
}

fn draft(manager: Manager, through: Moment) -> Draft? {
  if through > Clock.now() { fail error.bad_request("through can't be in the future") }
  reports.run(:managers, tx => drafts.work_out(edit tx, manager, through))
}

fn already_paid() -> error.Error {
  error.conflict("a run has already paid through that time", code: "already_paid")
}

data NewRun is Json { through: Time, fingerprint: Text? }

// Another run has been saved since this one was worked out.
data Overtaken {}

// A `change` wouldn't do, since each of its reads would see a different moment. So the run is
// worked out in a snapshot, which locks nothing, and then saved if it's still the next.
fn add_run(manager: Manager, request: http.Request, body: http.Later<NewRun>) -> Created<Run> {
  // As on any route that writes, a token that has ended is refused before the body is looked at.
  _ = db.transaction(tx => access.admit_to_write(edit tx, manager))
  sent = sent_key(request)
  new = body.read()
  key = sent.map(text => repeats.key(request, whose: manager.caller.owner(), text, compared: new))

  loop {
    drafted = draft(manager, new.through)
    run = db.transaction(tx => {
      writer = access.admit_to_write(edit tx, manager)
      match tx.once(key, same => save(edit same, writer, approved(drafted, new.fingerprint))) {
        :first(id) | :repeat(id) => show_run(manager, edit tx, id)
        :different => fail error.conflict("that key was for another request", code: "key_reused")
        :running => fail repeats.still_running()
      }
    }) catch Overtaken {} {
      continue
    }

    return Created(run)
  }
}

// The library refuses the same keys on a `change` route, but a handler can't call its check.
fn sent_key(request: http.Request) -> Str? {
  text = request.header("idempotency-key") catch error.Error { status: 400, .. } { fail odd_key() }
  if text == "" { fail odd_key() }
  text
}

fn odd_key() -> error.Error {
  refusal = error.bad_request("must be sent once, and can't be empty", code: "odd_key")
  error.with_field(refusal, "idempotency-key")
}

fn approved(found: Draft?, fingerprint: Text?) -> Draft {
  drafted = found else fail already_paid()
  if not drafted.open_assignments.is_empty() {
    fail error.conflict(
      "an assignment that starts before that time has no end",
      code: "open_assignments",
    )
  }

  if fingerprint is some(checked) and checked != drafted.fingerprint {
    fail error.conflict("the run has changed since that preview", code: "preview_changed")
  }

  drafted
}

data SavedLine is Row { pay_run_id: Int, line: Line }

// Returns the run's id.
fn save(edit tx: Tx, manager: WritingManager, drafted: Draft) -> Int {
  Figures { from, through, tipped_cents, pooled_cents, pay_cents } = drafted.figures.value
  (runs, payer) = (access.pay_runs_recorded_by(manager), manager.caller.id)

  // Two drafts that follow the same run have the same id, so only one of them is saved.
  run = tx.execute_one<Added>("""
    insert into {runs} (id, starts_at, through, tipped_cents, pooled_cents, pay_cents,
      line_count, recorded_by, token_issuers)
    values ({drafted.id}, {from}, {through}, {tipped_cents}, {pooled_cents}, {pay_cents},
      {drafted.lines.size}, {payer.account}, {payer.token_issuers}::bigint[])
    on conflict do nothing returning *
    """)
    else fail Overtaken {}

  saved = drafted.lines.map(line => SavedLine { pay_run_id: run.id, line })
  _ = tx.insert_all(access.pay_lines_to_add(manager), saved)
  run.id
}

// ## Reading runs

fn list_runs(manager: Manager, paging: Paging) -> Page<Summary> {
  db.page<Summary>(access.pay_runs(manager), "id", paging.page())
}

fn show_run(manager: Manager, edit tx: Tx, id: Int) -> Run {
  summary = error.found(tx.find<Summary>(access.pay_runs(manager), id))
  lines = tx.all<Line>(
    "select * from {access.pay_lines(manager)} where pay_run_id = {id} order by worker_id"
  )
  Run { summary: format.Flat(summary), lines }
}
