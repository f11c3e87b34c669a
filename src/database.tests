// No route tries to break a rule, so these tests write to the database as a faulty one might.
import keys
import sql
import server/scenarios
import server/test_db
import ./samples { north }
import ./scene { add_register, hire, with_stadium }

with scenarios, Keys, keys.KeyChecks = scene.fake_keys()

// Account 2 is a worker, with one assignment that has no end.
fn with_saved_rows(check: fn()) {
  with_stadium(() => {
    _ = scene.assign(hire("ann", :worker), north, :cashier, 0, none)
    scene.agree(0)
    expect scene.tip(add_register(north), "a", 45, 500).status() == 201
    check()
  })
}

// Returns why the database refused the statement, or "saved".
fn outcome(statement: sql.Statement) -> Text {
  with db.Pool = db.new_pool(), db.Db = test_db.of_scene() {
    db.transaction(tx => tx.execute(statement)) catch refusal { return "{refusal}" }
  }

  "saved"
}

fn expect_refusal(reason: Str, statement: sql.Statement) {
  saved = test_db.read_rows()
  expect outcome(statement).contains(reason)
  expect test_db.read_rows() == saved
}

test "a tip, an agreement and a line of history can't be changed or removed" {
  with_saved_rows(() => {
    expect_refusal("tip_is_never_changed", "update tip set cents = 1")
    expect_refusal("tip_is_never_removed", "delete from tip")
    expect_refusal("agreement_is_never_changed", "update agreement set cook = 9")
    expect_refusal("agreement_is_never_removed", "delete from agreement")
    expect_refusal("history_is_never_changed", "update assignment_version set reason = 'none'")
    expect_refusal("history_is_never_removed", "delete from assignment_version")
  })
}

test "an assignment can't be added, changed or removed without a trace in its history" {
  with_saved_rows(() => {
    rule = "history_ends_with_current_times"
    expect_refusal(rule, "update assignment set ends_at = starts_at")
    expect_refusal(rule, "update assignment set starts_at = starts_at - interval '1 microsecond'")
    expect_refusal(
      rule,
      "insert into assignment (worker_id, place_id, role, starts_at) values (2, 1, 'cook', now())",
    )

    expect_refusal("assignment_changes_only_in_times", "update assignment set worker_id = 1")
    expect_refusal("assignment_changes_only_in_times", "update assignment set place_id = 2")
    expect_refusal("assignment_changes_only_in_times", "update assignment set role = 'cook'")
    expect_refusal("a link to another record", "delete from assignment")
  })
}

test "going back to earlier times takes a new line, and a new line has to be true" {
  with_saved_rows(() => {
    expect scene.clock_out(1, at: 90).status() == 200
    expect_refusal("history_ends_with_current_times", "update assignment set ends_at = null")
    expect_refusal("history_ends_with_current_times", open_ended_line(recorded_by: 1, issuers: []))
  })
}

fn open_ended_line(recorded_by: Int, issuers: [Int]) -> sql.Statement {
  """
    insert into assignment_version (assignment_id, starts_at, reason, recorded_by, token_issuers)
    values (1, {samples.minute(0)}, 'checked', {recorded_by}, {issuers}::bigint[])
    """
}

test "a line of history can't come from its worker, or from a token that they handed out" {
  with_saved_rows(() => {
    rule = "nobody_records_their_own_hours"
    expect_refusal(rule, open_ended_line(recorded_by: 2, issuers: [1]))
    expect_refusal(rule, open_ended_line(recorded_by: 3, issuers: [1, 2]))
    expect outcome(open_ended_line(recorded_by: 3, issuers: [1])) == "saved"
  })
}

test "a supply can't be added, changed or removed without a signed line in its history" {
  with_stadium(() => {
    expect scene.supply(north, samples.grill, 0, none).status() == 201

    rule = "supply_history_ends_with_current_times"
    expect_refusal(rule, "update supply set ends_at = starts_at")
    expect_refusal(rule, "update supply set starts_at = starts_at - interval '1 microsecond'")
    expect_refusal(
      rule,
      "insert into supply (stand_id, kitchen_id, starts_at) values (2, 3, now())",
    )
    expect_refusal("supply_changes_only_in_times", "update supply set stand_id = 2")
    expect_refusal("supply_changes_only_in_times", "update supply set kitchen_id = 4")
    expect_refusal("a link to another record", "delete from supply")

    expect_refusal(
      "supply_history_is_never_changed",
      "update supply_version set token_issuers = null",
    )
    expect_refusal("supply_history_is_never_removed", "delete from supply_version")
    expect_refusal(
      "supply_history_is_signed",
      "insert into supply_version (supply_id, starts_at) select id, starts_at from supply",
    )
  })
}

// A run that's to pay 500 cents in one line, with nothing pooled.
fn pay_run(id: Int, from: Int?, tipped: Int, line_pays: Int = 500) -> sql.Statement {
  """
    with run as (
      insert into pay_run (id, starts_at, through, tipped_cents, pooled_cents, pay_cents,
        line_count, recorded_by, token_issuers)
      values ({id}, {from.map(samples.minute)}, {samples.minute(id * 100)}, {tipped}, 0, 500,
        1, 1, array[]::bigint[]))
    insert into pay_line values ({id}, 2, 'ann', 500, 0, 0, {line_pays}, 0)
    """
}

test "a pay run can't be changed, added to or removed" {
  with_saved_rows(() => {
    expect outcome(pay_run(1, from: none, tipped: 500)) == "saved"
    expect_refusal("pay_run_is_never_changed", "update pay_run set recorded_by = 2")
    expect_refusal("pay_line_is_never_changed", "update pay_line set worker_id = 1")
    expect_refusal("pay_line_is_never_removed", "delete from pay_line")
    expect_refusal(
      "pay_run_is_whole",
      "insert into pay_line values (1, 1, 'admin', 0, -1, 0, 0, 1)",
    )
  })
}

test "a pay run can't be removed even if it has no lines" {
  with_stadium(() => {
    expect outcome("insert into pay_run values (1, null, now(), 0, 0, 0, 0, 1, array[]::bigint[])")
      == "saved"
    expect_refusal("pay_run_is_never_removed", "delete from pay_run")
  })
}

test "a pay run has to follow the last one, and pay just the cents that are left" {
  with_saved_rows(() => {
    expect outcome(pay_run(1, from: none, tipped: 500)) == "saved"
    expect_refusal("a value is invalid", pay_run(2, from: none, tipped: 1000))
    expect_refusal("a link to another record", pay_run(2, from: 99, tipped: 1000))
    expect_refusal("pay_run_is_whole", pay_run(2, from: 100, tipped: 1000, line_pays: 499))
    expect_refusal("a value is invalid", pay_run(2, from: 100, tipped: 1000, line_pays: -1))
    for tipped in [500, 1001] {
      expect_refusal("every_cent_is_paid_or_pooled", pay_run(2, from: 100, tipped))
    }

    expect outcome(pay_run(2, from: 100, tipped: 1000)) == "saved"
  })
}
