// Works out the pay run that would be made now. Its preview and the run itself both come from here.
import codec
import format
import json { Json }
import sha256
import sql { Row }
import server/db { Tx }
import ./access { Manager }
import ./parts
import ./records { Assignment }
import ./settlement { Line, Payee }
import ./span { Span }

// A run's times and totals. The tipped and pooled cents are of all time before `through`.
pub data Figures {
  from: Moment?,
  through: Moment,
  tipped_cents: Int,
  pooled_cents: Int,
  pay_cents: Int,
}

pub Figures is Json { writes_null = true }
pub Figures is Row { from as "starts_at" }

pub data Draft {
  id: Int = 1,  // One more than the last run's.
  figures: format.Flat<Figures>,
  lines: List<Line>,
  open_assignments: List<Assignment>,
  fingerprint: Text,
}

pub Draft is Json { skip id }

data LastRun is Row { id: Int, through: Moment }

// Returns none if that time is already paid. It takes many reads, so `tx` has to be a snapshot.
pub fn work_out(edit tx: Tx, manager: Manager, through: Moment) -> Draft? {
  last = tx.one<LastRun>("select * from {access.pay_runs(manager)} order by id desc limit 1")
  (id, from) = ((last?.id else 0) + 1, last?.through)
  if from is some(paid_through) and through <= paid_through { return none }

  // Any order that's been paid for may have other shares by now, so all of them are shared again.
  start = from else Moment.epoch()
  earlier = parts.all_shares(edit tx, Span { starts_at: Moment.epoch(), ends_at: start })
  new = parts.all_shares(edit tx, Span { starts_at: start, ends_at: through })
  lines = settlement.lines(payees(edit tx, manager), earlier, new)
  figures = Figures {
    from,
    through,
    tipped_cents: earlier.tipped_cents + new.tipped_cents,
    pooled_cents: earlier.pooled_cents + new.pooled_cents,
    pay_cents: lines.sum(line => line.pay_cents),
  }

  open_assignments = tx.all<Assignment>("""
    select * from {access.all_assignments(manager)}
    where ends_at is null and starts_at < {through} order by id
    """)

  fingerprint = codec.hex(sha256.sha256(json.encode(figures) + json.encode(lines)))
  Draft { id, figures: format.Flat(figures), lines, open_assignments, fingerprint }
}

// Accounts are never removed, so this includes everyone who has left.
fn payees(edit tx: Tx, manager: Manager) -> List<Payee> {
  tx.all<Payee>("""
    select account.id as worker_id, account.name,
      coalesce(sum(pay_line.pay_cents), 0) as paid_cents,
      coalesce(sum(pay_line.overpaid_after_cents)
        filter (where pay_line.pay_run_id = (select max(id) from {access.pay_runs(manager)})), 0)
        as overpaid_cents
    from {access.all_accounts(manager)}
      left join {access.pay_lines(manager)} on pay_line.worker_id = account.id
    group by account.id, account.name order by account.id
    """)
}
