// What a pay run pays each person, from their shares and what the earlier runs paid them.
import json { Json }
import sql { Row }
import ./roster { AccountId }
import ./totals { Totals }

// A person, all that the earlier runs have paid them, and what the last one left them overpaid.
pub data Payee { worker_id: AccountId, name: Text, paid_cents: Int, overpaid_cents: Int }
pub Payee is Row

pub data Line {
  worker_id: AccountId,
  name: Text,
  new_cents: Int,
  adjustment_cents: Int,
  overpaid_before_cents: Int,
  pay_cents: Int,
  overpaid_after_cents: Int,
}

pub Line is Json
pub Line is Row

// `earlier` has today's shares of the orders that earlier runs settled, and `new` has the shares of
// the rest of this run's.
pub fn lines(payees: [Payee], earlier: Totals, new: Totals) -> List<Line> {
  payees.filter_map(payee => {
    line_for(payee, earlier.earned_by(payee.worker_id), new.earned_by(payee.worker_id))
  })
}

fn line_for(payee: Payee, earlier_cents: Int, new_cents: Int) -> Line? {
  // These were their shares as the last run saw them, so those don't have to be stored.
  settled_cents = payee.paid_cents - payee.overpaid_cents
  adjustment_cents = earlier_cents - settled_cents
  if new_cents == 0 and adjustment_cents == 0 and payee.overpaid_cents == 0 { return none }

  due = new_cents + adjustment_cents - payee.overpaid_cents
  Line {
    worker_id: payee.worker_id,
    name: payee.name,
    new_cents,
    adjustment_cents,
    overpaid_before_cents: payee.overpaid_cents,
    pay_cents: max(due, 0),
    overpaid_after_cents: max(-due, 0),
  }
}
