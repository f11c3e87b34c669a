// What a pay run pays each person, from their shares and what the earlier runs paid them.
import json { Json }
import sql { Row }
import ./ids { AccountId }
import ./totals { Totals }

// A person, all that the earlier runs have paid them, and what the last one left them overpaid.
pub data Payee { worker_id: AccountId, name: Text, paid_cents: Int, overpaid_cents: Int }
pub Payee is Row

pub data Line {
  worker_id: AccountId,
  name: Text,
  new_cents: Int,
  adjustment_cents: Int,
  overpaid_before_cents: Int,
  pay_cents: Int,
  overpaid_after_cents: Int,
}

pub Line is Json
pub Line is Row

// `earlier` has today's shares of the orders that earlier runs settled, and `new` has the shares of
// the rest of this run's.
pub fn lines(payees: [Payee], earlier: Totals, new: Totals) -> List<Line> {
  // Each line squares its own person's pay with their own shares.
  claim every line in result {
    any payee in payees {
      squares(line, payee, earlier.earned_by(payee.worker_id) + new.earned_by(payee.worker_id))
    }
  }

  // Whoever has no line has been paid exactly their shares already.
  claim every payee in payees {
    shares = earlier.earned_by(payee.worker_id) + new.earned_by(payee.worker_id)
    (payee.paid_cents == shares and payee.overpaid_cents == 0)
      or any line in result { line.worker_id == payee.worker_id }
  }

  payees.filter_map(payee => {
    line_for(payee, earlier.earned_by(payee.worker_id), new.earned_by(payee.worker_id))
  })
}

fn line_for(payee: Payee, earlier_cents: Int, new_cents: Int) -> Line? {
  claim if result is some(line) { squares(line, payee, earlier_cents + new_cents) }

  // The first three amounts explain the last two.
  claim if result is some(line) {
    line.new_cents == new_cents
      and line.overpaid_before_cents == payee.overpaid_cents
      and line.new_cents + line.adjustment_cents - line.overpaid_before_cents
        == line.pay_cents - line.overpaid_after_cents
  }

  claim (result is none)
    == (new_cents == 0 and payee.overpaid_cents == 0 and payee.paid_cents == earlier_cents)

  // These were their shares as the last run saw them, so those don't have to be stored.
  settled_cents = payee.paid_cents - payee.overpaid_cents
  adjustment_cents = earlier_cents - settled_cents
  if new_cents == 0 and adjustment_cents == 0 and payee.overpaid_cents == 0 { return none }

  due = new_cents + adjustment_cents - payee.overpaid_cents
  Line {
    worker_id: payee.worker_id,
    name: payee.name,
    new_cents,
    adjustment_cents,
    overpaid_before_cents: payee.overpaid_cents,
    pay_cents: max(due, 0),
    overpaid_after_cents: max(-due, 0),
  }
}

// ## The terms of the claims

// No cent is paid twice or missed, pay is never negative, and it's never more than is still owed.
spec fn squares(line: Line, payee: Payee, shares: Int) -> Bool {
  line.worker_id == payee.worker_id
    and payee.paid_cents + line.pay_cents - line.overpaid_after_cents == shares
    and line.overpaid_after_cents >= 0
    and (line.pay_cents == 0 or 0 < line.pay_cents <= shares - payee.paid_cents)
}
