import ./ledger { Ledger }
import ./roster { Roster }
import ./samples { Amounts, agreed, amounts, ann, bo, cy, minute, minutes, north, works }
import ./split { TipCents }
import ./stretch { Tip }

fn payee(worker_id: AccountId, paid: Int, overpaid: Int) -> Payee {
  Payee { worker_id, name: "someone", paid_cents: paid, overpaid_cents: overpaid }
}

fn settle(paid: Int, overpaid: Int, earlier: Int, new: Int) -> Amounts? {
  line_for(payee(ann, paid, overpaid), earlier, new).map(line => amounts(line))
}

test "a change to shares that were paid is added to the new ones" {
  expect settle(paid: 0, overpaid: 0, earlier: 0, new: 500) == Amounts { new: 500, pay: 500 }
  expect settle(paid: 500, overpaid: 0, earlier: 1200, new: 300)
    == Amounts { new: 300, adjustment: 700, pay: 1000 }
  expect settle(paid: 500, overpaid: 0, earlier: 0, new: 300)
    == Amounts { new: 300, adjustment: -500, overpaid_after: 200 }
}

test "an overpayment is carried until later shares cover it" {
  expect settle(paid: 500, overpaid: 200, earlier: 300, new: 0)
    == Amounts { overpaid_before: 200, overpaid_after: 200 }
  expect settle(paid: 500, overpaid: 200, earlier: 300, new: 500)
    == Amounts { new: 500, overpaid_before: 200, pay: 300 }
  expect settle(paid: 500, overpaid: 200, earlier: 500, new: 0)
    == Amounts { adjustment: 200, overpaid_before: 200 }
}

test "there's a line even if its amounts cancel out, but not if they're all 0" {
  expect settle(paid: 500, overpaid: 0, earlier: 200, new: 300)
    == Amounts { new: 300, adjustment: -300 }
  expect settle(paid: 500, overpaid: 0, earlier: 500, new: 0) is none
}

fn one_tip_for(worker: AccountId, cents: TipCents) -> Totals {
  job = works(worker, north, :cashier, 0, 90)
  roster = Roster { assignments: [job], supplies: [], agreements: [agreed(1, 0)] }
  var ledger = Ledger(roster, north, minutes(0, 90)), sums = Totals()
  ledger.add(Tip { id: 1, ordered_at: minute(45), cents })
  sums.add(ledger)
  sums
}

test "someone who has lost all of their shares has a line, and nobody else pays for it" {
  payees = [payee(ann, 500, 0), payee(bo, 0, 0), payee(cy, 0, 0)]
  settled = lines(payees, earlier: one_tip_for(cy, 500), new: one_tip_for(cy, 70))
  expect settled.map(line => (line.worker_id, amounts(line))) == [
    (ann, Amounts { adjustment: -500, overpaid_after: 500 }),
    (cy, Amounts { new: 70, adjustment: 500, pay: 570 }),
  ]
}
