# Notes

## Rules that must always hold
1. Every tipped cent goes to a worker or to the unassigned pool, where staff can see it.
2. A tip goes to just the people who served its stand when the order was made, by the weights that were agreed for that time. A cook who serves two stands gets a share from each, and nobody gets two shares of one tip.
3. Nobody shares in a tip while acting as a supervisor.
4. A tip counts once, however often its register sends it, and a register never waits for a pay run.
5. Only managers are shown other people's shares, and nobody records or changes their own hours, even with a token that they got for someone else.
6. Once a token is revoked or replaced, or a manager that it came through is revoked, it changes nothing more, even by a request that was on its way. Tips are the exception: one that's already being saved still counts, and a register's token outlasts the manager.
7. A tip, an agreement, a pay run or a line of history is never changed or removed. An assignment or a supply is never removed, only its times change, and each change adds to its history.
8. A correction, a move, a place's clock-out or a pay run is saved whole or not at all. When a move and a clock-out arrive together, they act as if one had come first.
9. A correction's preview changes nothing, and shows all that the correction does.
10. A place's clock-out changes nobody's share of an order that was made before its `at`. Each assignment there that starts before `at` and goes on past it is in just one of `ended` and `left`, and `ended` lists just what changed, even when moves, corrections and other clock-outs arrive at the same time.
11. No cent is paid twice or missed. After each pay run, all that a person has been paid, less what they're left overpaid, equals their shares of the orders before its `through`, as that run saw them at one moment. That holds when runs, tips and corrections arrive together, on any copies.
12. Nobody's pay is negative, and a run never pays anyone more than they're still owed. An overpayment comes out of that person's later pay, and nobody else's.
13. More matches never make a pay run or its preview run out of memory. Only assignments that are never ended pile up.

## Other rules

### Shares
- Each person has their role's weight, so a larger kitchen crew takes a larger part of a tip. Any role can be worked at a stand or in a kitchen.
- Acting as a supervisor means having an assignment in that role, at any place. An account's right to keep the roster doesn't stop a share.
- A person's assignments may overlap, and someone who's at two stands shares at both. If two of them serve one stand, the one with the larger weight counts. On a tie, it's the first of cashier, runner, cook and prep.
- A tip's odd cents go by a draw that its id fixes, in proportion to the fractions owed.
- A tip is pooled if no agreement has started (`no_agreement`), or if nobody can share it (`nobody_eligible`). If only the counter or only the kitchen is staffed, those people share all of it.
- Of two agreements with the same start, the one that was recorded later applies.

### Tips and reports
- A tip is from 1 cent to $1,000,000. One whose order is over five minutes in the future is refused, but there's no limit on how late it may arrive.
- A register may never reuse an order_id. The same id with another amount or time gets 409.
- A statement includes stretches that had no tips, and the payouts list everyone who was in a crew, even with 0 cents. The pool lists only stretches that had tips.
- A report or a pay run that waits 30 seconds for its turn gets 503. A report is stopped after two minutes.

### The roster
- A change to the roster needs nobody's approval.
- A stand has one kitchen at a time, so end one supply before adding the next.
- An assignment with no end goes on earning, even at later matches, until someone ends it.
- An assignment or a supply is canceled by making it end at its start, and is still listed in any period that has that start. An `ends_at` that's null, or empty in a preview, reopens it.
- A move's refusals come in this order: 400 for an `ends_at` that isn't after its `at`, 404, `not_on_duty`, `no_such_place` and `end_needed`. For `end_needed`, a correction that leaves a clock-out's end as it was doesn't count as changing it.
- `future_clock_out` comes before the assignment or the place is looked at, so it's given even if nobody is there.
- Clocking out a place goes by the roster at one moment, and `ended` and `left` are both in order of id. Someone who's assigned or moved there afterward isn't clocked out, even from an earlier time. Unlike a single clock-out, it never cancels an assignment, since one that starts at `at` stays.

### Corrections
- An assignment's neighbors are its worker's others, unless canceled, that end exactly at its start or start exactly at its end. A canceled assignment has neighbors too, apart from any in the supervisor role, so restoring one side of a move cuts back the other.
- A neighbor that's cut back gets a line of history with the correction's reason, and is canceled if nothing is left of it. Going past its far end gets 409 `passes_neighbor`, from a preview too, and so does removing the end before any following neighbor. Times that lie wholly beyond a neighbor are saved, and cut nothing.
- A preview lists the neighbors that would be cut under `adjusted`, with their new times, and the worker's other assignments at the same time under `overlaps`.
- A preview lists only the workers whose cents would change. Its amounts are for the stands that the worker serves, during the assignment's old and new times and any between.

### Tokens and histories
- A token's issuers are the manager who handed it out, whoever handed out theirs, and so on. Adding an assignment for oneself or for one of them gets 403, and changing one gets 404. So a manager's hours need the admin, or a token that didn't come through them, and the admin's can't be recorded or changed at all.
- A revocation goes by each token's own issuers. So it can end the caller's own token, and it works even if the account had none. A token stays if it was handed out with an earlier token that didn't come through the account. A read that has already signed in is still answered.
- A token from before issuers were recorded counts every manager of that time, and a line of history from before then lists none. A supply from before histories were kept begins with one line of its times then, whose `recorded_by`, `token_issuers` and `recorded_at` are null.
- The owner accepts two gaps in rule 5. Nothing can tell that two accounts are one person. And others' shares can be worked out, from a statement's tips and weights, or by ending a stand's assignments and reading the pool.

### Pay runs
- A run's `idempotency-key` also gets 400 `odd_key` if it's sent twice or isn't UTF-8. The key is checked before the body is looked at.
- A run's `through` can't be ahead of the server's clock at all, or before 1970. An order at exactly that time belongs to the next run.
- Any assignment with no end that starts before `through` stops a run, even one that earns nothing, such as supervising. A supply with no end doesn't.
- A run goes by the data at the moment when it began to read, and so do its refusals. What arrives while it's being worked out is left for the next run. If another run is saved first, it's worked out again.
- A fingerprint doesn't cover `open_assignments`, so a clock-out that moves no cent leaves it as it was. A null one counts as not sent, and an empty one as wrong.
- Runs are numbered from 1, with no gaps. An overpayment is never written off, so someone who has left with one has a line in every later run.
