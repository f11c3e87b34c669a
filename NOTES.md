# Notes

## Rules that must always hold
1. Every tipped cent goes to a worker or to the unassigned pool, where staff can see it.
2. Nobody shares in a tip while acting as a supervisor.
3. A cook who serves two stands gets a share from each, and nobody gets two shares of one tip.
4. A tip goes to just the people who served its stand when the order was made, by the weights that were agreed for that time.
5. A tip counts once, however often its register sends it.
6. A correction is saved whole or not at all. Its preview changes nothing, and shows all that it does.
7. Only managers are shown other people's shares, and nobody records or changes their own hours, even with a token that they got for someone else.
8. A saved tip, an agreement or a line of an assignment's or a supply's history is never changed or removed.
9. An assignment or a supply is never removed, only its times change, and each change adds to its history.
10. Once a token is revoked or replaced, it changes nothing more, even by a request that was on its way. Only a tip that's already being saved still counts.
11. Once a manager is revoked, no token that came through them changes anything but tips, even by a request that was on its way.
12. No cent is paid twice or missed. After each pay run, all that a person has been paid, less what they're left overpaid, equals their shares of the orders before its `through`, as that run saw them at one moment. That holds when runs, tips and corrections arrive together, on any copies.
13. Nobody's pay is negative, and a run never pays anyone more than they're still owed. An overpayment comes out of that person's later pay, and nobody else's.
14. A pay run is saved whole or not at all, and is never changed or removed.
15. A register never waits for a pay run.
16. Clocking out a place changes nobody's share of an order that was made before its `at`.
17. A place's clock-out is saved whole or not at all, and `ended` lists just what it changed, even when moves, corrections and other clock-outs arrive at the same time.
18. A move is saved whole or not at all. When a move and a clock-out arrive together, they act as if one had come first.
19. Each of a place's assignments that starts before its clock-out's `at`, and goes on past it, is in just one of `ended` and `left`.
20. More matches never make a pay run or its preview run out of memory. Only assignments that are never ended pile up.

## Other rules
- No period is ever closed. Shares follow the roster as it's now recorded, so a late tip, a late assignment, a correction or a backdated agreement changes a statement that was read earlier, even of a time that's been paid. The next pay run settles the difference.
- Each person has their role's weight, so a larger kitchen crew takes a larger part of a tip.
- Acting as a supervisor means having an assignment in that role, at any place. An account's right to keep the roster doesn't stop a share.
- A change to the roster needs nobody's approval.
- A person's assignments may overlap, and someone who's at two stands shares at both. If two of them serve one stand, the one with the larger weight counts.
- Any role can be worked at a stand or in a kitchen. A role whose weight is 0 has no share.
- A tip's odd cents go by a draw that its id fixes, in proportion to the fractions owed. So they even out, and never move between readings.
- A tip is pooled if no agreement has started (`no_agreement`), or if nobody can share it (`nobody_eligible`). If only the counter or only the kitchen is staffed, those people share all of it.
- Money leaves the pool only when the missing assignment, supply or agreement is recorded. A tip can't be refunded.
- A statement includes stretches that had no tips. One that's too large, such as many seasons in a very large kitchen, gets 507 and needs a shorter period.
- Of two agreements with the same start, the one that was recorded later applies.
- A stand has one kitchen at a time, so end one supply before adding the next.
- An assignment with no end goes on earning, even at later matches, until someone ends it.
- Clocking out a place goes by the roster at one moment, and `ended` and `left` are both in order of id. Someone who's assigned or moved there afterward isn't clocked out, even from an earlier time.
- `future_clock_out` comes before the assignment or the place is looked at, so it's given even if nobody is there.
- A place can be clocked out at a time that's been paid. Unlike a single clock-out, it never cancels an assignment, since one that starts at `at` stays.
- A move's `ends_at` that isn't after its `at` gets 400 before the assignment is looked at. `not_on_duty` and `no_such_place` come before `end_needed`. A correction that leaves a clock-out's end as it was doesn't count as changing it.
- An assignment that a move starts gets its end from that move, even if the end came from a clock-out. So after a change of role, a later move takes the clock-out's end with no `end_needed`.
- An assignment or a supply is canceled by making it end at its start, and is still listed in any period that has that start. An `ends_at` that's null, or empty in a preview, reopens it.
- An assignment's neighbors are its worker's others, unless canceled, that end exactly at its start or start exactly at its end. A correction cuts back each neighbor that it would overlap, to meet the new times, and adds a line with the same reason to its history. A neighbor is never lengthened.
- A canceled assignment has neighbors too, so restoring one side of a move cuts back the other. But one in the supervisor role is never its neighbor.
- A neighbor that's cut back to nothing is canceled. Going past its far end gets 409 `passes_neighbor`, from a preview too, and so does removing the end before any following neighbor. Times that lie wholly beyond a neighbor are saved, and cut nothing.
- A preview lists the neighbors that would be cut under `adjusted`, with their new times, and the worker's other assignments at the same time under `overlaps`.
- A preview lists only the workers whose cents would change. Its amounts are for the stands that the worker serves, during the assignment's old and new times and any between.
- Adding an assignment for oneself gets 403, and changing one's own gets 404. So does editing the hours of one of a token's issuers: the manager who handed it out, whoever handed out theirs, and so on. So a manager's hours need the admin, or a token that didn't come through them, and the admin's can't be recorded or changed at all.
- Each line of a history lists the `token_issuers` of its editor. A token from before they were recorded counts every manager of that time, and a line from before then lists none.
- A supply that was saved before histories were kept begins with one line of its times then, whose `recorded_by`, `token_issuers` and `recorded_at` are null.
- The owner accepts two gaps in rule 7. Nothing can tell that two accounts are one person. And others' shares can be worked out, from a statement's tips and weights, or by ending a stand's assignments and reading the pool.
- A revocation also ends each manager's and supervisor's token that has the account among its issuers, even the caller's own, and even if the account had no token. It goes by each token's own issuers, so one that such a manager handed out with an earlier token stays. An upgrade ends no tokens.
- A read that has signed in is still answered if its token is then revoked.
- A register belongs to one stand, and may never reuse an order_id. The same id with another amount or time gets 409.
- A tip is from 1 cent to $1,000,000. One whose order is over five minutes in the future is refused, but there's no limit on how late it may arrive.
- A pay run's `idempotency-key` gets 400 `odd_key` if it's sent twice or isn't UTF-8, as an empty one does, and before the body is looked at.
- A pay run's `through` can't be ahead of the server's clock at all, or before 1970. An order at exactly that time belongs to the next run.
- Any assignment with no end that starts before `through` stops a run, even one that earns nothing, such as supervising. A supply with no end doesn't.
- A run goes by the data at the moment when it began to read, and so do its refusals. What arrives while it's being worked out is left for the next run. If another run is saved first, it's worked out again.
- A fingerprint doesn't cover `open_assignments`, so a clock-out that moves no cent leaves it as it was. A null one counts as not sent, and an empty one as wrong.
- Runs are numbered from 1, with no gaps. An overpayment is never written off, so someone who has left with one has a line in every later run.
- A report or a pay run that waits 30 seconds for its turn gets 503. A report is stopped after two minutes, as a run is.
