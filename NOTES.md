# Notes

## Open questions
- **Should a manager's revocation end the tokens that they handed out?** Here it doesn't, since that could stop every register during a match. So a dismissed manager who kept a copy of another manager's token, or made up an account, still has full access. No route lists those tokens. README.md has the query.
- **When is a period closed?** The spec doesn't say when workers are paid. So shares always follow the roster as it's now recorded, and a late tip, a late assignment, a correction or a backdated agreement changes a statement that was read earlier.
- **Does each role get a weight, or each side a percentage?** Here each person has their role's weight, so a larger kitchen crew takes a larger part of a tip. The spec names no roles, so they're cashier, runner, cook, prep and supervisor.
- **What is "acting as a supervisor"?** Here it's having an assignment in the supervisor role, at any place. An account's right to keep the roster doesn't by itself stop a share.
- **Should a second person approve changes to the roster?** Here nobody does. A supervisor who also works a counter can't touch their own hours, but could gain by shortening a colleague's, which shows in its history, or by changing a supply, which has none. A manager who works a counter can backdate an agreement that favors their role, and no route shows who recorded it.
- **May someone be at two stands at once?** Here they may, and they share at both. So correcting only one side of a move, or recording an assignment twice and moving one copy, pays them from two counters.
- **Should managers see other people's tokens?** Here they hand them out, so a manager can act in another's name, though not on their own hours, and the history names both. Nothing can tell that two accounts are one person, so a manager could still add a second account for themselves and give it hours, as could whoever holds ADMIN_TOKEN.
- **Does it matter that a share can be worked out?** A statement has each stretch's tips and its crew's weight, so a worker can work out what those beside them got. A supervisor can learn a stand's tips by ending its assignments or its supply and reading the pool.
- **What happens to the pool, and to a refunded tip?** The spec doesn't say. Money leaves the pool only when the missing assignment, supply or agreement is recorded, and a tip can't be taken back.
- **Should a report need a period?** Here one without `from` and `to` covers all time, and other names in a query are ignored. So `/payouts?starts_at=…` gives all-time totals, and the reply doesn't say so.
- **Should a statement show stretches that had no tips?** Here it does. A cook in a kitchen of 150 that supplies 40 stands can get 12,000 lines a match, and after about five seasons gets 507 unless they give a period.

## Rules that must always hold
1. Every tipped cent goes to a worker or to the unassigned pool, where staff can see it.
2. Nobody shares in a tip while acting as a supervisor.
3. A cook who serves two stands gets a share from each, and nobody gets two shares of one tip.
4. A tip goes to just the people who served its stand when the order was made, by the weights that were agreed for that time.
5. A tip counts once, however often its register sends it.
6. A preview of a correction changes nothing, and shows what the correction would do.
7. Only managers are shown other people's shares, and nobody records or changes their own hours, even with a token that they got for someone else.
8. A saved tip, an agreement or a line of an assignment's history is never changed or removed.
9. An assignment is never removed, only its times change, and each change adds to its history.
10. Once a token is revoked or replaced, it changes nothing more, even by a request that was on its way. Only a tip that's already being saved still counts.

## Other rules
- A person's assignments may overlap. If two of them serve one stand, the one with the larger weight counts.
- Any role can be worked at a stand or in a kitchen. A role whose weight is 0 has no share.
- A tip's odd cents go by a draw that its id fixes, in proportion to the fractions owed. So they even out, and never move between readings.
- A tip is pooled if no agreement has started (`no_agreement`), or if nobody can share it (`nobody_eligible`). If only the counter or only the kitchen is staffed, those people share all of it.
- Of two agreements with the same start, the one that was recorded later applies.
- A stand has one kitchen at a time, so end one supply before adding the next.
- An assignment with no end goes on earning, even at later matches, until someone ends it.
- An assignment or a supply is canceled by making it end at its start, and is still listed in any period that has that start. An `ends_at` that's null, or empty in a preview, reopens it.
- A correction changes one assignment, and not the one before or after a move. A preview lists any that it would then overlap.
- A preview lists only the workers whose cents would change. Its amounts are for the stands that the worker serves, during the assignment's old and new times and any between.
- Adding an assignment for oneself gets 403, and changing one's own gets 404. So does editing the hours of one of a token's issuers: the manager who handed it out, whoever handed out theirs, and so on. So a manager's hours need the admin, or a token that didn't come through them, and the admin's can't be recorded or changed at all.
- Each line of a history lists the `token_issuers` of its editor. A token from before they were recorded counts every manager of that time, and a line from before then lists none.
- A read that has signed in is still answered if its token is then revoked.
- A register belongs to one stand, and may never reuse an order_id. The same id with another amount or time gets 409.
- A tip is from 1 cent to $1,000,000. One whose order is over five minutes in the future is refused, but there's no limit on how late it may arrive.
- A report that waits 30 seconds for its turn gets 503, and one that takes two minutes is stopped.
