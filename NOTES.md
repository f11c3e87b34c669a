# Notes

## Open questions
- **When is a period closed?** The spec has no payout. So shares always follow the roster as it's now recorded, and a late tip, a late assignment, a correction or a backdated agreement changes a statement that was read earlier.
- **Does each role get a weight, or each side a percentage?** Here each person has their role's weight, so a larger kitchen crew takes a larger part of a tip.
- **What is "acting as a supervisor"?** Here it's having an assignment in the supervisor role, at any place. An account's right to keep the roster doesn't by itself stop a share.
- **What happens to the pool, and to a refunded tip?** The spec doesn't say. Money leaves the pool only when the missing assignment or agreement is recorded, and a tip can't be taken back.

## Rules that must always hold
1. Every tipped cent goes to a worker or to the unassigned pool, where staff can see it.
2. Nobody shares in a tip while acting as a supervisor.
3. A cook who serves two stands gets a share from each, and nobody gets two shares of one tip.
4. A tip goes to just the people who served its stand when the order was made, by the weights that were agreed for that time.
5. A tip counts once, however often its register sends it.
6. A preview of a correction changes nothing, and shows what the correction would do.
7. Workers see only their own shares, and nobody edits the roster in their own favor.
