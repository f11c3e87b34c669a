# Reviews

## 8 January 2027, at 4b20d49
One bug, which needs a very large kitchen and several seasons. No wrong share, lost tip or double pay turned up.

### Bug: pay runs stop for good, far below README.md's limit
**Input,** all through the API. There's an agreement with a cook's weight of 2, and one kitchen supplies one stand. At each weekly match from 4 January 2020, 150 cooks work there from 12:00 to 14:00 and from 15:00 to 18:00. They badge in and out in turn, so cook n's four times are each 5n seconds later. The stand takes one tip of 15,000 cents at 16:00, and a manager sends `POST /pay-runs` through the next midnight.

**Right answer.** Every run gets 201, and pays each cook 100 cents. README.md's only limit on a run is about 20 million tips, or twenty seasons, or two minutes. NOTES.md allows a 507 only for a statement, which can be asked for a shorter period. A run can't.

**What it did.** 163 runs got 201, the last in about a second. The 164th, through 2023-02-19, got 500 in 0.8 s: "this needs more than a request's memory limit of 268435456 bytes: it may have been done, so check before you try again". That's with 164 tips and 49,200 assignments, in the seventh season of 25 matches. Nothing was saved. It got the same after a restart, and with a `through` just one second after the last run's, so nobody can be paid again. The run's preview got 507, as did `/payouts` and `/pool` for all time.

With no break for the cooks, and 40 stands of four cashiers, a run over 301 matches worked, and one over 325 (260,000 tips) failed in the same way.

### Gaps for the owner to decide
NOTES.md or README.md allows each of these, and each was tried. The worst is first.
1. **A dismissed manager can still make up tips, which can't be taken back.** Mo kept a register's token that he'd handed out. After he was revoked, he sent a tip of $1,000,000, dated in a paid shift that he'd worked alone. The next run paid him all of it. A register's slip would stay in the same way. Should a manager be able to void a tip?
2. **Whoever clocks out a place is left with its later tips.** This is NOTES.md's open question. Ann, Bo and Sue, who has a supervisor's token, were cashiers until 20:00. Sue clocked out the stand at 18:00, and her share of a 900-cent tip at 18:30 went from 300 to 900. The reply doesn't say that she was left, and since her assignment had an end, the pay run didn't stop for it.
3. **A clock-out in the wrong year gets past the check for forgotten ones.** A stand was clocked out at 2027-12-19 in place of 2026-12-19. A week later `open_assignments` was empty, and the run paid Ann, who wasn't there, 400 of Bo's 800 cents.
4. **Someone can still be paid at two counters by a slip.** Bo's move at 16:00 was corrected to 16:45, and then to 15:45. After the first, the two sides were no longer neighbors, so the second cut nothing, and he got both stands' 15:50 tips. The preview did list the overlap. Likewise, an assignment that's sent twice with no idempotency key is saved twice, and after a move the other copy goes on earning.
5. **A register that restarts its order numbers loses tips.** Order "17" on the next day got 409 `order_reused`. But the same order from a second register counted twice.
6. **A long statement is refused, after a wait.** A cook's for all of those 301 matches got 507 after 48 s.

The owner has already accepted these two, which still hold: a manager gave hours to a second account of their own, and a worker's statement let them work out a colleague's share.

### What else was tried, and was right
- About 6,000 random writes on two copies, half of them up to 24 at once, with many tied times. Payouts, statements and the pool matched a model in exact fractions, to a cent for each tip, and payslips matched the payouts after racing pay runs. Among the writes sent one at a time, each preview matched its correction, and each place's clock-out ended just the right assignments and moved no earlier share.
- Every route as a stranger and as each rank. Repeats under an idempotency key, racing supplies, revoking a busy register, and README.md's example.
- Nanoseconds, offsets, 1970 and 9999, NUL and emoji, amounts at the limits, and repeated, empty or escaped query names.
- `kill -9` during tips and a clock-out of 3,000 people. The clock-out saved nothing, and after a restart and retries each tip counted once.
- Twenty of test/season.py's seasons, with their rosters and 20 million tips, were paid in 75 s. A run with 12,000 lines took 1.2 s.
- No tip took over 0.3 s during a 45-second pay run, 48 clock-outs at once, or a clock-out of 9,000 people. That one fitted in this database's locks, so README.md's 503 wasn't seen.
