# Reviews

## 8 January 2027, at 4b20d49
One bug, which needs a very large kitchen and several seasons. No wrong share, lost tip or double pay turned up.

### Bug: pay runs stop for good, far below README.md's limit
**Input,** all through the API. There's an agreement with a cook's weight of 2, and one kitchen supplies one stand. At each weekly match from 4 January 2020, 150 cooks work there from 12:00 to 14:00 and from 15:00 to 18:00. They badge in and out in turn, so cook n's four times are each 5n seconds later. The stand takes one tip of 15,000 cents at 16:00, and a manager sends `POST /pay-runs` through the next midnight.

**Right answer.** Every run gets 201, and pays each cook 100 cents. README.md's only limit on a run is about 20 million tips, or twenty seasons, or two minutes. NOTES.md allows a 507 only for a statement, which can be asked for a shorter period. A run can't.

**What it did.** 163 runs got 201, the last in about a second. The 164th, through 2023-02-19, got 500 in 0.8 s: "this needs more than a request's memory limit of 268435456 bytes: it may have been done, so check before you try again". That's with 164 tips and 49,200 assignments, in the seventh season of 25 matches. Nothing was saved. It got the same after a restart, and with a `through` just one second after the last run's, so nobody can be paid again. The run's preview got 507, as did `/payouts` and `/pool` for all time.

With no break for the cooks, and 40 stands of four cashiers, a run over 301 matches worked, and one over 325 (260,000 tips) failed in the same way.

### Gaps for the owner to decide
NOTES.md or README.md allows each of these, and each was tried. The worst is first.
1. **A dismissed manager can still make up tips, which can't be taken back.** Mo kept a register's token that he'd handed out. After he was revoked, he sent a tip of $1,000,000, dated in a paid shift that he'd worked alone. The next run paid him all of it. A register's slip would stay in the same way. Should a manager be able to void a tip?
2. **Whoever clocks out a place is left with its later tips.** This is NOTES.md's open question. Ann, Bo and Sue, who has a supervisor's token, were cashiers until 20:00. Sue clocked out the stand at 18:00, and her share of a 900-cent tip at 18:30 went from 300 to 900. The reply doesn't say that she was left, and since her assignment had an end, the pay run didn't stop for it.
3. **A clock-out in the wrong year gets past the check for forgotten ones.** A stand was clocked out at 2027-12-19 in place of 2026-12-19. A week later `open_assignments` was empty, and the run paid Ann, who wasn't there, 400 of Bo's 800 cents.
4. **Someone can still be paid at two counters by a slip.** Bo's move at 16:00 was corrected to 16:45, and then to 15:45. After the first, the two sides were no longer neighbors, so the second cut nothing, and he got both stands' 15:50 tips. The preview did list the overlap. Likewise, an assignment that's sent twice with no idempotency key is saved twice, and after a move the other copy goes on earning.
5. **A register that restarts its order numbers loses tips.** Order "17" on the next day got 409 `order_reused`. But the same order from a second register counted twice.
6. **A long statement is refused, after a wait.** A cook's for all of those 301 matches got 507 after 48 s.

The owner has already accepted these two, which still hold: a manager gave hours to a second account of their own, and a worker's statement let them work out a colleague's share.

### What else was tried, and was right
- About 6,000 random writes on two copies, half of them up to 24 at once, with many tied times. Payouts, statements and the pool matched a model in exact fractions, to a cent for each tip, and payslips matched the payouts after racing pay runs. Among the writes sent one at a time, each preview matched its correction, and each place's clock-out ended just the right assignments and moved no earlier share.
- Every route as a stranger and as each rank. Repeats under an idempotency key, racing supplies, revoking a busy register, and README.md's example.
- Nanoseconds, offsets, 1970 and 9999, NUL and emoji, amounts at the limits, and repeated, empty or escaped query names.
- `kill -9` during tips and a clock-out of 3,000 people. The clock-out saved nothing, and after a restart and retries each tip counted once.
- Twenty of test/season.py's seasons, with their rosters and 20 million tips, were paid in 75 s. A run with 12,000 lines took 1.2 s.
- No tip took over 0.3 s during a 45-second pay run, 48 clock-outs at once, or a clock-out of 9,000 people. That one fitted in this database's locks, so README.md's 503 wasn't seen.

## 8 January 2027, a second review, at 8f18160
One bug: another way for pay runs to stop, this time with kitchens of an ordinary size. No wrong share, lost tip or double pay turned up. The code hasn't changed since the review above, so its bug is still open.

### Bug: if stands change kitchens between matches, pay runs take ten times as long, and then stop
**Input.** This is test/season.py's stadium and roster, loaded by SQL as it is there: 100 stands, 20 kitchens and 1,500 workers, with about 12 at each place. There are two changes. The kitchens rotate, so at match n a supply's kitchen is `101 + (stand + half + n) % 20`. And each stand takes only 10 tips a match, ten minutes apart, in place of 400. Matches are weekly from 15:00 on 2 January 2010, with 25 to a season. A manager sends `POST /pay-runs` through the midnight after the last one, to an idle server on four cores.

**Right answer.** Ten seasons get 201, in about 11 s. That's what they take without the `+ n`, with just as many supplies, assignments and tips. README.md gives the limit as about 20 million tips, or twenty seasons of a large stadium, and kitchens that supply different stands are what SPEC.md is about.

**What it did.**

| Seasons | Tips | Kitchens rotate | They don't |
|-|-|-|-|
| 1 | 25,000 | 201 in 17 s | 201 in 1.3 s |
| 4 | 100,000 | 201 in 51 s | |
| 8 | 200,000 | 201 in 111 s | |
| 10 | 250,000 | **503 after 120 s** | 201 in 11 s |

The run through 2014-10-12 said "it can't be done now" and saved nothing. It did the same after a restart, so the latest matches can't be paid. Reports are slow too: `/payouts` took 16 s for the first season, but 3 s in all for its 25 matches one at a time.

### Gaps for the owner to decide
NOTES.md or README.md allows each of these, and each was tried. The worst is first.
1. **A manager who also works can pay themselves more, by backdating the weights.** Ann, a cashier, and Mo, a manager who cooked, were paid 600 and 400 of a 1,000-cent tip. Mo backdated a cashier's weight to 0 and made a run, which paid him 600 more. The admin restored the weights and revoked him. That leaves 1,600 paid for the tip, and his 600 can only come out of later pay. Should a backdated agreement need a second manager?
2. **A move that's recorded after a clock-out silently shortens the shift.** Ann went from North to South at 17:00, and worked there with Bo until 19:00. North was clocked out at 18:00, and then her move was recorded, so her time at South ended at 18:00 too. South's clock-out at 19:00 passed her by, and the run gave Bo all of an 800-cent tip at 18:30.
3. **An upgrade can stop all pay for good.** In the first build (bc234e7), the admin had an assignment with no end. README.md says to end it first, but the upgrade goes ahead without that. A run then got 409 `open_assignments`. Ending it got 404 for the admin, managers and a supervisor, the place's clock-out left it, and the old build refused to start again.
4. **A misdated agreement can't be withdrawn.** One was entered for the 18th by mistake, and undone by entering the old weights, 3 to 2, for the same time. Equal weights were then agreed from the 10th. A 1,000-cent tip was paid 500 and 500 on the 12th, but 600 and 400 on the 19th.
5. **A register whose clock has reset isn't told.** Its tip of 700 cents dated 1970 got 201, and was pooled as `no_agreement`. Sending it again with the right time got 409 `order_reused`.
6. **Workers who give no period crowd out other readers.** With ten seasons saved and a rush of tips under way, 400 asked for `/statement` at once and ten for `/pool`. Of the 400, 389 got 503. So did another worker's statement for one match, and a manager's pool for one match.

### What else was tried, and was right
- Upgrades of databases that were filled by real builds of bc234e7 and 847a6f7. Payouts were the same to the cent, old tokens worked, and an old tip that was sent again got its old receipt.
- Cutting the database's connections 84 times during 6,000 tips, assignments, reports and pay runs. After retries each tip and assignment was saved once, no report gave a partial total, and everyone's pay matched their shares.
- A database with London's time zone, day-first dates and repeatable read as its default, on the night that the clocks go back.
- 18,000 one-cent tips at the same microsecond, which is several of a report's batches. Each counted once, and each of seven people got within 60 cents of their exact part.
- Paging five lists one item at a time, bad cursors and limits, the largest ids, malformed times, repeated JSON names and bad UTF-8. A move to an unknown place left no trace.
- 1,500 statements for one match, 900 at once. A pay run during gap 6's crowd got 201, as did all 58,395 tips, none taking over 0.7 s. One supervisor's 1,500 assignments, 300 at once, held up no tip.
- Hanging up on reports didn't hold up the next. A pay run that was hung up on, and sent again with its key, was saved once.
