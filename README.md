# Stadium tips

This service shares out the tips from a stadium's food and drink stands. Each tip goes to the people who were working when its order was made, at the counter and in the kitchen that supplied it, by weights that are agreed for their roles. Nobody shares while supervising. A tip that nobody can share goes to a pool that staff can see.

Registers send the tips, and supervisors record who works where. Workers read their own statements. Managers correct the hours, and make the pay runs that record what each person is paid.

It's an HTTP service that keeps its data in Postgres. It stores the tips and the roster, and works out shares whenever they're read. So a register never waits for the roster, and a move that's recorded after the rush still counts from when it happened.

## Sharing and paying a match's tips
To run the server, you need `stet` and Postgres 14 or later. The example also needs bash, jq, and curl 7.82 or later.

Run this in the project's folder. It serves http://127.0.0.1:8080, on a development database that `stet` starts for you. ADMIN_TOKEN signs in the first manager, who is called the admin.

```sh
ADMIN_TOKEN=only-for-trying-it-out stet run
```

Once it's listening, paste this into another shell. It relies on the ids that an empty database gives out, so it works only once on each database.

```sh
ADMIN_TOKEN=only-for-trying-it-out
get() { curl -s "127.0.0.1:8080$1" -H "Authorization: Bearer ${2:-$ADMIN_TOKEN}"; echo; }
post() { curl -s "127.0.0.1:8080$1" --json "$2" -H "Authorization: Bearer ${3:-$ADMIN_TOKEN}"; echo; }

# Add a stand, a kitchen, two workers and a register. The admin is account 1.
post /places '{"name": "North", "kind": "stand"}'
post /places '{"name": "Grill", "kind": "kitchen"}'
post /accounts '{"name": "Ann", "access": "worker"}'
post /accounts '{"name": "Bo", "access": "worker"}'
post /accounts '{"name": "North 1", "access": "register", "stand_id": 1}'
ann=$(post /accounts/2/token '{}' | jq -r .token)
register=$(post /accounts/4/token '{}' | jq -r .token)

# Agree on the weights, record the roster, and take a tip.
post /agreements '{"starts_at": "2026-08-01T00:00:00Z", "weights": {"cashier": 3, "runner": 1, "cook": 2, "prep": 1}}'
post /supplies '{"stand_id": 1, "kitchen_id": 2, "starts_at": "2026-12-26T14:00:00Z"}'
post /assignments '{"worker_id": 2, "place_id": 1, "role": "cashier", "starts_at": "2026-12-26T14:00:00Z"}'
post /assignments '{"worker_id": 3, "place_id": 2, "role": "cook", "starts_at": "2026-12-26T16:00:00Z"}'
post /tips '{"order_id": "1226-17", "ordered_at": "2026-12-26T15:50:00Z", "cents": 500}' "$register"

# Bo really started before that order, so correct his hours.
get /statement "$ann"                                        # Ann has all 500 cents.
get '/assignments/2/preview?starts_at=2026-12-26T15:30:00Z'  # Bo would get 200 of them.
post /assignments/2/corrections '{"starts_at": "2026-12-26T15:30:00Z", "reason": "badge reader was down"}'
get /payouts                                                 # Ann has 300, and Bo 200.

# Clock everyone out, and pay them.
post /assignments/1/end '{"at": "2026-12-26T18:00:00Z"}'
post /places/2/clock-out '{"at": "2026-12-26T18:00:00Z"}'    # Everyone in the Grill.
get '/pay-runs/preview?through=2026-12-27T00:00:00Z'
post /pay-runs '{"through": "2026-12-27T00:00:00Z"}'
get /payslips "$ann"                                         # Ann is paid 300.
```

## Routes
Each account is a `register`, a `worker`, a `supervisor` or a `manager`, and sends a bearer token. A supervisor may also do what a worker may, and a manager what a supervisor may. `?` marks an optional field.

| Who | Route | Takes | Does |
|-|-|-|-|
| register | `POST /tips` | order_id, ordered_at, cents | Saves a tip for the register's stand. It's safe to send again |
| worker | `GET /statement` | from?, to? | Their shares, for each stand and stretch of time with the same crew |
| | `GET /payslips` | | Their own line of each pay run, with its `pay_run_id`, `from` and `through` |
| | `GET /pool` | from?, to? | The tips that nobody shares, and why |
| | `GET /assignments` | from?, to?, worker_id?, place_id? | Their own. Supervisors see everyone's |
| | `GET /assignments/:id/history` | | Who changed its times, why, and who had handed out their token |
| | `GET /places`, `GET /agreements` | | Lists them. An agreement says who recorded it, and when |
| supervisor | `POST /assignments` | worker_id, place_id, role, starts_at, ends_at? | Assigns a `cashier`, `runner`, `cook`, `prep` or `supervisor` |
| | `POST /assignments/:id/move` | at, place_id?, role?, ends_at? | Ends it, and starts another for the rest of its time, or until `ends_at`, which is null for no end |
| | `POST /assignments/:id/end` | at | Clocks the worker out |
| | `POST /places/:id/clock-out` | at | Ends each assignment there that starts before that time and goes on past it, and lists them as `ended`. The caller's own, and those of their token's issuers, stay as they are and are listed as `left` |
| | `POST /supplies` | stand_id, kitchen_id, starts_at, ends_at? | Says which kitchen supplies a stand |
| | `PATCH /supplies/:id` | starts_at?, ends_at? | Ends a supply, or changes its times |
| | `GET /supplies` | from?, to?, stand_id? | Lists them |
| | `GET /supplies/:id/history` | | Each version of its times, oldest first, with who recorded it and who had handed out their token |
| | `GET /accounts` | | Lists them, each with its `token_issuers`. That's null if it has no token, and empty for the admin |
| manager | `GET /assignments/:id/preview` | starts_at?, ends_at? | How those times would change each worker's cents and the pool's, and the other side of a move |
| | `POST /assignments/:id/corrections` | starts_at?, ends_at?, reason | Makes that correction, and cuts back the other side of a move to meet it |
| | `GET /payouts` | from?, to? | Each worker's total, and the pool's |
| | `GET /accounts/:id/statement` | from?, to? | Anyone's statement |
| | `GET /pay-runs/preview` | through | The run that would be made, with the `open_assignments` that would stop it, and a `fingerprint` |
| | `POST /pay-runs` | through, fingerprint? | Settles every tip that was ordered before that time |
| | `GET /pay-runs`, `GET /pay-runs/:id` | | Lists the runs without their lines, or gives one as it was made |
| | `POST /agreements` | starts_at, weights | Sets each role's weight, from 0 to 10,000, until the next agreement starts |
| | `POST /places` | name, kind | Adds a `stand` or a `kitchen` |
| | `POST /accounts` | name, access, stand_id? | Adds a person, or a register at a stand |
| | `POST /accounts/:id/token` | | Replaces its token. The new one can't edit the hours of whoever handed it out |
| | `DELETE /accounts/:id/token` | | Revokes its token, and the managers' and supervisors' that came through it |
| anyone | `GET /healthz` | | Says whether the server is up |

Times are RFC 3339. A span includes its start but not its end, and without `from` and `to` a report covers all time. A list has up to 200 `items`, or up to `limit`, and a `next` to pass as `after`. On every route but `/healthz`, a query name that it doesn't take gets a 400 that names it.

## Moves and clock-outs
A move to another place needs `ends_at` if the last change to the assignment's end was a clock-out, of one person or of a place. Without it the move gets 409 `end_needed`, since that clock-out says nothing of when they left the new place.

Someone in a clock-out's `left` goes on earning, so have another supervisor or the admin clock them out.

Either kind of clock-out gets 400 `future_clock_out` if its `at` is more than 24 hours ahead of the server's clock.

## Pay runs
No period is ever closed. A late tip, a late assignment, a clock-out, a correction or a backdated agreement can change shares that have been paid, and the next run settles the difference.

A run has a line for each person with anything to settle. Their `pay_cents` is their `new_cents` (shares since the last run's `through`), plus `adjustment_cents` (the change in their earlier shares), less `overpaid_before_cents`. If that's below 0 they're paid nothing, and the rest is carried to the next run as `overpaid_after_cents`. Pooled cents stay unpaid until the missing assignment, supply or agreement is recorded.

A run is refused with 400 if `through` is missing or in the future, or with 400 `odd_key` if its `idempotency-key` header is empty. Then it gets 409 `already_paid` if `through` isn't after the last run's, `open_assignments` if someone hasn't been clocked out, and `preview_changed` if the fingerprint is out of date.

## What's proved, and what's only tested
`stet prove` checks the proofs, and `stet test --scripts` runs the tests. NOTES.md lists the rules that must always hold.

### Proved
Most of the proofs are of calculations, and hold for any roster, tips and earlier pay that have been read from the database.

- **Who shares.** A tip goes to its stand's crew at the time of its order, or to the pool if there's no crew. The crew is just those who are working at the stand or in the kitchen that supplies it, in a role whose agreed weight is then above 0. It leaves out anyone who is supervising then, and has nobody twice.
- **How much.** Each of the crew gets their part of each tip by weight, to within a cent. Nobody else gets any of it, and nobody loses by it.
- **No cent is lost.** The workers' cents and the pool's add up to the cents that were tipped, in each stretch of time and in the payouts. Each worker keeps their own cents in the rows of payouts, previews and statements, and a stand's rows in the pool hide no pooled cent.
- **Saving time and memory.** Leaving out the records that don't bear on a stand changes none of its crews. When a period is divided, each moment is in just one piece.
- **Corrections.** An assignment's neighbors are the worker's others that meet it, such as the other side of a move. A correction cuts back each neighbor that its new times overlap, just far enough to meet them. It cuts no other assignment, and lengthens no neighbor. The cuts are refused just if the new times cross a neighbor's far end, or remove the end when a neighbor follows. Restoring a canceled assignment never cuts one in the supervisor role.
- **Clock-outs.** The times that one works out for an assignment keep all that it had before `at`, and nothing else. No route records a clock-out that's more than 24 hours ahead of the server's clock.
- **Pay.** A person's earlier pay plus their line's pay, less what they're left overpaid, equals their own shares. Whoever has no line has been paid exactly their shares already. No line pays less than 0, or more than its person is still owed.
- **Statements.** `GET /statement` asks only for its caller's statement. The compiler also checks that only the six report handlers and `POST /pay-runs` reach the function that reads every register's tips.

The proofs say whose cents are in a report's rows and how many, but nothing of the times, roles, weights or tip counts beside them. They take three lookups on trust: a role's weight, a record's times and a worker's total. They don't show that a report or a pay run finishes.

### Checked by the database
These aren't proved, but Postgres refuses any commit that would break one.

- A tip, an agreement, a line of history, a pay run and its lines are never changed or removed. A register has one tip for each order.
- An assignment or a supply is never removed, only its times change, and the last line of its history has its current times.
- Every new line of history names who recorded it. None comes from an assignment's own worker, or from a token that they're an issuer of.
- A pay run has all of its lines, and at most one for each person. None pays less than 0, and their pay adds up to the run's. No two runs follow the same one.
- All that the runs have paid, less what the newest leaves overpaid, is its tipped cents less its pooled cents.

### Only tested
Whether a route uses the proved calculations rightly is only tested.

- **Reading and adding up.** Reports and pay runs read the right roster, tips and earlier pay, and count each stand, piece of time and tip once. They're compared with a plain model on random matches, and tried on microseconds, ties and far dates. Odd cents even out, and never move between readings.
- **Changing the roster.** Corrections, moves and clock-outs find the right assignments, accept the times that they should, and save and report the right changes. A preview matches what its correction then does.
- **Repeats, races and crashes.** A tip counts once, and nothing is paid twice. A correction, a move, a place's clock-out or a pay run is saved whole or not at all. A run sees one moment, and holds up no tip.
- **Access.** Each route admits just the ranks that it should, and none lets anyone change their own hours. A revocation ends just the right tokens, and a token that has ended can't write. Statements and payslips have only their caller's rows, and no reply to a worker or a supervisor depends on the size of a tip that only others share.
- **Refusals.** Bad requests get the errors that are given here and in NOTES.md, and a pay run's fingerprint changes just when its times, lines or amounts do.
- **Size and speed.** The scripts in test/ run the built program through a half-time rush, a payday and closing time on two copies, and through a season of a million tips. They also check that a report's work follows the matches that it covers, and that its memory doesn't grow with them.

slow/rotating_kitchens.py pays ten seasons whose kitchens rotate. It takes a few minutes, so `stet test` leaves it out. It needs Python 3 and psql, as the other scripts do. After `stet build`, run it on a new database:

    DATA=$(mktemp -d) PORT=8080 PROGRAM=tmp/main kit/bin/with-database slow/rotating_kitchens.py

## Known limits
- **A tip can't be voided or refunded.** That includes one that a dismissed manager made up with a register's token, or one that a register's reset clock dated 1970.
- **A manager who also works can backdate the weights in their own favor.** A misdated agreement can be overridden by another with the same start, but it can't be withdrawn.
- **Someone can be left earning at two counters.** That can follow from an assignment that's sent twice without an idempotency key, or from a move that's corrected twice.
- **A register that restarts its order numbers gets 409** `order_reused`, and those tips aren't saved.
- **A wrong end isn't caught when it's given in an assignment, a move or a correction.** One in the wrong year goes on earning, and doesn't stop a pay run.
- **A change of role after a clock-out lets a later move take that clock-out's end, with no 409.** The new role's assignment got its end from a move, so moving it to another place needs no `ends_at`.
- **Upgrading from the first build while the admin has an open assignment stops all pay runs,** since nobody can end it afterward.
- **Statements with no period are costly after many seasons.** A crowd of them gets 503, and a very long one gets 507. Ask for a shorter period.
- **Clocking out a place has room for about 7,000 people.** It takes one of Postgres's locks for each. With 60 connections and the default `max_locks_per_transaction`, 8,000 got 503 and changed nothing.
- **A pay run is stopped after two minutes, which limits both the tips and the roster that a database can have.** It then gets 503 and saves nothing. Paying more often doesn't help, since each run and preview shares all earlier tips again.

These are the times to work out a run on four cores, which varied by about a third. Everyone has two assignments a match, and they start and end at different moments.

| Stadium | Matches | Assignments | Tips | Time | Memory |
|-|-:|-:|-:|-|-|
| 100 stands, 20 kitchens that rotate, 1,500 workers | 250 | 750,000 | 250,000 | 10 s | 23 MB |
| | 500 | 1.5 million | 20 million | 45 s | 22 MB |
| | 500 | 1.5 million | 60 million | 85 s | 22 MB |
| | 2,000 | 6 million | 2 million | 90 s | 22 MB |
| 150 cooks, who supply one stand | 2,900 | 870,000 | 2,900 | 18 s | 25 MB |
| 150 cooks, who supply 40 stands | 500 | 150,000 | 20,000 | 85 to 120 s | 25 MB |
| 1,500 cooks, who supply one stand | 25 | 75,000 | 25 | 45 s | 75 MB |
| | 50 | 150,000 | 50 | stopped | 75 MB |

So with about a dozen people at each place, allow for 60 million tips or 6 million assignments, but not both. Large crews reach the limit far sooner, since each start or end takes time by the square of the crew's size, at each stand that the crew serves.

A run's memory goes by how many people are on duty at once, and not by the number of matches. An assignment that was never ended counts as on duty at every later match.

## Running it in production
`stet release` builds the server. It needs DATABASE_URL, and an ADMIN_TOKEN of at least 16 bytes that nobody could guess. It also reads HOST, PORT and HOSTS (the names that it answers to). Any number of copies can share a database.

When a manager leaves, revoke their token, since replacing it ends only that one. A revocation also ends every manager's and supervisor's token that came through them. Workers' and registers' tokens stay, so that no tip is refused. After the match, replace those that have the manager among their `token_issuers` in `GET /accounts`.

Upgrading from an early build takes more steps:
- If it kept no history of supplies, stop the old copies first.
- If it didn't record who hands out tokens, as the first build didn't, end any assignment of the admin's own before you stop them. Afterward an old token can't edit the hours of anyone who was a manager then, so have the admin replace those that need to.
- If it ended only a revoked manager's own token, revoke those managers again, since an upgrade ends no tokens.
