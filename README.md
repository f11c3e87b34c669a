# Stadium tips

An HTTP service on Postgres that shares each tip among the counter and kitchen staff who were working when its order was made.

It stores the tips and the roster, and works out shares whenever they're read. So a register never waits for the roster, and a move that's recorded after the rush still counts from when it happened. A pay run records what each person is paid, and the next one settles whatever has changed since.

## Running it
With Postgres 14 or later installed, this serves http://127.0.0.1:8080 on a development database:

    export ADMIN_TOKEN=$(openssl rand -hex 16)
    stet run

`stet release` builds it for production. There it also needs DATABASE_URL, and reads HOST, PORT and HOSTS (the names that it answers to). Any number of copies can share a database.

To upgrade from a build that kept no history of supplies, stop the old copies first. If it didn't record who hands out tokens either, end any assignment of the admin's own before that. Afterward an old token can't edit the hours of anyone who was a manager then, so have the admin replace those that need to.

Clocking out a place takes one of Postgres's locks for each person there. With 60 connections and the default `max_locks_per_transaction`, that had room for 7,000 people at one place, but 8,000 got 503 and changed nothing.

When a manager leaves, revoke their token, since replacing it ends only that one. A revocation also ends every manager's and supervisor's token that came through them. Workers' and registers' tokens stay, so that no tip is refused. After the match, replace those that have the manager among their `token_issuers` in `GET /accounts`. If anyone was revoked by a build that ended only their own token, revoke them again.

ADMIN_TOKEN signs in the first manager. With the same token in another shell, try this on an empty database:

```sh
get() { curl -s "127.0.0.1:8080$1" -H "Authorization: Bearer ${2:-$ADMIN_TOKEN}"; echo; }
post() { curl -s "127.0.0.1:8080$1" --json "$2" -H "Authorization: Bearer ${3:-$ADMIN_TOKEN}"; echo; }

post /places '{"name": "North", "kind": "stand"}'
post /places '{"name": "Grill", "kind": "kitchen"}'
post /accounts '{"name": "Ann", "access": "worker"}'
post /accounts '{"name": "Bo", "access": "worker"}'
post /accounts '{"name": "North 1", "access": "register", "stand_id": 1}'
ann=$(post /accounts/2/token '{}' | jq -r .token)
register=$(post /accounts/4/token '{}' | jq -r .token)

post /agreements '{"starts_at": "2026-08-01T00:00:00Z", "weights": {"cashier": 3, "runner": 1, "cook": 2, "prep": 1}}'
post /supplies '{"stand_id": 1, "kitchen_id": 2, "starts_at": "2026-12-26T14:00:00Z"}'
post /assignments '{"worker_id": 2, "place_id": 1, "role": "cashier", "starts_at": "2026-12-26T14:00:00Z"}'
post /assignments '{"worker_id": 3, "place_id": 2, "role": "cook", "starts_at": "2026-12-26T16:00:00Z"}'
post /tips '{"order_id": "1226-17", "ordered_at": "2026-12-26T15:50:00Z", "cents": 500}' "$register"

get /statement "$ann"                                        # Ann has all 500 cents.
get '/assignments/2/preview?starts_at=2026-12-26T15:30:00Z'  # Bo would get 200 of them.
post /assignments/2/corrections '{"starts_at": "2026-12-26T15:30:00Z", "reason": "badge reader was down"}'
get /payouts                                                 # Ann has 300, and Bo 200.

post /assignments/1/end '{"at": "2026-12-26T18:00:00Z"}'
post /places/2/clock-out '{"at": "2026-12-26T18:00:00Z"}'    # Everyone in the Grill.
get '/pay-runs/preview?through=2026-12-27T00:00:00Z'
post /pay-runs '{"through": "2026-12-27T00:00:00Z"}'
get /payslips "$ann"                                         # Ann is paid 300.
```

## Routes
Each account is a `register`, a `worker`, a `supervisor` or a `manager`, and sends a bearer token. A supervisor may also do what a worker may, and a manager what a supervisor may. `?` marks an optional field.

| Who | Route | Takes | Does |
|-|-|-|-|
| register | `POST /tips` | order_id, ordered_at, cents | Saves a tip for the register's stand. It's safe to send again |
| worker | `GET /statement` | from?, to? | Their shares, for each stand and stretch of time with the same crew |
| | `GET /payslips` | | Their own line of each pay run, with its `pay_run_id`, `from` and `through` |
| | `GET /pool` | from?, to? | The tips that nobody shares, and why |
| | `GET /assignments` | from?, to?, worker_id?, place_id? | Their own. Supervisors see everyone's |
| | `GET /assignments/:id/history` | | Who changed its times, why, and who had handed out their token |
| | `GET /places`, `GET /agreements` | | Lists them. An agreement says who recorded it, and when |
| supervisor | `POST /assignments` | worker_id, place_id, role, starts_at, ends_at? | Assigns a `cashier`, `runner`, `cook`, `prep` or `supervisor` |
| | `POST /assignments/:id/move` | at, place_id?, role?, ends_at? | Ends it, and starts another for the rest of its time, or until `ends_at`, which is null for no end |
| | `POST /assignments/:id/end` | at | Clocks the worker out |
| | `POST /places/:id/clock-out` | at | Ends each assignment there that starts before that time and goes on past it, and lists them as `ended`. The caller's own, and those of their token's issuers, stay as they are and are listed as `left` |
| | `POST /supplies` | stand_id, kitchen_id, starts_at, ends_at? | Says which kitchen supplies a stand |
| | `PATCH /supplies/:id` | starts_at?, ends_at? | Ends a supply, or changes its times |
| | `GET /supplies` | from?, to?, stand_id? | Lists them |
| | `GET /supplies/:id/history` | | Each version of its times, oldest first, with who recorded it and who had handed out their token |
| | `GET /accounts` | | Lists them, each with its `token_issuers`. That's null if it has no token, and empty for the admin |
| manager | `GET /assignments/:id/preview` | starts_at?, ends_at? | How those times would change each worker's cents and the pool's, and the other side of a move |
| | `POST /assignments/:id/corrections` | starts_at?, ends_at?, reason | Makes that correction, and cuts back the other side of a move to meet it |
| | `GET /payouts` | from?, to? | Each worker's total, and the pool's |
| | `GET /accounts/:id/statement` | from?, to? | Anyone's statement |
| | `GET /pay-runs/preview` | through | The run that would be made, with the `open_assignments` that would stop it, and a `fingerprint` |
| | `POST /pay-runs` | through, fingerprint? | Settles every tip that was ordered before that time |
| | `GET /pay-runs`, `GET /pay-runs/:id` | | Lists the runs without their lines, or gives one as it was made |
| | `POST /agreements` | starts_at, weights | Sets each role's weight, from 0 to 10,000, until the next agreement starts |
| | `POST /places` | name, kind | Adds a `stand` or a `kitchen` |
| | `POST /accounts` | name, access, stand_id? | Adds a person, or a register at a stand |
| | `POST /accounts/:id/token` | | Replaces its token. The new one can't edit the hours of whoever handed it out |
| | `DELETE /accounts/:id/token` | | Revokes its token, and the managers' and supervisors' that came through it |
| anyone | `GET /healthz` | | Says whether the server is up |

Times are RFC 3339. A span includes its start but not its end, and without `from` and `to` a report covers all time. A list has up to 200 `items`, or up to `limit`, and a `next` to pass as `after`. On every route but `/healthz`, a query name that it doesn't take gets a 400 that names it.

## Moves and clock-outs
A move to another place needs `ends_at` if the last change to the assignment's end was a clock-out, of one person or of a place. Without it the move gets 409 `end_needed`, since that clock-out says nothing of when they left the new place.

Someone in a clock-out's `left` goes on earning, so have another supervisor or the admin clock them out.

Either kind of clock-out gets 400 `future_clock_out` if its `at` is more than 24 hours ahead of the server's clock. **A wrong end that's given when assigning, moving or correcting isn't caught.** It may be any time, so one in the wrong year goes on earning, and doesn't stop a pay run.

## Pay runs
A run has a line for each person with anything to settle. Their `pay_cents` is their `new_cents` (shares since the last run's `through`), plus `adjustment_cents` (the change in their earlier shares), less `overpaid_before_cents`. If that's below 0 they're paid nothing, and the rest is carried to the next run as `overpaid_after_cents`. Pooled cents stay unpaid until the roster gives them to someone.

A run is refused with 400 if `through` is missing or in the future, or with 400 `odd_key` if its `idempotency-key` header is empty. Then it gets 409 `already_paid` if that isn't after the last run's, `open_assignments` if someone hasn't been clocked out, and `preview_changed` if the fingerprint is out of date.

A paid period is never closed, so each run and preview shares all earlier tips again, and takes as long as `GET /payouts` does for all time. **A run is stopped after two minutes, and that limits both the tips and the roster that a database can have.** It then gets 503 and saves nothing. Paying more often doesn't help, as it's everything before `through` that counts.

These are the times to work out a run on four cores, which varied by about a third. Everyone has two assignments a match, and they start and end at different moments.

| Stadium | Matches | Assignments | Tips | Time | Memory |
|-|-:|-:|-:|-|-|
| 100 stands, 20 kitchens that rotate, 1,500 workers | 250 | 750,000 | 250,000 | 10 s | 23 MB |
| | 500 | 1.5 million | 20 million | 45 s | 22 MB |
| | 500 | 1.5 million | 60 million | 85 s | 22 MB |
| | 2,000 | 6 million | 2 million | 90 s | 22 MB |
| 150 cooks, who supply one stand | 2,900 | 870,000 | 2,900 | 18 s | 25 MB |
| 150 cooks, who supply 40 stands | 500 | 150,000 | 20,000 | 85 to 120 s | 25 MB |
| 1,500 cooks, who supply one stand | 25 | 75,000 | 25 | 45 s | 75 MB |
| | 50 | 150,000 | 50 | stopped | 75 MB |

So with about a dozen people at each place, allow for 60 million tips or 6 million assignments, but not both. **Large crews reach the limit far sooner,** since each start or end takes time by the square of the crew's size, at each stand that the crew serves. 150 cooks who supply 40 stands reach it at about 500 matches.

A run's memory goes by how many people are on duty at once, and not by the number of matches. An assignment that was never ended counts as on duty at every later match.

## What's proved, and what's tested
Proved of shares, for any roster and tips that a report has read:
- A tip goes to its stand's crew at the time of its order, or to the pool if there's no crew.
- The crew is just those who are working at the stand or in the kitchen that supplies it, in a role whose agreed weight is then above 0. It leaves out anyone who is supervising then, and has nobody twice.
- Each of the crew gets their part of each tip by weight, to within a cent. Nobody else gets any of it, and nobody loses by it.
- The workers' cents and the pool's add up to the cents that were tipped, in each stretch of time and in the payouts.
- When shares are added up into the rows of payouts, previews and statements, each worker keeps their own cents. Making the pool's rows for a stand, joining them and dropping the empty ones loses no pooled cent.
- Leaving out the records that don't bear on a stand changes none of its crews. When a period is divided to save memory, each moment is in just one piece.
- `GET /statement` asks only for its caller's statement. That the reply has nobody else's rows is only tested.

Proved of how a correction cuts back its neighbors, which are the worker's assignments that meet the corrected one, such as the other side of a move:
- Each neighbor that the new times overlap is cut back just far enough to meet them. No other assignment is cut, and none is lengthened.
- The cuts are refused just if the new times cross a neighbor's far end, or remove the end when a neighbor follows.
- Restoring a canceled assignment never cuts an assignment in the supervisor role.

Proved of clock-outs:
- The new times that one works out for an assignment keep all of the time that it had before `at`, and have no other.
- No route records one that's more than 24 hours ahead of the server's clock. That an earlier one is accepted is only tested.

Proved of a pay run's lines, from the people, shares and earlier pay that it has read:
- A person's earlier pay plus their line's pay, less what they're left overpaid, equals their own shares. Whoever has no line has been paid exactly their shares already.
- No line pays less than 0, or more than its person is still owed. That nobody has two lines in a run is checked by the database, and not proved.

Those proofs are of the calculations. Whether a route uses them rightly is only tested: who is signed in, which records it reads, that it counts each stand, piece of time and tip once, and what it saves and sends. Of a report's rows they cover whose cents they are and how many, but not the times, roles, weights or tip counts beside them. They don't show that a report or a pay run finishes, or how much time and memory it takes. They also take three of the code's lookups on trust: a role's weight, a record's times and a worker's total.

Checked by the compiler:
- Only the six report handlers, which save nothing, and `POST /pay-runs` reach the function that reads every register's tips.

Checked by the database at each commit, whichever route makes it, and not proved:
- A tip, an agreement or a line of history is never changed or removed. A register has one tip for each order.
- An assignment or a supply is never removed, only its times change, and the last line of its history has its current times.
- Every new line of history names who recorded it. None comes from an assignment's own worker, or from a token that they're an issuer of.
- A pay run has all of its lines, and at most one for each person. None pays less than 0, and their pay adds up to the run's. Neither a run nor a line is ever changed or removed. No two runs follow the same one.
- All that the runs have paid, less what the newest leaves overpaid, is its tipped cents less its pooled cents.

Only tested:
- Reading the right roster and tips from the database, counting each tip once, those three lookups, and putting the stands together in a reply. These are compared with a plain model on random matches, and tried on microseconds, ties and far dates.
- That payouts and the pool are the same, stretch for stretch, however their period is divided.
- That odd cents even out, and never move between readings.
- That a preview matches what its correction then does.
- That a correction finds its neighbors, and saves their times and histories with its own or not at all, through races and crashes.
- That clocking out a place finds the right assignments, saves those times, and changes no share of an earlier order. It's compared with a plain model on random matches.
- That it's saved whole or not at all, and that `ended` lists just what it changed, through races and crashes. That everyone else who was on duty is in `left`, on random matches and in a race.
- Which end a move gives, and when it needs one, after random edits. That a move is saved whole or not at all, through crashes, and takes its turn with a clock-out.
- That a tip counts once, through repeats, races and crashes.
- That a pay run reads the right shares and earlier pay. It's compared with a plain model on random matches, with late tips and corrections between runs.
- That a run sees one moment, holds up no tip, and pays nothing twice through repeats, races and crashes.
- When a run is refused, when its fingerprint changes, and that payslips have only their caller's lines.
- Who may call each route. The test fails until a new route is listed with its rank.
- That no route ignores a misspelled name in its query, and that each one that takes an idempotency key refuses an empty one. The tests take their routes from the server.
- That a revoked or replaced token can't write, on any route, and that no race undoes a revocation.
- That a revocation ends just the tokens that it should, on random chains of handouts, and while more are being handed out.
- That a token names all of its issuers, and that no route changes the hours of its sender, even with a borrowed token. The search takes its routes from the server.
- That no reply to a worker or a supervisor depends on the size of a tip that only someone else shares. Every route is compared, on one match. NOTES.md says what they can still work out.

test/rush.py sends a half-time rush to two copies of the server, and test/payday.py sends them pay runs, tips and corrections at once. test/closing_time.py races places' clock-outs with moves and corrections, and clocks out 1,500 people at one stand, which took 0.3 s. test/season.py reports on and pays a million tips and 1,500 workers. On four cores, a match's payouts took 0.1 s and the season's 2 s, in under 30 MB. test/seasons_pile_up.py checks that the rows which a report reads grow with the matches that it covers, and hardly with the rest. test/reshuffled.py checks that a season's reports cost about what its matches do one at a time, with kitchens, places and roles drawn at random. test/memory.py checks that more matches take no more memory, and test/large_kitchen_two_runs.py and test/large_kitchen_first_run.py pay 150 cooks for 164 and 500 matches.

slow/rotating_kitchens.py pays ten seasons whose kitchens rotate. It takes a few minutes, so the gate leaves it out. After `stet build`, run it on a new database:

    DATA=$(mktemp -d) PORT=8080 PROGRAM=tmp/main kit/bin/with-database slow/rotating_kitchens.py
