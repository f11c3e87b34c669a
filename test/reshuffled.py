#!/usr/bin/env python3
"""For each half of each match, every worker's place and role and every stand's kitchen are drawn
afresh. However they fall, a report on the season gives the same cents as its matches do one at a
time, for about as much work. This counts the server's CPU time, which a busy machine hardly alters."""
from collections import Counter

from helpers import bulk
from helpers.program import KICKOFF, WEIGHTS, call, cpu_seconds, minute, server

MATCHES, WEEK = 25, 7 * 24 * 60

SEASON = bulk.schedule(KICKOFF, range(MATCHES)) + """
select setseed(0.5);
insert into place (name, kind)
  select n, case when n <= 60 then 'stand' else 'kitchen' end from generate_series(1, 80) n;
insert into account (name, access) select n, 'worker' from generate_series(2, 601) n;
insert into account (name, access, stand_id) select n, 'register', n from generate_series(1, 60) n;

insert into supply (stand_id, kitchen_id, starts_at, ends_at)
  select stand, 61 + floor(random() * 20),
    kickoff + half * interval '1 hour', kickoff + (half + 1) * interval '1 hour'
  from match, generate_series(1, 60) stand, generate_series(0, 1) half;

-- Someone's two assignments may overlap, so some supervise one place while they work at another.
insert into assignment (worker_id, place_id, role, starts_at, ends_at)
  select worker, 1 + floor(random() * 80),
    (array['cashier', 'runner', 'cook', 'prep', 'supervisor'])[1 + floor(random() * 5)],
    kickoff + (half + random() / 2) * interval '50 minutes',
    kickoff + (half + 1 + random() / 2) * interval '50 minutes'
  from match, generate_series(2, 601) worker, generate_series(0, 1) half order by n;

insert into tip (register_id, order_id, stand_id, ordered_at, cents)
  select 601 + stand, n * 10 + sale, stand, kickoff + sale * interval '13 minutes', 100
  from match, generate_series(0, 9) sale, generate_series(1, 60) stand;
"""


def measured(process, paths):
    before = cpu_seconds(process)
    replies = [call(path) for path in paths]
    return replies, cpu_seconds(process) - before


def cents(rows, field):
    total = Counter()
    for row in rows:
        total[row["worker_id"]] += row[field]
    return total


with server() as process:
    call("/agreements", {"starts_at": minute(0), "weights": WEIGHTS})
    bulk.load(SEASON)
    matches, budget = measured(process, [
        f"/payouts?from={minute(n * WEEK)}&to={minute((n + 1) * WEEK)}" for n in range(MATCHES)
    ])
    print(f"one match at a time: {budget:.2f} s")

    # A correction's preview shares each tip twice.
    reports = {
        "/payouts": 1,
        "/pool": 1,
        f"/pay-runs/preview?through={minute(MATCHES * WEEK)}": 1,
        "/assignments/1/preview?ends_at=": 2,
    }
    replies, too_slow = [], []
    for path, passes in reports.items():
        [reply], cost = measured(process, [path])
        print(f"{path}: {cost:.2f} s")
        replies.append(reply)
        if cost > 3 * passes * budget:
            too_slow.append(path)
    assert not too_slow, too_slow

    payouts, pool, run, _ = replies
    earned = cents((row for match in matches for row in match["workers"]), "earned_cents")
    assert cents(payouts["workers"], "earned_cents") == earned
    assert cents(run["lines"], "pay_cents") == earned
    assert pool["pooled_cents"] == sum(match["pooled_cents"] for match in matches) > 0
