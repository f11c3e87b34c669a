#!/usr/bin/env python3
"""Reads each report over a large stadium's season: 25 matches, 100 stands, 20 kitchens, 1,500
workers who each move once a match, and a million tips. Then it pays them."""
import os
import subprocess
from concurrent.futures import ThreadPoolExecutor

from stadium import WEIGHTS, call, check_settled, minute, server, timed

SEASON = f"""
create temporary view match as
  select n, timestamptz '{minute(0)}' + n * interval '168 hours' as kickoff
  from generate_series(0, 24) n;

insert into place (name, kind)
  select n, case when n <= 100 then 'stand' else 'kitchen' end from generate_series(1, 120) n;
insert into account (name, access) select n, 'worker' from generate_series(2, 1501) n;
insert into account (name, access, stand_id) select n, 'register', n from generate_series(1, 100) n;

insert into supply (stand_id, kitchen_id, starts_at, ends_at)
  select stand, 101 + (stand + half) % 20,
    kickoff + half * interval '1 hour', kickoff + (half + 1) * interval '1 hour'
  from match, generate_series(1, 100) stand, generate_series(0, 1) half;
insert into supply_version (supply_id, starts_at, ends_at, recorded_by, token_issuers)
  select id, starts_at, ends_at, 1, array[]::bigint[] from supply;

insert into assignment (worker_id, place_id, role, starts_at, ends_at)
  select worker, 1 + (worker + 7 * n + half) % 120,
    (array['cashier', 'cashier', 'runner', 'cook', 'cook', 'prep', 'supervisor'])[1 + worker % 7],
    kickoff + worker * interval '1 second' + half * interval '50 minutes',
    kickoff + worker * interval '1 second' + (half + 1) * interval '50 minutes'
  from match, generate_series(2, 1501) worker, generate_series(0, 1) half order by n, worker, half;
insert into assignment_version (assignment_id, starts_at, ends_at, reason, recorded_by)
  select id, starts_at, ends_at, 'assigned', 1 from assignment;

-- Checking a million tips' keys would take longer than the reports, which don't use them.
alter table tip drop constraint tipped_once,
  drop constraint tip_register_id_fkey, drop constraint tip_stand_id_fkey;
insert into tip (register_id, order_id, stand_id, ordered_at, cents)
  select 1501 + stand, n * 400 + sale, stand, kickoff + sale * interval '15 seconds', 100
  from match, generate_series(0, 399) sale, generate_series(1, 100) stand;
analyze place, account, supply, assignment, tip;
"""

with server():
    call("/agreements", {"starts_at": minute(0), "weights": WEIGHTS})
    with timed("loading"):
        subprocess.run(["psql", "-qX", os.environ["DATABASE_URL"], "-c", SEASON], check=True)

    for name, query, tipped in [("match", f"?to={minute(200)}", 4 * 10**6), ("season", "", 10**8)]:
        with timed(f"a {name}'s payouts"):
            payouts = call(f"/payouts{query}")
        with timed(f"a {name}'s pool"):
            pooled = call(f"/pool{query}")["pooled_cents"]
        with timed(f"a {name}'s statement"):
            statement = call(f"/accounts/101/statement{query}")

        paid = {row["worker_id"]: row["earned_cents"] for row in payouts["workers"]}
        assert sum(paid.values()) + pooled == payouts["tipped_cents"] == tipped
        assert statement["earned_cents"] == paid[101] > 0

    # This is the second side of a move in the first match, so it can't start before the first side.
    earliest = call("/assignments/99/history")["items"][0]["starts_at"]
    with timed("a preview that spans the season"):
        preview = call(f"/assignments/100/preview?starts_at={earliest}&ends_at=")
    assert [(job["id"], job["ends_at"]) for job in preview["adjusted"]] == [(99, earliest)]
    changes = [row["change_cents"] for row in preview["workers"]]
    assert changes and sum(changes) + preview["pool"]["change_cents"] == 0

    # Two workers fill the pool's queue, while a crowd asks for the last match's statements.
    tokens = [call(f"/accounts/{worker}/token", {})["token"] for worker in range(2, 202)]
    last_match = f"/statement?from={minute(24 * 7 * 24 * 60)}"
    with ThreadPoolExecutor(50) as crowd:
        slow = [crowd.submit(call, "/pool", token=token) for token in tokens[:2]]
        with timed(f"{len(tokens)} statements"):
            list(crowd.map(lambda token: call(last_match, token=token), tokens))
        assert all(report.result()["pooled_cents"] == pooled for report in slow)

    # The second run shares the first one's orders again, by an agreement that came late.
    with timed("a match's pay run"):
        runs = [call("/pay-runs", {"through": minute(200)})]
    call("/agreements", {"starts_at": minute(0), "weights": {**WEIGHTS, "prep": 0}})
    with timed("the season's pay run"):
        runs.append(call("/pay-runs", {"through": minute(25 * 7 * 24 * 60)}))
    assert runs[1] == call("/pay-runs/2")
    assert any(line["overpaid_after_cents"] for line in runs[1]["lines"])
    check_settled(runs)
