#!/usr/bin/env python3
"""Reads each report over a large stadium's season: 25 matches, 100 stands, 20 kitchens, 1,500
workers who each move once a match, and a million tips. Then it pays them."""
from concurrent.futures import ThreadPoolExecutor

from helpers import bulk
from helpers.program import KICKOFF, WEIGHTS, call, check_settled, minute, new_token, server, timed

with server():
    call("/agreements", {"starts_at": minute(0), "weights": WEIGHTS})
    with timed("loading"):
        bulk.load_stadium(KICKOFF, matches=25, sales=400, apart="15 seconds")

    for name, query, tipped in [("match", f"?to={minute(200)}", 4 * 10**6), ("season", "", 10**8)]:
        with timed(f"a {name}'s payouts"):
            payouts = call(f"/payouts{query}")
        with timed(f"a {name}'s pool"):
            pooled = call(f"/pool{query}")["pooled_cents"]
        with timed(f"a {name}'s statement"):
            statement = call(f"/accounts/101/statement{query}")

        paid = {row["worker_id"]: row["earned_cents"] for row in payouts["workers"]}
        assert sum(paid.values()) + pooled == payouts["tipped_cents"] == tipped
        assert statement["earned_cents"] == paid[101] > 0

    # This is the second side of a move in the first match, so it can't start before the first side.
    earliest = call("/assignments/99/history")["items"][0]["starts_at"]
    with timed("a preview that spans the season"):
        preview = call(f"/assignments/100/preview?starts_at={earliest}&ends_at=")
    assert [(job["id"], job["ends_at"]) for job in preview["adjusted"]] == [(99, earliest)]
    changes = [row["change_cents"] for row in preview["workers"]]
    assert changes and sum(changes) + preview["pool"]["change_cents"] == 0

    # Two workers fill the pool's queue, while a crowd asks for the last match's statements.
    tokens = [new_token(worker) for worker in range(2, 202)]
    last_match = f"/statement?from={minute(24 * 7 * 24 * 60)}"
    with ThreadPoolExecutor(50) as crowd:
        slow = [crowd.submit(call, "/pool", token=token) for token in tokens[:2]]
        with timed(f"{len(tokens)} statements"):
            list(crowd.map(lambda token: call(last_match, token=token), tokens))
        assert all(report.result()["pooled_cents"] == pooled for report in slow)

    # The second run shares the first one's orders again, by an agreement that came late.
    with timed("a match's pay run"):
        runs = [call("/pay-runs", {"through": minute(200)})]
    call("/agreements", {"starts_at": minute(0), "weights": {**WEIGHTS, "prep": 0}})
    with timed("the season's pay run"):
        runs.append(call("/pay-runs", {"through": minute(25 * 7 * 24 * 60)}))
    assert runs[1] == call("/pay-runs/2")
    assert any(line["overpaid_after_cents"] for line in runs[1]["lines"])
    check_settled(runs)
