#!/usr/bin/env python3
"""Pays ten seasons of a large stadium whose stands change kitchens between matches. That has to take
about as long as it does when they don't."""
import sys
from collections import Counter
from datetime import datetime, timedelta, timezone
from pathlib import Path

sys.path.append(str(Path(__file__).resolve().parent.parent / "test"))
from helpers import bulk
from helpers.program import WEIGHTS, call, server, timed

FIRST, MATCHES = datetime(2010, 1, 2, 15, tzinfo=timezone.utc), 250
THROUGH = "2014-10-12T00:00:00Z"


def kickoff(n):
    return (FIRST + timedelta(weeks=n)).strftime("%Y-%m-%dT%H:%M:%SZ")


with server():
    call("/agreements", {"starts_at": kickoff(0), "weights": WEIGHTS})
    bulk.load_stadium(FIRST, MATCHES, sales=10, apart="10 minutes")
    with timed("a run's preview, with the same kitchens at every match") as same:
        call(f"/pay-runs/preview?through={THROUGH}")

    bulk.replace_supplies(FIRST, MATCHES, rotate=True)
    with timed("the run, with kitchens that rotate") as rotating:
        run = call("/pay-runs", {"through": THROUGH})
    assert rotating.seconds < 2 * same.seconds
    totals = run["tipped_cents"], run["pooled_cents"], run["pay_cents"]
    assert totals == (25_000_000, 2_500_000, 22_500_000)

    earned = Counter()
    for n in range(MATCHES):
        rows = call(f"/payouts?from={kickoff(n)}&to={kickoff(n + 1)}")["workers"]
        earned.update({row["worker_id"]: row["earned_cents"] for row in rows})
    assert Counter({line["worker_id"]: line["pay_cents"] for line in run["lines"]}) == earned
