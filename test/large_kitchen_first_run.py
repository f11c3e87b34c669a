#!/usr/bin/env python3
"""A first run pays a kitchen of 150 cooks for 500 matches."""
from helpers import bulk
from helpers.program import WEIGHTS, call, server, timed

with server():
    call("/agreements", {"starts_at": "2010-01-01T00:00:00Z", "weights": {**WEIGHTS, "cook": 2}})
    bulk.load_kitchen("2010-01-02", matches=500)
    with timed("the run"):
        run = call("/pay-runs", {"through": "2019-07-28T00:00:00Z"})
    assert [line["pay_cents"] for line in run["lines"]] == [50_000] * 150
