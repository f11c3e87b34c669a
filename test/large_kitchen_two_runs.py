#!/usr/bin/env python3
"""Pays a kitchen of 150 cooks for 163 matches and then for one more, and reports on all of them."""
from helpers import bulk
from helpers.program import WEIGHTS, call, server


def pay(run):
    return [line["pay_cents"] for line in run["lines"]]


with server():
    call("/agreements", {"starts_at": "2020-01-01T00:00:00Z", "weights": {**WEIGHTS, "cook": 2}})
    bulk.load_kitchen("2020-01-04", matches=164)

    assert pay(call("/pay-runs", {"through": "2023-02-12T00:00:00Z"})) == [16_300] * 150
    assert pay(call("/pay-runs/preview?through=2023-02-19T00:00:00Z")) == [100] * 150
    assert pay(call("/pay-runs", {"through": "2023-02-19T00:00:00Z"})) == [100] * 150
    assert [row["earned_cents"] for row in call("/payouts")["workers"]] == [16_400] * 150
    assert call("/pool") == {"pooled_cents": 0, "stretches": []}
