#!/usr/bin/env python3
"""A half-time rush. Each tip goes to two copies of the server at once, while workers are moved
and a manager reads the totals. Then every worker asks for their statement."""
import random
from collections import Counter
from concurrent.futures import ThreadPoolExecutor
from fractions import Fraction

from helpers.program import (
    PORTS, WEIGHTS, add_account, add_place, add_stands, assign, call, minute, new_token, server,
    timed,
)

STANDS, TIPS = 20, 5000


def hire(place, role):
    """Returns a new worker's assignment, with their token."""
    worker = add_account("worker")
    return {**assign(worker, place, role, 0), "token": new_token(worker)}


with server(PORTS[0]), server(PORTS[1]), ThreadPoolExecutor(48) as pool:
    call("/agreements", {"starts_at": minute(0), "weights": WEIGHTS})
    kitchen = add_place("Grill", "kitchen")
    stands = add_stands(STANDS)
    for stand in stands:
        call("/supplies", {"stand_id": stand, "kitchen_id": kitchen, "starts_at": minute(0)})
    registers = [new_token(add_account("register", stand_id=stand)) for stand in stands]
    cashiers = [hire(stand, "cashier") for stand in stands]
    cook, supervisor = hire(kitchen, "cook"), hire(kitchen, "supervisor")

    # At minute 52, each cashier moves to the next stand.
    rng, requests, exact = random.Random(1), [], Counter()
    for order in range(TIPS):
        n, at, cents = rng.randrange(STANDS), rng.uniform(45, 60), rng.choice([1, 50, 100, 200])
        tip = {"order_id": str(order), "ordered_at": minute(at), "cents": cents}
        requests += [("/tips", tip, registers[n], port) for port in PORTS]
        exact[cashiers[n if at < 52 else n - 1]["worker_id"]] += Fraction(cents * 4, 7)
        exact[cook["worker_id"]] += Fraction(cents * 3, 7)
    for n, job in enumerate(cashiers):
        move = {"at": minute(52), "place_id": stands[(n + 1) % STANDS]}
        requests.insert(rng.randrange(len(requests)), (f"/assignments/{job['id']}/move", move))
        requests.insert(rng.randrange(len(requests)), ("/payouts",))

    with timed(f"{len(requests)} requests"):
        replies = list(pool.map(lambda request: call(*request), requests))
    for report in (reply for reply in replies if "workers" in reply):
        earned = sum(row["earned_cents"] for row in report["workers"])
        assert earned + report["pooled_cents"] == report["tipped_cents"]

    payouts = call("/payouts")
    assert (payouts["tipped_cents"], payouts["pooled_cents"]) == (sum(exact.values()), 0)
    paid = Counter({row["worker_id"]: row["earned_cents"] for row in payouts["workers"]})

    everyone = cashiers + [cook, supervisor]
    for statement in pool.map(lambda job: call("/statement", token=job["token"]), everyone):
        worker = statement["worker_id"]
        assert statement["earned_cents"] == paid[worker]

        # Fair rounding of n tips is off by at most √n / 2 cents on average.
        shared = sum(line["tip_count"] for line in statement["stretches"])
        assert abs(paid[worker] - exact[worker]) <= 4 * shared**0.5
