#!/usr/bin/env python3
"""Pay runs, late tips and corrections arrive together, at two copies of the server."""
import random
from concurrent.futures import ThreadPoolExecutor

from helpers.program import (
    PORTS, WEIGHTS, add_account, add_stands, assign, call, check_settled, minute, new_token, server,
    timed,
)

STANDS, RUNS, TIPS_PER_RUN = 6, 60, 20

with server(PORTS[0]), server(PORTS[1]), ThreadPoolExecutor(48) as pool:
    call("/agreements", {"starts_at": minute(0), "weights": WEIGHTS})
    stands = add_stands(STANDS)
    registers = [new_token(add_account("register", stand_id=stand)) for stand in stands]
    managers = [new_token(add_account("manager")) for _ in range(4)]
    jobs = [assign(add_account("worker"), stand, "cashier", 0, RUNS)["id"] for stand in stands * 2]

    rng, sent = random.Random(1), []
    with timed(f"{2 * RUNS} pay runs, among tips and corrections"):
        for through in range(RUNS):
            for port in PORTS:
                run = ("/pay-runs", {"through": minute(through)}, rng.choice(managers), port)
                sent.append(pool.submit(call, *run, unless="already_paid"))
                correction = {"starts_at": minute(rng.randrange(RUNS)), "reason": "misrecorded"}
                path = f"/assignments/{rng.choice(jobs)}/corrections"
                sent.append(pool.submit(call, path, correction, rng.choice(managers), port))
            for order in range(TIPS_PER_RUN):
                at = minute(rng.randrange(RUNS))
                tip = {"order_id": f"{through}-{order}", "ordered_at": at, "cents": 101}
                sent.append(pool.submit(call, "/tips", tip, rng.choice(registers), rng.choice(PORTS)))
        replies = [request.result() for request in sent]

    made = [reply for reply in replies if reply and "lines" in reply]
    runs = sorted(made, key=lambda run: run["id"]) + [call("/pay-runs", {"through": minute(RUNS)})]
    assert runs == [call(f"/pay-runs/{run['id']}") for run in call("/pay-runs")["items"]]
    assert runs[-1]["tipped_cents"] == RUNS * TIPS_PER_RUN * 101
    check_settled(runs)

    # Each run takes up just where the last one left off.
    for last, run in zip(runs, runs[1:]):
        assert run["from"] == last["through"] and run["tipped_cents"] >= last["tipped_cents"]
        left = {line["worker_id"]: line["overpaid_after_cents"] for line in last["lines"]}
        found = {line["worker_id"]: line["overpaid_before_cents"] for line in run["lines"]}
        assert all(left.get(worker, 0) == found.get(worker, 0) for worker in {*left, *found})
    print(f"{len(runs)} runs were saved")
