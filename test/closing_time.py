#!/usr/bin/env python3
"""Stands that share their people are clocked out on two copies of the server, while those people
are moved, corrected and clocked out one at a time. Then one stand has a whole stadium's staff."""
import random
from collections import Counter
from concurrent.futures import ThreadPoolExecutor
from functools import partial

from helpers.program import (
    PORTS, add_account, add_stands, assign, call, minute, new_token, psql, server, timed,
)

STANDS, WORKERS, ROUNDS, CROWD = 4, 10, 15, 1500


def move(job, body, token, port):
    """Expects the move to need an end just if it's to another place and a clock-out came first."""
    path = f"/assignments/{job['id']}"
    new = call(f"{path}/move", body, token, port, unless="end_needed")
    was_refused = new is None
    if was_refused:
        new = call(f"{path}/move", {**body, "ends_at": None}, token, port)

    *_, before, _ = call(f"{path}/history")["items"]
    if body["place_id"] == job["place_id"]:
        assert not was_refused and new["ends_at"] == before["ends_at"]
    else:
        assert was_refused == (before["reason"] == "clocked out") and new["ends_at"] is None


def race(pool, managers, stands, workers):
    """Returns the assignments that the replies say were clocked out."""
    rng, ended = random.Random(1), []
    for start in range(0, 100 * ROUNDS, 100):
        jobs = [
            assign(worker, stand, "cashier", start)
            for worker in workers for stand in rng.sample(stands, 2)
        ]
        requests = [
            (call, f"/places/{stand}/clock-out", {"at": minute(start + at)})
            for stand in stands for at in (50, 50, 60)
        ]
        for job in jobs:
            path = f"/assignments/{job['id']}"
            correction = {"starts_at": minute(start + 5), "reason": "came late"}
            requests.append(rng.choice([
                (move, job, {"at": minute(start + 40), "place_id": rng.choice(stands)}),
                (call, f"{path}/corrections", correction),
                (partial(call, unless="not_on_duty"), f"{path}/end", {"at": minute(start + 55)}),
            ]))
        rng.shuffle(requests)
        sent = [
            (target, pool.submit(send, target, body, rng.choice(managers), rng.choice(PORTS)))
            for send, target, body in requests
        ]
        for target, request in sent:
            reply = request.result()
            if reply and target.endswith("/clock-out"):
                ended += reply["ended"]
            elif reply and target.endswith("/end"):
                ended.append(reply)

        # Someone may have been moved to a stand after its last clock-out.
        for stand in stands:
            ended += call(f"/places/{stand}/clock-out", {"at": minute(start + 50)})["ended"]
    return ended


with server(PORTS[0]), server(PORTS[1]), ThreadPoolExecutor(32) as pool:
    stands = add_stands(STANDS)
    managers = [new_token(add_account("manager")) for _ in range(16)]
    workers = [add_account("worker") for _ in range(WORKERS)]
    with timed(f"{ROUNDS} rounds of clock-outs, among moves and corrections"):
        ended = race(pool, managers, stands, workers)

    # The replies list just the clock-outs that the histories have, and none of those lengthened one.
    recorded = Counter()
    for job in map(int, psql("select id from assignment").split()):
        lines = call(f"/assignments/{job}/history")["items"]
        for before, line in zip(lines, lines[1:]):
            if line["reason"] == "clocked out":
                assert line["starts_at"] == before["starts_at"]
                assert before["ends_at"] is None or line["ends_at"] < before["ends_at"]
                recorded[job, line["starts_at"], line["ends_at"]] += 1
        assert lines[-1]["ends_at"] is not None
    assert recorded == Counter((job["id"], job["starts_at"], job["ends_at"]) for job in ended)

    hired = pool.map(lambda _: add_account("worker"), range(CROWD))
    crowd = list(pool.map(lambda worker: assign(worker, stands[0], "cashier", -20), hired))
    with timed(f"clocking out {CROWD} people"):
        ended = call(f"/places/{stands[0]}/clock-out", {"at": minute(-10)})["ended"]
    assert [job["id"] for job in ended] == sorted(job["id"] for job in crowd)

# A deadlock is retried, so no reply would show one. The servers report theirs as they disconnect.
assert psql("select deadlocks from pg_stat_database where datname = current_database()") == "0\n"
