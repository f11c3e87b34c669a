#!/usr/bin/env python3
"""More matches mustn't take more memory, whichever kind of record it is that each match adds. Only a
statement, whose reply grows with them, is let off."""
import os

from helpers import bulk
from helpers.program import (
    WEIGHTS, add_account, add_place, assign, call, minute, peak_megabytes, psql, server,
)

COOKS, MATCHES, MAX_GROWTH_MB = 300, 4000, 20

# Each kind has its own stand, kitchen and time. The cooks have one assignment for all of it, and
# each match has one tip, and one record that changes who shares it or by what weight.
KINDS = {
    "shifts": """
        insert into assignment (worker_id, place_id, role, starts_at, ends_at)
          select 2, {stand}, 'cashier', kickoff, kickoff + interval '30 minutes'
          from match""",
    "supervising": """
        insert into assignment (worker_id, place_id, role, starts_at, ends_at)
          select 2 + n % {cooks}, 1, 'supervisor', kickoff, kickoff + interval '30 minutes'
          from match""",
    "supplies": """
        update supply set ends_at = starts_at where stand_id = {stand};
        insert into supply (stand_id, kitchen_id, starts_at, ends_at)
          select {stand}, {stand} + 1, kickoff, kickoff + interval '30 minutes'
          from match""",
    "agreements": """
        insert into agreement (starts_at, cashier, runner, cook, prep, recorded_by)
          select kickoff, 1, 1, 1 + n % 2, 1, 1 from match""",
}


def load(kind, start, end):
    """Returns the id of a cook's assignment."""
    stand = add_place(f"{kind} stand", "stand")
    kitchen = add_place(f"{kind} kitchen", "kitchen")
    register = add_account("register", stand_id=stand)
    times = {"starts_at": minute(start), "ends_at": minute(end)}
    call("/supplies", {"stand_id": stand, "kitchen_id": kitchen, **times})
    for cook in range(2, 2 + COOKS):
        job = assign(cook, kitchen, "cook", start, end)

    bulk.load(bulk.schedule(minute(start), range(MATCHES), apart="1 hour") + f"""
    {KINDS[kind].format(stand=stand, cooks=COOKS)};
    insert into tip (register_id, order_id, stand_id, ordered_at, cents)
      select {register}, n, {stand}, kickoff, 1000 from match;
    """)
    return job["id"]


def peak_for(job, start, end):
    """Returns the most memory that a new server takes to report on that time."""
    correction = {"starts_at": minute(start), "ends_at": minute(end), "reason": "left then"}
    with server() as process:
        call(f"/assignments/{job}/corrections", correction)
        call(f"/assignments/{job}/preview?starts_at={minute(start + 1)}")
        for report in "/payouts", "/pool":
            assert call(f"{report}?from={minute(start)}&to={minute(end)}")["pooled_cents"] == 0
        shown = call(f"/pay-runs/preview?through={minute(end)}")
        call("/pay-runs", {"through": minute(end), "fingerprint": shown["fingerprint"]})
        return peak_megabytes(process)


# Each of a server's cores keeps the memory that it has used, so these servers get just one.
os.sched_setaffinity(0, {max(os.sched_getaffinity(0))})

with server():
    call("/agreements", {"starts_at": minute(0), "weights": WEIGHTS})
    add_place("Office", "kitchen")
    psql(f"insert into account (name, access) select n, 'worker' from generate_series(1, {COOKS}) n")

peaks, length = [], MATCHES * 60
for i, kind in enumerate(KINDS):
    start = i * length
    with server():
        job = load(kind, start, start + length)
    peaks += [peak_for(job, start, start + share) for share in (length // 4, length)]
    print(f"{kind}: {peaks[-2]} MB, and then {peaks[-1]} MB")
assert max(peaks) < peaks[0] + MAX_GROWTH_MB
