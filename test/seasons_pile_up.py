#!/usr/bin/env python3
"""A central kitchen supplies every stand, match after match. A report's work has to follow the
matches that it's about, however many others there are. This counts the rows that the database reads,
which unlike a time doesn't depend on the machine."""
import time

from helpers import bulk
from helpers.program import WEIGHTS, call, minute, psql, server

COOK, CASHIER = 2, 22
ONE_MATCH = f"?from={minute(0)}&to={minute(120)}"

# How many times as many rows each report may read once there are four times as many matches.
MAX_GROWTH = {
    f"/accounts/{COOK}/statement": 8,
    f"/accounts/{CASHIER}/statement": 8,
    "/payouts": 8,
    f"/accounts/{COOK}/statement{ONE_MATCH}": 2,
    f"/payouts{ONE_MATCH}": 2,
    f"/pool{ONE_MATCH}": 2,
    f"/assignments/1/preview?starts_at={minute(30)}": 2,
}

STADIUM = """
insert into place (name, kind)
  select n, case when n <= 10 then 'stand' else 'kitchen' end from generate_series(1, 11) n;
insert into account (name, access) select n, 'worker' from generate_series(2, 61) n;
insert into account (name, access, stand_id) select n, 'register', n from generate_series(1, 10) n;
"""


def add_matches(first, end):
    bulk.load(bulk.schedule(minute(0), range(first, end), apart="72 hours") + """
    insert into supply (stand_id, kitchen_id, starts_at, ends_at)
      select stand, 11, kickoff, kickoff + interval '2 hours'
      from match, generate_series(1, 10) stand order by n;
    insert into assignment (worker_id, place_id, role, starts_at, ends_at)
      select worker, case when worker < 22 then 11 else 1 + worker % 10 end,
        case when worker % 7 = 0 then 'supervisor' when worker < 22 then 'cook' else 'cashier' end,
        kickoff, kickoff + interval '2 hours'
      from match, generate_series(2, 61) worker order by n, worker;
    insert into tip (register_id, order_id, stand_id, ordered_at, cents)
      select 61 + stand, n * 5 + sale, stand, kickoff + sale * interval '20 minutes', 100
      from match, generate_series(0, 4) sale, generate_series(1, 10) stand order by n;
    """)


def rows_read_so_far():
    # A connection reports its counts as it closes, and they can take a moment to show.
    others = """
    select count(*) from pg_stat_activity
    where datname = current_database() and backend_type = 'client backend'
      and pid <> pg_backend_pid()
    """
    for _ in range(300):
        if int(psql(others)) == 0:
            break
        time.sleep(0.1)
    time.sleep(0.6)
    return int(psql("""
    select (select sum(seq_tup_read) from pg_stat_user_tables)
      + (select sum(idx_tup_read) from pg_stat_user_indexes)
    """))


def rows_read_for(path):
    before = rows_read_so_far()
    with server():
        call(path)
    return rows_read_so_far() - before


with server():
    call("/agreements", {"starts_at": minute(0), "weights": WEIGHTS})
psql(STADIUM)

add_matches(0, 40)
at_first = {path: rows_read_for(path) for path in MAX_GROWTH}
add_matches(40, 160)
later = {path: rows_read_for(path) for path in MAX_GROWTH}

for path in MAX_GROWTH:
    print(f"{path}: {at_first[path]} rows, and then {later[path]}")
assert all(0 < later[path] < most * at_first[path] for path, most in MAX_GROWTH.items())
