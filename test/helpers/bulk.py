"""Loads far more rows than the API could in a test's time, by writing SQL."""
from helpers.program import psql

# The database refuses an assignment or a supply unless its history ends with its current times.
FILL_IN_HISTORIES = """
insert into assignment_version (assignment_id, starts_at, ends_at, reason, recorded_by)
  select id, starts_at, ends_at, 'assigned', 1 from (
    select id, starts_at, ends_at from assignment
    except select assignment_id, starts_at, ends_at from assignment_version) missing
  order by id;
insert into supply_version (supply_id, starts_at, ends_at, recorded_by, token_issuers)
  select id, starts_at, ends_at, 1, array[]::bigint[] from (
    select id, starts_at, ends_at from supply
    except select supply_id, starts_at, ends_at from supply_version) missing
  order by id;
"""


def load(statements):
    """Runs them in one transaction, as if the admin had recorded their assignments and supplies."""
    psql(statements + FILL_IN_HISTORIES + "analyze place, account, supply, assignment, tip;")


def schedule(first, numbers, apart="168 hours"):
    """Returns SQL for a view, `match`, with the `n` and `kickoff` of each match in a range of
    numbers. Match 0 is at `first`."""
    return f"""
    create temporary view match as
      select n, timestamptz '{first}' + n * interval '{apart}' as kickoff
      from generate_series({numbers.start}, {numbers.stop - 1}) n;
    """


def load_stadium(first, matches, sales, apart):
    """There are 100 stands, 20 kitchens and 1,500 workers, who each move once a match. At each
    weekly match, each stand takes `sales` tips, with the interval `apart` between them."""
    load(schedule(first, range(matches)) + f"""
    insert into place (name, kind)
      select n, case when n <= 100 then 'stand' else 'kitchen' end from generate_series(1, 120) n;
    insert into account (name, access) select n, 'worker' from generate_series(2, 1501) n;
    insert into account (name, access, stand_id)
      select n, 'register', n from generate_series(1, 100) n;

    insert into assignment (worker_id, place_id, role, starts_at, ends_at)
      select worker, 1 + (worker + 7 * n + half) % 120,
        (array['cashier', 'cashier', 'runner', 'cook', 'cook', 'prep', 'supervisor'])[1 + worker % 7],
        kickoff + worker * interval '1 second' + half * interval '50 minutes',
        kickoff + worker * interval '1 second' + (half + 1) * interval '50 minutes'
      from match, generate_series(2, 1501) worker, generate_series(0, 1) half
      order by n, worker, half;

    -- Checking a million tips' keys would take longer than the reports, which don't use them.
    alter table tip drop constraint tipped_once,
      drop constraint tip_register_id_fkey, drop constraint tip_stand_id_fkey;
    insert into tip (register_id, order_id, stand_id, ordered_at, cents)
      select 1501 + stand, n * {sales} + sale, stand, kickoff + sale * interval '{apart}', 100
      from match, generate_series(0, {sales - 1}) sale, generate_series(1, 100) stand;
    """)
    replace_supplies(first, matches, rotate=False)


def replace_supplies(first, matches, rotate):
    """Cancels any supplies, and gives each stand a kitchen for each half. If they rotate, it has
    others at the next match."""
    load(schedule(first, range(matches)) + f"""
    update supply set ends_at = starts_at;
    insert into supply (stand_id, kitchen_id, starts_at, ends_at)
      select stand, 101 + (stand + half + {"n" if rotate else 0}) % 20,
        kickoff + half * interval '1 hour', kickoff + (half + 1) * interval '1 hour'
      from match, generate_series(1, 100) stand, generate_series(0, 1) half;
    """)


def load_kitchen(first_day, matches):
    """One kitchen supplies one stand. Its 150 cooks badge in and out in turn, twice in each
    weekly match, and share one tip of 15,000 cents."""
    load(schedule(f"{first_day}T00:00:00Z", range(matches)) + f"""
    insert into place (name, kind) values ('North', 'stand'), ('Grill', 'kitchen');
    insert into account (name, access) select n, 'worker' from generate_series(1, 150) n;
    insert into account (name, access, stand_id) values ('North 1', 'register', 1);

    insert into supply (stand_id, kitchen_id, starts_at) values (1, 2, '{first_day}T00:00:00Z');

    insert into assignment (worker_id, place_id, role, starts_at, ends_at)
      select 1 + cook, 2, 'cook',
        kickoff + starts * interval '1 hour' + cook * interval '5 seconds',
        kickoff + ends * interval '1 hour' + cook * interval '5 seconds'
      from match, generate_series(1, 150) cook, (values (12, 14), (15, 18)) shift (starts, ends);

    insert into tip (register_id, order_id, stand_id, ordered_at, cents)
      select 152, n, 1, kickoff + interval '16 hours', 15000 from match;
    """)
