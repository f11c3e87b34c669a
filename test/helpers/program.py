"""Starts, calls and measures the built program. The tests are the scripts in the folder above."""
import contextlib
import http.client
import json
import os
import subprocess
import time
from collections import Counter
from datetime import datetime, timedelta, timezone
from pathlib import Path
from types import SimpleNamespace

ADMIN = "the-admin-token-for-scripts"
PORT = int(os.environ["PORT"])
PORTS = [PORT, PORT + 1]  # For a test that runs two copies of the server.
KICKOFF = datetime(2024, 8, 17, 15, tzinfo=timezone.utc)
WEIGHTS = {"cashier": 4, "runner": 2, "cook": 3, "prep": 1}


def minute(n):
    return (KICKOFF + timedelta(minutes=n)).strftime("%Y-%m-%dT%H:%M:%S.%fZ")


def call(path, body=None, token=ADMIN, port=PORT, unless=None):
    """Sends a GET, or a POST if there's a body, and expects it to succeed. Returns None if it gets
    a 409 with the code `unless`."""
    with contextlib.closing(http.client.HTTPConnection("127.0.0.1", port, timeout=150)) as link:
        headers = {"authorization": f"Bearer {token}", "content-type": "application/json"}
        if body is None:
            link.request("GET", path, headers=headers)
        else:
            link.request("POST", path, json.dumps(body), headers)
        reply = link.getresponse()
        text = reply.read()
    if unless and reply.status == 409 and json.loads(text)["code"] == unless:
        return None
    assert reply.status in (200, 201), (path, reply.status, text)
    return json.loads(text)


def add_account(access, **fields):
    return call("/accounts", {"name": "someone", "access": access, **fields})["id"]


def new_token(account):
    return call(f"/accounts/{account}/token", {})["token"]


def add_place(name, kind):
    return call("/places", {"name": name, "kind": kind})["id"]


def add_stands(count):
    return [add_place(f"Stand {n}", "stand") for n in range(count)]


def assign(worker, place, role, start, end=None):
    """Returns the assignment. Its times are given in minutes."""
    job = {"worker_id": worker, "place_id": place, "role": role, "starts_at": minute(start)}
    return call("/assignments", job if end is None else {**job, "ends_at": minute(end)})


def psql(statements):
    command = ["psql", "-qXAt", os.environ["DATABASE_URL"], "-c", statements]
    return subprocess.run(command, check=True, stdout=subprocess.PIPE, text=True).stdout


def check_settled(runs):
    """Expects everyone's pay, less what they're left overpaid, to be all of their shares."""
    paid = Counter({line["worker_id"]: -line["overpaid_after_cents"] for line in runs[-1]["lines"]})
    for run in runs:
        paid.update({line["worker_id"]: line["pay_cents"] for line in run["lines"]})
    earned = {row["worker_id"]: row["earned_cents"] for row in call("/payouts")["workers"]}
    assert all(paid[worker] == earned.get(worker, 0) for worker in {*paid, *earned})


@contextlib.contextmanager
def server(port=PORT):
    settings = {**os.environ, "PORT": str(port), "ADMIN_TOKEN": ADMIN}
    with open(f"{port}.log", "w") as log:
        process = subprocess.Popen([os.environ["PROGRAM"]], env=settings, stdout=log, stderr=log)
    try:
        for _ in range(300):
            with contextlib.suppress(ConnectionRefusedError):
                call("/places", port=port)
                break
            time.sleep(0.1)
        yield process
    except BaseException:
        subprocess.run(["tail", f"{port}.log"])
        raise
    finally:
        process.terminate()
        process.wait()


def cpu_seconds(process):
    fields = Path(f"/proc/{process.pid}/stat").read_text().rpartition(")")[2].split()
    return (int(fields[11]) + int(fields[12])) / os.sysconf("SC_CLK_TCK")


def peak_megabytes(process):
    status = Path(f"/proc/{process.pid}/status").read_text()
    return int(status.partition("VmHWM:")[2].split()[0]) // 1024


@contextlib.contextmanager
def timed(what):
    began, took = time.monotonic(), SimpleNamespace()
    yield took
    took.seconds = time.monotonic() - began
    print(f"{what}: {took.seconds:.2f} s")
