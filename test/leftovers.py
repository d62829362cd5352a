#!/usr/bin/env python3
"""Times each kind of request to a small study, while another researcher stores a large one and after
they delete it. The machine may be busy, so the requests take turns with the same ones to a second
service, which has nothing else."""
import contextlib
import io
import os
import statistics
import time

from service import add_researcher, call, delete, idle, network, new_service, sql
from shapes import add_ladder, add_reports, add_small

TIMES, TRIES = 15, 5
CLEAN, USED = int(os.environ["PORT"]), int(os.environ["PORT"]) + 1
QUESTIONS = ["routes/1", "routes/1/2", "detours", "peering-preview/1/2", "routes/1/2/choices"]
QUESTIONS += ["peering-ranking", "peering-plan", "observations", "comparison"]
LISTS = ["networks", "networks?country=CL", "relationships", "relationships?asn=1", "probes"]
failures = []


def turn_to(port):
    os.environ.update(PORT=str(port), URL=f"http://127.0.0.1:{port}")


def seconds(request, port, token, study):
    turn_to(port)
    with contextlib.redirect_stdout(io.StringIO()):
        started = time.time()
        request(token, study)
        return time.time() - started


def is_as_quick(request, study):
    """Whether its median is at most twice the clean service's, plus 3 ms."""
    pairs = [
        (seconds(request, CLEAN, *clean), seconds(request, USED, ann, study)) for _ in range(TIMES)]
    usual, now = map(statistics.median, zip(*pairs))
    return now <= 2 * usual + 0.003


def expect_as_quick(when, study):
    """A burst of other work can spoil one try, but what's slow is slow in all of them."""
    slow = [
        name for name, request in REQUESTS.items()
        if not any(is_as_quick(request, study) for _ in range(TRIES))]
    if slow:
        failures.append(f"{when}, these are slow: {slow}")
    assert call(ann, f"{study}/peering-preview/1/2")["brought_home"] == 2


def getting(path):
    return lambda token, study: call(token, f"{study}/{path}")


def writing(token, study):
    """Adds a row to each table, and deletes it again."""
    call(token, f"{study}/networks", {"networks": [network(3, "CL")]}, 204)
    call(token, f"{study}/relationships", {"relationships": [{"a": 3, "kind": "peer_of", "b": 1}]}, 204)
    probe = call(token, f"{study}/probes", {"name": "probe", "asn": 3}, 201)
    report = call(probe["token"], f"{study}/observations", {"path": [3, 1]}, 201)
    for row in [f"observations/{report['id']}", f"probes/{probe['id']}", "relationships/1/3", "networks/3"]:
        delete(token, f"{study}/{row}")


def spread_out_new_rows():
    """One large study then leaves as many empty pages as several would, in less time."""
    for index in ["relationship_from_a", "relationship_to_b", "network_pkey"]:
        sql(f"alter index {index} set (fillfactor = 20)")
    for table in ["relationship", "network"]:
        sql(f"alter table {table} set (fillfactor = 20)")


def add_used(token):
    study = add_small(token)
    add_reports(token, study, "select array[1, 9, 2]")
    return study


REQUESTS = {path: getting(path) for path in QUESTIONS + LISTS} | {"writes": writing}

with contextlib.ExitStack() as services:
    token = services.enter_context(new_service())
    clean = token, add_used(token)
    turn_to(USED)
    ann, bo = services.enter_context(new_service()), add_researcher("bo")
    small = add_used(ann)
    idle()
    spread_out_new_rows()

    large = add_ladder(bo)
    add_reports(bo, large, "select array(select generate_series(1, 64)) from generate_series(1, 100000)")
    expect_as_quick("beside a new large study", small)
    idle()
    expect_as_quick("beside a large study that Postgres knows of", small)

    # Its rows come last, so the tables keep their empty pages for as long as it's there.
    later = add_used(ann)
    call(bo, large, status=204, method="DELETE")
    expect_as_quick("just after the delete", small)
    idle()
    expect_as_quick("with empty pages in the tables and indexes", later)
    delete(ann, later)
    idle()
    expect_as_quick("with empty pages in the indexes", small)
    expect_as_quick("in a new study", add_used(ann))

assert not failures, "\n".join(failures)
