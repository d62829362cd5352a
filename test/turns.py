#!/usr/bin/env python3
"""One researcher, or their probes, send more requests at once than the service has connections, and
a lock makes each of them slow. Another researcher is still served, and they all succeed in the end."""
import concurrent.futures
import contextlib
import io
import time

from service import add_researcher, call, holding, network, new_service, wait_for_a_queue
from shapes import add, add_reports, add_small, two_at_home

AT_ONCE = 24
PROBES = 700  # more than the server would run at once by default
QUESTIONS = [
    "routes/1", "routes/1/2", "routes/1/2/choices", "detours", "peering-preview/1/2", "peering-ranking",
    "peering-plan", "observations", "comparison"]
ANNS_ROWS = """
    select id from study where researcher_id = 1 for update;
    select id from probe where study_id in (select id from study where researcher_id = 1) for update"""
failures = []


def expect_fair(name, locks, requests):
    """Each request is the arguments of a `call`."""
    with contextlib.redirect_stdout(io.StringIO()), concurrent.futures.ThreadPoolExecutor(len(requests)) as pool:
        with holding(locks):
            replies = [pool.submit(call, *request) for request in requests]
            wait_for_a_queue()
            time.sleep(0.3)  # for the rest to arrive
            try:
                for _ in range(10):
                    call(probe, f"{small}/observations", {"path": [1, 9, 2]}, 201, within=5)
                    call(bo, f"{small}/networks", within=5)
            except SystemExit:
                failures.append(name)
        for reply in replies:
            reply.result()


with new_service() as ann:
    bo = add_researcher("bo")
    small = add_small(bo)
    probe = add_reports(bo, small, "select array[1, 9, 2]")

    studies = [add_small(ann) for _ in range(AT_ONCE)]
    larger = add(ann, two_at_home(30_000), "values (9, 1), (9, 2)")
    for size, study in [("small", studies[0]), ("larger", larger)]:
        add_reports(ann, study, "select array[1, 9, 2]")
        for question in QUESTIONS:
            expect_fair(f"{question} in a {size} study", "lock relationship", [(ann, f"{study}/{question}")] * AT_ONCE)
    expect_fair("questions in many studies", "lock relationship", [(ann, f"{study}/detours") for study in studies])

    batch = {"networks": [network(3, "CL")]}
    hosts = [call(ann, f"{larger}/probes", {"name": "probe", "asn": 1}, 201)["token"] for _ in range(PROBES)]
    for name, requests in [
        ("batches", [(ann, f"{larger}/networks", batch, 204)] * AT_ONCE),
        ("reports of many probes", [(host, f"{larger}/observations", {"path": [1, 2]}, 201) for host in hosts]),
        ("deletes of many studies", [(ann, study, None, 204, "DELETE") for study in studies]),
    ]:
        expect_fair(name, ANNS_ROWS, requests)

assert not failures, f"another researcher was held up by {failures}"
