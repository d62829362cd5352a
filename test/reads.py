#!/usr/bin/env python3
"""Counts the rows that Postgres reads for the program's requests. A count shows on a small study
what a clock would only show on a large one, and is the same on any machine."""
import time

from service import PROMPTLY, add_study, call, idle, network, new_service, sql

SIZE = 10_000
TIMES = 20


def add_large(token):
    """Returns a study that has about SIZE rows in each table."""
    study = add_study(token)
    key = study.split("/")[-1]
    sql(f"""
        insert into network select {key}, n, 'AS', 'US' from generate_series(1, {SIZE}) n;
        insert into relationship
        select {key}, n / 2, 'provider_of', n from generate_series(2, {SIZE}) n;
        with added as (
          insert into probe (study_id, asn, name, token_hash)
          select {key}, n, 'probe', uuid_send(gen_random_uuid())
          from generate_series(1, {SIZE - 2 * TIMES}) n returning id, asn)
        insert into observation (study_id, probe_id, path) select {key}, id, array[asn, 9] from added
        """)
    return study


def read_so_far(closing):
    """A connection may keep its counts to itself until it closes, so this waits for those that are
    `closing`."""
    deadline = time.time() + PROMPTLY
    while sql(f"""
        select count(*) from pg_stat_activity where datname = current_database()
          and backend_type = 'client backend' and pid <> pg_backend_pid() and {closing}""") != "0":
        assert time.time() < deadline, "a connection stayed open"
    return int(sql("""
        select sum(pg_stat_get_tuples_returned(oid)) from pg_class
        where relnamespace = current_schema()::regnamespace"""))


def expect_few_reads(prepare, requests):
    """Reading one of the study's tables each time would come to TIMES * SIZE."""
    with new_service() as ann:
        idle()
        study = prepare(ann)
        before = read_so_far(closing="application_name = 'psql'")
        requests(ann, study)
    rows = read_so_far(closing="true") - before
    print(f"{rows:9} rows  {prepare.__name__}, {requests.__name__}", flush=True)
    assert TIMES <= rows <= SIZE


def remove(token, path):
    call(token, path, status=204, method="DELETE")


# Each of these adds a row and deletes it again, by each of the routes that write to a study.

def networks(token, study):
    for asn in range(SIZE + 1, SIZE + TIMES + 1):
        call(token, f"{study}/networks", {"networks": [network(asn, "CL")]}, 204)
        remove(token, f"{study}/networks/{asn}")


def relationships(token, study):
    for b in range(SIZE - TIMES, SIZE):
        peering = {"a": SIZE, "kind": "peer_of", "b": b}
        call(token, f"{study}/relationships", {"relationships": [peering]}, 204)
        remove(token, f"{study}/relationships/{SIZE}/{b}")


def probes(token, study):
    for _ in range(TIMES):
        probe = call(token, f"{study}/probes", {"name": "probe", "asn": 1}, 201)["id"]
        call(token, f"{study}/probes/{probe}/token", {}, 201)
        remove(token, f"{study}/probes/{probe}")


def reports(token, study):
    probe = call(token, f"{study}/probes", {"name": "probe", "asn": 1}, 201)["token"]
    for _ in range(TIMES):
        report = call(probe, f"{study}/observations", {"path": [1, 2]}, 201)["id"]
        remove(token, f"{study}/observations/{report}")


for writes in [networks, relationships, probes, reports]:
    expect_few_reads(add_large, writes)
