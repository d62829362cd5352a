#!/usr/bin/env python3
"""Counts the rows that Postgres reads for the program's requests. A count shows on a small study
what a clock would only show on a large one, and is the same on any machine."""
import time

from service import PROMPTLY, add_study, call, idle, network, new_service, sql

SIZE = 10_000
TIMES = 20


# The relationship that each network n but the first has.
SHAPES = {
    "a tree": "n / 2, 'provider_of', n",
    "one sells to all": "1, 'provider_of', n",
    "all sell to one": "n, 'provider_of', 1",
    "all peer with one": "n, 'peer_of', 1",
}


def add(token, size, shape):
    """Returns a study that has `size` networks, and nearly as many rows in each other table."""
    study = add_study(token)
    key = study.split("/")[-1]
    sql(f"""
        insert into network select {key}, n, 'AS', 'US' from generate_series(1, {size}) n;
        insert into relationship select {key}, {SHAPES[shape]} from generate_series(2, {size}) n;
        with added as (
          insert into probe (study_id, asn, name, token_hash)
          select {key}, n, 'probe', uuid_send(gen_random_uuid())
          from generate_series(1, {size - 2 * TIMES}) n returning id, asn)
        insert into observation (study_id, probe_id, path) select {key}, id, array[asn, 9] from added
        """)
    return study


# What Postgres believes of its tables by the time that the large study is used.

def nothing(token, shape):
    return add(token, SIZE, shape)


def the_truth(token, shape):
    study = add(token, SIZE, shape)
    idle()
    return study


def that_studies_are_small(token, shape):
    """A connection keeps the plan for a statement that it has run several times."""
    small = [add(token, 3, shape) for _ in range(10)]
    idle()
    for study in small:
        peering = {"a": 2, "kind": "peer_of", "b": 3}
        call(token, f"{study}/relationships", {"relationships": [peering]}, 204)
        call(token, f"{study}/routes/2/3")
    return add(token, SIZE, shape)


def read_so_far(closing):
    """A connection may keep its counts to itself until it closes, so this waits for those that are
    `closing`."""
    deadline = time.time() + PROMPTLY
    while sql(f"""
        select count(*) from pg_stat_activity where datname = current_database()
          and backend_type = 'client backend' and pid <> pg_backend_pid() and {closing}""") != "0":
        assert time.time() < deadline, "a connection stayed open"
    return int(sql("""
        select sum(pg_stat_get_tuples_returned(oid)) from pg_class
        where relnamespace = current_schema()::regnamespace"""))


def remove(token, path):
    call(token, path, status=204, method="DELETE")


# Each of these adds a row and deletes it again, by each of the routes that write to a study.

def networks(token, study):
    for asn in range(SIZE + 1, SIZE + TIMES + 1):
        call(token, f"{study}/networks", {"networks": [network(asn, "CL")]}, 204)
        remove(token, f"{study}/networks/{asn}")


def relationships(token, study):
    for b in range(SIZE - TIMES, SIZE):
        peering = {"a": SIZE, "kind": "peer_of", "b": b}
        call(token, f"{study}/relationships", {"relationships": [peering]}, 204)
        remove(token, f"{study}/relationships/{SIZE}/{b}")


def probes(token, study):
    for _ in range(TIMES):
        probe = call(token, f"{study}/probes", {"name": "probe", "asn": 1}, 201)["id"]
        call(token, f"{study}/probes/{probe}/token", {}, 201)
        remove(token, f"{study}/probes/{probe}")


def reports(token, study):
    probe = call(token, f"{study}/probes", {"name": "probe", "asn": 1}, 201)["token"]
    for _ in range(TIMES):
        report = call(probe, f"{study}/observations", {"path": [1, 2]}, 201)["id"]
        remove(token, f"{study}/observations/{report}")


def routes(token, study):
    """These two have few networks above them, whatever the shape."""
    for _ in range(TIMES):
        call(token, f"{study}/routes/{SIZE - 1}/{SIZE}")
        call(token, f"{study}/routes/{SIZE - 1}/{SIZE}/choices")


def rows_read(belief, shape):
    with new_service() as ann:
        idle()
        study = belief(ann, shape)
        before = read_so_far(closing="application_name = 'psql'")
        for requests in [routes, networks, relationships, probes, reports]:
            requests(ann, study)
    return read_so_far(closing="true") - before


# Reading one of the study's tables for each request of any one kind would come to TIMES * SIZE.
counts = {
    f"{shape}, and Postgres believes {belief.__name__}": rows_read(belief, shape)
    for shape in SHAPES for belief in [nothing, the_truth, that_studies_are_small]}
for case, rows in counts.items():
    print(f"{rows:9} rows  {case}")
assert all(TIMES <= rows <= SIZE for rows in counts.values())
