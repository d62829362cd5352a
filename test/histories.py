#!/usr/bin/env python3
"""Draws what a service has been through, and then a large study. Whatever Postgres has come to
believe of its tables, a question about that study is answered promptly. And each delete is prompt,
takes the whole study, and takes nothing else."""
import random

from service import PROMPTLY, TABLES, add_study, call, delete, idle, new_service, sql


def add(token, networks, providers, spread, probes, hosts, reports):
    """Each network has that many `providers`, and shares them with `spread` networks. The probes
    are in `hosts` of the networks, and each has made that many `reports`. The rows are put there
    directly, which is quicker."""
    study = add_study(token)
    key = study.split("/")[-1]
    sql(f"""
        insert into network
        select {key}, n, 'AS', case n % 100 when 0 then 'CL' else 'US' end
        from generate_series(1, {networks}) n;
        insert into relationship
        select {key}, b / {spread} + n, 'provider_of', b
        from generate_series(1, {networks}) b, generate_series(1, {providers}) n
        where b / {spread} + n < b order by md5(b::text);
        with added as (
          insert into probe (study_id, asn, name, token_hash)
          select {key}, n % {hosts} + 1, 'probe', uuid_send(gen_random_uuid())
          from generate_series(1, {probes}) n returning id, asn)
        insert into observation (study_id, probe_id, path)
        select {key}, id, array[asn, 1] from added, generate_series(1, {reports})
        """)
    return study


def add_small(token, rng):
    networks, providers = rng.choice([10, 1_000]), rng.choice([1, 1, 6])
    probes, hosts, reports = rng.choice([1, 20]), rng.choice([1, networks]), rng.choice([1, 200])
    return add(token, networks, providers, rng.choice([3, 10_000]), probes, hosts, reports)


def add_large(token, rng):
    networks, providers = rng.randrange(30_000, 60_000), rng.choice([1, 1, 3])
    return add(token, networks, providers, 3, 10_000, rng.choice([1, networks]), rng.choice([0, 5]))


def count_rows():
    """For each study's path, how many rows it has in each table."""
    rows = sql(" union all ".join(
        f"select {'id' if table == 'study' else 'study_id'}, '{table}', count(*) from {table} group by 1"
        for table in TABLES))
    counts = {}
    for key, table, count in (row.split("|") for row in rows.splitlines()):
        counts.setdefault(f"/studies/{key}", {})[table] = count
    return counts


def expect_deleted(token, study):
    others = count_rows()
    del others[study]
    delete(token, study)
    assert count_rows() == others


def live_through(token, rng):
    studies = [add_small(token, rng) for _ in range(rng.choice([1, 1, 4]))]
    if rng.random() < 0.25:
        studies.append(add_large(token, rng))
    idle()

    # A table that's emptied can keep its pages, and is then thought to stay empty as it fills.
    if rng.random() < 0.4:
        for study in studies:
            expect_deleted(token, study)
        sql(f"vacuum (analyze, truncate {rng.choice(['on', 'off'])}) {', '.join(TABLES)}")

    # A connection keeps the plan for a statement that it has run several times.
    if rng.random() < 0.5:
        study = add(token, networks=60, providers=1, spread=3, probes=2, hosts=2, reports=1)
        for asn in range(3, 61):
            delete(token, f"{study}/networks/{asn}")


for seed in range(10):
    print(f"seed {seed}", flush=True)
    rng = random.Random(seed)
    with new_service() as ann:
        live_through(ann, rng)
        large = add_large(ann, rng)
        call(ann, f"{large}/detours", within=PROMPTLY)
        expect_deleted(ann, large)

# Few seeds draw this. Postgres takes the table of probes for empty, and each connection last saw
# its indexes when they were small.
with new_service() as ann:
    small = dict(networks=10, providers=1, spread=3, probes=2, hosts=2, reports=1)
    study = add(ann, **small)
    idle()
    expect_deleted(ann, study)
    sql(f"vacuum (analyze, truncate off) {', '.join(TABLES)}")
    for _ in range(20):
        delete(ann, add(ann, **small))
    expect_deleted(ann, add(ann, 60_000, providers=1, spread=3, probes=10_000, hosts=1, reports=0))
