#!/usr/bin/env python3
"""Counts the work that Postgres does to delete a study, in histories that each need one of the
precautions in src/database.stet. A count shows on a small study what a clock would only show on a
large one, and is the same on any machine. Postgres keeps counts and plans for each connection, so
these cases send it the delete themselves."""
import os
import re
import subprocess

from service import idle, new_service, sql

SIZE = 2_000


def session(script):
    """Runs the script on one connection, and returns its rows and its log."""
    command = ["psql", "-qAt", "-v", "ON_ERROR_STOP=1", os.environ["DATABASE_URL"]]
    ran = subprocess.run(command, input=script, capture_output=True, text=True)
    assert ran.returncode == 0, ran.stderr
    return ran.stdout, ran.stderr


def add(name, networks, probes, hosts=1, copies=1):
    """Returns SQL for a study in which AS1 sells to the rest, and each probe has reported once."""
    studies = f"(select id from study where name = '{name}') study"
    return f"""
        insert into study (researcher_id, name, country)
        select 1, '{name}', 'CL' from generate_series(1, {copies});
        insert into network select id, n, 'AS', 'CL' from {studies}, generate_series(1, {networks}) n;
        insert into relationship
        select id, 1, 'provider_of', n from {studies}, generate_series(2, {networks}) n;
        with added as (
          insert into probe (study_id, asn, name, token_hash)
          select id, n % {hosts} + 1, 'probe', uuid_send(gen_random_uuid())
          from {studies}, generate_series(1, {probes}) n returning *)
        insert into observation (study_id, probe_id, path)
        select study_id, id, array[asn, 9] from added;
        """


def expect_few_reads(history=""):
    """Deletes the study named "large". With a wrong plan, it would scan a table or read SIZE
    entries of an index for each network."""
    counts = """
        select sum(pg_stat_get_xact_numscans(oid)) filter (where relkind = 'r'),
          sum(pg_stat_get_xact_tuples_returned(oid)) filter (where relkind = 'i')
        from pg_class where relnamespace = current_schema()::regnamespace;"""
    rows, _ = session(f"{history} begin; {counts} delete from study where name = 'large'; {counts}")
    before, after = ([int(count) for count in row.split("|")] for row in rows.split())
    scans, entries = after[0] - before[0], after[1] - before[1]
    print(f"{scans} scans of a table, and {entries} entries of indexes", flush=True)
    assert scans <= 1 and SIZE <= entries <= 20 * SIZE


def plans_made(name):
    """Deletes a study, and says for each plan that was made whether it was to be compiled. JIT is
    set to be used however cheap a plan is, as it is for one that can't avoid a scan."""
    _, log = session(f"""
        set jit = on; set jit_above_cost = 0; set client_min_messages = log;
        set debug_print_plan = on; delete from study where name = '{name}'""")
    return [flags != "0" for flags in re.findall(r":jitFlags\s+(\d+)", log)]


def lose_ties():
    """A tie between two indexes goes to the newer, so this makes that the wrong one, as upkeep may."""
    sql("reindex index concurrently probe_study_id_id_key")


def each_lookup_is_planned_once():
    sql(add("tiny", networks=1, probes=1) + add("large", SIZE, SIZE))
    assert len(plans_made("large")) == len(plans_made("tiny")) > 1


def only_the_delete_itself_is_compiled():
    sql(add("large", SIZE, SIZE))
    the_delete, *lookups = plans_made("large")
    assert the_delete and lookups and not any(lookups)


def a_plan_from_when_the_tables_were_small_is_dropped():
    """A connection keeps the plan for a lookup that it has made several times."""
    sql(add("small", networks=20, probes=1))
    idle()
    expect_few_reads("delete from network where asn > 1;" + add("large", SIZE, SIZE, hosts=SIZE))


def no_table_is_scanned_though_one_network_sells_to_all():
    sql(add("large", SIZE, SIZE, hosts=SIZE))
    idle()
    expect_few_reads()


def probes_are_found_by_network_though_they_share_one():
    sql(add("large", SIZE, SIZE))
    lose_ties()
    expect_few_reads()


def probes_are_found_by_network_though_most_studies_have_one():
    sql(add("small", networks=1, probes=1, copies=5 * SIZE) + add("large", SIZE, SIZE, hosts=SIZE))
    lose_ties()
    expect_few_reads()


def probes_are_found_by_network_though_their_table_was_empty():
    """A table that's emptied can keep its pages, and is then thought to stay empty as it fills."""
    lose_ties()
    sql(add("gone", SIZE, SIZE) + "delete from study")
    sql("vacuum (analyze, truncate off) probe")
    sql(add("large", SIZE, SIZE))
    expect_few_reads()


def probes_are_found_by_network_though_they_fill_just_a_few_pages():
    """Postgres prices a bitmap scan of all of so small a table below one lookup."""
    sql(add("large", SIZE, probes=200, hosts=200))
    expect_few_reads()


def the_settings_end_with_the_delete():
    settings = "show plan_cache_mode; show enable_seqscan; show enable_bitmapscan; show jit;"
    rows, _ = session(f"set jit = on; {settings} delete from study; {settings}")
    assert rows.split() == ["auto", "on", "on", "on"] * 2


for case in [
    each_lookup_is_planned_once,
    only_the_delete_itself_is_compiled,
    a_plan_from_when_the_tables_were_small_is_dropped,
    no_table_is_scanned_though_one_network_sells_to_all,
    probes_are_found_by_network_though_they_share_one,
    probes_are_found_by_network_though_most_studies_have_one,
    probes_are_found_by_network_though_their_table_was_empty,
    probes_are_found_by_network_though_they_fill_just_a_few_pages,
    the_settings_end_with_the_delete,
]:
    print(case.__name__, flush=True)
    with new_service():
        idle()
        case()
