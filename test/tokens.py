#!/usr/bin/env python3
"""Replaces a researcher's token while their delete is waiting its turn at the study."""
import concurrent.futures
import contextlib
import os
import subprocess
import time

from service import ADMIN, PROMPTLY, add_study, call, delete, new_service, sql


@contextlib.contextmanager
def studies_held():
    """Keeps the studies' writes waiting, as a queue of large batches does."""
    command = ["psql", "-qAt", os.environ["DATABASE_URL"]]
    with subprocess.Popen(command, stdin=subprocess.PIPE, stdout=subprocess.PIPE, text=True) as psql:
        print("begin; select id from study for update;", file=psql.stdin, flush=True)
        assert psql.stdout.readline()
        yield


def wait_for_a_queue():
    deadline = time.time() + PROMPTLY
    while sql("""
        select count(*) from pg_stat_activity
        where datname = current_database() and wait_event_type = 'Lock'""") == "0":
        assert time.time() < deadline, "the request never waited for the study"


with new_service() as old, concurrent.futures.ThreadPoolExecutor() as pool:
    study = add_study(old)
    with studies_held():
        refused = pool.submit(delete, old, study, status=401)
        wait_for_a_queue()
        new = call(ADMIN, "/researchers/1/token", {}, 201)["token"]
    refused.result()
    call(new, study)
