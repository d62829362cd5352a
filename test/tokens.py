#!/usr/bin/env python3
"""Replaces a researcher's token while their delete or their question is waiting its turn, and deletes
a study while a question about it is."""
import concurrent.futures
import contextlib
import time

from service import ADMIN, add_study, call, delete, holding, new_service, wait_for_a_queue


@contextlib.contextmanager
def turns_taken(token):
    """Keeps as many of the researcher's questions at work as may be."""
    with holding("lock relationship"):
        at_work = [pool.submit(call, token, f"{study}/detours") for _ in range(4)]
        wait_for_a_queue(4)
        yield
    for question in at_work:
        question.result()


def ask(token, about, status):
    question = pool.submit(call, token, f"{about}/detours", status=status)
    time.sleep(1)  # for it to be admitted
    return question


with new_service() as old, concurrent.futures.ThreadPoolExecutor(5) as pool:
    study = add_study(old)
    with holding("select id from study for update"):
        refused = pool.submit(delete, old, study, status=401)
        wait_for_a_queue()
        new = call(ADMIN, "/researchers/1/token", {}, 201)["token"]
    refused.result()
    call(new, study)

    with turns_taken(new):
        refused = ask(new, study, status=401)
        newer = call(ADMIN, "/researchers/1/token", {}, 201)["token"]
    refused.result()

    other = add_study(newer)
    with turns_taken(newer):
        missing = ask(newer, other, status=404)
        delete(newer, other)
    missing.result()
