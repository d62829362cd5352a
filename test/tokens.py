#!/usr/bin/env python3
"""Replaces a researcher's token while their delete is waiting its turn at the study."""
import concurrent.futures

from service import ADMIN, add_study, call, delete, holding, new_service, wait_for_a_queue

with new_service() as old, concurrent.futures.ThreadPoolExecutor() as pool:
    study = add_study(old)
    with holding("select id from study for update"):
        refused = pool.submit(delete, old, study, status=401)
        wait_for_a_queue()
        new = call(ADMIN, "/researchers/1/token", {}, 201)["token"]
    refused.result()
    call(new, study)
