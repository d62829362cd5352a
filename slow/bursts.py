#!/usr/bin/env python3
"""Sends many large questions at once. Each is answered, and another researcher is served all the
while."""
import concurrent.futures
import contextlib
import io
import pathlib
import sys
import time

sys.path.append(str(pathlib.Path(__file__).parent.parent / "test"))
from service import add_researcher, call, new_service
from shapes import add, add_ladder, add_reports, add_small, add_tower


def burst(name, requests):
    """Sends each (token, path) at once, and returns the answers."""
    started, longest = time.time(), 0
    with contextlib.redirect_stdout(io.StringIO()), concurrent.futures.ThreadPoolExecutor(len(requests)) as pool:
        answers = [pool.submit(call, token, path) for token, path in requests]
        while not all(answer.done() for answer in answers):
            sent = time.time()
            call(probe, f"{small}/observations", {"path": [1, 9, 2]}, 201, within=5)
            assert call(bo, f"{small}/peering-preview/1/2", within=5)["brought_home"] == 2
            longest = max(longest, time.time() - sent)
            time.sleep(0.02)  # or the reports could fill their quota
    print(f"{time.time() - started:6.2f} s  {name}, while the other waited up to {longest:.2f} s", flush=True)
    return [answer.result() for answer in answers]


with new_service() as ann:
    bo = add_researcher("bo")
    small, tower = add_small(bo), add_tower(ann)
    probe = add_reports(bo, small, "select array[1, 9, 2]")

    routes = burst("24 routes", [(ann, f"{tower}/routes/200001/200002")] * 24)
    assert all(route["path"] == [200_001, 99_000, 200_002] for route in routes)

    # Between them, these four have more long questions at work than there are cores.
    others = [add_researcher(name) for name in ["cy", "di", "ed"]]
    ladders = [(token, add_ladder(token)) for token in others]
    requests = [(token, f"{study}/routes/80000") for token, study in ladders] + [(ann, f"{tower}/routes/200001")]
    assert all(len(page["items"]) == 100 for page in burst("16 pages of routes", requests * 4))

    # These have the most to read: 100,000 reports of 64 networks each.
    for token, study in ladders:
        add_reports(token, study, "select 1 || array(select generate_series(79938, 80000)) from generate_series(1, 100000)")
    tallies = burst("12 comparisons", [(token, f"{study}/comparison") for token, study in ladders] * 4)
    assert all(tally["unknown_link"] == 100_000 for tally in tallies)

    # A study with few rows can take long too.
    flat = [(token, add(token, "select generate_series(1, 10000), 'CL'", "values (1, 2)")) for token in others]
    requests = [(token, f"{study}/peering-preview/3/4") for token, study in flat]
    assert all(preview["newly_connected"] == 2 for preview in burst("24 previews", requests * 8))
