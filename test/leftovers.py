#!/usr/bin/env python3
"""Times requests to a small study after another researcher has deleted a large one. The machine may
be busy, so they take turns with the same requests to a second service, which has nothing else."""
import contextlib
import io
import os
import statistics
import time

from service import add_researcher, call, idle, new_service
from shapes import add_ladder, add_small

TIMES, TRIES = 15, 5
CLEAN, USED = int(os.environ["PORT"]), int(os.environ["PORT"]) + 1
QUESTIONS = ["routes/1", "routes/1/2", "detours", "peering-preview/1/2"]


def turn_to(port):
    os.environ.update(PORT=str(port), URL=f"http://127.0.0.1:{port}")


def seconds(request, port, token, study):
    turn_to(port)
    with contextlib.redirect_stdout(io.StringIO()):
        started = time.time()
        request(token, study)
        return time.time() - started


def is_as_quick(request, study):
    """Whether its median is at most twice the clean service's, plus 3 ms."""
    pairs = [
        (seconds(request, CLEAN, *clean), seconds(request, USED, ann, study)) for _ in range(TIMES)]
    usual, now = map(statistics.median, zip(*pairs))
    return now <= 2 * usual + 0.003


def expect_as_quick(when, study):
    """A burst of other work can spoil one try, but what's slow is slow in all of them."""
    slow = [
        name for name, request in REQUESTS.items()
        if not any(is_as_quick(request, study) for _ in range(TRIES))]
    assert not slow, f"{when}, these are slow: {slow}"
    assert call(ann, f"{study}/peering-preview/1/2")["brought_home"] == 2


def getting(path):
    return lambda token, study: call(token, f"{study}/{path}")


REQUESTS = {path: getting(path) for path in QUESTIONS}

with contextlib.ExitStack() as services:
    token = services.enter_context(new_service())
    clean = token, add_small(token)
    turn_to(USED)
    ann, bo = services.enter_context(new_service()), add_researcher("bo")
    small = add_small(ann)

    call(bo, add_ladder(bo), status=204, method="DELETE")
    expect_as_quick("just after the delete", small)
    idle()
    expect_as_quick("after an idle minute", small)
    expect_as_quick("in a new study", add_small(ann))
