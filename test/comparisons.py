#!/usr/bin/env python3
"""Compares a quota's worth of reports that have just one destination."""
from model import VERDICTS
from service import PROMPTLY, call, new_service, sql
from shapes import add_fan, add_ladder, add_reports


def expect_tally(study, paths, **counts):
    """The study's only reports are those that `paths` selects."""
    sql("truncate observation; delete from row_count where counted = 'observation'")
    add_reports(ann, study, paths)
    tally = call(ann, f"{study}/comparison", within=PROMPTLY)
    assert tally == dict.fromkeys(VERDICTS, 0) | counts, tally


def loop(x):
    return f"array[{', '.join([f'1, {x}, 2, 99999'] * 16)}]"


with new_service() as ann:
    ladder = add_ladder(ann)
    expect_tally(ladder, "select array[1, 80000] from generate_series(1, 100000)", unknown_link=100_000)
    expect_tally(ladder, "select array[1, x, 80000] from generate_series(100001, 200000) x", unknown_link=100_000)

    fan = add_fan(ann)
    expect_tally(fan, f"select {loop(100_000)} from generate_series(1, 100000)", breaks_rules=100_000)
    expect_tally(fan, f"select {loop('x')} from generate_series(3, 100000) x", breaks_rules=99_998)
