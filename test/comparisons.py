#!/usr/bin/env python3
"""Compares a quota's worth of reports that have just one destination. Whatever its verdict, a report
should cost only as much as its own hops, however long its prediction or busy its networks."""
from model import VERDICTS
from service import PROMPTLY, call, new_service, sql
from shapes import add, add_fan, add_ladder, add_reports, two_at_home


def expect_tally(study, paths, **counts):
    """The study's only reports are those that `paths` selects."""
    sql("truncate observation; delete from row_count where counted = 'observation'")
    add_reports(ann, study, paths)
    tally = call(ann, f"{study}/comparison", within=PROMPTLY)
    assert tally == dict.fromkeys(VERDICTS, 0) | counts, tally


def loop(x):
    return f"array[{', '.join([f'1, {x}, 2, 99999'] * 16)}]"


def add_hubs(token):
    """AS1 has a chain of customers down to AS50000. AS2 is its provider, and AS3 is AS2's and
    AS50000's. Those two have 25,000 more providers, and 25,000 customers that also sell to AS1."""
    return add(token, two_at_home(100_000), """
        select * from generate_series(50001, 75000) a, generate_series(2, 3) b
        union all select * from generate_series(2, 3) a, generate_series(75001, 100000) b
        union all select generate_series(75001, 100000), 1
        union all select n, n + 1 from generate_series(4, 49999) n
        union all values (1, 4), (2, 1), (3, 2), (3, 50000)""")


with new_service() as ann:
    hubs, to_and_fro = add_hubs(ann), [1] + [2, 3] * 30
    for verdict, path in [
        ("matches", str([1, 2, 3])),
        ("matches", str([1, *range(4, 67)])),
        ("other_route", "[1, 75001 + n % 25000, 2, 3, 50000]"),
        ("breaks_rules", str(to_and_fro + [50_000])),
        ("unknown_link", str(to_and_fro + [2, 50_000])),
    ]:
        expect_tally(hubs, f"select array{path} from generate_series(1, 100000) n", **{verdict: 100_000})

    ladder = add_ladder(ann)
    expect_tally(ladder, "select array[1, 80000] from generate_series(1, 100000)", unknown_link=100_000)
    expect_tally(ladder, "select array[1, x, 80000] from generate_series(100001, 200000) x", unknown_link=100_000)

    fan = add_fan(ann)
    expect_tally(fan, f"select {loop(100_000)} from generate_series(1, 100000)", breaks_rules=100_000)
    expect_tally(fan, f"select {loop('x')} from generate_series(3, 100000) x", breaks_rules=99_998)
