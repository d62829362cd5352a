#!/usr/bin/env python3
"""Finds about the largest question of each kind that the service accepts, in the shapes that are
slowest to search. Each larger one is refused promptly, and that one is answered within a minute."""
import pathlib
import sys
import time

sys.path.append(str(pathlib.Path(__file__).parent.parent / "test"))
from service import PROMPTLY, call, new_service, sql
from shapes import add, add_reports

FOREIGN, MOST, MINUTE = 96_000, 4_000, 60
A, B = 200_001, 200_002


def add_scattered_tower(extra_providers):
    """Each foreign network buys from the one below it and some drawn from further down. Neighbors
    have distant AS numbers, which is worst for a processor's cache. AS1 is the last, and sells to
    those that may be made domestic."""
    def asn(n):
        return f"({FOREIGN} - ({n})) * 7919 % {FOREIGN} + 1"

    return add(ann, f"""
        select generate_series(1, {FOREIGN}), 'US' union all select generate_series({A}, {A + MOST - 1}), 'US'
        """, f"""
        select {asn("b - 1")}, {asn("b")} from generate_series(2, {FOREIGN}) b
        union select {asn("1 + abs(hashint4(10 * b + n)::bigint) % (b - 1)")}, {asn("b")}
          from generate_series(2, {FOREIGN}) b, generate_series(1, {extra_providers}) n
        union select 1, generate_series({A}, {A + MOST - 1})""")


def ask_largest(study, question, domestic):
    """Returns how many domestic networks were few enough, and the answer."""
    while True:
        sql(f"""
            update network set country = case when asn < {A + domestic} then 'CL' else 'US' end
            where study_id = {study.split("/")[-1]} and asn >= {A}""")
        started = time.time()
        answer = call(ann, f"{study}/{question}", status=(200, 422), within=MINUTE)
        if "error" not in answer:
            return domestic, answer
        assert answer["code"] == "too_large" and time.time() - started < PROMPTLY
        domestic = domestic * 7 // 8


with new_service() as ann:
    for extra_providers in [9, 2, 0]:
        study = add_scattered_tower(extra_providers)
        size, detours = ask_largest(study, "detours", MOST)
        assert detours["totals"] == {"at_home": 0, "abroad": size * (size - 1), "unreachable": 0}
        _, preview = ask_largest(study, f"peering-preview/{A}/{B}", size)
        assert (preview["brought_home"], preview["sent_abroad"], preview["newly_connected"]) == (2, 0, 0)

        best = {"a": A, "b": B, "gain": 2, "brought_home": 2, "sent_abroad": 0, "newly_connected": 0}
        size, ranking = ask_largest(study, "peering-ranking", size)
        assert ranking["total"] == size * (size - 1) // 2 and ranking["items"][0] == best
        _, plan = ask_largest(study, "peering-plan?steps=20", size)
        assert len(plan["steps"]) == 20 and best.items() <= plan["steps"][0].items()

        # A comparison's limit is higher. At that, it can take minutes, but it's still answered.
        if extra_providers == 9:
            add_reports(ann, study, "select array[1, 1000000, n] from generate_series(2, 2801) n")
            assert call(ann, f"{study}/comparison")["unknown_link"] == 2_800
