#!/usr/bin/env python3
"""Deletes or asks about a large study that was just entered, in a service that has been in use."""
import random

from service import (
    PROMPTLY, add_researcher, add_study, call, delete, enter, idle, network, new_service)


def add_ladder(token, size):
    """AS1 and AS2 are at home, and each network buys transit from the six below it."""
    study, asns = add_study(token), range(1, size + 1)
    enter(token, study, "networks", [network(n, "CL" if n <= 2 else "US") for n in asns])
    links = [{"a": a, "kind": "provider_of", "b": b} for b in asns for a in range(max(b - 6, 1), b)]
    enter(token, study, "relationships", links)
    return study


def add_small_then_large(token):
    small = add_ladder(token, 1_000)
    idle()
    return small, add_ladder(token, 80_000)


def count(token, path):
    page = call(token, path)
    total = len(page["items"])
    while "next" in page:
        page = call(token, f"{path}?after={page['next']}")
        total += len(page["items"])
    return total


def it_goes_and_the_other_study_stays(ann):
    small, large = add_small_then_large(ann)
    delete(add_researcher("bo"), large, status=404)
    call(ann, large)
    delete(ann, large)
    call(ann, large, status=404)
    delete(ann, large, status=404)

    assert count(ann, f"{small}/networks") == 1_000
    assert count(ann, f"{small}/relationships") == 5_979
    assert call(ann, f"{small}/routes/1/2")["path"] == [1, 2]
    assert call(ann, f"{small}/detours")["totals"] == {"at_home": 2, "abroad": 0, "unreachable": 0}


def it_goes_from_beside_larger_ones(ann):
    for _ in range(2):
        add_ladder(ann, 80_000)
    idle()
    delete(ann, add_ladder(ann, 13_000))


def it_goes_with_a_probe_and_without_a_network(ann):
    _, large = add_small_then_large(ann)
    probe = call(ann, f"{large}/probes", {"name": "probe", "asn": 1}, 201)["token"]
    call(probe, f"{large}/observations", {"path": [1, 2]}, 201)
    delete(ann, f"{large}/networks/80000")
    assert len(call(ann, f"{large}/relationships?asn=79999")["items"]) == 6

    delete(ann, large)
    call(probe, f"{large}/observations", {"path": [1, 2]}, 401)


def its_detours_are_listed(ann):
    """At this size, the index of each network's providers is a level deeper than the others."""
    add_ladder(ann, 1_000)
    idle()
    tree, asns = add_study(ann), range(1, 38_001)
    enter(ann, tree, "networks", [network(n, "US" if n % 100 else "CL") for n in asns])
    links = [{"a": b // 3 + 1, "kind": "provider_of", "b": b} for b in asns[1:]]
    random.Random(1).shuffle(links)
    enter(ann, tree, "relationships", links)
    totals = call(ann, f"{tree}/detours", within=PROMPTLY)["totals"]
    assert totals["at_home"] + totals["abroad"] == 380 * 379


def its_detours_are_listed_though_all_peer_with_one(ann):
    """Postgres learns that every relationship has the same b, and expects that of any b."""
    star, asns = add_study(ann), range(1, 80_001)
    enter(ann, star, "networks", [network(n, "US" if n % 4 else "CL") for n in asns])
    enter(ann, star, "relationships", [{"a": a, "kind": "peer_of", "b": 1} for a in asns[1:]])
    idle()
    assert call(ann, f"{star}/detours", within=PROMPTLY)["totals"]["unreachable"] == 20_000 * 19_999


for case in [
    it_goes_and_the_other_study_stays,
    it_goes_from_beside_larger_ones,
    it_goes_with_a_probe_and_without_a_network,
    its_detours_are_listed,
    its_detours_are_listed_though_all_peer_with_one,
]:
    print(case.__name__, flush=True)
    with new_service() as token:
        case(token)
