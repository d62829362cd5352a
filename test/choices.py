#!/usr/bin/env python3
"""Asks for a network's choices of route in studies of 100,000 networks. Each also asks for the one
route, so that the times can be compared."""
import itertools
import string

from service import PROMPTLY, add_study, call, enter, network, new_service

NETWORKS = 100_000


def add(token, networks, sales):
    study = add_study(token)
    relationships = [{"a": a, "kind": "provider_of", "b": b} for a, b in sales]
    enter(token, study, "networks", networks, batch=10_000)  # Long AS numbers make a large body.
    enter(token, study, "relationships", relationships, batch=10_000)
    return study


def shared_providers(token):
    providers = range(3, NETWORKS + 1)
    networks = [network(1, "CL"), network(2, "CL")] + [network(n, "US") for n in providers]
    route = add(token, networks, [(n, b) for n in providers for b in (1, 2)]) + "/routes/1/2"
    assert call(token, route)["path"] == [1, 3, 2]

    first = call(token, f"{route}/choices?limit=100", within=PROMPTLY)
    second = call(token, f"{route}/choices?limit=100&after={first['next']}", within=PROMPTLY)
    assert len(first["items"]) == 100 and first["items"] + second["items"] == [{
        "from": 1, "to": 2, "via": "provider", "path": [1, n, 2], "abroad": ["US"],
        "neighbor": n, "preferred": n == 3} for n in range(3, 203)]
    assert call(token, f"{route}/choices") == first
    call(token, f"{route}/choices?limit=101", status=400)


def long_ways_back(token):
    """Each provider of the source has a long route that leads back through it. Following them all
    would take billions of steps."""
    chain = list(range(1, NETWORKS // 2 + 1))
    source, to = chain[0], chain[-1]
    sales = list(zip(chain, chain[1:])) + [(n, source) for n in range(to + 1, NETWORKS + 1)]
    route = add(token, [network(n, "CL") for n in range(1, NETWORKS + 1)], sales) + f"/routes/{source}/{to}"
    only = {**call(token, route), "neighbor": 2, "preferred": True}
    assert only["path"] == chain and call(token, f"{route}/choices", within=PROMPTLY) == {"items": [only]}


def longest_page(token):
    """A hundred paths pass through nearly every network and every country, with long AS numbers."""
    asns = list(range(2**32 - NETWORKS, 2**32))
    source, neighbors, chain = asns[0], asns[1:101], asns[101:]
    countries = itertools.cycle(map("".join, itertools.product(string.ascii_uppercase, repeat=2)))
    sales = list(zip(chain, chain[1:])) + [(n, b) for n in neighbors for b in (source, chain[0])]
    route = add(token, list(map(network, asns, countries)), sales) + f"/routes/{source}/{chain[-1]}"
    taken = call(token, route)
    items = call(token, f"{route}/choices", within=PROMPTLY)["items"]
    assert items[0] == {**taken, "neighbor": neighbors[0], "preferred": True}
    assert len(items) == 100 and all(item["path"] == [source, n] + chain for item, n in zip(items, neighbors))


with new_service() as ann:
    shared_providers(ann)
    long_ways_back(ann)
    longest_page(ann)
