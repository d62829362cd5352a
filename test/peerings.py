#!/usr/bin/env python3
"""Ranks and plans the peerings of large studies, up to the limit and just past it."""
import random

from model import EFFECTS
from service import PROMPTLY, add_study, call, enter, network, new_service

MINUTE = 60


def add(token, domestic, links):
    """Any other network that a link names is in the US."""
    study, domestic = add_study(token), set(domestic)
    asns = domestic | {asn for a, _, b in links for asn in (a, b)}
    enter(token, study, "networks", [network(n, "CL" if n in domestic else "US") for n in asns])
    add_links(token, study, links)
    return study


def add_links(token, study, links):
    enter(token, study, "relationships", [{"a": a, "kind": kind, "b": b} for a, kind, b in links])


def totals(at_home, abroad, unreachable):
    return {"at_home": at_home, "abroad": abroad, "unreachable": unreachable}


def place(item):
    return item["a"], item["b"], item["gain"]


def eighteen_providers(token):
    links = [(1, "provider_of", 100 + k) for k in range(1, 19)]
    links += [(100 + k, "provider_of", 1000 * k + n) for k in range(1, 19) for n in range(1, 2 * k + 1)]
    study = add(token, [b for _, _, b in links], links)

    ranking = call(token, f"{study}/peering-ranking?limit=4")
    assert ranking["before"] == totals(8778, 120462, 0) and ranking["total"] == 60_231
    assert ranking["items"] == [
        {"a": a, "b": b, "gain": gain, "brought_home": gain, "sent_abroad": 0, "newly_connected": 0}
        for a, b, gain in [(117, 118, 2590), (116, 118, 2442), (116, 117, 2310), (115, 118, 2294)]]

    plan = call(token, f"{study}/peering-plan?steps=10")
    assert len(plan["steps"]) == 10 and place(plan["steps"][-1]) == (114, 116, 1914)
    assert plan["after"] == totals(30718, 98522, 0)


def three_tiers_under_the_internet(token):
    """Most of the foreign links are to providers, so that many of them are above the domestic
    networks. A few foreign networks are customers of domestic ones."""
    rng, links = random.Random(1), {}
    foreign, domestic = range(1, 79_601), range(79_601, 80_001)
    first, second, third = domestic[:10], domestic[10:70], domestic[70:]
    for customers, providers, count in [
            (first, foreign, 2), (second, first, 2), (second[::3], foreign, 1), (third, second, 2),
            (third[::8], foreign[-5:], 1), (foreign[-5:], second, 1)]:
        links.update({(a, b): "provider_of" for b in customers for a in rng.sample(providers, count)})
    links.update({(rng.randrange(1, b), b): "provider_of" for b in foreign[1:] for _ in range(6)})
    while len(links) < 500_000:
        links.setdefault(tuple(sorted(rng.sample(foreign, 2))), "peer_of")
    study = add(token, domestic, [(a, kind, b) for (a, b), kind in links.items()])

    ranking = call(token, f"{study}/peering-ranking", within=PROMPTLY)
    plan = call(token, f"{study}/peering-plan?steps=20", within=MINUTE)
    assert len(plan["steps"]) == 20 and place(plan["steps"][0]) == place(ranking["items"][0])

    # The last step is what a preview says once the others have been entered.
    *earlier, last = plan["steps"]
    add_links(token, study, [(step["a"], "peer_of", step["b"]) for step in earlier])
    preview = call(token, f"{study}/peering-preview/{last['a']}/{last['b']}")
    assert all(last[name] == preview[name] for name in [*EFFECTS.values(), "after"])
    assert preview["before"] == earlier[-1]["after"] and preview["after"] == plan["after"]


def expect_too_large(token, study):
    for route in ["ranking", "plan?steps=1", "ranking?among=2,3"]:
        assert call(token, f"{study}/peering-{route}", status=422, within=PROMPTLY)["code"] == "too_large"
    call(token, f"{study}/peering-ranking?asn=99999", status=404)


def at_the_limit(token):
    # With no links, both the size and the cones come to the number of networks, and 3,825 fit. No
    # other study has as many candidates, so this takes the most memory.
    study = add(token, range(1, 3_826), [])
    assert call(token, f"{study}/peering-plan")["after"] == totals(0, 0, 3_825 * 3_824)
    enter(token, study, "networks", [network(3_826, "CL")])
    expect_too_large(token, study)

    # A chain of n has a size of 2n - 1, and cones of n * (n + 1) - 1, so 246 fit.
    study = add(token, range(1, 247), [(n, "provider_of", n + 1) for n in range(1, 246)])
    assert call(token, f"{study}/peering-ranking")["before"] == totals(246 * 245, 0, 0)
    enter(token, study, "networks", [network(247, "CL")])
    add_links(token, study, [(246, "provider_of", 247)])
    expect_too_large(token, study)

    # Peers add nothing to a cone, so here it's the limit on relationships that's met first.
    *links, last = [(a, "peer_of", b) for a in range(1, 1_001) for b in range(a + 1, 1_001)][:300_001]
    study = add(token, range(1, 1_001), links)
    assert call(token, f"{study}/peering-ranking")["before"] == totals(600_000, 0, 399_000)
    add_links(token, study, [last])
    expect_too_large(token, study)


with new_service() as ann:
    eighteen_providers(ann)
    three_tiers_under_the_internet(ann)
    at_the_limit(ann)
