#!/usr/bin/env python3
"""Fills a study to its quotas, in the shape of the internet, asks about it, and deletes it."""
import random

from service import TABLES, add_study, call, enter, network, new_service, sql

NETWORKS, RELATIONSHIPS, PROBES, OBSERVATIONS = 100_000, 1_000_000, 10_000, 100_000
CORE, TRANSIT = 20, 10_000


def make_relationships():
    """A core of peers, transit networks that buy from earlier ones and peer widely, and stubs."""
    rng, links = random.Random(1), {}
    for b in range(2, NETWORKS + 1):
        if b <= CORE:
            links.update({(a, b): "peer_of" for a in range(1, b)})
        else:
            above = min(max(b // 4, CORE), TRANSIT)
            links.update({(rng.randint(1, above), b): "provider_of" for _ in range(2)})
    while len(links) < RELATIONSHIPS:
        links.setdefault(tuple(sorted(rng.sample(range(1, TRANSIT), 2))), "peer_of")
    return [{"a": a, "kind": kind, "b": b} for (a, b), kind in links.items()]


def expect_over_quota(token, path, body):
    assert call(token, path, body, 409)["code"] == "over_quota"


def run(token):
    study = add_study(token)
    networks = [network(n, "US" if n % 200 else "CL") for n in range(1, NETWORKS + 1)]
    enter(token, study, "networks", networks)
    enter(token, study, "relationships", make_relationships())
    expect_over_quota(token, f"{study}/networks", {"networks": [network(NETWORKS + 1, "CL")]})
    extra = {"a": NETWORKS, "kind": "peer_of", "b": NETWORKS - 1}
    expect_over_quota(token, f"{study}/relationships", {"relationships": [extra]})

    assert len(call(token, f"{study}/relationships?asn=5000")["items"]) > 0
    path = call(token, f"{study}/routes/99800/100000")["path"]
    assert path[0] == 99_800 and path[-1] == 100_000
    assert all(route["path"] for route in call(token, f"{study}/routes/99800")["items"])
    choices = call(token, f"{study}/routes/99800/100000/choices")["items"]
    assert [choice["path"] for choice in choices if choice["preferred"]] == [path]

    totals = call(token, f"{study}/detours")["totals"]
    assert totals["at_home"] + totals["abroad"] == 500 * 499
    preview = call(token, f"{study}/peering-preview/99800/100000")
    assert preview["brought_home"] == 2 and preview["before"] == totals
    best = call(token, f"{study}/peering-ranking")["items"][0]
    assert best["brought_home"] == call(token, f"{study}/peering-preview/{best['a']}/{best['b']}")["brought_home"]
    assert call(token, f"{study}/peering-plan?steps=20")["before"] == totals

    # A request for each observation would take minutes, so the rest are put there directly. Each is
    # as long as a path can be.
    probe = call(token, f"{study}/probes", {"name": "probe", "asn": 99_800}, 201)
    call(probe["token"], f"{study}/observations", {"path": path}, 201)
    sql(f"""
        insert into observation (study_id, probe_id, path)
        select study_id, id, array[asn] || array(select generate_series(1, 62)::bigint) || (n % 400 + 1) * 200::bigint
        from probe, generate_series(2, {OBSERVATIONS}) n""")
    expect_over_quota(probe["token"], f"{study}/observations", {"path": path})
    assert call(token, f"{study}/observations")["items"][0]["verdict"] == "matches"
    tally = call(token, f"{study}/comparison")
    assert tally["matches"] == 1 and sum(tally.values()) == OBSERVATIONS

    # With every network at home, there are ten billion pairs. A single route can still be asked for.
    enter(token, study, "networks", [network(n, "CL") for n in range(1, NETWORKS + 1)])
    assert call(token, f"{study}/detours", status=422)["code"] == "too_large"
    assert call(token, f"{study}/peering-preview/99800/100000", status=422)["code"] == "too_large"
    assert call(token, f"{study}/peering-ranking", status=422)["code"] == "too_large"
    assert call(token, f"{study}/peering-plan", status=422)["code"] == "too_large"
    assert call(token, f"{study}/routes/99800/100000")["abroad"] == []

    # With its quota of probes too, it's deleted at the first try.
    sql(f"""
        insert into probe (study_id, asn, name, token_hash)
        select id, n, 'probe', int4send(n) from study, generate_series(2, {PROBES}) n""")
    expect_over_quota(token, f"{study}/probes", {"name": "probe", "asn": 1})
    call(token, study, status=204, method="DELETE")
    assert all(sql(f"select count(*) from {table}") == "0" for table in TABLES)


with new_service() as ann:
    run(ann)
