#!/usr/bin/env python3
"""A comparison's limit counts a destination once, however many observations repeat it. Counted for
each observation, this one would come to 4 billion, and be refused."""
from service import add_study, call, enter, network, new_service, sql

NETWORKS, OBSERVATIONS = 100_000, 20_000

with new_service() as ann:
    study, providers = add_study(ann), range(2, NETWORKS + 1)
    enter(ann, study, "networks", [network(1, "CL")] + [network(n, "US") for n in providers])
    enter(ann, study, "relationships", [{"a": n, "kind": "provider_of", "b": 1} for n in providers])

    # A request for each observation would be slow, so the rest are copies of the first.
    probe = call(ann, f"{study}/probes", {"name": "probe", "asn": 1}, 201)["token"]
    call(probe, f"{study}/observations", {"path": [1, 2]}, 201)
    sql(f"""
        insert into observation (study_id, probe_id, path)
        select study_id, probe_id, path from observation, generate_series(2, {OBSERVATIONS})""")

    assert call(ann, f"{study}/comparison") == {
        "matches": OBSERVATIONS, "other_route": 0, "breaks_rules": 0, "unknown_link": 0}
