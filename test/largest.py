#!/usr/bin/env python3
"""Fills a study to its quotas, in the shape of the internet, and asks the built program about it."""
import json
import os
import random
import subprocess
import time
import urllib.error
import urllib.request

ADMIN = "the admin's token for tests"
NETWORKS, RELATIONSHIPS, OBSERVATIONS = 100_000, 1_000_000, 100_000
CORE, TRANSIT = 20, 10_000


def call(token, path, body=None, status=200):
    data = None if body is None else json.dumps(body, separators=(",", ":")).encode()
    headers = {"authorization": f"Bearer {token}", "content-type": "application/json"}
    started = time.time()
    try:
        reply = urllib.request.urlopen(urllib.request.Request(os.environ["URL"] + path, data, headers))
    except urllib.error.HTTPError as refusal:
        reply = refusal
    text = reply.read()
    assert reply.status == status, (path, reply.status, text[:300])
    if body is None:
        print(f"{time.time() - started:6.2f} s  {path}", flush=True)
    return json.loads(text) if text else None


def wait_for_server():
    for _ in range(300):
        try:
            return call(ADMIN, "/researchers", {"name": "ann"}, 201)["token"]
        except urllib.error.URLError:
            time.sleep(0.1)
    raise SystemExit("the server didn't start")


def make_relationships():
    """A core of peers, transit networks that buy from earlier ones and peer widely, and stubs."""
    rng, links = random.Random(1), {}
    for b in range(2, NETWORKS + 1):
        if b <= CORE:
            links.update({(a, b): "peer_of" for a in range(1, b)})
        else:
            above = min(max(b // 4, CORE), TRANSIT)
            links.update({(rng.randint(1, above), b): "provider_of" for _ in range(2)})
    while len(links) < RELATIONSHIPS:
        links.setdefault(tuple(sorted(rng.sample(range(1, TRANSIT), 2))), "peer_of")
    return [{"a": a, "kind": kind, "b": b} for (a, b), kind in links.items()]


def enter(token, path, name, rows):
    started = time.time()
    for at in range(0, len(rows), 20_000):
        call(token, f"{path}/{name}", {name: rows[at:at + 20_000]}, 204)
    print(f"{time.time() - started:6.2f} s  entering {len(rows)} {name}", flush=True)


def network(asn, country):
    return {"asn": asn, "name": f"AS{asn}", "country": country}


def expect_over_quota(token, path, body):
    assert call(token, path, body, 409)["code"] == "over_quota"


def run(token):
    study = f"/studies/{call(token, '/studies', {'name': 'World'}, 201)['id']}"
    networks = [network(n, "US" if n % 200 else "CL") for n in range(1, NETWORKS + 1)]
    enter(token, study, "networks", networks)
    enter(token, study, "relationships", make_relationships())
    expect_over_quota(token, f"{study}/networks", {"networks": [network(NETWORKS + 1, "CL")]})
    extra = {"a": NETWORKS, "kind": "peer_of", "b": NETWORKS - 1}
    expect_over_quota(token, f"{study}/relationships", {"relationships": [extra]})

    assert len(call(token, f"{study}/relationships?asn=5000")["items"]) > 0
    path = call(token, f"{study}/routes/99800/100000")["path"]
    assert path[0] == 99_800 and path[-1] == 100_000
    assert all(route["path"] for route in call(token, f"{study}/routes/99800")["items"])

    totals = call(token, f"{study}/detours")["totals"]
    assert totals["at_home"] + totals["abroad"] == 500 * 499
    preview = call(token, f"{study}/peering-preview/99800/100000")
    assert preview["brought_home"] == 2 and preview["before"] == totals

    # A request for each observation would take minutes, so the rest are put there directly. Each is
    # as long as a path can be.
    probe = call(token, f"{study}/probes", {"name": "probe", "asn": 99_800}, 201)
    call(probe["token"], f"{study}/observations", {"path": path}, 201)
    subprocess.run(["psql", "-q", os.environ["DATABASE_URL"], "-c", f"""
        insert into observation (study_id, probe_id, path)
        select study_id, id, array[asn] || array(select generate_series(1, 62)::bigint) || (n % 400 + 1) * 200::bigint
        from probe, generate_series(2, {OBSERVATIONS}) n"""], check=True)
    expect_over_quota(probe["token"], f"{study}/observations", {"path": path})
    assert call(token, f"{study}/observations")["items"][0]["verdict"] == "matches"
    tally = call(token, f"{study}/comparison")
    assert tally["matches"] == 1 and sum(tally.values()) == OBSERVATIONS

    # With every network at home, there are ten billion pairs. A single route can still be asked for.
    enter(token, study, "networks", [network(n, "CL") for n in range(1, NETWORKS + 1)])
    assert call(token, f"{study}/detours", status=422)["code"] == "too_large"
    assert call(token, f"{study}/peering-preview/99800/100000", status=422)["code"] == "too_large"
    assert call(token, f"{study}/routes/99800/100000")["abroad"] == []


server = subprocess.Popen([os.environ["PROGRAM"]], env={**os.environ, "ADMIN_TOKEN": ADMIN})
try:
    run(wait_for_server())
finally:
    server.terminate()
    server.wait()
