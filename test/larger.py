#!/usr/bin/env python3
"""Draws studies of up to 10,000 networks, and expects each reply to be just what a model of the
whole study says. The service loads only a part for each question, so a row that it missed would
show. The studies share a database and many AS numbers, so a row of the wrong one would too."""
import collections
import random

from model import EFFECTS, VERDICTS, VIAS, Study, tally
from service import call, enter, network, new_service

ASNS = [1, 2**31 - 1, 2**31, 2**32 - 1] + random.Random(0).sample(range(2, 2**31 - 1), 10_000)
met = collections.Counter()  # the kinds of answer that were compared


def draw(rng, size, reach):
    """Each network buys from some of the `reach` before it, so a short reach makes long paths. A
    few buy from a later one, which makes rings. The AS numbers are in no order."""
    home, asns, links = rng.choice(["CL", "PE"]), rng.sample(ASNS[:size], size), {}
    for at, b in enumerate(asns[1:], 1):
        providers, peers = rng.choice([1, 1, 2, 2, 5]), rng.choice([0, 1])
        for kind, count in [("provider_of", providers), ("peer_of", peers)]:
            for _ in range(count):
                a = asns[rng.randrange(max(at - reach, 0), min(at + reach // 20, size))]
                if a != b:
                    links.setdefault(frozenset([a, b]), (a, kind, b))

    # The domestic networks are a few clusters of neighbors, so that some pairs stay at home.
    countries = {asn: rng.choice(["US", "BR", "PE" if home == "CL" else "CL"]) for asn in asns}
    neighbors = Study(home, countries, links.values()).sees
    for asn in rng.sample(asns, 4):
        for _ in range(6):
            countries[asn] = home
            asn = rng.choice(list(neighbors[asn]) or asns)
    return Study(home, countries, rng.sample(list(links.values()), len(links)))


def add(token, model):
    study = f"/studies/{call(token, '/studies', {'name': 'drawn', 'country': model.home}, 201)['id']}"
    enter(token, study, "networks", [network(*row) for row in model.countries.items()])
    add_links(token, study, model.links)
    return study


def add_links(token, study, links):
    enter(token, study, "relationships", [{"a": a, "kind": kind, "b": b} for a, kind, b in links])


def all_pages(token, path, limit):
    """Returns the reply as if one page held it all. Each page has to have the same counts."""
    whole = page = call(token, f"{path}?limit={limit}")
    while after := page.pop("next", None):
        assert len(whole["items"]) % limit == 0
        page = call(token, f"{path}?limit={limit}&after={after}")
        assert page["items"] and all(page[name] == whole[name] for name in whole if name != "items")
        whole["items"] += page["items"]
    return whole


def expect_routes(token, study, model, rng):
    asns = sorted(model.countries)
    for to in rng.sample(asns, 3):
        for source in rng.sample(asns, 12) + [to]:
            expected = model.prediction(source, to)
            assert call(token, f"{study}/routes/{source}/{to}") == expected, expected
            met[expected["via"]] += 1
            met["long path"] += len(expected["path"] or []) > 100

    if len(asns) <= 100:
        expected = [model.prediction(asns[3], to) for to in asns if to != asns[3]]
        assert all_pages(token, f"{study}/routes/{asns[3]}", 7)["items"] == expected


def expect_choices(token, study, model, rng):
    """Some sources are above the destination, since their neighbors' routes often lead back."""
    asns = sorted(model.countries)
    to = rng.choice(asns)
    for source in rng.sample(asns, 6) + (model.path(rng.choice(asns), to) or [])[-4:]:
        if source != to:
            expected = model.choices(source, to)
            listed = all_pages(token, f"{study}/routes/{source}/{to}/choices", rng.randint(1, 9))
            assert listed == {"items": expected}, expected
            assert sum(item["preferred"] for item in expected) == bool(model.path(source, to))
            met.update(f"choice of a {item['via']}" for item in expected if not item["preferred"])
            met.update(
                "loop left out" if source in path[1:] else "free ride left out"
                for path in model.through_neighbors(source, to) if model.verdict(path) == "breaks_rules")


def expect_detours(token, study, model, rng):
    expected = model.detours()
    assert all_pages(token, f"{study}/detours", rng.randint(20, 100)) == expected
    met.update(item["reason"] for item in expected["items"])


def expect_preview(token, study, model, rng):
    """Previews a peering, enters it, and returns the model as it then is."""
    a = rng.choice(model.domestic)
    others = rng.choice([model.domestic, model.countries])
    b = rng.choice([asn for asn in others if asn != a and asn not in model.sees[a]])
    agreed = model.with_peering(a, b)
    expected = model.preview(agreed)
    assert all_pages(token, f"{study}/peering-preview/{a}/{b}", rng.randint(1, 9)) == expected
    assert call(token, f"{study}/detours")["totals"] == expected["before"]
    met.update(item["effect"] for item in expected["items"])

    add_links(token, study, [(b, "peer_of", a)])
    expect_detours(token, study, agreed, rng)
    return agreed


def expect_ranking(token, study, model):
    expected = model.ranking()
    assert all_pages(token, f"{study}/peering-ranking", 7) == expected
    met.update(f"ranked with {name}" for item in expected["items"] for name in item if item[name])


def expect_plan(token, study, model):
    """Each step costs the model a ranking, so this has few candidates."""
    among = model.domestic[::4]
    expected = model.plan(3, among)
    assert call(token, f"{study}/peering-plan?steps=3&among={','.join(map(str, among))}") == expected
    met["whole plan" if len(expected["steps"]) == 3 else "short plan"] += 1


def expect_verdicts(token, study, model, rng):
    """Reports a predicted path, each neighbor's, and each of those with a hop changed."""
    source, to = rng.sample(model.domestic, 2)
    paths = [model.path(source, to)] + [
        [source] + path for asn in model.sees[source] if (path := model.path(asn, to))]
    paths = [path for path in paths if path and len(path) <= 64]
    for path in list(paths):
        at, stranger = rng.randrange(1, len(path)), rng.choice([5, rng.choice(model.domestic)])
        if stranger not in path:
            paths.append(path[:at] + [stranger] + path[at + 1:])

    probe = call(token, f"{study}/probes", {"name": "probe", "asn": source}, 201)["token"]
    for path in paths:
        call(probe, f"{study}/observations", {"path": path}, 201)

    # A page of one loads the least of the study.
    listed = all_pages(token, f"{study}/observations", 1)["items"]
    assert [(item["path"], item["abroad"], item["predicted"], item["verdict"]) for item in listed] == [(
        path, model.abroad(path),
        model.prediction(source, path[-1]) if path[-1] in model.countries else None,
        model.verdict(path)) for path in paths]
    assert call(token, f"{study}/comparison") == tally(VERDICTS, map(model.verdict, paths))
    met.update(map(model.verdict, paths))


shapes = [(40, 40), (40, 5)] * 6 + [(300, 300), (300, 20), (500, 3), (2_000, 200), (10_000, 10_000)]
with new_service() as ann:
    for seed, (size, reach) in enumerate(shapes):
        print(f"seed {seed}", flush=True)
        rng = random.Random(seed)
        model = draw(rng, size, reach)
        study = add(ann, model)
        expect_routes(ann, study, model, rng)
        expect_detours(ann, study, model, rng)
        if seed < 4:  # The model previews each candidate, which is slow.
            expect_ranking(ann, study, model)
        if size < 100:
            expect_plan(ann, study, model)
        for _ in range(3 if size < 500 else 1):
            model = expect_preview(ann, study, model, rng)
        expect_verdicts(ann, study, model, rng)
        expect_choices(ann, study, model, rng)

kinds = ["customer", "peer", "provider", "long path", "no_domestic_path", "domestic_path_not_preferred"]
kinds += [f"ranked with {effect}" for effect in EFFECTS.values()] + ["whole plan", "short plan"]
kinds += [f"choice of a {via}" for via in VIAS] + ["loop left out", "free ride left out"]
assert all(met[kind] for kind in [*kinds, *EFFECTS.values(), *VERDICTS]), met
