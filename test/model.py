"""What the service should reply, worked out plainly from a whole study. It's written from SPEC.md
and NOTES.md, knows networks only by their AS numbers, and leaves none of them out."""
import collections
import itertools
import re

VIAS = ["customer", "peer", "provider"]  # the best first
FATES = ["at_home", "abroad", "unreachable"]
VERDICTS = ["matches", "other_route", "breaks_rules", "unknown_link"]
EFFECTS = {"abroad": "brought_home", "at_home": "sent_abroad", "unreachable": "newly_connected"}


class Study:
    def __init__(self, home, countries, links):
        """`countries` has each AS number's, and a link is (a, kind, b)."""
        self.home, self.countries, self.links, self.known = home, countries, links, {}
        self.sees = {asn: {} for asn in countries}  # sees[a][b] is what b is to a
        for a, kind, b in links:
            self.sees[a][b], self.sees[b][a] = (1, 1) if kind == "peer_of" else (0, 2)
        self.domestic = sorted(asn for asn in countries if countries[asn] == home)
        self.pairs = [(a, b) for b in self.domestic for a in self.domestic if a != b]

    def paths_to(self, to):
        """Networks swap whole paths with their neighbors until nobody changes their mind."""
        if to not in self.known:
            paths, waiting = {to: [to]}, collections.OrderedDict.fromkeys(self.sees[to])
            while waiting:
                asn, _ = waiting.popitem(last=False)
                if asn != to and (chosen := self.choice(paths, asn)) != paths.get(asn):
                    paths[asn] = chosen
                    waiting.update(dict.fromkeys(self.sees[asn]))
            self.known[to] = paths
        return self.known[to]

    def choice(self, paths, asn):
        offers = [
            (via, len(path), path) for neighbor, via in self.sees[asn].items()
            if (path := paths.get(neighbor)) and asn not in path
            and (VIAS[via] == "provider" or len(path) == 1 or self.sees[neighbor][path[1]] == 0)]
        return [asn] + min(offers)[2] if offers else None

    def path(self, source, to):
        return self.paths_to(to).get(source)

    def abroad(self, path):
        countries = (self.countries.get(asn, self.home) for asn in path[1:-1])
        return list(dict.fromkeys(country for country in countries if country != self.home))

    def prediction(self, source, to):
        path = self.path(source, to)
        via = VIAS[self.sees[source][path[1]]] if path and source != to else None
        return {"from": source, "to": to, "via": via, "path": path, "abroad": self.abroad(path or [])}

    def through_neighbors(self, source, to):
        """Returns `source` followed by each neighbor's path, even where that breaks the rules."""
        return [[source] + path for asn in sorted(self.sees[source]) if (path := self.path(asn, to))]

    def choices(self, source, to):
        return [{
            "from": source, "to": to, "via": VIAS[self.sees[source][path[1]]], "path": path,
            "abroad": self.abroad(path), "neighbor": path[1], "preferred": path == self.path(source, to),
        } for path in self.through_neighbors(source, to) if self.verdict(path) != "breaks_rules"]

    def fate(self, pair):
        path = self.path(*pair)
        return "unreachable" if not path else "abroad" if self.abroad(path) else "at_home"

    def totals(self):
        return tally(FATES, map(self.fate, self.pairs))

    def detours(self):
        domestic = set(self.domestic)
        links = [(a, kind, b) for a, kind, b in self.links if a in domestic and b in domestic]
        at_home = Study(self.home, dict.fromkeys(self.domestic, self.home), links)
        items = [{
            "from": a, "to": b, "path": self.path(a, b), "abroad": self.abroad(self.path(a, b)),
            "reason": "domestic_path_not_preferred" if at_home.path(a, b) else "no_domestic_path",
        } for a, b in self.pairs if self.fate((a, b)) == "abroad"]
        return {"totals": self.totals(), "items": items}

    def preview(self, agreed):
        items = [{
            "effect": EFFECTS[self.fate(pair)],
            "before": self.prediction(*pair), "after": agreed.prediction(*pair),
        } for pair in self.pairs if self.fate(pair) != agreed.fate(pair)]
        counts = tally(EFFECTS.values(), (item["effect"] for item in items))
        return {**counts, "before": self.totals(), "after": agreed.totals(), "items": items}

    def with_peering(self, a, b):
        return Study(self.home, self.countries, self.links + [(a, "peer_of", b)])

    def ranking(self, among=None):
        """Previews each candidate in turn."""
        items = []
        for a, b in itertools.combinations(among or self.domestic, 2):
            if b not in self.sees[a]:
                preview = self.preview(self.with_peering(a, b))
                gain = preview["brought_home"] - preview["sent_abroad"]
                if gain > 0:
                    counts = {name: preview[name] for name in EFFECTS.values()}
                    items.append({"a": a, "b": b, "gain": gain, **counts})
        items.sort(key=lambda item: (-item["gain"], item["a"], item["b"]))
        return {"before": self.totals(), "total": len(items), "items": items}

    def plan(self, most, among=None):
        study, steps = self, []
        while len(steps) < most and (items := study.ranking(among)["items"]):
            study = study.with_peering(items[0]["a"], items[0]["b"])
            steps.append({**items[0], "after": study.totals()})
        return {"before": self.totals(), "steps": steps, "after": study.totals()}

    def verdict(self, path):
        steps = [self.sees.get(a, {}).get(b) for a, b in zip(path, path[1:])]
        if None in steps:
            return "unknown_link"
        if len(set(path)) < len(path) or not re.fullmatch("2*1?0*", "".join(map(str, steps))):
            return "breaks_rules"
        return "matches" if path == self.path(path[0], path[-1]) else "other_route"


def tally(names, found):
    counts = collections.Counter(found)
    return {name: counts[name] for name in names}
