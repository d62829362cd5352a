// Goes through all the domestic pairs.
part proofs/surveys

import json { Json }
import ./graph { Graph, Link, Via, is_step }
import ./pairs { Pager, Pair, Window }
import ./routing { Routes, climbs_crosses_descends }
import ./terms { Asn, Country }
import ./topology { Prediction, Topology }

// What becomes of the traffic from one network to another.
pub type Fate = at_home | abroad | unreachable

// Every pair of two different domestic networks, in the order that they're listed.
pub spec fn domestic_pairs(study: Topology) -> [Pair] {
  pairs_among(study, study.domestic(), study.domestic())
}

pub spec fn pairs_among(study: Topology, sources: [Size], destinations: [Size]) -> [Pair] {
  destinations.flat_map(to => pairs_to(study, sources, to))
}

pub spec fn pairs_to(study: Topology, sources: [Size], to: Size) -> [Pair] {
  sources.filter(from => from != to).map(from => pair_at(study, from, to))
}

pub spec fn pair_at(study: Topology, from: Size, to: Size) -> Pair {
  Pair { from: asn_of(study, from), to: asn_of(study, to) }
}

spec fn asn_of(study: Topology, number: Size) -> Asn { study.networks.get(number)?.asn else 1 }

pub spec fn fate_of(study: Topology, pair: Pair) -> Fate {
  opaque
  path = study.path(pair.from, pair.to) else return :unreachable
  if any asn in path { is_foreign(study, asn) } { :abroad } else { :at_home }
}

spec fn is_foreign(study: Topology, asn: Asn) -> Bool {
  study.number_of(asn) is some(number) and study.networks[number].country != study.home
}

// Returns the fate of each network's traffic to the destination of `routes`.
fn fates(study: Topology, routes: Routes, foreign: [Bool]) -> List<Fate> {
  proved require study.gives(routes) and foreign == study.foreign_flags()
  claim result.size == study.networks.size
  claim every source, fate in result {
    fate == fate_of(study, pair_at(study, source, routes.destination))
  } by {
    fate_by_flags(study, routes, foreign, source)
  }

  leaves = routes.pass_through(foreign)
  List.filled_by(routes.size(), source => {
    if routes.from(source) is none {
      Fate.unreachable
    } else if leaves[source] {
      :abroad
    } else {
      :at_home
    }
  })
}

// How many domestic pairs meet each fate.
pub data Totals { at_home: Int = 0, abroad: Int = 0, unreachable: Int = 0 }
pub Totals is Json

pub spec fn Totals.are_of(self, study: Topology, pairs: [Pair]) -> Bool {
  @at_home == meeting(study, pairs, :at_home)
    and @abroad == meeting(study, pairs, :abroad)
    and @unreachable == meeting(study, pairs, :unreachable)
}

pub spec fn meeting(study: Topology, pairs: [Pair], fate: Fate) -> Int {
  opaque
  pairs.count(pair => fate_of(study, pair) == fate)
}

pub fn Totals.count(edit self, fate: Fate) {
  match fate {
    :at_home => @at_home += 1
    :abroad => @abroad += 1
    :unreachable => @unreachable += 1
  }
}

fn pair_of(study: Topology, from: Size, to: Size) -> Pair {
  Pair { from: study.networks[from].asn, to: study.networks[to].asn }
}

// ## Detours

// Why the traffic leaves. Either no allowed path stays at home, or one does, but some network on it
// prefers another route.
pub type Reason = no_domestic_path | domestic_path_not_preferred

pub data Detour { from: Asn, to: Asn, path: List<Asn>, abroad: List<Country>, reason: Reason }
pub data Detours { totals: Totals, items: List<Detour>, next: Text? }
pub Detours is Json

pub spec fn going_abroad(study: Topology, pairs: [Pair]) -> [Pair] {
  pairs.filter(pair => fate_of(study, pair) == :abroad)
}

spec fn listed_pairs(items: [Detour]) -> [Pair] {
  items.map(item => Pair { from: item.from, to: item.to })
}

// It has the predicted path and its countries, and the true reason.
spec fn is_explained(study: Topology, detour: Detour) -> Bool {
  opaque
  study.path(detour.from, detour.to) is some(path)
    and path == detour.path
    and study.are_abroad(detour.abroad, detour.path)
    and (detour.reason == :domestic_path_not_preferred)
      == any other: List<Size> { stays_at_home(study, other, detour.from, detour.to) }
}

// Whether this is an allowed path between the two that has only domestic networks.
spec fn stays_at_home(study: Topology, path: [Size], from: Asn, to: Asn) -> Bool {
  path.size > 0
    and study.number_of(from) == path[0]
    and study.number_of(to) == path[path.size - 1]
    and climbs_crosses_descends(study.graph.links, path)
    and every network in path {
      network < study.networks.size and study.networks[network].country == study.home
    }
}

pub fn detours(study: Topology, window: Window) -> Detours {
  spec pairs = domestic_pairs(study)
  claim fails == study.is_too_large_to_survey(study.domestic().size)
  claim if succeeds {
    result.totals.are_of(study, pairs)
      and listed_pairs(result.items) == window.page_of(going_abroad(study, pairs))
      and window.has_next(going_abroad(study, pairs), result.next)
      and every item in result.items { is_explained(study, item) }
  }

  (domestic, foreign) = (study.domestic(), study.foreign_flags())
  study.check_survey_effort(domestic.size)

  domestic_graph = without_foreign_links(study.graph, foreign)
  var totals = Totals {}, pager = Pager(window), items = List<Detour>()
  spec var seen = List<Pair>()
  for done, to in domestic {
    invariant seen == pairs_among(study, domestic, domestic[..done]) and totals.are_of(study, seen)
    invariant pager.window == window and pager.offered == going_abroad(study, seen)
    invariant listed_pairs(items) == window.page_of(pager.offered)
    invariant every item in items { is_explained(study, item) }

    routes = routing.routes_to(study.graph, to)
    found = fates(study, routes, foreign)
    var listed = List<Size>()
    for at, from in domestic {
      invariant seen
        == pairs_among(study, domestic, domestic[..done]) + pairs_to(study, domestic[..at], to)
      invariant totals.are_of(study, seen)
      invariant pager.window == window and pager.offered == going_abroad(study, seen)
      invariant listed_pairs(items) + pairs_to(study, listed, to) == window.page_of(pager.offered)
      invariant every source in listed { domestic.has(source) and source != to }

      proof one_more_source(study, domestic, at, to)
      if from == to { continue }
      proof one_more_pair(study, study, seen, pair_at(study, from, to))
      spec seen += [pair_at(study, from, to)]
      totals.count(found[from])
      if found[from] == :abroad and pager.admits(pair_of(study, from, to)) { listed.push(from) }
    }

    if listed.is_empty() { continue }
    at_home = routing.routes_to(domestic_graph, to)
    spec before = items
    for at, from in listed {
      invariant listed_pairs(items) == listed_pairs(before) + pairs_to(study, listed[..at], to)
      invariant every item in items { is_explained(study, item) }

      proof one_more_source(study, listed, at, to)
      items.push(explain(study, routes, at_home, from))
    }
  }

  Detours { totals, items, next: pager.next() }
}

// `kept` has just those of the study's links that join two domestic networks.
spec fn is_domestic_graph(study: Topology, kept: Graph) -> Bool {
  kept.size() == study.networks.size and every link: Link {
    kept.links.has(link)
      == (study.graph.links.has(link)
        and study.networks[link.a].country == study.home
        and study.networks[link.b].country == study.home)
  }
}

fn without_foreign_links(whole: Graph, foreign: [Bool]) -> Graph {
  require foreign.size == whole.size()
  claim result.size() == whole.size()
  claim every link: Link {
    result.links.has(link)
      == (whole.links.has(link) and not foreign[link.a] and not foreign[link.b])
  }

  var kept = Graph(whole.size())
  for link in whole.links {
    if not foreign[link.a] and not foreign[link.b] { kept.add(link) }
  }

  kept
}

fn explain(study: Topology, routes: Routes, at_home: Routes, from: Size) -> Detour {
  proved require study.gives(routes) and study.domestic().has(from) and from != routes.destination
  proved require is_domestic_graph(study, at_home.graph)
    and at_home.destination == routes.destination
  claim result.from == asn_of(study, from) and result.to == asn_of(study, routes.destination)
  claim is_explained(study, result)

  proof reason_is_true(study, at_home, from)
  predicted = study.describe(routes, from)
  Detour {
    from: predicted.from,
    to: predicted.to,
    path: predicted.path else panic("a detour has a path"),
    abroad: predicted.abroad,
    reason: if at_home.from(from) is none {
      :no_domestic_path
    } else {
      :domestic_path_not_preferred
    },
  }
}

// ## Previews

// A peering can also do harm, if the new peer reaches a domestic network through a foreign
// customer.
pub type Effect = brought_home | sent_abroad | newly_connected

pub table effect_of(before: Fate, after: Fate) -> Effect? {
  :abroad      | :at_home            => :brought_home
  :at_home     | :abroad             => :sent_abroad
  :unreachable | :at_home or :abroad => :newly_connected
  _            | _                   => none
}

pub data Change { effect: Effect, before: Prediction, after: Prediction }

pub data Preview {
  brought_home: Int = 0,
  sent_abroad: Int = 0,
  newly_connected: Int = 0,
  before: Totals = Totals {},
  after: Totals = Totals {},
  items: List<Change> = [],
  next: Text? = none,
}

pub Preview is Json

// Those whose fate is any different in the second study.
spec fn changing(study: Topology, agreed: Topology, pairs: [Pair]) -> [Pair] {
  pairs.filter(pair => fate_of(study, pair) != fate_of(agreed, pair))
}

spec fn changed_pairs(items: [Change]) -> [Pair] {
  items.map(item => Pair { from: item.before.from, to: item.before.to })
}

pub spec fn has_effect(study: Topology, agreed: Topology, pair: Pair, effect: Effect) -> Bool {
  (before, after) = (fate_of(study, pair), fate_of(agreed, pair))
  match effect {
    :brought_home => before == :abroad and after == :at_home
    :sent_abroad => before == :at_home and after == :abroad
    :newly_connected => before == :unreachable and after != :unreachable
  }
}

pub spec fn affected(study: Topology, agreed: Topology, pairs: [Pair], effect: Effect) -> Int {
  opaque
  pairs.count(pair => has_effect(study, agreed, pair, effect))
}

spec fn Change.is_true(self, study: Topology, agreed: Topology) -> Bool {
  opaque
  study.predicts(@before)
    and agreed.predicts(@after)
    and @after.from == @before.from
    and @after.to == @before.to
    and has_effect(study, agreed, Pair { from: @before.from, to: @before.to }, @effect)
}

spec fn Preview.counts(self, study: Topology, agreed: Topology, pairs: [Pair]) -> Bool {
  @before.are_of(study, pairs)
    and @after.are_of(agreed, pairs)
    and @brought_home == affected(study, agreed, pairs, :brought_home)
    and @sent_abroad == affected(study, agreed, pairs, :sent_abroad)
    and @newly_connected == affected(study, agreed, pairs, :newly_connected)
}

// Says what would become of the domestic pairs if a and b, who have no relationship, were peers.
pub fn preview(study: Topology, a: Size, b: Size, window: Window) -> Preview {
  spec pairs = domestic_pairs(study)
  claim fails == study.is_too_large_to_survey(2 * study.domestic().size)
  claim if succeeds and study.with_peering(a, b) returns peered {
    result.counts(study, peered, pairs)
      and changed_pairs(result.items) == window.page_of(changing(study, peered, pairs))
      and window.has_next(changing(study, peered, pairs), result.next)
      and every item in result.items { item.is_true(study, peered) }
  }

  (domestic, foreign) = (study.domestic(), study.foreign_flags())
  study.check_survey_effort(2 * domestic.size)

  agreed = study.with_peering(a, b)
  var preview = Preview {}, pager = Pager(window)
  spec var seen = List<Pair>()
  for done, to in domestic {
    invariant seen == pairs_among(study, domestic, domestic[..done])
    invariant preview.counts(study, agreed, seen)
    invariant pager.window == window and pager.offered == changing(study, agreed, seen)

    (routes_before, routes_after) =
      (routing.routes_to(study.graph, to), routing.routes_to(agreed.graph, to))
    (before, after) = (fates(study, routes_before, foreign), fates(agreed, routes_after, foreign))
    for at, from in domestic {
      invariant seen
        == pairs_among(study, domestic, domestic[..done]) + pairs_to(study, domestic[..at], to)
      invariant preview.counts(study, agreed, seen)
      invariant pager.window == window and pager.offered == changing(study, agreed, seen)
      invariant changed_pairs(preview.items) == window.page_of(pager.offered)
      invariant every item in preview.items { item.is_true(study, agreed) }

      if from == to { continue }
      proof one_more_pair(study, agreed, seen, pair_at(study, from, to))
      spec seen += [pair_at(study, from, to)]
      proof a_new_link_disconnects_nobody(study, agreed, pair_at(study, from, to))
      prove before[from] == fate_of(study, pair_at(study, from, to))
      prove after[from] == fate_of(agreed, pair_at(study, from, to))
      preview.before.count(before[from])
      preview.after.count(after[from])

      effect = effect_of(before[from], after[from]) else continue
      match effect {
        :brought_home => preview.brought_home += 1
        :sent_abroad => preview.sent_abroad += 1
        :newly_connected => preview.newly_connected += 1
      }

      if pager.admits(pair_of(study, from, to)) {
        preview.items.push(Change {
          effect,
          before: study.describe(routes_before, from),
          after: agreed.describe(routes_after, from),
        })
      }
    }
  }

  preview.next = pager.next()
  preview
}
