part of surveys

// The list that's counted and paged has each domestic pair once, in order, and nothing else.
pub proof fn every_domestic_pair_is_listed_once(study: Topology) {
  claim pairs.is_ascending(domestic_pairs(study))
  claim every pair: Pair {
    domestic_pairs(study).has(pair)
      == (pair.from != pair.to and is_domestic(study, pair.from) and is_domestic(study, pair.to))
  }

  domestic = study.domestic()
  pairs_among_are_in_order(study, domestic, domestic)
}

// They're numbers of the study's networks, in order.
spec fn are_numbers(study: Topology, numbers: [Size]) -> Bool {
  every i, number in numbers {
    number < study.networks.size and every j in 0..i { numbers[j] < number }
  }
}

spec fn is_among(study: Topology, numbers: [Size], asn: Asn) -> Bool {
  study.number_of(asn) is some(number) and numbers.has(number)
}

proof fn pairs_among_are_in_order(study: Topology, sources: [Size], destinations: [Size]) {
  require are_numbers(study, sources) and are_numbers(study, destinations)
  claim pairs.is_ascending(pairs_among(study, sources, destinations))
  claim every pair: Pair {
    pairs_among(study, sources, destinations).has(pair)
      == (pair.from != pair.to
        and is_among(study, sources, pair.from)
        and is_among(study, destinations, pair.to))
  }

  if destinations.last() is some(to) {
    earlier = destinations[..destinations.size - 1]
    pairs_among_are_in_order(study, sources, earlier)
    pairs_to_are_in_order(study, sources, to)
  }
}

proof fn pairs_to_are_in_order(study: Topology, sources: [Size], to: Size) {
  require are_numbers(study, sources) and to < study.networks.size
  claim pairs.is_ascending(pairs_to(study, sources, to))
  claim every pair: Pair {
    pairs_to(study, sources, to).has(pair)
      == (pair.from != pair.to
        and is_among(study, sources, pair.from)
        and pair.to == asn_of(study, to))
  }

  if sources.last() is some(from) {
    earlier = sources[..sources.size - 1]
    pairs_to_are_in_order(study, earlier, to)
    one_more_source(study, sources, earlier.size, to)
  }
}

spec fn is_domestic(study: Topology, asn: Asn) -> Bool {
  study.networks.has(topology.Network { asn, country: study.home })
}

pub proof fn one_more_source(study: Topology, sources: [Size], at: Int, to: Size) {
  require 0 <= at < sources.size
  claim pairs_to(study, sources[..at + 1], to)
    == pairs_to(study, sources[..at], to)
      + if sources[at] == to { [] } else { [pair_at(study, sources[at], to)] }
}

pub proof fn one_more_pair(study: Topology, agreed: Topology, seen: [Pair], pair: Pair) {
  claim every fate: Fate {
    meeting(study, seen + [pair], fate)
        == meeting(study, seen, fate) + Int(fate_of(study, pair) == fate)
      and meeting(agreed, seen + [pair], fate)
        == meeting(agreed, seen, fate) + Int(fate_of(agreed, pair) == fate)
  }

  claim every effect: Effect {
    affected(study, agreed, seen + [pair], effect)
      == affected(study, agreed, seen, effect) + Int(has_effect(study, agreed, pair, effect))
  }
}

pub proof fn fate_by_flags(study: Topology, routes: Routes, foreign: [Bool], source: Size) {
  require study.gives(routes) and foreign == study.foreign_flags() and source < study.networks.size
  claim fate_of(study, pair_at(study, source, routes.destination)) == match routes.path(source) {
    none => Fate.unreachable
    some(path) => if path.any(network => foreign[network]) { :abroad } else { :at_home }
  }

  (from, to) = (asn_of(study, source), asn_of(study, routes.destination))
  prove (routes.path(source) is none) == (study.path(from, to) is none)
  if routes.path(source) is some(numbers) and study.path(from, to) is some(path) {
    prove path.size == numbers.size
      and every i in 0..path.size { is_foreign(study, path[i]) == foreign[numbers[i]] }
  }
}

// There's a route in the domestic graph exactly when an allowed path stays at home.
proof fn reason_is_true(study: Topology, at_home: Routes, from: Size) {
  require is_domestic_graph(study, at_home.graph) and study.domestic().has(from)

  spec (source, destination) = (asn_of(study, from), asn_of(study, at_home.destination))
  claim (at_home.from(from) is not none)
    == any path: List<Size> { stays_at_home(study, path, source, destination) }

  if at_home.path(from) is some(path) {
    prove every i in 0..path.size {
      path[i] < study.networks.size and study.networks[path[i]].country == study.home
    }

    same_at_home(study, at_home.graph, path)
  }

  prove every path: List<Size> {
    if stays_at_home(study, path, source, destination) { at_home.from(from) is not none }
  } by {
    routing.no_path_is_overlooked(at_home, path)
  }
}

proof fn same_at_home(study: Topology, kept: Graph, path: [Size]) {
  require is_domestic_graph(study, kept)
  require every network in path {
    network < study.networks.size and study.networks[network].country == study.home
  }

  claim climbs_crosses_descends(kept.links, path)
    == climbs_crosses_descends(study.graph.links, path)
}

// So a preview's three effects are all that can happen to a pair.
pub proof fn a_new_link_disconnects_nobody(study: Topology, agreed: Topology, pair: Pair) {
  require agreed.networks == study.networks and study.graph.links.is_prefix_of(agreed.graph.links)
  claim if fate_of(study, pair) != :unreachable { fate_of(agreed, pair) != :unreachable }

  if study.number_of(pair.from) is some(from)
      and study.number_of(pair.to) is some(to)
      and routing.path_between(study.graph, from, to) is some(path) {
    more_links_allow_as_much(study.graph.links, agreed.graph.links, path)
    routing.no_path_is_overlooked(routing.routes_to(agreed.graph, to), path)
    prove routing.path_between(agreed.graph, from, to) is not none
  }
}

proof fn more_links_allow_as_much(links: [Link], more: [Link], path: [Size]) {
  require climbs_crosses_descends(links, path) and every link in links { more.has(link) }
  claim climbs_crosses_descends(more, path)
}
