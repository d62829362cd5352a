// Why a forecast's two halves add up to a preview's counts.
part of forecasts

import ../routing

spec fn true_fate(way: TrueWay?) -> Fate {
  found = way else return :unreachable
  if found.leaves { :abroad } else { :at_home }
}

spec fn ways_in(study: Topology, to: Size) -> [TrueWay?] {
  true_ways(study.graph, study.foreign_flags(), to)
}

proof fn fate_by_way(study: Topology, from: Size, to: Size) {
  require from < study.networks.size and to < study.networks.size
  claim fate_of(study, pair_at(study, from, to)) == true_fate(ways_in(study, to)[from])

  (routes, foreign) = (routing.routes_to(study.graph, to), study.foreign_flags())
  surveys.fate_by_flags(study, routes, foreign, from)
  prove if routes.path(from) is some(path) {
    routes.has_marked(foreign, from) == path.any(network => foreign[network])
  }

  prove (ways_in(study, to)[from] is none) == (routes.from(from) is none)
  prove if ways_in(study, to)[from] is some(way) { way.leaves == routes.has_marked(foreign, from) }
}

// ## One destination

// Whether `agreed` is the study with the tops of two cones as peers.
spec fn is_peered(study: Topology, agreed: Topology, i: Size, j: Size) -> Bool {
  domestic = study.domestic()
  i < domestic.size and j < domestic.size and study.is_peered_in(agreed, domestic[i], domestic[j])
}

spec fn would_switch(study: Topology, top: Size, peer: Size, to: Size) -> Bool {
  ways = ways_in(study, to)
  top < ways.size and peer < ways.size and switches(ways[top], peer, ways[peer])
}

// The pairs with this destination that are affected because `top` switches.
spec fn half(
  study: Topology,
  agreed: Topology,
  top: Size,
  peer: Size,
  to: Size,
  effect: Effect,
) -> Int {
  opaque
  if would_switch(study, top, peer, to) {
    affected(study, agreed, pairs_to(study, study.domestic(), to), effect)
  } else {
    0
  }
}

spec fn is_added(
  study: Topology,
  i: Size,
  j: Size,
  k: Size,
  before: Effects,
  after: Effects,
) -> Bool {
  opaque
  domestic = study.domestic()
  every agreed: Topology {
    if is_peered(study, agreed, i, j) and k < domestic.size {
      every effect: Effect {
        after.of(effect)
          == before.of(effect) + half(study, agreed, domestic[i], domestic[j], domestic[k], effect)
      }
    }
  }
}

spec fn is_loaded(outlook: Outlook, region: Region, k: Size) -> Bool {
  identical(outlook.graph, region.study.graph)
    and outlook.foreign == region.foreign
    and k < region.cones.size
    and outlook.knows(region.cones[k].top, region.networks)
}

proof fn nothing_is_added(outlook: Outlook, region: Region, k: Size, i: Size) {
  require is_loaded(outlook, region, k) and i < region.cones.size
  claim every j, cone in region.cones {
    cone.top < outlook.now.size
      and region.cones[i].top < outlook.now.size
      and every effects: Effects {
        if not switches(
          exact(outlook.now[region.cones[i].top]),
          cone.top,
          exact(outlook.now[cone.top]),
        ) {
          is_added(region.study, i, j, k, effects, effects)
        }
      }
  }

  prove every cone in region.cones { region.networks.has(cone.top) }
}

spec fn is_affected(outlook: Outlook, peer: Size, source: Size, effect: Effect) -> Bool {
  source < outlook.now.size
    and surveys.effect_of(
      true_fate(exact(outlook.now[source])),
      true_fate(outlook.true_way_after(peer, source)),
    ) == effect
}

spec fn count_affected(outlook: Outlook, peer: Size, sources: [Size], effect: Effect) -> Int {
  opaque

  claim if sources.is_empty() { result == 0 }

  sources.count(source => is_affected(outlook, peer, source, effect))
}

proof fn effects_are_added(
  outlook: Outlook,
  region: Region,
  k: Size,
  i: Size,
  j: Size,
  before: Effects,
  after: Effects,
) {
  require is_loaded(outlook, region, k) and i < region.cones.size and j < region.cones.size

  spec study = region.study
  spec cone = region.cones[i]
  spec peer = region.cones[j].top
  spec to = region.cones[k].top

  require outlook.is_focused(cone.top, cone.networks)
    and cone.top < outlook.now.size
    and peer < outlook.now.size
  require switches(exact(outlook.now[cone.top]), peer, exact(outlook.now[peer]))
  require every effect: Effect {
    after.of(effect) == before.of(effect) + count_affected(outlook, peer, cone.sources, effect)
  }

  claim is_added(study, i, j, k, before, after)

  domestic = study.domestic()
  prove region.networks.has(cone.top) and region.networks.has(peer)
  prove would_switch(study, cone.top, peer, to)
  prove every agreed: Topology {
    every effect: Effect {
      if is_peered(study, agreed, i, j) {
        count_affected(outlook, peer, cone.sources, effect)
          == half(study, agreed, cone.top, peer, to, effect)
      }
    }
  } by {
    peering_keeps_the_networks(study, agreed, cone.top, peer)
    rerouting.way_after_is_true(
      outlook, agreed.graph, to, region.networks, cone.top, cone.networks, peer,
    )
    prove every source in domestic {
      (source != to and surveys.has_effect(study, agreed, pair_at(study, source, to), effect))
        == (cone.networks.has(source) and is_affected(outlook, peer, source, effect))
    } by {
      fate_by_way(study, source, to)
      fate_by_way(agreed, source, to)
      rerouting.destination_stays(study.graph, agreed.graph, region.foreign, to)
      prove if cone.networks.has(source) { region.networks.has(source) }
    }

    count_in_the_cone(study, agreed, outlook, peer, cone.networks, domestic, to, effect)
  }
}

proof fn peering_keeps_the_networks(study: Topology, agreed: Topology, a: Size, b: Size) {
  require study.is_peered_in(agreed, a, b)
  claim agreed.networks == study.networks and agreed.foreign_flags() == study.foreign_flags()
  claim study.graph.is_peered_in(agreed.graph, a, b) and study.is_peered_in(agreed, b, a)
}

proof fn count_in_the_cone(
  study: Topology,
  agreed: Topology,
  outlook: Outlook,
  peer: Size,
  cone: [Size],
  sources: [Size],
  to: Size,
  effect: Effect,
) {
  require every source in sources {
    (source != to and surveys.has_effect(study, agreed, pair_at(study, source, to), effect))
      == (cone.has(source) and is_affected(outlook, peer, source, effect))
  }

  claim count_affected(outlook, peer, sources.filter(source => cone.has(source)), effect)
    == affected(study, agreed, pairs_to(study, sources, to), effect)

  if sources.last() is some(source) {
    earlier = sources[..sources.size - 1]
    count_in_the_cone(study, agreed, outlook, peer, cone, earlier, to, effect)
  }
}

// ## All the destinations

spec fn is_square(halves: [List<Effects>], size: Int) -> Bool {
  halves.size == size and every row in halves { row.size == size }
}

spec fn is_half(study: Topology, i: Size, j: Size, destinations: [Size], effects: Effects) -> Bool {
  opaque
  domestic = study.domestic()
  every agreed: Topology {
    if is_peered(study, agreed, i, j) {
      every effect: Effect {
        effects.of(effect)
          == destinations.sum(to => half(study, agreed, domestic[i], domestic[j], to, effect))
      }
    }
  }
}

spec fn are_halves(study: Topology, destinations: [Size], halves: [List<Effects>]) -> Bool {
  is_square(halves, study.domestic().size) and every i in 0..halves.size {
    every j in 0..halves.size { is_half(study, i, j, destinations, halves[j][i]) }
  }
}

proof fn one_more_destination(
  study: Topology,
  k: Size,
  before: [List<Effects>],
  after: [List<Effects>],
) {
  spec domestic = study.domestic()

  require k < domestic.size
    and are_halves(study, domestic[..k], before)
    and is_square(after, domestic.size)
  require every i in 0..domestic.size {
    every j in 0..domestic.size { is_added(study, i, j, k, before[j][i], after[j][i]) }
  }

  claim are_halves(study, domestic[..k + 1], after)

  prove every i in 0..domestic.size {
    every j in 0..domestic.size { is_half(study, i, j, domestic[..k + 1], after[j][i]) }
  } by {
    prove is_half(study, i, j, domestic[..k], before[j][i])
      and is_added(study, i, j, k, before[j][i], after[j][i])
  }
}

proof fn halves_add_up(study: Topology, forecast: Forecast, i: Size, j: Size) {
  spec domestic = study.domestic()

  require are_halves(study, domestic, forecast.halves) and i < j < domestic.size

  claim forecast.foresees(study, i, j)

  prove is_half(study, i, j, domestic, forecast.halves[j][i])
    and is_half(study, j, i, domestic, forecast.halves[i][j])
  prove every agreed: Topology {
    every effect: Effect {
      if study.is_peered_in(agreed, domestic[i], domestic[j]) {
        forecast.halves[j][i].of(effect) + forecast.halves[i][j].of(effect)
          == affected(study, agreed, domestic_pairs(study), effect)
      }
    }
  } by {
    peering_keeps_the_networks(study, agreed, domestic[i], domestic[j])
    sums_add_up(study, agreed, domestic[i], domestic[j], domestic, effect)
  }
}

proof fn sums_add_up(
  study: Topology,
  agreed: Topology,
  a: Size,
  b: Size,
  destinations: [Size],
  effect: Effect,
) {
  require agreed.networks == study.networks and agreed.foreign_flags() == study.foreign_flags()
  require a < study.networks.size
    and b < study.networks.size
    and study.graph.is_peered_in(agreed.graph, a, b)
  require every to in destinations { to < study.networks.size }
  claim destinations.sum(to => half(study, agreed, a, b, to, effect))
      + destinations.sum(to => half(study, agreed, b, a, to, effect))
    == affected(study, agreed, pairs_among(study, study.domestic(), destinations), effect)

  if destinations.last() is some(to) {
    earlier = destinations[..destinations.size - 1]
    sums_add_up(study, agreed, a, b, earlier, effect)
    at_most_one_switches(study, agreed, a, b, to, effect)
  }
}

proof fn at_most_one_switches(
  study: Topology,
  agreed: Topology,
  a: Size,
  b: Size,
  to: Size,
  effect: Effect,
) {
  require agreed.networks == study.networks and agreed.foreign_flags() == study.foreign_flags()
  require a < study.networks.size
    and b < study.networks.size
    and study.graph.is_peered_in(agreed.graph, a, b)
  require to < study.networks.size
  claim half(study, agreed, a, b, to, effect) + half(study, agreed, b, a, to, effect)
    == affected(study, agreed, pairs_to(study, study.domestic(), to), effect)

  if not would_switch(study, a, b, to) and not would_switch(study, b, a, to) {
    rerouting.unused_peering_changes_nothing(
      study.graph,
      agreed.graph,
      study.foreign_flags(),
      to,
      a,
      b,
    )
    prove every from in study.domestic() {
      not surveys.has_effect(study, agreed, pair_at(study, from, to), effect)
    } by {
      fate_by_way(study, from, to)
      fate_by_way(agreed, from, to)
    }
  }
}
