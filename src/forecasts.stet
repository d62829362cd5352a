// Counts what each possible peering between two domestic networks would do, all in one pass.
part proofs/forecasts

import ./pairs { Pair }
import ./regions { Cone, Region }
import ./rerouting { Outlook, TrueWay, Way, exact, switches, true_ways }
import ./surveys {
  Effect, Fate, Totals, affected, domestic_pairs, fate_of, pair_at, pairs_among, pairs_to,
}
import ./topology { Topology }

// There's one of these for each domestic pair, so the counts are small to save memory.
pub data Effects { brought_home: u32 = 0, sent_abroad: u32 = 0, newly_connected: u32 = 0 }

pub spec fn Effects.of(self, effect: Effect) -> Int {
  match effect {
    :brought_home => @brought_home
    :sent_abroad => @sent_abroad
    :newly_connected => @newly_connected
  }
}

fn Effects.plus(self, other: Effects) -> Effects {
  claim every effect: Effect { result.of(effect) == @of(effect) + other.of(effect) }

  Effects {
    brought_home: @brought_home + other.brought_home,
    sent_abroad: @sent_abroad + other.sent_abroad,
    newly_connected: @newly_connected + other.newly_connected,
  }
}

// `halves[j][i]` is what comes of the top of cone i switching to the routes of the top of cone j.
pub type Forecast { pub readonly totals: Totals, halves: List<List<Effects>> }

// It has the counts that a preview is claimed to have, for the tops of cones i and j.
pub spec fn Forecast.foresees(self, study: Topology, i: Size, j: Size) -> Bool {
  opaque
  domestic = study.domestic()
  i < j < min(domestic.size, @halves.size)
    and j < min(@halves[i].size, @halves[j].size)
    and every agreed: Topology {
      if study.is_peered_in(agreed, domestic[i], domestic[j]) {
        every effect: Effect {
          @halves[j][i].of(effect) + @halves[i][j].of(effect)
            == affected(study, agreed, domestic_pairs(study), effect)
        }
      }
    }
}

// Returns the counts for a peering of the tops of cones i and j. For any one destination, at most
// one of the two would switch.
pub fn Forecast.effects(self, i: Size, j: Size) -> Effects { @halves[j][i].plus(@halves[i][j]) }

pub fn Forecast.new(region: Region) -> Forecast {
  spec study = region.study
  spec domestic = study.domestic()
  claim result.totals.are_of(study, domestic_pairs(study))
  claim every j in 0..domestic.size {
    every i in 0..j { result.foresees(study, i, j) }
  } by {
    halves_add_up(study, result, i, j)
  }

  cones = region.cones
  var outlook = Outlook(region.study.graph, region.foreign), totals = Totals {}
  var halves = List.filled(cones.size, List.filled(cones.size, Effects {}))
  spec var seen = List<Pair>()
  prove are_halves(study, domestic[..0], halves)
  for k, ways in region.ways {
    invariant seen == pairs_among(study, domestic, domestic[..k]) and totals.are_of(study, seen)

    spec to = domestic[k]
    outlook.load(region.networks, ways)
    prove cones[k].top == to and outlook.knows(to, region.networks)
    for i, cone in cones {
      invariant seen
        == pairs_among(study, domestic, domestic[..k]) + pairs_to(study, domestic[..i], to)
      invariant totals.are_of(study, seen)

      proof surveys.one_more_source(study, domestic, i, to)
      prove cone.top == domestic[i]
        and region.networks.has(cone.top)
        and (i == k) == (cone.top == to)
      if i == k { continue }
      proof surveys.one_more_pair(study, study, seen, pair_at(study, cone.top, to))
      proof fate_by_way(study, cone.top, to)
      spec seen += [pair_at(study, cone.top, to)]
      totals.count(fate(outlook.now[cone.top]))
    }

    spec earlier = halves
    add_destination(edit halves, edit outlook, region, k)
    proof one_more_destination(study, k, earlier, halves)
  }

  Forecast { totals, halves }
}

// The outlook has been loaded with the ways to the top of cone k.
fn add_destination(
  edit halves: List<List<Effects>>,
  edit outlook: Outlook,
  region: Region,
  k: Size,
) {
  spec study = region.study
  spec size = region.cones.size
  proved require is_loaded(outlook, region, k) and is_square(halves, size)
  claim identical(outlook.graph, old outlook.graph) and outlook.foreign == old outlook.foreign
  claim is_square(halves, size) and every i in 0..size {
    every j in 0..size { is_added(study, i, j, k, old halves[j][i], halves[j][i]) }
  }

  cones = region.cones
  var sharing = List<Size>()
  for j, cone in cones {
    invariant every other in sharing { other < j }
    invariant rerouting.are_distinct(sharing)
    invariant every other in 0..j {
      sharing.has(other) == outlook.has_customer_route(cones[other].top)
    }

    if outlook.has_customer_route(cone.top) { sharing.push(j) }
  }

  for i, cone in cones {
    invariant identical(outlook.graph, old outlook.graph) and outlook.foreign == old outlook.foreign
    invariant outlook.now == old outlook.now and is_square(halves, size)
    invariant every n in 0..size {
      every j in 0..size {
        if n < i {
          is_added(study, n, j, k, old halves[j][n], halves[j][n])
        } else {
          halves[j][n] == old halves[j][n]
        }
      }
    }

    prove is_loaded(outlook, region, k)
    proof nothing_is_added(outlook, region, k, i)
    if outlook.has_customer_route(cone.top) { continue }
    outlook.focus_on(cone.top, cone.networks)
    prove is_loaded(outlook, region, k)
    spec earlier = halves
    for at, j in sharing {
      invariant is_square(halves, size)
      invariant every n in 0..size {
        every other in 0..size {
          if n == i and sharing[..at].has(other) {
            is_added(study, i, other, k, earlier[other][i], halves[other][i])
          } else {
            halves[other][n] == earlier[other][n]
          }
        }
      }

      if outlook.would_switch(cone.top, cones[j].top) {
        halves[j][i] = halves[j][i].plus(effects_on(cone.sources, outlook, cones[j].top))
        proof effects_are_added(outlook, region, k, i, j, earlier[j][i], halves[j][i])
      }
    }
  }
}

fn effects_on(sources: [Size], outlook: Outlook, peer: Size) -> Effects {
  claim every effect: Effect {
    result.of(effect) == count_affected(outlook, peer, sources, effect)
  }

  var effects = Effects {}
  for at, source in sources {
    invariant every effect: Effect {
      effects.of(effect) == count_affected(outlook, peer, sources[..at], effect)
    }

    (before, after) = (fate(outlook.now[source]), fate(outlook.way_after(peer, source)))
    match surveys.effect_of(before, after) else continue {
      :brought_home => effects.brought_home += 1
      :sent_abroad => effects.sent_abroad += 1
      :newly_connected => effects.newly_connected += 1
    }
  }

  effects
}

fn fate(way: Way?) -> Fate {
  claim result == true_fate(exact(way))

  found = way else return :unreachable
  if found.leaves { :abroad } else { :at_home }
}
