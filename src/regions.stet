// The part of a study where domestic peerings can make a difference, and its routes to each
// domestic network. The rest may be far larger, so it's searched only once, however many steps a
// plan has.
import error
import ./graph { Graph, is_step }
import ./rerouting { Outlook, Way, are_distinct, are_true }
import ./topology { Topology }

// For each domestic destination, the whole graph is searched once, and each cone twice for each of
// a plan's 20 steps. At this limit, the worst shapes that were tried took 45 s, or 350 MB of lists.
const max_effort = 600_000_000
const cone_weight = 40

// A domestic network and those below it. `sources` are the domestic ones among them.
pub data Cone { top: Size, networks: List<Size>, sources: List<Size> }

pub type Region {
  pub readonly study: Topology,
  pub readonly foreign: List<Bool>,
  pub readonly cones: List<Cone>,  // one for each domestic network, in order

  // The cones' networks and their providers. `ways[k]` has their ways to the top of `cones[k]`.
  pub readonly networks: List<Size>,
  pub readonly ways: List<List<Way?>>,
}
  claim @foreign == @study.foreign_flags() and are_cones(@study, @cones)
  claim are_distinct(@networks)
    and every cone in @cones { @study.graph.surrounds(@networks, cone.networks) }
  claim @ways.size == @cones.size and every k, cone in @cones {
    are_true(@ways[k], @study.graph, @foreign, cone.top, @networks)
  }

pub spec fn are_cones(study: Topology, cones: [Cone]) -> Bool {
  cones.size == study.domestic().size
    and every k, cone in cones { cone.top == study.domestic()[k] and cone.is_of(study) }
}

pub spec fn Cone.is_of(self, study: Topology) -> Bool {
  study.graph.is_cone(@top, @networks)
    and @sources == study.domestic().filter(source => @networks.has(source))
}

pub fn Region.new(take study: Topology) -> Region {
  claim if succeeds { identical(result.study, old study) }
  claim if (old study).is_too_large_to_survey((old study).domestic().size) { fails }

  (domestic, foreign) = (study.domestic(), study.foreign_flags())
  study.check_survey_effort(domestic.size)

  cones = cones_of(study, domestic)
  networks = surroundings(study.graph, cones)
  var ways = List<List<Way?>>()
  for k, cone in cones {
    invariant ways.size == k and every i, done in cones[..k] {
      are_true(ways[i], study.graph, foreign, done.top, networks)
    }

    ways.push(rerouting.ways_to(study.graph, foreign, cone.top, networks))
  }

  Region { study, foreign, cones, networks, ways }
}

// Refuses a study that's too large, as soon as that shows and before any routes are searched.
fn cones_of(study: Topology, domestic: [Size]) -> List<Cone> {
  proved require domestic == study.domestic()
  claim if succeeds { are_cones(study, result) }

  var cones = List<Cone>(), size = study.networks.size + study.graph.links.size
  for k, top in domestic {
    invariant cones.size == k
      and every i, cone in cones { cone.top == domestic[i] and cone.is_of(study) }

    networks = study.graph.cone(top)
    size += cone_weight
      * networks.sum(network => 1 + study.graph.listeners(network, :customer).size)
    if domestic.size * size > max_effort {
      fail error.new(
        422,
        "{domestic.size} domestic networks with these links are too many to rank",
        code: "too_large",
      )
    }

    cones.push(Cone { top, sources: domestic.filter(source => networks.has(source)), networks })
  }

  cones
}

// Returns the cones' networks and their providers.
fn surroundings(graph: Graph, cones: [Cone]) -> List<Size> {
  claim are_distinct(result) and every cone in cones { graph.surrounds(result, cone.networks) }

  inside = Set.of(cones.flat_map(cone => cone.networks)).keys()
  var reached = Set.of(inside)
  for at, network in inside {
    invariant every done in inside { reached.has(done) }
    invariant every done in inside[..at] {
      every provider in 0..graph.size() {
        if is_step(graph.links, done, :provider, provider) { reached.has(provider) }
      }
    }

    reached.extend(graph.listeners(network, :customer))
  }

  networks = reached.keys()
  prove every network in reached { networks.has(network) }
  networks
}

// Makes peers of the tops of `cones[i]` and `cones[j]`.
pub fn Region.add_peering(edit self, i: Size, j: Size) {
  require i < @cones.size and j < @cones.size
  claim (old @study).is_peered_in(@study, old @cones[i].top, old @cones[j].top)

  agreed = @study.with_peering(@cones[i].top, @cones[j].top)
  prove @study.graph.is_peered_in(agreed.graph, @cones[i].top, @cones[j].top)
  prove @study.graph.is_peered_in(agreed.graph, @cones[j].top, @cones[i].top)
  var outlook = Outlook(@study.graph, @foreign)
  for k in 0..@cones.size {
    invariant identical(outlook.graph, @study.graph) and outlook.foreign == @foreign
    invariant @ways.size == @cones.size and every n, cone in @cones {
      are_true(
        @ways[n],
        if n < k { agreed.graph } else { @study.graph },
        @foreign,
        cone.top,
        @networks,
      )
    }

    spec to = @cones[k].top
    outlook.load(@networks, @ways[k])
    prove outlook.knows(to, @networks)
    (own, other) = if outlook.has_customer_route(@cones[i].top) { (j, i) } else { (i, j) }
    (top, peer) = (@cones[own].top, @cones[other].top)
    prove @networks.has(top) and @networks.has(peer)
    if outlook.would_switch(top, peer) {
      outlook.focus_on(top, @cones[own].networks)
      proof rerouting.way_after_is_true(
        outlook,
        agreed.graph,
        to,
        @networks,
        top,
        @cones[own].networks,
        peer,
      )
      @ways[k] = @networks.map(network => outlook.way_after(peer, network))
    } else {
      proof rerouting.unused_peering_changes_nothing(
        @study.graph, agreed.graph, @foreign, to, top, peer,
      )
    }

    prove are_true(@ways[k], agreed.graph, @foreign, to, @networks)
  }

  prove agreed.domestic() == @study.domestic() and agreed.foreign_flags() == @foreign
  prove every cone in @cones {
    cone.is_of(agreed) and agreed.graph.surrounds(@networks, cone.networks)
  }

  @study = agreed
}
