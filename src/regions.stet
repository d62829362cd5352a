// The part of a study where domestic peerings can make a difference, and its routes to each
// domestic network. The rest may be far larger, so it's searched only once, however many steps a
// plan has.
import ./rerouting { Outlook, Way }
import ./routing
import ./topology { Topology }

// A domestic network and those below it. `sources` are the domestic ones among them.
pub data Cone { top: Size, networks: List<Size>, sources: List<Size> }

pub type Region {
  pub readonly study: Topology,
  pub readonly foreign: List<Bool>,
  pub readonly cones: List<Cone>,  // one for each domestic network, in order

  // The cones' networks and their providers. `ways[k]` has their ways to the top of `cones[k]`.
  pub readonly networks: List<Size>,
  pub readonly ways: List<List<Way?>>,
}

pub fn Region.new(take study: Topology) -> Region {
  (domestic, foreign) = (study.domestic(), study.foreign_flags())
  var cones = List<Cone>(), reached = Set<Size>()
  for top in domestic {
    cone = study.graph.cone(top)
    for network in cone {
      reached.add(network)
      reached.extend(study.graph.listeners(network, :customer))
    }

    cones.push(Cone { top, sources: domestic.filter(source => cone.has(source)), networks: cone })
  }

  networks = reached.keys()
  ways =
    domestic.map(to => rerouting.ways_of(routing.routes_to(study.graph, to), foreign, networks))
  Region { study, foreign, cones, networks, ways }
}

// Makes peers of the tops of `cones[i]` and `cones[j]`.
pub fn Region.add_peering(edit self, i: Size, j: Size) {
  var outlook = Outlook(@study.graph, @foreign)
  for edit ways in @ways {
    outlook.load(@networks, ways)
    (own, other) = if outlook.has_customer_route(@cones[i].top) { (j, i) } else { (i, j) }
    (top, peer) = (@cones[own].top, @cones[other].top)
    if outlook.would_switch(top, peer) {
      outlook.focus_on(top, @cones[own].networks)
      ways = @networks.map(network => outlook.way_after(peer, network))
    }
  }

  @study = @study.with_peering(@cones[i].top, @cones[j].top)
}
