// The part of a study where domestic peerings can make a difference, and its routes to each
// domestic network. The rest may be far larger, so it's searched only once, however many steps a
// plan has.
import error
import ./rerouting { Outlook, Way }
import ./topology { Topology }

// For each domestic destination, the whole graph is searched once, and each cone twice for each of
// a plan's 20 steps. At this limit a plan takes up to about 40 s, and up to 350 MB.
const max_effort = 600_000_000
const cone_weight = 40

// A domestic network and those below it. `sources` are the domestic ones among them.
pub data Cone { top: Size, networks: List<Size>, sources: List<Size> }

pub type Region {
  pub readonly study: Topology,
  pub readonly foreign: List<Bool>,
  pub readonly cones: List<Cone>,  // one for each domestic network, in order

  // The cones' networks and their providers. `ways[k]` has their ways to the top of `cones[k]`.
  pub readonly networks: List<Size>,
  pub readonly ways: List<List<Way?>>,
}

pub fn Region.new(take study: Topology) -> Region {
  (domestic, foreign) = (study.domestic(), study.foreign_flags())
  cones = cones_of(study, domestic)
  var reached = Set<Size>()
  for cone in cones {
    for network in cone.networks {
      reached.add(network)
      reached.extend(study.graph.listeners(network, :customer))
    }
  }

  networks = reached.keys()
  ways =
    domestic.map(to => rerouting.ways_to(study.graph, foreign, to, networks))
  Region { study, foreign, cones, networks, ways }
}

// Refuses a study that's too large, as soon as that shows and before any routes are searched.
fn cones_of(study: Topology, domestic: [Size]) -> List<Cone> {
  var cones = List<Cone>(), size = study.networks.size + study.graph.links.size
  for top in domestic {
    networks = study.graph.cone(top)
    size += cone_weight
      * networks.sum(network => 1 + study.graph.listeners(network, :customer).size)
    if domestic.size * size > max_effort {
      fail error.new(
        422,
        "{domestic.size} domestic networks with these links are too many to rank",
        code: "too_large",
      )
    }

    cones.push(Cone { top, sources: domestic.filter(source => networks.has(source)), networks })
  }

  cones
}

// Makes peers of the tops of `cones[i]` and `cones[j]`.
pub fn Region.add_peering(edit self, i: Size, j: Size) {
  var outlook = Outlook(@study.graph, @foreign)
  for edit ways in @ways {
    outlook.load(@networks, ways)
    (own, other) = if outlook.has_customer_route(@cones[i].top) { (j, i) } else { (i, j) }
    (top, peer) = (@cones[own].top, @cones[other].top)
    if outlook.would_switch(top, peer) {
      outlook.focus_on(top, @cones[own].networks)
      ways = @networks.map(network => outlook.way_after(peer, network))
    }
  }

  @study = @study.with_peering(@cones[i].top, @cones[j].top)
}
