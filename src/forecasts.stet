// Counts what each possible peering between two domestic networks would do, all in one pass.
import ./rerouting { Outlook, Way }
import ./routing
import ./surveys { Fate, Totals }
import ./topology { Topology }

// There's one of these for each domestic pair, so the counts are small to save memory.
pub data Effects { brought_home: u32 = 0, sent_abroad: u32 = 0, newly_connected: u32 = 0 }

fn Effects.plus(self, other: Effects) -> Effects {
  Effects {
    brought_home: @brought_home + other.brought_home,
    sent_abroad: @sent_abroad + other.sent_abroad,
    newly_connected: @newly_connected + other.newly_connected,
  }
}

// `halves[j][i]` is what comes of `domestic[i]` switching to the routes of `domestic[j]`.
pub type Forecast {
  pub readonly domestic: List<Size>,
  pub readonly totals: Totals,
  halves: List<List<Effects>>,
}

// Returns the counts for a peering of `domestic[i]` and `domestic[j]`. For any one destination, at
// most one of the two would switch.
pub fn Forecast.effects(self, i: Size, j: Size) -> Effects { @halves[j][i].plus(@halves[i][j]) }

// A domestic network, those below it, and which of them all are domestic.
data Cone { top: Size, networks: List<Size>, sources: List<Size> }

fn cone_of(study: Topology, domestic: [Size], top: Size) -> Cone {
  networks = study.graph.cone(top)
  Cone { top, sources: domestic.filter(source => networks.has(source)), networks }
}

pub fn Forecast.new(study: Topology) -> Forecast {
  (domestic, foreign) = (study.domestic(), study.foreign_flags())
  cones = domestic.map(top => cone_of(study, domestic, top))
  var totals = Totals {}
  var halves = List.filled(domestic.size, List.filled(domestic.size, Effects {}))
  for to in domestic {
    routes = routing.routes_to(study.graph, to)
    var outlook = Outlook(routes, foreign)
    for from in domestic {
      if from != to { totals.count(fate(outlook.now[from])) }
    }

    add_destination(edit halves, edit outlook, cones)
  }

  Forecast { domestic, totals, halves }
}

fn add_destination(edit halves: List<List<Effects>>, edit outlook: Outlook, cones: [Cone]) {
  var sharing = List<Size>()
  for j, cone in cones {
    if rerouting.has_customer_route(outlook.routes, cone.top) { sharing.push(j) }
  }

  for i, cone in cones {
    if rerouting.has_customer_route(outlook.routes, cone.top) { continue }
    outlook.focus_on(cone.top, cone.networks)
    for j in sharing {
      if rerouting.would_switch(outlook.routes, cone.top, cones[j].top) {
        halves[j][i] = halves[j][i].plus(effects_on(cone.sources, outlook, cones[j].top))
      }
    }
  }
}

fn effects_on(sources: [Size], outlook: Outlook, peer: Size) -> Effects {
  var effects = Effects {}
  for source in sources {
    (before, after) = (fate(outlook.now[source]), fate(outlook.way_after(peer, source)))
    match surveys.effect_of(before, after) else continue {
      :brought_home => effects.brought_home += 1
      :sent_abroad => effects.sent_abroad += 1
      :newly_connected => effects.newly_connected += 1
    }
  }

  effects
}

fn fate(way: Way?) -> Fate {
  found = way else return :unreachable
  if found.leaves { :abroad } else { :at_home }
}
