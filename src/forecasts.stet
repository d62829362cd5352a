// Counts what each possible peering between two domestic networks would do, all in one pass.
import ./regions { Cone, Region }
import ./rerouting { Outlook, Way }
import ./surveys { Fate, Totals }

// There's one of these for each domestic pair, so the counts are small to save memory.
pub data Effects { brought_home: u32 = 0, sent_abroad: u32 = 0, newly_connected: u32 = 0 }

fn Effects.plus(self, other: Effects) -> Effects {
  Effects {
    brought_home: @brought_home + other.brought_home,
    sent_abroad: @sent_abroad + other.sent_abroad,
    newly_connected: @newly_connected + other.newly_connected,
  }
}

// `halves[j][i]` is what comes of the top of cone i switching to the routes of the top of cone j.
pub type Forecast { pub readonly totals: Totals, halves: List<List<Effects>> }

// Returns the counts for a peering of the tops of cones i and j. For any one destination, at most
// one of the two would switch.
pub fn Forecast.effects(self, i: Size, j: Size) -> Effects { @halves[j][i].plus(@halves[i][j]) }

pub fn Forecast.new(region: Region) -> Forecast {
  cones = region.cones
  var outlook = Outlook(region.study.graph, region.foreign), totals = Totals {}
  var halves = List.filled(cones.size, List.filled(cones.size, Effects {}))
  for k, ways in region.ways {
    outlook.load(region.networks, ways)
    for i, cone in cones {
      if i != k { totals.count(fate(outlook.now[cone.top])) }
    }

    add_destination(edit halves, edit outlook, cones)
  }

  Forecast { totals, halves }
}

fn add_destination(edit halves: List<List<Effects>>, edit outlook: Outlook, cones: [Cone]) {
  var sharing = List<Size>()
  for j, cone in cones {
    if outlook.has_customer_route(cone.top) { sharing.push(j) }
  }

  for i, cone in cones {
    if outlook.has_customer_route(cone.top) { continue }
    outlook.focus_on(cone.top, cone.networks)
    for j in sharing {
      if outlook.would_switch(cone.top, cones[j].top) {
        halves[j][i] = halves[j][i].plus(effects_on(cone.sources, outlook, cones[j].top))
      }
    }
  }
}

fn effects_on(sources: [Size], outlook: Outlook, peer: Size) -> Effects {
  var effects = Effects {}
  for source in sources {
    (before, after) = (fate(outlook.now[source]), fate(outlook.way_after(peer, source)))
    match surveys.effect_of(before, after) else continue {
      :brought_home => effects.brought_home += 1
      :sent_abroad => effects.sent_abroad += 1
      :newly_connected => effects.newly_connected += 1
    }
  }

  effects
}

fn fate(way: Way?) -> Fate {
  found = way else return :unreachable
  if found.leaves { :abroad } else { :at_home }
}
