// Goes through all the domestic pairs.
import json { Json }
import ./graph { Graph }
import ./pairs { Pager, Pair, Window }
import ./routing { Routes }
import ./terms { Asn, Country }
import ./topology { Prediction, Topology }

// What becomes of the traffic from one network to another.
pub type Fate = at_home | abroad | unreachable

// Returns the fate of each network's traffic to the destination of `routes`.
fn fates(routes: Routes, is_foreign: [Bool]) -> List<Fate> {
  require is_foreign.size == routes.size()
  claim result.size == routes.size()
  claim every source, fate in result {
    fate == match routes.path(source) {
      none => Fate.unreachable
      some(path) => if path.any(network => is_foreign[network]) { :abroad } else { :at_home }
    }
  }

  leaves = routes.pass_through(is_foreign)
  List.filled_by(routes.size(), source => {
    if routes.from(source) is none {
      Fate.unreachable
    } else if leaves[source] {
      :abroad
    } else {
      :at_home
    }
  })
}

// How many domestic pairs meet each fate.
pub data Totals { at_home: Int = 0, abroad: Int = 0, unreachable: Int = 0 }
pub Totals is Json

fn Totals.count(edit self, fate: Fate) {
  match fate {
    :at_home => @at_home += 1
    :abroad => @abroad += 1
    :unreachable => @unreachable += 1
  }
}

fn pair_of(study: Topology, from: Size, to: Size) -> Pair {
  Pair { from: study.networks[from].asn, to: study.networks[to].asn }
}

// ## Detours

// Why the traffic leaves. Either no allowed path stays at home, or one does, but some network on it
// prefers another route.
pub type Reason = no_domestic_path | domestic_path_not_preferred

pub data Detour { from: Asn, to: Asn, path: List<Asn>, abroad: List<Country>, reason: Reason }
pub data Detours { totals: Totals, items: List<Detour>, next: Text? }
pub Detours is Json

pub fn detours(study: Topology, window: Window) -> Detours {
  (domestic, is_foreign) = (study.domestic(), study.foreign_flags())
  study.check_effort(domestic.size)

  domestic_graph = without_foreign_links(study.graph, is_foreign)
  var totals = Totals {}, pager = Pager(window), items = List<Detour>()
  for to in domestic {
    routes = routing.routes_to(study.graph, to)
    found = fates(routes, is_foreign)
    var listed = List<Size>()
    for from in domestic {
      if from == to { continue }
      totals.count(found[from])
      if found[from] == :abroad and pager.admits(pair_of(study, from, to)) { listed.push(from) }
    }

    if listed.is_empty() { continue }
    at_home = routing.routes_to(domestic_graph, to)
    for from in listed { items.push(explain(study, routes, at_home, from)) }
  }

  Detours { totals, items, next: pager.next() }
}

fn without_foreign_links(whole: Graph, is_foreign: [Bool]) -> Graph {
  var kept = Graph(whole.size())
  for link in whole.links {
    if not is_foreign[link.a] and not is_foreign[link.b] { kept.add(link) }
  }

  kept
}

fn explain(study: Topology, routes: Routes, at_home: Routes, from: Size) -> Detour {
  proved require study.gives(routes)

  predicted = study.describe(routes, from)
  Detour {
    from: predicted.from,
    to: predicted.to,
    path: predicted.path else panic("a detour has a path"),
    abroad: predicted.abroad,
    reason: if at_home.from(from) is none {
      :no_domestic_path
    } else {
      :domestic_path_not_preferred
    },
  }
}

// ## Previews

// A peering can also do harm, if the new peer reaches a domestic network through a foreign
// customer.
pub type Effect = brought_home | sent_abroad | newly_connected

table effect_of(before: Fate, after: Fate) -> Effect? {
  :abroad      | :at_home            => :brought_home
  :at_home     | :abroad             => :sent_abroad
  :unreachable | :at_home or :abroad => :newly_connected
  _            | _                   => none
}

pub data Change { effect: Effect, before: Prediction, after: Prediction }

pub data Preview {
  brought_home: Int = 0,
  sent_abroad: Int = 0,
  newly_connected: Int = 0,
  before: Totals = Totals {},
  after: Totals = Totals {},
  items: List<Change> = [],
  next: Text? = none,
}

pub Preview is Json

// Says what would become of the domestic pairs if a and b, who have no relationship, were peers.
pub fn preview(study: Topology, a: Size, b: Size, window: Window) -> Preview {
  (domestic, is_foreign) = (study.domestic(), study.foreign_flags())
  study.check_effort(2 * domestic.size)

  agreed = study.with_peering(a, b)
  var preview = Preview {}, pager = Pager(window)
  for to in domestic {
    (routes_before, routes_after) =
      (routing.routes_to(study.graph, to), routing.routes_to(agreed.graph, to))
    (before, after) = (fates(routes_before, is_foreign), fates(routes_after, is_foreign))
    for from in domestic {
      if from == to { continue }
      preview.before.count(before[from])
      preview.after.count(after[from])

      effect = effect_of(before[from], after[from]) else continue
      match effect {
        :brought_home => preview.brought_home += 1
        :sent_abroad => preview.sent_abroad += 1
        :newly_connected => preview.newly_connected += 1
      }

      if pager.admits(pair_of(study, from, to)) {
        preview.items.push(Change {
          effect,
          before: study.describe(routes_before, from),
          after: agreed.describe(routes_after, from),
        })
      }
    }
  }

  preview.next = pager.next()
  preview
}
