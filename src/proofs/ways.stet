// A graph has only one set of ways that nobody would change. So to show that ways are those of a
// new search, it's enough to compare each with its neighbors'.
part of rerouting

// Whether `held` is a way that an offer with these fields wouldn't beat.
spec fn is_as_good(held: TrueWay?, via: Via, hops: Int, next: Int) -> Bool {
  held is some(way)
    and (Int(way.via) < Int(via)
      or (way.via == via and (way.hops < hops or (way.hops == hops and way.next <= next))))
}

// If the network has a way, that adds one real link to a way that the neighbor shares.
spec fn is_founded(links: [Link], foreign: [Bool], ways: [TrueWay?], network: Size) -> Bool {
  network < ways.size
    and network < foreign.size
    and if ways[network] is some(way) {
      way.next < ways.size
        and is_step(links, network, way.via, way.next)
        and ways[way.next] is some(theirs)
        and theirs.hops >= 0
        and way.hops == theirs.hops + 1
        and routing.is_shared(theirs.via, way.via)
        and way.leaves == (theirs.leaves or foreign[network])
    }
}

// The network wouldn't gain by switching to this neighbor.
spec fn is_content(
  links: [Link],
  ways: [TrueWay?],
  network: Size,
  via: Via,
  neighbor: Size,
) -> Bool {
  if network < ways.size
      and neighbor < ways.size
      and is_step(links, network, via, neighbor)
      and ways[neighbor] is some(theirs)
      and routing.is_shared(theirs.via, via) {
    is_as_good(ways[network], via, theirs.hops + 1, neighbor)
  } else {
    true
  }
}

spec fn are_stable(links: [Link], foreign: [Bool], to: Size, ways: [TrueWay?]) -> Bool {
  to < ways.size
    and ways.size == foreign.size
    and ways[to] == TrueWay { via: :customer, hops: 0, next: to, leaves: foreign[to] }
    and (every network in 0..ways.size {
      if network != to { is_founded(links, foreign, ways, network) }
    })
    and every network in 0..ways.size {
      every neighbor in 0..ways.size {
        every via: Via { is_content(links, ways, network, via, neighbor) }
      }
    }
}

proof fn true_ways_are_stable(graph: Graph, foreign: [Bool], to: Size) {
  require to < graph.size() and foreign.size == graph.size()
  claim are_stable(graph.links, foreign, to, true_ways(graph, foreign, to))

  (routes, ways) = (routing.routes_to(graph, to), true_ways(graph, foreign, to))
  prove every network in 0..ways.size { ways[network] == true_way(routes, foreign, network) }
  routing.marks_follow_the_next_hop(routes, foreign, to)
  prove every network in 0..ways.size {
    if network != to { is_founded(graph.links, foreign, ways, network) }
  } by {
    routing.marks_follow_the_next_hop(routes, foreign, network)
  }
}

proof fn stable_ways_are_true(graph: Graph, foreign: [Bool], to: Size, ways: [TrueWay?]) {
  require foreign.size == graph.size() and are_stable(graph.links, foreign, to, ways)
  claim ways == true_ways(graph, foreign, to)

  searched = true_ways(graph, foreign, to)
  true_ways_are_stable(graph, foreign, to)
  prove every network in 0..ways.size { ways[network] == searched[network] } by {
    if ways[network] is some(way) {
      agree(graph.links, foreign, to, ways, searched, network, way)
    }

    if searched[network] is some(way) {
      agree(graph.links, foreign, to, searched, ways, network, way)
    }
  }
}

// By induction from the best ways to the worst. A way's next hop has a better one, on which the two
// agree, so each of the two is offered what the other chose.
proof fn agree(
  links: [Link],
  foreign: [Bool],
  to: Size,
  ours: [TrueWay?],
  theirs: [TrueWay?],
  network: Size,
  way: TrueWay,
) {
  require are_stable(links, foreign, to, ours) and are_stable(links, foreign, to, theirs)
  require network < ours.size and ours[network] == way
  decreases (Int(way.via), way.hops)
  claim theirs[network] == way

  if network == to { return }
  if ours[way.next] is some(next) { agree(links, foreign, to, ours, theirs, way.next, next) }

  // So their way is at least as good as ours.
  prove is_content(links, theirs, network, way.via, way.next)
  if theirs[network] is some(other) and theirs[other.next] is some(next) {
    agree(links, foreign, to, theirs, ours, other.next, next)

    // And ours is at least as good as theirs.
    prove is_content(links, ours, network, other.via, other.next)
  }
}

pub proof fn destination_stays(graph: Graph, agreed: Graph, foreign: [Bool], to: Size) {
  require to < graph.size() and foreign.size == graph.size() and agreed.size() == graph.size()
  claim true_ways(agreed, foreign, to)[to] == true_ways(graph, foreign, to)[to]

  true_ways_are_stable(graph, foreign, to)
}
