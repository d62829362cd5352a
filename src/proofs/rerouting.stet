// Why the better of each network's two ways is what a new search would find.
part of rerouting

// ## Settling

spec fn is_same_outside(below: [Size], before: [Way?], after: [Way?]) -> Bool {
  after.size == before.size and every network in 0..before.size {
    if not below.has(network) { after[network] == before[network] }
  }
}

// The customer has this provider's way, or one that's better.
spec fn is_heard(foreign: [Bool], ways: [Way?], provider: Size, customer: Size) -> Bool {
  provider < ways.size
    and customer < ways.size
    and customer < foreign.size
    and if ways[provider] is some(theirs) {
      is_as_good(exact(ways[customer]), :provider, theirs.hops + 1, provider)
        and if ways[customer] is some(way)
            and way.next == provider
            and way.hops == theirs.hops + 1 {
              way.leaves == (theirs.leaves or foreign[customer])
            }
    }
}

// Or else the provider's way is waiting to be passed on.
spec fn is_offered(
  foreign: [Bool],
  ways: [Way?],
  waiting: [Found],
  provider: Size,
  customer: Size,
) -> Bool {
  is_heard(foreign, ways, provider, customer)
    or (provider < ways.size
      and ways[provider] is some(way)
      and waiting.has(Found { network: provider, way }))
}

// If it has a way, that's through a provider whose own is shorter.
spec fn leans_on_a_provider(links: [Link], ways: [Way?], network: Size) -> Bool {
  network < ways.size
    and if ways[network] is some(way) {
      way.via == :provider
        and way.next < ways.size
        and is_step(links, network, :provider, way.next)
        and ways[way.next] is some(theirs)
        and way.hops > theirs.hops
    }
}

// What holds all through `settle`, whichever ways are still waiting.
spec fn is_in_hand(links: [Link], below: [Size], ways: [Way?], waiting: [Found]) -> Bool {
  (every found in waiting { below.has(found.network) })
    and every network in below { leans_on_a_provider(links, ways, network) }
}

// It has the best way that its providers offer, if they offer any.
spec fn is_settled(links: [Link], foreign: [Bool], ways: [Way?], network: Size) -> Bool {
  leans_on_a_provider(links, ways, network) and every provider in 0..ways.size {
    if is_step(links, network, :provider, provider) { is_heard(foreign, ways, provider, network) }
  }
}

spec fn breaks_tie(around: [Way?], through: [Way?], wins_tie: [Bool], network: Size) -> Bool {
  if through.get(network) is some(some(one)) and around.get(network) is some(some(other)) {
    if one.next == other.next {
      wins_tie.get(network) == wins_tie.get(one.next)
    } else {
      wins_tie.get(network) == (one.next < other.next)
    }
  } else {
    true
  }
}

// ## Choosing between the two ways

// `theirs` is the new peer's way. That's the next hop only for the top, which passes it as `peer`.
spec fn better_way(
  around: TrueWay?,
  through: TrueWay?,
  wins_tie: Bool,
  peer: Size?,
  theirs: TrueWay,
) -> TrueWay? {
  way = through else return around
  hops = way.hops + 1 + theirs.hops
  if around is some(other) and (other.hops < hops or (other.hops == hops and not wins_tie)) {
    return around
  }

  TrueWay { via: way.via, hops, next: peer else way.next, leaves: way.leaves or theirs.leaves }
}

// If neither of two new peers would switch, nothing changes for this destination.
pub proof fn unused_peering_changes_nothing(
  graph: Graph,
  agreed: Graph,
  foreign: [Bool],
  to: Size,
  a: Size,
  b: Size,
) {
  require to < graph.size()
    and a < graph.size()
    and b < graph.size()
    and foreign.size == graph.size()
  require graph.is_peered_in(agreed, a, b)

  spec before = true_ways(graph, foreign, to)

  require not switches(before[a], b, before[b]) and not switches(before[b], a, before[a])

  claim true_ways(agreed, foreign, to) == before

  true_ways_are_stable(graph, foreign, to)

  stable_ways_are_true(agreed, foreign, to, before)
}

// If the top would switch, the ways afterward are those that a new search would find.
pub proof fn way_after_is_true(
  outlook: Outlook,
  agreed: Graph,
  to: Size,
  networks: [Size],
  top: Size,
  cone: [Size],
  peer: Size,
) {
  require outlook.knows(to, networks) and networks.has(peer)
  require outlook.graph.is_cone(top, cone) and outlook.graph.surrounds(networks, cone)
  require outlook.is_focused(top, cone) and outlook.graph.is_peered_in(agreed, top, peer)

  spec before = true_ways(outlook.graph, outlook.foreign, to)
  spec after = true_ways(agreed, outlook.foreign, to)

  require switches(before[top], peer, before[peer])

  claim every network in networks { outlook.true_way_after(peer, network) == after[network] }
  claim every network in 0..before.size {
    if not cone.has(network) { after[network] == before[network] }
  }

  true_ways_are_stable(outlook.graph, outlook.foreign, to)
  ways = range_list(0, before.size).map(network => rerouted(outlook, before, peer, network))
  prove outlook.top == top and top < before.size and every network in 0..before.size {
    outlook.below.has(network)
      == (cone.has(network) and network != top and depends_on_providers(outlook.now[network]))
  }

  prove every network in 0..before.size {
    ways[network] == rerouted(outlook, before, peer, network)
  }

  prove every network in 0..before.size { is_placed(outlook, before, network) }
  prove is_trying(outlook, to, before, ways, peer)

  prove every network in 0..ways.size {
    if network != to { is_founded(agreed.links, outlook.foreign, ways, network) }
  } by {
    rerouted_is_founded(outlook, agreed, to, before, ways, peer, network)
  }

  prove every network in 0..ways.size {
    every neighbor in 0..ways.size {
      every via: Via { is_content(agreed.links, ways, network, via, neighbor) }
    }
  } by {
    rerouted_is_content(outlook, agreed, to, before, ways, peer, network, via, neighbor)
  }

  prove is_placed(outlook, before, to) and ways[to] == before[to]
  stable_ways_are_true(agreed, outlook.foreign, to, ways)
}

spec fn is_moved(outlook: Outlook, network: Size) -> Bool {
  network == outlook.top or outlook.below.has(network)
}

spec fn rerouted(outlook: Outlook, before: [TrueWay?], peer: Size, network: Int) -> TrueWay? {
  if not 0 <= network < min(before.size, outlook.now.size) { return none }
  if is_moved(outlook, network) { outlook.true_way_after(peer, network) } else { before[network] }
}

// A network is below just if it depends on its providers, wherever one of those has moved.
spec fn is_placed(outlook: Outlook, before: [TrueWay?], network: Size) -> Bool {
  before.size == outlook.now.size
    and network < before.size
    and if outlook.below.has(network) {
      network != outlook.top
        and (before[network] is none or before[network]?.via == :provider)
        and is_settled(outlook.graph.links, outlook.foreign, outlook.around, network)
        and is_settled(outlook.graph.links, outlook.foreign, outlook.through, network)
        and breaks_tie(outlook.around, outlook.through, outlook.wins_tie, network)
        and every provider in 0..before.size {
          if is_step(outlook.graph.links, network, :provider, provider) {
            exact(outlook.now[provider]) == before[provider]
          }
        }
    } else if network != outlook.top
        and (before[network] is none or before[network]?.via == :provider) {
          every provider in 0..before.size {
            if is_step(outlook.graph.links, network, :provider, provider) {
              not is_moved(outlook, provider)
            }
          }
        } else {
          true
        }
}

// What the lemmas below have in common.
spec fn is_trying(
  outlook: Outlook,
  to: Size,
  before: [TrueWay?],
  ways: [TrueWay?],
  peer: Size,
) -> Bool {
  top = outlook.top
  before.size == outlook.now.size
    and ways.size == before.size
    and top < before.size
    and peer < before.size
    and are_stable(outlook.graph.links, outlook.foreign, to, before)
    and exact(outlook.now[peer]) == before[peer]
    and switches(before[top], peer, before[peer])
    and outlook.around[top] is none
    and exact(outlook.through[top])
      == TrueWay { via: :peer, hops: 0, next: top, leaves: outlook.foreign[top] }
    and (every network in 0..before.size { is_placed(outlook, before, network) })
    and every network in 0..before.size {
      ways[network] == rerouted(outlook, before, peer, network)
    }
}

proof fn rerouted_is_founded(
  outlook: Outlook,
  agreed: Graph,
  to: Size,
  before: [TrueWay?],
  ways: [TrueWay?],
  peer: Size,
  network: Size,
) {
  require is_trying(outlook, to, before, ways, peer)
    and outlook.graph.is_peered_in(agreed, outlook.top, peer)
  require network < ways.size and network != to
  claim is_founded(agreed.links, outlook.foreign, ways, network)

  (links, foreign) = (outlook.graph.links, outlook.foreign)
  prove is_placed(outlook, before, network)
    and ways[network] == rerouted(outlook, before, peer, network)
  prove before[peer] is some(theirs) and theirs.hops >= 0
  if network == outlook.top { return }

  if ways[network] is some(way) {
    if outlook.below.has(network) {
      prove way.via == :provider
        and way.next < ways.size
        and is_step(links, network, :provider, way.next)

      // Its provider makes the same choice, or else the other way would be the better here too.
      prove is_heard(foreign, outlook.around, way.next, network)
      prove is_heard(foreign, outlook.through, way.next, network)
      prove ways[way.next] == outlook.true_way_after(peer, way.next)
    }
  }
}

proof fn rerouted_is_content(
  outlook: Outlook,
  agreed: Graph,
  to: Size,
  before: [TrueWay?],
  ways: [TrueWay?],
  peer: Size,
  network: Size,
  via: Via,
  neighbor: Size,
) {
  require is_trying(outlook, to, before, ways, peer)
    and outlook.graph.is_peered_in(agreed, outlook.top, peer)
  require network < ways.size and neighbor < ways.size
  claim is_content(agreed.links, ways, network, via, neighbor)

  (links, foreign) = (outlook.graph.links, outlook.foreign)
  prove is_placed(outlook, before, network)
    and ways[network] == rerouted(outlook, before, peer, network)
  prove is_placed(outlook, before, neighbor)
    and ways[neighbor] == rerouted(outlook, before, peer, neighbor)
  prove is_content(links, before, network, via, neighbor)
  if not is_step(links, network, via, neighbor) { return }

  if via == :provider and outlook.below.has(network) {
    prove ways[neighbor] == outlook.true_way_after(peer, neighbor)
  }
}
