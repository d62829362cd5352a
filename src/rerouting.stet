// Works out what a new peering would do to the routes to one destination, without another search of
// the whole graph.
//
// A peer only shares its customers' routes, and only passes a peer's route down. So if b has a
// route through a customer and a prefers that to its own, just the networks below a can change.
// Each of those then takes either its best way through a, or its best way around a. Those two don't
// depend on who b is, so they're found once for all of a's possible peers.
part proofs/rerouting, proofs/ways

import ./graph { Graph, Link, Via, is_step }
import ./routing { Routes }

// A route, and whether its path has a foreign network. Millions may be kept, so it's small.
pub data Way { via: Via, hops: u32, next: u32, leaves: Bool }

// A Way whose length has no limit, for claims.
pub spec data TrueWay { via: Via, hops: Int, next: Size, leaves: Bool }

pub spec fn exact(way: Way?) -> TrueWay? {
  found = way else return none
  TrueWay { via: found.via, hops: found.hops, next: found.next, leaves: found.leaves }
}

spec fn true_way(routes: Routes, foreign: [Bool], network: Int) -> TrueWay? {
  if 0 <= network < routes.size() and routes.from(network) is some(route) {
    TrueWay {
      via: route.via,
      hops: route.hops,
      next: route.next,
      leaves: routes.has_marked(foreign, network),
    }
  } else {
    none
  }
}

// Each network's way, as a search of the whole graph finds it.
pub spec fn true_ways(graph: Graph, foreign: [Bool], to: Size) -> [TrueWay?] {
  opaque

  claim result.size == graph.size()

  if to >= graph.size() { return range_list(0, graph.size()).map(_ => none) }
  routes = routing.routes_to(graph, to)
  range_list(0, graph.size()).map(network => true_way(routes, foreign, network))
}

// Whether these are the true ways of these networks.
pub spec fn are_true(
  ways: [Way?],
  graph: Graph,
  foreign: [Bool],
  to: Size,
  networks: [Size],
) -> Bool {
  ways.size == networks.size and every at, network in networks {
    network < graph.size() and exact(ways[at]) == true_ways(graph, foreign, to)[network]
  }
}

// Returns the ways of just these networks.
pub fn ways_to(graph: Graph, foreign: [Bool], to: Size, networks: [Size]) -> List<Way?> {
  claim are_true(result, graph, foreign, to, networks)

  routes = routing.routes_to(graph, to)
  leaves = routes.pass_through(foreign)
  networks.map(network => {
    route = try routes.from(network)
    Way { via: route.via, hops: u32(route.hops), next: u32(route.next), leaves: leaves[network] }
  })
}

fn Way.beats(self, other: Way) -> Bool {
  (Int(@via), @hops, @next) < (Int(other.via), other.hops, other.next)
}

// Whether a network has no way through a customer or a peer, and so takes what its providers offer.
fn depends_on_providers(way: Way?) -> Bool { way is none or way?.via == :provider }

// Its lists have a place for every network, but it only reads those of a cone and their providers.
// So one Outlook serves for many destinations in turn, at no cost for the rest of the graph.
pub type Outlook {
  pub readonly graph: read Graph,
  pub readonly foreign: [Bool],
  pub readonly now: List<Way?>,

  // The network that would get a new peer, and those below it that depend on their providers.
  top: Size,
  below: List<Size>,

  // A way through `top` is only counted as far as that network. `wins_tie` says whether it's the
  // one that's taken if the two come to the same length.
  around: List<Way?>,
  through: List<Way?>,
  wins_tie: List<Bool>,
}
  claim @foreign.size == @graph.size()
    and @now.size == @graph.size()
    and @wins_tie.size == @now.size
  claim @around.size == @now.size and @through.size == @now.size
  claim every network in 0..@now.size {
    if network != @top and not @below.has(network) {
      @around[network] == @now[network] and @through[network] is none
    }
  }

pub fn Outlook.new(graph: Graph, foreign: [Bool]) -> Outlook {
  require foreign.size == graph.size()
  claim identical(result.graph, graph) and result.foreign == foreign

  no_ways: List<Way?> = List.filled(graph.size(), none)
  Outlook {
    graph,
    foreign,
    now: no_ways,
    top: 0,
    below: [],
    around: no_ways,
    through: no_ways,
    wins_tie: List.filled(graph.size(), false),
  }
}

pub spec fn are_distinct(networks: [Size]) -> Bool {
  every i in 0..networks.size {
    every j in 0..i { networks[i] != networks[j] }
  }
}

// Turns to another destination, to which `networks` have these ways.
pub fn Outlook.load(edit self, networks: [Size], ways: [Way?]) {
  proved require are_distinct(networks)
  claim identical(@graph, old @graph) and @foreign == old @foreign
  claim every at, network in networks {
    network < @now.size and at < ways.size and @now[network] == ways[at]
  }

  for at, network in networks {
    @now[network] = ways[at]
    @around[network] = ways[at]
  }
}

// It has the true way to `to` of each of these networks.
pub spec fn Outlook.knows(self, to: Size, networks: [Size]) -> Bool {
  to < @now.size and every network in networks {
    network < @now.size and exact(@now[network]) == true_ways(@graph, @foreign, to)[network]
  }
}

pub fn Outlook.has_customer_route(self, network: Size) -> Bool { @now[network]?.via == :customer }

// Whether a network would give up the way that it `held`, if it could use a new peer's.
pub spec fn switches(held: TrueWay?, peer: Size, theirs: TrueWay?) -> Bool {
  theirs is some(shared)
    and shared.via == :customer
    and not is_as_good(held, :peer, shared.hops + 1, peer)
}

// Whether `network` would give up its way for the one that a new `peer` shared.
pub fn Outlook.would_switch(self, network: Size, peer: Size) -> Bool {
  require network < @now.size and peer < @now.size
  claim result == switches(exact(@now[network]), peer, exact(@now[peer]))

  theirs = @now[peer] else return false
  if theirs.via != :customer { return false }
  held = @now[network] else return true
  Way { ..theirs, via: :peer, hops: theirs.hops + 1, next: u32(peer) }.beats(held)
}

// It has the best ways around and through `top` for each network of the cone.
pub spec fn Outlook.is_focused(self, top: Size, cone: [Size]) -> Bool {
  opaque
  @top == top
    and top < @now.size
    and (every network in @below { network < @now.size })
    and (every network in 0..@now.size {
      @below.has(network)
        == (cone.has(network) and network != top and depends_on_providers(@now[network]))
    })
    and @around[top] is none
    and exact(@through[top]) == TrueWay { via: :peer, hops: 0, next: top, leaves: @foreign[top] }
    and every network in @below {
      is_settled(@graph.links, @foreign, @around, network)
        and is_settled(@graph.links, @foreign, @through, network)
        and breaks_tie(@around, @through, @wins_tie, network)
    }
}

// Gets ready to try new peers for `top`. `cone` has all the networks below it. This takes time in
// proportion to those networks and their links to providers, however large the graph is.
pub fn Outlook.focus_on(edit self, top: Size, cone: [Size]) {
  proved require @graph.is_cone(top, cone)
  claim identical(@graph, old @graph) and @foreign == old @foreign and @now == old @now
  claim @is_focused(top, cone)

  for at, network in @below {
    invariant every other in 0..@now.size {
      if other != @top and not @below[at..].has(other) {
        @around[other] == @now[other] and @through[other] is none
      }
    }

    @around[network] = @now[network]
    @through[network] = none
  }

  @around[@top] = @now[@top]
  @through[@top] = none

  @top = top
  @below = cone.filter(network => network != top and depends_on_providers(@now[network]))
  @around[top] = none
  @through[top] = Way { via: :peer, hops: 0, next: u32(top), leaves: @foreign[top] }
  settle(edit @around, @graph, @foreign, @now, top, @below)
  settle(edit @through, @graph, @foreign, @now, top, @below)

  // If both ways start with the same provider, that one has the same tie to break.
  @below.sort_by(network => @through[network]?.hops else 0)
  for at, network in @below {
    invariant @wins_tie.size == @now.size

    // A provider is sorted before its customers, so a tie that's been broken stays so.
    invariant every done in @below[..at] { breaks_tie(@around, @through, @wins_tie, done) }

    if @through[network] is some(through) and @around[network] is some(around) {
      @wins_tie[network] = if through.next == around.next {
        @wins_tie[through.next]
      } else {
        through.next < around.next
      }
    }
  }
}

pub spec fn Outlook.true_way_after(self, peer: Size, source: Size) -> TrueWay? {
  if peer < @now.size and source < @now.size and exact(@now[peer]) is some(theirs) {
    better_way(
      exact(@around[source]),
      exact(@through[source]),
      @wins_tie[source],
      if source == @top { peer } else { none },
      theirs,
    )
  } else {
    none
  }
}

// Returns the way that `source` would take if `top` switched to that of a new `peer`.
pub fn Outlook.way_after(self, peer: Size, source: Size) -> Way? {
  claim exact(result) == @true_way_after(peer, source)

  theirs = @now[peer] else panic("the peer has a route to share")
  through = @through[source] else return @around[source]
  hops = through.hops + 1 + theirs.hops
  if @around[source] is some(around)
      and (around.hops < hops or (around.hops == hops and not @wins_tie[source])) {
    return around
  }

  Way {
    via: through.via,
    hops,
    next: if source == @top { u32(peer) } else { through.next },
    leaves: through.leaves or theirs.leaves,
  }
}

data Found { network: Size, way: Way }

fn is_shorter(one: Found, other: Found) -> Bool { one.way.hops < other.way.hops }

// Has each of `below` choose among its providers afresh. The shortest ways are passed on first, so
// each network only does that once, even in a ring.
fn settle(
  edit ways: List<Way?>,
  graph: Graph,
  foreign: [Bool],
  now: [Way?],
  top: Size,
  below: [Size],
) {
  proved require ways.size == graph.size() and foreign.size == ways.size and now.size == ways.size
  proved require every network in below {
    network < ways.size and every customer in 0..ways.size {
      if is_step(graph.links, customer, :provider, network)
          and customer != top
          and depends_on_providers(now[customer]) {
        below.has(customer)
      }
    }
  }

  proved require every network in below { network != top and depends_on_providers(now[network]) }
  claim is_same_outside(below, old ways, ways)
  claim every network in below { is_settled(graph.links, foreign, ways, network) }

  for network in below { ways[network] = none }

  var waiting = Heap<Found>()
  for at, network in below {
    invariant is_in_hand(graph.links, below, ways, waiting.items())

    providers = graph.listeners(network, :customer)
    for i, provider in providers {
      invariant is_in_hand(graph.links, below, ways, waiting.items())
      invariant every done in below[..at] {
        every other in 0..ways.size {
          if is_step(graph.links, done, :provider, other) {
            is_offered(foreign, ways, waiting.items(), other, done)
          }
        }
      }

      invariant every done in providers[..i] {
        is_offered(foreign, ways, waiting.items(), done, network)
      }

      offer(edit ways, edit waiting, foreign, provider, network)
    }
  }

  while waiting.pop(is_shorter) is some(found) {
    invariant is_in_hand(graph.links, below, ways, waiting.items())
    invariant every network in below {
      every provider in 0..ways.size {
        if is_step(graph.links, network, :provider, provider) {
          is_offered(foreign, ways, waiting.items(), provider, network)
        }
      }
    }

    if ways[found.network] != found.way { continue }
    customers = graph.listeners(found.network, :provider)
    for at, customer in customers {
      invariant is_same_outside(below, old ways, ways)
      invariant is_in_hand(graph.links, below, ways, waiting.items())
      invariant every network in below {
        every provider in 0..ways.size {
          if is_step(graph.links, network, :provider, provider)
              and (provider != found.network or customers[..at].has(network)) {
            is_offered(foreign, ways, waiting.items(), provider, network)
          }
        }
      }

      if customer != top and depends_on_providers(now[customer]) {
        offer(edit ways, edit waiting, foreign, found.network, customer)
      }
    }
  }
}

fn offer(
  edit ways: List<Way?>,
  edit waiting: Heap<Found>,
  foreign: [Bool],
  provider: Size,
  customer: Size,
) {
  proved require provider < ways.size and customer < ways.size and foreign.size == ways.size
  proved require if ways[customer] is some(held) { held.via == :provider }
  claim is_offered(foreign, ways, waiting.items(), provider, customer)
  claim every other in 0..ways.size {
    every network in 0..ways.size {
      if is_offered(foreign, old ways, (old waiting).items(), other, network) {
        is_offered(foreign, ways, waiting.items(), other, network)
      }
    }
  }

  claim ways == old ways
    or (ways[customer] is some(way)
      and ways == (old ways).with_item_at(customer, way)
      and way.via == :provider
      and way.next == provider
      and provider != customer
      and ways[provider] is some(theirs)
      and way.hops == theirs.hops + 1
      and if old ways[customer] is some(held) { way.hops <= held.hops })
  claim every found in waiting.items() {
    found.network == customer or (old waiting).items().has(found)
  }

  theirs = ways[provider] else return
  way = Way {
    via: :provider,
    hops: theirs.hops + 1,
    next: u32(provider),
    leaves: theirs.leaves or foreign[customer],
  }

  if ways[customer] is some(held) and (held == way or held.beats(way)) { return }

  ways[customer] = way
  waiting.push(Found { network: customer, way }, is_shorter)
}
