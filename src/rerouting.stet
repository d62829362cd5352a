// Works out what a new peering would do to the routes to one destination, without another search of
// the whole graph.
//
// A peer only shares its customers' routes, and only passes a peer's route down. So if b has a
// route through a customer and a prefers that to its own, just the networks below a can change.
// Each of those then takes either its best way through a, or its best way around a. Those two don't
// depend on who b is, so they're found once for all of a's possible peers.
import ./graph { Graph, Via }
import ./routing { Routes }

// A route, and whether its path has a foreign network. Millions may be kept, so it's small.
pub data Way { via: Via, hops: u32, next: u32, leaves: Bool }

pub fn ways_of(routes: Routes, foreign: [Bool], networks: [Size]) -> List<Way?> {
  leaves = routes.pass_through(foreign)
  networks.map(network => {
    route = try routes.from(network)
    Way { via: route.via, hops: u32(route.hops), next: u32(route.next), leaves: leaves[network] }
  })
}

fn Way.beats(self, other: Way) -> Bool {
  (Int(@via), @hops, @next) < (Int(other.via), other.hops, other.next)
}

// Whether a network has no way through a customer or a peer, and so takes what its providers offer.
fn depends_on_providers(way: Way?) -> Bool { way is none or way?.via == :provider }

// Its lists have a place for every network, but it only reads those of a cone and their providers.
// So one Outlook serves for many destinations in turn, at no cost for the rest of the graph.
pub type Outlook {
  graph: read Graph,
  foreign: [Bool],
  pub readonly now: List<Way?>,

  // The network that would get a new peer, and those below it that depend on their providers.
  top: Size,
  below: List<Size>,

  // A way through `top` is only counted as far as that network.
  around: List<Way?>,
  through: List<Way?>,
  wins_tie: List<Bool>,
}

pub fn Outlook.new(graph: Graph, foreign: [Bool]) -> Outlook {
  no_ways: List<Way?> = List.filled(graph.size(), none)
  Outlook {
    graph,
    foreign,
    now: no_ways,
    top: 0,
    below: [],
    around: no_ways,
    through: no_ways,
    wins_tie: List.filled(graph.size(), false),
  }
}

// Turns to another destination, to which `networks` have these ways.
pub fn Outlook.load(edit self, networks: [Size], ways: [Way?]) {
  for at, network in networks {
    @now[network] = ways[at]
    @around[network] = ways[at]
  }
}

pub fn Outlook.has_customer_route(self, network: Size) -> Bool { @now[network]?.via == :customer }

// Whether `network` would give up its way for the one that a new `peer` shared.
pub fn Outlook.would_switch(self, network: Size, peer: Size) -> Bool {
  theirs = @now[peer] else return false
  if theirs.via != :customer { return false }
  held = @now[network] else return true
  Way { ..theirs, via: :peer, hops: theirs.hops + 1, next: u32(peer) }.beats(held)
}

// Gets ready to try new peers for `top`. `cone` has all the networks below it. This takes time in
// proportion to those networks and their links to providers, however large the graph is.
pub fn Outlook.focus_on(edit self, top: Size, cone: [Size]) {
  for network in @below {
    @around[network] = @now[network]
    @through[network] = none
  }

  @around[@top] = @now[@top]
  @through[@top] = none

  @top = top
  @below = cone.filter(network => network != top and depends_on_providers(@now[network]))
  @around[top] = none
  @through[top] = Way { via: :peer, hops: 0, next: u32(top), leaves: @foreign[top] }
  settle(edit @around, @graph, @foreign, @now, top, @below)
  settle(edit @through, @graph, @foreign, @now, top, @below)

  // If both ways start with the same provider, that one has the same tie to break.
  @below.sort_by(network => @through[network]?.hops else 0)
  for network in @below {
    if @through[network] is some(through) and @around[network] is some(around) {
      @wins_tie[network] = if through.next == around.next {
        @wins_tie[through.next]
      } else {
        through.next < around.next
      }
    }
  }
}

// Returns the way that `source` would take if `top` switched to that of a new `peer`.
pub fn Outlook.way_after(self, peer: Size, source: Size) -> Way? {
  theirs = @now[peer] else panic("the peer has a route to share")
  through = @through[source] else return @around[source]
  hops = through.hops + 1 + theirs.hops
  if @around[source] is some(around)
      and (around.hops < hops or (around.hops == hops and not @wins_tie[source])) {
    return around
  }

  Way {
    via: through.via,
    hops,
    next: if source == @top { u32(peer) } else { through.next },
    leaves: through.leaves or theirs.leaves,
  }
}

data Found { network: Size, way: Way }

fn is_shorter(one: Found, other: Found) -> Bool { one.way.hops < other.way.hops }

// Has each of `below` choose among its providers afresh. The shortest ways are passed on first, so
// each network only does that once, even in a ring.
fn settle(
  edit ways: List<Way?>,
  graph: Graph,
  foreign: [Bool],
  now: [Way?],
  top: Size,
  below: [Size],
) {
  for network in below { ways[network] = none }

  var waiting = Heap<Found>()
  for network in below {
    for provider in graph.listeners(network, :customer) {
      offer(edit ways, edit waiting, foreign, provider, network)
    }
  }

  while waiting.pop(is_shorter) is some(found) {
    if ways[found.network] != found.way { continue }
    for customer in graph.listeners(found.network, :provider) {
      if customer != top and depends_on_providers(now[customer]) {
        offer(edit ways, edit waiting, foreign, found.network, customer)
      }
    }
  }
}

fn offer(
  edit ways: List<Way?>,
  edit waiting: Heap<Found>,
  foreign: [Bool],
  provider: Size,
  customer: Size,
) {
  theirs = ways[provider] else return
  way = Way {
    via: :provider,
    hops: theirs.hops + 1,
    next: u32(provider),
    leaves: theirs.leaves or foreign[customer],
  }

  if ways[customer] is some(held) and (held == way or held.beats(way)) { return }

  ways[customer] = way
  waiting.push(Found { network: customer, way }, is_shorter)
}
