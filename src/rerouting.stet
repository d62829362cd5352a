// Works out what a new peering would do to the routes to one destination, without another search of
// the whole graph.
//
// A peer only shares its customers' routes, and only passes a peer's route down. So if b has a
// route through a customer and a prefers that to its own, just the networks below a can change.
// Each of those then takes either its best way through a, or its best way around a. Those two don't
// depend on who b is, so they're found once for all of a's possible peers.
import ./graph { Graph }
import ./routing { Route, Routes }

// A route, and whether its path has a foreign network.
pub data Way { hops: Size, next: Size, leaves: Bool }

pub type Outlook {
  pub readonly routes: read Routes,
  foreign: [Bool],
  pub readonly now: List<Way?>,

  // The network that would get a new peer, and those below it that depend on their providers.
  pub readonly top: Size,
  below: List<Size>,

  // A way through `top` is only counted as far as that network.
  around: List<Way?>,
  through: List<Way?>,
  wins_tie: List<Bool>,
}

pub fn Outlook.new(routes: Routes, foreign: [Bool]) -> Outlook {
  leaves = routes.pass_through(foreign)
  now = List.filled_by(routes.size(), network => {
    routes.from(network)
      .map(route => Way { hops: route.hops, next: route.next, leaves: leaves[network] })
  })

  Outlook {
    routes,
    foreign,
    now,
    top: routes.destination,
    below: [],
    around: now,
    through: List.filled(routes.size(), none),
    wins_tie: List.filled(routes.size(), false),
  }
}

pub fn has_customer_route(routes: Routes, network: Size) -> Bool {
  routes.from(network) is some(route) and route.via == :customer
}

// Whether `network` would give up its route for the one that a new `peer` shared.
pub fn would_switch(routes: Routes, network: Size, peer: Size) -> Bool {
  theirs = routes.from(peer) else return false
  if theirs.via != :customer { return false }
  held = routes.from(network) else return true
  Route { via: :peer, hops: theirs.hops + 1, next: peer }.beats(held)
}

// Whether it has no route through a customer or a peer, and so takes what its providers offer.
fn depends_on_providers(routes: Routes, network: Size) -> Bool {
  route = routes.from(network) else return true
  route.via == :provider
}

// Gets ready to try new peers for `top`. `cone` has all the networks below it. This takes time in
// proportion to those networks and their links to providers, however large the graph is.
pub fn Outlook.focus_on(edit self, top: Size, cone: [Size]) {
  for network in @below {
    @around[network] = @now[network]
    @through[network] = none
  }

  @around[@top] = @now[@top]
  @through[@top] = none

  @top = top
  @below = cone.filter(network => network != top and depends_on_providers(@routes, network))
  @around[top] = none
  @through[top] = Way { hops: 0, next: top, leaves: @foreign[top] }
  settle(edit @around, @routes, @foreign, top, @below)
  settle(edit @through, @routes, @foreign, top, @below)

  // If both ways start with the same provider, that one has the same tie to break.
  @below.sort_by(network => @through[network]?.hops else 0)
  for network in @below {
    if @through[network] is some(through) and @around[network] is some(around) {
      @wins_tie[network] = if through.next == around.next {
        @wins_tie[through.next]
      } else {
        through.next < around.next
      }
    }
  }
}

// Returns the way that `source` would take if `top` switched to the route of a new `peer`.
pub fn Outlook.way_after(self, peer: Size, source: Size) -> Way? {
  offer = @now[peer] else panic("the peer has a route to share")
  through = @through[source] else return @around[source]
  hops = through.hops + 1 + offer.hops
  if @around[source] is some(around)
      and (around.hops < hops or (around.hops == hops and not @wins_tie[source])) {
    return around
  }

  Way {
    hops,
    next: if source == @top { peer } else { through.next },
    leaves: through.leaves or offer.leaves,
  }
}

data Found { network: Size, way: Way }

fn is_shorter(one: Found, other: Found) -> Bool { one.way.hops < other.way.hops }

// Has each of `below` choose among its providers afresh. The shortest ways are passed on first, so
// each network only does that once, even in a ring.
fn settle(edit ways: List<Way?>, routes: Routes, foreign: [Bool], top: Size, below: [Size]) {
  for network in below { ways[network] = none }

  var waiting = Heap<Found>()
  for network in below {
    for provider in routes.graph.listeners(network, :customer) {
      offer(edit ways, edit waiting, foreign, provider, network)
    }
  }

  while waiting.pop(is_shorter) is some(found) {
    if ways[found.network] != found.way { continue }
    for customer in routes.graph.listeners(found.network, :provider) {
      if customer != top and depends_on_providers(routes, customer) {
        offer(edit ways, edit waiting, foreign, found.network, customer)
      }
    }
  }
}

fn offer(
  edit ways: List<Way?>,
  edit waiting: Heap<Found>,
  foreign: [Bool],
  provider: Size,
  customer: Size,
) {
  theirs = ways[provider] else return
  way = Way { hops: theirs.hops + 1, next: provider, leaves: theirs.leaves or foreign[customer] }
  if ways[customer] is some(held)
      and (held == way or (held.hops, held.next) < (way.hops, way.next)) {
    return
  }

  ways[customer] = way
  waiting.push(Found { network: customer, way }, is_shorter)
}
