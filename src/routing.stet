// Works out every network's preferred route to one destination. As in BGP, a network chooses among
// the routes that its neighbors have chosen and are willing to share.
import ./graph { Graph, Via, is_step }

// `next` is the neighbor that gets the traffic. The destination's own route has no hops, and counts
// as a customer's, since it's shared with everyone as those are.
pub data Route { via: Via, hops: Size, next: Size }

// The cheaper kind of neighbor wins, then the shorter route, and then the lower number.
pub fn Route.beats(self, other: Route) -> Bool {
  if @via != other.via { return Int(@via) < Int(other.via) }
  if @hops != other.hops { return @hops < other.hops }
  @next < other.next
}

// Whether a network shares a route that it `learned` with a neighbor who sees it as `seen_as`. It
// carries traffic only if a customer is at one end or the other.
pub fn is_shared(learned: Via, seen_as: Via) -> Bool {
  learned == :customer or seen_as == :provider
}

// `levels[n]` lists the networks whose route has n hops.
data Search { best: List<Route?>, levels: List<List<Size>> }

pub type Routes { graph: read Graph, pub readonly destination: Size, search: Search }

// Takes time in proportion to the size of the graph.
pub fn routes_to(graph: Graph, destination: Size) -> Routes {
  require destination < graph.size()

  var search = Search { best: List.filled(graph.size(), none), levels: [[destination]] }
  search.best[destination] = Route { via: :customer, hops: 0, next: destination }

  // Better routes go first, so a route's kind and length never change once it's been passed on.
  search.spread(graph, :customer)
  search.spread(graph, :peer)
  search.spread(graph, :provider)
  Routes { graph, destination, search }
}

// Finds all the routes through one kind of neighbor, shortest first.
fn Search.spread(edit self, graph: Graph, via: Via) {
  var hops: Size = 0
  while hops < @levels.size {
    for network in copy @levels[hops] { @announce(graph, network, via) }
    hops += 1
  }
}

fn Search.announce(edit self, graph: Graph, network: Size, via: Via) {
  own = @best[network] else panic("a network is only listed once it has a route")
  if not is_shared(own.via, via) { return }

  offer = Route { via, hops: own.hops + 1, next: network }
  for listener in graph.listeners(network, via) { @consider(listener, offer) }
}

fn Search.consider(edit self, network: Size, offer: Route) {
  if @best[network] is some(held) {
    if offer.beats(held) { @best[network] = offer }
    return
  }

  @best[network] = offer
  if offer.hops == @levels.size { @levels.push([]) }
  @levels[offer.hops].push(network)
}

pub fn Routes.from(self, source: Size) -> Route? { @search.best[source] }

// Returns the networks from `source` to the destination, with both ends.
pub fn Routes.path(self, source: Size) -> List<Size>? {
  var route = try @from(source), path: List<Size> = [source]
  while route.hops > 0 {
    path.push(route.next)
    route = @from(route.next) else panic("the next hop has a route of its own")
  }

  path
}
