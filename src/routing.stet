// Works out every network's preferred route to one destination. As in BGP, a network chooses among
// the routes that its neighbors have chosen and are willing to share.
part proofs/offers, proofs/parts

import ./graph { Graph, Link, Via, has_one_link_for_each_pair, is_step }

// `next` is the neighbor that gets the traffic. The destination's own route has no hops, and counts
// as a customer's, since it's shared with everyone as those are.
pub data Route { via: Via, hops: Size, next: Size }

// The cheaper kind of neighbor wins, then the shorter route, and then the lower number.
pub fn Route.beats(self, other: Route) -> Bool {
  if @via != other.via { return Int(@via) < Int(other.via) }
  if @hops != other.hops { return @hops < other.hops }
  @next < other.next
}

// Whether a network shares a route that it `learned` with a neighbor who sees it as `seen_as`. It
// carries traffic only if a customer is at one end or the other.
pub fn is_shared(learned: Via, seen_as: Via) -> Bool {
  learned == :customer or seen_as == :provider
}

// ## What makes a set of routes right

// Each route but the destination's adds one real link to a route that the neighbor shares.
spec fn is_sound(links: [Link], destination: Size, best: [Route?]) -> Bool {
  destination < best.size
    and best[destination] == Route { via: :customer, hops: 0, next: destination }
    and every network, found in best {
      if network != destination and found is some(route) {
        route.next < best.size
          and is_step(links, network, route.via, route.next)
          and best[route.next] is some(theirs)
          and route.hops == theirs.hops + 1
          and is_shared(theirs.via, route.via)
      }
    }
}

// Whether `held` is a route that an offer with these fields wouldn't beat.
spec fn is_as_good(held: Route?, via: Via, hops: Int, next: Int) -> Bool {
  held is some(route)
    and (Int(route.via) < Int(via)
      or (route.via == via and (route.hops < hops or (route.hops == hops and route.next <= next))))
}

// Nobody who sees `network` as `via` would gain by switching to its route.
spec fn is_heard(links: [Link], best: [Route?], network: Size, via: Via) -> Bool {
  if network < best.size and best[network] is some(own) and is_shared(own.via, via) {
    every listener in 0..best.size {
      if is_step(links, listener, via, network) {
        is_as_good(best[listener], via, own.hops + 1, network)
      }
    }
  } else {
    true
  }
}

// ## The search

// `levels[n]` lists the networks whose route has n hops.
type Search { best: List<Route?>, levels: List<List<Size>> }
  claim every hops, level in @levels {
    every network in level {
      network < @best.size and @best[network] is some(route) and route.hops == hops
    }
  }
  claim every network, found in @best {
    if found is some(route) {
      route.hops < @levels.size and @levels[route.hops].has(network)
    }
  }
  // No network is listed twice, and no level is empty, so the search has to end.
  claim @levels.sum(level => level.size) == @best.count(found => found is not none)
  claim every level in @levels { level.size > 0 }

// Every network has announced its route to the kinds of neighbor before `via`, and so has each
// whose route is shorter than `hops` to `via`. No route is any further along than that allows.
spec fn has_reached(links: [Link], best: [Route?], via: Via, hops: Int) -> Bool {
  every network, found in best {
    if found is some(route) {
      (Int(route.via) < Int(via) or (route.via == via and route.hops <= hops + 1))
        and every kind: Via {
          if Int(kind) < Int(via) or (kind == via and route.hops < hops) {
            is_heard(links, best, network, kind)
          }
        }
    }
  }
}

// No route was lost or changed, except for a lower `next`. Any new one has this `via` and `hops`.
spec fn has_grown(before: [Route?], after: [Route?], via: Via, hops: Int) -> Bool {
  after.size == before.size and every network in 0..before.size {
    if before[network] is some(was) {
      after[network] is some(now)
        and now.via == was.via
        and now.hops == was.hops
        and now.next <= was.next
    } else {
      if after[network] is some(now) { now.via == via and now.hops == hops }
    }
  }
}

pub type Routes { pub readonly graph: read Graph, pub readonly destination: Size, search: Search }
  claim @search.best.size == @graph.size()
  claim is_sound(@graph.links, @destination, @search.best)
  claim every network in 0..@search.best.size {
    every via: Via { is_heard(@graph.links, @search.best, network, via) }
  }

// Takes time in proportion to the size of the graph.
pub fn routes_to(graph: Graph, destination: Size) -> Routes {
  require destination < graph.size()
  claim never panics
  claim terminates
  claim result.destination == destination and identical(result.graph, graph)

  var best: List<Route?> = List.filled(graph.size(), none)
  best[destination] = Route { via: :customer, hops: 0, next: destination }
  var search = Search { best, levels: [[destination]] }

  // Better routes go first, so a route's kind and length never change once it's been passed on.
  search.spread(graph, destination, :customer)
  search.spread(graph, destination, :peer)
  search.spread(graph, destination, :provider)
  Routes { graph, destination, search }
}

// Finds all the routes through one kind of neighbor, shortest first.
fn Search.spread(edit self, graph: Graph, destination: Size, via: Via) {
  proved require @best.size == graph.size() and is_sound(graph.links, destination, @best)
  proved require has_reached(graph.links, @best, via, 0)
  claim @best.size == graph.size() and is_sound(graph.links, destination, @best)
  claim has_reached(graph.links, @best, via, @levels.size)

  var hops: Size = 0
  while hops < @levels.size {
    decreases @best.size - hops
    invariant has_reached(graph.links, @best, via, hops)

    prove @levels.size <= @levels.sum(level => level.size) <= @best.size
    spec before = @best
    level = copy @levels[hops]
    for at, network in level {
      invariant has_grown(before, @best, via, hops + 1)
        and is_sound(graph.links, destination, @best)
      invariant every done in level[..at] { is_heard(graph.links, @best, done, via) }

      @announce(graph, destination, network, via)
    }

    hops += 1
  }
}

fn Search.announce(edit self, graph: Graph, destination: Size, network: Size, via: Via) {
  proved require @best.size == graph.size() and is_sound(graph.links, destination, @best)
  proved require network < @best.size and @best[network] is some(own) and every found in @best {
    if found is some(route) {
      Int(route.via) < Int(via) or (route.via == via and route.hops <= own.hops + 1)
    }
  }

  claim is_sound(graph.links, destination, @best) and is_heard(graph.links, @best, network, via)
  claim old @best[network] is some(own) and has_grown(old @best, @best, via, own.hops + 1)

  own = @best[network] else panic("a network is only listed once it has a route")
  if not is_shared(own.via, via) { return }

  offer = Route { via, hops: own.hops + 1, next: network }
  listeners = graph.listeners(network, via)
  for at, listener in listeners {
    invariant has_grown(old @best, @best, via, offer.hops)
      and is_sound(graph.links, destination, @best)
    invariant every done in listeners[..at] { is_as_good(@best[done], via, offer.hops, network) }

    prove if @best[listener] is none {
      @levels.size <= @levels.sum(level => level.size) < @best.size
    }

    @consider(listener, offer)
  }
}

fn Search.consider(edit self, network: Size, offer: Route) {
  proved require network < @best.size and offer.hops <= @levels.size
  proved require if @best[network] is none {
    @levels.size < @best.size and every level in @levels { level.size < @best.size }
  }

  proved require if @best[network] is some(held) and offer.beats(held) { held.hops == offer.hops }
  claim @best
    == if old @best[network] is some(held) and not offer.beats(held) {
      old @best
    } else {
      (old @best).with_item_at(network, offer)
    }

  if @best[network] is some(held) {
    if offer.beats(held) { @best[network] = offer }
    return
  }

  @best[network] = offer
  if offer.hops == @levels.size { @levels.push([]) }
  @levels[offer.hops].push(network)
}

// ## Paths

pub fn Routes.size(self) -> Size { @search.best.size }

pub fn Routes.from(self, source: Size) -> Route? {
  require source < @size()

  @search.best[source]
}

// Each step is over a link, and once a step isn't up to a provider, every later one is down to a
// customer. So only that one step can be to a peer.
pub spec fn climbs_crosses_descends(links: [Link], path: [Size]) -> Bool {
  every i in 1..path.size {
    is_step(links, path[i - 1], :provider, path[i])
      or ((is_step(links, path[i - 1], :peer, path[i])
          or is_step(links, path[i - 1], :customer, path[i]))
        and only_descends(links, path, from: i))
  }
}

pub spec fn only_descends(links: [Link], path: [Size], from: Int) -> Bool {
  every i in 1..path.size {
    if i > from { is_step(links, path[i - 1], :customer, path[i]) }
  }
}

// Each network on the path hands the traffic to the next one.
spec fn follows(best: [Route?], path: [Size]) -> Bool {
  every i, network in path {
    network < best.size
      and best[network] is some(route)
      and route.hops == path.size - 1 - i
      and if i + 1 < path.size { route.next == path[i + 1] }
  }
}

// Returns the networks from `source` to the destination, with both ends.
pub fn Routes.path(self, source: Size) -> List<Size>? {
  require source < @size()
  claim never panics
  claim terminates
  claim (result is none) == (@from(source) is none)
  claim if result is some(path) {
    path.first() == source and path.last() == @destination and follows(@search.best, path)
  }

  claim if result is some(path) and @from(source) is some(route) { path.size == route.hops + 1 }
  claim if result is some(path) and @from(source) is some(route) and path.size > 1 {
    is_step(@graph.links, source, route.via, path[1])
  }

  claim if result is some(path) { climbs_crosses_descends(@graph.links, path) }
  claim if result is some(path) {
    every i in 0..path.size {
      every j in 0..i { path[i] != path[j] }
    }
  }

  var route = try @from(source), path: List<Size> = [source]
  spec hops = route.hops
  while route.hops > 0 {
    decreases route.hops
    invariant path.size + route.hops == hops + 1 and path.size > 0 and path[0] == source
    invariant every i, network in path {
      network < @size()
        and @search.best[network] is some(own)
        and own.hops == hops - i
        and if i + 1 < path.size { own.next == path[i + 1] } else { own == route }
        and if own.via != :provider and i + 1 < path.size {
          route.via == :customer and only_descends(@graph.links, path, from: i + 1)
        }
    }

    path.push(route.next)
    route = @from(route.next) else panic("the next hop has a route of its own")
  }

  path
}

// The path that's predicted, for claims about many destinations.
pub fn path_between(graph: Graph, from: Size, to: Size) -> List<Size>? {
  claim never panics
  claim terminates
  claim if result is some(path) {
    every network in path { network < graph.size() }
  }

  if from < graph.size() and to < graph.size() { routes_to(graph, to).path(from) } else { none }
}

// Says for each network whether its path includes a marked one, without following every path.
pub fn Routes.pass_through(self, is_marked: [Bool]) -> List<Bool> {
  require is_marked.size == @size()
  claim result.size == @size()
  claim every source in 0..@size() {
    if @path(source) is some(path) { result[source] == path.any(network => is_marked[network]) }
  } by {
    if @path(source) is some(path) { meets_along(@search.best, is_marked, path) }
  }

  var passes = List.filled(@size(), false)
  for hops, level in @search.levels {
    invariant passes.size == @size() and is_known_below(@search.best, is_marked, passes, hops)

    for at, network in level {
      invariant every done in level[..at] {
        passes[done] == meets(@search.best, is_marked, done, hops)
      }

      route = @from(network) else panic("a network is only listed once it has a route")
      passes[network] = is_marked[network] or (hops > 0 and passes[route.next])
    }
  }

  passes
}

// Whether traffic from `network` meets a marked one within `hops` hops.
spec fn meets(best: [Route?], is_marked: [Bool], network: Size, hops: Int) -> Bool {
  is_marked.get(network) == true
    or (hops > 0
      and best.get(network) is some(some(route))
      and meets(best, is_marked, route.next, hops - 1))
}

spec fn is_known_below(best: [Route?], is_marked: [Bool], passes: [Bool], hops: Int) -> Bool {
  every network, found in best {
    if found is some(route) and route.hops < hops {
      passes.get(network) == meets(best, is_marked, network, route.hops)
    }
  }
}

proof fn meets_along(best: [Route?], is_marked: [Bool], path: [Size]) {
  require path.size > 0 and is_marked.size == best.size and follows(best, path)
  claim meets(best, is_marked, path[0], path.size - 1) == path.any(network => is_marked[network])

  if path.size > 1 { meets_along(best, is_marked, path[1..]) }
}

// Whether there's a path from `source`, and it includes a marked network.
pub spec fn Routes.has_marked(self, is_marked: [Bool], source: Size) -> Bool {
  opaque
  source < @size()
    and @path(source) is some(path)
    and path.any(network => is_marked.get(network) == true)
}

pub proof fn marks_follow_the_next_hop(routes: Routes, is_marked: [Bool], source: Size) {
  require is_marked.size == routes.size() and source < routes.size()
  claim if routes.from(source) is some(route) {
    routes.has_marked(is_marked, source)
      == (is_marked[source] or (route.hops > 0 and routes.has_marked(is_marked, route.next)))
  }

  if routes.from(source) is some(route) and routes.path(source) is some(path) {
    meets_along(routes.search.best, is_marked, path)
    prove routes.has_marked(is_marked, source)
      == meets(routes.search.best, is_marked, source, route.hops)
    if route.hops > 0 and routes.path(route.next) is some(rest) {
      meets_along(routes.search.best, is_marked, rest)
      prove routes.has_marked(is_marked, route.next)
        == meets(routes.search.best, is_marked, route.next, route.hops - 1)
    }
  }
}

// If any allowed path leads to the destination, its first network has a route. If that path only
// descends, the route is through a customer, whatever else is on offer and however short that is.
pub proof fn no_path_is_overlooked(routes: Routes, path: [Size]) {
  require path.last() == routes.destination and every network in path { network < routes.size() }
  require climbs_crosses_descends(routes.graph.links, path)
  claim routes.from(path[0]) is some(route)
    and if only_descends(routes.graph.links, path, from: 0) { route.via == :customer }

  if path.size > 1 { no_path_is_overlooked(routes, path[1..]) }
}

// ## Offers

// A neighbor that would carry a network's traffic, and what it is to that network.
pub data Offer { neighbor: Size, via: Via }

// Whether `source`, followed by the neighbor's own path, keeps the rules of a predicted path.
pub spec fn Routes.may_go_through(self, source: Size, neighbor: Size) -> Bool {
  opaque
  neighbor < @size()
    and @path(neighbor) is some(theirs)
    and climbs_crosses_descends(@graph.links, [source] + theirs)
    and not theirs.has(source)
}

// Returns the neighbors whose routes `source` could take, lowest first. A route that isn't shared
// with it is no offer, and nor is one that leads back through it. No path is followed, so this
// takes time in proportion to the size of the graph, however long they are.
pub fn Routes.offers(self, source: Size) -> List<Offer> {
  require source < @size()
  claim every i in 0..result.size {
    every j in 0..i { result[j].neighbor < result[i].neighbor }
  }

  claim every offer in result {
    offer.neighbor < @size()
      and @may_go_through(source, offer.neighbor)
      and is_step(@graph.links, source, offer.via, offer.neighbor)
  }

  claim if has_one_link_for_each_pair(@graph.links) {
    every neighbor in 0..@size() {
      if @may_go_through(source, neighbor) {
        any offer in result { offer.neighbor == neighbor }
      }
    }
  }

  var is_source = List.filled(@size(), false), offers = List<Offer>()
  is_source[source] = true
  leads_back = @pass_through(is_source)
  for neighbor in 0..@size() {
    invariant every offer in offers {
      offer.neighbor < neighbor
        and @may_go_through(source, offer.neighbor)
        and is_step(@graph.links, source, offer.via, offer.neighbor)
    }

    invariant if has_one_link_for_each_pair(@graph.links) {
      every done in 0..neighbor {
        if @may_go_through(source, done) {
          any offer in offers { offer.neighbor == done }
        }
      }
    }

    proof shared_routes_keep_the_rules(self, source, neighbor)
    via = @graph.step(source, neighbor) else continue
    theirs = @from(neighbor) else continue
    if is_shared(theirs.via, via) and not leads_back[neighbor] {
      offers.push(Offer { neighbor, via })
    }
  }

  offers
}
