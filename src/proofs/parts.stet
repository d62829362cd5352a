// Why a question needn't load a whole study. A part of a graph that has the providers of each of
// its networks gives those networks the same routes to each other as the whole does.
part of routing

// The part's network n is the whole's `places[n]`. They're in the same order, with the same links
// among them, and no provider is left out.
pub spec fn is_closed_part(piece: Graph, whole: Graph, places: [Size]) -> Bool {
  places.size == piece.size()
    and (every place in places { place < whole.size() })
    and (every i in 0..places.size {
      every j in 0..i { places[j] < places[i] }
    })
    and (every from in 0..places.size {
      every to in 0..places.size {
        every via: Via {
          is_step(piece.links, from, via, to) == is_step(whole.links, places[from], via, places[to])
        }
      }
    })
    and every link in whole.links {
      if link.kind == :provider_of and places.has(link.b) { places.has(link.a) }
    }
}

pub proof fn part_has_the_same_path(
  piece: Graph,
  whole: Graph,
  places: [Size],
  from: Size,
  to: Size,
) {
  require is_closed_part(piece, whole, places) and from < places.size and to < places.size
  claim if path_between(piece, from, to) is some(path) {
    path_between(whole, places[from], places[to]) is some(same)
      and same.size == path.size
      and every i, network in path { same[i] == places[network] }
  } else {
    path_between(whole, places[from], places[to]) is none
  }

  (ours, theirs) = (routes_to(piece, to), routes_to(whole, places[to]))
  prove every network in 0..places.size { agree(ours, theirs, places, network) } by {
    if ours.from(network) is some(route) { agree_up_to(ours, theirs, places, network, route) }
    if theirs.from(places[network]) is some(route) {
      agree_up_to(ours, theirs, places, network, route)
    }
  }

  if ours.path(from) is some(path) and theirs.path(places[from]) is some(same) {
    prove same.size == path.size
    prove every i in 0..path.size { same[i] == places[path[i]] }
  }
}

spec fn agree(piece: Routes, whole: Routes, places: [Size], network: Size) -> Bool {
  require places.size == piece.size() and network < places.size and places[network] < whole.size()

  if piece.search.best[network] is some(ours) {
    whole.search.best[places[network]] is some(theirs)
      and theirs.via == ours.via
      and theirs.hops == ours.hops
      and places.get(ours.next) == theirs.next
  } else {
    whole.search.best[places[network]] is none
  }
}

// By induction from the best routes to the worst. A route's next hop has a better one, on which the
// two agree, so each of the two is offered what the other chose.
proof fn agree_up_to(piece: Routes, whole: Routes, places: [Size], network: Size, bound: Route) {
  require is_closed_part(piece.graph, whole.graph, places) and network < places.size
  require places[piece.destination] == whole.destination
  require is_within(piece.search.best[network], bound)
    or is_within(whole.search.best[places[network]], bound)
  decreases (Int(bound.via), bound.hops)
  claim agree(piece, whole, places, network)

  if network == piece.destination { return }
  (ours, theirs) = (piece.search.best, whole.search.best)
  place = places[network]
  prove place != whole.destination
  if ours[network] is some(route) and is_within(route, bound) and ours[route.next] is some(next) {
    agree_up_to(piece, whole, places, route.next, next)

    // So the whole's route is at least as good as the part's.
    prove is_as_good(theirs[place], route.via, route.hops, places[route.next])
  }

  if theirs[place] is some(route) and theirs[route.next] is some(next) {
    if route.via != :provider { is_above(whole, places, route.next, next.hops) }
    prove places.has(route.next)
    if places.find(route.next) is some(neighbor) {
      agree_up_to(piece, whole, places, neighbor, next)
      prove is_heard(piece.graph.links, ours, neighbor, route.via)

      // And the part's is at least as good as the whole's.
      prove is_as_good(ours[network], route.via, route.hops, neighbor)
    }
  }
}

// Whether `held` is a route whose kind and length are no worse than `bound`'s.
spec fn is_within(held: Route?, bound: Route) -> Bool {
  held is some(route)
    and (Int(route.via) < Int(bound.via) or (route.via == bound.via and route.hops <= bound.hops))
}

// A network whose route is through a customer is above the destination, so it's in the part.
proof fn is_above(whole: Routes, places: [Size], network: Size, hops: Size) {
  require places.has(whole.destination) and every link in whole.graph.links {
    if link.kind == :provider_of and places.has(link.b) { places.has(link.a) }
  }

  require network < whole.size()
    and whole.search.best[network] is some(route)
    and route.via == :customer
    and route.hops == hops
  decreases hops
  claim places.has(network)

  if network != whole.destination and whole.search.best[network] is some(route) {
    is_above(whole, places, route.next, hops - 1)
  }
}
