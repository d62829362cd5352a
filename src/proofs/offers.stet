// Why a network's offers are just the paths through its neighbors that keep the rules.
part of routing

// Whether the neighbor shares its route with `source`, and that doesn't lead back.
spec fn Routes.is_offered(self, source: Size, via: Via, neighbor: Size) -> Bool {
  neighbor < @size()
    and is_step(@graph.links, source, via, neighbor)
    and @from(neighbor) is some(route)
    and is_shared(route.via, via)
    and @path(neighbor) is some(theirs)
    and not theirs.has(source)
}

proof fn shared_routes_keep_the_rules(routes: Routes, source: Size, neighbor: Size) {
  require neighbor < routes.size()
  claim every via: Via {
    if routes.is_offered(source, via, neighbor) { routes.may_go_through(source, neighbor) }
  }

  claim if has_one_link_for_each_pair(routes.graph.links)
      and routes.may_go_through(source, neighbor) {
    (any via: Via { is_step(routes.graph.links, source, via, neighbor) }) and every via: Via {
      if is_step(routes.graph.links, source, via, neighbor) {
        routes.is_offered(source, via, neighbor)
      }
    }
  }

  if routes.from(neighbor) is some(route) and routes.path(neighbor) is some(theirs) {
    (links, path) = (routes.graph.links, [source] + theirs)
    if route.via == :customer { customer_routes_descend(routes, theirs) }
    one_more_step(links, source, theirs)
    prove routes.may_go_through(source, neighbor)
      == (climbs_crosses_descends(links, path) and not theirs.has(source))
  }
}

proof fn one_more_step(links: [Link], source: Size, rest: [Size]) {
  require rest.size > 0 and climbs_crosses_descends(links, rest)
  claim climbs_crosses_descends(links, [source] + rest)
    == (is_step(links, source, :provider, rest[0])
      or ((is_step(links, source, :peer, rest[0]) or is_step(links, source, :customer, rest[0]))
        and only_descends(links, rest, from: 0)))
}

proof fn customer_routes_descend(routes: Routes, path: [Size]) {
  require path.size > 0 and follows(routes.search.best, path)
  require routes.search.best[path[0]] is some(route) and route.via == :customer
  claim only_descends(routes.graph.links, path, from: 0)

  if path.size > 1 { customer_routes_descend(routes, path[1..]) }
}

// The route that a network takes is its next hop's, and is among its offers.
pub proof fn the_route_is_an_offer(routes: Routes, source: Size) {
  require source < routes.size() and source != routes.destination
  claim if routes.from(source) is some(route) {
    routes.may_go_through(source, route.next)
      and routes.path(source) is some(path)
      and routes.path(route.next) is some(theirs)
      and path == [source] + theirs
  }

  if routes.from(source) is some(route)
      and routes.path(source) is some(path)
      and routes.path(route.next) is some(theirs) {
    prove every i in 0..theirs.size { theirs[i] == path[i + 1] }
  }
}

// A part of a graph, as in parts.stet, has every neighbor that one of its networks may go through.
pub proof fn part_has_every_offer(
  piece: Graph,
  whole: Graph,
  places: [Size],
  from: Size,
  to: Size,
  place: Size,
) {
  require is_closed_part(piece, whole, places) and from < places.size and to < places.size
  claim if routes_to(whole, places[to]).may_go_through(places[from], place) { places.has(place) }

  routes = routes_to(whole, places[to])
  if routes.may_go_through(places[from], place) and routes.path(place) is some(path) {
    if only_descends(whole.links, path, from: 0) { descends_within(whole, places, path) }
  }
}

pub proof fn part_has_the_same_offers(
  piece: Graph,
  whole: Graph,
  places: [Size],
  from: Size,
  to: Size,
  neighbor: Size,
) {
  require is_closed_part(piece, whole, places)
  require from < places.size and to < places.size and neighbor < places.size
  claim routes_to(piece, to).may_go_through(from, neighbor)
    == routes_to(whole, places[to]).may_go_through(places[from], places[neighbor])

  part_has_the_same_path(piece, whole, places, neighbor, to)
  if path_between(piece, neighbor, to) is some(path)
      and path_between(whole, places[neighbor], places[to]) is some(same) {
    same_rules_in_part(piece, whole, places, [from] + path, [places[from]] + same)
    prove path.has(from) == same.has(places[from])
  }
}

proof fn same_rules_in_part(
  piece: Graph,
  whole: Graph,
  places: [Size],
  path: [Size],
  same: [Size],
) {
  require is_closed_part(piece, whole, places) and same.size == path.size
  require every i, network in path { network < places.size and same[i] == places[network] }
  claim climbs_crosses_descends(piece.links, path) == climbs_crosses_descends(whole.links, same)
}

proof fn descends_within(whole: Graph, places: [Size], path: [Size]) {
  require every link in whole.links {
    if link.kind == :provider_of and places.has(link.b) { places.has(link.a) }
  }

  require path.last() is some(last)
    and places.has(last)
    and only_descends(whole.links, path, from: 0)
  claim places.has(path[0])

  if path.size > 1 { descends_within(whole, places, path[1..]) }
}
