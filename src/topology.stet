// A study's networks in memory: the graph that routing works on, and who each of its numbers is.
part proofs/paths

import error
import json { Json }
import sql { Row }
import ./graph { Graph, Link, Via, is_step }
import ./relationships { Relationship }
import ./routing { Routes, climbs_crosses_descends, only_descends }
import ./terms { Asn, Country }

// The most destinations times networks and links that one request may search.
const max_effort = 3_000_000_000

// The questions about all domestic pairs have a lower limit too, which counts what's slow to
// search: the links, and the foreign networks, which are slowest as one long chain.
const max_survey_effort = 300_000_000
const foreign_weight = 3

pub data Network { asn: Asn, country: Country }
pub Network is Row

// Networks are numbered in the order of their AS numbers, which is how routing breaks a tie.
pub type Topology {
  pub readonly home: Country,
  pub readonly networks: List<Network>,
  pub readonly graph: Graph,
  numbers: Map<Int, Size>,
}
  claim @graph.size() == @networks.size and is_in_order(@networks)
  claim every number, network in @networks { @numbers.get(network.asn) == number }
  claim every asn, number in @numbers { number < @networks.size and @networks[number].asn == asn }

pub spec fn is_in_order(networks: [Network]) -> Bool {
  every i in 0..networks.size {
    every j in 0..i { networks[j].asn < networks[i].asn }
  }
}

// Two of the networks have a link exactly when that relationship is among the rows.
pub spec fn has_links_of(links: [Link], networks: [Network], rows: [Relationship]) -> Bool {
  every link: Link {
    if link.a < networks.size and link.b < networks.size {
      links.has(link) == rows.has(Relationship {
        a: networks[link.a].asn,
        kind: link.kind,
        b: networks[link.b].asn,
      })
    }
  }
}

pub spec fn Topology.has_providers_in(self, rows: [Relationship]) -> Bool {
  every row in rows {
    if row.kind == :provider_of and @number_of(row.b) is not none { @number_of(row.a) is not none }
  }
}

// Leaves out each relationship that doesn't have both of its ends among `networks`. Those have to
// include their own providers, or a prediction could be wrong.
pub fn Topology.new(
  home: Country,
  take networks: List<Network>,
  relationships: [Relationship],
) -> Topology {
  claim result.home == home and is_permutation(result.networks, old networks)
  claim has_links_of(result.graph.links, result.networks, relationships)
  claim result.has_providers_in(relationships)

  networks.sort_by(network => network.asn)
  var numbers = Map<Int, Size>(), graph = Graph(networks.size)
  for number, network in networks {
    invariant every done in 0..number { numbers.get(networks[done].asn) == done }
    invariant every asn, done in numbers { done < number and networks[done].asn == asn }

    if number > 0 and networks[number - 1].asn == network.asn { panic("a network has one row") }
    numbers[network.asn] = number
  }

  for at, relationship in relationships {
    invariant has_links_of(graph.links, networks, relationships[..at])

    b = numbers.get(relationship.b) else continue
    if numbers.get(relationship.a) is some(a) {
      graph.add(Link { a, kind: relationship.kind, b })
    } else if relationship.kind == :provider_of {
      panic("a network's providers are loaded with it")
    }
  }

  Topology { home, networks, graph, numbers }
}

pub fn Topology.number_of(self, asn: Int) -> Size? {
  claim if result is some(number) {
    number < @networks.size and @networks[number].asn == asn
  } else {
    every network in @networks { network.asn != asn }
  }

  @numbers.get(asn)
}

// The study as it would be if a and b were peers.
pub fn Topology.with_peering(self, a: Size, b: Size) -> Topology {
  claim result.home == @home and result.networks == @networks
  claim result.graph.links == @graph.links + [Link { a, kind: :peer_of, b }]
  claim @is_peered_in(result, a, b)

  var agreed = copy @graph
  agreed.add(Link { a, kind: :peer_of, b })
  Topology { ..copy self, graph: agreed }
}

// Whether `agreed` is this study with that one peering entered.
pub spec fn Topology.is_peered_in(self, agreed: Topology, a: Size, b: Size) -> Bool {
  opaque
  agreed.home == @home and agreed.networks == @networks and @graph.is_peered_in(agreed.graph, a, b)
}

pub spec fn Topology.is_too_large(self, destinations: Int) -> Bool {
  destinations * (@networks.size + @graph.links.size) > 3_000_000_000
}

// Refuses at once a question that would otherwise keep a core busy for too long.
pub fn Topology.check_effort(self, destinations: Size) {
  claim fails == @is_too_large(destinations)

  size = @networks.size + @graph.links.size
  if destinations * size > max_effort {
    fail error.new(
      422,
      "{destinations} destinations among {size} networks and links are too many for one request",
      code: "too_large",
    )
  }
}

pub spec fn Topology.is_too_large_to_survey(self, searches: Int) -> Bool {
  @is_too_large(searches)
    or searches * (@graph.links.size + 3 * (@networks.size - @domestic().size)) > 300_000_000
}

pub fn Topology.check_survey_effort(self, searches: Size) {
  claim fails == @is_too_large_to_survey(searches)

  @check_effort(searches)
  (links, foreign) = (@graph.links.size, @networks.size - @domestic().size)
  if searches * (links + foreign_weight * foreign) > max_survey_effort {
    fail error.new(
      422,
      "{searches} searches of {links} links and {foreign} foreign networks are too many",
      code: "too_large",
    )
  }
}

// Says for each network whether it's in another country.
pub fn Topology.foreign_flags(self) -> List<Bool> {
  claim result.size == @networks.size
  claim every number, network in @networks { result[number] == (network.country != @home) }

  @networks.map(network => network.country != @home)
}

pub fn Topology.domestic(self) -> List<Size> {
  claim result == range_list(0, @networks.size).filter(number => @networks[number].country == @home)

  var found = List<Size>()
  for number, network in @networks {
    if network.country == @home { found.push(number) }
  }

  found
}

// `via` and `path` are null if there's no route.
pub data Prediction { from: Asn, to: Asn, via: Via?, path: List<Asn>?, abroad: List<Country> }
pub Prediction is Json { writes_null = true }

// The predicted path between two networks, all by their AS numbers.
pub spec fn Topology.path(self, from: Int, to: Int) -> [Asn]? {
  if @number_of(from) is some(source)
      and @number_of(to) is some(destination)
      and routing.path_between(@graph, source, destination) is some(numbers) {
    numbers.map(number => @networks[number].asn)
  } else {
    none
  }
}

pub spec fn Topology.predicts(self, prediction: Prediction) -> Bool {
  prediction.path == @path(prediction.from, prediction.to)
    and if prediction.path is some(path) and path.size > 1 {
      @are_abroad(prediction.abroad, path)
        and prediction.via is some(via)
        and @has_step(path[0], via, path[1])
    } else {
      prediction.abroad.is_empty() and prediction.via is none
    }
}

// Whether `to` is a customer, a peer or a provider of `from`, by their AS numbers.
pub spec fn Topology.has_step(self, from: Int, via: Via, to: Int) -> Bool {
  @number_of(from) is some(source)
    and @number_of(to) is some(neighbor)
    and is_step(@graph.links, source, via, neighbor)
}

// Whether these are just the foreign countries that the path's inner networks are in.
pub spec fn Topology.are_abroad(self, countries: [Country], path: [Asn]) -> Bool {
  every country: Country {
    countries.has(country)
      == (country != @home and any at in 1..path.size - 1 {
        @number_of(path[at]) is some(number) and @networks[number].country == country
      })
  }
}

// Whether these are the routes that the study's own graph gives.
pub spec fn Topology.gives(self, routes: Routes) -> Bool {
  routes.destination < @networks.size
    and identical(routes, routing.routes_to(@graph, routes.destination))
}

pub fn Topology.predict(self, from: Size, to: Size) -> Prediction {
  claim result.from == @networks[from].asn and result.to == @networks[to].asn
  claim @predicts(result)

  @describe(routing.routes_to(@graph, to), from)
}

pub fn Topology.describe(self, routes: Routes, from: Size) -> Prediction {
  proved require @gives(routes)
  claim result.from == @networks[from].asn and result.to == @networks[routes.destination].asn
  claim @predicts(result)

  path = routes.path(from)?.map(number => @networks[number].asn)
  Prediction {
    from: @networks[from].asn,
    to: @networks[routes.destination].asn,
    via: if from == routes.destination { none } else { routes.from(from)?.via },
    abroad: if path is some(asns) { @countries_abroad(asns) } else { [] },
    path,
  }
}

// Whether this is the predicted path from `from`. That may be far longer, and then isn't followed.
pub fn Topology.is_predicted(self, routes: Routes, from: Size, seen: [Asn]) -> Bool {
  proved require @gives(routes)
  claim result
    == (@path(@networks[from].asn, @networks[routes.destination].asn) is some(path)
      and path == seen)

  route = routes.from(from) else return false
  route.hops + 1 == seen.size
    and routes.path(from) is some(path)
    and path.map(number => @networks[number].asn) == seen
}

// Lists the foreign countries between a path's two ends, in the order that it first enters them.
// A network that the study lacks has no known country.
pub fn Topology.countries_abroad(self, path: [Asn]) -> List<Country> {
  claim @are_abroad(result, path)

  var countries = Set<Country>()  // It keeps its order, and a long path may enter hundreds.
  for at in 1..path.size - 1 {
    invariant every country: Country {
      countries.has(country)
        == (country != @home and any done in 1..at {
          @number_of(path[done]) is some(number) and @networks[number].country == country
        })
    }

    country = @networks[@number_of(path[at]) else continue].country
    if country != @home { countries.add(country) }
  }

  countries.keys()
}
