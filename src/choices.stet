// The paths that a network's traffic would take through each of its neighbors.
part proofs/choices

import json { Json }
import server/db { Page }
import ./graph { Via, has_one_link_for_each_pair, is_step }
import ./relationships { Relationship }
import ./routing { Offer, Routes, climbs_crosses_descends }
import ./terms { Asn, Country, parse_asn }
import ./topology { Topology }

pub data Choice {
  from: Asn,
  to: Asn,
  via: Via,
  path: List<Asn>,
  abroad: List<Country>,
  neighbor: Asn,
  preferred: Bool,
}

pub Choice is Json

// Whether the neighbor has a predicted path, which still keeps the rules with `from` before it.
spec fn is_choice(study: Topology, from: Asn, to: Asn, neighbor: Asn) -> Bool {
  opaque
  study.number_of(from) is some(source)
    and study.number_of(to) is some(destination)
    and study.number_of(neighbor) is some(next)
    and routing.routes_to(study.graph, destination).may_go_through(source, next)
}

spec fn Choice.is_true(self, study: Topology, from: Asn, to: Asn) -> Bool {
  opaque
  @from == from
    and @to == to
    and is_choice(study, from, to, @neighbor)
    and study.path(@neighbor, to) is some(theirs)
    and @path == [from] + theirs
    and study.has_step(from, @via, @neighbor)
    and study.are_abroad(@abroad, @path)
    and @preferred == (study.path(from, to) is some(taken) and taken == @path)
}

// One page of choices: the first `limit` whose neighbors come after `after`.
pub data Window { after: Asn?, limit: Int } where limit >= 1

fn Window.comes_to(self, neighbor: Asn) -> Bool {
  if @after is some(after) { after < neighbor } else { true }
}

// The items are in order and come after `after`. Only a full page has a `next`, which names its
// last.
spec fn Window.fits(self, page: Page<Choice>) -> Bool {
  page.items.size <= @limit
    and (every i in 0..page.items.size {
      every j in 0..i { page.items[j].neighbor < page.items[i].neighbor }
    })
    and (every item in page.items {
      if @after is some(after) { after < item.neighbor }
    })
    and if page.next is some(text) {
      page.items.size == @limit and parse_asn(text) == page.items[@limit - 1].neighbor
    }
}

// Whether the neighbor is on this page, or is left for a later one.
spec fn has_place_for(page: Page<Choice>, neighbor: Asn) -> Bool {
  (any item in page.items { item.neighbor == neighbor }) or is_left_over(page, neighbor)
}

spec fn is_left_over(page: Page<Choice>, neighbor: Asn) -> Bool {
  page.next is some(text) and parse_asn(text) is some(last) and last < neighbor
}

// The study only needs what's above the two ends, as for one route. That has the providers of
// `from`, and any other neighbor only offers a route if it's above `to`.
pub fn list(study: Topology, from: Size, to: Size, window: Window) -> Page<Choice> {
  require from < study.networks.size and to < study.networks.size
  spec first = study.networks[from].asn
  spec last = study.networks[to].asn
  claim window.fits(result) and every item in result.items { item.is_true(study, first, last) }
  claim if has_one_link_for_each_pair(study.graph.links) {
    every neighbor: Asn {
      if is_choice(study, first, last, neighbor)
          and if window.after is some(after) { after < neighbor } {
        has_place_for(result, neighbor)
      }
    }
  }

  claim if result.next is not none {
    any neighbor: Asn {
      is_choice(study, first, last, neighbor) and is_left_over(result, neighbor)
    }
  }

  routes = routing.routes_to(study.graph, to)
  offers = routes.offers(from)
  rest = offers.filter(offer => window.comes_to(study.networks[offer.neighbor].asn))
  prove every i in 0..rest.size {
    every j in 0..i { rest[j].neighbor < rest[i].neighbor }
  }

  items = rest.first_items(window.limit).map(offer => describe(study, routes, from, offer))
  prove items.size == min(rest.size, window.limit) and every i, item in items {
    item.neighbor == study.networks[rest[i].neighbor].asn and item.is_true(study, first, last)
  }

  next: Text? = if rest.size > window.limit { "{items[window.limit - 1].neighbor}" } else { none }
  page = Page { items, next }
  prove every i in window.limit..rest.size {
    is_left_over(page, study.networks[rest[i].neighbor].asn)
  }

  prove every i in 0..rest.size { has_place_for(page, study.networks[rest[i].neighbor].asn) }
  prove if rest.size > window.limit {
    is_choice(study, first, last, study.networks[rest[window.limit].neighbor].asn)
  }

  prove every neighbor: Asn {
    if has_one_link_for_each_pair(study.graph.links)
        and is_choice(study, first, last, neighbor)
        and window.comes_to(neighbor) {
      any offer in rest { study.networks[offer.neighbor].asn == neighbor }
    }
  }

  page
}

fn describe(study: Topology, routes: Routes, from: Size, offer: Offer) -> Choice {
  proved require study.gives(routes)
    and from < study.networks.size
    and offer.neighbor < study.networks.size
  proved require routes.may_go_through(from, offer.neighbor)
    and is_step(study.graph.links, from, offer.via, offer.neighbor)
  claim result.neighbor == study.networks[offer.neighbor].asn
  claim result.is_true(study, study.networks[from].asn, study.networks[routes.destination].asn)

  proof if from != routes.destination { routing.the_route_is_an_offer(routes, from) }
  theirs = routes.path(offer.neighbor) else panic("a neighbor only offers a route that it has")
  path = ([from] + theirs).map(number => study.networks[number].asn)
  Choice {
    from: study.networks[from].asn,
    to: study.networks[routes.destination].asn,
    via: offer.via,
    abroad: study.countries_abroad(path),
    path,
    neighbor: study.networks[offer.neighbor].asn,
    preferred: routes.from(from)?.next == offer.neighbor,
  }
}
