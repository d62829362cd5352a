// The paths that a network's traffic would take through each of its neighbors.
import json { Json }
import server/db { Page }
import ./graph { Via }
import ./routing { Offer, Routes }
import ./terms { Asn, Country }
import ./topology { Topology }

pub data Choice {
  from: Asn,
  to: Asn,
  via: Via,
  path: List<Asn>,
  abroad: List<Country>,
  neighbor: Asn,
  preferred: Bool,
}

pub Choice is Json

// One page of choices: the first `limit` whose neighbors come after `after`.
pub data Window { after: Asn?, limit: Int } where limit >= 1

fn Window.comes_to(self, neighbor: Asn) -> Bool {
  if @after is some(after) { after < neighbor } else { true }
}

// The study only needs what's above the two ends, as for one route. That has the providers of
// `from`, and any other neighbor only offers a route if it's above `to`.
pub fn list(study: Topology, from: Size, to: Size, window: Window) -> Page<Choice> {
  routes = routing.routes_to(study.graph, to)
  rest = routes.offers(from).filter(offer => window.comes_to(study.networks[offer.neighbor].asn))
  items = rest.first_items(window.limit).map(offer => describe(study, routes, from, offer))
  next: Text? = if rest.size > window.limit { "{items[window.limit - 1].neighbor}" } else { none }
  Page { items, next }
}

fn describe(study: Topology, routes: Routes, from: Size, offer: Offer) -> Choice {
  theirs = routes.path(offer.neighbor) else panic("a neighbor only offers a route that it has")
  path = ([from] + theirs).map(number => study.networks[number].asn)
  Choice {
    from: study.networks[from].asn,
    to: study.networks[routes.destination].asn,
    via: offer.via,
    abroad: study.countries_abroad(path),
    path,
    neighbor: study.networks[offer.neighbor].asn,
    preferred: routes.from(from)?.next == offer.neighbor,
  }
}
