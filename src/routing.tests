import ./graph { Link }
import ./model { Deal }

fn sells(a: Size, b: Size) -> Link { Link { a, kind: :provider_of, b } }
fn peers(a: Size, b: Size) -> Link { Link { a, kind: :peer_of, b } }

fn links_of(deals: [Deal]) -> List<Link> {
  deals.map(deal => if deal.is_peering { peers(deal.a, deal.b) } else { sells(deal.a, deal.b) })
}

fn graph_of(links: [Link]) -> Graph {
  var graph = Graph(model.size)
  for link in links { graph.add(link) }
  graph
}

fn path(links: [Link], from: Size, to: Size) -> Text {
  graph = graph_of(links)
  found = routes_to(graph, to).path(from) else return "none"
  found.map(network => "{network}").join(" ")
}

test "a path climbs, crosses one peer link and descends" {
  expect path([sells(1, 0), peers(1, 2), sells(2, 3)], 0, 3) == "0 1 2 3"
}

test "nobody carries traffic for free" {
  expect path([peers(0, 1), peers(1, 2)], 0, 2) == "none"
  expect path([sells(0, 1), sells(2, 1)], 0, 2) == "none"
  expect path([peers(0, 1), sells(2, 1)], 0, 2) == "none"
  expect path([sells(0, 1), peers(1, 2)], 0, 2) == "none"
}

test "a long route through a customer beats a direct peer or provider" {
  expect path([sells(0, 1), sells(1, 2), sells(2, 3), each(peers(0, 3), sells(3, 0))], 0, 3)
    == "0 1 2 3"
}

test "a long route through a peer beats a direct provider" {
  expect path([peers(0, 1), sells(1, 2), sells(2, 3), sells(3, 0)], 0, 3) == "0 1 2 3"
}

test "a customer's traffic follows its provider's choice" {
  links = [sells(0, 4), sells(0, 1), sells(1, 2), sells(2, 3), peers(0, 3)]
  expect path(links, 4, 3) == "4 0 1 2 3"
}

test "the shorter route wins, and then the lower neighbor" {
  expect path([sells(1, 0), sells(2, 1), sells(2, 0), sells(2, 3)], 0, 3) == "0 2 3"
  expect path([sells(2, 0), sells(1, 0), sells(2, 3), sells(1, 3)], 0, 3) == "0 1 3"
}

test "a ring of providers doesn't make a path loop" {
  ring = [sells(0, 1), sells(1, 2), sells(2, 0)]
  expect path(ring, 1, 0) == "1 2 0" and path(ring, 0, 0) == "0" and path(ring, 0, 3) == "none"
}

test "every path is the one that the model settles on" (drawn: List<Deal>) {
  deals = model.one_for_each_pair(drawn)
  links = links_of(deals)
  for to in 0..model.size {
    for from, expected in model.paths_to(deals, to) {
      expect path(links, from, to) == (expected?.map(network => "{network}").join(" ") else "none")
    }
  }
}

fn offers(links: [Link], from: Size, to: Size) -> Text {
  graph = graph_of(links)
  routes_to(graph, to).offers(from).map(offer => "{offer.via.name} {offer.neighbor}").join(", ")
}

test "any neighbor offers a route through its customer, and the destination offers itself" {
  links = [
    sells(1, 0),
    peers(0, 2),
    sells(0, 3),
    sells(1, 4),
    sells(2, 4),
    sells(3, 4),
    peers(0, 4),
  ]
  expect offers(links, 0, 4) == "provider 1, peer 2, customer 3, peer 4"
}

test "only a provider offers a route through its peer or its provider" {
  onward = each(peers(1, 2), sells(2, 1))
  expect offers([sells(1, 0), onward], 0, 2) == "provider 1"
  expect offers([each(peers(0, 1), sells(0, 1)), onward], 0, 2) == ""
}

test "a route that leads back through a network isn't offered to it" {
  expect offers([sells(1, 0), sells(0, 2)], 0, 2) == "customer 2"
  expect offers([peers(0, 1), sells(1, 3), sells(3, 0), sells(0, 2)], 0, 2) == "customer 2"
  expect offers([sells(0, 1), sells(1, 3), sells(3, 0), sells(0, 2)], 0, 2) == "customer 2"

  // Its provider has another way there, but doesn't use it.
  expect offers([sells(1, 0), sells(0, 2), peers(1, 2)], 0, 2) == "customer 2"
}

test "the offers are the model's choices" (drawn: List<Deal>) {
  deals = model.one_for_each_pair(drawn)
  graph = graph_of(links_of(deals))
  for to in 0..model.size {
    (routes, paths) = (routes_to(graph, to), model.paths_to(deals, to))
    for from in 0..model.size {
      expect routes.offers(from).map(offer => Int(offer.neighbor))
        == model.choices(deals, paths, from).map(choice => choice[1])
    }
  }
}
