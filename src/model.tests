// A slow and plain model of routing, written from the spec's words. It shares nothing with the
// program: networks swap whole paths with their neighbors until nobody changes their mind.

pub type Node = Int where 0 <= it < 7
pub const size = 7

// a sells transit to b, or they're peers.
pub data Deal { a: Node, b: Node, is_peering: Bool }

// Keeps the first deal of each pair of different networks, since the service stores no others.
pub fn one_for_each_pair(deals: [Deal]) -> List<Deal> {
  var kept = List<Deal>()
  for deal in deals {
    if deal.a != deal.b and cost(kept, deal.a, deal.b) is none { kept.push(deal) }
  }

  kept
}

// What `from` pays to send traffic to `to`: -1 if it's a customer, 0 if a peer and 1 if a provider.
pub fn cost(deals: [Deal], from: Int, to: Int) -> Int? {
  for deal in deals {
    if deal.a == from and deal.b == to {
      return if deal.is_peering { 0 } else { -1 }
    }

    if deal.a == to and deal.b == from {
      return if deal.is_peering { 0 } else { 1 }
    }
  }

  none
}

// Climbs, crosses at most one peer link, descends, and never repeats a network.
pub fn is_allowed(deals: [Deal], path: [Int]) -> Bool {
  var at = 1
  while at < path.size and cost(deals, path[at - 1], path[at]) == 1 { at += 1 }
  if at < path.size and cost(deals, path[at - 1], path[at]) == 0 { at += 1 }
  while at < path.size and cost(deals, path[at - 1], path[at]) == -1 { at += 1 }
  at == path.size and Set.of(path).size == path.size
}

// Returns each network's path to `destination`.
pub fn paths_to(deals: [Deal], destination: Int) -> List<List<Int>?> {
  var paths: List<List<Int>?> = List.filled(size, none)
  paths[destination] = some([destination])
  loop {
    before = copy paths
    for source in 0..size {
      if source != destination { paths[source] = choice(deals, paths, source) }
    }

    if paths == before { return paths }
  }
}

// Returns `source` followed by each other network's path, wherever that's allowed.
pub fn choices(deals: [Deal], paths: [List<Int>?], source: Int) -> List<List<Int>> {
  var offers = List<List<Int>>()
  for theirs in paths {
    var path: List<Int> = [source]
    path.extend(theirs else continue)
    if is_allowed(deals, path) { offers.push(path) }
  }

  offers
}

fn choice(deals: [Deal], paths: [List<Int>?], source: Int) -> List<Int>? {
  choices(deals, paths, source)
    .min_by(path => (cost(deals, source, path[1]) else panic("it's allowed"), path.size, path[1]))
}
