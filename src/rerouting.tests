import random
import ./graph { Link }

// Tries every peering for every destination, and expects just what a new search finds.
fn expect_as_searched(links: [Link], foreign: [Bool]) {
  var graph = Graph(foreign.size)
  for link in links { graph.add(link) }
  all: List<Size> = List.filled_by(graph.size(), network => network)
  var outlook = Outlook(graph, foreign)
  for to in all {
    outlook.load(all, ways_to(graph, foreign, to, all))
    for top in all {
      if outlook.has_customer_route(top) { continue }
      outlook.focus_on(top, graph.cone(top))
      for peer in all {
        var agreed = copy graph
        agreed.add(Link { a: top, kind: :peer_of, b: peer })
        found = all.map(source => {
          if outlook.would_switch(top, peer) {
            outlook.way_after(peer, source)
          } else {
            outlook.now[source]
          }
        })

        expect found == ways_to(agreed, foreign, to, all)
      }
    }
  }
}

fn sells(a: Size, b: Size) -> Link { Link { a, kind: :provider_of, b } }

// 1 and 2 both sell to 3, which sells to 4. With 6 as a peer, one of them is as near 7 as the
// other.
test "a tie is broken where the two ways part, however far above that is" {
  (top, other) = each((1, 2), (2, 1))
  links = [
    sells(1, 3),
    sells(2, 3),
    sells(3, 4),
    sells(other, 0),
    sells(0, 7),
    sells(6, 7),
    sells(5, top),
  ]
  expect_as_searched(links, List.filled_by(8, network => network == 0))
}

// 0 reaches 5 through its provider 4 in two hops, and would prefer three through 6.
test "a customer turns to another provider when a peering makes the route longer" {
  links = [
    sells(4, 0),
    sells(4, 5),
    sells(6, 7),
    sells(7, 5),
    sells(0, 2),
    sells(1, 2),
    sells(4, 1),
    sells(2, 3),
  ]
  expect_as_searched(links, List.filled_by(8, network => network == 1))
}

test "every way is the one that a new search finds, in graphs with rings and many ties" {
  for seed in 0..300 {
    var rng = random.new(u64(seed)), links = List<Link>()
    size = 4 + rng.below(10)
    for _ in 0..size + rng.below(size + 1) {
      (a, b) = (rng.below(size), rng.below(size))
      if a != b {
        links.push(Link { a, kind: if rng.below(6) == 0 { :peer_of } else { :provider_of }, b })
      }
    }

    expect_as_searched(links, List.filled_by(size, _ => rng.below(4) == 0))
  }
}
