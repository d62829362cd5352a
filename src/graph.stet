// Who buys from whom, and who peers with whom, among networks that are numbered from 0.
import json { Json }
import sql { Row }

// What a neighbor is to a network. A route through an earlier case is preferred.
pub type Via = customer | peer | provider
pub Via is Json

pub type Kind = provider_of | peer_of
pub Kind is Json
pub Kind is Row

// Reads as a sentence: a is a provider of b, or a is a peer of b.
pub data Link { a: Size, kind: Kind, b: Size }

data Neighbors { providers: List<Size> = [], peers: List<Size> = [], customers: List<Size> = [] }

pub type Graph { pub readonly links: List<Link>, neighbors: List<Neighbors> }
  claim every link in @links { link.a < @neighbors.size and link.b < @neighbors.size }

  // The lists of neighbors say just what the links do.
  claim every to in 0..@neighbors.size {
    every via: Via {
      every from: Size {
        @neighbors[to].seeing_it_as(via).has(from) == is_step(@links, from, via, to)
      }
    }
  }

// Whether `to` is a customer, a peer or a provider of `from`, as `via` says.
pub spec fn is_step(links: [Link], from: Size, via: Via, to: Size) -> Bool {
  match via {
    :customer => links.has(Link { a: from, kind: :provider_of, b: to })
    :peer => links.has(Link { a: from, kind: :peer_of, b: to })
      or links.has(Link { a: to, kind: :peer_of, b: from })
    :provider => links.has(Link { a: to, kind: :provider_of, b: from })
  }
}

// The database sees to this. Without it, a step of a path could be of two kinds.
pub spec fn has_one_link_for_each_pair(links: [Link]) -> Bool {
  every one in links {
    one.a != one.b and every other in links {
      if (one.a == other.a and one.b == other.b) or (one.a == other.b and one.b == other.a) {
        one == other
      }
    }
  }
}

fn Neighbors.seeing_it_as(self, via: Via) -> [Size] {
  match via {
    :customer => @providers
    :peer => @peers
    :provider => @customers
  }
}

pub fn Graph.new(size: Size) -> Graph {
  claim result.size() == size and result.links.is_empty()

  Graph { links: [], neighbors: List.filled(size, Neighbors {}) }
}

pub fn Graph.size(self) -> Size { @neighbors.size }

pub fn Graph.add(edit self, link: Link) {
  require link.a < @size() and link.b < @size()
  claim @links == old @links + [link] and @size() == (old self).size()

  @links.push(link)
  match link.kind {
    :provider_of => {
      @neighbors[link.a].customers.push(link.b)
      @neighbors[link.b].providers.push(link.a)
    }
    :peer_of => {
      @neighbors[link.a].peers.push(link.b)
      @neighbors[link.b].peers.push(link.a)
    }
  }
}

// Returns what `to` is to `from`, if they have a link. It goes through all of `to`'s neighbors, so
// to ask about the same networks many times, use a LinkSet.
pub fn Graph.step(self, from: Size, to: Size) -> Via? {
  require to < @size()
  claim if result is some(via) {
    is_step(@links, from, via, to)
  } else {
    every via: Via { not is_step(@links, from, via, to) }
  }

  if @listeners(to, :customer).has(from) { return :customer }
  if @listeners(to, :peer).has(from) { return :peer }
  if @listeners(to, :provider).has(from) { :provider } else { none }
}

// Finds a link at once, however many neighbors its networks have.
pub type LinkSet { pub readonly graph: read Graph, links: Set<Link> }
  claim every link: Link { @links.has(link) == @graph.links.has(link) }

pub fn LinkSet.new(graph: Graph) -> LinkSet {
  claim identical(result.graph, graph)

  LinkSet { graph, links: Set.of(graph.links) }
}

// Returns what `to` is to `from`, if they have a link.
pub fn LinkSet.step(self, from: Size, to: Size) -> Via? {
  claim if result is some(via) {
    is_step(@graph.links, from, via, to)
  } else {
    every via: Via { not is_step(@graph.links, from, via, to) }
  }

  if @links.has(Link { a: from, kind: :provider_of, b: to }) { return :customer }
  if @links.has(Link { a: to, kind: :provider_of, b: from }) { return :provider }
  if @links.has(Link { a: from, kind: :peer_of, b: to }) { return :peer }
  if @links.has(Link { a: to, kind: :peer_of, b: from }) { :peer } else { none }
}

// Returns the networks that have `network` as a customer, a peer or a provider, as `via` says.
pub fn Graph.listeners(self, network: Size, via: Via) -> [Size] {
  require network < @size()
  claim every from: Size { result.has(from) == is_step(@links, from, via, network) }
  claim every from in result { from < @size() }

  @neighbors[network].seeing_it_as(via)
}

// Whether `cone` has `top`, and the customers of each network that it has.
pub spec fn Graph.is_cone(self, top: Size, cone: [Size]) -> Bool {
  cone.has(top) and every network in cone {
    network < @size() and every customer in 0..@size() {
      if is_step(@links, customer, :provider, network) { cone.has(customer) }
    }
  }
}

// Whether `networks` has those of the cone, and their providers.
pub spec fn Graph.surrounds(self, networks: [Size], cone: [Size]) -> Bool {
  every network in cone {
    networks.has(network) and every provider in 0..@size() {
      if is_step(@links, network, :provider, provider) { networks.has(provider) }
    }
  }
}

// Whether `agreed` is this graph with a and b as peers, whichever way around that's written.
pub spec fn Graph.is_peered_in(self, agreed: Graph, a: Size, b: Size) -> Bool {
  agreed.size() == @size() and every from in 0..@size() {
    every to in 0..@size() {
      every via: Via {
        is_step(agreed.links, from, via, to)
          == (is_step(@links, from, via, to)
            or (via == :peer and ((from == a and to == b) or (from == b and to == a))))
      }
    }
  }
}

// Returns `top` and all the networks below it: its customers, their customers and so on.
pub fn Graph.cone(self, top: Size) -> List<Size> {
  require top < @size()
  claim @is_cone(top, result)

  var cone: List<Size> = [top], is_inside = List.filled(@size(), false), done: Size = 0
  is_inside[top] = true
  while done < cone.size {
    invariant every network in cone { network < @size() }
    invariant every network, is_listed in is_inside { is_listed == cone.has(network) }
    invariant every network in cone[..done] {
      every customer in 0..@size() {
        if is_step(@links, customer, :provider, network) { is_inside[customer] }
      }
    }

    customers = @listeners(cone[done], :provider)
    for at, customer in customers {
      invariant every seen in customers[..at] { is_inside[seen] }

      if is_inside[customer] { continue }
      is_inside[customer] = true
      cone.push(customer)
    }

    done += 1
  }

  cone
}
