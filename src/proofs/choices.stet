// What follows from each item being true, and from no choice being left out.
part of choices

// A choice joins its two ends by relationships that were entered. It climbs, crosses at most one
// peer link and descends, and never repeats a network.
pub proof fn a_choice_keeps_the_rules(
  study: Topology,
  rows: [Relationship],
  from: Asn,
  to: Asn,
  item: Choice,
) {
  require topology.has_links_of(study.graph.links, study.networks, rows)
    and item.is_true(study, from, to)
  claim item.path.first() == from and item.path.get(1) == item.neighbor and item.path.last() == to
  claim climbs_crosses_descends(topology.as_links(rows), item.path)
  claim every i in 0..item.path.size {
    every j in 0..i { item.path[i] != item.path[j] }
  }

  if study.number_of(from) is some(source)
      and study.number_of(to) is some(destination)
      and study.number_of(item.neighbor) is some(next)
      and routing.path_between(study.graph, next, destination) is some(theirs) {
    prove routing.routes_to(study.graph, destination).may_go_through(source, next)
    topology.same_steps(study, rows, [source] + theirs, item.path)
  }
}

// When a pair has a route, its next hop is a choice, so some page has it. That item is the only
// preferred one, and is that route.
pub proof fn just_the_route_is_preferred(study: Topology, from: Asn, to: Asn, item: Choice) {
  require from != to
  claim if study.path(from, to) is some(taken) {
    taken.size > 1
      and is_choice(study, from, to, taken[1])
      and if item.is_true(study, from, to) {
        item.preferred == (item.neighbor == taken[1]) and item.preferred == (item.path == taken)
      }
  }

  if study.number_of(from) is some(source) and study.number_of(to) is some(destination) {
    routing.the_route_is_an_offer(routing.routes_to(study.graph, destination), source)
  }
}

// What's loaded for one route is enough. It has the same choices as the whole study, whichever
// neighbors it lacks, and each has the same path.
pub proof fn loading_the_ends_is_enough(
  loaded: Topology,
  loaded_rows: [Relationship],
  whole: Topology,
  rows: [Relationship],
  from: Asn,
  to: Asn,
  neighbor: Asn,
) {
  require topology.is_loaded_from(loaded, loaded_rows, whole, rows)
  require loaded.number_of(from) is not none and loaded.number_of(to) is not none
  claim is_choice(loaded, from, to, neighbor) == is_choice(whole, from, to, neighbor)
  claim if is_choice(whole, from, to, neighbor) {
    loaded.path(neighbor, to) == whole.path(neighbor, to)
  }

  places = topology.places_in(whole, loaded)
  topology.what_is_loaded_is_closed(loaded, loaded_rows, whole, rows, places)
  if loaded.number_of(from) is some(source) and loaded.number_of(to) is some(destination) {
    if loaded.number_of(neighbor) is some(next) {
      routing.part_has_the_same_offers(loaded.graph, whole.graph, places, source, destination, next)
      topology.loading_a_part_is_enough(loaded, loaded_rows, whole, rows, neighbor, to)
    } else if whole.number_of(neighbor) is some(place) {
      routing.part_has_every_offer(loaded.graph, whole.graph, places, source, destination, place)
    }
  }
}
