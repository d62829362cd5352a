// The rules about paths, in terms of the rows that a topology was built from and their AS numbers.
part of topology

// The rows as links between AS numbers.
pub spec fn as_links(rows: [Relationship]) -> [Link] {
  rows.map(row => Link { a: row.a, kind: row.kind, b: row.b })
}

// A predicted path joins its two ends by relationships that were entered. It climbs, crosses at
// most one peer link and descends, and never repeats a network.
pub proof fn path_keeps_the_rules(study: Topology, rows: [Relationship], from: Asn, to: Asn) {
  require has_links_of(study.graph.links, study.networks, rows)
  claim if study.path(from, to) is some(path) {
    path.first() == from
      and path.last() == to
      and climbs_crosses_descends(as_links(rows), path)
      and every i in 0..path.size {
        every j in 0..i { path[i] != path[j] }
      }
  }

  if study.number_of(from) is some(source)
      and study.number_of(to) is some(destination)
      and routing.path_between(study.graph, source, destination) is some(numbers)
      and study.path(from, to) is some(path) {
    same_steps(study, rows, numbers, path)
  }
}

// If the rows allow any path among the study's networks, one is predicted. If that path only
// descends, the predicted one starts with a customer, however much longer it is than others.
pub proof fn no_path_is_missed(study: Topology, rows: [Relationship], path: [Asn]) {
  require has_links_of(study.graph.links, study.networks, rows)
  require path.size > 0 and every asn in path { study.number_of(asn) is not none }
  require climbs_crosses_descends(as_links(rows), path)
  claim study.path(path[0], path[path.size - 1]) is some(predicted)
    and if only_descends(as_links(rows), path, from: 0) and predicted.size > 1 {
      is_step(as_links(rows), predicted[0], :customer, predicted[1])
    }

  numbers = path.map(asn => study.number_of(asn) else 0)
  same_steps(study, rows, numbers, path)
  routing.no_path_is_overlooked(routing.routes_to(study.graph, numbers[path.size - 1]), numbers)
  prove routing.path_between(study.graph, numbers[0], numbers[path.size - 1]) is not none
  steps_are_the_rows(study, rows)
}

// What's loaded for a question is enough. Say that `loaded` has some of a study's networks, with
// all of their providers, and was given each row whose b is one of them. Then it predicts the same
// path between any two of them as the whole study would.
pub proof fn loading_a_part_is_enough(
  loaded: Topology,
  loaded_rows: [Relationship],
  whole: Topology,
  rows: [Relationship],
  from: Asn,
  to: Asn,
) {
  require is_loaded_from(loaded, loaded_rows, whole, rows)
  require loaded.number_of(from) is not none and loaded.number_of(to) is not none
  claim loaded.path(from, to) == whole.path(from, to)

  places = places_in(whole, loaded)
  what_is_loaded_is_closed(loaded, loaded_rows, whole, rows, places)
  if loaded.number_of(from) is some(source) and loaded.number_of(to) is some(destination) {
    routing.part_has_the_same_path(loaded.graph, whole.graph, places, source, destination)
  }
}

// The number that each loaded network has in the whole.
pub spec fn places_in(whole: Topology, loaded: Topology) -> [Size] {
  loaded.networks.map(network => whole.number_of(network.asn) else 0)
}

pub proof fn what_is_loaded_is_closed(
  loaded: Topology,
  loaded_rows: [Relationship],
  whole: Topology,
  rows: [Relationship],
  places: [Size],
) {
  require is_loaded_from(loaded, loaded_rows, whole, rows) and places == places_in(whole, loaded)
  claim places.size == loaded.networks.size and every i, place in places {
    place < whole.networks.size and whole.networks[place] == loaded.networks[i]
  }

  claim routing.is_closed_part(loaded.graph, whole.graph, places)

  prove every link in whole.graph.links {
    if link.kind == :provider_of and places.has(link.b) { places.has(link.a) }
  } by {
    row = Relationship {
      a: whole.networks[link.a].asn,
      kind: link.kind,
      b: whole.networks[link.b].asn,
    }

    prove loaded.number_of(row.b) is not none and rows.has(row) and loaded_rows.has(row)
  }
}

// A preview's second study predicts what the whole would once the peering was entered. `entered`
// is that whole, and its rows are in any order.
pub proof fn a_preview_is_as_if_entered(
  loaded: Topology,
  loaded_rows: [Relationship],
  whole: Topology,
  rows: [Relationship],
  entered: Topology,
  a: Size,
  b: Size,
  from: Asn,
  to: Asn,
) {
  require is_loaded_from(loaded, loaded_rows, whole, rows)
  require a < loaded.networks.size and b < loaded.networks.size

  spec peering = Relationship {
    a: loaded.networks[a].asn,
    kind: :peer_of,
    b: loaded.networks[b].asn,
  }

  require entered.networks == whole.networks
  require has_links_of(entered.graph.links, entered.networks, rows + [peering])
  require loaded.number_of(from) is not none and loaded.number_of(to) is not none

  claim if loaded.with_peering(a, b) returns agreed {
    agreed.path(from, to) == entered.path(from, to)
  }

  if loaded.with_peering(a, b) returns agreed {
    prove has_links_of(agreed.graph.links, agreed.networks, loaded_rows + [peering])
    loading_a_part_is_enough(agreed, loaded_rows + [peering], entered, rows + [peering], from, to)
  }
}

pub spec fn is_loaded_from(
  loaded: Topology,
  loaded_rows: [Relationship],
  whole: Topology,
  rows: [Relationship],
) -> Bool {
  has_links_of(whole.graph.links, whole.networks, rows)
    and has_links_of(loaded.graph.links, loaded.networks, loaded_rows)
    and loaded.has_providers_in(loaded_rows)
    and (every network in loaded.networks { whole.networks.has(network) })
    and every row: Relationship {
      if loaded.number_of(row.b) is not none { loaded_rows.has(row) == rows.has(row) }
    }
}

proof fn steps_are_the_rows(study: Topology, rows: [Relationship]) {
  require has_links_of(study.graph.links, study.networks, rows)
  claim every from, source in study.networks {
    every to, neighbor in study.networks {
      every via: Via {
        is_step(study.graph.links, from, via, to)
          == is_step(as_links(rows), source.asn, via, neighbor.asn)
      }
    }
  }
}

pub proof fn same_steps(study: Topology, rows: [Relationship], numbers: [Size], path: [Asn]) {
  require has_links_of(study.graph.links, study.networks, rows) and numbers.size == path.size
  require every i, number in numbers {
    number < study.networks.size and study.networks[number].asn == path[i]
  }

  claim climbs_crosses_descends(study.graph.links, numbers)
    == climbs_crosses_descends(as_links(rows), path)
  claim only_descends(study.graph.links, numbers, from: 0)
    == only_descends(as_links(rows), path, from: 0)

  steps_are_the_rows(study, rows)
}
