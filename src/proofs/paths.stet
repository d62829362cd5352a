// The rules about paths, in terms of the rows that a topology was built from and their AS numbers.
part of topology

// The rows as links between AS numbers.
pub spec fn as_links(rows: [Relationship]) -> [Link] {
  rows.map(row => Link { a: row.a, kind: row.kind, b: row.b })
}

// A predicted path joins its two ends by relationships that were entered. It climbs, crosses at
// most one peer link and descends, and never repeats a network.
pub proof fn path_keeps_the_rules(study: Topology, rows: [Relationship], from: Asn, to: Asn) {
  require has_links_of(study.graph.links, study.networks, rows)
  claim if study.path(from, to) is some(path) {
    path.first() == from
      and path.last() == to
      and climbs_crosses_descends(as_links(rows), path)
      and every i in 0..path.size {
        every j in 0..i { path[i] != path[j] }
      }
  }

  if study.number_of(from) is some(source)
      and study.number_of(to) is some(destination)
      and routing.path_between(study.graph, source, destination) is some(numbers)
      and study.path(from, to) is some(path) {
    same_steps(study, rows, numbers, path)
  }
}

// If the rows allow any path among the study's networks, one is predicted. If that path only
// descends, the predicted one starts with a customer, however much longer it is than others.
pub proof fn no_path_is_missed(study: Topology, rows: [Relationship], path: [Asn]) {
  require has_links_of(study.graph.links, study.networks, rows)
  require path.size > 0 and every asn in path { study.number_of(asn) is not none }
  require climbs_crosses_descends(as_links(rows), path)
  claim study.path(path[0], path[path.size - 1]) is some(predicted)
    and if only_descends(as_links(rows), path, from: 0) and predicted.size > 1 {
      is_step(as_links(rows), predicted[0], :customer, predicted[1])
    }

  numbers = path.map(asn => study.number_of(asn) else 0)
  same_steps(study, rows, numbers, path)
  routing.no_path_is_overlooked(routing.routes_to(study.graph, numbers[path.size - 1]), numbers)
  prove routing.path_between(study.graph, numbers[0], numbers[path.size - 1]) is not none
  steps_are_the_rows(study, rows)
}

proof fn steps_are_the_rows(study: Topology, rows: [Relationship]) {
  require has_links_of(study.graph.links, study.networks, rows)
  claim every from, source in study.networks {
    every to, neighbor in study.networks {
      every via: Via {
        is_step(study.graph.links, from, via, to)
          == is_step(as_links(rows), source.asn, via, neighbor.asn)
      }
    }
  }
}

proof fn same_steps(study: Topology, rows: [Relationship], numbers: [Size], path: [Asn]) {
  require has_links_of(study.graph.links, study.networks, rows) and numbers.size == path.size
  require every i, number in numbers {
    number < study.networks.size and study.networks[number].asn == path[i]
  }

  claim climbs_crosses_descends(study.graph.links, numbers)
    == climbs_crosses_descends(as_links(rows), path)
  claim only_descends(study.graph.links, numbers, from: 0)
    == only_descends(as_links(rows), path, from: 0)

  steps_are_the_rows(study, rows)
  routing.alike_by_steps(study.graph.links, numbers, as_links(rows), path)
}
