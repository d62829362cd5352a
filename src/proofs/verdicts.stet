part of verdicts

// The verdicts' claims ask for this, and it follows from the database's rule for the rows.
pub proof fn one_row_makes_one_link(study: Topology, rows: [Relationship]) {
  require topology.has_links_of(study.graph.links, study.networks, rows)
  require has_one_link_for_each_pair(topology.as_links(rows))
  claim has_one_link_for_each_pair(study.graph.links)
}

// So `judge` can return `matches` without looking at the path's links.
proof fn predicted_path_is_allowed(study: Topology, seen: [Asn]) {
  claim if seen.size > 0
      and study.path(seen[0], seen[seen.size - 1]) is some(path)
      and path == seen {
    verdict_of(study, seen) == :matches
  }

  if seen.size > 0
      and study.number_of(seen[0]) is some(from)
      and study.number_of(seen[seen.size - 1]) is some(to)
      and routing.path_between(study.graph, from, to) is some(numbers)
      and study.path(seen[0], seen[seen.size - 1]) is some(path)
      and path == seen {
    prove every i, number in numbers { study.number_of(seen[i]) == number }
    prove numbers_of(study, seen) == numbers
    prove every i in 1..seen.size { is_linked(study, seen[i - 1], seen[i]) }
    prove not repeats(seen)
  }
}

// A path climbs, crosses and descends exactly when each network on it would pass the route on.
proof fn allowed_by_its_steps(study: Topology, seen: [Asn], steps: [Via]) {
  require steps.size == max(seen.size - 1, 0)
    and every i, via in steps { study.has_step(seen[i], via, seen[i + 1]) }
  claim if has_one_link_for_each_pair(study.graph.links) {
    climbs_crosses_descends(study.graph.links, numbers_of(study, seen))
      == every at in 1..steps.size { routing.is_shared(steps[at], steps[at - 1]) }
  }

  if every at in 1..steps.size { routing.is_shared(steps[at], steps[at - 1]) } {
    prove every i in 0..steps.size {
      every j in 0..i {
        if steps[j] != :provider { steps[i] == :customer }
      }
    }
  }
}
