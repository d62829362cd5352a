// Compares what probes saw with what's predicted.
import json { Json }
import ./graph { Via }
import ./observations { Observation }
import ./routing
import ./terms { Asn, Country }
import ./topology { Prediction, Topology }

pub type Verdict =
  | matches       // It's the predicted path.
  | other_route   // The relationships allow it, but another path is preferred.
  | breaks_rules  // It repeats a network, or somebody carries it for free.
  | unknown_link  // It has a network or a link that the study doesn't.

fn judge(study: Topology, seen: [Asn], predicted: Prediction?) -> Verdict {
  if predicted?.path is some(path) and path == seen { return :matches }

  var steps = List<Via>()
  for at in 1..seen.size {
    from = study.number_of(seen[at - 1]) else return :unknown_link
    to = study.number_of(seen[at]) else return :unknown_link
    steps.push(study.graph.step(from, to) else return :unknown_link)
  }

  if Set.of(seen).size < seen.size { return :breaks_rules }
  for at in 1..steps.size {
    if not routing.is_shared(learned: steps[at], seen_as: steps[at - 1]) { return :breaks_rules }
  }

  :other_route
}

fn destination_of(observation: Observation) -> Asn {
  observation.path.last() else panic("a stored path has two ends")
}

// Calls `visit` with each observation and the prediction for its two ends, which is none if the
// study lacks its destination. Those with the same destination share one search.
fn predict_each(study: Topology, all: [Observation], visit: fn(Observation, Prediction?)) {
  var by_destination = Map<Asn, List<Size>>()
  for at, observation in all {
    by_destination.get_or_insert(destination_of(observation), []).push(at)
  }

  study.check_effort(by_destination.count((asn, _) => study.number_of(asn) is not none))
  for asn, group in by_destination {
    to = study.number_of(asn) else {
      for at in group { visit(all[at], none) }
      continue
    }

    routes = routing.routes_to(study.graph, to)
    for at in group {
      from = study.number_of(all[at].path[0]) else panic("a probe's network can't be deleted")
      visit(all[at], study.describe(routes, from))
    }
  }
}

// `abroad` lists the foreign countries between the ends of the observed path.
pub data Compared {
  id: Int,
  probe_id: Int,
  received_at: Moment,
  path: List<Asn>,
  abroad: List<Country>,
  predicted: Prediction?,
  verdict: Verdict,
}

pub Compared is Json { writes_null = true }

// Returns them in the order of their ids.
pub fn compare(study: Topology, all: [Observation]) -> List<Compared> {
  var compared = List<Compared>()
  predict_each(study, all, (seen, predicted) => compared.push(Compared {
    id: seen.id,
    probe_id: seen.probe_id,
    received_at: seen.received_at,
    path: seen.path,
    abroad: study.countries_abroad(seen.path),
    predicted,
    verdict: judge(study, seen.path, predicted),
  }))

  compared.sort_by(item => item.id)
  compared
}

pub data Tally {
  matches: Int = 0,
  other_route: Int = 0,
  breaks_rules: Int = 0,
  unknown_link: Int = 0,
}

pub Tally is Json

pub fn tally(study: Topology, all: [Observation]) -> Tally {
  var counts = Tally {}
  predict_each(study, all, (seen, predicted) => match judge(study, seen.path, predicted) {
    :matches => counts.matches += 1
    :other_route => counts.other_route += 1
    :breaks_rules => counts.breaks_rules += 1
    :unknown_link => counts.unknown_link += 1
  })

  counts
}
