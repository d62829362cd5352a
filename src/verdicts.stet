// Compares what probes saw with what's predicted.
part proofs/verdicts

import json { Json }
import ./graph { LinkSet, Via, has_one_link_for_each_pair }
import ./observations { Observation }
import ./relationships { Relationship }
import ./routing { Routes, climbs_crosses_descends }
import ./terms { Asn, Country }
import ./topology { Prediction, Topology }

pub type Verdict =
  | matches       // It's the predicted path.
  | other_route   // The relationships allow it, but another path is preferred.
  | breaks_rules  // It repeats a network, or somebody carries it for free.
  | unknown_link  // It has a network or a link that the study doesn't.

// What the verdict has to be, in the order of NOTES.md and without the code's shortcuts.
spec fn verdict_of(study: Topology, seen: [Asn]) -> Verdict {
  opaque
  if not every i in 1..seen.size { is_linked(study, seen[i - 1], seen[i]) } { return :unknown_link }
  if repeats(seen) or not climbs_crosses_descends(study.graph.links, numbers_of(study, seen)) {
    return :breaks_rules
  }

  if seen.size > 0 and study.path(seen[0], seen[seen.size - 1]) is some(path) and path == seen {
    :matches
  } else {
    :other_route
  }
}

spec fn is_linked(study: Topology, from: Asn, to: Asn) -> Bool {
  any via: Via { study.has_step(from, via, to) }
}

spec fn repeats(path: [Asn]) -> Bool {
  any i in 0..path.size {
    any j in 0..i { path[i] == path[j] }
  }
}

spec fn numbers_of(study: Topology, path: [Asn]) -> [Size] {
  path.map(asn => study.number_of(asn) else 0)
}

// It's the prediction for the path's two ends, or none if the study lacks its destination.
spec fn is_predicted_for(study: Topology, seen: [Asn], predicted: Prediction?) -> Bool {
  seen.size > 0
    and if predicted is some(prediction) {
      prediction.from == seen[0]
        and prediction.to == seen[seen.size - 1]
        and study.predicts(prediction)
    } else {
      study.number_of(seen[seen.size - 1]) is none
    }
}

// They're the routes to the path's last network, or none if the study lacks that.
spec fn lead_to_end_of(study: Topology, routes: Routes?, seen: [Asn]) -> Bool {
  seen.size > 0
    and if routes is some(known) {
      study.gives(known) and study.number_of(seen[seen.size - 1]) == known.destination
    } else {
      study.number_of(seen[seen.size - 1]) is none
    }
}

// The size limit only counts destinations, so this may take no longer than the path that was seen.
fn judge(study: Topology, links: LinkSet, routes: Routes?, seen: [Asn]) -> Verdict {
  proved require identical(links.graph, study.graph) and lead_to_end_of(study, routes, seen)
  claim if has_one_link_for_each_pair(study.graph.links) { result == verdict_of(study, seen) }

  proof predicted_path_is_allowed(study, seen)
  if routes is some(known) and study.is_predicted(known, source_of(study, seen), seen) {
    return :matches
  }

  var steps = List<Via>()
  for at in 1..seen.size {
    from = study.number_of(seen[at - 1]) else return :unknown_link
    to = study.number_of(seen[at]) else return :unknown_link
    steps.push(links.step(from, to) else return :unknown_link)
  }

  proof allowed_by_its_steps(study, seen, steps)
  prove every i in 1..seen.size { is_linked(study, seen[i - 1], seen[i]) }
  if Set.of(seen).size < seen.size { return :breaks_rules }
  for at in 1..steps.size {
    if not routing.is_shared(learned: steps[at], seen_as: steps[at - 1]) { return :breaks_rules }
  }

  :other_route
}

fn source_of(study: Topology, seen: [Asn]) -> Size {
  study.number_of(seen[0]) else panic("a probe's network can't be deleted")
}

fn destination_of(observation: Observation) -> Asn {
  observation.path.last() else panic("a stored path has two ends")
}

data Judged { verdict: Verdict, predicted: Prediction? }

spec fn Judged.is_of(self, study: Topology, seen: Observation, keeps_predictions: Bool) -> Bool {
  (if has_one_link_for_each_pair(study.graph.links) { @verdict == verdict_of(study, seen.path) })
    and if keeps_predictions { is_predicted_for(study, seen.path, @predicted) }
}

// Returns the verdicts in the observations' order. Those with the same destination share one
// search. A prediction can be very long, so it's only written out if asked for.
fn judge_each(study: Topology, all: [Observation], keeps_predictions: Bool) -> List<Judged> {
  claim if fails { study.is_too_large(all.size) }
  claim if succeeds {
    result.size == all.size
      and every at, judged in result { judged.is_of(study, all[at], keeps_predictions) }
  }

  var by_destination = Map<Asn, List<Size>>()
  for at, observation in all {
    invariant by_destination.size <= at
    invariant every asn, group in by_destination {
      every done in group { done < all.size and all[done].path.last() == asn }
    }

    by_destination.get_or_insert(destination_of(observation), []).push(at)
  }

  searches = by_destination.count((asn, _) => study.number_of(asn) is not none)
  prove searches <= all.size
  prove if study.is_too_large(searches) { study.is_too_large(all.size) }
  study.check_effort(searches)

  links = LinkSet(study.graph)
  var results: List<Judged?> = List.filled(all.size, none)
  for asn, group in by_destination {
    invariant results.size == all.size and every done, found in results {
      if found is some(judged) { judged.is_of(study, all[done], keeps_predictions) }
    }

    routes: Routes? = if study.number_of(asn) is some(to) {
      routing.routes_to(study.graph, to)
    } else {
      none
    }

    for at in group {
      invariant results.size == all.size and every done, found in results {
        if found is some(judged) { judged.is_of(study, all[done], keeps_predictions) }
      }

      seen = all[at].path
      predicted: Prediction? = if keeps_predictions and routes is some(known) {
        study.describe(known, source_of(study, seen))
      } else {
        none
      }

      results[at] = Judged { verdict: judge(study, links, routes, seen), predicted }
    }
  }

  results.map(found => found else panic("each observation is in a group"))
}

// `abroad` lists the foreign countries between the ends of the observed path.
pub data Compared {
  id: Int,
  probe_id: Int,
  received_at: Moment,
  path: List<Asn>,
  abroad: List<Country>,
  predicted: Prediction?,
  verdict: Verdict,
}

pub Compared is Json { writes_null = true }

pub fn compare(study: Topology, all: [Observation]) -> List<Compared> {
  claim if fails { study.is_too_large(all.size) }
  claim if succeeds and has_one_link_for_each_pair(study.graph.links) {
    result.size == all.size and every at, item in result {
      item.id == all[at].id
        and item.path == all[at].path
        and study.are_abroad(item.abroad, item.path)
        and is_predicted_for(study, item.path, item.predicted)
        and item.verdict == verdict_of(study, item.path)
    }
  }

  var compared = List<Compared>()
  for at, judged in judge_each(study, all, keeps_predictions: true) {
    seen = all[at]
    compared.push(Compared {
      id: seen.id,
      probe_id: seen.probe_id,
      received_at: seen.received_at,
      path: seen.path,
      abroad: study.countries_abroad(seen.path),
      predicted: judged.predicted,
      verdict: judged.verdict,
    })
  }

  compared
}

pub data Tally { matches: Int, other_route: Int, breaks_rules: Int, unknown_link: Int }
pub Tally is Json

pub fn tally(study: Topology, all: [Observation]) -> Tally {
  claim if fails { study.is_too_large(all.size) }
  claim if succeeds and has_one_link_for_each_pair(study.graph.links) {
    result.matches == all.count(seen => verdict_of(study, seen.path) == :matches)
      and result.other_route == all.count(seen => verdict_of(study, seen.path) == :other_route)
      and result.breaks_rules == all.count(seen => verdict_of(study, seen.path) == :breaks_rules)
      and result.unknown_link == all.count(seen => verdict_of(study, seen.path) == :unknown_link)
  }

  found = judge_each(study, all, keeps_predictions: false).map(judged => judged.verdict)
  prove if has_one_link_for_each_pair(study.graph.links) {
    found == all.map(seen => verdict_of(study, seen.path))
  }

  Tally {
    matches: found.count(verdict => verdict == :matches),
    other_route: found.count(verdict => verdict == :other_route),
    breaks_rules: found.count(verdict => verdict == :breaks_rules),
    unknown_link: found.count(verdict => verdict == :unknown_link),
  }
}
