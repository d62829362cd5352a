// Chooses peerings one at a time. Their gains overlap, so each is chosen with the others entered.
part proofs/plans

import format { Flat }
import json { Json }
import ./rankings { Filter, Peering, Window, gain_of, gains, is_candidate, is_entered }
import ./regions { Region }
import ./surveys { Totals, domestic_pairs }
import ./terms { Asn }
import ./topology { Topology }

pub data Step { peering: Flat<Peering>, after: Totals }
pub data Plan { before: Totals, steps: List<Step>, after: Totals }
pub Plan is Json

const only_the_best = Window { after: none, limit: 1 }

// It's a candidate that gains, with its true counts. No other gains more, or as much with lower
// numbers.
spec fn is_best(best: Peering, study: Topology, filter: Filter) -> Bool {
  opaque
  is_candidate(study, filter, best.a, best.b)
    and best.gain > 0
    and best.is_true(study)
    and every a: Asn {
      every b: Asn {
        every agreed: Topology {
          if is_candidate(study, filter, a, b) and is_entered(study, agreed, a, b) {
            gain_of(study, agreed) < best.gain
              or (gain_of(study, agreed) == best.gain
                and (best.a < a or (best.a == a and best.b <= b)))
          }
        }
      }
    }
}

spec fn nothing_gains(study: Topology, filter: Filter) -> Bool {
  opaque
  every a: Asn {
    every b: Asn {
      not (is_candidate(study, filter, a, b) and gains(study, a, b))
    }
  }
}

// Each step is the best once those before it are entered, and `reached` has them all.
spec fn lead_to(steps: [Step], study: Topology, filter: Filter, reached: Topology) -> Bool {
  step = steps.last() else return identical(reached, study)
  step.after.are_of(reached, domestic_pairs(reached)) and any earlier: Topology {
    lead_to(steps[..steps.size - 1], study, filter, earlier)
      and is_best(step.peering.value, earlier, filter)
      and is_entered(earlier, reached, step.peering.value.a, step.peering.value.b)
  }
}

pub fn plan(take region: Region, filter: Filter, max_steps: Size) -> Plan {
  spec study = old region.study
  claim result.before.are_of(study, domestic_pairs(study)) and result.steps.size <= max_steps
  claim any reached: Topology {
    lead_to(result.steps, study, filter, reached)
      and result.after.are_of(reached, domestic_pairs(reached))
      and (result.steps.size == max_steps or nothing_gains(reached, filter))
  }

  var ranking = rankings.rank(region, filter, only_the_best), steps = List<Step>()
  before = ranking.before
  proof head_is_best(ranking, region.study, filter)
  while steps.size < max_steps {
    invariant steps.size <= max_steps and lead_to(steps, study, filter, region.study)
    invariant if ranking.items.first() is some(head) {
      is_best(head, region.study, filter)
    } else {
      nothing_gains(region.study, filter)
    }

    best = ranking.items.first() else break
    region.add_peering(cone_of(region, best.a), cone_of(region, best.b))
    ranking = rankings.rank(region, filter, only_the_best)
    steps.push(Step { peering: Flat(best), after: ranking.before })
  }

  Plan { before, steps, after: ranking.before }
}

fn cone_of(region: Region, asn: Asn) -> Size {
  claim result < region.cones.size and region.study.number_of(asn) == region.cones[result].top

  region.cones.find_where(cone => region.study.networks[cone.top].asn == asn)
    else panic("a ranking only has domestic networks")
}
