// Chooses peerings one at a time. Their gains overlap, so each is chosen with the others entered.
import format { Flat }
import json { Json }
import ./rankings { Filter, Peering, Window }
import ./surveys { Totals }
import ./terms { Asn }
import ./topology { Topology }

pub data Step { peering: Flat<Peering>, after: Totals }
pub data Plan { before: Totals, steps: List<Step>, after: Totals }
pub Plan is Json

const only_the_best = Window { after: none, limit: 1 }

pub fn plan(take study: Topology, filter: Filter, max_steps: Size) -> Plan {
  var ranking = rankings.rank(study, filter, only_the_best), steps = List<Step>()
  before = ranking.before
  while steps.size < max_steps {
    best = ranking.items.first() else break
    study = study.with_peering(number_of(study, best.a), number_of(study, best.b))
    ranking = rankings.rank(study, filter, only_the_best)
    steps.push(Step { peering: Flat(best), after: ranking.before })
  }

  Plan { before, steps, after: ranking.before }
}

fn number_of(study: Topology, asn: Asn) -> Size {
  study.number_of(asn) else panic("a ranking only has the study's networks")
}
