// Chooses peerings one at a time. Their gains overlap, so each is chosen with the others entered.
import format { Flat }
import json { Json }
import ./rankings { Filter, Peering, Window }
import ./regions { Region }
import ./surveys { Totals }
import ./terms { Asn }

pub data Step { peering: Flat<Peering>, after: Totals }
pub data Plan { before: Totals, steps: List<Step>, after: Totals }
pub Plan is Json

const only_the_best = Window { after: none, limit: 1 }

pub fn plan(take region: Region, filter: Filter, max_steps: Size) -> Plan {
  var ranking = rankings.rank(region, filter, only_the_best), steps = List<Step>()
  before = ranking.before
  while steps.size < max_steps {
    best = ranking.items.first() else break
    region.add_peering(cone_of(region, best.a), cone_of(region, best.b))
    ranking = rankings.rank(region, filter, only_the_best)
    steps.push(Step { peering: Flat(best), after: ranking.before })
  }

  Plan { before, steps, after: ranking.before }
}

fn cone_of(region: Region, asn: Asn) -> Size {
  region.cones.find_where(cone => region.study.networks[cone.top].asn == asn)
    else panic("a ranking only has domestic networks")
}
