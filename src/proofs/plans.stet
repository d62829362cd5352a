part of plans

proof fn head_is_best(ranking: rankings.Ranking, study: Topology, filter: Filter) {
  require any whole: rankings.Whole { ranking.is_of(whole, study, filter, only_the_best) }
  claim if ranking.items.first() is some(head) {
    is_best(head, study, filter)
  } else {
    nothing_gains(study, filter)
  }

  prove every whole: rankings.Whole {
    if ranking.is_of(whole, study, filter, only_the_best) {
      if ranking.items.first() is some(head) {
        is_best(head, study, filter)
      } else {
        nothing_gains(study, filter)
      }
    }
  } by {
    head_of_whole(ranking.items, ranking.next, whole.list, study, filter)
  }
}

proof fn head_of_whole(
  items: [Peering],
  next: Text?,
  list: [Peering],
  study: Topology,
  filter: Filter,
) {
  require rankings.are_all_that_gain(list, study, filter)
    and only_the_best.has_page(list, items, next)
  claim if items.first() is some(head) {
    is_best(head, study, filter)
  } else {
    nothing_gains(study, filter)
  }

  if items.first() is some(head) {
    prove list.has(head)
      and every item in list { item == head or head.place().is_before(item.place()) }
    prove every a: Asn {
      every b: Asn {
        every agreed: Topology {
          if is_candidate(study, filter, a, b)
              and is_entered(study, agreed, a, b)
              and gain_of(study, agreed) > 0 {
            any item in list {
              item.a == a and item.b == b and item.gain == gain_of(study, agreed)
            }
          }
        }
      }
    }
  }
}
