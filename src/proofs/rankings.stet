part of rankings

// A ranking's item has the numbers of the preview of its two networks.
pub proof fn an_item_is_as_previewed(
  item: Peering,
  study: Topology,
  a: Size,
  b: Size,
  window: pairs.Window,
) {
  require item.is_true(study) and study.number_of(item.a) == a and study.number_of(item.b) == b
  claim if surveys.preview(study, a, b, window) returns preview
      and study.with_peering(a, b) returns _ {
    item.brought_home == preview.brought_home
      and item.sent_abroad == preview.sent_abroad
      and item.newly_connected == preview.newly_connected
      and item.gain == preview.brought_home - preview.sent_abroad
  }
}

// Following `next` skips no peering and repeats none, even if the limit changes from page to page.
pub proof fn pages_join_up(
  list: [Peering],
  window: Window,
  items: [Peering],
  next: Text?,
  following: Window,
) {
  require window.has_page(list, items, next)
  claim if next is none {
    every item in list { items.has(item) == window.comes_to(item) }
  }

  claim if next is some(text) and following.after == parse_after(text) {
    every item in list {
      Int(items.has(item)) + Int(following.comes_to(item)) == Int(window.comes_to(item))
    }
  }
}

proof fn one_more_offer(
  window: Window,
  list: [Peering],
  items: [Peering],
  has_more: Bool,
  peering: Peering,
  at: Int,
) {
  require window.shows(list, items, has_more) and window.comes_to(peering)
  require not is_listed(list, peering.a, peering.b) and 0 <= at <= items.size
  require if at > 0 { items[at - 1].place().is_before(peering.place()) }
  require if at < items.size { not items[at].place().is_before(peering.place()) }

  spec longer = items[..at] + [peering] + items[at..]
  claim if longer.size > window.limit {
    window.shows(list + [peering], longer[..window.limit], true)
  } else {
    window.shows(list + [peering], longer, has_more)
  }

  if longer.size > window.limit {
    (kept, dropped) = (longer[..window.limit], longer[window.limit])
    prove (list + [peering]).has(dropped) and window.comes_to(dropped) and not kept.has(dropped)
  }
}

// ## Going through the candidates

spec fn domestic_asn(study: Topology, i: Int) -> Asn {
  study.networks.get(study.domestic().get(i) else 0)?.asn else 1
}

// Whether this pair is tried before the domestic networks i and j are.
spec fn is_tried(study: Topology, a: Asn, b: Asn, i: Int, j: Int) -> Bool {
  size = study.domestic().size
  i >= size
    or a < domestic_asn(study, i)
    or (a == domestic_asn(study, i) and (j >= size or b < domestic_asn(study, j)))
}

// Like `are_all_that_gain`, for the pairs that have been tried.
spec fn has_come_to(list: [Peering], study: Topology, filter: Filter, i: Int, j: Int) -> Bool {
  opaque
  (every item in list {
    is_candidate(study, filter, item.a, item.b) and item.gain > 0 and item.is_true(study)
  })
    and (every item in list { is_tried(study, item.a, item.b, i, j) })
    and (every n in 0..list.size {
      every m in 0..n { list[n].a != list[m].a or list[n].b != list[m].b }
    })
    and every a: Asn {
      every b: Asn {
        if is_candidate(study, filter, a, b)
            and gains(study, a, b)
            and is_tried(study, a, b, i, j) {
          is_listed(list, a, b)
        }
      }
    }
}

proof fn domestic_asns_ascend(study: Topology) {
  claim every i in 0..study.domestic().size {
    every j in 0..i { domestic_asn(study, j) < domestic_asn(study, i) }
  }
}

proof fn candidates_are_domestic(study: Topology, filter: Filter) {
  claim every a: Asn {
    every b: Asn {
      if is_candidate(study, filter, a, b) {
        a < b
          and (any i in 0..study.domestic().size { domestic_asn(study, i) == a })
          and any j in 0..study.domestic().size { domestic_asn(study, j) == b }
      }
    }
  } by {
    is_a_domestic_asn(study, a)
    is_a_domestic_asn(study, b)
  }
}

proof fn is_a_domestic_asn(study: Topology, asn: Asn) {
  require study.number_of(asn) is some(number) and study.networks[number].country == study.home
  claim any i in 0..study.domestic().size { domestic_asn(study, i) == asn }

  if study.number_of(asn) is some(number) {
    prove range_list(0, study.networks.size)[number] == number
  }
}

proof fn one_more_candidate(
  list: [Peering],
  study: Topology,
  filter: Filter,
  i: Int,
  j: Int,
  peering: Peering,
) {
  require 0 <= i < j < study.domestic().size and has_come_to(list, study, filter, i, j)
  require peering.a == domestic_asn(study, i)
    and peering.b == domestic_asn(study, j)
    and peering.is_true(study)
  claim not is_listed(list, peering.a, peering.b)
  claim if peering.gain > 0 and is_candidate(study, filter, peering.a, peering.b) {
    has_come_to(list + [peering], study, filter, i, j + 1)
  } else {
    has_come_to(list, study, filter, i, j + 1)
  }

  domestic_asns_ascend(study)
  candidates_are_domestic(study, filter)
  prove if gains(study, peering.a, peering.b) { peering.gain > 0 }
  prove every a: Asn {
    every b: Asn {
      if is_candidate(study, filter, a, b) {
        is_tried(study, a, b, i, j + 1)
          == (is_tried(study, a, b, i, j) or (a == peering.a and b == peering.b))
      }
    }
  }

  prove every a: Asn {
    every b: Asn {
      is_listed(list + [peering], a, b)
        == (is_listed(list, a, b) or (a == peering.a and b == peering.b))
    }
  }
}

proof fn one_more_row(list: [Peering], study: Topology, filter: Filter, i: Int) {
  require 0 <= i < study.domestic().size
    and has_come_to(list, study, filter, i, study.domestic().size)
  claim has_come_to(list, study, filter, i + 1, i + 2)

  domestic_asns_ascend(study)
  candidates_are_domestic(study, filter)
}

proof fn no_candidate_is_tried_yet(study: Topology, filter: Filter) {
  claim has_come_to([], study, filter, 0, 1)

  domestic_asns_ascend(study)
  candidates_are_domestic(study, filter)
}

proof fn no_candidate_is_left(list: [Peering], study: Topology, filter: Filter) {
  require has_come_to(list, study, filter, study.domestic().size, study.domestic().size + 1)
  claim are_all_that_gain(list, study, filter)
}
