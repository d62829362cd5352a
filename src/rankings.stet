// Puts the possible peerings in order of their gain.
part proofs/rankings

import json { Json }
import ./forecasts { Effects, Forecast }
import ./graph { Via, is_step }
import ./pairs
import ./regions { Region }
import ./surveys { Totals, affected, domestic_pairs }
import ./terms { Asn, parse_asn }
import ./topology { Topology }

pub data Peering {
  a: Asn,
  b: Asn,
  gain: Int,
  brought_home: Int,
  sent_abroad: Int,
  newly_connected: Int,
}

fn Peering.new(a: Asn, b: Asn, effects: Effects) -> Peering {
  Peering {
    a,
    b,
    gain: Int(effects.brought_home) - effects.sent_abroad,
    brought_home: effects.brought_home,
    sent_abroad: effects.sent_abroad,
    newly_connected: effects.newly_connected,
  }
}

// Which candidates to consider: those that include `asn`, and have both networks in `among`.
pub data Filter { asn: Asn? = none, among: Set<Asn>? = none }

fn Filter.keeps(self, a: Asn, b: Asn) -> Bool {
  if @asn is some(asn) and a != asn and b != asn { return false }
  among = @among else return true
  among.has(a) and among.has(b)
}

// Two domestic networks that have no relationship and pass the filter, with the lower one first.
pub spec fn is_candidate(study: Topology, filter: Filter, a: Asn, b: Asn) -> Bool {
  opaque
  a < b
    and study.number_of(a) is some(first)
    and study.number_of(b) is some(second)
    and study.networks[first].country == study.home
    and study.networks[second].country == study.home
    and (every via: Via { not is_step(study.graph.links, first, via, second) })
    and (filter.asn is none or filter.asn == a or filter.asn == b)
    and if filter.among is some(among) { among.has(a) and among.has(b) }
}

// Whether `agreed` is the study with this peering entered.
pub spec fn is_entered(study: Topology, agreed: Topology, a: Asn, b: Asn) -> Bool {
  study.number_of(a) is some(first)
    and study.number_of(b) is some(second)
    and study.is_peered_in(agreed, first, second)
}

pub spec fn gain_of(study: Topology, agreed: Topology) -> Int {
  affected(study, agreed, domestic_pairs(study), :brought_home)
    - affected(study, agreed, domestic_pairs(study), :sent_abroad)
}

// Its counts are the ones that `surveys.preview` is claimed to return.
pub spec fn Peering.is_true(self, study: Topology) -> Bool {
  opaque
  every agreed: Topology {
    if is_entered(study, agreed, @a, @b) {
      @gain == gain_of(study, agreed)
        and @brought_home == affected(study, agreed, domestic_pairs(study), :brought_home)
        and @sent_abroad == affected(study, agreed, domestic_pairs(study), :sent_abroad)
        and @newly_connected == affected(study, agreed, domestic_pairs(study), :newly_connected)
    }
  }
}

pub spec fn gains(study: Topology, a: Asn, b: Asn) -> Bool {
  opaque
  any agreed: Topology {
    is_entered(study, agreed, a, b) and gain_of(study, agreed) > 0
  }
}

// It has each candidate that gains, once and with its true counts, and nothing else.
pub spec fn are_all_that_gain(list: [Peering], study: Topology, filter: Filter) -> Bool {
  (every item in list {
    is_candidate(study, filter, item.a, item.b) and item.gain > 0 and item.is_true(study)
  })
    and (every i in 0..list.size {
      every j in 0..i { list[i].a != list[j].a or list[i].b != list[j].b }
    })
    and every a: Asn {
      every b: Asn {
        if is_candidate(study, filter, a, b) and gains(study, a, b) { is_listed(list, a, b) }
      }
    }
}

spec fn is_listed(list: [Peering], a: Asn, b: Asn) -> Bool {
  any item in list { item.a == a and item.b == b }
}

// Where a peering stands in a ranking. No two have the same place, so a page can end anywhere.
pub data Place { gain: Int, a: Asn, b: Asn }

pub fn Peering.place(self) -> Place { Place { gain: @gain, a: @a, b: @b } }

pub fn Place.is_before(self, other: Place) -> Bool {
  claim result
    == (@gain > other.gain
      or (@gain == other.gain and (@a < other.a or (@a == other.a and @b < other.b))))

  if @gain != other.gain { @gain > other.gain } else { (@a, @b) < (other.a, other.b) }
}

pub fn parse_after(text: Str) -> Place? {
  (gain, rest) = text.cut('-')
  (a, b) = (try rest).cut('-')
  Place { gain: try gain.to_int(), a: try parse_asn(a), b: try parse_asn(try b) }
}

fn write_after(place: Place) -> Text {
  claim if place.gain > 0 { parse_after(result) == place }

  "{place.gain}-{place.a}-{place.b}"
}

// One page of a ranking: the first `limit` peerings that come after `after`.
pub data Window { after: Place?, limit: Int } where limit >= 1

spec fn Window.comes_to(self, peering: Peering) -> Bool {
  if @after is some(after) { after.is_before(peering.place()) } else { true }
}

// The items are the first of the list's that come after `after`, in order. `has_more` says whether
// any are left, and then the page is full.
spec fn Window.shows(self, list: [Peering], items: [Peering], has_more: Bool) -> Bool {
  items.size <= @limit
    and (every i in 0..items.size {
      every j in 0..i { items[j].place().is_before(items[i].place()) }
    })
    and (every item in items { list.has(item) and @comes_to(item) })
    and (every other in list {
      if @comes_to(other) and not items.has(other) {
        has_more and every item in items { item.place().is_before(other.place()) }
      }
    })
    and if has_more {
      items.size == @limit and any other in list { @comes_to(other) and not items.has(other) }
    }
}

// A page's `next` names its last item.
pub spec fn Window.has_page(self, list: [Peering], items: [Peering], next: Text?) -> Bool {
  @shows(list, items, next is not none)
    and if next is some(text) {
      items.last() is some(last) and parse_after(text) == last.place()
    }
}

// Picks out a page from peerings that come in any order. There can be millions, too many to hold.
type Shortlist {
  window: Window,
  items: List<Peering> = [],
  has_more: Bool = false,
  offered: ProofOnly<List<Peering>> = proof_only([]),
}
  claim @window.shows(@offered, @items, @has_more)

fn Shortlist.offer(edit self, peering: Peering) {
  proved require not is_listed(@offered, peering.a, peering.b)
  claim @window == old @window and @offered == old @offered + [peering]

  @offered = proof_only(@offered + [peering])
  if @window.after is some(after) and not after.is_before(peering.place()) { return }

  at = @items.partition_point(item => item.place().is_before(peering.place()))
  proof one_more_offer(@window, old @offered, @items, @has_more, peering, at)
  @items.insert(at, peering)
  if @items.size > @window.limit {
    @items.truncate(@window.limit)
    @has_more = true
  }
}

fn Shortlist.next(self) -> Text? {
  claim if every item in @offered { item.gain > 0 } { @window.has_page(@offered, @items, result) }

  last = try @items.last()
  if @has_more { write_after(last.place()) } else { none }
}

pub data Ranking { before: Totals, total: Int, items: List<Peering>, next: Text? }
pub Ranking is Json

// All that a ranking's pages are taken from, in any order.
pub spec data Whole { list: List<Peering> }

pub spec fn Ranking.is_of(
  self,
  whole: Whole,
  study: Topology,
  filter: Filter,
  window: Window,
) -> Bool {
  opaque
  are_all_that_gain(whole.list, study, filter)
    and @total == whole.list.size
    and window.has_page(whole.list, @items, @next)
}

pub fn rank(region: Region, filter: Filter, window: Window) -> Ranking {
  claim result.before.are_of(region.study, domestic_pairs(region.study))
  claim any whole: Whole { result.is_of(whole, region.study, filter, window) }

  (study, forecast) = (region.study, Forecast(region))
  var page = Shortlist { window }, total = 0
  proof no_candidate_is_tried_yet(study, filter)
  for i in 0..region.cones.size {
    invariant page.window == window and total == page.offered.size
    invariant has_come_to(page.offered, study, filter, i, i + 1)

    for j in i + 1..region.cones.size {
      invariant page.window == window and total == page.offered.size
      invariant has_come_to(page.offered, study, filter, i, j)

      (a, b) = (region.cones[i].top, region.cones[j].top)
      peering = Peering(study.networks[a].asn, study.networks[b].asn, forecast.effects(i, j))
      prove a == study.domestic()[i] and b == study.domestic()[j] and forecast.foresees(study, i, j)
      prove peering.is_true(study)
      proof one_more_candidate(page.offered, study, filter, i, j, peering)
      if peering.gain > 0
          and filter.keeps(peering.a, peering.b)
          and study.graph.step(a, b) is none {
        prove is_candidate(study, filter, peering.a, peering.b)
        total += 1
        page.offer(peering)
      } else {
        prove not (peering.gain > 0 and is_candidate(study, filter, peering.a, peering.b))
      }
    }

    proof one_more_row(page.offered, study, filter, i)
  }

  proof no_candidate_is_left(page.offered, study, filter)
  spec whole = Whole { list: page.offered }
  ranking = Ranking { before: forecast.totals, total, next: page.next(), items: page.items }
  prove ranking.is_of(whole, study, filter, window)
  ranking
}
