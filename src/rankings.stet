// Puts the possible peerings in order of their gain.
import json { Json }
import ./forecasts { Effects, Forecast }
import ./regions { Region }
import ./surveys { Totals }
import ./terms { Asn, parse_asn }

pub data Peering {
  a: Asn,
  b: Asn,
  gain: Int,
  brought_home: Int,
  sent_abroad: Int,
  newly_connected: Int,
}

fn Peering.new(a: Asn, b: Asn, effects: Effects) -> Peering {
  Peering {
    a,
    b,
    gain: Int(effects.brought_home) - effects.sent_abroad,
    brought_home: effects.brought_home,
    sent_abroad: effects.sent_abroad,
    newly_connected: effects.newly_connected,
  }
}

// Which candidates to consider: those that include `asn`, and have both networks in `among`.
pub data Filter { asn: Asn? = none, among: Set<Asn>? = none }

fn Filter.keeps(self, a: Asn, b: Asn) -> Bool {
  if @asn is some(asn) and a != asn and b != asn { return false }
  among = @among else return true
  among.has(a) and among.has(b)
}

// Where a peering stands in a ranking. No two have the same place, so a page can end anywhere.
pub data Place { gain: Int, a: Asn, b: Asn }

fn Peering.place(self) -> Place { Place { gain: @gain, a: @a, b: @b } }

fn Place.is_before(self, other: Place) -> Bool {
  if @gain != other.gain { @gain > other.gain } else { (@a, @b) < (other.a, other.b) }
}

pub fn parse_after(text: Str) -> Place? {
  (gain, rest) = text.cut('-')
  (a, b) = (try rest).cut('-')
  Place { gain: try gain.to_int(), a: try parse_asn(a), b: try parse_asn(try b) }
}

fn write_after(place: Place) -> Text { "{place.gain}-{place.a}-{place.b}" }

// One page of a ranking: the first `limit` peerings that come after `after`.
pub data Window { after: Place?, limit: Int } where limit >= 1

// Picks out a page from peerings that come in any order. There can be millions, too many to hold.
type Shortlist { window: Window, items: List<Peering> = [], has_more: Bool = false }

fn Shortlist.offer(edit self, peering: Peering) {
  if @window.after is some(after) and not after.is_before(peering.place()) { return }

  @items.insert(@items.partition_point(item => item.place().is_before(peering.place())), peering)
  if @items.size > @window.limit {
    @items.truncate(@window.limit)
    @has_more = true
  }
}

fn Shortlist.next(self) -> Text? {
  last = try @items.last()
  if @has_more { write_after(last.place()) } else { none }
}

pub data Ranking { before: Totals, total: Int, items: List<Peering>, next: Text? }
pub Ranking is Json

pub fn rank(region: Region, filter: Filter, window: Window) -> Ranking {
  (study, forecast) = (region.study, Forecast(region))
  var page = Shortlist { window }, total = 0
  for i in 0..region.cones.size {
    for j in i + 1..region.cones.size {
      (a, b) = (region.cones[i].top, region.cones[j].top)
      peering = Peering(study.networks[a].asn, study.networks[b].asn, forecast.effects(i, j))
      if peering.gain > 0
          and filter.keeps(peering.a, peering.b)
          and study.graph.step(a, b) is none {
        total += 1
        page.offer(peering)
      }
    }
  }

  Ranking { before: forecast.totals, total, next: page.next(), items: page.items }
}
