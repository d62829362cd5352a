import random
import ./pairs { Window }
import ./relationships { Relationship }
import ./topology { Network, Topology }

test "a forecast has each preview's counts and the detours' totals, as peerings are added" {
  for seed in 0..150 {
    var study = draw(u64(seed)), rng = random.new(u64(seed))
    var region = Region(study)
    for _ in 0..3 {
      candidates = expect_as_previewed(Forecast(region), study)
      (i, j) = rng.choice(candidates) else break
      region.add_peering(i, j)
      study = study.with_peering(study.domestic()[i], study.domestic()[j])
    }
  }
}

// Returns the candidates that it tried.
fn expect_as_previewed(forecast: Forecast, study: Topology) -> List<(Size, Size)> {
  (domestic, window) = (study.domestic(), Window { after: none, limit: 1 })
  expect forecast.totals == surveys.detours(study, window).totals
  var candidates = List<(Size, Size)>()
  for i, a in domestic {
    for j, b in domestic[..i] {
      if study.graph.step(a, b) is not none { continue }
      (effects, preview) = (forecast.effects(i, j), surveys.preview(study, a, b, window))
      expect effects.brought_home == preview.brought_home
      expect effects.sent_abroad == preview.sent_abroad
      expect effects.newly_connected == preview.newly_connected
      candidates.push((i, j))
    }
  }

  candidates
}

// Its providers may form rings, and a foreign network may be a domestic one's customer.
fn draw(seed: u64) -> Topology {
  var rng = random.new(seed), rows = List<Relationship>(), related = Set<(Int, Int)>()
  size = 4 + rng.below(10)
  for _ in 0..size + rng.below(size + 1) {
    (a, b) = (1 + rng.below(size), 1 + rng.below(size))
    if a == b or related.has((a, b)) { continue }
    related.extend([(a, b), (b, a)])
    rows.push(Relationship { a, kind: if rng.below(6) == 0 { :peer_of } else { :provider_of }, b })
  }

  networks = List.filled_by(size, n => Network {
    asn: n + 1,
    country: if rng.below(3) == 0 { "US" } else { "CL" },
  })

  Topology("CL", networks, rows)
}
