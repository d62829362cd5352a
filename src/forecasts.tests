import random
import ./pairs { Window }
import ./relationships { Relationship }
import ./topology { Network }

test "a forecast has each preview's counts, and the detours' totals" {
  for seed in 0..150 {
    study = draw(u64(seed))
    (forecast, window) = (Forecast(study), Window { after: none, limit: 1 })
    expect forecast.totals == surveys.detours(study, window).totals
    for i, a in forecast.domestic {
      for j, b in forecast.domestic[..i] {
        if study.graph.step(a, b) is not none { continue }
        (effects, preview) = (forecast.effects(i, j), surveys.preview(study, a, b, window))
        expect effects.brought_home == preview.brought_home
        expect effects.sent_abroad == preview.sent_abroad
        expect effects.newly_connected == preview.newly_connected
      }
    }
  }
}

// Its providers may form rings, and a foreign network may be a domestic one's customer.
fn draw(seed: u64) -> Topology {
  var rng = random.new(seed), rows = List<Relationship>(), related = Set<(Int, Int)>()
  size = 4 + rng.below(10)
  for _ in 0..size + rng.below(size + 1) {
    (a, b) = (1 + rng.below(size), 1 + rng.below(size))
    if a == b or related.has((a, b)) { continue }
    related.extend([(a, b), (b, a)])
    rows.push(Relationship { a, kind: if rng.below(6) == 0 { :peer_of } else { :provider_of }, b })
  }

  networks = List.filled_by(size, n => Network {
    asn: n + 1,
    country: if rng.below(3) == 0 { "US" } else { "CL" },
  })

  Topology("CL", networks, rows)
}
