// Enters a made-up study, and expects the server to say of it just what the model does.
import random
import server/scenarios { TestClient }
import ./clients { add_study, observe, put_networks, put_relationships }
import ./model { Deal }

// The model's network n is AS(n + 1), and is in `countries[n]`.
pub data World { countries: List<Text>, deals: List<Deal> }

pub fn draw(seed: u64) -> World {
  var rng = random.new(seed), countries = List<Text>(), deals = List<Deal>()
  for _ in 0..model.size { countries.push(["CL", "CL", "CL", "US", "BR"][rng.below(5)]) }
  for _ in 0..6 + rng.below(12) {
    deals.push(Deal {
      a: rng.below(model.size),
      b: rng.below(model.size),
      is_peering: rng.below(4) == 0,
    })
  }

  World { countries, deals: model.one_for_each_pair(deals) }
}

// Returns the new study's path.
pub fn World.enter(self, researcher: TestClient) -> Text {
  study = add_study(researcher)
  var networks = List<Text>()
  for n, country in reverse @countries { networks.push("{n + 1} {country}") }
  relationships = @deals.map(deal => {
    "{deal.a + 1} {if deal.is_peering { "peer_of" } else { "provider_of" }} {deal.b + 1}"
  })

  expect put_networks(researcher, study, networks.map(text => text[..])).status() == 204
  expect put_relationships(researcher, study, relationships.map(text => text[..])).status() == 204
  study
}

fn World.path(self, from: Int, to: Int) -> List<Int>? { model.paths_to(@deals, to)[from] }

fn as_json(path: List<Int>?) -> Text {
  found = path else return "null"
  "[{found.map(n => "{n + 1}").join(",")}]"
}

fn World.fate(self, from: Int, to: Int) -> Str {
  path = @path(from, to) else return "unreachable"
  if path.all(n => @countries[n] == "CL") { "at_home" } else { "abroad" }
}

fn World.domestic_pairs(self) -> List<(Int, Int)> {
  var pairs = List<(Int, Int)>()
  for to in 0..model.size {
    for from in 0..model.size {
      if from != to and @countries[from] == "CL" and @countries[to] == "CL" {
        pairs.push((from, to))
      }
    }
  }

  pairs
}

// Asking for one pair loads the least of the study, so that's where a missing network would show.
pub fn World.expect_routes(self, researcher: TestClient, study: Str, from: Int) {
  for to in 0..model.size {
    expect researcher.get("{study}/routes/{from + 1}/{to + 1}").json_at("path")
      == as_json(@path(from, to))
  }
}

pub fn World.expect_choices(self, researcher: TestClient, study: Str, from: Int) {
  for to in 0..model.size {
    if to == from { continue }
    reply = researcher.get("{study}/routes/{from + 1}/{to + 1}/choices")
    paths = model.choices(@deals, model.paths_to(@deals, to), from)
    expect reply.int_at("items.size") == paths.size
    for at, path in paths {
      expect reply.json_at("items.{at}.path") == as_json(path)
      expect reply.json_at("items.{at}.preferred") == "{@path(from, to) == path}"
    }
  }
}

pub fn World.expect_detours(self, researcher: TestClient, study: Str) {
  (reply, pairs) = (researcher.get("{study}/detours"), @domestic_pairs())
  for fate in ["at_home", "abroad", "unreachable"] {
    expect reply.int_at("totals.{fate}") == pairs.count(((from, to)) => @fate(from, to) == fate)
  }

  at_home = World {
    countries: @countries,
    deals: @deals.filter(deal => @countries[deal.a] == "CL" and @countries[deal.b] == "CL"),
  }

  detours = pairs.filter(((from, to)) => @fate(from, to) == "abroad")
  expect reply.int_at("items.size") == detours.size
  for at, (from, to) in detours {
    expect reply.json_at("items.{at}.path") == as_json(@path(from, to))
    expect (reply.text_at("items.{at}.reason") == "no_domestic_path")
      == (at_home.path(from, to) is none)
  }
}

pub fn World.expect_preview(self, researcher: TestClient, study: Str, peering: Deal) {
  reply = researcher.get("{study}/peering-preview/{peering.a + 1}/{peering.b + 1}")
  if model.cost(@deals, peering.a, peering.b) is not none {
    expect reply.status() == 409
    return
  }

  agreed = World { countries: @countries, deals: @deals + [peering] }
  changed = @domestic_pairs().filter(((from, to)) => @fate(from, to) != agreed.fate(from, to))
  for (effect, was) in [
    ("brought_home", "abroad"),
    ("sent_abroad", "at_home"),
    ("newly_connected", "unreachable"),
  ] {
    expect reply.int_at(effect) == changed.count(((from, to)) => @fate(from, to) == was)
  }

  expect reply.int_at("items.size") == changed.size
  for at, (from, to) in changed {
    expect reply.json_at("items.{at}.before.path") == as_json(@path(from, to))
    expect reply.json_at("items.{at}.after.path") == as_json(agreed.path(from, to))
  }
}

// Has a probe in the first network report some random walks, which mostly keep to the links.
pub fn World.expect_verdicts(
  self,
  researcher: TestClient,
  study: Str,
  probe: TestClient,
  seed: u64,
) {
  var rng = random.new(seed), expected = List<Str>()
  for _ in 0..10 {
    var path: List<Int> = [0]
    for _ in 0..=rng.below(4) {
      here = path[path.size - 1]
      others = List.filled_by(model.size, n => Int(n)).filter(n => n != here)
      linked = others.filter(n => model.cost(@deals, here, n) is not none)
      choices = if linked.is_empty() or rng.below(10) == 0 { others } else { linked }
      path.push(choices[rng.below(choices.size)])
    }

    expect observe(probe, study, path.map(n => n + 1)).status() == 201
    expected.push(@verdict(path))
  }

  (listed, tally) = (researcher.get("{study}/observations"), researcher.get("{study}/comparison"))
  for at, verdict in expected {
    expect listed.text_at("items.{at}.verdict") == verdict
    expect tally.int_at(verdict) == expected.count(other => other == verdict)
  }
}

fn World.verdict(self, path: [Int]) -> Literal {
  for at in 1..path.size {
    if model.cost(@deals, path[at - 1], path[at]) is none { return "unknown_link" }
  }

  if not model.is_allowed(@deals, path) { return "breaks_rules" }
  if @path(path[0], path[path.size - 1]) is some(best) and best == path {
    "matches"
  } else {
    "other_route"
  }
}
