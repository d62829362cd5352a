// What the scenes share: the clients that call the server, and the requests that set things up.
import json
import server/scenarios { Reply, TestClient, as_user }

pub const admin_token: Str = "the admin's token for tests"

pub fn with_token(name: Str, token: Str) -> TestClient {
  as_user(name).with_header("authorization", "Bearer {token}")
}

pub fn admin() -> TestClient { with_token("admin", admin_token) }

pub fn add_researcher(name: Str) -> TestClient {
  added = admin().post("/researchers", json.object().text("name", name).finish())
  with_token(name, added.text_at("token"))
}

// Returns the new study's path.
pub fn add_study(researcher: TestClient, name: Str = "Chile") -> Text {
  "/studies/{researcher.post("/studies", json.object().text("name", name).finish()).int_at("id")}"
}

// Each network is written as in "1 CL".
pub fn put_networks(researcher: TestClient, study: Str, networks: [Str]) -> Reply {
  items = networks.map(network => {
    [asn, country] = network.words().list() else panic("that isn't a network")
    "\{\"asn\":{asn},\"name\":\"AS{asn}\",\"country\":\"{country}\"}"
  })

  researcher.post("{study}/networks", "\{\"networks\":[{items.join(",")}]}")
}

// Each relationship is written as in "1 provider_of 2".
pub fn put_relationships(researcher: TestClient, study: Str, relationships: [Str]) -> Reply {
  items = relationships.map(relationship => {
    [a, kind, b] = relationship.words().list() else panic("that isn't a relationship")
    "\{\"a\":{a},\"kind\":\"{kind}\",\"b\":{b}}"
  })

  researcher.post("{study}/relationships", "\{\"relationships\":[{items.join(",")}]}")
}

// Two Chilean providers, each with a customer, whose own providers only meet abroad. AS5 is alone.
//
//     10 (US) --- 20 (BR)
//      |           |
//      1           2        5
//      |           |
//      3           4
pub fn add_chile(researcher: TestClient, name: Str = "Chile") -> Text {
  study = add_study(researcher, name)
  networks = ["1 CL", "2 CL", "3 CL", "4 CL", "5 CL", "10 US", "20 BR"]
  relationships = [
    "10 peer_of 20", "10 provider_of 1", "20 provider_of 2", "1 provider_of 3", "2 provider_of 4",
  ]
  expect put_networks(researcher, study, networks).status() == 204
  expect put_relationships(researcher, study, relationships).status() == 204
  study
}

pub fn add_probe(researcher: TestClient, study: Str, asn: Int, name: Str = "probe") -> TestClient {
  added =
    researcher.post("{study}/probes", json.object().text("name", name).int("asn", asn).finish())
  with_token(name, added.text_at("token"))
}

pub fn observe(probe: TestClient, study: Str, path: [Int]) -> Reply {
  probe.post("{study}/observations", "\{\"path\":{path}}")
}

// Follows `next` to the end of a list, and returns each item's JSON. `list` has its query already,
// as in "/studies?limit=2".
pub fn all_items(researcher: TestClient, list: Str) -> List<Text> {
  var items = List<Text>(), reply = researcher.get(list)
  loop {
    expect reply.status() == 200
    page = json.parse(reply.body)
    for item in page.at("items").items() { items.push(item.json()) }
    reply = researcher.get("{list}&after={page.at("next").opt_text() else return items}")
  }
}
