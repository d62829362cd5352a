// What the scenes share: the clients that call the server, and the requests that set things up.
import json
import server/scenarios { Reply, TestClient, as_user }

pub const admin_token: Str = "the admin's token for tests"

pub fn with_token(name: Str, token: Str) -> TestClient {
  as_user(name).with_header("authorization", "Bearer {token}")
}

pub fn admin() -> TestClient { with_token("admin", admin_token) }

pub fn add_researcher(name: Str) -> TestClient {
  added = admin().post("/researchers", json.object().text("name", name).finish())
  with_token(name, added.text_at("token"))
}

// Returns the new study's path.
pub fn add_study(researcher: TestClient, name: Str = "Chile") -> Text {
  "/studies/{researcher.post("/studies", json.object().text("name", name).finish()).int_at("id")}"
}

// Each network is written as in "1 CL".
pub fn put_networks(researcher: TestClient, study: Str, networks: [Str]) -> Reply {
  items = networks.map(network => {
    [asn, country] = network.words().list() else panic("that isn't a network")
    "\{\"asn\":{asn},\"name\":\"AS{asn}\",\"country\":\"{country}\"}"
  })

  researcher.post("{study}/networks", "\{\"networks\":[{items.join(",")}]}")
}
