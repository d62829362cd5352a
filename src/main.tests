// These tests run the real server beside an empty database, on a simulated network and clock.
import error
import json
import keys { FakeKeys }
import random
import sql
import tasks
import server/access_test { Customer }
import server/db { Schema }
import server/scenarios { Reply, TestClient, anonymous }
import server/test_db
import server/two_worlds
import ./clients {
  add_chile, add_probe, add_researcher, add_study, admin, admin_token, all_items, observe,
  put_networks, put_relationships, with_token,
}
import ./model { Deal }
import ./worlds

with scenarios

// The test database accepts any client, so its password is empty.
with Keys, KeyChecks =
  FakeKeys.with_keys([("DATABASE_URL", "".bytes), ("ADMIN_TOKEN", admin_token.bytes)])

fn with_server(scene: fn()) { test_db.run(main, database.Migrations.steps, scene) }

// ## Researchers

test "only the admin adds researchers" {
  with_server(() => {
    bo = `{"name":"bo"}`
    expect add_researcher("ann").post("/researchers", bo).status() == 403
    expect anonymous().post("/researchers", bo).status() == 401
    expect with_token("eve", "a guess").post("/researchers", bo).status() == 401
    expect admin().post("/researchers", bo).status() == 201
  })
}

test "a new token ends the last one" {
  with_server(() => {
    ann = add_researcher("ann")
    expect ann.post("/researchers/1/token", "").status() == 403
    token = admin().post("/researchers/1/token", "").text_at("token")
    expect ann.get("/studies").status() == 401
    expect with_token("ann", token).get("/studies").status() == 200
  })
}

// ## Studies

test "a study is about Chile unless it names another country" {
  with_server(() => {
    ann = add_researcher("ann")
    expect ann.get(add_study(ann)).text_at("country") == "CL"
    expect ann.post("/studies", `{"name":"Peru","country":"PE"}`).text_at("country") == "PE"
    expect ann.post("/studies", `{"name":"Peru","country":"pe"}`).status() == 400
    expect ann.get("/studies").int_at("items.size") == 2
  })
}

test "only its author sees or deletes a study" {
  with_server(() => {
    (ann, bo) = (add_researcher("ann"), add_researcher("bo"))
    study = add_study(ann)
    expect bo.get("/studies").int_at("items.size") == 0
    expect bo.get(study).status() == 404 and bo.delete(study).status() == 404
    expect admin().get(study).status() == 403 and admin().get("/studies").status() == 403
    expect ann.delete(study).status() == 204 and ann.get(study).status() == 404
  })
}

test "requests that race can't pass the quota of studies" {
  with_server(() => {
    ann = add_researcher("ann")
    for _ in 0..99 { _ = add_study(ann) }
    statuses = tasks.map_index(3, _ => ann.post("/studies", `{"name":"One more"}`).status())
    expect statuses.sorted() == [201, 409, 409]
  })
}

test "a study from before the indexes changed is kept, and then goes whole and alone" {
  old_rows: List<Sql> = [
    "insert into researcher (name, token_hash) values ('ann', 'hash')",
    "insert into study (researcher_id, name, country) values (1, 'a', 'CL'), (1, 'b', 'CL')",
    "insert into network select id, n, 'AS', 'CL' from study, generate_series(1, 3) n",
    "insert into relationship select id, 1, 'provider_of', 2 from study",
    "insert into probe (study_id, asn, name, token_hash) select id, 1, 'p', int8send(id) from study",
    "insert into observation (study_id, probe_id, path) select study_id, id, array[1, 2] from probe",
  ]
  test_db.run(main, database.Migrations.steps[..8], inserts: old_rows, () => {
    ann = with_token("ann", admin().post("/researchers/1/token", "").text_at("token"))
    expect miscounted().is_empty()
    expect put_relationships(ann, "/studies/1", ["2 peer_of 1"]).status() == 204
    expect ann.get("/studies/1/relationships").json_at("items")
      == `[{"a":2,"kind":"peer_of","b":1}]`
    expect ann.get("/studies/1/observations").int_at("items.size") == 1

    expect ann.delete("/studies/1").status() == 204
    left = test_db.rows("""
      select study_id from network union all select study_id from relationship
      union all select study_id from probe union all select study_id from observation
      """)
    expect left.size == 6 and left.all(row => row[0] == "2")
  })
}

// ## Networks

test "networks are added, corrected, listed and deleted" {
  with_server(() => {
    ann = add_researcher("ann")
    study = add_study(ann)
    expect put_networks(ann, study, ["4294967295 CL", "2 CL", "1 CL"]).status() == 204
    expect put_networks(ann, study, ["2 US"]).status() == 204
    expect ann.delete("{study}/networks/1").status() == 204
    expect ann.delete("{study}/networks/1").status() == 404
    expect ann.get("{study}/networks").int_at("items.size") == 2
    expect ann.get("{study}/networks?country=US").json_at("items")
      == `[{"asn":2,"name":"AS2","country":"US"}]`
  })
}

test "one bad network refuses the whole batch" {
  with_server(() => {
    ann = add_researcher("ann")
    study = add_study(ann)
    for bad in ["0 CL", "4294967296 CL", "2 cl", "2 CHL", "1 US"] {
      expect put_networks(ann, study, ["1 CL", bad]).status() == 400
    }

    expect ann.get("{study}/networks").int_at("items.size") == 0
  })
}

// ## Relationships

test "a pair's new relationship replaces its old one, either way around" {
  with_server(() => {
    ann = add_researcher("ann")
    study = add_chile(ann)
    expect put_relationships(ann, study, ["3 peer_of 1"]).status() == 204
    expect ann.get("{study}/relationships?asn=3").json_at("items")
      == `[{"a":3,"kind":"peer_of","b":1}]`
    expect ann.delete("{study}/relationships/1/3").status() == 204
    expect ann.delete("{study}/relationships/1/3").status() == 404
  })
}

test "relationships come in pages, in order" {
  with_server(() => {
    ann = add_researcher("ann")
    study = add_chile(ann)
    first = ann.get("{study}/relationships?limit=3")
    expect first.json_at("items.2") == `{"a":10,"kind":"provider_of","b":1}`
    expect ann.get("{study}/relationships?after={first.text_at("next")}").body
      == `{"items":[{"a":10,"kind":"peer_of","b":20},{"a":20,"kind":"provider_of","b":2}]}`
  })
}

// This covers any rows that could ever be stored, as the compiler's check does for other tables.
test "a unique index rules out a tie in the order of relationships' pages" {
  with_server(() => {
    // It has to cover every row, so it may only leave out the nulls of a column that has none.
    unique_keys = test_db.rows("""
      select array_to_string(array(
        select pg_get_indexdef(indexrelid, n, true) from generate_series(1, indnkeyatts) n), ';')
      from pg_index
      where indrelid = 'relationship'::regclass and indisunique and indisvalid
        and (indpred is null or pg_get_expr(indpred, indrelid) in (
          select format('(%s IS NOT NULL)', attname) from pg_attribute
          where attrelid = indrelid and attnotnull))
      """)
    ordered_by = relationships.page_order().keys.map(key => "{key.name}") + ["study_id"]
    expect unique_keys.any(row => {
      row[0] is some(columns) and columns.split(';').all(column => ordered_by.has(column))
    })
  })
}

test "no relationship is skipped or repeated, wherever a page ends" {
  with_server(() => {
    ann = add_researcher("ann")
    (study, other) = (add_study(ann), add_study(ann))

    // Every two are related, so many rows have the same a, b or kind. 10 comes before 9 as text.
    asns = [1, 2, 9, 10, 4_294_967_295]
    var rows = List<(Int, Text, Int)>()
    for i, a in asns {
      for j, b in asns {
        if i != j and (i < j) == ((i + j) % 3 > 0) {
          rows.push((a, if j % 2 == 0 { "peer_of" } else { "provider_of" }, b))
        }
      }
    }

    networks = asns.map(asn => "{asn} CL")
    entered = rows.reversed().map(((a, kind, b)) => "{a} {kind} {b}")
    for each_study in [study, other] {
      _ = put_networks(ann, each_study, networks.map(text => text[..]))
      _ = put_relationships(ann, each_study, entered.map(text => text[..]))
    }

    for limit in 1..=rows.size + 1 {
      list = "{study}/relationships?limit={limit}"
      expect all_items(ann, list) == rows.map(as_listed)
      for asn in asns {
        expect all_items(ann, "{list}&asn={asn}")
          == rows.filter(((a, _, b)) => a == asn or b == asn).map(as_listed)
      }
    }
  })
}

fn as_listed(row: (Int, Text, Int)) -> Text {
  json.object().int("a", row.0).text("kind", row.1).int("b", row.2).finish()
}

test "one bad relationship refuses the whole batch" {
  with_server(() => {
    ann = add_researcher("ann")
    study = add_chile(ann)
    for bad in ["5 peer_of 5", "2 provider_of 1", "1 sibling_of 5"] {
      expect put_relationships(ann, study, ["1 peer_of 2", bad]).status() == 400
    }

    unknown = put_relationships(ann, study, ["1 peer_of 2", "1 peer_of 99"])
    expect unknown.status() == 422 and unknown.text_at("error") == "AS99 isn't in this study"
    expect ann.get("{study}/relationships").int_at("items.size") == 5
  })
}

test "requests that race leave a pair with one relationship" {
  with_server(() => {
    ann = add_researcher("ann")
    study = add_chile(ann)
    rivals = ["5 provider_of 1", "1 provider_of 5", "5 peer_of 1"]
    expect tasks.map_index(3, i => put_relationships(ann, study, [rivals[i]]).status())
      == [204, 204, 204]
    expect ann.get("{study}/relationships?asn=5").int_at("items.size") == 1
  })
}

test "the database itself refuses a second relationship for a pair, or one with itself" {
  with_server(() => {
    _ = add_chile(add_researcher("ann"))
    with db.Pool = db.new_pool(), db.Db = test_db.of_scene() {
      expect insert_peering(1, 2) == 1
      expect insert_peering(3, 1) fails error.Error { cause: :duplicate(_), .. }
      expect insert_peering(5, 5) fails error.Error { cause: :constraint(_), .. }
    }
  })
}

fn insert_peering(a: Int, b: Int) -> Int {
  db.execute("insert into relationship (study_id, a, kind, b) values (1, {a}, 'peer_of', {b})")
}

test "a network's relationships are deleted with it, and only in its own study" {
  with_server(() => {
    ann = add_researcher("ann")
    (study, other) = (add_chile(ann), add_chile(ann))
    expect ann.delete("{study}/networks/1").status() == 204
    expect ann.get("{study}/relationships").int_at("items.size") == 3
    expect ann.delete(study).status() == 204
    expect ann.get("{other}/relationships").int_at("items.size") == 5
  })
}

// ## Routes

test "a route names its path and the countries that it passes through" {
  with_server(() => {
    ann = add_researcher("ann")
    study = add_chile(ann)
    expect ann.get("{study}/routes/3/4").body
      == `{"from":3,"to":4,"via":"provider","path":[3,1,10,20,2,4],"abroad":["US","BR"]}`
    expect ann.get("{study}/routes/10/3").body
      == `{"from":10,"to":3,"via":"customer","path":[10,1,3],"abroad":[]}`
    expect ann.get("{study}/routes/3/5").body
      == `{"from":3,"to":5,"via":null,"path":null,"abroad":[]}`
    expect ann.get("{study}/routes/3/3").body
      == `{"from":3,"to":3,"via":null,"path":[3],"abroad":[]}`
    expect ann.get("{study}/routes/3/99").status() == 404
    expect ann.get("{study}/routes/99").status() == 404
  })
}

test "a network's routes to every other come in pages" {
  with_server(() => {
    ann = add_researcher("ann")
    study = add_chile(ann)
    first = ann.get("{study}/routes/3?limit=4")
    rest = ann.get("{study}/routes/3?after={first.text_at("next")}")
    expect first.int_at("items.size") == 4 and first.json_at("items.0.path") == "[3,1]"
    expect rest.int_at("items.size") == 2 and rest.json_at("items.1.path") == "[3,1,10,20]"
  })
}

test "a route follows a change at once, and prefers a customer to a direct peer" {
  with_server(() => {
    ann = add_researcher("ann")
    study = add_chile(ann)
    _ = put_relationships(ann, study, ["1 peer_of 4"])
    expect ann.get("{study}/routes/1/4").json_at("path") == "[1,4]"
    _ = put_relationships(ann, study, ["3 provider_of 2"])
    expect ann.get("{study}/routes/1/4").json_at("path") == "[1,3,2,4]"
  })
}

// ## Choices

// AS1 reaches AS2 through a foreign customer, though it has a peer at home. AS6 is alone.
fn add_study_with_choices(researcher: TestClient) -> Text {
  study = add_study(researcher)
  networks = ["1 CL", "2 CL", "3 CL", "4 CL", "5 CL", "6 CL", "8 AR", "9 US"]
  _ = put_networks(researcher, study, networks)
  _ = put_relationships(researcher, study, [
    "1 provider_of 8", "1 peer_of 3", "3 provider_of 2", "5 provider_of 2", "8 provider_of 2",
    "9 provider_of 2", "9 provider_of 1", "4 peer_of 2",
  ])
  study
}

fn choice(via: Str, path: [Int], abroad: [Text], preferred: Bool = false) -> Text {
  json.object()
    .int("from", path[0])
    .int("to", path[path.size - 1])
    .text("via", via)
    .put("path", path)
    .put("abroad", abroad)
    .int("neighbor", path[1])
    .put("preferred", preferred)
    .finish()
}

fn expect_last_page(reply: Reply, items: [Text]) {
  expect reply.body == "\{\"items\":[{items.join(",")}]}"
}

test "a network's choices come in the order of its neighbors, wherever a page ends" {
  with_server(() => {
    ann = add_researcher("ann")
    list = "{add_study_with_choices(ann)}/routes/1/2/choices"
    items = [
      choice("peer", [1, 3, 2], []),
      choice("customer", [1, 8, 2], ["AR"], preferred: true),
      choice("provider", [1, 9, 2], ["US"]),
    ]
    expect_last_page(ann.get(list), items)
    expect_last_page(ann.get("{list}?limit=3"), items)
    expect all_items(ann, "{list}?limit=1") == items[..]

    first = ann.get("{list}?limit=2")
    expect first.int_at("items.size") == 2
    expect_last_page(ann.get("{list}?limit=2&after={first.text_at("next")}"), items[2..])
  })
}

test "a neighbor with no route is no choice, and either end may be foreign" {
  with_server(() => {
    ann = add_researcher("ann")
    routes = "{add_study_with_choices(ann)}/routes"
    expect_last_page(ann.get("{routes}/2/1/choices"), [
      choice("provider", [2, 3, 1], [], preferred: true),
      choice("provider", [2, 8, 1], ["AR"]),
      choice("provider", [2, 9, 1], ["US"]),
    ])
    expect_last_page(ann.get("{routes}/9/2/choices"), [
      choice("customer", [9, 1, 8, 2], ["AR"]),
      choice("customer", [9, 2], [], preferred: true),
    ])
    expect_last_page(ann.get("{routes}/1/6/choices"), [])
    expect_last_page(ann.get("{routes}/6/1/choices"), [])
  })
}

test "choices follow a change at once, and asking for them saves nothing" {
  with_server(() => {
    ann = add_researcher("ann")
    study = add_study_with_choices(ann)
    shown = ["relationships", "routes/1"].map(list => ann.get("{study}/{list}").body)
    expect ann.get("{study}/routes/1/2/choices").int_at("items.size") == 3
    expect ["relationships", "routes/1"].map(list => ann.get("{study}/{list}").body) == shown

    _ = ann.delete("{study}/relationships/1/8")
    _ = ann.delete("{study}/relationships/8/2")
    expect_last_page(ann.get("{study}/routes/1/2/choices"), [
      choice("peer", [1, 3, 2], [], preferred: true),
      choice("provider", [1, 9, 2], ["US"]),
    ])
  })
}

test "no choice loops or is carried for free, and those that would take up no room on a page" {
  with_server(() => {
    ann = add_researcher("ann")
    routes = "{add_study_with_choices(ann)}/routes"

    // The route of its provider, 9, is [9, 1, 8]. That of its peer, 3, is [3, 1, 8].
    expect_last_page(ann.get("{routes}/1/8/choices?limit=1"), [
      choice("customer", [1, 8], [], preferred: true),
    ])

    // Its customer, 2, would have to pay 9 for the traffic, and its peer, 1, would too.
    expect ann.get("{routes}/2/9").json_at("path") == "[2,9]"
    expect_last_page(ann.get("{routes}/3/9/choices"), [])
    expect_last_page(ann.get("{routes}/8/9/choices"), [
      choice("provider", [8, 1, 9], [], preferred: true),
    ])
  })
}

test "choices are refused if the request is malformed, or else if an end is missing" {
  with_server(() => {
    ann = add_researcher("ann")
    routes = "{add_study_with_choices(ann)}/routes"
    for ends in ["1/1", "77/77", "1/01", "x/2", "77/x", "0/2", "1/4294967296"] {
      expect ann.get("{routes}/{ends}/choices").status() == 400
    }

    for bad in ["limit=0", "limit=x", "after=x", "after=0", "after=1-2"] {
      expect ann.get("{routes}/1/2/choices?{bad}").status() == 400
      expect ann.get("{routes}/1/77/choices?{bad}").status() == 400
    }

    for ends in ["1/77", "77/1"] { expect ann.get("{routes}/{ends}/choices").status() == 404 }
  })
}

test "only a study's author gets its choices, whatever is asked" {
  with_server(() => {
    (ann, bo) = (add_researcher("ann"), add_researcher("bo"))
    study = add_study_with_choices(ann)
    callers = [(bo, 404), (admin(), 403), (add_probe(ann, study, 1), 403), (anonymous(), 401)]
    for asked in [
      "1/2/choices", "1/1/choices", "1/77/choices", "x/2/choices", "1/2/choices?limit=0",
    ] {
      for (caller, status) in callers {
        expect caller.get("{study}/routes/{asked}").status() == status
      }
    }
  })
}

test "choices agree with the model on made-up studies" {
  set_time_limit(120s)
  with_server(() => {
    ann = add_researcher("ann")
    for seed in 0..60 {
      world = worlds.draw(u64(seed))
      world.expect_choices(ann, world.enter(ann), seed % model.size)
    }
  })
}

// ## Detours

test "the domestic pairs that detour abroad are counted and listed" {
  with_server(() => {
    ann = add_researcher("ann")
    detours = ann.get("{add_chile(ann)}/detours")
    expect detours.json_at("totals") == `{"at_home":4,"abroad":8,"unreachable":8}`
    expect detours.int_at("items.size") == 8 and not detours.contains("next")
    expect detours.json_at("items.0")
      == `{"from":2,"to":1,"path":[2,20,10,1],"abroad":["BR","US"],"reason":"no_domestic_path"}`
  })
}

test "traffic leaves through a foreign customer, though there's a peer at home" {
  with_server(() => {
    ann = add_researcher("ann")
    study = add_study(ann)
    _ = put_networks(ann, study, ["1 CL", "2 CL", "9 AR"])
    _ = put_relationships(ann, study, ["1 peer_of 2", "1 provider_of 9", "9 provider_of 2"])
    expect ann.get("{study}/detours").json_at("items")
      == `[{"from":1,"to":2,"path":[1,9,2],"abroad":["AR"],"reason":"domestic_path_not_preferred"}]`
  })
}

test "detours come in pages" {
  with_server(() => {
    ann = add_researcher("ann")
    study = add_chile(ann)
    first = ann.get("{study}/detours?limit=3")
    rest = ann.get("{study}/detours?limit=5&after={first.text_at("next")}")
    expect first.int_at("items.size") == 3 and rest.int_at("items.size") == 5
    expect rest.json_at("items.0") == ann.get("{study}/detours").json_at("items.3")
    expect rest.json_at("totals") == first.json_at("totals") and not rest.contains("next")
    expect ann.get("{study}/detours?after=soon").status() == 400
  })
}

test "an empty study has no detours" {
  with_server(() => {
    ann = add_researcher("ann")
    expect ann.get("{add_study(ann)}/detours").body
      == `{"totals":{"at_home":0,"abroad":0,"unreachable":0},"items":[]}`
  })
}

// ## Previews

test "a preview counts the pairs that a peering would bring home, and saves nothing" {
  with_server(() => {
    ann = add_researcher("ann")
    study = add_chile(ann)
    preview = ann.get("{study}/peering-preview/1/2")
    expect preview.int_at("brought_home") == 8 and preview.int_at("items.size") == 8
    expect preview.json_at("items.0.before.path") == "[2,20,10,1]"
    expect preview.json_at("items.0.after.path") == "[2,1]"
    expect ann.get("{study}/detours").json_at("totals") == preview.json_at("before")

    // Two customers don't carry their providers' traffic, so their peering helps only themselves.
    expect ann.get("{study}/peering-preview/3/4").int_at("brought_home") == 2
    expect ann.get("{study}/peering-preview/5/1").int_at("newly_connected") == 4

    _ = put_relationships(ann, study, ["1 peer_of 2"])
    expect ann.get("{study}/detours").json_at("totals") == preview.json_at("after")
  })
}

test "a preview warns of a pair that the peering would send abroad" {
  with_server(() => {
    ann = add_researcher("ann")
    study = add_study(ann)
    _ = put_networks(ann, study, ["1 CL", "2 CL", "3 CL", "9 AR"])
    _ = put_relationships(ann, study, ["3 provider_of 1", "3 provider_of 2", "9 provider_of 2"])
    preview = ann.get("{study}/peering-preview/1/9")
    expect preview.int_at("sent_abroad") == 1 and preview.int_at("brought_home") == 0
    expect preview.json_at("items.0.after.path") == "[1,9,2]"
  })
}

test "only a new agreement between two of the study's networks can be previewed" {
  with_server(() => {
    ann = add_researcher("ann")
    study = add_chile(ann)
    for (ends, status) in [
      ("1/1", 400),
      ("1/99", 404),
      ("1/3", 409),
      ("3/1", 409),
      ("20/10", 409),
    ] {
      expect ann.get("{study}/peering-preview/{ends}").status() == status
    }
  })
}

test "routes, detours and previews agree with the model on made-up studies" {
  set_time_limit(120s)
  with_server(() => {
    ann = add_researcher("ann")
    for seed in 0..60 {
      world = worlds.draw(u64(seed))
      study = world.enter(ann)
      world.expect_routes(ann, study, seed % model.size)
      world.expect_detours(ann, study)
      for b in 1..4 {
        world.expect_preview(ann, study, Deal { a: 0, b, is_peering: true })
      }
    }
  })
}

// ## Rankings

// AS6 is alone.
//
//        9 (US)
//      /   |   \
//     1    2    3     6
//     |    |
//     4    5
fn add_study_a(researcher: TestClient) -> Text {
  study = add_study(researcher)
  _ = put_networks(researcher, study, ["1 CL", "2 CL", "3 CL", "4 CL", "5 CL", "6 CL", "9 US"])
  _ = put_relationships(researcher, study, [
    "9 provider_of 1", "9 provider_of 2", "9 provider_of 3", "1 provider_of 4", "2 provider_of 5",
  ])
  study
}

// AS2 reaches AS3 through a foreign customer.
fn add_study_b(researcher: TestClient) -> Text {
  study = add_study(researcher)
  _ = put_networks(researcher, study, ["1 CL", "2 CL", "3 CL", "4 CL", "8 AR", "9 US"])
  _ = put_relationships(researcher, study, [
    "9 provider_of 1", "9 provider_of 2", "2 provider_of 8", "8 provider_of 3", "4 provider_of 1",
    "4 provider_of 3",
  ])
  study
}

fn totals(at_home: Int, abroad: Int, unreachable: Int) -> Text {
  json.object()
    .int("at_home", at_home)
    .int("abroad", abroad)
    .int("unreachable", unreachable)
    .finish()
}

fn item(a: Int, b: Int, gain: Int, sent_abroad: Int = 0, newly_connected: Int = 0) -> Text {
  json.object()
    .int("a", a)
    .int("b", b)
    .int("gain", gain)
    .int("brought_home", gain + sent_abroad)
    .int("sent_abroad", sent_abroad)
    .int("newly_connected", newly_connected)
    .finish()
}

fn expect_ranking(reply: Reply, before: Str, items: [Text]) {
  expect reply.body == "\{\"before\":{before},\"total\":{items.size},\"items\":[{items.join(",")}]}"
}

test "a ranking has the highest gain first, and then the lower AS numbers, wherever a page ends" {
  with_server(() => {
    ann = add_researcher("ann")
    ranking = "{add_study_a(ann)}/peering-ranking"
    items = [
      item(1, 2, 8),
      item(1, 3, 4),
      item(1, 5, 4),
      item(2, 3, 4),
      item(2, 4, 4),
      item(3, 4, 2),
      item(3, 5, 2),
      item(4, 5, 2),
    ]
    expect_ranking(ann.get(ranking), totals(4, 16, 10), items)
    for limit in 1..=9 {
      expect all_items(ann, "{ranking}?limit={limit}") == items[..]
    }

    first = ann.get("{ranking}?limit=3")
    second = ann.get("{ranking}?limit=3&after={first.text_at("next")}")
    last = ann.get("{ranking}?limit=3&after={second.text_at("next")}")
    for (page, size) in [(first, 3), (second, 3), (last, 2)] {
      expect page.int_at("items.size") == size and page.int_at("total") == 8
      expect page.json_at("before") == totals(4, 16, 10)
    }

    expect not last.contains("next") and not ann.get("{ranking}?limit=8").contains("next")
    for bad in ["after=x", "after=1-2", "after=4-1-2-3", "after=4-0-2", "limit=0", "limit=x"] {
      expect ann.get("{ranking}?{bad}").status() == 400
    }
  })
}

test "a ranking takes off what a peering sends abroad, and leaves out those that gain nothing" {
  with_server(() => {
    ann = add_researcher("ann")
    study = add_study_b(ann)
    expect_ranking(ann.get("{study}/peering-ranking"), totals(6, 4, 2), [
      item(2, 4, 3, newly_connected: 2),
      item(1, 2, 1, sent_abroad: 1),
      item(2, 3, 1),
    ])

    _ = put_networks(ann, study, ["5 CL"])
    _ = put_relationships(ann, study, ["3 provider_of 5"])
    expect_ranking(ann.get("{study}/peering-ranking"), totals(12, 6, 2), [
      item(2, 4, 4, newly_connected: 2),
      item(2, 3, 2),
    ])
    expect_ranking(ann.get("{add_study(ann)}/peering-ranking"), totals(0, 0, 0), [])
  })
}

test "a filter chooses a ranking's candidates, and leaves its counts and totals alone" {
  with_server(() => {
    ann = add_researcher("ann")
    ranking = "{add_study_a(ann)}/peering-ranking"
    cases: List<(Str, List<Text>)> = [
      ("asn=4", [item(2, 4, 4), item(3, 4, 2), item(4, 5, 2)]),
      ("among=5,3,4", [item(3, 4, 2), item(3, 5, 2), item(4, 5, 2)]),
      ("among=5,3,4&asn=3", [item(3, 4, 2), item(3, 5, 2)]),
      ("among=2,1", [item(1, 2, 8)]),
      ("asn=6", []),
      ("asn=1&among=3,4", []),
    ]
    for (filter, items) in cases {
      expect_ranking(ann.get("{ranking}?{filter}"), totals(4, 16, 10), items)
      expect all_items(ann, "{ranking}?{filter}&limit=1") == items
    }
  })
}

test "a filter is refused if it's malformed, or else names a missing network, or else a foreign one" {
  with_server(() => {
    ann = add_researcher("ann")
    study = add_study_a(ann)
    _ = put_networks(ann, study, ["10 BR"])  // No domestic network depends on this one.
    route = "{study}/{each("peering-ranking", "peering-plan")}"
    for bad in [
      "among=3", "among=3,3", "among=3,03", "among=3,x", "among=3,4,", "among=0,3", "among=",
      "among=3,4294967296", "among=1,2&among=3,4", "asn=x", "asn=0", "asn=", "asn=77&among=3",
      "among=9,77,9",
    ] {
      expect ann.get("{route}?{bad}").status() == 400
    }

    for missing in ["asn=77", "among=9,77", "asn=9&among=1,77", "asn=77&among=1,9"] {
      expect ann.get("{route}?{missing}").status() == 404
    }

    for foreign in ["asn=9", "among=1,9", "asn=10", "asn=9&among=1,2"] {
      reply = ann.get("{route}?{foreign}")
      expect reply.status() == 422 and reply.text_at("code") == "not_domestic"
    }

    // These are as long as AS numbers get.
    many = List.filled_by(501, i => "{4_294_967_295 - i}")
    expect ann.get("{route}?among={many[..500].join(",")}").status() == 404
    expect ann.get("{route}?among={many.join(",")}").status() == 400
    expect ann.get("{study}/peering-ranking?asn=77&after=x").status() == 400
  })
}

// ## Plans

// Each step is a ranking's item, and the totals after it.
fn expect_plan(reply: Reply, before: Str, steps: [(Text, Text)]) {
  listed = steps.map(((peering, after)) => "{peering.trim_suffix("}")},\"after\":{after}}")
  after = if steps.last() is some((_, last)) { last[..] } else { before }
  expect reply.body == "\{\"before\":{before},\"steps\":[{listed.join(",")}],\"after\":{after}}"
}

test "a plan counts each step with the earlier ones entered, and saves none of them" {
  with_server(() => {
    ann = add_researcher("ann")
    study = add_study_a(ann)
    shown = ["relationships", "detours"].map(list => ann.get("{study}/{list}").body)
    steps = [
      (item(1, 2, 8), totals(12, 8, 10)),
      (item(1, 3, 4), totals(16, 4, 10)),
      (item(2, 3, 4), totals(20, 0, 10)),
    ]
    expect_plan(ann.get("{study}/peering-plan"), totals(4, 16, 10), steps)
    expect_plan(ann.get("{study}/peering-plan?steps=20"), totals(4, 16, 10), steps)
    expect_plan(ann.get("{study}/peering-plan?steps=2"), totals(4, 16, 10), steps[..2])
    expect ann.get("{study}/peering-ranking").int_at("total") == 8
    expect ["relationships", "detours"].map(list => ann.get("{study}/{list}").body) == shown

    _ = put_relationships(ann, study, ["1 peer_of 2", "1 peer_of 3", "2 peer_of 3"])
    expect ann.get("{study}/detours").json_at("totals") == totals(20, 0, 10)
    expect_ranking(ann.get("{study}/peering-ranking"), totals(20, 0, 10), [])
    expect_plan(ann.get("{study}/peering-plan"), totals(20, 0, 10), [])
  })
}

test "a plan keeps to its filter, and ends when no candidate gains" {
  with_server(() => {
    ann = add_researcher("ann")
    (a, b) = (add_study_a(ann), add_study_b(ann))
    expect_plan(ann.get("{a}/peering-plan?asn=4"), totals(4, 16, 10), [
      (item(2, 4, 4), totals(8, 12, 10)),
      (item(3, 4, 2), totals(10, 10, 10)),
    ])
    expect_plan(ann.get("{a}/peering-plan?among=5,3,4&asn=3"), totals(4, 16, 10), [
      (item(3, 4, 2), totals(6, 14, 10)),
      (item(3, 5, 2), totals(8, 12, 10)),
    ])
    expect_plan(ann.get("{a}/peering-plan?asn=6"), totals(4, 16, 10), [])

    _ = put_networks(ann, b, ["5 CL"])
    _ = put_relationships(ann, b, ["3 provider_of 5"])
    expect_plan(ann.get("{b}/peering-plan"), totals(12, 6, 2), [
      (item(2, 4, 4, newly_connected: 2), totals(18, 2, 0)),
    ])
  })
}

test "a plan has 1 to 20 steps, and 5 unless it's told" {
  with_server(() => {
    ann = add_researcher("ann")
    study = add_study(ann)
    _ = put_networks(ann, study, ["9 US"])
    for asn in 1..=7 {
      _ = put_networks(ann, study, ["{asn} CL"])
      _ = put_relationships(ann, study, ["9 provider_of {asn}"])
    }

    for (query, size) in [("", 5), ("?steps=1", 1), ("?steps=20", 20)] {
      expect ann.get("{study}/peering-plan{query}").int_at("steps.size") == size
    }

    for bad in ["steps=0", "steps=21", "steps=x", "steps=", "steps=0&asn=77"] {
      expect ann.get("{study}/peering-plan?{bad}").status() == 400
    }
  })
}

test "only a study's author gets its ranking or its plan, whatever the query" {
  with_server(() => {
    (ann, bo) = (add_researcher("ann"), add_researcher("bo"))
    study = add_study_a(ann)
    callers = [(bo, 404), (admin(), 403), (add_probe(ann, study, 1), 403), (anonymous(), 401)]
    for route in ["peering-ranking", "peering-plan"] {
      for query in ["", "?asn=9", "?asn=77", "?among=3"] {
        for (caller, status) in callers {
          expect caller.get("{study}/{route}{query}").status() == status
        }
      }
    }
  })
}

// ## Probes

test "a probe can't act as the researcher who has the same id" {
  with_server(() => {
    ann = add_researcher("ann")
    study = add_chile(ann)
    probe = add_probe(ann, study, 3)
    expect ann.get("{study}/probes").json_at("items") == `[{"id":1,"name":"probe","asn":3}]`
    expect probe.get("/studies").status() == 403 and probe.get("{study}/detours").status() == 403
    expect probe.delete(study).status() == 403

    expect ann.post("{study}/probes/1/token", "").status() == 201
    expect probe.get("/studies").status() == 401
  })
}

test "a probe is in one of the study's networks, which stays until the probe or the study goes" {
  with_server(() => {
    ann = add_researcher("ann")
    study = add_chile(ann)
    expect ann.post("{study}/probes", `{"name":"lost","asn":99}`).status() == 422
    _ = add_probe(ann, study, 3)
    other = add_probe(ann, study, 4, "other")
    expect ann.delete("{study}/networks/3").text_at("code") == "has_probes"
    expect ann.delete("{study}/probes/1").status() == 204
    expect ann.delete("{study}/networks/3").status() == 204
    expect ann.delete(study).status() == 204 and other.get("/studies").status() == 401
  })
}

test "a study's probes stop at the quota" {
  with_server(() => {
    ann = add_researcher("ann")
    study = add_chile(ann)
    with db.Pool = db.new_pool(), db.Db = test_db.of_scene() {
      _ = db.execute("""
        insert into probe (study_id, asn, name, token_hash)
        select 1, 3, 'probe', int4send(n) from generate_series(1, 9999) n
        """)
    }

    last = `{"name":"last","asn":3}`
    expect tasks.map_index(2, _ => ann.post("{study}/probes", last).status()).sorted() == [201, 409]
  })
}

// ## Observations

test "a probe reports a path from its own network, and a repeated hop counts once" {
  with_server(() => {
    ann = add_researcher("ann")
    study = add_chile(ann)
    probe = add_probe(ann, study, 3)
    expect observe(probe, study, [3, 3, 1, 1, 1, 10]).json_at("path") == "[3,1,10]"
    expect observe(probe, study, [3, 99, 3]).json_at("path") == "[3,99,3]"
    expect observe(probe, study, [1, 10]).text_at("code") == "wrong_source"
    expect observe(probe, study, List.filled_by(64, i => i + 3)).status() == 201
    expect observe(probe, study, List.filled_by(65, i => i + 3)).status() == 400
    expect observe(probe, study, []).status() == 400
      and observe(probe, study, [3, 3]).status() == 400
    expect observe(probe, study, [3, 0]).status() == 400
  })
}

test "the database itself keeps each path starting where its probe is" {
  with_server(() => {
    ann = add_researcher("ann")
    study = add_chile(ann)
    _ = observe(add_probe(ann, study, 3), study, [3, 1])
    _ = add_probe(ann, study, 1, "other")
    with db.Pool = db.new_pool(), db.Db = test_db.of_scene() {
      expect outcome(() => insert_path([3, 10])) == "saved"
      expect outcome(() => insert_path([1, 3])) == "path_starts_at_its_probe"
      expect outcome(() => db.execute("update observation set path = array[1, 3]"))
        == "path_starts_at_its_probe"
      expect outcome(() => db.execute("update observation set probe_id = 2"))
        == "path_starts_at_its_probe"
      expect outcome(() => db.execute("update probe set asn = 1")) == "probe_stays_put"
    }
  })
}

fn insert_path(path: [Int]) -> Int {
  db.execute("insert into observation (study_id, probe_id, path) values (1, 1, {path}::bigint[])")
}

// Returns the name of the constraint that refused the write, if one did.
fn outcome(write: fn() -> Int fails error.Error) -> Text {
  _ = write() catch e {
    return if e.cause is :constraint(name) { "{name}" } else { e.reason }
  }

  "saved"
}

test "only a study's own probes report to it, and only its author deletes a report" {
  with_server(() => {
    ann = add_researcher("ann")
    (study, other) = (add_chile(ann), add_chile(ann))
    probe = add_probe(ann, study, 3)
    expect observe(probe, other, [3, 1]).status() == 404
    expect observe(ann, study, [3, 1]).status() == 403

    id = observe(probe, study, [3, 1]).int_at("id")
    expect probe.delete("{study}/observations/{id}").status() == 403
    expect ann.delete("{other}/observations/{id}").status() == 404
    expect ann.delete("{study}/observations/{id}").status() == 204
  })
}

test "probes that report at once are all heard" {
  with_server(() => {
    ann = add_researcher("ann")
    study = add_chile(ann)
    hosts = List.filled_by(4, i => add_probe(ann, study, i + 1, "probe {i}"))
    statuses = tasks.map_index(4, i => observe(hosts[i], study, [i + 1, 10]).status())
    expect statuses.all(status => status == 201)
    expect test_db.rows("select id from observation").size == 4
    expect ann.delete(study).status() == 204
    expect test_db.rows("select id from observation").is_empty()
  })
}

test "probes that send their reports slowly don't hold up another" {
  with_server(() => {
    ann = add_researcher("ann")
    study = add_chile(ann)
    hosts = List.filled_by(5, i => add_probe(ann, study, 3, "probe {i}"))
    ids = tasks.map_index(5, i => {
      if i == 0 { scenarios.wait(1s) }
      host = if i == 0 { hosts[i] } else { hosts[i].with_slow_body(10s) }
      observe(host, study, [3, 1]).int_at("id")
    })

    expect ids[0] == 1
  })
}

test "batches that are sent slowly don't hold up another write" {
  with_server(() => {
    ann = add_researcher("ann")
    study = add_chile(ann)
    large = `{"networks":[{"asn":99,"name":"slow","country":"CL"}]}` + " ".repeat(100_000)
    tasks.each_index(5, i => {
      if i > 0 {
        expect ann.with_slow_body(10s).post("{study}/networks", large).status() == 204
      } else {
        scenarios.wait(1s)
        expect put_networks(ann, study, ["98 CL"]).status() == 204
        expect ann.get("{study}/routes/99/1").status() == 404
      }
    })

    expect ann.post("{study}/probes", large).status() == 413
  })
}

test "a report that races its probe's deletion leaves nothing behind" {
  with_server(() => {
    ann = add_researcher("ann")
    study = add_chile(ann)
    probe = add_probe(ann, study, 3)
    turn_to_delete = each(0..3)
    statuses = tasks.map_index(3, i => {
      if i == turn_to_delete { return ann.delete("{study}/probes/1").status() }
      observe(probe, study, [3, 1]).status()
    })

    // A report comes first, or finds the probe gone as it signs in or as it's admitted.
    for i, status in statuses {
      expect if i == turn_to_delete { status == 204 } else { status is 201 | 401 | 404 }
    }

    expect test_db.rows("select id from observation").is_empty()
  })
}

test "studies that are deleted at once both go, while a probe reports to a third" {
  with_server(() => {
    ann = add_researcher("ann")
    added = List.filled_by(3, _ => add_chile(ann))
    hosts = List.filled_by(3, i => add_probe(ann, added[i], 3, "probe {i}"))
    statuses = tasks.map_index(3, i => {
      if i < 2 { return ann.delete(added[i]).status() }
      observe(hosts[i], added[i], [3, 1]).status()
    })

    expect statuses == [204, 204, 201]
    expect test_db.rows("select id from probe").size == 1
    expect ann.get("{added[2]}/relationships").int_at("items.size") == 5
  })
}

test "a retry doesn't report a path twice, even if a reply is lost" {
  with_server(() => {
    ann = add_researcher("ann")
    study = add_chile(ann)
    probe = add_probe(ann, study, 3).with_header("idempotency-key", "k")
    _ = simulate(only: [:lost_reply], () => observe(probe, study, [3, 1]))
    expect observe(probe, study, [3, 1]).status() == 201
    expect test_db.rows("select id from observation").size == 1
  })
}

// ## Comparisons

test "each observation gets a verdict, by the relationships as they are now" {
  with_server(() => {
    ann = add_researcher("ann")
    study = add_chile(ann)
    (probe, other) = (add_probe(ann, study, 3), add_probe(ann, study, 1, "other"))
    _ = put_relationships(ann, study, ["1 peer_of 5", "5 peer_of 2"])
    cases: List<(List<Int>, Str)> = [
      ([3, 1, 10, 20, 2, 4], "matches"),
      ([3, 1, 2, 4], "unknown_link"),
      ([3, 1, 99], "unknown_link"),
      ([3, 1, 5, 2, 4], "breaks_rules"),
      ([3, 1, 10, 1, 5], "breaks_rules"),
      ([3, 1, 3], "breaks_rules"),
    ]
    for (path, _) in cases { _ = observe(probe, study, path) }
    _ = observe(other, study, [1, 3])

    listed = ann.get("{study}/observations?probe_id=1")
    expect listed.int_at("items.size") == cases.size
    for at, (_, verdict) in cases { expect listed.text_at("items.{at}.verdict") == verdict }
    expect listed.json_at("items.0.abroad") == `["US","BR"]`
      and listed.json_at("items.1.abroad") == "[]"
    expect listed.json_at("items.1.predicted.path") == "[3,1,10,20,2,4]"
    expect listed.json_at("items.2.predicted") == "null"
    expect ann.get("{study}/comparison").body
      == `{"matches":2,"other_route":0,"breaks_rules":3,"unknown_link":2}`

    // The second path gave away a peering that nobody had entered.
    _ = put_relationships(ann, study, ["1 peer_of 2"])
    expect ann.get("{study}/comparison?probe_id=1").body
      == `{"matches":1,"other_route":1,"breaks_rules":3,"unknown_link":1}`
    expect ann.get("{study}/comparison?probe_id=9").status() == 404
  })
}

test "verdicts agree with the model on made-up studies" {
  set_time_limit(120s)
  with_server(() => {
    ann = add_researcher("ann")
    for seed in 0..25 {
      world = worlds.draw(u64(seed))
      study = world.enter(ann)
      world.expect_verdicts(ann, study, add_probe(ann, study, 1), u64(seed))
    }
  })
}

// ## Parameters

// Three networks share a provider. Probe 1 has seen a predicted path, and probe 2 an unknown link.
fn add_study_with_reports(researcher: TestClient) -> (Text, TestClient) {
  study = add_study(researcher)
  _ = put_networks(researcher, study, ["1 CL", "2 CL", "3 CL", "9 US"])
  _ = put_relationships(researcher, study, [
    "9 provider_of 1", "9 provider_of 2", "9 provider_of 3",
  ])
  probe = add_probe(researcher, study, 1)
  _ = observe(probe, study, [1, 9, 2])
  _ = observe(add_probe(researcher, study, 2, "other"), study, [2, 3])
  (study, probe)
}

fn refuses(reply: Reply, name: Str) -> Bool {
  reply.status() == 400 and reply.text_at("field") == name
}

test "a misspelled or empty filter is refused, and deletes nothing" {
  with_server(() => {
    ann = add_researcher("ann")
    (study, _) = add_study_with_reports(ann)
    for (asked, name) in [
      ("comparison?probe_id=", "probe_id"),
      ("comparison?probe_id", "probe_id"),
      ("comparison?probe=7", "probe"),
      ("comparison?probe_id=1&pro%62e=7", "probe"),
      ("comparison?after=", "after"),
      ("observations?probe_id=", "probe_id"),
      ("networks?country=", "country"),
      ("relationships?asn=", "asn"),
      ("peering-ranking?ans=3", "ans"),
      ("peering-plan?amoung=2,3", "amoung"),
      ("detours?asn=3", "asn"),
      ("routes/1/2?limit=5", "limit"),
    ] {
      expect refuses(ann.get("{study}/{asked}"), name)
    }

    expect ann.get("{study}/comparison?=7").status() == 400
    expect refuses(ann.delete("{study}?asn=3"), "asn")
    for (list, size) in [
      ("networks", 4),
      ("relationships", 3),
      ("probes", 2),
      ("observations", 2),
    ] {
      expect ann.get("{study}/{list}").int_at("items.size") == size
    }
  })
}

test "a filter that's spelled rightly is used, and who may call is checked first" {
  with_server(() => {
    (ann, bo) = (add_researcher("ann"), add_researcher("bo"))
    (study, probe) = add_study_with_reports(ann)
    for query in ["probe_id=1", "probe%5Fid=1&"] {
      expect ann.get("{study}/comparison?{query}").body
        == `{"matches":1,"other_route":0,"breaks_rules":0,"unknown_link":0}`
    }

    for query in ["", "?"] {
      expect ann.get("{study}/comparison{query}").body
        == `{"matches":1,"other_route":0,"breaks_rules":0,"unknown_link":1}`
    }

    expect_plan(ann.get("{study}/peering-plan?among=2,3"), totals(0, 6, 0), [
      (item(2, 3, 2), totals(2, 4, 0)),
    ])
    expect ann.get("{study}/networks?after=").int_at("items.size") == 4
    expect ann.call("HEAD", "{study}/networks?limit=1", "").status() == 200
    for (caller, status) in [(bo, 404), (admin(), 403), (probe, 403), (anonymous(), 401)] {
      expect caller.get("{study}/comparison?probe=7").status() == status
    }

    expect anonymous().get("/healthz?x=1").status() == 200
  })
}

// Returns the caller that a route is for.
fn caller_of(method: Str, pattern: Str, author: TestClient, probe: TestClient) -> TestClient {
  if pattern.starts_with("/researchers") { return admin() }
  if method == "POST" and pattern.ends_with("/observations") { probe } else { author }
}

fn all_rows() -> List<List<Text?>> {
  test_db.rows("""
    select researcher::text from researcher union all select study::text from study
    union all select network::text from network union all select relationship::text from relationship
    union all select probe::text from probe union all select observation::text from observation
    order by 1
    """)
}

// This finds each route by itself. No parameter can make use of "~", so a route that reads one has
// to refuse that, just as a route that doesn't read it has to.
test "no route ignores a parameter, or changes anything when it refuses one" {
  set_time_limit(120s)
  with_server(() => {
    (ann, bo) = (add_researcher("ann"), add_researcher("bo"))
    (_, probe) = add_study_with_reports(ann)
    before = all_rows()
    names = [
      "after", "among", "asn", "country", "limit", "probe_id", "steps", "study", "Limit", "x",
    ]
    routes = scenarios.served_routes().filter(((_, pattern)) => pattern != "/healthz")
    var ignoring = Set<Text>()
    for (method, pattern) in routes {
      caller = caller_of(method, pattern, ann, probe)
      path = scenarios.fill_in_path(pattern.replace(":to", "2").replace(":b", "2"), ["1"])[0]
      for name in names {
        for value in ["~", ""] {
          reply = caller.call(method, "{path}?{name}={value}", "")
          is_first_page = name == "after" and value == "" and reply.contains(`"items"`)
          is_refused = reply.status() == 400 and reply.text_at("error").contains(name)
          if not is_first_page and not is_refused { ignoring.add("{method} {pattern}") }
        }
      }

      // Whoever may not use the route learns nothing from a parameter.
      for other in [bo, anonymous()] {
        if pattern != "/studies" {
          expect other.call(method, "{path}?x=1", "").status() is 401 | 403 | 404
          expect other.call(method, "{path}?x=1", "").body == other.call(method, path, "").body
        }
      }
    }

    expect routes.size > 0 and ignoring.keys() == []
    expect all_rows() == before
  })
}

// ## Quotas

// Returns the counts that the quotas go by, if they aren't those of the rows.
fn miscounted() -> List<List<Text?>> {
  test_db.rows("""
    select study_id, counted, sum(total) from (
      select study_id, counted, total from row_count
      union all select study_id, 'network', -1 from network
      union all select study_id, 'relationship', -1 from relationship
      union all select study_id, 'probe', -1 from probe
      union all select study_id, 'observation', -1 from observation
    ) differences group by 1, 2 having sum(total) <> 0
    """)
}

// With so few networks, many of these update a row, delete others with it, or are refused.
test "the quotas count just the rows that there are, whatever is written at once" {
  set_time_limit(120s)
  with_server(() => {
    ann = add_researcher("ann")
    added = [add_chile(ann), add_chile(ann)]
    for round in 0..25 {
      statuses = tasks.map_index(4, i => write_something(ann, added[i % 2], u64(4 * round + i)))
      expect statuses.all(status => status < 500) and miscounted().is_empty()
    }

    expect ann.delete(added[0]).status() == 204 and miscounted().is_empty()
  })
}

fn write_something(author: TestClient, study: Str, seed: u64) -> Int {
  var rng = random.new(seed)
  (a, b) = (1 + rng.below(6), 1 + rng.below(6))
  reply = match rng.below(8) {
    0 | 1 => put_networks(author, study, ["{a} CL", "{b} US"])
    2 | 3 => put_relationships(author, study, ["{a} provider_of {b}", "10 peer_of {a}"])
    4 => author.delete("{study}/networks/{a}")
    5 => author.delete("{study}/relationships/10/{a}")
    6 => {
      probe = add_probe(author, study, 10)
      first = observe(probe, study, [10, a]).int_at("id")
      for _ in 0..b { _ = observe(probe, study, [10, b]) }
      author.delete("{study}/observations/{first}")
    }
    else => author.delete("{study}/probes/{a}")
  }

  reply.status()
}

// ## Access

// An analysis shows no names, so each researcher has AS numbers of their own, by which a leak is
// known.
fn set_up_researcher(name: Str) -> Customer {
  base = 1_000_000_000 + 10 * name.bytes.sum(letter => Int(letter) * Int(letter))
  (a, b, c, abroad) = (base + 1, base + 2, base + 3, base + 4)
  researcher = add_researcher(name)
  study = add_study(researcher, name)
  _ = put_networks(researcher, study, ["{a} CL", "{b} CL", "{c} CL", "{abroad} US"])
  for customer in [a, b, c] {
    _ = put_relationships(researcher, study, ["{abroad} provider_of {customer}"])
  }

  _ = put_relationships(researcher, study, ["{a} peer_of {c}"])
  choices = "{study}/routes/{a}/{c}/choices"
  _ = researcher.get("{choices}?after={researcher.get("{choices}?limit=1").text_at("next")}")
  _ = researcher.delete("{study}/relationships/{a}/{c}")

  probe = add_probe(researcher, study, a, "{name}'s probe")
  _ = observe(probe, study, [a, abroad, b])
  _ = researcher.get("{study}/routes/{a}/{b}")
  for list in [
    "{study}/routes/{a}",
    "{study}/detours",
    "{study}/peering-preview/{a}/{b}",
    "{study}/peering-ranking",
  ] {
    _ = researcher.get("{list}?after={researcher.get("{list}?limit=1").text_at("next")}")
  }

  _ = researcher.get("{study}/peering-plan?asn={a}&among={a},{b}")

  Customer {
    people: [researcher, probe],
    staff: [admin()],
    staff_only: ["/researchers/*"],
    refused: [
      (probe, "/studies/* except /studies/:study/observations"),
      (probe, "GET DELETE /studies/*"),
      (admin(), "/studies/*"),
    ],
    never_changes: [([researcher, probe], "select researcher::text from researcher order by id")],
  }
}

// This finds each route by itself, including any that are added later, and fails if one researcher
// or their probe can see or change another's study, or use a route of the admin's.
test "each route keeps researchers apart" {
  set_time_limit(5m)
  access_test.run(with_server, set_up_researcher, read_rows: test_db.rows)
}

// The test above knows a leak by a name or a number. This one would also notice a count, an order
// or a refusal. Both studies have the same AS numbers, so a statement that mixed them would show.
test "nobody else can tell what a researcher has entered, not even their own probe" {
  set_time_limit(15m)  // Each caller tries every pair of networks with every word of the scene.
  two_worlds.run(with_server, worlds => {
    (ann, bo) = (add_researcher("ann"), add_researcher("bo"))
    (hers, his) = (add_chile(ann), add_chile(bo))
    (her_probe, his_probe) = (add_probe(ann, hers, 3, "hers"), add_probe(bo, his, 3, "his"))
    _ = worlds.secretly(owner: ann, outsiders: [bo, his_probe, her_probe, admin()], () => {
      _ = put_networks(ann, hers, ["6 CL", "20 CL"])
      put_relationships(ann, hers, ["1 peer_of 2", "6 provider_of 5", "10 provider_of 6"])
    })

    for study in [hers, his] {
      for probe in [her_probe, his_probe] { _ = observe(probe, study, [3, 1, 2, 6]) }
      _ = put_relationships(bo, study, ["6 peer_of 1"])
      _ = bo.post("{study}/probes", `{"name":"lost","asn":6}`)
      worlds.also_get(["{study}/routes/5/6", "{study}/routes/3/4", "{study}/peering-preview/1/2"])
      worlds.also_get(["{study}/routes/1/4/choices"])
    }
  })
}

// This finds each route by itself too. The requests have all signed in by the time that the tokens
// are replaced, and are still sending their bodies.
test "no route serves a request whose token was replaced while it waited" {
  with_server(() => {
    ann = add_researcher("ann")
    probe = add_probe(ann, add_chile(ann), 1)
    routes = scenarios.served_routes().filter(((_, pattern)) => {
      pattern != "/healthz" and not pattern.starts_with("/researchers")  // the admin's
    })

    (_, statuses) = tasks.all(
      () => {
        scenarios.wait(1s)
        expect ann.post("/studies/1/probes/1/token", "").status() == 201
        expect admin().post("/researchers/1/token", "").status() == 201
      },
      () => tasks.map(routes, ((method, pattern)) => {
        caller = caller_of(method, pattern, ann, probe)
        path = scenarios.fill_in_path(pattern, ["1"])[0]
        caller.with_slow_body(2s).call(method, path, `{      }`).status()
      }),
    )

    var served = List<Text>()
    for at, (method, pattern) in routes {
      if statuses[at] != 401 { served.push("{method} {pattern} {statuses[at]}") }
    }

    expect routes.size > 0 and served == []
  })
}
