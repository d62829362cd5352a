// The business relationships among a study's networks.
import error
import json { Json }
import sql { Row }
import server/db { Page, Tx }
import server/http
import server/owned
import server/verbs { Verbs }
import ./access { Author, Identity }
import ./graph { Kind }
import ./networks
import ./terms { Asn }

const max_relationships = 1_000_000  // in each study. The whole internet has about 500,000 known.

pub fn add_routes(edit router: http.Router<Identity>) {
  router.with(terms.batch_limits, group => {
    group.change("POST /studies/:study/relationships", put_relationships)
  })

  router.query("GET /studies/:study/relationships", list_relationships)
  router.change("DELETE /studies/:study/relationships/:a/:b", delete_relationship)
}

// Reads as a sentence: a is a provider of b, or a is a peer of b.
pub data Relationship { a: Asn, kind: Kind, b: Asn }
pub Relationship is Json
pub Relationship is Row

data Batch is Json { relationships: List<Relationship> }

// `a > 0` is true of them all, but no index serves without it (see database.stet).
fn whole_study(author: Author) -> sql.Rows<Relationship> {
  "select a, kind, b from {author.relationships()} where a > 0"
}

// Each takes the place of any relationship that its two networks had, either way around.
fn put_relationships(author: Author, edit tx: Tx, batch: Batch) {
  var pairs = Set<(Int, Int)>(), named = Set<Int>()
  for relationship in batch.relationships {
    (a, b) = (relationship.a, relationship.b)
    if a == b {
      fail error.bad_request("AS{a} can't have a relationship with itself")
    }

    pair = (min(a, b), max(a, b))
    if pairs.has(pair) {
      fail error.bad_request("AS{a} and AS{b} are listed together twice")
    }

    pairs.add(pair)
    named.extend([a, b])
  }

  networks.check_entered(author, edit tx, named.keys())
  _ = tx.insert_all(author.relationships(), batch.relationships, on_conflict: """
    (least(a, b), greatest(a, b)) where a <> b
    do update set a = excluded.a, kind = excluded.kind, b = excluded.b
    """)
  if author.count(edit tx, :relationship) > max_relationships {
    fail error.conflict(
      "a study can have at most {max_relationships} relationships",
      code: "over_quota",
    )
  }
}

// No two may tie in this order. The compiler can't see that from a partial index, so a test asks
// Postgres.
pub fn page_order() -> sql.Order<Relationship> { "a, b" }

data Filter is http.Query { asn: Asn? = none }

fn list_relationships(
  author: Author,
  edit tx: Tx,
  filter: Filter,
  paging: owned.Wanted<1000>,
) -> Page<Relationship> {
  var rows = whole_study(author)
  if filter.asn is some(asn) { rows = rows.where("{asn} in (a, b)") }
  tx.page<Relationship>(rows, page_order(), paging.page())
}

// It may have been entered either way around. Asked for both at once, Postgres may read the whole
// study.
fn delete_relationship(author: Author, edit tx: Tx, a: Asn, b: Asn) {
  rows = author.relationships()
  if tx.execute_one<Int>("delete from {rows} where a = {a} and b = {b} returning a") is none {
    tx.must_change("delete from {rows} where a = {b} and b = {a}")
  }
}
