// The networks in a study.
import error
import json { Json }
import sql { Row }
import server/db { Page, Tx }
import server/http
import server/owned
import server/verbs { Verbs }
import ./access { Author, Identity }
import ./terms { Asn, Country, Name }

const max_networks = 100_000  // in each study. The whole internet has about 80,000.

pub fn add_routes(edit router: http.Router<Identity>) {
  router.with(terms.batch_limits, group => {
    group.change("POST /studies/:study/networks", put_networks)
  })

  router.query("GET /studies/:study/networks", list_networks)
  router.change("DELETE /studies/:study/networks/:asn", delete_network)
}

data Network is Json, Row { asn: Asn, name: Name, country: Country }
data Batch is Json { networks: List<Network> }

// Adds the networks, and updates those that are there already.
fn put_networks(author: Author, edit tx: Tx, batch: Batch) {
  var seen = Set<Int>()
  for network in batch.networks {
    if seen.has(network.asn) { fail error.bad_request("AS{network.asn} is listed twice") }
    seen.add(network.asn)
  }

  _ = tx.insert_all(
    author.networks(),
    batch.networks,
    on_conflict: "(asn) do update set name = excluded.name, country = excluded.country",
  )
  if author.count(edit tx, :network) > max_networks {
    fail error.conflict("a study can have at most {max_networks} networks", code: "over_quota")
  }
}

data Filter is http.Query { country: Country? = none }

fn list_networks(
  author: Author,
  edit tx: Tx,
  filter: Filter,
  paging: owned.Wanted<1000>,
) -> Page<Network> {
  var rows = author.networks()
  if filter.country is some(country) { rows = rows.where("country = {country}") }
  tx.page<Network>(rows, "asn", paging.page())
}

// Its relationships go with it. Its probes don't, since what they've seen can't be entered again.
fn delete_network(author: Author, edit tx: Tx, asn: Asn) {
  if tx.one<Int>("select id from {author.probes()} where asn = {asn} limit 1") is some(probe) {
    fail error.conflict("probe {probe} is in AS{asn}", code: "has_probes")
  }

  tx.must_change("delete from {author.networks()} where asn = {asn}")
}

// Refuses a request that names a network which the study doesn't have. Each is looked up by
// itself, as in loading.stet, since for `= any` Postgres may compare every network with them all.
pub fn check_entered(author: Author, edit tx: Tx, asns: [Int]) {
  entered = Set.of(tx.all<Int>("""
    select found.asn from unnest({asns}::bigint[]) wanted (asn), lateral (
      select network.asn from {author.networks()} where network.asn = wanted.asn offset 0
    ) found
    """))
  for asn in asns {
    if not entered.has(asn) { fail unknown(asn) }
  }
}

fn unknown(asn: Int) -> error.Error {
  error.new(422, "AS{asn} isn't in this study", code: "unknown_network")
}
