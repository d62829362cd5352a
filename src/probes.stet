// A probe is a host inside one of a study's networks. It has a token of its own, which is good for
// nothing but reporting paths.
import error
import json { Json }
import sql { Row }
import server/auth
import server/db { Page, Tx }
import server/http
import server/owned
import server/row
import server/verbs { Verbs }
import ./access { Author, Identity }
import ./networks
import ./terms { Asn, Name }

const max_probes = 10_000  // in each study

// A token is never stored, so a retry can't be sent the same one. It gets a new one.
pub fn add_routes(edit router: http.Router<Identity>) {
  router.change("POST /studies/:study/probes", add_probe, key: :ignored)
  router.query("GET /studies/:study/probes", list_probes)
  router.change("POST /studies/:study/probes/:id/token", replace_token, key: :ignored)
  router.change("DELETE /studies/:study/probes/:id", delete_probe)
}

data NewProbe is Json { name: Name, asn: Asn }
data Probe is Json, Row { id: Int, name: Text, asn: Asn }

fn add_probe(author: Author, edit tx: Tx, new: NewProbe) -> http.Response {
  networks.check_entered(author, edit tx, [new.asn])
  if author.count(edit tx, :probe) >= max_probes {
    fail error.conflict("a study can have at most {max_probes} probes", code: "over_quota")
  }

  token = auth.new_token()
  probe = row.required(tx.execute_one<Probe>("""
    insert into {author.probes()} (name, asn, token_hash)
    values ({new.name}, {new.asn}, {token.hash}) returning *
    """))
  http.json(201, json.encode(probe)).with_token("token", token)
}

fn list_probes(author: Author, edit tx: Tx, paging: owned.Wanted<1000>) -> Page<Probe> {
  tx.page<Probe>(author.probes(), "id", paging.page())
}

// The probe's last token stops working.
fn replace_token(author: Author, edit tx: Tx, id: Int) -> http.Response {
  token = auth.new_token()
  tx.must_change("update {author.probes()} set token_hash = {token.hash} where id = {id}")
  http.json_with_token(201, "token", token)
}

// Its observations go with it.
fn delete_probe(author: Author, edit tx: Tx, id: Int) {
  tx.must_change("delete from {author.probes()} where id = {id}")
}
