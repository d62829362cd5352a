// The admin adds researchers, and hands out their tokens.
import json { Json }
import server/auth
import server/db { Tx }
import server/http
import server/row
import server/verbs { Verbs }
import ./access { Admin, Identity }
import ./terms { Name }

// A token is never stored, so a retry can't be sent the same one. It gets a new one.
pub fn add_routes(edit router: http.Router<Identity>) {
  router.change("POST /researchers", add_researcher, key: :ignored)
  router.change("POST /researchers/:id/token", replace_token, key: :ignored)
}

data NewResearcher is Json { name: Name }

fn add_researcher(admin: Admin, edit tx: Tx, new: NewResearcher) -> http.Response {
  token = auth.new_token()
  id = row.required(tx.execute_one<Int>("""
    insert into {access.researchers(admin)} (name, token_hash) values ({new.name}, {token.hash})
    returning id
    """))
  http.json(201, json.object().int("id", id).finish()).with_token("token", token)
}

// The researcher's last token stops working.
fn replace_token(admin: Admin, edit tx: Tx, id: Int) -> http.Response {
  token = auth.new_token()
  tx.must_change("update {access.researchers(admin)} set token_hash = {token.hash} where id = {id}")
  http.json_with_token(201, "token", token)
}
