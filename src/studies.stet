// A study is one researcher's set of networks, made up or measured, and the country that it's
// about.
import error
import json { Json }
import sql { Row }
import server/db { Page, Tx }
import server/http { Created }
import server/owned
import server/row
import server/row_ids { Id }
import server/verbs { Verbs }
import ./access { Author, Identity, Researcher, Studies }
import ./terms { Country, Name }

const max_studies = 100  // for each researcher

pub fn add_routes(edit router: http.Router<Identity>) {
  router.change("POST /studies", add_study)
  router.query("GET /studies", list_studies)
  router.query("GET /studies/:study", show_study)
  router.change("DELETE /studies/:study", delete_study)
}

data NewStudy is Json { name: Name, country: Country = "CL" }
data Study is Json, Row { id: Id<Studies>, name: Text, country: Text }

fn add_study(researcher: Researcher, edit tx: Tx, new: NewStudy) -> Created<Study> {
  author = access.add_study(edit tx, researcher, new.name, new.country)
  if row.required(tx.one<Int>("select count(*) from {access.studies(researcher)}")) > max_studies {
    fail error.conflict("a researcher can have at most {max_studies} studies", code: "over_quota")
  }

  Created(show_study(author, edit tx))
}

fn list_studies(researcher: Researcher, edit tx: Tx, paging: owned.Wanted<100>) -> Page<Study> {
  tx.page<Study>(access.studies(researcher), "id", paging.page())
}

fn show_study(author: Author, edit tx: Tx) -> Study {
  row.required(tx.one<Study>("select * from {author.study()}"))
}

// Everything in the study goes with it. The indexes and a trigger in database.stet keep that quick.
fn delete_study(author: Author, edit tx: Tx) { tx.must_change("delete from {author.study()}") }
