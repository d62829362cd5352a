// Each network's preferred routes. Nothing is stored, so an answer is never out of date.
import error
import server/db { Page }
import server/http
import server/owned
import server/verbs { Verbs }
import ./access { Author, Identity }
import ./loading
import ./terms { Asn }
import ./topology { Network, Prediction }

pub fn add_routes(edit router: http.Router<Identity>) {
  router.with(terms.analysis_limits, group => {
    group.read("GET /studies/:study/routes/:from", list_routes)
    group.read("GET /studies/:study/routes/:from/:to", show_route)
  })
}

fn show_route(author: Author, request: http.Request, from: Asn, to: Asn) -> Prediction {
  loaded = db.snapshot(tx => loading.load_above(author, edit tx, [from, to]))
  (source, destination) = (error.found(loaded.number_of(from)), error.found(loaded.number_of(to)))
  request.compute(() => loaded.predict(source, destination))
}

// One network's routes to every other, in the order of their AS numbers.
fn list_routes(
  author: Author,
  request: http.Request,
  from: Asn,
  paging: owned.Wanted<100>,
) -> Page<Prediction> {
  (others, loaded) = db.snapshot(tx => {
    page = tx.page<Network>(author.networks().where("asn <> {from}"), "asn", paging.page())
    ends = page.items.map(network => Int(network.asn)) + [from]
    (page, loading.load_above(author, edit tx, ends))
  })

  source = error.found(loaded.number_of(from))
  items = request.compute(() => others.items.map(other => {
    loaded.predict(source, loaded.number_of(other.asn) else panic("it was loaded with its page"))
  }))

  Page { items, next: others.next }
}
