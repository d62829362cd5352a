// Each network's preferred routes. Nothing is stored, so an answer is never out of date.
import error
import server/db { Page }
import server/http
import server/owned
import server/verbs { Verbs }
import ./access { Author, Identity }
import ./choices { Choice, Window }
import ./database
import ./loading
import ./terms { Asn, parse_asn }
import ./topology { Network, Prediction }

pub fn add_routes(edit router: http.Router<Identity>) {
  router.with(terms.analysis_limits, group => {
    group.read("GET /studies/:study/routes/:from", list_routes)
    group.read("GET /studies/:study/routes/:from/:to", show_route)
    group.read("GET /studies/:study/routes/:from/:to/choices", list_choices)
  })
}

fn show_route(author: Author, request: http.Request, from: Asn, to: Asn) -> Prediction {
  loaded = database.snapshot(tx => loading.load_above(author, edit tx, [from, to]))
  (source, destination) = (error.found(loaded.number_of(from)), error.found(loaded.number_of(to)))
  request.compute(() => loaded.predict(source, destination))
}

// One network's routes to every other, in the order of their AS numbers.
fn list_routes(
  author: Author,
  request: http.Request,
  from: Asn,
  paging: owned.Wanted<100>,
) -> Page<Prediction> {
  (others, loaded) = database.snapshot(tx => {
    page = tx.page<Network>(author.networks().where("asn <> {from}"), "asn", paging.page())
    ends = page.items.map(network => Int(network.asn)) + [from]
    (page, loading.load_above(author, edit tx, ends))
  })

  source = error.found(loaded.number_of(from))
  items = request.compute(() => others.items.map(other => {
    loaded.predict(source, loaded.number_of(other.asn) else panic("it was loaded with its page"))
  }))

  Page { items, next: others.next }
}

type Paging = owned.Wanted<100>

fn window_of(paging: Paging) -> Window {
  wanted = paging.page()
  text = wanted.after else return Window { after: none, limit: wanted.limit }
  after = parse_asn(text) else fail error.bad_request("`after` isn't a page's `next`")
  Window { after, limit: wanted.limit }
}

// Left to itself, the router would answer 404 for a malformed end.
fn end_of(sent: http.Later<Asn>) -> Asn {
  sent.read() catch _ { fail error.bad_request("each end has to be an AS number") }
}

fn list_choices(
  author: Author,
  request: http.Request,
  from: http.Later<Asn>,
  to: http.Later<Asn>,
  paging: Paging,
) -> Page<Choice> {
  (first, last, window) = (end_of(from), end_of(to), window_of(paging))
  if first == last { fail error.bad_request("AS{first} can't be at both ends") }

  loaded = database.snapshot(tx => loading.load_above(author, edit tx, [first, last]))
  source = error.found(loaded.number_of(first))
  destination = error.found(loaded.number_of(last))
  request.compute(() => choices.list(loaded, source, destination, window))
}
