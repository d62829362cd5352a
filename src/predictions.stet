// Each network's preferred routes. Nothing is stored, so an answer is never out of date.
import error
import server/db { Page }
import server/http
import server/owned
import server/verbs { Verbs }
import ./access { Author, Identity }
import ./choices { Choice, Window }
import ./loading
import ./terms { Asn, parse_asn }
import ./topology { Network, Prediction }
import ./turns

pub fn add_routes(edit router: http.Router<Identity>) {
  router.with(turns.question_limits, group => {
    group.read("GET /studies/:study/routes/:from", list_routes)
    group.read("GET /studies/:study/routes/:from/:to", show_route)
    group.read("GET /studies/:study/routes/:from/:to/choices", list_choices)
  })
}

fn show_route(author: Author, request: http.Request, from: Asn, to: Asn) -> Prediction {
  turns.answer(
    author,
    request,
    tx => loading.load_above(author, edit tx, [from, to]),
    part => {
      loaded = part.topology()
      loaded.predict(error.found(loaded.number_of(from)), error.found(loaded.number_of(to)))
    },
  )
}

// One network's routes to every other, in the order of their AS numbers.
fn list_routes(
  author: Author,
  request: http.Request,
  from: Asn,
  paging: owned.Wanted<100>,
) -> Page<Prediction> {
  turns.answer(
    author,
    request,
    tx => {
      page = tx.page<Network>(author.networks().where("asn <> {from}"), "asn", paging.page())
      ends = page.items.map(network => Int(network.asn)) + [from]
      (page, loading.load_above(author, edit tx, ends))
    },
    ((others, part)) => {
      loaded = part.topology()
      source = error.found(loaded.number_of(from))
      items = others.items.map(other => {
        loaded.predict(
          source,
          loaded.number_of(other.asn) else panic("it was loaded with its page"),
        )
      })

      Page { items, next: others.next }
    },
  )
}

type Paging = owned.Wanted<100>

fn window_of(paging: Paging) -> Window {
  wanted = paging.page()
  text = wanted.after else return Window { after: none, limit: wanted.limit }
  after = parse_asn(text) else fail error.bad_request("`after` isn't a page's `next`")
  Window { after, limit: wanted.limit }
}

// Left to itself, the router would answer 404 for a malformed end.
fn end_of(sent: http.Later<Asn>) -> Asn {
  sent.read() catch _ { fail error.bad_request("each end has to be an AS number") }
}

fn list_choices(
  author: Author,
  request: http.Request,
  from: http.Later<Asn>,
  to: http.Later<Asn>,
  paging: Paging,
) -> Page<Choice> {
  (first, last, window) = (end_of(from), end_of(to), window_of(paging))
  if first == last { fail error.bad_request("AS{first} can't be at both ends") }

  turns.answer(
    author,
    request,
    tx => loading.load_above(author, edit tx, [first, last]),
    part => {
      loaded = part.topology()
      source = error.found(loaded.number_of(first))
      destination = error.found(loaded.number_of(last))
      choices.list(loaded, source, destination, window)
    },
  )
}
