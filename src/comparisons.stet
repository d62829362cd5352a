// The routes that set observations beside predictions. A verdict isn't stored, so it's always about
// the relationships as they are now.
import error
import sql
import server/db { Page, Tx }
import server/http
import server/owned
import server/verbs { Verbs }
import ./access { Author, Identity, Observations }
import ./loading
import ./observations { Observation }
import ./turns
import ./verdicts { Compared, Tally }

pub fn add_routes(edit router: http.Router<Identity>) {
  router.with(turns.question_limits, group => {
    group.read("GET /studies/:study/observations", list_observations)
    group.read("GET /studies/:study/comparison", show_comparison)
  })
}

data Filter is http.Query { probe_id: Int? = none }

fn chosen(author: Author, edit tx: Tx, filter: Filter) -> sql.Rows<Observations> {
  rows = author.observations().read_only()

  // Every id is over 0. Saying so lets a page use its index (see database.stet).
  id = filter.probe_id else return rows.where("id > 0")
  _ = error.found(tx.one<Int>("select id from {author.probes()} where id = {id}"))
  rows.where("probe_id = {id}")
}

fn list_observations(
  author: Author,
  request: http.Request,
  filter: Filter,
  paging: owned.Wanted<100>,
) -> Page<Compared> {
  turns.answer(
    author,
    request,
    tx => {
      page = tx.page<Observation>(chosen(author, edit tx, filter), "id", paging.page())
      visited = page.items.flat_map(seen => seen.path.map(asn => Int(asn)))
      (page, loading.load_above(author, edit tx, visited))
    },
    ((page, part)) => Page {
      items: verdicts.compare(part.topology(), page.items),
      next: page.next,
    },
  )
}

fn show_comparison(author: Author, request: http.Request, filter: Filter) -> Tally {
  turns.answer(
    author,
    request,
    tx => {
      rows = chosen(author, edit tx, filter)
      visited =
        tx.all<Int>("select unnest(path) from {rows} intersect select asn from {author.networks()}")
      (tx.all<Observation>("select * from {rows}"), loading.load_above(author, edit tx, visited))
    },
    ((all, part)) => verdicts.tally(part.topology(), all),
  )
}
