// The routes that say which peerings to push for.
import error
import server/db
import server/http
import server/owned
import server/verbs { Verbs }
import ./access { Author, Identity }
import ./loading
import ./rankings { Ranking, Window }
import ./terms

pub fn add_routes(edit router: http.Router<Identity>) {
  router.with(terms.analysis_limits, group => {
    group.read("GET /studies/:study/peering-ranking", list_ranking)
  })
}

type Paging = owned.Wanted<100>

fn window_of(paging: Paging) -> Window {
  wanted = paging.page()
  text = wanted.after else return Window { after: none, limit: wanted.limit }
  after = rankings.parse_after(text) else fail error.bad_request("`after` isn't a page's `next`")
  Window { after, limit: wanted.limit }
}

fn list_ranking(author: Author, request: http.Request, paging: Paging) -> Ranking {
  window = window_of(paging)
  study = db.snapshot(tx => loading.load_above(author, edit tx, loading.domestic(author, edit tx)))
  request.compute(() => rankings.rank(study, window))
}
