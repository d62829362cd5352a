// The routes that ask about all of a study's domestic pairs.
import error
import server/db
import server/http
import server/owned
import server/verbs { Verbs }
import ./access { Author }
import ./loading
import ./surveys { Detours, Window }
import ./terms

pub fn add_routes(edit router: http.Router<Text>) {
  router.with(terms.analysis_limits, group => {
    group.read("GET /studies/:study/detours", list_detours)
  })
}

type Paging = owned.Wanted<100>

fn window_of(paging: Paging) -> Window {
  wanted = paging.page()
  text = wanted.after else return Window { after: none, limit: wanted.limit }
  after = surveys.parse_after(text) else fail error.bad_request("`after` isn't a page's `next`")
  Window { after, limit: wanted.limit }
}

fn list_detours(author: Author, request: http.Request, paging: Paging) -> Detours {
  window = window_of(paging)
  study = db.snapshot(tx => loading.load_above(author, edit tx, loading.domestic(author, edit tx)))
  request.compute(() => surveys.detours(study, window))
}
