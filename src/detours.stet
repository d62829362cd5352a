// The routes that ask about all of a study's domestic pairs.
import error
import server/http
import server/owned
import server/verbs { Verbs }
import ./access { Author, Identity }
import ./loading
import ./pairs { Window }
import ./surveys { Detours, Preview }
import ./terms { Asn }
import ./turns

pub fn add_routes(edit router: http.Router<Identity>) {
  router.with(turns.question_limits, group => {
    group.read("GET /studies/:study/detours", list_detours)
    group.read("GET /studies/:study/peering-preview/:a/:b", preview_peering)
  })
}

type Paging = owned.Wanted<100>

fn window_of(paging: Paging) -> Window {
  wanted = paging.page()
  text = wanted.after else return Window { after: none, limit: wanted.limit }
  after = pairs.parse_after(text) else fail error.bad_request("`after` isn't a page's `next`")
  Window { after, limit: wanted.limit }
}

fn list_detours(author: Author, request: http.Request, paging: Paging) -> Detours {
  window = window_of(paging)
  turns.answer(
    author,
    request,
    tx => loading.load_above(author, edit tx, loading.domestic(author, edit tx)),
    part => surveys.detours(part.topology(), window),
  )
}

fn preview_peering(
  author: Author,
  request: http.Request,
  a: Asn,
  b: Asn,
  paging: Paging,
) -> Preview {
  window = window_of(paging)
  if a == b { fail error.bad_request("AS{a} can't peer with itself") }

  turns.answer(
    author,
    request,
    tx => loading.load_above(author, edit tx, loading.domestic(author, edit tx) + [a, b]),
    part => {
      study = part.topology()
      (first, second) = (error.found(study.number_of(a)), error.found(study.number_of(b)))
      if study.graph.step(first, second) is not none {
        fail error.conflict("AS{a} and AS{b} already have a relationship", code: "already_related")
      }

      surveys.preview(study, first, second, window)
    },
  )
}
