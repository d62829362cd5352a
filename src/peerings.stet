// The routes that say which peerings to push for.
import error
import server/http
import server/owned
import server/verbs { Verbs }
import ./access { Author, Identity }
import ./loading
import ./plans { Plan }
import ./rankings { Filter, Ranking, Window }
import ./regions { Region }
import ./terms { Asn, parse_asn }
import ./topology { Topology }
import ./turns

const max_among = 500

pub fn add_routes(edit router: http.Router<Identity>) {
  router.with(turns.question_limits, group => {
    group.read("GET /studies/:study/peering-ranking", list_ranking)
    group.read("GET /studies/:study/peering-plan", show_plan)
  })
}

type Paging = owned.Wanted<100>

fn window_of(paging: Paging) -> Window {
  wanted = paging.page()
  text = wanted.after else return Window { after: none, limit: wanted.limit }
  after = rankings.parse_after(text) else fail error.bad_request("`after` isn't a page's `next`")
  Window { after, limit: wanted.limit }
}

data FilterQuery is http.Query { asn: Asn? = none, among: Text? = none }

fn filter_of(query: FilterQuery) -> Filter {
  text = query.among else return Filter { asn: query.asn }
  var among = Set<Asn>()
  for part in text.split(',') {
    asn = parse_asn(part) else fail error.bad_request("`among` has to be AS numbers, with commas")
    if among.has(asn) { fail error.bad_request("AS{asn} is listed twice") }
    among.add(asn)
  }

  if not 2 <= among.size <= max_among {
    fail error.bad_request("`among` has to list 2 to {max_among} networks")
  }

  Filter { asn: query.asn, among }
}

// Does the `work` on what the domestic pairs depend on. The filter may only name domestic networks.
fn answer<R: Copy + Owned>(
  author: Author,
  request: http.Request,
  filter: Filter,
  work: pure fn(take Region) -> R fails error.Error,
) -> R {
  var named = List<Int>()
  if filter.asn is some(asn) { named.push(asn) }
  if filter.among is some(among) {
    for asn in among { named.push(asn) }
  }

  turns.answer(
    author,
    request,
    tx => loading.load_above(author, edit tx, loading.domestic(author, edit tx) + named),
    part => {
      study = part.topology()
      networks = named.map(asn => study.networks[error.found(study.number_of(asn))])
      if networks.first_where(network => network.country != study.home) is some(foreign) {
        fail error.new(422, "AS{foreign.asn} isn't in the study's country", code: "not_domestic")
      }

      work(Region(study))
    },
  )
}

fn list_ranking(
  author: Author,
  request: http.Request,
  query: FilterQuery,
  paging: Paging,
) -> Ranking {
  (filter, window) = (filter_of(query), window_of(paging))
  answer(author, request, filter, region => rankings.rank(region, filter, window))
}

type StepCount = Int where 1 <= it <= 20
data PlanQuery is http.Query { steps: StepCount = 5 }

fn show_plan(author: Author, request: http.Request, query: FilterQuery, wanted: PlanQuery) -> Plan {
  filter = filter_of(query)
  answer(author, request, filter, region => plans.plan(region, filter, wanted.steps))
}
