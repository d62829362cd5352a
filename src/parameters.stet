// The query parameters that each route takes. The library skips one that a handler doesn't read,
// and takes an empty one for none, so an answer for a whole study could pass for a filtered one.
import error
import url
import server/http

// A route that isn't listed takes none.
fn taken_by(request: http.Request) -> List<Str> {
  if request.may_write() { return [] }
  match request.route() {
    "/studies" => ["after", "limit"]
    "/studies/:study/networks" => ["after", "limit", "country"]
    "/studies/:study/relationships" => ["after", "limit", "asn"]
    "/studies/:study/routes/:from" => ["after", "limit"]
    "/studies/:study/routes/:from/:to/choices" => ["after", "limit"]
    "/studies/:study/detours" => ["after", "limit"]
    "/studies/:study/peering-preview/:a/:b" => ["after", "limit"]
    "/studies/:study/peering-ranking" => ["after", "limit", "asn", "among"]
    "/studies/:study/peering-plan" => ["steps", "asn", "among"]
    "/studies/:study/probes" => ["after", "limit"]
    "/studies/:study/observations" => ["after", "limit", "probe_id"]
    "/studies/:study/comparison" => ["probe_id"]
    else => []
  }
}

// Refuses a parameter that would be ignored. An empty `after` isn't: it means the first page.
pub fn check(request: http.Request) {
  (_, query) = request.target().cut('?')
  taken = taken_by(request)
  for sent in url.parse_query(query else "") {
    if not taken.has(sent.name) {
      fail error.with_field(error.bad_request("this route doesn't take it"), sent.name)
    }

    if sent.value.is_empty() and sent.name != "after" {
      fail error.with_field(error.bad_request("it can't be empty"), sent.name)
    }
  }
}
