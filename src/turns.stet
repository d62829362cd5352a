// Requests wait their turn here, while they hold no database connection and no graph. So however
// many one researcher sends, the others find a connection and a core free.
import error
import system
import server/db { Tx }
import server/http
import server/slots
import ./access { Author, Identity }
import ./database
import ./terms

// A study with no more rows than this is read in some tens of milliseconds.
const max_small_rows = 10_000

// Waits until fewer than `each` of this tenant's calls are at `work`, and fewer than `all` of
// everyone's. A tenant is a researcher, or one study's probes.
fn in_turn<R>(
  work: Str,
  each: Int,
  all: Int = system.no_limit,
  f: fn() -> R fails error.Error,
) -> R {
  slots.run_when_free(work, () => all, forever, max_per_tenant: each, f)
    else fail error.unavailable(code: "canceled")
}

// ## Questions

// Time spent waiting mustn't make a question fail. Its size limit is what bounds its work, and it's
// dropped if its client leaves.
pub const question_limits = http.Options { time_limit: forever, cpu: 2s, memory: 512 << 20 }

// Reads a study as it is at one moment, and then does the `work` on another thread. Anything slow
// belongs there, since `read` holds up the other requests on its core.
pub fn answer<A, R: Copy + Owned>(
  author: Author,
  request: http.Request,
  read: fn(edit Tx) -> A fails error.Error,
  work: pure fn(A) -> R fails error.Error,
) -> R {
  if author.count_all_rows() <= max_small_rows {
    return in_turn("small questions", each: 4, () => {
      rows = snapshot(author, read)
      request.compute(() => work(rows))
    })
  }

  in_turn("large questions", each: 2, () => {
    rows = in_turn("large reads", each: 2, all: 4, () => snapshot(author, read))
    request.compute(() => work(rows))
  })
}

fn snapshot<A>(author: Author, read: fn(edit Tx) -> A fails error.Error) -> A {
  db.snapshot(tx => {
    database.look_up_by_index(edit tx)  // Its caller was admitted in another transaction.
    author.check_token(edit tx)
    read(edit tx)
  })
}

// ## Writes

// A study's writes take turns at its lock anyway, but each would keep a connection while it waited.
pub data WritesInTurn {}

pub WritesInTurn is http.Order<Identity> {
  fn answer(
    self,
    edit arrived: http.Arrived<Identity>,
    steps: http.OrderSteps<Identity>,
  ) -> http.Response {
    arrived.require_path()
    route = arrived.require_route()
    if not route.writes or arrived.caller() is none { return arrived.run(steps, route) }

    // A slow sender mustn't use up a turn. A bad body is left for `run` to refuse.
    is_batch =
      arrived.pattern(route) is "/studies/:study/networks" | "/studies/:study/relationships"
    arrived.read_body(steps, if is_batch { terms.max_batch } else { terms.max_body }) catch _ {}

    study = arrived.values(route).first_where(((name, _)) => name == "study")?.1 else ""
    in_turn("writes to study {study}", each: 2, () => {
      in_turn("writes", each: 4, () => arrived.run(steps, route))
    })
  }
}
