// The paths that probes have seen.
import error
import json { Json }
import sql { Row }
import server/db { Tx }
import server/http { Created }
import server/row
import server/verbs { Verbs }
import ./access { Author, Identity, Probe }
import ./terms { Asn }

const max_observations = 100_000  // in each study
const max_path_size = 64          // networks. Real paths seldom have more than 10.

pub fn add_routes(edit router: http.Router<Identity>) {
  router.change("POST /studies/:study/observations", observe)
  router.change("DELETE /studies/:study/observations/:id", delete_observation)
}

pub data Observation { id: Int, probe_id: Int, received_at: Moment, path: List<Asn> }
pub Observation is Json
pub Observation is Row

data Report is Json { path: List<Asn> }

// A path is evidence, so it's kept even if it loops, or names networks that nobody has entered.
fn observe(probe: Probe, edit tx: Tx, report: Report) -> Created<Observation> {
  // BGP lists a network several times in a row to make a route look longer, and a traceroute lists
  // it for each of its routers. Either way, that's one visit.
  var path = report.path
  path.dedup()
  if not (2 <= path.size <= max_path_size) {
    fail error.bad_request("a path has 2 to {max_path_size} networks")
  }

  if path[0] != probe.asn {
    fail error.new(422, "this probe's paths start at AS{probe.asn}", code: "wrong_source")
  }

  if probe.count_observations(edit tx) >= max_observations {
    fail error.conflict(
      "a study can have at most {max_observations} observations",
      code: "over_quota",
    )
  }

  Created(row.required(tx.execute_one<Observation>(probe.add_observation(path))))
}

fn delete_observation(author: Author, edit tx: Tx, id: Int) {
  tx.must_change("delete from {author.observations()} where id = {id}")
}
