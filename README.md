# Why Local Traffic Leaves

An HTTP service on Postgres. Researchers enter who buys transit from whom and who peers, and probes
report the paths that they see. The service predicts each network's route to every other, compares
that with the observations, lists the Chilean pairs whose traffic detours abroad, and previews how
many a new peering would bring home. NOTES.md has the rules, and the choices made where SPEC.md is
silent.

## Running it
Postgres 14 or later has to be installed. This serves http://127.0.0.1:8080, on a development
database:

    export ADMIN_TOKEN=$(openssl rand -hex 16)
    stet run

`stet release` builds a program that runs on the Postgres that DATABASE_URL names, and reads HOST
and PORT too. It brings an older build's database up to date as it starts. Stop the older copies
first: those from before the indexes on `relationship` were made partial can't enter relationships
afterward, and won't start again.

In a shell with the same ADMIN_TOKEN, enter two Chilean networks that share a provider in the US:

    api() { curl -s -w '\n' -H "Authorization: Bearer $1" "127.0.0.1:8080$2" ${3:+--json "$3"}; }
    token() { sed 's/.*"token":"\([^"]*\)".*/\1/'; }

    ann=$(api "$ADMIN_TOKEN" /researchers '{"name": "Ann"}' | token)
    api "$ann" /studies '{"name": "Two providers"}'
    api "$ann" /studies/1/networks '{"networks": [
      {"asn": 1, "name": "Andes", "country": "CL"},
      {"asn": 2, "name": "Costa", "country": "CL"},
      {"asn": 9, "name": "Miami", "country": "US"}]}'
    api "$ann" /studies/1/relationships '{"relationships": [
      {"a": 9, "kind": "provider_of", "b": 1},
      {"a": 9, "kind": "provider_of", "b": 2}]}'

    api "$ann" /studies/1/routes/1/2           # the path is [1,9,2]
    api "$ann" /studies/1/detours              # both directions go abroad
    api "$ann" /studies/1/peering-preview/1/2  # "brought_home":2

    probe=$(api "$ann" /studies/1/probes '{"name": "Santiago", "asn": 1}' | token)
    api "$probe" /studies/1/observations '{"path": [1, 9, 2]}'
    api "$ann" /studies/1/comparison           # "matches":1

## The API
Every call has a bearer token. A list returns `items`, and a `next` to pass as `?after=` if there are
more. It also takes `?limit=`.

| Who | Route | What it does |
|-|-|-|
| Admin | `POST /researchers` | Adds `{name}`, and returns their token |
| Admin | `POST /researchers/:id/token` | Replaces the token |
| Researcher | `POST`, `GET /studies` | Adds `{name, country}`, where the country is CL unless it's given, or lists their own |
| Researcher | `GET`, `DELETE /studies/:study` | Shows it, or deletes it with all that's in it |

The rest are under `/studies/:study`. Only a probe may post an observation, and only the study's
author may call the others.

| Route | What it does |
|-|-|
| `POST /networks` | Adds or updates `{networks: [{asn, name, country}]}` |
| `GET /networks?country=`, `DELETE /networks/:asn` | Lists them, or deletes one |
| `POST /relationships` | Adds or replaces `{relationships: [{a, kind, b}]}`. A kind is `provider_of` or `peer_of` |
| `GET /relationships?asn=`, `DELETE /relationships/:a/:b` | Lists them, or deletes one |
| `GET /routes/:from`, `GET /routes/:from/:to` | Predicts the path to every other network, or to one, and the countries that it passes through |
| `GET /detours` | Counts the domestic pairs that stay at home, go abroad or are unreachable. Lists those that go abroad, each with a `reason`: `no_domestic_path` or `domestic_path_not_preferred` |
| `GET /peering-preview/:a/:b` | Counts the pairs that would be `brought_home`, `sent_abroad` or `newly_connected`, and lists their paths before and after |
| `POST`, `GET /probes` | Adds `{name, asn}` and returns its token, or lists them |
| `POST /probes/:id/token`, `DELETE /probes/:id` | Replaces its token, or deletes it |
| `POST /observations` | Reports `{path: [asn, …]}`. Send an `idempotency-key` header so that a retry counts once |
| `GET /observations?probe_id=`, `DELETE /observations/:id` | Lists each with its prediction and verdict, or deletes one |
| `GET /comparison?probe_id=` | Counts the verdicts |

| Verdict | The observed path |
|-|-|
| `matches` | is the predicted one |
| `other_route` | is allowed by the relationships, but isn't preferred |
| `breaks_rules` | repeats a network, or doesn't climb, cross and descend |
| `unknown_link` | has a network or a link that the study doesn't |

## What's proved, and what's only tested
**Proved,** for any graph in memory (src/graph.stet, src/routing.stet, and `fates` in
src/surveys.stet):
- A predicted path runs from its source to its destination over the graph's links. It climbs through
  providers, crosses at most one peer link and then only descends, and never repeats a network.
- If such a path joins two networks, a route is predicted.
- If a network can reach the destination by going down through customers, its route is through a
  customer, however short the others are.
- No neighbor offers a network a better route than the one predicted for it.
- A pair is classed as going abroad exactly when its predicted path has a network that's marked as
  foreign.

**Only tested,** against a separate model on made-up studies, through the real server and database:
building that graph from the stored rows, marking the foreign networks, turning paths back into AS
numbers, counting and listing detours and their reasons, previews, and verdicts. Example tests cover
paging, who may call what, and requests that race. test/largest.py fills a study to all of its
quotas. With 500 domestic networks among 100,000, its detours take about 0.3 s, and deleting it about
3 s. test/ladders.py and test/histories.py enter large studies that Postgres has no statistics of
yet, after given and drawn histories. They expect their detours and their deletion within 10 s, and
that a study goes whole and alone.

**Checked at run time:** the database refuses a second relationship for a pair, or one from a network
to itself. A preview is a read-only route, so the compiler doesn't let it save anything.
