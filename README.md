# Why Local Traffic Leaves

An HTTP service on Postgres. Researchers enter who buys transit from whom and who peers, and probes
report the paths that they see. The service predicts each network's route to every other, compares
that with the observations, lists the Chilean pairs whose traffic detours abroad, and previews how
many a new peering would bring home. It also ranks all the possible peerings, and plans which to make
first. NOTES.md has the rules, and the choices made where SPEC.md is silent.

## Running it
Postgres 14 or later has to be installed. This serves http://127.0.0.1:8080, on a development
database:

    export ADMIN_TOKEN=$(openssl rand -hex 16)
    stet run

`stet release` builds a program that runs on the Postgres that DATABASE_URL names, and reads HOST
and PORT too. It brings an older build's database up to date as it starts. Stop the older copies
first: those from before the indexes on `relationship` were made partial can't enter relationships
afterward, and won't start again.

In a shell with the same ADMIN_TOKEN, enter two Chilean networks that share a provider in the US:

    api() { curl -s -w '\n' -H "Authorization: Bearer $1" "127.0.0.1:8080$2" ${3:+--json "$3"}; }
    token() { sed 's/.*"token":"\([^"]*\)".*/\1/'; }

    ann=$(api "$ADMIN_TOKEN" /researchers '{"name": "Ann"}' | token)
    api "$ann" /studies '{"name": "Two providers"}'
    api "$ann" /studies/1/networks '{"networks": [
      {"asn": 1, "name": "Andes", "country": "CL"},
      {"asn": 2, "name": "Costa", "country": "CL"},
      {"asn": 9, "name": "Miami", "country": "US"}]}'
    api "$ann" /studies/1/relationships '{"relationships": [
      {"a": 9, "kind": "provider_of", "b": 1},
      {"a": 9, "kind": "provider_of", "b": 2}]}'

    api "$ann" /studies/1/routes/1/2           # the path is [1,9,2]
    api "$ann" /studies/1/routes/1/2/choices   # 9 is the only neighbor, with "preferred":true
    api "$ann" /studies/1/detours              # both directions go abroad
    api "$ann" /studies/1/peering-preview/1/2  # "brought_home":2
    api "$ann" /studies/1/peering-ranking      # 1 with 2 is the only candidate, with "gain":2
    api "$ann" /studies/1/peering-plan         # one step, after which no pair goes abroad

    probe=$(api "$ann" /studies/1/probes '{"name": "Santiago", "asn": 1}' | token)
    api "$probe" /studies/1/observations '{"path": [1, 9, 2]}'
    api "$ann" /studies/1/comparison           # "matches":1

## The API
Every call has a bearer token. A list returns `items`, and a `next` to pass as `?after=` if there are
more. It also takes `?limit=`. A parameter that a route doesn't take gets 400, with its name in `field`,
and so does an empty one. Only `after` may be empty, for the first page, and `/healthz` takes anything.

| Who | Route | What it does |
|-|-|-|
| Admin | `POST /researchers` | Adds `{name}`, and returns their token |
| Admin | `POST /researchers/:id/token` | Replaces the token |
| Researcher | `POST`, `GET /studies` | Adds `{name, country}`, where the country is CL unless it's given, or lists their own |
| Researcher | `GET`, `DELETE /studies/:study` | Shows it, or deletes it with all that's in it |

The rest are under `/studies/:study`. Only a probe may post an observation, and only the study's
author may call the others.

| Route | What it does |
|-|-|
| `POST /networks` | Adds or updates `{networks: [{asn, name, country}]}` |
| `GET /networks?country=`, `DELETE /networks/:asn` | Lists them, or deletes one |
| `POST /relationships` | Adds or replaces `{relationships: [{a, kind, b}]}`. A kind is `provider_of` or `peer_of` |
| `GET /relationships?asn=`, `DELETE /relationships/:a/:b` | Lists them, or deletes one |
| `GET /routes/:from`, `GET /routes/:from/:to` | Predicts the path to every other network, or to one, and the countries that it passes through |
| `GET /routes/:from/:to/choices` | Predicts the path through each neighbor of `from`, the lowest first and up to 100 on a page. An item has a route's fields, its `neighbor`, and whether it's the `preferred` one that `from` takes today |
| `GET /detours` | Counts the domestic pairs that stay at home, go abroad or are unreachable. Lists those that go abroad, each with a `reason`: `no_domestic_path` or `domestic_path_not_preferred` |
| `GET /peering-preview/:a/:b` | Counts the pairs that would be `brought_home`, `sent_abroad` or `newly_connected`, and lists their paths before and after |
| `GET /peering-ranking?asn=&among=` | Lists each candidate that gains, the best first, as `{a, b, gain, brought_home, sent_abroad, newly_connected}`. Each page has the list's `total`, and the detours' totals as `before` |
| `GET /peering-plan?steps=&asn=&among=` | Proposes up to `steps` agreements (1 to 20, and 5 unless it's given), as `{before, steps, after}`. A step has a ranking's fields and its own `after` totals |
| `POST`, `GET /probes` | Adds `{name, asn}` and returns its token, or lists them |
| `POST /probes/:id/token`, `DELETE /probes/:id` | Replaces its token, or deletes it |
| `POST /observations` | Reports `{path: [asn, …]}`. Send an `idempotency-key` header so that a retry counts once |
| `GET /observations?probe_id=`, `DELETE /observations/:id` | Lists each with its prediction and verdict, or deletes one |
| `GET /comparison?probe_id=` | Counts the verdicts |

A *choice* is `from`, followed by a neighbor's own predicted path. It keeps the rules of any predicted
path, so a neighbor is left out if its path leads back through `from`. So is a peer or a customer whose
path starts with a peer or a provider of its own, since nobody would pay it for that traffic.

A *candidate* is two domestic networks that have no relationship, and its *gain* is its preview's
`brought_home` minus `sent_abroad`. Among equal gains, the lower `a` comes first, and then the lower
`b`. `asn=4` keeps the candidates that include that network, and `among=3,4,5` those with both networks
in a list of 2 to 500. Either way, the counts and totals cover all the domestic pairs.

Each step of a plan is the candidate that would head the ranking if the earlier steps had been entered,
and the plan ends early when none gains. It goes step by step, so another set of agreements may do
better.

A question about all the domestic pairs is refused promptly, with 422 `too_large`, if any of its numbers
here is over the limit. Filters, steps and pages make no difference.

| Question | Number | Limit |
|-|-|-|
| The detours, a ranking or a plan | *domestic* × (*relationships* + 3 × *foreign*) | 300 million |
| A preview | *domestic* × (*relationships* + 3 × *foreign*) | 150 million |
| The detours | *domestic* × *size* | 3 billion |
| A preview | *domestic* × *size* | 1.5 billion |
| A ranking or a plan | *domestic* × (*size* + 40 × *cones*) | 600 million |

- *domestic* is the number of domestic networks.
- *relationships* counts those among the domestic networks and all that are above them (their providers,
  and so on up). A preview adds its own two networks, and all that are above those. No other counts.
- *foreign* is the number of those networks that are in another country.
- *size* is *domestic* + *foreign* + *relationships*.
- *cones* adds up the domestic networks' customer cones, among those same networks. A cone is a network
  and all that are below it, and each of those counts once, and once more for each of its providers.

400 domestic networks in three tiers have cones of about 7,000, so they can be ranked under as many as
80,000 networks and 500,000 relationships.

| Verdict | The observed path |
|-|-|
| `matches` | is the predicted one |
| `other_route` | is allowed by the relationships, but isn't preferred |
| `breaks_rules` | repeats a network, or doesn't climb, cross and descend |
| `unknown_link` | has a network or a link that the study doesn't |

## What's proved, and what's only tested
The numbers are those of the rules in NOTES.md.

**Proved,** of the code that works out an answer from the rows that were read:
- The graph has just the relationships among the networks that were read, and a network is foreign
  just when its country isn't the study's (src/topology.stet).
- A predicted path joins its two ends by those relationships. It climbs through providers, crosses at
  most one peer link and then only descends, and never repeats a network (1). If any such path joins
  two networks, one is predicted (3). The search always ends (src/routing.stet, src/proofs/paths.stet).
- A network that can reach another through a customer does so, however long that route is (2). It
  always takes the best route that its neighbors offer it.
- A choice is `from` and then a neighbor's predicted path, with the right `via` and countries, and it
  keeps the same rules as any path (1). Each neighbor that gives such a path is listed, lowest first.
  When a pair has a route, just one choice is `preferred`, and it's that route (14, src/choices.stet).
- The detours' totals count each domestic pair once. The list has just the pairs whose predicted path
  has a foreign network, with that path and its countries (4). The reason is `no_domestic_path` just
  when no allowed path stays at home (src/surveys.stet).
- A preview counts and lists just the domestic pairs that the peering would bring home, send abroad or
  newly connect, with the paths that they'd have once it was entered (5). A new peering never leaves a
  pair without a route if it had one.
- A ranking has each candidate that passes the filter and gains, and no others, the best first. Its
  counts are those of the preview, and its `total` and `before` are right (13, src/rankings.stet).
- Each step of a plan is the candidate that heads the ranking once the earlier steps are entered, with
  its true counts and totals. A plan ends early only when no candidate gains (13, src/plans.stet).
- Following `next` through the choices, the detours, a preview or a ranking of an unchanged study skips
  nothing and repeats nothing, even among equal gains (10).
- Each verdict is the one in the table above, and a comparison counts them rightly (src/verdicts.stet).
- A question loads only a part of its study. That gives the same paths and choices as the whole study,
  as long as the part has the two ends, all the networks above them, and the relationships among them
  all (src/proofs/paths.stet, src/proofs/choices.stet).
- The detours and a preview are refused as too large just when they're over a limit above. A ranking or
  a plan is refused if it's over the first of them.
- The function that adds an observation is only given paths that start at the probe's network (7).

**Where the proofs stop:**
- Reading a request, loading the right part of its study, and sending the answer are only tested.
  The pages of the other lists are left to the checks below.
- The verdicts, and that no choice is missing (even the `preferred` one), rely on the database to keep
  rule 6.
- They say that an answer is right, but not how soon it comes (17).
- They don't say just when a comparison is refused as too large, or when a ranking or a plan isn't.
- `abroad` is proved to have the right countries. That each comes once, in the order of the path, is
  only tested.

**Checked at run time:**
- The database refuses a second relationship for a pair, or one from a network to itself (6). It also
  refuses a path that doesn't start at its probe's network, and a move of a probe (7).
- A question fails with 500, and isn't answered wrongly, if the rows that were read name a provider
  that wasn't, or have a network twice, or if an observation was left without a verdict.
- A page of a table fails with 500 if it would end between two rows that tie.

**Checked by the compiler:** a preview, a ranking, a plan and a list of choices are read-only routes, so
they can't save anything (5, 13, 14). Each list of rows but the relationships is sorted by a column of a
unique key (10).

**Only tested,** through the real server and database:
- That the statements read the right rows, and the handlers send the right replies. Those are compared
  with two separate models: on studies of 7 networks (src/worlds.tests), and on studies of 40 to 10,000
  (test/larger.py), which also enters each peering that it previews. Rankings and plans are compared
  with that second model on studies of 40.
- That nobody else sees or changes a study (7). One test tries every route as each kind of caller,
  including the admin and the admin's routes. Another expects outsiders, and the study's own probe, to
  get the same replies when its networks and relationships differ. Neither looks at timing, or at the
  gaps in ids, which may show.
- That no parameter is ignored (15). A test finds each route by itself, and sends it each name that any
  route takes and some that none does, both empty and with a value that none can use.
- That a replaced token is refused by every route, even if its request had signed in and was waiting
  (src/main.tests, test/tokens.py).
- That relationships can't tie in their pages' order (10). A test asks Postgres for a unique index on
  the columns that they're sorted by, which covers any rows, and another follows pages of every size.
- Quotas, and requests that race. test/largest.py fills a study to all of its quotas. With 500 domestic
  networks among 100,000, its detours take about 0.3 s, and deleting it 3 to 7 s.
- When a ranking or a plan is refused, and how long it takes. test/peerings.py tries three shapes of study
  on each side of the limit. With 400 domestic networks in three tiers, among 80,000 and with 500,000
  relationships, it expects a page within 10 s and 20 steps within a minute. They take about 2 s and
  4 s. If all 80,000 are above the domestic networks, a page takes as long as the detours, 10 to 20 s.
  At the limit, the slowest plan that was tried by hand took 45 s.
- That what's too large is refused within 10 s, and the rest is answered (17). test/tower.py expects the
  refusals under 990,000 relationships. slow/limits.py finds the largest question of each kind that's
  accepted, in three shapes that are slow to search. They took up to 43 s, and a comparison 3 minutes.
- How long a page of choices takes. test/choices.py expects one within 10 s in three studies of 100,000
  networks. It takes about as long as the one route, 0.7 s. A page of 100 paths that each pass through
  nearly every network is 110 MB, and takes about 2 s.
- That a comparison's limit counts each destination once (test/repeats.py), and that 100,000 reports with
  one destination are counted within 10 s, however long the prediction or busy the networks
  (test/comparisons.py). They take 1 to 3 s.
- That the quotas' counts, which triggers keep, are those of the rows (11).
- That a small write or a prediction reads few rows of a large study (11, 12), and only on Postgres 15.
  test/reads.py counts them for four shapes of study, with no statistics, true ones and wrong ones.
  A page of relationships can still read its whole study once.
- That one researcher's requests don't hold up another's (16). test/turns.py piles up each kind behind a
  lock. slow/bursts.py sends 24 routes at once in a study near the quotas, which take 20 to 35 s in
  all, and then the long questions of four researchers. Another's small requests waited 1.2 s at most.
- That a small study stays quick beside a large one, and after that's deleted (16), and only on Postgres
  15. test/leftovers.py times each kind of request against a service that has nothing else.
- That a study is deleted promptly, whole and alone (8, 9), and only on Postgres 15. test/ladders.py and
  test/histories.py enter large studies that Postgres has no statistics of yet, after given and drawn
  histories, and expect their detours and their deletion within 10 s. test/plans.py counts a delete's
  plans and reads, and fails if any one setting that keeps it quick is removed.
