# Reviews

## 2027-01-09, of commit 10ac709
One bug, which is about time. I saw no wrong answer, lost data or leak.

### Bug: a comparison of one repeated report can take a minute, and get 504
- **Input:** the ladder of 80,000 from an earlier ticket. It has AS1 to AS80000, with AS1 and AS2 in CL
  and the rest in the US, and each buys transit from the six that are numbered just below it. A probe in
  AS1 reports `{"path": [1, 80000]}` 100,000 times, which the quota allows. Then `GET /comparison`.
- **Right answer:** 200 with `"unknown_link": 100000`, in a few seconds. There's one source and one
  destination, and NOTES.md says that a comparison counts each destination once, however many
  observations repeat it. By that rule, this is under a five-thousandth of the limit.
- **What it did:** 0.8 s with one report, and 11.5 s with 20,000. With 100,000, on an otherwise idle
  server, the first try got 504 after 60 s. The second took 56 s, and one with `?probe_id=` took 53 s.
- **Who meets it:** I saw it only where the predicted path is very long, as in a made-up study. Here it
  has 13,335 networks. The same number of reports in a study of four networks took 0.1 s.

### For the owner to decide
These follow the documents, but could hurt or mislead a user.
1. **Choices may not show the route at home that a detour says exists.** Take 1, 2, 3 and 5 in CL, and 8
   in AR. 1 is a provider of 5 and 8, and a peer of 3. 3 and 8 are providers of 2. The detour from 5 to 2
   is `domestic_path_not_preferred`, yet its only choice is [5, 1, 8, 2], since it's 1 that passes over
   the route at home. The researcher has to ask again for each network on the path. Is that enough?
2. **Choices leave out a neighbor without saying why.** In their ticket's study, 3 has no choices to 9,
   though its neighbors 1 and 2 both have routes. This is the open question in NOTES.md. I'd keep it as
   built, since SPEC.md rules those paths out.
3. **A question well under the size limit can still time out.** I entered 500 domestic networks below
   99,000 foreign ones, with 990,000 relationships, all with providers. A preview is then about a third
   of the limit, and got 504 after 60 s. The detours, a ranking and a plan each took about 30 s, so a
   candidate can be ranked there but not previewed. Should the limit be lower?
4. **One probe's reports can make a whole comparison too large.** In a study shaped like the internet,
   12,000 destinations took 9 s, and 16,000 got 422. `?probe_id=` is the only filter, so it can't split
   them. One probe can also fill the quota, and the others then get 409. Both rules were settled earlier.
5. **README.md's formula for `too_large` can be read as stricter than the program.** It says that a cone
   has all the networks below its top. With 400 domestic networks, one of which has 40,000 foreign
   customers, that comes to twice the limit, but the ranking answers 200 in 0.1 s. Should "No other
   network counts" be said of cones too?

### What I tried
All of it was through the built program, on Postgres 15.
- 500 random studies of up to 12 networks, against a model of my own, with rings, ties and the largest
  AS numbers, after replacing and deleting rows. Routes, choices, detours, previews, filtered rankings,
  plans and verdicts all agreed, in pages of 1, 2, 3 and 100.
- Malformed and repeated parameters, odd names, the shortest and longest reports, and 500 long AS numbers
  in `among`. Another study's probe, replaced tokens, and repeats with an idempotency key, 32 at once.
- 12,000 racing reads and writes on two copies of the server, while probes and studies were deleted. None
  got a 5xx. I killed one copy amid batches and restarted it. No batch was half saved, and the counts held.
- Studies at the quotas and near the ranking's limit: a ladder, two networks with 99,998 providers, and one
  shaped like the internet. While one researcher had 60 large questions open, another's small requests
  took at most 1.4 s.

## 2027-01-09, a second review, of commit 343247b
The code is the same as above, and I looked where that review didn't. One more bug, again about a
comparison's time, and on unlikely input. I saw no wrong answer, lost data or leak.

### Bug: a comparison can get 504 though its one predicted path is short
- **Input:** the study in case 7 of the choices' ticket. AS1 and AS2 are in CL, and each of AS3 to
  AS100000, in the US, is a provider of both. A probe in AS1 reports a loop of 64 networks, which is
  1, 100000, 2, 99999 written 16 times. It does that 100,000 times. Then `GET /comparison`.
- **Right answer:** 200 with `"breaks_rules": 100000`, in a few seconds. NOTES.md allows such a path and
  that many reports. There's one destination, so this is a ten-thousandth of the limit.
- **What it did:** 0.8 s with one report, and 14.5 s with 10,000. With 100,000, on an otherwise idle
  server, it got 504 after 60 s at both tries. 100,000 reports of [1, 100000, 2] took 5.8 s.
- **Who meets it:** I saw it only with long reports that keep passing through networks that have about
  100,000 neighbors, as in a made-up study. It isn't the case above, since the predicted path here is
  just [1, 99999]. Where ten networks sell to all the rest, 100,000 different reports of 21 networks,
  through those ten and 10,000 of their customers, took 3.5 s.

### For the owner to decide
1. **A filter that's misspelled or empty gives the answer for the whole study, with no warning.**
   `/peering-ranking?ans=4` and `/comparison?probe=7` get 200, unfiltered. So does `/comparison?probe_id=`,
   as a script would send if its variable weren't set, and the reply has nothing to show whose reports
   were counted. A ranking refuses an empty `asn=`, and a body's unknown field gets 400. Should these?
2. **A burst of large questions can fail, and can hold up or fail another researcher's requests.** In a
   study of 100,000 networks that each have about ten providers, one route takes 2 s. Of 24 sent at once,
   1 to 5 got 503 after 12 to 18 s, in each of five tries. The log says that their transactions were idle
   for too long. Another researcher's probe waited up to 14 s, and once got that 503 too. They also
   waited 6 s for a route while a large study was deleted under 300 busy probes. In a study shaped like
   the internet, 48 requests for the detours at once were all answered in 3 s. Is a retry enough?
3. **Listing all of a study's detours takes minutes.** With 400 domestic networks among 60,000, there
   were 159,570 detours, and a page of 100 took 0.34 s. I read 89 pages, and at that rate the rest would
   take nine minutes. There's no filter by network. Should there be one, or larger pages?

### What I tried
All of it was through the built program, on Postgres 15. The rest held up.
- Upgrades of large studies from the builds of 63fcc9b and 93e7f7b. I killed the new build 14 times amid
  its migrations, and then started two copies at once. Answers, a page's `next`, an idempotency key and
  the quotas' counts all survived.
- 5,000 reports with keys, retried while the database's connections were cut. Each counted just once.
  Keys that two callers share, and repeats after a new token or a delete.
- 9,000 questions while batches switched a study between two states. Each answer was of one state.
  Batches that cross the quota of networks, and 16 that raced for its last place.
- Two large deletes at once, with 10,000 new probes and stale statistics, after nine histories. Each
  took about 2 s. Fifty batches of 20,000 sent at once to one study take turns, and the last once got 503.
- Every page of the networks and relationships, with millions of rows in other studies. README.md says
  that a page can read its whole study. At worst, 400,000 relationships took 18 s in pages of 1,000.
- Paths of 100,000 networks with ten-digit AS numbers, in pages of routes, detours, a preview and
  observations. The detours of 54,000 domestic networks (27 s). A comparison of 100,000 reports of 64
  networks among a million relationships (16 s), with those reports put in the table directly.
