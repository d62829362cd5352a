# Notes

## Open questions about the spec
- Should a comparison's limit be lower too? Its ticket keeps it as it is, and rule 17 promises an answer.
  So one with 2,800 destinations among a million relationships is answered, but takes 90 s or more.
- May a refusal wait its turn? A question's size is only known once it's loaded. So one that's too large
  can wait over a minute for its 422, though only behind other large questions that are being answered.

## Rules that must always hold
1. A predicted path climbs through providers, crosses at most one peer link and then only descends.
   It uses only relationships that were entered, and never repeats a network. That goes for each of a
   network's choices of route too.
2. A network that can reach another through a customer does so, however long that route is.
3. Two networks are never called unreachable when such a path joins them.
4. A domestic pair is listed as a detour exactly when its predicted path passes through a foreign
   network, even if a route at home exists and loses.
5. A preview changes nothing, and says just what would happen if the agreement were entered.
6. Two networks have at most one relationship, and none has one with itself.
7. Nobody else sees or changes my study. My probes can only add paths that start where they are.
8. I can delete any study that the quotas let me enter, at the first try. That takes about as long as
   on an empty database, whatever else is stored and however lately the study was entered.
9. A deleted study goes whole, and no other study loses anything.
10. Following `next` through a list that isn't changing skips nothing and repeats nothing, even among
    a ranking's equal gains.
11. A quota goes by the rows that a study has now, and a small write stays quick as it fills.
12. A write or a prediction takes about as long whatever else is stored, and however lately its study
    was entered.
13. Each number in a ranking or a plan is just what the preview would say, with the plan's earlier
    steps entered. No candidate that gains is missing from a ranking, and no step passes over a better
    one. Neither is ever an estimate, and asking for one changes nothing.
14. When a pair has a predicted route, exactly one of its choices is `preferred`, and it's that route.
    Asking for them changes nothing.
15. A parameter that I send is either used or refused, and never ignored.
16. My small study stays quick, whatever another researcher stores or deletes, and my requests don't
    fail because of theirs.
17. A question that the service accepts gets its exact answer, and one that's too large is refused
    without my waiting a minute.

## Other rules
- A route through a peer beats one through a provider. Next the shorter route wins, and then the
  neighbor with the lower AS number.
- A network passes on only the route that it prefers, as in BGP. So a predicted path isn't always the
  shortest one that climbs, crosses and descends.
- A choice is `from` and then a neighbor's own predicted path. A neighbor is left out if it has no route,
  or if that would break rule 1, even if it has another path that wouldn't. So a pair with no route has
  no choices.
- In a request for choices, an end that isn't an AS number is a malformed parameter, and gets 400. Other
  routes give 404 for one in their path.
- A pair has a direction. A to B and B to A count as two, since their paths may differ.
- A network is in one country, written as two capital letters. A study's country never changes.
- A ring of networks that are each other's providers is accepted, since measured data can have one.
- A batch is saved whole or not at all. It may not list a network or a pair twice, and its
  relationships may only name networks that are already entered.
- Deleting a network deletes its relationships, and leaves the observations that name it. It's
  refused while the network has a probe. Deleting a probe deletes its observations.
- Only two networks that have no relationship can be previewed. Either may be foreign.
- A ranking's or a plan's parameters are checked first (400), then that the study has each network that
  a filter names (404), then that those are domestic (422 `not_domestic`), and last the study's size.
- A parameter that's empty or isn't the route's is refused once the caller has been let in, and before
  anything in the study is looked up. If there are several, `field` names the first.
- In a reported path, a network that's listed several times in a row counts once. The path then has
  2 to 64 networks. It may loop, or name networks that the study doesn't have.
- A verdict goes by the relationships as they are now. A path with an unknown link is
  `unknown_link`, whatever else is wrong with it. Every observation counts, even a repeat.
- A researcher can have 100 studies. A study can have 100,000 networks, 1,000,000 relationships,
  10,000 probes and 100,000 observations. A write past a quota gets 409, and a batch over 1 MiB 413.
- Probes share their study's quota. One can use all of it, and the others then get 409 until the author
  deletes some observations, or that probe.
- A comparison gets 422 if its destinations, times the networks and links that they depend on, are over
  3 billion. It counts each destination once, however many observations repeat it. The other
  questions' limits are in README.md.
- A researcher's requests take turns, in each copy of the server. At once, they can have two questions
  at work in studies of over 10,000 rows, and four in smaller ones. They can have four writes, and two
  to any one study. A study's probes can have two more between them.
- A question has no time limit, and is dropped if its client leaves. A write gets 503 if it's not done
  in 30 s, counting its wait.
- The ids of studies, probes and observations come from counters that everyone shares. The gaps in my
  own may show how many others have added, though not who or what.
- A token is shown once. Replacing it ends the old one, even for a request that's waiting its turn,
  though one that's already at work finishes. A researcher's probes keep their own tokens.
- The admin can't call a study's routes, but is trusted: replacing a researcher's token gives the
  admin the new one.
