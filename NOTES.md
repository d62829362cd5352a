# Notes

## Open questions about the spec
- **Is a route through a peer better than one through a provider?** The spec only puts customers
  first. We assume that it is, since a peer is free and a provider is paid. Next the shorter route
  wins, and then the neighbor with the lower AS number.
- **What does "only by way of another country" mean?** We list a pair when its *preferred* route
  passes through a foreign network, even if a route at home exists and loses. Each pair says which
  of the two is the case.
- **May a network use a route that its neighbor knows but doesn't prefer?** We assume not, as in
  BGP. So a predicted path isn't always the shortest one that climbs, crosses and descends.

## Rules that must always hold
1. A predicted path climbs through providers, crosses at most one peer link and then only descends.
   It uses only relationships that were entered, and never repeats a network.
2. A network that can reach another through a customer does so, however long that route is.
3. Two networks are never called unreachable when such a path joins them.
4. A domestic pair is listed as a detour exactly when its predicted path passes through a foreign
   network.
5. A preview changes nothing, and says just what would happen if the agreement were entered.
6. Two networks have at most one relationship, and none has one with itself.
7. Nobody else sees or changes my study. My probes can only add paths that start where they are.
