// Reads the part of a study that a question needs.
import server/db { Tx }
import server/row
import ./access { Author }
import ./relationships { Relationship }
import ./terms { Country }
import ./topology { Network, Topology }

// The rows as they were read. A graph of them takes long to build, so that's left for later.
pub type Part { home: Country, networks: List<Network>, relationships: List<Relationship> }

pub fn Part.topology(self) -> Topology { Topology(@home, @networks, @relationships) }

// Loads these networks and all that are above them: their providers, those providers' providers and
// so on. A path climbs from one end and descends to the other, so it never leaves that part, and
// nor does any route that it competes with. For one country, that's a small part of the internet.
//
// Each `offset 0` keeps its subquery as a lookup in an index. Postgres would otherwise take a study
// that was just entered for a tiny one, and scan all of it for each network.
pub fn load_above(author: Author, edit tx: Tx, asns: [Int]) -> Part {
  networks = tx.all<Network>("""
    with recursive above (asn) as (
      select unnest({asns}::bigint[])
      union
      select provider.a from above, lateral (
        select a from {author.relationships()}
        where relationship.b = above.asn and relationship.kind = 'provider_of' offset 0
      ) provider
    )
    select found.asn, found.country from above, lateral (
      select network.asn, network.country from {author.networks()}
      where network.asn = above.asn offset 0
    ) found
    """)
  relationships = tx.all<Relationship>("""
    select found.a, found.kind, found.b
    from unnest({networks.map(network => Int(network.asn))}::bigint[]) wanted (asn), lateral (
      select a, kind, b from {author.relationships()} where relationship.b = wanted.asn offset 0
    ) found
    """)
  home = row.required(tx.one<Country>("select country from {author.study()}"))
  Part { home, networks, relationships }
}

// Returns the networks that are in the study's own country.
pub fn domestic(author: Author, edit tx: Tx) -> List<Int> {
  tx.all<Int>("""
    select asn from {author.networks()}
    where network.country = (select study.country from {author.study()})
    """)
}
