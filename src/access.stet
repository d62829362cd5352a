// Who is calling, and which rows they may reach. A statement takes each table from one of these
// functions, and the library adds the owner's condition, so a handler can't forget it.

import error
import keys
import sql { Row }
import server/auth
import server/db { Tx }
import server/http { SignedIn, Staff }
import server/owned
import server/row
import server/row_ids
import server/tables
import server/verbs
import ./terms { Asn }

// ## Callers

// In order of rank, since the library knows a role by its number.
pub type Role = probe | researcher | admin

data TokenOwner is Row { id: Int }

// The admin's token is a setting. Every other is stored, as its hash.
pub fn sign_in(request: http.SignInRequest, admin_token: keys.Key) -> auth.SignIn<Text> {
  proof = auth.verify_key("ADMIN_TOKEN", request.bearer(), admin_token) catch e {
    return auth.key_unavailable(e)
  }

  if proof is not none {
    return auth.by_proof_lookup(proof, _ => :found("admin", Int(Role.admin)))
  }

  auth.by_hash(request.bearer(), hash => {
    if Researchers.whole().find_by_token<TokenOwner>("token_hash", hash) is some(researcher) {
      return :found("{researcher.id}", Int(Role.researcher))
    }

    probe = Probes.whole().find_by_token<TokenOwner>("token_hash", hash) else return :unknown
    :found("probe/{probe.id}", Int(Role.probe))
  })
}

pub check Researcher { account: auth.Owner }

pub Researcher is verbs.Caller<Text> {
  checks = ["researcher"]
  fn admit(take by: SignedIn<Text>, _given: (), edit _tx: verbs.NoDatabase) -> Researcher {
    if by.role != Int(Role.researcher) { fail error.forbidden() }
    Researcher { account: by.owner() }
  }
}

// The researcher who made the study in the path. Any other gets 404, as if it didn't exist.
pub check Author { tenant: owned.TenantOf<StudyTenant> }

pub data InStudy { study: Int }

pub Author is verbs.Caller<Text> {
  checks = ["researcher", "author"]
  fn admit(take by: SignedIn<Text>, given: InStudy, edit tx: Tx) -> Author {
    if by.role != Int(Role.researcher) { fail error.forbidden() }
    (tenant, _) = Studies.admit_in(edit tx, by.owner(), "{given.study}")
    Author { tenant }
  }
}

// A probe of the study in the path.
pub check Probe { tenant: owned.TenantOf<StudyTenant>, id: Int, pub readonly asn: Asn }

pub Probe is verbs.Caller<Text> {
  checks = ["probe"]
  fn admit(take by: SignedIn<Text>, given: InStudy, edit tx: Tx) -> Probe {
    if by.role != Int(Role.probe) { fail error.forbidden() }
    (tenant, place) = Probes.admit_in(edit tx, by.owner(), "{given.study}")
    Probe { tenant, id: place.id, asn: place.asn }
  }
}

// ## Tables

pub type Researchers {}

Researchers is tables.OfMember {
  name = "researcher"
  member_column = "id"
}

pub fn researchers(admin: Staff<Text>) -> sql.Writable<Researchers, sql.Everyone> {
  Researchers.whole().for_staff(admin)
}

// A study owns the rows of all the tables below.
pub type StudyTenant {}
pub StudyTenant is auth.TenantKind { name = "study" }

pub type Studies {}

Studies is tables.OfTenant {
  Tenant = StudyTenant
  name = "study"
  tenant_column = "id"
}

Studies is tables.Admits { member_column = "researcher_id" }

pub Studies is row_ids.Table {
  Key = Int
  fn column() -> row_ids.Column { Studies.whole().ids_in("id") }
}

pub fn studies(researcher: Researcher) -> sql.Rows<Studies> {
  Studies.readable_in(Studies.tenants_of(researcher.account))
}

// This locks the researcher, so a count of their studies stays true until the commit.
pub fn add_study(edit tx: Tx, researcher: Researcher, name: Str, country: Str) -> Author {
  tx.lock(researcher.account)
  id = researcher.account.id.to_int() else panic("a researcher's id is their row's")
  Author {
    tenant: Studies.add_tenant(edit tx, "researcher_id = {id}, name = {name}, country = {country}"),
  }
}

pub fn Author.study(self) -> sql.Writable<Studies> { Studies.writable(@tenant) }

pub type Networks {}

Networks is tables.OfTenant {
  Tenant = StudyTenant
  name = "network"
  tenant_column = "study_id"
}

pub fn Author.networks(self) -> sql.Writable<Networks> { Networks.writable(@tenant) }

pub type Relationships {}

Relationships is tables.OfTenant {
  Tenant = StudyTenant
  name = "relationship"
  tenant_column = "study_id"
}

pub fn Author.relationships(self) -> sql.Writable<Relationships> { Relationships.writable(@tenant) }

pub type Probes {}

Probes is tables.OfTenant {
  Tenant = StudyTenant
  name = "probe"
  tenant_column = "study_id"
}

data ProbePlace is Row { id: Int, asn: Asn }

Probes is tables.Admits {
  Row = ProbePlace
  member_column = "id"
  id_prefix = "probe/"
}

pub fn Author.probes(self) -> sql.Writable<Probes> { Probes.writable(@tenant) }

pub type Observations {}

Observations is tables.OfTenant {
  Tenant = StudyTenant
  name = "observation"
  tenant_column = "study_id"
  outlives = ["path"]  // What was seen stays true when a network on the way is deleted.
}

pub fn Author.observations(self) -> sql.Writable<Observations> { Observations.writable(@tenant) }

// A probe gets no rows, so that these two are all that it can do.
pub fn Probe.count_observations(self, edit tx: Tx) -> Int {
  row.required(tx.one<Int>("select count(*) from {Observations.readable(@tenant)}"))
}

pub fn Probe.add_observation<R: Row>(self, path: [Asn]) -> sql.Statement<sql.Returning<R>> {
  proved require path.first() == @asn

  """
    insert into {Observations.writable(@tenant)} (probe_id, path)
    values ({@id}, {path}::bigint[]) returning *
    """
}
