// Who is calling, and which rows they may reach. A statement takes each table from one of these
// functions, and the library adds the owner's condition, so a handler can't forget it.

import error
import keys
import sql { Row }
import server/auth
import server/db { Tx }
import server/http { SignedIn, Staff }
import server/owned
import server/row_ids
import server/tables
import server/verbs
import ./database
import ./parameters
import ./terms { Asn }

// ## Callers

// In order of rank, since the library knows a role by its number.
pub type Role = probe | researcher | admin

// Who signed in, and by which stored token. A request may then wait, as for its turn at a study, so
// each `admit` below looks for that token again once it has its locks. Callers with the same
// `share` take turns as one, so that a study's many probes can't crowd anyone out.
pub type Identity { account: Text, share: Text, token_hash: List<u8> = [] }

data TokenOwner is Row { id: Int }
data ProbeOwner is Row { id: Int, study_id: Int }

// The admin's token is a setting. Every other is stored, as its hash.
pub fn sign_in(request: http.SignInRequest, admin_token: keys.Key) -> auth.SignIn<Identity> {
  proof = auth.verify_key("ADMIN_TOKEN", request.bearer(), admin_token) catch e {
    return auth.key_unavailable(e)
  }

  if proof is not none {
    admin = Identity { account: "admin", share: "admin" }
    return auth.by_proof_lookup_with_id(proof, _ => :found(admin, Int(Role.admin)), account_of)
  }

  auth
    .by_hash_with_id(request.bearer(), hash => find_token(hash), account_of)
    .limit_by_tenant(identity => identity.share)
}

fn account_of(identity: Identity) -> Text { identity.account }

fn find_token(hash: [u8; 32]) -> auth.LookupResult<Identity> {
  token_hash = copy hash[..]
  if Researchers.whole().find_by_token<TokenOwner>("token_hash", hash) is some(researcher) {
    account = "{researcher.id}"
    return :found(Identity { account, share: account, token_hash }, Int(Role.researcher))
  }

  probe = Probes.whole().find_by_token<ProbeOwner>("token_hash", hash) else return :unknown
  :found(
    Identity { account: "probe/{probe.id}", share: "probes/{probe.study_id}", token_hash },
    Int(Role.probe),
  )
}

fn token_replaced() -> error.Error {
  error.new(401, "this token has been replaced", code: "token_replaced")
}

type ResearchersToken { account: auth.Owner, hash: List<u8> }

fn token_of(by: SignedIn<Identity>) -> ResearchersToken {
  ResearchersToken { account: by.owner(), hash: by.id.token_hash }
}

// This takes no lock, or a thief's requests could keep the admin from replacing the token.
fn ResearchersToken.check(self, edit tx: Tx) {
  own = Researchers.readable(@account)
  if tx.one<Int>("select id from {own} where token_hash = {@hash}") is none {
    fail token_replaced()
  }
}

// Each `admit` ends by checking the parameters, so that no route can leave that out, and a caller
// who may not use the route is told so first.
pub data Called { request: http.Request }

pub check Admin { staff: Staff<Identity> }

pub Admin is verbs.Caller<Identity> {
  checks = []
  fn admit(take by: Staff<Identity>, given: Called, edit _none: verbs.NoDatabase) -> Admin {
    parameters.check(given.request)
    Admin { staff: by }
  }
}

pub check Researcher { token: ResearchersToken }

pub Researcher is verbs.Caller<Identity> {
  checks = ["researcher"]
  fn admit(take by: SignedIn<Identity>, given: Called, edit tx: Tx) -> Researcher {
    if by.role != Int(Role.researcher) { fail error.forbidden() }

    // A write locks the researcher, so a count of their studies stays true until the commit.
    tx.lock(by.owner())
    token = token_of(by)
    token.check(edit tx)
    parameters.check(given.request)
    Researcher { token }
  }
}

// The researcher who made the study in the path. Any other gets 404, as if it didn't exist.
pub check Author { tenant: owned.TenantOf<StudyTenant>, token: ResearchersToken }

pub data InStudy { study: Int, request: http.Request }

pub Author is verbs.Caller<Identity> {
  checks = ["researcher", "author"]
  fn admit(take by: SignedIn<Identity>, given: InStudy, edit tx: Tx) -> Author {
    if by.role != Int(Role.researcher) { fail error.forbidden() }
    database.look_up_by_index(edit tx)
    (tenant, _) = Studies.admit_in(edit tx, by.owner(), "{given.study}")
    token = token_of(by)
    token.check(edit tx)
    parameters.check(given.request)
    Author { tenant, token }
  }
}

// A question waits its turn after it's admitted, so it has to look again.
pub fn Author.check_token(self, edit tx: Tx) { @token.check(edit tx) }

// A probe of the study in the path.
pub check Probe { tenant: owned.TenantOf<StudyTenant>, id: Int, pub readonly asn: Asn }

pub Probe is verbs.Caller<Identity> {
  checks = ["probe"]
  fn admit(take by: SignedIn<Identity>, given: InStudy, edit tx: Tx) -> Probe {
    if by.role != Int(Role.probe) { fail error.forbidden() }
    database.look_up_by_index(edit tx)
    (tenant, place) = Probes.admit_in(edit tx, by.owner(), "{given.study}")
    if place.token_hash != by.id.token_hash { fail token_replaced() }
    parameters.check(given.request)
    Probe { tenant, id: place.id, asn: place.asn }
  }
}

// ## Tables

pub type Researchers {}

Researchers is tables.OfMember {
  name = "researcher"
  member_column = "id"
}

pub fn researchers(admin: Admin) -> sql.Writable<Researchers, sql.Everyone> {
  Researchers.whole().for_staff(admin.staff)
}

// A study owns the rows of all the tables below.
pub type StudyTenant {}
pub StudyTenant is auth.TenantKind { name = "study" }

pub type Studies {}

Studies is tables.OfTenant {
  Tenant = StudyTenant
  name = "study"
  tenant_column = "id"
}

Studies is tables.Admits { member_column = "researcher_id" }

pub Studies is row_ids.Table {
  Key = Int
  fn column() -> row_ids.Column { Studies.whole().ids_in("id") }
}

pub fn studies(researcher: Researcher) -> sql.Rows<Studies> {
  Studies.readable_in(Studies.tenants_of(researcher.token.account))
}

pub fn add_study(edit tx: Tx, researcher: Researcher, name: Str, country: Str) -> Author {
  id = researcher.token.account.id.to_int() else panic("a researcher's id is their row's")
  Author {
    tenant: Studies.add_tenant(edit tx, "researcher_id = {id}, name = {name}, country = {country}"),
    token: researcher.token,
  }
}

pub fn Author.study(self) -> sql.Writable<Studies> { Studies.writable(@tenant) }

pub type Networks {}

Networks is tables.OfTenant {
  Tenant = StudyTenant
  name = "network"
  tenant_column = "study_id"
}

pub fn Author.networks(self) -> sql.Writable<Networks> { Networks.writable(@tenant) }

pub type Relationships {}

Relationships is tables.OfTenant {
  Tenant = StudyTenant
  name = "relationship"
  tenant_column = "study_id"
}

pub fn Author.relationships(self) -> sql.Writable<Relationships> { Relationships.writable(@tenant) }

pub type Probes {}

Probes is tables.OfTenant {
  Tenant = StudyTenant
  name = "probe"
  tenant_column = "study_id"
}

data ProbePlace is Row { id: Int, asn: Asn, token_hash: List<u8> }

Probes is tables.Admits {
  Row = ProbePlace
  member_column = "id"
  id_prefix = "probe/"
}

pub fn Author.probes(self) -> sql.Writable<Probes> { Probes.writable(@tenant) }

pub type Observations {}

Observations is tables.OfTenant {
  Tenant = StudyTenant
  name = "observation"
  tenant_column = "study_id"
  outlives = ["path"]  // What was seen stays true when a network on the way is deleted.
}

pub fn Author.observations(self) -> sql.Writable<Observations> { Observations.writable(@tenant) }

type RowCounts {}

RowCounts is tables.OfTenant {
  Tenant = StudyTenant
  name = "row_count"
  tenant_column = "study_id"
}

// The tables that have a quota, by their names in the database.
pub type Counted = network | relationship | probe | observation
Counted is Row

// A table has no count until its first row is added.
fn count_in(study: owned.TenantOf<StudyTenant>, edit tx: Tx, counted: Counted) -> Int {
  tx.one<Int>("select total from {RowCounts.readable(study)} where counted = {counted}") else 0
}

pub fn Author.count(self, edit tx: Tx, counted: Counted) -> Int {
  count_in(@tenant, edit tx, counted)
}

pub fn Author.count_all_rows(self) -> Int {
  db.all<Int>("select total from {RowCounts.readable(@tenant)}").sum()
}

// A probe gets no rows, so that these two are all that it can do.
pub fn Probe.count_observations(self, edit tx: Tx) -> Int {
  count_in(@tenant, edit tx, :observation)
}

pub fn Probe.add_observation<R: Row>(self, path: [Asn]) -> sql.Statement<sql.Returning<R>> {
  proved require path.first() == @asn

  """
    insert into {Observations.writable(@tenant)} (probe_id, path)
    values ({@id}, {path}::bigint[]) returning *
    """
}
