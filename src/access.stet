// Who is calling, and what they may change. A statement takes each table from one of these
// functions, and those that allow a write ask for a caller who may make it.
import json { Json }
import keys
import sql { Row }
import server/auth
import server/http { SignedIn, Staff }
import server/row_ids
import server/tables
import server/verbs

// ## Callers

// In order of rank, since the library knows a role by its number. Each may do all that the ones
// before it may.
pub type Role = mapper | reviewer | admin
pub Role is Json
pub Role is Row

pub type Member = SignedIn<Text>
pub type Reviewer = verbs.HasRole<Text, 1>
pub type Admin = Staff<Text>

claim Int(Role.reviewer) == 1

// The first migration adds this account.
const first_admin_id: Str = "1"

data TokenOwner is Row { id: Int, role: Role }

// The first admin's token is a setting. Every other is stored, as its hash.
pub fn sign_in(request: http.SignInRequest, admin_token: keys.Key) -> auth.SignIn<Text> {
  proof = auth.verify_key("ADMIN_TOKEN", request.bearer(), admin_token) catch e {
    return auth.key_unavailable(e)
  }

  if proof is not none {
    return auth.by_proof_lookup(proof, _ => :found(copy first_admin_id, Int(Role.admin)))
  }

  auth.by_hash(request.bearer(), hash => {
    owner = Accounts.whole().find_by_token<TokenOwner>("token_hash", hash) else return :unknown
    :found("{owner.id}", Int(owner.role))
  })
}

pub fn account_id(member: Member) -> Int {
  member.id.to_int() else panic("sign_in only gives out accounts' ids")
}

// ## Tables

pub type Accounts {}

Accounts is tables.OfMember {
  name = "account"
  member_column = "id"
}

pub fn accounts(admin: Admin) -> sql.Writable<Accounts, sql.Everyone> {
  Accounts.whole().for_staff(admin)
}

// The whole team reads the rest.

pub type Districts {}
Districts is tables.Shared { name = "district" }

pub Districts is row_ids.Table {
  Key = Int
  fn column() -> row_ids.Column { Districts.whole().ids_in("id") }
}

pub fn districts() -> sql.Rows<Districts> { Districts.rows().read_only() }
pub fn districts_to_edit(_: Reviewer) -> sql.Writable<Districts, sql.Everyone> { Districts.rows() }

pub type Slopes {}
Slopes is tables.Shared { name = "slope" }

pub Slopes is row_ids.Table {
  Key = Int
  fn column() -> row_ids.Column { Slopes.whole().ids_in("id") }
}

pub fn slopes() -> sql.Rows<Slopes> { Slopes.rows().read_only() }
pub fn slopes_to_add(_: Member) -> sql.Writable<Slopes, sql.Everyone> { Slopes.rows() }
pub fn slopes_to_edit(_: Reviewer) -> sql.Writable<Slopes, sql.Everyone> { Slopes.rows() }

pub type Observations {}
Observations is tables.Shared { name = "observation" }

pub Observations is row_ids.Table {
  Key = Int
  fn column() -> row_ids.Column { Observations.whole().ids_in("id") }
}

pub fn observations() -> sql.Rows<Observations> { Observations.rows().read_only() }

// Whoever records an observation, it has to wait for a review.
pub fn observations_to_add(_: Member) -> sql.Writable<Observations, sql.Everyone> {
  Observations.rows().restrict_to("status = 'pending'")
}

pub fn observations_to_review(_: Reviewer) -> sql.Writable<Observations, sql.Everyone> {
  Observations.rows()
}

pub type Events {}
Events is tables.Shared { name = "event" }

pub Events is row_ids.Table {
  Key = Int
  fn column() -> row_ids.Column { Events.whole().ids_in("id") }
}

pub fn events() -> sql.Rows<Events> { Events.rows().read_only() }
pub fn events_to_edit(_: Reviewer) -> sql.Writable<Events, sql.Everyone> { Events.rows() }
