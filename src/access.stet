// Who is calling, and what they may change. A statement takes each table from one of these
// functions, and those that allow a write ask for a caller who may make it.
import error
import json { Json }
import keys
import sql { Row }
import server/auth
import server/db { Tx }
import server/http { SignedIn, Staff }
import server/row_ids
import server/tables
import server/verbs

// ## Callers

// In order of rank, since the library knows a role by its number. Each may do all that the ones
// before it may.
pub type Role = mapper | reviewer | admin
pub Role is Json
pub Role is Row

// Whose token a request came with. ADMIN_TOKEN isn't stored, so it has no hash.
pub type Bearer { account_id: Int, token_hash: [u8; 32]? }

// The first migration adds this account.
pub const first_admin_id = 1

data TokenOwner is Row { id: Int, role: Role }

// The first admin's token is a setting. Every other is stored, as its hash.
pub fn sign_in(request: http.SignInRequest, admin_token: keys.Key) -> auth.SignIn<Bearer> {
  proof = auth.verify_key("ADMIN_TOKEN", request.bearer(), admin_token) catch e {
    return auth.key_unavailable(e)
  }

  if proof is not none {
    return auth.by_proof_lookup_with_id(
      proof,
      _ => :found(Bearer { account_id: first_admin_id, token_hash: none }, Int(Role.admin)),
      bearer => "{bearer.account_id}",
    )
  }

  auth.by_hash_with_id(
    request.bearer(),
    hash => {
      owner = Accounts.whole().find_by_token<TokenOwner>("token_hash", hash) else return :unknown
      :found(Bearer { account_id: owner.id, token_hash: hash }, Int(owner.role))
    },
    bearer => "{bearer.account_id}",
  )
}

// Signing in comes before a request's body, which the client can hold back until they've been
// revoked. So each kind of caller looks at the token again, in the transaction of any change.
fn check_token(caller: SignedIn<Bearer>, edit tx: Tx) {
  hash = caller.id.token_hash else return
  own_account = Accounts.readable(caller.owner())
  if tx.one<Int>("select id from {own_account} where token_hash = {hash}") is none {
    fail error.new(401, "sign in to do this")
  }
}

pub check Member { pub account_id: Int }

pub Member is verbs.Caller<Bearer> {
  checks = ["token"]

  fn admit(take by: SignedIn<Bearer>, _: (), edit tx: Tx) -> Member {
    check_token(by, edit tx)
    Member { account_id: by.id.account_id }
  }
}

pub check Reviewer { pub account_id: Int }

pub Reviewer is verbs.Caller<Bearer> {
  checks = ["token"]
  role = Int(Role.reviewer)

  fn admit(take by: SignedIn<Bearer>, _: (), edit tx: Tx) -> Reviewer {
    check_token(by, edit tx)
    Reviewer { account_id: by.id.account_id }
  }
}

pub check Admin { staff: Staff<Bearer> }

pub Admin is verbs.Caller<Bearer> {
  checks = ["token"]

  fn admit(take by: Staff<Bearer>, _: (), edit tx: Tx) -> Admin {
    check_token(http.caller_of_staff(by), edit tx)
    Admin { staff: by }
  }
}

// ## Tables

pub type Accounts {}

Accounts is tables.OfMember {
  name = "account"
  member_column = "id"
}

pub fn accounts(admin: Admin) -> sql.Writable<Accounts, sql.Everyone> {
  Accounts.whole().for_staff(admin.staff)
}

// The whole team reads the rest.

pub type Districts {}
Districts is tables.Shared { name = "district" }

pub Districts is row_ids.Table {
  Key = Int
  fn column() -> row_ids.Column { Districts.whole().ids_in("id") }
}

pub fn districts() -> sql.Rows<Districts> { Districts.rows().read_only() }
pub fn districts_to_edit(_: Reviewer) -> sql.Writable<Districts, sql.Everyone> { Districts.rows() }

pub type Slopes {}
Slopes is tables.Shared { name = "slope" }

pub Slopes is row_ids.Table {
  Key = Int
  fn column() -> row_ids.Column { Slopes.whole().ids_in("id") }
}

pub fn slopes() -> sql.Rows<Slopes> { Slopes.rows().read_only() }
pub fn slopes_to_add(_: Member) -> sql.Writable<Slopes, sql.Everyone> { Slopes.rows() }
pub fn slopes_to_edit(_: Reviewer) -> sql.Writable<Slopes, sql.Everyone> { Slopes.rows() }

pub type Observations {}
Observations is tables.Shared { name = "observation" }

pub Observations is row_ids.Table {
  Key = Int
  fn column() -> row_ids.Column { Observations.whole().ids_in("id") }
}

pub fn observations() -> sql.Rows<Observations> { Observations.rows().read_only() }

// Whoever records an observation, it has to wait for a review.
pub fn observations_to_add(_: Member) -> sql.Writable<Observations, sql.Everyone> {
  Observations.rows().restrict_to("status = 'pending'")
}

// Someone else's review is out of reach unless it's being overruled, even for an admin.
pub fn observations_to_review(
  reviewer: Reviewer,
  overrule: Bool,
) -> sql.Writable<Observations, sql.Everyone> {
  Observations.rows()
    .where("{overrule} or reviewed_by is null or reviewed_by = {reviewer.account_id}")
}

pub type Events {}
Events is tables.Shared { name = "event" }

pub Events is row_ids.Table {
  Key = Int
  fn column() -> row_ids.Column { Events.whole().ids_in("id") }
}

pub fn events() -> sql.Rows<Events> { Events.rows().read_only() }
pub fn events_to_edit(_: Reviewer) -> sql.Writable<Events, sql.Everyone> { Events.rows() }

pub type Episodes {}
Episodes is tables.Shared { name = "episode" }

pub Episodes is row_ids.Table {
  Key = Int
  fn column() -> row_ids.Column { Episodes.whole().ids_in("id") }
}

pub fn episodes() -> sql.Rows<Episodes> { Episodes.rows().read_only() }
pub fn episodes_to_edit(_: Reviewer) -> sql.Writable<Episodes, sql.Everyone> { Episodes.rows() }

pub type EpisodeEvents {}
EpisodeEvents is tables.Shared { name = "episode_event" }

pub fn episode_events() -> sql.Rows<EpisodeEvents> { EpisodeEvents.rows().read_only() }

pub fn episode_events_to_edit(_: Reviewer) -> sql.Writable<EpisodeEvents, sql.Everyone> {
  EpisodeEvents.rows()
}
