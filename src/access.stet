// Who is calling, and what they may read and change. A statement takes each table from one of these
// functions, so a handler can't write to one without a caller who is allowed to.

import error
import json { Json }
import keys
import sql { Row }
import time { Date }
import server/auth
import server/db { Tx }
import server/http { SignedIn, Staff }
import server/row_ids
import server/tables
import server/verbs
import ./planning/bands { Band }

// ## Callers

// The library knows a role by its number. The manager is its "staff", and so has to come last.
pub type Role = worker | sales | vet | manager
pub Role is Json
pub Role is Row

// Who signed in, and with which stored token. The admin has none.
pub type User { account_id: Int, token_hash: [u8; 32]? }

// Anyone who's signed in. A plain SignedIn would be let in by a token that has since ended.
pub check Reader { sees_buyers: Bool }

pub Reader is verbs.Caller<User> {
  checks = []

  fn admit(take by: SignedIn<User>, _given: (), edit tx: Tx) -> Reader {
    refuse_ended_token(by.id, edit tx)
    Reader { sees_buyers: has_role(by, Selling.roles) }
  }
}

// Someone who may manage the accounts, the cages and the crew's limits.
pub check Manager { pub account_id: Int }

pub Manager is verbs.Caller<User> {
  checks = roles_other_than([:manager])

  fn admit(take by: Staff<User>, _given: (), edit tx: Tx) -> Manager {
    refuse_ended_token(by.id, edit tx)
    Manager { account_id: by.id.account_id }
  }
}

// A job that only some roles may do.
pub trait Duty { const roles: List<Role> }

// Someone whose role has the duty D. Each duty makes a different type, so a caller who was admitted
// for one can't be passed off as having another.
pub check OnDuty<D: Duty> { pub account_id: Int, is_manager: Bool }

pub OnDuty<D: Duty> is verbs.Caller<User> {
  checks = roles_other_than(D.roles)

  fn admit(take by: SignedIn<User>, _given: (), edit tx: Tx) -> OnDuty<D> {
    if not has_role(by, D.roles) { fail error.forbidden("your role may not do that") }

    refuse_ended_token(by.id, edit tx)
    OnDuty { account_id: by.id.account_id, is_manager: has_role(by, [:manager]) }
  }
}

// Someone who may record what is in the cages.
pub type Crew = OnDuty<Recording>
pub type Recording {}
pub Recording is Duty { roles = [:worker, :manager] }

pub fn may_delete_withheld(crew: Crew) -> Bool { crew.is_manager }

// Someone who may place a hold.
pub type VetOrManager = OnDuty<PlacingHolds>
pub type PlacingHolds {}
pub PlacingHolds is Duty { roles = [:vet, :manager] }

// Someone who may lift a hold. A manager may not, however short the orders are.
pub type Vet = OnDuty<LiftingHolds>
pub type LiftingHolds {}
pub LiftingHolds is Duty { roles = [:vet] }

// Someone who may see who the buyers are, and enter their orders.
pub type Seller = OnDuty<Selling>
pub type Selling {}
pub Selling is Duty { roles = [:sales, :manager] }

// A caller who may write, and whose account their idempotency keys belong to.
pub trait Writer { account(self) -> Int }

pub Manager is Writer {
  fn account(self) -> Int { @account_id }
}

pub OnDuty<D: Duty> is Writer {
  fn account(self) -> Int { @account_id }
}

fn has_role(caller: SignedIn<User>, roles: [Role]) -> Bool {
  roles.any(role => Int(role) == caller.role)
}

// A token can be replaced or revoked after sign_in, while the request's body is still on its way.
fn refuse_ended_token(user: User, edit tx: Tx) {
  hash = user.token_hash else return
  if tx.one<Int>("select id from {Accounts.rows()} where token_hash = {hash}") is none {
    fail error.new(401, "your token has been replaced or revoked")
  }
}

fn roles_other_than(allowed: [Role]) -> List<Str> {
  Role.all.filter(role => not allowed.has(role)).map(role => role.name)
}

// The first migration adds this account, which is a manager's.
pub const admin_id = 1

data TokenOwner is Row { id: Int, role: Role }

// The admin's token is a setting. Every other is stored, as its hash.
pub fn sign_in(request: http.SignInRequest, admin_token: keys.Key) -> auth.SignIn<User> {
  proof = auth.verify_key("ADMIN_TOKEN", request.bearer(), admin_token) catch e {
    return auth.key_unavailable(e)
  }

  if proof is not none {
    admin = User { account_id: admin_id, token_hash: none }
    return auth.by_proof_lookup_with_id(proof, _ => :found(admin, Int(Role.manager)), account_name)
  }

  auth.by_hash_with_id(request.bearer(), hash => find_user(hash), account_name)
}

fn find_user(hash: [u8; 32]) -> auth.LookupResult<User> {
  owner = Accounts.whole().find_by_token<TokenOwner>("token_hash", hash) else return :unknown
  :found(User { account_id: owner.id, token_hash: hash }, Int(owner.role))
}

// Whose an idempotency key is. It's the account's, so that it outlasts a change of token. The
// library has this name from sign_in, and resends.stet saves its keys under the same one. If it
// changed, the keys that are already saved wouldn't be found.
pub fn key_owner(account_id: Int) -> Text { "{account_id}" }

fn account_name(user: User) -> Text { key_owner(user.account_id) }

// ## Tables
// There is one farm, so rows have no owners, and only the caller's role matters.

pub type Accounts {}
Accounts is tables.Shared { name = "account" }

pub Accounts is row_ids.Table {
  Key = Int
  fn column() -> row_ids.Column { Accounts.whole().ids_in("id") }
}

// A vet's token lifts holds, and a manager's makes more tokens. So unless the admin makes it, a
// write that leaves either with a token gets 403.
pub fn accounts(manager: Manager) -> sql.Writable<Accounts, sql.Everyone> {
  is_admin = manager.account_id == admin_id
  Accounts.rows().restrict_to(
    "true",
    after_write: "{is_admin} or role not in ({Role.vet}, {Role.manager}) or token_hash is null",
  )
}

pub type Cages {}
Cages is tables.Shared { name = "cage" }

pub Cages is row_ids.Table {
  Key = Int
  fn column() -> row_ids.Column { Cages.whole().ids_in("id") }
}

pub fn cages() -> sql.Rows<Cages> { Cages.rows().read_only() }
pub fn cages_to_change(_: Manager) -> sql.Writable<Cages, sql.Everyone> { Cages.rows() }

pub type Counts {}
Counts is tables.Shared { name = "fish_count" }

pub fn counts() -> sql.Rows<Counts> { Counts.rows().read_only() }
pub fn counts_to_change(_: Crew) -> sql.Writable<Counts, sql.Everyone> { Counts.rows() }

pub type Samples {}
Samples is tables.Shared { name = "sample" }

pub fn samples() -> sql.Rows<Samples> { Samples.rows().read_only() }
pub fn samples_to_change(_: Crew) -> sql.Writable<Samples, sql.Everyone> { Samples.rows() }

pub type Holds {}

Holds is tables.Shared {
  name = "hold"
  fixed = ["cage_id", "starts_on", "ends_on"]
}

pub Holds is row_ids.Table {
  Key = Int
  fn column() -> row_ids.Column { Holds.whole().ids_in("id") }
}

pub fn holds() -> sql.Rows<Holds> { Holds.rows().read_only() }
pub fn holds_to_lift(_: Vet) -> sql.Writable<Holds, sql.Everyone> { Holds.rows() }

pub fn holds_to_place(_: VetOrManager) -> sql.Writable<Holds, sql.Everyone> {
  Holds.rows().restrict_to("lifted_on is null")
}

pub type Orders {}
Orders is tables.Shared { name = "buyer_order" }

pub Orders is row_ids.Table {
  Key = Int
  fn column() -> row_ids.Column { Orders.whole().ids_in("id") }
}

pub fn orders(_: Seller) -> sql.Writable<Orders, sql.Everyone> { Orders.rows() }

pub data OrderTotal is Row { day: Date, band: Band, fish: Int }

// Everyone may see these, since they name no buyer.
pub fn order_totals() -> sql.Rows<OrderTotal> {
  "select day, band, sum(fish)::bigint as fish from {Orders.rows()} group by day, band"
}

pub data OrderRow is Row { id: Int, buyer: Text?, day: Date, band: Band, fish: Int }

// A buyer's name doesn't leave the database unless the reader may see it.
pub fn orders_in_plan(reader: Reader) -> sql.Rows<OrderRow> {
  """
    select id, case when {reader.sees_buyers} then buyer end as buyer, day, band, fish
    from {Orders.rows()}
    """
}

pub type Harvests {}
Harvests is tables.Shared { name = "harvest" }

pub fn harvests() -> sql.Rows<Harvests> { Harvests.rows().read_only() }
pub fn harvests_to_change(_: Crew) -> sql.Writable<Harvests, sql.Everyone> { Harvests.rows() }

pub type StandingLimits {}
StandingLimits is tables.Shared { name = "standing_limits" }

pub fn standing_limits() -> sql.Rows<StandingLimits> { StandingLimits.rows().read_only() }

pub fn standing_limits_to_change(_: Manager) -> sql.Writable<StandingLimits, sql.Everyone> {
  StandingLimits.rows()
}

pub type DayLimits {}
DayLimits is tables.Shared { name = "day_limits" }

pub fn day_limits() -> sql.Rows<DayLimits> { DayLimits.rows().read_only() }

pub fn day_limits_to_change(_: Manager) -> sql.Writable<DayLimits, sql.Everyone> {
  DayLimits.rows()
}
