// Who is calling, and what they may read and change. A statement takes each table from one of these
// functions, so a handler can't write to one without a caller who is allowed to.

import error
import json { Json }
import keys
import sql { Row }
import time { Date }
import server/auth
import server/http { SignedIn, Staff }
import server/row_ids
import server/tables
import server/verbs
import ./planning/bands { Band }

// ## Callers

// The library knows a role by its number. The manager is its "staff", and so has to come last.
pub type Role = worker | sales | vet | manager
pub Role is Json
pub Role is Row

pub type Manager = Staff<Text>

// Someone who may record what is in the cages.
pub check Crew { pub account_id: Int }

pub Crew is verbs.Caller<Text> {
  checks = roles_other_than([:worker, :manager])

  fn admit(take by: SignedIn<Text>, _given: (), edit _tx: verbs.NoDatabase) -> Crew {
    Crew { account_id: admit_roles(by, [:worker, :manager]) }
  }
}

// Someone who may place a hold.
pub check VetOrManager { pub account_id: Int }

pub VetOrManager is verbs.Caller<Text> {
  checks = roles_other_than([:vet, :manager])

  fn admit(take by: SignedIn<Text>, _given: (), edit _tx: verbs.NoDatabase) -> VetOrManager {
    VetOrManager { account_id: admit_roles(by, [:vet, :manager]) }
  }
}

// Someone who may lift a hold. A manager may not, however short the orders are.
pub check Vet { pub account_id: Int }

pub Vet is verbs.Caller<Text> {
  checks = roles_other_than([:vet])

  fn admit(take by: SignedIn<Text>, _given: (), edit _tx: verbs.NoDatabase) -> Vet {
    Vet { account_id: admit_roles(by, [:vet]) }
  }
}

// Someone who may see who the buyers are, and enter their orders.
pub check Seller { pub account_id: Int }

pub Seller is verbs.Caller<Text> {
  checks = roles_other_than([:sales, :manager])

  fn admit(take by: SignedIn<Text>, _given: (), edit _tx: verbs.NoDatabase) -> Seller {
    Seller { account_id: admit_roles(by, [:sales, :manager]) }
  }
}

fn admit_roles(caller: SignedIn<Text>, allowed: [Role]) -> Int {
  if not allowed.any(role => Int(role) == caller.role) {
    fail error.forbidden("your role may not do that")
  }

  caller.id.to_int() else panic("sign_in names a caller by their account's id")
}

fn roles_other_than(allowed: [Role]) -> List<Str> {
  Role.all.filter(role => not allowed.has(role)).map(role => role.name)
}

// The first migration adds this account, which is a manager's.
pub const admin_id = 1

data TokenOwner is Row { id: Int, role: Role }

// The admin's token is a setting. Every other is stored, as its hash.
pub fn sign_in(request: http.SignInRequest, admin_token: keys.Key) -> auth.SignIn<Text> {
  proof = auth.verify_key("ADMIN_TOKEN", request.bearer(), admin_token) catch e {
    return auth.key_unavailable(e)
  }

  if proof is not none {
    return auth.by_proof_lookup(proof, _ => :found("{admin_id}", Int(Role.manager)))
  }

  auth.by_hash(request.bearer(), hash => {
    owner = Accounts.whole().find_by_token<TokenOwner>("token_hash", hash) else return :unknown
    :found("{owner.id}", Int(owner.role))
  })
}

// ## Tables
// There is one farm, so rows have no owners, and only the caller's role matters.

pub type Accounts {}
Accounts is tables.Shared { name = "account" }

pub Accounts is row_ids.Table {
  Key = Int
  fn column() -> row_ids.Column { Accounts.whole().ids_in("id") }
}

pub fn accounts(_: Manager) -> sql.Writable<Accounts, sql.Everyone> { Accounts.rows() }

pub type Cages {}
Cages is tables.Shared { name = "cage" }

pub Cages is row_ids.Table {
  Key = Int
  fn column() -> row_ids.Column { Cages.whole().ids_in("id") }
}

pub fn cages() -> sql.Rows<Cages> { Cages.rows().read_only() }
pub fn cages_to_change(_: Manager) -> sql.Writable<Cages, sql.Everyone> { Cages.rows() }

pub type Counts {}
Counts is tables.Shared { name = "fish_count" }

pub fn counts() -> sql.Rows<Counts> { Counts.rows().read_only() }
pub fn counts_to_change(_: Crew) -> sql.Writable<Counts, sql.Everyone> { Counts.rows() }

pub type Samples {}
Samples is tables.Shared { name = "sample" }

pub fn samples() -> sql.Rows<Samples> { Samples.rows().read_only() }
pub fn samples_to_change(_: Crew) -> sql.Writable<Samples, sql.Everyone> { Samples.rows() }

pub type Holds {}

Holds is tables.Shared {
  name = "hold"
  fixed = ["cage_id", "starts_on", "ends_on"]
}

pub Holds is row_ids.Table {
  Key = Int
  fn column() -> row_ids.Column { Holds.whole().ids_in("id") }
}

pub fn holds() -> sql.Rows<Holds> { Holds.rows().read_only() }
pub fn holds_to_lift(_: Vet) -> sql.Writable<Holds, sql.Everyone> { Holds.rows() }

pub fn holds_to_place(_: VetOrManager) -> sql.Writable<Holds, sql.Everyone> {
  Holds.rows().restrict_to("lifted_on is null")
}

pub type Orders {}
Orders is tables.Shared { name = "buyer_order" }

pub Orders is row_ids.Table {
  Key = Int
  fn column() -> row_ids.Column { Orders.whole().ids_in("id") }
}

pub fn orders(_: Seller) -> sql.Writable<Orders, sql.Everyone> { Orders.rows() }

pub data OrderTotal is Row { day: Date, band: Band, fish: Int }

// Everyone may see these, since they name no buyer.
pub fn order_totals() -> sql.Rows<OrderTotal> {
  "select day, band, sum(fish)::bigint as fish from {Orders.rows()} group by day, band"
}

pub type Harvests {}
Harvests is tables.Shared { name = "harvest" }

pub fn harvests() -> sql.Rows<Harvests> { Harvests.rows().read_only() }
pub fn harvests_to_change(_: Crew) -> sql.Writable<Harvests, sql.Everyone> { Harvests.rows() }
