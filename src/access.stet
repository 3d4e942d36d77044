// Who is calling, and which rows they may reach. A SQL statement can only take a table from one of
// these functions, so a handler can't forget the rule.
part line_matching

import json
import keys
import sql { Row }
import time { Date }
import server/auth
import server/db { Tx }
import server/http
import server/rate
import server/row_ids { Id }
import server/tables
import server/verbs
import ./calendar
import ./rules/damage { Party }
import ./rules/repairs { RepairLine }

// ## Callers

// The library knows a role by its position, and takes the landlord's for staff.
pub type Role = tenant | contractor | landlord
pub Role is json.Json
pub Role is Row

pub type Landlord = http.Staff<Text>

// Anyone who is signed in.
pub check User { id: Id<Accounts>, role: Role }

// Deleting a document frees its quota, but the reply to its submission is still kept for a day.
// This many is enough to withdraw a whole quota of the largest documents.
const deletions = rate.Rate { name: "deletions", n: 100, per: 24h }

pub User is verbs.Caller<Text> {
  checks = []

  fn enter(by: http.SignedIn<Text>, request: http.Request) {
    if request.method == "DELETE" and by.role != Int(Role.landlord) {
      rate.enforce(deletions, by.id)
    }
  }

  fn admit(take by: http.SignedIn<Text>, _given: (), edit _tx: verbs.NoDatabase) -> User {
    id = by.id.to_int() else panic("sign_in names each caller by their account's id")
    User { id: Id<Accounts>(id), role: Role.all[by.role] }
  }
}

// The first migration adds this account.
const landlord_id = 1

pub fn as_user(_: Landlord) -> User { User { id: Id<Accounts>(landlord_id), role: :landlord } }

data TokenOwner is Row { id: Int, role: Role }

// The landlord's token is a setting. Every other is stored, as its hash.
pub fn sign_in(request: http.SignInRequest, landlord_token: keys.Key) -> auth.SignIn<Text> {
  proof = auth.verify_key("LANDLORD_TOKEN", request.bearer(), landlord_token) catch e {
    return auth.key_unavailable(e)
  }

  if proof is not none {
    return auth.by_proof_lookup(proof, _ => :found("{landlord_id}", Int(Role.landlord)))
  }

  auth.by_hash(request.bearer(), hash => {
    owner = Accounts.whole().find_by_token<TokenOwner>("token_hash", hash) else return :unknown
    :found("{owner.id}", Int(owner.role))
  })
}

// ## Accounts

pub type Accounts {}

Accounts is tables.Shared {
  name = "account"
  fixed = ["role"]
}

pub Accounts is row_ids.Table {
  Key = Int
  fn column() -> row_ids.Column { Accounts.whole().ids_in("id") }
}

pub fn all_accounts(_: Landlord) -> sql.Writable<Accounts, sql.Everyone> { Accounts.rows() }

pub fn visible_accounts(user: User) -> sql.Rows<Accounts> {
  if user.role == :landlord { return Accounts.rows().read_only() }
  Accounts.rows().where("id = {user.id}").read_only()
}

// ## Apartments and their items

pub type Apartments {}
Apartments is tables.Shared { name = "apartment" }

pub Apartments is row_ids.Table {
  Key = Int
  fn column() -> row_ids.Column { Apartments.whole().ids_in("id") }
}

pub type Items {}

Items is tables.Shared {
  name = "item"
  fixed = ["apartment_id"]
}

pub Items is row_ids.Table {
  Key = Int
  fn column() -> row_ids.Column { Items.whole().ids_in("id") }
}

pub type Installations {}
Installations is tables.Shared { name = "installation" }

pub fn all_apartments(_: Landlord) -> sql.Writable<Apartments, sql.Everyone> { Apartments.rows() }

pub fn all_items(_: Landlord) -> sql.Writable<Items, sql.Everyone> { Items.rows() }

pub fn all_installations(_: Landlord) -> sql.Writable<Installations, sql.Everyone> {
  Installations.rows()
}

// A contractor may work in any apartment, and has to name its items.
pub fn visible_apartments(user: User) -> sql.Rows<Apartments> {
  match user.role {
    :landlord | :contractor => Apartments.rows().read_only()
    :tenant => {
      leases = visible_leases(user)
      Apartments.rows().where("id in (select apartment_id from {leases})").read_only()
    }
  }
}

pub fn visible_items(user: User) -> sql.Rows<Items> {
  Items.rows().where("apartment_id in (select id from {visible_apartments(user)})").read_only()
}

pub fn visible_installations(user: User) -> sql.Rows<Installations> {
  Installations.rows().where("item_id in (select id from {visible_items(user)})").read_only()
}

// ## Leases

pub type Leases {}

Leases is tables.Shared {
  name = "lease"
  fixed = ["apartment_id", "tenant_id"]
}

pub Leases is row_ids.Table {
  Key = Int
  fn column() -> row_ids.Column { Leases.whole().ids_in("id") }
}

pub fn all_leases(_: Landlord) -> sql.Writable<Leases, sql.Everyone> { Leases.rows() }

pub fn visible_leases(user: User) -> sql.Rows<Leases> {
  if user.role == :landlord { return Leases.rows().read_only() }
  Leases.rows().where("tenant_id = {user.id}").read_only()
}

// ## Inspections

pub type Findings {}
Findings is tables.Shared { name = "finding" }

pub Findings is row_ids.Table {
  Key = Int
  fn column() -> row_ids.Column { Findings.whole().ids_in("id") }
}

// The side that a user takes in the leases that they can see.
pub fn User.party(self) -> Party {
  if @role == :landlord { :landlord } else { :tenant }
}

pub fn findings(user: User) -> sql.Writable<Findings, sql.Everyone> {
  Findings.rows().restrict_to("lease_id in (select id from {visible_leases(user)})")
}

// ## Estimates and bills

pub type Documents {}
Documents is tables.Shared { name = "document" }

pub Documents is row_ids.Table {
  Key = Int
  fn column() -> row_ids.Column { Documents.whole().ids_in("id") }
}

pub type Lines {}

Lines is tables.Shared {
  name = "line"
  fixed = ["document_id", "item_id", "amount", "tax", "visited_on"]
}

pub Lines is row_ids.Table {
  Key = Int
  fn column() -> row_ids.Column { Lines.whole().ids_in("id") }
}

// The contractors in whose name a user may submit a document.
pub fn contractors_acted_for(user: User) -> sql.Rows<Accounts> {
  visible_accounts(user).where("role = 'contractor'")
}

pub fn documents(user: User) -> sql.Writable<Documents, sql.Everyone> {
  if user.role == :landlord { return Documents.rows() }
  Documents.rows().restrict_to("contractor_id = {user.id}")
}

pub fn lines(user: User) -> sql.Writable<Lines, sql.Everyone> {
  Lines.rows().restrict_to("document_id in (select id from {documents(user)})")
}

pub fn all_lines(_: Landlord) -> sql.Writable<Lines, sql.Everyone> { Lines.rows() }

// These are all that a lease's tenant sees of any document. line_matching.stet says which lines
// belong to a lease.
pub fn approved_lines(user: User, edit tx: Tx, lease: EndedLease) -> sql.Rows<MatchedLine> {
  matched_lines(user, edit tx, lease).where("is_approved")
}

pub fn unapproved_lines(
  landlord: Landlord,
  edit tx: Tx,
  lease: EndedLease,
) -> sql.Rows<MatchedLine> {
  matched_lines(as_user(landlord), edit tx, lease).where("not is_approved")
}

// ## Settlements

pub type Settlements {}
Settlements is tables.Shared { name = "settlement" }

pub type Deductions {}
Deductions is tables.Shared { name = "deduction" }

pub fn all_settlements(_: Landlord) -> sql.Writable<Settlements, sql.Everyone> {
  Settlements.rows()
}

pub fn all_deductions(_: Landlord) -> sql.Writable<Deductions, sql.Everyone> { Deductions.rows() }

pub fn visible_settlements(user: User) -> sql.Rows<Settlements> {
  Settlements.rows().where("lease_id in (select id from {visible_leases(user)})").read_only()
}

// ## Holds and final statements

pub type Holds {}
Holds is tables.Shared { name = "hold" }

pub type HeldItems {}
HeldItems is tables.Shared { name = "held_item" }

pub type FinalSettlements {}
FinalSettlements is tables.Shared { name = "final_settlement" }

pub fn all_holds(_: Landlord) -> sql.Writable<Holds, sql.Everyone> { Holds.rows() }

pub fn all_held_items(_: Landlord) -> sql.Writable<HeldItems, sql.Everyone> { HeldItems.rows() }

pub fn visible_held_items(user: User) -> sql.Rows<HeldItems> {
  HeldItems.rows().where("lease_id in (select id from {visible_leases(user)})").read_only()
}

pub fn all_final_settlements(_: Landlord) -> sql.Writable<FinalSettlements, sql.Everyone> {
  FinalSettlements.rows()
}

pub fn visible_final_settlements(user: User) -> sql.Rows<FinalSettlements> {
  FinalSettlements.rows().where("lease_id in (select id from {visible_leases(user)})").read_only()
}
