// Who is calling, and which rows they may reach. A SQL statement can only take a table from one of
// these functions, so a handler can't forget the rule.

import json
import keys
import sql { Row }
import server/auth
import server/http
import server/row_ids
import server/tables

// ## Callers

// The library knows a role by its position, and takes the landlord's for staff.
pub type Role = tenant | contractor | landlord
pub Role is json.Json
pub Role is Row

pub type Landlord = http.Staff<Text>

// The first migration adds this account.
const landlord_id: Str = "1"

data TokenOwner is Row { id: Int, role: Role }

// The landlord's token is a setting. Every other is stored, as its hash.
pub fn sign_in(request: http.SignInRequest, landlord_token: keys.Key) -> auth.SignIn<Text> {
  proof = auth.verify_key("LANDLORD_TOKEN", request.bearer(), landlord_token) catch e {
    return auth.key_unavailable(e)
  }

  if proof is not none {
    return auth.by_proof_lookup(proof, _ => :found(copy landlord_id, Int(Role.landlord)))
  }

  auth.by_hash(request.bearer(), hash => {
    owner = Accounts.whole().find_by_token<TokenOwner>("token_hash", hash) else return :unknown
    :found("{owner.id}", Int(owner.role))
  })
}

// ## Accounts

pub type Accounts {}

Accounts is tables.Shared {
  name = "account"
  fixed = ["role"]
}

pub Accounts is row_ids.Table {
  Key = Int
  fn column() -> row_ids.Column { Accounts.whole().ids_in("id") }
}

pub fn all_accounts(_: Landlord) -> sql.Writable<Accounts, sql.Everyone> { Accounts.rows() }
