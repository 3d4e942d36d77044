// The landlord adds tenants and contractors, and hands out their tokens.
import error
import json { Json }
import sql { Row }
import server/auth
import server/db { Page, Tx }
import server/http { Created }
import server/row
import server/row_ids { Id }
import server/verbs { Verbs }
import ./access { Accounts, Landlord, Role }
import ./fields { Name, Paging }

pub fn add_routes(edit router: http.Router<Text>) {
  router.change("POST /accounts", add_account)
  router.read("GET /accounts", list_accounts)

  // A token is never stored, so a retry can't be sent the same one. It gets a new one.
  router.change("POST /accounts/:id/token", replace_token, key: :ignored)
}

type InvitedRole = Role where it != :landlord, "must be tenant or contractor"

data NewAccount is Json { name: Name, role: InvitedRole }
data Account is Json, Row { id: Id<Accounts>, name: Text, role: Role }

fn add_account(landlord: Landlord, edit tx: Tx, new: NewAccount) -> Created<Account> {
  Created(row.required(tx.execute_one<Account>("""
    insert into {access.all_accounts(landlord)} (name, role) values ({new.name}, {new.role})
    returning *
    """)))
}

fn list_accounts(landlord: Landlord, paging: Paging) -> Page<Account> {
  db.page<Account>(access.all_accounts(landlord), "id", paging.page())
}

// The account's last token stops working. The landlord's own is a setting, and is never stored.
fn replace_token(landlord: Landlord, edit tx: Tx, id: Id<Accounts>) -> http.Response {
  token = auth.new_token()
  tx.must_change("""
    update {access.all_accounts(landlord)} set token_hash = {token.hash}
    where id = {id} and role <> 'landlord'
    """)
  http.json_with_token(201, "token", token)
}

// Checks an account that a request names.
pub fn check_role(landlord: Landlord, edit tx: Tx, id: Id<Accounts>, role: Role) {
  account = tx.find<Account>(access.all_accounts(landlord), id)
  error.check(account?.role == role, "no {role} has that id")
}
