// Managers add accounts, and hand out and revoke their tokens.
import error
import json { Json }
import sql { Row }
import server/auth
import server/db { Page, Tx }
import server/http { Created }
import server/row
import server/row_ids { Id }
import server/verbs { Verbs }
import ./access { Accounts, Manager, Role, User }
import ./inputs { Name, Paging }
import ./resends

pub fn add_routes(edit router: http.Router<User>) {
  router.read("GET /accounts", list_accounts)
  resends.change(edit router, "POST /accounts", add_account)

  // A token is never stored, so a retry can't be sent the same one. It gets a new one.
  router.change("POST /accounts/:id/token", replace_token, key: :ignored)
  resends.change(edit router, "DELETE /accounts/:id/token", revoke_token)
}

data NewAccount is Json { name: Name, role: Role }
data Account is Row { id: Id<Accounts>, name: Text, role: Role, token_made_by: Int? }
Account is Json { writes_null = true }

fn list_accounts(manager: Manager, paging: Paging) -> Page<Account> {
  db.page<Account>(access.accounts(manager), "id", paging.page())
}

fn add_account(manager: Manager, edit tx: Tx, new: NewAccount) -> Created<Account> {
  Created(row.required(tx.execute_one<Account>("""
    insert into {access.accounts(manager)} (name, role) values ({new.name}, {new.role})
    returning *
    """)))
}

// The account's last token stops working.
fn replace_token(manager: Manager, edit tx: Tx, id: Int) -> http.Response {
  refuse_admin(id)
  token = auth.new_token()
  changed = tx.execute_one<Int>("""
    update {access.accounts(manager)}
    set token_hash = {token.hash}, token_made_by = {manager.account_id}
    where id = {id} returning id
    """) catch error.Error { status: 403, .. } {
    fail error.forbidden("only the admin may make a vet's or a manager's token")
  }

  _ = error.found(changed)
  http.json_with_token(201, "token", token)
}

// The tokens that the account has made end too, since its holder may have kept them.
fn revoke_token(manager: Manager, edit tx: Tx, id: Int) {
  refuse_admin(id)
  tx.must_change("""
    update {access.accounts(manager)} set token_hash = null, token_made_by = null
    where id = {id} or token_made_by = {id}
    """)
}

fn refuse_admin(id: Int) {
  if id == access.admin_id {
    fail error.conflict("the admin's token is the setting ADMIN_TOKEN", code: "admin_token")
  }
}
