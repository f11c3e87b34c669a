// Managers add the accounts of people and registers, and hand out their tokens.
import error
import json { Json }
import sql { Row }
import server/auth
import server/db { Page, Tx }
import server/http { Created }
import server/row
import server/verbs { Verbs }
import ./access { Access, AccountKeeper, Identity, Supervisor }
import ./api { Added, Name, Paging }
import ./ids { AccountId, PlaceId }
import ./places

pub fn add_routes(edit router: http.Router<Identity>) {
  router.read("GET /accounts", list_accounts)
  router.change("POST /accounts", add_account)

  // A token is never stored, so a retry can't be sent the same one. It gets a new one.
  router.change("POST /accounts/:id/token", replace_token, key: :ignored)
  router.change("DELETE /accounts/:id/token", revoke_token)
}

data Account is Json, Row {
  id: AccountId,
  name: Text,
  access: Access,
  stand_id: PlaceId?,
  // It's none if there's no token. The default has that written as null, and not left out.
  token_issuers: List<AccountId>? = [],
}

// The admin has a token that isn't stored, and an ended token's issuers are still in its row.
fn list_accounts(supervisor: Supervisor, paging: Paging) -> Page<Account> {
  rows: sql.Rows<Account> = """
    select id, name, access, stand_id,
      case when token_hash is not null or id = {access.admin_id} then token_issuers end
        as token_issuers
    from {access.accounts(supervisor)}
    """

  db.page<Account>(rows, "id", paging.page())
}

data NewAccount is Json { name: Name, access: Access, stand_id: PlaceId? }

fn add_account(manager: AccountKeeper, edit tx: Tx, new: NewAccount) -> Created<Added> {
  if (new.access == :register) != (new.stand_id is not none) {
    fail error.bad_request("a register needs a stand_id, and a person can't have one")
  }

  if new.stand_id is some(stand_id) { places.check_stand(edit tx, stand_id) }
  Created(row.required(tx.execute_one<Added>("""
    insert into {access.accounts_to_manage(manager)} (name, access, stand_id)
    values ({new.name}, {new.access}, {new.stand_id}) returning *
    """)))
}

// The account's last token stops working, but those that it handed out don't.
fn replace_token(manager: AccountKeeper, edit tx: Tx, id: AccountId) -> http.Response {
  token = auth.new_token()
  accounts = access.accounts_to_manage(manager)
  issuers = manager.caller.id.possible_senders()
  tx.must_change("""
    update {accounts} set token_hash = {token.hash}, token_issuers = {issuers}::bigint[]
    where id = {id}
    """)

  http.json_with_token(201, "token", token)
}

// Also ends the managers' and supervisors' tokens that came through the account, since its owner
// may have kept them. The rest stay, so that no tip is refused during a match. The account stays
// too, since someone who has left may still be owed their shares.
fn revoke_token(manager: AccountKeeper, edit tx: Tx, id: AccountId) {
  accounts = access.accounts_to_manage(manager)

  // Wait for all of their changes before ending any token. An updated row would block a change that
  // refers to that account, and so deadlock with it.
  ending = tx.all<AccountId>("""
    select id from {accounts}
    where id = {id} or (access in ('manager', 'supervisor') and {id} = any(token_issuers))
    for no key update
    """)

  if not ending.has(id) { fail error.not_found() }
  tx.execute("update {accounts} set token_hash = null where id = any({ending})")
}
