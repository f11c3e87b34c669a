// Who is calling, and which rows they may reach. A statement can only name a table through one of
// these functions.

import error
import json { Json }
import keys
import sql { Row }
import server/auth
import server/db { Tx }
import server/http { SignedIn }
import server/tables
import server/verbs
import ./ids { AccountId, PlaceId }
import ./records { Assignment }
import ./span { Span }

// ## Callers

// What an account may do. These are in order of rank, since the library knows each by its number.
pub type Access = register | worker | supervisor | manager
pub Access is Json
pub Access is Row

// Who a request is from. Only `sign_in` makes one, so no handler can act in another's name.
pub type Identity {
  pub readonly account: AccountId,
  // The manager who handed out the token, after whoever handed out theirs, back to the admin.
  pub readonly token_issuers: List<AccountId>,
  token_hash: [u8; 32]?,  // The admin's token isn't stored, so it has none.
}

// Everyone who could be sending the request. A manager sees each token that they hand out, and can
// use another manager's to get more.
pub fn Identity.possible_senders(self) -> List<AccountId> {
  claim every id: AccountId { result.has(id) == (id == @account or @token_issuers.has(id)) }

  if @token_issuers.has(@account) { @token_issuers } else { @token_issuers + [@account] }
}

// Each of these also admits the ranks above it. They're for routes that only read.
pub type Worker = verbs.HasRole<Identity, worker_rank>
pub type Supervisor = verbs.HasRole<Identity, supervisor_rank>
pub type Manager = verbs.HasRole<Identity, manager_rank>

pub type WritingSupervisor = Writer<supervisor_rank>
pub type WritingManager = Writer<manager_rank>

const worker_rank = 1
const supervisor_rank = 2
const manager_rank = 3

expect worker_rank == Int(Access.worker)
expect supervisor_rank == Int(Access.supervisor)
expect manager_rank == Int(Access.manager)

// Someone who may change things. Their token may have been revoked or replaced since it signed them
// in, so it's looked up again, and its row stays locked until their change is saved.
pub check Writer<least> { pub caller: SignedIn<Identity> }

pub Writer<least> is verbs.Caller<Identity> {
  checks = ["current token"]
  role = least
  fn admit(take by: SignedIn<Identity>, _given: (), edit tx: Tx) -> Writer<least> {
    lock_token(edit tx, by.id)
    Writer { caller: by }
  }
}

// A manager who may change accounts and their tokens. They take turns, by locking the admin's row,
// or a revocation could miss a token that's being handed out. That lock comes before their own,
// since the revocation that they're waiting for may need their row.
pub check AccountKeeper { pub caller: SignedIn<Identity> }

pub AccountKeeper is verbs.Caller<Identity> {
  checks = ["current token"]
  role = manager_rank
  fn admit(take by: SignedIn<Identity>, _given: (), edit tx: Tx) -> AccountKeeper {
    _ = tx.one<AccountId>(
      "select id from {Accounts.rows()} where id = {admin_id} for no key update"
    )
    lock_token(edit tx, by.id)
    AccountKeeper { caller: by }
  }
}

// For a handler that begins its own transaction, and so can't take a WritingManager.
pub fn admit_to_write(edit tx: Tx, manager: Manager) -> WritingManager {
  WritingManager.admit(manager.caller, (), edit tx)
}

// With a shared lock, overlapping writes could put off their own revocation.
fn lock_token(edit tx: Tx, caller: Identity) {
  hash = caller.token_hash else return
  _ = tx.one<AccountId>(
    "select id from {Accounts.rows()} where token_hash = {hash} for no key update"
  ) else fail token_ended()
}

// A register, which may only submit tips. No other rank may do that.
pub check Register { pub id: AccountId, pub stand_id: PlaceId }

pub Register is verbs.Caller<Identity> {
  checks = ["register", "current token"]
  fn admit(take by: SignedIn<Identity>, _given: (), edit tx: Tx) -> Register {
    if by.role != Int(Access.register) { fail error.forbidden("only a register submits tips") }

    // A tip can't undo a revocation, so this takes no lock, and tips don't wait for each other.
    stand_id = tx.one<PlaceId>("""
      select stand_id from {Accounts.rows()}
      where token_hash = {by.id.token_hash} and stand_id is not null
      """)

    Register { id: by.id.account, stand_id: stand_id else fail token_ended() }
  }
}

fn token_ended() -> error.Error { error.new(401, "the token has been revoked or replaced") }

// The first migration adds this account, which is a manager.
pub const admin_id = 1

data TokenOwner is Row { id: AccountId, access: Access, token_issuers: List<AccountId> }

// The admin's token is a setting. Every other is stored, as its hash.
pub fn sign_in(request: http.SignInRequest, admin_token: keys.Key) -> auth.SignIn<Identity> {
  proof = auth.verify_key("ADMIN_TOKEN", request.bearer(), admin_token) catch e {
    return auth.key_unavailable(e)
  }

  if proof is not none {
    admin = Identity { account: AccountId(admin_id), token_issuers: [], token_hash: none }
    return auth.by_proof_lookup_with_id(proof, _ => :found(admin, manager_rank), Identity.name)
  }

  auth.by_hash_with_id(request.bearer(), hash => find_token_owner(hash), Identity.name)
}

fn find_token_owner(hash: [u8; 32]) -> auth.LookupResult<Identity> {
  owner = Accounts.whole().find_by_token<TokenOwner>("token_hash", hash) else return :unknown
  identity = Identity { account: owner.id, token_issuers: owner.token_issuers, token_hash: hash }
  :found(identity, Int(owner.access))
}

// The library keeps each caller's limits and idempotency keys under this name.
fn Identity.name(self) -> Text { "{Int(@account)}" }

// ## Accounts

pub type Accounts {}
Accounts is tables.Shared { name = "account" }

pub fn accounts(_: Supervisor) -> sql.Rows<Accounts> { Accounts.rows().read_only() }
pub fn all_accounts(_: Manager) -> sql.Rows<Accounts> { Accounts.rows().read_only() }

// The admin's account is left out, since ADMIN_TOKEN is the only way into it. A token can't be
// saved without naming all who may have seen it.
pub fn accounts_to_manage(manager: AccountKeeper) -> sql.Writable<Accounts, sql.Everyone> {
  issuers = manager.caller.id.possible_senders()
  Accounts.rows().restrict_to(
    "id <> {admin_id}",
    after_write: "token_hash is null or token_issuers = {issuers}::bigint[]",
  )
}

pub fn is_person(edit tx: Tx, id: AccountId) -> Bool {
  rank = tx.one<Access>("select access from {Accounts.rows()} where id = {id}") else return false
  rank != :register
}

// ## Places

pub type Places {}

Places is tables.Shared {
  name = "place"
  fixed = ["kind"]
}

pub fn places() -> sql.Rows<Places> { Places.rows().read_only() }
pub fn places_to_manage(_: WritingManager) -> sql.Writable<Places, sql.Everyone> { Places.rows() }

// ## The roster

pub type Supplies {}

Supplies is tables.Shared {
  name = "supply"
  fixed = ["stand_id", "kitchen_id"]
}

pub fn supplies(_: Supervisor) -> sql.Rows<Supplies> { Supplies.rows().read_only() }

pub fn supplies_to_manage(_: WritingSupervisor) -> sql.Writable<Supplies, sql.Everyone> {
  Supplies.rows()
}

pub type SupplyVersions {}
SupplyVersions is tables.Shared { name = "supply_version" }

pub fn supply_versions(_: Supervisor) -> sql.Rows<SupplyVersions> {
  SupplyVersions.rows().read_only()
}

// No line can be added in another's name, or without its token's issuers.
pub fn supply_versions_recorded_by(editor: Identity) -> sql.Writable<SupplyVersions, sql.Everyone> {
  SupplyVersions.rows().restrict_to(
    "recorded_by = {editor.account} and token_issuers = {editor.token_issuers}::bigint[]"
  )
}

pub type Agreements {}
Agreements is tables.Shared { name = "agreement" }

pub fn agreements() -> sql.Rows<Agreements> { Agreements.rows().read_only() }

pub fn agreements_to_manage(_: WritingManager) -> sql.Writable<Agreements, sql.Everyone> {
  Agreements.rows()
}

pub type Assignments {}

Assignments is tables.Shared {
  name = "assignment"
  fixed = ["worker_id", "place_id", "role"]
}

// A worker sees their own, and the ranks above see everyone's.
pub fn assignments_seen_by(worker: Worker) -> sql.Rows<Assignments> {
  rows = Assignments.rows().read_only()
  if worker.caller.role >= supervisor_rank { return rows }
  rows.where("worker_id = {worker.caller.id.account}")
}

pub fn all_assignments(_: Manager) -> sql.Rows<Assignments> { Assignments.rows().read_only() }

pub fn assignments_seen_while_writing(_: WritingSupervisor) -> sql.Rows<Assignments> {
  Assignments.rows().read_only()
}

// Nobody records or changes their own hours, even with a token that they got for someone else.
pub fn assignments_edited_by(editor: Identity) -> sql.Writable<Assignments, sql.Everyone> {
  Assignments.rows().restrict_to("worker_id <> all({editor.possible_senders()})")
}

pub type Versions {}
Versions is tables.Shared { name = "assignment_version" }

// Whoever can see an assignment can see its history.
pub fn versions_of(job: Assignment) -> sql.Rows<Versions> {
  Versions.rows().read_only().where("assignment_id = {job.id}")
}

// No line can be added in another's name, or without its token's issuers.
pub fn versions_recorded_by(editor: Identity) -> sql.Writable<Versions, sql.Everyone> {
  Versions.rows().restrict_to(
    "recorded_by = {editor.account} and token_issuers = {editor.token_issuers}::bigint[]"
  )
}

// ## Tips

pub type Tips {}
Tips is tables.Shared { name = "tip" }

pub fn tips_of(register: Register) -> sql.Writable<Tips, sql.Everyone> {
  Tips.rows().restrict_to("register_id = {register.id}")
}

// ## Pay

pub type PayRuns {}
PayRuns is tables.Shared { name = "pay_run" }

pub fn pay_runs(_: Manager) -> sql.Rows<PayRuns> { PayRuns.rows().read_only() }

pub data PayPeriod { id: Int, starts_at: Moment?, through: Moment }
pub PayPeriod is Row

// Anyone may know a run's times, but not its totals.
pub fn pay_periods() -> sql.Rows<PayPeriod> {
  "select id, starts_at, through from {PayRuns.rows()}"
}

// No run can be added in another's name, or without its token's issuers.
pub fn pay_runs_recorded_by(manager: WritingManager) -> sql.Writable<PayRuns, sql.Everyone> {
  payer = manager.caller.id
  PayRuns.rows().restrict_to(
    "recorded_by = {payer.account} and token_issuers = {payer.token_issuers}::bigint[]"
  )
}

pub type PayLines {}
PayLines is tables.Shared { name = "pay_line" }

pub fn pay_lines(_: Manager) -> sql.Rows<PayLines> { PayLines.rows().read_only() }

pub fn own_pay_lines(worker: Worker) -> sql.Rows<PayLines> {
  PayLines.rows().read_only().where("worker_id = {worker.caller.id.account}")
}

pub fn pay_lines_to_add(_: WritingManager) -> sql.Writable<PayLines, sql.Everyone> {
  PayLines.rows()
}

// ## What shares are worked out from
// One person's share depends on everyone's rows. package.stet lets only books.stet call these.

pub fn supplies_during(period: Span) -> sql.Rows<Supplies> {
  Supplies.rows().read_only().where("during && tstzrange({period.starts_at}, {period.ends_at})")
}

pub fn assignments_during(period: Span) -> sql.Rows<Assignments> {
  Assignments.rows().read_only().where("during && tstzrange({period.starts_at}, {period.ends_at})")
}

pub fn tips_during(period: Span) -> sql.Rows<Tips> {
  Tips.rows().read_only().where("""
    ordered_at >= {period.starts_at}
    and ordered_at < coalesce({period.ends_at}::timestamptz, 'infinity')
    """)
}
