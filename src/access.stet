// Who is calling, and which rows they may reach. A statement takes each table from one of these
// functions, so a handler can't forget the rule.

import error
import json { Json }
import keys
import sql { Row }
import server/auth
import server/db { Tx }
import server/http { MaybeStaff, Staff }
import server/row_ids
import server/tables
import server/verbs

// ## Callers

// In order of rank, since the library knows a role by its number.
pub type Role = apprentice | restorer
pub Role is Json
pub Role is Row

// Who signed in, and with which stored token. That's none for the admin's, which is a setting.
pub type Login { account_id: Int, token_hash: List<u8>? }

// The first migration adds this account, which is a restorer's.
const admin_id = 1

data TokenOwner is Row { id: Int, role: Role }

pub fn sign_in(request: http.SignInRequest, admin_token: keys.Key) -> auth.SignIn<Login> {
  proof = auth.verify_key("ADMIN_TOKEN", request.bearer(), admin_token) catch e {
    return auth.key_unavailable(e)
  }

  if proof is not none {
    return auth.by_proof_lookup_with_id(
      proof,
      _ => :found(Login { account_id: admin_id, token_hash: none }, Int(Role.restorer)),
      login => "{login.account_id}",
    )
  }

  auth.by_hash_with_id(request.bearer(), find_login, login => "{login.account_id}")
}

fn find_login(take hash: [u8; 32]) -> auth.LookupResult<Login> {
  // A stored token is never taken for ADMIN_TOKEN, whichever account it belongs to.
  claim if succeeds and result is :found(login, _) { login.token_hash is not none }

  owner = Accounts.whole().find_by_token<TokenOwner>("token_hash", hash) else return :unknown
  :found(Login { account_id: owner.id, token_hash: copy hash[..] }, Int(owner.role))
}

// A token can be replaced while a request is under way. So a handler takes one of these callers,
// and each that lets in a stored token checks it again in the request's transaction.

// Anyone with an account.
pub check Member { pub account_id: Int, pub is_restorer: Bool }

pub Member is verbs.Caller<Login> {
  checks = ["current token"]

  fn admit(take by: MaybeStaff<Login>, _given: (), edit tx: Tx) -> Member {
    claim if succeeds {
      result.account_id == by.caller.id.account_id and result.is_restorer == (by.staff is not none)
    }

    check_token(edit tx, by.caller.id)
    Member { account_id: by.caller.id.account_id, is_restorer: by.staff is not none }
  }
}

pub check Restorer { pub member: Member }

pub Restorer is verbs.Caller<Login> {
  checks = ["current token"]

  fn admit(take by: Staff<Login>, _given: (), edit tx: Tx) -> Restorer {
    check_token(edit tx, by.id)
    Restorer { member: Member { account_id: by.id.account_id, is_restorer: true } }
  }
}

// Someone who sent ADMIN_TOKEN itself. A token that was issued for the admin's account won't do,
// since it could be anyone's.
pub check Admin {}

pub Admin is verbs.Caller<Login> {
  checks = ["current token", "ADMIN_TOKEN"]

  // If only `admit` refused, a request that repeats a used idempotency key would get 409, not 403.
  fn enter(by: Staff<Login>, _request: http.Request) {
    if by.id.is_admin() { return }
    db.snapshot(tx => check_token(edit tx, by.id))  // A replaced token gets 401, as elsewhere.
    fail admin_only()
  }

  fn admit(take by: Staff<Login>, _given: (), edit _tx: Tx) -> Admin {
    claim succeeds == (by.id.token_hash is none)

    if not by.id.is_admin() { fail admin_only() }
    Admin {}
  }
}

fn Login.is_admin(self) -> Bool { @token_hash is none }

fn admin_only() -> error.Error {
  error.new(403, "Only ADMIN_TOKEN manages accounts.", code: "admin_only")
}

// Fails with 401 if the token has been replaced.
fn check_token(edit tx: Tx, login: Login) {
  hash = login.token_hash else return
  owner = Accounts.rows().where("token_hash = {hash}")
  may_write = tx.one<Bool>("select current_setting('transaction_read_only') = 'off' from {owner}")
    else fail error.new(401, "That token has been replaced.", code: "token_replaced")

  // A lock-out waits for this lock, so no write is saved after it has been answered. If it got
  // there first, this transaction is run again. A snapshot can't lock, and even a route that writes
  // is admitted in one before a large body is read.
  if may_write { _ = tx.one<Int>("select id from {owner} for no key update") }
}

// ## Tables

pub type Accounts {}
Accounts is tables.Shared { name = "account" }

pub type Machines {}

Machines is tables.Shared {
  name = "machine"
  fixed = ["rows", "columns", "hides_unfitted"]
}

pub Machines is row_ids.Table {
  Key = Int
  fn column() -> row_ids.Column { Machines.whole().ids_in("id") }
}

pub type FittedSwitches {}

FittedSwitches is tables.Shared {
  name = "switch"
  fixed = ["machine_id", "row_no", "column_no"]
}

pub type RestingSwitches {}
RestingSwitches is tables.Shared { name = "resting_switch" }

pub type Tests {}

Tests is tables.Shared {
  name = "test"
  fixed = ["machine_id", "logged_by", "held", "opened", "registered"]
}

// ## Who may do what
// Everyone in the workshop sees every machine and test. Only a restorer changes a machine, and
// only the admin an account.

pub fn accounts(_: Member) -> sql.Rows<Accounts> { Accounts.rows().read_only() }

pub fn editable_accounts(_: Admin) -> sql.Writable<Accounts, sql.Everyone> { Accounts.rows() }

pub fn machines(_: Member) -> sql.Rows<Machines> { Machines.rows().read_only() }

pub fn editable_machines(_: Restorer) -> sql.Writable<Machines, sql.Everyone> { Machines.rows() }

pub fn switches(_: Member) -> sql.Rows<FittedSwitches> { FittedSwitches.rows().read_only() }

pub fn editable_switches(_: Restorer) -> sql.Writable<FittedSwitches, sql.Everyone> {
  FittedSwitches.rows()
}

pub fn rests(_: Member) -> sql.Rows<RestingSwitches> { RestingSwitches.rows().read_only() }

pub fn editable_rests(_: Restorer) -> sql.Writable<RestingSwitches, sql.Everyone> {
  RestingSwitches.rows()
}

pub fn tests(_: Member) -> sql.Rows<Tests> { Tests.rows().read_only() }

pub fn own_tests(caller: Member) -> sql.Writable<Tests, sql.Everyone> {
  Tests.rows().restrict_to("logged_by = {caller.account_id}")
}

// A restorer may withdraw anyone's test, and an apprentice only their own.
pub fn withdrawable_tests(caller: Member) -> sql.Writable<Tests, sql.Everyone> {
  if caller.is_restorer { Tests.rows() } else { own_tests(caller) }
}
