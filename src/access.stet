// Who is calling, and which rows they may reach. A statement takes each table from one of these
// functions, so a handler can't forget the rule.

import json { Json }
import keys
import sql { Row }
import server/auth
import server/http { MaybeStaff, SignedIn, Staff }
import server/row_ids { Id }
import server/tables

// ## Callers

// In order of rank, since the library knows a role by its number.
pub type Role = apprentice | restorer
pub Role is Json
pub Role is Row

pub type Restorer = Staff<Text>

// The first migration adds this account, which is a restorer's.
const admin_id: Str = "1"

data TokenOwner is Row { id: Int, role: Role }

// The admin's token is a setting. Every other is stored, as its hash.
pub fn sign_in(request: http.SignInRequest, admin_token: keys.Key) -> auth.SignIn<Text> {
  proof = auth.verify_key("ADMIN_TOKEN", request.bearer(), admin_token) catch e {
    return auth.key_unavailable(e)
  }

  if proof is not none {
    return auth.by_proof_lookup(proof, _ => :found(copy admin_id, Int(Role.restorer)))
  }

  auth.by_hash(request.bearer(), hash => {
    owner = Accounts.whole().find_by_token<TokenOwner>("token_hash", hash) else return :unknown
    :found("{owner.id}", Int(owner.role))
  })
}

pub fn account_id(caller: SignedIn<Text>) -> Int {
  caller.id.to_int() else panic("sign_in only returns an account's number")
}

// ## Tables

pub type Accounts {}
Accounts is tables.Shared { name = "account" }

pub type Machines {}

Machines is tables.Shared {
  name = "machine"
  fixed = ["rows", "columns"]
}

pub Machines is row_ids.Table {
  Key = Int
  fn column() -> row_ids.Column { Machines.whole().ids_in("id") }
}

pub type FittedSwitches {}

FittedSwitches is tables.Shared {
  name = "switch"
  fixed = ["machine_id", "row_no", "column_no"]
}

pub type Tests {}

Tests is tables.Shared {
  name = "test"
  fixed = ["machine_id", "logged_by", "held", "registered"]
}

// ## Who may do what
// Everyone in the workshop sees every machine and test. Only a restorer changes a machine.

pub fn accounts(_: SignedIn<Text>) -> sql.Rows<Accounts> { Accounts.rows().read_only() }

pub fn editable_accounts(_: Restorer) -> sql.Writable<Accounts, sql.Everyone> { Accounts.rows() }

pub fn machines(_: SignedIn<Text>) -> sql.Rows<Machines> { Machines.rows().read_only() }

pub fn editable_machines(_: Restorer) -> sql.Writable<Machines, sql.Everyone> { Machines.rows() }

pub fn switches(_: SignedIn<Text>) -> sql.Rows<FittedSwitches> { FittedSwitches.rows().read_only() }

pub fn editable_switches(_: Restorer) -> sql.Writable<FittedSwitches, sql.Everyone> {
  FittedSwitches.rows()
}

pub fn tests(_: SignedIn<Text>) -> sql.Rows<Tests> { Tests.rows().read_only() }

pub fn own_tests(caller: SignedIn<Text>) -> sql.Writable<Tests, sql.Everyone> {
  Tests.rows().restrict_to("logged_by = {account_id(caller)}")
}

// A restorer may withdraw anyone's test, and an apprentice only their own.
pub fn withdrawable_tests(user: MaybeStaff<Text>) -> sql.Writable<Tests, sql.Everyone> {
  if user.staff is none { own_tests(user.caller) } else { Tests.rows() }
}
