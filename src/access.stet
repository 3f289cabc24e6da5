// Who is calling, and which tables they may change. Everyone works on the same field, so anyone who
// is signed in may read all of it.

import json { Json }
import keys
import sql { Row }
import server/auth
import server/db { Tx }
import server/http { SignedIn, Staff }
import server/row
import server/tables
import server/verbs

// ## Callers

// In order of rank, since the library knows a role by its number.
pub type Role = environmental | operator | admin
pub Role is Json
pub Role is Row

// The first migration adds this account, which is an admin.
pub const admin_id = 1

data TokenOwner is Row { id: Int, role: Role }

// The admin's token is a setting. Every other is stored, as its hash.
pub fn sign_in(request: http.SignInRequest, admin_token: keys.Key) -> auth.SignIn<Text> {
  proof = auth.verify_key("ADMIN_TOKEN", request.bearer(), admin_token) catch e {
    return auth.key_unavailable(e)
  }

  if proof is not none {
    return auth.by_proof_lookup(proof, _ => :found("{admin_id}", Int(Role.admin)))
  }

  auth.by_hash(request.bearer(), hash => {
    owner = Accounts.whole().find_by_token<TokenOwner>("token_hash", hash) else return :unknown
    :found("{owner.id}", Int(owner.role))
  })
}

// An operator or an admin.
pub check Operator { pub account_id: Int }

pub Operator is verbs.Caller<Text> {
  checks = ["operator"]
  role = Int(Role.operator)

  fn admit(take by: SignedIn<Text>, _given: (), edit _tx: verbs.NoDatabase) -> Operator {
    Operator { account_id: by.id.to_int() else panic("sign_in gives an account's number") }
  }
}

// ## Tables

pub type Accounts {}

Accounts is tables.OfMember {
  name = "account"
  member_column = "id"
}

pub fn accounts_for_admin(admin: Staff<Text>) -> sql.Writable<Accounts, sql.Everyone> {
  Accounts.whole().for_staff(admin)
}

pub type Ponds {}
Ponds is tables.Shared { name = "pond" }
pub fn ponds() -> sql.Rows<Ponds> { Ponds.rows().read_only() }
pub fn ponds_for_admin(_: Staff<Text>) -> sql.Writable<Ponds, sql.Everyone> { Ponds.rows() }

pub type Outlets {}
Outlets is tables.Shared { name = "outlet" }
pub fn outlets() -> sql.Rows<Outlets> { Outlets.rows().read_only() }
pub fn outlets_for_admin(_: Staff<Text>) -> sql.Writable<Outlets, sql.Everyone> { Outlets.rows() }

pub type Pipes {}
Pipes is tables.Shared { name = "pipe" }
pub fn pipes() -> sql.Rows<Pipes> { Pipes.rows().read_only() }
pub fn pipes_for_admin(_: Staff<Text>) -> sql.Writable<Pipes, sql.Everyone> { Pipes.rows() }

pub type Plants {}
Plants is tables.Shared { name = "plant" }
pub fn plants() -> sql.Rows<Plants> { Plants.rows().read_only() }
pub fn plants_for_admin(_: Staff<Text>) -> sql.Writable<Plants, sql.Everyone> { Plants.rows() }

pub type Records {}
Records is tables.Shared { name = "record" }
pub fn records() -> sql.Rows<Records> { Records.rows().read_only() }
pub fn records_to_change(_: Turn) -> sql.Writable<Records, sql.Everyone> { Records.rows() }

pub type Checkpoints {}
Checkpoints is tables.Shared { name = "checkpoint" }
pub fn checkpoints() -> sql.Rows<Checkpoints> { Checkpoints.rows().read_only() }

pub fn checkpoints_to_change(_: Turn) -> sql.Writable<Checkpoints, sql.Everyone> {
  Checkpoints.rows()
}

// Changes to the records take turns, or one could save a checkpoint that misses another's record.
pub check Turn {}

type JournalLock {}
JournalLock is tables.Shared { name = "journal_lock" }

// The turn lasts until the transaction ends.
pub fn wait_for_turn(edit tx: Tx, _: Operator) -> Turn { wait_for_turn_as_server(edit tx) }

// For startup, when there's no caller. package.stet keeps it from the routes.
pub fn wait_for_turn_as_server(edit tx: Tx) -> Turn {
  _ = row.required(tx.one<Int>("select id from {JournalLock.rows()} for update"))
  Turn {}
}
