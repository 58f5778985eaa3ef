// Who is calling, and which tables they may change. A statement takes each table from one of these
// functions, so a handler can't write to one of the leader's without being given a leader.

import json { Json }
import keys
import sql { Row }
import server/auth
import server/http { SignedIn, Staff }
import server/row_ids { Id }
import server/tables

// ## Callers

pub type Member = SignedIn<Text>  // a bander or a leader
pub type Leader = Staff<Text>

// In order of rank, since the library knows a role by its number.
pub type Role = bander | leader
pub Role is Json
pub Role is Row

// The first migration adds this account, which is a leader.
pub const admin_id = 1

data TokenOwner is Row { id: Int, role: Role }

// The admin's token is a setting. Every other is stored, as its hash.
pub fn sign_in(request: http.SignInRequest, admin_token: keys.Key) -> auth.SignIn<Text> {
  proof = auth.verify_key("ADMIN_TOKEN", request.bearer(), admin_token) catch e {
    return auth.key_unavailable(e)
  }

  if proof is not none {
    return auth.by_proof_lookup(proof, _ => :found("{admin_id}", Int(Role.leader)))
  }

  auth.by_hash(request.bearer(), hash => {
    owner = Accounts.whole().find_by_token<TokenOwner>("token_hash", hash) else return :unknown

    // An earlier build could store one for the admin, and nothing would end it.
    if owner.id == admin_id { return :unknown }
    :found("{owner.id}", Int(owner.role))
  })
}

pub fn account_id(caller_id: Str) -> Int {
  caller_id.to_int() else panic("sign_in only gives out accounts' ids")
}

// ## Tables
// The service is for one station, whose members may read all of its records but the accounts.

pub type Accounts {}

Accounts is tables.OfMember {
  name = "account"
  member_column = "id"
}

pub fn accounts_for(leader: Leader) -> sql.Writable<Accounts, sql.Everyone> {
  Accounts.whole().for_staff(leader)
}

pub type Kits {}
Kits is tables.Shared { name = "kit" }

pub Kits is row_ids.Table {
  Key = Int
  fn column() -> row_ids.Column { Kits.whole().ids_in("id") }
}

pub fn kits() -> sql.Rows<Kits> { Kits.rows().read_only() }
pub fn kits_for(_: Leader) -> sql.Writable<Kits, sql.Everyone> { Kits.rows() }

pub type Strings {}
Strings is tables.Shared { name = "band_string" }

pub Strings is row_ids.Table {
  Key = Int
  fn column() -> row_ids.Column { Strings.whole().ids_in("id") }
}

pub fn strings() -> sql.Rows<Strings> { Strings.rows().read_only() }
pub fn strings_for(_: Leader) -> sql.Writable<Strings, sql.Everyone> { Strings.rows() }

pub type Bands {}
Bands is tables.Shared { name = "band" }

pub fn bands() -> sql.Rows<Bands> { Bands.rows().read_only() }
pub fn bands_for(_: Leader) -> sql.Writable<Bands, sql.Everyone> { Bands.rows() }

pub type SpeciesList {}
SpeciesList is tables.Shared { name = "species" }

pub fn species() -> sql.Rows<SpeciesList> { SpeciesList.rows().read_only() }
pub fn species_for(_: Leader) -> sql.Writable<SpeciesList, sql.Everyone> { SpeciesList.rows() }

pub type Checkouts {}
Checkouts is tables.Shared { name = "checkout" }

pub Checkouts is row_ids.Table {
  Key = Int
  fn column() -> row_ids.Column { Checkouts.whole().ids_in("id") }
}

pub fn checkouts() -> sql.Rows<Checkouts> { Checkouts.rows().read_only() }

// Any member may add a checkout, or end one that's still open.
pub fn checkouts_for(_: Member) -> sql.Writable<Checkouts, sql.Everyone> {
  Checkouts.rows().where("back_on is null")
}

pub fn checkouts_to_amend(_: Leader) -> sql.Writable<Checkouts, sql.Everyone> { Checkouts.rows() }

pub type Entries {}
Entries is tables.Shared { name = "entry" }

pub Entries is row_ids.Table {
  Key = Int
  fn column() -> row_ids.Column { Entries.whole().ids_in("id") }
}

pub fn entries() -> sql.Rows<Entries> { Entries.rows().read_only() }
pub fn entries_for(_: Member) -> sql.Writable<Entries, sql.Everyone> { Entries.rows() }
pub fn entries_to_settle(_: Leader) -> sql.Writable<Entries, sql.Everyone> { Entries.rows() }

pub fn own_entries(member: Member) -> sql.Writable<Entries, sql.Everyone> {
  Entries.rows().where("recorded_by = {account_id(member.id)}")
}

pub type NumberLocks {}
NumberLocks is tables.Shared { name = "number_lock" }

// These rows record nothing, so it doesn't matter who writes them.
pub fn number_locks() -> sql.Writable<NumberLocks, sql.Everyone> { NumberLocks.rows() }

pub type Withdrawals {}
Withdrawals is tables.Shared { name = "withdrawal" }

pub fn withdrawals() -> sql.Rows<Withdrawals> { Withdrawals.rows().read_only() }
pub fn withdrawals_for(_: Member) -> sql.Writable<Withdrawals, sql.Everyone> { Withdrawals.rows() }

pub type Decisions {}
Decisions is tables.Shared { name = "decision" }

pub fn decisions() -> sql.Rows<Decisions> { Decisions.rows().read_only() }
pub fn decisions_for(_: Leader) -> sql.Writable<Decisions, sql.Everyone> { Decisions.rows() }

pub type Stocktakes {}
Stocktakes is tables.Shared { name = "stocktake" }

pub Stocktakes is row_ids.Table {
  Key = Int
  fn column() -> row_ids.Column { Stocktakes.whole().ids_in("id") }
}

pub fn stocktakes() -> sql.Rows<Stocktakes> { Stocktakes.rows().read_only() }
pub fn stocktakes_for(_: Member) -> sql.Writable<Stocktakes, sql.Everyone> { Stocktakes.rows() }

pub fn stocktakes_to_strike(_: Leader) -> sql.Writable<Stocktakes, sql.Everyone> {
  Stocktakes.rows()
}

pub type FoundRuns {}
FoundRuns is tables.Shared { name = "found_run" }

pub fn found_runs() -> sql.Rows<FoundRuns> { FoundRuns.rows().read_only() }
pub fn found_runs_for(_: Member) -> sql.Writable<FoundRuns, sql.Everyone> { FoundRuns.rows() }

pub type LastFound {}
LastFound is tables.Shared { name = "last_found" }

pub fn last_found() -> sql.Rows<LastFound> { LastFound.rows().read_only() }
pub fn last_found_for(_: Member) -> sql.Writable<LastFound, sql.Everyone> { LastFound.rows() }
pub fn last_found_to_redo(_: Leader) -> sql.Writable<LastFound, sql.Everyone> { LastFound.rows() }

pub type PastCatches {}
PastCatches is tables.Shared { name = "past_catch" }

pub fn past_catches() -> sql.Rows<PastCatches> { PastCatches.rows().read_only() }
pub fn past_catches_for(_: Leader) -> sql.Writable<PastCatches, sql.Everyone> { PastCatches.rows() }
