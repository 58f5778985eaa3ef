// Loads what the ledger's rules need from the database, and saves entries.
import format { Flat }
import json { Json }
import sql { Row }
import time { Date }
import server/db { Tx }
import server/row
import server/row_ids { Id }
import ../access { Entries, Leader, Member }
import ../inputs
import ../rules/codes { BandNumber, BandSize }
import ../rules/ledger { Band, Checkout, Entry, Problem, SheetLine, Standing, StockRecord }

// An entry as clients see it. `problems` says why it was held, if it ever was.
pub data EntryView {
  id: Id<Entries>,
  standing: Standing,
  problems: List<Problem>,
  written: Flat<SheetLine>,
  corrects: Int?,  // the struck entry whose place this took
  recorded_by: Int,
  recorded_at: Moment,
}

pub EntryView is Json, Row

data BandRow is Row {
  number: BandNumber,
  string_id: Int,
  position: Int,
  size: BandSize,
  last_found_on: Date?,
}

data CheckoutRow is Row { string_id: Int, checkout: Checkout }

// Returns a Band for each number, whether or not it was received. Struck entries are left out.
pub fn load_bands(edit tx: Tx, numbers: [BandNumber]) -> Map<BandNumber, Band> {
  var bands = Map.of(numbers, number => (number, Band { number, stock: none, entries: [] }))
  received = tx.all<BandRow>("""
    select band.number, band.string_id, band.position, band_string.size,
      (select day from {access.last_found()}
        where last_found.string_id = band.string_id
          and band.position between first_position and last_position) as last_found_on
    from {access.bands()} join {access.strings()} on band_string.id = band.string_id
    where band.number = any({numbers})
    """)
  string_ids = Set.of(received.map(band => band.string_id)).keys()
  checkouts =
    tx.all<CheckoutRow>("select * from {access.checkouts()} where string_id = any({string_ids})")

  for band in received {
    bands[band.number].stock = StockRecord {
      string_id: band.string_id,
      position: band.position,
      size: band.size,
      checkouts: checkouts
        .filter(each => each.string_id == band.string_id)
        .map(each => each.checkout),
      last_found_on: band.last_found_on,
    }
  }

  entries = tx.all<Entry>("""
    select * from {access.entries()}
    where standing <> 'struck' and (used = any({numbers}) or worn = any({numbers}))
    order by day, line
    """)
  for entry in entries {
    for number in entry.written.numbers() {
      if edit bands.get(number) is some(band) { band.entries.push(entry) }
    }
  }

  bands
}

// Returns the sizes that the line's species can wear, or none if it has no species.
pub fn wearable_sizes(edit tx: Tx, written: SheetLine) -> List<BandSize>? {
  code = try written.species
  tx.one<List<BandSize>>("select sizes from {access.species()} where code = {code}")
    else fail inputs.invalid("species", "isn't one of the station's species")
}

// Returns what stops a sheet line that isn't counted yet from being counted.
pub fn problems_of(edit tx: Tx, written: SheetLine) -> List<Problem> {
  wearable = wearable_sizes(edit tx, written)
  bands = load_bands(edit tx, written.numbers())
  var problems = List<Problem>()
  if written.used() is some(number) {
    problems.append(ledger.problems_using(bands[number], written, wearable))
  }

  if written.worn() is some(number) {
    problems.append(ledger.problems_wearing(bands[number], written))
  }

  problems
}

// Refuses a sheet line that's incomplete or makes no sense, whatever the other entries say.
pub fn check_form(edit tx: Tx, written: SheetLine) {
  inputs.check_kit(edit tx, written.kit_id)
  inputs.check_has_come("day", written.day)
  if (written.species is none) != (written.kind is :lost | :destroyed) {
    fail inputs.invalid("species", "is needed for a bird, and only then")
  }

  if (written.old_band is not none) != (written.kind is :replaced) {
    fail inputs.invalid("old_band", "is needed for a replacement, and only then")
  }

  if written.size is not none and written.used() is none {
    fail inputs.invalid("size", "is only for a band that's taken from the kit")
  }

  if written.is_foreign and written.worn() is none {
    fail inputs.invalid("is_foreign", "is only for a bird that already had a band")
  }
}

// Call this before saving or counting an entry. If another call has done that for one of its
// numbers since this transaction began, this one is run again, and so judges it afresh.
// Being serializable isn't enough, since a unique index may refuse the entry first. Nor is a lock
// that writes nothing, since the transaction would go on with what it had read.
pub fn lock_numbers(edit tx: Tx, written: SheetLine) {
  for number in written.numbers().sorted() {
    tx.execute("""
      insert into {access.number_locks()} (number) values ({number})
      on conflict (number) do update set number = excluded.number
      """)
  }
}

// Saves a sheet line as an entry, which is held if it has any problems.
pub fn add(edit tx: Tx, member: Member, written: SheetLine, problems: [Problem]) -> EntryView {
  standing: Standing = if problems.is_empty() { :counted } else { :held }
  insert(edit tx, access.entries_for(member), written, """
    standing = {standing}, problems = {problems}::text[],
    recorded_by = {access.account_id(member.id)}
    """)
}

// Saves a counted entry in the place of a struck one.
pub fn add_correction(edit tx: Tx, leader: Leader, struck: Entry, written: SheetLine) -> EntryView {
  insert(edit tx, access.entries_to_settle(leader), written, """
    standing = 'counted', corrects = {struck.id}, line = {struck.line},
    recorded_by = {access.account_id(leader.id)}
    """)
}

fn insert(
  edit tx: Tx,
  entries: sql.Writable<Entries, sql.Everyone>,
  written: SheetLine,
  other_columns: sql.Assign<Entries, sql.Everyone>,
) -> EntryView {
  lock_numbers(edit tx, written)
  row.required(tx.execute_one<EntryView>("""
    insert into {entries}
    set kind = {written.kind}, day = {written.day}, kit_id = {written.kit_id}, band = {written.band},
      old_band = {written.old_band}, species = {written.species}, size = {written.size},
      is_foreign = {written.is_foreign}, {other_columns}
    returning *
    """))
}
