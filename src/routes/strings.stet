// The strings of bands that the station has received.
import error
import json { Json }
import sql { Row }
import time { Date }
import server/db { Page, Tx }
import server/http { Created }
import server/row
import server/row_ids { Id }
import server/verbs { Verbs }
import ../access { Leader, Member, Strings }
import ../inputs { Only, Paging }
import ../rules/codes { BandNumber, BandSize }

pub fn add_routes(edit router: http.Router<Text>) {
  router.change("POST /strings", receive)
  router.read("GET /strings", list)
  router.change("DELETE /strings/:id", remove)
}

type BandCount = u16 where 1 <= it <= 1000

data Delivery is Json { size: BandSize, first: BandNumber, count: BandCount, received_on: Date }

data BandString is Json, Row {
  id: Id<Strings>,
  size: BandSize,
  first: BandNumber,
  count: Int,
  received_on: Date,
}

data NewBand is Row { number: BandNumber, string_id: Int, position: Int }

fn receive(leader: Leader, edit tx: Tx, new: Delivery) -> Created<BandString> {
  inputs.check_has_come("received_on", new.received_on)
  numbers = error.check_field(
    "first",
    codes.string_numbers(new.first, new.count),
    "must end in enough digits to number the whole string",
  )

  if tx.one<Int>("select 1 from {access.bands()} where number = any({numbers}) limit 1")
      is not none {
    fail error.conflict("Some of those bands were already received.", code: "already_received")
  }

  seen = tx.one<Int>("""
    select id from {access.entries()} where standing = 'counted' and worn = any({numbers}) limit 1
    """)
  if seen is some(id) {
    fail error.conflict("Entry {id} has one of those bands on a foreign bird.", code: "on_a_bird")
  }

  added = row.required(tx.execute_one<BandString>("""
    insert into {access.strings_for(leader)} (size, first, count, received_on)
    values ({new.size}, {new.first}, {new.count}, {new.received_on}) returning *
    """))
  bands = List.filled_by(numbers.size, position => {
    NewBand { number: numbers[position], string_id: added.id.value, position }
  })

  _ = tx.insert_all(access.bands_for(leader), bands)
  Created(added)
}

fn list(_: Member, _: Only<Paging>, paging: Paging) -> Page<BandString> {
  db.page<BandString>(access.strings(), "id", paging.page())
}

// For a string that was entered wrongly. Its bands go with it.
fn remove(leader: Leader, edit tx: Tx, id: Int) {
  if tx.one<Int>("select id from {access.checkouts()} where string_id = {id} limit 1") is not none {
    fail error.conflict("Cancel that string's checkouts first.", code: "checked_out")
  }

  if tx.one<Int>("select 1 from {access.last_found()} where string_id = {id} limit 1") is not none {
    fail error.conflict("A stocktake found some of that string's bands.", code: "was_found")
  }

  tx.must_change("delete from {access.strings_for(leader)} where id = {id}")
}
