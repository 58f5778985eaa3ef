// The routes by which banders record what became of a band.
import error
import format { Flat }
import json { Json }
import sql { Row }
import time { Date }
import server/db { Page, Tx }
import server/http { Created }
import server/verbs { Verbs }
import ../access { Member }
import ../inputs { Only, Paging }
import ../queries/records { EntryView }
import ../rules/codes { BandNumber }
import ../rules/ledger { Action, SheetLine, Standing }

pub fn add_routes(edit router: http.Router<Text>) {
  router.change("POST /entries", record)
  router.read("GET /entries", list)
  router.query("GET /entries/:id", show)
}

// An entry that conflicts is saved too, since its bird has flown and the sheet is all that's left.
fn record(member: Member, edit tx: Tx, written: SheetLine) -> Created<EntryView> {
  records.check_form(edit tx, written)
  problems = records.problems_of(edit tx, written)
  Created(records.add(edit tx, member, written, problems))
}

data Filter is http.Query {
  kit_id: Int? = none,
  day: Date? = none,
  band: BandNumber? = none,
  standing: Standing? = none,
}

fn list(_: Member, _: Only<Filter, Paging>, filter: Filter, paging: Paging) -> Page<EntryView> {
  var rows = access.entries()
  if filter.kit_id is some(id) { rows = rows.where("kit_id = {id}") }
  if filter.day is some(day) { rows = rows.where("day = {day}") }
  if filter.band is some(number) { rows = rows.where("used = {number} or worn = {number}") }
  if filter.standing is some(standing) { rows = rows.where("standing = {standing}") }
  db.page<EntryView>(rows, "id", paging.page())
}

data Decided is Json, Row { action: Action, note: Text, leader_id: Int, decided_at: Moment }
data Withdrawn is Json, Row { note: Text, at: Moment }

data History is Json {
  entry: Flat<EntryView>,
  corrected_by: Int?,
  decisions: List<Decided>,
  withdrawn: Withdrawn?,
}

fn show(_: Member, edit tx: Tx, id: Int) -> History {
  History {
    entry: Flat(error.found(tx.find<EntryView>(access.entries(), id))),
    corrected_by: tx.one<Int>("select id from {access.entries()} where corrects = {id}"),
    decisions: tx.all<Decided>(
      "select * from {access.decisions()} where entry_id = {id} order by id"
    ),
    withdrawn: tx.one<Withdrawn>("select * from {access.withdrawals()} where entry_id = {id}"),
  }
}
