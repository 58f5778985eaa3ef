// Which kit had each string, and when. The database refuses checkouts that overlap.
import error
import json { Json }
import sql { Row }
import time { Date }
import server/db { Page, Tx }
import server/http { Created }
import server/row
import server/row_ids { Id }
import server/verbs { Verbs }
import ../access { Checkouts, Leader, Member }
import ../inputs { Only, Paging }

pub fn add_routes(edit router: http.Router<Text>) {
  router.change("POST /checkouts", check_out)
  router.change("POST /checkouts/:id/return", bring_back)
  router.read("GET /checkouts", list)
  router.change("PUT /checkouts/:id", amend)
  router.change("DELETE /checkouts/:id", cancel)
}

// Until a string is brought back, there's no `back_on`.
data Terms is Json, Row { string_id: Int, kit_id: Int, out_on: Date, back_on: Date? = none }

data CheckoutView is Json, Row {
  id: Id<Checkouts>,
  string_id: Int,
  kit_id: Int,
  out_on: Date,
  back_on: Date?,
}

fn check_terms(edit tx: Tx, terms: Terms) {
  inputs.check_kit(edit tx, terms.kit_id)
  received_on = error.check_field(
    "string_id",
    tx.one<Date>("select received_on from {access.strings()} where id = {terms.string_id}"),
    "isn't a string that was received",
  )

  inputs.check_has_come("out_on", terms.out_on)
  if terms.out_on < received_on { fail inputs.invalid("out_on", "is before the string came") }
  if terms.back_on is some(back_on) {
    inputs.check_has_come("back_on", back_on)
    if back_on < terms.out_on {
      fail inputs.invalid("back_on", "is before the string went out")
    }
  }
}

fn check_out(member: Member, edit tx: Tx, terms: Terms) -> Created<CheckoutView> {
  check_terms(edit tx, terms)
  Created(row.required(tx.execute_one<CheckoutView>("""
    insert into {access.checkouts_for(member)} (string_id, kit_id, out_on, back_on)
    values ({terms.string_id}, {terms.kit_id}, {terms.out_on}, {terms.back_on}) returning *
    """)))
}

fn set_terms(
  edit tx: Tx,
  checkouts: sql.Writable<Checkouts, sql.Everyone>,
  id: Int,
  terms: Terms,
) -> CheckoutView {
  check_terms(edit tx, terms)
  error.found(tx.execute_one<CheckoutView>("""
    update {checkouts} set string_id = {terms.string_id}, kit_id = {terms.kit_id},
      out_on = {terms.out_on}, back_on = {terms.back_on}
    where id = {id} returning *
    """))
}

data Return is Json { back_on: Date }

fn bring_back(member: Member, edit tx: Tx, id: Int, given: Return) -> CheckoutView {
  terms = error.found(tx.one<Terms>("select * from {access.checkouts()} where id = {id}"))
  if terms.back_on is not none {
    fail error.conflict("That string was already brought back.", code: "already_back")
  }

  set_terms(edit tx, access.checkouts_for(member), id, Terms { ..terms, back_on: given.back_on })
}

data Filter is http.Query { string_id: Int? = none, kit_id: Int? = none }

fn list(_: Member, _: Only<Filter, Paging>, filter: Filter, paging: Paging) -> Page<CheckoutView> {
  var rows = access.checkouts()
  if filter.string_id is some(id) { rows = rows.where("string_id = {id}") }
  if filter.kit_id is some(id) { rows = rows.where("kit_id = {id}") }
  db.page<CheckoutView>(rows, "id", paging.page())
}

fn amend(leader: Leader, edit tx: Tx, id: Int, terms: Terms) -> CheckoutView {
  set_terms(edit tx, access.checkouts_to_amend(leader), id, terms)
}

fn cancel(leader: Leader, edit tx: Tx, id: Int) {
  tx.must_change("delete from {access.checkouts_to_amend(leader)} where id = {id}")
}
