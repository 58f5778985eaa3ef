// How a member takes back an entry that they've just sent by mistake.
import error
import json { Json }
import server/db { Tx }
import server/http
import server/verbs { Verbs }
import ../access { Member }
import ../inputs { Note }
import ../queries/records { EntryView }
import ../queries/unfounded

pub fn add_routes(edit router: http.Router<Text>) {
  router.change("POST /entries/:id/withdraw", take_back)
}

const max_recent = 10

data Withdrawal is Json { note: Note }

fn take_back(member: Member, edit tx: Tx, id: Int, given: Withdrawal) -> EntryView {
  // Nobody strikes someone else's entry this way, or one that's waiting for the leader.
  claim before strike(_, _, struck, _) {
    member.id.to_int() == some(struck.recorded_by) and struck.standing is :counted
  }

  entry = error.found(tx.find<EntryView>(access.entries(), id))
  if entry.recorded_by != access.account_id(member.id) {
    fail error.forbidden("Only the member who recorded an entry may withdraw it.")
  }

  if entry.standing is :struck {
    fail error.conflict("Entry {id} was already struck.", code: "already_struck")
  }

  if not recent_ids(edit tx, member).has(id) {
    fail error.conflict("Entry {id} isn't among your last {max_recent}.", code: "too_late")
  }

  // A conflict has to stay visible until the leader resolves it.
  if entry.standing is :held {
    fail error.conflict("Entry {id} is held, so a leader has to settle it.", code: "needs_leader")
  }

  strike(edit tx, member, entry, given.note)
  EntryView { ..entry, standing: :struck }
}

fn recent_ids(edit tx: Tx, member: Member) -> List<Int> {
  tx.all<Int>("select id from {access.own_entries(member)} order by id desc limit {max_recent}")
}

// As after a leader's strike, the entries that rested on this one are held, whoever recorded them.
fn strike(edit tx: Tx, member: Member, entry: EntryView, note: Str) {
  tx.execute("""
    insert into {access.withdrawals_for(member)} (entry_id, note, member_id)
    values ({entry.id}, {note}, {access.account_id(member.id)})
    """)
  tx.must_change(
    "update {access.own_entries(member)} set standing = 'struck' where id = {entry.id}"
  )
  if entry.written.value.used() is some(freed) {
    _ = unfounded.hold(edit tx, access.entries_for(member), [freed])
  }
}
