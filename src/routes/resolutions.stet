// How a leader settles entries. What a bander wrote is never changed: a correction strikes the
// entry and adds another in its place.
import error
import json { Json }
import time { Date }
import server/db { Tx }
import server/http
import server/verbs { Verbs }
import ../access { Leader }
import ../inputs { Note }
import ../queries/records { EntryView }
import ../queries/unfounded
import ../rules/codes { BandNumber, BandSize, SpeciesCode }
import ../rules/ledger { Action, Entry, Kind, SheetLine }

pub fn add_routes(edit router: http.Router<Text>) { router.change("POST /resolutions", resolve) }

// A field that's left out stays as it was written, and a null clears it if an entry can do without.
data Changes {
  kind: Kind? = none,
  day: Date? = none,
  kit_id: Int? = none,
  band: BandNumber? = none,
  old_band: BandNumber?? = none,
  species: SpeciesCode?? = none,
  size: BandSize?? = none,
  is_foreign: Bool?? = none,
}

Changes is Json { null_is_none = false }

fn Changes.applied_to(self, written: SheetLine) -> SheetLine {
  SheetLine {
    kind: @kind else written.kind,
    day: @day else written.day,
    kit_id: @kit_id else written.kit_id,
    band: @band else written.band,
    old_band: @old_band else written.old_band,
    species: @species else written.species,
    size: @size else written.size,
    is_foreign: @is_foreign.map(given => given else false) else written.is_foreign,
  }
}

data Decision {
  entry_id: Int,
  action: Action,
  changes: Changes? = none,
  allow_unusual_size: Bool = false,
}

type Decisions = List<Decision> where 1 <= it.size <= 100

data Resolution is Json { note: Note, decisions: Decisions }

// Every entry that was decided, added as a correction, or held as a result.
data Resolved is Json { entries: List<EntryView> }

// Entries are struck before any is judged, so that two of them can trade numbers.
fn resolve(leader: Leader, edit tx: Tx, resolution: Resolution) -> Resolved {
  // A held entry is only counted if it has no problem but one that a leader may waive.
  claim before settle(_, _, entry, standing) {
    standing is :struck
      or (last records.problems_of(_, entry.written) returned found
        and found.all(problem => problem is :unusual_size))
  }

  // If another call takes its band meanwhile, this one is run again.
  claim before settle(_, _, entry, standing) {
    standing is :struck or records.lock_numbers(_, entry.written) called
  }

  var touched = resolution.decisions.map(decision => decision.entry_id)
  if Set.of(touched).size < touched.size { fail inputs.invalid("decisions", "has an entry twice") }

  var entries = List<Entry>()  // as they were before the resolution
  for decision in resolution.decisions {
    entry = find_decidable(edit tx, decision)
    record_decision(edit tx, leader, decision, resolution.note)
    if decision.action is not :accept { settle(edit tx, leader, entry, :struck) }
    entries.push(entry)
  }

  for at, decision in resolution.decisions {
    match decision.action {
      :accept => accept(edit tx, leader, entries[at], decision)
      :correct => touched.push(correct(edit tx, leader, entries[at], decision))
      :strike => {}
    }
  }

  freed = entries.filter_map(entry => if entry.standing is :counted {
    entry.written.used()
  } else {
    none
  })

  touched.append(unfounded.hold(edit tx, access.entries_to_settle(leader), freed))
  Resolved {
    entries: tx.all<EntryView>(
      "select * from {access.entries()} where id = any({touched}) order by id"
    ),
  }
}

// Returns the decision's entry, or refuses a decision that doesn't suit it.
fn find_decidable(edit tx: Tx, decision: Decision) -> Entry {
  if (decision.changes is not none) != (decision.action is :correct) {
    fail inputs.invalid("changes", "is needed for a correction, and only then")
  }

  entry = error.found(tx.find<Entry>(access.entries(), decision.entry_id))
  if entry.standing is :struck {
    fail error.conflict("Entry {entry.id} was already struck.", code: "already_struck")
  }

  if decision.action is :accept and entry.standing is :counted {
    fail error.conflict("Entry {entry.id} already counts.", code: "already_counted")
  }

  entry
}

fn record_decision(edit tx: Tx, leader: Leader, decision: Decision, note: Str) {
  tx.execute("""
    insert into {access.decisions_for(leader)} (entry_id, action, note, leader_id)
    values ({decision.entry_id}, {decision.action}, {note}, {access.account_id(leader.id)})
    """)
}

fn settle(edit tx: Tx, leader: Leader, entry: Entry, standing: ledger.Standing) {
  tx.must_change("""
    update {access.entries_to_settle(leader)} set standing = {standing},
      decision_id = (
        select max(decision.id) from {access.decisions()} where decision.entry_id = {entry.id})
    where id = {entry.id}
    """)
}

// A leader can vouch for a bird with an odd leg, but can't make two entries both true.
fn check_can_count(edit tx: Tx, written: SheetLine, decision: Decision) {
  problems = records.problems_of(edit tx, written)
    .filter(problem => not (problem is :unusual_size and decision.allow_unusual_size))
  if problems.first() is some(problem) {
    fail error.conflict("Entry {decision.entry_id} would still conflict.", code: "{problem}")
  }
}

fn accept(edit tx: Tx, leader: Leader, entry: Entry, decision: Decision) {
  check_can_count(edit tx, entry.written, decision)
  records.lock_numbers(edit tx, entry.written)
  settle(edit tx, leader, entry, :counted)
}

// Returns the id of the entry that takes this one's place.
fn correct(edit tx: Tx, leader: Leader, entry: Entry, decision: Decision) -> Int {
  written = (decision.changes else panic("find_decidable requires them")).applied_to(entry.written)
  records.check_form(edit tx, written)
  check_can_count(edit tx, written, decision)
  records.add_correction(edit tx, leader, entry, written).id.value
}
