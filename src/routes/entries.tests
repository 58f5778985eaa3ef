import keys
import tasks
import server/scenarios
import ../samples { replacement, sheet_line, spoiled }
import ../scenes { enter, fit, give_back, outcome, refusal, refuses, with_station }

with scenarios
with Keys, keys.KeyChecks = scenes.station_keys()

test "an entry that conflicts is saved, and held" {
  with_station(ann => {
    expect outcome(fit(ann, "101")) == "counted"
    expect outcome(fit(ann, "1-01")) == "held already_used"
    expect outcome(fit(ann, "999")) == "held not_received"
    expect outcome(fit(ann, "201")) == "held unusual_size"
    expect outcome(fit(ann, "301")) == "held not_in_kit"
    expect outcome(enter(ann, sheet_line(:recaptured, "101", 13))) == "counted"
    expect outcome(enter(ann, replacement("101", "102", 14))) == "counted"
    expect outcome(enter(ann, replacement("101", "103", 14))) == "held already_replaced"
    expect outcome(enter(ann, replacement("104", "104", 14))) == "held not_on_a_bird"

    expect ann.get("/entries?standing=held").int_at("items.size") == 6
    expect ann.get("/entries?band=101").int_at("items.size") == 5
    expect ann.get("/entries?kit_id=1&day=2026-09-14").int_at("items.size") == 3
    expect ann.get("/entries").int_at("items.0.recorded_by") == 2
  })
}

test "an entry that makes no sense is refused" {
  with_station(ann => {
    fitted = sheet_line(:fitted, "101", 12)
    wrong = [
      ("kit_id", SheetLine { ..fitted, kit_id: 99 }),
      ("day", SheetLine { ..fitted, day: Date { year: 2062, month: 9, day: 12 } }),
      ("species", SheetLine { ..fitted, species: none }),
      ("species", SheetLine { ..fitted, species: samples.species("DODO") }),
      ("species", sheet_line(:lost, "101", 12)),
      ("old_band", SheetLine { ..fitted, kind: :replaced }),
      ("old_band", SheetLine { ..replacement("101", "102", 12), kind: :recaptured }),
      ("size", SheetLine { ..fitted, kind: :recaptured, size: samples.size("1") }),
      ("is_foreign", SheetLine { ..fitted, is_foreign: true }),
    ]
    for (field, written) in wrong { expect enter(ann, written).text_at("field") == field }

    expect ann.get("/entries").int_at("items.size") == 0
  })
}

test "when three banders record one band at once, one entry counts and two are held" {
  with_station(ann => {
    outcomes = simulate(only: [], () => tasks.map_index(3, _ => outcome(fit(ann, "101"))))
    expect outcomes.sorted() == ["counted", "held already_used", "held already_used"]
  })
}

test "a retry after a lost reply isn't taken for a repeated number" {
  with_station(ann => {
    retrying = ann.with_header("idempotency-key", "line 1")
    _ = simulate(only: [:lost_reply], () => fit(retrying, "101"))
    expect outcome(fit(retrying, "101")) == "counted"
    expect ann.get("/entries").int_at("items.size") == 1
  })
}

test "a checkout has to cover the days that its bands were used" {
  with_station(ann => {
    _ = fit(ann, "101", 12)
    expect give_back(1, "2026-09-11").status() == 409
    expect scenes.leader().delete("/checkouts/1").status() == 409
    expect give_back(1, "2026-09-12").status() == 200
  })
}

test "a band that's on a bird from elsewhere can't be received as new" {
  with_station(ann => {
    foreign = SheetLine { ..sheet_line(:recaptured, "905", 12), is_foreign: true }
    expect outcome(enter(ann, foreign)) == "counted"
    expect refusal(scenes.deliver("1", "901", 10)) == "409 on_a_bird"
  })
}

test "the database refuses to erase an entry, or to use a band twice" {
  with_station(ann => {
    _ = fit(ann, "101")
    expect refuses("delete from entry")
    expect refuses("update entry set band = '102'")
    expect refuses("""
      insert into entry (kind, day, kit_id, band, standing, recorded_by)
      values ('lost', '2026-09-12', 1, '101', 'counted', 1)
      """)
    expect not refuses("""
      insert into entry (kind, day, kit_id, band, standing, recorded_by)
      values ('lost', '2026-09-12', 1, '102', 'counted', 1)
      """)
  })
}

test "the database refuses a counted entry whose band wasn't in the kit, or wasn't on the bird" {
  with_station(ann => {
    _ = fit(ann, "101", 12)
    _ = enter(ann, replacement("101", "102", 13))
    _ = enter(ann, spoiled(:lost, "103"))
    expect refuses_counted(sheet_line(:fitted, "301", 12))
    expect refuses_counted(sheet_line(:fitted, "999", 12))
    for band in ["102", "103", "104", "999"] {
      expect refuses_counted(sheet_line(:recaptured, band, 12))
    }

    expect refuses_counted(SheetLine { ..sheet_line(:recaptured, "104", 12), is_foreign: true })
    expect refuses_counted(replacement("101", "104", 13))

    expect not refuses_counted(sheet_line(:recaptured, "102", 13))
    expect not refuses_counted(SheetLine { ..sheet_line(:recaptured, "999", 12), is_foreign: true })
    expect not refuses_counted(replacement("102", "104", 13))
  })
}

fn refuses_counted(written: SheetLine) -> Bool {
  refuses("""
    insert into entry (kind, day, kit_id, band, old_band, species, is_foreign, standing, recorded_by)
    values ({written.kind}, {written.day}, {written.kit_id}, {written.band}, {written.old_band},
      {written.species}, {written.is_foreign}, 'counted', 1)
    """)
}

// The database has no rule for these, so only the transactions' isolation keeps them apart.
test "of two sightings at once that can't both be true, one counts and one is held" {
  with_station(ann => {
    _ = fit(ann, "101", 12)
    foreign = SheetLine { ..sheet_line(:recaptured, "999", 12), is_foreign: true }
    pairs = [
      [replacement("101", "102", 13), sheet_line(:recaptured, "101", 14)],
      [foreign, SheetLine { ..foreign, species: samples.species("YEWA") }],
    ]
    for pair in pairs {
      standings = tasks.map_index(2, i => enter(ann, pair[i]).text_at("standing"))
      expect standings.sorted() == ["counted", "held"]
    }
  })
}

fn refuses_withdrawal(id: Int, member_id: Int, standing: Standing = :struck) -> Bool {
  refuses("""
    with changed as (update entry set standing = {standing} where id = {id})
    insert into withdrawal (entry_id, note, member_id) values ({id}, 'Oops.', {member_id})
    """)
}

test "the database only lets a counted entry be withdrawn, by whoever recorded it, and for good" {
  with_station(ann => {
    for band in ["101", "101", "102"] { _ = fit(ann, band) }
    expect refuses_withdrawal(1, member_id: 1)
    expect refuses_withdrawal(2, member_id: 2)
    expect refuses_withdrawal(1, member_id: 2, standing: :held)
    expect not refuses_withdrawal(1, member_id: 2)

    expect refuses("update entry set standing = 'counted' where id = 1")
    expect refuses("update entry set standing = 'struck' where id = 3")
    expect scenes.standings() == "struck held counted"
  })
}
