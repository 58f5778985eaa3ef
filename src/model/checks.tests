// Reads the server's answers, and compares them with the plain station's and with NOTES.md's rules.
import format { Flat }
import json { Json }
import server/scenarios { Reply, TestClient }
import ../scenes
import ./draws
import ./plain { BandString, Checkout, Difference, Hint, Line, Run, Species, Station, Stocktake }

// Returns the items on all the pages of a list.
fn read_all<T: Json + Owned>(client: TestClient, path: Str) -> List<T> {
  var reply = client.get(path), found = List<T>()
  loop {
    found.append(json.decode<List<T>>(reply.json_at("items")))
    if not reply.body.contains(`"next":"`) { return found }
    reply = client.get("{path}?after={reply.text_at("next")}")
  }
}

pub fn read_station(client: TestClient) -> Station {
  Station {
    species: read_all<Species>(client, "/species"),
    strings: read_all<BandString>(client, "/strings"),
    checkouts: read_all<Checkout>(client, "/checkouts"),
    lines: read_all<Line>(client, "/entries"),
    stocktakes: read_all<Stocktake>(client, "/stocktakes"),
  }
}

data BandView is Json { size: Text, status: Text, kit_id: Int?, is_disputed: Bool }

pub fn check_statuses(client: TestClient, station: Station) {
  var views = List<BandView>()
  for string in station.strings {
    for band in string.bands() {
      status = station.status(band)
      expected = BandView {
        size: string.size,
        status,
        kit_id: if status == "in_kit" { station.kit_with(band) } else { none },
        is_disputed: station.lines.any(line => {
          (line.standing == "held" and (line.band == band or line.old_band == band))
            or (line.band == band and station.is_contradicted(line))
        }),
      }

      expect json.decode<BandView>(client.get("/bands/{band}").body) == expected
      views.push(expected)
    }
  }

  stock = client.get("/stock")
  for at, size in ["0", "1"] {
    sized = views.filter(view => view.size == size)
    expect stock.text_at("sizes.{at}.size") == size
      and stock.int_at("sizes.{at}.received") == sized.size
    for status in ["in_store", "in_kit", "fitted", "replaced", "lost", "destroyed"] {
      expect stock.int_at("sizes.{at}.{status}") == sized.count(view => view.status == status)
    }
  }
}

// The counted entries have to tell a story that could have happened. This doesn't ask
// `Station.problems`, so it would notice a mistake in the rules themselves.
pub fn check_story(station: Station) {
  counted = station.counted()
  for band in draws.numbers {
    expect counted.count(line => line.uses(band)) <= 1
    expect counted.count(line => line.old_band == band) <= 1
    wearers = counted.filter(line => line.puts_on(band) or line.worn() == band)
    expect wearers.all(line => line.species == wearers[0].species)
  }

  for line in counted {
    if line.kind != "recaptured" { expect station.was_in_kit(line.band, line.kit_id, line.day) }
    expect station.has_origin(line)
    worn = line.worn() else continue
    if station.string_of(worn) is none {
      expect line.is_foreign
    } else {
      expect counted.any(other => other.puts_on(worn) and other.day <= line.day)
    }

    expect not counted.any(other => other.old_band == worn and other.day < line.day)
  }
}

data Conflict is Json {
  entry: Line,
  problems_now: List<Text>,
  related: List<Line>,
  related_count: Int,
  suggestions: List<Hint>,
}

data Skip is Json { run: Flat<Run>, suggestions: List<Hint> }

// No suggestion has a band used on or before a day when it was found, or one that the server itself
// lists as missing from that kit's last stocktake. This doesn't ask the plain station's rules.
fn check_against_stocktakes(client: TestClient, hints: [Hint], station: Station) {
  var differences = Map<Int, List<Difference>>()
  for hint in hints {
    line = station.lines.first_where(each => each.id == hint.entry_id) else panic("no such entry")
    expect station.stocktakes.all(
      taken => taken.is_struck or not taken.has(hint.band) or taken.day < line.day
    )

    id = station.stocktake_before(line)?.id else continue
    if not differences.has(id) {
      differences[id] = read_all<Difference>(client, "/stocktakes/{id}/differences")
    }

    expect not differences[id].any(each => each.kind == "missing" and each.run.value.has(hint.band))
  }
}

pub fn check_conflicts(client: TestClient, station: Station) {
  conflicts = read_all<Conflict>(client, "/conflicts")
  expect conflicts.map(found => found.entry)
    == station.lines.filter(line => line.standing == "held")
  check_against_stocktakes(client, conflicts.flat_map(found => found.suggestions), station)
  for found in conflicts {
    held = found.entry
    expect found.problems_now == station.problems(held)
    expect found.related == station.related(held) and found.related_count == found.related.size
    expect found.suggestions == station.conflict_hints(held)
  }
}

// Whatever the rules for withdrawals, every conflict is still there for the leader.
pub fn check_conflicts_are_kept(client: TestClient, station: Station) {
  listed = read_all<Conflict>(client, "/conflicts").map(found => found.entry)
  expect station.lines.all(each => each.standing != "held" or listed.has(each))
}

pub fn check_skips(client: TestClient, station: Station) {
  skips = read_all<Skip>(client, "/skips")
  expect skips.map(skip => skip.run.value) == station.skips()
  check_against_stocktakes(client, skips.flat_map(skip => skip.suggestions), station)
  for skip in skips {
    expect skip.suggestions == station.skip_hints(skip.run.value)
  }
}

// `unused` is the bands whose status is in_store or in_kit.
pub data Supply { skipped: List<Run>, on_hand: Int, unused: Int }

fn sum_of_sizes(reply: Reply, field: Str) -> Int {
  scenes.items(reply, "sizes").sum(each => each.int_at(field))
}

pub fn read_supply(client: TestClient) -> Supply {
  stock = client.get("/stock")
  Supply {
    skipped: read_all<Run>(client, "/skips"),
    on_hand: sum_of_sizes(client.get("/forecast?through=2027-05-31&years=1"), "on_hand"),
    unused: sum_of_sizes(stock, "in_store") + sum_of_sizes(stock, "in_kit"),
  }
}

// Losing or destroying one band costs the station no other. This doesn't ask the plain station, so
// it would notice a mistake in the rule for skips.
pub fn check_loss(before: Supply, after: Supply) {
  expect before.on_hand - 1 <= after.on_hand <= before.on_hand
  for run in after.skipped {
    expect before.skipped.any(earlier => earlier.has(run.first) and earlier.has(run.last))
  }
}

pub fn check_on_hand(client: TestClient, station: Station) {
  supply = read_supply(client)
  expect supply.on_hand == station.on_hand()

  // Whatever the rule, the forecast can't count on a band that's gone, or that may be.
  expect supply.on_hand <= supply.unused - supply.skipped.sum(run => run.count)
}

data Left is Json { size: Text, count: Int, runs: List<Run> }

pub fn check_kits(client: TestClient, station: Station, day: Text?) {
  query = day.map(given => "?day={given}") else ""
  for kit_id in 1..=2 {
    var expected = List<Left>()
    for size in ["0", "1"] {
      runs = station.left_in(kit_id, size, day else "2027-03-01")
      if not runs.is_empty() {
        expected.push(Left { size, count: runs.sum(run => run.count), runs })
      }
    }

    reply = client.get("/kits/{kit_id}/contents{query}")
    expect json.decode<List<Left>>(reply.json_at("sizes")) == expected
  }
}

pub fn check_differences(client: TestClient, station: Station, taken: Stocktake) {
  differences = read_all<Difference>(client, "/stocktakes/{taken.id}/differences")
  expect differences == station.differences(taken)
  check_against_stocktakes(client, differences.flat_map(each => each.suggestions), station)
  if taken.is_struck { return }

  // What it's compared with and its differences have to add up to what was found. Unless a string
  // moved that day, that goes by the server's own contents.
  reply = client.get("/kits/{taken.kit_id}/contents?day={taken.day}")
  contents = json.decode<List<Left>>(reply.json_at("sizes")).flat_map(left => left.runs)
  for string in station.strings {
    for band in string.bands() {
      compared = if not station.has_moved(string, taken) {
        contents.count(run => run.has(band))
      } else if station.is_expected(band, taken) {
        1
      } else {
        0
      }

      listed = differences.filter(each => each.run.value.has(band))
      change = listed.sum(each => if each.kind == "missing" { -1 } else { 1 })
      expect listed.size <= 1
      expect compared + change == if taken.has(band) { 1 } else { 0 }
    }
  }
}
