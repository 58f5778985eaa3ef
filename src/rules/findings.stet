// Boils down what any number of stocktakes found on one string.
import sql { Row }
import time { Date }

// Neighboring bands that were found on that day.
pub data Finding { first_position: Size, last_position: Size, day: Date }
pub Finding is Row

spec fn covers(finding: Finding, position: Int) -> Bool {
  finding.first_position <= position <= finding.last_position
}

spec fn was_found_on(day: Date, position: Int, findings: [Finding]) -> Bool {
  any finding in findings { covers(finding, position) and finding.day == day }
}

spec fn was_found_since(day: Date, position: Int, findings: [Finding]) -> Bool {
  any finding in findings { covers(finding, position) and not (finding.day < day) }
}

// Keeps just the last day that each band was found. The findings may be in any order.
pub fn latest(findings: [Finding]) -> List<Finding> {
  // No finding is made up.
  claim every kept in result {
    every position in kept.first_position..=kept.last_position {
      was_found_on(kept.day, position, findings)
    }
  }

  // None is forgotten, unless a later one takes its place.
  claim every given in findings {
    every position in given.first_position..=given.last_position {
      was_found_since(given.day, position, result)
    }
  }

  // No band is there twice.
  claim every later in 0..result.size {
    every earlier in 0..later { result[earlier].last_position < result[later].first_position }
  }

  grouped(last_days(findings))
}

// Returns the last day for each position, up to the furthest that was found.
fn last_days(findings: [Finding]) -> List<Date?> {
  claim every position, found_on in result {
    if found_on is some(day) { was_found_on(day, position, findings) }
  }

  claim every given in findings {
    every position in given.first_position..=given.last_position {
      position < result.size and result[position] is some(day) and not (day < given.day)
    }
  }

  furthest = findings.map(finding => finding.last_position).max() else return []
  var days = List<Date?>.filled(furthest + 1, none)
  for finding in findings {
    for position in finding.first_position..finding.last_position + 1 {
      if not (days[position] is some(day) and finding.day < day) { days[position] = finding.day }
    }
  }

  days
}

fn grouped(days: [Date?]) -> List<Finding> {
  claim every kept in result {
    every position in kept.first_position..=kept.last_position {
      position < days.size and days[position] == some(kept.day)
    }
  }

  claim every position, found_on in days {
    if found_on is some(day) { was_found_on(day, position, result) }
  }

  var findings = List<Finding>()
  for position, found_on in days {
    invariant every finding in findings { finding.first_position <= finding.last_position }

    day = found_on else continue
    spec before = findings
    if edit findings.last() is some(last)
        and last.day == day
        and last.last_position + 1 == position {
      last.last_position = position
    } else {
      findings.push(Finding { first_position: position, last_position: position, day })
    }

    // Each finding still has the bands that it had.
    prove every at, earlier in before {
      findings[at].day == earlier.day
        and findings[at].first_position == earlier.first_position
        and findings[at].last_position >= earlier.last_position
    }
  }

  findings
}
