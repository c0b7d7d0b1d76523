// Sample histories for the tests.
import time { Date }
import ./history { Fingerprint, Holding, Sighting }

// Counts from 4 January 2026. March, May, August and November of that year have five Sundays.
pub fn sunday(number: Int) -> Date {
  Date { year: 2026, month: 1, day: 4 }.plus_days(7 * number) else panic("it's not that far off")
}

// "." is absent, "0" is empty, "?" is unreadable, and a letter stands for a file's bytes.
pub fn holding_of(mark: u8) -> Holding {
  match mark {
    '.' => :absent
    '0' => :empty
    '?' => :unreadable([])
    else => :filled([Fingerprint { size: Int(mark) }])
  }
}

// Takes a mark for each Sunday. Spaces are skipped, so that they can divide the months.
pub fn history_of(marks: Str) -> List<Sighting> {
  var sightings = List<Sighting>()
  for number, mark in marks.replace(" ", "").bytes {
    sightings.push(Sighting { date: sunday(number), holding: holding_of(mark) })
  }

  sightings
}
