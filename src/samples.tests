// Sample histories and dates for the tests.
import time { Date }
import ./history { Fingerprint, Holding, Sighting }
import ./issues { Contents, File, Issue, Past }

// Counts from 4 January 2026. March, May, August and November of that year have five Sundays.
pub fn sunday(number: Int) -> Date {
  Date { year: 2026, month: 1, day: 4 }.plus_days(7 * number) else panic("it's not that far off")
}

// "." is absent, "0" is empty, "?" is unreadable, and a letter stands for a file's bytes.
pub fn holding_of(mark: u8) -> Holding {
  match mark {
    '.' => :absent
    '0' => :empty
    '?' => :unreadable([])
    else => :filled([Fingerprint { size: Int(mark) }])
  }
}

// Takes a mark for each Sunday. Spaces are skipped, so that they can divide the months.
pub fn history_of(marks: Str) -> List<Sighting> {
  var sightings = List<Sighting>()
  for number, mark in marks.replace(" ", "").bytes {
    sightings.push(Sighting { date: sunday(number), holding: holding_of(mark) })
  }

  sightings
}

fn contents_of(mark: Str) -> Contents {
  match mark {
    "" => :blank
    "?" => :unreadable("access is denied")
    else => :bytes(Fingerprint { size: 1, digest: [mark[0]; 32] })
  }
}

// `files` looks like "sermon=a notices_sm=b", where a letter stands for a file's bytes.
pub fn issue_of(number: Int, files: Str) -> Issue {
  date = sunday(number)
  Issue {
    date,
    files: files.words().map(word => {
      (path, some(mark)) = word.cut('=') else panic("a file needs its contents")
      File.new(path, path, date, contents_of(mark))
    }),
  }
}

// "!" is a folder that can't be listed, and one that begins with "~" is uncounted.
pub fn past_of(weeks: [Str]) -> List<Past> {
  List.filled_by(weeks.size, number => {
    files = weeks[number]
    if files == "!" { return :unlisted(sunday(number), "denied") }
    if files.strip_prefix("~") is some(rest) { return :uncounted(issue_of(number, rest), "a link") }
    :listed(issue_of(number, files))
  })
}

pub const samoan_months: [Str] = [
  "Ianuari", "Fepuari", "Mati", "Aperila", "Mē", "Iuni", "Iulai", "Aokuso", "Setema", "Oketopa",
  "Novema", "Tesema",
]

pub fn short_month(date: Date) -> Str { time.month_names[date.month - 1][..3] }

// Returns the ways to write a range of days, which names its month once if it can.
pub fn ranges(first: Date, last: Date, dashes: [Str]) -> List<Text> {
  (from, until) = (short_month(first), short_month(last))
  (a, b) = (first.day, last.day)
  dashes.flat_map(dash => {
    spellings: List<Text> = if from == until {
      ["{a}{dash}{b} {from}", "{from} {a}{dash}{b}", "{a.zero_pad(2)}{dash}{b.zero_pad(2)}{from}"]
    } else {
      ["{a} {from}{dash}{b} {until}", "{from} {a}{dash}{until} {b}"]
    }

    spellings
  })
}
