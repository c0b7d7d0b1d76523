// Reads the dates in the names of folders, and strips them from the names of files.
import time { Date }
import ./words

type Order = day_first | month_first | year_first

// Each month's names in English and Samoan, in full and shortened.
const month_names: [Str] = [
  "january jan ianuari",
  "february feb fepuari",
  "march mar mati",
  "april apr aperila",
  "may me",
  "june jun iuni",
  "july jul iulai",
  "august aug aokuso aukuso",
  "september sep sept setema",
  "october oct oketopa",
  "november nov novema",
  "december dec tesema",
]

fn named_month(word: Str) -> Int? {
  month_names.find_where(names => names.words().has(word)).map(at => at + 1)
}

fn month_of(word: Str) -> Int? { named_month(word) else words.small_number(word) }

fn year_of(word: Str) -> Int? {
  number = try word.to_int()
  if word.size == 2 { return 2000 + number }
  if word.size == 4 and 1900 <= number <= 2099 { number } else { none }
}

fn date_of(year: Str, month: Str, day: Str) -> Date? {
  Date.of(try year_of(year), try month_of(month), try words.small_number(day))
}

// Reads three words, or one number such as 20270110, as a date with its year.
fn whole_date(span: [Text], order: Order) -> Date? {
  match span {
    [a, b, c] => date_in_order(a, b, c, order)
    [packed] if packed.size is 6 | 8 and packed.to_int() is not none => {
      cut = if order == :year_first { packed.size - 4 } else { 2 }
      date_in_order(packed[..cut], packed[cut..cut + 2], packed[cut + 2..], order)
    }
    else => none
  }
}

fn date_in_order(a: Str, b: Str, c: Str, order: Order) -> Date? {
  match order {
    :day_first => date_of(year: c, month: b, day: a)
    :month_first => date_of(year: c, month: a, day: b)
    :year_first => date_of(year: a, month: b, day: c)
  }
}

// Returns a name's words, but for the "of" in "10th of January", which is "o" in Samoan.
fn date_words(name: Str) -> List<Text> {
  all = words.split(name)
  var kept = List<Text>()
  for at, word in all {
    is_before_month = all.get(at + 1) is some(next) and named_month(next) is not none
    if not (word is "of" | "o" and is_before_month) { kept.push(word) }
  }

  kept
}

// Returns the date in a folder's name. `usual` settles one that could be read in several orders.
fn folder_date(name: Str, usual: Order) -> Date? {
  all = date_words(name)
  var best: (Int, Date)? = none
  for at in 0..all.size {
    for size in [3, 1] {
      span = all[at..].first_items(size)
      for order in [usual, :day_first, :month_first, :year_first] {
        date = whole_date(span, order) else continue

        // The longer spelling wins, so that "No 12 10-01-2027" isn't 12 October 2001.
        length = span.sum(word => word.size)
        if best is not some((longest, _)) or length > longest { best = (length, date) }
      }
    }
  }

  best.map(((_, date)) => date)
}

// Counts the dates that are a week after another.
fn weekly_steps(dates: [Date?]) -> Int {
  days = Set.of(dates.filter_map(date => date.map(known => Int(known.day_number()))))
  days.count(day => days.has(day - 7))
}

// Returns the date in each name, or none if it has no date. 03-01-2027 may be in January or in
// March, so this picks the order that puts the most folders a week apart, and day first on a tie.
pub fn of_folders(names: [Text]) -> List<Date?> {
  readings = Order.all.map(order => names.map(name => folder_date(name, order)))
  readings.min_by(dates => -weekly_steps(dates)) else panic("there's always an order")
}

// Reads a day and a month with no year, as each date around `issue` that they could stand for.
fn yearless_dates(a: Str, b: Str, issue: Date) -> List<Date> {
  var dates = List<Date>()
  for year in issue.year - 1..=issue.year + 1 {
    for (day, month) in [(a, b), (b, a)] {
      if date_of("{year}", month, day) is some(date) { dates.push(date) }
    }
  }

  dates
}

// Two numbers may as well be a verse or some pages. So they're a date only in the week up to the
// issue, and two single digits, as in "pages 1-2", only on the day of this issue or the last.
fn is_likely_date(a: Str, b: Str, date: Date, issue: Date) -> Bool {
  if named_month(a) is not none or named_month(b) is not none { return true }
  days_before = time.days_between(date, issue)
  if a.size + b.size == 2 { days_before is 0 | 7 } else { 0 <= days_before <= 7 }
}

fn is_likely_year(year: Int, issue: Date) -> Bool { (year - issue.year).abs() <= 10 }

// Returns every date that these words could be, in the name of one of an issue's files.
fn possible_dates(span: [Text], issue: Date) -> List<Date> {
  (a, b) = match span {
    [first, second] => (first[..], second[..])
    [packed] if packed.size == 4 and packed.to_int() is not none => (packed[..2], packed[2..])
    else => {
      dates = Order.all.filter_map(order => whole_date(span, order))
      return dates.filter(date => is_likely_year(date.year, issue))
    }
  }

  yearless_dates(a, b, issue).filter(date => is_likely_date(a, b, date, issue))
}

data Span { at: Size, size: Size, letters: Int, days_from_issue: Int }

// Where two dates overlap, as in "reading 1 Jan 10", the lower rank is the likelier.
fn Span.rank(self) -> (Bool, Int, Int, Int) {
  (@days_from_issue > 14, -@size, @days_from_issue, -@letters)
}

// Removes the dates that have a day.
fn without_days(all: [Text], issue: Date) -> List<Text> {
  var spans = List<Span>()
  for at in 0..all.size {
    for size in 1..=min(3, all.size - at) {
      span = all[at..at + size]
      letters = span.sum(word => word.size)
      for date in possible_dates(span, issue) {
        days_from_issue = time.days_between(date, issue).abs()
        spans.push(Span { at, size, letters, days_from_issue })
      }
    }
  }

  best = spans.min_by(span => span.rank()) else return copy all
  without_days(all[..best.at], issue) + without_days(all[best.at + best.size..], issue)
}

fn is_year(word: Str, issue: Date) -> Bool {
  word.size == 4 and year_of(word) is some(year) and is_likely_year(year, issue)
}

// Tests for the issue's month or one next to it, written with two digits as in 2027-01.
fn is_month_number(word: Str, issue: Date) -> Bool {
  [-1, 0, 1].any(step => issue.plus_months(step) is some(date) and word == date.month.zero_pad(2))
}

// Returns the words of a file's name without its dates, months and years. Other numbers stay, so
// that "reading 1" and "reading 2" are two pieces.
pub fn strip(name: Str, issue: Date) -> List<Text> {
  rest = without_days(date_words(name), issue)
  var kept = List<Text>()
  for at, word in rest {
    is_beside_year = [at - 1, at + 1].any(side => rest.get(side) is some(w) and is_year(w, issue))
    if named_month(word) is not none or is_year(word, issue) { continue }
    if is_beside_year and is_month_number(word, issue) { continue }
    kept.push(word)
  }

  kept
}
