// Reads the dates in the names of folders, and strips them from the names of files.
import time { Date }
import ./day_ranges
import ./words { Word }

pub type Order = day_first | month_first | year_first

// Each month's names in English and Samoan, in full and shortened.
const month_names: [Str] = [
  "january jan ianuari",
  "february feb fepuari",
  "march mar mati",
  "april apr aperila",
  "may me",
  "june jun iuni",
  "july jul iulai",
  "august aug aokuso aukuso",
  "september sep sept setema",
  "october oct oketopa",
  "november nov novema",
  "december dec tesema",
]

pub fn named_month(word: Str) -> Int? {
  month_names.find_where(names => names.words().has(word)).map(at => at + 1)
}

fn month_of(word: Str) -> Int? { named_month(word) else words.small_number(word) }

pub fn year_of(word: Str) -> Int? {
  number = try word.to_int()
  if word.size == 2 { return 2000 + number }
  if word.size == 4 and 1900 <= number <= 2099 { number } else { none }
}

fn date_of(year: Str, month: Str, day: Str) -> Date? {
  Date.of(try year_of(year), try month_of(month), try words.small_number(day))
}

// Reads three words, or one number such as 20270110, as a date with its year.
pub fn whole_date(span: [Text], order: Order) -> Date? {
  match span {
    [a, b, c] => date_in_order(a, b, c, order)
    [packed] if packed.size is 6 | 8 and packed.to_int() is not none => {
      cut = if order == :year_first { packed.size - 4 } else { 2 }
      date_in_order(packed[..cut], packed[cut..cut + 2], packed[cut + 2..], order)
    }
    else => none
  }
}

fn date_in_order(a: Str, b: Str, c: Str, order: Order) -> Date? {
  match order {
    :day_first => date_of(year: c, month: b, day: a)
    :month_first => date_of(year: c, month: a, day: b)
    :year_first => date_of(year: a, month: b, day: c)
  }
}

fn is_month_at(all: [Word], at: Int) -> Bool {
  all.get(at) is some(word) and named_month(word.text) is not none
}

fn number_at(all: [Word], at: Int) -> Int? { words.small_number(try all.get(at)?.text) }

// Returns a name's words, but for those that would break up a date or be taken for part of one.
fn date_words(name: Str) -> List<Word> {
  all = words.split(name)
  var kept = List<Word>(), at = 0
  while at < all.size {
    is_before_month = is_month_at(all, at + 1)
    is_before_day = number_at(all, at + 1) is not none
    is_after_date = is_month_at(all, at - 1) or (at > 0 and all[at - 1].text[0].is_digit())
    match all[at].text {
      // As in "10th of January", which has "o" in Samoan.
      "of" | "o" if is_before_month => at += 1

      // "10 to 16" is read as "10-16".
      "to" if is_after_date and (is_before_day or is_before_month) => {
        kept.push(Word { ..all[at + 1], gap: "-" })
        at += 2
      }

      // "v2 January" is a version, and not a day.
      "v" if is_before_day and all[at + 1].gap == "" and is_month_at(all, at + 2) => at += 2
      else => {
        kept.push(all[at])
        at += 1
      }
    }
  }

  kept
}

// Tests whether a week's range of days begins at this word, as in "10-16 Jan" or "Jan 11-15".
fn is_range_at(all: [Word], at: Int) -> Bool {
  (some(first), some(last)) = (number_at(all, at), number_at(all, at + 1)) else return false
  all[at + 1].gap is "-" | "–"
    and 4 <= last - first <= 7
    and (is_month_at(all, at - 1) or is_month_at(all, at + 2))
}

// Which date is meant, in a name such as "No 12 10-01-27" that could have several.
type Pick = longest | first | last

data Candidate { at: Size, letters: Int, date: Date }

// Returns the date in a folder's name. `usual` settles one that could be read in several orders.
fn folder_date(name: [Word], usual: Order, pick: Pick) -> Date? {
  all = words.texts(name)
  var candidates = List<Candidate>()
  for at in 0..all.size {
    for size in [3, 1] {
      span = all[at..].first_items(size)
      for order in [usual, :day_first, :month_first, :year_first] {
        date = whole_date(span, order) else continue
        candidates.push(Candidate { at, letters: span.sum(word => word.size), date })
      }
    }
  }

  best = candidates.min_by(candidate => match pick {
    :longest => -candidate.letters
    :first => candidate.at
    :last => -candidate.at
  })

  best?.date
}

pub fn has_whole_date(all: [Word]) -> Bool { folder_date(all, :day_first, :first) is not none }

// Counts the dates that are a week after another.
fn weekly_steps(dates: [Date?]) -> Int {
  days = Set.of(dates.filter_map(date => date.map(known => Int(known.day_number()))))
  days.count(day => days.has(day - 7))
}

// Returns the date in each name, or none if it has no date. 03-01-2027 may be in January or in
// March, so this takes the reading that puts the most folders a week apart. On a tie, that's the
// last day of any range, or else the longest date in each name, day first.
pub fn of_folders(names: [Text]) -> List<Date?> {
  split = names.map(name => date_words(name))
  found = split.map(name => day_ranges.find(name))
  plain_readings = Pick.all.flat_map(
    pick => Order.all.map(order => split.map(name => folder_date(name, order, pick)))
  )
  readings = day_ranges.guesses(found).flat_map(guess => plain_readings.map(plain => {
    List.filled_by(names.size, at => if found[at] is some(range) {
      range.date(guess, plain[at])
    } else {
      plain[at]
    })
  }))

  readings.min_by(dates => -weekly_steps(dates)) else panic("there's always an order")
}

// Returns the words of a folder's name, but for its dates and numbers. Case makes no difference, so
// "NewsLetter" is one word.
pub fn other_words(name: Str) -> List<Text> {
  var kept = List<Text>(), follows_kept = false
  for word in date_words(name) {
    is_kept = not word.text[0].is_digit() and named_month(word.text) is none
    if is_kept and follows_kept and word.gap == "" {
      kept[kept.size - 1].add(word.text)
    } else if is_kept {
      kept.push(word.text)
    }

    follows_kept = is_kept
  }

  kept
}

// Reads a day and a month with no year, as each date around `issue` that they could stand for.
fn yearless_dates(a: Str, b: Str, issue: Date) -> List<Date> {
  var dates = List<Date>()
  for year in issue.year - 1..=issue.year + 1 {
    for (day, month) in [(a, b), (b, a)] {
      if date_of("{year}", month, day) is some(date) { dates.push(date) }
    }
  }

  dates
}

// Two numbers may as well be a verse or some pages. So they're a date only in the week up to the
// issue, and two single digits, as in "pages 1-2", only on the day of this issue or the last.
fn is_likely_date(a: Str, b: Str, date: Date, issue: Date) -> Bool {
  if named_month(a) is not none or named_month(b) is not none { return true }
  days_before = time.days_between(date, issue)
  if a.size + b.size == 2 { days_before is 0 | 7 } else { 0 <= days_before <= 7 }
}

fn is_likely_year(year: Int, issue: Date) -> Bool { (year - issue.year).abs() <= 10 }

// Returns every date that these words could be, in the name of one of an issue's files.
fn possible_dates(span: [Text], issue: Date) -> List<Date> {
  (a, b) = match span {
    [first, second] => (first[..], second[..])
    [packed] if packed.size == 4 and packed.to_int() is not none => (packed[..2], packed[2..])
    else => {
      dates = Order.all.filter_map(order => whole_date(span, order))
      return dates.filter(date => is_likely_year(date.year, issue))
    }
  }

  yearless_dates(a, b, issue).filter(date => is_likely_date(a, b, date, issue))
}

data Span { at: Size, size: Size, letters: Int, days_from_issue: Int }

// Where two dates overlap, as in "reading 1 Jan 10", the lower rank is the likelier.
fn Span.rank(self) -> (Bool, Int, Int, Int) {
  (@days_from_issue > 14, -@size, @days_from_issue, -@letters)
}

// Cuts each range of days down to its first, which leaves an ordinary date.
fn without_range_ends(all: [Word], issue: Date) -> List<Word> {
  var kept = List<Word>()
  for at, word in all {
    // In the issue of 7 January, "reading 1-7 Jan" is likelier to be the first reading.
    is_numbered = number_at(all, at - 1) is some(1..=3)
      and number_at(all, at) == issue.day
      and is_month_at(all, at + 1)
    if is_numbered or not is_range_at(all, at - 1) { kept.push(word) }
  }

  kept
}

// Removes the dates that have a day.
fn without_days(all: [Word], issue: Date) -> List<Word> {
  var spans = List<Span>()
  for at in 0..all.size {
    for size in 1..=min(3, all.size - at) {
      span = words.texts(all[at..at + size])
      letters = span.sum(word => word.size)
      for date in possible_dates(span, issue) {
        days_from_issue = time.days_between(date, issue).abs()
        spans.push(Span { at, size, letters, days_from_issue })
      }
    }
  }

  best = spans.min_by(span => span.rank()) else return copy all
  without_days(all[..best.at], issue) + without_days(all[best.at + best.size..], issue)
}

fn is_year(word: Str, issue: Date) -> Bool {
  word.size == 4 and year_of(word) is some(year) and is_likely_year(year, issue)
}

// Tests for the issue's month or one next to it, with its year.
fn is_month_and_year(month: Str, year: Str, issue: Date) -> Bool {
  [-1, 0, 1].filter_map(step => issue.plus_months(step)).any(date => {
    (named_month(month) else month.to_int()) == date.month
      and (year_of(year) == date.year or is_year(year, issue))
  })
}

// Tests for such a month as one word, as in 202701.
fn is_packed_month(word: Str, issue: Date) -> Bool {
  word.size == 6
    and word.to_u64() is not none
    and (is_month_and_year(word[4..], word[..4], issue)
      or is_month_and_year(word[..2], word[2..], issue))
}

// Tests whether this word and the next are such a month, as in "2027-01", "01.27" or "Jan 27". One
// digit is a month in "roster 1-2027", but is likelier to be the piece's number in "roster 1 2027".
fn is_month_and_year_at(all: [Word], at: Int, issue: Date) -> Bool {
  (some(a), some(b)) = (all.get(at), all.get(at + 1)) else return false
  is_tied = b.text.size == 4 and b.gap is "-" | "." | "_" and b.gap != a.gap
  ((a.text.size > 1 or is_tied) and is_month_and_year(a.text, b.text, issue))
    or (b.text.size > 1 and is_month_and_year(b.text, a.text, issue))
}

// Returns the words of a file's name without its dates, months and years. Other numbers stay, so
// that "reading 1" and "reading 2" are two pieces.
pub fn strip(name: Str, issue: Date) -> List<Word> {
  rest = without_days(without_range_ends(date_words(name), issue), issue)
  var kept = List<Word>()
  for at, word in words.texts(rest) {
    if named_month(word) is not none or is_year(word, issue) or is_packed_month(word, issue) {
      continue
    }

    if [at - 1, at].any(start => is_month_and_year_at(rest, start, issue)) { continue }
    kept.push(rest[at])
  }

  kept
}
