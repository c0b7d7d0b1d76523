// Strips the dates from the name of a file.
import time { Date }
import ./dates {
  Order, date_of, date_words, is_month_at, named_month, number_at, whole_date, year_of,
}
import ./words { Word }

// Reads a day and a month with no year, as each date around `issue` that they could stand for.
fn yearless_dates(a: Str, b: Str, issue: Date) -> List<Date> {
  var found = List<Date>()
  for year in issue.year - 1..=issue.year + 1 {
    for (day, month) in [(a, b), (b, a)] {
      if date_of("{year}", month, day) is some(date) { found.push(date) }
    }
  }

  found
}

// Two numbers may as well be a verse or some pages. So they're a date only in the week up to the
// issue, and two single digits, as in "pages 1-2", only on the day of this issue or the last.
fn is_likely_date(a: Str, b: Str, date: Date, issue: Date) -> Bool {
  if named_month(a) is not none or named_month(b) is not none { return true }
  days_before = time.days_between(date, issue)
  if a.size + b.size == 2 { days_before is 0 | 7 } else { 0 <= days_before <= 7 }
}

fn is_likely_year(year: Int, issue: Date) -> Bool { (year - issue.year).abs() <= 10 }

// Returns every date that these words could be, in the name of one of an issue's files.
fn possible_dates(span: [Text], issue: Date) -> List<Date> {
  (a, b) = match span {
    [first, second] => (first[..], second[..])
    [packed] if packed.size == 4 and packed.to_int() is not none => (packed[..2], packed[2..])
    else => {
      found = Order.all.filter_map(order => whole_date(span, order))
      return found.filter(date => is_likely_year(date.year, issue))
    }
  }

  yearless_dates(a, b, issue).filter(date => is_likely_date(a, b, date, issue))
}

data Span { at: Size, size: Size, letters: Int, days_from_issue: Int }

// Where two dates overlap, as in "reading 1 Jan 10", the lower rank is the likelier.
fn Span.rank(self) -> (Bool, Int, Int, Int) {
  (@days_from_issue > 14, -@size, @days_from_issue, -@letters)
}

// Tests whether a week's range of days begins at this word, as in "10-16 Jan" or "Jan 11-15".
fn is_range_at(all: [Word], at: Int) -> Bool {
  (some(first), some(last)) = (number_at(all, at), number_at(all, at + 1)) else return false
  dates.is_file_range_dash(all[at + 1].gap)
    and dates.range_lengths.has(last - first)
    and (is_month_at(all, at - 1) or is_month_at(all, at + 2))
}

// Cuts each range of days down to its first, which leaves an ordinary date.
fn without_range_ends(all: [Word], issue: Date) -> List<Word> {
  var kept = List<Word>()
  for at, word in all {
    // In the issue of 7 January, "reading 1-7 Jan" is likelier to be the first reading.
    is_numbered = number_at(all, at - 1) is some(1..=3)
      and number_at(all, at) == issue.day
      and is_month_at(all, at + 1)
    if is_numbered or not is_range_at(all, at - 1) { kept.push(word) }
  }

  kept
}

// Removes the dates that have a day.
fn without_days(all: [Word], issue: Date) -> List<Word> {
  var spans = List<Span>()
  for at in 0..all.size {
    for size in 1..=min(3, all.size - at) {
      span = words.texts(all[at..at + size])
      letters = span.sum(word => word.size)
      for date in possible_dates(span, issue) {
        days_from_issue = time.days_between(date, issue).abs()
        spans.push(Span { at, size, letters, days_from_issue })
      }
    }
  }

  best = spans.min_by(span => span.rank()) else return copy all
  without_days(all[..best.at], issue) + without_days(all[best.at + best.size..], issue)
}

fn is_year(word: Str, issue: Date) -> Bool {
  word.size == 4 and year_of(word) is some(year) and is_likely_year(year, issue)
}

// Tests for the issue's month or one next to it, with its year.
fn is_month_and_year(month: Str, year: Str, issue: Date) -> Bool {
  [-1, 0, 1].filter_map(step => issue.plus_months(step)).any(date => {
    (named_month(month) else month.to_int()) == date.month
      and (year_of(year) == date.year or is_year(year, issue))
  })
}

// Tests for such a month as one word, as in 202701.
fn is_packed_month(word: Str, issue: Date) -> Bool {
  word.size == 6
    and word.to_u64() is not none
    and (is_month_and_year(word[4..], word[..4], issue)
      or is_month_and_year(word[..2], word[2..], issue))
}

// Tests whether this word and the next are such a month, as in "2027-01", "01.27" or "Jan 27". One
// digit is a month in "roster 1-2027", but is likelier to be the piece's number in "roster 1 2027".
fn is_month_and_year_at(all: [Word], at: Int, issue: Date) -> Bool {
  (some(a), some(b)) = (all.get(at), all.get(at + 1)) else return false
  is_tied = b.text.size == 4 and b.gap is "-" | "." | "_" and b.gap != a.gap
  ((a.text.size > 1 or is_tied) and is_month_and_year(a.text, b.text, issue))
    or (b.text.size > 1 and is_month_and_year(b.text, a.text, issue))
}

// Returns the words of a file's name without its dates, months and years. Other numbers stay, so
// that "reading 1" and "reading 2" are two pieces.
pub fn strip(name: Str, issue: Date) -> List<Word> {
  rest = without_days(without_range_ends(date_words(name), issue), issue)
  var kept = List<Word>()
  for at, word in words.texts(rest) {
    if named_month(word) is not none or is_year(word, issue) or is_packed_month(word, issue) {
      continue
    }

    if [at - 1, at].any(start => is_month_and_year_at(rest, start, issue)) { continue }
    kept.push(rest[at])
  }

  kept
}
