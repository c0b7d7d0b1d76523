// Finds a week's range of days in the name of a folder, as in "Jan 4 - 10, 2027".
import time { Date }
import ./dates { Order, is_folder_range_dash, named_month, range_lengths, whole_date, year_of }
import ./words { Word }

data Week { first: Date, last: Date }

// `weeks` has each that the range could be, likeliest first, since "2027 Dec 28 - Jan 3" may begin
// or end in that year. With a short year, "Jan-20-27 12" may also be a date and a number.
pub type DayRange { weeks: List<Week>, has_short_year: Bool = false } where weeks.size > 0

// How to read an archive's ranges, where there's any doubt.
pub type Guess = likeliest | other_year | date_and_number

// Few dates happen to look like ranges. So if most of the folders do, that's what they are.
pub fn guesses(found: [DayRange?]) -> List<Guess> {
  are_usual = 2 * found.count(range => range is not none) > found.size
  Guess.all.filter(guess => not (are_usual and guess == :date_and_number))
}

// `plain` is the folder's date if it has no range. It's never taken if it's the range's first day.
pub fn DayRange.date(self, guess: Guess, plain: Date?) -> Date? {
  match guess {
    :other_year if @weeks.size > 1 => @weeks[1].last
    :date_and_number if @has_short_year and plain != @weeks[0].first => plain
    else => @weeks[0].last
  }
}

// As in "2027-01-04 to 2027-01-10".
fn of_whole_dates(all: [Word]) -> DayRange? {
  texts = words.texts(all)
  for at, word in all {
    if word.text != "to" and not is_folder_range_dash(word.gap) { continue }
    rest = if word.text == "to" { texts[at + 1..] } else { texts[at..] }
    for size in [3, 1] {
      for order in Order.all {
        first = whole_date(texts[..at].last_items(size), order) else continue
        last = whole_date(rest.first_items(size), order) else continue
        if range_lengths.has(time.days_between(first, last)) {
          return DayRange { weeks: [Week { first, last }] }
        }
      }
    }
  }

  none
}

// One end of a range, which may leave its month to the other.
data End { day: Int, month: Int? }

fn end_of(span: [Word]) -> End? {
  match words.texts(span) {
    [day] => End { day: try words.small_number(day), month: none }
    [a, b] => End {
      day: try (words.small_number(a) else words.small_number(b)),
      month: try (named_month(a) else named_month(b)),
    }
    else => none
  }
}

// Reads "Jan 4-10", "4-10 Jan" or "Dec 28 - Jan 3", but not "20-Jan-27".
fn ends_of(days: [Word]) -> (End, End)? {
  dash = match days.map(word => named_month(word.text) is not none) {
    [false, false, true] => 1
    [true, false, false] | [_, _, _, _] => 2
    else => return none
  }

  if not is_folder_range_dash(days[dash].gap) { return none }
  (try end_of(days[..dash]), try end_of(days[dash..]))
}

fn End.date_in(self, year: Int) -> Date? { Date.of(year, try @month, @day) }

fn End.fits(self, date: Date) -> Bool {
  @day == date.day and (@month is none or @month == date.month)
}

// Returns the weeks with these ends that begin or end in `year`, the earlier first.
fn weeks_in(year: Int, from: End, until: End) -> List<Week> {
  var weeks = List<Week>()
  for near in year - 1..=year + 1 {
    for length in range_lengths {
      first = (from.date_in(near) else until.date_in(near)?.plus_days(-length)) else continue
      last = first.plus_days(length) else continue
      if from.fits(first) and until.fits(last) and first.year <= year <= last.year {
        weeks.push(Week { first, last })
      }
    }
  }

  weeks
}

// Tests for a number that's neither a day nor a year, as in "10.30", "10am", "10th Sunday" or
// "No 10".
fn is_other_number(all: [Word], at: Size) -> Bool {
  if words.small_number(all[at].text) is none { return false }
  if all.get(at - 1) is some(label) and label.text is "week" | "issue" | "no" { return true }
  next = all.get(at + 1) else return false
  next.text is "am" | "pm"
    or (next.gap is "." | ":" and words.small_number(next.text) is not none)
    or (next.text == "sunday" and all[at].text.to_int() is none)
}

// Returns the places of the words that may be the year of the days in `start..end`, likeliest
// first. A year of two digits has to be next to them, and gives way to one of four.
fn year_places(all: [Word], start: Size, end: Size) -> List<Int> {
  beside: List<Int> = [end, start - 1]
  places = (beside + List.filled_by(all.size, at => at)).filter(at => {
    all.get(at) is some(word) and year_of(word.text) is not none and not is_other_number(all, at)
  })

  at = places.first_where(place => all[place].text.size == 4)
    else return beside.filter(place => places.has(place))

  // It's another date's in "2027-05-09 June roster", and in "Jan 4-10 notices, 3 Jan 2027".
  is_tied = at == start - 1
    and all[start..start + 2].all(word => word.gap == "-" and word.text[0].is_digit())
  if is_tied or (at > end and dates.has_whole_date(all[end..])) { [] } else { [at] }
}

// Reads the words in `start..end` as a range of days that names its month, and has a year besides.
fn of_days(all: [Word], start: Size, end: Size) -> DayRange? {
  (from, until) = try ends_of(all[start..end])
  if is_other_number(all, end - 1) { return none }

  // Unless a year follows, "Jan 31 - 5" is likelier to be a date and a number.
  needs_year_after = until.month is none and until.day < from.day
  places = year_places(all, start, end).filter(at => at == end or not needs_year_after)
  var weeks = List<Week>()
  for at in places {
    found = weeks_in(try year_of(all[at].text), from, until)
    weeks.append(if at < start { found.reversed() } else { found })
  }

  if weeks.is_empty() { return none }
  DayRange { weeks, has_short_year: all[places[0]].text.size == 2 }
}

pub fn find(all: [Word]) -> DayRange? {
  if of_whole_dates(all) is some(range) { return range }
  for start in 0..all.size {
    for end in [start + 4, start + 3] {
      if end > all.size { continue }
      range = of_days(all, start, end) else continue

      // "3 Jan 2027 (notices for Jan 4-10)" has a date of its own.
      return if dates.has_whole_date(all[..start]) { none } else { range }
    }
  }

  none
}
