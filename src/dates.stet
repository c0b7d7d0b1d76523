// Reads the dates that people put in the names of folders.
import time { Date }
import ./words

type Order = day_first | month_first | year_first

// Each month's names in English and Samoan, in full and shortened.
const month_names: [Str] = [
  "january jan ianuari",
  "february feb fepuari",
  "march mar mati",
  "april apr aperila",
  "may me",
  "june jun iuni",
  "july jul iulai",
  "august aug aokuso aukuso",
  "september sep sept setema",
  "october oct oketopa",
  "november nov novema",
  "december dec tesema",
]

fn named_month(word: Str) -> Int? {
  month_names.find_where(names => names.words().has(word)).map(at => at + 1)
}

fn month_of(word: Str) -> Int? { named_month(word) else words.small_number(word) }

fn year_of(word: Str) -> Int? {
  number = try word.to_int()
  if word.size == 2 { return 2000 + number }
  if word.size == 4 and 1900 <= number <= 2099 { number } else { none }
}

fn date_of(year: Str, month: Str, day: Str) -> Date? {
  Date.of(try year_of(year), try month_of(month), try words.small_number(day))
}

// Reads three words, or one number such as 20270110, as a date with its year.
fn whole_date(span: [Text], order: Order) -> Date? {
  match span {
    [a, b, c] => date_in_order(a, b, c, order)
    [packed] if packed.size is 6 | 8 and packed.to_int() is not none => {
      cut = if order == :year_first { packed.size - 4 } else { 2 }
      date_in_order(packed[..cut], packed[cut..cut + 2], packed[cut + 2..], order)
    }
    else => none
  }
}

fn date_in_order(a: Str, b: Str, c: Str, order: Order) -> Date? {
  match order {
    :day_first => date_of(year: c, month: b, day: a)
    :month_first => date_of(year: c, month: a, day: b)
    :year_first => date_of(year: a, month: b, day: c)
  }
}

// Returns a name's words, but for the "of" in "10th of January", which is "o" in Samoan.
fn date_words(name: Str) -> List<Text> {
  all = words.split(name)
  var kept = List<Text>()
  for at, word in all {
    is_before_month = all.get(at + 1) is some(next) and named_month(next) is not none
    if not (word is "of" | "o" and is_before_month) { kept.push(word) }
  }

  kept
}

// Returns the date in a folder's name. `usual` settles one that could be read in several orders.
fn folder_date(name: Str, usual: Order) -> Date? {
  all = date_words(name)
  var best: (Int, Date)? = none
  for at in 0..all.size {
    for size in [3, 1] {
      span = all[at..].first_items(size)
      for order in [usual, :day_first, :month_first, :year_first] {
        date = whole_date(span, order) else continue

        // The longer spelling wins, so that "No 12 10-01-2027" isn't 12 October 2001.
        length = span.sum(word => word.size)
        if best is not some((longest, _)) or length > longest { best = (length, date) }
      }
    }
  }

  best.map(((_, date)) => date)
}

// Counts the dates that are a week after another.
fn weekly_steps(dates: [Date?]) -> Int {
  days = Set.of(dates.filter_map(date => date.map(known => Int(known.day_number()))))
  days.count(day => days.has(day - 7))
}

// Returns the date in each name, or none if it has no date. 03-01-2027 may be in January or in
// March, so this picks the order that puts the most folders a week apart, and day first on a tie.
pub fn of_folders(names: [Text]) -> List<Date?> {
  readings = Order.all.map(order => names.map(name => folder_date(name, order)))
  readings.min_by(dates => -weekly_steps(dates)) else panic("there's always an order")
}
