// How a date is written, in the name of either a folder or a file.
import time { Date }
import ./words { Word }

pub type Order = day_first | month_first | year_first

// Each month's names in English and Samoan, in full and shortened.
const month_names: [Str] = [
  "january jan ianuari",
  "february feb fepuari",
  "march mar mati",
  "april apr aperila",
  "may me",
  "june jun iuni",
  "july jul iulai",
  "august aug aokuso aukuso",
  "september sep sept setema",
  "october oct oketopa",
  "november nov novema",
  "december dec tesema",
]

pub fn named_month(word: Str) -> Int? {
  month_names.find_where(names => names.words().has(word)).map(at => at + 1)
}

fn month_of(word: Str) -> Int? { named_month(word) else words.small_number(word) }

pub fn year_of(word: Str) -> Int? {
  number = try word.to_int()
  if word.size == 2 { return 2000 + number }
  if word.size == 4 and 1900 <= number <= 2099 { number } else { none }
}

pub fn date_of(year: Str, month: Str, day: Str) -> Date? {
  Date.of(try year_of(year), try month_of(month), try words.small_number(day))
}

// Reads three words, or one number such as 20270110, as a date with its year.
pub fn whole_date(span: [Text], order: Order) -> Date? {
  match span {
    [a, b, c] => date_in_order(a, b, c, order)
    [packed] if packed.size is 6 | 8 and packed.to_int() is not none => {
      cut = if order == :year_first { packed.size - 4 } else { 2 }
      date_in_order(packed[..cut], packed[cut..cut + 2], packed[cut + 2..], order)
    }
    else => none
  }
}

fn date_in_order(a: Str, b: Str, c: Str, order: Order) -> Date? {
  match order {
    :day_first => date_of(year: c, month: b, day: a)
    :month_first => date_of(year: c, month: a, day: b)
    :year_first => date_of(year: a, month: b, day: c)
  }
}

pub fn is_month_at(all: [Word], at: Int) -> Bool {
  all.get(at) is some(word) and named_month(word.text) is not none
}

pub fn number_at(all: [Word], at: Int) -> Int? { words.small_number(try all.get(at)?.text) }

// Returns a name's words, but for those that would break up a date or be taken for part of one.
pub fn date_words(name: Str) -> List<Word> {
  all = words.split(name)
  var kept = List<Word>(), at = 0
  while at < all.size {
    is_before_month = is_month_at(all, at + 1)
    is_before_day = number_at(all, at + 1) is not none
    is_after_date = is_month_at(all, at - 1) or (at > 0 and all[at - 1].text[0].is_digit())
    match all[at].text {
      // As in "10th of January", which has "o" in Samoan.
      "of" | "o" if is_before_month => at += 1

      // "10 to 16" is read as "10-16".
      "to" if is_after_date and (is_before_day or is_before_month) => {
        kept.push(Word { ..all[at + 1], gap: "-" })
        at += 2
      }

      // "v2 January" is a version, and not a day.
      "v" if is_before_day and all[at + 1].gap == "" and is_month_at(all, at + 2) => at += 2
      else => {
        kept.push(all[at])
        at += 1
      }
    }
  }

  kept
}

// A date with its year, which begins at the word `at` of a name.
pub data Candidate { at: Size, letters: Int, date: Date }

// Returns every such date that a name could have. At each word, the `usual` order comes first.
pub fn candidates_in(name: [Word], usual: Order) -> List<Candidate> {
  all = words.texts(name)
  var candidates = List<Candidate>()
  for at in 0..all.size {
    for size in [3, 1] {
      span = all[at..].first_items(size)
      for order in [usual, :day_first, :month_first, :year_first] {
        date = whole_date(span, order) else continue
        candidates.push(Candidate { at, letters: span.sum(word => word.size), date })
      }
    }
  }

  candidates
}

pub fn has_whole_date(all: [Word]) -> Bool { not candidates_in(all, :day_first).is_empty() }

// A week's range has five to eight days, so its last is this many after its first.
pub const range_lengths = [4, 5, 6, 7]

// These two are meant to differ. A folder's range may have any dash, with or without spaces. A
// file's has a bare hyphen or en dash, and in its name " - " sets off a title.
pub fn is_folder_range_dash(gap: Str) -> Bool { gap.chars.any(char => char is '-' | '–' | '—') }

pub fn is_file_range_dash(gap: Str) -> Bool { gap is "-" | "–" }
