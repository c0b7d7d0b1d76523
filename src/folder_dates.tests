import random
import zone
import ./samples { ranges, samoan_months, short_month, sunday }

fn dated(names: [Text]) -> List<Text> {
  of_folders(names).map(date => if date is some(known) { "{known}" } else { "none" })
}

test "a folder's date can be written in many ways" {
  name = each(
    "2027-01-10",
    "2027.1.10",
    "20270110",
    "10-01-2027",
    "10_1_27",
    "10012027",
    "100127",
    "10 Jan 2027",
    "January 10th, 2027",
    "Sunday 10th of January 2027",
    "Aso 10 o Ianuari 2027",
    "Newsletter 2027-01-10 (Epiphany 1)",
    "No 12 10-01-2027",
    "No 12 2027-01-10",
  )
  expect dated([name]) == ["2027-01-10"]
}

test "a name without a whole, real date has none" {
  name = each("", "templates", "2027", "Jan 2027", "10 Jan", "2027-02-30", "99999999")
  expect dated([name]) == ["none"]
}

test "the order of day and month is learned from the other folders" {
  sundays: List<Text> = ["2027-01-03", "2027-01-10"]
  expect dated(["03-01-2027", "10-01-2027"]) == sundays
  expect dated(["01-03-2027", "01-10-2027"]) == sundays
  expect dated(["27-01-03", "27-01-10"]) == sundays
  expect dated(["2027-01-03", "01-10-2027"]) == sundays
}

test "any four Sundays in a row are read right, however their folders are written" {
  style = each(0..5)
  for first in 0..6 * 53 {
    sundays = List.filled_by(4, number => sunday(first + number))
    names = sundays.map(date => {
      (day, month, year) = (date.day.zero_pad(2), date.month.zero_pad(2), date.year % 100)
      spellings: List<Text> = [
        "{day}-{month}-20{year}",
        "{month}-{day}-20{year}",
        "{day}.{month}.{year}",
        "{month}{day}{year}",
        "{year}{month}{day}",
      ]
      spellings[style]
    })

    expect dated(names) == sundays.map(date => "{date}")
  }
}

test "an issue's number or a time beside the date doesn't change it, in any month of six years" {
  (style, gap, extra) = (each(0..4), each("-", "_", " "), each(0..3))
  for first in 0..6 * 53 by 4 {
    sundays = List.filled_by(4, number => sunday(first + number))
    names = sundays.map(date => {
      (day, month, year) = (date.day.zero_pad(2), date.month.zero_pad(2), date.year % 100)
      spellings: List<Text> = [
        "{day} {month} {year}",
        "{month} {day} {year}",
        "{date.day} {date.month} {date.year}",
        "{short_month(date)} {date.day} {year}",
      ]
      written = spellings[style].replace(" ", gap)
      week = (date.day_number() / 7 % 52 + 1).zero_pad(2)
      surroundings: List<Text> = ["Week {week} {written}", "{written} No {week}", "{written} 10.30"]
      surroundings[extra]
    })

    expect (names, dated(names)) == (names, sundays.map(date => "{date}"))
  }
}

// Returns the ways to name a folder for a range of days, with its year on either side or on both.
fn folder_ranges(first: Date, last: Date, dash: Str) -> List<Text> {
  with_one_year = ranges(first, last, [dash]).flat_map(range => {
    spellings: List<Text> = [
      "{range} {last.year}",
      "{range}, {last.year % 100}",
      "{first.year} {range}",
      "{first.year % 100} {range}",
      "{first.year} Newsletter No 12 ({range})",
    ]
    spellings
  })

  with_one_year + ["%Y-%m-%d", "%Y%m%d", "%-d %b %y", "%m.%d.%Y"].map(style => {
    [first, last].map(date => zone.format(style, date.start_of_day())).join(dash)
  })
}

test "a folder that's named for a range of days is dated by its last" {
  dash = each("-", "–", " to ", " - ", " – ", " -")
  for number in 0..6 * 53 {
    // Each week is tried with seven days, and with five, six or eight.
    for length in [6, [4, 5, 7][number % 3]] {
      last = sunday(number).plus_days(length) else panic("it's near")
      for name in folder_ranges(sunday(number), last, dash) {
        expect (name, dated([name])[0]) == (name, "{last}")
      }
    }
  }
}

test "a range is dated by its last day, however the other folders are named" (seed: u32) {
  var rng = random.new(seed), names = List<Text>(), expected = List<Text>()
  (start, style, is_mixed) = (rng.below(300), rng.below(100), rng.below(2) == 0)
  for number in start..=start + rng.below(20) {
    last = sunday(number).plus_days(4 + rng.below(4)) else panic("it's near")
    spellings = folder_ranges(sunday(number), last, ["-", " - "][rng.below(2)]) + ["{last}"]
    names.push(spellings[(if is_mixed { rng.below(100) } else { style }) % spellings.size])
    expected.push("{last}")
  }

  expect (names, dated(names)) == (names, expected)
}

test "a range may have spaces around its dash, and its year on either side" {
  name = each(
    "Jan 4 - 10, 2027",
    "Jan 4 – 10, 2027",
    "Jan 4-10 27",
    "2027 Jan 4-10",
    "Jan. 4th — 10th, 2027",
    "4 Ianuari - 10 Ianuari 2027",
    "No 12 Jan 4-10 27",
    "Issue 2027 Jan 4-10",
    "27 Jan 4-10 10.30",
    "2027 Jan 4-10 (12)",
  )
  expect dated([name]) == ["2027-01-10"]
}

test "a range into the next month may name just one, if its year comes last" {
  expect dated([each("Mar 29 - 4, 2027", "29 - 4 Apr 2027")]) == ["2027-04-04"]
}

test "what only looks like a range keeps its date" {
  (name, date) = each(
    ("Jan-20-27", "2027-01-20"),
    ("Jan 20 - 27", "2027-01-20"),
    ("12 20-Jan-27", "2027-01-20"),
    ("Week 3 Jan-20-27", "2027-01-20"),
    ("Jan-20-27 10.30", "2027-01-20"),
    ("2027 Jan 3 - 6", "2027-01-03"),
    ("2027 Jan 3 - 11", "2027-01-03"),
    ("2027 Jan 3 - 10.30", "2027-01-03"),
    ("2027 Jan 3 - 10am", "2027-01-03"),
    ("2027 Jun 6 - 10th Sunday", "2027-06-06"),
    ("2027 Jan 31 - 5", "2027-01-31"),
    ("10 Jan 27 - 2.30", "2027-01-10"),
    ("3 Jan 2027 (Jan 4-10)", "2027-01-03"),
    ("Jan 4-10 notices, 3 Jan 2027", "2027-01-03"),
    ("2027-05-09 June roster", "2027-05-09"),
  )
  expect dated([name]) == [date]
}

test "the other folders tell a date and a number from a range with a short year" {
  expect dated(["25 Jul 27 - 30", "01 Aug 27 - 31", "08 Aug 27 - 32"])
    == ["2027-07-25", "2027-08-01", "2027-08-08"]
  expect dated(["Jan-13-27 11", "Jan-20-27 12"]) == ["2027-01-13", "2027-01-20"]
}

test "the other folders tell which year a range over New Year gives" {
  name = each("2026 Dec 28 - Jan 3", "2027 Dec 28 - Jan 3", "Dec 28 - Jan 3, 2026")
  expect dated([name, "2027 Jan 4-10"]) == ["2027-01-03", "2027-01-10"]
}

test "the other folders never date a range by its first day" {
  name = each("2027 Jan 10-16", "27 Jan 10-16", "2027-01-10 - 2027-01-16")
  expect dated(["2026-12-27", "2027-01-03", name])[2] == "2027-01-16"
}

test "no name is too odd to read" (names: List<Text>) { expect dated(names).size == names.size }

test "every month is known in Samoan, in English and shortened" {
  at = each(0..12)
  month = each(samoan_months[at], time.month_names[at], time.month_names[at][..3])
  expect dated(["14 {month} 2027"]) == ["2027-{(at + 1).zero_pad(2)}-14"]
}

test "a folder's words are the same whatever their case, and whatever dates are among them" {
  name = each("NewsLetterJan17 2026", "NEWSLETTER_20260117", "3rd newsletter, 11 to 17 o Me 2026")
  expect other_words(name) == ["newsletter"]
}
