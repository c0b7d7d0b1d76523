import ./samples { ranges, samoan_months, short_month, sunday }

const issue = Date { year: 2027, month: 1, day: 10 }

fn stripped(name: Str, date: Date = issue) -> Text { words.texts(strip(name, date)).join(" ") }

test "dates are stripped from a file's name" {
  date = each(
    "2027-01-10",
    "20270110",
    "10.1.27",
    "01-10-2027",
    "10Jan",
    "Jan 10th",
    "10 Ianuari 2027",
    "10-01",
    "0110",
    "January",
    "Jan 2027",
    "2027-01",
    "3-1",
    "27 Dec",
    "2024-06-02",
  )
  expect stripped(each("notices {date}", "{date}_notices")) == "notices"
}

test "every month is stripped in Samoan, in English and shortened" {
  at = each(0..12)
  month = each(samoan_months[at], time.month_names[at], time.month_names[at][..3])
  expect stripped("birthdays {month}") == "birthdays"
}

test "two bare numbers are a date only in the week up to the issue" {
  expect stripped(each("notices 03-01", "notices 10-01")) == "notices"
  name = each("notices 02 01", "notices 11 01")
  expect stripped(name) == name
}

test "numbers that aren't dates stay" {
  name = each("reading 1", "hymn 245", "john 3 16", "pages 1 2", "img 4410", "psalm 23")
  expect stripped(name) == name
}

test "a piece's number isn't a month, unless it's tied to a year" {
  expect stripped(each("roster 1 2027", "roster-1-2027", "roster 2027-1")) == "roster 1"
  expect stripped("1st reading 2027") == "1st reading"
  expect stripped("reading 1st 2027") == "reading 1st"
}

test "a month's name wins over two numbers that make the same date" {
  expect stripped("reading 1 1 January", Date { year: 2027, month: 1, day: 1 }) == "reading 1"
}

test "a piece's number is told from the date beside it, on every day of a year" {
  gap = each(" ", "-", " - ")
  for date in Date { year: 2027, month: 1, day: 1 }.through(Date {
    year: 2027,
    month: 12,
    day: 31,
  }) {
    (day, month) = (date.day, time.month_names[date.month - 1])
    spellings: List<Text> = [
      "{date}",
      "{day}-{date.month}-2027",
      "{date.month}-{day}-27",
      "{day} {month}",
      "{month} {day}",
      "{month} {day} 2027",
    ]
    for written in spellings {
      for number in 1..=3 {
        name = "reading {number}{gap}{written}"
        expect (name, stripped(name, date)) == (name, "reading {number}")
      }
    }
  }
}

test "a week's range of days is stripped, in every week of six years" {
  (start, length) = each((0, 6), (0, 7), (1, 4))
  for number in 0..6 * 53 {
    first = sunday(number).plus_days(start) else panic("it's near")
    last = first.plus_days(length) else panic("it's near")
    for range in ranges(first, last, ["-", "–", " to "]) {
      for (name, rest) in [
        ("roster {range}", "roster"),
        ("team 1 {range}, {last.year}", "team 1"),
      ] {
        expect (name, stripped(name, sunday(number))) == (name, "{rest}")
      }
    }
  }
}

test "unlike a folder's, a file's range has no long dash, and no space beside its dash" {
  expect stripped("roster Jan 10{each("—", " - ", " – ", " -")}16") == "roster 16"
}

test "a range has five to eight days" {
  (last, rest) = each((13, "roster 13"), (14, "roster"), (17, "roster"), (18, "roster 18"))
  expect stripped("roster Jan 10-{last}") == rest
}

test "a range over New Year may give both years" {
  expect stripped("roster 27 Dec 2026 to 2 Jan 2027") == "roster"
}

test "a month is stripped however it's written, in every week of six years" {
  for number in 0..6 * 53 {
    date = sunday(number)
    (month, padded, year) = (date.month, date.month.zero_pad(2), date.year)
    spellings: List<Text> = [
      "{year}{padded}",
      "{padded}{year}",
      "{year}-{padded}",
      "{month}-{year}",
      "{padded}.{year % 100}",
      "{year % 100}-{padded}",
      "{short_month(date)} {year % 100}",
    ]
    for written in spellings {
      expect (written, stripped("birthdays {written}", date)) == (written, "birthdays")
    }
  }
}

test "stripping only removes words" (name: Text, date: Date) {
  expect strip(name, date).all(word => words.texts(words.split(name)).has(word.text))
}
