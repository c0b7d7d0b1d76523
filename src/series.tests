import ./samples { issue_of, past_of }

// Returns the series that each file of the last week is in, or "-" if it's in none.
fn series_in(weeks: [Str]) -> Text {
  catalog = find(past_of(weeks[..weeks.size - 1]))
  files = issue_of(weeks.size - 1, weeks[weeks.size - 1]).files
  files.map(file => catalog.series_of(file)?.spelling else "-").join(", ")
}

test "loose names with one lead are a series if together they're weekly" {
  now = "sermon(peace)=d sermon=d sermon_peace=d sermon(peace)sm=d youth/sermon(peace)=d"
  expect series_in(["sermon(hope)=a", "sermon=b", "sermon(joy)=c", now])
    == "sermon, sermon, -, -, -"
}

test "too few titles are no series, and an empty one hasn't come" {
  third = each("x=a", "sermon(joy)=", "sermon(joy)sm=c")
  expect series_in(["sermon(hope)=a", "sermon(love)=b", third, "sermon(peace)=d"]) == "-"
  expect series_in(["x=a", "x=a", "note(a)=a note(b)=b note(c)=c", "note(d)=d"]) == "-"
}

test "a series may be monthly" {
  var weeks: List<Str> = List.filled(11, "cover=a")
  weeks[0] = "treasurer(budget)=a"
  weeks[4] = "treasurer(roof)=b"
  weeks[8] = "treasurer(audit)=? cover=a"
  weeks[10] = "treasurer(bank)=d"
  expect series_in(weeks) == "treasurer"
}

test "numbers are dropped only from the names that are still in no series" {
  weeks: [Str] = [
    "reading1(ruth)=a reading2(luke)=a notices397=a",
    "reading1(amos)=b reading2(acts)=b notices398=b reading3(job)=b",
    "reading1(joel)=c reading2(john)=c notices399=c reading4(job)=c",
    "reading1(ezra)=d reading2=d reading3(job)=d notices400(harvest)=d notices=d",
  ]
  expect series_in(weeks) == "reading 1, reading 2, -, notices, notices"
}

test "a name that's weekly never joins a series" {
  weeks = ["a", "b", "c"].map(mark => "report(youth)=a report({mark})=a")
  expect series_in([weeks[0], weeks[1], weeks[2], "report(youth)=d report(d)=d"]) == "-, report"
}

test "half of a pair joins a series" {
  // The pair is in too few issues to be weekly.
  pair = "note(maliu)en=a note(maliu)sm=a"
  with_pair = ["a", "b", "c"].map(mark => "note({mark})en=a {pair}")
  now = "note(maliu)en=a note(f)en=a"
  expect series_in([with_pair[0], with_pair[1], with_pair[2], "note(d)en=a", "note(e)en=a", now])
    == "note (English), note (English)"
}

test "no series forms on the name of a piece that isn't loose" {
  titles = each(["(a)", "(b)", "(c)", "(d)"], ["397", "398", "399", "400"])
  weeks = titles.map(title => "sermon=a sermon{title}=a")
  expect series_in(weeks.map(week => week[..])) == "-, -"
}

test "no series forms on the name of another, or on an empty lead" {
  weeks = ["a", "b", "c", "d"].map(mark => "note({mark})=a note{mark[0] + 100}=a {mark[0] + 100}=a")
  expect series_in(weeks.map(week => week[..])) == "note, -, -"
}

test "folders that don't count neither make a series nor break one" {
  gap = each("!", "", "sermon(love)=?", "~sermon(love)=b", "~sermon=b")
  expect series_in(["sermon(hope)=a", gap, gap, gap, "sermon(joy)=c", "sermon(peace)=d"]) == "-"
  expect series_in(["sermon(a)=a", "sermon(b)=b", "sermon(c)=c", gap, gap, gap, "sermon(d)=d"])
    == "sermon"
}
