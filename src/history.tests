import ./samples { history_of }

fn rhythm_of(marks: Str) -> Text {
  match rhythm(history_of(marks)) {
    :weekly(tally) => "weekly {tally.hits}/{tally.chances}"
    :monthly(monthly) => "{monthly.week.name} {monthly.in_week.hits}/{monthly.in_week.chances}"
    :occasional => "occasional"
  }
}

test "a weekly piece comes three times in four" {
  expect rhythm_of("aaaa aaaa aaaaa") == "weekly 12/12"
  expect rhythm_of("a.aa a.aa a.aa") == "weekly 9/12"
  expect rhythm_of("a.aa a.aa a.a.") == "occasional"
}

test "a new piece is weekly after three issues" {
  expect rhythm_of(".... .... ...aa") == "occasional"
  expect rhythm_of(".... .... ..aaa") == "weekly 3/3"
}

test "a piece that has stopped is forgotten after four issues" {
  expect rhythm_of("aaaa aaaa aaaaa ...") == "weekly 9/12"
  expect rhythm_of("aaaa aaaa aaaaa ....") == "occasional"
}

test "an empty file hasn't turned up, but one that can't be read has" {
  expect rhythm_of("0000") == "occasional"
  expect rhythm_of("a??a") == "weekly 4/4"
}

test "a monthly piece's week is learned from three months" {
  expect rhythm_of("a... a... .") == "occasional"
  expect rhythm_of("a... a... a....") == "first 3/3"
  expect rhythm_of(".a.. .a.. .a...") == "second 3/3"
  expect rhythm_of("..a. ..a. ..a..") == "third 3/3"
}

test "a month with five Sundays tells the fourth from the last" {
  expect rhythm_of("...a ...a ...a. ...a") == "fourth 4/4"
  expect rhythm_of("...a ...a ....a ...a") == "last 4/4"
}

test "a monthly piece may be late now and then" {
  expect rhythm_of("a... a... .a... a... a....") == "first 4/5"
  expect rhythm_of("a... .a.. .a... a... a....") == "occasional"
}

test "a piece that's common in the other weeks isn't monthly" {
  expect rhythm_of("aa.. a.a. a..a. a.a.") == "occasional"
}

test "no history is no pattern" { expect rhythm_of(each("", "....")) == "occasional" }

test "every date is in one week of its month, or in both the fourth and the last" (date: Date) {
  weeks = Week.all.filter(week => week.has(date))
  expect weeks.size == 1 or weeks == [Week.last, Week.fourth]
}

fn changes_in(marks: Str) -> Tally { changes(versions(history_of(marks))) }

test "changes are counted between the times that a piece could be read" {
  expect changes_in("abbc") == Tally { hits: 2, chances: 3 }
  expect changes_in("a.a0a?b") == Tally { hits: 1, chances: 3 }
  expect changes_in(each("", "a", ".a.")) == Tally { hits: 0, chances: 0 }
}

test "only the latest changes count" {
  expect changes_in("abcdefgh zzzzzzzzzzzzz") == Tally { hits: 0, chances: 12 }
}

test "togetherness is counted over the latest issues that had either piece" {
  expect togetherness(history_of("a..b.c0"), history_of("a..b..c")) == Tally { hits: 2, chances: 4 }
  expect togetherness(history_of("aaa a.aaaaaaaaaaa"), history_of("... a.aaaaaaaaaaa"))
    == Tally { hits: 12, chances: 12 }
}
