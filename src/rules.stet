// The terms that the claims about a piece's history are written in. They repeat README.md's table,
// numbers and all, so that a slip in the code can't change them too.
import ./history { Holding, Sighting, Week }

pub spec fn is_there(holding: Holding) -> Bool { holding is not :absent | :empty }

spec fn latest<T: Exact>(all: [T], count: Size) -> [T] { all[max(all.size - count, 0)..] }

spec fn is_usual(hits: Int, chances: Int) -> Bool { hits >= 3 and 4 * hits >= 3 * chances }

pub spec fn times_there(past: [Sighting]) -> Int { past.count(issue => is_there(issue.holding)) }

// The latest issues, but none from before the piece first came.
pub spec fn lately(past: [Sighting], count: Size) -> [Sighting] {
  start = past.find_where(issue => is_there(issue.holding)) else past.size
  latest(past[start..], count)
}

pub spec fn is_weekly(past: [Sighting]) -> Bool {
  is_usual(times_there(lately(past, 12)), lately(past, 12).size)
}

pub spec fn mostly_keeps_to(week: Week, issues: [Sighting]) -> Bool {
  due = issues.filter(issue => week.has(issue.date))
  others = issues.filter(issue => not week.has(issue.date))
  is_usual(times_there(due), due.size) and 4 * times_there(others) <= others.size
}

// The piece came in this week of each month, at least three times, and in no other.
pub spec fn always_keeps_to(week: Week, issues: [Sighting]) -> Bool {
  times_there(issues) >= 3
    and every issue in issues { is_there(issue.holding) == week.has(issue.date) }
}

pub proof fn always_is_without_exception(week: Week, issues: [Sighting]) {
  spec due = issues.filter(issue => week.has(issue.date))
  spec others = issues.filter(issue => not week.has(issue.date))
  claim always_keeps_to(week, issues)
    == (times_there(due) == due.size and due.size >= 3 and times_there(others) == 0)

  prove times_there(issues) == times_there(due) + times_there(others)
  filter_is(issues, issue => week.has(issue.date))
  filter_is(issues, issue => not week.has(issue.date))
  prove (times_there(due) == due.size) == every issue in due { is_there(issue.holding) }
  prove (times_there(others) == 0) == every issue in others { not is_there(issue.holding) }
}

// If nearly all of the issues fell in that week, the piece is weekly. The fourth week is taken for
// the last until a month with five tells them apart.
pub spec fn is_clearly_monthly(past: [Sighting], week: Week) -> Bool {
  always_keeps_to(week, lately(past, 26))
    and not is_weekly(past)
    and not (week == :fourth and always_keeps_to(:last, lately(past, 26)))
}

pub proof fn a_rhythm_takes_three(past: [Sighting]) {
  claim if is_weekly(past) { times_there(past) >= 3 }
  claim every week: Week {
    if mostly_keeps_to(week, lately(past, 26)) { times_there(past) >= 3 }
  }

  prove times_there(lately(past, 12)) <= times_there(past)
  prove times_there(lately(past, 26)) <= times_there(past)
  prove every week: Week {
    times_there(lately(past, 26).filter(issue => week.has(issue.date)))
      <= times_there(lately(past, 26))
  }
}
