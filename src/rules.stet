// The terms that the claims about a piece's history are written in. They repeat NOTES.md's table,
// numbers and all, so that a slip in the code can't change them too.
import time { Date }
import ./history { Holding, Sighting, Week }

pub spec fn is_there(holding: Holding) -> Bool { holding is not :absent | :empty }

spec fn latest<T: Exact>(all: [T], count: Size) -> [T] { all[max(all.size - count, 0)..] }

spec fn is_usual(hits: Int, chances: Int) -> Bool { hits >= 3 and 4 * hits >= 3 * chances }

pub spec fn times_there(past: [Sighting]) -> Int { past.count(issue => is_there(issue.holding)) }

spec fn began(past: [Sighting]) -> Int {
  past.find_where(issue => is_there(issue.holding)) else past.size
}

// The latest issues, but none from before the piece first came.
pub spec fn lately(past: [Sighting], count: Size) -> [Sighting] {
  latest(past[began(past)..], count)
}

pub spec fn is_weekly(past: [Sighting]) -> Bool {
  is_usual(times_there(lately(past, 12)), lately(past, 12).size)
}

pub spec fn mostly_keeps_to(week: Week, issues: [Sighting]) -> Bool {
  due = issues.filter(issue => week.has(issue.date))
  others = issues.filter(issue => not week.has(issue.date))
  is_usual(times_there(due), due.size) and 4 * times_there(others) <= others.size
}

pub spec fn is_weekly_or_monthly(past: [Sighting]) -> Bool {
  is_weekly(past) or any week: Week { mostly_keeps_to(week, lately(past, 26)) }
}

pub spec fn may_be_off_week(past: [Sighting], date: Date) -> Bool {
  not is_weekly(past) and any week: Week {
    mostly_keeps_to(week, lately(past, 26)) and not week.has(date)
  }
}

// The piece came in this week of each month, at least three times, and in no other.
pub spec fn always_keeps_to(week: Week, issues: [Sighting]) -> Bool {
  times_there(issues) >= 3
    and every issue in issues { is_there(issue.holding) == week.has(issue.date) }
}

pub proof fn always_is_without_exception(week: Week, issues: [Sighting]) {
  spec due = issues.filter(issue => week.has(issue.date))
  spec others = issues.filter(issue => not week.has(issue.date))
  claim always_keeps_to(week, issues)
    == (times_there(due) == due.size and due.size >= 3 and times_there(others) == 0)

  filter_is(issues, issue => week.has(issue.date))
  filter_is(issues, issue => not week.has(issue.date))
  prove (times_there(due) == due.size) == every issue in due { is_there(issue.holding) }
}

// If nearly all of the issues fell in that week, the piece is weekly. The fourth week is taken for
// the last until a month with five tells them apart.
pub spec fn is_clearly_monthly(past: [Sighting], week: Week) -> Bool {
  always_keeps_to(week, lately(past, 26))
    and not is_weekly(past)
    and not (week == :fourth and always_keeps_to(:last, lately(past, 26)))
}

pub proof fn a_rhythm_takes_three(past: [Sighting]) {
  claim if is_weekly(past) { times_there(past) >= 3 }
  claim every week: Week {
    if mostly_keeps_to(week, lately(past, 26)) { times_there(past) >= 3 }
  }

  prove every week: Week {
    times_there(lately(past, 26).filter(issue => week.has(issue.date)))
      <= times_there(lately(past, 26))
  }
}

pub spec fn has_all_of(holding: Holding, other: Holding) -> Bool {
  holding is :filled(files) | :unreadable(files)
    and other is :filled(wanted)
    and wanted.all(file => files.has(file))
}

// The issues in which the piece had something in it, and all of its files can be read.
pub spec fn copies(past: [Sighting]) -> [Sighting] {
  past.filter(issue => issue.holding is :filled(_))
}

// All that's in `now` was in the issue at `at`, and no issue since has a copy that's all readable.
pub spec fn repeats(past: [Sighting], at: Int, now: Holding) -> Bool {
  0 <= at < past.size
    and has_all_of(past[at].holding, now)
    and every later in at + 1..past.size { past[later].holding is not :filled(_) }
}

// Counts the copies from `first` on that differ from the one before.
pub spec fn times_changed(all: [Sighting], first: Int) -> Int {
  range_list(max(first, 1), all.size).count(at => is_new_at(all, at))
}

pub spec fn is_new_at(all: [Sighting], at: Int) -> Bool {
  1 <= at < all.size and not has_all_of(all[at - 1].holding, all[at].holding)
}

pub spec fn normally_changes(all: [Sighting]) -> Bool {
  all.size >= 2 and 2 * times_changed(all, all.size - 12) > min(all.size - 1, 12)
}

pub spec fn is_standing(past: [Sighting]) -> Bool {
  copies(past).size >= 2 and not normally_changes(copies(past))
}

// It's a standing notice, and had all that's in `now` last time.
pub spec fn is_unchanged_notice(past: [Sighting], now: Holding) -> Bool {
  is_standing(past)
    and past.last_where(issue => issue.holding is :filled(_)) is some(last)
    and has_all_of(last.holding, now)
}

pub spec fn is_oldest_first(issues: [Sighting]) -> Bool {
  every at in 0..issues.size {
    every earlier in 0..at { issues[earlier].date.is_before(issues[at].date) }
  }
}

spec fn is_since_last_copy(past: [Sighting], date: Date) -> Bool {
  past.last_where(issue => issue.holding is :filled(_)) is some(last) and last.date.is_before(date)
}

pub spec fn is_as_last_time(past: [Sighting], uncounted: [Sighting], now: Holding) -> Bool {
  (any at in 0..past.size { repeats(past, at, now) }) or any issue in uncounted {
    has_all_of(issue.holding, now) and is_since_last_copy(past, issue.date)
  }
}

pub spec fn is_stale(past: [Sighting], uncounted: [Sighting], now: Holding) -> Bool {
  is_as_last_time(past, uncounted, now) and normally_changes(copies(past))
}

spec fn is_there_at(past: [Sighting], at: Int) -> Bool {
  0 <= at < past.size and is_there(past[at].holding)
}

// For each issue from `first` on that had either piece, says whether it had both.
pub spec fn meetings(one: [Sighting], other: [Sighting], first: Int) -> [Bool] {
  range_list(first, one.size)
    .filter(at => is_there_at(one, at) or is_there_at(other, at))
    .map(at => is_there_at(one, at) and is_there_at(other, at))
}

// Issues from before either half began don't count.
pub spec fn come_together(one: [Sighting], other: [Sighting]) -> Bool {
  recent = latest(meetings(one, other, max(began(one), began(other))), 12)
  is_usual(recent.count(had_both => had_both), recent.size)
}

pub proof fn meetings_from(one: [Sighting], other: [Sighting], start: Int, at: Int) {
  require 0 <= start <= at < one.size

  spec (has_one, has_other) = (is_there_at(one, at), is_there_at(other, at))
  spec (these, later) = (meetings(one, other, at), meetings(one, other, at + 1))
  claim these == if has_one or has_other { [has_one and has_other] + later } else { later }
  claim if these.size == 12 { latest(meetings(one, other, start), 12) == these }

  prove range_list(at, one.size) == [at] + range_list(at + 1, one.size)
  range_list_join(start, at, one.size)
}

proof fn meetings_take_both(one: [Sighting], other: [Sighting], first: Int) {
  require 0 <= first <= one.size
  decreases one.size - first

  claim meetings(one, other, first).count(had_both => had_both) <= times_there(one[first..])

  if first < one.size {
    meetings_from(one, other, first, first)
    meetings_take_both(one, other, first + 1)
  }
}

pub proof fn a_pair_takes_three(one: [Sighting], other: [Sighting]) {
  claim if come_together(one, other) { times_there(one) >= 3 }

  spec first = max(began(one), began(other))
  if first <= one.size { meetings_take_both(one, other, first) }
}
