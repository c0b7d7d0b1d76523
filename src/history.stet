// What one piece's past says about it. A history has a sighting for each past issue that counts,
// oldest first.
import time { Date }
import ./rules

// How far back each rhythm looks, in issues. A piece that has stopped coming is soon forgotten.
const weekly_span = 12
const monthly_span = 26

// How many of a piece's latest appearances say whether it normally changes, or has a partner.
const appearance_span = 12

pub const fewest_for_pattern = 3

// Two files of one piece have equal fingerprints if they have the same bytes. A file needs no
// digest if its size tells it apart.
pub data Fingerprint { size: Int, digest: [u8; 32]? = none }

// What an issue's folder holds of one piece, which may be several files. If any of them can't be
// read, `others` has those that can.
pub type Holding =
  | absent
  | empty
  | unreadable(others: List<Fingerprint>)
  | filled(List<Fingerprint>)

pub fn Holding.has_turned_up(self) -> Bool { self is :filled(_) | :unreadable(_) }

// A piece that's saved in two formats has changed if either file has.
pub fn Holding.has_all(self, files: [Fingerprint]) -> Bool {
  self is :filled(held) | :unreadable(held) and files.all(file => held.has(file))
}

pub data Sighting { date: Date, holding: Holding }

// How many times something happened, out of the times that it could have.
pub data Tally { hits: Size, chances: Size }

// At least three times, and at least three times in four.
pub fn Tally.is_pattern(self) -> Bool { @hits >= fewest_for_pattern and 4 * @hits >= 3 * @chances }

pub fn attendance(history: [Sighting]) -> Tally {
  claim if history.all(past => past.holding.has_turned_up()) { result.hits == history.size }
  claim result.hits == rules.times_there(history) and result.chances == history.size

  Tally { hits: history.count(past => past.holding.has_turned_up()), chances: history.size }
}

// `last` comes before `fourth` so that it wins until a month with five issues tells them apart.
pub type Week = first | second | third | last | fourth

pub fn Week.has(self, date: Date) -> Bool {
  // The first week has the month's first Sunday, and so on.
  spec earlier_in_month = (date.day - 1) / 7
  claim result == match self {
    :first => earlier_in_month == 0
    :second => earlier_in_month == 1
    :third => earlier_in_month == 2
    :fourth => earlier_in_month == 3
    :last => Date.of(date.year, date.month, date.day + 7) is none
  }

  match self {
    :first => date.day <= 7
    :second => 8 <= date.day <= 14
    :third => 15 <= date.day <= 21
    :fourth => 22 <= date.day <= 28
    :last => date.day + 7 > time.days_in_month(date.year, date.month)
  }
}

pub data Monthly { week: Week, in_week: Tally, in_other_weeks: Tally }

// It usually comes in its week, and usually doesn't in the others.
fn Monthly.is_pattern(self) -> Bool {
  @in_week.is_pattern() and 4 * @in_other_weeks.hits <= @in_other_weeks.chances
}

fn Monthly.exceptions(self) -> Int { @in_week.chances - @in_week.hits + @in_other_weeks.hits }

fn monthly_in(week: Week, history: [Sighting]) -> Monthly {
  claim result.week == week
  claim result.is_pattern() == rules.mostly_keeps_to(week, history)
  claim result.exceptions() >= 0
  claim (result.is_pattern() and result.exceptions() == 0) == rules.always_keeps_to(week, history)

  proof rules.always_is_without_exception(week, history)
  Monthly {
    week,
    in_week: attendance(history.filter(past => week.has(past.date))),
    in_other_weeks: attendance(history.filter(past => not week.has(past.date))),
  }
}

// Of the weeks that make a pattern, returns the one with the fewest exceptions.
fn best_week(history: [Sighting]) -> Monthly? {
  claim if result is some(best) { rules.mostly_keeps_to(best.week, history) }
  claim every week: Week {
    if rules.mostly_keeps_to(week, history) { result is not none }
  }

  claim every week: Week {
    if rules.always_keeps_to(week, history) {
      result is some(best) and rules.always_keeps_to(best.week, history)
    }
  }

  claim if rules.always_keeps_to(:last, history) { result?.week == :last }

  fits = Week.all.map(week => monthly_in(week, history))
  fits.filter(fit => fit.is_pattern()).min_by(fit => fit.exceptions())
}

pub type Rhythm = weekly(Tally) | monthly(Monthly) | occasional

// The issues from before a piece began don't count against it.
fn start_of(history: [Sighting]) -> Size {
  history.find_where(past => past.holding.has_turned_up()) else history.size
}

pub fn rhythm(history: [Sighting]) -> Rhythm {
  claim if history.size >= 3 and history.all(past => past.holding.has_turned_up()) {
    result is :weekly(_)
  }

  claim (result is :weekly(_)) == rules.is_weekly(history)

  spec half_year = rules.lately(history, 26)
  claim if result is :monthly(monthly) { rules.mostly_keeps_to(monthly.week, half_year) }
  claim if result is :occasional {
    every week: Week { not rules.mostly_keeps_to(week, half_year) }
  }

  claim every week: Week {
    if rules.is_clearly_monthly(history, week) {
      result is :monthly(monthly) and monthly.week == week
    }
  }

  lifetime = history[start_of(history)..]
  recent = attendance(lifetime.last_items(weekly_span))
  if recent.is_pattern() { return :weekly(recent) }

  best = best_week(lifetime.last_items(monthly_span)) else return :occasional
  :monthly(best)
}

pub fn Rhythm.is_due(self, date: Date) -> Bool {
  match self {
    :weekly(_) => true
    :monthly(monthly) => monthly.week.has(date)
    :occasional => false
  }
}

// A piece as it was in one issue.
data Version { files: List<Fingerprint> }

fn Version.has_all(self, files: [Fingerprint]) -> Bool { files.all(file => @files.has(file)) }

spec fn Sighting.shows(self, version: Version) -> Bool {
  @holding is :filled(files) and files == version.files
}

spec fn are_shown(all: [Version], copies: [Sighting]) -> Bool {
  all.size == copies.size and every at in 0..all.size { copies[at].shows(all[at]) }
}

// Returns the piece as it was each time that it had something in it, and all of it can be read.
fn versions(history: [Sighting]) -> List<Version> {
  claim every version in result {
    any past in history { past.shows(version) }
  }

  claim if history.all(past => past.holding is :filled(_)) {
    result.size == history.size and every at in 0..history.size { history[at].shows(result[at]) }
  }

  claim are_shown(result, rules.copies(history))

  var found = List<Version>()
  for past in history {
    if past.holding is :filled(files) { found.push(Version { files }) }
  }

  found
}

spec fn is_change(all: [Version], at: Int) -> Bool { not all[at - 1].has_all(all[at].files) }

// Counts the times that the piece differed from the time before.
fn changes(all: [Version]) -> Tally {
  claim (result.chances > 0) == (all.size > 1)
  claim if every at in 1..all.size { is_change(all, at) } { result.hits == result.chances }
  claim if every at in 1..all.size { not is_change(all, at) } { result.hits == 0 }
  claim result.chances == (all.size - 1).clamp(0, 12)
  claim every history: List<Sighting> {
    if are_shown(all, rules.copies(history)) {
      result.hits == rules.times_changed(rules.copies(history), all.size - 12)
    }
  }

  first = max(all.size - appearance_span, 1)
  var tally = Tally { hits: 0, chances: 0 }
  for at in first..all.size {
    invariant every history: List<Sighting> {
      if are_shown(all, rules.copies(history)) {
        tally.hits
          == range_list(first, at).count(each => rules.is_new_at(rules.copies(history), each))
      }
    }

    tally.chances += 1
    if not all[at - 1].has_all(all[at].files) { tally.hits += 1 }
  }

  tally
}

// Whether a piece normally changes, or is a standing notice.
pub type Turnover = changing(Tally) | standing(Tally) | too_few_copies

pub fn turnover(history: [Sighting]) -> Turnover {
  claim (result is :changing(_)) == rules.normally_changes(rules.copies(history))
  claim (result is :standing(_)) == rules.is_standing(history)

  tally = changes(versions(history))
  if tally.chances == 0 { return :too_few_copies }
  if 2 * tally.hits > tally.chances { :changing(tally) } else { :standing(tally) }
}

// Counts the issues that had both pieces, among the latest that had either since both began.
pub fn togetherness(one: [Sighting], other: [Sighting]) -> Tally {
  require one.size == other.size

  claim result.is_pattern() == rules.come_together(one, other)

  start = max(start_of(one), start_of(other))
  var tally = Tally { hits: 0, chances: 0 }
  for at in reverse start..one.size {
    invariant tally.chances == rules.meetings(one, other, at).size and tally.chances < 12
    invariant tally.hits == rules.meetings(one, other, at).count(had_both => had_both)

    proof rules.meetings_from(one, other, start, at)

    (has_one, has_other) = (one[at].holding.has_turned_up(), other[at].holding.has_turned_up())
    if has_one or has_other { tally.chances += 1 }
    if has_one and has_other { tally.hits += 1 }
    if tally.chances == appearance_span { break }
  }

  tally
}
