// Decides what, if anything, the editor is told about one piece.
import time { Date }
import ./history { Holding, Sighting, Turnover, Week }
import ./issues { File }
import ./rules { has_all_of, is_there }

part claims/lack_promises

// A piece's files of one extension, taken alone.
pub data Format { extension: Text, past: List<Sighting>, uncounted: List<Sighting>, now: Holding }

pub data StaleFormat { extension: Text, from: Date, turnover: Turnover }

pub type Lack =
  | absent
  | empty
  | carried_over(from: Date)
  | partly_carried_over(List<StaleFormat>)
  | untranslated(originals: List<File>)
  | unreadable

// Tests whether the piece is monthly, and this isn't its week.
fn is_off_week(past: [Sighting], date: Date) -> Bool {
  history.rhythm(past) is :monthly(monthly) and not monthly.week.has(date)
}

fn is_expected(past: [Sighting], date: Date, is_partner_here: Bool) -> Bool {
  history.rhythm(past).is_due(date) or (is_partner_here and not is_off_week(past, date))
}

// Returns the date of the latest issue that `now` was carried over from, if it was.
fn carried_from(past: [Sighting], uncounted: [Sighting], now: Holding) -> Date? {
  claim (result is not none) == rules.is_stale(past, uncounted, now)

  // No later issue that doesn't count has the same copy.
  claim if result is some(from) and rules.is_oldest_first(uncounted) {
    every issue in uncounted {
      if has_all_of(issue.holding, now) { not from.is_before(issue.date) }
    }
  }

  :filled(files) = now else return none

  // A copy that can only be read in part can show that the piece is old, but not that it's new.
  // So can one in a later issue that doesn't count.
  last = try past.last_where(then => then.holding is :filled(_) or then.holding.has_all(files))
  latest = uncounted.last_where(
    then => last.date.is_before(then.date) and then.holding.has_all(files)
  ) else last
  if not latest.holding.has_all(files) { return none }
  if history.turnover(past) is :changing(_) { latest.date } else { none }
}

// `now` is what the issue of `date` holds of the piece. `is_partner_here` says that the piece is
// half of a pair, and that the other half has turned up. `uncounted` is the piece in the issues
// that count neither way, oldest first.
pub fn judge(
  past: [Sighting],
  now: Holding,
  date: Date,
  is_partner_here: Bool,
  uncounted: [Sighting] = [],
) -> Lack? {
  // A weekly piece is missed in every week, and a monthly one in its own week and no other.
  claim if now is :absent {
    match history.rhythm(past) {
      :weekly(_) => result == :absent
      :monthly(monthly) => result == if monthly.week.has(date) { :absent } else { none }
      :occasional => result == if is_partner_here { :absent } else { none }
    }
  }

  // An empty piece is flagged, unless it's monthly and isn't due.
  claim if now is :empty {
    match history.rhythm(past) {
      :monthly(monthly) => result == if monthly.week.has(date) { :empty } else { none }
      :weekly(_) | :occasional => result == :empty
    }
  }

  claim if now is :unreadable(_) { result == :unreadable }

  // Nobody is sent to look for a piece that's in the folder.
  claim if now is :filled(_) { result is none | some(:carried_over(_)) }

  // Whatever its gaps, a piece is flagged just if it normally changes, and hasn't since last time.
  claim (result is some(:carried_over(_))) == rules.is_stale(past, uncounted, now)

  // New work is never called old: all of it really was in the issue that's named.
  spec is_in_uncounted = result is some(:carried_over(from))
    and any issue in uncounted { issue.date == from and has_all_of(issue.holding, now) }
  claim if result is some(:carried_over(from)) and not is_in_uncounted {
    any at in 0..past.size { rules.repeats(past, at, now) and past[at].date == from }
  }

  // Last week's work never passes for new, whatever else of last week's can't be read.
  claim if past.last() is some(last)
      and has_all_of(last.holding, now)
      and rules.normally_changes(rules.copies(past)) {
    result == :carried_over(last.date) or is_in_uncounted
  }

  match now {
    :absent => if is_expected(past, date, is_partner_here) { :absent } else { none }
    :empty => if is_off_week(past, date) { none } else { :empty }
    :unreadable(_) => :unreadable
    :filled(_) => :carried_over(try carried_from(past, uncounted, now))
  }
}

// Judges a piece that has passed as a whole, one extension at a time. `past` is the whole piece's.
pub fn judge_formats(past: [Sighting], formats: [Format]) -> Lack? {
  // A new file in one format never hides a stale one in another.
  claim every format in formats {
    if rules.normally_changes(rules.copies(past))
        and rules.is_stale(format.past, format.uncounted, format.now) {
      result is some(:partly_carried_over(stale))
        and any each in stale { each.extension == format.extension }
    }
  }

  // A standing notice is left alone, and so is a format that's new or that normally stays.
  claim if result is some(lack) {
    rules.normally_changes(rules.copies(past))
      and lack is :partly_carried_over(stale)
      and not stale.is_empty()
      and every each in stale {
        any format in formats {
          format.extension == each.extension
            and rules.is_stale(format.past, format.uncounted, format.now)
        }
      }
  }

  if history.turnover(past) is not :changing(_) { return none }
  stale = formats.filter_map(format => StaleFormat {
    extension: format.extension,
    from: try carried_from(format.past, format.uncounted, format.now),
    turnover: history.turnover(format.past),
  })

  if stale.is_empty() { none } else { :partly_carried_over(stale) }
}
