// Decides what, if anything, the editor is told about one piece.
import time { Date }
import ./history { Holding, Sighting }

pub type Lack = absent | empty | carried_over(from: Date) | unreadable

// Tests whether the piece is monthly, and this isn't its week.
fn is_off_week(past: [Sighting], date: Date) -> Bool {
  history.rhythm(past) is :monthly(monthly) and not monthly.week.has(date)
}

fn is_expected(past: [Sighting], date: Date, is_partner_here: Bool) -> Bool {
  history.rhythm(past).is_due(date) or (is_partner_here and not is_off_week(past, date))
}

// `now` is what the issue of `date` holds of the piece. `is_partner_here` says that the piece is
// half of a pair, and that the other half has turned up.
pub fn judge(past: [Sighting], now: Holding, date: Date, is_partner_here: Bool) -> Lack? {
  match now {
    :absent => if is_expected(past, date, is_partner_here) { :absent } else { none }
    :empty => if is_off_week(past, date) { none } else { :empty }
    :unreadable => :unreadable
    :filled(files) => {
      last = try history.last_version(past)
      is_stale = last.has_all(files) and history.changes(past).is_majority()
      if is_stale { :carried_over(last.date) } else { none }
    }
  }
}
