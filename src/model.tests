// A slow, plain version of the rules in README.md, which calls none of the program's code.
// A mark is "." if the piece is absent, "" if it's empty, "?" if it's locked, or else its bytes.
import time { Date }

pub data Week { date: Date, marks: [Text; 2] }

fn came(mark: Str) -> Bool { mark != "." and mark != "" }

fn usually(hits: Int, chances: Int) -> Bool { hits >= 3 and F64(hits) / F64(chances) >= 0.75 }

// Slots 0 to 3 are the first to the fourth week, and -1 is the last.
fn is_in(slot: Int, date: Date) -> Bool {
  if slot == -1 { date.plus_days(7)?.month != date.month } else { (date.day - 1) / 7 == slot }
}

fn usual_slot(weeks: [Week], half: Int) -> Int? {
  var best: Int? = none, fewest = Int.max_value()
  for slot in [0, 1, 2, -1, 3] {
    due = weeks.count(week => is_in(slot, week.date))
    on_time = weeks.count(week => is_in(slot, week.date) and came(week.marks[half]))
    strays = weeks.count(week => came(week.marks[half])) - on_time
    is_monthly = usually(on_time, due) and F64(strays) <= F64(weeks.size - due) / 4.0
    if is_monthly and due - on_time + strays < fewest {
      best = slot
      fewest = due - on_time + strays
    }
  }

  best
}

fn lifetime_of(past: [Week], half: Int) -> [Week] {
  var rest = past
  while rest.size > 0 and not came(rest[0].marks[half]) { rest = rest[1..] }
  rest
}

// Returns the name of what one half of a pair lacks, or "" if nothing.
pub fn verdict(past: [Week], now: Week, half: Int) -> Text {
  lifetime = lifetime_of(past, half)
  recent = lifetime.last_items(12)
  is_weekly = usually(recent.count(week => came(week.marks[half])), recent.size)
  slot = if is_weekly { none } else { usual_slot(lifetime.last_items(26), half) }
  is_off_week = slot is some(usual) and not is_in(usual, now.date)

  mark = now.marks[half]
  if mark == "?" { return "can't be read" }
  if not came(mark) and is_off_week { return "" }
  if mark == "" { return "empty" }
  if mark == "." {
    since_both = lifetime.last_items(lifetime_of(past, 1 - half).size)
    either =
      copy since_both.filter(week => came(week.marks[0]) or came(week.marks[1])).last_items(12)
    both = either.count(week => came(week.marks[0]) and came(week.marks[1]))
    is_called_for = usually(both, either.size) and came(now.marks[1 - half])
    return if is_weekly or slot is not none or is_called_for { "absent" } else { "" }
  }

  readable = past.map(week => week.marks[half]).filter(each => came(each) and each != "?")
  copies = readable.last_items(13)
  var lead = 0
  for at in 1..copies.size {
    lead += if copies[at] == copies[at - 1] { -1 } else { 1 }
  }

  if lead > 0 and copies.last() == mark { "carried over" } else { "" }
}

// One issue's files of a piece, with a mark for each extension.
pub data Bundle { date: Date, marks: List<Text> }

fn Bundle.only(self, format: Int) -> Bundle { Bundle { ..self, marks: [@marks[format]] } }

fn Bundle.is_whole(self) -> Bool { @marks.any(mark => came(mark)) and not @marks.has("?") }

fn Bundle.is_within(self, other: Bundle) -> Bool {
  @marks.all(mark => not came(mark) or other.marks.has(mark))
}

// Says of each of the last twelve times whether the piece changed.
fn changes(past: [Bundle]) -> List<Bool> {
  copies = copy past.filter(then => then.is_whole()).last_items(13)
  List.filled_by(max(copies.size - 1, 0), at => not copies[at + 1].is_within(copies[at]))
}

fn normally_changes(past: [Bundle]) -> Bool {
  changes(past).sum(has_changed => if has_changed { 1 } else { -1 }) > 0
}

pub data Repeat { from: Date, changes: List<Bool> }

fn repeat_of(past: [Bundle], unfinished: [Bundle], now: Bundle) -> Repeat? {
  if not now.is_whole() or not normally_changes(past) { return none }
  for then in reverse unfinished {
    if now.is_within(then) { return Repeat { from: then.date, changes: changes(past) } }
  }

  for then in reverse past {
    if now.is_within(then) { return Repeat { from: then.date, changes: changes(past) } }
    if then.is_whole() { break }
  }

  none
}

// Says where one of a piece's files was carried over from, if it was.
pub fn carried_over(past: [Bundle], unfinished: [Bundle], now: Bundle, format: Int) -> Repeat? {
  if not came(now.marks[format]) or not now.is_whole() or not normally_changes(past) { return none }
  repeat_of(past, unfinished, now) else repeat_of(
    past.map(then => then.only(format)),
    unfinished.map(then => then.only(format)),
    now.only(format),
  )
}
