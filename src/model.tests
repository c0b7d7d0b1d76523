// A slow, plain version of the rules in NOTES.md, which calls none of the program's code.
// A mark is "." if the piece is absent, "" if it's empty, "?" if it's locked, or else its bytes.
import time { Date }

pub data Week { date: Date, marks: [Text; 2] }

fn came(mark: Str) -> Bool { mark != "." and mark != "" }

fn usually(hits: Int, chances: Int) -> Bool { hits >= 3 and F64(hits) / F64(chances) >= 0.75 }

// Slots 0 to 3 are the first to the fourth week, and -1 is the last.
fn is_in(slot: Int, date: Date) -> Bool {
  if slot == -1 { date.plus_days(7)?.month != date.month } else { (date.day - 1) / 7 == slot }
}

fn usual_slot(weeks: [Week], half: Int) -> Int? {
  var best: Int? = none, fewest = Int.max_value()
  for slot in [0, 1, 2, -1, 3] {
    due = weeks.count(week => is_in(slot, week.date))
    on_time = weeks.count(week => is_in(slot, week.date) and came(week.marks[half]))
    strays = weeks.count(week => came(week.marks[half])) - on_time
    is_monthly = usually(on_time, due) and F64(strays) <= F64(weeks.size - due) / 4.0
    if is_monthly and due - on_time + strays < fewest {
      best = slot
      fewest = due - on_time + strays
    }
  }

  best
}

fn lifetime_of(past: [Week], half: Int) -> [Week] {
  var rest = past
  while rest.size > 0 and not came(rest[0].marks[half]) { rest = rest[1..] }
  rest
}

fn is_weekly(past: [Week], half: Int) -> Bool {
  recent = lifetime_of(past, half).last_items(12)
  usually(recent.count(week => came(week.marks[half])), recent.size)
}

fn is_pair(past: [Week]) -> Bool {
  since_both = lifetime_of(past, 0).last_items(lifetime_of(past, 1).size)
  either = copy since_both.filter(week => came(week.marks[0]) or came(week.marks[1])).last_items(12)
  usually(either.count(week => came(week.marks[0]) and came(week.marks[1])), either.size)
}

// Returns the name of what one half of a pair lacks, or "" if nothing. Half 1 is the Samoan.
pub fn verdict(past: [Week], now: Week, half: Int) -> Text {
  weekly = is_weekly(past, half)
  slot = if weekly { none } else { usual_slot(lifetime_of(past, half).last_items(26), half) }
  is_off_week = slot is some(usual) and not is_in(usual, now.date)

  mark = now.marks[half]
  if mark == "?" { return "can't be read" }
  if not came(mark) and is_off_week { return "" }
  if mark == "" { return "empty" }
  if mark == "." {
    is_called_for = is_pair(past) and came(now.marks[1 - half])
    return if weekly or slot is not none or is_called_for { "absent" } else { "" }
  }

  readable = past.map(week => week.marks[half]).filter(each => came(each) and each != "?")
  copies = readable.last_items(13)
  var lead = 0
  for at in 1..copies.size {
    lead += if copies[at] == copies[at - 1] { -1 } else { 1 }
  }

  is_excused = copies.size > 1 and lead <= 0 and copies.last() == mark
  is_untranslated = half == 1 and is_pair(past) and mark == now.marks[0] and not is_excused
  if lead > 0 and copies.last() == mark { return "carried over" }
  if is_untranslated { "untranslated" } else { "" }
}

// One issue's files of a piece, with a mark for each extension.
pub data Bundle { date: Date, marks: List<Text> }

fn Bundle.only(self, format: Int) -> Bundle { Bundle { ..self, marks: [@marks[format]] } }

fn Bundle.is_whole(self) -> Bool { @marks.any(mark => came(mark)) and not @marks.has("?") }

fn Bundle.is_within(self, other: Bundle) -> Bool {
  @marks.all(mark => not came(mark) or other.marks.has(mark))
}

// Says of each of the last twelve times whether the piece changed.
fn changes(past: [Bundle]) -> List<Bool> {
  copies = copy past.filter(then => then.is_whole()).last_items(13)
  List.filled_by(max(copies.size - 1, 0), at => not copies[at + 1].is_within(copies[at]))
}

fn normally_changes(past: [Bundle]) -> Bool {
  changes(past).sum(has_changed => if has_changed { 1 } else { -1 }) > 0
}

pub data Repeat { from: Date, changes: List<Bool> }

fn repeat_of(past: [Bundle], unfinished: [Bundle], now: Bundle) -> Repeat? {
  if not now.is_whole() or not normally_changes(past) { return none }
  for then in reverse unfinished {
    if now.is_within(then) { return Repeat { from: then.date, changes: changes(past) } }
  }

  for then in reverse past {
    if now.is_within(then) { return Repeat { from: then.date, changes: changes(past) } }
    if then.is_whole() { break }
  }

  none
}

// Says where one of a piece's files was carried over from, if it was.
pub fn carried_over(past: [Bundle], unfinished: [Bundle], now: Bundle, format: Int) -> Repeat? {
  if not came(now.marks[format]) or not now.is_whole() or not normally_changes(past) { return none }
  repeat_of(past, unfinished, now) else repeat_of(
    past.map(then => then.only(format)),
    unfinished.map(then => then.only(format)),
    now.only(format),
  )
}

// A text file such as "talk 401 - hope", in one half of a pair. It may have no number or title.
pub data Titled { head: Text, number: Text, title: Text, half: Int, mark: Text }

pub data Folder { date: Date, counts: Bool, files: List<Titled> }

// A name, or a series that formed with or without its numbers.
type Kind = name | lead | bare_lead

data Group { kind: Kind, words: Text, half: Int }

fn Titled.group(self, kind: Kind) -> Group {
  rest: Text = if @head is "" | "issue" | "no" { @title } else { "" }
  parts: List<Text> = match kind {
    :name => [@head, @number, @title]
    :lead => [@head, @number, rest]
    :bare_lead => [@head, rest]
  }

  Group { kind, words: parts.filter(part => part != "").join(" "), half: @half }
}

// A folder, with the groups that each of its files is in.
data Placed { folder: Folder, groups: List<List<Group>> }

fn Placed.bundle(self, group: Group) -> Bundle {
  var marks = List<Text>()
  for at, file in @folder.files {
    if @groups[at].has(group) { marks.push(file.mark) }
  }

  Bundle { date: @folder.date, marks }
}

// Says only whether anything came, and whether it can be read.
fn Bundle.mark(self) -> Text {
  if @marks.has("?") { return "?" }
  if @marks.any(mark => came(mark)) { return "{@date}" }
  if @marks.is_empty() { "." } else { "" }
}

fn weeks_of(all: [Placed], group: Group, other: Group) -> List<Week> {
  all.map(each => Week {
    date: each.folder.date,
    marks: [each.bundle(group).mark(), each.bundle(other).mark()],
  })
}

fn counted(all: [Placed]) -> List<Placed> { all.filter(each => each.folder.counts) }

fn has_rhythm(all: [Placed], group: Group) -> Bool {
  weeks = weeks_of(counted(all), group, group)
  is_weekly(weeks, 0) or usual_slot(lifetime_of(weeks, 0).last_items(26), 0) is not none
}

fn groups_in(all: [Placed]) -> List<Group> {
  Set.of(all.flat_map(each => each.groups.flat_map(groups => groups))).keys()
}

// Puts each loose file that's in no series under its lead, and takes it out if that's no series.
fn form_series(edit all: List<Placed>, kind: Kind) {
  before = groups_in(all)
  steady = before.filter(group => group.kind == :name and has_rhythm(all, group))
  taken = steady + before.filter(group => group.kind != :name)
  for edit each in all {
    for at, edit groups in each.groups {
      if groups is [name] and not steady.has(name) {
        groups.push(each.folder.files[at].group(kind))
      }
    }
  }

  failed = groups_in(all).filter(lead => {
    is_taken = taken.any(other => other.words == lead.words and other.half == lead.half)
    lead.kind == kind and (lead.words == "" or is_taken or not has_rhythm(all, lead))
  })

  for edit each in all {
    for edit groups in each.groups { groups.retain(group => not failed.has(group)) }
  }
}

fn is_in_series(all: [Placed], name: Group) -> Bool {
  counted(all).any(each => each.groups.any(groups => groups is [own, _] and own == name))
}

fn partners_of(all: [Placed], group: Group) -> List<Group> {
  groups_in(counted(all)).filter(other => {
    is_mixed = (other.kind == :name) != (group.kind == :name)
    other.words == group.words
      and other.half != group.half
      and not (is_mixed and (is_in_series(all, other) or is_in_series(all, group)))
  })
}

fn is_still_english(all: [Placed], group: Group) -> Bool {
  (past, now) = (counted(all), all[all.size - 1])
  bundles = past.map(each => each.bundle(group))
  is_new = bundles.last_where(then => then.is_whole()) is some(last)
    and not now.bundle(group).is_within(last)
  group.half == 1
    and now.bundle(group).is_whole()
    and (normally_changes(bundles) or changes(bundles).is_empty() or is_new)
    and partners_of(all, group).any(other => {
      is_pair(weeks_of(past, group, other)) and now.bundle(group).is_within(now.bundle(other))
    })
}

fn lack_of(all: [Placed], group: Group) -> Text {
  (past, now) = (counted(all), all.last_items(1))
  bundles = past.map(each => each.bundle(group))
  last = bundles.last_where(bundle => bundle.is_whole())?.date
  since = all[..all.size - 1].filter(each => {
    not each.folder.counts and last is some(date) and date.is_before(each.folder.date)
  })

  if repeat_of(bundles, since.map(each => each.bundle(group)), now[0].bundle(group)) is not none {
    return "carried over"
  }

  // Nothing is in this group, so it never calls for the other.
  nobody = Group { kind: :name, words: "nobody", half: 0 }
  verdicts = (partners_of(all, group) + [nobody]).map(other => {
    verdict(weeks_of(past, group, other), weeks_of(now, group, other)[0], 0)
  })

  verdicts.first_where(each => each != "")
    else if is_still_english(all, group) { "untranslated" } else { "" }
}

// Returns the heading and spelling of all that the report lists. The last folder is the coming one.
pub fn listed(folders: [Folder]) -> List<(Text, Text)> {
  var all =
    folders.map(folder => Placed { folder, groups: folder.files.map(file => [file.group(:name)]) })
  form_series(edit all, :lead)
  form_series(edit all, :bare_lead)

  groups_in(all).filter_map(group => {
    lack = lack_of(all, group)
    own = all[all.size - 1].groups.filter(groups => groups[0] == group)
    is_told = not own.is_empty()
      and own.all(groups => groups is [_, series] and lack_of(all, series) == lack)
    if lack == "" or is_told { return none }
    (lack, "{group.words} {["(English)", "(Samoan)"][group.half]}")
  })
}
