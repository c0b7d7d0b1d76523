// Words the survey for the editor.
import printf
import time { Date }
import ./history { Rhythm, Sighting, Tally, Turnover }
import ./issues { File, Past }
import ./lacks { Lack }
import ./survey { Entry, Partner, Survey }
import ./translations

table Section  | heading: Str {
  absent       | "ABSENT"
  empty        | "EMPTY"
  carried_over | "CARRIED OVER"
  untranslated | "UNTRANSLATED"
  unreadable   | "CAN'T BE READ"
}

table section_of(lack: Lack) -> Section {
  :absent                 => :absent
  :empty                  => :empty
  :carried_over(_)        => :carried_over
  :partly_carried_over(_) => :carried_over
  :untranslated(_)        => :untranslated
  :unreadable             => :unreadable
}

fn is_under(section: Section, entry: Entry) -> Bool {
  entry.lack is some(lack) and section_of(lack) == section
}

spec fn is_in_series(path: Str, entries: [Entry]) -> Bool {
  any entry in entries {
    entry.piece.is_series and any file in entry.files { file.path == path }
  }
}

fn paths_in_series(entries: [Entry]) -> Set<Text> {
  claim every path in result { is_in_series(path, entries) }

  var paths = Set<Text>()
  for entry in entries {
    if not entry.piece.is_series { continue }
    for file in entry.files { paths.add(file.path) }
  }

  paths
}

// A plain piece is left out if each of its files is in a series that's listed here.
fn listed_under(section: Section, entries: [Entry]) -> List<Entry> {
  claim every entry in result { entries.has(entry) and is_under(section, entry) }

  // A series hides nothing: whatever is flagged is listed, or each of its files is, under a series.
  claim every entry in entries {
    if is_under(section, entry) and not result.has(entry) {
      not entry.files.is_empty() and every file in entry.files { is_in_series(file.path, result) }
    }
  }

  flagged = entries.filter(entry => is_under(section, entry))
  told = paths_in_series(flagged)
  flagged.filter(entry => {
    entry.piece.is_series
      or entry.files.is_empty()
      or entry.files.any(file => not told.has(file.path))
  })
}

fn day(date: Date) -> Text {
  "{date.day} {time.month_names[date.month - 1][..3]} {date.year}"
}

// Names the issues that it missed, among the last `chances` in which it was due.
fn misses(past: [Sighting], rhythm: Rhythm, chances: Size) -> Text {
  due = past.filter(issue => rhythm.is_due(issue.date))
  missed = due.last_items(chances).filter(issue => not issue.holding.has_turned_up())
  if missed.is_empty() { "" } else { " Missed {missed.map(issue => day(issue.date)).join(", ")}." }
}

fn rhythm_line(past: [Sighting]) -> Text {
  rhythm = history.rhythm(past)
  match rhythm {
    :weekly(tally) => {
      counts = "in {tally.hits} of the last {tally.chances} issues"
      "Weekly: {counts}.{misses(past, rhythm, tally.chances)}"
    }
    :monthly(monthly) => {
      (usual, other) = (monthly.in_week, monthly.in_other_weeks)
      counts =
        "in {usual.hits} of {usual.chances} such issues, and {other.hits} of {other.chances} others"
      "Monthly, in the {monthly.week.name} week: {counts}.{misses(past, rhythm, usual.chances)}"
    }
    :occasional => {
      tally = history.attendance(past)
      if tally.hits == 0 { return "New: not in any past issue." }
      "Occasional: in {tally.hits} of the last {tally.chances.with_noun("issue", "issues")}."
    }
  }
}

fn partner_line(partner: Partner, found: Survey) -> Text {
  other = found.spelling_of(partner.piece)
  whereabouts = if partner.is_here { "is here" } else { "hasn't come" }
  counts = "together in {partner.together.hits} of the last {partner.together.chances} issues"
  "Pairs with {other}, which {whereabouts}: {counts} with either."
}

fn change_counts(tally: Tally) -> Text {
  "it changed {tally.hits} of the last {tally.chances.with_noun("time", "times")}"
}

fn change_line(turnover: Turnover) -> Text {
  match turnover {
    :changing(tally) => "Normally changes: {change_counts(tally)}."
    :standing(tally) => "Standing: {change_counts(tally)}."
    :too_few_copies => "Too few copies can be read to tell whether it changes."
  }
}

fn stale_since(file: File, lack: Lack) -> Date? {
  match lack {
    :carried_over(from) => from
    :partly_carried_over(stale) => stale.first_where(each => each.extension == file.extension)?.from
    else => none
  }
}

// A series' entry also speaks for the pieces in it that are carried over, which aren't listed.
fn stale_alone_since(file: File, found: Survey) -> Date? {
  own = try found.entries.first_where(entry => {
    not entry.piece.is_series and entry.files.any(each => each.path == file.path)
  })

  stale_since(file, try own.lack)
}

fn file_line(file: File, lack: Lack, found: Survey) -> Text {
  match file.contents {
    :blank => "{file.path} has nothing in it."
    :unreadable(reason) => "{file.path}: {reason}."
    :bytes(_) if lack is :untranslated(originals) => {
      original = translations.first_match(file, originals) else panic("each file is a copy")
      "{file.path} is byte for byte the same as {original.path}."
    }
    :bytes(_)
      if section_of(lack) == :carried_over
        and (stale_since(file, lack) else stale_alone_since(file, found)) is some(from) =>
          "{file.path} is byte for byte the same as on {day(from)}."
    :bytes(_) => "{file.path} is here too."
  }
}

fn pattern_lines(entry: Entry, found: Survey) -> List<Text> {
  var lines: List<Text> = [rhythm_line(entry.past)]
  if entry.piece.is_series { lines.push("Its name varies.") }
  if entry.partner is some(partner) { lines.push(partner_line(partner, found)) }
  lines
}

// Says what's wrong, and then the history behind the expectation.
fn explain(entry: Entry, lack: Lack, found: Survey) -> List<Text> {
  var lines = entry.files.map(file => file_line(file, lack, found))
  if lack is :carried_over(_) { lines.push(change_line(history.turnover(entry.past))) }
  if lack is :partly_carried_over(stale) { lines.push(change_line(stale[0].turnover)) }
  lines.append(pattern_lines(entry, found))
  if lack is :absent | :empty and entry.last_seen_as is some(path) {
    lines.push("Last seen as {path}.")
  }

  if lack is :absent {
    for file in found.near_misses_of(entry.piece) { lines.push("Could it be {file.path}?") }
  }

  lines
}

// A file's name may hold anything, so every line is made safe for a terminal here.
type Page { text: Text = "" }

fn Page.line(edit self, line: Str) { @text.add("{printf.replace_control_chars(line)}\n") }

fn Page.heading(edit self, heading: Str) {
  @line("")
  @line(heading)
}

fn Page.item(edit self, subject: Str, details: [Text]) {
  @line("  {subject}")
  for detail in details { @line("    {detail}") }
}

fn Page.summary(edit self, found: Survey) {
  count = Section.all.sum(section => listed_under(section, found.entries).size)
  verdict = if count > 0 {
    count.with_noun("piece needs attention", "pieces need attention")
  } else if found.has_enough_history() {
    "nothing is lacking"
  } else {
    "can't tell yet what's lacking"
  }

  @line("Issue of {day(found.date)}: {verdict}.")

  past = found.learned_from
  if found.has_enough_history() {
    @line("Learned from {past.size} past issues, {day(past[0])} to {day(past[past.size - 1])}.")
  } else {
    @line(
      "A pattern takes {history.fewest_for_pattern} past issues, and only {past.size} could be used."
    )
  }
}

fn status(entry: Entry) -> Text {
  if entry.lack is some(lack) { return section_of(lack).heading }
  if issues.holding(entry.files).has_turned_up() { "here" } else { "not due" }
}

// Lists every piece that has a pattern, and so makes the checklist that nobody wrote.
fn Page.checklist(edit self, found: Survey) {
  @heading("CHECKLIST")
  for entry in found.entries {
    if history.rhythm(entry.past) is :occasional and entry.partner is none { continue }
    if entry.has_been_in_series and entry.lack is none { continue }
    details = pattern_lines(entry, found) + [change_line(history.turnover(entry.past))]
    @item("{found.spelling_of(entry.piece)}: {status(entry)}", details)
  }
}

// Returns a line for each past issue or file that the survey had to do without.
pub fn gaps(past: [Past]) -> List<Text> {
  past.flat_map(found => match found {
    :unlisted(date, reason) => ["{day(date)} counts neither way: {reason}."]
    :uncounted(issue, reason) => ["{day(issue.date)} counts neither way: {reason}."]
    :listed(issue) if issue.files.is_empty() => [
      "{day(issue.date)} counts neither way: it has no files.",
    ]
    :listed(issue) if found.evidence() is none => [
      "{day(issue.date)} counts neither way: none of its files can be read.",
    ]
    :listed(issue) => issue.files.filter_map(file => {
      :unreadable(reason) = file.contents else return none
      "{file.path} turned up, but can't be compared: {reason}."
    })
  })
}

pub fn write(found: Survey, notes: [Text], with_checklist: Bool) -> Text {
  var page = Page {}
  page.summary(found)
  for section in Section.all {
    flagged = listed_under(section, found.entries)
    if not flagged.is_empty() { page.heading(section.heading) }
    for entry in flagged {
      page.item(
        found.spelling_of(entry.piece),
        explain(entry, entry.lack else panic("it was flagged"), found),
      )
    }
  }

  if with_checklist { page.checklist(found) }
  if not notes.is_empty() { page.heading("NOTES") }
  for note in notes { page.line("  {note}") }
  page.text
}
