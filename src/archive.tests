import file_details
import random
import system { FakeDisk }
import zone
import ./report
import ./samples { sunday }
import ./survey

with Fs, Disk, FileInfo, FileControl = FakeDisk.new()

fn put(path: Str, contents: [u8]) { Fs.write_file("news/{path}", contents) }

// Reads the archive with its latest issue as the coming one.
fn read_latest() -> Reading {
  archive = Archive.open("news")
  dated = archive.index().dated
  coming = dated[dated.size - 1]
  archive.read(dated[..dated.size - 1], coming, today: coming.date)
}

// Runs the test once for each call to the disk, of which there are fewer than `limit`, and fails
// that call. Returns none if the archive then can't be read at all.
fn read_failing_each_call(limit: Int) -> Reading? {
  calls_before = each(0..limit)
  Fs.failing_calls = [calls_before]
  reading = read_latest() catch _ { return none }

  // The last run never reaches its failure, so no call was left out.
  if calls_before == limit - 1 { expect not Fs.failing_calls.is_empty() }
  reading
}

test "the index has the dated folders, oldest first" {
  for path in [
    "10 Jan 2027/a", "3 Jan 2027/a", "2027-01-10 more/a", "old/a", ".git/a", "2027-01-17.pdf",
  ] {
    put(path, "x")
  }

  index = Archive.open("news").index()
  expect index.dated.map(issue => issue.folders.join("+"))
    == ["3 Jan 2027", "10 Jan 2027+2027-01-10 more"]
  expect index.undated == ["old"]
}

data Drawn { name: Text, weekday: Int, words: List<Text> }

// Its date, numbers and case are written in any of several ways.
fn draw_folder(week: Int, usual_day: Int, edit rng: random.Rng) -> Drawn {
  weekday = if rng.below(3) == 0 { rng.below(7) } else { usual_day }
  date = sunday(week).plus_days(weekday) else panic("it's near")
  style = ["%Y-%m-%d", "%Y%m%d", "%b %-d, %Y", "%-dth of %B %Y"][rng.below(4)]
  var name = zone.format(style, date.start_of_day()), words = List<Text>()
  for word in ["NewsLetter", "Photos"] {
    if rng.below(2) == 0 { continue }
    words.push(word)
    spelling: Text = [word.lower_ascii(), word.upper_ascii(), "{word} {word}"][rng.below(3)]
    name = "{spelling} {name}"
  }

  if rng.below(2) == 0 { name.add(" #{100 + week}") }
  Drawn { name, weekday, words }
}

test "a folder is skipped just if it's off the usual day and has a rare word" (seed: u32) {
  var rng = random.new(seed), all = List<Drawn>()
  usual_day = rng.below(7)
  for week in 0..=rng.below(12) { all.push(draw_folder(week, usual_day, edit rng)) }
  for folder in all { put("{folder.name}/a", "x") }

  half = F64(all.size) / 2.0
  kept = all.filter(folder => {
    is_off_day = all.any(other => {
      other.weekday != folder.weekday and F64(all.count(one => one.weekday == other.weekday)) > half
    })

    not is_off_day or folder.words.all(word => F64(all.count(one => one.words.has(word))) >= half)
  })

  expect Archive.open("news").index().dated.flat_map(issue => issue.folders)
    == kept.map(folder => folder.name)
}

test "an issue has its subfolders' files, and no clutter" {
  for path in ["a.txt", "Youth/b.txt", "Youth/Thumbs.db", "~$a.docx", ".sync/c.txt"] {
    put("2027-01-10/{path}", "x")
  }

  Fs.denied = ["news/2027-01-10/.sync"]
  files = read_latest().coming.files
  expect files.map(file => (file.path, file.spelling()))
    == [("2027-01-10/Youth/b.txt", "youth b"), ("2027-01-10/a.txt", "a")]
}

test "folders with the same date are one issue" {
  for path in ["10 Jan 2027/a", "2027-01-10 more/b"] { put(path, "x") }
  expect read_latest().coming.files.map(file => file.spelling()) == ["a", "b"]
}

// Draws a name whose figures are a date in some of the issues from `start` on.
fn draw_name(start: Int, edit rng: random.Rng) -> Text {
  date = sunday(start).plus_days(rng.below(100) - 30) else panic("it's near")
  style = ["%-m.%d", "%-d-%-m", "%m%d", "%Y-%m", "%m.%y", "%Y%m"][rng.below(6)]
  figures = zone.format(style, date.start_of_day())
  ["Service #", "# hall SM", "Ages #/notes", "Talk # - Hope", "#"][rng.below(5)].replace(
    "#",
    figures,
  )
}

test "a file whose name never changes is the same piece in every issue" (seed: u32) {
  var rng = random.new(seed), counted = List<Date>()
  (start, weeks) = (rng.below(100), rng.below(14))
  name = draw_name(start, edit rng)
  for number in start..=start + weeks {
    (date, is_past) = (sunday(number), number < start + weeks)
    put("{date}/Youth/cover", "x")
    if is_past and rng.below(4) == 0 { continue }
    put("{date}/{name}{[".txt", ".PDF", ".docx.pdf"][rng.below(3)]}", "{rng.below(20)}")
    if is_past and rng.below(4) == 0 {
      Fs.denied.push("news/{date}/Youth")
    } else {
      counted.push(date)
    }
  }

  reading = read_latest()
  past = reading.past.filter_map(found => found.evidence() else found.uncounted_issue())
  files = (past.flat_map(issue => issue.files) + reading.coming.files).filter(
    file => file.spelling() != "youth cover"
  )
  first = files.first_where(file => file.path.starts_with("{counted[0]}/")) else panic("it was put")
  expected = pieces.of_file(first.path.trim_prefix("{counted[0]}/"), counted[0])
  for file in files {
    expect (file.path, file.piece(), file.parsed.lead)
      == (file.path, expected.whole.piece, expected.lead)
  }
}

// Returns the piece of each file of the latest issue, and of any past one that doesn't count.
fn pieces_read() -> List<Text> {
  reading = read_latest()
  uncounted = reading.past.filter_map(found => found.uncounted_issue())
  (uncounted.flat_map(issue => issue.files) + reading.coming.files).map(file => file.spelling())
}

test "a name that differs in anything but its extension is read by its own issue's date" {
  put("2026-01-25/Pages 1-2.txt", "x")
  name = each("pages 1-2.txt", "Pages 1.2.txt", "Pages 1-2 v2.txt", "final/Pages 1-2.txt")
  put("2026-02-01/{name}", "x")
  expect pieces_read() == ["pages"]
}

test "so is a name that's only in issues that don't count" {
  for folder in ["2026-01-25", "2026-02-01"] {
    for name in ["Pages 1-2.txt", "Youth/a"] { put("{folder}/{name}", "x") }
    Fs.denied.push("news/{folder}/Youth")
  }

  put("2026-02-08/cover", "x")
  expect pieces_read() == ["pages 1 2", "pages", "cover"]
}

test "files with no words that first came together still go by their extensions" {
  for folder in ["2026-01-25", "2026-02-01"] {
    for name in ["2026-01-25.mp3", "2026-01-25.pdf"] { put("{folder}/{name}", name) }
  }

  expect pieces_read() == ["unnamed mp3 file", "unnamed pdf file"]
}

test "a name isn't read as in an issue that fails when it's read in full" {
  for folder in ["2026-01-25", "2026-02-01", "2026-02-15"] { put("{folder}/Pages 1-2", "x") }
  reading = read_failing_each_call(200) else return
  expect reading.coming.files[0].spelling()
    == if reading.past[0].evidence() is none { "pages" } else { "pages 1 2" }
}

test "a file with only spaces is blank, however it's encoded" {
  utf16: List<u8> = [0xff, 0xfe, ' ', 0]
  big_endian: List<u8> = [0xfe, 0xff, 0, ' ']
  blank = each(concat([""]), concat([" \r\n\t"]), concat(["\u{feff}\n"]), utf16, big_endian)
  put("2027-01-10/a", blank)
  expect read_latest().coming.files[0].contents == :blank
}

// Each of these has a byte of some space, in UTF-8 or in UTF-16.
const lookalikes = ['à', 'Â', '»', '†', '\u{909}', '\u{a20}', '\u{a0c2}', '\u{c2a0}']

test "a file is blank just if it has no visible character" (seed: u32) {
  var rng = random.new(seed)
  (encoding, is_blank) = (each("UTF-8", "UTF-16LE", "UTF-16BE"), each(true, false))
  spaces: Str = if encoding == "UTF-8" { " \t\r\n\u{0}\u{a0}" } else { " \t\r\n\u{0}" }
  var chars = List.filled_by(rng.below(6), _ => spaces.char_list()[rng.below(spaces.char_count())])
  if not is_blank {
    chars.insert(rng.below(chars.size + 1), lookalikes[rng.below(lookalikes.size)])
  }

  if encoding != "UTF-8" or rng.below(2) == 0 { chars.insert(0, '\u{feff}') }
  put("2027-01-10/a", chars.flat_map(char => match encoding {
    "UTF-8" => concat(["{char}"])
    "UTF-16LE" => concat([u16(Int(char)).le_bytes()])
    else => concat([u16(Int(char)).be_bytes()])
  }))

  expect (chars, read_latest().coming.files[0].contents == :blank) == (chars, is_blank)
}

test "a no-break space is blank and half of one isn't, wherever a read happens to end" {
  endings: List<List<u8>> = [
    [0xc2, 0xa0],
    [0xc2],
    [0xa0],
    [0xc2, ' '],
    [0xc2, ' ', 0xa0],
    [0xc2, 0xbb],
  ]
  ending = endings[each(0..endings.size)]
  put("2027-01-10/a", concat([" ".repeat((1 << each(0..=20)) - 1), ending]))
  expect (read_latest().coming.files[0].contents == :blank) == (ending == endings[0])
}

test "a file that only begins with spaces isn't blank" {
  put("2027-01-10/a", " ".repeat(300_000) + "x")
  expect read_latest().coming.files[0].contents is :bytes(_)
}

test "a byte-order mark is blank only at the start, wherever a read happens to begin" {
  put("2027-01-10/a", " ".repeat(1 << each(0..=20)) + "\u{feff}")
  expect read_latest().coming.files[0].contents is :bytes(_)
}

test "files of one size are compared to their last byte" {
  body = "x".repeat(300_000)
  ending = each("a", "b", "aa")
  put("2027-01-03/sermon 3 Jan.txt", body + "a")
  put("2027-01-10/sermon 10 Jan.txt", body + ending)
  reading = read_latest()
  last = reading.past[0].evidence() else panic("it can be read")
  expect (last.files[0].contents == reading.coming.files[0].contents) == (ending == "a")
}

test "a file in a series is read in full just if another issue has one of its size" {
  for path in [
    "2026-01-04/Talk - Hope",
    "2026-01-11/Talk - Love",
    "2026-01-18/Talk - Joy",
    "2026-01-25/Talk - Lent",
    "2026-01-25/Talk - Life",
    "2026-01-18/Camp - Day",
    "2026-01-25/Camp - Eve",
  ] {
    put(path, if path.contains("01-25/Talk") { "longer" } else { "short" })
  }

  put("2026-01-25/Talk - Peace", "other")
  digested = read_latest().coming.files
    .filter(file => file.contents is :bytes(print) and print.digest is not none)
  expect digested.map(file => file.spelling()) == ["talk peace"]
}

test "half of a pair is read in full just if the other half has a file of its size in this issue" {
  for number in 0..3 {
    for name in ["talk EN.mp3", "talk SM.mp3", "hymns.mp3"] {
      put("{sunday(number)}/{name}", "x".repeat(10 + number))
    }
  }

  for name in ["talk EN.txt", "talk SM.rtf", "hymns.mp3", "camp EN.mp3", "camp SM.mp3"] {
    put("{sunday(3)}/{name}", "same")
  }

  put("{sunday(3)}/talk EN.mp3", "short")
  for name in ["talk SM.mp3", "talk SM.wav"] { put("{sunday(3)}/{name}", "longer") }
  reading = read_latest()
  files = reading.past.filter_map(found => found.evidence()).flat_map(issue => issue.files)
  digested = (files + reading.coming.files).filter(
    file => file.contents is :bytes(print) and print.digest is not none
  )
  expect digested.map(file => file.path) == ["2026-01-25/talk EN.txt", "2026-01-25/talk SM.rtf"]
}

// Without the issue of 11 January, the talks are in four issues of five, and so are a series.
test "a series has its digests, even if it forms only once an issue has failed" {
  for number in [0, 3, 4, 5, 6] { put("{sunday(number)}/Talk - {100 + number}", "{number}") }
  for number in [1, 2] { put("{sunday(number)}/cover", "x") }
  reading = read_failing_each_call(400) else return
  talk = reading.coming.files[0]
  if series.find(reading.past).series_of(talk) is not none {
    expect talk.contents is not :bytes(Fingerprint { digest: none, .. })
  }
}

test "a chain of up to forty links is followed, whether they're relative or absolute" {
  (folder, length) = (each("", "/here/news/2027-01-10/"), each(40, 41))
  put("2027-01-10/.0", "x")
  for number in 1..=length {
    name: Text = if number == length { "sermon" } else { ".{number}" }
    file_details.make_symlink(system.any_path("{folder}.{number - 1}"), "news/2027-01-10/{name}")
  }

  expect read_latest().coming.files[0].contents
    == if length == 40 {
      :bytes(Fingerprint { size: 1 })
    } else {
      :unreadable("it's a link that goes in a circle")
    }
}

test "a week whose subfolder is a link doesn't count against the pieces in it" {
  for number in 0..5 { put("{sunday(number)}/cover.txt", "x") }
  for number in [0, 1] { put("{sunday(number)}/Youth/news.txt", "{number}") }
  for number in [2, 3] {
    put("youth/{number}/news.txt", "{number}")
    file_details.make_symlink(system.any_path("../youth/{number}"), "news/{sunday(number)}/Youth")
  }

  reading = read_latest()
  flagged = survey.run(reading.past, reading.coming).entries.filter(entry => entry.lack is not none)
  expect flagged.map(entry => entry.last_seen_as) == ["2026-01-25/Youth/news.txt"]
}

test "an issue is the same when any of its parts are kept elsewhere and linked to" {
  for path in ["a.txt", "Youth/b.txt", "Youth/Samoan/c.txt"] { put("2027-01-10/{path}", path) }
  before = read_latest().coming.files.map(file => (file.piece(), file.contents))
  io.make_folders("news/store")
  for at, part in ["/Youth/Samoan/c.txt", "/Youth/Samoan", "/Youth", "/a.txt", ""] {
    if each(true, false) { continue }
    place = system.any_path("news/2027-01-10{part}")
    io.rename(place, "news/store/{at}")
    file_details.make_symlink(system.any_path("/here/news/store/{at}"), place)
  }

  expect read_latest().coming.files.map(file => (file.piece(), file.contents)) == before
}

test "links that lead back to a folder that's being listed can't be read" {
  for path in ["2027-01-10/a", "shared/b"] { put(path, "x") }
  links: [(Str, Str)] = [
    ("2027-01-10/here", "."),
    ("2027-01-10/out", "../shared"),
    ("2027-01-10/up", ".."),
    ("shared/back", "../2027-01-10"),
    ("2027-01-03", "."),
  ]
  for (link, target) in links {
    file_details.make_symlink(system.any_path(target), system.any_path("news/{link}"))
  }

  reading = read_latest()
  unreadable = reading.coming.files.filter(file => file.contents is :unreadable(_))
  expect unreadable.map(file => file.spelling())
    == ["here", "out back here", "out back out", "out back up", "up"]
  expect report.gaps(reading.past)
    == ["3 Jan 2027 counts neither way: 2027-01-03: it's a link to the whole archive."]
}

test "a past issue doesn't count if any part of it can't be listed" {
  for path in ["2027-01-03/a", "2027-01-03/youth/b", "2027-01-10/a"] { put(path, "x") }
  denied = each("news/2027-01-03", "news/2027-01-03/youth")
  Fs.denied = [denied]
  past = read_latest().past
  if denied == "news/2027-01-03" {
    expect past is [:unlisted(_, _)]
  } else {
    expect past is [:uncounted(rest, _)] and rest.files.map(file => file.spelling()) == ["a"]
  }

  expect report.gaps(past) == ["3 Jan 2027 counts neither way: {denied}: access is denied."]
}

test "the coming issue has to be listed in full" {
  put("2027-01-10/youth/b", "x")
  Fs.denied = ["news/2027-01-10/youth"]
  expect read_latest() fails io.Error { reason: :denied, .. }
}

test "an unreadable issue doesn't use up one of the 52" {
  for number in 0..60 { put("{sunday(number)}/a", "x") }
  Fs.denied = ["news/{sunday(30)}", "news/{sunday(58)}"]
  counted = read_latest().past.filter_map(found => found.evidence()?.date)
  expect counted.size == 52 and counted[0] == sunday(5)
}

test "nor does one whose only file fails when it's read in full" {
  for number in 0..54 { put("{sunday(number)}/a", "x") }
  Fs.failing_calls = [101 * each(3..25)]  // These come after the coming issue has been listed.
  expect read_latest().past.count(found => found.evidence() is not none) == 52
}

test "whichever call to the disk fails, a carried-over piece doesn't pass unremarked" {
  for number in 0..5 { put("{sunday(number)}/sermon.txt", "{min(number, 3)}") }
  reading = read_failing_each_call(400) else return
  found = survey.run(reading.past, reading.coming)
  expect found.date == sunday(4)
  expect found.has_lacks() or not report.gaps(reading.past).is_empty()
}

// Each half is new in three past issues, and then has these bytes.
fn put_halves(english: Str, samoan: Str) {
  for number in 0..3 {
    for half in ["EN", "SM"] { put("{sunday(number)}/talk {half}", "x".repeat(10 + number)) }
  }

  put("{sunday(3)}/talk EN", english)
  put("{sunday(3)}/talk SM", samoan)
}

test "the halves of a pair are compared to their last byte" {
  (body, ending) = ("x".repeat(300_000), each("a", "b", "aa"))
  put_halves(body + "a", body + ending)
  reading = read_latest()
  expect survey.run(reading.past, reading.coming).has_lacks() == (ending == "a")
}

test "whichever call to the disk fails, a translation isn't called a copy, and a copy is remarked" {
  samoan = each("Hymn", "Pese")
  put_halves("Hymn", samoan)
  reading = read_failing_each_call(300) else return
  found = survey.run(reading.past, reading.coming)
  if samoan == "Hymn" {
    expect found.has_lacks() or not report.gaps(reading.past).is_empty()
  } else {
    expect found.entries.all(entry => entry.lack is not some(:untranslated(_)))
  }
}
