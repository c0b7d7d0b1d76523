const issue = Date { year: 2027, month: 1, day: 10 }

fn spelling_of(path: Str) -> Text { of_file(path, issue).whole.spelling }

fn piece_of(path: Str) -> Piece { of_file(path, issue).whole.piece }

test "dates, revision marks and extensions don't make a new piece" {
  path = each(
    "sermon",
    "Sermon 2027-01-10.docx",
    "10 Jan SERMON.pdf",
    "sermon 10.01",
    "sermon (2).odt",
    "Copy of sermon v2 FINAL.docx",
    "sermon v2 10-01-27.txt",
    "sermon v2 January.txt",
    "final/sermon.txt",
    "Draft sermon revised (updated).txt",
  )
  expect spelling_of(path) == "sermon"
}

type Gap = nothing | space | dash | underscore | apostrophe

// No run of these letters is a month, a language or a revision mark.
test "case, punctuation and extensions never make a new piece" (typing: [(Bool, Gap); 9]) {
  var name = ""
  for at, (is_capital, gap) in typing {
    letter = "lotutalai"[at..at + 1]
    name.add(if is_capital { letter.upper_ascii() } else { letter })
    name.add(["", " ", "-", "_", "'"][Int(gap)])
  }

  extension = each("", ".txt", ".numbers", ".docx.pdf", ".DOC.doc.PDF")
  expect piece_of(name + extension) == piece_of("lotutalai")
}

test "numbers side by side aren't run together" {
  expect piece_of("hymns 3 45") != piece_of("hymns 34 5")
}

test "the final prayer isn't a version of the prayer" {
  expect spelling_of("Final prayer final.txt") == "final prayer"
}

test "a language is marked anywhere in the name, or by a subfolder" {
  samoan = each(
    "notices_sm.txt",
    "Samoan notices.txt",
    "notices 10 Ianuari (gagana Sāmoa).docx",
    "Samoan/notices.txt",
    "notices fa'aSāmoa.txt",
    "NoticesSM.txt",
    "notices.sm.txt",
  )
  expect spelling_of(samoan) == "notices (Samoan)"
  expect spelling_of(each("notices-EN.txt", "notices Peretānia.txt")) == "notices (English)"
}

test "a language's mark changes only the language, wherever it is, and a copy changes nothing" {
  (folder, name) = each(("", "notices"), ("", "Final prayer"), ("Youth/", "reading 2"))
  language = each(Language.english, Language.samoan)
  long = if language == :english { "English" } else { "gagana Sāmoa" }
  short = each(language.markers.words().list())
  copied = each("", "Copy of ")
  path = each(
    "{folder}{copied}{name} {short}",
    "{folder}{copied}{short} {name}",
    "{long}/{folder}{copied}{name}",
    "{long}/{folder}{copied}{name} {short}",
    "{folder}{short}/{copied}{long} {name}",
  )
  expect (path, spelling_of("{path}.txt"))
    == (path, spelling_of("{folder}{name}.txt") + language.label)
}

test "only the last language in a name is its marker" {
  expect spelling_of("Samoan class EN.txt") == "samoan class (English)"
  expect spelling_of("Samoan class/notes SM.txt") == "samoan class notes (Samoan)"
  expect spelling_of("Samoa SM.txt") == "samoa (Samoan)"
}

test "a subfolder is part of a piece's name" {
  expect spelling_of("Youth/news.txt") == "youth news"
  expect spelling_of("St. Paul/news") == "st paul news"
}

test "a file that's named only by its date goes by its extension" {
  expect spelling_of("2027-01-10.PDF") == "unnamed pdf file"
  expect spelling_of("2027-01-10 samoan") == "unnamed file (Samoan)"
}

test "clutter" {
  expect is_clutter(each(".DS_Store", "~$sermon.docx", "Thumbs.db", "a.txt~", "a.pdf.part"))
  expect is_clutter(each("desktop.ini", "__MACOSX", "a.TMP", "a.bak", "a.pdf.crdownload"))
  expect not is_clutter(each("sermon.docx", "part.txt"))
}

test "every file is some piece" (path: Text) { expect not spelling_of(path).is_blank() }

test "if a piece could be another's partner, the other could be its" {
  (english, samoan) = each(bilingual_topics)
  piece = Piece { topic: each(english, samoan, "roster"), language: each(Language.all) }
  for partner in piece.possible_partners() {
    expect partner != piece and partner.possible_partners().has(piece)
  }
}

test "translated names can pair, however they're spaced" {
  (english, samoan) = each(("Birthdays", "Aso fānau"), ("News", "Tala Fou"), ("News", "talafou"))
  expect piece_of(english).possible_partners().has(piece_of(samoan))
}

fn lead_of(path: Str) -> Text? { of_file(path, issue).lead?.spelling }

fn bare_lead_of(path: Str) -> Text? { of_file(path, issue).bare_lead?.spelling }

test "a lead ends at the first break that follows a word" {
  path = each(
    "Sermon.txt",
    "Sermon - Hope.txt",
    "Sermon – Hope - Part 2.txt",
    "Sermon\u{a0}-  Hope.txt",
    "Sermon (Hope).txt",
    "Sermon(Hope) and joy.txt",
    " - Sermon - Hope.txt",
    "(Sermon - Hope).txt",
  )
  expect (path, lead_of(path)) == (path, "sermon")
}

test "a break doesn't end a lead while the file's own words are only numbering" {
  (path, lead) = each(
    ("398 - Hope.txt", "398 hope"),
    ("2nd (Reading) - Luke.txt", "2nd reading"),
    ("10 Jan - SM Issue - No. 399 - Youth news - Camp.txt", "issue no 399 youth news (Samoan)"),
    ("Youth/399 - Report - Camp.txt", "youth 399 report"),
    ("Issue - 399.txt", "issue 399"),
    ("No parking - Sunday.txt", "no parking"),
    ("Youth issue 399 - Camp.txt", "youth issue 399"),
    ("Week 12 - Sermon.txt", "week 12"),
  )
  expect lead_of(path) == lead
}

test "other punctuation is no break" {
  gap = each(" ", "-", " -", "- ", "–", "_-_", " -- ", " — ", ": ", " [", ") ", " (2) ")
  expect (gap, lead_of("Sermon{gap}Hope.txt")) == (gap, "sermon hope")
}

test "dates, the language and revision marks are set aside first, wherever they are" {
  (mark, label) = each(
    ("2027-01-10", ""),
    ("10th of January", ""),
    ("4 to 10 Jan", ""),
    ("Jan 2027", ""),
    ("Copy of", ""),
    ("draft", ""),
    ("v2", ""),
    ("(2)", ""),
    ("EN", " (English)"),
    ("gagana Sāmoa", " (Samoan)"),
  )
  name = each(
    "{mark} Youth news - Camp",
    "{mark} - Youth news - Camp",
    "({mark}) Youth news (Camp)",
    "Youth {mark} news - Camp",
    "Youth news {mark} - Camp",
    "Youth news - {mark} Camp",
    "Youth news - {mark} - Camp",
    "Youth news ({mark}) Camp",
    "Youth news - Camp {mark}",
  )
  expect (name, lead_of("{name}.txt")) == (name, "youth news{label}")
}

test "a subfolder stays in the lead, and has no breaks" {
  expect lead_of("Youth - Seniors (Apia)/Report - Camp.txt") == "youth seniors apia report"
  expect lead_of("Youth/10 Jan - Report - Camp.txt") == "youth report"
  expect lead_of("Samoan/Sermon - Alofa.txt") == "sermon (Samoan)"
}

test "a bare lead has no numbers" {
  expect lead_of("Reading 1 - Luke 4.txt") == "reading 1"
  expect bare_lead_of(each("Reading 1 - Luke 4.txt", "2nd reading", "398reading")) == "reading"
  expect bare_lead_of("Week 12/notices 398 SM.txt") == "week notices (Samoan)"
}

test "a lead with no words is none" {
  expect lead_of(each("2027-01-10.pdf", "10 Jan SM.txt", "draft")) is none
  expect bare_lead_of(each("398.txt", "398 - 2.txt", "Samoan/398.txt")) is none
}

test "every lead is the start of its name, in the same language" (path: Text) {
  name = of_file(path, issue)
  lead = name.lead else return
  expect name.whole.piece.topic.starts_with(lead.piece.topic)
  expect name.whole.piece.language == lead.piece.language
}

test "the Samoan half is known by its mark, its name or the other half's mark" {
  names: [Str; 2] = each(
    ["notices SM", "notices EN"],
    ["notices SM", "notices"],
    ["notices", "notices EN"],
    ["lauga", "sermon"],
    ["lauga", "sermon EN"],
    ["lauga SM", "sermon"],
    ["lauga", "lauga EN"],
    ["lauga SM", "lauga EN"],
    ["lauga SM", "lauga"],
  )
  (samoan, english) = (piece_of(names[0]), piece_of(names[1]))
  expect samoan.is_samoan_beside(english) and not english.is_samoan_beside(samoan)
}

test "every pair has just one Samoan half" {
  (english, samoan) = bilingual_topics[each(0..bilingual_topics.size)]
  piece = Piece { topic: each(english, samoan, "roster"), language: each(Language.all) }
  for other in piece.possible_partners() {
    expect piece.is_samoan_beside(other) != other.is_samoan_beside(piece)
  }
}
