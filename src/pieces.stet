// Works out which piece of the newsletter a file is, from its name.
import time { Date }
import ./file_dates
import ./words { Word }

pub table Language | label: Str   | markers: Str {
  unmarked         | ""           | ""
  english          | " (English)" | "english eng en peretania faaperetania igilisi palagi"
  samoan           | " (Samoan)"  | "samoan samoa faasamoa sam smo sm"
}

// Files are the same piece if their names differ only in dates, spelling of the language,
// revision marks, punctuation, case and extension. So `topic` has its words run together. A series
// is a piece too, and is never the same one as a plain piece that's spelled like its lead.
pub data Piece { topic: Text, language: Language = :unmarked, is_series: Bool = false }

pub fn Piece.as_series(self) -> Piece { Piece { ..self, is_series: true } }

// `spelling` is the piece as one file spells it, such as "youth news (Samoan)".
pub data Label { piece: Piece, spelling: Text }

// How a file's name was read. `lead` is the name without its title, such as "notices 400" for
// "Notices 400 - Harvest", and `bare_lead` is that without its numbers. Each is none if it has no
// words. Dates were told from other numbers as in the issue of `as_of`.
pub data ParsedName { whole: Label, lead: Label?, bare_lead: Label?, as_of: Date }

// Pieces that may go by an English name and a Samoan one, with no marker on either.
const bilingual_topics: [(Str, Str)] = [
  ("announcements", "faasilasilaga"),
  ("baptism", "papatisoga"),
  ("birthdays", "asofanau"),
  ("funeral", "maliu"),
  ("hymns", "pese"),
  ("news", "talafou"),
  ("notices", "faasilasilaga"),
  ("prayer", "tatalo"),
  ("reading", "faitauga"),
  ("sermon", "lauga"),
  ("wedding", "faaipoipoga"),
]

// Returns the pieces whose names could make them this one's other half. An unmarked piece may be
// in either language. Only their history says whether the two are a pair.
pub fn Piece.possible_partners(self) -> List<Piece> {
  claim every other: Piece {
    if other.topic == @topic and other.language != @language and not other.is_series {
      result.has(other)
    }
  }

  others = Language.all.filter(language => language != @language)
  var partners = others.map(language => Piece { topic: @topic, language })
  for (english, samoan) in bilingual_topics {
    if @topic == english and @language != :samoan {
      partners.append([Piece { topic: samoan }, Piece { topic: samoan, language: :samoan }])
    }

    if @topic == samoan and @language != :english {
      partners.append([Piece { topic: english }, Piece { topic: english, language: :english }])
    }
  }

  partners
}

// Tests whether this is the Samoan half of its pair with `other`. A mark outranks a name, so
// "lauga EN" is in English.
pub fn Piece.is_samoan_beside(self, other: Piece) -> Bool {
  claim if @language == :samoan and other.language != :samoan { result }
  claim if other.language == :english and @language != :english { result }

  // The English half is never taken for the Samoan.
  claim if @language == :english and other.language != :english { not result }
  claim if other.language == :samoan and @language != :samoan { not result }

  if @language != other.language { return @language == :samoan or other.language == :english }
  bilingual_topics.any(((_, samoan)) => @topic == samoan)
}

const clutter_names: [Str] = ["thumbs.db", "desktop.ini", "__macosx"]
const clutter_endings: [Str] = ["~", ".tmp", ".bak", ".part", ".crdownload"]

// Tests for what computers leave behind: hidden files, locks, backups and unfinished downloads.
pub fn is_clutter(name: Str) -> Bool {
  lower = name.lower_ascii()
  lower.starts_with(".")
    or lower.starts_with("~$")
    or clutter_names.has(lower)
    or clutter_endings.any(ending => lower.ends_with(ending))
}

// An exported file may keep one of these before its own, as in "sermon.docx.pdf".
const inner_extensions = "doc docx odt rtf txt pdf pub xls xlsx ods ppt pptx jpg jpeg png"

fn without_inner_extensions(stem: Str) -> Str {
  (rest, some(extension)) = stem.cut_last('.') else return stem
  if inner_extensions.words().has(extension.lower_ascii()) {
    without_inner_extensions(rest)
  } else {
    stem
  }
}

// Returns the stem and the extension, which is "" if what follows the last dot doesn't look like
// one, as in "notices 10.01".
fn cut_extension(path: Str) -> (Str, Str) {
  (stem, some(extension)) = path.cut_last('.') else return (path, "")
  is_extension = (1 <= extension.size <= 5 or extension == "numbers")
    and extension[0].is_letter()
    and extension.bytes.all(byte => byte.is_letter() or byte.is_digit())
  if is_extension { (without_inner_extensions(stem), extension) } else { (path, "") }
}

pub fn stem_of(path: Str) -> Str { cut_extension(path).0 }

// It's in lower case, and is "" if there's none.
pub fn extension_of(path: Str) -> Text { cut_extension(path).1.lower_ascii() }

// Removes the "(2)" that a second download gets.
fn without_copy_number(name: Str) -> Text {
  var rest: Text = name
  for number in 1..=9 { rest = rest.replace("({number})", " ") }
  rest
}

// Removes the words that mark a version of a piece, as in "Copy of sermon v2 final".
fn without_revision_words(all: [Word]) -> List<Word> {
  texts = words.texts(all)
  if texts is ["copy", "of", ..] { return without_revision_words(all[2..]) }

  // At the start, "final" is likelier to be part of the name, as in "Final prayer".
  start = if texts is ["final", _, ..] { 1 } else { 0 }
  var kept: List<Word> = all[..start], at = start
  while at < all.size {
    match texts[at..] {
      ["copy", "of", ..] => at += 2
      ["v", number, ..] if number.to_int() is not none => at += 2
      ["copy" | "draft" | "final" | "revised" | "updated", ..] => at += 1
      else => {
        kept.push(all[at])
        at += 1
      }
    }
  }

  kept
}

fn marked_language(word: Str) -> Language? {
  Language.all.first_where(language => language.markers.words().has(word))
}

// Removes the last word that names a language, so "Samoan class EN" is in English.
fn take_language(edit all: List<Word>) -> Language {
  for at in reverse 0..all.size {
    language = marked_language(all[at].text) else continue

    // As in "gagana Sāmoa" and "fa'aSāmoa".
    start = if at > 0 and all[at - 1].text is "gagana" | "faa" { at - 1 } else { at }
    all.remove_range(start, at + 1)
    return language
  }

  :unmarked
}

fn is_only_mark(all: [Word], language: Language) -> Bool {
  var rest: List<Word> = all
  take_language(edit rest) == language and rest.is_empty()
}

// Only two numbers are kept apart, so that "hymns 3 45" isn't "hymns 34 5".
fn run_together(texts: [Text]) -> Text {
  var topic = ""
  for word in texts {
    if topic.bytes.last() is some('0'..='9') and word[0].is_digit() { topic.push(' ') }
    topic.add(word)
  }

  topic
}

fn label_of(texts: [Text], language: Language) -> Label {
  Label {
    piece: Piece { topic: run_together(texts), language },
    spelling: texts.join(" ") + language.label,
  }
}

fn is_numbering(word: Str) -> Bool { word[0].is_digit() or word is "issue" | "no" }

// A title begins at the first break, unless there's only numbering so far, as in "No 399 - Sermon".
fn before_title(all: [Word]) -> [Word] {
  first = all.first_where(word => not is_numbering(word.text)) else return all
  all[..all.find_where(word => word.section > first.section) else all.size]
}

// `path` is the file's place in the issue's folder, such as "Samoan/notices 10 Jan.docx".
pub fn of_file(path: Str, issue: Date) -> ParsedName {
  (stem, extension) = cut_extension(path)
  names = stem.split('/').list()
  var whole = List<Text>(), lead = List<Text>(), language = Language.unmarked
  for at, name in reverse names {
    var part = file_dates.strip(without_copy_number(name), issue)
    if language == :unmarked {
      language = take_language(edit part)
    } else if is_only_mark(without_revision_words(part), language) {
      continue  // This subfolder repeats the mark, as in "Samoan/notices SM".
    }

    kept = without_revision_words(part)
    is_subfolder = at < names.size - 1
    whole = words.texts(kept) + whole
    lead = words.texts(if is_subfolder { kept[..] } else { before_title(kept) }) + lead
  }

  // Files that are named only by their date are told apart by their extensions.
  if whole.is_empty() { whole = ["unnamed {extension.lower_ascii()}".trim(), "file"] }
  bare_lead = lead.filter(word => not word[0].is_digit())
  ParsedName {
    whole: label_of(whole, language),
    lead: if lead.is_empty() { none } else { label_of(lead, language) },
    bare_lead: if bare_lead.is_empty() { none } else { label_of(bare_lead, language) },
    as_of: issue,
  }
}
