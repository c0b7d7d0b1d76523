// Sets the coming issue beside the past ones, a piece at a time.
import time { Date }
import ./history { Sighting, Tally }
import ./issues { File, Issue, Past }
import ./lacks { Format, Lack }
import ./near_misses
import ./pairs
import ./pieces { Piece }
import ./rules
import ./series { Catalog }
import ./sorting { SortedIssue, history_in, history_of, is_history_in, is_history_of }
import ./translations

part claims/survey_terms, claims/survey_promises

// The other half of a pair. `is_here` says whether it's in the coming issue.
pub data Partner { piece: Piece, together: Tally, is_here: Bool }

// All that's known of one piece. `files` are those in the coming issue, and `formats` has each of
// their extensions, in the same order. If it's the Samoan half of any pairs, `english` has each
// other half's files in that issue.
pub data Entry {
  piece: Piece,
  has_been_in_series: Bool,
  past: List<Sighting>,
  uncounted: List<Sighting>,
  last_seen_as: Text?,
  partner: Partner?,
  files: List<File>,
  formats: List<Format>,
  english: List<List<File>>,
  lack: Lack?,
}

// `learned_from` has the date of each past issue that counted. `unplaced` has the coming issue's
// files that may be an absent piece under another name, in order of path.
pub data Survey {
  date: Date,
  learned_from: List<Date>,
  entries: List<Entry>,
  spellings: Map<Piece, Text>,
  unplaced: List<File>,
}

fn formats_of(
  piece: Piece,
  past: [SortedIssue],
  uncounted: [SortedIssue],
  files: [File],
) -> List<Format> {
  claim are_formats_of(files, result)
  claim every format in result {
    format.past == history_in(format.extension, piece, past)
      and format.uncounted == history_in(format.extension, piece, uncounted)
  }

  extensions = Set.of(files.map(file => file.extension)).keys()
  extensions.map(extension => Format {
    extension,
    past: history_in(extension, piece, past),
    uncounted: history_in(extension, piece, uncounted),
    now: issues.holding_in(extension, files),
  })
}

// If there are several, this prefers one that's here.
fn partner_of(
  piece: Piece,
  past: [SortedIssue],
  coming: SortedIssue,
  catalog: Catalog,
) -> Partner? {
  claim (result is some(partner) and partner.is_here) == is_called_for(piece, past, coming, catalog)

  halves = pairs.other_halves(piece, catalog.possible_partners(piece), past)
  partners = halves.map(half => Partner {
    piece: half.piece,
    together: half.together,
    is_here: coming.holding(half.piece).has_turned_up(),
  })

  partners.first_where(other => other.is_here) else partners.first()
}

fn english_files(
  piece: Piece,
  past: [SortedIssue],
  coming: SortedIssue,
  catalog: Catalog,
) -> List<List<File>> {
  claim is_copied(piece, past, coming, catalog)
    == any half in result { translations.is_all_from(coming.files_of(piece), half) }

  // Most titles came once, and aren't here to be compared.
  if coming.files_of(piece).is_empty() { return [] }
  translations.english_halves(piece, past, catalog).map(half => copy coming.files_of(half))
}

fn last_seen_as(piece: Piece, past: [SortedIssue]) -> Text? {
  // The editor is never sent to look at a blank file, or at another piece's.
  claim if result is some(path) {
    any issue in past {
      any file in issue.files_of(piece) { file.path == path and file.contents is not :blank }
    }
  }

  last = try past.last_where(issue => issue.holding(piece).has_turned_up())
  last.files_of(piece).first_where(file => file.contents is not :blank)?.path
}

fn examine(
  piece: Piece,
  past: [SortedIssue],
  uncounted: [SortedIssue],
  coming: SortedIssue,
  catalog: Catalog,
) -> Entry {
  claim result.piece == piece and result.past == history_of(piece, past)
  claim result.files == coming.files_of(piece)
  claim result.uncounted == history_of(piece, uncounted)
  claim result.formats == formats_of(piece, past, uncounted, result.files)
  claim result.is_judged_on(coming.date)
  claim result.is_still_english() == is_copied(piece, past, coming, catalog)
  claim result.is_partner_here() == is_called_for(piece, past, coming, catalog)

  sightings = history_of(piece, past)
  partner = partner_of(piece, past, coming, catalog)
  is_partner_here = partner is some(other) and other.is_here
  others = history_of(piece, uncounted)
  whole = lacks.judge(sightings, coming.holding(piece), coming.date, is_partner_here, others)
  files = coming.files_of(piece)
  formats = formats_of(piece, past, uncounted, files)
  english = english_files(piece, past, coming, catalog)
  Entry {
    piece,
    has_been_in_series: catalog.has_been_in_series(piece),
    past: sightings,
    uncounted: others,
    last_seen_as: last_seen_as(piece, past),
    partner,
    files,
    formats,
    english,
    lack: whole
      else lacks.judge_formats(sightings, formats)
      else translations.judge(sightings, files, english),
  }
}

// Returns every piece of any of these issues, in the report's order.
fn all_pieces(past: [SortedIssue], coming: SortedIssue) -> List<Piece> {
  claim every piece: Piece {
    if coming.files.has(piece) or past.any(issue => issue.files.has(piece)) { result.has(piece) }
  }

  var known = Set.of(coming.files.keys())
  for at, issue in past {
    invariant every piece: Piece {
      if coming.files.has(piece) or past[..at].any(done => done.files.has(piece)) {
        known.has(piece)
      }
    }

    known.extend(issue.files.keys())
  }

  known.keys().sorted_by(piece => (piece.topic[..], Int(piece.language), piece.is_series))
}

// A piece goes by its latest spelling.
fn spellings_in(evidence: [Issue], coming: Issue) -> Map<Piece, Text> {
  var spellings = Map<Piece, Text>()
  for issue in evidence {
    for file in issue.files { spellings[file.piece()] = file.spelling() }
  }

  for file in coming.files { spellings[file.piece()] = file.spelling() }
  spellings
}

fn is_unplaced(file: File, catalog: Catalog) -> Bool {
  file.contents is :bytes(_)
    and not file.piece().is_series
    and catalog.is_loose(file.piece())
    and not catalog.is_paired(file.piece())
    and catalog.series_of(file) is none
}

fn compare(evidence: [Issue], uncounted: [Issue], coming: Issue, catalog: Catalog) -> Survey {
  claim result.covers(coming) and every issue in evidence { result.covers(issue) }
  claim every entry in result.entries { entry.is_drawn_from(evidence, uncounted, coming) }
  claim every entry in result.entries { entry.is_judged_on(coming.date) }
  claim result.has_right_partners(catalog)
  claim result.has_right_english(catalog)

  past = evidence.map(issue => sorting.sort_into_pieces(issue))
  others = uncounted.map(issue => sorting.sort_into_pieces(issue))
  now = sorting.sort_into_pieces(coming)
  entries = all_pieces(past, now).map(piece => examine(piece, past, others, now, catalog))
  prove sorting.are_sortings_of(past, evidence) and sorting.are_sortings_of(others, uncounted)
  prove every entry in entries {
    every format in entry.formats {
      format.past == history_in(format.extension, entry.piece, past)
        and format.uncounted == history_in(format.extension, entry.piece, others)
    }
  }

  prove every entry in entries { entry.is_drawn_from(evidence, uncounted, coming) }
  prove every piece: Piece {
    if rules.is_there(now.holding(piece)) { now.files.has(piece) }
  }

  prove every piece: Piece {
    if now.files.has(piece) {
      any entry in entries { entry.piece == piece }
    }
  }

  prove every entry in entries {
    entry.past == history_of(entry.piece, past)
      and issues.holding(entry.files) == now.holding(entry.piece)
      and entry.is_partner_here() == is_called_for(entry.piece, past, now, catalog)
  }

  proof halves_are_among(entries, past, now, catalog)

  Survey {
    date: coming.date,
    learned_from: past.map(issue => issue.date),
    entries,
    spellings: spellings_in(evidence, coming),
    unplaced: coming.files
      .filter(file => is_unplaced(file, catalog))
      .sorted_by(file => file.path[..]),
  }
}

// `past` is oldest first.
pub fn run(past: [Past], coming: Issue) -> Survey {
  spec evidence = past.filter_map(each => each.evidence())
  spec uncounted = past.filter_map(each => each.uncounted_issue())
  spec known = series.find(past)
  claim result.date == coming.date and result.learned_from == evidence.map(issue => issue.date)

  // No plain piece is overlooked, and each is judged by its own files and its own history, whatever
  // series there are.
  claim result.covers(coming)
  claim every found in past {
    if found is :listed(issue) and found.is_readable() { result.covers(issue) }
  }

  claim every entry in result.entries {
    entry.is_judged_on(coming.date)
      and if not entry.piece.is_series { entry.is_drawn_from(evidence, uncounted, coming) }
  }

  // Nor is any series, which is judged by the files that are in it.
  claim every issue in known.add_series_to_all(evidence) { result.covers(issue) }
  claim every entry in result.entries {
    entry.is_drawn_from(
      known.add_series_to_all(evidence),
      known.add_series_to_all(uncounted),
      known.add_series(coming),
    )
  }

  // A piece's partner is here just if their names and both of their histories make them a pair.
  claim result.has_right_partners(known)

  // A Samoan half is compared with the other half of each of its pairs, and with nothing else.
  claim result.has_right_english(known)

  catalog = series.find(past)
  survey = compare(
    catalog.add_series_to_all(past.filter_map(each => each.evidence())),
    catalog.add_series_to_all(past.filter_map(each => each.uncounted_issue())),
    catalog.add_series(coming),
    catalog,
  )
  prove every at, issue in evidence {
    survey.covers(catalog.add_series_to_all(evidence)[at]) and survey.covers(issue)
  }

  prove every entry in survey.entries {
    if not entry.piece.is_series { entry.is_drawn_from(evidence, uncounted, coming) }
  } by {
    series_leave_other_pieces_alone(entry, evidence, uncounted, coming, catalog)
  }

  survey
}

pub fn Survey.spelling_of(self, piece: Piece) -> Str {
  @spellings.get(piece) else panic("every piece came from some file")
}

pub fn Survey.near_misses_of(self, absent: Piece) -> List<File> {
  @unplaced.filter(file => near_misses.could_be(file.piece(), absent))
}

// With less history than this, nothing can be found absent.
pub fn Survey.has_enough_history(self) -> Bool { @learned_from.size >= history.fewest_for_pattern }

pub fn Survey.has_lacks(self) -> Bool { @entries.any(entry => entry.lack is not none) }
