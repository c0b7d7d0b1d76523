// Sets the coming issue beside the past ones, a piece at a time.
import time { Date }
import ./history { Holding, Sighting, Tally }
import ./issues { File, Issue, Past }
import ./lacks { Lack }
import ./pieces { Piece }

// The other half of a pair. `is_here` says whether it's in the coming issue.
pub data Partner { piece: Piece, together: Tally, is_here: Bool }

// All that's known of one piece. `files` are those in the coming issue.
pub data Entry {
  piece: Piece,
  past: List<Sighting>,
  last_seen_as: Text?,
  partner: Partner?,
  files: List<File>,
  lack: Lack?,
}

// `learned_from` has the date of each past issue that counted.
pub data Survey { date: Date, learned_from: List<Date>, entries: List<Entry> }

data SortedIssue { date: Date, files: Map<Piece, List<File>> }

fn sort_into_pieces(issue: Issue) -> SortedIssue {
  SortedIssue { date: issue.date, files: issue.files.group_by(file => file.piece) }
}

fn SortedIssue.files_of(self, piece: Piece) -> [File] { @files.get(piece) else [] }

fn SortedIssue.holding(self, piece: Piece) -> Holding { issues.holding(@files_of(piece)) }

fn history_of(piece: Piece, past: [SortedIssue]) -> List<Sighting> {
  past.map(issue => Sighting { date: issue.date, holding: issue.holding(piece) })
}

// If there are several, this prefers one that's here.
fn partner_of(piece: Piece, past: [SortedIssue], coming: SortedIssue) -> Partner? {
  sightings = history_of(piece, past)
  candidates = piece.possible_partners().map(other => Partner {
    piece: other,
    together: history.togetherness(sightings, history_of(other, past)),
    is_here: coming.holding(other).has_turned_up(),
  })

  partners = candidates.filter(other => other.together.is_pattern())
  partners.first_where(other => other.is_here) else partners.first()
}

fn examine(piece: Piece, past: [SortedIssue], coming: SortedIssue) -> Entry {
  sightings = history_of(piece, past)
  last_issue = past.last_where(issue => issue.holding(piece).has_turned_up())
  partner = partner_of(piece, past, coming)
  is_partner_here = partner is some(other) and other.is_here
  Entry {
    piece,
    past: sightings,
    last_seen_as: last_issue.map(issue => issue.files_of(piece)[0].path),
    partner,
    files: coming.files_of(piece),
    lack: lacks.judge(sightings, coming.holding(piece), coming.date, is_partner_here),
  }
}

fn compare(evidence: [Issue], coming: Issue) -> Survey {
  past = evidence.map(issue => sort_into_pieces(issue))
  now = sort_into_pieces(coming)
  var known = Set.of(now.files.keys())
  for issue in past { known.extend(issue.files.keys()) }

  entries = known.keys().sorted_by(piece => piece.title()).map(piece => examine(piece, past, now))
  Survey { date: coming.date, learned_from: past.map(issue => issue.date), entries }
}

// `past` is oldest first.
pub fn run(past: [Past], coming: Issue) -> Survey {
  compare(past.filter_map(each => each.evidence()), coming)
}

// A past issue that can't be listed, has no files or has none that can be read changes nothing in
// the survey, wherever it comes.
pub proof fn gap_counts_neither_way(before: [Past], gap: Past, after: [Past], coming: Issue) {
  require not gap.is_readable()
  require before.size + 1 + after.size <= Size.max_items()

  claim run(before + [gap] + after, coming) == run(before + after, coming)
}

// With less history than this, nothing can be found absent.
pub fn Survey.has_enough_history(self) -> Bool { @learned_from.size >= history.fewest_for_pattern }

pub fn Survey.has_lacks(self) -> Bool { @entries.any(entry => entry.lack is not none) }
