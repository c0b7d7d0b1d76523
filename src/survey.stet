// Sets the coming issue beside the past ones, a piece at a time.
import time { Date }
import ./history { Holding, Sighting }
import ./issues { File, Issue, Past }
import ./lacks { Lack }
import ./pieces { Piece }

// All that's known of one piece. `files` are those in the coming issue.
pub data Entry {
  piece: Piece,
  past: List<Sighting>,
  last_seen_as: Text?,
  files: List<File>,
  lack: Lack?,
}

// `learned_from` has the date of each past issue that counted.
pub data Survey { date: Date, learned_from: List<Date>, entries: List<Entry> }

data SortedIssue { date: Date, files: Map<Piece, List<File>> }

fn sort_into_pieces(issue: Issue) -> SortedIssue {
  SortedIssue { date: issue.date, files: issue.files.group_by(file => file.piece) }
}

fn SortedIssue.files_of(self, piece: Piece) -> [File] { @files.get(piece) else [] }

fn SortedIssue.holding(self, piece: Piece) -> Holding { issues.holding(@files_of(piece)) }

fn history_of(piece: Piece, past: [SortedIssue]) -> List<Sighting> {
  past.map(issue => Sighting { date: issue.date, holding: issue.holding(piece) })
}

fn examine(piece: Piece, past: [SortedIssue], coming: SortedIssue) -> Entry {
  sightings = history_of(piece, past)
  last_issue = past.last_where(issue => issue.holding(piece).has_turned_up())
  Entry {
    piece,
    past: sightings,
    last_seen_as: last_issue.map(issue => issue.files_of(piece)[0].path),
    files: coming.files_of(piece),
    lack: lacks.judge(sightings, coming.holding(piece), coming.date),
  }
}

fn compare(evidence: [Issue], coming: Issue) -> Survey {
  past = evidence.map(issue => sort_into_pieces(issue))
  now = sort_into_pieces(coming)
  var known = Set.of(now.files.keys())
  for issue in past { known.extend(issue.files.keys()) }

  entries = known.keys().sorted_by(piece => piece.title()).map(piece => examine(piece, past, now))
  Survey { date: coming.date, learned_from: past.map(issue => issue.date), entries }
}

// `past` is oldest first.
pub fn run(past: [Past], coming: Issue) -> Survey {
  compare(past.filter_map(each => each.evidence()), coming)
}

// With less history than this, nothing can be found absent.
pub fn Survey.has_enough_history(self) -> Bool { @learned_from.size >= history.fewest_for_pattern }

pub fn Survey.has_lacks(self) -> Bool { @entries.any(entry => entry.lack is not none) }
