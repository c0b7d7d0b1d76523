// Sorts an issue's files into pieces, and follows one piece through the issues.
import time { Date }
import ./history { Holding, Sighting }
import ./issues { File, Issue }
import ./pieces { Piece }

// There's a sighting for each issue, which sums up this piece's files and no others.
pub spec fn is_history_of(piece: Piece, sightings: [Sighting], evidence: [Issue]) -> Bool {
  sightings.size == evidence.size and every at, issue in evidence {
    sightings[at].date == issue.date
      and sightings[at].holding == issues.holding(issue.files_of(piece))
  }
}

pub spec fn is_history_in(
  extension: Str,
  piece: Piece,
  sightings: [Sighting],
  all: [Issue],
) -> Bool {
  sightings.size == all.size and every at, issue in all {
    sightings[at].date == issue.date
      and sightings[at].holding == issues.holding_in(extension, issue.files_of(piece))
  }
}

pub data SortedIssue { date: Date, files: Map<Piece, List<File>> }

spec fn SortedIssue.is_sorting_of(self, issue: Issue) -> Bool {
  @date == issue.date
    and (every file in issue.files { @files.has(file.piece()) })
    and every piece: Piece { @files_of(piece) == issue.files_of(piece) }
}

pub spec fn are_sortings_of(sorted: [SortedIssue], evidence: [Issue]) -> Bool {
  sorted.size == evidence.size and every at, issue in evidence { sorted[at].is_sorting_of(issue) }
}

pub fn sort_into_pieces(issue: Issue) -> SortedIssue {
  claim result.is_sorting_of(issue)

  SortedIssue { date: issue.date, files: issue.files.group_by(file => file.piece()) }
}

pub fn SortedIssue.files_of(self, piece: Piece) -> [File] { @files.get(piece) else [] }

pub fn SortedIssue.holding(self, piece: Piece) -> Holding { issues.holding(@files_of(piece)) }

pub fn history_of(piece: Piece, past: [SortedIssue]) -> List<Sighting> {
  claim every evidence: List<Issue> {
    if are_sortings_of(past, evidence) { is_history_of(piece, result, evidence) }
  }

  past.map(issue => Sighting { date: issue.date, holding: issue.holding(piece) })
}

pub fn history_in(extension: Str, piece: Piece, past: [SortedIssue]) -> List<Sighting> {
  claim every all: List<Issue> {
    if are_sortings_of(past, all) { is_history_in(extension, piece, result, all) }
  }

  past.map(issue => Sighting {
    date: issue.date,
    holding: issues.holding_in(extension, issue.files_of(piece)),
  })
}
