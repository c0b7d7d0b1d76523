// Finds the Samoan halves of pairs that are still copies of the English.
import ./history { Sighting }
import ./issues { File }
import ./lacks { Lack }
import ./pieces { Piece }
import ./series { Catalog }
import ./sorting { SortedIssue, history_of }

// Returns the other half of each pair of which this piece is the Samoan half.
pub fn english_halves(piece: Piece, past: [SortedIssue], catalog: Catalog) -> List<Piece> {
  sightings = history_of(piece, past)
  catalog.possible_partners(piece).filter(other => {
    piece.is_samoan_beside(other)
      and history.togetherness(sightings, history_of(other, past)).is_pattern()
  })
}

fn is_copy(samoan: [File], english: [File]) -> Bool {
  samoan.any(file => file.contents is not :blank)
    and samoan.all(file => file.contents is :blank or english.any(other => file.is_same_as(other)))
}

fn is_standing(past: [Sighting]) -> Bool {
  changes = lacks.changes_in(past)
  changes.chances > 0 and not changes.is_majority()
}

// Judges a piece that has passed every other check. `files` are its own in the coming issue, and
// `english` has those of each of its English halves.
pub fn judge(past: [Sighting], files: [File], english: [List<File>]) -> Lack? {
  copied = english.filter(half => is_copy(files, half))

  // An untranslated half is listed as carried over, which a standing notice never is.
  if copied.is_empty() or is_standing(past) { return none }
  :untranslated(copied.flat_map(half => half))
}

pub fn first_match(file: File, originals: [File]) -> File? {
  originals.filter(other => file.is_same_as(other)).min_by(other => other.path[..])
}
