// Finds the Samoan halves of pairs that are still copies of the English.
import ./history { Holding, Sighting }
import ./issues { File }
import ./lacks { Lack }
import ./pairs
import ./pieces { Piece }
import ./rules
import ./series { Catalog }
import ./sorting { SortedIssue, history_of }

pub spec fn is_pair(samoan: Piece, english: Piece, past: [SortedIssue], catalog: Catalog) -> Bool {
  catalog.possible_partners(samoan).has(english)
    and samoan.is_samoan_beside(english)
    and rules.come_together(history_of(samoan, past), history_of(english, past))
}

// Both were read in full, and have one size and one digest.
spec fn have_same_bytes(one: File, other: File) -> Bool {
  one.contents is :bytes(a)
    and other.contents is :bytes(b)
    and a.size == b.size
    and a.digest is not none
    and a.digest == b.digest
}

pub spec fn is_all_from(samoan: [File], english: [File]) -> Bool {
  (any file in samoan { file.contents is :bytes(_) }) and every file in samoan {
    file.contents is :blank or any other in english { have_same_bytes(file, other) }
  }
}

// Returns the other half of each pair of which this piece is the Samoan half.
pub fn english_halves(piece: Piece, past: [SortedIssue], catalog: Catalog) -> List<Piece> {
  claim every other: Piece { result.has(other) == is_pair(piece, other, past, catalog) }

  candidates = catalog.possible_partners(piece).filter(other => piece.is_samoan_beside(other))
  pairs.other_halves(piece, candidates, past).map(half => half.piece)
}

fn is_copy(samoan: [File], english: [File]) -> Bool {
  claim result == is_all_from(samoan, english)

  samoan.any(file => file.contents is not :blank)
    and samoan.all(file => file.contents is :blank or english.any(other => file.is_same_as(other)))
}

// Such a notice may be bilingual, and kept under both names.
fn is_unchanged_notice(past: [Sighting], now: Holding) -> Bool {
  claim result == rules.is_unchanged_notice(past, now)

  :filled(files) = now else return false
  last = past.last_where(then => then.holding is :filled(_)) else return false
  history.turnover(past) is :standing(_) and last.holding.has_all(files)
}

// Judges a piece that has passed every other check. `files` are its own in the coming issue, and
// `english` has those of each of its English halves.
pub fn judge(past: [Sighting], files: [File], english: [List<File>]) -> Lack? {
  claim (result is not none)
    == (not rules.is_unchanged_notice(past, issues.holding(files))
      and any half in english { is_all_from(files, half) })

  // Each file that has something in it has a match to name, and only the English can be named.
  claim if result is some(lack) {
    lack is :untranslated(originals) and is_all_from(files, originals) and every file in originals {
      any half in english { half.has(file) }
    }
  }

  copied = english.filter(half => is_copy(files, half))
  if copied.is_empty() or is_unchanged_notice(past, issues.holding(files)) { return none }
  :untranslated(copied.flat_map(half => half))
}

pub fn first_match(file: File, originals: [File]) -> File? {
  // Two files that differ are never called the same.
  claim if result is some(first) { originals.has(first) and have_same_bytes(file, first) }
  claim (result is not none) == any other in originals { have_same_bytes(file, other) }

  originals.filter(other => file.is_same_as(other)).min_by(other => other.path[..])
}
