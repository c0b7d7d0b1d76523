// Decides which files need digests. Only those that their sizes don't tell apart are read in full,
// so that a year of recorded sermons takes no time.
import ./issues { File, Issue, Past }
import ./pieces { Piece }
import ./series { Catalog }
import ./sorting { SortedIssue }
import ./translations

part claims/digest_terms

// Files that have the same key can only be told apart by their digests.
pub data Key { piece: Piece, size: Int }

fn keys_of(file: File, catalog: Catalog) -> List<Key> {
  claim every key: Key { result.has(key) == key.fits(file, catalog) }

  :bytes(print) = file.contents else return []
  catalog.pieces_of(file).map(piece => Key { piece, size: print.size })
}

// `alike` has the keys that files which will be compared have in common.
pub fn is_needed_for(file: File, alike: Set<Key>, catalog: Catalog) -> Bool {
  keys_of(file, catalog).any(key => alike.has(key))
}

fn keys_in(issue: Issue, catalog: Catalog) -> Set<Key> {
  claim every key: Key { result.has(key) == has_key(issue.files, key, catalog) }

  Set.of(issue.files.flat_map(file => keys_of(file, catalog)))
}

// How many issues have a file of each piece and size.
type Sizes { counts: Map<Key, Int> = Map() }
  claim every _, count in @counts { count >= 1 }

fn Sizes.count(self, key: Key) -> Int { @counts.get(key) else 0 }

fn Sizes.add(edit self, issue: Issue, catalog: Catalog) {
  claim every key: Key {
    @count(key) >= min((old self).count(key) + Int(has_key(issue.files, key, catalog)), 2)
  }

  for key in keys_in(issue, catalog) { @counts.increment(key) }
}

pub fn keys_in_two_issues(past: [Past], coming: Issue, catalog: Catalog) -> Set<Key> {
  claim every key: Key {
    if is_in_two_issues(key, past, coming, catalog) { result.has(key) }
  }

  var sizes = Sizes {}
  sizes.add(coming, catalog)
  for at, found in past {
    invariant every key: Key {
      if is_in_any(key, past[..at], coming, catalog) { sizes.count(key) > 0 }
    }

    invariant every key: Key {
      if is_in_two_issues(key, past[..at], coming, catalog) { sizes.count(key) > 1 }
    }

    if found is :listed(issue) | :uncounted(issue, _) { sizes.add(issue, catalog) }
  }

  Set.of(sizes.counts.keys().filter(key => sizes.count(key) > 1))
}

pub fn sorted_evidence(past: [Past], catalog: Catalog) -> List<SortedIssue> {
  evidence = catalog.add_series_to_all(past.filter_map(each => each.evidence()))
  evidence.map(issue => sorting.sort_into_pieces(issue))
}

// Returns this key and those of its size in its English halves, or nothing if there are none.
fn matched_keys(samoan: Key, keys: Set<Key>, past: [SortedIssue], catalog: Catalog) -> List<Key> {
  claim every english in keys {
    if samoan.may_be_copy_of(english, past, catalog) { result.has(samoan) and result.has(english) }
  }

  halves = translations.english_halves(samoan.piece, past, catalog)
  matches = halves.map(piece => Key { piece, size: samoan.size }).filter(key => keys.has(key))
  if matches.is_empty() { [] } else { matches + [samoan] }
}

// Returns both halves' keys for each size that the halves of a pair share in the coming issue.
pub fn keys_in_both_halves(past: [SortedIssue], coming: Issue, catalog: Catalog) -> Set<Key> {
  claim every samoan: Key {
    every english: Key {
      if is_in_both_halves(samoan, english, past, coming, catalog) {
        result.has(samoan) and result.has(english)
      }
    }
  }

  keys = keys_in(coming, catalog)
  var alike = Set<Key>()
  for key in keys {
    invariant every samoan in keys {
      every english in keys {
        if not _rest.has(samoan) and samoan.may_be_copy_of(english, past, catalog) {
          alike.has(samoan) and alike.has(english)
        }
      }
    }

    alike.extend(matched_keys(key, keys, past, catalog))
  }

  alike
}
