// The terms that the claims about digests are written in.
part of digests

spec fn Key.fits(self, file: File, catalog: Catalog) -> Bool {
  file.contents is :bytes(print) and print.size == @size and catalog.pieces_of(file).has(@piece)
}

spec fn has_key(files: [File], key: Key, catalog: Catalog) -> Bool {
  any file in files { key.fits(file, catalog) }
}

spec fn has_digests(files: [File], key: Key, catalog: Catalog) -> Bool {
  every file in files {
    if key.fits(file, catalog) { file.contents is :bytes(print) and print.digest is not none }
  }
}

spec fn is_in_any(key: Key, past: [Past], coming: Issue, catalog: Catalog) -> Bool {
  has_key(coming.files, key, catalog) or any found in past { has_key(found.files(), key, catalog) }
}

pub spec fn is_in_two_issues(key: Key, past: [Past], coming: Issue, catalog: Catalog) -> Bool {
  any at in 0..past.size {
    has_key(past[at].files(), key, catalog)
      and (has_key(coming.files, key, catalog)
        or any before in 0..at { has_key(past[before].files(), key, catalog) })
  }
}

// No two issues' files of one piece are called the same, or different, for want of a digest.
pub spec fn can_be_compared(past: [Past], coming: Issue, catalog: Catalog) -> Bool {
  every key: Key {
    if is_in_two_issues(key, past, coming, catalog) {
      has_digests(coming.files, key, catalog)
        and every found in past { has_digests(found.files(), key, catalog) }
    }
  }
}

pub proof fn compared_alike(past: [Past], coming: Issue, one: Catalog, other: Catalog) {
  require one == other and can_be_compared(past, coming, one)

  claim can_be_compared(past, coming, other)

  series.equal_catalogs_agree(one, other)
}

spec fn Key.may_be_copy_of(self, english: Key, past: [SortedIssue], catalog: Catalog) -> Bool {
  opaque
  @size == english.size and translations.is_pair(@piece, english.piece, past, catalog)
}

spec fn is_in_both_halves(
  samoan: Key,
  english: Key,
  past: [SortedIssue],
  coming: Issue,
  catalog: Catalog,
) -> Bool {
  has_key(coming.files, samoan, catalog)
    and has_key(coming.files, english, catalog)
    and samoan.may_be_copy_of(english, past, catalog)
}

// No copy of the English passes for want of a digest.
pub spec fn can_compare_halves(past: [SortedIssue], coming: Issue, catalog: Catalog) -> Bool {
  every samoan: Key {
    every english: Key {
      if is_in_both_halves(samoan, english, past, coming, catalog) {
        has_digests(coming.files, samoan, catalog) and has_digests(coming.files, english, catalog)
      }
    }
  }
}

// It's the same file, unless it can't be read after all, and it has a digest if it needs one.
spec fn is_settled(file: File, was: File, alike: Set<Key>, catalog: Catalog) -> Bool {
  (file.contents is :blank) == (was.contents is :blank)
    and if file.contents is :bytes(print) {
      was.contents is :bytes(seen)
        and (seen.digest is none or print.digest is not none)
        and every key: Key {
          if key.fits(file, catalog) {
            key.fits(was, catalog) and (not alike.has(key) or print.digest is not none)
          }
        }
    }
}

pub spec fn are_settled(files: [File], were: [File], alike: Set<Key>, catalog: Catalog) -> Bool {
  files.size == were.size and every at, file in files { is_settled(file, were[at], alike, catalog) }
}
