// An issue as it was found on the disk, and whether it counts as history.
import time { Date }
import ./history { Fingerprint, Holding }
import ./pieces { ParsedName, Label, Piece }

pub type Contents = blank | unreadable(reason: Text) | bytes(Fingerprint)

pub data File {
  path: Text,           // its place in the archive, such as "2027-01-10/Youth/news.docx"
  path_in_issue: Text,  // such as "Youth/news.docx"
  extension: Text,
  parsed: ParsedName,
  contents: Contents,
}

pub fn File.new(path: Str, path_in_issue: Str, issue: Date, take contents: Contents) -> File {
  parsed = pieces.of_file(path_in_issue, issue)
  File { path, path_in_issue, extension: pieces.extension_of(path), parsed, contents }
}

pub fn File.piece(self) -> read Piece { @parsed.whole.piece }

pub fn File.spelling(self) -> read Text { @parsed.whole.spelling }

// Returns the same file, as one of another piece.
pub fn File.filed_under(self, take label: Label) -> File {
  parsed = ParsedName { whole: label, lead: none, bare_lead: none, as_of: @parsed.as_of }

  // `..self` would copy the old parsed name too, which is slow on a year of titles.
  File {
    path: @path,
    path_in_issue: @path_in_issue,
    extension: @extension,
    parsed,
    contents: @contents,
  }
}

// Files of different pieces may have one size and no digests, which doesn't make them the same.
pub fn File.is_same_as(self, other: File) -> Bool {
  @contents is :bytes(print) and print.digest is not none and @contents == other.contents
}

pub data Issue { date: Date, files: List<File> }

pub spec fn Issue.files_of(self, piece: Piece) -> [File] {
  @files.filter(file => file.piece() == piece)
}

// An issue is unlisted if its listing failed, and found no files. An uncounted one says nothing
// about any pattern either, but a piece can still be carried over from it.
pub type Past = listed(Issue) | uncounted(Issue, reason: Text) | unlisted(Date, reason: Text)

pub spec fn Past.date(self) -> Date {
  match self {
    :listed(issue) | :uncounted(issue, _) => issue.date
    :unlisted(date, _) => date
  }
}

pub spec fn Past.files(self) -> [File] {
  if self is :listed(issue) | :uncounted(issue, _) { issue.files } else { [] }
}

// It isn't uncounted, the whole folder could be listed, and it has a file that can be read.
pub spec fn Past.is_readable(self) -> Bool {
  self is :listed(issue) and any file in issue.files { file.contents is :blank | :bytes(_) }
}

// Returns the issue if it counts for and against patterns. A folder with no files is a week with
// no newsletter.
pub fn Past.evidence(self) -> read Issue? {
  claim (result is not none) == @is_readable()
  claim if result is some(issue) { self == :listed(issue) }

  :listed(issue) = self else return none
  if issue.files.all(file => file.contents is :unreadable(_)) { none } else { issue }
}

pub fn Past.uncounted_issue(self) -> read Issue? {
  :uncounted(issue, _) = self else return none
  issue
}

// Sums up the files of one piece. A blank one beside a filled one is just a leftover.
pub fn holding(files: [File]) -> Holding {
  claim (result is :absent) == files.is_empty()
  claim (result is :unreadable(_)) == any file in files { file.contents is :unreadable(_) }
  claim (result is :absent | :empty) == every file in files { file.contents is :blank }
  claim if result is :filled(prints) | :unreadable(prints) {
    (every file in files {
      if file.contents is :bytes(print) { prints.has(print) }
    })
      and every print in prints {
        any file in files { file.contents == :bytes(print) }
      }
  }

  if files.is_empty() { return :absent }
  if files.all(file => file.contents is :blank) { return :empty }
  readable = files.filter_map(file => if file.contents is :bytes(print) { print } else { none })
  if files.any(file => file.contents is :unreadable(_)) { return :unreadable(readable) }
  :filled(readable)
}

// Sums up those of a piece's files that have one extension.
pub fn holding_in(extension: Str, files: [File]) -> Holding {
  holding(files.filter(file => file.extension == extension))
}
