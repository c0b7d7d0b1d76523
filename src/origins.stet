// Makes a name the same piece in every issue. Whether the figures in "Service 10.30" are a date
// depends on the week, so each name is read as it was when it first came.
import time { Date }
import ./issues { File, Issue, Past }
import ./pieces { ParsedName }

// The first issue to have a name, and its path in that issue with each of its extensions.
data Origin { date: Date, paths: List<Text> }

// `parsed` saves reading a weekly name again for each issue.
type Origins { by_stem: Map<Text, Origin> = Map(), parsed: Map<(Text, Date), ParsedName> = Map() }

fn Origins.add(edit self, issue: Issue) {
  for file in issue.files {
    stem = pieces.stem_of(file.path_in_issue)
    edit origin = @by_stem.get_or_insert(stem, Origin { date: issue.date, paths: [] })
    if origin.date == issue.date { origin.paths.push(file.path_in_issue) }
  }
}

// Returns the path and the date to read a file by, if it's in the issue of `date`.
fn Origins.source_of(self, file: File, date: Date) -> (Text, Date) {
  origin = @by_stem.get(pieces.stem_of(file.path_in_issue)) else return (file.path_in_issue, date)

  // A name with no words goes by its extension, so those that first came together stay apart.
  at = origin.paths.find_where(path => pieces.extension_of(path) == file.extension) else 0
  (origin.paths[at], origin.date)
}

fn Origins.reparse(edit self, edit issue: Issue) {
  claim issue.date == old issue.date and issue.files.size == old issue.files.size
  claim every at, file in issue.files { file.contents == (old issue.files)[at].contents }

  own_date = issue.date
  for edit file in issue.files {
    (path, date) = @source_of(file, own_date)
    if date == file.parsed.as_of { continue }
    file.parsed = @parsed.get_or_insert_by((path, date), () => pieces.of_file(path, date))
  }
}

// `past` is oldest first. An issue that doesn't count is never a name's origin.
pub fn settle_names(edit past: List<Past>, edit coming: Issue) {
  claim coming.date == old coming.date and past.size == old past.size
  claim every at, found in past {
    found.date() == (old past)[at].date()
      and (found is :listed(_)) == ((old past)[at] is :listed(_))
      and found.is_readable() == (old past)[at].is_readable()
  }

  var origins = Origins {}
  for found in past {
    if found.evidence() is some(issue) { origins.add(issue) }
  }

  origins.add(coming)
  origins.reparse(edit coming)
  for edit found in past {
    if edit found is :listed(issue) | :uncounted(issue, _) { origins.reparse(edit issue) }
  }
}
