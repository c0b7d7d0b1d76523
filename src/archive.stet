// Reads the folder that holds the issues. Every read goes through one open handle on that folder,
// which can't change anything or lead outside it.
import io
import sha256 { Sha256 }
import time { Date }
import ./blanks
import ./digests { Key, are_settled, can_be_compared, can_compare_halves, is_in_two_issues }
import ./folder_dates
import ./folders { Custom, Folder }
import ./history { Fingerprint }
import ./issues { Contents, File, Issue, Past }
import ./links { BadLink }
import ./origins
import ./pieces
import ./series { Catalog }

// How many past issues are learned from. Those that don't count aren't among them.
const survey_span = 52

// `location` is the folder's absolute path.
pub type Archive { top: io.Folder, location: Text }

pub fn Archive.open(path: Path) -> Archive {
  Archive { top: io.Folder.open_to_read(path), location: io.real_path(path) }
}

fn Archive.follow(self, path: Str) -> Text { links.follow(@top, @location, path) }

// Folders that have the same date make up one issue.
pub data Dated { date: Date, folders: List<Text> }

// `dated` is oldest first. `strays` have dates, but don't look like issues. They and the `undated`
// are in order of name.
pub data Index { dated: List<Dated>, undated: List<Text>, strays: List<Text> }

// A folder whose date is `asked_for` is an issue, whatever it looks like.
pub fn Archive.index(self, asked_for: Date? = none) -> Index {
  names = @top.list_names().filter(name => not pieces.is_clutter(name) and @may_be_folder(name))
  var candidates = List<Folder>(), undated = List<Text>()
  for at, date in folder_dates.of_folders(names) {
    if date is some(known) {
      candidates.push(Folder { name: names[at], date: known })
    } else {
      undated.push(names[at])
    }
  }

  custom = Custom.of(candidates)
  var by_date = Map<Date, List<Text>>(), strays = List<Text>()
  for folder in candidates {
    if custom.rules_out(folder) and asked_for != folder.date {
      strays.push(folder.name)
    } else {
      by_date.get_or_insert(folder.date, []).push(folder.name)
    }
  }

  dated = by_date.map((date, same) => Dated { date, folders: same })
  Index { dated: dated.sorted_by(issue => issue.date), undated, strays }
}

// A name that can't be looked up may be an issue or a subfolder, which then counts neither way.
fn Archive.may_be_folder(self, name: Str) -> Bool {
  stat = @top.stat(@follow(name)) catch _ { return true }
  stat?.kind is :folder
}

// A link that can't be followed is listed among the files, as one that can't be read.
fn Archive.is_link_to_subfolder(self, link: Str) -> Bool {
  target = @follow(link) catch _ { return false }
  @top.stat(target)?.kind is :folder and not link.starts_with("{target}/")
}

// A link to a subfolder is entered only once, so a loop of them can't hold up a listing.
fn Archive.should_enter(self, entry: Str, edit entered: Set<Text>) -> Bool {
  match @top.stat(entry)?.kind {
    some(:folder) => true
    some(:link) => @is_link_to_subfolder(entry) and entered.add(entry)
    else => false
  }
}

// Something in a folder. `path` is how it was reached, and `place` is where it really is.
data Entry { path: Text, place: Text }

// A walk through one of an issue's folders, which finds all but its subfolders and clutter.
type Walk {
  start: Text?,                // the issue's folder, until it's been followed
  root: Text = "",             // where that really is
  folders: List<Text> = [],    // those that are still to be listed
  entries: List<Entry> = [],   // those of the latest listing that are still to be looked up
  entered: Set<Text> = Set(),  // the links that have been entered
  files: List<Text> = [],
}

fn Walk.is_done(self) -> Bool {
  @start is none and @folders.is_empty() and @entries.is_empty()
}

// A step that fails isn't tried again, so the walk can go on without that part.
fn Archive.take_step(self, edit walk: Walk) {
  if walk.start.take() is some(folder) {
    walk.root = @follow(folder)
    walk.folders.push(walk.root)
  } else if walk.entries.pop() is some(entry) {
    is_subfolder = @should_enter(entry.place, edit walk.entered)
    if is_subfolder { walk.folders.push(entry.path) } else { walk.files.push(entry.path) }
  } else if walk.folders.pop() is some(folder) {
    place = @follow(folder)
    for name in reverse @top.list_names(place) {
      if pieces.is_clutter(name) { continue }
      walk.entries.push(Entry { path: "{folder}/{name}", place: "{place}/{name}" })
    }
  }
}

fn Archive.list_issue<E>(self, dated: Dated, step: fn(edit Walk) fails E) -> Issue {
  var files = List<File>()
  for folder in dated.folders {
    var walk = Walk { start: folder }
    while not walk.is_done() { step(edit walk) }

    for path in walk.files.sorted() {
      contents = @examine(path, file => glance_at(file))
      files.push(File.new(path, path[walk.root.size + 1..], dated.date, contents))
    }
  }

  Issue { date: dated.date, files }
}

// Only a whole issue can show that a piece is absent, since it could be in any part that's left
// out.
fn Archive.list_whole(self, dated: Dated) -> Issue {
  @list_issue(dated, (edit walk) => @take_step(edit walk))
}

// Leaves out the parts that can't be listed.
fn Archive.list_what_can_be(self, dated: Dated) -> Issue {
  @list_issue(dated, (edit walk) => @take_step(edit walk) catch _ {})
}

fn while_unchanged(file: io.File, inspect: fn(io.File) -> Contents fails io.Error) -> Contents {
  file.fail_if_changed(() => inspect(file))
}

fn Archive.examine(self, path: Str, inspect: fn(io.File) -> Contents fails io.Error) -> Contents {
  while_unchanged(@top.open(@follow(path)), inspect) catch e {
    match e {
      io.Error(failure) => Contents.unreadable("{failure.reason}")
      BadLink(link) => Contents.unreadable(link.problem.message)
    }
  }
}

// Reads only as far as the first character that isn't blank.
fn glance_at(file: io.File) -> Contents {
  var at: Size = 0, scan = blanks.Scan.new()
  while file.next_at(edit at) is some(chunk) {
    if not scan.accepts(chunk) { return :bytes(Fingerprint { size: file.size() }) }
  }

  if scan.accepts_end() { :blank } else { :bytes(Fingerprint { size: file.size() }) }
}

// `seen` is from an earlier glance. A file that's been emptied since would pass for new work.
fn read_in_full(file: io.File, seen: Fingerprint) -> Contents {
  if glance_at(file) != :bytes(seen) { fail file.error(:changed) }
  var hash = Sha256.new()
  file.read_with(chunk => hash.add(chunk))
  :bytes(Fingerprint { size: seen.size, digest: hash.digest() })
}

// Reads in full each file that needs a digest, and has none yet.
fn Archive.add_digests(self, edit issue: Issue, alike: Set<Key>, catalog: Catalog) {
  claim are_settled(issue.files, old issue.files, alike, catalog) and issue.date == old issue.date

  for edit file in issue.files {
    :bytes(seen) = file.contents else continue
    if seen.digest is none and digests.is_needed_for(file, alike, catalog) {
      file.contents = @examine(file.path, opened => read_in_full(opened, seen))
    }
  }
}

fn Archive.add_all_digests(self, edit past: List<Past>, edit coming: Issue, catalog: Catalog) {
  claim can_be_compared(past, coming, catalog)
  claim coming.date == old coming.date and past.size == old past.size
  claim every at, found in past { found.date() == (old past)[at].date() }
  claim every at, found in past { (found is :listed(_)) == ((old past)[at] is :listed(_)) }
  claim readable_in(past) <= readable_in(old past)

  alike = digests.keys_in_two_issues(past, coming, catalog)
  @add_digests(edit coming, alike, catalog)
  for at, edit found in past {
    invariant every done in 0..at {
      are_settled(past[done].files(), (old past)[done].files(), alike, catalog)
    }

    invariant every left in at..past.size { past[left] == (old past)[left] }

    if edit found is :listed(issue) | :uncounted(issue, _) {
      @add_digests(edit issue, alike, catalog)
    }
  }

  prove every key: Key {
    if is_in_two_issues(key, past, coming, catalog) {
      is_in_two_issues(key, old past, old coming, catalog)
    }
  }

  prove every at, found in past {
    if found.is_readable() { (old past)[at].is_readable() }
  }
}

// Past issues are never compared half with half, so only the coming one needs these.
fn Archive.add_digests_of_pairs(self, past: [Past], edit coming: Issue, catalog: Catalog) {
  claim can_compare_halves(digests.sorted_evidence(past, catalog), coming, catalog)
  claim if can_be_compared(past, old coming, catalog) { can_be_compared(past, coming, catalog) }
  claim coming.date == old coming.date

  alike = digests.keys_in_both_halves(digests.sorted_evidence(past, catalog), coming, catalog)
  @add_digests(edit coming, alike, catalog)
}

// Asks Linux which of an issue's files some program has open for writing. It only says for the
// user's own files on a local disk, and any other file is left out.
pub fn Archive.being_written(self, issue: Issue) -> List<Text> {
  readable = issue.files.filter(file => file.contents is not :unreadable(_))
  readable.map(file => file.path).filter(path => {
    answer = @top.is_open_for_writing(@follow(path)) catch _ { none }
    answer == true
  })
}

// `past` is oldest first.
pub data Reading { past: List<Past>, coming: Issue }

spec fn are_latest_of(past: [Past], earlier: [Dated]) -> Bool {
  past.size <= earlier.size
    and every at, found in past { found.date() == earlier[earlier.size - past.size + at].date }
}

spec fn readable_in(past: [Past]) -> Int { past.count(found => found.is_readable()) }

spec fn has_only_past_evidence(past: [Past], today: Date) -> Bool {
  every found in past {
    if found is :listed(issue) { issue.date.is_before(today) }
  }
}

fn Archive.list_earlier(self, dated: Dated, today: Date) -> Past {
  if not dated.date.is_before(today) {
    return :uncounted(@list_what_can_be(dated), "it isn't past yet")
  }

  issue = @list_whole(dated) catch e {
    reason: Text = match e {
      io.Error(failure) => failure.unquoted()
      BadLink(link) => link.message()
    }

    rest = @list_what_can_be(dated)
    return if rest.files.is_empty() {
      :unlisted(dated.date, reason)
    } else {
      :uncounted(rest, reason)
    }
  }

  // A link that wasn't followed, and has no extension, may be a subfolder with any piece in it.
  for file in issue.files {
    :unreadable(reason) = file.contents else continue
    if file.extension == "" and @may_be_folder(file.path) {
      return :uncounted(issue, "{file.path}: {reason}")
    }
  }

  :listed(issue)
}

// Lists the latest of the `earlier` issues, until enough of them count.
fn Archive.list_past(self, earlier: [Dated], wanted: Size, today: Date) -> List<Past> {
  claim has_only_past_evidence(result, today)
  claim are_latest_of(result, earlier)
  claim readable_in(result) <= wanted
  claim readable_in(result) == wanted or result.size == earlier.size

  var past = List<Past>(), counted = 0
  for at, older in reverse earlier {
    invariant counted == readable_in(past) and counted <= wanted
    invariant past.size == earlier.size - at
    invariant every back, found in past { found.date() == earlier[earlier.size - 1 - back].date }

    if counted == wanted { break }
    found = @list_earlier(older, today)
    if found.evidence() is not none { counted += 1 }
    past.push(found)
  }

  past.reverse()
  past
}

fn still_wanted(past: [Past]) -> Int {
  survey_span - past.count(found => found.evidence() is not none)
}

// What the choice of issues to list, and of files to read in full, rests on.
data Plan { issues_wanted: Int, catalog: Catalog }

fn Plan.of(past: [Past]) -> Plan {
  Plan { issues_wanted: still_wanted(past), catalog: series.find(past) }
}

// `earlier` is oldest first. This fails only if the coming issue can't be listed.
pub fn Archive.read(self, earlier: [Dated], dated: Dated, today: Date) -> Reading {
  claim if succeeds {
    can_be_compared(result.past, result.coming, series.find(result.past))
  }

  claim if succeeds {
    can_compare_halves(
      digests.sorted_evidence(result.past, series.find(result.past)),
      result.coming,
      series.find(result.past),
    )
  }

  // An issue that's dated today or later never counts.
  claim if succeeds { has_only_past_evidence(result.past, today) }

  // It goes back, skipping none, until it has 52 issues that can be read or there are no more.
  claim if succeeds {
    result.coming.date == dated.date and are_latest_of(result.past, earlier)
  }

  claim if succeeds { readable_in(result.past) <= 52 }
  claim if succeeds {
    readable_in(result.past) == 52 or result.past.size == earlier.size
  }

  var coming = @list_whole(dated), past = List<Past>()

  loop {
    invariant coming.date == dated.date and are_latest_of(past, earlier)
    invariant has_only_past_evidence(past, today) and readable_in(past) <= 52

    past = @list_past(earlier[..earlier.size - past.size], still_wanted(past), today) + past
    spec counted = readable_in(past)
    prove counted == 52 or past.size == earlier.size
    origins.settle_names(edit past, edit coming)
    prove readable_in(past) == counted
    planned = Plan.of(past)
    @add_all_digests(edit past, edit coming, planned.catalog)

    // The plan changes only if an issue turns out to be unreadable when it's read in full. That
    // makes room for an older one, and may change how a name is read or what's a series.
    latest = Plan.of(past)
    if latest == planned {
      proof digests.compared_alike(past, coming, planned.catalog, latest.catalog)
      @add_digests_of_pairs(past, edit coming, latest.catalog)
      return Reading { past, coming }
    }
  }
}
