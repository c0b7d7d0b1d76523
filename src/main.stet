// lacks ARCHIVE [--issue DATE] [--checklist]
//
// Learns from past newsletter folders what usually turns up, and lists what the coming issue lacks.
import cli
import io
import system
import time { Date }
import zone
import ./archive { Archive, Dated }
import ./links { BadLink }
import ./report
import ./survey

// The volunteers' files are never changed.
claim never uses files except [files.read]

// Lists what the coming issue of a newsletter lacks. ARCHIVE has a dated folder for each issue.
// Exits with 0 if nothing is lacking, 1 if something is, and 2 if it can't tell.
data Options {
  archive: cli.File,
  issue: Date?,     // check the issue of this date, such as 2027-01-10, and not the next one
  checklist: Bool,  // also list every pattern that was learned
}

Options is cli.Cli { archive as "ARCHIVE", issue as "--issue DATE" }

table Outcome | exit_code: u8 {
  complete    | 0
  lacking     | 1
  cannot_tell | 2
}

type NoIssue = none_dated | none_on(Date) | all_past(latest: Date)

fn local_date() -> Date { zone.local(system.time_zone()).to_local(Clock.now()).date }

// Returns the coming issue's place among the dated folders.
fn choose_issue(dated: [Dated], asked_for: Date?, today: Date) -> Size {
  latest = dated.last() else fail NoIssue.none_dated
  if asked_for is some(date) {
    return dated.find_where(issue => issue.date == date) else fail NoIssue.none_on(date)
  }

  dated.find_where(issue => not issue.date.is_before(today)) else fail NoIssue.all_past(latest.date)
}

fn check(path: Path, asked_for: Date?, with_checklist: Bool) -> Outcome {
  // An issue passes just if nothing is flagged, and there's enough history to tell.
  claim if succeeds {
    any survey.run(_, _) returned found {
      (result == :lacking) == found.entries.any(entry => entry.lack is not none)
        and (result == :lacking or (result == :complete) == (found.learned_from.size >= 3))
    }
  }

  // Unless the editor names it, an issue whose date has gone by is never surveyed, so can't pass.
  claim before survey.run(_, coming) {
    if asked_for is some(date) {
      coming.date == date
    } else {
      any local_date() returned today { not coming.date.is_before(today) }
    }
  }

  // The archive is read as of the editor's today, whenever that's known.
  claim before Archive.read(_, _, _, as_of) {
    every local_date() returned today { as_of == today }
  }

  // The survey gets all that was read.
  claim before survey.run(past, coming) {
    any Archive.read(_, _, _, _) returned reading {
      reading.past == past and reading.coming == coming
    }
  }

  folder = Archive.open(path)
  index = folder.index(asked_for)
  today = local_date() catch e {
    if asked_for is none { fail e }

    // A named issue can do without the time zone. No zone is further behind UTC than this.
    time.date(Clock.now() - 12h)
  }

  at = choose_issue(index.dated, asked_for, today)
  reading = folder.read(index.dated[..at], index.dated[at], today)
  found = survey.run(reading.past, reading.coming)

  var notes = List<Text>()
  for file in folder.being_written(reading.coming) {
    notes.push("{file} is still open for writing, so check again when it's saved.")
  }

  notes.append(report.gaps(reading.past))
  if not index.undated.is_empty() {
    notes.push("Folders with no date in their names were skipped: {index.undated.join(", ")}.")
  }

  if not index.strays.is_empty() {
    notes.push("Folders that don't look like issues were skipped: {index.strays.join(", ")}.")
  }

  io.with_stdout(print => print(report.write(found, notes, with_checklist)))
  if found.has_lacks() {
    :lacking
  } else if found.has_enough_history() {
    :complete
  } else {
    :cannot_tell
  }
}

fn main() -> u8 {
  options = cli.read<Options>("lacks") catch e { return cli.report(e) }
  outcome = check(options.archive.path(), options.issue, options.checklist) catch e {
    message: Text = match e {
      io.Error(failure) => failure.unquoted()
      BadLink(link) => link.message()
      zone.UnknownZone(failure) => "can't tell today's date, so give --issue: {failure}"
      NoIssue(:none_dated) => "found no dated folders. Name the folder that holds all the issues"
      NoIssue(:none_on(date)) => "no folder is dated {date}"
      NoIssue(:all_past(latest)) =>
        "no folder is dated today or later. To check the latest, give --issue {latest}"
    }

    return io.report(Outcome.cannot_tell.exit_code, "lacks: {system.unquoted_line(message)}")
  }

  outcome.exit_code
}
