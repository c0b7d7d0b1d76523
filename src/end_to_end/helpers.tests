// Writes archives on the simulated machine, and reads the reports on them.
import file_details
import system
import time { Date }
import server/scenarios { CommandResult, main_host, write_file }
import ../samples { sunday }

// The simulated clock starts on Monday 1 March 2027, and this is the number of the Sunday after.
pub const next_sunday = 61

pub fn put(date: Date, name: Str, contents: Str) { write_file("news/{date}/{name}", contents) }

// Writes files whose bytes are in no other folder.
pub fn put_new(folder: Str, names: [Str]) {
  for name in names { write_file("news/{folder}/{name}", "{name} of {folder}\n") }
}

pub fn deny(path: Str) {
  main_host().edit_disk(disk => disk.denied.push("news/{path}"))
}

// Unlike `deny`, this leaves a file that can still be listed.
pub fn lock(date: Date, name: Str) {
  folder: Path = "news/{date}"
  path = folder.inside(name) else panic("it's in the issue")
  main_host().edit_disk(disk => {
    with Fs, Disk, FileInfo, FileControl = edit disk {
      file_details.chmod(path, 0) catch e { panic("can't lock it: {e}") }
    }
  })
}

pub fn link(date: Date, name: Str, target: Str) {
  main_host().edit_disk(disk => {
    with Fs, Disk, FileInfo, FileControl = edit disk {
      place = system.any_path("news/{date}/{name}")
      file_details.make_symlink(system.any_path(target), place) catch e { panic("no link: {e}") }
    }
  })
}

// A mark is "." for no file, "?" for a locked one, or else the file's bytes.
pub fn put_mark(date: Date, name: Str, mark: Str) {
  if mark != "." { put(date, name, mark) }
  if mark == "?" { lock(date, name) }
}

// Writes the four issues of January 2026.
pub fn put_january(names: [Str]) {
  for number in 0..4 { put_new("{sunday(number)}", names) }
}

// Writes a file in each of January's issues, with each of these names in turn.
pub fn put_in_turn(names: [Text]) {
  for number, name in names { put(sunday(number), name, "week {number}\n") }
}

// Writes a welcome in January's issues, and in that of 1 February.
pub fn put_welcomes() {
  for number in 0..=4 { put_new("{sunday(number)}", ["welcome.txt"]) }
}

// Writes the 13 issues of January to March 2026. The coming one is on 5 April.
pub fn put_quarter() {
  for number in 0..13 {
    date = sunday(number)
    put(date, "Sermon {date}.docx", "sermon {number}")
    put(date, "hymns.txt", "hymns {number}")
    put(date, "Hall hire.pdf", "ask the deacon")
    if number != 7 { put(date, "youth news.txt", "youth {number}") }
    if date.day <= 7 {
      put(date, "Birthdays {time.month_names[date.month - 1]}.txt", "{number}")
    }
  }
}

pub const learned_from_january = "Learned from 4 past issues, 4 Jan 2026 to 25 Jan 2026."

// The report on an issue that has no sermon, though all of January's had.
pub fn no_sermon(issue: Str, notes: [Str]) -> CommandResult {
  stdout = """
    Issue of {issue}: 1 piece needs attention.
    {learned_from_january}

    ABSENT
      sermon
        Weekly: in 4 of the last 4 issues.
        Last seen as 2026-01-25/sermon.txt.

    NOTES
      {notes.join("\n  ")}

    """
  CommandResult { exit_code: 1, stdout }
}

pub fn refusal(message: Str) -> CommandResult {
  CommandResult { exit_code: 2, stderr: "lacks: {message}\n" }
}

pub fn none_coming(latest: Date) -> CommandResult {
  refusal("no folder is dated today or later. To check the latest, give --issue {latest}")
}

// Returns the heading, in lower case, and the spelling of each piece that's listed.
pub fn listed_in(output: Str) -> List<(Text, Text)> {
  var listed = List<(Text, Text)>(), heading = ""
  for line in output.lines() {
    if not line.starts_with(" ") { heading = line.lower_ascii() }
    if line.starts_with("  ") and line[2] != ' ' and heading != "notes" {
      listed.push((heading, line.trim()))
    }
  }

  listed
}

// Returns the heading that a piece is listed under, in lower case, or "" if it isn't listed.
pub fn heading_over(piece: Str, output: Str) -> Text {
  (heading, _) = listed_in(output).first_where(((_, listed)) => listed == piece) else return ""
  heading
}
