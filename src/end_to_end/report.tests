// What the report and the checklist say.
import server/scenarios { CommandResult, run_command, write_file }
import ../main { with_tool }
import ../samples { sunday }
import ./helpers { deny, lock, put, put_quarter }

test "the editor is told what's absent, empty and carried over, and why" with scenarios {
  with_tool(() => {
    put_quarter()
    put(sunday(13), "Sermon 2026-04-05.docx", "sermon 12")
    put(sunday(13), "hymns.txt", "\n")
    put(sunday(13), "Hall hire.pdf", "ask the deacon")
    stdout = """
      Issue of 5 Apr 2026: 4 pieces need attention.
      Learned from 13 past issues, 4 Jan 2026 to 29 Mar 2026.

      ABSENT
        birthdays
          Monthly, in the first week: in 3 of 3 such issues, and 0 of 10 others.
          Last seen as 2026-03-01/Birthdays March.txt.
        youth news
          Weekly: in 11 of the last 12 issues. Missed 22 Feb 2026.
          Last seen as 2026-03-29/youth news.txt.

      EMPTY
        hymns
          2026-04-05/hymns.txt has nothing in it.
          Weekly: in 12 of the last 12 issues.
          Last seen as 2026-03-29/hymns.txt.

      CARRIED OVER
        sermon
          2026-04-05/Sermon 2026-04-05.docx is byte for byte the same as on 29 Mar 2026.
          Normally changes: it changed 12 of the last 12 times.
          Weekly: in 12 of the last 12 issues.

      """
    expect run_command("news --issue 2026-04-05") == CommandResult { exit_code: 1, stdout }
  })
}

test "a piece was last seen as a file that had something in it" with scenarios {
  with_tool(() => {
    put_quarter()
    put(sunday(12), "hymns.docx", "")
    put(sunday(13), "Hall hire.pdf", "ask the deacon")
    expect run_command("news --issue 2026-04-05").stdout
      .contains("Last seen as 2026-03-29/hymns.txt.")
  })
}

test "every absent piece is listed once, however many there are" with scenarios {
  with_tool(() => {
    names = List.filled_by(30, number => "hymn {100 + number}")
    for number in 0..3 {
      for name in names { put(sunday(number), name, "x") }
    }

    put(sunday(3), ".DS_Store", "x")
    lines = run_command("news --issue {sunday(3)}").stdout.lines().map(line => "{line.trim()}")
    expect lines[0] == "Issue of 25 Jan 2026: 30 pieces need attention."
    expect lines.filter(line => line.starts_with("hymn")) == names
  })
}

test "a complete issue passes, and what was left out is noted" with scenarios {
  with_tool(() => {
    put_quarter()
    deny("2026-02-22")
    write_file("news/templates/hymns.txt", "x")
    put(sunday(-1), ".DS_Store", "x")
    stdout = """
      Issue of 29 Mar 2026: nothing is lacking.
      Learned from 11 past issues, 4 Jan 2026 to 22 Mar 2026.

      NOTES
        28 Dec 2025 counts neither way: it has no files.
        22 Feb 2026 counts neither way: news/2026-02-22: access is denied.
        Folders with no date in their names were skipped: templates.

      """
    expect run_command("news --issue 2026-03-29") == CommandResult { stdout }
  })
}

test "a file's name can't control the terminal" with scenarios {
  with_tool(() => {
    put(sunday(0), "a\u{1b}[2J\nb.txt", "")
    output = run_command("news --issue {sunday(0)}").stdout
    expect output.contains("/a\u{fffd}[2J\u{fffd}b.txt has nothing in it")
  })
}

test "the checklist has every pattern, and no one-off piece" with scenarios {
  with_tool(() => {
    put_quarter()
    put(sunday(5), "picnic.txt", "x")
    stdout = """
      Issue of 29 Mar 2026: nothing is lacking.
      Learned from 12 past issues, 4 Jan 2026 to 22 Mar 2026.

      CHECKLIST
        birthdays: not due
          Monthly, in the first week: in 3 of 3 such issues, and 0 of 9 others.
          Normally changes: it changed 2 of the last 2 times.
        hall hire: here
          Weekly: in 12 of the last 12 issues.
          Standing: it changed 0 of the last 11 times.
        hymns: here
          Weekly: in 12 of the last 12 issues.
          Normally changes: it changed 11 of the last 11 times.
        sermon: here
          Weekly: in 12 of the last 12 issues.
          Normally changes: it changed 11 of the last 11 times.
        youth news: here
          Weekly: in 11 of the last 12 issues. Missed 22 Feb 2026.
          Normally changes: it changed 10 of the last 10 times.

      """
    expect run_command("news --issue 2026-03-29 --checklist") == CommandResult { stdout }
  })
}

test "the checklist says what's flagged, and has a pair that's only occasional" with scenarios {
  with_tool(() => {
    for number in 0..7 {
      put(sunday(number), "hymns.txt", if number < 5 { "x" } else { "" })
      if number < 5 { lock(sunday(number), "hymns.txt") }
      put(sunday(number), "photo {100 + number}.jpg", "x")
      if number < 3 {
        for name in ["funeral.txt", "maliu.txt"] { put(sunday(number), name, "{number}") }
      }
    }

    checklist = """
          Last seen as 2026-02-01/hymns.txt.

      CHECKLIST
        funeral: not due
          Occasional: in 3 of the last 6 issues.
          Pairs with maliu, which hasn't come: together in 3 of the last 3 issues with either.
          Normally changes: it changed 2 of the last 2 times.
        hymns: EMPTY
          Weekly: in 5 of the last 6 issues. Missed 8 Feb 2026.
          Too few copies can be read to tell whether it changes.
        maliu: not due
      """
    expect run_command("news --issue {sunday(6)} --checklist").stdout.contains(checklist)
  })
}
