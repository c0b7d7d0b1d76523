// Which piece a file is, going by its name.
import server/scenarios { CommandResult, run_command }
import ../main { with_tool }
import ../samples { sunday }
import ./helpers { learned_from_january, listed_in, put, put_new }

// Writes pages that change and a notice that doesn't, whose names are dates in some issues.
fn put_fixed_names(issues: Int) {
  for number in 0..issues {
    put_new("{sunday(number)}", ["Pages 1-2.txt"])
    put(sunday(number), "Hall hire 2025-12.txt", "Ask the deacon\n")
  }
}

test "a name that never changes isn't absent for looking like a date, or ceasing to"
    with scenarios {
  with_tool(() => {
    put_fixed_names(4)
    put_new("2026-02-01", ["Pages 1-2.md"])
    put(sunday(4), "Hall hire 2025-12.txt", "Ask the deacon\n")
    stdout = """
      Issue of 1 Feb 2026: nothing is lacking.
      {learned_from_january}

      """
    expect run_command("news --issue 2026-02-01") == CommandResult { stdout }
  })
}

test "a copy doesn't pass because its name looked like a date last week" with scenarios {
  with_tool(() => {
    put_fixed_names(7)
    put(sunday(6), "Pages 1-2.txt", "Pages 1-2.txt of 2026-02-08\n")
    stdout = """
      Issue of 15 Feb 2026: 1 piece needs attention.
      Learned from 6 past issues, 4 Jan 2026 to 8 Feb 2026.

      CARRIED OVER
        pages 1 2
          2026-02-15/Pages 1-2.txt is byte for byte the same as on 8 Feb 2026.
          Normally changes: it changed 5 of the last 5 times.
          Weekly: in 6 of the last 6 issues.

      """
    expect run_command("news --issue 2026-02-15") == CommandResult { exit_code: 1, stdout }
  })
}

test "the 10.30 service is here on 1 November, and a copy is flagged on the 8th" with scenarios {
  with_tool(() => {
    for number in 38..=44 {
      put(sunday(number), "Service 10.30.txt", "{min(number, 43)}")
    }

    expect run_command("news --issue 2026-11-01").exit_code == 0
    expect listed_in(run_command("news --issue 2026-11-08").stdout)
      == [("carried over", "service 10 30")]
  })
}

test "a monthly piece may give its month in English, in Samoan or in figures" with scenarios {
  with_tool(() => {
    for number in 0..=13 {
      put_new("{sunday(number)}", ["sermon.txt"])
      if number is not 7 | 13 { put_new("{sunday(number)}", ["youth news.txt"]) }
    }

    for at, month in ["January", "Fepuari", "2026-03"] {
      put_new("{sunday(4 * at)}", ["Birthdays {month}.txt"])
    }

    stdout = """
      Issue of 5 Apr 2026: 2 pieces need attention.
      Learned from 13 past issues, 4 Jan 2026 to 29 Mar 2026.

      ABSENT
        birthdays
          Monthly, in the first week: in 3 of 3 such issues, and 0 of 10 others.
          Last seen as 2026-03-01/Birthdays 2026-03.txt.
        youth news
          Weekly: in 11 of the last 12 issues. Missed 22 Feb 2026.
          Last seen as 2026-03-29/youth news.txt.

      """
    expect run_command("news --issue 2026-04-05") == CommandResult { exit_code: 1, stdout }
  })
}

test "a revision stands in for its piece, but clutter and a template don't" with scenarios {
  with_tool(() => {
    for number in [0, 1, 3] { put_new("{sunday(number)}", ["sermon.txt", "hymns.txt"]) }
    put_new("2026-01-18", [".DS_Store"])
    put_new("2026-02-01", ["Copy of Hymns v2 FINAL (2).txt", "Thumbs.db"])
    put_new("2026-02-01", ["~$sermon.txt", ".sermon.txt", "sermon.txt.part", "sermon.bak"])
    put_new("templates", ["sermon.txt"])
    stdout = """
      Issue of 1 Feb 2026: 1 piece needs attention.
      Learned from 3 past issues, 4 Jan 2026 to 25 Jan 2026.

      ABSENT
        sermon
          Weekly: in 3 of the last 3 issues.
          Last seen as 2026-01-25/sermon.txt.

      NOTES
        18 Jan 2026 counts neither way: it has no files.
        Folders with no date in their names were skipped: templates.

      """
    expect run_command("news --issue 2026-02-01") == CommandResult { exit_code: 1, stdout }
  })
}

test "a PDF and a recording that are named only by their date are two pieces" with scenarios {
  with_tool(() => {
    for number in 0..4 {
      date = sunday(number)
      put_new("{date}", ["{date}.pdf", "{date}.mp3"])
    }

    put_new("2026-02-01", ["2026-02-01.mp3"])
    stdout = """
      Issue of 1 Feb 2026: 1 piece needs attention.
      {learned_from_january}

      ABSENT
        unnamed pdf file
          Weekly: in 4 of the last 4 issues.
          Last seen as 2026-01-25/2026-01-25.pdf.

      """
    expect run_command("news --issue 2026-02-01") == CommandResult { exit_code: 1, stdout }
  })
}
