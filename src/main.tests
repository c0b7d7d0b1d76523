// These tests run the real main on a simulated machine.
import sim
import server/scenarios { CommandResult, run_command, start_command, write_file }
import ./end_to_end/helpers {
  deny, learned_from_january, listed_in, lock, none_coming, put, put_january, put_new, put_quarter,
  refusal,
}
import ./samples { sunday }

pub fn with_tool(scene: fn()) { scenarios.run(main, autostart: false, scene) }

test "the editor is told what's absent, empty and carried over, and why" with scenarios {
  with_tool(() => {
    put_quarter()
    put(sunday(13), "Sermon 2026-04-05.docx", "sermon 12")
    put(sunday(13), "hymns.txt", "\n")
    put(sunday(13), "Hall hire.pdf", "ask the deacon")
    stdout = """
      Issue of 5 Apr 2026: 4 pieces need attention.
      Learned from 13 past issues, 4 Jan 2026 to 29 Mar 2026.

      ABSENT
        birthdays
          Monthly, in the first week: in 3 of 3 such issues, and 0 of 10 others.
          Last seen as 2026-03-01/Birthdays March.txt.
        youth news
          Weekly: in 11 of the last 12 issues. Missed 22 Feb 2026.
          Last seen as 2026-03-29/youth news.txt.

      EMPTY
        hymns
          2026-04-05/hymns.txt has nothing in it.
          Weekly: in 12 of the last 12 issues.
          Last seen as 2026-03-29/hymns.txt.

      CARRIED OVER
        sermon
          2026-04-05/Sermon 2026-04-05.docx is byte for byte the same as on 29 Mar 2026.
          Normally changes: it changed 12 of the last 12 times.
          Weekly: in 12 of the last 12 issues.

      """
    expect run_command("news --issue 2026-04-05") == CommandResult { exit_code: 1, stdout }
  })
}

test "a piece was last seen as a file that had something in it" with scenarios {
  with_tool(() => {
    put_quarter()
    put(sunday(12), "hymns.docx", "")
    put(sunday(13), "Hall hire.pdf", "ask the deacon")
    expect run_command("news --issue 2026-04-05").stdout
      .contains("Last seen as 2026-03-29/hymns.txt.")
  })
}

test "the checklist has every pattern, and no one-off piece" with scenarios {
  with_tool(() => {
    put_quarter()
    put(sunday(5), "picnic.txt", "x")
    stdout = """
      Issue of 29 Mar 2026: nothing is lacking.
      Learned from 12 past issues, 4 Jan 2026 to 22 Mar 2026.

      CHECKLIST
        birthdays: not due
          Monthly, in the first week: in 3 of 3 such issues, and 0 of 9 others.
          Normally changes: it changed 2 of the last 2 times.
        hall hire: here
          Weekly: in 12 of the last 12 issues.
          Standing: it changed 0 of the last 11 times.
        hymns: here
          Weekly: in 12 of the last 12 issues.
          Normally changes: it changed 11 of the last 11 times.
        sermon: here
          Weekly: in 12 of the last 12 issues.
          Normally changes: it changed 11 of the last 11 times.
        youth news: here
          Weekly: in 11 of the last 12 issues. Missed 22 Feb 2026.
          Normally changes: it changed 10 of the last 10 times.

      """
    expect run_command("news --issue 2026-03-29 --checklist") == CommandResult { stdout }
  })
}

test "the checklist says what's flagged, and has a pair that's only occasional" with scenarios {
  with_tool(() => {
    for number in 0..7 {
      put(sunday(number), "hymns.txt", if number < 5 { "x" } else { "" })
      if number < 5 { lock(sunday(number), "hymns.txt") }
      put(sunday(number), "photo {100 + number}.jpg", "x")
      if number < 3 {
        for name in ["funeral.txt", "maliu.txt"] { put(sunday(number), name, "{number}") }
      }
    }

    checklist = """
          Last seen as 2026-02-01/hymns.txt.

      CHECKLIST
        funeral: not due
          Occasional: in 3 of the last 6 issues.
          Pairs with maliu, which hasn't come: together in 3 of the last 3 issues with either.
          Normally changes: it changed 2 of the last 2 times.
        hymns: EMPTY
          Weekly: in 5 of the last 6 issues. Missed 8 Feb 2026.
          Too few copies can be read to tell whether it changes.
        maliu: not due
      """
    expect run_command("news --issue {sunday(6)} --checklist").stdout.contains(checklist)
  })
}

test "every absent piece is listed once, however many there are" with scenarios {
  with_tool(() => {
    titles = List.filled_by(30, number => "hymn {100 + number}")
    for number in 0..3 {
      for title in titles { put(sunday(number), title, "x") }
    }

    put(sunday(3), ".DS_Store", "x")
    lines = run_command("news --issue {sunday(3)}").stdout.lines().map(line => "{line.trim()}")
    expect lines[0] == "Issue of 25 Jan 2026: 30 pieces need attention."
    expect lines.filter(line => line.starts_with("hymn")) == titles
  })
}

test "a complete issue passes, and what was left out is noted" with scenarios {
  with_tool(() => {
    put_quarter()
    deny("2026-02-22")
    write_file("news/templates/hymns.txt", "x")
    put(sunday(-1), ".DS_Store", "x")
    stdout = """
      Issue of 29 Mar 2026: nothing is lacking.
      Learned from 11 past issues, 4 Jan 2026 to 22 Mar 2026.

      NOTES
        28 Dec 2025 counts neither way: it has no files.
        22 Feb 2026 counts neither way: news/2026-02-22: access is denied.
        Folders with no date in their names were skipped: templates.

      """
    expect run_command("news --issue 2026-03-29") == CommandResult { stdout }
  })
}

test "a locked file is flagged in the coming issue, and noted in a past one" with scenarios {
  with_tool(() => {
    put_quarter()
    put(sunday(12), "hymns.pdf", "hymns")
    put(sunday(-1), "hymns.txt", "hymns")
    for number in [-1, 11, 12] { lock(sunday(number), "hymns.txt") }
    stdout = """
      Issue of 29 Mar 2026: 1 piece needs attention.
      Learned from 12 past issues, 4 Jan 2026 to 22 Mar 2026.

      CAN'T BE READ
        hymns
          2026-03-29/hymns.pdf is here too.
          2026-03-29/hymns.txt: access is denied.
          Weekly: in 12 of the last 12 issues.

      NOTES
        28 Dec 2025 counts neither way: none of its files can be read.
        2026-03-22/hymns.txt turned up, but can't be compared: access is denied.

      """
    expect run_command("news --issue 2026-03-29") == CommandResult { exit_code: 1, stdout }
  })
}

test "the coming issue is the first that's dated today or later" with scenarios {
  with_tool(() => {
    ahead = each(0, 6)
    dates =
      [-7, 0, 7].map(days => time.date(Clock.now()).plus_days(ahead + days) else panic("near"))
    for date in dates { put(date, "a.txt", "") }
    expect run_command("news").stdout.contains("{dates[1]}/a.txt has nothing in it")
  })
}

// The simulated clock starts at 09:00 UTC on Monday, when it's still Sunday in Pago Pago.
test "today is the editor's today" with scenarios {
  with_tool(() => {
    for date in ["2027-02-28", "2027-03-07"] { write_file("news/{date}/a.txt", "x") }
    expect run_command("TZ=SST11 news").stdout.starts_with("Issue of 28 Feb 2027")
    expect run_command("TZ=WST-13 news").stdout.starts_with("Issue of 7 Mar 2027")
    unknown = run_command("TZ=Pacific/Nowhere news")
    expect unknown.exit_code == 2 and unknown.stderr.contains("so give --issue")
  })
}

test "issues after the coming one change nothing" with scenarios {
  with_tool(() => {
    put_quarter()
    before = run_command("news --issue 2026-03-29 --checklist")
    for number in 13..18 { put(sunday(number), "Easter.txt", "{number}") }
    expect before.exit_code == 0
    expect run_command("news --issue 2026-03-29 --checklist") == before
  })
}

test "too little history isn't a pass" with scenarios {
  with_tool(() => {
    for number in 0..3 { put(sunday(number), "a.txt", "{number}") }
    stdout = """
      Issue of 18 Jan 2026: can't tell yet what's lacking.
      A pattern takes 3 past issues, and only 2 could be used.

      """
    expect run_command("news --issue 2026-01-18") == CommandResult { exit_code: 2, stdout }
  })
}

test "a file's name can't control the terminal" with scenarios {
  with_tool(() => {
    put(sunday(0), "a\u{1b}[2J\nb.txt", "")
    output = run_command("news --issue {sunday(0)}").stdout
    expect output.contains("/a\u{fffd}[2J\u{fffd}b.txt has nothing in it")
  })
}

// It's carried over before that moment, and empty after it.
test "a sermon that a volunteer empties during the survey is still flagged" with scenarios {
  with_tool(() => {
    for number in 0..4 { put(sunday(number), "sermon.txt", "{min(number, 2)}") }
    (operation, blank) = (each(1..=180), each("", "\n"))
    (result, emptied) = sim.pause_at_file_operation(
      operation,
      1m,
      () => run_command("news --issue {sunday(3)}"),
      _ => put(sunday(3), "sermon.txt", blank),
    )

    if operation == 180 { expect emptied is none }  // So no moment was left out.
    expect result.stdout.starts_with("Issue of 25 Jan 2026: 1 piece needs attention.")
    expect result.exit_code == 1
  })
}

test "with no issue to check, it says why" with scenarios {
  with_tool(() => {
    put_quarter()
    deny("2026-03-29")
    expect run_command("nowhere") == refusal("nowhere: no such file or folder")
    expect run_command("news --issue 2026-03-29") == refusal("news/2026-03-29: access is denied")
    expect run_command("news --issue 2026-03-30") == refusal("no folder is dated 2026-03-30")
    expect run_command("news/2026-01-04")
      == refusal("found no dated folders. Name the folder that holds all the issues")
  })
}

test "a reader that goes away ends the tool with 141" with scenarios {
  with_tool(() => {
    put_quarter()
    process = start_command("news --issue 2026-03-29")
    process.close_output()
    expect process.wait_for_exit(1m) == 141
  })
}

test "last week's issue doesn't pass for this week's, which has no folder" with scenarios {
  with_tool(() => {
    put_january(["sermon.txt", "welcome.txt"])
    expect run_command("news") == none_coming(sunday(3))
    expect run_command("news --issue 2026-01-25").exit_code == 0
  })
}

test "last week's sermon.txt is carried over beside a new sermon.mp3" with scenarios {
  with_tool(() => {
    put_january(["sermon.txt", "sermon.mp3"])
    put_new("2026-02-01", ["sermon.txt", "sermon.mp3"])
    for number in 0..=4 { put(sunday(number), "sermon.jpg", "the pulpit\n") }
    passed = """
      Issue of 1 Feb 2026: nothing is lacking.
      {learned_from_january}

      """
    expect run_command("news --issue 2026-02-01") == CommandResult { stdout: passed }

    put(sunday(4), "sermon.txt", "sermon.txt of 2026-01-25\n")
    stdout = """
      Issue of 1 Feb 2026: 1 piece needs attention.
      {learned_from_january}

      CARRIED OVER
        sermon
          2026-02-01/sermon.jpg is here too.
          2026-02-01/sermon.mp3 is here too.
          2026-02-01/sermon.txt is byte for byte the same as on 25 Jan 2026.
          Normally changes: it changed 3 of the last 3 times.
          Weekly: in 4 of the last 4 issues.

      """
    expect run_command("news --issue 2026-02-01") == CommandResult { exit_code: 1, stdout }
  })
}

// Writes pages that change and a notice that doesn't, whose names are dates in some issues.
fn put_fixed_names(issues: Int) {
  for number in 0..issues {
    put_new("{sunday(number)}", ["Pages 1-2.txt"])
    put(sunday(number), "Hall hire 2025-12.txt", "Ask the deacon\n")
  }
}

test "a name that never changes isn't absent for looking like a date, or ceasing to"
    with scenarios {
  with_tool(() => {
    put_fixed_names(4)
    put_new("2026-02-01", ["Pages 1-2.md"])
    put(sunday(4), "Hall hire 2025-12.txt", "Ask the deacon\n")
    stdout = """
      Issue of 1 Feb 2026: nothing is lacking.
      {learned_from_january}

      """
    expect run_command("news --issue 2026-02-01") == CommandResult { stdout }
  })
}

test "a copy doesn't pass because its name looked like a date last week" with scenarios {
  with_tool(() => {
    put_fixed_names(7)
    put(sunday(6), "Pages 1-2.txt", "Pages 1-2.txt of 2026-02-08\n")
    stdout = """
      Issue of 15 Feb 2026: 1 piece needs attention.
      Learned from 6 past issues, 4 Jan 2026 to 8 Feb 2026.

      CARRIED OVER
        pages 1 2
          2026-02-15/Pages 1-2.txt is byte for byte the same as on 8 Feb 2026.
          Normally changes: it changed 5 of the last 5 times.
          Weekly: in 6 of the last 6 issues.

      """
    expect run_command("news --issue 2026-02-15") == CommandResult { exit_code: 1, stdout }
  })
}

test "the 10.30 service is here on 1 November, and a copy is flagged on the 8th" with scenarios {
  with_tool(() => {
    for number in 38..=44 {
      put(sunday(number), "Service 10.30.txt", "{min(number, 43)}")
    }

    expect run_command("news --issue 2026-11-01").exit_code == 0
    expect listed_in(run_command("news --issue 2026-11-08").stdout)
      == [("carried over", "service 10 30")]
  })
}

test "a file of no-break spaces is empty, unless it has something else too" with scenarios {
  with_tool(() => {
    put_january(["hymns.txt", "notices.txt", "sermon.txt"])
    put(sunday(4), "hymns.txt", "\u{a0} \u{a0}\n")
    put(sunday(4), "notices.txt", "\u{a0}»\n")
    put(sunday(4), "sermon.txt", "\u{a0}Hope\n")
    stdout = """
      Issue of 1 Feb 2026: 1 piece needs attention.
      {learned_from_january}

      EMPTY
        hymns
          2026-02-01/hymns.txt has nothing in it.
          Weekly: in 4 of the last 4 issues.
          Last seen as 2026-01-25/hymns.txt.

      """
    expect run_command("news --issue 2026-02-01") == CommandResult { exit_code: 1, stdout }
  })
}
