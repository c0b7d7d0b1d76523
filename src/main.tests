// These tests run the real main on a simulated machine.
import sim
import server/scenarios { CommandResult, run_command, start_command, write_file }
import ./end_to_end/helpers {
  deny, learned_from_january, link, listed_in, lock, next_sunday, no_sermon, none_coming, put,
  put_january, put_mark, put_new, put_quarter, refusal,
}
import ./samples { sunday }

pub fn with_tool(scene: fn()) { scenarios.run(main, autostart: false, scene) }

test "the editor is told what's absent, empty and carried over, and why" with scenarios {
  with_tool(() => {
    put_quarter()
    put(sunday(13), "Sermon 2026-04-05.docx", "sermon 12")
    put(sunday(13), "hymns.txt", "\n")
    put(sunday(13), "Hall hire.pdf", "ask the deacon")
    stdout = """
      Issue of 5 Apr 2026: 4 pieces need attention.
      Learned from 13 past issues, 4 Jan 2026 to 29 Mar 2026.

      ABSENT
        birthdays
          Monthly, in the first week: in 3 of 3 such issues, and 0 of 10 others.
          Last seen as 2026-03-01/Birthdays March.txt.
        youth news
          Weekly: in 11 of the last 12 issues. Missed 22 Feb 2026.
          Last seen as 2026-03-29/youth news.txt.

      EMPTY
        hymns
          2026-04-05/hymns.txt has nothing in it.
          Weekly: in 12 of the last 12 issues.
          Last seen as 2026-03-29/hymns.txt.

      CARRIED OVER
        sermon
          2026-04-05/Sermon 2026-04-05.docx is byte for byte the same as on 29 Mar 2026.
          Normally changes: it changed 12 of the last 12 times.
          Weekly: in 12 of the last 12 issues.

      """
    expect run_command("news --issue 2026-04-05") == CommandResult { exit_code: 1, stdout }
  })
}

test "a piece was last seen as a file that had something in it" with scenarios {
  with_tool(() => {
    put_quarter()
    put(sunday(12), "hymns.docx", "")
    put(sunday(13), "Hall hire.pdf", "ask the deacon")
    expect run_command("news --issue 2026-04-05").stdout
      .contains("Last seen as 2026-03-29/hymns.txt.")
  })
}

test "the checklist has every pattern, and no one-off piece" with scenarios {
  with_tool(() => {
    put_quarter()
    put(sunday(5), "picnic.txt", "x")
    stdout = """
      Issue of 29 Mar 2026: nothing is lacking.
      Learned from 12 past issues, 4 Jan 2026 to 22 Mar 2026.

      CHECKLIST
        birthdays: not due
          Monthly, in the first week: in 3 of 3 such issues, and 0 of 9 others.
          Normally changes: it changed 2 of the last 2 times.
        hall hire: here
          Weekly: in 12 of the last 12 issues.
          Standing: it changed 0 of the last 11 times.
        hymns: here
          Weekly: in 12 of the last 12 issues.
          Normally changes: it changed 11 of the last 11 times.
        sermon: here
          Weekly: in 12 of the last 12 issues.
          Normally changes: it changed 11 of the last 11 times.
        youth news: here
          Weekly: in 11 of the last 12 issues. Missed 22 Feb 2026.
          Normally changes: it changed 10 of the last 10 times.

      """
    expect run_command("news --issue 2026-03-29 --checklist") == CommandResult { stdout }
  })
}

test "the checklist says what's flagged, and has a pair that's only occasional" with scenarios {
  with_tool(() => {
    for number in 0..7 {
      put(sunday(number), "hymns.txt", if number < 5 { "x" } else { "" })
      if number < 5 { lock(sunday(number), "hymns.txt") }
      put(sunday(number), "photo {100 + number}.jpg", "x")
      if number < 3 {
        for name in ["funeral.txt", "maliu.txt"] { put(sunday(number), name, "{number}") }
      }
    }

    checklist = """
          Last seen as 2026-02-01/hymns.txt.

      CHECKLIST
        funeral: not due
          Occasional: in 3 of the last 6 issues.
          Pairs with maliu, which hasn't come: together in 3 of the last 3 issues with either.
          Normally changes: it changed 2 of the last 2 times.
        hymns: EMPTY
          Weekly: in 5 of the last 6 issues. Missed 8 Feb 2026.
          Too few copies can be read to tell whether it changes.
        maliu: not due
      """
    expect run_command("news --issue {sunday(6)} --checklist").stdout.contains(checklist)
  })
}

test "every absent piece is listed once, however many there are" with scenarios {
  with_tool(() => {
    titles = List.filled_by(30, number => "hymn {100 + number}")
    for number in 0..3 {
      for title in titles { put(sunday(number), title, "x") }
    }

    put(sunday(3), ".DS_Store", "x")
    lines = run_command("news --issue {sunday(3)}").stdout.lines().map(line => "{line.trim()}")
    expect lines[0] == "Issue of 25 Jan 2026: 30 pieces need attention."
    expect lines.filter(line => line.starts_with("hymn")) == titles
  })
}

test "a complete issue passes, and what was left out is noted" with scenarios {
  with_tool(() => {
    put_quarter()
    deny("2026-02-22")
    write_file("news/templates/hymns.txt", "x")
    put(sunday(-1), ".DS_Store", "x")
    stdout = """
      Issue of 29 Mar 2026: nothing is lacking.
      Learned from 11 past issues, 4 Jan 2026 to 22 Mar 2026.

      NOTES
        28 Dec 2025 counts neither way: it has no files.
        22 Feb 2026 counts neither way: news/2026-02-22: access is denied.
        Folders with no date in their names were skipped: templates.

      """
    expect run_command("news --issue 2026-03-29") == CommandResult { stdout }
  })
}

test "a locked file is flagged in the coming issue, and noted in a past one" with scenarios {
  with_tool(() => {
    put_quarter()
    put(sunday(12), "hymns.pdf", "hymns")
    put(sunday(-1), "hymns.txt", "hymns")
    for number in [-1, 11, 12] { lock(sunday(number), "hymns.txt") }
    stdout = """
      Issue of 29 Mar 2026: 1 piece needs attention.
      Learned from 12 past issues, 4 Jan 2026 to 22 Mar 2026.

      CAN'T BE READ
        hymns
          2026-03-29/hymns.pdf is here too.
          2026-03-29/hymns.txt: access is denied.
          Weekly: in 12 of the last 12 issues.

      NOTES
        28 Dec 2025 counts neither way: none of its files can be read.
        2026-03-22/hymns.txt turned up, but can't be compared: access is denied.

      """
    expect run_command("news --issue 2026-03-29") == CommandResult { exit_code: 1, stdout }
  })
}

test "the coming issue is the first that's dated today or later" with scenarios {
  with_tool(() => {
    ahead = each(0, 6)
    dates =
      [-7, 0, 7].map(days => time.date(Clock.now()).plus_days(ahead + days) else panic("near"))
    for date in dates { put(date, "a.txt", "") }
    expect run_command("news").stdout.contains("{dates[1]}/a.txt has nothing in it")
  })
}

// The simulated clock starts at 09:00 UTC on Monday, when it's still Sunday in Pago Pago.
test "today is the editor's today" with scenarios {
  with_tool(() => {
    for date in ["2027-02-28", "2027-03-07"] { write_file("news/{date}/a.txt", "x") }
    expect run_command("TZ=SST11 news").stdout.starts_with("Issue of 28 Feb 2027")
    expect run_command("TZ=WST-13 news").stdout.starts_with("Issue of 7 Mar 2027")
    unknown = run_command("TZ=Pacific/Nowhere news")
    expect unknown.exit_code == 2 and unknown.stderr.contains("so give --issue")
  })
}

test "other numbers in a folder's name don't send the survey to the wrong issue" with scenarios {
  with_tool(() => {
    (names, latest) = each(
      (["Week 01 04-01-26", "Week 02 11-01-26", "Week 03 18-01-26", "Week 04 25-01-26"], 25),
      (["Jan 4-10 2026", "Jan 11-17 2026", "Jan 18-24 2026", "Jan 25-31 2026"], 31),
    )
    for at, name in names {
      write_file("news/{name}/cover.txt", "x")
      if at < 3 { write_file("news/{name}/sermon.txt", "{at}") }
    }

    expect run_command("news").stderr.ends_with("give --issue 2026-01-{latest}\n")
    output = run_command("news --issue 2026-01-{latest}").stdout
    expect output.starts_with("Issue of {latest} Jan 2026: 1 piece needs")
  })
}

test "issues after the coming one change nothing" with scenarios {
  with_tool(() => {
    put_quarter()
    before = run_command("news --issue 2026-03-29 --checklist")
    for number in 13..18 { put(sunday(number), "Easter.txt", "{number}") }
    expect before.exit_code == 0
    expect run_command("news --issue 2026-03-29 --checklist") == before
  })
}

test "too little history isn't a pass" with scenarios {
  with_tool(() => {
    for number in 0..3 { put(sunday(number), "a.txt", "{number}") }
    stdout = """
      Issue of 18 Jan 2026: can't tell yet what's lacking.
      A pattern takes 3 past issues, and only 2 could be used.

      """
    expect run_command("news --issue 2026-01-18") == CommandResult { exit_code: 2, stdout }
  })
}

test "a file's name can't control the terminal" with scenarios {
  with_tool(() => {
    put(sunday(0), "a\u{1b}[2J\nb.txt", "")
    output = run_command("news --issue {sunday(0)}").stdout
    expect output.contains("/a\u{fffd}[2J\u{fffd}b.txt has nothing in it")
  })
}

// It's carried over before that moment, and empty after it.
test "a sermon that a volunteer empties during the survey is still flagged" with scenarios {
  with_tool(() => {
    for number in 0..4 { put(sunday(number), "sermon.txt", "{min(number, 2)}") }
    (operation, blank) = (each(1..=180), each("", "\n"))
    (result, emptied) = sim.pause_at_file_operation(
      operation,
      1m,
      () => run_command("news --issue {sunday(3)}"),
      _ => put(sunday(3), "sermon.txt", blank),
    )

    if operation == 180 { expect emptied is none }  // So no moment was left out.
    expect result.stdout.starts_with("Issue of 25 Jan 2026: 1 piece needs attention.")
    expect result.exit_code == 1
  })
}

test "with no issue to check, it says why" with scenarios {
  with_tool(() => {
    put_quarter()
    deny("2026-03-29")
    expect run_command("nowhere") == refusal("nowhere: no such file or folder")
    expect run_command("news --issue 2026-03-29") == refusal("news/2026-03-29: access is denied")
    expect run_command("news --issue 2026-03-30") == refusal("no folder is dated 2026-03-30")
    expect run_command("news/2026-01-04")
      == refusal("found no dated folders. Name the folder that holds all the issues")
  })
}

test "a reader that goes away ends the tool with 141" with scenarios {
  with_tool(() => {
    put_quarter()
    process = start_command("news --issue 2026-03-29")
    process.close_output()
    expect process.wait_for_exit(1m) == 141
  })
}

test "last week's issue doesn't pass for this week's, which has no folder" with scenarios {
  with_tool(() => {
    put_january(["sermon.txt", "welcome.txt"])
    expect run_command("news") == none_coming(sunday(3))
    expect run_command("news --issue 2026-01-25").exit_code == 0
  })
}

test "last week's sermon.txt is carried over beside a new sermon.mp3" with scenarios {
  with_tool(() => {
    put_january(["sermon.txt", "sermon.mp3"])
    put_new("2026-02-01", ["sermon.txt", "sermon.mp3"])
    for number in 0..=4 { put(sunday(number), "sermon.jpg", "the pulpit\n") }
    passed = """
      Issue of 1 Feb 2026: nothing is lacking.
      {learned_from_january}

      """
    expect run_command("news --issue 2026-02-01") == CommandResult { stdout: passed }

    put(sunday(4), "sermon.txt", "sermon.txt of 2026-01-25\n")
    stdout = """
      Issue of 1 Feb 2026: 1 piece needs attention.
      {learned_from_january}

      CARRIED OVER
        sermon
          2026-02-01/sermon.jpg is here too.
          2026-02-01/sermon.mp3 is here too.
          2026-02-01/sermon.txt is byte for byte the same as on 25 Jan 2026.
          Normally changes: it changed 3 of the last 3 times.
          Weekly: in 4 of the last 4 issues.

      """
    expect run_command("news --issue 2026-02-01") == CommandResult { exit_code: 1, stdout }
  })
}

test "folders of photos don't hide an absent sermon" with scenarios {
  with_tool(() => {
    put_january(["sermon.txt", "welcome.txt"])
    put_new("2026-02-01", ["welcome.txt"])
    for day in [16, 23] { put_new("Photos 2026-01-{day}", ["picnic.jpg"]) }
    note = "Folders that don't look like issues were skipped: Photos 2026-01-16, Photos 2026-01-23."
    expect run_command("news --issue 2026-02-01") == no_sermon("1 Feb 2026", [note])
  })
}

test "Friday's photos aren't checked in place of Sunday's issue, unless named" with scenarios {
  with_tool(() => {
    for folder in ["2026-01-04", "2026-01-11 Baptism", "2026-01-17", "2026-01-25", "2099-01-04"] {
      put_new(folder, ["sermon.txt", "welcome.txt"])
    }

    put_new("Photos 2099-01-02", ["picnic.jpg"])
    stdout = """
      Issue of 4 Jan 2099: nothing is lacking.
      {learned_from_january}

      NOTES
        Folders that don't look like issues were skipped: Photos 2099-01-02.

      """
    expect run_command("news") == CommandResult { stdout }

    named = run_command("news --issue 2099-01-02").stdout
    expect named.starts_with("Issue of 2 Jan 2099: 2 pieces need") and not named.contains("skipped")
  })
}

test "skipped folders change nothing but the last note, whatever they hold" with scenarios {
  with_tool(() => {
    put_quarter()
    put_new("templates", ["hymns.txt"])
    put(sunday(13), "hymns.txt", "hymns 12")
    before = run_command("news --issue 2026-04-05 --checklist")

    folders = ["Camp 2027-03-05", "Choir 2026-04-02", "Photos 2026-03-30", "Photos 2026-04-03"]
    (name, contents) = (each("hymns.txt", "picnic.jpg"), each("", "x"))
    for folder in folders { write_file("news/{folder}/{name}", contents) }
    note = "  Folders that don't look like issues were skipped: {folders.join(", ")}.\n"
    expect run_command("news --issue 2026-04-05 --checklist")
      == CommandResult { ..before, stdout: before.stdout + note }
    expect run_command("news") == none_coming(sunday(13))
  })
}

test "folders that were made ahead don't hide an absent sermon" with scenarios {
  with_tool(() => {
    put_january(["sermon.txt", "welcome.txt"])
    for folder in ["2099-01-04", "2099-01-11", "2099-01-18"] { put_new(folder, ["welcome.txt"]) }
    notes = [4, 11].map(day => "{day} Jan 2099 counts neither way: it isn't past yet.")
    expect run_command("news --issue 2099-01-18") == no_sermon("18 Jan 2099", notes)
  })
}

test "a piece is carried over from a folder made ahead, or from its last past copy" with scenarios {
  with_tool(() => {
    put_january(["sermon.txt", "welcome.txt"])
    put_new("2099-01-04", ["sermon.txt", "welcome.txt"])
    write_file("news/2099-01-11/sermon.txt", "sermon.txt of 2099-01-04\n")
    write_file("news/2099-01-11/welcome.txt", "welcome.txt of 2026-01-25\n")
    stdout = """
      Issue of 11 Jan 2099: 2 pieces need attention.
      {learned_from_january}

      CARRIED OVER
        sermon
          2099-01-11/sermon.txt is byte for byte the same as on 4 Jan 2099.
          Normally changes: it changed 3 of the last 3 times.
          Weekly: in 4 of the last 4 issues.
        welcome
          2099-01-11/welcome.txt is byte for byte the same as on 25 Jan 2026.
          Normally changes: it changed 3 of the last 3 times.
          Weekly: in 4 of the last 4 issues.

      NOTES
        4 Jan 2099 counts neither way: it isn't past yet.

      """
    expect run_command("news --issue 2099-01-11") == CommandResult { exit_code: 1, stdout }
  })
}

test "unfinished issues change nothing but the notes, whatever they hold" with scenarios {
  with_tool(() => {
    for number in 7..next_sunday { put_new("{sunday(number)}", ["YouthNews.txt"]) }
    deny("{sunday(20)}")
    put_new("2027-03-28", ["funeral EN.txt"])
    before = run_command("news --issue 2027-03-28 --checklist")
    expect before.stdout.contains("Learned from 52") and before.exit_code == 1

    (mark, is_denied) = each(("x", false), ("", false), ("?", false), (".", false), ("x", true))
    var stdout = copy before.stdout
    for number in next_sunday..next_sunday + 3 {
      date = sunday(number)
      put(date, ".DS_Store", "x")
      for name in ["youthnews.txt", "funeral EN.txt", "funeral SM.txt"] {
        put_mark(date, name, mark)
      }

      if is_denied { deny("{date}") }
      stdout.add("  {date.day} Mar 2027 counts neither way: it isn't past yet.\n")
    }

    expect run_command("news --issue 2027-03-28 --checklist") == CommandResult { ..before, stdout }
  })
}

test "a locked subfolder in an unfinished issue doesn't hide a copy beside it" with scenarios {
  with_tool(() => {
    put_january(["sermon.txt"])
    for ahead in [0, 1] { put(sunday(next_sunday + ahead), "sermon.txt", "Lent") }
    locked = each("2027-03-07/Youth", "2027-03-07 more", "7 Mar 2027")
    put_new(locked, ["news.txt"])
    deny(locked)
    expect run_command("news --issue 2027-03-14").stdout.contains("the same as on 7 Mar 2027")
  })
}

test "an issue is unfinished until its day is sure to be over" with scenarios {
  with_tool(() => {
    for folder in ["2027-02-21", "2027-02-28", "2027-03-07"] { put_new(folder, ["a.txt"]) }
    (place, counted) = each(("WST-13", 2), ("SST11", 1), ("Pacific/Nowhere", 1))
    output = run_command("TZ={place} news --issue 2027-03-07").stdout
    expect output.contains("only {counted} could be used")
    expect output.contains("28 Feb 2027 counts neither way: it isn't past yet") == (counted == 1)
  })
}

test "a subfolder that's linked from outside doesn't count against its pieces" with scenarios {
  with_tool(() => {
    for number in 0..=12 { put_new("{sunday(number)}", ["welcome.txt"]) }
    for number in 0..8 { put_new("{sunday(number)}", ["Samoan/notices.txt"]) }
    for number in 8..12 { link(sunday(number), "Samoan", "../../elsewhere") }
    stdout = """
      Issue of 29 Mar 2026: 1 piece needs attention.
      Learned from 8 past issues, 4 Jan 2026 to 22 Feb 2026.

      ABSENT
        notices (Samoan)
          Weekly: in 8 of the last 8 issues.
          Last seen as 2026-02-22/Samoan/notices.txt.

      NOTES
        1 Mar 2026 counts neither way: 2026-03-01/Samoan: it's a link that leads out of the archive.
        8 Mar 2026 counts neither way: 2026-03-08/Samoan: it's a link that leads out of the archive.
        15 Mar 2026 counts neither way: 2026-03-15/Samoan: it's a link that leads out of the archive.
        22 Mar 2026 counts neither way: 2026-03-22/Samoan: it's a link that leads out of the archive.

      """
    expect run_command("news --issue 2026-03-29") == CommandResult { exit_code: 1, stdout }
  })
}

test "issues with such a link are left out, even if too little history is left" with scenarios {
  with_tool(() => {
    put_january(["welcome.txt"])
    for number in 0..3 { link(sunday(number), "Samoan", "/elsewhere") }
    result = run_command("news --issue 2026-01-25")
    expect result.exit_code == 2 and result.stdout.contains("only 0 could be used")
  })
}

test "a link that can't be followed may be a subfolder, unless it has an extension" with scenarios {
  with_tool(() => {
    put_january(["sermon.txt", "Youth.old/news.txt"])
    put_new("2026-02-01", ["Youth.old/news.txt"])
    put_new("2026-02-08", ["Youth.old/news.txt"])
    put_new(".locked", ["inner/a.txt"])
    deny(".locked")

    (name, has_extension) = each(
      ("Samoan", false),
      ("Samoan 1.02", false),
      ("Youth.old/Samoan", false),
      ("sermon.TXT", true),
    )
    target = each(
      "/elsewhere",
      "../../../elsewhere",
      "nothing",
      "/here/news",
      "/here/news/../news/2026-01-04",
      "/here/news/.locked/inner",
      "/here/news/2026-02-01",
      "/here/news/2026-02-01/{name}",
    )
    link(sunday(4), name, target)

    result = run_command("news --issue 2026-02-08")
    if has_extension {
      expect result.stdout.contains("Learned from 5")
      expect result.stdout.contains("2026-02-01/{name} turned up, but can't be compared")
    } else {
      note = result.stdout.lines().last() else panic("there's a report")
      expect note.starts_with("  1 Feb 2026 counts neither way: 2026-02-01/{name}: ")
      expect result == no_sermon("8 Feb 2026", [note.trim()])
    }

    expect run_command("news --issue 2026-02-01").stdout.contains("CAN'T BE READ")
  })
}

test "a locked file with no extension isn't a subfolder, nor is a link to one" with scenarios {
  with_tool(() => {
    put_january(["sermon", "welcome.txt"])
    lock(sunday(0), "sermon")
    link(sunday(1), "Samoan", "../2026-01-04/sermon")
    expect run_command("news --issue 2026-01-25").exit_code == 0
  })
}

test "last week's sermon is still carried over from beside such a link" with scenarios {
  with_tool(() => {
    put_january(["sermon.txt"])
    linked = each(2, 3)
    link(sunday(linked), "Samoan", "/elsewhere")
    put(sunday(4), "sermon.txt", "sermon.txt of {sunday(linked)}\n")

    // An older one isn't what the sermon was last time.
    verdict: Str = if linked == 3 { "the same as on 25 Jan 2026" } else { "nothing is lacking" }
    expect run_command("news --issue 2026-02-01").stdout.contains(verdict)
  })
}

test "last week's sermon is still carried over from beside a locked subfolder" with scenarios {
  with_tool(() => {
    put_january(["sermon.txt"])
    locked = each("2026-02-01/Youth", "2026-02-01/Youth/Samoan", "2026-02-01 more", "1 Feb 2026")
    put_new(locked, ["news.txt"])
    deny(locked)
    for number in [4, 5] { put(sunday(number), "sermon.txt", "Lent") }
    stdout = """
      Issue of 8 Feb 2026: 1 piece needs attention.
      {learned_from_january}

      CARRIED OVER
        sermon
          2026-02-08/sermon.txt is byte for byte the same as on 1 Feb 2026.
          Normally changes: it changed 3 of the last 3 times.
          Weekly: in 4 of the last 4 issues.

      NOTES
        1 Feb 2026 counts neither way: news/{locked}: access is denied.

      """
    expect run_command("news --issue 2026-02-08") == CommandResult { exit_code: 1, stdout }

    put(sunday(5), "sermon.txt", "Hope")
    expect run_command("news --issue 2026-02-08").exit_code == 0
  })
}

test "the right issue is checked, however the folders' ranges of days are written" with scenarios {
  with_tool(() => {
    past: [Str] = [
      "Dec 29 - Jan 4, 2026",
      "Jan 5 – 11, 2026",
      "Jan 12-18 26",
      "2026 Jan 19-25",
      "Jan 26 - Feb 1, 2026",
      "Feb 2 - 8, 2026",
    ]
    for folder in past { put_new(folder, ["hymns.txt", "sermon.txt"]) }
    put_new("Feb 9 - 15, 2026", ["hymns.txt"])
    stdout = """
      Issue of 15 Feb 2026: 1 piece needs attention.
      Learned from 6 past issues, 4 Jan 2026 to 8 Feb 2026.

      ABSENT
        sermon
          Weekly: in 6 of the last 6 issues.
          Last seen as Feb 2 - 8, 2026/sermon.txt.

      """
    expect run_command("news --issue 2026-02-15") == CommandResult { exit_code: 1, stdout }
  })
}

test "last September's folder doesn't pass for next September's" with scenarios {
  with_tool(() => {
    put_january(["sermon.txt"])
    put_new("Sep 21 - 27, 2026", ["sermon.txt"])
    expect run_command("news") == none_coming(Date { year: 2026, month: 9, day: 27 })
  })
}

// Writes pages that change and a notice that doesn't, whose names are dates in some issues.
fn put_fixed_names(issues: Int) {
  for number in 0..issues {
    put_new("{sunday(number)}", ["Pages 1-2.txt"])
    put(sunday(number), "Hall hire 2025-12.txt", "Ask the deacon\n")
  }
}

test "a name that never changes isn't absent for looking like a date, or ceasing to"
    with scenarios {
  with_tool(() => {
    put_fixed_names(4)
    put_new("2026-02-01", ["Pages 1-2.md"])
    put(sunday(4), "Hall hire 2025-12.txt", "Ask the deacon\n")
    stdout = """
      Issue of 1 Feb 2026: nothing is lacking.
      {learned_from_january}

      """
    expect run_command("news --issue 2026-02-01") == CommandResult { stdout }
  })
}

test "a copy doesn't pass because its name looked like a date last week" with scenarios {
  with_tool(() => {
    put_fixed_names(7)
    put(sunday(6), "Pages 1-2.txt", "Pages 1-2.txt of 2026-02-08\n")
    stdout = """
      Issue of 15 Feb 2026: 1 piece needs attention.
      Learned from 6 past issues, 4 Jan 2026 to 8 Feb 2026.

      CARRIED OVER
        pages 1 2
          2026-02-15/Pages 1-2.txt is byte for byte the same as on 8 Feb 2026.
          Normally changes: it changed 5 of the last 5 times.
          Weekly: in 6 of the last 6 issues.

      """
    expect run_command("news --issue 2026-02-15") == CommandResult { exit_code: 1, stdout }
  })
}

test "the 10.30 service is here on 1 November, and a copy is flagged on the 8th" with scenarios {
  with_tool(() => {
    for number in 38..=44 {
      put(sunday(number), "Service 10.30.txt", "{min(number, 43)}")
    }

    expect run_command("news --issue 2026-11-01").exit_code == 0
    expect listed_in(run_command("news --issue 2026-11-08").stdout)
      == [("carried over", "service 10 30")]
  })
}

test "a file of no-break spaces is empty, unless it has something else too" with scenarios {
  with_tool(() => {
    put_january(["hymns.txt", "notices.txt", "sermon.txt"])
    put(sunday(4), "hymns.txt", "\u{a0} \u{a0}\n")
    put(sunday(4), "notices.txt", "\u{a0}»\n")
    put(sunday(4), "sermon.txt", "\u{a0}Hope\n")
    stdout = """
      Issue of 1 Feb 2026: 1 piece needs attention.
      {learned_from_january}

      EMPTY
        hymns
          2026-02-01/hymns.txt has nothing in it.
          Weekly: in 4 of the last 4 issues.
          Last seen as 2026-01-25/hymns.txt.

      """
    expect run_command("news --issue 2026-02-01") == CommandResult { exit_code: 1, stdout }
  })
}
