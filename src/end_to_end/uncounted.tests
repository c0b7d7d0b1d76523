// Issues that count neither way: those that aren't past yet, and those with a part that's linked
// from outside or locked.
import server/scenarios { CommandResult, run_command, write_file }
import ../main { with_tool }
import ../samples { sunday }
import ./helpers {
  deny, learned_from_january, link, lock, next_sunday, no_sermon, put, put_january, put_mark,
  put_new,
}

test "folders that were made ahead don't hide an absent sermon" with scenarios {
  with_tool(() => {
    put_january(["sermon.txt", "welcome.txt"])
    for folder in ["2099-01-04", "2099-01-11", "2099-01-18"] { put_new(folder, ["welcome.txt"]) }
    notes = [4, 11].map(day => "{day} Jan 2099 counts neither way: it isn't past yet.")
    expect run_command("news --issue 2099-01-18") == no_sermon("18 Jan 2099", notes)
  })
}

test "a piece is carried over from a folder made ahead, or from its last past copy" with scenarios {
  with_tool(() => {
    put_january(["sermon.txt", "welcome.txt"])
    put_new("2099-01-04", ["sermon.txt", "welcome.txt"])
    write_file("news/2099-01-11/sermon.txt", "sermon.txt of 2099-01-04\n")
    write_file("news/2099-01-11/welcome.txt", "welcome.txt of 2026-01-25\n")
    stdout = """
      Issue of 11 Jan 2099: 2 pieces need attention.
      {learned_from_january}

      CARRIED OVER
        sermon
          2099-01-11/sermon.txt is byte for byte the same as on 4 Jan 2099.
          Normally changes: it changed 3 of the last 3 times.
          Weekly: in 4 of the last 4 issues.
        welcome
          2099-01-11/welcome.txt is byte for byte the same as on 25 Jan 2026.
          Normally changes: it changed 3 of the last 3 times.
          Weekly: in 4 of the last 4 issues.

      NOTES
        4 Jan 2099 counts neither way: it isn't past yet.

      """
    expect run_command("news --issue 2099-01-11") == CommandResult { exit_code: 1, stdout }
  })
}

test "unfinished issues change nothing but the notes, whatever they hold" with scenarios {
  with_tool(() => {
    for number in 7..next_sunday { put_new("{sunday(number)}", ["YouthNews.txt"]) }
    deny("{sunday(20)}")
    put_new("2027-03-28", ["funeral EN.txt"])
    before = run_command("news --issue 2027-03-28 --checklist")
    expect before.stdout.contains("Learned from 52") and before.exit_code == 1

    (mark, is_denied) = each(("x", false), ("", false), ("?", false), (".", false), ("x", true))
    var stdout = copy before.stdout
    for number in next_sunday..next_sunday + 3 {
      date = sunday(number)
      put(date, ".DS_Store", "x")
      for name in ["youthnews.txt", "funeral EN.txt", "funeral SM.txt"] {
        put_mark(date, name, mark)
      }

      if is_denied { deny("{date}") }
      stdout.add("  {date.day} Mar 2027 counts neither way: it isn't past yet.\n")
    }

    expect run_command("news --issue 2027-03-28 --checklist") == CommandResult { ..before, stdout }
  })
}

test "a locked subfolder in an unfinished issue doesn't hide a copy beside it" with scenarios {
  with_tool(() => {
    put_january(["sermon.txt"])
    for ahead in [0, 1] { put(sunday(next_sunday + ahead), "sermon.txt", "Lent") }
    locked = each("2027-03-07/Youth", "2027-03-07 more", "7 Mar 2027")
    put_new(locked, ["news.txt"])
    deny(locked)
    expect run_command("news --issue 2027-03-14").stdout.contains("the same as on 7 Mar 2027")
  })
}

test "an issue is unfinished until its day is sure to be over" with scenarios {
  with_tool(() => {
    for folder in ["2027-02-21", "2027-02-28", "2027-03-07"] { put_new(folder, ["a.txt"]) }
    (place, counted) = each(("WST-13", 2), ("SST11", 1), ("Pacific/Nowhere", 1))
    output = run_command("TZ={place} news --issue 2027-03-07").stdout
    expect output.contains("only {counted} could be used")
    expect output.contains("28 Feb 2027 counts neither way: it isn't past yet") == (counted == 1)
  })
}

test "a subfolder that's linked from outside doesn't count against its pieces" with scenarios {
  with_tool(() => {
    for number in 0..=12 { put_new("{sunday(number)}", ["welcome.txt"]) }
    for number in 0..8 { put_new("{sunday(number)}", ["Samoan/notices.txt"]) }
    for number in 8..12 { link(sunday(number), "Samoan", "../../elsewhere") }
    stdout = """
      Issue of 29 Mar 2026: 1 piece needs attention.
      Learned from 8 past issues, 4 Jan 2026 to 22 Feb 2026.

      ABSENT
        notices (Samoan)
          Weekly: in 8 of the last 8 issues.
          Last seen as 2026-02-22/Samoan/notices.txt.

      NOTES
        1 Mar 2026 counts neither way: 2026-03-01/Samoan: it's a link that leads out of the archive.
        8 Mar 2026 counts neither way: 2026-03-08/Samoan: it's a link that leads out of the archive.
        15 Mar 2026 counts neither way: 2026-03-15/Samoan: it's a link that leads out of the archive.
        22 Mar 2026 counts neither way: 2026-03-22/Samoan: it's a link that leads out of the archive.

      """
    expect run_command("news --issue 2026-03-29") == CommandResult { exit_code: 1, stdout }
  })
}

test "issues with such a link are left out, even if too little history is left" with scenarios {
  with_tool(() => {
    put_january(["welcome.txt"])
    for number in 0..3 { link(sunday(number), "Samoan", "/elsewhere") }
    result = run_command("news --issue 2026-01-25")
    expect result.exit_code == 2 and result.stdout.contains("only 0 could be used")
  })
}

test "a link that can't be followed may be a subfolder, unless it has an extension" with scenarios {
  with_tool(() => {
    put_january(["sermon.txt", "Youth.old/news.txt"])
    put_new("2026-02-01", ["Youth.old/news.txt"])
    put_new("2026-02-08", ["Youth.old/news.txt"])
    put_new(".locked", ["inner/a.txt"])
    deny(".locked")

    (name, has_extension) = each(
      ("Samoan", false),
      ("Samoan 1.02", false),
      ("Youth.old/Samoan", false),
      ("sermon.TXT", true),
    )
    target = each(
      "/elsewhere",
      "../../../elsewhere",
      "nothing",
      "/here/news",
      "/here/news/../news/2026-01-04",
      "/here/news/.locked/inner",
      "/here/news/2026-02-01",
      "/here/news/2026-02-01/{name}",
    )
    link(sunday(4), name, target)

    result = run_command("news --issue 2026-02-08")
    if has_extension {
      expect result.stdout.contains("Learned from 5")
      expect result.stdout.contains("2026-02-01/{name} turned up, but can't be compared")
    } else {
      note = result.stdout.lines().last() else panic("there's a report")
      expect note.starts_with("  1 Feb 2026 counts neither way: 2026-02-01/{name}: ")
      expect result == no_sermon("8 Feb 2026", [note.trim()])
    }

    expect run_command("news --issue 2026-02-01").stdout.contains("CAN'T BE READ")
  })
}

test "a locked file with no extension isn't a subfolder, nor is a link to one" with scenarios {
  with_tool(() => {
    put_january(["sermon", "welcome.txt"])
    lock(sunday(0), "sermon")
    link(sunday(1), "Samoan", "../2026-01-04/sermon")
    expect run_command("news --issue 2026-01-25").exit_code == 0
  })
}

test "last week's sermon is still carried over from beside such a link" with scenarios {
  with_tool(() => {
    put_january(["sermon.txt"])
    linked = each(2, 3)
    link(sunday(linked), "Samoan", "/elsewhere")
    put(sunday(4), "sermon.txt", "sermon.txt of {sunday(linked)}\n")

    // An older one isn't what the sermon was last time.
    verdict: Str = if linked == 3 { "the same as on 25 Jan 2026" } else { "nothing is lacking" }
    expect run_command("news --issue 2026-02-01").stdout.contains(verdict)
  })
}

test "last week's sermon is still carried over from beside a locked subfolder" with scenarios {
  with_tool(() => {
    put_january(["sermon.txt"])
    locked = each("2026-02-01/Youth", "2026-02-01/Youth/Samoan", "2026-02-01 more", "1 Feb 2026")
    put_new(locked, ["news.txt"])
    deny(locked)
    for number in [4, 5] { put(sunday(number), "sermon.txt", "Lent") }
    stdout = """
      Issue of 8 Feb 2026: 1 piece needs attention.
      {learned_from_january}

      CARRIED OVER
        sermon
          2026-02-08/sermon.txt is byte for byte the same as on 1 Feb 2026.
          Normally changes: it changed 3 of the last 3 times.
          Weekly: in 4 of the last 4 issues.

      NOTES
        1 Feb 2026 counts neither way: news/{locked}: access is denied.

      """
    expect run_command("news --issue 2026-02-08") == CommandResult { exit_code: 1, stdout }

    put(sunday(5), "sermon.txt", "Hope")
    expect run_command("news --issue 2026-02-08").exit_code == 0
  })
}
