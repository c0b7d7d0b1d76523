// How folders are dated, and which of them are issues.
import time { Date }
import server/scenarios { CommandResult, run_command, write_file }
import ../main { with_tool }
import ../samples { sunday }
import ./helpers {
  learned_from_january, no_sermon, none_coming, put, put_january, put_new, put_quarter,
}

test "other numbers in a folder's name don't send the survey to the wrong issue" with scenarios {
  with_tool(() => {
    (names, latest) = each(
      (["Week 01 04-01-26", "Week 02 11-01-26", "Week 03 18-01-26", "Week 04 25-01-26"], 25),
      (["Jan 4-10 2026", "Jan 11-17 2026", "Jan 18-24 2026", "Jan 25-31 2026"], 31),
    )
    for at, name in names {
      write_file("news/{name}/cover.txt", "x")
      if at < 3 { write_file("news/{name}/sermon.txt", "{at}") }
    }

    expect run_command("news").stderr.ends_with("give --issue 2026-01-{latest}\n")
    output = run_command("news --issue 2026-01-{latest}").stdout
    expect output.starts_with("Issue of {latest} Jan 2026: 1 piece needs")
  })
}

test "folders with one date are one issue, however it's written" with scenarios {
  with_tool(() => {
    for day in ["04", "11", "18", "25"] { put_new("01-{day}-2026", ["sermon.txt", "hymns.txt"]) }
    put_new("02-01-2026", ["sermon.txt"])
    put_new("1 Fepuari 2026", ["hymns.txt"])
    stdout = """
      Issue of 1 Feb 2026: nothing is lacking.
      {learned_from_january}

      """
    expect run_command("news --issue 2026-02-01") == CommandResult { stdout }
  })
}

test "the right issue is checked, however the folders' ranges of days are written" with scenarios {
  with_tool(() => {
    past: [Str] = [
      "Dec 29 - Jan 4, 2026",
      "Jan 5 – 11, 2026",
      "Jan 12-18 26",
      "2026 Jan 19-25",
      "Jan 26 - Feb 1, 2026",
      "Feb 2 - 8, 2026",
    ]
    for folder in past { put_new(folder, ["hymns.txt", "sermon.txt"]) }
    put_new("Feb 9 - 15, 2026", ["hymns.txt"])
    stdout = """
      Issue of 15 Feb 2026: 1 piece needs attention.
      Learned from 6 past issues, 4 Jan 2026 to 8 Feb 2026.

      ABSENT
        sermon
          Weekly: in 6 of the last 6 issues.
          Last seen as Feb 2 - 8, 2026/sermon.txt.

      """
    expect run_command("news --issue 2026-02-15") == CommandResult { exit_code: 1, stdout }
  })
}

test "last September's folder doesn't pass for next September's" with scenarios {
  with_tool(() => {
    put_january(["sermon.txt"])
    put_new("Sep 21 - 27, 2026", ["sermon.txt"])
    expect run_command("news") == none_coming(Date { year: 2026, month: 9, day: 27 })
  })
}

test "folders of photos don't hide an absent sermon" with scenarios {
  with_tool(() => {
    put_january(["sermon.txt", "welcome.txt"])
    put_new("2026-02-01", ["welcome.txt"])
    for day in [16, 23] { put_new("Photos 2026-01-{day}", ["picnic.jpg"]) }
    note = "Folders that don't look like issues were skipped: Photos 2026-01-16, Photos 2026-01-23."
    expect run_command("news --issue 2026-02-01") == no_sermon("1 Feb 2026", [note])
  })
}

test "Friday's photos aren't checked in place of Sunday's issue, unless named" with scenarios {
  with_tool(() => {
    for folder in ["2026-01-04", "2026-01-11 Baptism", "2026-01-17", "2026-01-25", "2099-01-04"] {
      put_new(folder, ["sermon.txt", "welcome.txt"])
    }

    put_new("Photos 2099-01-02", ["picnic.jpg"])
    stdout = """
      Issue of 4 Jan 2099: nothing is lacking.
      {learned_from_january}

      NOTES
        Folders that don't look like issues were skipped: Photos 2099-01-02.

      """
    expect run_command("news") == CommandResult { stdout }

    named = run_command("news --issue 2099-01-02").stdout
    expect named.starts_with("Issue of 2 Jan 2099: 2 pieces need") and not named.contains("skipped")
  })
}

test "skipped folders change nothing but the last note, whatever they hold" with scenarios {
  with_tool(() => {
    put_quarter()
    put_new("templates", ["hymns.txt"])
    put(sunday(13), "hymns.txt", "hymns 12")
    before = run_command("news --issue 2026-04-05 --checklist")

    folders = ["Camp 2027-03-05", "Choir 2026-04-02", "Photos 2026-03-30", "Photos 2026-04-03"]
    (name, contents) = (each("hymns.txt", "picnic.jpg"), each("", "x"))
    for folder in folders { write_file("news/{folder}/{name}", contents) }
    note = "  Folders that don't look like issues were skipped: {folders.join(", ")}.\n"
    expect run_command("news --issue 2026-04-05 --checklist")
      == CommandResult { ..before, stdout: before.stdout + note }
    expect run_command("news") == none_coming(sunday(13))
  })
}
