// The files that are offered in place of an absent piece.
import server/scenarios { CommandResult, run_command }
import ../main { with_tool }
import ../samples { sunday }
import ./helpers { learned_from_january, put_in_turn, put_january, put_mark, put_new, put_welcomes }

test "an absent piece's near misses are offered, and never stand in for it" with scenarios {
  with_tool(() => {
    put_welcomes()
    put_january(["Report - Youth.txt", "sermon.txt", "notices.txt"])
    put_new("2026-02-01", [
      "Report - Picnic.txt",
      "Sermon - Slides.txt",
      "notcies.txt",
      "notice.txt",
      "notes.txt",
    ])
    stdout = """
      Issue of 1 Feb 2026: 3 pieces need attention.
      {learned_from_january}

      ABSENT
        notices
          Weekly: in 4 of the last 4 issues.
          Last seen as 2026-01-25/notices.txt.
          Could it be 2026-02-01/notcies.txt?
          Could it be 2026-02-01/notice.txt?
        report youth
          Weekly: in 4 of the last 4 issues.
          Last seen as 2026-01-25/Report - Youth.txt.
        sermon
          Weekly: in 4 of the last 4 issues.
          Last seen as 2026-01-25/sermon.txt.
          Could it be 2026-02-01/Sermon - Slides.txt?

      """
    expect run_command("news --issue 2026-02-01") == CommandResult { exit_code: 1, stdout }
  })
}

test "a near miss can be read, isn't empty, is loose and is in no series" with scenarios {
  with_tool(() => {
    put_january(["youth.txt", "youth choir.txt"])
    put_in_turn(["A", "B", "C", "D"].map(title => "Youth news - {title}.txt"))
    put_new("2026-02-01", ["youth choir.txt", "Youth news - E.txt", "youth camp.txt"])
    put_new("2026-02-01 more", ["youth games.txt"])
    put_mark(sunday(4), "youth camp.pdf", each("", "?"))
    lines = run_command("news --issue 2026-02-01 --checklist").stdout.lines()
    expect lines.filter(line => line.contains("Could it be")) == [
      "    Could it be 2026-02-01 more/youth games.txt?",
      "    Could it be 2026-02-01/youth camp.txt?",
    ]
  })
}

test "half of a pair of series is offered only a file that may be in its language" with scenarios {
  with_tool(() => {
    put_welcomes()
    put_in_turn(["Hope", "Love", "Faith", "Joy"].map(title => "Sermon - {title} EN.txt"))
    put_in_turn(
      ["Faamoemoe", "Alofa", "Faatuatua", "Olioli"].map(title => "Sermon SM - {title}.txt")
    )
    put_new("2026-02-01", ["Sermon - Peace EN.txt", "sermon Filemu.txt", "sermon slides EN.txt"])
    stdout = """
      Issue of 1 Feb 2026: 1 piece needs attention.
      {learned_from_january}

      ABSENT
        sermon (Samoan)
          Weekly: in 4 of the last 4 issues.
          Its name varies.
          Pairs with sermon (English), which is here: together in 4 of the last 4 issues with either.
          Last seen as 2026-01-25/Sermon SM - Olioli.txt.
          Could it be 2026-02-01/sermon Filemu.txt?

      """
    expect run_command("news --issue 2026-02-01") == CommandResult { exit_code: 1, stdout }
  })
}

test "half of a pair isn't offered as a near miss, though it's in no series" with scenarios {
  with_tool(() => {
    for number in 0..7 { put_new("{sunday(number)}", ["youth.txt"]) }
    for number in [0, 1, 2, 7] {
      put_new("{sunday(number)}", ["youth camp.txt", "youth camp SM.txt"])
    }

    put_new("2026-02-22", ["youth games.txt"])
    lines = run_command("news --issue 2026-02-22").stdout.lines()
    expect lines.filter(line => line.contains("Could it be"))
      == ["    Could it be 2026-02-22/youth games.txt?"]
  })
}
