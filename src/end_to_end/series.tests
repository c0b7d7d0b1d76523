// Pieces whose titles or numbers vary, in one language and then in two.
import random
import server/scenarios { CommandResult, run_command, write_file }
import ../main { with_tool }
import ../samples { sunday }
import ./helpers {
  heading_over, learned_from_january, listed_in, put, put_in_turn, put_january, put_mark, put_new,
  put_welcomes,
}

fn put_sermons() {
  put_in_turn(["Sermon - Hope.txt", "Sermon - Love.txt", "Sermon - Faith.txt", "Sermon - Joy.txt"])
}

fn put_numbered_notices() {
  put_in_turn(["notices 396.txt", "notices 397.txt", "notices 398.txt", "notices 399.txt"])
}

// Three preachers take turns for nine weeks. The coming issue is on 8 March.
fn put_preachers() {
  for number in 0..9 {
    preacher = ["Tavita", "Sione", "Mele"][number % 3]
    put_new("{sunday(number)}", ["Sermon EN - {preacher}.txt", "Sermon SM - {preacher}.txt"])
  }
}

test "a piece is absent, though it had a new title or number each week" with scenarios {
  with_tool(() => {
    put_welcomes()
    put_numbered_notices()
    put_in_turn([
      "Sermon - Hope.txt",
      "sermon.txt",
      "Sermon (Faith).txt",
      "2026-01-25 - Sermon - Joy.txt",
    ])
    stdout = """
      Issue of 1 Feb 2026: 2 pieces need attention.
      {learned_from_january}

      ABSENT
        notices
          Weekly: in 4 of the last 4 issues.
          Its name varies.
          Last seen as 2026-01-25/notices 399.txt.
        sermon
          Weekly: in 4 of the last 4 issues.
          Its name varies.
          Last seen as 2026-01-25/2026-01-25 - Sermon - Joy.txt.

      """
    expect run_command("news --issue 2026-02-01") == CommandResult { exit_code: 1, stdout }
  })
}

test "a new title or number passes, even if the file is the size of last week's" with scenarios {
  with_tool(() => {
    put_welcomes()
    put_sermons()
    put_numbered_notices()
    for name in ["Sermon - Peace.txt", "notices 400 - Harvest.txt"] {
      put(sunday(4), name, "week 4\n")
    }

    stdout = """
      Issue of 1 Feb 2026: nothing is lacking.
      {learned_from_january}

      """
    expect run_command("news --issue 2026-02-01") == CommandResult { stdout }
  })
}

test "a series is empty or carried over, and its names aren't listed as well" with scenarios {
  with_tool(() => {
    put_welcomes()
    put_sermons()
    put_numbered_notices()
    put(sunday(4), "Sermon - Peace.txt", "week 3\n")
    put(sunday(4), "notices 400.txt", "")
    stdout = """
      Issue of 1 Feb 2026: 2 pieces need attention.
      {learned_from_january}

      EMPTY
        notices
          2026-02-01/notices 400.txt has nothing in it.
          Weekly: in 4 of the last 4 issues.
          Its name varies.
          Last seen as 2026-01-25/notices 399.txt.

      CARRIED OVER
        sermon
          2026-02-01/Sermon - Peace.txt is byte for byte the same as on 25 Jan 2026.
          Normally changes: it changed 3 of the last 3 times.
          Weekly: in 4 of the last 4 issues.
          Its name varies.

      """
    expect run_command("news --issue 2026-02-01") == CommandResult { exit_code: 1, stdout }
  })
}

test "two readings are two series, and an empty notice is flagged beside a filled one"
    with scenarios {
  with_tool(() => {
    put_welcomes()
    for lead in ["Reading 1", "Reading 2", "Notice"] {
      put_in_turn(["Luke", "Acts", "Ruth", "James"].map(title => "{lead} - {title}.txt"))
    }

    put_new("2026-02-01", ["Reading 1 - Amos.txt", "Notice - Picnic.txt"])
    put(sunday(4), "Notice - Funeral.txt", "")
    stdout = """
      Issue of 1 Feb 2026: 2 pieces need attention.
      {learned_from_january}

      ABSENT
        reading 2
          Weekly: in 4 of the last 4 issues.
          Its name varies.
          Last seen as 2026-01-25/Reading 2 - James.txt.

      EMPTY
        notice funeral
          2026-02-01/Notice - Funeral.txt has nothing in it.
          New: not in any past issue.

      """
    expect run_command("news --issue 2026-02-01") == CommandResult { exit_code: 1, stdout }
  })
}

test "the checklist has a monthly series, and none of its names" with scenarios {
  with_tool(() => {
    for number in 0..=10 { put_new("{sunday(number)}", ["welcome.txt"]) }
    for month, title in ["Budget", "Roof fund", "Audit"] {
      put(sunday(4 * month), "Treasurer - {title}.txt", "month {month}")
    }

    stdout = """
      Issue of 15 Mar 2026: nothing is lacking.
      Learned from 10 past issues, 4 Jan 2026 to 8 Mar 2026.

      CHECKLIST
        treasurer: not due
          Monthly, in the first week: in 3 of 3 such issues, and 0 of 7 others.
          Its name varies.
          Normally changes: it changed 2 of the last 2 times.
        welcome: here
          Weekly: in 10 of the last 10 issues.
          Normally changes: it changed 9 of the last 9 times.

      """
    expect run_command("news --issue 2026-03-15 --checklist") == CommandResult { stdout }
  })
}

test "a folder made ahead makes no series, but its files join one" with scenarios {
  with_tool(() => {
    put_january(["welcome.txt"])
    put_sermons()
    put_new("2026-01-18", ["Youth - Camp.txt"])
    put_new("2026-01-25", ["Youth - Choir.txt"])
    put_new("2099-01-04", ["Youth - Games.txt"])
    put_new("2099-01-11", ["welcome.txt"])
    write_file("news/2099-01-04/Sermon - Peace.txt", "written ahead\n")
    write_file("news/2099-01-11/Sermon - Mercy.txt", "written ahead\n")
    stdout = """
      Issue of 11 Jan 2099: 1 piece needs attention.
      {learned_from_january}

      CARRIED OVER
        sermon
          2099-01-11/Sermon - Mercy.txt is byte for byte the same as on 4 Jan 2099.
          Normally changes: it changed 3 of the last 3 times.
          Weekly: in 4 of the last 4 issues.
          Its name varies.

      NOTES
        4 Jan 2099 counts neither way: it isn't past yet.

      """
    expect run_command("news --issue 2099-01-11") == CommandResult { exit_code: 1, stdout }
  })
}

test "a name is listed if its series is under another heading, or lacks one of its files"
    with scenarios {
  with_tool(() => {
    put_sermons()
    put(sunday(4), "Sermon - Peace.txt", "")
    (other, mark, heading) =
      each(("Sermon - Lent.txt", "?", "can't be read"), ("Sermon Peace.pdf", "", "empty"))
    put_mark(sunday(4), other, mark)
    output = run_command("news --issue 2026-02-01").stdout
    expect output.starts_with("Issue of 1 Feb 2026: 2 pieces need attention.")
    expect heading_over("sermon", output) == heading
    expect heading_over("sermon peace", output) == "empty"
  })
}

test "a series that's stale in one format doesn't hide a name that's stale in another"
    with scenarios {
  with_tool(() => {
    put_sermons()
    for number in [2, 3] {
      put(sunday(number), "Sermon - Slides.pdf", "slides {number}")
    }

    put(sunday(4), "Sermon - Notes.pdf", "new")
    put(sunday(4), "Sermon - Peace.txt", "week 3\n")
    put(sunday(4), "Sermon - Slides.pdf", "slides 3")
    stdout = """
      Issue of 1 Feb 2026: 1 piece needs attention.
      {learned_from_january}

      CARRIED OVER
        sermon
          2026-02-01/Sermon - Notes.pdf is here too.
          2026-02-01/Sermon - Peace.txt is byte for byte the same as on 25 Jan 2026.
          2026-02-01/Sermon - Slides.pdf is byte for byte the same as on 25 Jan 2026.
          Normally changes: it changed 3 of the last 3 times.
          Weekly: in 4 of the last 4 issues.
          Its name varies.

      """
    expect run_command("news --issue 2026-02-01") == CommandResult { exit_code: 1, stdout }
  })
}

test "names that begin with the issue's number are followed by what comes next" with scenarios {
  with_tool(() => {
    for week, title in ["Hope", "Joy", "Love", "Faith"] {
      number = 396 + week
      put_new("{sunday(week)}", [
        "{number} - Sermon.txt",
        "{number} - Hymns - {title}.txt",
        "Issue {number} - Notices.txt",
        "Issue {number} - Roster.txt",
      ])
    }

    put(sunday(4), "400 - Sermon.txt", "399 - Sermon.txt of 2026-01-25\n")
    put_new("2026-02-01", ["Issue 400 - Roster.txt"])
    stdout = """
      Issue of 1 Feb 2026: 3 pieces need attention.
      {learned_from_january}

      ABSENT
        hymns
          Weekly: in 4 of the last 4 issues.
          Its name varies.
          Last seen as 2026-01-25/399 - Hymns - Faith.txt.
        issue notices
          Weekly: in 4 of the last 4 issues.
          Its name varies.
          Last seen as 2026-01-25/Issue 399 - Notices.txt.

      CARRIED OVER
        sermon
          2026-02-01/400 - Sermon.txt is byte for byte the same as on 25 Jan 2026.
          Normally changes: it changed 3 of the last 3 times.
          Weekly: in 4 of the last 4 issues.
          Its name varies.

      """
    expect run_command("news --issue 2026-02-01") == CommandResult { exit_code: 1, stdout }
  })
}

test "however the issue's number is written, just the pieces that are lacking are listed" (
  seed: u32,
) with scenarios {
  with_tool(() => {
    var rng = random.new(seed), expected = List<(Text, Text)>()
    (label, start) = [
      ("", ""),
      ("#", ""),
      ("Issue ", "issue "),
      ("No. ", "no "),
      ("ISSUE - no", "issue no "),
    ][rng.below(5)]
    gap = [" ", "_", " - ", " – ", " (", " - 2 - "][rng.below(6)]
    for piece in ["hymns", "notices", "sermon"] {
      (is_titled, lack) = (rng.below(2) == 0, ["", "absent", "carried over"][rng.below(3)])
      if lack != "" { expected.push((lack, start + piece)) }
      for week, title in [" - Hope", " - Love", " - Joy", " - Lent", " - Peace"] {
        name = "{label}{396 + week}{gap}{piece}{if is_titled { title } else { "" }}.txt"
        version = if lack == "" { week } else { min(week, 3) }
        if week < 4 or lack != "absent" { put(sunday(week), name, "{piece} {version}") }
      }
    }

    put(sunday(4), ".DS_Store", "x")
    expect listed_in(run_command("news --issue 2026-02-01").stdout).sorted() == expected.sorted()
  })
}

test "a pair's plain names don't stop its later titles from being followed" with scenarios {
  with_tool(() => {
    titles: [(Str, Str)] = [
      ("Hope", "Faamoemoe"),
      ("Love", "Alofa"),
      ("Faith", "Faatuatua"),
      ("Joy", "Olioli"),
      ("Peace", "Filemu"),
    ]
    for number in 0..=8 { put_new("{sunday(number)}", ["hymns.txt"]) }
    for number in 0..3 { put_new("{sunday(number)}", ["Sermon.txt", "Lauga.txt"]) }
    for at, (english, samoan) in titles {
      put_new("{sunday(3 + at)}", ["Sermon - {english}.txt", "Lauga - {samoan}.txt"])
    }

    stdout = """
      Issue of 1 Mar 2026: 2 pieces need attention.
      Learned from 8 past issues, 4 Jan 2026 to 22 Feb 2026.

      ABSENT
        lauga
          Weekly: in 8 of the last 8 issues.
          Its name varies.
          Pairs with sermon, which hasn't come: together in 8 of the last 8 issues with either.
          Last seen as 2026-02-22/Lauga - Filemu.txt.
        sermon
          Weekly: in 8 of the last 8 issues.
          Its name varies.
          Pairs with lauga, which hasn't come: together in 8 of the last 8 issues with either.
          Last seen as 2026-02-22/Sermon - Peace.txt.

      """
    expect run_command("news --issue 2026-03-01") == CommandResult { exit_code: 1, stdout }
  })
}

test "last week's sermons don't pass under the next preacher's name" with scenarios {
  with_tool(() => {
    put_preachers()
    for half in ["EN", "SM"] {
      put(sunday(9), "Sermon {half} - Tavita.txt", "Sermon {half} - Mele.txt of 2026-03-01\n")
    }

    stdout = """
      Issue of 8 Mar 2026: 2 pieces need attention.
      Learned from 9 past issues, 4 Jan 2026 to 1 Mar 2026.

      CARRIED OVER
        sermon (English)
          2026-03-08/Sermon EN - Tavita.txt is byte for byte the same as on 1 Mar 2026.
          Normally changes: it changed 8 of the last 8 times.
          Weekly: in 9 of the last 9 issues.
          Its name varies.
          Pairs with sermon (Samoan), which is here: together in 9 of the last 9 issues with either.
        sermon (Samoan)
          2026-03-08/Sermon SM - Tavita.txt is byte for byte the same as on 1 Mar 2026.
          Normally changes: it changed 8 of the last 8 times.
          Weekly: in 9 of the last 9 issues.
          Its name varies.
          Pairs with sermon (English), which is here: together in 9 of the last 9 issues with either.

      CHECKLIST
        sermon (English): CARRIED OVER
          Weekly: in 9 of the last 9 issues.
          Its name varies.
          Pairs with sermon (Samoan), which is here: together in 9 of the last 9 issues with either.
          Normally changes: it changed 8 of the last 8 times.
        sermon (Samoan): CARRIED OVER
          Weekly: in 9 of the last 9 issues.
          Its name varies.
          Pairs with sermon (English), which is here: together in 9 of the last 9 issues with either.
          Normally changes: it changed 8 of the last 8 times.

      """
    expect run_command("news --issue 2026-03-08 --checklist")
      == CommandResult { exit_code: 1, stdout }
  })
}

test "a preacher's sermon still calls for its other half, which the checklist shows"
    with scenarios {
  with_tool(() => {
    put_preachers()
    put_new("2026-03-08", ["Sermon EN - Tavita.txt"])
    output = run_command("news --issue 2026-03-08 --checklist").stdout
    expect heading_over("sermon tavita (Samoan)", output) == "absent"
    expect output.lines().filter(line => line.contains("): ")) == [
      "  sermon (English): here",
      "  sermon (Samoan): ABSENT",
      "  sermon tavita (Samoan): ABSENT",
    ]
  })
}
