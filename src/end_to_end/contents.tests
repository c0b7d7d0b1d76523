// Files that are empty, can't be read or are carried over.
import sim
import server/scenarios { CommandResult, run_command }
import ../main { with_tool }
import ../samples { sunday }
import ./helpers { learned_from_january, lock, put, put_january, put_new, put_quarter }

test "a file of no-break spaces is empty, unless it has something else too" with scenarios {
  with_tool(() => {
    put_january(["hymns.txt", "notices.txt", "sermon.txt"])
    put(sunday(4), "hymns.txt", "\u{a0} \u{a0}\n")
    put(sunday(4), "notices.txt", "\u{a0}»\n")
    put(sunday(4), "sermon.txt", "\u{a0}Hope\n")
    stdout = """
      Issue of 1 Feb 2026: 1 piece needs attention.
      {learned_from_january}

      EMPTY
        hymns
          2026-02-01/hymns.txt has nothing in it.
          Weekly: in 4 of the last 4 issues.
          Last seen as 2026-01-25/hymns.txt.

      """
    expect run_command("news --issue 2026-02-01") == CommandResult { exit_code: 1, stdout }
  })
}

// It's carried over before that moment, and empty after it.
test "a sermon that a volunteer empties during the survey is still flagged" with scenarios {
  with_tool(() => {
    for number in 0..4 { put(sunday(number), "sermon.txt", "{min(number, 2)}") }
    (operation, blank) = (each(1..=180), each("", "\n"))
    (result, emptied) = sim.pause_at_file_operation(
      operation,
      1m,
      () => run_command("news --issue {sunday(3)}"),
      _ => put(sunday(3), "sermon.txt", blank),
    )

    if operation == 180 { expect emptied is none }  // So no moment was left out.
    expect result.stdout.starts_with("Issue of 25 Jan 2026: 1 piece needs attention.")
    expect result.exit_code == 1
  })
}

test "a locked file is flagged in the coming issue, and noted in a past one" with scenarios {
  with_tool(() => {
    put_quarter()
    put(sunday(12), "hymns.pdf", "hymns")
    put(sunday(-1), "hymns.txt", "hymns")
    for number in [-1, 11, 12] { lock(sunday(number), "hymns.txt") }
    stdout = """
      Issue of 29 Mar 2026: 1 piece needs attention.
      Learned from 12 past issues, 4 Jan 2026 to 22 Mar 2026.

      CAN'T BE READ
        hymns
          2026-03-29/hymns.pdf is here too.
          2026-03-29/hymns.txt: access is denied.
          Weekly: in 12 of the last 12 issues.

      NOTES
        28 Dec 2025 counts neither way: none of its files can be read.
        2026-03-22/hymns.txt turned up, but can't be compared: access is denied.

      """
    expect run_command("news --issue 2026-03-29") == CommandResult { exit_code: 1, stdout }
  })
}

test "last week's sermon.txt is carried over beside a new sermon.mp3" with scenarios {
  with_tool(() => {
    put_january(["sermon.txt", "sermon.mp3"])
    put_new("2026-02-01", ["sermon.txt", "sermon.mp3"])
    for number in 0..=4 { put(sunday(number), "sermon.jpg", "the pulpit\n") }
    passed = """
      Issue of 1 Feb 2026: nothing is lacking.
      {learned_from_january}

      """
    expect run_command("news --issue 2026-02-01") == CommandResult { stdout: passed }

    put(sunday(4), "sermon.txt", "sermon.txt of 2026-01-25\n")
    stdout = """
      Issue of 1 Feb 2026: 1 piece needs attention.
      {learned_from_january}

      CARRIED OVER
        sermon
          2026-02-01/sermon.jpg is here too.
          2026-02-01/sermon.mp3 is here too.
          2026-02-01/sermon.txt is byte for byte the same as on 25 Jan 2026.
          Normally changes: it changed 3 of the last 3 times.
          Weekly: in 4 of the last 4 issues.

      """
    expect run_command("news --issue 2026-02-01") == CommandResult { exit_code: 1, stdout }
  })
}
