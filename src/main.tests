// These tests run the real main on a simulated machine. They cover which issue is checked and how
// the program ends, and end_to_end/ has a file for each other subject.
import server/scenarios { CommandResult, run_command, start_command, write_file }
import ./end_to_end/helpers { deny, none_coming, put, put_january, put_quarter, refusal }
import ./samples { sunday }

pub fn with_tool(scene: fn()) { scenarios.run(main, autostart: false, scene) }

test "the coming issue is the first that's dated today or later" with scenarios {
  with_tool(() => {
    ahead = each(0, 6)
    dates =
      [-7, 0, 7].map(days => time.date(Clock.now()).plus_days(ahead + days) else panic("near"))
    for date in dates { put(date, "a.txt", "") }
    expect run_command("news").stdout.contains("{dates[1]}/a.txt has nothing in it")
  })
}

// The simulated clock starts at 09:00 UTC on Monday, when it's still Sunday in Pago Pago.
test "today is the editor's today" with scenarios {
  with_tool(() => {
    for date in ["2027-02-28", "2027-03-07"] { write_file("news/{date}/a.txt", "x") }
    expect run_command("TZ=SST11 news").stdout.starts_with("Issue of 28 Feb 2027")
    expect run_command("TZ=WST-13 news").stdout.starts_with("Issue of 7 Mar 2027")
    unknown = run_command("TZ=Pacific/Nowhere news")
    expect unknown.exit_code == 2 and unknown.stderr.contains("so give --issue")
  })
}

test "issues after the coming one change nothing" with scenarios {
  with_tool(() => {
    put_quarter()
    before = run_command("news --issue 2026-03-29 --checklist")
    for number in 13..18 { put(sunday(number), "Easter.txt", "{number}") }
    expect before.exit_code == 0
    expect run_command("news --issue 2026-03-29 --checklist") == before
  })
}

test "last week's issue doesn't pass for this week's, which has no folder" with scenarios {
  with_tool(() => {
    put_january(["sermon.txt", "welcome.txt"])
    expect run_command("news") == none_coming(sunday(3))
    expect run_command("news --issue 2026-02-01") == refusal("no folder is dated 2026-02-01")
    expect run_command("news --issue 2026-01-25").exit_code == 0
  })
}

test "too little history isn't a pass" with scenarios {
  with_tool(() => {
    for number in 0..3 { put(sunday(number), "a.txt", "{number}") }
    stdout = """
      Issue of 18 Jan 2026: can't tell yet what's lacking.
      A pattern takes 3 past issues, and only 2 could be used.

      """
    expect run_command("news --issue 2026-01-18") == CommandResult { exit_code: 2, stdout }
  })
}

test "with no issue to check, it says why" with scenarios {
  with_tool(() => {
    put_quarter()
    deny("2026-03-29")
    expect run_command("nowhere") == refusal("nowhere: no such file or folder")
    expect run_command("news --issue 2026-03-29") == refusal("news/2026-03-29: access is denied")
    expect run_command("news --issue 2026-03-30") == refusal("no folder is dated 2026-03-30")
    expect run_command("news/2026-01-04")
      == refusal("found no dated folders. Name the folder that holds all the issues")
  })
}

test "a reader that goes away ends the tool with 141" with scenarios {
  with_tool(() => {
    put_quarter()
    process = start_command("news --issue 2026-03-29")
    process.close_output()
    expect process.wait_for_exit(1m) == 141
  })
}
