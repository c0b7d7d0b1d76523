// A half of a pair that's absent, or is still a copy of the English.
import server/scenarios { CommandResult, run_command, write_file }
import ../main { with_tool }
import ../samples { sunday }
import ./helpers { learned_from_january, put, put_january, put_new, put_quarter }

test "half of a pair is explained by the other half" with scenarios {
  with_tool(() => {
    put_quarter()
    for number in [1, 3, 7, 12] { put(sunday(number), "Funeral (English).txt", "{number}") }
    for number in [1, 3, 7] { put(sunday(number), "Funeral (Sāmoa).txt", "{number}") }
    stdout = """
      Issue of 29 Mar 2026: 1 piece needs attention.
      Learned from 12 past issues, 4 Jan 2026 to 22 Mar 2026.

      ABSENT
        funeral (Samoan)
          Occasional: in 3 of the last 12 issues.
          Pairs with funeral (English), which is here: together in 3 of the last 3 issues with either.
          Last seen as 2026-02-22/Funeral (Sāmoa).txt.

      """
    expect run_command("news --issue 2026-03-29") == CommandResult { exit_code: 1, stdout }
  })
}

test "an occasional piece calls for the half that has its Samoan name" with scenarios {
  with_tool(() => {
    for number in 0..=7 { put_new("{sunday(number)}", ["hymns.txt"]) }
    for number in [0, 2, 5] { put_new("{sunday(number)}", ["funeral.txt", "maliu.txt"]) }
    put_new("2026-02-22", ["funeral.txt"])
    stdout = """
      Issue of 22 Feb 2026: 1 piece needs attention.
      Learned from 7 past issues, 4 Jan 2026 to 15 Feb 2026.

      ABSENT
        maliu
          Occasional: in 3 of the last 7 issues.
          Pairs with funeral, which is here: together in 3 of the last 3 issues with either.
          Last seen as 2026-02-08/maliu.txt.

      """
    expect run_command("news --issue 2026-02-22") == CommandResult { exit_code: 1, stdout }
  })
}

// Writes files that all have the same bytes, in the issue of 1 February.
fn put_alike(names: [Str], contents: Str) {
  for name in names { put(sunday(4), name, contents) }
}

fn put_sermons_in_both() {
  titles: [(Str, Str)] = [
    ("Hope", "Faamoemoe"),
    ("Love", "Alofa"),
    ("Faith", "Faatuatua"),
    ("Joy", "Olioli"),
  ]
  for number, (english, samoan) in titles {
    put_new("{sunday(number)}", ["Sermon - {english} EN.txt", "Sermon SM - {samoan}.txt"])
  }
}

test "the editor is told when the Samoan is still the English" with scenarios {
  with_tool(() => {
    put_january(["notices EN.txt", "notices SM.txt"])
    put_alike(["notices EN.txt", "notices SM.txt"], "Choir meets at 6\n")
    stdout = """
      Issue of 1 Feb 2026: 1 piece needs attention.
      {learned_from_january}

      UNTRANSLATED
        notices (Samoan)
          2026-02-01/notices SM.txt is byte for byte the same as 2026-02-01/notices EN.txt.
          Weekly: in 4 of the last 4 issues.
          Pairs with notices (English), which is here: together in 4 of the last 4 issues with either.

      """
    expect run_command("news --issue 2026-02-01") == CommandResult { exit_code: 1, stdout }
  })
}

test "a translation passes, even if it's the size of the English" with scenarios {
  with_tool(() => {
    put_january(["hymns EN.txt", "hymns SM.txt"])
    put(sunday(4), "hymns EN.txt", "Hymn 124\n")
    put(sunday(4), "hymns SM.txt", "Pese 124\n")
    stdout = """
      Issue of 1 Feb 2026: nothing is lacking.
      {learned_from_january}

      """
    expect run_command("news --issue 2026-02-01") == CommandResult { stdout }
  })
}

test "a half with no mark can be untranslated, and the checklist says so" with scenarios {
  with_tool(() => {
    put_january(["sermon.txt", "lauga.txt", "roster.txt", "roster EN.txt"])
    put_alike(["sermon.txt", "lauga.txt"], "Peace be with you\n")
    put_alike(["roster.txt", "roster EN.txt"], "Youth on the door\n")
    stdout = """
      Issue of 1 Feb 2026: 2 pieces need attention.
      {learned_from_january}

      UNTRANSLATED
        lauga
          2026-02-01/lauga.txt is byte for byte the same as 2026-02-01/sermon.txt.
          Weekly: in 4 of the last 4 issues.
          Pairs with sermon, which is here: together in 4 of the last 4 issues with either.
        roster
          2026-02-01/roster.txt is byte for byte the same as 2026-02-01/roster EN.txt.
          Weekly: in 4 of the last 4 issues.
          Pairs with roster (English), which is here: together in 4 of the last 4 issues with either.

      CHECKLIST
        lauga: UNTRANSLATED
          Weekly: in 4 of the last 4 issues.
          Pairs with sermon, which is here: together in 4 of the last 4 issues with either.
          Normally changes: it changed 3 of the last 3 times.
        roster: UNTRANSLATED
          Weekly: in 4 of the last 4 issues.
          Pairs with roster (English), which is here: together in 4 of the last 4 issues with either.
          Normally changes: it changed 3 of the last 3 times.
        roster (English): here
          Weekly: in 4 of the last 4 issues.
          Pairs with roster, which is here: together in 4 of the last 4 issues with either.
          Normally changes: it changed 3 of the last 3 times.
        sermon: here
          Weekly: in 4 of the last 4 issues.
          Pairs with lauga, which is here: together in 4 of the last 4 issues with either.
          Normally changes: it changed 3 of the last 3 times.

      """
    expect run_command("news --issue 2026-02-01 --checklist")
      == CommandResult { exit_code: 1, stdout }
  })
}

test "a shared photo beside a translation passes, as do copies that aren't a pair" with scenarios {
  with_tool(() => {
    put_january(["welcome EN.txt", "welcome SM.txt"])
    put(sunday(4), "welcome EN.txt", "Welcome\n")
    put(sunday(4), "welcome SM.txt", "Afio mai\n")
    put_alike(["welcome EN.jpg", "welcome SM.jpg"], "the new roof\n")
    put_alike(["camp EN.txt", "camp SM.txt"], "Bring a mat\n")
    stdout = """
      Issue of 1 Feb 2026: nothing is lacking.
      {learned_from_january}

      """
    expect run_command("news --issue 2026-02-01") == CommandResult { stdout }
  })
}

test "the English is copied over a standing notice, beside one that's bilingual" with scenarios {
  with_tool(() => {
    put_january(["sermon.txt"])
    for number in 0..=4 {
      for half in ["EN", "SM"] {
        put(sunday(number), "welcome {half}.txt", "Welcome. Afio mai.\n")
      }

      put(sunday(number), "hall EN.txt", "Ask the deacon\n")
      put(sunday(number), "hall SM.txt", "Fesili i le tiakono\n")
    }

    put(sunday(4), "hall SM.txt", "Ask the deacon\n")
    put(sunday(4), "sermon.txt", "sermon.txt of 2026-01-25\n")
    stdout = """
      Issue of 1 Feb 2026: 2 pieces need attention.
      {learned_from_january}

      CARRIED OVER
        sermon
          2026-02-01/sermon.txt is byte for byte the same as on 25 Jan 2026.
          Normally changes: it changed 3 of the last 3 times.
          Weekly: in 4 of the last 4 issues.

      UNTRANSLATED
        hall (Samoan)
          2026-02-01/hall SM.txt is byte for byte the same as 2026-02-01/hall EN.txt.
          Weekly: in 4 of the last 4 issues.
          Pairs with hall (English), which is here: together in 4 of the last 4 issues with either.

      """
    expect run_command("news --issue 2026-02-01") == CommandResult { exit_code: 1, stdout }
  })
}

test "a copy names its first match, and an empty file beside it has its usual line" with scenarios {
  with_tool(() => {
    put_january(["English/notices.txt", "Samoan/notices.txt"])
    put_alike(
      ["English/notices.md", "English/notices.txt", "Samoan/notices.txt"],
      "Choir meets at 6\n",
    )
    put(sunday(4), "Samoan/notices.rtf", "")
    stdout = """
      Issue of 1 Feb 2026: 1 piece needs attention.
      {learned_from_january}

      UNTRANSLATED
        notices (Samoan)
          2026-02-01/Samoan/notices.rtf has nothing in it.
          2026-02-01/Samoan/notices.txt is byte for byte the same as 2026-02-01/English/notices.md.
          Weekly: in 4 of the last 4 issues.
          Pairs with notices (English), which is here: together in 4 of the last 4 issues with either.

      """
    expect run_command("news --issue 2026-02-01") == CommandResult { exit_code: 1, stdout }
  })
}

test "the first match is by path, among all of the issue's folders and the half's pairs"
    with scenarios {
  with_tool(() => {
    names: [Str] = ["announcements.txt", "notices.txt", "faasilasilaga.txt"]
    put_january(names)
    put_alike(names, "Choir")
    write_file("news/2026-02-01 more/notices.txt", "Choir")
    lines = run_command("news --issue 2026-02-01").stdout.lines()
    expect lines.filter(line => line.contains("byte")) == [
      "    2026-02-01/faasilasilaga.txt is byte for byte the same as 2026-02-01 more/notices.txt.",
    ]
  })
}

test "halves that are both empty, or both last week's, keep those entries" with scenarios {
  with_tool(() => {
    put_january(["notices EN.txt", "notices SM.txt", "hymns EN.txt", "hymns SM.txt"])
    for name in ["notices EN.txt", "notices SM.txt"] {
      for number in [3, 4] { put(sunday(number), name, "Choir meets at 6\n") }
    }

    put_alike(["hymns EN.txt", "hymns SM.txt"], "")
    stdout = """
      Issue of 1 Feb 2026: 4 pieces need attention.
      {learned_from_january}

      EMPTY
        hymns (English)
          2026-02-01/hymns EN.txt has nothing in it.
          Weekly: in 4 of the last 4 issues.
          Pairs with hymns (Samoan), which hasn't come: together in 4 of the last 4 issues with either.
          Last seen as 2026-01-25/hymns EN.txt.
        hymns (Samoan)
          2026-02-01/hymns SM.txt has nothing in it.
          Weekly: in 4 of the last 4 issues.
          Pairs with hymns (English), which hasn't come: together in 4 of the last 4 issues with either.
          Last seen as 2026-01-25/hymns SM.txt.

      CARRIED OVER
        notices (English)
          2026-02-01/notices EN.txt is byte for byte the same as on 25 Jan 2026.
          Normally changes: it changed 3 of the last 3 times.
          Weekly: in 4 of the last 4 issues.
          Pairs with notices (Samoan), which is here: together in 4 of the last 4 issues with either.
        notices (Samoan)
          2026-02-01/notices SM.txt is byte for byte the same as on 25 Jan 2026.
          Normally changes: it changed 3 of the last 3 times.
          Weekly: in 4 of the last 4 issues.
          Pairs with notices (English), which is here: together in 4 of the last 4 issues with either.

      """
    expect run_command("news --issue 2026-02-01") == CommandResult { exit_code: 1, stdout }
  })
}

test "an untranslated series is listed once" with scenarios {
  with_tool(() => {
    put_sermons_in_both()
    put_alike(["Sermon - Peace EN.txt", "Sermon SM - Filemu.txt"], "Peace\n")
    stdout = """
      Issue of 1 Feb 2026: 1 piece needs attention.
      {learned_from_january}

      UNTRANSLATED
        sermon (Samoan)
          2026-02-01/Sermon SM - Filemu.txt is byte for byte the same as 2026-02-01/Sermon - Peace EN.txt.
          Weekly: in 4 of the last 4 issues.
          Its name varies.
          Pairs with sermon (English), which is here: together in 4 of the last 4 issues with either.

      """
    expect run_command("news --issue 2026-02-01") == CommandResult { exit_code: 1, stdout }
  })
}

test "a name that's carried over keeps its entry beside its untranslated series" with scenarios {
  with_tool(() => {
    put_sermons_in_both()
    for number in [2, 3] {
      put(sunday(number), "Sermon SM - Ata.txt", "slides {number}")
    }

    put_alike(["Sermon - Peace EN.txt", "Sermon SM - Filemu.txt"], "Peace")
    put_alike(["Sermon - Slides EN.txt", "Sermon SM - Ata.txt"], "slides 3")
    stdout = """
      Issue of 1 Feb 2026: 2 pieces need attention.
      {learned_from_january}

      CARRIED OVER
        sermon ata (Samoan)
          2026-02-01/Sermon SM - Ata.txt is byte for byte the same as on 25 Jan 2026.
          Normally changes: it changed 1 of the last 1 time.
          Occasional: in 2 of the last 4 issues.

      UNTRANSLATED
        sermon (Samoan)
          2026-02-01/Sermon SM - Ata.txt is byte for byte the same as 2026-02-01/Sermon - Slides EN.txt.
          2026-02-01/Sermon SM - Filemu.txt is byte for byte the same as 2026-02-01/Sermon - Peace EN.txt.
          Weekly: in 4 of the last 4 issues.
          Its name varies.
          Pairs with sermon (English), which is here: together in 4 of the last 4 issues with either.

      """
    expect run_command("news --issue 2026-02-01") == CommandResult { exit_code: 1, stdout }
  })
}
