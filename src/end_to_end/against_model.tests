// Compares the report with model.tests, on generated archives.
import random
import time { Date }
import zone
import server/scenarios { run_command }
import ../main { with_tool }
import ../model { Bundle, Folder, Titled, Week }
import ../samples { sunday }
import ./helpers { deny, heading_over, listed_in, next_sunday, put, put_mark }

type Habit = weekly | monthly | month_end | now_and_then

fn is_habitual(habit: Habit, date: Date, edit rng: random.Rng) -> Bool {
  match habit {
    :weekly => true
    :monthly => 22 <= date.day <= 28
    :month_end => date.plus_days(7)?.month != date.month
    :now_and_then => rng.below(3) == 0
  }
}

// Volunteers keep to the habit, but slip about once in `slips_in` times.
fn next_mark(is_due: Bool, slips_in: Int, versions: Int, edit rng: random.Rng) -> Text {
  if rng.below(slips_in) == 0 { return ["", ".", "0", "?"][rng.below(4)] }

  // Some versions differ in size, and some only in their bytes.
  if is_due { ["0", "1", "22", "333"][rng.below(versions)] } else { "." }
}

test "the report agrees with a plain model" (seed: u32, habit: Habit) with scenarios {
  with_tool(() => {
    var rng = random.new(seed), past = List<Week>()
    (weeks, slips_in, versions) = (1 + rng.below(65), 3 + rng.below(20), 1 + rng.below(4))
    for number in 0..=weeks {
      date = sunday(next_sunday - 65 + number)  // So every issue before the last is past.
      is_due = is_habitual(habit, date, edit rng)
      slips = if number == weeks { 2 } else { slips_in }
      english = next_mark(is_due, slips, versions, edit rng)
      samoan = next_mark(is_due, slips, versions, edit rng)
      if number < weeks and rng.below(12) == 0 {
        // This folder has no files, or none that can be read.
        put_mark(date, [".DS_Store", "Notices EN.txt"][rng.below(2)], "?")
        continue
      }

      put(date, "cover.txt", "cover")
      put_mark(date, "Notices {date} EN.txt", english)
      put_mark(date, "Samoan/notices {date.day}.{date.month}.txt", samoan)

      week = Week { date, marks: [english, samoan] }
      if number == weeks {
        output = run_command("news --issue {date}").stdout
        for half, piece in ["notices (English)", "notices (Samoan)"] {
          expect heading_over(piece, output) == model.verdict(past.last_items(52), week, half)
        }
      } else if rng.below(8) == 0 {
        deny("{date}")
      } else {
        past.push(week)
      }
    }
  })
}

// Each of a sermon's three files has its own odds of changing, and of being absent. In the last
// issue, it's new or one of its latest versions.
fn draw_sermons(first: Int, count: Int, edit rng: random.Rng) -> List<Bundle> {
  var sermons = List.filled_by(count, at => Bundle { date: sunday(first + at), marks: [] })
  for _ in 0..3 {
    (changes_in_four, gaps_in_four) = (rng.below(5), rng.below(3))
    var version = rng.below(12)
    for at, edit sermon in sermons {
      if at == count - 1 {
        version += [1, 1, 0, 0, -1, -2][rng.below(6)]
      } else if rng.below(4) < changes_in_four {
        version += 1
      }

      usual: Text = if rng.below(4) < gaps_in_four { "." } else { "{version}" }
      sermon.marks.push(if rng.below(15) == 0 { ["", "?"][rng.below(2)] } else { usual })
    }
  }

  sermons
}

// The extensions are in capitals on odd days.
fn sermon_name(date: Date, format: Int) -> Text {
  extension = ["", ".mp3", ".txt"][format]
  if date.day % 2 == 1 { "sermon{extension.upper_ascii()}" } else { "sermon{extension}" }
}

test "the files that are called stale are those of a plain model" (seed: u32) with scenarios {
  with_tool(() => {
    var rng = random.new(seed)
    (weeks, ahead) = (1 + rng.below(16), rng.below(4))
    sermons = draw_sermons(next_sunday - weeks, weeks + ahead + 1, edit rng)
    for sermon in sermons {
      put(sermon.date, "cover.txt", "cover")
      for format, mark in sermon.marks {
        put_mark(sermon.date, sermon_name(sermon.date, format), mark)
      }
    }

    (past, unfinished) = (sermons[..weeks], sermons[weeks..weeks + ahead])
    now = sermons[weeks + ahead]
    repeats = [0, 1, 2].map(format => model.carried_over(past, unfinished, now, format))
    var expected = List<Text>()
    for format, repeat in repeats {
      from = repeat?.from else continue
      day = zone.format("%-d %b %Y", from.start_of_day())
      path = "{now.date}/{sermon_name(now.date, format)}"
      expected.push("{path} is byte for byte the same as on {day}.")
    }

    if repeats.filter_map(repeat => repeat?.changes) is [first, ..] {
      times = first.size.with_noun("time", "times")
      expected.push("Normally changes: it changed {first.count(did => did)} of the last {times}.")
    }

    lines = run_command("news --issue {now.date}").stdout.lines().map(line => "{line.trim()}")
    expect lines.filter(line => line.contains("byte") or line.contains("changed")) == expected
  })
}

// Each head has its own habit, and its own odds of a new number, a new title and new bytes.
fn draw_titled(first: Int, count: Int, edit rng: random.Rng) -> List<Folder> {
  var folders =
    List.filled_by(count, at => Folder { date: sunday(first + at), counts: true, files: [] })
  for _ in 0..=rng.below(4) {
    (head, halves) = (["talk", "talk", "note", "", "issue"][rng.below(5)], rng.below(3))
    habit = [Habit.weekly, :weekly, :monthly, :now_and_then][rng.below(4)]
    (numbers, titles) = ([1, 2, 60][rng.below(3)], [1, 2, 26][rng.below(3)])
    (has_number, versions) = (head == "" or rng.below(2) == 0, 1 + rng.below(4))
    for at, edit folder in folders {
      is_due = is_habitual(habit, folder.date, edit rng)
      number: Text = if has_number { "{400 + rng.below(numbers)}" } else { "" }
      title: Text = ["", "x{Char(u8('a' + rng.below(titles)))}x"][min(rng.below(titles), 1)]
      for half in 0..2 {
        mark = next_mark(is_due, if at == count - 1 { 2 } else { 12 }, versions, edit rng)
        file = Titled { head, number, title, half, mark }
        is_new = folder.files.all(other => titled_name(other) != titled_name(file))
        if mark != "." and halves != half and is_new { folder.files.push(file) }
      }
    }
  }

  folders
}

fn titled_name(file: Titled) -> Text {
  "{file.head} {file.number} - {file.title} {["EN", "SM"][file.half]}.txt"
}

test "what's listed of names that vary agrees with a plain model" (seed: u32) with scenarios {
  with_tool(() => {
    var rng = random.new(seed)
    (weeks, ahead) = (3 + rng.below(16), rng.below(3))
    var folders = draw_titled(next_sunday - weeks, weeks + ahead + 1, edit rng)
    for at, edit folder in folders {
      put(folder.date, "Youth/cover.txt", "cover")
      for file in folder.files { put_mark(folder.date, titled_name(file), file.mark) }
      is_locked = at < weeks and rng.below(8) == 0
      if is_locked { deny("{folder.date}/Youth") }
      folder.counts = at < weeks and not is_locked
    }

    output = run_command("news --issue {sunday(next_sunday + ahead)}").stdout
    listed = listed_in(output)
    expect listed.sorted() == model.listed(folders).sorted()
    expect listed.is_empty() or output.contains(": {listed.size} piece")
  })
}
