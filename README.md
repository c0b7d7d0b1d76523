# What This Issue Lacks

Volunteers at a Samoan church collect each week's newsletter pieces in a dated folder. `lacks`
learns from the past folders what usually turns up, and tells the editor what's absent, empty,
carried over from last time or still untranslated in the coming issue. It runs on Linux, needs no
setup and never changes a file.

## Run it
Build the program, and then give it the archive, which is the folder that holds the issues' folders.

    stet release -o out/lacks
    out/lacks ARCHIVE

It checks the first issue that's dated today or later. Add `--issue 2027-01-10` to check another, or
`--checklist` to see every pattern that it learned. It exits with 0 if it finds nothing lacking, 1
if it finds something, and 2 if it can't tell.

This example makes four past issues and a coming one, and checks it:

    for day in 2026-12-13 2026-12-20 2026-12-27 2027-01-03; do
      mkdir -p tmp/news/$day
      for piece in sermon hymns "notices EN" "notices SM"; do
        echo "$piece for $day" > "tmp/news/$day/$piece $day.txt"
      done
      echo "Ask the deacon" > "tmp/news/$day/hall hire.txt"
    done
    mkdir -p tmp/news/2027-01-10
    cp tmp/news/2027-01-03/sermon* tmp/news/2027-01-03/hall* tmp/news/2027-01-10
    echo "Talofa lava" > "tmp/news/2027-01-10/Notices 10 Ianuari Samoa.txt"
    touch tmp/news/2027-01-10/hymns.txt
    out/lacks tmp/news --issue 2027-01-10

That prints:

    Issue of 10 Jan 2027: 3 pieces need attention.
    Learned from 4 past issues, 13 Dec 2026 to 3 Jan 2027.

    ABSENT
      notices (English)
        Weekly: in 4 of the last 4 issues.
        Pairs with notices (Samoan), which is here: together in 4 of the last 4 issues with either.
        Last seen as 2027-01-03/notices EN 2027-01-03.txt.

    EMPTY
      hymns
        2027-01-10/hymns.txt has nothing in it.
        Weekly: in 4 of the last 4 issues.
        Last seen as 2027-01-03/hymns 2027-01-03.txt.

    CARRIED OVER
      sermon
        2027-01-10/sermon 2027-01-03.txt is byte for byte the same as on 3 Jan 2027.
        Normally changes: it changed 3 of the last 3 times.
        Weekly: in 4 of the last 4 issues.

## What it learns
It learns from the last 52 past issues that it can read, and needs at least three. It sorts files
into pieces by their names, and normally sets aside dates, case, punctuation and extensions.

A piece is expected if it comes at least three times in four, whether that's every week, in one week
of the month, or along with its other half in Samoan or English. Names such as "Sermon - Hope" and
"Sermon - Joy" can be followed together, as a series. A piece that normally changes is flagged when
it's byte for byte what it was last time, but a standing notice isn't. [NOTES.md](NOTES.md) has the
exact rules and the rarer limits.

## Limits
An editor is likeliest to meet these:
- A copy from two weeks ago passes, because a piece is compared with what it was last time.
- An empty or missing sermon.txt passes beside a new sermon.mp3, because they're one piece.
- A weekly piece that has missed four of the last twelve issues is no longer asked for. A newer
  piece is dropped sooner.
- "Reading (1)" and "Reading (2)" are one piece, so either passes for both. "Reading 1" and
  "Reading 2" are two.
- An occasional pair with new titles, such as "Funeral EN - Sione", doesn't call for its other half.
- Issues that are filed in a folder for each year aren't found. They have to be directly in the
  archive.
- A piece that comes twice a month or once a quarter is never expected on its own.
- A roster that's in every issue and changes once a month is taken for a standing notice, so last
  month's passes.
- It doesn't look inside documents. A Word file with a blank page isn't seen as empty, and English
  that's been saved again may pass for a translation.
- It knows languages and months only from short word lists, which no Samoan speaker has checked.

These are known bugs:
- A file that's dated "2-8 Feb", in the issue of 8 February, isn't taken for its usual piece. The
  piece is called absent, and a copy of that file passes the next week.
- A range with spaces, as in "notices 12 - 18 Oct", isn't read as one date in a file's name. A
  weekly piece that's named that way can be absent without being flagged.
- Files that are named by only a language and a date are a piece for each extension. So if "Samoan
  2027-01-03" comes as .docx and .odt by turns, it can be absent or untranslated and still pass.
- A weekly piece can be lost if some of its names come monthly, as "Notices week 1" or "Sermon -
  Communion" may. It can then pass when it's absent or copied, or be called absent when it's there.
- A dated link beside an issue's folder, such as 2027-01-03.pdf, takes that issue out of the history
  if it leads outside the archive. If it's beside the coming issue, there's no report.
- A link to a subfolder is followed only once if an issue reaches it by two paths. The coming issue
  then has an entry that can't be read, and a past one may not count.

## What's proved, and what's only tested
The proofs begin once the files have been listed, named as pieces and read. They end at each piece's
verdict, and they're about runs that finish. Within those bounds, these are proved:
- A weekly piece is flagged whenever it's absent. A monthly one is asked for in just one week of the
  month, which fits its history.
- Half of a pair is flagged as absent when the other half is in, unless it's monthly and isn't due.
- A piece that has a file in the folder is never called absent.
- A piece is flagged if one of its files can't be read. So is one whose files are all empty, unless
  it's monthly and isn't due.
- A piece that can be read is called carried over just if it normally changes, and it's what it was
  last time, either as a whole or in a format that normally changes. A standing notice never is.
- A piece is called untranslated just if it's the Samoan half of a pair and holds only copies of the
  English, unless it's flagged for something else or is an unchanged standing notice.
- Files of one size that have to be compared are compared by their digests, and not by size alone.
- A series hides nothing. Each piece that's flagged is listed, or else its files are, under a
  series.
- An issue that doesn't count never changes what's expected, or what's a series. One that's dated
  today or later never counts.
- An issue passes just if nothing is flagged and at least three past issues count. One whose date
  has gone by is checked only if `--issue` names it.

The compiler also checks that the program only reads files, and `stet prove --list-claims` lists
the finer claims.

Some jobs are only tested. They include reading dates and names, telling which piece or series a file
is in, pairing names such as "lauga" and "sermon", choosing the folders, following links, telling
that a file is empty, working out its digest, and the report's words and exit codes. The tests
compare reports with a plain model, fail each call to the disk in turn, and run the built program on
real links, locked folders and forty years of issues. An index or a sum that isn't proved safe is
checked as the program runs.

To check it all, run `stet prove --thorough` and then `stet test --thorough --scripts`.
