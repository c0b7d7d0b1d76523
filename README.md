# What This Issue Lacks

`lacks` surveys past newsletter folders, learns which pieces come weekly, monthly or in Samoan and
English pairs, and lists what's absent, empty or carried over in the coming issue. It needs no
setup, saves nothing and only reads. It runs on Linux.

    stet release -o out/lacks
    out/lacks ARCHIVE [--issue 2027-01-10] [--checklist]

ARCHIVE has a dated folder for each issue. It checks the first that's dated today or later, unless
`--issue` names another. `--checklist` also lists every pattern that it learned. It exits with 0 if
nothing is lacking, 1 if something is, and 2 if it can't tell.

## Try it

    for day in 2026-12-13 2026-12-20 2026-12-27 2027-01-03; do
      mkdir -p tmp/news/$day
      for piece in sermon hymns "notices EN" "notices SM"; do
        echo "$piece for $day" > "tmp/news/$day/$piece $day.txt"
      done
      echo "Ask the deacon" > "tmp/news/$day/hall hire.txt"
    done
    mkdir tmp/news/2027-01-10
    cp tmp/news/2027-01-03/sermon* tmp/news/2027-01-03/hall* tmp/news/2027-01-10
    echo "Talofa lava" > "tmp/news/2027-01-10/Notices 10 Ianuari Samoa.txt"
    touch tmp/news/2027-01-10/hymns.txt
    out/lacks tmp/news --issue 2027-01-10

That prints:

    Issue of 10 Jan 2027: 3 pieces need attention.
    Learned from 4 past issues, 13 Dec 2026 to 3 Jan 2027.

    ABSENT
      notices (English)
        Weekly: in 4 of the last 4 issues.
        Pairs with notices (Samoan), which is here: together in 4 of the last 4 issues with either.
        Last seen as 2027-01-03/notices EN 2027-01-03.txt.

    EMPTY
      hymns
        2027-01-10/hymns.txt has nothing in it.
        Weekly: in 4 of the last 4 issues.
        Last seen as 2027-01-03/hymns 2027-01-03.txt.

    CARRIED OVER
      sermon
        2027-01-10/sermon 2027-01-03.txt is byte for byte the same as on 3 Jan 2027.
        Normally changes: it changed 3 of the last 3 times.
        Weekly: in 4 of the last 4 issues.

## What it learns
It looks at the last 52 issues that it can read. Files are the same piece if their names match once
dates, case, punctuation, macrons and extensions are set aside.

| A piece | If |
|-|-|
| is weekly | it was in three quarters of the last 12 issues |
| is monthly | in the last 26 issues, it was in three quarters of those in one week of the month (the first to fourth, or the last), and in at most a quarter of the rest |
| is half of a pair | its name and another's differ only in language, and both were in three quarters of the last 12 issues that had either |
| normally changes | it differed from the time before on more than half of its last 12 appearances |

The first three also take at least three appearances. Issues from before a piece began don't count
against it. NOTES.md has the finer rules.

## What's proved, and what's tested
Proved, of the verdict on one piece, given its history:
- A piece that was in every past issue, and in at least three, is listed when it's absent.
- One that's been found to be weekly is listed whenever it's absent. One that's been found to be
  monthly is listed as absent in its usual week, and in no other. Any other is listed as absent just
  when its partner is here.
- A piece that was new in every past issue, and in at least two, is flagged when it's the same as in
  the last.
- A piece that has never changed isn't called carried over. One that is called so really matches the
  issue that's named.

Also proved: a past folder that couldn't be listed changes nothing in the survey of the others. And
the compiler checks that the program only reads files.

Only tested: reading dates and names, sorting files into pieces, finding partners, the thresholds in
the table, choosing the 52 issues, comparing files (by size, and then SHA-256), and the report's
words. The tests compare the report with a plain model on generated archives, and run the built
program on real links, pipes and locked folders, and on forty years of issues.

It doesn't look inside documents, so a Word file or a PDF with a blank page isn't seen as empty.
