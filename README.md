# What This Issue Lacks

`lacks` surveys past newsletter folders, learns which pieces come weekly, monthly or in Samoan and
English pairs, and lists what's absent, empty or carried over in the coming issue. It needs no
setup, saves nothing and only reads. It runs on Linux.

    stet release -o out/lacks
    out/lacks ARCHIVE [--issue 2027-01-10] [--checklist]

ARCHIVE has a dated folder for each issue. It checks the first that's dated today or later, unless
`--issue` names another. If every issue's date has gone by and none is named, there's no report, and
it says how to check the latest. `--checklist` also lists every pattern that it learned. It exits
with 0 if nothing is lacking, 1 if something is, and 2 if it can't tell.

## Try it

    for day in 2026-12-13 2026-12-20 2026-12-27 2027-01-03; do
      mkdir -p tmp/news/$day
      for piece in sermon hymns "notices EN" "notices SM"; do
        echo "$piece for $day" > "tmp/news/$day/$piece $day.txt"
      done
      echo "Ask the deacon" > "tmp/news/$day/hall hire.txt"
    done
    mkdir tmp/news/2027-01-10
    cp tmp/news/2027-01-03/sermon* tmp/news/2027-01-03/hall* tmp/news/2027-01-10
    echo "Talofa lava" > "tmp/news/2027-01-10/Notices 10 Ianuari Samoa.txt"
    touch tmp/news/2027-01-10/hymns.txt
    out/lacks tmp/news --issue 2027-01-10

That prints:

    Issue of 10 Jan 2027: 3 pieces need attention.
    Learned from 4 past issues, 13 Dec 2026 to 3 Jan 2027.

    ABSENT
      notices (English)
        Weekly: in 4 of the last 4 issues.
        Pairs with notices (Samoan), which is here: together in 4 of the last 4 issues with either.
        Last seen as 2027-01-03/notices EN 2027-01-03.txt.

    EMPTY
      hymns
        2027-01-10/hymns.txt has nothing in it.
        Weekly: in 4 of the last 4 issues.
        Last seen as 2027-01-03/hymns 2027-01-03.txt.

    CARRIED OVER
      sermon
        2027-01-10/sermon 2027-01-03.txt is byte for byte the same as on 3 Jan 2027.
        Normally changes: it changed 3 of the last 3 times.
        Weekly: in 4 of the last 4 issues.

## What it learns
A folder that's named by a range of five to eight days is dated by the last. So "Jan 4 - 10, 2027",
"Jan 4-10 27", "2027 Jan 4-10" and "2027-01-04 to 2027-01-10" are all the issue of 10 January.

Where more than half of the dated folders fall on one weekday, a folder on another is skipped if its
name has a word that fewer than half have, as in "Photos 2027-01-08". The report's last note names
them, and `--issue` still checks one.

It looks at the last 52 past issues that it can read. Files are the same piece if their names match
once dates, case, punctuation, macrons and extensions are set aside.

Files with exactly the same path within their issues, extension aside, are one piece, even in a week
when "Service 10.30" looks like a date. That name's dates are read as in the earliest issue that
counts and has it, or failing that the coming issue.

| A piece | If |
|-|-|
| is weekly | it was in three quarters of the last 12 issues |
| is monthly | in the last 26 issues, it was in three quarters of those in one week of the month (the first to fourth, or the last), and in at most a quarter of the rest |
| is half of a pair | its name and another's differ only in language, and both were in three quarters of the last 12 issues that had either |
| normally changes | on more than half of its last 12 appearances, it had a file that differed from all of its files the time before |

The first three also take at least three appearances. Issues from before a piece began don't count
against it, or against its pair.

A piece that normally changes is also checked one extension at a time. So last week's sermon.txt is
flagged beside a new sermon.mp3, and a sermon.jpg that never changes is left alone.

The Samoan half of a pair is the one that's marked Samoan, has the Samoan name, as "lauga" has, or
whose other half is marked English. It's *untranslated* if it has a file with something in it, and
each such file is byte for byte the same as one of the other half's in the coming issue. It's then
listed under UNTRANSLATED, unless it's already flagged:

    2027-01-10/notices SM.txt is byte for byte the same as 2027-01-10/notices EN.txt.

A standing notice is excused only if it had each of those files last time. So a bilingual notice
that's kept under both names passes, except in a week when it changes.

A name that's neither weekly nor monthly is *loose*, even if it's half of a pair. Its *lead* is its
words up to the first "(", " - " or " – " that follows one. But it goes on while the file's own words
are only numbers, "issue" or "no", so "399 - Sermon - Hope" leads with "399 sermon".

Loose names with one lead are a *series* if together they're weekly or monthly, as "Sermon - Hope"
and "Sermon - Joy" may be. The rest are tried again without their numbers, which finds "notices 398"
and "notices 399". A series is checked like any other piece, and its entry says "Its name varies."
Each name in it is still judged alone too, with its partner, but the checklist leaves it out unless
it's flagged.

An absent piece's entry asks "Could it be 2027-01-10/notcies.txt?" of each loose file whose name
begins with the piece's, or is one slip from it, unless it's in a series or a pair of names. The
piece is still absent.

With `--issue` set ahead, the issues from today up to that one are unfinished. They count neither
for nor against any pattern, but a piece can be carried over from one. The same goes for a past
issue with a subfolder that's locked, or linked from outside.

NOTES.md has the finer rules.

## Limits
- A piece that comes twice a month or once a quarter is never expected on its own.
- If half of a monthly pair comes outside its usual week, the other half isn't asked for.
- It knows the languages and the months only by the word lists in src/pieces.stet and
  src/dates.stet. No Samoan speaker has checked those lists.
- It doesn't look inside documents, so a Word file or a PDF with a blank page isn't seen as empty.
- A no-break space counts as a space only in UTF-8. In another encoding it passes for text, as do
  most other invisible characters. A file is taken for UTF-16 only if it has a byte-order mark.
- A copy of the English that's been edited or saved again may pass for a translation. So does an
  exact copy beside any Samoan file that the English half doesn't have.
- If the English is copied over a standing Samoan notice and left there, it's flagged only in the
  first week. After that, it's taken for a bilingual notice.
- With two or three copies to go by, a corrected notice can be called carried over, and a sermon
  that was repeated can pass as a standing notice. A notice whose PDF comes every other week can be
  taken to change.
- Until there's more history, a fourth week can be taken for the last, and a monthly piece for a
  weekly one. Either is then asked for in the wrong week.
- A roster that's in every issue and changes once a month is a standing notice, so last month's
  passes.
- A date can't always be told from a number. In the issue of 10 January, "notices 8.1" isn't taken
  for last week's "notices", and "Roster 1 January" and "Roster 2 January" are taken for one piece.
- How a name was first read is a guess at what it means:
  - "Service 10.30" is just "service" if the earliest of the 52 issues to have it is 1 November's.
  - "notices 10-01" keeps its numbers if it first came a week early. If it first came on time, it
    passes for the notices whenever it comes back, unless it's also last time's copy.
  - A name that differs at all, even in case, is read afresh.
  - Names with no words that first came side by side, as "2027-01-10.pdf" and "2027-01-10.mp3" may,
    are still a piece for each extension.
- Whether a folder's name has a range of days is a guess:
  - It needs a year besides. "Jan-20-27" is 20 January 2027, and so is "Jan 20 - 27".
  - It has to name its month or be two whole dates, with only a dash or "to" between its ends. So
    "2027-01-04 to 10" and "Mon 4 Jan 2027 - Sun 10 Jan 2027" can be misdated, as can a shorter or
    longer range, such as "Dec 14 - 27, 2026".
  - A date and a number can look like one. "2027 Jan 3 - 10" is 10 January. So is "27 Jan 3 - 10",
    and "Jan-20-27 12" is in 2012 unless the folders a week from it show otherwise.
  - One year on a range over New Year goes with the nearer day, unless the folders a week from it
    show otherwise. Alone, "2027 Dec 28 - Jan 3" ends in 2028.
- Which names are a series is a guess:
  - A title with no break isn't seen as one. "Sermon Hope" and "Sermon Joy" are one-offs, so an
    absent sermon passes. If the other sermons are a series, it's called absent, and "Sermon Joy"
    is offered as a near miss.
  - A break has to follow a word of the file's own name, and not just its subfolder's. So
    "Sermons/10 Jan - Hope" and "Sermons/17 Jan - Joy" are in no series, and an absent one passes.
  - What follows the issue's number is taken for the piece. So "Issue 399 - Harvest" or
    "Sermons/399 - Hope", newly titled each week, isn't followed.
  - Only "issue" and "no" are known to go with that number. "Week 12 - Sermon" and "Week 12 - Hymns"
    are one series, and either passes for both.
  - A title that's used three weeks running is a weekly piece of its own, and is asked for in the
    next two issues. Meanwhile its weeks count against the series, which may not be found.
  - A title that has come three times in both languages is a pair of its own. So "Sermon" calls for
    a plain "Lauga", even beside "Lauga - Alofa", and an absent half may be listed twice, by its name
    and as a series.
  - A title that names a language is taken to be in it. "Sermon - Samoan heritage" is a Samoan
    sermon, so a series with no language is called absent, and that file isn't offered for it.
  - Files that only share a lead, such as each week's "IMG_0412.jpg", are a series too. One new
    file in a series hides an old one of the same extension, unless that name is flagged alone.
- A near miss is a guess from the name alone. "reading 2" may be offered for "reading 1", and a name
  with two slips isn't offered.
- Which folders are issues is a guess. A real issue such as "Christmas 2026-12-25" or "Saturday 17
  Jan 2026" is skipped. Photos are taken for an issue if they're dated on the usual weekday, if
  they're named by their date alone, or if no weekday has more than half of the folders. Every dated
  folder has a say in that, even one that's skipped or isn't past yet.
- Whether a past issue's link that can't be followed was a subfolder is a guess from its name. With
  no extension, the whole issue counts neither way, even if the link was to a file, and such a link
  in every issue leaves no history. A subfolder called "St.Paul" is taken for a file, so its week
  counts against the pieces in it. An ending that's long or begins with a digit, such as ".3gp",
  isn't taken for an extension.
- A link that leaves the archive isn't followed, even if it comes back.
- Every copy of a large file that never changes is read in full, which takes time. So is one that
  both halves of a pair have in the coming issue.

## What's proved, and what's tested
The proofs begin once the files have been listed, named as pieces and looked at. They end at each
piece's verdict, and at whether the issue passes. They're about runs that finish.

**Which issues count**
- An issue that's dated before today is surveyed only if `--issue` names it. Telling today's date is
  only tested.
- It goes back through the folders that it's given, skipping none, until it has 52 issues that count
  or there are no more. One that's dated today or later never counts.
- An issue that doesn't count never changes which pieces are absent or empty, their histories, their
  pairs or where they were last seen. Nor does it change what's a series. That it has no say in how
  a name is read, and that a name is the same piece in every issue, are only tested.
- A past folder that can't be listed at all, has no files or has none that can be read changes
  nothing in the survey of the others.
- Every other past issue counts, unless it's left out for a link or a locked subfolder. This rule
  is only tested.
- Every piece in the coming issue, or in one that counts, is judged by its own files and history.

**Series**
- A name is loose just if, by the table, it isn't weekly or monthly, so its other half has no say in
  that. No other name joins a series, and no series takes the name of another, or of a piece that
  isn't loose.
- Any other lead is a series if it has come under loose names in every issue that counts, and there
  are at least three. Finding a file's lead, and which series the file joins, are only tested.
- A series that had something in it in every issue that counts, and in at least three, is flagged
  when none of its files is here.
- What's proved below of a piece holds for a series too, except which names it can pair with.
- Each name is still judged by just its own files, and keeps every partner that it would have
  without series. If it's flagged, it's listed, or all of its files are in series that are listed
  under the same heading. What those entries say of each file is only tested.

**Absent**
- A piece that's weekly, by the table above, is flagged whenever it's absent.
- Any other is found monthly just if a week fits the table, and is then asked for in one such week
  and in no other.
- If it came in one week of each month, for three months or more, and never in another, that's the
  week. But the fourth is taken for the last until a month with five tells them apart. Choosing
  between two weeks that both have exceptions is only tested.
- Half of a pair is flagged as absent when the other half is in, unless it's monthly and isn't due.
  A piece that's neither weekly nor monthly is asked for only then. Two pieces are a pair just if
  their histories meet the table and their names can pair, as names that differ only in language do.
  Which other names can, such as "lauga" and "sermon", is only tested.
- A piece that has a file in the folder is never called absent. Which piece a file is, going by its
  name, is only tested.

**Empty or unreadable**
- A piece is always flagged if one of its files in the coming issue can't be read.
- So is one whose files there are all empty, unless it's monthly and isn't due.

**Carried over from another issue**
- A piece is carried over as a whole just if it normally changes, by the table, and one recent copy
  had all of its files. That's its last past copy that can be read in full, or any later one, even
  if that can only be read in part, is unfinished or was left out.
- The issue that's named has such a copy. That it's the latest to have one is only tested.
- A sermon that was repeated once is still flagged, given four past copies. A notice that was
  corrected once is left alone, given three, and one that never changed always is.
- A piece that passes as a whole is carried over in part just if it normally changes, and its files
  of some extension, taken alone, would be carried over. Each such extension is found, and no other.
  Reading an extension from a name, and the date and counts that are given for it, are only tested.
- Whenever two issues have files of the same piece and size, both files have digests, so they never
  match by size alone. That the digest is the SHA-256 of the whole file is only tested.

**Untranslated**
- A piece is called untranslated just if it's the Samoan half of a pair, has something in it, has
  nothing that the other half doesn't, isn't flagged for anything else, and isn't a standing notice
  whose last past copy that can be read in full had all of it. Where the halves' marks differ, they
  decide which is the Samoan. Telling it by a name such as "lauga" is only tested.
- A piece that's flagged for anything else keeps that verdict. That a carried-over name is still
  listed when its series is untranslated is only tested.
- A standing notice, which has two past copies or more and doesn't normally change, is never called
  carried over itself, nor untranslated while it stays as it was. Its file can still be listed under
  a series that is.
- Files of the two halves that have one size in the coming issue both have digests. A copy is only
  matched with a file of its size and digest. That the file that's named is the other half's, and
  is the first to match, is only tested.

An issue passes just if nothing is flagged and at least three past issues count. And the compiler
checks that the program only reads files.

**Only tested:** reading dates and names, near misses, which folders are skipped, choosing the
coming issue and the folders before it, listing folders and following links, telling that a file is
empty or has changed while it was read, the report's words and counts, and the exit codes. The tests
compare the report with a plain model on generated archives, fail each call to the disk in turn, and
empty a file at each moment of a run. They also run the built program on real links, pipes and
locked folders, on forty years of issues, and on a year of a hundred titles or fifty pairs a week.

**Checked at run time:** any index or sum that the compiler can't show to be safe, which stops the
program if it's wrong.
