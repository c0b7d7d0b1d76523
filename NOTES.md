# Notes

## Rules that must always hold
The limits in README.md and below are exceptions to these. In particular, README.md's known bugs
break rules 1, 2, 5 and 6 for the names and links that they describe.

1. If a piece comes every week and isn't in this issue, I'm told.
2. A piece that normally changes is flagged when it's byte for byte what it was last time. A new
   file in one format never hides a stale one in another.
3. A standing notice is never called carried over.
4. I'm asked for a monthly piece in its usual week, and in no other.
5. If one half of a Samoan and English pair is in, I'm told when the other isn't.
6. If a piece comes every week under a new title or number, in one language or in two, I'm told when
   it's absent or is last week's copy.
7. A skipped, unfinished or unreadable folder counts neither for nor against a pattern. It never
   changes which pieces are expected, or what's a series.
8. The volunteers' files are never changed.
9. Unless I name it, an issue whose date has gone by never passes.
10. A series, a near miss or an untranslated half never hides anything else that's flagged.
11. Two files that differ in any byte are never called the same.
12. A folder that's named by a week's range of days is dated by the last.
13. A file whose name never changes is the same piece in every issue.

## Other rules

### Dating a folder
- An issue's folder has a day, a month and a year in its name. Months may be named in English or
  Samoan. Other folders are skipped and noted.
- 03-01-2027 is read in whichever order puts the most folders a week apart, and day first on a tie.
  The same test picks the date out of "Week 02 10-01-27".
- A range has five to eight days, and names its month or is two whole dates. It has only "to" or a
  dash between its ends, with or without spaces. So "Jan 4 - 10, 2027", "Jan 4-10 27", "2027 Jan
  4-10" and "2027-01-04 to 2027-01-10" are all 10 January. But "2027-01-04 to 10", "Mon 4 Jan 2027 -
  Sun 10 Jan 2027" and "Dec 14 - 27, 2026" can be misdated.
- A range needs a year besides, so "Jan-20-27" and "Jan 20 - 27" are 20 January 2027. A two-digit
  year has to be next to it, and gives way to a four-digit one anywhere in the name. A time, "10th
  Sunday" and a number after "Week", "Issue" or "No" are neither its last day nor a two-digit year.
- A date and a number can look like a range. "2027 Jan 3 - 10" and "27 Jan 3 - 10" are 10 January,
  and "Jan-20-27 12" is in 2012 unless the folders a week from it show otherwise.
- One year on a range over New Year goes with the nearer day, unless the folders a week from it show
  otherwise. Alone, "2027 Dec 28 - Jan 3" ends in 2028.
- A folder with a whole date before its range, as in "3 Jan 2027 (Jan 4-10)", goes by that date.

### Which folders count
- Folders with the same date are one issue. Issues after the coming one are ignored.
- If every issue's date has gone by and none is named, there's no report, and it says how to check
  the latest.
- Where more than half of the dated folders fall on one weekday, one on another weekday is skipped
  if its name has a word that fewer than half have, as "Photos 2027-01-08" or "Christmas 2026-12-25"
  may. Dates, months, numbers and case are set aside, and every dated folder has a say. Any other
  dated folder is an issue, even if it's only photos.
- The last note names all skipped folders, in order of name, even those after the coming issue.
  `--issue` checks every folder of its date, and none of those is skipped.
- A past issue counts neither way, and is noted, if any part of it can't be listed, if it has no
  files, or if none of them can be read. If the coming issue can't be listed, there's no report.
- An issue that's dated today or later, and before the one that's checked, is unfinished. It counts
  neither way, isn't among the 52, and is never where a piece was last seen or gets its spelling.
  It has just one note, after those on past issues, whatever can't be read in it.
- If the time zone is unknown, `--issue` still works, and today is the earliest that it is anywhere.

### Links
- A symbolic link inside the archive is followed, but for README.md's bug about two paths. One that
  leads out of it, to nothing or to a folder that it's in isn't, nor is one that leaves the archive
  and comes back, or names it by way of another link.
- Inside a past issue, a link that isn't followed and has no extension is taken for a subfolder.
  That issue counts neither way, and is noted, even if too little history is left. Any other such
  link inside an issue is a file that can't be read.
- That's a guess. "St.Paul" is taken for a file, so its week counts against the pieces in it. An
  ending that's long or begins with a digit, such as ".3gp", isn't taken for an extension.

### Names
- A subfolder's name is part of its files' names. Macrons make no difference. The report uses a
  piece's latest spelling.
- Hidden files, Office's lock files, backups, unfinished downloads and thumbnails are ignored.
- A month, a language or a revision mark has to be a word of its own, as in "notices SM" or
  "NoticesSM", but not "noticessm". The word lists are in src/dates.stet and src/pieces.stet.
- Numbers that aren't dates stay, and so does a weekday's name. Two bare numbers, as in "10-01", are
  a date only in the week up to the issue. In the issue of 10 January, "notices 8.1" and "roster
  11.1-17.1" keep numbers, but "Roster 1 January" and "Roster 2 January" are one piece.
- A range of five to eight days is a date if it names its month, and has "to" or a hyphen or an en
  dash with no spaces, as in "Jan 11 to 15" or "10-16 Jan". But a 1, 2 or 3 before the issue's own
  day and a month, as in "reading 1-7 Jan" on 7 January, is taken for the piece's number.
- The issue's month, or one next to it, is a date in figures too: "2027-01", "202701", "01.27" or
  "1-2027".
- "Copy", "draft", "revised", "updated", "v2" and "(2)" are dropped, and so is "final" unless it
  begins the name, once the language and "Copy of" are set aside.
- A language is named by a word in the file's name or its subfolder's, such as "Samoan", "SM",
  "English" or "Peretania", or by a translated name such as "lauga" for "sermon".
- The last word that names a language is the piece's mark. A subfolder that's named for that
  language alone adds nothing, so "Samoan/notices SM" is "notices SM".
- Files with exactly the same path within their issues, extension aside, are read as in the earliest
  issue that counts and has one, or failing that the coming issue. An issue has it even if the file
  is empty or can't be read. A name that differs at all, even in case, is read afresh, and one
  that's only in issues that don't count is read by each one's own date.
- So "Service 10.30" is just "service" if the earliest to have it is 1 November's. "notices 10-01"
  keeps its numbers if it first came a week early, and is the notices whenever it comes back if it
  first came on time.
- A name with no words, such as "2027-01-10.pdf" or "Samoan.pdf", goes by its extension, as "unnamed
  pdf file". So "2027-01-10.pdf" and "2027-01-10.mp3" are two pieces if they first came side by
  side. If such a name comes later with a new extension, it's the piece that it first was.

### Patterns
| A piece | If |
|-|-|
| is weekly | it was in three quarters of the last 12 issues, even if those all fell in one week of the month |
| is monthly | it isn't weekly, and in the last 26 issues it was in three quarters of those in one week of the month (the first to fourth, or the last), and in at most a quarter of the rest |
| is half of a pair | its name and another's differ only in language, which one may leave out, and both were in three quarters of the last 12 issues that had either |
| normally changes | on more than half of its last 12 appearances, it had a file that differed from all of its files the time before |
| is a standing notice | it has two past copies or more, and doesn't normally change |

- The first three also take at least three appearances. Issues from before a piece began don't count
  against it, or against its pair.
- Half of a monthly pair that comes outside its usual week doesn't call for the other half.
- A piece that has only come in fourth weeks that were also the last is expected in the last. With
  little history, a monthly piece can also be taken for a weekly one.
- A piece that has come only once isn't known to change. Two copies that differ are a piece that
  changes, and three with one repeat are a standing notice. So early on, a corrected notice can be
  called carried over, and a repeated sermon can pass.
- A notice whose PDF comes every other week can be taken to change.

### Empty, unreadable and carried over
- Empty means no bytes, or only spaces, line breaks, zeros and a byte-order mark. A file with any
  visible character is never empty. A no-break space is a space only in UTF-8, and most other
  invisible characters pass for text. A file is UTF-16 only if it has a byte-order mark.
- A piece whose files are all empty is flagged whether or not it was expected, unless it's a monthly
  piece outside its week. In a past issue, it counts as not having come.
- A file that can't be read, or is seen to change during the survey, is flagged in the coming issue.
  In a past one it counts as having come, and says nothing about whether the piece changes.
- "Last time" is the last issue in which the piece had something in it, and all of its files can be
  read. So a monthly piece is compared with last month's, and is flagged if it's left over in
  another week too.
- A piece that normally changes is also compared with what can be read of any copy since, even in an
  issue that's unfinished or was left out for a link or a locked part. The latest copy that matches
  is named.
- A piece that normally changes, and isn't flagged as a whole, is carried over if its files of one
  extension, taken alone, would be. So a sermon.jpg that never changes is left alone. Case is
  ignored, and files with no extension go together. It's listed once, with the counts of the first
  stale file's extension, and its other files are "here too".
- A file is read in full if another issue has one of its piece and size, or if its other half has
  one of its size in the coming issue. So a large file that never changes takes time.
- A file in the coming issue that another program has open for writing is noted, where Linux says.

### Series
- A piece is *loose* if, taken alone, it isn't weekly or monthly, whether or not it's half of a
  pair. Other pieces never join a series. So a title that's used three weeks running is a weekly
  piece of its own, and is asked for in the next two issues. Meanwhile its weeks count against the
  series.
- A *break* is "(", or a hyphen or an en dash with a space on each side. A *lead* is the subfolder,
  the language, and the file's own words up to the first break that follows one of them other than a
  number, "issue" or "no". So "Youth/399 - Report - Camp" leads with "youth 399 report".
- A date, a language or a revision mark is set aside first, but a break beside it or in it stays. So
  "Sermon (SM) Hope" leads with "sermon (Samoan)". The bracket of "(2)" is no break.
- Loose pieces with one lead are a series if together they're weekly or monthly. The rest are tried
  again without their leads' numbers, which include "2nd" and those in a subfolder's name. That
  finds "notices 398" and "notices 399".
- No series forms on a lead with no words, or on the name of a series or of a piece that isn't
  loose.
- Each file joins by its own lead, and drops its numbers only for a series that formed without them.
  So neither "Sermon Hope" nor "Sermon 2 - Peace" joins "Sermon - Hope" and "Sermon - Joy". The
  sermon is absent, and the file is offered as a near miss.
- Weekly titles such as "Sermon Hope", "Sermons/10 Jan - Hope", "Sermons/399 - Hope" and "Issue 399
  - Harvest" have no break that ends a lead, so they aren't followed.
- Files that only share a lead, such as each week's "IMG_0412.jpg", or "Week 12 - Sermon" and "Week
  12 - Hymns", are one series, and any passes for all. One new file in a series hides an old one of
  the same extension, unless that one's own piece is flagged.
- A title that names a language is taken to be in it. "Sermon - Samoan heritage" is a Samoan sermon,
  so a series with no language is called absent, and that file isn't offered for it.
- A series is a piece, called by its lead. It can pair with another series, or with a piece that had
  no file in one. "Its name varies." follows its rhythm, in the report and the checklist.
- Each piece in a series is judged alone too. It isn't listed or counted if all of its files are in
  a series under the same heading. That entry then says which of them are carried over, even if only
  their own piece shows it. A standing notice's file can be listed under a series that changes.
- A piece in a series keeps its partner. So once "Sermon" and "Lauga" are a pair, "Sermon" calls for
  "Lauga" even beside "Lauga - Alofa", and an absent half is listed even beside its absent series.
- Once a piece has had a file in a series, in a past issue that counts, the checklist shows it only
  if it's flagged.

### Untranslated halves
- The Samoan half of a pair is the one that's marked Samoan, has the Samoan name, or whose other
  half is marked English. It may be a series.
- Where both have the Samoan name, the marks decide, so a pair has just one Samoan half. It's "lauga
  SM" beside "lauga" or "lauga EN", and "lauga" beside "lauga EN".
- It's untranslated if it has a file with something in it in the coming issue, and every such file
  is byte for byte one of the other half's there, whatever their extensions. That holds outside a
  monthly pair's week too, and when another of the English files can't be read.
- A standing notice is excused only if each of its files that has something in it is byte for byte
  one that it had last time. A copy in an issue that doesn't count is no excuse. So a bilingual
  notice passes except in a week when it changes, and English that's left over a standing Samoan
  notice is flagged only in its first week.
- A piece that's the Samoan half of several pairs is compared with each other half in turn.
- It's listed once, under UNTRANSLATED, which comes straight after CARRIED OVER and is its word in
  the checklist. It has no line on how often it changes. Each copied file's line names the first
  match, in order of path, in the halves that it's a copy of.
- A piece that's flagged for anything else is listed under that heading instead. A piece that's
  carried over is listed beside its untranslated series, and the other way round.

### Near misses
- An absent piece's entry ends with "Could it be …?" for each file in the coming issue, in order of
  path, that can be read, isn't empty, is loose, isn't half of a pair with another name, is in no
  series, has that piece's language or none, and has a name that begins with the piece's or is one
  slip from it. The piece is still absent. The checklist leaves these out.
- A slip is one character added, dropped or changed, or two neighbours swapped, once the words are
  run together. So "reading 2" may be offered for "reading 1".
