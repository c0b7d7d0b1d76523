# Notes

## Open questions
1. **Are "2027-01-10.pdf" and "2027-01-10.mp3" one piece?** Their paths are the same, extension
   aside, but they're still two. Only its extension ties such a file to last week's, so as one piece
   a weekly PDF could be absent or stale unremarked, against rules 1 and 2.

## Rules that must always hold
1. If a piece comes every week and isn't in this issue, I'm told.
2. A piece that normally changes is flagged when it's byte for byte what it was last time.
3. A standing notice is never called carried over.
4. I'm asked for a monthly piece in its usual week, and in no other.
5. If one half of a Samoan and English pair is in, I'm told when the other isn't.
6. A past folder that can't be read counts neither for nor against a pattern.
7. The volunteers' files are never changed.
8. Unless I name it, an issue whose date has gone by never passes.
9. A new file in one format never hides a stale one in another.
10. A skipped, unfinished or unreadable folder never changes which pieces are expected.
11. If a piece comes every week under a new title or number, I'm told when it's absent or is last
    week's copy.
12. A series or a near miss never hides anything that would be flagged without it.
13. Folders that don't count never change what's a series.
14. Two files that differ in any byte are never called the same.
15. Whatever would be flagged without the check for untranslated halves is still flagged, under the
    same heading.
16. A weekly piece whose title varies is followed in two languages as surely as in one.
17. A folder that's named by a week's range of days is dated by the last.
18. A file whose name never changes is the same piece in every issue.

## Other rules
Folders
- An issue's folder is directly in the archive, and has a day, a month and a year in its name.
  Months may be named in English or Samoan. Other folders are skipped and noted.
- 03-01-2027 is read in whichever order puts the most folders a week apart, and day first on a tie.
  The same test picks the date out of "Week 02 10-01-27".
- A range's two-digit year has to be next to it, and gives way to a four-digit one anywhere in the
  name. A time, "10th Sunday" and a number after "Week", "Issue" or "No" are neither its last day
  nor a two-digit year.
- A folder with a whole date before its range, as in "3 Jan 2027 (Jan 4-10)", goes by that date.
- Where more than half of the dated folders fall on one weekday, one on another weekday is skipped if
  its name has a word that fewer than half have. Dates, months, numbers and case are set aside. The
  last note names all such folders, in order of name, even those after the coming issue.
- `--issue` checks every folder of its date, and none of those is skipped.
- Folders with the same date are one issue. Issues after the coming one are ignored.
- A past issue counts neither way, and is noted, if any part of it can't be listed, if it has no
  files, or if none of them can be read. If the coming issue can't be listed, there's no report.
- What can be read of a past issue with a locked subfolder, or with one of its folders locked, is
  still searched for copies.
- In a past issue, a link that isn't followed and has no extension is taken for a subfolder. That
  issue counts neither way, and is noted, even if too little history is left.
- An issue that's dated today or later, and before the one that's checked, is unfinished. It counts
  neither way, isn't among the 52, and is never where a piece was last seen or gets its spelling.
  It has just one note, after those on past issues, whatever can't be read in it.
- If the time zone is unknown, `--issue` still works, and today is the earliest that it is anywhere.
- With fewer than three past issues that count, it never says that nothing is lacking.

Names
- A subfolder's name is part of its files' names. The report uses a piece's latest spelling.
- A month, a language or a revision mark has to be a word of its own, as in "notices SM" or
  "NoticesSM", but not "noticessm".
- Numbers that aren't dates stay, so "reading 1" and "reading 2" are two pieces. Two bare numbers,
  as in "10-01", are a date only in the week up to the issue.
- A range of five to eight days is a date if it names its month, as in "10-16 Jan" or "Jan 11 to 15".
  So is the issue's month, or one next to it, in figures: "2027-01", "202701", "01.27" or "1-2027".
- "Copy", "draft", "revised", "updated", "v2" and "(2)" are dropped, and so is "final" unless it
  begins the name, once the language and "Copy of" are set aside.
- The last word that names a language is the piece's mark. A subfolder that's named for that
  language alone adds nothing, so "Samoan/notices SM" is "notices SM".
- A piece with no language in its name can pair with one that has, as "notices" with "notices SM".
- A language is named by a word in the file's name or its subfolder's, such as "Samoan", "SM",
  "English" or "Peretania", or by a translated name such as "lauga" for "sermon".
- In the issue of 10 January, "notices 8.1" and "roster 11.1-17.1" keep numbers, "Roster 1 January"
  and "Roster 2 January" lose theirs, and "reading 4-10 Jan" is a range. A weekday's name stays.
- An issue has a name even if that file is empty or can't be read. A name that's only in issues that
  don't count is read by each one's own date.
- A name with no words, such as "2027-01-10.pdf" or "Samoan.pdf", goes by its extension, as "unnamed
  pdf file". If the same name comes later with a new extension, it's the piece that it first was.
 lock files, backups, unfinished downloads and thumbnails are ignored.

Patterns
- "Usually" is three times in four, and at least three times.
- Half of a monthly pair that comes outside its usual week doesn't call for the other half.
- A piece that has only come in fourth weeks that were also the last is expected in the last.
- One that was in three quarters of the issues that count is weekly, even if those all fell in one
  week of the month.
- Two copies that differ are a piece that changes, and three with one repeat are a standing notice.
  A file that last time didn't have is a change.
- A piece that's in every issue and changes once a month is a standing notice, even in a new month.

Series
- A name is loose if, taken alone, it isn't weekly or monthly, whether or not it's half of a pair.
  Other names never join a series.
- A break is "(", or a hyphen or an en dash with a space on each side. A lead is the subfolder, the
  language, and the file's own words up to the first break that follows one of them other than a
  number, "issue" or "no". So "Youth/399 - Report - Camp" leads with "youth 399 report".
- A subfolder's name isn't a word that a break can follow. "Youth/10 Jan - Sermon - Joy" leads with
  "youth sermon", and "Sermons/10 Jan - Hope" and "Sermons/17 Jan - Joy" are in no series.
- A date, a language or a revision mark is set aside first, but a break beside it or in it stays. So
  "Sermon (SM) Hope" leads with "sermon (Samoan)". The bracket of "(2)" is no break.
- Loose names with one lead are a series if together they're weekly or monthly. The rest are tried
  again without their leads' numbers, which include "2nd" and those in a subfolder's name.
- Numbers are dropped only for a series that formed without them. So "Sermon 2 - Peace" doesn't join
  "Sermon - Hope" and "Sermon - Joy". The sermon is absent, and the file is offered as a near miss.
- No series forms on a lead with no words, or on the name of a series or of a piece that isn't
  loose.
- Only past issues that count decide what's a series. Each file joins by its own lead, so "Sermon
  Hope" doesn't, though it's the same name as "Sermon - Hope".
- A series is a piece, called by its lead. It can pair with another series, or with a piece that had
  no file in one. "Its name varies." follows its rhythm, in the report and the checklist.
- Each name in a series is judged alone too. It isn't listed or counted if all of its files are in a
  series under the same heading. That entry then says which of them are carried over, even if only
  their own name shows it.
- A name in a series keeps its partner. If it has no file here and is absent, it's listed, even
  beside its absent series. Once it has had a file in a series, in a past issue that counts, the
  checklist shows it only if it's flagged.

Untranslated halves
- The Samoan half of a pair is the one that's marked Samoan, has the Samoan name, or whose other
  half is marked English. It may be a series.
- Where both have the Samoan name, the marks decide, so a pair has just one Samoan half. It's "lauga
  SM" beside "lauga" or "lauga EN", and "lauga" beside "lauga EN".
- It's untranslated if it has a file with something in it in the coming issue, and every such file
  is byte for byte one of the other half's there, whatever their extensions. That holds outside a
  monthly pair's week too, and when another of the English files can't be read.
- One that the checklist calls "Standing" is excused only if each of its files that has something in
  it is byte for byte one that it had last time. A copy in an issue that doesn't count is no excuse,
  and a half with too few copies to be standing has none.
- A piece that's the Samoan half of several pairs is compared with each other half in turn.
- It's listed once, under UNTRANSLATED, which comes straight after CARRIED OVER and is its word in
  the checklist. It has no line on how often it changes. Each copied file's line names the first
  match, in order of path, in the halves that it's a copy of.
- A piece that's flagged for anything else keeps that entry. So a name that's carried over is still
  listed if its series is untranslated, as an untranslated name is if its series is carried over.
- A file in the coming issue is read in full if the other half has one of its size there.

Near misses
- An absent piece's entry ends with "Could it be …?" for each file in the coming issue, in order of
  path, that can be read, isn't empty, is loose, isn't half of a pair with another name, is in no
  series, has that piece's language or none, and has a name that begins with the piece's or is one
  slip from it. The checklist leaves these out.
- A slip is one character added, dropped or changed, or two neighbours swapped, once the words are
  run together. The piece is still absent.

Contents
- Empty means no bytes, or only spaces, line breaks, zeros and a byte-order mark. A no-break space
  in UTF-8 is a space. A file with any visible character is never empty.
- An empty file is flagged whether or not it was expected, unless it's a monthly piece outside its
  week. In a past issue, it counts as not having come.
- A file that can't be read is flagged in the coming issue. In a past one it counts as having come,
  and says nothing about whether the piece changes.
- A file that's seen to change during the survey counts as one that can't be read.
- "Last time" is the last issue in which the piece had something in it, and all of its files can be
  read. So a monthly piece is compared with last month's, and is flagged if it's left over in another
  week too. It's also compared with what can be read of any copy since.
- A piece that normally changes is also compared with what can be read of every unfinished issue,
  and of any since last time that was left out for a link or a locked part. The latest copy that
  matches is named.
- A piece that has come only once isn't known to change, and isn't called carried over.
- A piece in several files is empty only if all of them are.
- A piece that normally changes, and isn't flagged as a whole, is carried over if its files of one
  extension, taken alone, would be. Case is ignored, and files with no extension go together. It's
  listed once, with the counts of the first stale file's extension, and its other files are "here
  too".
- Symbolic links to files and subfolders are followed inside the archive. One that leads out of it,
  to nothing or to a folder that it's in isn't, nor is one that leaves the archive and comes back,
  or names it by way of another link. Unless it's taken for a subfolder, it's a file that can't be
  read.
- A file in the coming issue that another program has open for writing is noted, where Linux says.
