# Reviews

## 8 January 2027, at 4ff5ed6
I ran the built program on untranslated halves (through links, beside a pipe, and differing only in
the last byte of 3 MB), series that meet pairs, twenty ways of dating a file through a whole year,
folders in many date formats, an issue and an archive inside an issue, locked folders, names that
aren't UTF-8, time zones, a file that's reopened for writing throughout, and 400 archives of random
names. Nothing panicked. A year of 1,000 photos an issue took 2 s and 300 MB. I found no fault in
comparing the halves of a pair, once the pair has been found.

Below, each file has its own contents unless it's called a copy, and today is 8 January 2027.

### Bugs, worst first
**1. Three weeks of plain names stop a bilingual piece's titles from being followed for a year.**
- Input: fifteen Sundays, 27 Sep 2026 to 3 Jan 2027, each with hymns.txt. The first three have
  Sermon.txt and Lauga.txt. The other twelve have a new title each week, as in "Sermon - Hope.txt"
  and "Lauga - Faamoemoe.txt". 2027-01-10 has only hymns.txt. Run `lacks ARCHIVE`.
- Right answer: sermon and lauga are absent, and it exits with 1. Both came every week, so must-hold
  rules 1 and 11 in NOTES.md apply. That's the answer if only the first two weeks have plain names.
- It said "nothing is lacking", and exited with 0. The checklist has both as "not due" and
  "Occasional: in 3 of the last 15 issues". It's the same after 49 weeks of titles, and when
  "notices EN" and "notices SM" gain issue numbers. It also passes last week's two files, a sermon
  with no lauga, and a "Lauga - Filemu.txt" that's a copy of "Sermon - Peace.txt".
- This follows NOTES.md's "No series forms on … the name of … a piece that isn't loose", so that
  rule and rule 11 clash. README.md's limits don't warn of it.

**2. A title that has come three times in both languages takes its weeks away from the series.**
- Input A: twelve Sundays to 3 Jan 2027, each with hymns.txt. Three preachers take turns, with files
  such as "Sermon EN - Tavita.txt" and "Sermon SM - Tavita.txt", then Sione's, then Mele's.
  2027-01-10 has only hymns.txt.
- Right answer: both sermons are absent, by rules 1 and 11. It does say so for the same archive in
  one language.
- It said "nothing is lacking", and exited with 0. It also passes copies of last week's two sermons
  under Tavita's name.
- Input B: 24 Sundays to 3 Jan 2027 with a new title each week in both languages, but for
  "Sermon EN - Pastor.txt" and "Sermon SM - Pastor.txt" on 9 Aug, 27 Sep and 8 Nov. 2027-01-10 has
  new files under those two names.
- Right answer: nothing is lacking, since both sermons are in the folder.
- It called both absent, offered neither file as a near miss, and said "Missed 8 Nov 2026".
- This follows "Other names never join a series", which clashes with the same rules. README.md warns
  only of a title that's used three weeks running.

**3. A file that's dated "2-8 Feb" loses its piece, so a copy of it passes the next week.**
- Input: Sundays from 2026-01-11 to 2026-02-08 have "notices 5-11 Jan.txt", "notices 12-18 Jan.txt",
  "notices 19-25 Jan.txt", "notices 26 Jan - 1 Feb.txt" and "notices 2-8 Feb.txt". 2026-02-15 has
  "notices 9-15 Feb.txt", which is a copy of the last. Run it with `--issue` for the last two dates.
- Right answer: nothing is lacking on 8 Feb, and the notices are carried over on 15 Feb. NOTES.md
  says "A range of five to eight days is a date if it names its month", with no exception, and
  must-hold rule 2 covers the copy.
- On 8 Feb it called the notices absent, and offered that file as a near miss. On 15 Feb it said
  "nothing is lacking", and exited with 0.
- Over a year of such ranges, five weeks raised a false alarm. That happens even in a name such
  as "2-8 Feb Reading 1". "Reading 1 Apr 26-May 2" is also missed, in the issue of 26 April, after
  three weeks of names such as "Reading 1 Apr 19-25".

**4. A folder that's named by two whole dates is dated by the first, so the wrong issue is read.**
- Input: six weekly folders from "2026-11-23 to 2026-11-29" to "2026-12-28 to 2027-01-03", each with
  sermon.txt. "2027-01-04 to 2027-01-10" is empty. Run `lacks ARCHIVE`.
- Right answer: the issue of 10 Jan lacks its sermon. NOTES.md says "A range of days is dated by its
  last", and "28 Dec - 3 Jan 2027" is read that way.
- It said "no folder is dated today or later", and `--issue 2027-01-10` gave "no folder is dated
  2027-01-10". With a sermon already in "2027-01-11 to 2027-01-17", it said "Issue of 11 Jan 2027:
  nothing is lacking", noted that 4 Jan has no files, and exited with 0. "4 Jan 2027 - 10 Jan 2027"
  is misdated in the same way.

### For the owner to decide
These follow the rules as they're written, but could hurt. I saw each one.

It says "nothing is lacking" when:
1. Last week's "notices SM 2027-01-03.txt" is left in the folder, beside a "notices SM.txt" that's a
   copy of this week's English. Each hides the other, though there's no new Samoan at all. That's
   likely wherever a week's folder begins as a copy of the last.
2. The Samoan is a copy of last week's English.
3. The English is copied over a standing Samoan notice (NOTES.md's first open question).
4. "Faitauga 1" is a copy of "Reading 1". Translated names pair only if they have no other word or
   number.
5. sermon.txt is empty, or missing, beside a new sermon.mp3, though both come every week.
6. There's a "Photos" folder for every Friday. No weekday then has more than half, so the photos
   count as issues and a sermon is no longer weekly. `--issue` doesn't help, and no note says so.
7. The only sermon is a picture, "Photos 2027-01-10/sermon.jpg".
8. A weekly piece is absent whose names are like "Sermons/10 Jan - Hope", "Sermon — Hope" (with a
   long dash) or "Lauga_Alofa". So is a weekly "Youth - Camp" where Youth.xls comes monthly.
9. A roster that's in every issue and changes monthly is still last month's.

It raises a false alarm when:
1. A title has a language's word in it. "Reading - 1 Sam 3" leaves the reading absent. Even in a
   Samoan series, "Sermon SM - Alofa mo Samoa" leaves the Samoan sermon absent.
2. A fortnightly "Notice - Hall hire" that never changes comes twice running, and is the only file
   of a weekly "Notice" series. It's listed as carried over, under the series, despite rule 3.

## 8 January 2027, a second review, at b1d3f50
I looked where the review above didn't: issue numbers that begin a name, fixed names that look like
dates, names that are only a date and a language, a year each of twenty folder formats and fifteen
file formats (with times, week numbers and spaced ranges), links that meet, chain or lie beside the
issues, odd characters, bad arguments, a full or closed output, and a limit of 16 open files.
Nothing panicked. A year of 1,000 photos an issue, with last week's all carried over, took 3 s.

As above, each file has its own contents unless it's called a copy, and today is 8 January 2027. The
past issues are Sundays up to 3 Jan 2027, and the command is `lacks ARCHIVE`, unless I say so.

### Bugs, worst first
**1. Where each name begins with the issue's number and a dash, even an empty folder passes.**
- Input: twelve issues, from "388 - Sermon.txt", "388 - Notices.txt" and "388 - Hymns.txt" up to the
  same with 399. 2027-01-10 is empty.
- Right answer: all three are absent, by must-hold rules 1 and 11. It says so for "388 Sermon.txt".
- It said "nothing is lacking" and exited with 0, and the checklist was empty. It also passes a
  "400 - Sermon.txt" that's a copy of 399's. With names such as "Issue 388 - Sermon.txt", all three
  are one piece, "issue", so a folder with only the hymns passes.
- This follows the rules for a lead, which clash with rule 11. README.md doesn't warn of a name that
  begins with its number.

**2. With folders such as "Jan 4 - 10, 2027", last September's issue passes as the coming one.**
- Input: twenty folders, "Aug 17 - 23, 2026" to "Dec 28 - Jan 3, 2027", each with sermon.txt and
  hymns.txt. "Jan 4 - 10, 2027" has only hymns.txt.
- Right answer: the issue of 10 Jan lacks its sermon, as it says if the dashes have no spaces. "A
  range of days is dated by its last", and by rule 8 an issue whose date has gone by never passes.
- It checked "Sep 21 - 27, 2026", said "Issue of 21 Sep 2027: nothing is lacking" and "Learned from
  15 past issues, 14 Sep 2020 to 3 Jan 2027", and exited with 0, with no note.
- "Jan 4 – 10, 2027" and "Jan 4-10 27" were read as 10 Apr 2027, and "2027 Jan 4-10" as 4 Jan. None
  of these has two whole dates, as the folders in bug 4 above do.

**3. A weekly file that's dated "12 - 18 Oct", with spaces, isn't missed.**
- Input: twelve issues with hymns.txt, and "notices 12 - 18 Oct.txt", "notices 19 - 25 Oct.txt",
  "notices 26 Oct - 1 Nov.txt" and so on. 2027-01-10 has only hymns.txt.
- Right answer: the notices are absent, by rule 1. "A range of five to eight days is a date if it
  names its month", and if it were taken for a number, rule 11 would apply.
- It said "nothing is lacking", and exited with 0. After a year of them, the checklist has the
  notices as "not due" and "Monthly, in the first week". It's the same with "notices Oct 12 - 18",
  though "notices Oct 12-18" gets the right answer.

**4. A file whose name never changes is called absent, and a copy of it passes the next week.**
- Input: every Sunday from 2026-08-09 to 2026-11-08 has hymns.txt and "Service 10.30.txt". The last
  service is a copy of 1 November's. Run it with `--issue` for the last two dates.
- Right answer: nothing is lacking on 1 Nov, and the service is carried over on 8 Nov, by rule 2.
- On 1 Nov it called the service absent, with no near miss. On 8 Nov it said "nothing is lacking",
  and exited with 0. It's the same with "Sunday school ages 5-12.txt" on 6 and 13 Dec 2026, and with
  "Pages 1-2.txt" on 8 and 15 Feb 2026.
- Likewise a standing "Hall hire 2026-11.txt", copied into every issue from 1 Nov, is called absent
  on 3 and 10 Jan: "Last seen as 2026-12-27/Hall hire 2026-11.txt. Could it be 2027-01-10/Hall hire
  2026-11.txt?" SPEC.md says that a standing notice is left alone.
- This follows NOTES.md's rules on when figures are a date, which clash with rule 2. README.md says
  that a date can't always be told from a number, but not that one name can be two pieces.

**5. Files that are named by just a language and a date are split by extension, so a half passes.**
- Input: twelve issues with files such as "English 2027-01-03.docx" and "Samoan 2027-01-03.odt". The
  Samoan is .docx and .odt by turns. 2027-01-10 has only "English 2027-01-10.docx".
- Right answer: the Samoan is absent, by rules 1 and 5. README.md says that extensions are set aside
  in matching names. It does say so if every name begins with "News".
- It said "nothing is lacking", and exited with 0. It also passes a "Samoan 2027-01-10.docx" that's
  a copy of the English.
- A test shows that a file with only a date for a name is meant to go by its extension, but neither
  README.md nor NOTES.md has that rule.

**6. A weekly piece is lost where some of its names come monthly.**
This is akin to bug 2 above, but takes just one language.
- Input A: 26 Sundays to 22 Nov 2026 have hymns.txt, and "Notices week 1.txt" to "Notices week
  5.txt" by the week of the month. 2026-11-29 has only hymns.txt. Give `--issue 2026-11-29`.
- Right answer: the notices are absent, by rules 1 and 11.
- It said "nothing is lacking", and exited with 0. It also passes a week 4 that's a copy of week 3.
- Input B: 27 Sundays to 3 Jan 2027 have a sermon with a new title, such as "Sermon - Hope.txt", but
  each month's first is "Sermon - Communion.txt". Give `--issue 2027-01-03`.
- Right answer: nothing is lacking.
- It called the sermon absent, with no near miss, and said "Missed 1 Nov 2026, 6 Dec 2026".

**7. A link to a file, beside an issue's folder, takes that whole issue out of the history.**
- Input: six issues with sermon.txt and hymns.txt. Beside each folder is a link such as
  ARCHIVE/2027-01-03.pdf, to the published PDF outside the archive. 2027-01-10 has only hymns.txt.
- Right answer: the sermon is absent. Every folder can be read in full, and NOTES.md takes a link
  for a folder only if it has no extension.
- It said that each issue "counts neither way", and "can't tell yet what's lacking", and exited
  with 2. With such a link for 2027-01-10 too, there's no report at all.

**8. A link inside the archive isn't followed if an issue reaches it by two paths.**
- Input: ARCHIVE has standing/hall.txt and logos/crest.png, and standing/logos is a link to
  ../logos. Six issues and 2027-01-10 have English/notices.txt and Samoan/notices.txt, and in each
  of those subfolders a link, "standing", to ../../standing.
- Right answer: nothing is lacking. No link leads out, to nothing or to a folder that it's in, so
  NOTES.md says that all are followed.
- It listed "2027-01-10/English/standing/logos: it's a folder" under CAN'T BE READ, counted none of
  the six past issues, and exited with 1.

### For the owner to decide
I saw each of these too, and none is in the list above.

It says "nothing is lacking" when:
1. "Funeral EN - Sione.txt" has no Samoan, though all six funerals in half a year came in both
   languages, each under its own title. A titled piece can pair only if it's weekly or monthly.
2. The Samoan sermon is absent, and has come every week as "Lauga" or "Sermon SM" by turns.
3. "Reading (2).txt" is absent, empty or last week's, beside a new "Reading (1).txt", though both
   come every week.
4. The coming folder is empty, after four holiday weeks whose folders hold only empty placeholders.
   Those count against every piece, though folders with no files wouldn't.
5. The sermon is a copy of the one from two weeks ago.
6. Last week's sermon.docx is beside a new sermon.mp3, and the text was a .txt until last week. One
   copy is too few for that extension, despite rule 9.
7. The only file of a sermon series is an unfinished "Sermon - Rain.docx.partial" or ".filepart".
   NOTES.md says that unfinished downloads are ignored, and one that ends in ".part" is.

Also:
1. A new photo each week that's kept as both English/cover.jpg and Samoan/cover.jpg is called
   untranslated, though the notices beside it are translated.
2. If each issue has a link to the one before, there's no report from the 42nd issue on. It says
   that the link "goes in a circle".
3. Recordings of one fixed length are all read in full, even if they differ in their first bytes. A
   year of hour-long WAV files, 34 GB, took 53 s as sparse files, so a real disk would take minutes.
