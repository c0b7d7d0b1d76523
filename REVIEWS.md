# Reviews

## 8 January 2027, at 4ff5ed6
I ran the built program on untranslated halves (through links, beside a pipe, and differing only in
the last byte of 3 MB), series that meet pairs, twenty ways of dating a file through a whole year,
folders in many date formats, an issue and an archive inside an issue, locked folders, names that
aren't UTF-8, time zones, a file that's reopened for writing throughout, and 400 archives of random
names. Nothing panicked. A year of 1,000 photos an issue took 2 s and 300 MB. I found no fault in
comparing the halves of a pair, once the pair has been found.

Below, each file has its own contents unless it's called a copy, and today is 8 January 2027.

### Bugs, worst first
**1. Three weeks of plain names stop a bilingual piece's titles from being followed for a year.**
- Input: fifteen Sundays, 27 Sep 2026 to 3 Jan 2027, each with hymns.txt. The first three have
  Sermon.txt and Lauga.txt. The other twelve have a new title each week, as in "Sermon - Hope.txt"
  and "Lauga - Faamoemoe.txt". 2027-01-10 has only hymns.txt. Run `lacks ARCHIVE`.
- Right answer: sermon and lauga are absent, and it exits with 1. Both came every week, so must-hold
  rules 1 and 11 in NOTES.md apply. That's the answer if only the first two weeks have plain names.
- It said "nothing is lacking", and exited with 0. The checklist has both as "not due" and
  "Occasional: in 3 of the last 15 issues". It's the same after 49 weeks of titles, and when
  "notices EN" and "notices SM" gain issue numbers. It also passes last week's two files, a sermon
  with no lauga, and a "Lauga - Filemu.txt" that's a copy of "Sermon - Peace.txt".
- This follows NOTES.md's "No series forms on … the name of … a piece that isn't loose", so that
  rule and rule 11 clash. README.md's limits don't warn of it.

**2. A title that has come three times in both languages takes its weeks away from the series.**
- Input A: twelve Sundays to 3 Jan 2027, each with hymns.txt. Three preachers take turns, with files
  such as "Sermon EN - Tavita.txt" and "Sermon SM - Tavita.txt", then Sione's, then Mele's.
  2027-01-10 has only hymns.txt.
- Right answer: both sermons are absent, by rules 1 and 11. It does say so for the same archive in
  one language.
- It said "nothing is lacking", and exited with 0. It also passes copies of last week's two sermons
  under Tavita's name.
- Input B: 24 Sundays to 3 Jan 2027 with a new title each week in both languages, but for
  "Sermon EN - Pastor.txt" and "Sermon SM - Pastor.txt" on 9 Aug, 27 Sep and 8 Nov. 2027-01-10 has
  new files under those two names.
- Right answer: nothing is lacking, since both sermons are in the folder.
- It called both absent, offered neither file as a near miss, and said "Missed 8 Nov 2026".
- This follows "Other names never join a series", which clashes with the same rules. README.md warns
  only of a title that's used three weeks running.

**3. A file that's dated "2-8 Feb" loses its piece, so a copy of it passes the next week.**
- Input: Sundays from 2026-01-11 to 2026-02-08 have "notices 5-11 Jan.txt", "notices 12-18 Jan.txt",
  "notices 19-25 Jan.txt", "notices 26 Jan - 1 Feb.txt" and "notices 2-8 Feb.txt". 2026-02-15 has
  "notices 9-15 Feb.txt", which is a copy of the last. Run it with `--issue` for the last two dates.
- Right answer: nothing is lacking on 8 Feb, and the notices are carried over on 15 Feb. NOTES.md
  says "A range of five to eight days is a date if it names its month", with no exception, and
  must-hold rule 2 covers the copy.
- On 8 Feb it called the notices absent, and offered that file as a near miss. On 15 Feb it said
  "nothing is lacking", and exited with 0.
- Over a year of such ranges, five weeks raised a false alarm. That happens even in a name such
  as "2-8 Feb Reading 1". "Reading 1 Apr 26-May 2" is also missed, in the issue of 26 April, after
  three weeks of names such as "Reading 1 Apr 19-25".

**4. A folder that's named by two whole dates is dated by the first, so the wrong issue is read.**
- Input: six weekly folders from "2026-11-23 to 2026-11-29" to "2026-12-28 to 2027-01-03", each with
  sermon.txt. "2027-01-04 to 2027-01-10" is empty. Run `lacks ARCHIVE`.
- Right answer: the issue of 10 Jan lacks its sermon. NOTES.md says "A range of days is dated by its
  last", and "28 Dec - 3 Jan 2027" is read that way.
- It said "no folder is dated today or later", and `--issue 2027-01-10` gave "no folder is dated
  2027-01-10". With a sermon already in "2027-01-11 to 2027-01-17", it said "Issue of 11 Jan 2027:
  nothing is lacking", noted that 4 Jan has no files, and exited with 0. "4 Jan 2027 - 10 Jan 2027"
  is misdated in the same way.

### For the owner to decide
These follow the rules as they're written, but could hurt. I saw each one.

It says "nothing is lacking" when:
1. Last week's "notices SM 2027-01-03.txt" is left in the folder, beside a "notices SM.txt" that's a
   copy of this week's English. Each hides the other, though there's no new Samoan at all. That's
   likely wherever a week's folder begins as a copy of the last.
2. The Samoan is a copy of last week's English.
3. The English is copied over a standing Samoan notice (NOTES.md's first open question).
4. "Faitauga 1" is a copy of "Reading 1". Translated names pair only if they have no other word or
   number.
5. sermon.txt is empty, or missing, beside a new sermon.mp3, though both come every week.
6. There's a "Photos" folder for every Friday. No weekday then has more than half, so the photos
   count as issues and a sermon is no longer weekly. `--issue` doesn't help, and no note says so.
7. The only sermon is a picture, "Photos 2027-01-10/sermon.jpg".
8. A weekly piece is absent whose names are like "Sermons/10 Jan - Hope", "Sermon — Hope" (with a
   long dash) or "Lauga_Alofa". So is a weekly "Youth - Camp" where Youth.xls comes monthly.
9. A roster that's in every issue and changes monthly is still last month's.

It raises a false alarm when:
1. A title has a language's word in it. "Reading - 1 Sam 3" leaves the reading absent. Even in a
   Samoan series, "Sermon SM - Alofa mo Samoa" leaves the Samoan sermon absent.
2. A fortnightly "Notice - Hall hire" that never changes comes twice running, and is the only file
   of a weekly "Notice" series. It's listed as carried over, under the series, despite rule 3.
