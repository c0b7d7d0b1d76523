import random
import ./samples { issue_of, past_of, sunday }

// The last week is the coming one.
fn lacks_of(weeks: [Str]) -> List<(Text, Lack)> {
  past = past_of(weeks[..weeks.size - 1])
  found = run(past, issue_of(past.size, weeks[past.size]))
  found.entries.filter_map(
    entry => entry.lack.map(lack => ("{found.spelling_of(entry.piece)}", lack))
  )
}

test "each piece is judged by its own history" {
  weeks: [Str] = [
    "sermon=a notices=a hymns=a hall=a",
    "sermon=b notices=b hymns=b hall=a funeral=a",
    "sermon=c notices=c hymns=c hall=a",
    "notices=c hymns= hall=a wedding=a",
  ]
  expect lacks_of(weeks)
    == [("hymns", :empty), ("notices", :carried_over(sunday(2))), ("sermon", :absent)]
}

test "a new date in the name doesn't hide that a piece was carried over" {
  expect lacks_of(["news_4Jan=a", "news_11Jan=b", "news_18Jan=b"])
    == [("news", :carried_over(sunday(1)))]
}

test "a locked file beside last week's doesn't hide that it was carried over" {
  expect lacks_of(["sermon=a", "sermon=b", "sermon.docx=c sermon.pdf=?", "sermon.docx=c"])
    == [("sermon", :carried_over(sunday(2)))]
}

test "a copy that's partly locked doesn't hide the one before it" {
  expect lacks_of(["sermon=a", "sermon=b", "sermon.docx=c sermon.pdf=?", "sermon=b"])
    == [("sermon", :carried_over(sunday(1)))]
}

test "a standing notice hasn't changed when one of its files is unlocked" {
  (locked, whole) = ("hall.docx=a hall.pdf=?", "hall.docx=a hall.pdf=b")
  expect lacks_of([locked, whole, locked, whole, whole]).is_empty()
}

test "a standing notice is left alone, though its occasional PDF has always changed" {
  (plain, revised) = ("hall.docx=a", "hall.docx=a hall.pdf=c")
  expect lacks_of([plain, plain, plain, "hall.docx=a hall.pdf=b", revised, revised]).is_empty()
}

test "files of one extension are taken together" {
  expect lacks_of(["sermon.txt=a", "sermon.txt=b", "sermon.txt=b sermon_v2.TXT=c"]).is_empty()
}

test "a piece isn't absent because its name was typed or exported another way" {
  (usual, now) = each(
    ("YouthNews", "youthnews"),
    ("Fa'asilasilaga", "Fa_asilasilaga"),
    ("sermon.docx", "sermon.docx.pdf"),
  )
  expect lacks_of(["{usual}=a", "{usual}=b", "{usual}=c", "{now}=d"]).is_empty()
}

test "a piece goes by its latest spelling" {
  expect lacks_of(["youthnews=a", "youthnews=b", "Youth_News=c", "x=a"])
    == [("youth news", :absent)]
  expect lacks_of(["youthnews=a", "Youth_News="]) == [("youth news", :empty)]
}

test "a weekly piece that's dated by its range of days is learned" {
  expect lacks_of(["roster_4-10Jan=a", "roster_11-17Jan=b", "roster_18-24Jan=c", "x=a"])
    == [("roster", :absent)]
}

test "a monthly piece that's dated by its month in figures is learned" {
  var weeks: List<Str> = List.filled(14, "cover=a")
  weeks[0] = "birthdays_202601=a"
  weeks[4] = "birthdays_202602=b"
  weeks[8] = "birthdays_202603=c"
  expect lacks_of(weeks) == [("birthdays", :absent)]
}

test "a blank file beside a filled one isn't an empty piece" {
  expect lacks_of(["sermon.txt= sermon.pdf=a"]).is_empty()
}

test "a folder that's unreadable or bare doesn't count against a pattern" {
  gap = each("!", "", "other=?")
  expect lacks_of(["news=a", gap, gap, "news=b", gap, "news=c", gap, ""]) == [("news", :absent)]
}

test "a folder that's unreadable doesn't count for a pattern" {
  gap = each("!", "news=?")
  expect lacks_of(["news=a", gap, gap, "news=b", gap, ""]).is_empty()
}

// Three issues have both files, too seldom for a rhythm.
fn lacks_after_pairs(one: Str, other: Str, coming: Str) -> List<(Text, Lack)> {
  both = ["a", "b", "c"].map(mark => "{one}={mark} {other}={mark}")
  lacks_of([both[0], "x=a", both[1], "y=a", "z=a", both[2], coming])
}

test "half of a pair calls for the other half" {
  expect lacks_after_pairs("maliu_en", "maliu_sm", "maliu_sm=d") == [("maliu (English)", :absent)]
  expect lacks_after_pairs("maliu_en", "maliu_sm", "maliu_en=d") == [("maliu (Samoan)", :absent)]
  expect lacks_after_pairs("funeral", "funeral_sm", "funeral_sm=d") == [("funeral", :absent)]
  expect lacks_after_pairs("funeral", "maliu", "funeral=d") == [("maliu", :absent)]
  expect lacks_after_pairs("sermon", "Lāuga", "Lāuga=d") == [("sermon", :absent)]
}

test "halves that are marked in both their subfolder and their name are a pair" {
  expect lacks_after_pairs("English/maliu_en", "Samoan/maliu_sm", "English/maliu_en=d")
    == [("maliu (Samoan)", :absent)]
}

test "the Samoan prayer doesn't stand in for the Samoan final prayer" {
  both = "Samoan_prayer=a Samoan_final_prayer=b"
  expect lacks_of([both, both, both, "Samoan_prayer=a"]) == [("final prayer (Samoan)", :absent)]
}

test "the funerals from before they were translated don't count against the pair" {
  (alone, both) = ("funeral_en=a", "funeral_en=a funeral_sm=b")
  expect lacks_of([alone, alone, both, "x=a", both, "y=a", "z=a", both, alone])
    == [("funeral (Samoan)", :absent)]
}

test "a pair that's occasional may be left out whole" {
  expect lacks_after_pairs("maliu_en", "maliu_sm", each("", "maliu_en=d maliu_sm=e")).is_empty()
}

test "a pair takes both matching names and a history" {
  expect lacks_after_pairs("funeral_en", "wedding_sm", "funeral_en=d").is_empty()
  expect lacks_of(["a_sm=a", "a_en=a", "a_sm=b", "a_en=b", "a_en=c a_sm=c", "a_en=d"]).is_empty()
}

test "a series that never changes is a standing notice" {
  expect lacks_of(["hall397=a", "hall398=a", "hall399=a", "hall400=a"]).is_empty()
}

test "a series is checked one extension at a time too" {
  weeks =
    ["a", "b", "c"].map(mark => "talk({mark}).txt={mark} talk({mark}).mp3={mark.upper_ascii()}")
  expect lacks_of([weeks[0], weeks[1], weeks[2], "talk(d).txt=c talk(d).mp3=D"])
    is [("talk", :partly_carried_over(_))]
}

test "a name that's spelled like a series, but has another lead, doesn't stand in for it" {
  expect lacks_of(["youth_news(a)=a", "youth_news(b)=b", "youth_news(c)=c", "youth(news)=d"])
    == [("youth news", :absent)]
}

test "a title that's used three weeks running is a piece of its own, for two more" {
  weeks: [Str] = [
    "talk(hope)=a", "talk(hope)=b", "talk(hope)=c", "talk(a)=d", "talk(b)=e", "talk(c)=f",
  ]
  expect lacks_of(weeks[..each(4, 5)]) == [("talk hope", :absent)]
  expect lacks_of(weeks).is_empty()
}

test "a title with no break, or one that names a language, is outside the series" {
  expect lacks_of(["talk_hope=a", "talk_love=b", "talk_joy=c", "x=a"]).is_empty()
  now = each("talk_peace=d", "talk(samoan_heritage)=d")
  expect lacks_of(["talk(hope)=a", "talk(love)=b", "talk(joy)=c", now]) == [("talk", :absent)]
}

// Returns what each piece pairs with. A "#" in the files' names stands for a new number each week.
fn pairs_of(weeks: [Str]) -> List<Text> {
  numbered = List.filled_by(weeks.size, at => weeks[at].replace("#", "{400 + at}"))
  found = run(past_of(numbered.map(week => week[..])), issue_of(weeks.size, ""))
  found.entries.filter_map(
    entry => "{found.spelling_of(entry.piece)} + {found.spelling_of(try entry.partner?.piece)}"
  )
}

test "a series pairs with another, or with a name that's in none" {
  both = each("sermon(#)=a lauga#=a", "sermon#=a lauga=a", "sermon=a lauga(#)=a")
  expect pairs_of([both, both, both]) == ["lauga + sermon", "sermon + lauga"]
}

test "a series doesn't pair with a name that's in one" {
  (named, titled) = ("talk(#)en=a talk_sm=a", "talk(#)sm=a")
  expect pairs_of([named, named, named, "talk(#)en=a {titled}", titled])
    == ["talk (English) + talk (Samoan)", "talk (Samoan) + talk (English)"]
}

test "a series calls for its other half, though that's only occasional" {
  // The Samoan one is too rare to be weekly, since it began long before the English.
  both = ["a", "b", "c"].map(mark => "talk({mark})en={mark} talk_sm={mark}")
  expect lacks_of(["talk_sm=z", "x=a", "y=a", both[0], both[1], both[2], "talk(d)en=d"])
    == [("talk (Samoan)", :absent)]
}

// Returns the verdict on the series that's called `spelling`. Each week has a file for each of the
// `heads`, unless its ending is "". They have the same bytes, so being untranslated is set aside.
fn series_verdicts(spelling: Str, heads: [Str], endings: [Text]) -> List<Lack?> {
  weeks = endings.map(ending => {
    files = heads.filter(_ => ending != "").map(head => "{head}{ending}")
    "cover=a {files.join(" ")}"
  })

  past = past_of(weeks[..weeks.size - 1].map(week => week[..]))
  found = run(past, issue_of(past.size, weeks[past.size]))
  found.entries
    .filter(entry => entry.piece.is_series and found.spelling_of(entry.piece) == spelling)
    .map(entry => if entry.lack is some(:untranslated(_)) { none } else { entry.lack })
}

test "a piece whose title varies is followed in two languages just as in one" (seed: u32) {
  var rng = random.new(seed)
  titles = 2 + rng.below(6)
  endings: List<Text> = List.filled_by(4 + rng.below(20), _ => {
    title = ["", "(hope)", "(love)", "(joy)", "400", "401", "(lent)"][rng.below(titles)]
    if rng.below(8) == 0 { "" } else { "{title}={rng.below(4)}" }
  })

  (head, lead, other) = each(
    ("sermon", "sermon", "lauga"),
    ("talk_en", "talk (English)", "talk_sm"),
    ("talk_sm", "talk (Samoan)", "talk"),
  )
  expect series_verdicts(lead, [head, other], endings) == series_verdicts(lead, [head], endings)
}

// Returns the pieces that are untranslated, after three issues in which all of `names` were new.
fn untranslated_after(names: Str, coming: Str) -> List<Text> {
  past = ["a", "b", "c"].map(mark => names.words().map(name => "{name}={mark}").join(" "))
  lacks_of([past[0], past[1], past[2], coming])
    .filter_map(((piece, lack)) => if lack is :untranslated(_) { piece } else { none })
}

test "a Samoan half is untranslated if all that's in it is in the English" {
  coming = each(
    "talk_en.txt=d talk_sm.rtf=d",
    "talk_en.txt=d talk_en.jpg=e talk_sm.txt=d",
    "talk_en.txt=d talk_en.pdf=? talk_sm.txt=d",
    "talk_en.txt=d talk_sm.txt=d talk_sm.rtf=d talk_sm.pdf=",
  )
  expect untranslated_after("talk_en talk_sm", coming) == ["talk (Samoan)"]
}

test "a half isn't untranslated if it has work of its own, or is flagged for something else" {
  coming = each(
    "talk_en.txt=d talk_en.jpg=e talk_sm.txt=f talk_sm.jpg=e",
    "talk_en=d talk_sm=e hymns_en=e",
    "talk_en=c talk_sm=c",
    "talk_en= talk_sm=",
    "talk_en=? talk_sm=?",
    "talk_en.txt=d talk_sm.txt=d talk_sm.pdf=?",
  )
  expect untranslated_after("talk_en talk_sm hymns_en", coming).is_empty()
}

test "a half of several pairs is compared with each other half in turn" {
  names = "announcements notices faasilasilaga"
  expect untranslated_after(names, "announcements=d notices=e faasilasilaga={each("d", "e")}")
    == ["faasilasilaga"]
  expect untranslated_after(
    names,
    "announcements=d notices=e faasilasilaga.txt=d faasilasilaga.jpg=e",
  ).is_empty()
}

test "a standing notice that's the same as the English passes, except in a week when it changes" {
  (usual, now) = (each("a", "b"), each("a", "c"))
  before = "hall_en=a hall_sm={usual}"
  found = lacks_of([before, before, before, "hall_en={now} hall_sm={now}"])
  if now == usual {
    expect found.is_empty()
  } else {
    expect found is [("hall (Samoan)", :untranslated(_))]
  }
}

test "a standing half is excused just if it had each of its filled files last time" {
  usual = "hall_en.txt=a hall_sm.txt=a"
  (last, now, is_excused) = each(
    (usual, "hall_sm.rtf=a hall_sm.pdf=", true),
    (usual, "hall_sm.txt=a hall_sm.pdf=b", false),
    ("hall_en.txt=a hall_sm.txt=a hall_sm.pdf=c", "hall_sm.txt=a", true),
    ("hall_en.txt=a hall_sm.txt=c", "hall_sm.txt=a", false),
    ("hall_en.txt=a hall_sm.txt=?", "hall_sm.txt=a", true),
    ("~hall_en.txt=b hall_sm.txt=b", "hall_sm.txt=b", false),
  )
  found = lacks_of([usual, usual, usual, last, "hall_en.txt=a hall_en.pdf=b {now}"])
  expect found.map(((_, lack)) => lack is :untranslated(_)) == if is_excused { [] } else { [true] }
}

test "a half with too few copies to be a standing notice can be untranslated" {
  (locked, both) = ("hall_en=a hall_sm=?", "hall_en=a hall_sm=a")
  expect lacks_of([locked, locked, both, both]) is [("hall (Samoan)", :untranslated(_))]
}
