// Splits the name of a file or a folder into words, so that the ways in which different people
// type the same name come out alike.
import unicode

type Kind = capital | letter | digit | silent | separator

// The glottal stop is typed as any of these, or left out.
const apostrophes = ['\'', '`', '\u{2bb}', '\u{2bc}', '\u{2018}', '\u{2019}']
const ordinal_endings: [Str] = ["st", "nd", "rd", "th"]

fn kind_of(char: Char) -> Kind {
  label = unicode.category(char).label
  if apostrophes.has(char) or label == "Mn" { return :silent }
  if char.is_digit() { return :digit }
  if unicode.is_upper(char) { return :capital }

  // Private-use characters stand for the bytes of a name that isn't UTF-8.
  if unicode.is_letter(char) or label == "Co" { :letter } else { :separator }
}

table continues_word(previous: Kind, next: Kind) -> Bool {
  :digit              | :digit   => true
  :capital            | :capital => true
  :capital or :letter | :letter  => true
  _                   | _        => false
}

// `gap` is the spaces and punctuation that came before the word. `section` counts the breaks before
// it, so they can still be found when other words have been set aside.
pub data Word { text: Text, gap: Text, section: Int }

// A break may set off a title, as in "Sermon - Hope" or "Sermon (Hope)".
fn has_break(gap: Str) -> Bool { gap.has('(') or gap.contains(" - ") or gap.contains(" – ") }

// Returns the words and numbers of a name, in lower case, with no macrons or glottal stops.
pub fn split(name: Str) -> List<Word> {
  var words = List<Word>(), previous = Kind.separator, gap = "", section = 0
  for char in unicode.nfkd(name).chars {
    kind = kind_of(char)
    if kind == :silent { continue }
    if kind == :separator {
      gap.push_char(char)
    } else {
      if not continues_word(previous, kind) {
        if has_break(gap) { section += 1 }
        words.push(Word { text: "", gap: replace(edit gap, ""), section })
      }

      words[words.size - 1].text.push_char(unicode.lower_char(char))
    }

    previous = kind
  }

  var joined = List<Word>()
  for at, word in words {
    follows_digit = at > 0 and word.gap == "" and words[at - 1].text[0].is_digit()
    if follows_digit and ordinal_endings.has(word.text) {
      joined[joined.size - 1].text.add(word.text)
    } else {
      joined.push(word)
    }
  }

  joined
}

pub fn texts(words: [Word]) -> List<Text> { words.map(word => word.text) }

// Returns the value of a word such as "7", "07" or "7th".
pub fn small_number(word: Str) -> Int? {
  digits = if ordinal_endings.has(word.last_bytes(2)) { word[..word.size - 2] } else { word }
  if digits.size > 2 { return none }
  digits.to_int()
}
