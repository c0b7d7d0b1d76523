fn spaced(name: Str) -> Text { texts(split(name)).join(" ") }

test "case and punctuation don't matter" {
  expect spaced(each("Youth News", "youth_news", " YOUTH--NEWS ", "YouthNews")) == "youth news"
}

test "macrons and glottal stops don't matter" {
  expect spaced(each("Fa'asilasilaga", "faʻasilasilaga", "Fa’asilasilaga")) == "faasilasilaga"
  expect spaced(each("Lāuga", "La\u{304}uga", "lauga")) == "lauga"
}

test "a number is a word of its own, and keeps an ordinal's ending" {
  expect spaced("Sermon10Jan2027") == "sermon 10 jan 2027"
  expect spaced("1st reading 10TH") == "1st reading 10th"
  expect spaced("10 St Paul") == "10 st paul"
}

test "each word has the gap that came before it" {
  expect split("_Roster 4–10Jan, 2027.").map(word => word.gap) == ["_", " ", "–", "", ", "]
}

test "small numbers" {
  expect small_number(each("7", "07", "7th")) == 7
  expect small_number(each("", "th", "007", "west", "lāth")) is none
}

test "no name has an empty word" (name: Text) { expect split(name).all(word => word.text.size > 0) }
