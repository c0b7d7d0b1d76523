import ./samples { sunday }

fn is_near(name: Str, absent: Str) -> Bool {
  could_be(
    pieces.of_file(name, sunday(0)).whole.piece,
    pieces.of_file(absent, sunday(0)).whole.piece,
  )
}

test "a name is near if it begins with the piece's, or is one slip from it" {
  expect is_near(
    each("Notices old", "noticesx", "notcies", "Not ice", "otices", "nitices"),
    "notices",
  )
  expect not is_near(each("notes", "old notices", "notic", "notcies old", "nocites"), "notices")
}

test "a slip is one character, however many bytes it has" {
  expect is_near(each("sren", "soren", "sæøren", "srøen"), "søren")
}

test "a near name has the piece's language, or none" {
  expect is_near(each("notcies SM", "notcies", "notices"), "notices SM")
  expect not is_near("notices EN", each("notices SM", "notices"))
}

const letters = ['a', 'b', 'c']

fn words_up_to(size: Int) -> List<List<Char>> {
  if size == 0 { return [[]] }
  var all: List<List<Char>> = [[]]
  for rest in words_up_to(size - 1) {
    for letter in letters { all.push([letter] + rest) }
  }

  all
}

fn slips_of(word: [Char]) -> List<List<Char>> {
  var slips = List<List<Char>>()
  for at in 0..=word.size {
    for letter in letters { slips.push(word[..at] + [letter] + word[at..]) }
  }

  for at in 0..word.size {
    slips.push(word[..at] + word[at + 1..])
    for letter in letters { slips.push(word[..at] + [letter] + word[at + 1..]) }
    if at > 0 {
      slips.push(word[..at - 1] + [word[at], word[at - 1]] + word[at + 1..])
    }
  }

  slips.filter(slip => slip != word)
}

test "every slip of a short word is found, and nothing else" {
  all = words_up_to(5)
  for word in all {
    slips = slips_of(word)
    expect all.filter(other => is_one_slip(word, other)) == all.filter(other => slips.has(other))
  }
}
