// Guesses whether a name in the coming issue was meant to be an absent piece's.
import ./pieces { Piece }

// A slip is one character added, dropped or changed, or two neighbours swapped.
fn is_one_slip(one: [Char], other: [Char]) -> Bool {
  var same = 0
  while same < one.size and same < other.size and one[same] == other[same] { same += 1 }

  (a, b) = (one[same..], other[same..])
  if a.size > b.size { return a[1..] == b }
  if a.size < b.size { return a == b[1..] }
  if a.is_empty() { return false }
  a[1..] == b[1..] or (a[0] == b[1] and a[1] == b[0] and a[2..] == b[2..])
}

pub fn could_be(found: Piece, absent: Piece) -> Bool {
  (found.language == absent.language or found.language == :unmarked)
    and (found.topic.starts_with(absent.topic)
      or is_one_slip(found.topic.char_list(), absent.topic.char_list()))
}
