import ./history { Fingerprint }
import ./samples { history_of, holding_of, sunday }

// Judges the Sunday that follows the history.
fn verdict(marks: Str, now: u8, is_partner_here: Bool = false) -> Lack? {
  past = history_of(marks)
  judge(past, holding_of(now), sunday(past.size), is_partner_here)
}

test "a weekly piece is absent, and an occasional one isn't" {
  expect verdict("abcd", '.') == :absent
  expect verdict("aaaa", '.') == :absent
  expect verdict("a..b", '.') is none
}

test "a monthly piece is expected only in its week" {
  expect verdict("a... b... c....", '.') == :absent
  expect verdict("a... b... c....", '0') == :empty
  later = each("d", "d.", "d..", ".", "..", "...")
  expect verdict("a... b... c.... {later}", each('.', '0')) is none
}

// `place` counts a month's Sundays from 0, and -1 is its last.
fn is_sunday_number(place: Int, number: Int) -> Bool {
  month = sunday(number).month
  if place == -1 { return sunday(number + 1).month != month }
  sunday(number - place).month == month and sunday(number - place - 1).month != month
}

// The calendar repeats after 28 years.
test "after half a year, a monthly piece is asked for on its own Sunday alone, in any year" {
  place = each(-1..4)
  var past = List<Sighting>()
  for number in 0..29 * 53 {
    (date, is_due) = (sunday(number), is_sunday_number(place, number))
    if number >= 26 {
      lack = judge(past.last_items(52), :absent, date, is_partner_here: false)
      expect (date, lack == :absent) == (date, is_due)
    }

    past.push(Sighting { date, holding: holding_of(if is_due { 'a' } else { '.' }) })
  }
}

test "an empty or unreadable file is flagged even with no history" {
  expect verdict("", '0') == :empty
  expect verdict("", '?') == :unreadable
}

test "a piece that normally changes is flagged if it's the same as last time" {
  expect verdict("abcd", 'd') == :carried_over(sunday(3))
  expect verdict("abcd", each('c', 'e')) is none
  expect verdict(each("abc.", "abc0", "abc?"), 'c') == :carried_over(sunday(2))
}

test "a monthly piece is compared with last month's" {
  expect verdict("a... b... c....", 'c') == :carried_over(sunday(8))
}

test "a standing notice is left alone, even if it's been revised" {
  expect verdict(each("bbbb", "aaab", "aab", "b"), 'b') is none
}

test "a sermon that was repeated once is still flagged, from its fourth copy on" {
  expect verdict(each("aabc", "abbc", "abcc"), 'c') == :carried_over(sunday(3))
  expect verdict(each("aac", "acc"), 'c') is none
}

test "a piece that changed on its only chance is taken to change" {
  expect verdict("ab", 'b') == :carried_over(sunday(1))
}

test "a piece in two files is carried over as a whole only if both are" {
  (old_file, new_file) = (Fingerprint { size: Int('c') }, Fingerprint { size: 1 })
  expect judge(history_of("abc"), :filled([old_file, new_file]), sunday(3), false) is none
  expect judge(history_of("abc"), :filled([old_file, old_file]), sunday(3), false)
    is :carried_over(_)
}

test "a piece is absent if its partner is here, unless it's monthly and this isn't its week" {
  expect verdict("a..b...c.", '.', is_partner_here: true) == :absent
  expect verdict("a... b... c.... .", '.', is_partner_here: true) is none
}
