// Dates the archive's folders by their names.
import time { Date }
import ./dates { Order, date_words, named_month }
import ./day_ranges
import ./words { Word }

// Which date is meant, in a name such as "No 12 10-01-27" that could have several.
type Pick = longest | first | last

// Returns the date in a folder's name. `usual` settles one that could be read in several orders.
fn folder_date(name: [Word], usual: Order, pick: Pick) -> Date? {
  best = dates.candidates_in(name, usual).min_by(candidate => match pick {
    :longest => -candidate.letters
    :first => candidate.at
    :last => -candidate.at
  })

  best?.date
}

// Counts the dates that are a week after another.
fn weekly_steps(reading: [Date?]) -> Int {
  days = Set.of(reading.filter_map(date => date.map(known => Int(known.day_number()))))
  days.count(day => days.has(day - 7))
}

// Returns the date in each name, or none if it has no date. 03-01-2027 may be in January or in
// March, so this takes the reading that puts the most folders a week apart. On a tie, that's the
// last day of any range, or else the longest date in each name, day first.
pub fn of_folders(names: [Text]) -> List<Date?> {
  split = names.map(name => date_words(name))
  found = split.map(name => day_ranges.find(name))
  plain_readings = Pick.all.flat_map(
    pick => Order.all.map(order => split.map(name => folder_date(name, order, pick)))
  )
  readings = day_ranges.guesses(found).flat_map(guess => plain_readings.map(plain => {
    List.filled_by(names.size, at => if found[at] is some(range) {
      range.date(guess, plain[at])
    } else {
      plain[at]
    })
  }))

  readings.min_by(reading => -weekly_steps(reading)) else panic("there's always an order")
}

// Returns the words of a folder's name, but for its dates and numbers. Case makes no difference, so
// "NewsLetter" is one word.
pub fn other_words(name: Str) -> List<Text> {
  var kept = List<Text>(), follows_kept = false
  for word in date_words(name) {
    is_kept = not word.text[0].is_digit() and named_month(word.text) is none
    if is_kept and follows_kept and word.gap == "" {
      kept[kept.size - 1].add(word.text)
    } else if is_kept {
      kept.push(word.text)
    }

    follows_kept = is_kept
  }

  kept
}
