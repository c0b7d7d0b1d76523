// Tells the issues from other dated folders, such as "Photos 2027-01-08".
import time { Date }
import ./folder_dates

pub data Folder { name: Text, date: Date }

// What the archive's dated folders have in common. `weekday` is that of more than half of them, and
// each of the `words` is in the names of at least half.
pub type Custom { weekday: Int?, words: Set<Text> }

pub fn Custom.of(all: [Folder]) -> Custom {
  weekdays = all.group_by(folder => folder.date.weekday())
  usual = weekdays.filter((_, same) => 2 * same.size > all.size)

  var counts = Map<Text, Int>()
  for folder in all {
    for word in Set.of(folder_dates.other_words(folder.name)) { counts.increment(word) }
  }

  counts.retain((_, count) => 2 * count >= all.size)
  Custom { weekday: usual.keys().first(), words: Set.of(counts.keys()) }
}

pub fn Custom.rules_out(self, folder: Folder) -> Bool {
  @weekday is some(usual)
    and folder.date.weekday() != usual
    and folder_dates.other_words(folder.name).any(word => not @words.has(word))
}
