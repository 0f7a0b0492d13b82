// Where a player stands with a habit, going by the ledger.
import ./habit { Habit }
import ./ledger { Entry }

pub table Standing | label: Str {
  too_soon         | "Too soon to say"
  has_hold         | "Has hold of you"
  fading           | "Fading"
  broken           | "Broken"
  no_hold          | "No hold"
}

// One journey is a small sample, so a habit is judged by this many in a row.
pub const sample_size = 3

// This many baits in a sample give a habit its hold.
const hold = 4

// The baits in the three entries that come just before this position.
spec fn baits_before(entries: [Entry], end: Int, habit: Habit) -> Int {
  if end < 3 or end > entries.size { return 0 }
  entries[end - 3].times_baited(habit)
    + entries[end - 2].times_baited(habit)
    + entries[end - 1].times_baited(habit)
}

// How often the bait was taken in the latest three entries. It's none until there are three.
pub fn recent_baits(entries: [Entry], habit: Habit) -> Int? {
  claim (result is none) == (entries.size < 3)
  claim if result is some(baits) { baits == baits_before(entries, entries.size, habit) }

  if entries.size < sample_size { return none }
  entries[entries.size - sample_size..].sum(entry => entry.times_baited(habit))
}

pub fn standing_of(entries: [Entry], habit: Habit) -> Standing {
  spec latest = baits_before(entries, entries.size, habit)
  spec had_hold = any end in 3..entries.size { baits_before(entries, end, habit) >= 4 }
  claim (result == :too_soon) == (entries.size < 3)
  claim (result == :has_hold) == (latest >= 4)
  claim (result == :fading) == (had_hold and 2 <= latest <= 3)
  claim (result == :broken) == (had_hold and latest <= 1)

  // Nobody is told that they have a habit, or ever had it, if they've never taken its bait.
  claim if every entry in entries { entry.times_baited(habit) == 0 } {
    result is :too_soon | :no_hold
  }

  baits = recent_baits(entries, habit) else return :too_soon
  if baits >= hold { return :has_hold }
  for end in 0..entries.size {
    if recent_baits(entries[..end], habit) is some(earlier) and earlier >= hold {
      return if baits >= 2 { :fading } else { :broken }
    }
  }

  :no_hold
}
