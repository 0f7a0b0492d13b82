import ./ledger { entry_with }

type Baits = Int where 0 <= it <= 3

// The label after each journey, for a player who took the darkest piece's bait this often in them.
fn labels(baits: [Baits]) -> List<Text> {
  entries = baits.map(times => entry_with(List.filled(times, Habit.darkest) + [Habit.outline]))
  List.filled_by(entries.size, i => standing_of(entries[..=i], :darkest).label)
}

test "a habit takes hold, fades, is broken and can come back" {
  expect labels([3, 1, 0, 2, 0, 0, 1, 0, 0, 0, 2, 2]) == [
    "Too soon to say", "Too soon to say", "Has hold of you", "Fading", "Fading", "Fading", "Broken",
    "Broken", "Broken", "Broken", "Fading", "Has hold of you",
  ]
}

test "baits that are never four in three journeys have no hold" {
  expect labels([3, 0, 0, 3, 0, 0, 1, 1, 1])[2..].all(label => label == "No hold")
}

test "a standing is what a player who read the card after every journey would say" (
  baits: List<Baits>,
) {
  var had_hold = false
  for i, label in labels(baits) {
    latest = if i < 2 { 0 } else { baits[i] + baits[i - 1] + baits[i - 2] }
    expect label == match latest {
      _ if i < 2 => "Too soon to say"
      0 | 1 if had_hold => "Broken"
      2 | 3 if had_hold => "Fading"
      0..=3 => "No hold"
      else => "Has hold of you"
    }

    had_hold = had_hold or latest >= 4
  }
}
