// What the page says about a bundle, and about a whole journey.
import ./bundle { Bundle }
import ./caravan
import ./geometry { Point }
import ./habit { Habit }
import ./ledger { Entry, Loss }
import ./piece { Piece }
import ./round { Round }
import ./standing { recent_baits, sample_size }
import ./tally { Attempt }

pub fn title(index: Int) -> Str {
  ["Find the balance", "Mind the holes", "Mostly air"].get(index) else "Where does it balance?"
}

pub fn brief(index: Int) -> Text {
  match index {
    0 => "Tap where this bundle would balance, minding what each piece is made of. "
      + "It will hang from your pin."
    1 => "Salt that’s been bored out weighs nothing. "
      + "You can pin anywhere inside the rope, even on bare net."
    2 => "A jar is only its walls, and black straw is still straw. Tap where it all balances."
    else => "This bundle was packed to tempt one habit of the eye. "
      + "You’ll hear which once your pin is in."
  }
}

pub fn name_of(piece: Piece) -> Text {
  if piece.material.form == :jar { "Clay jar" } else { piece.material.label }
}

pub fn contents(bundle: Bundle) -> Text {
  "A bundle of " + bundle.pieces.map(piece => name_of(piece).lower_ascii()).join(", ")
}

pub fn tenths(count: Int) -> Text { "{count / 10}.{count % 10}" }

// Takes a distance in tenths of a square.
pub fn squares(distance: Int) -> Text { "{tenths(distance)} squares" }

pub fn confession(round: Round, pin: Point) -> Text {
  miss = round.miss(pin)
  if miss == 0 { return "Your pin went right through the true point." }
  "Your pin was {squares(miss)} from the true point."
}

// A lesson has no bait, so there's nothing to say of it unless a habit drew the pin.
pub fn diagnosis(round: Round, pin: Point) -> Text? {
  pull = round.pull(pin)
  bait = round.bait else return pull.map(habit => "Your pin was drawn to {habit.label}.")
  outcome = if round.is_baited(pin) {
    "Your pin was drawn that way."
  } else if pull is some(habit) {
    "Your pin was drawn to {habit.label} instead."
  } else if round.is_good(pin) {
    "You didn’t take it."
  } else {
    "Your miss doesn’t fit that habit."
  }

  "The bait was {bait.habit.label}, {squares(round.miss(bait.spot))} from the true point. {outcome}"
}

pub fn headline(attempts: [Attempt]) -> Text {
  match Habit.all.filter(habit => tally.has_habit(attempts, habit)) {
    [] if attempts.any(attempt => attempt.is_baited()) =>
      "You wavered, but no habit has hold of you"
    [] => "You never took the bait"
    [only] => "Your eye is drawn to {only.label}"
    [first, second] => "Your eye is drawn to {first.label} and {second.label}"
    else => "Your eye takes every bait there is"
  }
}

pub table advice(habit: Habit) -> Str {
  :outline => "The rope goes round air and straw too. Start from the salt, and let the rest tug you a little."
  :biggest => "Bulk isn’t weight. Solid white salt outweighs a sheaf five times its size."
  :darkest => "Dark things look heavy, but here the palest is the heaviest. Trust the key."
}

pub fn footnote(attempt: Attempt) -> Text {
  bait = attempt.round.bait else return "A lesson"
  if attempt.is_baited() { "Drawn to {bait.habit.label}" } else { "Bait: {bait.habit.label}" }
}

pub fn journeys_kept(count: Int, loss: Loss) -> Text {
  if count == 0 and loss == :nothing {
    "No entries yet"
  } else {
    count.with_noun("entry", "entries")
  }
}

pub table warning(loss: Loss) -> Str? {
  :nothing    => none
  :part       => "Part of your saved ledger couldn’t be read."
  :everything => "Your saved ledger couldn’t be read."
}

pub fn habits_named(entry: Entry) -> Text {
  named = Habit.all.filter(habit => entry.has_habit(habit))
  if named.is_empty() { "no habit" } else { named.map(habit => habit.label).join(", ") }
}

pub fn trend(entries: [Entry]) -> Text {
  match entries.map(entry => squares(entry.average)) {
    [] => "No average misses yet"
    [only] => "One average miss, of {only}"
    [oldest, .., newest] =>
      "Average misses, from {oldest} in the oldest entry to {newest} in the newest"
  }
}

pub fn evidence(entries: [Entry], habit: Habit) -> Text {
  if recent_baits(entries, habit) is some(baits) {
    "You took the bait on {baits} of your last {sample_size * caravan.trials_per_habit}."
  } else {
    "It takes {(sample_size - entries.size).with_noun("more entry", "more entries")} to tell."
  }
}

pub fn baits_taken(attempts: [Attempt], habit: Habit) -> Text {
  (baited, trials) = (tally.times_baited(attempts, habit), tally.trials_of(attempts, habit))
  "You took the bait on {baited} of {trials.size} bundles."
}

pub fn run(count: Int) -> Text { "{count} clean in a row" }
