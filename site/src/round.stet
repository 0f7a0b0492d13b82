// One bundle as it's put to the player, and what a pin in it can be taken to show.
import ./bundle { Bundle }
import ./geometry { Point, distance_squared, square }
import ./habit { Habit }
import ./ruler { is_under_30_degrees, is_under_60_degrees, is_within_tenths, pythagoras, span }

// A pin that's within this distance of the balance point is a good one.
pub const good_miss = square

// A habit's spot is clearly different if it's at least this far from the balance point.
pub const clear_gap = 3 * square

// The habit that a bundle tests, and where that habit would put the pin.
pub data Bait { habit: Habit, spot: Point }

pub type Round {
  pub readonly bundle: Bundle,
  pub readonly balance: Point,
  pub readonly bait: Bait?,
}
  claim @balance == @bundle.balance_point()
  claim if @bait is some(bait) {
    bait.habit.spot(@bundle) == some(bait.spot)
      and is_fair(@bundle, @balance, bait.habit, bait.spot)
  }

// A bundle tests a habit only if that habit predicts a clearly different spot: three squares from
// the balance point, and in another direction than the other habits' spots.
spec fn is_fair(bundle: Bundle, balance: Point, habit: Habit, spot: Point) -> Bool {
  span(spot, balance) >= (3 * square) * (3 * square) and every other: Habit {
    other == habit or points_elsewhere(other.spot(bundle), spot, balance)
  }
}

spec fn points_elsewhere(rival: Point?, spot: Point, balance: Point) -> Bool {
  other = rival else return false
  is_within_tenths(other, balance, 10) or not is_under_60_degrees(balance, other, spot)
}

// A round that tests no habit.
pub fn Round.lesson(bundle: Bundle) -> Round {
  claim result.bundle == bundle and result.bait is none

  Round { bundle, balance: bundle.balance_point(), bait: none }
}

// Returns none if the bundle can't tell this habit from a true eye, or from another habit.
pub fn Round.trial(bundle: Bundle, habit: Habit) -> Round? {
  claim if result is some(round) { round.bundle == bundle and round.bait?.habit == some(habit) }

  // No fair bundle is turned away.
  claim if habit.spot(bundle) is some(spot)
      and is_fair(bundle, bundle.balance_point(), habit, spot) {
    result is not none
  }

  balance = bundle.balance_point()
  spot = try habit.spot(bundle)
  if distance_squared(spot, balance) < clear_gap * clear_gap { return none }
  for other in Habit.all {
    if other != habit and not is_ruled_out(other.spot(bundle), spot, balance) { return none }
  }

  Round { bundle, balance, bait: Bait { habit, spot } }
}

// A rival habit can't be mistaken for the bait if its own spot is a good pin, or is at least 60°
// round from the bait. One with no spot could send a pin anywhere.
fn is_ruled_out(rival: Point?, spot: Point, balance: Point) -> Bool {
  claim result == points_elsewhere(rival, spot, balance)

  other = rival else return false
  is_near(other, balance) or not is_within_angle(other, spot, balance, 1)
}

fn is_near(pin: Point, balance: Point) -> Bool {
  distance_squared(pin, balance) <= good_miss * good_miss
}

// Whether the angle between `a` and `b`, as seen from `corner`, is so small that its cosine squared
// is over this many quarters. One quarter is 60°, and three are 30°.
fn is_within_angle(a: Point, b: Point, corner: Point, quarters: Int) -> Bool {
  claim if quarters == 1 { result == is_under_60_degrees(corner, a, b) }
  claim if quarters == 3 { result == is_under_30_degrees(corner, a, b) }

  proof pythagoras(corner, a, b)
  along = a.minus(corner).dot(b.minus(corner))
  lengths = distance_squared(a, corner) * distance_squared(b, corner)
  along > 0 and 4 * along * along > quarters * lengths
}

pub fn Round.is_good(self, pin: Point) -> Bool {
  claim result == is_within_tenths(pin, @balance, 10)

  is_near(pin, @balance)
}

// A pin has to be a real miss, to head within 30° of the habit's spot, and to end nearer that spot
// than the balance point is.
pub spec fn takes_bait(pin: Point, spot: Point, balance: Point) -> Bool {
  not is_within_tenths(pin, balance, 10)
    and is_under_30_degrees(balance, pin, spot)
    and span(pin, spot) < span(balance, spot)
}

// Whether the pin counts against the habit that's being tested.
pub fn Round.is_baited(self, pin: Point) -> Bool {
  claim result == (@bait is some(bait) and takes_bait(pin, bait.spot, @balance))

  // Nobody is blamed in a lesson, for a good pin, or for following some other habit.
  claim if result { @bait is not none and span(pin, @balance) > square * square }

  claim if result and @bait is some(bait) {
    every other: Habit { other == bait.habit or other.spot(@bundle) != some(pin) }
  }

  // Whoever does just what the habit says is caught.
  claim if @bait?.spot == some(pin) { result }

  spot = (@bait else return false).spot
  not @is_good(pin)
    and is_within_angle(pin, spot, @balance, 3)
    and distance_squared(pin, spot) < distance_squared(@balance, spot)
}

// A player who is drawn toward another habit's spot, by any distance, isn't blamed for the habit
// that's being tested. A spot that's a good pin draws nobody astray.
pub proof fn habits_are_not_confused(round: Round, pin: Point, other: Habit, spot: Point) {
  require round.bait?.habit != some(other), other.spot(round.bundle) == some(spot)
  require not is_within_tenths(spot, round.balance, 10)
  require is_under_30_degrees(round.balance, pin, spot)
  claim not round.is_baited(pin)

  if round.bait is some(bait) and is_under_30_degrees(round.balance, pin, bait.spot) {
    ruler.angles_add(round.balance, pin, spot, bait.spot)
  }
}

// The bundle could fairly test this habit, and the pin would then take its bait.
spec fn is_drawn_to(round: Round, pin: Point, habit: Habit) -> Bool {
  spot = habit.spot(round.bundle) else return false
  is_fair(round.bundle, round.balance, habit, spot) and takes_bait(pin, spot, round.balance)
}

fn Round.fits(self, pin: Point, habit: Habit) -> Bool {
  claim result == is_drawn_to(self, pin, habit)

  Round.trial(@bundle, habit) is some(trial) and trial.is_baited(pin)
}

// Two fair spots are at least 60° apart, so no pin heads within 30° of both.
proof fn one_habit_at_most(round: Round, pin: Point, habit: Habit, other: Habit) {
  require is_drawn_to(round, pin, habit)
  claim other == habit or not is_drawn_to(round, pin, other)

  if is_drawn_to(round, pin, other)
      and habit.spot(round.bundle) is some(spot)
      and other.spot(round.bundle) is some(rival) {
    ruler.angles_add(round.balance, pin, rival, spot)
  }
}

// The habit that drew a pin, whether or not it's the bait. This is only for the verdict's words,
// and counts toward nothing. It's a diagnosis all the same, so the habit has to be one that the
// bundle could have tested.
pub fn Round.pull(self, pin: Point) -> Habit? {
  // This holds of every habit, so the order in which they're tried decides nothing.
  claim every habit: Habit { (result == some(habit)) == is_drawn_to(self, pin, habit) }

  // The verdict never contradicts the reckoning.
  claim if @bait is some(bait) {
    (result == some(bait.habit)) == takes_bait(pin, bait.spot, @balance)
  }

  // Nobody is blamed for a good pin, for a habit that was nearly right, or for following another.
  claim if result is some(habit) {
    span(pin, @balance) > square * square
      and habit.spot(@bundle) is some(spot)
      and span(spot, @balance) >= 9 * square * square
      and every other: Habit { other == habit or other.spot(@bundle) != some(pin) }
  }

  for habit in Habit.all {
    if @fits(pin, habit) {
      prove every other: Habit { other == habit or not is_drawn_to(self, pin, other) } by {
        one_habit_at_most(self, pin, habit, other)
      }

      return habit
    }
  }

  none
}

// How far a pin is from the balance point, in tenths of a square. It's rounded up, so that a miss
// that's shown as 1.0 is always a good one.
pub fn Round.miss(self, pin: Point) -> Int {
  claim result >= 0 and is_within_tenths(pin, @balance, result)
  claim result == 0 or not is_within_tenths(pin, @balance, result - 1)

  // The figure never contradicts the verdict.
  claim (result == 0) == (pin == @balance)
  claim (result <= 10) == @is_good(pin)
  claim if @is_baited(pin) { result > 10 }

  squared = distance_squared(pin, @balance)
  root = squared.isqrt()
  units = if root * root < squared { root + 1 } else { root }
  units.ceil_div(square / 10)
}

pub fn Round.grade(self, pin: Point) -> Grade {
  claim (result == :dead_on) == is_within_tenths(pin, @balance, 3)
  claim (result is :dead_on | :good) == is_within_tenths(pin, @balance, 10)
  claim (result != :spilled) == is_within_tenths(pin, @balance, 25)

  grade_of(@miss(pin))
}

pub table Grade | label: Str          | mark: Str {
  dead_on       | "Dead on"           | "🎯"
  good          | "A good eye"        | "🟩"
  lopsided      | "Lopsided"          | "🟨"
  spilled       | "The camel objects" | "🟥"
}

pub table grade_of(miss: Int) -> Grade {
  0..=3   => :dead_on
  4..=10  => :good
  11..=25 => :lopsided
  else    => :spilled
}
