// What a journey's pins add up to.
import ./geometry { Point, nearest_share }
import ./habit { Habit }
import ./round { Grade, Round }
import ./sketch { Dot }

pub data Attempt { round: Round, pin: Point }

pub fn Attempt.miss(self) -> Int { @round.miss(@pin) }

pub fn Attempt.grade(self) -> Grade { @round.grade(@pin) }

pub fn Attempt.is_baited(self) -> Bool { @round.is_baited(@pin) }

fn Attempt.tests(self, habit: Habit) -> Bool { @round.bait?.habit == some(habit) }

// Where the pin fell, on a map that has the true point at (0, 0) and the bait at (1, 0).
pub fn Attempt.drift(self) -> Dot? {
  bait = (try @round.bait).spot.minus(@round.balance)
  error = @pin.minus(@round.balance)
  Dot.of(Point { x: bait.dot(error), y: bait.cross(error) }) / F64(bait.dot(bait))
}

// The mean of the misses that were shown, to the nearest tenth of a square.
pub fn average_miss(attempts: [Attempt]) -> Int? {
  if attempts.is_empty() { return none }
  nearest_share(attempts.sum(attempt => attempt.miss()), attempts.size)
}

pub fn trials_of(attempts: [Attempt], habit: Habit) -> List<Attempt> {
  attempts.filter(attempt => attempt.tests(habit))
}

spec fn misses_a_trial(attempt: Attempt, habit: Habit) -> Bool {
  attempt.round.bait?.habit == some(habit) and not attempt.round.is_good(attempt.pin)
}

pub fn times_baited(attempts: [Attempt], habit: Habit) -> Int {
  claim result <= attempts.count(attempt => misses_a_trial(attempt, habit))

  var times = 0
  for i, attempt in attempts {
    invariant times <= attempts[..i].count(it => misses_a_trial(it, habit))

    if attempt.tests(habit) and attempt.is_baited() { times += 1 }
  }

  times
}

// One slip could be chance, so a habit is named only if its bait was taken twice.
pub fn has_habit(attempts: [Attempt], habit: Habit) -> Bool {
  // Nobody is given a habit without two real misses, on bundles that were packed to test it.
  claim if result {
    attempts.count(attempt => misses_a_trial(attempt, habit)) >= 2
  }

  times_baited(attempts, habit) >= 2
}

pub table rank_for(average_miss: Int) -> Str {
  0..=4   => "Master of the caravan"
  5..=8   => "Head loader"
  9..=13  => "Loader"
  14..=20 => "Apprentice"
  else    => "Water carrier"
}
