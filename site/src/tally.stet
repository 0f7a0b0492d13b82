// What a journey's pins add up to.
import ./geometry { Point, nearest_share }
import ./habit { Habit }
import ./round { Grade, Round, takes_bait }
import ./ruler { is_within_tenths }
import ./sketch { Dot }

pub data Attempt { round: Round, pin: Point }

pub fn Attempt.miss(self) -> Int { @round.miss(@pin) }

pub fn Attempt.grade(self) -> Grade { @round.grade(@pin) }

pub fn Attempt.is_baited(self) -> Bool { @round.is_baited(@pin) }

fn Attempt.tests(self, habit: Habit) -> Bool { @round.bait?.habit == some(habit) }

// Where the pin fell, on a map that has the true point at (0, 0) and the bait at (1, 0).
pub fn Attempt.drift(self) -> Dot? {
  bait = (try @round.bait).spot.minus(@round.balance)
  error = @pin.minus(@round.balance)
  Dot.of(Point { x: bait.dot(error), y: bait.cross(error) }) / F64(bait.dot(bait))
}

// The mean of the misses that were shown, to the nearest tenth of a square.
pub fn average_miss(attempts: [Attempt]) -> Int? {
  spec total = attempts.sum(attempt => attempt.round.miss(attempt.pin))
  claim (result is none) == attempts.is_empty()
  claim if result is some(mean) {
    -attempts.size <= 2 * (total - mean * attempts.size) < attempts.size
  }

  if attempts.is_empty() { return none }
  nearest_share(attempts.sum(attempt => attempt.miss()), attempts.size)
}

pub fn trials_of(attempts: [Attempt], habit: Habit) -> List<Attempt> {
  claim result == attempts.filter(attempt => attempt.round.bait?.habit == some(habit))

  attempts.filter(attempt => attempt.tests(habit))
}

spec fn misses_a_trial(attempt: Attempt, habit: Habit) -> Bool {
  attempt.round.bait?.habit == some(habit)
    and not is_within_tenths(attempt.pin, attempt.round.balance, 10)
}

pub spec fn falls_for(attempt: Attempt, habit: Habit) -> Bool {
  bait = attempt.round.bait else return false
  bait.habit == habit and takes_bait(attempt.pin, bait.spot, attempt.round.balance)
}

pub fn times_baited(attempts: [Attempt], habit: Habit) -> Int {
  claim result == attempts.count(attempt => falls_for(attempt, habit))
  claim result <= attempts.count(attempt => misses_a_trial(attempt, habit))

  var times = 0
  for attempt in attempts {
    if attempt.tests(habit) and attempt.is_baited() { times += 1 }
  }

  times
}

// One slip could be chance, so a habit is named only if its bait was taken twice.
pub fn has_habit(attempts: [Attempt], habit: Habit) -> Bool {
  claim result == (attempts.count(attempt => falls_for(attempt, habit)) >= 2)

  // Nobody is given a habit without two real misses, on bundles that were packed to test it.
  claim if result {
    attempts.count(attempt => misses_a_trial(attempt, habit)) >= 2
  }

  times_baited(attempts, habit) >= 2
}

spec fn follows(attempt: Attempt, habit: Habit) -> Bool {
  habit.spot(attempt.round.bundle) == some(attempt.pin)
}

// A player who does just what one habit says, on every trial, is given that habit once it's been
// tested twice, and is never given another.
pub proof fn a_habit_is_found_out(attempts: [Attempt], habit: Habit, named: Habit) {
  require every attempt in attempts { attempt.round.bait is none or follows(attempt, habit) }

  spec trials = attempts.count(attempt => attempt.round.bait?.habit == some(habit))
  claim has_habit(attempts, named) == (named == habit and trials >= 2)

  prove every it in attempts {
    falls_for(it, named) == (named == habit and it.round.bait?.habit == some(habit))
  } by {
    follower_falls_for(it, habit, named)
  }
}

proof fn follower_falls_for(attempt: Attempt, habit: Habit, named: Habit) {
  require attempt.round.bait is none or follows(attempt, habit)
  claim falls_for(attempt, named) == (named == habit and attempt.round.bait?.habit == some(habit))

  // The habit's own spot takes the bait, and a fair bundle keeps the other habits' spots out of it.
  if attempt.round.bait is some(bait) {
    prove takes_bait(attempt.pin, bait.spot, attempt.round.balance) == (bait.habit == habit) by {
      cases bait.habit == habit
    }
  }
}

pub table rank_for(average_miss: Int) -> Str {
  0..=4   => "Master of the caravan"
  5..=8   => "Head loader"
  9..=13  => "Loader"
  14..=20 => "Apprentice"
  else    => "Water carrier"
}
