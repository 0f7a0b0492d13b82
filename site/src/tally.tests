import ./caravan { CaravanNumber, deal, deal_all }

// A caravan's twelve bundles, each with the pin that's chosen for it.
pub fn attempts_on(number: CaravanNumber, choose: fn(Round) -> Point) -> List<Attempt> {
  deal_all(number).map(round => Attempt { round, pin: choose(round) })
}

// Each pin is this many units to the right of its true point.
pub fn missing_by(number: CaravanNumber, offset: Int) -> List<Attempt> {
  attempts_on(number, round => round.balance.plus(Point { x: offset }))
}

// Takes the bait on these bundles, which are counted from 1, and pins every other true point.
pub fn taking_baits(number: CaravanNumber, baited: [Int]) -> List<Attempt> {
  var attempts = missing_by(number, 0)
  for nth in baited {
    attempts[nth - 1].pin = attempts[nth - 1].round.bait?.spot else panic("no bait")
  }

  attempts
}

pub fn pins_of(attempts: [Attempt]) -> List<Point> { attempts.map(attempt => attempt.pin) }

test "a player who always follows one habit is given that habit, and no other" {
  (number, habit) = (each(1, 40, 999), Habit.all[each(0..3)])
  attempts = attempts_on(number, round => habit.spot(round.bundle) else round.balance)
  for other in Habit.all {
    expect trials_of(attempts, other).size == 3
    expect times_baited(attempts, other) == if other == habit { 3 } else { 0 }
    expect has_habit(attempts, other) == (other == habit)
  }
}

test "so is a player who is only drawn halfway" {
  (number, habit) = (each(2, 41, 998), Habit.all[each(0..3)])
  attempts = attempts_on(number, round => {
    spot = habit.spot(round.bundle) else round.balance
    (Dot.of(spot.plus(round.balance)) / 2.0).rounded()
  })

  expect Habit.all.filter(other => has_habit(attempts, other)) == [habit]
}

test "one slip isn't a habit, and two are" {
  var trials = trials_of(attempts_on(1, round => round.balance), :darkest)
  for slips in 1..=2 {
    trials[slips].pin = trials[slips].round.bait?.spot else panic("no bait")
    expect has_habit(trials, :darkest) == (slips == 2)
  }
}

test "a pin's drift is measured along the way to the bait" {
  round = deal(1, 5)
  way = (round.bait?.spot else panic("no bait")).minus(round.balance)
  expect Attempt { round, pin: round.balance.plus(way) }.drift() == Dot { x: 1.0 }
  expect Attempt { round, pin: round.balance.minus(way) }.drift() == Dot { x: -1.0 }
  expect Attempt { round, pin: round.balance.plus(Point { x: -way.y, y: way.x }) }.drift()
    == Dot { y: 1.0 }
}

test "the average miss is rounded to the nearest tenth" {
  round = deal(1, 0)
  attempts = [0, 4, 60].map(x => Attempt { round, pin: round.balance.plus(Point { x }) })
  expect average_miss(attempts) == 11 and average_miss(attempts[..2]) == 1
  expect average_miss([]) is none
}

// Both sides of each limit.
test rank_for {
  0    => "Master of the caravan"
  4    => "Master of the caravan"
  5    => "Head loader"
  8    => "Head loader"
  9    => "Loader"
  13   => "Loader"
  14   => "Apprentice"
  20   => "Apprentice"
  21   => "Water carrier"
  5000 => "Water carrier"
}
