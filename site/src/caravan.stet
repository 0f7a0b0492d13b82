// The twelve bundles of a caravan, which follow from its number, and those of a drill.
import random { Rng }
import ./cutting { Order, cut }
import ./habit { Habit }
import ./packing { pack }
import ./piece { Material, Piece }
import ./round { Round }

pub const caravan_count = 999
pub const lesson_count = 3
pub const trials_per_habit = 3
pub const round_count = 12

pub type CaravanNumber = Int where 1 <= it <= caravan_count
pub type RoundIndex = Int where 0 <= it < round_count

pub fn deal(number: CaravanNumber, index: RoundIndex) -> Round {
  claim (result.bait is none) == (index < 3)

  var rng = random.stream(number, index)
  if index < lesson_count { return deal_lesson(edit rng, index) }
  deal_trial(edit rng, habit_tested(number, index - lesson_count))
}

pub fn deal_all(number: CaravanNumber) -> List<Round> {
  List.filled_by(round_count, index => deal(number, index))
}

// A drill's bundles follow from its seed, which is never a caravan's number.
pub type DrillSeed = Int where it > caravan_count

pub fn deal_drill(seed: DrillSeed, habit: Habit, index: RoundIndex) -> Round {
  claim result.bait?.habit == some(habit)

  var rng = random.stream(seed, index)
  deal_trial(edit rng, habit)
}

// Each run of three trials tests every habit once, in an order that can't be guessed.
fn habit_tested(number: CaravanNumber, trial: Int) -> Habit {
  var rng = random.stream(number, round_count + trial / Habit.all.size)
  var habits = Habit.all
  rng.shuffle(edit habits)
  habits[trial % habits.size]
}

// A lesson has to be lopsided too, or there would be nothing to learn from it.
fn deal_lesson(edit rng: Rng, index: Int) -> Round {
  claim result.bait is none

  loop {
    round = Round.lesson(pack(edit rng, cut_all(edit rng, lesson_orders(index))))
    if Habit.outline.spot(round.bundle) is some(middle) and not round.is_good(middle) {
      return round
    }
  }
}

// The lessons are about heaviness, then holes, and then hollow jars.
fn lesson_orders(index: Int) -> List<Order> {
  match index {
    0 => [
      Order { material: :white_salt, squares: 30 },
      Order { material: :straw, squares: 42 },
      Order { material: :clay, squares: 24 },
    ]
    1 => [
      Order { material: :white_salt, squares: 66, bore: 15 },
      Order { material: :gray_salt, squares: 22, bore: 3 },
    ]
    else => [
      Order { material: :gray_salt, squares: 26 },
      Order { material: :clay, squares: 52 },
      Order { material: :charred_straw, squares: 22 },
    ]
  }
}

const packings_per_load = 6

// Most bundles can't test a habit fairly, so this keeps packing until one can.
fn deal_trial(edit rng: Rng, habit: Habit) -> Round {
  claim result.bait?.habit == some(habit)

  loop {
    pieces = cut_all(edit rng, trial_orders(edit rng, habit))
    for _ in 0..packings_per_load {
      if Round.trial(pack(edit rng, pieces), habit) is some(round) { return round }
    }
  }
}

// Every load has just one darkest piece and one biggest, so that all three habits have a spot.
fn trial_orders(edit rng: Rng, habit: Habit) -> List<Order> {
  dark: Material = if rng.chance(0.6) { :charred_straw } else { :clay }
  bulky: Material = if dark == :charred_straw and rng.chance(0.6) { :clay } else { :straw }
  match habit {
    :outline => [
      Order {
        material: :white_salt,
        squares: rng.between(40, 48),
        bore: max(0, rng.between(-2, 3)),
      },
      some_of(edit rng, :gray_salt, 9, 14),
      some_of(edit rng, dark, 12, 18),
      some_of(edit rng, :straw, 22, 28),
      some_of(edit rng, bulky, 22, 28),
      some_of(edit rng, :straw, 20, 28),
    ]
    :biggest => [
      salt(edit rng, :white_salt),
      salt(edit rng, :gray_salt),
      some_of(edit rng, bulky, 44, 58),
      some_of(edit rng, dark, 13, 22),
      some_of(edit rng, :straw, 12, 24),
    ]
    :darkest => [
      salt(edit rng, :white_salt),
      some_of(edit rng, bulky, 38, 48),
      salt(edit rng, :gray_salt),
      some_of(edit rng, dark, 20, 27),
      some_of(edit rng, :straw, 12, 20),
    ]
  }
}

fn some_of(edit rng: Rng, material: Material, fewest: Int, most: Int) -> Order {
  Order { material, squares: rng.between(fewest, most) }
}

fn salt(edit rng: Rng, material: Material) -> Order {
  Order { material, squares: rng.between(16, 27), bore: max(0, rng.between(-2, 3)) }
}

fn cut_all(edit rng: Rng, orders: [Order]) -> List<Piece> {
  orders.map(order => cut(edit rng, order))
}
