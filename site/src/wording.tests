import ./caravan { deal, round_count }
import ./piece { Material }

// A journey that takes the bait for these habits, and is otherwise perfect.
fn journey_with(habits: [Habit]) -> List<Attempt> {
  tally.attempts_on(3, round => {
    if round.bait is some(bait) and habits.has(bait.habit) { bait.spot } else { round.balance }
  })
}

test "the headline names every habit that was found, and no other" {
  expect headline(journey_with([])) == "You never took the bait"
  expect headline(journey_with([:outline])[..6]) == "You wavered, but no habit has hold of you"
  expect headline(journey_with([:outline])) == "Your eye is drawn to the outline’s middle"
  expect headline(journey_with([:darkest])) == "Your eye is drawn to the darkest piece"
  expect headline(journey_with([:darkest, :outline]))
    == "Your eye is drawn to the outline’s middle and the darkest piece"
  expect headline(journey_with([:biggest, :darkest]))
    == "Your eye is drawn to the biggest piece and the darkest piece"
  expect headline(journey_with(Habit.all)) == "Your eye takes every bait there is"
}

test "a diagnosis tells a good pin from a miss toward the bait, and from a miss away from it" {
  round = deal(3, 7)
  way = (round.bait?.spot else panic("no bait")).minus(round.balance)
  (pin, ending) = each(
    (round.balance.plus(Point { y: 20 }), "You didn’t take it."),
    (round.balance.plus(way), "Your pin was drawn that way."),
    (round.balance.minus(way), "Your miss doesn’t fit that habit."),
  )

  expect (diagnosis(round, pin) else "").ends_with(ending)
  expect diagnosis(deal(3, 0), pin) is none
}

test "a pin on a habit's very spot names that habit only if the spot is clearly different" {
  (number, index, habit, ending) = each(
    (43, 6, Habit.outline, "Your pin was drawn to the outline’s middle instead."),
    (1, 4, :biggest, "Your pin was drawn to the biggest piece instead."),
    (1, 5, :darkest, "Your pin was drawn to the darkest piece instead."),
    // These spots are 2.8 and 1.4 squares from the true point.
    (1, 5, :biggest, "Your miss doesn’t fit that habit."),
    (1, 1, :biggest, ""),
    // These are far enough, but the outline's middle lies 8° and 58° from them.
    (1, 3, :darkest, "Your miss doesn’t fit that habit."),
    (1, 0, :darkest, ""),
  )

  round = deal(number, index)
  words = diagnosis(round, habit.spot(round.bundle) else panic("no spot")) else ""
  expect (words.cut_text("true point. ").1 else words) == ending
}

test "a distance is written in squares, to one decimal place" {
  for count in 0..=400 {
    expect squares(count) == "{(F64(count) / 10.0).to_fixed(1)} squares"
  }
}

test "what the advice and the lessons say about the materials is true" {
  salt = Material.white_salt
  for other in Material.all.filter(material => material != salt) {
    // The palest is the heaviest.
    expect salt.darkness < other.darkness and salt.heaviness > other.heaviness

    // White salt outweighs a sheaf five times its size.
    if other.form == :sheaf { expect salt.heaviness > 5 * other.heaviness }
  }

  // Black straw is still straw.
  expect Material.charred_straw.heaviness == Material.straw.heaviness
}
