// The player's moves in a journey or a drill. Each is meant for what this tab was showing. If
// another tab has played on meanwhile, this one just catches up, so a pin never lands in a bundle
// that the player hasn't seen.
import ./double_press
import ./geometry { Point }
import ./habit { Habit }
import ./saves

// The journey's bundles that have been left behind, with their pins.
pub live attempts = saves.career.attempts(saves.rounds)

// The journey waits while there's a drill, even one that's showing its result.
pub live is_drilling = saves.practice.drill is not none

pub fn pin(point: Point) {
  shown = copy saves.journey
  saves.catch_up()
  if @is_drilling { return }
  saves.change_career(career => if career.journey == shown { career.pin(point) })
  double_press.note(:pinned)
}

pub fn move_on() {
  if not double_press.allows(:leave_verdict) { return }
  (shown, dealt) = (copy saves.journey, copy saves.rounds)
  saves.catch_up()
  if @is_drilling { return }
  book = copy saves.ledger
  saves.change_career(career => if career.journey == shown { career.move_on(dealt, book) })
  saves.enter_journey()
  double_press.note(:moved_on)
}

pub fn begin_drill(habit: Habit) {
  if not double_press.allows(:leave_screen) { return }
  saves.catch_up()

  // A newcomer's caravan isn't saved until now, and a reload would deal another.
  saves.save_career()
  luck = Random.below(1_000_000)
  saves.change_practice(it => it.begin(habit, luck))
}

pub fn pin_in_drill(point: Point) {
  shown = copy saves.practice.drill
  saves.catch_up()
  saves.change_practice(it => if it.drill == shown { it.pin(point) })
  double_press.note(:pinned)
}

pub fn move_on_in_drill() {
  if not double_press.allows(:leave_verdict) { return }
  (shown, dealt) = (copy saves.practice.drill, copy saves.drill_rounds)
  saves.catch_up()
  saves.change_practice(it => if it.drill == shown { it.move_on(dealt) })
  double_press.note(:moved_on)
}

// "Back to the caravan" is offered beside a verdict, and on the result.
pub fn end_drill() {
  if not (double_press.allows(:leave_verdict) and double_press.allows(:leave_screen)) { return }
  saves.catch_up()
  saves.change_practice(it => it.end())
  double_press.note(:moved_on)
}
