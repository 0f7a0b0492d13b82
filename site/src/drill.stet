// Practice against one habit. Nothing here knows of the journey or the ledger.
import json { Json }
import ./caravan { DrillSeed, RoundIndex, caravan_count, round_count }
import ./geometry { Point }
import ./habit { Habit }
import ./journey { Mark }
import ./round { Round, takes_bait }
import ./ruler { is_within_tenths }
import ./tally { Attempt }

pub const run_to_pass = 4

// A pin is clean if it doesn't take the bait, and the camel doesn't object.
spec fn is_clean(round: Round, pin: Point) -> Bool {
  is_within_tenths(pin, round.balance, 25)
    and not (round.bait is some(bait) and takes_bait(pin, bait.spot, round.balance))
}

// How many clean pins in a row these end with.
pub fn run_of(attempts: [Attempt]) -> Int {
  spec start = attempts.size - result
  claim 0 <= result <= attempts.size
  claim every i in start..attempts.size { is_clean(attempts[i].round, attempts[i].pin) }
  claim start == 0 or not is_clean(attempts[start - 1].round, attempts[start - 1].pin)

  var run = 0
  for attempt in attempts {
    run = if attempt.is_baited() or attempt.grade() == :spilled { 0 } else { run + 1 }
  }

  run
}

pub type Drill {
  pub readonly habit: Habit,
  pub readonly seed: DrillSeed,
  pub readonly pins: List<Mark> = [],
  // How many bundles have been left behind.
  pub readonly loaded: Int = 0,
  pub readonly is_passed: Bool = false,
}
  // Each bundle that's been left behind has one pin, and the one in hand has at most one.
  claim 0 <= @loaded <= @pins.size <= min(@loaded + 1, 12)
  claim if @is_passed { 4 <= @loaded == @pins.size }

pub Drill is Json

// Which bundle is in hand. There's none once the drill has its result.
pub fn Drill.current(self) -> RoundIndex? {
  claim result == if @is_passed or @loaded == 12 { none } else { some(@loaded) }

  if @is_passed { none } else { RoundIndex.of(@loaded) }
}

pub fn Drill.current_pin(self) -> Point? { @pins.get(@loaded) }

// Every pin so far, with its bundle. `rounds` are the drill's twelve.
pub fn Drill.attempts(self, rounds: [Round]) -> List<Attempt> {
  List.filled_by(@pins.size, i => Attempt { round: rounds[i], pin: @pins[i] })
}

// All that a browser knows of its player's drills.
pub type Practice {
  // The drill that's under way, or whose result is showing.
  pub readonly drill: Drill? = none,
  passes: Map<Habit, Size> = Map(),
  // No drill so far has had a greater seed.
  last_seed: Int = caravan_count,
}
  claim @last_seed >= 999 and (@drill?.seed else 0) <= @last_seed
  claim every method { @last_seed >= old @last_seed }

pub Practice is Json

pub fn Practice.new() -> Practice { Practice {} }

pub fn Practice.times_passed(self, habit: Habit) -> Int { @passes.get(habit) else 0 }

// Starts a drill, in place of any other. It passes over `luck` seeds, so that a browser that has
// forgotten its drills isn't dealt the same ones again.
pub fn Practice.begin(edit self, habit: Habit, luck: Size) {
  claim @drill is some(drill) and drill == Drill { habit, seed: drill.seed }
  claim @drill is some(drill) and drill.seed > old @last_seed
  claim @passes == old @passes

  @last_seed += 1 + luck
  @drill = Drill { habit, seed: @last_seed }
}

// Only a bundle's first pin counts.
pub fn Practice.pin(edit self, point: Mark) {
  claim (@drill is none) == (old @drill is none) and @passes == old @passes
  claim if old @drill is some(before) and @drill is some(after) {
    is_open = before.current() is not none and before.pins.size == before.loaded
    after.pins == if is_open { before.pins + [point] } else { before.pins }
      and Drill { ..before, pins: after.pins } == after
  }

  if edit @drill is some(drill) and drill.current() is not none and drill.current_pin() is none {
    drill.pins.push(point)
  }
}

// `rounds` are the drill's twelve.
pub fn Practice.move_on(edit self, rounds: [Round]) {
  claim @drill?.habit == old @drill?.habit and @drill?.seed == old @drill?.seed

  // A drill is passed just by moving on from a fourth clean pin in a row.
  claim if old @drill is some(before) and @drill is some(after) {
    end = before.pins.size
    after.pins == before.pins
      and after.loaded == end
      and after.is_passed
        == if end > before.loaded {
          end >= 4 and every i in end - 4..end { is_clean(rounds[i], before.pins[i]) }
        } else {
          before.is_passed
        }
  }

  // A drill is counted once, as it's passed, and for its own habit.
  claim every habit: Habit {
    is_just_passed = @drill?.is_passed == some(true) and old @drill?.is_passed == some(false)
    gain = if is_just_passed and @drill?.habit == some(habit) { 1 } else { 0 }
    @times_passed(habit) == old @times_passed(habit) + gain
  }

  if edit @drill is some(drill) and drill.current_pin() is not none {
    has_run = run_of(drill.attempts(rounds)) >= run_to_pass
    drill.loaded = drill.pins.size
    drill.is_passed = has_run
    if has_run { @passes.get_or_insert(drill.habit, 0) += 1 }
  }
}

pub fn Practice.end(edit self) {
  claim @drill is none and @passes == old @passes

  @drill = none
}
