// How far a player has come with one caravan, and where they've put their pins.
import json { Json }
import ./caravan { CaravanNumber, RoundIndex, round_count }
import ./geometry { Point }

// No bundle comes near this size. The limit is for saved pins, which could have been edited.
pub type Mark = Point where -5000 <= it.x <= 5000 and -5000 <= it.y <= 5000

pub type Journey {
  pub readonly number: CaravanNumber,
  pub readonly pins: List<Mark> = [],
  // How many bundles have been left behind.
  pub readonly loaded: Int = 0,
}
  // Each bundle that's been left behind has one pin, and the one in hand has at most one.
  claim 0 <= @loaded <= @pins.size <= min(@loaded + 1, round_count)

pub Journey is Json

pub fn Journey.new(number: CaravanNumber) -> Journey { Journey { number } }

// Which bundle is in hand. There's none once the caravan has arrived.
pub fn Journey.current(self) -> RoundIndex? { RoundIndex.of(@loaded) }

pub fn Journey.current_pin(self) -> Point? { @pins.get(@loaded) }

// Only a bundle's first pin counts, so nobody can move theirs after seeing the answer.
pub fn Journey.pin(edit self, point: Mark) {
  spec is_open = old @loaded < round_count and old @pins.size == old @loaded
  claim @pins == if is_open { old @pins + [point] } else { old @pins }
  claim @loaded == old @loaded and @number == old @number

  if @current() is not none and @current_pin() is none { @pins.push(point) }
}

// A bundle can't be skipped.
pub fn Journey.move_on(edit self) {
  claim @loaded == old @pins.size
  claim @pins == old @pins and @number == old @number

  @loaded = @pins.size
}

// Goes over to the wanted caravan. `given_up` is the one that the player has agreed to leave, and
// this returns false if any other's pins are in the way.
pub fn Journey.switch_to(edit self, wanted: CaravanNumber, given_up: CaravanNumber?) -> Bool {
  claim result == (old @number == wanted or old @pins.is_empty() or given_up == some(old @number))
  claim @number == if result { wanted } else { old @number }

  // Pins are never lost without a yes, or carried over to another caravan's bundles.
  claim if given_up != some(old @number) { @pins == old @pins }
  claim if @number == old @number { self == old self } else { @pins.is_empty() }

  if @number == wanted { return true }
  if not @pins.is_empty() and given_up != some(@number) { return false }
  self = Journey(wanted)
  true
}
