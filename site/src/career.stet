// All that a browser knows of its player's journeys.
import json { Json }
import ./caravan { CaravanNumber }
import ./journey { Journey, Mark }
import ./round { Round }
import ./tally { Attempt }

pub type Career {
  pub readonly journey: Journey,
  // The least average miss of any journey that's been finished.
  pub readonly best: Size? = none,
}

pub Career is Json

pub fn Career.new(number: CaravanNumber) -> Career { Career { journey: Journey(number) } }

// The bundles that have been left behind, with their pins. `rounds` are the caravan's twelve.
pub fn Career.attempts(self, rounds: [Round]) -> List<Attempt> {
  List.filled_by(@journey.loaded, i => Attempt { round: rounds[i], pin: @journey.pins[i] })
}

pub fn Career.pin(edit self, point: Mark) { @journey.pin(point) }

pub fn Career.move_on(edit self, rounds: [Round]) {
  @journey.move_on()
  if @journey.current() is none and tally.average_miss(@attempts(rounds)) is some(average) {
    @best = min(average, @best else average)
  }
}

// See `Journey.switch_to`.
pub fn Career.switch_to(edit self, wanted: CaravanNumber, given_up: CaravanNumber?) -> Bool {
  @journey.switch_to(wanted, given_up)
}
