// The journey that's being played.
import ./caravan { caravan_count, round_count }
import ./geometry { Point }
import ./journey { Journey }
import ./tally { Attempt }

pub var journey = Journey(1)

live number = @journey.number
pub live rounds = List.filled_by(round_count, index => caravan.deal(@number, index))

// The bundles that have been left behind, with their pins.
pub live loaded =
  List.filled_by(@journey.loaded, i => Attempt { round: @rounds[i], pin: @journey.pins[i] })

pub fn pin(point: Point) { @journey.pin(point) }

pub fn move_on() { @journey.move_on() }

// Starts any caravan but this one.
pub fn start_another() {
  @journey = Journey((@number + Random.below(caravan_count - 1)) % caravan_count + 1)
}
