// The journey that's being played.
import ./caravan { caravan_count, round_count }
import ./geometry { Point }
import ./journey { Journey }

pub var journey = Journey(1)

live number = @journey.number
pub live rounds = List.filled_by(round_count, index => caravan.deal(@number, index))

pub fn pin(point: Point) { @journey.pin(point) }

pub fn move_on() { @journey.move_on() }
