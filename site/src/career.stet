// All that a browser knows of its player's journeys.
import json { Json }
import ./caravan { CaravanNumber, caravan_count }
import ./journey { Journey, Mark }
import ./ledger { Ledger, entries_of_caravan }
import ./round { Round }
import ./tally { Attempt }

pub type Career {
  pub readonly journey: Journey,
  // The least average miss of any journey that's been finished, apart from replays.
  pub readonly best: Size? = none,
  // The caravans that earlier journeys put a pin in.
  seen_before: Set<CaravanNumber> = Set(),
}

pub Career is Json

pub fn Career.new(first: CaravanNumber) -> Career {
  claim result.best is none and not result.knew_caravan()
  claim every number: CaravanNumber { not result.has_seen(number) }

  Career { journey: Journey(first) }
}

// A caravan is seen once any pin has gone into it.
pub fn Career.has_seen(self, number: CaravanNumber) -> Bool {
  @seen_before.has(number) or (number == @journey.number and not @journey.pins.is_empty())
}

// Whether an earlier journey pinned this one's caravan, as far as this save knows. To learn whether
// the journey is a replay, ask `Ledger.status_of`, which knows the entries too.
pub fn Career.knew_caravan(self) -> Bool { @seen_before.has(@journey.number) }

// The bundles that have been left behind, with their pins. `rounds` are the caravan's twelve.
pub fn Career.attempts(self, rounds: [Round]) -> List<Attempt> {
  List.filled_by(@journey.loaded, i => Attempt { round: rounds[i], pin: @journey.pins[i] })
}

pub fn Career.pin(edit self, point: Mark) {
  claim every number: CaravanNumber {
    @has_seen(number) == (old @has_seen(number) or number == old @journey.number)
  }

  claim @best == old @best and @knew_caravan() == old @knew_caravan()

  @journey.pin(point)
}

// Finishing a journey sets the best, unless it's a replay. `rounds` are the caravan's twelve.
pub fn Career.move_on(edit self, rounds: [Round], book: Ledger) {
  spec finishes = old @journey.loaded < 12 and old @journey.pins.size == 12
  spec has_entry = entries_of_caravan(book.entries, old @journey.number) >= 1
  claim if finishes and not old @knew_caravan() and not has_entry {
    tally.average_miss(@attempts(rounds)) is some(average)
      and @best == some(min(average, old @best else average))
  } else {
    @best == old @best
  }

  // The best never rises, and is never lost.
  claim if old @best is some(before) { @best is some(after) and after <= before }
  claim every number: CaravanNumber { @has_seen(number) == old @has_seen(number) }
  claim @knew_caravan() == (old @knew_caravan() or (finishes and has_entry))

  if @journey.current() is none { return }
  @journey.move_on()
  if @journey.current() is not none { return }

  // This journey has no entry yet, so any for its caravan is from an earlier one that this save has
  // missed. Unless that's recorded, a replay with the same pins would pass for the entry's journey.
  if book.has_caravan(@journey.number) { @seen_before.add(@journey.number) }
  if @knew_caravan() { return }
  average = tally.average_miss(@attempts(rounds)) else panic("a finished journey has no pins")
  @best = min(average, @best else average)
}

// See `Journey.switch_to`.
pub fn Career.switch_to(edit self, wanted: CaravanNumber, given_up: CaravanNumber?) -> Bool {
  spec begins = wanted != old @journey.number
    and (old @journey.pins.is_empty() or given_up == some(old @journey.number))
  claim @knew_caravan() == if begins { old @has_seen(wanted) } else { old @knew_caravan() }
  claim every number: CaravanNumber { @has_seen(number) == old @has_seen(number) }
  claim @best == old @best

  // Pins are never lost without a yes, or carried over to another caravan's bundles.
  claim if given_up != some(old @journey.number) { @journey.pins == old @journey.pins }
  claim if begins { @journey == Journey(wanted) } else { @journey == old @journey }

  before = copy @journey
  if not @journey.switch_to(wanted, given_up) { return false }
  if wanted != before.number and not before.pins.is_empty() { @seen_before.add(before.number) }
  true
}

// The caravans that can be dealt next: the other unseen ones, or any other once there are none.
pub fn Career.next_caravans(self) -> List<CaravanNumber> {
  spec is_any_unseen = any number: CaravanNumber {
    number != @journey.number and not @has_seen(number)
  }

  claim every number: CaravanNumber {
    result.has(number) == (number != @journey.number and not (is_any_unseen and @has_seen(number)))
  }

  var others = List<CaravanNumber>(), unseen = List<CaravanNumber>()
  for next in 1..=caravan_count {
    invariant every number: CaravanNumber {
      others.has(number) == (number < next and number != @journey.number)
        and unseen.has(number) == (others.has(number) and not @has_seen(number))
    }

    if next == @journey.number { continue }
    others.push(next)
    if not @has_seen(next) { unseen.push(next) }
  }

  if unseen.is_empty() { return others }
  prove unseen.has(unseen[0])
  unseen
}
