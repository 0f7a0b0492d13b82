import ./caravan
import ./journey { journey_after }

// A ledger of these caravans, each with the bundles whose bait was taken.
pub fn ledger_of(journeys: [(caravan.CaravanNumber, List<Int>)]) -> Ledger {
  var book = Ledger()
  for (number, baited) in journeys {
    attempts = tally.taking_baits(number, baited)
    rounds = attempts.map(attempt => attempt.round)
    var career = Career(number)
    for point in tally.pins_of(attempts) {
      career.pin(point)
      career.move_on(rounds, book)
    }

    book.enter(career, rounds)
  }

  book
}

test "an entry has its journey's average, its baits and the habits that they make" {
  [entry] = ledger_of([(1, [4, 5, 7, 11])]).entries else panic("not one entry")
  expect entry.journey.number == 1
  expect Habit.all.map(habit => entry.times_baited(habit)) == [0, 1, 3]
  expect Habit.all.filter(habit => entry.has_habit(habit)) == [:darkest]
  expect ledger_of([(1, [5, 7, 11]), (23, [6])]).entries.map(it => it.average) == [16, 5]
}

// The ledger that an older page could save, with both of these journeys through one caravan.
pub fn doubled_ledger() -> Ledger {
  Ledger { entries: ledger_of([(1, [5])]).entries + ledger_of([(1, [])]).entries }
}

// An entry for every caravan, of which only the last has true sums and pins.
pub fn full_ledger() -> Ledger {
  [last] = ledger_of([(999, [4])]).entries else panic("not one entry")
  pins = json.encode(last.journey.pins)
  var entries = List.filled_by(998, i => Entry {
    journey: json.try_decode<Journey>(
      `{"number":` + "{i + 1}" + `,"loaded":12,"pins":` + pins + "}"
    ) else panic("no journey"),
    average: 20 - i / 60 + i * i % 7,
    baits: List.filled_by(i % 10, bait => Habit.all[bait % 3]),
  })

  entries.push(last)
  Ledger { entries }
}

// The first entries of the full ledger.
pub fn long_ledger(count: Int) -> Ledger { Ledger { entries: full_ledger().entries[..count] } }

pub fn entry_with(baits: List<Habit>) -> Entry {
  Entry { journey: journey_after(1, 12), average: 0, baits }
}

test "whatever is written over part of a save, the entries that it misses are read in order" (
  start: u16,
  length: u8,
  scrawl: Text,
) {
  book = Ledger { entries: List.filled_by(4, i => entry_with(List.filled(i, Habit.darkest))) }
  text = json.encode(book)
  expect Ledger.from_text(text) == book

  from = Int(start) % text.size
  to = min(from + Int(length), text.size)
  missed = book.entries.filter(entry => {
    text[..from].contains(json.encode(entry)) or text[to..].contains(json.encode(entry))
  })

  damaged = text[..from] + scrawl + text[to..]
  found = Ledger.from_text(damaged)
  expect found.entries.filter(entry => missed.has(entry)) == missed

  // A cut can join two entries into one, and leave a save that shows no sign of it.
  expect found.loss == :part or json.try_decode<Ledger>(damaged) == found
}

test "only a save that lists no entries is an empty ledger" {
  expect Ledger.from_text(json.encode(Ledger())) == Ledger()
  for text in [`{"entries":[]}`, `{ "entries": [ ] }`] { expect Ledger.from_text(text) == Ledger() }
  for text in ["", "salt", "null", "[]", `{"entries":null}`, `{"entries":5}`, `{"entrie":[7]}`] {
    expect Ledger.from_text(text) == Ledger { loss: :everything }
  }
}
