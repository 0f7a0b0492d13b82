// The journeys that a player has finished.
import json { Json }
import ./caravan { CaravanNumber }
import ./career { Career }
import ./habit { Habit }
import ./journey { Journey }
import ./round { Round }
import ./tally { Attempt }

// The sums are kept beside the pins, since dealing every entry's bundles again would take minutes.
pub type Entry {
  pub readonly journey: Journey,
  pub readonly average: Size,
  // The habit behind each bait that was taken.
  baits: List<Habit>,
}
  claim @journey.loaded == 12

pub Entry is Json

fn Entry.new(journey: Journey, attempts: [Attempt]) -> Entry {
  require journey.loaded == 12, attempts.size == 12

  // An entry says what its reckoning does.
  claim result.journey == journey and tally.average_miss(attempts) == some(result.average)
  claim every habit: Habit {
    result.times_baited(habit) == tally.times_baited(attempts, habit)
  }

  claim every habit: Habit { result.has_habit(habit) == tally.has_habit(attempts, habit) }

  var baits = List<Habit>()
  for i, attempt in attempts {
    invariant every habit: Habit {
      baits.count(it => it == habit) == attempts[..i].count(it => tally.falls_for(it, habit))
    }

    if attempt.is_baited() and attempt.round.bait is some(bait) { baits.push(bait.habit) }
  }

  average = tally.average_miss(attempts) else panic("a finished journey has no pins")
  Entry { journey, average, baits }
}

pub fn Entry.attempts(self) -> List<Attempt> {
  List.filled_by(caravan.round_count, index => Attempt {
    round: caravan.deal(@journey.number, index),
    pin: @journey.pins[index],
  })
}

pub fn Entry.times_baited(self, habit: Habit) -> Int { @baits.count(it => it == habit) }

pub fn Entry.has_habit(self, habit: Habit) -> Bool { @times_baited(habit) >= 2 }

// How much of a saved ledger couldn't be read.
pub type Loss = nothing | part | everything

// The oldest entry is first.
pub type Ledger { pub readonly entries: List<Entry> = [], pub readonly loss: Loss = :nothing }
  // An entry never changes or goes.
  claim every method {
    @entries.size >= old @entries.size and @entries[..old @entries.size] == old @entries
  }
  // No caravan gets a second entry, though an older page may have saved two.
  claim every method {
    every number: CaravanNumber {
      entries_of_caravan(@entries, number) <= max(1, entries_of_caravan(old @entries, number))
    }
  }

pub Ledger is Json { skip loss }

pub fn Ledger.new() -> Ledger { Ledger {} }

// Reads a save, and leaves out any entry that's damaged.
pub fn Ledger.from_text(text: Str) -> Ledger { read_sound_save(text) else salvage(text) }

fn read_sound_save(text: Str) -> Ledger? {
  // `entries` has a default, so an object that has lost its list decodes as an empty ledger too.
  // Only the text can tell that from one that really is empty.
  if json.try_decode<Ledger>(text) is some(whole) and not whole.entries.is_empty() { return whole }
  if is_empty_save(text) { Ledger() } else { none }
}

fn is_empty_save(text: Str) -> Bool {
  without_spaces = text.words().list().join("")
  without_spaces == `{"entries":[]}`
}

// A damaged save may no longer be JSON, so each pair of braces is tried as an entry by itself.
fn salvage(text: Str) -> Ledger {
  var entries = List<Entry>(), starts = List<Int>()
  for at, byte in text.bytes {
    if byte == '{' { starts.push(at) }
    if byte == '}' and starts.pop() is some(start) {
      if json.try_decode<Entry>(text[start..=at]) is some(entry) { entries.push(entry) }
    }
  }

  loss = if entries.is_empty() { Loss.everything } else { Loss.part }
  Ledger { entries, loss }
}

pub spec fn entries_of_caravan(entries: [Entry], number: CaravanNumber) -> Int {
  entries.count(entry => entry.journey.number == number)
}

spec fn entries_of(ledger: Ledger, journey: Journey) -> Int {
  ledger.entries.count(entry => entry.journey == journey)
}

// Whether any journey through this caravan has an entry.
pub fn Ledger.has_caravan(self, number: CaravanNumber) -> Bool {
  claim result == (entries_of_caravan(@entries, number) >= 1)

  @entries.any(entry => entry.journey.number == number)
}

// What the ledger makes of a journey. Each but a replay goes through the first three in turn.
pub type Status = under_way | owed_entry | entered | replay

// The one answer to whether the career's journey is a replay, and whether it has its entry.
pub fn Ledger.status_of(self, career: Career) -> Status {
  spec is_first =
    not career.knew_caravan() and entries_of_caravan(@entries, career.journey.number) == 0
  claim (result == :under_way) == (is_first and career.journey.loaded < 12)
  claim (result == :owed_entry) == (is_first and career.journey.loaded == 12)
  claim (result == :entered)
    == (not career.knew_caravan() and entries_of(self, career.journey) >= 1)
  claim if result == :entered { career.journey.loaded == 12 }

  if career.knew_caravan() { return :replay }
  if not @has_caravan(career.journey.number) {
    return if career.journey.current() is none { :owed_entry } else { :under_way }
  }

  // An older page may have finished a journey without knowing that its caravan had another's entry.
  if @entries.any(entry => entry.journey == career.journey) { :entered } else { :replay }
}

// Gives the career's journey its entry, if it's owed one. `rounds` are its caravan's twelve.
pub fn Ledger.enter(edit self, career: Career, rounds: [Round]) {
  spec counts = career.journey.loaded == 12
    and not career.knew_caravan()
    and entries_of_caravan(old @entries, career.journey.number) == 0
  claim if counts {
    @entries == old @entries + [Entry(career.journey, career.attempts(rounds))]
  } else {
    @entries == old @entries
  }

  // A journey that counts is never left out or entered twice, and no other gets in.
  claim every journey: Journey {
    entries_of(self, journey)
      == if counts and journey == career.journey { 1 } else { entries_of(old self, journey) }
  }

  if @status_of(career) == :owed_entry {
    @entries.push(Entry(career.journey, career.attempts(rounds)))
  }
}
