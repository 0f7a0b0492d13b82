import ./bundle { Bundle, block }
import ./geometry { Point }
import ./ledger { Ledger }

// Twelve bundles that balance at the origin, so that a pin at (2 * n, 0) misses by n tenths.
fn planks() -> List<Round> {
  List.filled(12, Round.lesson(Bundle(block(:white_salt, -140, -140, 14, 14))))
}

fn reloaded(career: Career) -> Career {
  json.try_decode<Career>(json.encode(career)) else panic("the save can't be read")
}

// With few caravans, a player often comes back to one.
type FewCaravans = Int where 1 <= it <= 3
type Step = pin(miss: u8) | move_on | finish(miss: u8) | open(FewCaravans, is_sure: Bool) | reload

// The rules for the best and the ledger, in the words of README.md.
data Diary {
  number: Int = 1,
  misses: List<Int> = [],
  seen: Set<Int> = Set(),
  is_replay: Bool = false,
  best: Int? = none,
  is_finished: Bool = false,
  // Each entry's caravan and average.
  entries: List<(Int, Int)> = [],
}

fn Diary.pin(edit self, miss: Int) {
  @misses.push(miss)
  @seen.add(@number)
}

fn Diary.move_on(edit self) {
  if @misses.size < 12 or @is_replay or @is_finished { return }
  @is_replay = @entries.any(entry => entry.0 == @number)
  if @is_replay { return }
  @is_finished = true
  average = (@misses.sum() + 6) / 12
  @entries.push((@number, average))
  if @best is none or average < (@best else 0) { @best = average }
}

fn Diary.open(edit self, number: Int, is_sure: Bool) {
  if number == @number or not (is_sure or @misses.is_empty()) { return }
  self = Diary { number, seen: @seen, is_replay: @seen.has(number), best: @best, entries: @entries }
}

fn take_step(edit career: Career, edit diary: Diary, step: Step, rounds: [Round], book: Ledger) {
  match step {
    :pin(miss) => {
      if diary.misses.size == career.journey.loaded < 12 { diary.pin(miss) }
      career.pin(Point { x: 2 * Int(miss) })
    }
    :move_on => {
      diary.move_on()
      career.move_on(rounds, book)
    }
    :finish(miss) => for _ in 0..12 {
      take_step(edit career, edit diary, :pin(miss), rounds, book)
      take_step(edit career, edit diary, :move_on, rounds, book)
    }
    :open(number, is_sure) => {
      diary.open(number, is_sure)
      _ = career.switch_to(number, if is_sure { career.journey.number } else { none })
    }
    :reload => career = reloaded(career)
  }
}

test "the best is that of the journeys that began on unseen caravans" (steps: List<Step>) {
  rounds = planks()
  var career = Career(1), diary = Diary {}
  for step in steps {
    take_step(edit career, edit diary, step, rounds, Ledger())
    expect career.best == diary.best and career.knew_caravan() == diary.is_replay
    for number in 1..=3 { expect career.has_seen(number) == diary.seen.has(number) }
  }
}

test "so are the entries, each once, however often the ledger is told" (steps: List<Step>) {
  rounds = planks()
  var career = Career(1), diary = Diary {}, book = Ledger()
  for step in steps {
    take_step(edit career, edit diary, step, rounds, book)
    if step is :reload {
      book = json.try_decode<Ledger>(json.encode(book)) else panic("the ledger can't be read")
    }

    book.enter(career, rounds)
    expect book.entries.map(it => (Int(it.journey.number), Int(it.average))) == diary.entries
    expect (book.status_of(career) == :entered) == diary.is_finished
    expect (book.status_of(career) == :replay) == diary.is_replay
  }
}

test "a caravan that has an entry is a replay, whichever visits' journeys went unsaved" (
  visits: List<(List<Step>, Bool)>,
) {
  rounds = planks()
  var career = Career(1), diary = Diary {}, book = Ledger()
  for (steps, is_saved) in visits {
    (saved, saved_diary) = (copy career, copy diary)
    for step in steps {
      take_step(edit career, edit diary, step, rounds, book)
      book.enter(career, rounds)
      expect career.best == diary.best and career.knew_caravan() == diary.is_replay
      expect book.entries.map(it => (Int(it.journey.number), Int(it.average))) == diary.entries
    }

    if not is_saved {
      (career, diary) = (saved, Diary { ..saved_diary, entries: diary.entries })
    }
  }
}

test "an old save's caravan is seen just if it has a pin, and its journey is no replay" {
  (pins, is_seen) = each(("[]", false), (`[{"x":3,"y":4}]`, true))
  text = `{"journey":{"number":7,"pins":` + pins + `,"loaded":0},"best":10}`
  var career = json.try_decode<Career>(text) else panic("the save can't be read")
  expect career.has_seen(7) == is_seen and not career.knew_caravan() and career.best == 10
  expect career.switch_to(8, 7) and career.switch_to(7, none)
  expect career.knew_caravan() == is_seen
}

// A career that's on caravan 1, and has seen every caravan but these.
pub fn seen_all_but(unseen: [Int]) -> Career {
  var career = Career(caravan_count)
  for number in reverse 2..=caravan_count {
    if not unseen.has(number) { career.pin(Point {}) }
    expect career.switch_to(CaravanNumber(number - 1), career.journey.number)
  }

  if not unseen.has(1) { career.pin(Point {}) }
  career
}

test "the next caravan is an unseen one, or any other when this is the last" {
  expect seen_all_but([1, 2, 999]).next_caravans() == [2, 999]
  last = reloaded(seen_all_but(each([1], [0])))
  expect last.next_caravans().size == 998 and not last.next_caravans().has(1)
}

// A career that has pinned every true point of each of these caravans but the last.
pub fn career_through(numbers: [CaravanNumber]) -> Career {
  var career = Career(numbers[0])
  for next in numbers[1..] {
    dealt = caravan.deal_all(career.journey.number)
    for round in dealt {
      career.pin(round.balance)
      career.move_on(dealt, Ledger())
    }

    expect career.switch_to(next, career.journey.number)
  }

  career
}
