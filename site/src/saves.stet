// The three things that the browser keeps, and that its tabs share: the career, the ledger and the
// drills. Each change is made to the newest save, which this tab may not have heard of.
import json { Json }
import storage
import ./caravan { CaravanNumber, caravan_count, round_count }
import ./career { Career }
import ./drill { Practice }
import ./ledger { Ledger }
import ./link { linked_caravan }

// A link that a friend has sent names a caravan, and otherwise a newcomer gets any.
var first_number: CaravanNumber = linked_caravan() else (1 + Random.below(caravan_count))

live career_slot = storage.slot("where-the-load-balances", Career(@first_number))

// The ledger has its own slot, where a tab that still runs an older page can't save over it.
live ledger_slot = storage.slot("where-the-load-balances-ledger", Ledger(), from_text: read_ledger)
live practice_slot = storage.slot("where-the-load-balances-drills", Practice())

fn read_ledger(text: Str) -> Ledger? { Ledger.from_text(text) }

pub live career = @career_slot.value
pub live ledger = @ledger_slot.value
pub live practice = @practice_slot.value
pub live journey = @career.journey
pub live status = @ledger.status_of(@career)

// A save has no bundles, so they're dealt again whenever its caravan or its drill changes.
live number = @journey.number
live drill_deal = @practice.drill.map(it => (it.seed, it.habit))

pub live rounds = caravan.deal_all(@number)

pub live drill_rounds = match @drill_deal {
  some((seed, habit)) =>
    List.filled_by(round_count, index => caravan.deal_drill(seed, habit, index))
  none => []
}

pub fn change_career<R: Owned>(make_change: pure fn(edit Career) -> R) -> R {
  @career_slot.change(make_change)
}

pub fn change_practice(make_change: pure fn(edit Practice)) { @practice_slot.change(make_change) }

// A slot saves at every change, even one that changes nothing. `set` could undo another tab's play.
fn save_now<T: Json + Copy + Owned>(slot: storage.slot<T>) {
  slot.change(_ => {})
}

pub fn save_career() { save_now(@career_slot) }

// Takes in whatever other tabs have saved, and tries again to save whatever the browser had no room
// for. The journey goes first, since a reload can make its entry again from it.
pub fn catch_up() {
  @career_slot.read_again()
  @ledger_slot.read_again()
  @practice_slot.read_again()
  if @career_slot.has_failed { save_now(@career_slot) }
  enter_journey()
  if @practice_slot.has_failed { save_now(@practice_slot) }
}

// Gives the journey any entry that it's owed, and saves any that the browser had no room for.
pub fn enter_journey() {
  if @status != :owed_entry and not @ledger_slot.has_failed { return }
  (played, dealt) = (copy @career, copy @rounds)
  @ledger_slot.change(book => book.enter(played, dealt))
}

// An older page may have finished the journey.
task enter_older_journey {
  restart on @journey

  enter_journey()
}

pub live is_entry_saved = @status == :entered and not @ledger_slot.has_failed
