// The journey that's being played, the ledger and any drill, which are saved after every pin.
import router
import storage
import widgets/dialog
import ./caravan { CaravanNumber, caravan_count, round_count }
import ./career { Career }
import ./double_press
import ./drill { Practice }
import ./geometry { Point }
import ./habit { Habit }
import ./ledger { Ledger }

// A link that a friend has sent names a caravan, and otherwise a newcomer gets any.
var first_number: CaravanNumber = linked_number() else (1 + Random.below(caravan_count))

live saved = storage.slot("where-the-load-balances", Career(@first_number))

// The ledger has its own slot, where a tab that still runs an older page can't save over it.
live saved_ledger = storage.slot("where-the-load-balances-ledger", Ledger(), from_text: read_ledger)
live saved_practice = storage.slot("where-the-load-balances-drills", Practice())

pub live journey = @saved.value.journey
pub live best = @saved.value.best
pub live is_replay = @saved_ledger.value.is_replay(@saved.value)
pub live entries = @saved_ledger.value.entries
pub live ledger_loss = @saved_ledger.value.loss

live number = @journey.number
pub live rounds = List.filled_by(round_count, index => caravan.deal(@number, index))
pub live loaded = @saved.value.attempts(@rounds)

pub live practice = @saved_practice.value
live drill_deal = @practice.drill.map(it => (it.seed, it.habit))

pub live drill_rounds = match @drill_deal {
  some((seed, habit)) =>
    List.filled_by(round_count, index => caravan.deal_drill(seed, habit, index))
  none => []
}

fn read_ledger(text: Str) -> Ledger? { Ledger.from_text(text) }

// Each change is made to the newest save, which this tab may not have heard of. If the journey has
// gone on meanwhile, or a drill has begun, the tab just catches up, so a pin never lands in another
// tab's bundle.
pub fn pin(point: Point) {
  shown = copy @journey
  if has_missed_drill() { return }
  @saved.change(career => if career.journey == shown { career.pin(point) })
  double_press.note(:pinned)
}

pub fn move_on() {
  if not double_press.allows(:leave_verdict) { return }
  (shown, dealt) = (copy @journey, copy @rounds)
  if has_missed_drill() { return }
  book = copy @saved_ledger.value
  @saved.change(career => if career.journey == shown { career.move_on(dealt, book) })
  enter_journey()
  double_press.note(:moved_on)
}

fn has_missed_drill() -> Bool {
  catch_up()
  @practice.drill is not none
}

pub fn pin_in_drill(point: Point) {
  shown = copy @practice.drill
  catch_up()
  @saved_practice.change(it => if it.drill == shown { it.pin(point) })
  double_press.note(:pinned)
}

pub fn move_on_in_drill() {
  if not double_press.allows(:leave_verdict) { return }
  (shown, dealt) = (copy @practice.drill, copy @drill_rounds)
  catch_up()
  @saved_practice.change(it => if it.drill == shown { it.move_on(dealt) })
  double_press.note(:moved_on)
}

pub fn begin_drill(habit: Habit) {
  if not double_press.allows(:leave_screen) { return }
  catch_up()

  // A newcomer's caravan isn't saved until now, and a reload would deal another.
  @saved.change(_ => {})
  luck = Random.below(1_000_000)
  @saved_practice.change(it => it.begin(habit, luck))
}

pub fn end_drill() {
  if not (double_press.allows(:leave_verdict) and double_press.allows(:leave_screen)) { return }
  catch_up()
  @saved_practice.change(it => it.end())
  double_press.note(:moved_on)
}

// This also tries again to save any entry that the browser had no room for.
fn enter_journey() {
  if not @saved_ledger.value.owes_entry_to(@saved.value) and not @saved_ledger.has_failed { return }
  (career, dealt) = (copy @saved.value, copy @rounds)
  @saved_ledger.change(book => book.enter(career, dealt))
}

// An older page may have finished the journey.
task enter_older_journey {
  restart on @journey

  enter_journey()
}

// Takes in whatever other tabs have saved, which this one may not have heard of, and tries again to
// save whatever the browser had no room for. The journey goes first, since a reload can make its
// entry again, but not the other way round.
pub fn catch_up() {
  @saved.read_again()
  @saved_ledger.read_again()
  @saved_practice.read_again()
  if @saved.has_failed {
    @saved.change(_ => {})
  }

  enter_journey()
  if @saved_practice.has_failed {
    @saved_practice.change(_ => {})
  }
}

pub action start_another() {
  skip if running

  if not double_press.allows(:leave_screen) or has_missed_drill() { return }
  await start(none)
}

// Starts the linked caravan, or else deals one. Another tab may play on while the question is open.
// The answer then doesn't count for a different caravan, and one that's now seen isn't dealt.
fn start(linked: CaravanNumber?) {
  var given_up: CaravanNumber? = none, offered: CaravanNumber? = none
  loop {
    catch_up()
    wanted = linked else deal_caravan(offered)

    // There's nothing to ask about a journey that the ledger keeps.
    if @saved_ledger.value.has_entry_for(@saved.value) and not @saved_ledger.has_failed {
      given_up = @number
    }

    if @saved.change(career => career.switch_to(wanted, given_up)) { return }

    (given_up, offered) = (@number, wanted)
    is_sure = await dialog.confirm(
      "Leave caravan {@number} for caravan {wanted}?",
      detail: if @journey.current() is none {
        "Its reckoning will be lost. Your best average is kept."
      } else {
        "The pins that you’ve placed so far will be lost."
      },
      accept: "Leave",
      decline: "Stay",
    )

    if not is_sure { return }
  }
}

// Keeps to the caravan that the player was offered, if it can still be dealt.
fn deal_caravan(offered: CaravanNumber?) -> CaravanNumber {
  choices = @saved.value.next_caravans()
  if offered is some(kept) and choices.has(kept) { return kept }
  choices[Random.below(choices.size)]
}

fn linked_number() -> CaravanNumber? {
  CaravanNumber.of(try (try router.query("caravan")).to_int())
}

task follow_link {
  wanted = linked_number() else return

  // The link is used up, or a reload would come back to it from a later caravan.
  router.replace("/")
  if @practice.drill is not none { @saved_practice.change(it => it.end()) }
  await start(wanted)
}
