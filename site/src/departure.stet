// Setting out with another caravan, by a button or a link. The page asks before any pins are lost.
import widgets/dialog
import ./caravan { CaravanNumber }
import ./double_press
import ./game
import ./link { linked_caravan }
import ./saves

pub action start_another() {
  skip if running

  if not double_press.allows(:leave_screen) { return }
  saves.catch_up()
  if not game.is_drilling { await start(none) }
}

task follow_link {
  wanted = linked_caravan() else return
  link.use_up()
  if game.is_drilling { saves.change_practice(it => it.end()) }
  await start(wanted)
}

// Starts the linked caravan, or else deals one. Another tab may play on while the question is open.
// The answer then doesn't count for a different caravan, and one that's now seen isn't dealt.
fn start(linked: CaravanNumber?) {
  var given_up: CaravanNumber? = none, offered: CaravanNumber? = none
  loop {
    saves.catch_up()
    wanted = linked else deal_caravan(offered)

    // There's nothing to ask about a journey that the ledger keeps.
    if saves.is_entry_saved { given_up = saves.journey.number }
    if saves.change_career(career => career.switch_to(wanted, given_up)) { return }

    (given_up, offered) = (saves.journey.number, wanted)
    if not await ask_to_leave_for(wanted) { return }
  }
}

// Keeps to the caravan that the player was offered, if it can still be dealt.
fn deal_caravan(offered: CaravanNumber?) -> CaravanNumber {
  choices = saves.career.next_caravans()
  if offered is some(kept) and choices.has(kept) { return kept }
  choices[Random.below(choices.size)]
}

fn ask_to_leave_for(wanted: CaravanNumber) -> Bool {
  await dialog.confirm(
    "Leave caravan {saves.journey.number} for caravan {wanted}?",
    detail: if saves.journey.current() is none {
      "Its reckoning will be lost. Your best average is kept."
    } else {
      "The pins that you’ve placed so far will be lost."
    },
    accept: "Leave",
    decline: "Stay",
  )
}
