import json
import test_tabs { BrowserTab, css, open_blank_tab, open_tab, wait }
import ./caravan { CaravanNumber }
import ./career { Career, seen_all_but }
import ./journey { Journey, journey_after }
import ./ledger { Ledger }
import ./playing {
  aim_at, drawn_balance, drawn_pieces, on_stage, open_caravan, pin_and_move_on, pin_at, play,
  practice_button, replay_note, wait_for_bundle,
}
import ./sketch { Dot }
import ./storing {
  open_after, open_with, store_career, store_career_text, store_journey, store_ledger, store_replay,
  stored_best, stored_career, stored_entries, stored_journey,
}
import ./tally { missing_by, pins_of }

with test_tabs

test "a reload keeps the journey, and doesn't take back a pin" {
  tab = open_caravan()
  pin_and_move_on(tab, drawn_balance(tab))
  pin_at(tab, drawn_balance(tab) + Dot { x: 16.0 })
  tab.reload()
  wait(2s)
  expect tab.is_visible("Bundle 2 of 12") and tab.texts(css(".passed")) == ["0.0"]
  expect tab.is_visible("Your pin was 0.8 squares from the true point.")
}

test "a link deals the same bundles to a friend, and is then used up" {
  (mine, theirs) = (open_tab("/?caravan=77"), open_tab("/?caravan=77", browser: "friend"))
  expect drawn_pieces(mine) == drawn_pieces(theirs) and theirs.address() == "/"
  theirs.reload()
  expect theirs.is_visible("Caravan 77")
  theirs.click("New caravan")
  expect not theirs.is_visible("Caravan 77") and drawn_pieces(mine) != drawn_pieces(theirs)
}

test "a link that names no caravan is ignored" {
  tab = open_after([10], 1)
  tab.visit("/?caravan={each("0", "1000", "salt")}")
  expect tab.is_visible("Caravan 1") and tab.is_visible("Bundle 2 of 12")
}

test "a journey isn't thrown away without asking" {
  tab = open_after([10], 1)
  tab.click("New caravan")
  tab.click("Stay")
  expect tab.is_visible("Bundle 2 of 12")
  tab.visit("/?caravan=5")
  expect tab.is_visible("Leave caravan 1 for caravan 5?")
  tab.click("Leave")
  expect tab.is_visible("Caravan 5") and tab.is_visible("Bundle 1 of 12")
}

test "pins are lost only by a yes to leaving their own caravan, whatever another tab does" {
  set_time_limit(120s)
  (bundles, is_link) = (each(0, 1, 12), each(true, false))
  tab = open_blank_tab()
  start = journey_after(1, bundles)

  // Of finished journeys, only a replay is still asked about.
  if bundles < 12 { store_journey(tab, start) } else { store_replay(tab, start.pins) }
  tab.visit(if is_link { "/?caravan=5" } else { "/" })
  if not is_link {
    tab.click(if bundles < 12 { "New caravan" } else { "Load another caravan" })
  }

  if bundles > 0 {
    expect stored_journey(tab) == start
    store_journey(
      tab,
      each(
        start,
        journey_after(1, 3),
        journey_after(5, 2),
        journey_after(9, 0),
        journey_after(9, 2),
      ),
    )
  }

  for _ in 0..2 {
    question = tab.texts(css("dialog h2")).join("")
    if question.is_empty() { break }
    before = stored_journey(tab)
    tab.click("Leave")
    is_given_up = question.starts_with("Leave caravan {before.number} ")
    expect stored_journey(tab) == before or before.pins.is_empty() or is_given_up
  }

  // Whoever keeps saying yes gets there.
  arrived = stored_journey(tab).number
  expect tab.count(css("dialog")) == 0 and if is_link { arrived == 5 } else { arrived != 1 }
}

test "a question that was left open doesn't wipe the caravan that another tab has since begun" {
  set_time_limit(120s)
  first = open_after([10], 1)
  first.visit("/?caravan=5")
  second = open_tab("/?caravan=5")
  second.click("Leave")
  wait_for_bundle()
  pin_and_move_on(second, drawn_balance(second))
  first.click("Leave")
  expect second.is_visible("Caravan 5") and second.is_visible("Bundle 2 of 12")
}

test "a friend's link doesn't wipe a replay's reckoning without asking" {
  tab = open_with(it => store_replay(it, List.filled(12, Point {})))
  tab.visit("/?caravan=5")
  expect tab.is_visible("Leave caravan 1 for caravan 5?")
  tab.click("Stay")
  expect tab.is_visible("Caravan 1 reaches Timbuktu")
}

test "a journey that has its entry is left without asking, by the button or by a link" {
  tab = open_after(List.filled(12, 0), 12)
  if each(true, false) { tab.click("Load another caravan") } else { tab.visit("/?caravan=5") }
  expect tab.is_visible("Bundle 1 of 12") and tab.count(css("dialog")) == 0
  expect stored_entries(tab) == [1]
}

test "a replay is asked about, even with the very pins of the caravan's entry" {
  tab = open_after(List.filled(12, 0), 12)
  store_replay(tab, stored_journey(tab).pins)
  tab.click("Load another caravan")
  expect tab.is_visible("Its reckoning will be lost. Your best average is kept.")
  expect stored_entries(tab) == [1]
}

test "a journey is asked about until there's room to save its entry" {
  set_time_limit(120s)
  tab = open_after(List.filled(12, 0), 11)
  wait(2s)
  tab.set_storage_full(true)
  tab.click("The reckoning")
  wait(1s)
  tab.click("Load another caravan")
  tab.click("Stay")
  tab.set_storage_full(false)
  tab.click("Load another caravan")
  expect tab.is_visible("Bundle 1 of 12") and stored_entries(tab) == [1]
}

// Pins the last bundle of caravan 1 this far above its true point, and asks for the reckoning.
fn finish(tab: BrowserTab, height: F64) {
  wait_for_bundle()
  pin_at(tab, drawn_balance(tab) - Dot { y: height })
  wait(2s)
  tab.click("The reckoning")
  wait(500ms)
}

fn listed_entries(tab: BrowserTab) -> List<Text> {
  tab.click("Ledger")
  listed = playing.entries(tab)
  tab.click("Close")
  listed
}

const kept_entry = "Caravan 1 0.3 squares Master of the caravan no habit"

test "once there's room for an entry, its journey and the best are saved too" {
  set_time_limit(120s)
  tab = open_after(List.filled(11, 0), 11)
  tab.set_storage_full(true)
  finish(tab, 60.0)
  expect tab.texts(css("dd"))[0] == "0.3 squares"
  tab.set_storage_full(false)
  expect listed_entries(tab) == [kept_entry]
  tab.reload()
  expect tab.texts(css("dd")) == ["0.3 squares", "Master of the caravan", "0.3 squares"]
  expect not tab.is_visible(replay_note) and listed_entries(tab) == [kept_entry]
}

test "whichever press finds room again, a reload then takes nothing back" {
  set_time_limit(120s)
  tab = open_after(List.filled(11, 0), 11)
  tab.set_storage_full(true)
  finish(tab, 60.0)
  (first, then) = each(
    ("", "Ledger"),
    ("", "Load another caravan"),
    ("", practice_button(".reckoning", :outline)),
    (practice_button(".reckoning", :outline), "Ledger"),
    (practice_button(".reckoning", :outline), css(".stage")),
    (practice_button(".reckoning", :outline), "Back to the caravan"),
  )

  if not first.is_empty() { tab.click(first) }
  wait(1s)
  tab.set_storage_full(false)
  tab.click(then)
  if then == "Ledger" { tab.click("Close") }
  wait(2s)
  shown = tab.screen()
  tab.reload()
  wait(2s)
  expect tab.screen() == shown and stored_entries(tab) == [1]
  expect stored_career(tab).best == 3
}

test "finishing a caravan that has an entry is a replay, though the journey's save is behind" {
  set_time_limit(120s)
  tab = open_after(List.filled(11, 0), 11)
  behind = stored_journey(tab)
  finish(tab, 60.0)
  store_journey(tab, behind)
  tab.reload()

  // The second of these is the entry's very pin.
  (height, average) = each((0.0, "0.0 squares"), (60.0, "0.3 squares"))
  finish(tab, height)
  for _ in 0..2 {
    expect tab.texts(css("dd")) == [average, "Master of the caravan"]
    expect tab.is_visible(replay_note) and listed_entries(tab) == [kept_entry]
    tab.reload()
  }
}

test "a journey that an older page finished is a replay, if its caravan has another's entry" {
  tab = open_blank_tab()
  store_ledger(tab, ledger.ledger_of([(1, [])]))
  store_journey(tab, journey_after(1, 12))
  tab.visit("/")
  expect tab.is_visible(replay_note) and stored_entries(tab) == [1]
}

test "a ledger that has two entries for a caravan keeps both" {
  set_time_limit(120s)
  tab = open_after(List.filled(12, 0), 12)
  store_ledger(tab, ledger.doubled_ledger())
  expect not tab.is_visible(replay_note)
  store_journey(tab, journey_after(5, 12))
  tab.reload()
  expect stored_entries(tab) == [1, 1, 5] and listed_entries(tab).size == 3
}

test "a double tap on the last bundle's button doesn't wipe the reckoning unseen" {
  tab = open_after(List.filled(12, 0), 11)
  wait(2s)
  tab.click("The reckoning")

  // On a phone, this button can come up under the same finger.
  wait(each(0ms, 400ms))
  tab.click("Load another caravan")
  expect tab.count(css(".reckoning")) == 1
}

test "the best average is kept, and only a finished journey can beat it" {
  (before, after) = each((4, "0.4 squares"), (9, "0.6 squares"))
  tab = open_after(List.filled(11, 8) + [56], 11, best: before)
  wait(2s)
  tab.click("The reckoning")
  expect tab.texts(css("dd")) == ["0.6 squares", "Head loader", after]
  wait(500ms)
  tab.click("Load another caravan")
  expect tab.is_visible("Bundle 1 of 12")
  expect stored_best(tab) == min(before, 6)
}

fn leave_for(tab: BrowserTab, number: CaravanNumber) {
  tab.visit("/?caravan={number}")
  tab.click("Leave")
}

fn copied_title(tab: BrowserTab) -> Text {
  tab.click("Copy my result")
  (tab.copied() else "").lines()[0]
}

test "a reload or the journey's own link begins no replay" {
  set_time_limit(120s)
  tab = open_caravan()
  play(tab, missing_by(1, 20)[..5])
  tab.reload()
  tab.visit("/?caravan=1")
  play(tab, missing_by(1, 20)[5..])
  tab.visit("/?caravan=1")
  expect tab.texts(css("dd")) == ["1.0 squares", "Loader", "1.0 squares"]
  expect not tab.screen().contains("replay")
}

test "copying the answers sets no best, and a caravan that was only looked at still can" {
  set_time_limit(120s)
  tab = open_after(List.filled(12, 20), 12, best: 10)
  tab.visit("/?caravan=23")
  tab.reload()
  tab.visit("/?caravan=1")
  play(tab, missing_by(1, 0))
  expect tab.texts(css("dd")) == ["0.0 squares", "Master of the caravan", "1.0 squares"]
  expect tab.is_visible(replay_note)
  expect copied_title(tab) == "Where the Load Balances, caravan 1 (a replay)"

  leave_for(tab, 23)
  play(tab, missing_by(23, 10))
  expect tab.texts(css("dd")) == ["0.5 squares", "Head loader", "0.5 squares"]
  expect not tab.is_visible(replay_note)
  expect copied_title(tab) == "Where the Load Balances, caravan 23"
}

test "one pin makes a caravan seen, and its replay doesn't set even a first best" {
  set_time_limit(120s)
  tab = open_caravan()
  pin_at(tab, drawn_balance(tab))
  leave_for(tab, 23)
  tab.visit("/?caravan=1")
  tab.reload()
  play(tab, missing_by(1, 0))
  expect tab.texts(css("dt")) == ["Average miss", "You’re hired as"] and tab.is_visible(replay_note)
}

test "a journey that was saved before replays were told apart goes on, and isn't one" {
  set_time_limit(120s)
  pins = json.encode(pins_of(missing_by(1, 0)[..5]))
  text = `{"journey":{"number":1,"pins":` + pins + `,"loaded":5},"best":10}`
  tab = open_with(it => store_career_text(it, text))
  expect tab.is_visible("Bundle 6 of 12")
  play(tab, missing_by(1, 0)[5..])
  expect tab.texts(css("dd")) == ["0.0 squares", "Master of the caravan", "0.0 squares"]
  expect not tab.is_visible(replay_note)
}

// A career that has pinned every true point of each of these caravans but the last.
fn career_through(numbers: [CaravanNumber]) -> Career {
  var career = Career(numbers[0])
  for next in numbers[1..] {
    dealt = caravan.deal_all(career.journey.number)
    for round in dealt {
      career.pin(round.balance)
      career.move_on(dealt, Ledger())
    }

    expect career.switch_to(next, career.journey.number)
  }

  career
}

test "two tabs that finish a journey together give it one entry" {
  set_time_limit(120s)
  first = open_after(List.filled(12, 0), 11)
  second = open_tab("/")
  wait(2s)
  expect stored_entries(first).is_empty()
  for tab in [first, second] {
    tab.hover("The reckoning")
    tab.pointer_down()
  }

  for tab in [first, second] { tab.pointer_up() }
  second.reload()
  expect stored_entries(first) == [1]
}

test "a tab that runs the older page takes no entry away, and its journey gets one" {
  tab = open_after(List.filled(12, 0), 12)
  store_journey(tab, journey_after(5, 3))
  expect stored_entries(tab) == [1]
  store_journey(tab, journey_after(5, 12))
  expect stored_entries(tab) == [1, 5]
}

test "a journey that was finished while the question was open is entered before it's left" {
  set_time_limit(120s)
  tab = open_after([10], 1)
  tab.visit("/?caravan=5")
  store_journey(tab, journey_after(1, 12), is_heard: false)
  tab.click("Leave")
  expect tab.is_visible("Caravan 5") and stored_entries(tab) == [1]
}

test "whatever a tab does before it hears of another's play, that play isn't forgotten" {
  set_time_limit(120s)
  (pins, left_behind) = each((0, 0), (1, 0), (12, 11), (1, 1))
  tab = open_after(List.filled(pins, 20), left_behind, best: 10)
  wait(2s)
  is_leaving = pins == left_behind == 1
  if is_leaving { tab.visit("/?caravan=9") }

  newest = career_through([5, 9])
  store_career(tab, newest, is_heard: false)
  if is_leaving {
    tab.click("Leave")
  } else {
    tab.click(css(if pins == 0 { ".stage" } else { ".story .primary" }))
  }

  expect stored_career(tab) == newest
  expect tab.is_visible("Caravan 9") and tab.is_visible("Bundle 1 of 12")
}

test "either button deals the one caravan that's still unseen" {
  set_time_limit(120s)
  var career = seen_all_but([640])
  button = each("New caravan", "Load another caravan")
  if button != "New caravan" {
    dealt = caravan.deal_all(1)
    for _ in 0..12 {
      career.pin(Point {})
      career.move_on(dealt, Ledger())
    }
  }

  tab = open_with(it => store_career(it, career))
  tab.click(button)
  if button == "New caravan" { tab.click("Leave") }
  expect tab.is_visible("Caravan 640")
}

test "the caravan that was offered is dealt, unless another tab has seen it meanwhile" {
  set_time_limit(120s)
  tab = open_with(it => store_career(it, seen_all_but([640])))
  tab.click("New caravan")
  expect tab.is_visible("Leave caravan 1 for caravan 640?")
  (newest, arrived) =
    each((seen_all_but([77]), 77), (seen_all_but(List.filled_by(998, i => i + 2)), 640))
  store_career(tab, newest, is_heard: false)
  tab.click("Leave")
  expect tab.is_visible("Caravan {arrived}")
}

test "two tabs play the same journey, and a bundle still takes one pin" {
  (first, second) = (open_caravan(), open_caravan())
  balance = drawn_balance(first)
  pin_at(first, balance + Dot { x: 16.0 })
  wait(2s)
  pin_at(second, balance)
  expect second.is_visible("Your pin was 0.8 squares from the true point.")
  second.click("Next bundle")
  wait(1s)
  expect first.is_visible("Bundle 2 of 12") and first.count(css(".pin")) == 0
}

test "if two tabs are pressed at once, the first to let go pins the bundle" {
  (first, second) = (open_caravan(), open_caravan())
  balance = drawn_balance(first)
  aim_at(first, balance + Dot { x: 16.0 })
  aim_at(second, balance)
  for tab in [first, second] { tab.pointer_down() }
  for tab in [first, second] { tab.pointer_up() }
  wait(2s)
  for tab in [first, second] {
    expect tab.is_visible("Your pin was 0.8 squares from the true point.")
  }
}

test "a tab that was hidden can't take back a pin" {
  (first, second) = (open_caravan(), open_caravan())
  balance = drawn_balance(first)
  second.hide()
  pin_at(first, balance + Dot { x: 16.0 })
  second.show()
  pin_at(second, balance)
  wait(2s)
  for tab in [first, second] {
    expect tab.is_visible("Your pin was 0.8 squares from the true point.")
  }
}

test "going Back to a caravan that's been begun again shows its first bundle level" {
  tab = open_after([60], 0)
  wait(3s)
  expect tab.count(css(".bill")) == 1

  // A page that's kept for the Back button hears only how things ended up.
  store_journey(tab, Journey(1))
  expect tab.is_visible("Find the balance") and tab.count(css(".bill")) == 0
  expect on_stage(tab, Dot { x: 50.0 }).y == on_stage(tab, Dot {}).y
}

test "a tab that catches up with another's play shows what a new tab would" {
  set_time_limit(120s)
  tab = open_after([60], 0)
  wait(3s)
  if each(false, true) { tab.click("Hang from true point") }

  var pinned_again = Journey(1)
  pinned_again.pin(Point { x: -20 })
  store_journey(tab, each(Journey(1), pinned_again, journey_after(1, 1), Journey(2)))
  fresh = open_tab("/")
  fresh.set_frame_rate(10)
  wait(10s)
  expect tab.screen() == fresh.screen()
  for dot in [Dot {}, Dot { x: 50.0 }] {
    expect (on_stage(tab, dot) - on_stage(fresh, dot)).length() < 0.01
  }
}

test "a save that makes no sense starts a new journey" {
  text = each(
    "salt",
    `{"journey":{"number":1,"pins":[],"loaded":5}}`,
    `{"journey":{"number":1,"pins":[{"x":9000000000000,"y":0}],"loaded":1}}`,
  )

  tab = open_with(it => store_career_text(it, text))
  expect tab.is_visible("Bundle 1 of 12")
}

test "the game goes on when nothing can be saved" {
  tab = open_caravan()
  tab.set_storage_full(true)
  pin_and_move_on(tab, drawn_balance(tab))
  expect tab.is_visible("Bundle 2 of 12")
  tab.click("New caravan")
  tab.click("Leave")
  expect tab.is_visible("Bundle 1 of 12") and not tab.is_visible("Caravan 1")
}

test "no order of clicks, keys and reloads breaks the page" {
  set_time_limit(120s)
  open_after(List.filled(11, 30), 10).run_random_steps(60)
}

test "the question says that the pins will be lost, and Escape keeps them" {
  tab = open_after([10], 1)
  tab.click("New caravan")
  expect tab.is_visible("The pins that you’ve placed so far will be lost.")
  tab.press("escape")
  expect tab.count(css("dialog")) == 0 and tab.count(css(".stage.aiming")) == 1
  expect tab.is_visible("Bundle 2 of 12") and tab.is_visible("Caravan 1")
}
