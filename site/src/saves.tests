// Reloads, full storage, old saves, and two tabs at once.
import test_tabs { BrowserTab, css, open_blank_tab, open_tab, wait }
import ./career { career_through }
import ./geometry { Point }
import ./journey { Journey, journey_after }
import ./ledger { doubled_ledger, ledger_of }
import ./playing {
  aim_at, drawn_balance, on_stage, open_caravan, pin_and_move_on, pin_at, play, practice_button,
  replay_note, wait_for_bundle,
}
import ./sketch { Dot }
import ./storing {
  open_after, open_with, store_career, store_career_text, store_journey, store_ledger,
  stored_career, stored_entries, stored_journey,
}
import ./tally { missing_by, pins_of }

with test_tabs

test "a reload keeps the journey, and doesn't take back a pin" {
  tab = open_caravan()
  pin_and_move_on(tab, drawn_balance(tab))
  pin_at(tab, drawn_balance(tab) + Dot { x: 16.0 })
  tab.reload()
  wait(2s)
  expect tab.is_visible("Bundle 2 of 12") and tab.texts(css(".passed")) == ["0.0"]
  expect tab.is_visible("Your pin was 0.8 squares from the true point.")
}

// Pins the last bundle of caravan 1 this far above its true point, and asks for the reckoning.
fn finish(tab: BrowserTab, height: F64) {
  wait_for_bundle()
  pin_at(tab, drawn_balance(tab) - Dot { y: height })
  wait(2s)
  tab.click("The reckoning")
  wait(500ms)
}

fn listed_entries(tab: BrowserTab) -> List<Text> {
  tab.click("Ledger")
  listed = playing.entries(tab)
  tab.click("Close")
  listed
}

const kept_entry = "Caravan 1 0.3 squares Master of the caravan no habit"

test "once there's room for an entry, its journey and the best are saved too" {
  set_time_limit(120s)
  tab = open_after(List.filled(11, 0), 11)
  tab.set_storage_full(true)
  finish(tab, 60.0)
  expect tab.texts(css("dd"))[0] == "0.3 squares"
  tab.set_storage_full(false)
  expect listed_entries(tab) == [kept_entry]
  tab.reload()
  expect tab.texts(css("dd")) == ["0.3 squares", "Master of the caravan", "0.3 squares"]
  expect not tab.is_visible(replay_note) and listed_entries(tab) == [kept_entry]
}

test "whichever press finds room again, a reload then takes nothing back" {
  set_time_limit(120s)
  tab = open_after(List.filled(11, 0), 11)
  tab.set_storage_full(true)
  finish(tab, 60.0)
  (first, then) = each(
    ("", "Ledger"),
    ("", "Load another caravan"),
    ("", practice_button(".reckoning", :outline)),
    (practice_button(".reckoning", :outline), "Ledger"),
    (practice_button(".reckoning", :outline), css(".stage")),
    (practice_button(".reckoning", :outline), "Back to the caravan"),
  )

  if not first.is_empty() { tab.click(first) }
  wait(1s)
  tab.set_storage_full(false)
  tab.click(then)
  if then == "Ledger" { tab.click("Close") }
  wait(2s)
  shown = tab.screen()
  tab.reload()
  wait(2s)
  expect tab.screen() == shown and stored_entries(tab) == [1]
  expect stored_career(tab).best == 3
}

test "finishing a caravan that has an entry is a replay, though the journey's save is behind" {
  set_time_limit(120s)
  tab = open_after(List.filled(11, 0), 11)
  behind = stored_journey(tab)
  finish(tab, 60.0)
  store_journey(tab, behind)
  tab.reload()

  // The second of these is the entry's very pin.
  (height, average) = each((0.0, "0.0 squares"), (60.0, "0.3 squares"))
  finish(tab, height)
  for _ in 0..2 {
    expect tab.texts(css("dd")) == [average, "Master of the caravan"]
    expect tab.is_visible(replay_note) and listed_entries(tab) == [kept_entry]
    tab.reload()
  }
}

test "the game goes on when nothing can be saved" {
  tab = open_caravan()
  tab.set_storage_full(true)
  pin_and_move_on(tab, drawn_balance(tab))
  expect tab.is_visible("Bundle 2 of 12")
  tab.click("New caravan")
  tab.click("Leave")
  expect tab.is_visible("Bundle 1 of 12") and not tab.is_visible("Caravan 1")
}

test "a journey that was saved before replays were told apart goes on, and isn't one" {
  set_time_limit(120s)
  pins = json.encode(pins_of(missing_by(1, 0)[..5]))
  text = `{"journey":{"number":1,"pins":` + pins + `,"loaded":5},"best":10}`
  tab = open_with(it => store_career_text(it, text))
  expect tab.is_visible("Bundle 6 of 12")
  play(tab, missing_by(1, 0)[5..])
  expect tab.texts(css("dd")) == ["0.0 squares", "Master of the caravan", "0.0 squares"]
  expect not tab.is_visible(replay_note)
}

test "a journey that an older page finished is a replay, if its caravan has another's entry" {
  tab = open_blank_tab()
  store_ledger(tab, ledger_of([(1, [])]))
  store_journey(tab, journey_after(1, 12))
  tab.visit("/")
  expect tab.is_visible(replay_note) and stored_entries(tab) == [1]
}

test "a ledger that has two entries for a caravan keeps both" {
  set_time_limit(120s)
  tab = open_after(List.filled(12, 0), 12)
  store_ledger(tab, doubled_ledger())
  expect not tab.is_visible(replay_note)
  store_journey(tab, journey_after(5, 12))
  tab.reload()
  expect stored_entries(tab) == [1, 1, 5] and listed_entries(tab).size == 3
}

test "a tab that runs the older page takes no entry away, and its journey gets one" {
  tab = open_after(List.filled(12, 0), 12)
  store_journey(tab, journey_after(5, 3))
  expect stored_entries(tab) == [1]
  store_journey(tab, journey_after(5, 12))
  expect stored_entries(tab) == [1, 5]
}

test "a save that makes no sense starts a new journey" {
  text = each(
    "salt",
    `{"journey":{"number":1,"pins":[],"loaded":5}}`,
    `{"journey":{"number":1,"pins":[{"x":9000000000000,"y":0}],"loaded":1}}`,
  )

  tab = open_with(it => store_career_text(it, text))
  expect tab.is_visible("Bundle 1 of 12")
}

test "two tabs that finish a journey together give it one entry" {
  set_time_limit(120s)
  first = open_after(List.filled(12, 0), 11)
  second = open_tab("/")
  wait(2s)
  expect stored_entries(first).is_empty()
  for tab in [first, second] {
    tab.hover("The reckoning")
    tab.pointer_down()
  }

  for tab in [first, second] { tab.pointer_up() }
  second.reload()
  expect stored_entries(first) == [1]
}

test "whatever a tab does before it hears of another's play, that play isn't forgotten" {
  set_time_limit(120s)
  (pins, left_behind) = each((0, 0), (1, 0), (12, 11), (1, 1))
  tab = open_after(List.filled(pins, 20), left_behind, best: 10)
  wait(2s)
  is_leaving = pins == left_behind == 1
  if is_leaving { tab.visit("/?caravan=9") }

  newest = career_through([5, 9])
  store_career(tab, newest, is_heard: false)
  if is_leaving {
    tab.click("Leave")
  } else {
    tab.click(css(if pins == 0 { ".stage" } else { ".story .primary" }))
  }

  expect stored_career(tab) == newest
  expect tab.is_visible("Caravan 9") and tab.is_visible("Bundle 1 of 12")
}

test "two tabs play the same journey, and a bundle still takes one pin" {
  (first, second) = (open_caravan(), open_caravan())
  balance = drawn_balance(first)
  pin_at(first, balance + Dot { x: 16.0 })
  wait(2s)
  pin_at(second, balance)
  expect second.is_visible("Your pin was 0.8 squares from the true point.")
  second.click("Next bundle")
  wait(1s)
  expect first.is_visible("Bundle 2 of 12") and first.count(css(".pin")) == 0
}

test "if two tabs are pressed at once, the first to let go pins the bundle" {
  (first, second) = (open_caravan(), open_caravan())
  balance = drawn_balance(first)
  aim_at(first, balance + Dot { x: 16.0 })
  aim_at(second, balance)
  for tab in [first, second] { tab.pointer_down() }
  for tab in [first, second] { tab.pointer_up() }
  wait(2s)
  for tab in [first, second] {
    expect tab.is_visible("Your pin was 0.8 squares from the true point.")
  }
}

test "a tab that was hidden can't take back a pin" {
  (first, second) = (open_caravan(), open_caravan())
  balance = drawn_balance(first)
  second.hide()
  pin_at(first, balance + Dot { x: 16.0 })
  second.show()
  pin_at(second, balance)
  wait(2s)
  for tab in [first, second] {
    expect tab.is_visible("Your pin was 0.8 squares from the true point.")
  }
}

test "going Back to a caravan that's been begun again shows its first bundle level" {
  tab = open_after([60], 0)
  wait(3s)
  expect tab.count(css(".bill")) == 1

  // A page that's kept for the Back button hears only how things ended up.
  store_journey(tab, Journey(1))
  expect tab.is_visible("Find the balance") and tab.count(css(".bill")) == 0
  expect on_stage(tab, Dot { x: 50.0 }).y == on_stage(tab, Dot {}).y
}

test "a tab that catches up with another's play shows what a new tab would" {
  set_time_limit(120s)
  tab = open_after([60], 0)
  wait(3s)
  if each(false, true) { tab.click("Hang from true point") }

  var pinned_again = Journey(1)
  pinned_again.pin(Point { x: -20 })
  store_journey(tab, each(Journey(1), pinned_again, journey_after(1, 1), Journey(2)))
  fresh = open_tab("/")
  fresh.set_frame_rate(10)
  wait(10s)
  expect tab.screen() == fresh.screen()
  for dot in [Dot {}, Dot { x: 50.0 }] {
    expect (on_stage(tab, dot) - on_stage(fresh, dot)).length() < 0.01
  }
}
