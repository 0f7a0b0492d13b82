import test_tabs { BrowserTab, css, wait }
import ./drill { Aim, practiced }
import ./game { open_after, store_practice }
import ./playing { drawn_balance, open_caravan, pin_and_move_on, pin_at, stage, wait_for_bundle }

with test_tabs

// The mouse stays where it is, so the second click lands on whatever the first has brought.
fn click_twice(tab: BrowserTab, target: Str, gap: Duration) {
  tab.click(target)
  wait(gap)
  tab.pointer_down()
  tab.pointer_up()
}

fn is_waiting(tab: BrowserTab) -> Bool {
  tab.count(css(".stage.aiming")) == 1 and tab.count(css(".pin, dialog")) == 0
}

test "a double click on \"Stay\" leaves the bundle waiting for its pin" {
  set_time_limit(120s)
  tab = open_caravan()
  pin_and_move_on(tab, drawn_balance(tab))
  tab.click("New caravan")
  click_twice(tab, "Stay", each(60ms, 300ms, 450ms))
  expect tab.is_visible("Bundle 2 of 12") and is_waiting(tab)
  if each(false, true) { tab.reload() }
  wait(1s)
  expect is_waiting(tab)
  pin_at(tab, drawn_balance(tab))
  wait(2s)
  expect tab.is_visible("Your pin went right through the true point.")
}

test "a slow double click on \"Load another caravan\" leaves the new one unseen" {
  tab = open_after(List.filled(12, 0), 12)
  click_twice(tab, "Load another caravan", 450ms)
  expect tab.is_visible("Bundle 1 of 12") and is_waiting(tab)
  kept = game.stored_career(tab).0 else panic("nothing is saved")
  expect kept.contains(`"pins":[]`) and kept.contains(`"seen_before":[1]`)
}
