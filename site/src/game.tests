import test_tabs { BrowserTab, css, wait }
import ./caravan { CaravanNumber }
import ./playing { drawn_balance, open_caravan, pin_at, play, replay_note }
import ./storing { open_after, stored_best }
import ./tally { missing_by }

with test_tabs

test "the best average is kept, and only a finished journey can beat it" {
  (before, after) = each((4, "0.4 squares"), (9, "0.6 squares"))
  tab = open_after(List.filled(11, 8) + [56], 11, best: before)
  wait(2s)
  tab.click("The reckoning")
  expect tab.texts(css("dd")) == ["0.6 squares", "Head loader", after]
  wait(500ms)
  tab.click("Load another caravan")
  expect tab.is_visible("Bundle 1 of 12")
  expect stored_best(tab) == min(before, 6)
}

fn leave_for(tab: BrowserTab, number: CaravanNumber) {
  tab.visit("/?caravan={number}")
  tab.click("Leave")
}

fn copied_title(tab: BrowserTab) -> Text {
  tab.click("Copy my result")
  (tab.copied() else "").lines()[0]
}

test "a reload or the journey's own link begins no replay" {
  set_time_limit(120s)
  tab = open_caravan()
  play(tab, missing_by(1, 20)[..5])
  tab.reload()
  tab.visit("/?caravan=1")
  play(tab, missing_by(1, 20)[5..])
  tab.visit("/?caravan=1")
  expect tab.texts(css("dd")) == ["1.0 squares", "Loader", "1.0 squares"]
  expect not tab.screen().contains("replay")
}

test "copying the answers sets no best, and a caravan that was only looked at still can" {
  set_time_limit(120s)
  tab = open_after(List.filled(12, 20), 12, best: 10)
  tab.visit("/?caravan=23")
  tab.reload()
  tab.visit("/?caravan=1")
  play(tab, missing_by(1, 0))
  expect tab.texts(css("dd")) == ["0.0 squares", "Master of the caravan", "1.0 squares"]
  expect tab.is_visible(replay_note)
  expect copied_title(tab) == "Where the Load Balances, caravan 1 (a replay)"

  leave_for(tab, 23)
  play(tab, missing_by(23, 10))
  expect tab.texts(css("dd")) == ["0.5 squares", "Head loader", "0.5 squares"]
  expect not tab.is_visible(replay_note)
  expect copied_title(tab) == "Where the Load Balances, caravan 23"
}

test "one pin makes a caravan seen, and its replay doesn't set even a first best" {
  set_time_limit(120s)
  tab = open_caravan()
  pin_at(tab, drawn_balance(tab))
  leave_for(tab, 23)
  tab.visit("/?caravan=1")
  tab.reload()
  play(tab, missing_by(1, 0))
  expect tab.texts(css("dt")) == ["Average miss", "You’re hired as"] and tab.is_visible(replay_note)
}

test "no order of clicks, keys and reloads breaks the page" {
  set_time_limit(120s)
  open_after(List.filled(11, 30), 10).run_random_steps(60)
}
