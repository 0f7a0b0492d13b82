import test_tabs { css, open_blank_tab, open_tab, wait }
import ./career { seen_all_but }
import ./geometry { Point }
import ./journey { journey_after }
import ./ledger { Ledger }
import ./playing { drawn_balance, drawn_pieces, pin_and_move_on, wait_for_bundle }
import ./storing {
  open_after, open_with, store_career, store_journey, store_replay, stored_entries, stored_journey,
}

with test_tabs

test "a link deals the same bundles to a friend, and is then used up" {
  (mine, theirs) = (open_tab("/?caravan=77"), open_tab("/?caravan=77", browser: "friend"))
  expect drawn_pieces(mine) == drawn_pieces(theirs) and theirs.address() == "/"
  theirs.reload()
  expect theirs.is_visible("Caravan 77")
  theirs.click("New caravan")
  expect not theirs.is_visible("Caravan 77") and drawn_pieces(mine) != drawn_pieces(theirs)
}

test "a link that names no caravan is ignored" {
  tab = open_after([10], 1)
  tab.visit("/?caravan={each("0", "1000", "salt")}")
  expect tab.is_visible("Caravan 1") and tab.is_visible("Bundle 2 of 12")
}

test "a journey isn't thrown away without asking" {
  tab = open_after([10], 1)
  tab.click("New caravan")
  tab.click("Stay")
  expect tab.is_visible("Bundle 2 of 12")
  tab.visit("/?caravan=5")
  expect tab.is_visible("Leave caravan 1 for caravan 5?")
  tab.click("Leave")
  expect tab.is_visible("Caravan 5") and tab.is_visible("Bundle 1 of 12")
}

test "the question says that the pins will be lost, and Escape keeps them" {
  tab = open_after([10], 1)
  tab.click("New caravan")
  expect tab.is_visible("The pins that you’ve placed so far will be lost.")
  tab.press("escape")
  expect tab.count(css("dialog")) == 0 and tab.count(css(".stage.aiming")) == 1
  expect tab.is_visible("Bundle 2 of 12") and tab.is_visible("Caravan 1")
}

test "pins are lost only by a yes to leaving their own caravan, whatever another tab does" {
  set_time_limit(120s)
  (bundles, is_link) = (each(0, 1, 12), each(true, false))
  tab = open_blank_tab()
  start = journey_after(1, bundles)

  // Of finished journeys, only a replay is still asked about.
  if bundles < 12 { store_journey(tab, start) } else { store_replay(tab, start.pins) }
  tab.visit(if is_link { "/?caravan=5" } else { "/" })
  if not is_link {
    tab.click(if bundles < 12 { "New caravan" } else { "Load another caravan" })
  }

  if bundles > 0 {
    expect stored_journey(tab) == start
    store_journey(
      tab,
      each(
        start,
        journey_after(1, 3),
        journey_after(5, 2),
        journey_after(9, 0),
        journey_after(9, 2),
      ),
    )
  }

  for _ in 0..2 {
    question = tab.texts(css("dialog h2")).join("")
    if question.is_empty() { break }
    before = stored_journey(tab)
    tab.click("Leave")
    is_given_up = question.starts_with("Leave caravan {before.number} ")
    expect stored_journey(tab) == before or before.pins.is_empty() or is_given_up
  }

  // Whoever keeps saying yes gets there.
  arrived = stored_journey(tab).number
  expect tab.count(css("dialog")) == 0 and if is_link { arrived == 5 } else { arrived != 1 }
}

test "a question that was left open doesn't wipe the caravan that another tab has since begun" {
  set_time_limit(120s)
  first = open_after([10], 1)
  first.visit("/?caravan=5")
  second = open_tab("/?caravan=5")
  second.click("Leave")
  wait_for_bundle()
  pin_and_move_on(second, drawn_balance(second))
  first.click("Leave")
  expect second.is_visible("Caravan 5") and second.is_visible("Bundle 2 of 12")
}

test "a friend's link doesn't wipe a replay's reckoning without asking" {
  tab = open_with(it => store_replay(it, List.filled(12, Point {})))
  tab.visit("/?caravan=5")
  expect tab.is_visible("Leave caravan 1 for caravan 5?")
  tab.click("Stay")
  expect tab.is_visible("Caravan 1 reaches Timbuktu")
}

test "a journey that has its entry is left without asking, by the button or by a link" {
  tab = open_after(List.filled(12, 0), 12)
  if each(true, false) { tab.click("Load another caravan") } else { tab.visit("/?caravan=5") }
  expect tab.is_visible("Bundle 1 of 12") and tab.count(css("dialog")) == 0
  expect stored_entries(tab) == [1]
}

test "a replay is asked about, even with the very pins of the caravan's entry" {
  tab = open_after(List.filled(12, 0), 12)
  store_replay(tab, stored_journey(tab).pins)
  tab.click("Load another caravan")
  expect tab.is_visible("Its reckoning will be lost. Your best average is kept.")
  expect stored_entries(tab) == [1]
}

test "a journey is asked about until there's room to save its entry" {
  set_time_limit(120s)
  tab = open_after(List.filled(12, 0), 11)
  wait(2s)
  tab.set_storage_full(true)
  tab.click("The reckoning")
  wait(1s)
  tab.click("Load another caravan")
  tab.click("Stay")
  tab.set_storage_full(false)
  tab.click("Load another caravan")
  expect tab.is_visible("Bundle 1 of 12") and stored_entries(tab) == [1]
}

test "a journey that was finished while the question was open is entered before it's left" {
  set_time_limit(120s)
  tab = open_after([10], 1)
  tab.visit("/?caravan=5")
  store_journey(tab, journey_after(1, 12), is_heard: false)
  tab.click("Leave")
  expect tab.is_visible("Caravan 5") and stored_entries(tab) == [1]
}

test "either button deals the one caravan that's still unseen" {
  set_time_limit(120s)
  var career = seen_all_but([640])
  button = each("New caravan", "Load another caravan")
  if button != "New caravan" {
    dealt = caravan.deal_all(1)
    for _ in 0..12 {
      career.pin(Point {})
      career.move_on(dealt, Ledger())
    }
  }

  tab = open_with(it => store_career(it, career))
  tab.click(button)
  if button == "New caravan" { tab.click("Leave") }
  expect tab.is_visible("Caravan 640")
}

test "the caravan that was offered is dealt, unless another tab has seen it meanwhile" {
  set_time_limit(120s)
  tab = open_with(it => store_career(it, seen_all_but([640])))
  tab.click("New caravan")
  expect tab.is_visible("Leave caravan 1 for caravan 640?")
  (newest, arrived) =
    each((seen_all_but([77]), 77), (seen_all_but(List.filled_by(998, i => i + 2)), 640))
  store_career(tab, newest, is_heard: false)
  tab.click("Leave")
  expect tab.is_visible("Caravan {arrived}")
}
