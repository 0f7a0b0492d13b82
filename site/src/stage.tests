import test_tabs { BrowserTab, css, wait }
import ./playing { drawn_balance, on_stage, open_caravan, stage, wait_for_bundle }

with test_tabs

fn open_on_phone() -> BrowserTab {
  tab = open_caravan()
  tab.resize(390, 800)
  tab
}

// Where a spot that's this far from the true point is drawn, in the screen's pixels.
fn beside_truth(tab: BrowserTab, step: Dot) -> Dot {
  on_stage(tab, drawn_balance(tab) + step) * (tab.bounding_box(css(stage)).width / stage_size)
}

fn put_finger(tab: BrowserTab, finger: Int, place: Dot) {
  tab.finger_down(css(stage), place.x, place.y, finger: finger)
}

fn expect_untouched(tab: BrowserTab) {
  expect tab.is_visible("Find the balance") and tab.count(css(".pin, .crosshair, .stray")) == 0
}

fn expect_tap_to_pin(tab: BrowserTab) {
  put_finger(tab, 1, beside_truth(tab, Dot {}))
  tab.finger_up()
  wait(2s)
  expect tab.is_visible("Dead on")
}

test "two fingers on the bundle pin nothing, whichever lifts first" {
  tab = open_on_phone()
  put_finger(tab, 1, beside_truth(tab, Dot { x: -40.0 }))
  put_finger(tab, 2, beside_truth(tab, Dot { x: 40.0 }))
  for finger in each([1, 2], [2, 1]) { tab.finger_up(finger: finger) }
  expect_untouched(tab)
  tab.reload()
  wait_for_bundle()
  expect_untouched(tab)
  expect_tap_to_pin(tab)
}

test "the finger that's left from a pinch doesn't aim or pin" {
  tab = open_on_phone()
  put_finger(tab, 1, beside_truth(tab, Dot { x: -40.0 }))
  put_finger(tab, 2, beside_truth(tab, Dot { x: 40.0 }))
  tab.finger_up(finger: 2)
  truth = beside_truth(tab, Dot {})
  tab.finger_move(css(stage), truth.x, truth.y)
  expect_untouched(tab)
  tab.finger_up()
  expect_untouched(tab)
}
