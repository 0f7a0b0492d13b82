import test_tabs { BrowserTab, css, wait }
import ./playing { drawn_balance, on_stage, open_caravan, stage, stray_answer, wait_for_bundle }

with test_tabs

fn open_on_phone() -> BrowserTab {
  tab = open_caravan()
  tab.resize(390, 800)
  tab
}

fn beside_truth(tab: BrowserTab, step: Dot) -> Dot { on_stage(tab, drawn_balance(tab) + step) }

fn put_finger(tab: BrowserTab, finger: Int, place: Dot) {
  tab.finger_down(css(stage), place.x, place.y, finger: finger)
}

fn expect_untouched(tab: BrowserTab) {
  expect tab.is_visible("Find the balance") and tab.count(css(".pin, .crosshair, .stray")) == 0
}

fn expect_tap_to_pin(tab: BrowserTab) {
  put_finger(tab, 1, beside_truth(tab, Dot {}))
  tab.finger_up()
  wait(2s)
  expect tab.is_visible("Dead on")
}

test "two fingers on the bundle pin nothing, whichever lifts first" {
  tab = open_on_phone()
  put_finger(tab, 1, beside_truth(tab, Dot { x: -40.0 }))
  put_finger(tab, 2, beside_truth(tab, Dot { x: 40.0 }))
  for finger in each([1, 2], [2, 1]) { tab.finger_up(finger: finger) }
  expect_untouched(tab)
  tab.reload()
  wait_for_bundle()
  expect_untouched(tab)
  expect_tap_to_pin(tab)
}

test "the finger that's left from a pinch doesn't aim or pin" {
  tab = open_on_phone()
  put_finger(tab, 1, beside_truth(tab, Dot { x: -40.0 }))
  put_finger(tab, 2, beside_truth(tab, Dot { x: 40.0 }))
  tab.finger_up(finger: 2)
  truth = beside_truth(tab, Dot {})
  tab.finger_move(css(stage), truth.x, truth.y)
  expect_untouched(tab)
  tab.finger_up()
  expect_untouched(tab)
}

// Puts each of these fingers down if it's up, and lifts it if it's down, until all are up. Every
// finger that's down stirs after each step, and none may aim once two have been on the picture.
fn fumble(tab: BrowserTab, fingers: [Int], places: [Dot], take down: List<Int>) {
  var was_pinch = false
  for step in 0..fingers.size + places.size {
    finger = fingers.get(step) else (down.first() else break)
    if down.has(finger) {
      tab.finger_up(finger: finger)
      down.retain(it => it != finger)
    } else {
      put_finger(tab, finger, places[finger - 1])
      down.push(finger)
    }

    if down.is_empty() { break }
    was_pinch = was_pinch or down.size >= 2
    place = places[down[0] - 1]
    tab.finger_move(css(stage), place.x + F64(step % 2), place.y, finger: down[0])
    expect tab.count(css(".pin, .stray, .crosshair")) == if was_pinch { 0 } else { 1 }
  }

  expect_untouched(tab)
}

test "however fingers come and go after a second, only a new touch aims and pins" {
  set_time_limit(120s)
  tab = open_on_phone()
  (inside, outside) = (beside_truth(tab, Dot { x: -40.0 }), Dot { x: 8.0, y: 590.0 })
  (first, second) = each((inside, outside), (outside, inside))
  places = [first, second, beside_truth(tab, Dot { x: 40.0 })]
  for third in 1..=3 {
    for fourth in 1..=3 { fumble(tab, [1, 2, third, fourth], places, []) }
  }

  expect_tap_to_pin(tab)
}

test "a finger that came down too soon to aim still counts toward a pinch" {
  tab = open_on_phone()
  places = [beside_truth(tab, Dot { x: -40.0 }), beside_truth(tab, Dot { x: 40.0 })]
  tab.reload()
  put_finger(tab, 1, places[0])
  wait_for_bundle()
  fumble(tab, [2, each(1, 2)], places, [1])
  expect_tap_to_pin(tab)
}

test "a pinch lasts until every finger has lifted, even one that's off the picture" {
  tab = open_on_phone()
  truth = beside_truth(tab, Dot {})
  put_finger(tab, 1, truth)
  put_finger(tab, 2, truth + Dot { x: 60.0 })
  tab.finger_down(css(".words"), 20.0, 20.0, finger: 3)
  for finger in [1, 2] { tab.finger_up(finger: finger) }
  put_finger(tab, 1, truth)
  for finger in [1, 3] { tab.finger_up(finger: finger) }
  expect_untouched(tab)
  expect_tap_to_pin(tab)
}

test "the sky beside the bundle is part of the picture, and the words below it aren't" {
  (target, pins) = each((".scene", 0), (".words", 1))
  tab = open_on_phone()
  tab.resize(600, 800)
  put_finger(tab, 1, beside_truth(tab, Dot {}))
  tab.finger_down(css(target), 20.0, 20.0, finger: 2)
  for finger in [2, 1] { tab.finger_up(finger: finger) }
  expect tab.count(css(".pin")) == pins
}

test "the keys can steer the crosshair out of the rope, where it pins nothing" {
  set_time_limit(120s)
  tab = open_caravan()
  expect tab.name_of(css(stage)) == "A bundle of white salt, straw, clay jar"
  tab.press("ctrl+up")
  expect tab.count(css(".crosshair")) == 0
  tab.press("up")
  expect tab.count(css(".crosshair:not(.outside)")) == 1
  for _ in 1..60 { tab.press("up") }
  tab.press("enter")
  expect tab.count(css(".crosshair.outside")) == 1 and tab.count(css(".pin")) == 0
  expect tab.is_visible(stray_answer)
}
