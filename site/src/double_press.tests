import test_tabs { BrowserTab, css, wait }
import ./drill { Aim, practiced }
import ./playing { drawn_balance, open_caravan, pin_and_move_on, pin_at, stage, wait_for_bundle }
import ./storing { open_after, store_practice, stored_career_text }

with test_tabs

// The mouse stays where it is, so the second click lands on whatever the first has brought.
fn click_twice(tab: BrowserTab, target: Str, gap: Duration) {
  tab.click(target)
  wait(gap)
  tab.pointer_down()
  tab.pointer_up()
}

fn is_waiting(tab: BrowserTab) -> Bool {
  tab.count(css(".stage.aiming")) == 1 and tab.count(css(".pin, dialog")) == 0
}

test "a double click on \"Stay\" leaves the bundle waiting for its pin" {
  set_time_limit(120s)
  tab = open_caravan()
  pin_and_move_on(tab, drawn_balance(tab))
  tab.click("New caravan")
  click_twice(tab, "Stay", each(60ms, 300ms, 450ms))
  expect tab.is_visible("Bundle 2 of 12") and is_waiting(tab)
  if each(false, true) { tab.reload() }
  wait(1s)
  expect is_waiting(tab)
  pin_at(tab, drawn_balance(tab))
  wait(2s)
  expect tab.is_visible("Your pin went right through the true point.")
}

test "a slow double click on \"Load another caravan\" leaves the new one unseen" {
  tab = open_after(List.filled(12, 0), 12)
  click_twice(tab, "Load another caravan", 450ms)
  expect tab.is_visible("Bundle 1 of 12") and is_waiting(tab)
  kept = stored_career_text(tab)
  expect kept.contains(`"pins":[]`) and kept.contains(`"seen_before":[1]`)
}

// Every screen that has buttons, and how many differ. A bundle is waiting behind most of them.
table Screen    | buttons: Int {
  bundle        | 2
  verdict       | 4
  question      | 2
  link_question | 2
  ledger        | 2
  reckoning     | 4
  drill         | 2
  drill_verdict | 4
  drill_result  | 3
}

fn open_screen(screen: Screen) -> BrowserTab {
  tab = match screen {
    :verdict => open_after([0], 0)
    :reckoning => open_after(List.filled(12, 0), 12)
    else => open_after([0], 1)
  }

  match screen {
    :question => tab.click("New caravan")
    :link_question => tab.visit("/?caravan=5")
    :ledger => tab.click("Ledger")
    :drill | :drill_verdict => store_practice(tab, practiced(:darkest, []))
    :drill_result => store_practice(tab, practiced(:darkest, List.filled(4, Aim.true_point)))
    else => {}
  }

  wait(1s)
  if screen == :drill_verdict { tab.click(css(stage)) }
  wait(2s)
  tab
}

// The buttons that can be pressed. Of the three cards' "Practice", this has the first.
fn buttons_on(tab: BrowserTab) -> List<Text> {
  scope = if tab.count(css("dialog")) > 0 { "dialog" } else { "main" }
  selector = "{scope} button:not(article + article *)"
  tab.texts(css(selector)).map(label => css(selector, text: label))
}

test "whichever button leaves a bundle waiting, only a press that begins later pins it" {
  set_time_limit(120s)
  screen = Screen.all[each(0..Screen.all.size)]
  position = each(0..screen.buttons)
  tab = open_screen(screen)
  expect buttons_on(tab).size == screen.buttons
  tab.click(buttons_on(tab)[position])
  if not is_waiting(tab) { return }

  // The tap is over within the half second, and the click isn't.
  wait(490ms)
  playing.aim_at(tab, drawn_balance(tab))
  tab.pointer_down()
  tab.tap(css(stage))
  wait(200ms)
  tab.pointer_up()
  expect is_waiting(tab)

  wait(500ms)
  pin_at(tab, drawn_balance(tab))
  expect tab.count(css(".pin")) == 1
}

test "the second half of a double Enter doesn't pin what the first has aimed at" {
  tab = open_caravan()
  tab.press(each("enter", "space"))
  wait(each(150ms, 490ms))
  tab.press("enter")
  expect is_waiting(tab) and tab.count(css(".crosshair")) == 1
  wait(500ms)
  tab.press("enter")
  expect tab.count(css(".pin")) == 1
}

test "the second half of a double tap doesn't pin, where the first just missed the rope" {
  tab = open_caravan()
  (corner, truth) = (playing.drawn_lines(tab, ".net")[0][0], drawn_balance(tab))
  inward = (truth - corner) / (truth - corner).length()
  for (gap, step, pins) in [(0ms, -3.0, 0), (150ms, 3.0, 0), (500ms, 3.0, 1)] {
    wait(gap)
    place = playing.on_stage(tab, corner + inward * step)
    tab.finger_down(css(stage), place.x, place.y)
    tab.finger_up()
    expect tab.count(css(".pin")) == pins
  }
}

// Opens the first bundle of caravan 1 or of a drill. With reduced motion, a verdict comes at once.
fn open_still(is_drill: Bool) -> BrowserTab {
  tab = open_caravan()
  tab.set_reduced_motion(true)
  if is_drill { store_practice(tab, practiced(:darkest, [])) }
  wait_for_bundle()
  tab
}

fn is_on_first_verdict(tab: BrowserTab, is_drill: Bool) -> Bool {
  tab.count(css(".verdict")) == 1
    and tab.is_visible(if is_drill { "Bundle 1 of up to 12" } else { "Bundle 1 of 12" })
}

test "with reduced motion, a double Enter leaves the verdict showing" {
  set_time_limit(120s)
  is_drill = each(false, true)
  tab = open_still(is_drill)
  tab.press("right")
  tab.press("enter")
  wait(each(150ms, 400ms))
  tab.press("enter")
  expect is_on_first_verdict(tab, is_drill)
  wait(1s)
  tab.press("enter")
  expect tab.is_visible(if is_drill { "Bundle 2 of up to 12" } else { "Bundle 2 of 12" })
}

test "for half a second after a pin, no button moves on from it" {
  set_time_limit(120s)
  (is_drill, screen) = each((false, Screen.verdict), (true, Screen.drill_verdict))
  position = each(0..screen.buttons)
  tab = open_still(is_drill)
  tab.click(css(stage))
  wait(490ms)
  tab.click(buttons_on(tab)[position])
  if tab.count(css("dialog")) > 0 { tab.press("escape") }
  expect is_on_first_verdict(tab, is_drill)
}

// What a double press's first half does, which leaves its second on "Next bundle".
type FirstHalf = pins | waits_out_the_swing | stays | ends_a_drill

test "whatever a double Enter's first half did, its second skips no verdict, even if it's held" {
  set_time_limit(120s)
  (deed, key) = (FirstHalf.all[each(0..FirstHalf.all.size)], each("enter", "space"))
  tab = open_still(false)
  if deed == :waits_out_the_swing { tab.set_reduced_motion(false) }
  tab.press("right")
  if deed != :pins { tab.press("enter") }
  match deed {
    :pins => {}
    :waits_out_the_swing => wait(1400ms)
    :stays => {
      tab.visit("/?caravan=5")
      wait(1s)
      tab.focus("Stay")
    }
    :ends_a_drill => {
      store_practice(tab, practiced(:darkest, []))
      wait(1s)
      tab.focus("Back to the caravan")
    }
  }

  tab.press(key)
  wait(490ms)
  tab.focus("Next bundle")
  tab.key_down(key)
  wait(200ms)
  tab.key_repeat(key)
  tab.key_up(key)
  expect is_on_first_verdict(tab, false)
  wait(500ms)
  tab.press(key)
  expect tab.is_visible("Bundle 2 of 12")
}

test "a double click skips no verdict, if \"Next bundle\" comes up under its second half" {
  tab = open_after([30], 0)
  wait(2s)
  next = tab.bounding_box("Next bundle")
  tab.reload()
  wait(1400ms)
  expect tab.is_visible("Let go…")
  tab.point_at(css("html"), next.x + 20.0, next.y + 20.0)
  for pause in [0ms, 290ms] {
    wait(pause)
    tab.pointer_down()
    wait(pause)
    tab.pointer_up()
  }

  expect is_on_first_verdict(tab, false)
  wait(500ms)
  tab.click("Next bundle")
  expect tab.is_visible("Bundle 2 of 12")
}

test "of three quick Enters, the first aims, the second does nothing and the third pins" {
  tab = open_caravan()
  for (crosshairs, pins) in [(1, 0), (1, 0), (0, 1)] {
    tab.press("enter")
    expect tab.count(css(".crosshair")) == crosshairs and tab.count(css(".pin")) == pins
    wait(150ms)
  }
}

test "the ledger's \"Practice\" works at once, even over a reckoning that has just come" {
  tab = open_after(List.filled(12, 0), 11)
  wait(2s)
  tab.click("The reckoning")
  tab.click("Ledger")
  tab.click(playing.practice_button(".ledger", :outline))
  expect tab.is_visible("Bundle 1 of up to 12")
}

test "a double tap on the last bundle's button doesn't wipe the reckoning unseen" {
  tab = open_after(List.filled(12, 0), 11)
  wait(2s)
  tab.click("The reckoning")

  // On a phone, this button can come up under the same finger.
  wait(each(0ms, 400ms))
  tab.click("Load another caravan")
  expect tab.count(css(".reckoning")) == 1
}
