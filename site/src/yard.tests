import test_tabs { BrowserTab, css, in_row, wait }
import ./caravan { weigh_in_strips }
import ./playing {
  aim_at, biggest_middle, darkest_middle, drawn_balance, drawn_lines, drawn_pieces, middle_of,
  numbers_of, on_stage, open_caravan, pin_and_move_on, pin_at, place_of, stage, stray_answer,
  verdict_on, wait_for_bundle,
}
import ./sketch { Dot, squares_in }
import ./storing { open_after, open_bundle }

with test_tabs

test "the key gives the weight of a square of each material" {
  expect open_caravan().texts(css(".key li"))
    == ["1 Straw", "1 Charred straw", "3 Clay", "4 Gray salt", "6 White salt"]
}

test "a bundle hangs from the pin, with the true point straight below it" {
  tab = open_caravan()
  balance = drawn_balance(tab)
  mark = balance + Dot { x: -24.0, y: 18.0 }
  pin_at(tab, mark)
  expect tab.is_visible("Let go…") and tab.count(css(".true-point")) == 0

  wait(10s)
  expect tab.texts(css(".words > *"))
    == ["Lopsided", "Your pin was 1.5 squares from the true point."]
  (pin, truth) = (place_of(tab, ".pin"), place_of(tab, ".true-point"))
  expect (pin - on_stage(tab, mark)).length() < 0.01
  expect (truth - on_stage(tab, balance)).length() < 0.01
  expect truth.x.is_near(pin.x, 0.01) and truth.y > pin.y
}

test "a pin that's dead on, but under the true point, still turns the bundle over" {
  tab = open_caravan()
  pin_at(tab, drawn_balance(tab) + Dot { y: 6.0 })
  wait(10s)
  expect tab.texts(css(".words > *"))
    == ["Dead on", "Your pin was 0.3 squares from the true point."]
  (pin, truth) = (place_of(tab, ".pin"), place_of(tab, ".true-point"))
  expect truth.x.is_near(pin.x, 0.01) and truth.y > pin.y
}

test "every bundle balances where its picture and the key say it does" {
  set_time_limit(120s)
  tab = open_caravan()
  for number in 1..=12 {
    expect tab.is_visible("Bundle {number} of 12")
    pin_at(tab, drawn_balance(tab))
    wait(2s)
    expect tab.is_visible("Dead on")
      and tab.is_visible("Your pin went right through the true point.")
    tab.click(if number < 12 { "Next bundle" } else { "The reckoning" })
    wait_for_bundle()
  }

  expect tab.texts(css("h1, dd"))
    == ["You never took the bait", "0.0 squares", "Master of the caravan", "0.0 squares"]
}

test "a second tap doesn't move the pin" {
  tab = open_caravan()
  balance = drawn_balance(tab)
  pin_at(tab, balance + Dot { x: 12.0 })
  pin_at(tab, balance)
  wait(2s)
  pin_at(tab, balance)
  expect tab.is_visible("A good eye")
    and tab.is_visible("Your pin was 0.6 squares from the true point.")
}

test "a tap outside the rope is explained, and costs nothing" {
  tab = open_caravan()
  tab.point_at(css(stage), 8.0, 590.0)
  tab.pointer_down()
  tab.pointer_up()
  expect tab.is_visible(stray_answer)
  pin_at(tab, drawn_balance(tab))
  wait(2s)
  expect tab.is_visible("Dead on")
}

test "a press can be dragged, and the pin goes in where it's let go" {
  tab = open_caravan()
  balance = drawn_balance(tab)
  aim_at(tab, balance + Dot { x: 40.0 })
  tab.pointer_down()
  aim_at(tab, balance)
  expect (place_of(tab, ".crosshair") - on_stage(tab, balance)).length() < 0.01
  expect tab.count(css(".pin")) == 0
  tab.pointer_up()
  wait(2s)
  expect tab.is_visible("Dead on")
}

test "an interrupted touch or a right click pins nothing, and the next touch can" {
  tab = open_caravan()
  place = on_stage(tab, drawn_balance(tab))
  tab.right_click(css(stage))
  tab.finger_down(css(stage), 300.0, 300.0)
  tab.cancel_touch()
  expect tab.count(css(".pin, .crosshair")) == 0

  tab.finger_down(css(stage), place.x, place.y)
  expect tab.count(css(".pin")) == 0
  tab.finger_up()
  wait(2s)
  expect tab.is_visible("Dead on")
}

test "the next bundle starts afresh" {
  tab = open_caravan()
  pin_and_move_on(tab, drawn_balance(tab) + Dot { x: 30.0 })
  expect tab.is_visible("Mind the holes") and not tab.is_visible("Next bundle")
  expect tab.count(css(".pin, .true-point")) == 0
  expect on_stage(tab, Dot { x: 50.0 }).y == on_stage(tab, Dot {}).y
}

test "with reduced motion, the bundle is shown at rest at once" {
  tab = open_caravan()
  tab.set_reduced_motion(true)
  pin_at(tab, drawn_balance(tab) + Dot { x: 30.0 })
  wait(200ms)
  expect place_of(tab, ".pin").x.is_near(place_of(tab, ".true-point").x, 0.01)
}

test "an extra Enter on \"Next bundle\" pins nothing, even if the mouse has stirred" {
  tab = open_after([0], 0)
  wait(2s)
  tab.press("enter")
  aim_at(tab, drawn_balance(tab))
  tab.press("enter")
  expect tab.is_visible("Bundle 2 of 12") and tab.count(css(".pin")) == 0
}

type Fidget = still | hover | hold | stray_tap | canceled_touch

test "whatever the pointer has done, a bundle's first key never pins it, and a second can" {
  set_time_limit(120s)
  (fidget, key) = (Fidget.all[each(0..Fidget.all.size)], each("enter", "space"))
  tab = open_caravan()
  match fidget {
    :still => {}
    :hover => tab.hover(css(stage))
    :hold => {
      tab.hover(css(stage))
      tab.pointer_down()
    }
    :stray_tap => {
      tab.point_at(css(stage), 8.0, 590.0)
      tab.pointer_down()
      tab.pointer_up()
      tab.hover(css(stage))
    }
    :canceled_touch => {
      tab.finger_down(css(stage), 300.0, 300.0)
      tab.cancel_touch()
    }
  }

  tab.press(key)
  expect tab.count(css(".pin")) == 0 and tab.count(css(".crosshair")) == 1
  wait(500ms)
  tab.press(key)
  expect tab.count(css(".pin")) == 1
}

test "a bundle can be played with the keyboard alone" {
  tab = open_caravan()
  expect tab.texts(css(".keys"))
    == ["Click inside the rope, or aim with the arrow keys, finely with Shift, and pin with Enter."]
  balance = drawn_balance(tab)
  tab.press("enter")
  expect tab.count(css(".pin")) == 0

  zoom = (on_stage(tab, Dot { x: 1.0 }) - on_stage(tab, Dot {})).x
  way = ((on_stage(tab, balance) - place_of(tab, ".crosshair")) / zoom).rounded()
  for (units, back, forth) in [(way.x, "left", "right"), (way.y, "up", "down")] {
    key = if units < 0 { back } else { forth }
    for _ in 0..units.abs() / 5 { tab.press(key) }
    for _ in 0..units.abs() % 5 { tab.press("shift+{key}") }
  }

  tab.press("enter")
  wait(2s)
  expect tab.is_visible("Your pin went right through the true point.")

  // Holding Enter down goes on to the next bundle, and doesn't pin it.
  tab.key_down("enter")
  for _ in 0..3 { tab.key_repeat("enter") }
  tab.key_up("enter")
  expect tab.is_visible("Bundle 2 of 12") and tab.count(css(".pin")) == 0
  expect tab.is_focused(css(stage))
}

test "the bill and the tags give each piece's weight as it's drawn" {
  tab = open_caravan()
  for _ in 0..2 { pin_and_move_on(tab, drawn_balance(tab)) }
  expect tab.count(css(".bill, .weight")) == 0
  pin_at(tab, drawn_balance(tab))
  wait(2s)

  pieces = drawn_pieces(tab)
  weights = pieces.map(piece => weigh_in_strips([piece]).0.round().to_int_clamped())
  expect tab.texts(css(".weight")) == weights.map(weight => "{weight}")
  expect tab.texts(css(".bill td:last-child")) == weights.sorted().reversed().map(it => "{it}")
  expect tab.texts(css(".total b")) == ["{weights.sum()}"]

  for i, piece in pieces {
    middle = middle_of(piece.lines[piece.lines.size - 1])
    expect (place_of(tab, ".weight:nth-child({i + 1})") - on_stage(tab, middle)).length() < 0.01
  }

  // A piece's hole is drawn before its outline.
  jar = pieces.first_where(piece => piece.heaviness == 3) else panic("there's no jar")
  [hollow, outer] =
    jar.lines.map(line => squares_in(line).round().to_int_clamped()) else panic("no hollow")
  expect tab.texts(in_row("Clay jar", css("td")))
    == ["Clay jar", "({outer} − {hollow})", "× 3", "{3 * (outer - hollow)}"]
}

test "hung from the true point the bundle is level, and the verdict stands" {
  tab = open_caravan()
  balance = drawn_balance(tab)
  pin_at(tab, balance + Dot { x: 30.0 })
  wait(2s)
  tab.click("Hang from true point")
  wait(4s)
  expect on_stage(tab, Dot { x: 50.0 }).y.is_near(on_stage(tab, Dot {}).y, 0.01)
  expect numbers_of(tab, "line.twist", "x1")[0].is_near(on_stage(tab, balance).x, 0.01)
  expect tab.is_visible("Your pin was 1.5 squares from the true point.")

  tab.click("Hang from my pin")
  wait(9s)
  expect place_of(tab, ".pin").x.is_near(place_of(tab, ".true-point").x, 0.01)
}

test "the bait is marked at the middle of the rope, or of the darkest piece, as they're drawn" {
  set_time_limit(120s)
  tab = open_bundle(4)
  var baits = Set<Text>()
  for _ in 0..3 {
    pin_at(tab, drawn_balance(tab))
    wait(2s)
    if tab.has_text(css(".diagnosis"), "the outline’s middle") {
      expect_bait_at(tab, middle_of(drawn_lines(tab, ".net")[0]))
      baits.add("outline")
    } else if tab.has_text(css(".diagnosis"), "the darkest piece") {
      expect_bait_at(tab, darkest_middle(tab))
      baits.add("darkest")
    }

    tab.click("Next bundle")
    wait_for_bundle()
  }

  expect baits.size == 2
}

fn expect_bait_at(tab: BrowserTab, spot: Dot) {
  expect (place_of(tab, ".bait") - on_stage(tab, spot)).length() < 0.01
  expect (spot - drawn_balance(tab)).length() >= 60.0
}

const seventh_bait = "The bait was the darkest piece, 5.9 squares from the true point."

test "a trial names the habit that drew the pin instead, and marks only the bait" {
  tab = open_bundle(7)
  verdict = verdict_on(tab, biggest_middle(tab))
  expect verdict == [
    "The camel objects",
    "Your pin was 5.5 squares from the true point.",
    "{seventh_bait} Your pin was drawn to the biggest piece instead.",
  ]

  tab.reload()
  wait(2s)
  expect tab.texts(css(".words > *")) == verdict and tab.count(css(".bait")) == 1
  expect_bait_at(tab, darkest_middle(tab))
}

test "a lesson names the habit that drew the pin, with no word or mark of a bait" {
  tab = open_bundle(3)
  expect verdict_on(tab, darkest_middle(tab)) == [
    "The camel objects",
    "Your pin was 4.5 squares from the true point.",
    "Your pin was drawn to the darkest piece.",
  ]

  expect tab.count(css(".bait")) == 0 and not tab.screen().lower_ascii().contains("bait")
}

test "another habit is named only for a miss of over a square that heads its way" {
  set_time_limit(120s)
  (step, grade, ending) = each(
    (Dot { y: -22.0 }, "Lopsided", "Your pin was drawn to the biggest piece instead."),
    (Dot { y: -20.0 }, "A good eye", "You didn’t take it."),
    (Dot { x: -40.0 }, "Lopsided", "Your miss doesn’t fit that habit."),
  )

  tab = open_bundle(7)
  verdict = verdict_on(tab, drawn_balance(tab) + step)
  expect verdict[0] == grade and verdict[2..] == ["{seventh_bait} {ending}"]
}

test "a lesson says no more of a miss that fits no habit" {
  tab = open_bundle(3)
  expect verdict_on(tab, drawn_balance(tab) + Dot { x: -40.0 })
    == ["Lopsided", "Your pin was 2.0 squares from the true point."]
}

test "a pin that takes the bait is drawn to no other habit" {
  tab = open_bundle(7)
  expect verdict_on(tab, darkest_middle(tab))[2..]
    == ["{seventh_bait} Your pin was drawn that way."]
}

test "a habit that's named when it wasn't the bait counts toward nothing" {
  set_time_limit(120s)
  tab = open_caravan()
  for number in 1..=12 {
    is_drawn = number is 3 | 6 | 8 | 10 | 12
    verdict = verdict_on(tab, if is_drawn { darkest_middle(tab) } else { drawn_balance(tab) })
    expect verdict.any(it => it.contains("Your pin was drawn to the darkest piece")) == is_drawn
    playing.move_on(tab)
  }

  expect tab.texts(css("h1, dd"))
    == ["You never took the bait", "2.0 squares", "Apprentice", "2.0 squares"]
  expect tab.texts(css(".count")) == List.filled(3, Text("You took the bait on 0 of 3 bundles."))
  expect tab.count(css(".gallery small")) == 12 and not tab.has_text(css(".gallery"), "Drawn to")
  tab.click("Ledger")
  expect playing.entries(tab) == ["Caravan 1 2.0 squares Apprentice no habit"]
}

test "README.md's example runs as shown" {
  tab = open_caravan()
  for key in ["left", "left", "enter"] { tab.press(key) }
  wait(2s)
  expect tab.texts(css(".words > *"))
    == ["Lopsided", "Your pin was 2.3 squares from the true point."]
  expect tab.texts(css(".bill td:last-child, .total b")) == ["180", "44", "36", "260"]
  tab.click("Next bundle")
  expect tab.is_visible("Bundle 2 of 12")
}
