import test_tabs { BrowserTab, css, wait }
import ./caravan
import ./geometry { Point }
import ./playing {
  biggest_middle, drawn_balance, numbers_of, open_caravan, pin_at, place_of, stage, wait_for_bundle,
}
import ./round { Round, degrees_between }
import ./sketch { Dot }
import ./storing { open_after, open_pinned }

with test_tabs

test "a player who always pins the biggest piece is told so" {
  set_time_limit(120s)
  tab = open_caravan()
  var misses = List<Int>(), diagnoses = List<Text>()
  for _ in 0..12 {
    mark = biggest_middle(tab)
    misses.push(((mark - drawn_balance(tab)).length() / 2.0).ceil().to_int_clamped())
    pin_at(tab, mark)
    wait(2s)
    if tab.count(css(".diagnosis"), showing: "The bait was the biggest piece") == 1 {
      expect (place_of(tab, ".bait") - place_of(tab, ".pin")).length() < 0.01
      distance = (F64(misses[misses.size - 1]) / 10.0).to_fixed(1)
      expect tab.texts(css(".diagnosis")) == [
        "The bait was the biggest piece, {distance} squares from the true point. Your pin was drawn that way.",
      ]
    }

    diagnoses.extend(tab.texts(css(".diagnosis")))
    playing.move_on(tab)
  }

  expect diagnoses.size == 9 and diagnoses.count(words => words.contains("drawn that way")) == 3
  expect diagnoses.count(words => words.ends_with("drawn to the biggest piece instead.")) == 2
  expect tab.texts(css("h1")) == ["Your eye is drawn to the biggest piece"]
  expect tab.texts(css(".count")) == [0, 3, 0].map(n => "You took the bait on {n} of 3 bundles.")
  expect tab.texts(css(".found h3")) == ["The biggest piece"] and tab.count(css(".advice")) == 1
  expect tab.count(css(".baited")) == 3
  expect tab.count(css(".drift")) == 9 and tab.count(css(".found .baited[cx='100']")) == 3
  expect tab.texts(css(".gallery b"))
    == misses.map(miss => "{(F64(miss) / 10.0).to_fixed(1)} squares off")
  expect tab.count(css(".gallery small", text: "Drawn to the biggest piece")) == 3
  expect tab.texts(css("dd"))[0]
    == "{((F64(misses.sum()) / 12.0).round() / 10.0).to_fixed(1)} squares"

  tab.click("Load another caravan")
  expect tab.is_visible("Bundle 1 of 12") and tab.count(css(".passed")) == 0
}

test "a double click on the last button doesn't pin the next caravan's first bundle" {
  tab = open_after(List.filled(12, 0), 12)
  tab.click("Load another caravan")
  tab.click(css(stage))
  expect tab.count(css(".pin")) == 0
  wait_for_bundle()
  tab.click(css(stage))
  expect tab.count(css(".pin")) == 1
}

test "the gallery marks each pin and true point where they were" {
  tab = open_after([0, 0, 0, 0, -30, 0, 0, 0, 0, 0, 0, 0], 12)
  tile = ".gallery li:nth-child(5)"
  [x, y, zoom, ..] =
    numbers_of(tab, "{tile} svg > g:first-child", "transform") else panic("another form")
  truth = Dot { x, y } + Dot.of(caravan.deal(1, 4).balance) * zoom
  expect (place_of(tab, "{tile} .true-point") - truth).length() < 0.01
  expect (place_of(tab, "{tile} .pin") - (truth + Dot { x: -30.0 * zoom })).length() < 0.01
}

// Opens the reckoning of a journey through caravan 1.
fn open_reckoning(choose_pin: fn(Round) -> Point) -> BrowserTab {
  open_pinned(tally.pins_of(tally.attempts_on(1, choose_pin)), 12)
}

test "a habit that's found gets its own advice, and the others get none" {
  (habit, heading, advice) = each(
    (
      Habit.outline,
      "The outline’s middle",
      "The rope goes round air and straw too. Start from the salt, and let the rest tug you a little.",
    ),
    (
      :biggest,
      "The biggest piece",
      "Bulk isn’t weight. Solid white salt outweighs a sheaf five times its size.",
    ),
    (
      :darkest,
      "The darkest piece",
      "Dark things look heavy, but here the palest is the heaviest. Trust the key.",
    ),
  )

  tab = open_reckoning(round => habit.spot(round.bundle) else round.balance)
  expect tab.texts(css(".found h3")).map(it => it.lower_ascii()) == [heading.lower_ascii()]
  expect tab.texts(css(".found p")) == ["You took the bait on 3 of 3 bundles.", advice]
  expect tab.count(css(".advice")) == 1
}

test "taking every bait once is counted, and gets no habit and no advice" {
  // The first three trials test each habit once.
  tab = open_pinned(tally.pins_of(tally.taking_baits(1, [4, 5, 6])), 12)
  expect tab.texts(css("h1")) == ["You wavered, but no habit has hold of you"]
  expect tab.texts(css(".count")) == List.filled(3, Text("You took the bait on 1 of 3 bundles."))
  expect tab.count(css(".found, .advice")) == 0
}

test "a chart has a pin in the fan just if it took the bait, even one that went wide" {
  // Each pin's angle from the way to the bait, and its distance as a share of the bait's.
  (degrees, share, is_baited) = each(
    (27.0, 1.6, true),
    (33.0, 1.6, false),
    (-27.0, 0.6, true),
    (-33.0, 0.6, false),
    (0.0, 1.95, true),
    (0.0, 2.05, false),
    (20.0, 9.0, false),
    (90.0, 9.0, false),
    (180.0, 9.0, false),
  )

  tab = open_reckoning(round => {
    way = Dot.of(round.bait?.spot else round.balance) - Dot.of(round.balance)
    round.balance.plus((way.turned(degrees.to_radians()) * share).rounded())
  })

  expect tab.count(css(".drift")) == 9
    and tab.count(css(".baited")) == if is_baited { 9 } else { 0 }
  for habit in 1..=3 {
    chart = ".finding:nth-child({habit}) svg"
    truth = place_of(tab, "{chart} .true-point")
    way = Dot { x: numbers_of(tab, "{chart} .bait", "cx")[0] } - truth
    [left, top, width, height] = numbers_of(tab, chart, "viewBox") else panic("another form")
    for nth in 2..=4 {
      circle = "{chart} > circle:nth-of-type({nth})"
      dot = Dot { x: numbers_of(tab, circle, "cx")[0], y: numbers_of(tab, circle, "cy")[0] }
      drift = dot - truth
      expect left < dot.x < left + width and top < dot.y < top + height
      expect (degrees_between(drift, way) < 30.0 and (drift - way).length() < way.length())
        == is_baited
    }
  }
}

test "the gallery says what each bundle tested, and grades its miss" {
  tab = open_after([6, 20, 52, 40, -30, 20, 0, 0, 0, 0, 0, 0], 12)
  expect tab.texts(css(".gallery small"))[..6] == [
    "A lesson",
    "A lesson",
    "A lesson",
    "Drawn to the biggest piece",
    "Bait: the darkest piece",
    "Bait: the outline’s middle",
  ]
  expect tab.texts(css(".gallery .good")) == ["1.0 squares off", "1.0 squares off"]
  expect tab.texts(css(".gallery .lopsided")) == ["2.0 squares off", "1.5 squares off"]
  expect tab.texts(css(".gallery .spilled")) == ["2.6 squares off"]
  expect tab.count(css(".gallery .dead_on")) == 7
}
