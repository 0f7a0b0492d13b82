import test_tabs { BrowserTab, css, open_tab, wait }
import ./drill { Aim, drill_of, pin_for, practiced }
import ./geometry { Point }
import ./habit { Habit }
import ./playing {
  drawn_balance, drawn_pieces, expect_on_screen, move_on, pin_at, play, practice_button, stage,
  wait_for_bundle,
}
import ./sketch { Dot }
import ./ledger
import ./storing {
  open_after, store_ledger, store_practice, store_practice_text, stored_career_and_ledger,
  stored_practice,
}

with test_tabs

fn practice_from_ledger(tab: BrowserTab, habit: Habit) {
  tab.click("Ledger")
  tab.click(practice_button(".ledger", habit))
  wait_for_bundle()
}

// The drill's next bundles, each with its pin. A wide pin goes to the rope's far side.
fn aimed(tab: BrowserTab, aims: [Aim]) -> List<Attempt> {
  drill = drill_of(stored_practice(tab))
  first = drill.current() else panic("it's over")
  List.filled_by(aims.size, i => {
    round = caravan.deal_drill(drill.seed, drill.habit, first + i)
    Attempt {
      round,
      pin: if aims[i] == :spilled { wide_pin(round) } else { pin_for(round, aims[i]) },
    }
  })
}

// Pins the bundle in hand, and waits for the verdict.
fn pin(tab: BrowserTab, aim: Aim) {
  attempt = aimed(tab, [aim])[0]
  expect drawn_balance(tab) == Dot.of(attempt.round.balance)
  pin_at(tab, Dot.of(attempt.pin))
  wait(2s)
}

fn wide_pin(round: Round) -> Point {
  inside = round.bundle.outline().corners.map(corner => {
    (Dot.of(corner) * 0.9 + Dot.of(round.balance) * 0.1).rounded()
  })

  inside.first_where(it => round.miss(it) > 25 and not round.is_baited(it)) else panic("none")
}

fn run(tab: BrowserTab) -> Text { tab.texts(css(".run")).join("") }

test "a drill is passed while the journey waits, and only its count is kept" {
  set_time_limit(120s)
  tab = open_after(List.filled(5, 10), 5)
  practice_from_ledger(tab, :biggest)
  before = stored_career_and_ledger(tab)
  expect run(tab) == "0 clean in a row"
  play(tab, aimed(tab, List.filled(3, Aim.true_point)))
  expect run(tab) == "3 clean in a row" and tab.count(css(".lit")) == 3

  pieces = drawn_pieces(tab)
  pin(tab, :bait)
  verdict = tab.texts(css(".words > *"))
  expect run(tab) == "0 clean in a row" and verdict[2].ends_with("Your pin was drawn that way.")
  tab.reload()
  expect run(tab) == "0 clean in a row" and drawn_pieces(tab) == pieces
  wait(2s)
  pin_at(tab, drawn_balance(tab))
  expect tab.texts(css(".words > *")) == verdict

  move_on(tab)
  play(tab, aimed(tab, List.filled(4, Aim.true_point)))
  expect tab.texts(css("h1, .count")) == ["Drill passed", "You took the bait on 1 of 8 bundles."]
  miss = verdict[1].split(' ').list()[3].to_float() else panic("no miss")
  expect tab.texts(css("dd"))
    == ["{((miss * 10.0 / 8.0).round() / 10.0).to_fixed(1)} squares", "4 clean in a row"]
  tab.click("Back to the caravan")
  expect tab.is_visible("Bundle 6 of 12") and tab.is_visible("Caravan 1")
  expect stored_career_and_ledger(tab) == before

  for _ in 0..2 {
    tab.click("Ledger")
    expect tab.is_visible("No entries yet")
    expect tab.texts(css(".passes")) == ["0 drills passed", "1 drill passed", "0 drills passed"]
    tab.reload()
  }
}

test "wide pins end a drill with \"Not yet\", and the next has new bundles and passes at the last" {
  set_time_limit(180s)
  tab = playing.open_caravan()
  practice_from_ledger(tab, :outline)
  var seen = List<List<caravan.Patch>>()
  for number in 1..=12 {
    seen.push(drawn_pieces(tab))
    play(tab, aimed(tab, [if number % 4 == 0 { :spilled } else { :true_point }]))
  }

  expect tab.texts(css("h1, .count")) == ["Not yet", "You took the bait on 0 of 12 bundles."]
  tab.click("Drill again")
  wait_for_bundle()
  expect not seen.has(drawn_pieces(tab))
  play(tab, aimed(tab, List.filled(8, Aim.bait) + List.filled(4, Aim.true_point)))
  expect tab.texts(css("h1, .count")) == ["Drill passed", "You took the bait on 8 of 12 bundles."]
}

test "before the pin there's the habit's advice and no mark, and the run waits for the verdict" {
  set_time_limit(120s)
  habit = Habit.all[each(0..3)]
  tab = open_after(List.filled(12, 0), 12)
  tab.click(practice_button(".reckoning", habit))
  wait_for_bundle()
  expect tab.texts(css(".words > *"))[..2] == ["Resist {habit.label}", wording.advice(habit)]
  expect tab.count(css(".bait, .true-point, .weight, .bill")) == 0

  pin_at(tab, drawn_balance(tab) + Dot { x: 10.0 })
  expect tab.is_visible("Let go…") and run(tab) == "0 clean in a row"
  wait(2s)
  expect run(tab) == "1 clean in a row" and tab.count(css(".bait, .true-point, .bill")) == 3
  expect tab.has_text(css(".diagnosis"), "The bait was {habit.label}")
}

// Opens a drill of the darkest piece that has moved on from these pins, over caravan 1's second
// bundle.
fn open_drill(aims: [Aim]) -> BrowserTab {
  tab = open_after([10], 1)
  store_practice(tab, practiced(:darkest, aims))
  wait_for_bundle()
  tab
}

test "a drill names the habit that drew a pin instead, and that pin can still be clean" {
  set_time_limit(120s)
  tab = open_drill([:true_point, :true_point])
  balance = drawn_balance(tab)
  way = playing.biggest_middle(tab) - balance
  pin_at(tab, balance + way * (40.0 / way.length()))
  wait(2s)
  verdict = tab.texts(css(".words > *"))
  expect verdict[0] == "Lopsided" and verdict[2].starts_with("The bait was the darkest piece, ")
  expect verdict[2].ends_with("true point. Your pin was drawn to the biggest piece instead.")
  expect run(tab) == "3 clean in a row"
}

test "going back ends a drill without asking, and a fourth clean pin alone passes nothing" {
  set_time_limit(120s)
  tab = open_drill(List.filled(3, Aim.true_point))
  if each(false, true) { pin(tab, :true_point) }
  tab.click("Back to the caravan")
  tab.reload()
  expect tab.is_visible("Bundle 2 of 12") and stored_practice(tab).times_passed(:darkest) == 0
}

test "any caravan's link ends a drill, and asks only about the journey" {
  set_time_limit(120s)
  tab = open_drill(each([Aim.bait], List.filled(4, Aim.true_point)))
  tab.visit("/?caravan=0")
  expect tab.is_visible("Back to the caravan")
  if each(false, true) {
    tab.visit("/?caravan=5")
    expect tab.is_visible("Leave caravan 1 for caravan 5?") and stored_practice(tab).drill is none
    tab.click("Stay")
  } else {
    tab.visit("/?caravan=1")
  }

  expect tab.is_visible("Bundle 2 of 12") and tab.count(css("dialog")) == 0
}

test "the ledger goes back to a drill, and its Practice replaces that drill" {
  set_time_limit(120s)
  tab = open_drill([:true_point])
  pieces = drawn_pieces(tab)
  tab.click("Ledger")
  tab.click("Close")
  expect run(tab) == "1 clean in a row" and drawn_pieces(tab) == pieces
  habit = each(Habit.darkest, Habit.outline)
  practice_from_ledger(tab, habit)
  expect run(tab) == "0 clean in a row" and tab.is_visible("Resist {habit.label}")
  expect tab.is_visible("Bundle 1 of up to 12") and tab.is_focused(css(stage))
}

test "a newcomer's caravan waits through a drill and a reload" {
  set_time_limit(120s)
  tab = open_tab("/")
  (caption, pieces) = (tab.texts(css(".story .caption")), drawn_pieces(tab))
  practice_from_ledger(tab, :outline)
  tab.reload()
  tab.click("Back to the caravan")
  expect tab.texts(css(".story .caption")) == caption and drawn_pieces(tab) == pieces
}

test "two tabs that are pressed at once put in one pin, and pass a drill once" {
  set_time_limit(120s)
  first = open_drill(List.filled(3, Aim.true_point))
  second = open_tab("/")
  wait_for_bundle()
  balance = drawn_balance(first)
  playing.aim_at(first, balance + Dot { x: 16.0 })
  playing.aim_at(second, balance)
  for step in 0..2 {
    for tab in [first, second] {
      if step == 1 { tab.hover("The result") }
      tab.pointer_down()
    }

    for tab in [first, second] { tab.pointer_up() }
    wait(2s)
    for tab in [first, second] {
      expect tab.is_visible(["Your pin was 0.8 squares from the true point.", "Drill passed"][step])
    }
  }

  expect stored_practice(first).times_passed(:darkest) == 1
}

test "a tab that has missed a drill catches up at the next press, and the journey waits" {
  set_time_limit(120s)
  (pins, left_behind, control) = each(
    (0, 0, css(stage)),
    (0, 0, "New caravan"),
    (12, 11, "The reckoning"),
    (12, 12, "Load another caravan"),
  )

  tab = open_after(List.filled(pins, 20), left_behind)
  wait(2s)
  before = stored_career_and_ledger(tab)
  store_practice(tab, practiced(:darkest, [:true_point]), is_heard: false)
  tab.click(control)
  expect run(tab) == "1 clean in a row" and tab.count(css(".pin")) == 0
  expect stored_career_and_ledger(tab) == before
}

test "a drill's tab that's behind catches up too, and changes nothing" {
  set_time_limit(120s)
  tab = open_drill([:true_point])
  is_pinned = each(false, true)
  if is_pinned { pin(tab, :true_point) }
  var newest = practiced(:darkest, [:true_point, :bait])
  if each(false, true) { newest.end() } else { newest.begin(:biggest, 0) }
  before = stored_career_and_ledger(tab)
  store_practice(tab, newest, is_heard: false)
  tab.click(css(if is_pinned { ".story .primary" } else { stage }))
  expect stored_practice(tab) == newest and stored_career_and_ledger(tab) == before
  expect tab.is_visible(
    if newest.drill is none { "Bundle 2 of 12" } else { "Bundle 1 of up to 12" }
  )
}

test "a double tap skips neither a reckoning nor a drill's result" {
  set_time_limit(120s)
  tab = open_after(List.filled(12, 0), 11)
  wait(2s)
  tab.click("The reckoning")
  tab.click(practice_button(".reckoning", :outline))
  expect tab.is_visible("Caravan 1 reaches Timbuktu")

  store_practice(tab, practiced(:darkest, List.filled(3, Aim.true_point)))
  wait_for_bundle()
  pin(tab, :true_point)
  tab.click("The result")
  for button in ["Drill again", "Back to the caravan"] { tab.click(button) }
  expect tab.is_visible("Drill passed")

  wait(500ms)
  tab.click("Back to the caravan")
  tab.click("Load another caravan")
  expect tab.is_visible("Caravan 1 reaches Timbuktu")
}

test "a saved drill that makes no sense is dropped, and the journey isn't" {
  tab = open_after([10], 1)
  drill = each(`"seed":1`, `"seed":1000,"loaded":3`, `"seed":1000,"is_passed":true`)
  text = `{"last_seed":1000,"drill":{"habit":"darkest",` + drill + "}}"
  store_practice_text(tab, text)
  tab.reload()
  expect tab.is_visible("Bundle 2 of 12")
}

test "a drill fits the smallest screen, from a scrolled reckoning to its result" {
  set_time_limit(120s)
  (width, height) = each((320, 568), (568, 320))
  habit = Habit.all[each(0..3)]
  tab = open_after(List.filled(12, 0), 12)
  tab.resize(width, height)
  tab.click(practice_button(".reckoning", habit))
  wait(1s)
  aiming = "header button, .stage, .run, .key li, .words h2, .advice"
  expect_on_screen(tab, aiming, width, height)

  pin(tab, :bait)
  wait(8s)
  expect_on_screen(tab, ".pin .head, .weight, .run, .words, .choices button", width, height)
  move_on(tab)
  wait(1s)
  expect_on_screen(tab, aiming, width, height)

  store_practice(tab, practiced(habit, List.filled(3, Aim.true_point)))
  wait(1s)
  play(tab, aimed(tab, [:true_point]))
  expect_on_screen(tab, "h1, .count, .corner button", width, height)
}

test "a drill can be begun, played and left with the keyboard alone" {
  set_time_limit(120s)
  tab = open_after([10], 1)
  for key in ["shift+tab", "enter", "tab", "tab", "enter"] { tab.press(key) }
  expect tab.is_visible("Resist the biggest piece") and tab.is_focused(css(stage))
  for _ in 0..12 {
    if tab.count(css(stage)) == 0 { break }
    for _ in 0..2 {
      wait(500ms)
      tab.press("enter")
    }

    wait(2s)
    tab.press("enter")
  }

  wait(500ms)
  expect tab.is_focused(css(".result h1"))
  for key in ["tab", "tab", "enter"] { tab.press(key) }
  expect tab.is_visible("Bundle 2 of 12") and tab.is_focused(css(stage))
}

test "no order of clicks, keys and reloads breaks a drill or the ledger" {
  set_time_limit(180s)
  tab = open_drill(List.filled(3, Aim.true_point))
  store_ledger(tab, ledger.ledger_of([(23, [6]), (77, [])]))
  tab.run_random_steps(40)
}
