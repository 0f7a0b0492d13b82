import test_tabs { BrowserTab, css, open_tab, wait }
import ./drill { Aim, drill_of, pin_for, practiced }
import ./game { open_after, store_practice, stored_career, stored_practice }
import ./habit { Habit }
import ./playing { drawn_balance, drawn_pieces, pin_at, stage, wait_for_bundle }
import ./sketch { Dot }

with test_tabs

fn practice_button(screen: Str, habit: Habit) -> Text {
  css("{screen} article:nth-child({Int(habit) + 1}) button")
}

fn practice_from_ledger(tab: BrowserTab, habit: Habit) {
  tab.click("Ledger")
  tab.click(practice_button(".ledger", habit))
  wait_for_bundle()
}

// Pins the bundle in hand, and waits for the verdict. A wide pin goes to the rope's far side.
fn pin(tab: BrowserTab, aim: Aim) {
  drill = drill_of(stored_practice(tab))
  round = caravan.deal_drill(drill.seed, drill.habit, drill.current() else panic("it's over"))
  expect drawn_balance(tab) == Dot.of(round.balance)
  pin_at(tab, if aim == :spilled { wide_pin(round) } else { Dot.of(pin_for(round, aim)) })
  wait(2s)
}

fn wide_pin(round: Round) -> Dot {
  inside = round.bundle.outline().corners.map(corner => {
    (Dot.of(corner) * 0.9 + Dot.of(round.balance) * 0.1).rounded()
  })

  Dot.of(
    inside.first_where(it => round.miss(it) > 25 and not round.is_baited(it)) else panic("none")
  )
}

fn move_on(tab: BrowserTab) {
  tab.click(css(".story .primary"))
  wait_for_bundle()
}

fn play(tab: BrowserTab, aims: [Aim]) {
  for aim in aims {
    pin(tab, aim)
    move_on(tab)
  }
}

fn run(tab: BrowserTab) -> Text { tab.texts(css(".run")).join("") }

test "a drill is passed while the journey waits, and only its count is kept" {
  set_time_limit(120s)
  tab = open_after(List.filled(5, 10), 5)
  practice_from_ledger(tab, :biggest)
  before = stored_career(tab)
  expect run(tab) == "0 clean in a row"
  play(tab, List.filled(3, Aim.true_point))
  expect run(tab) == "3 clean in a row" and tab.count(css(".lit")) == 3

  pieces = drawn_pieces(tab)
  pin(tab, :bait)
  verdict = tab.texts(css(".words > *"))
  expect run(tab) == "0 clean in a row" and verdict[2].ends_with("Your pin was drawn that way.")
  tab.reload()
  expect run(tab) == "0 clean in a row" and drawn_pieces(tab) == pieces
  wait(2s)
  pin_at(tab, drawn_balance(tab))
  expect tab.texts(css(".words > *")) == verdict

  move_on(tab)
  play(tab, List.filled(4, Aim.true_point))
  expect tab.texts(css("h1, .count")) == ["Drill passed", "You took the bait on 1 of 8 bundles."]
  miss = verdict[1].split(' ').list()[3].to_float() else panic("no miss")
  expect tab.texts(css("dd"))
    == ["{((miss * 10.0 / 8.0).round() / 10.0).to_fixed(1)} squares", "4 clean in a row"]
  tab.click("Back to the caravan")
  expect tab.is_visible("Bundle 6 of 12") and tab.is_visible("Caravan 1")
  expect stored_career(tab) == before

  for _ in 0..2 {
    tab.click("Ledger")
    expect tab.is_visible("No entries yet")
    expect tab.texts(css(".passes")) == ["0 drills passed", "1 drill passed", "0 drills passed"]
    tab.reload()
  }
}

test "wide pins end a drill with \"Not yet\", and the next has new bundles and passes at the last" {
  set_time_limit(180s)
  tab = playing.open_caravan()
  practice_from_ledger(tab, :outline)
  var seen = List<List<caravan.Patch>>()
  for number in 1..=12 {
    seen.push(drawn_pieces(tab))
    play(tab, [if number % 4 == 0 { :spilled } else { :true_point }])
  }

  expect tab.texts(css("h1, .count")) == ["Not yet", "You took the bait on 0 of 12 bundles."]
  tab.click("Drill again")
  wait_for_bundle()
  expect not seen.has(drawn_pieces(tab))
  play(tab, List.filled(8, Aim.bait) + List.filled(4, Aim.true_point))
  expect tab.texts(css("h1, .count")) == ["Drill passed", "You took the bait on 8 of 12 bundles."]
}

test "before the pin there's the habit's advice and no mark, and the run waits for the verdict" {
  set_time_limit(120s)
  habit = Habit.all[each(0..3)]
  tab = open_after(List.filled(12, 0), 12)
  tab.click(practice_button(".reckoning", habit))
  wait_for_bundle()
  expect tab.texts(css(".words > *"))[..2] == ["Resist {habit.label}", wording.advice(habit)]
  expect tab.count(css(".bait, .true-point, .weight, .bill")) == 0

  pin_at(tab, drawn_balance(tab) + Dot { x: 10.0 })
  expect tab.is_visible("Let go…") and run(tab) == "0 clean in a row"
  wait(2s)
  expect run(tab) == "1 clean in a row" and tab.count(css(".bait, .true-point, .bill")) == 3
  expect tab.has_text(css(".diagnosis"), "The bait was {habit.label}")
}
