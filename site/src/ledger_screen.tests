import json
import test_tabs { BrowserTab, css, open_tab, wait }
import ./caravan { CaravanNumber }
import ./habit { Habit }
import ./journey { journey_after }
import ./ledger { ledger_of }
import ./playing { entries, open_caravan, play, practice_button }
import ./storing {
  open_after, open_pinned, open_with, open_with_ledger, open_with_ledger_text, store_journey,
  store_ledger, store_ledger_text, store_replay, stored_career_text,
}
import ./tally { missing_by, pins_of, taking_baits }

with test_tabs

// The first two lines of each habit's card: the outline's, the biggest piece's and the darkest's.
fn standings(tab: BrowserTab) -> List<Text> {
  (labels, counts) = (tab.texts(css(".standing")), tab.texts(css(".standing + p")))
  List.filled_by(labels.size, i => "{labels[i]}. {counts[i]}")
}

fn on_last_nine(label: Str, baits: Int) -> Text {
  "{label}. You took the bait on {baits} of your last 9."
}

const first_entry = "Caravan 1 1.6 squares Apprentice the darkest piece"

test "a finished journey gets an entry, which outlasts a reload and the next caravan" {
  set_time_limit(120s)
  tab = open_caravan()
  tab.click("Ledger")
  expect entries(tab).is_empty()
    and tab.is_visible(
      "Finish all twelve bundles of a caravan that’s new to you, and it gets an entry here."
    )
  expect standings(tab) == List.filled(3, Text("Too soon to say. It takes 3 more entries to tell."))
  tab.click("Close")
  play(tab, taking_baits(1, [5, 7, 11]))
  for _ in 0..2 {
    tab.click("Ledger")
    expect entries(tab) == [first_entry]
    expect tab.texts(css(".standing")) == List.filled(3, Text("Too soon to say"))
    tab.reload()
  }

  tab.visit("/?caravan=23")
  expect tab.is_visible("Caravan 23") and tab.count(css("dialog")) == 0
  tab.click("Ledger")
  expect entries(tab) == [first_entry]
}

test "the entries are listed newest first, even those that this tab hasn't heard of" {
  tab = open_caravan()
  store_ledger(tab, ledger_of([(1, [5, 7, 11]), (23, [6]), (77, [])]), is_heard: false)
  tab.click("Ledger")
  expect entries(tab) == [
    "Caravan 77 0.0 squares Master of the caravan no habit",
    "Caravan 23 0.5 squares Head loader no habit",
    first_entry,
  ]
}

test "an older save's finished journey gets its entry once, and keeps its best" {
  set_time_limit(120s)
  tab = open_after(List.filled(12, 20), 12, best: 5)
  for step in 0..3 {
    if step < 2 {
      expect tab.texts(css("dd")) == ["1.0 squares", "Loader", "0.5 squares"]
    }

    tab.click("Ledger")
    expect entries(tab) == ["Caravan 1 1.0 squares Loader no habit"]
    tab.click("Close")
    if step == 0 { tab.reload() } else if step == 1 { tab.click("Load another caravan") }
  }

  expect stored_career_text(tab).contains(`"best":5`)
}

test "an older save's replay gets none" {
  pins = pins_of(missing_by(1, 20))
  tab = open_with(it => store_replay(it, pins))
  tab.click("Ledger")
  expect entries(tab).is_empty() and tab.is_visible("No entries yet")
}

test "closing the ledger goes back to the screen as it was, by keyboard too" {
  set_time_limit(120s)
  tab = open_after([0, 30], 1)
  wait(2s)
  tab.click("Hang from true point")
  wait(5s)
  before = tab.screen()
  tab.press_in("Ledger", "enter")
  expect tab.is_focused(css(".ledger h1"))
  if each(true, false) { tab.press("escape") } else { tab.press_in("Close", "enter") }
  expect tab.screen() == before and tab.is_focused("Ledger")
}

test "a double tap on a phone shows the reckoning, and makes one entry" {
  set_time_limit(120s)
  (width, height) = each((390, 800), (320, 568), (568, 320))
  tab = open_after(List.filled(12, 0), 11)
  tab.resize(width, height)
  wait(2s)
  tab.double_click("The reckoning")
  wait(1s)
  expect tab.is_visible("Caravan 1 reaches Timbuktu") and tab.count(css("dialog, .stage")) == 0
  tab.click("Ledger")
  expect entries(tab).size == 1
}

test "the chart has the averages, oldest to newest, on the scale that it shows" {
  tab = open_with_ledger(ledger_of([(1, [5, 7, 11]), (23, [6]), (77, [])]))
  tab.click("Ledger")
  expect tab.texts(css(".trend text")) == ["2.0", "1.0", "0.0"]
  expect tab.name_of(css(".trend > svg"))
    == "Average misses, from 1.6 squares in the oldest entry to 0.0 squares in the newest"
  [top, _, bottom] = tab.bounding_boxes(css(".trend text")).map(it => it.y + it.height / 2.0)
    else panic("another scale")
  dots = tab.bounding_boxes(css(".trend circle"))
  expect dots.size == 3 and dots[0].x < dots[1].x < dots[2].x
  for i, average in [1.6, 0.5, 0.0] {
    height = (bottom - dots[i].y - dots[i].height / 2.0) / (bottom - top)
    expect (2.0 * height).is_near(average, 0.02)
  }

  line = playing.numbers_of(tab, ".trend polyline", "points")
  expect [line[1], line[3], line[5]] == [20.0, 75.0, 100.0]
}

test "one perfect journey has a chart too" {
  tab = open_with_ledger(ledger_of([(77, [])]))
  tab.click("Ledger")
  expect tab.texts(css(".trend text")) == ["1.0", "0.5", "0.0"]
  expect tab.attribute(css(".trend circle"), "cy") == "100%"
}

test "a full ledger charts every entry, and lists them a page at a time" {
  set_time_limit(120s)
  tab = open_with_ledger(ledger.full_ledger())
  tab.click("Ledger")
  expect tab.is_visible("999 entries")
    and playing.numbers_of(tab, ".trend polyline", "points").size == 2 * 999
  expect entries(tab)[0].starts_with("Caravan 999 ")
  tab.click("Page 40")
  expect (entries(tab).last() else "").starts_with("Caravan 1 ")
}

const reopened = "dialog .reckoning"

// A bundle finds its net's mesh and its pieces' clips by ids, which no other on the page may have.
fn expect_own_ids(tab: BrowserTab, picture: Str) {
  for (user, name) in [(".net", "fill"), (".piece:first-of-type > g", "clip-path")] {
    address = tab.attribute(css("{picture} {user}"), name) else panic("there's no {name}")
    id = address.replace("url(", "").replace(")", "")
    expect tab.count(css(id)) == 1 and tab.count(css("{picture} {id}")) == 1
  }
}

test "an entry that's reopened over a reckoning shares no id with its pictures" {
  set_time_limit(120s)
  tab = open_after(List.filled(12, 0), 12)
  tab.click("Ledger")
  tab.click("Caravan 1")
  for screen in [reopened, ".reckoning:not(dialog *)"] {
    for nth in 1..=12 { expect_own_ids(tab, "{screen} .gallery li:nth-child({nth})") }
  }
}

test "an entry reopens its reckoning, and leaves the journey in hand alone" {
  set_time_limit(120s)
  tab = open_after([0, 30], 1)
  store_ledger(tab, ledger_of([(23, [6]), (77, [])]))
  wait(10s)
  (before, saved) = (tab.screen(), stored_career_text(tab))
  tab.click("Ledger")
  tab.press_in("Caravan 23", "enter")
  expect tab.is_visible("Caravan 23 reaches Timbuktu") and tab.is_focused(css("{reopened} h1"))
  expect tab.texts(css("{reopened} dd")) == ["0.5 squares", "Head loader"]
  expect tab.texts(css(".gallery small"))[5] == "Drawn to the darkest piece"
  expect tab.count("Load another caravan") == 0

  for picture in [".stage", ".gallery li:first-child"] { expect_own_ids(tab, picture) }

  match each(0..3) {
    0 => tab.press("escape")
    1 => tab.click("Back to the ledger")
    else => tab.click(css("{reopened} button", text: "Ledger"))
  }

  expect tab.count(css(reopened)) == 0 and tab.is_focused("Caravan 23")
  tab.click("Close")
  expect tab.screen() == before and stored_career_text(tab) == saved
}

const three_journeys: List<(CaravanNumber, List<Int>)> = [(1, [5, 7, 11]), (23, [6]), (77, [])]

test "the third entry shows which habit has hold, with its advice" {
  set_time_limit(120s)
  tab = open_with_ledger(ledger_of(three_journeys[..2]))
  tab.visit("/?caravan=77")
  play(tab, taking_baits(77, []))
  tab.click("Ledger")
  expect entries(tab).map(it => it.split(' ').list()[1]) == ["77", "23", "1"]
  expect standings(tab)
    == [on_last_nine("No hold", 0), on_last_nine("No hold", 0), on_last_nine("Has hold of you", 4)]
  for habit in Habit.all {
    expect tab.has_text(css(".ledger"), wording.advice(habit)) == (habit == :darkest)
  }
}

test "a reckoning can name a habit that's fading, and the ledger goes on to call it broken" {
  set_time_limit(120s)
  tab = open_with_ledger(ledger_of(three_journeys))
  tab.visit("/?caravan=2")
  play(tab, taking_baits(2, [6, 8]))
  expect tab.is_visible("Your eye is drawn to the darkest piece")
  tab.click("Ledger")
  expect standings(tab)[2] == on_last_nine("Fading", 3)
  expect not tab.has_text(css(".ledger"), wording.advice(:darkest))

  later: List<(CaravanNumber, List<Int>)> = [(2, [6, 8]), (3, []), (4, []), (5, [6])]
  for (count, label, baits) in [(2, "Fading", 2), (3, "Fading", 2), (4, "Broken", 1)] {
    store_ledger(tab, ledger_of(three_journeys + later[..count]))
    expect standings(tab)[2] == on_last_nine(label, baits)
  }
}

test "a replay changes no entry or standing, and its caravan's entry is the first journey" {
  set_time_limit(120s)
  tab = open_pinned(pins_of(taking_baits(1, [5, 7, 11])), 12)
  store_ledger(tab, ledger_of(three_journeys))
  tab.visit("/?caravan=77")
  tab.visit("/?caravan=1")
  play(tab, taking_baits(1, [4, 9, 12]))
  expect tab.is_visible("Your eye is drawn to the biggest piece")
    and tab.has_text(css(".reckoning"), "replay")
  tab.click("Load another caravan")
  tab.click("Stay")
  tab.click("Ledger")
  expect entries(tab).size == 3 and standings(tab)[1] == on_last_nine("No hold", 0)

  tab.click("Caravan 1")
  expect tab.texts(css("{reopened} h1")) == ["Your eye is drawn to the darkest piece"]
  expect not tab.has_text(css(reopened), "replay")
  tab.click(css("{reopened} button", text: "Copy my result"))
  expect (tab.copied() else "").lines()[0] == "Where the Load Balances, caravan 1"
  expect tab.is_visible("Copied. The link deals a friend the same twelve bundles.")
}

const part_lost = "Part of your saved ledger couldn’t be read."
const all_lost = "Your saved ledger couldn’t be read."

fn listed_caravans(tab: BrowserTab) -> List<Text> {
  entries(tab).map(it => it.split(' ').list()[1])
}

fn warnings(tab: BrowserTab) -> List<Str> { [part_lost, all_lost].filter(it => tab.is_visible(it)) }

// Caravans 5, 6, 7 and 8, of which the second has an average of -1.
fn damaged_ledger() -> Text {
  book = ledger_of([(5, []), (6, [4, 5, 6]), (7, []), (8, [])])
  json.encode(book).replace(`"average":` + "{book.entries[1].average}", `"average":-1`)
}

test "one damaged entry loses no other, and the ledger says that it's missing" {
  set_time_limit(120s)
  tab = open_with_ledger_text(damaged_ledger())
  tab.click("Ledger")
  expect listed_caravans(tab) == ["8", "7", "5"] and warnings(tab) == [part_lost]
  expect standings(tab) == List.filled(3, on_last_nine("No hold", 0))
  expect tab.is_visible("3 entries") and tab.count(css(".trend circle")) == 3

  tab.visit("/?caravan=1")
  play(tab, taking_baits(1, []))
  tab.reload()
  tab.click("Ledger")
  expect listed_caravans(tab) == ["1", "8", "7", "5"]
}

test "a ledger that can't be read at all says so, and a fresh one doesn't" {
  tab = open_with_ledger_text(`{"entries":[{"jour`)
  tab.click("Ledger")
  expect entries(tab).is_empty() and warnings(tab) == [all_lost]

  fresh = open_tab("/", browser: "fresh")
  fresh.click("Ledger")
  expect fresh.is_visible("No entries yet") and warnings(fresh).is_empty()
}

// An entry's text, damaged in each of its fields, in its shape, and so that it's no longer JSON.
fn damaged_forms(sound: Str) -> List<Text> {
  changes = [
    (`"number":`, `"number":1000`),
    (`"x":`, `"x":9999999,"was":`),
    (`"pins":[`, `"pins":[{},`),
    (`"loaded":12`, `"loaded":11`),
    (`"average":0`, `"average":0.5`),
    (`"average":0,`, ""),
    (`"baits":[`, `"baits":["salt"`),
    (`"journey"`, `"jour`),
    (`{"journey"`, `"journey"`),
    ("]}", "]"),
  ]

  changes.map(((from, to)) => sound.replace(from, to)) + ["null", `{}`, "", sound[..sound.size / 2]]
}

test "however an entry is damaged, the others are listed in order, and outlast the next save" {
  set_time_limit(120s)
  sound = ledger_of([(5, []), (6, []), (7, [])]).entries.map(entry => json.encode(entry))
  position = each(0..3)
  kept = List.filled_by(3, i => "{5 + i}").filter(it => it != "{5 + position}").reversed()
  tab = open_with_ledger(ledger_of([]))
  tab.click("Ledger")
  for damaged in damaged_forms(sound[position]) {
    var parts = copy sound
    parts[position] = damaged
    store_ledger_text(tab, `{"entries":[` + parts.join(",") + "]}")
    expect listed_caravans(tab) == kept and warnings(tab) == [part_lost]
    store_ledger_text(tab, `{"entries":[` + damaged + ",null]}")
    expect entries(tab).is_empty() and warnings(tab) == [all_lost]
  }

  // This save is cut short just before the end of an entry.
  others = sound[..position] + sound[position + 1..]
  store_ledger_text(
    tab,
    `{"entries":[` + others.join(",") + "," + sound[position].replace("]}", ""),
  )
  expect listed_caravans(tab) == kept and warnings(tab) == [part_lost]
  store_journey(tab, journey_after(1, 12))
  tab.reload()
  tab.click("Ledger")
  expect listed_caravans(tab) == ["1"] + kept
}

test "the ledger and an entry fit the smallest screen, and the way out stays in reach" {
  set_time_limit(120s)
  (width, height) = each((320, 568), (568, 320))
  tab = open_with_ledger(ledger.full_ledger())
  tab.resize(width, height)
  playing.expect_on_screen(tab, "header h1, header button", width, height)
  tab.click("Ledger")
  tab.focus("Next page")
  playing.expect_on_screen(tab, ".ledger .corner button", width, height)
  expect not tab.overflows_horizontally(css("dialog, .ledger article, .entries div"))
  tab.click("Caravan 999")
  playing.expect_on_screen(tab, "{reopened} :is(h1, .corner button)", width, height)
  expect not tab.overflows_horizontally(css("dialog"))
}

test "a short ledger says how many entries it has, and how many more it takes to tell" {
  (count, caption, wanted) =
    each((1, "1 entry", "2 more entries"), (2, "2 entries", "1 more entry"))
  tab = open_with_ledger(ledger_of(three_journeys[..count]))
  tab.click("Ledger")
  expect tab.texts(css(".ledger .caption")) == [caption]
  expect standings(tab) == List.filled(3, "Too soon to say. It takes {wanted} to tell.")
}

test "the list has a second page after 25 entries, and the chart has no dots after 40" {
  set_time_limit(120s)
  (count, next_buttons, dots) = each((25, 0, 25), (26, 1, 26), (40, 1, 40), (41, 1, 0))
  tab = open_with_ledger(ledger.long_ledger(count))
  tab.click("Ledger")
  expect entries(tab).size == 25 and tab.count("Next page") == next_buttons
  expect tab.count(css(".trend circle")) == dots
  expect playing.numbers_of(tab, ".trend polyline", "points").size == 2 * count
}

test "\"Practice\" in a reopened entry closes it and the ledger, and the journey waits" {
  set_time_limit(120s)
  tab = open_caravan()
  store_ledger(tab, ledger_of([(23, [6])]))
  tab.click("Ledger")
  tab.click("Caravan 23")
  tab.click(practice_button(reopened, :darkest))
  expect tab.count(css("dialog")) == 0
  expect tab.is_visible("Resist the darkest piece") and tab.is_visible("Bundle 1 of up to 12")
  tab.click("Back to the caravan")
  expect tab.is_visible("Bundle 1 of 12") and tab.is_visible("Caravan 1")
}

test "a ledger that can't be read has 0 entries, and is sound again once it's been given one" {
  set_time_limit(120s)
  tab = open_with_ledger_text(`{"entries":[{"jour`)
  tab.click("Ledger")
  expect tab.texts(css(".ledger :is(.caption, .loss)")) == ["0 entries", all_lost]
  tab.visit("/?caravan=1")
  play(tab, taking_baits(1, []))
  tab.reload()
  tab.click("Ledger")
  expect tab.texts(css(".ledger :is(.caption, .loss)")) == ["1 entry"]
  expect entries(tab) == ["Caravan 1 0.0 squares Master of the caravan no habit"]
}
