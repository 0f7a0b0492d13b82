// What the page tests share for the browser's storage: opening the page on a save, saving as
// another tab would, and reading a save back. playing.tests has what a player does and sees.
import json { Json }
import test_tabs { BrowserTab, open_blank_tab }
import ./caravan { CaravanNumber }
import ./career { Career }
import ./drill { Practice }
import ./geometry { Point }
import ./journey { Journey, journey_after }
import ./ledger { Ledger }
import ./playing { wait_for_bundle }

// These aren't taken from saves.stet, since a new name there would lose everyone's saves.
const career_key = "where-the-load-balances"
const ledger_key = "where-the-load-balances-ledger"
const practice_key = "where-the-load-balances-drills"

// What the first release saved, which has to go on opening.
data Saved { journey: Journey, best: Size? = none }
Saved is Json

// Opens the page in a browser that has whatever `prepare` gives it.
pub fn open_with(prepare: fn(BrowserTab)) -> BrowserTab {
  tab = open_blank_tab()
  prepare(tab)
  tab.visit("/")
  tab.set_frame_rate(10)
  tab
}

// Opens caravan 1 with these pins, once it has left `loaded` bundles behind.
pub fn open_pinned(pins: [Point], loaded: Int, best: Size? = none) -> BrowserTab {
  open_with(tab => store_journey(tab, journey_with(pins, loaded), best: best))
}

// The same, with each pin this many units to the right of its true point.
pub fn open_after(offsets: [Int], loaded: Int, best: Size? = none) -> BrowserTab {
  open_pinned(pins_off_by(offsets), loaded, best: best)
}

// Opens this bundle of caravan 1, counting from 1, with every earlier pin on its true point.
pub fn open_bundle(number: Int, has_touch: Bool = false) -> BrowserTab {
  earlier = pins_off_by(List.filled(number - 1, 0))
  opened = open_with(tab => {
    if has_touch { tab.add_touch_screen() }
    store_journey(tab, journey_with(earlier, earlier.size))
  })

  wait_for_bundle()
  opened
}

// Opens the first bundle of caravan 900, with this ledger from earlier.
pub fn open_with_ledger(book: Ledger) -> BrowserTab { open_with_ledger_text(json.encode(book)) }

pub fn open_with_ledger_text(text: Str) -> BrowserTab {
  open_with(tab => {
    store_journey(tab, Journey(900))
    store_ledger_text(tab, text)
  })
}

fn pins_off_by(offsets: [Int]) -> List<Point> {
  List.filled_by(offsets.size, i => caravan.deal(1, i).balance.plus(Point { x: offsets[i] }))
}

fn journey_with(pins: [Point], loaded: Int) -> Journey {
  var played = Journey(1)
  for index, point in pins {
    played.pin(point)
    if index < loaded { played.move_on() }
  }

  played
}

pub fn store_career(tab: BrowserTab, kept: Career, is_heard: Bool = true) {
  store_career_text(tab, json.encode(kept), is_heard: is_heard)
}

pub fn store_journey(tab: BrowserTab, kept: Journey, best: Size? = none, is_heard: Bool = true) {
  store_career_text(tab, json.encode(Saved { journey: kept, best }), is_heard: is_heard)
}

// Has another tab put this pin in a caravan's bundle.
pub fn store_pinned(tab: BrowserTab, number: CaravanNumber, index: Int, point: Point) {
  var kept = journey_after(number, index)
  kept.pin(point)
  store_journey(tab, kept)
}

// The older page's save of a finished replay of caravan 1.
pub fn store_replay(tab: BrowserTab, pins: [Point]) {
  played = `{"number":1,"pins":` + json.encode(pins) + `,"loaded":12}`
  store_career_text(tab, `{"journey":` + played + `,"best":5,"seen_before":[1]}`)
}

pub fn store_career_text(tab: BrowserTab, text: Str, is_heard: Bool = true) {
  tab.store(:local, career_key, text, is_heard: is_heard)
}

pub fn store_ledger(tab: BrowserTab, book: Ledger, is_heard: Bool = true) {
  store_ledger_text(tab, json.encode(book), is_heard: is_heard)
}

pub fn store_ledger_text(tab: BrowserTab, text: Str, is_heard: Bool = true) {
  tab.store(:local, ledger_key, text, is_heard: is_heard)
}

pub fn store_practice(tab: BrowserTab, kept: Practice, is_heard: Bool = true) {
  store_practice_text(tab, json.encode(kept), is_heard: is_heard)
}

pub fn store_practice_text(tab: BrowserTab, text: Str, is_heard: Bool = true) {
  tab.store(:local, practice_key, text, is_heard: is_heard)
}

pub fn stored_career_text(tab: BrowserTab) -> Text {
  tab.stored(:local, career_key) else panic("no career is saved")
}

pub fn stored_career(tab: BrowserTab) -> Career {
  json.try_decode<Career>(stored_career_text(tab)) else panic("the career can't be read")
}

// The journey and the best, as the first release would read them.
pub fn stored_journey(tab: BrowserTab) -> Journey { as_first_saved(tab).journey }

pub fn stored_best(tab: BrowserTab) -> Size? { as_first_saved(tab).best }

fn as_first_saved(tab: BrowserTab) -> Saved {
  json.try_decode<Saved>(stored_career_text(tab)) else panic("the career can't be read")
}

// The caravan of each entry that's saved, oldest first.
pub fn stored_entries(tab: BrowserTab) -> List<Int> {
  text = tab.stored(:local, ledger_key) else return []
  book = json.try_decode<Ledger>(text) else panic("the ledger can't be read")
  book.entries.map(entry => Int(entry.journey.number))
}

// All that's saved of the journey, the best, the seen caravans and the entries.
pub fn stored_career_and_ledger(tab: BrowserTab) -> (Text?, Text?) {
  (tab.stored(:local, career_key), tab.stored(:local, ledger_key))
}

pub fn stored_practice(tab: BrowserTab) -> Practice {
  text = tab.stored(:local, practice_key) else panic("no drill is saved")
  json.try_decode<Practice>(text) else panic("the drills can't be read")
}
