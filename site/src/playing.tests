// What the page tests share for playing, and storing.tests has what they share for saves. These
// measure a bundle only by what's drawn, as a player does.
import test_tabs { BrowserTab, css, open_tab, wait }
import ./caravan { Patch, weigh_in_strips }
import ./habit { Habit }
import ./sketch { Dot, squares_in }
import ./tally { Attempt }

pub const stage = ".stage"
pub const stray_answer = "A pin needs something to hold. Put it inside the rope."
pub const replay_note = "A replay, so it doesn’t count toward your best."

// The guard against double presses keeps the pointer off a bundle that has only just come.
pub fn wait_for_bundle() { wait(500ms) }

pub fn open_caravan() -> BrowserTab {
  tab = open_tab("/?caravan=1")
  tab.set_frame_rate(10)
  wait_for_bundle()
  tab
}

fn numbers_in(text: Str) -> List<F64> {
  text
    .replace("(", " ")
    .replace(")", " ")
    .replace(",", " ")
    .words()
    .list()
    .filter_map(word => word.to_float())
}

pub fn numbers_of(tab: BrowserTab, selector: Str, attribute: Str) -> List<F64> {
  numbers_in(tab.attribute(css(selector), attribute) else panic("{selector} has no {attribute}"))
}

// A transform's numbers. It has to have just these steps, since any other would go unread.
fn transform_of(tab: BrowserTab, selector: Str, steps: [Str]) -> List<F64> {
  text = tab.attribute(css(selector), "transform") else panic("{selector} has no transform")
  parts = text.split(')').list().filter(part => not part.is_blank())
  expect parts.map(part => part.cut('(').0.trim()) == steps
  numbers_in(text)
}

pub fn place_of(tab: BrowserTab, selector: Str) -> Dot {
  [x, y] = transform_of(tab, selector, ["translate"]) else panic("another form")
  Dot { x, y }
}

// Follows the bundle's own transform, which is a move, a scale, a turn and another move.
pub fn on_stage(tab: BrowserTab, dot: Dot) -> Dot {
  [x, y, zoom, degrees, first_x, first_y] = transform_of(tab, ".bundle", [
    "translate", "scale", "rotate", "translate",
  ]) else panic("another form")
  Dot { x, y } + (dot + Dot { x: first_x, y: first_y }).turned(degrees.to_radians()) * zoom
}

// The closed lines of a path.
pub fn drawn_lines(tab: BrowserTab, selector: Str) -> List<List<Dot>> {
  path = tab.attribute(css(selector), "d") else panic("{selector} isn't a path")
  path.split('Z').list().filter(line => not line.is_blank()).map(line => {
    numbers = numbers_in(line)
    List.filled_by(numbers.size / 2, i => Dot { x: numbers[2 * i], y: numbers[2 * i + 1] })
  })
}

// Where a closed line would balance if it were filled evenly.
pub fn middle_of(line: List<Dot>) -> Dot {
  Dot.of(weigh_in_strips([Patch { lines: [line], heaviness: 1 }]).1.rounded())
}

// Each piece as it's drawn, with the heaviness that the key gives for its color.
pub fn drawn_pieces(tab: BrowserTab) -> List<Patch> {
  List.filled_by(tab.count(css(".bundle .piece")), i => {
    piece = ".bundle .piece:nth-of-type({i + 1})"
    offset = place_of(tab, piece)
    body = "{piece} .body"
    expect tab.attribute(css(body), "fill-rule") == "evenodd"
    lines = drawn_lines(tab, body).map(line => line.map(dot => offset + dot))
    color = tab.attribute(css(body), "fill") else ""
    heaviness =
      tab.texts(css(".key li:has([fill='{color}']) b"))[0].to_int() else panic("not whole")
    Patch { lines, heaviness }
  })
}

// Where the picture says that the bundle balances, before its transform.
pub fn drawn_balance(tab: BrowserTab) -> Dot {
  balance = weigh_in_strips(drawn_pieces(tab)).1
  Dot { x: balance.x.round(), y: balance.y.round() }
}

// The middle of the piece that looks biggest. A piece's outline is its last line.
pub fn biggest_middle(tab: BrowserTab) -> Dot {
  outlines = drawn_pieces(tab).filter_map(piece => piece.lines.last())
  outline =
    outlines.max_by(line => squares_in(line).round().to_int_clamped()) else panic("no pieces")
  middle_of(outline)
}

// The middle of the charred straw, or of the clay jar in a bundle that has none.
pub fn darkest_middle(tab: BrowserTab) -> Dot {
  dark = if tab.count(css(".charred_straw")) > 0 { ".charred_straw" } else { ".clay" }
  lines = drawn_lines(tab, "{dark} .body")
  place_of(tab, dark) + middle_of(lines[lines.size - 1])
}

pub fn aim_at(tab: BrowserTab, dot: Dot) {
  place = on_stage(tab, dot)
  tab.point_at(css(stage), place.x, place.y)
}

pub fn pin_at(tab: BrowserTab, dot: Dot) {
  aim_at(tab, dot)
  tab.pointer_down()
  tab.pointer_up()
}

// Pins the bundle, and reads its verdict.
pub fn verdict_on(tab: BrowserTab, dot: Dot) -> List<Text> {
  pin_at(tab, dot)
  wait(2s)
  tab.texts(css(".words > *"))
}

pub fn move_on(tab: BrowserTab) {
  tab.click(css(".story .primary"))
  wait_for_bundle()
}

pub fn pin_and_move_on(tab: BrowserTab, dot: Dot) {
  pin_at(tab, dot)
  wait(2s)
  move_on(tab)
}

// Pins these bundles in turn, in a journey or a drill. Each has to be the one that's drawn.
pub fn play(tab: BrowserTab, attempts: [Attempt]) {
  wait_for_bundle()
  for attempt in attempts {
    expect drawn_balance(tab) == Dot.of(attempt.round.balance)
    pin_and_move_on(tab, Dot.of(attempt.pin))
  }
}

// The rows of the ledger, which has to be open.
pub fn entries(tab: BrowserTab) -> List<Text> { tab.texts(css(".entries tbody tr")) }

// The "Practice" button on a habit's card. `screen` is a selector.
pub fn practice_button(screen: Str, habit: Habit) -> Text {
  css("{screen} article:nth-child({Int(habit) + 1}) button")
}

pub fn expect_on_screen(tab: BrowserTab, selector: Str, width: Int, height: Int) {
  for box in tab.bounding_boxes(css(selector)) {
    expect 0.0 <= box.x and (box.x + box.width).floor() <= F64(width)
    expect 0.0 <= box.y and (box.y + box.height).floor() <= F64(height)
  }

  expect not tab.overflows_horizontally(css("html"))
}
