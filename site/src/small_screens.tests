// What a player has to see of a bundle, before its pin and after, on screens from 320 by 568 up.
import test_tabs { BrowserTab, css, wait }
import ./drill { practiced }
import ./geometry { Point }
import ./habit { Habit }
import ./playing {
  biggest_middle, drawn_balance, drawn_lines, expect_on_screen, on_stage, open_caravan,
  pin_and_move_on, pin_at, stage, stray_answer, verdict_on,
}
import ./pose
import ./sketch { Dot }
import ./storing { open_bundle, store_pinned, store_practice }

with test_tabs

// Bundles 1 to 4 have all of a journey's instructions, and each habit's drill has its own.
const briefing_count = 7

fn open_briefing(briefing: Int, has_touch: Bool) -> BrowserTab {
  tab = open_bundle(min(briefing + 1, 4), has_touch: has_touch)
  if briefing >= 4 { store_practice(tab, practiced(Habit.all[briefing - 4], [])) }
  wait(1s)
  tab
}

const to_read = ".net, .key, .words h2, .words p"

fn tap_sky(tab: BrowserTab) {
  tab.finger_down(css(stage), 8.0, 300.0)
  tab.finger_up()
}

test "on a small phone the instructions are whole, and so is the answer to a tap on the sky" {
  set_time_limit(120s)
  tab = open_briefing(each(0..briefing_count), true)
  for (width, height) in [(320, 568), (568, 320), (360, 640), (375, 667)] {
    tab.resize(width, height)
    tab.reload()
    wait(1s)
    expect_on_screen(tab, to_read, width, height)
    rope = tab.bounding_box(css(".net"))
    tap_sky(tab)
    expect tab.texts(css(".stray")) == [stray_answer] and tab.count(css(".pin")) == 0
    expect_on_screen(tab, to_read, width, height)
    expect tab.bounding_box(css(".net")) == rope
  }
}

// Phones, tablets and windows, and the sizes on each side of where the styles change.
const screens: List<(Int, Int)> = [
  (320, 568), (320, 641), (320, 833), (353, 568), (375, 600), (390, 664), (412, 915), (480, 568),
  (481, 568), (568, 568), (569, 568), (600, 641), (641, 642), (481, 833), (800, 833), (834, 833),
  (768, 1024), (800, 1280), (1080, 1920),
]

fn screens_both_ways_up() -> List<(Int, Int)> { screens + screens.map(((a, b)) => (b, a)) }

// All of the page is on the screen, and turning the wheel moves none of it.
fn expect_no_scrolling(tab: BrowserTab, width: Int, height: Int) {
  everything = "main, header > *, .stage, .panel section, .panel :is(h2, p, li)"
  expect_on_screen(tab, everything, width, height)
  key = tab.bounding_box(css(".key"))
  tab.scroll_by(css(".key"), 0.0, 200.0)
  expect tab.bounding_box(css(".key")) == key
}

test "on any screen, all the words before a pin are whole, and a stray tap moves nothing" {
  set_time_limit(120s)
  (briefing, has_touch) = (each(0..briefing_count), each(true, false))
  tab = open_briefing(briefing, has_touch)
  words = tab.texts(css(".panel"))
  ropes = screens_both_ways_up().map(((width, height)) => {
    tab.resize(width, height)
    expect tab.texts(css(".panel")) == words
    expect_no_scrolling(tab, width, height)

    // The words aren't made to fit by shrinking the bundle.
    least = if width <= height { min(width, height * 52 / 100) } else { min(width, height) / 2 }
    expect tab.bounding_box(css(stage)).width >= F64(least)
    tab.bounding_box(css(".net"))
  })

  tap_sky(tab)
  for i, (width, height) in screens_both_ways_up() {
    tab.resize(width, height)
    expect_no_scrolling(tab, width, height)
    answer = tab.bounding_box(css(".stray"))
    expect tab.bounding_boxes(css(".panel :is(h2, p, li)")).count(it => it.overlaps(answer)) == 1
    expect tab.bounding_box(css(".net")) == ropes[i]
  }
}

test "a tap on the sky is answered, however far from the bundle it is" {
  tab = open_briefing(0, true)
  tab.resize(600, 800)
  tab.finger_down(css(".scene"), 10.0, 200.0)
  tab.finger_up()
  expect tab.is_visible(stray_answer)
}

test "a verdict and its bill fit a small phone" {
  tab = open_caravan()
  tab.resize(340, 640)
  for _ in 0..2 { pin_and_move_on(tab, drawn_balance(tab)) }
  pin_at(tab, drawn_balance(tab) + Dot { x: 30.0 })
  wait(2s)
  last_cell = tab.bounding_box(css(".bill th:last-child"))
  expect last_cell.x + last_cell.width <= 340.0 - 15.0
  expect not tab.overflows_horizontally(css("html"))
}

// Pins a trial, which has the longest verdict, on a screen of this size.
fn hang_on_screen(width: Int, height: Int, number: Int) -> BrowserTab {
  tab = open_bundle(number)
  tab.resize(width, height)
  tab.click(css(stage))
  wait(10s)
  tab
}

test "on a small phone, the verdict doesn't scroll the bundle away" {
  expect hang_on_screen(320, 568, 6).bounding_box(css(".pin .head")).y > 0.0
}

test "on a small phone that's on its side, the last button isn't cut off" {
  button = hang_on_screen(568, 320, 12).bounding_box("The reckoning")
  expect button.x + button.width <= 568.0
}

test "the hanging bundle, its verdict and both buttons are on the screen together" {
  set_time_limit(120s)
  (width, height) = each((320, 568), (360, 560), (375, 553), (568, 320), (640, 480))
  tab = hang_on_screen(width, height, each(6, 12))
  expect_on_screen(tab, ".pin .head, .true-point, .weight, .words, .choices button", width, height)
  expect tab.is_focused(css(".story .primary"))
}

test "a verdict that names another habit is on the smallest screen with \"Next bundle\"" {
  tab = open_bundle(7)
  tab.resize(320, 568)
  expect verdict_on(tab, biggest_middle(tab))[2].ends_with("drawn to the biggest piece instead.")
  expect tab.is_visible("Next bundle")
  expect_on_screen(tab, ".words, .choices button", 320, 568)
}

test "the longest verdicts don't scroll away the top of the bundle" {
  set_time_limit(120s)
  (width, height) = each((320, 568), (360, 560), (375, 553), (568, 320))
  tab = open_caravan()
  tab.set_reduced_motion(true)
  tab.resize(width, height)

  // Each has another pair of habits, and hangs up to the top of the picture.
  for (number, index, x, y) in [
    (21, 5, -90, 144), (47, 4, 151, 43), (5, 8, -124, 49), (650, 6, 0, 53), (145, 6, 87, -71),
  ] {
    store_pinned(tab, number, index, Point { x, y })
    wait(1s)
    expect tab.has_text(css(".diagnosis"), "instead.")
    expect_on_screen(tab, ".pin .head, .weight, .label, .words, .choices button", width, height)
    picture = tab.bounding_box(css(stage))
    top = drawn_lines(tab, ".net")[0].map(corner => on_stage(tab, corner).y).min()
      else panic("no rope")
    expect picture.y + top * picture.height / pose.stage_size >= 0.0
  }
}

test "the labels grow on just the screens where the verdict's heading shrinks" {
  set_time_limit(120s)
  tab = hang_on_screen(1280, 800, 1)
  for (width, height, is_compact) in [
    (800, 480, true), (800, 481, false), (600, 600, true), (601, 600, false),
  ] {
    tab.resize(width, height)
    style = tab.attribute(css(".answer"), "style") else ""
    expect style.contains(if is_compact { "21px" } else { "15px" })
    expect (tab.bounding_box(css(".verdict")).height < 30.0) == is_compact
  }
}
