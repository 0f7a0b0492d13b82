// What a player has to read before a pin, on screens from 320 by 568 up.
import test_tabs { BrowserTab, css, wait }
import ./drill { practiced }
import ./habit { Habit }
import ./playing { expect_on_screen, stage, stray_answer }
import ./storing { open_bundle, store_practice }

with test_tabs

// Bundles 1 to 4 have all of a journey's instructions, and each habit's drill has its own.
const briefing_count = 7

fn open_briefing(briefing: Int, has_touch: Bool) -> BrowserTab {
  tab = open_bundle(min(briefing + 1, 4), has_touch: has_touch)
  if briefing >= 4 { store_practice(tab, practiced(Habit.all[briefing - 4], [])) }
  wait(1s)
  tab
}

const to_read = ".net, .key, .words h2, .words p"

fn tap_sky(tab: BrowserTab) {
  tab.finger_down(css(stage), 8.0, 300.0)
  tab.finger_up()
}

test "on a small phone the instructions are whole, and so is the answer to a tap on the sky" {
  set_time_limit(120s)
  tab = open_briefing(each(0..briefing_count), true)
  for (width, height) in [(320, 568), (568, 320), (360, 640), (375, 667)] {
    tab.resize(width, height)
    tab.reload()
    wait(1s)
    expect_on_screen(tab, to_read, width, height)
    rope = tab.bounding_box(css(".net"))
    tap_sky(tab)
    expect tab.texts(css(".stray")) == [stray_answer] and tab.count(css(".pin")) == 0
    expect_on_screen(tab, to_read, width, height)
    expect tab.bounding_box(css(".net")) == rope
  }
}

// Phones, tablets and windows, and the sizes on each side of where the styles change.
const screens: List<(Int, Int)> = [
  (320, 568), (320, 641), (320, 833), (353, 568), (375, 600), (390, 664), (412, 915), (480, 568),
  (481, 568), (568, 568), (569, 568), (600, 641), (641, 642), (481, 833), (800, 833), (834, 833),
  (768, 1024), (800, 1280), (1080, 1920),
]

fn screens_both_ways_up() -> List<(Int, Int)> { screens + screens.map(((a, b)) => (b, a)) }

// All of the page is on the screen, and turning the wheel moves none of it.
fn expect_no_scrolling(tab: BrowserTab, width: Int, height: Int) {
  everything = "main, header > *, .stage, .panel section, .panel :is(h2, p, li)"
  expect_on_screen(tab, everything, width, height)
  key = tab.bounding_box(css(".key"))
  tab.scroll_by(css(".key"), 0.0, 200.0)
  expect tab.bounding_box(css(".key")) == key
}

test "on any screen, all the words before a pin are whole, and a stray tap moves nothing" {
  set_time_limit(120s)
  (briefing, has_touch) = (each(0..briefing_count), each(true, false))
  tab = open_briefing(briefing, has_touch)
  words = tab.texts(css(".panel"))
  ropes = screens_both_ways_up().map(((width, height)) => {
    tab.resize(width, height)
    expect tab.texts(css(".panel")) == words
    expect_no_scrolling(tab, width, height)

    // The words aren't made to fit by shrinking the bundle.
    least = if width <= height { min(width, height * 52 / 100) } else { min(width, height) / 2 }
    expect tab.bounding_box(css(stage)).width >= F64(least)
    tab.bounding_box(css(".net"))
  })

  tap_sky(tab)
  for i, (width, height) in screens_both_ways_up() {
    tab.resize(width, height)
    expect_no_scrolling(tab, width, height)
    answer = tab.bounding_box(css(".stray"))
    expect tab.bounding_boxes(css(".panel :is(h2, p, li)")).count(it => it.overlaps(answer)) == 1
    expect tab.bounding_box(css(".net")) == ropes[i]
  }
}

test "a tap on the sky is answered, however far from the bundle it is" {
  tab = open_briefing(0, true)
  tab.resize(600, 800)
  tab.finger_down(css(".scene"), 10.0, 200.0)
  tab.finger_up()
  expect tab.is_visible(stray_answer)
}
