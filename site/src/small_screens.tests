// What a player has to read before a pin, on screens from 320 by 568 up.
import test_tabs { BrowserTab, css, open_blank_tab, wait }
import ./drill { practiced }
import ./game { journey_after, store_journey, store_practice }
import ./habit { Habit }
import ./playing { expect_on_screen, stage }

with test_tabs

const stray = "A pin needs something to hold. Put it inside the rope."

// Bundles 1 to 4 have all of a journey's instructions, and each habit's drill has its own.
const briefing_count = 7

fn open_briefing(briefing: Int, has_touch: Bool) -> BrowserTab {
  tab = open_blank_tab()
  if has_touch { tab.add_touch_screen() }
  store_journey(tab, journey_after(1, min(briefing, 3)))
  if briefing >= 4 { store_practice(tab, practiced(Habit.all[briefing - 4], [])) }
  tab.visit("/")
  tab.set_frame_rate(10)
  wait(1s)
  tab
}

const to_read = ".net, .key, .words h2, .words p"

fn tap_sky(tab: BrowserTab) {
  tab.finger_down(css(stage), 8.0, 300.0)
  tab.finger_up()
}

test "on a small phone the instructions are whole, and so is the answer to a tap on the sky" {
  set_time_limit(120s)
  tab = open_briefing(each(0..briefing_count), true)
  for (width, height) in [(320, 568), (568, 320), (360, 640), (375, 667)] {
    tab.resize(width, height)
    tab.reload()
    wait(1s)
    expect_on_screen(tab, to_read, width, height)
    rope = tab.bounding_box(css(".net"))
    tap_sky(tab)
    expect tab.texts(css(".stray")) == [stray] and tab.count(css(".pin")) == 0
    expect_on_screen(tab, to_read, width, height)
    expect tab.bounding_box(css(".net")) == rope
  }
}
