import test_tabs { css, wait }
import ./playing { drawn_balance, open_caravan, pin_and_move_on, pin_at }
import ./sketch { Dot }

test "the route lists the misses so far, and doesn't give away the one in hand" with test_tabs {
  tab = open_caravan()
  expect tab.count(css(".passed")) == 0
  for x in [24.0, 0.0] { pin_and_move_on(tab, drawn_balance(tab) + Dot { x }) }
  pin_at(tab, drawn_balance(tab))
  wait(500ms)
  expect tab.texts(css(".passed")) == ["1.2", "0.0"]
  expect tab.texts(css(".passed.lopsided")) == ["1.2"]
}
