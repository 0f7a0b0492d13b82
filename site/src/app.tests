import test_tabs { css, open_tab }

with test_tabs

test "the key gives the weight of a square of each material" {
  tab = open_tab("/")
  expect tab.texts(css(".key li"))
    == ["1 Straw", "1 Charred straw", "3 Clay", "4 Gray salt", "6 White salt"]
}
