import test_tabs
import ./storing { open_after }

test "the copied result has each bundle's grade, the average and a link" with test_tabs {
  tab = open_after([0, 6, 8, 20, 22, 50, 52, 0, 0, 0, 0, 10], 12)
  tab.click("Copy my result")
  lines = (tab.copied() else "").lines()
  expect lines[..3] == [
    "Where the Load Balances, caravan 1",
    "🎯🎯🟩🟩🟨🟨🟥🎯🎯🎯🎯🟩",
    "Head loader, with an average miss of 0.7 squares",
  ]
  expect lines[3].starts_with("http") and lines[3].ends_with("/?caravan=1")
  expect tab.is_visible("Copied. The link deals a friend the same twelve bundles.")
}
