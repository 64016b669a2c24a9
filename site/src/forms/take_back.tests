import test_tabs { BrowserTab, css }
import ../helpers { deliver, open_empty_board, rows, weigh }

with test_tabs

// Half of Ana's dry coffee is missing.
fn open_held_lot() -> BrowserTab {
  tab = open_empty_board()
  deliver(tab, "Ana", "176", "50")
  weigh(tab, "Dry: lot 1", "50", "12")
  tab
}

test "Undo doesn't end a hold" {
  tab = open_held_lot()
  tab.click("Undo")
  expect tab.count(css(".hold")) == 1
}

test "asking to take back the last entry doesn't end a hold" {
  tab = open_held_lot()
  tab.click("Season")
  tab.click("Take it back")
  tab.reload()
  expect tab.count(css(".hold")) == 1
}
