import test_tabs { css, open_tab }
import ../helpers { cancel, cards, deliver, open_empty_board }

with test_tabs

test "a canceled delivery leaves the board and the totals" {
  tab = open_tab("/")
  cancel(tab, 19, "Entered twice")
  expect cards(tab, "receiving") == ["Lot 18 240.0 kg", "Lot 20 132.5 kg"]
  expect tab.texts(css(".summary strong")) == ["4,085.0 kg", "$18,899,750"]
}

test "a farmer whose only delivery is canceled is no longer offered" {
  tab = open_empty_board()
  deliver(tab, "Ana", "10", "50")
  deliver(tab, "Anna", "10", "50")
  cancel(tab, 2, "Misspelled")
  expect tab.texts(css(".toolbar option")) == ["Follow a farmer…", "Ana"]
}
