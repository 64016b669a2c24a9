import test_tabs { css, open_tab }
import ../helpers { cards, deliver, open_empty_board, rows, sign }

with test_tabs

test "several lots are combined in one step, by their dry weights" {
  tab = open_tab("/")
  tab.click("More for lot 19")
  tab.click("Combine…")
  tab.click("Combine")
  expect tab.is_visible("Tick at least one lot.")
  tab.click("Add lot 18")
  expect rows(tab, "dialog")
    == ["Amparo Quintero | 120.0 kg | 50.0%", "Jairo Perdomo | 120.0 kg | 50.0%"]
  tab.click("Add lot 20")
  tab.click("Combine")
  expect cards(tab, "receiving") == ["Lot 19 572.5 kg"]
  expect tab.texts(css(".stage-receiving .owners .number")) == ["38.8%", "38.8%", "22.5%"]
  tab.click("Undo")
  expect cards(tab, "receiving").size == 3
}

test "a held lot, or one of another grade, isn't offered" {
  tag = each(16, 9)
  tab = open_tab("/")
  tab.click("More for lot {tag}")
  expect tab.is_disabled("Combine…")
}

test "a split leaves two cards with the same shares, and can't take everything" {
  tab = open_tab("/")
  tab.click("More for lot 16")
  tab.click("Split…")
  tab.type("Weight of the new lot", "252.5")
  tab.click("Split")
  expect tab.is_visible("Take less than 252.5 kg.")
  tab.type("Weight of the new lot", "52")
  expect tab.texts(css("dialog .preview")) == ["Lot 16 keeps 200.5 kg."]
  tab.click("Split")
  expect cards(tab, "drying")[1..] == ["Lot 16 200.5 kg", "Lot 21 52.0 kg"]
  expect tab.texts(css(".stage-drying .owners .number"))[2..]
    == ["55.1%", "44.9%", "55.1%", "44.9%"]
}

test "a canceled delivery leaves the board and the totals" {
  tab = open_tab("/")
  tab.click("More for lot 19")
  tab.click("Cancel this delivery")
  sign(tab, "Entered twice")
  expect cards(tab, "receiving") == ["Lot 18 240.0 kg", "Lot 20 132.5 kg"]
  expect tab.texts(css(".summary strong")) == ["4,085.0 kg", "$18,899,750"]
}

test "a farmer whose only delivery is canceled is no longer offered" {
  tab = open_empty_board()
  deliver(tab, "Ana", "10", "50")
  deliver(tab, "Anna", "10", "50")
  tab.click("More for lot 2")
  tab.click("Cancel this delivery")
  sign(tab, "Misspelled")
  expect tab.texts(css(".toolbar option")) == ["Follow a farmer…", "Ana"]
}
