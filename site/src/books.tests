import test_tabs { open_tab }
import ./helpers { cards, deliver, open_empty_board }

with test_tabs

test "undo and redo go a step at a time, as far back as the season before" {
  tab = open_empty_board()
  deliver(tab, "Ana", "10", "50")
  deliver(tab, "Bea", "20", "50")
  tab.click("Undo")
  expect cards(tab, "receiving") == ["Lot 1 10.0 kg"]
  tab.click("Redo")
  expect cards(tab, "receiving") == ["Lot 1 10.0 kg", "Lot 2 20.0 kg"]
  for _ in 0..3 { tab.press("ctrl+z") }
  expect tab.is_visible("Cooperativa El Mirador, main harvest") and tab.is_disabled("Undo")
}

test "two tabs fill in deliveries at once, and neither can undo the other's" {
  first = open_empty_board()
  second = open_tab("/")
  first.click("New delivery")
  first.type("Farmer", "Ana")
  first.type("Weight", "10")
  deliver(second, "Bea", "20", "50")
  first.type("Moisture", "50")
  first.click("Add to the board")
  expect cards(second, "receiving") == ["Lot 1 20.0 kg", "Lot 2 10.0 kg"]
  expect second.is_disabled("Undo")
  first.click("Undo")
  expect cards(first, "receiving") == ["Lot 1 20.0 kg"] and first.is_disabled("Undo")
}
