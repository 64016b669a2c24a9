import test_tabs { css, open_tab }
import ../helpers { cards, rows }

with test_tabs

test "several lots are combined in one step, by their dry weights" {
  tab = open_tab("/")
  tab.click("More for lot 19")
  tab.click("Combine…")
  tab.click("Combine")
  expect tab.is_visible("Tick at least one lot.")
  tab.click("Add lot 18")
  expect rows(tab, "dialog")
    == ["Amparo Quintero | 120.0 kg | 50.0%", "Jairo Perdomo | 120.0 kg | 50.0%"]
  tab.click("Add lot 20")
  tab.click("Combine")
  expect cards(tab, "receiving") == ["Lot 19 572.5 kg"]
  expect tab.texts(css(".stage-receiving .owners .number")) == ["38.8%", "38.8%", "22.5%"]
  tab.click("Undo")
  expect cards(tab, "receiving").size == 3
}

test "a held lot, or one of another grade, isn't offered" {
  tag = each(16, 9)
  tab = open_tab("/")
  tab.click("More for lot {tag}")
  expect tab.is_disabled("Combine…")
}
