import test_tabs { css, open_tab }
import ../helpers { cards }

with test_tabs

test "a split leaves two cards with the same shares, and can't take everything" {
  tab = open_tab("/")
  tab.click("More for lot 16")
  tab.click("Split…")
  tab.type("Weight of the new lot", "252.5")
  tab.click("Split")
  expect tab.is_visible("Take less than 252.5 kg.")
  tab.type("Weight of the new lot", "52")
  expect tab.texts(css("dialog .preview")) == ["Lot 16 keeps 200.5 kg."]
  tab.click("Split")
  expect cards(tab, "drying")[1..] == ["Lot 16 200.5 kg", "Lot 21 52.0 kg"]
  expect tab.texts(css(".stage-drying .owners .number"))[2..]
    == ["55.1%", "44.9%", "55.1%", "44.9%"]
}
