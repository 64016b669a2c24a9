import test_tabs { BrowserTab, css, open_tab }
import ./helpers { cards, deliver, open_empty_board }

with test_tabs

const slot = "coffee-season"
const warning = css(".alert", showing: "A saved season couldn't be read")

// Cuts the last ten characters off a saved season, and returns the tab and what's left.
fn open_damaged() -> (BrowserTab, Text) {
  tab = open_empty_board()
  deliver(tab, "Inés Peña", "10", "50")
  saved = tab.stored(:unsent, slot) else panic("it was saved")
  damaged = Text(saved.first_bytes(saved.size - 10))
  tab.store(:unsent, slot, damaged)
  tab.reload()
  (tab, damaged)
}

test "a season that's cut short is warned of and can be downloaded, until it's discarded" {
  set_time_limit(2m)
  (tab, damaged) = open_damaged()
  for screen in ["Farmers", "Losses", "Board"] {
    tab.click(screen)
    expect tab.count(warning) == 1
  }

  tab.click("Start your own")
  tab.type("Name", "Second try")
  tab.click("Start the season")
  deliver(tab, "Bea", "20", "50")
  tab.reload()
  tab.click("Download its text")
  expect tab.downloads().map(file => file.text()) == [damaged]

  tab.click("Discard it…")
  tab.click(css(".confirm button", text: "Cancel"))
  expect tab.count(warning) == 1
  tab.click("Discard it…")
  tab.click("Discard it for good")
  expect tab.count(warning) == 0
  tab.reload()
  expect tab.count(warning) == 0 and cards(tab, "receiving") == ["Lot 1 20.0 kg"]
}
