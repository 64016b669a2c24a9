import test_tabs { BrowserTab, css, open_tab }
import ./helpers { cards, deliver, open_empty_board, open_saved, restore }

with test_tabs

const slot = "coffee-season"
const warning = css(".alert", showing: "A saved season couldn't be read")

// Cuts the last ten characters off a saved season, and returns the tab and what's left.
fn open_damaged() -> (BrowserTab, Text) {
  tab = open_empty_board()
  deliver(tab, "Inés Peña", "10", "50")
  saved = tab.stored(:unsent, slot) else panic("it was saved")
  damaged = Text(saved.first_bytes(saved.size - 10))
  tab.store(:unsent, slot, damaged)
  tab.reload()
  (tab, damaged)
}

test "a season that's cut short is warned of and can be downloaded, until it's discarded" {
  set_time_limit(2m)
  (tab, damaged) = open_damaged()
  for screen in ["Farmers", "Losses", "Board"] {
    tab.click(screen)
    expect tab.count(warning) == 1
  }

  tab.click("Start your own")
  tab.type("Name", "Second try")
  tab.click("Start the season")
  deliver(tab, "Bea", "20", "50")
  tab.reload()
  tab.click("Download its text")
  expect tab.downloads().map(file => file.text()) == [damaged]

  tab.click("Discard it…")
  tab.click(css(".confirm button", text: "Cancel"))
  expect tab.count(warning) == 1
  tab.click("Discard it…")
  tab.click("Discard it for good")
  expect tab.count(warning) == 0
  tab.reload()
  expect tab.count(warning) == 0 and cards(tab, "receiving") == ["Lot 1 20.0 kg"]
}

type Move = enter | undo | new_season | example | restore | reload | damage | damage_unheard | fill

// Returns any text that it left unreadable.
fn make(tab: BrowserTab, move: Move, at: Int) -> Text? {
  damaged = " \{\"title\":\"Peña {at}\r\n"
  match move {
    :enter => deliver(tab, "Ana", "10", "50")
    :undo => tab.press("ctrl+z")
    :new_season => {
      tab.click("Season")
      tab.click("Start a new season")
      tab.type("Name", "Another")
      tab.click("Start the season")
    }
    :example => {
      tab.click("Season")
      tab.click("Open the example")
    }
    :restore => restore(tab, `{"title":"Other","entries":[]}`)
    :reload => tab.reload()
    :damage | :damage_unheard => {
      // What's damaged is a newer save, or the test itself would erase the earlier text.
      deliver(tab, "Ana", "10", "50")
      tab.store(:unsent, slot, damaged, is_heard: move == :damage)
      if move == :damage_unheard { deliver(tab, "Ana", "10", "50") }
    }
    :fill => {
      tab.set_storage_full(true)
      deliver(tab, "Ana", "10", "50")
      tab.set_storage_full(false)
    }
  }

  if tab.is_visible("Replace it") { tab.click("Replace it") }
  if move is :damage | :damage_unheard { damaged } else { none }
}

// The texts that the screen offers, as they download.
fn offered(tab: BrowserTab) -> List<Text> {
  earlier = tab.downloads().size
  for at in 0..tab.count(warning) {
    tab.click(css(".unread .alert:nth-child({at + 1}) button", text: "Download its text"))
  }

  tab.downloads()[earlier..].map(file => file.text()).sorted()
}

test "whatever is done next, every screen offers each text that couldn't be read, as it was" {
  set_time_limit(3m)
  tab = open_saved("", "/")
  var kept: List<Text> = [""]

  // Each move comes once before anything has been saved over the text, and once after.
  move = each(Move.all)
  for at, next in [move, :enter, move] {
    if make(tab, next, at) is some(text) { kept.push(text) }
    expect offered(tab) == kept.sorted()
  }

  for address in ["/", "/?view=farmers", "/?view=farmers&farm=0", "/?view=losses"] {
    tab.visit(address)
    expect offered(tab) == kept.sorted()
  }
}

test "discarding one text keeps another, in every tab" {
  (tab, damaged) = open_damaged()
  other = open_tab("/?view=losses")
  deliver(tab, "Bea", "20", "50")
  tab.store(:unsent, slot, "later")
  expect offered(other) == ["later", damaged]
  tab.click(css(".unread .alert:nth-child(2) button", text: "Discard it…"))
  tab.click("Discard it for good")
  expect offered(other) == [damaged]
  tab.reload()
  expect offered(tab) == [damaged] and cards(tab, "receiving").has("Lot 21 20.0 kg")
}

test "an entry that had no room beside the text is saved once that's discarded" {
  (tab, _) = open_damaged()
  tab.set_storage_full(true)
  deliver(tab, "Bea", "20", "50")
  tab.set_storage_full(false)
  tab.click("Discard it…")
  tab.click("Discard it for good")
  tab.reload()
  expect tab.count(warning) == 0 and cards(tab, "receiving").has("Lot 21 20.0 kg")
}

test "a text that's mended by hand is no longer warned of" {
  tab = open_tab("/")
  tab.store(:unsent, slot, "damaged")
  expect offered(tab) == ["damaged"]
  tab.store(:unsent, slot, `{"title":"Mended","entries":[]}`)
  expect tab.count(warning) == 0 and tab.texts(css("h1")) == ["Mended"]
}
