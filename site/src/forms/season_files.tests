import csv
import test_tabs { css, open_tab }
import ../helpers { cards, deliver, open_empty_board, open_saved, restore, sign, weigh }
import ../rules/saved { Saved }

with test_tabs

test "a backup restores a season in another browser" {
  office = open_empty_board()
  deliver(office, "Ana", "10", "50")
  office.click("Season")
  office.click("Download a backup")

  phone = open_tab("/", browser: "phone")
  restore(phone, office.downloads()[0].body)
  expect phone.is_visible("Test harvest") and cards(phone, "receiving") == ["Lot 1 10.0 kg"]
}

test "a file that isn't a backup changes nothing" {
  tab = open_tab("/")
  restore(tab, `{"title": "Notes"}`)
  expect tab.has_text(css("dialog .alert"), "That file isn't a backup")
  expect tab.is_disabled("Undo")
}

test "a real season is replaced only after a yes" {
  tab = open_empty_board()
  tab.click("Season")
  tab.click("Open the example")
  tab.click(css(".confirm button", text: "Cancel"))
  expect tab.texts(css("h1")) == ["Test harvest"]
  tab.click("Open the example")
  tab.click("Replace it")
  expect tab.texts(css("h1")) == ["Cooperativa El Mirador, main harvest"]
}

data Payment { lot: Int, farmer: Text, pesos: Int }

Payment is csv.Csv {
  lot as "Lot"
  farmer as "Farmer"
  pesos as "Pesos"
}

test "the spreadsheet has every payment" {
  tab = open_tab("/")
  tab.click("Season")
  tab.click("Download the payments")
  payments = csv.decode<Payment>(tab.downloads()[0].text(), ',')
  expect payments.size == 8 and payments.sum(payment => payment.pesos) == 18_899_750
  expect payments[6] == Payment { lot: 7, farmer: "Hernán Muñoz", pesos: 1_715_416 }
}

test "the page says so if what was saved can't be read" {
  tab = open_saved("not a season", "/")
  expect tab.has_text(css(".alert"), "couldn't be read")
  tab.click("Season")
  expect tab.has_text(css("dialog .alert"), "or in a backup, is the made-up example")
}

test "the last entry can be taken back after a reload" {
  tab = open_empty_board()
  deliver(tab, "Ana", "10", "50")
  deliver(tab, "Bea", "20", "50")
  tab.reload()
  tab.click("Season")
  expect tab.has_text(css(".last-entry"), "a delivery from Bea")
  tab.click("Take it back")
  expect cards(tab, "receiving") == ["Lot 1 10.0 kg"]
}

test "the spreadsheet pays a renamed farmer for her deliveries under both names" {
  tab = open_empty_board()
  deliver(tab, "Ana", "20", "50")
  tab.visit("/?view=farmers&farm=0")
  tab.click("Correct the name")
  tab.type("Name", "Ana Ruiz")
  tab.click("Save")
  tab.visit("/")
  deliver(tab, "ana ruiz", "25", "20")
  deliver(tab, "Ana", "50", "80")
  tab.click("More for lot 1")
  tab.click("Combine…")
  tab.click("Add lot 2")
  tab.click("Add lot 3")
  tab.click(css("dialog .primary"))
  weigh(tab, "Dry: lot 1", "44.4", "10")
  weigh(tab, "Hull: lot 1", "36.5", "10")
  tab.click("Grade: lot 1")
  tab.type("Excelso", "36.5")
  tab.type("Moisture", "10")
  tab.click("Record")
  tab.click("Sell: lot 1")
  tab.type("Buyer", "Roaster")
  tab.type("Proceeds", "1000001")
  tab.click("Record the sale")
  tab.click("Season")
  tab.click("Download the payments")
  expect csv.decode<Payment>(tab.downloads()[0].text(), ',') == [
    Payment { lot: 1, farmer: "Ana Ruiz", pesos: 750_001 },
    Payment { lot: 1, farmer: "Ana", pesos: 250_000 },
  ]
}

test "a delivery that was entered on the example isn't thrown away without a question" {
  tab = open_tab("/")
  deliver(tab, "Ana", "10", "50")
  tab.click("Season")
  tab.click("Open the example")
  tab.reload()
  expect cards(tab, "receiving").has("Lot 21 10.0 kg")
}

type Start = example | example_with_entry | own_season
type Replacement = backup | example | new_season

test "every way of replacing a season warns first, unless it holds nothing that a person made" {
  set_time_limit(3m)
  start = each(Start.all)
  tab = if start == :own_season { open_empty_board() } else { open_tab("/") }
  if start == :example_with_entry {
    tab.click("Allowances")
    tab.type(css("dialog input[aria-label='Drying']"), "3")
    sign(tab, "A wet week")
  }

  tab.reload()
  match each(Replacement.all) {
    :backup => restore(tab, `{"title":"Other","entries":[]}`)
    :example => for button in ["Season", "Open the example"] { tab.click(button) }
    :new_season => for button in ["Season", "Start a new season"] { tab.click(button) }
  }

  warnings = tab.count(css("dialog.confirm, dialog .alert.warning"))
  expect warnings == if start == :example { 0 } else { 1 }
}

test "the example as the last release saved it is still replaced without a question" {
  saved = Saved {
    ..Saved.of(example_season()),
    signed_changes_from: each(none, some(0)),
    exact_gains_from: none,
  }

  tab = open_saved(json.encode(saved), "/")
  tab.click("Start your own")
  expect tab.is_visible("Start the season") and tab.count(css("dialog .alert.warning")) == 0
}
