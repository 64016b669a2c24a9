import csv
import test_tabs { css, open_tab }
import ../helpers { cards, deliver, open_empty_board }

with test_tabs

test "a backup restores a season in another browser" {
  office = open_empty_board()
  deliver(office, "Ana", "10", "50")
  office.click("Season")
  office.click("Download a backup")

  phone = open_tab("/", browser: "phone")
  phone.add_file("backup.json", "application/json", office.downloads()[0].body)
  phone.click("Season")
  phone.type(css("input[type=file]"), "backup.json")
  expect phone.is_visible("Test harvest") and cards(phone, "receiving") == ["Lot 1 10.0 kg"]
}

test "a file that isn't a backup changes nothing" {
  tab = open_tab("/")
  tab.add_file("notes.json", "application/json", `{"title": "Notes"}`.bytes)
  tab.click("Season")
  tab.type(css("input[type=file]"), "notes.json")
  expect tab.has_text(css("dialog .alert"), "That file isn't a backup")
  expect tab.is_disabled("Undo")
}

test "a real season is replaced only after a yes" {
  tab = open_empty_board()
  tab.click("Season")
  tab.click("Open the example")
  tab.click(css(".confirm button", text: "Cancel"))
  expect tab.texts(css("h1")) == ["Test harvest"]
  tab.click("Open the example")
  tab.click("Replace it")
  expect tab.texts(css("h1")) == ["Cooperativa El Mirador, main harvest"]
}

data Payment { lot: Int, farmer: Text, pesos: Int }

Payment is csv.Csv {
  lot as "Lot"
  farmer as "Farmer"
  pesos as "Pesos"
}

test "the spreadsheet has every payment" {
  tab = open_tab("/")
  tab.click("Season")
  tab.click("Download the payments")
  payments = csv.decode<Payment>(tab.downloads()[0].text(), ',')
  expect payments.size == 8 and payments.sum(payment => payment.pesos) == 18_899_750
  expect payments[6] == Payment { lot: 7, farmer: "Hernán Muñoz", pesos: 1_715_416 }
}

test "the page says so if what was saved can't be read" {
  tab = open_tab("/")
  tab.store(:unsent, "coffee-season", "not a season")
  tab.reload()
  expect tab.has_text(css("main .alert"), "can't be read")
}

test "the last entry can be taken back after a reload" {
  tab = open_empty_board()
  deliver(tab, "Ana", "10", "50")
  deliver(tab, "Bea", "20", "50")
  tab.reload()
  tab.click("Season")
  expect tab.has_text(css(".last-entry"), "a delivery from Bea")
  tab.click("Take it back")
  expect cards(tab, "receiving") == ["Lot 1 10.0 kg"]
}
