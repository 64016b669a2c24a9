import test_tabs { BrowserTab, css, open_tab }
import ../helpers { cancel, deliver, grade, open_empty_board, restore, rows, sell, sign, weigh }
import ../rules/old_seasons { held_after_hulling, sold_with_husk }

with test_tabs

fn correct(tab: BrowserTab, tag: Int, field: Str, value: Str, reason: Str) {
  tab.press_in("Payments: lot {tag}", "enter")  // A toast may cover it.
  tab.click("Correct the sale")
  tab.type(field, value)
  sign(tab, reason)
}

test "a canceled delivery and a corrected sale are on Losses and on her statement" {
  set_time_limit(2m)
  tab = open_empty_board()
  deliver(tab, "Ana", "200", "50")
  cancel(tab, 1, "Entered twice")
  deliver(tab, "Ana", "100", "12")
  weigh(tab, "Dry: lot 2", "100", "12")
  weigh(tab, "Hull: lot 2", "82", "12")
  grade(tab, 2, "82")
  sell(tab, 2, "1640000")
  correct(tab, 2, "Proceeds", "1460000", "Digits swapped")
  expect tab.texts(css(".summary strong")) == ["100.0 kg", "$1,460,000"]

  canceled = "Mar 1, 2027 | Canceled delivery from Ana: Lot 1 | Delivered: 200.0 kg to 0.0 kg | Marta | “Entered twice”"
  corrected = "Mar 1, 2027 | Corrected sale: Lot 2, Excelso | Proceeds: $1,640,000 to $1,460,000"
  tab.click("Losses")
  expect rows(tab, ".changes") == ["{corrected} | Marta | “Digits swapped”", canceled]
  tab.click("Farmers")
  tab.click("Ana")
  expect tab.texts(css(".earned strong, .outcome strong"))[..2] == ["$1,460,000", "100.0 kg"]
  expect rows(tab, ".changes")
    == ["{corrected} Your payment: $1,640,000 to $1,460,000 | Marta | “Digits swapped”", canceled]
}

fn figures(tab: BrowserTab) -> List<Text> { tab.texts(css(".changes td:nth-child(3)")) }

// Lot 7 is Luz Marina's, Hernán's and Amparo's, and lot 19 is Amparo's. Nubia is in neither.
test "a statement has only the changes to her own coffee, each with the figures of its time" {
  set_time_limit(2m)
  tab = open_tab("/")
  correct(tab, 7, "Proceeds", "548390", "A typo")
  cancel(tab, 19, "Entered twice")
  correct(tab, 7, "Buyer", "Mill", "Another buyer")
  tab.click("Allowances")
  tab.type("Expected husk", "17")
  tab.type("Hulling, with the husk", "19")
  sign(tab, "A thinner husk")

  (buyer, proceeds) = ("Buyer: Exportadora Andina to Mill", "Proceeds: $5,260,250 to $548,390")
  delivered = "Delivered: 200.0 kg to 0.0 kg"
  tab.click("Losses")
  expect figures(tab)
    == ["Hulling: 20.0% to 19.0% Expected husk: 18.0% to 17.0%", buyer, delivered, proceeds]
  tab.visit("/?view=farmers&farm=1")
  expect figures(tab) == [buyer, "{proceeds} Your payment: $1,715,416 to $178,835"]
  tab.visit("/?view=farmers&farm=2")
  expect figures(tab) == [buyer, delivered, "{proceeds} Your payment: $1,410,768 to $147,075"]
  tab.visit("/?view=farmers&farm=3")
  expect tab.texts(css("h1")) == ["Nubia Cuéllar"] and tab.count(css(".changes")) == 0
}

test "a farmer whose only delivery was canceled still has a statement that says so" {
  tab = open_empty_board()
  deliver(tab, "Ana", "200", "50")
  cancel(tab, 1, "Not hers")
  tab.click("Farmers")
  tab.click("Ana")
  expect figures(tab) == ["Delivered: 200.0 kg to 0.0 kg"]
  expect tab.is_visible("There are no deliveries.")
}

test "Undo and taking back remove a change with its entry, and Redo brings back its reason" {
  tab = open_tab("/")
  cancel(tab, 19, "Entered twice")
  tab.click("Losses")
  listed = rows(tab, ".changes")
  tab.click("Undo")
  expect tab.count(css(".changes")) == 0
  tab.click("Redo")
  expect listed.size == 1 and rows(tab, ".changes") == listed
  tab.click("Season")
  tab.click("Take it back")
  expect tab.count(css(".changes")) == 0
}

fn expect_old_pay_and_one_hold(tab: BrowserTab) {
  tab.visit("/")
  expect tab.count(css(".hold")) == 1 and tab.count(css("#lot-3 .hold")) == 1
  tab.click("Farmers")
  expect tab.texts(css("td strong")) == ["$1,640,000", "$2,000,000"]
  tab.click("Losses")
  expect rows(tab, ".changes") == [
    "Nov 2, 2026 | Corrected sale: Lot 1, Excelso | Proceeds: $3,000,000 to $3,640,000 |  | No reason recorded",
  ]
}

test "an old backup pays what it did and lists its correction, through a reload and a new backup" {
  set_time_limit(2m)
  office = open_tab("/")
  restore(office, sold_with_husk)
  expect office.texts(css("h1")) == ["Old"] and office.count(css(".hold")) == 0
  deliver(office, "Bea", "100", "12")
  weigh(office, "Dry: lot 3", "100", "12")
  weigh(office, "Hull: lot 3", "100", "12")
  office.reload()
  expect_old_pay_and_one_hold(office)

  office.click("Season")
  office.click("Download a backup")
  phone = open_tab("/", browser: "phone")
  restore(phone, office.downloads()[0].body)
  expect_old_pay_and_one_hold(phone)
}

test "an old season's other changes are listed too, but not a form that changed nothing" {
  tab = open_tab("/?view=losses")
  restore(tab, held_after_hulling)
  expect figures(tab) == ["Drying: 2.0% to 3.0%", "Delivered: 100.0 kg to 0.0 kg"]
  expect tab.texts(css(".changes .reason")) == ["No reason recorded", "No reason recorded"]
}
