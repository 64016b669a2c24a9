// Steps that the page's tests share.
import json
import test_tabs { BrowserTab, css, open_tab }
import ./rules/season { Season }

pub fn open_empty_board() -> BrowserTab {
  tab = open_tab("/")
  tab.click("Start your own")
  tab.type("Name", "Test harvest")
  tab.click("Start the season")
  tab
}

pub fn open_season(season: Season, address: Str) -> BrowserTab {
  tab = open_tab(address)
  tab.store(:unsent, "coffee-season", json.encode(season))
  tab.reload()
  tab
}

pub fn restore(tab: BrowserTab, backup: [u8]) {
  tab.add_file("backup.json", "application/json", backup)
  tab.click("Season")
  tab.type(css("input[type=file]"), "backup.json")
}

pub fn deliver(tab: BrowserTab, farmer: Str, weight: Str, moisture: Str) {
  tab.click("New delivery")
  tab.type("Farmer", farmer)
  tab.type("Weight", weight)
  tab.type("Moisture", moisture)
  tab.click("Add to the board")
}

// The title and the main figure of each card in a stage, as in "Lot 1 100.0 kg".
pub fn cards(tab: BrowserTab, stage: Str) -> List<Text> {
  figures = tab.texts(css(".stage-{stage} .figure"))
  titles = tab.texts(css(".stage-{stage} h3"))
  List.filled_by(titles.size, index => "{titles[index]} {figures[index]}")
}

// Fills in and sends the form that a button such as "Dry: lot 1" opens.
pub fn weigh(tab: BrowserTab, button: Str, weight: Str, moisture: Str) {
  tab.click(button)
  tab.type("Weight", weight)
  tab.type("Moisture", moisture)
  tab.click(css("dialog .primary"))
}

// The cells of a table's rows, with a bar between each two.
pub fn rows(tab: BrowserTab, table: Str) -> List<Text> {
  width = tab.count(css("{table} thead th"))
  tab.texts(css("{table} tbody td")).chunks(width).map(cells => cells.join(" | "))
}

// Fills in the open form's reason, as Marta, and sends it.
pub fn sign(tab: BrowserTab, reason: Str) {
  tab.type("What happened", reason)
  tab.type("Your name", "Marta")
  tab.click(css("dialog .primary"))
}

// Grades all of a lot as Excelso, at 12% moisture.
pub fn grade(tab: BrowserTab, tag: Int, weight: Str) {
  tab.click("Grade: lot {tag}")
  tab.type("Excelso", weight)
  tab.type("Moisture", "12")
  tab.click("Record")
}

pub fn sell(tab: BrowserTab, tag: Int, proceeds: Str) {
  tab.click("Sell: lot {tag}")
  tab.type("Buyer", "Roaster")
  tab.type("Proceeds", proceeds)
  tab.click("Record the sale")
}

// Goes to Farmers, and reads each one's name, earned, paid, owed and ahead, and then the totals.
pub fn balances(tab: BrowserTab) -> List<Text> {
  tab.click("Farmers")
  lines =
    tab.texts(css("main tbody td")).chunks(9).map(cells => (cells[..1] + cells[5..]).join(" "))
  lines + ["All {tab.texts(css(".stats dd")).join(" ")}"]
}

pub fn advance(tab: BrowserTab, farmer: Str, amount: Str, day: Str? = none) {
  tab.click("Paydays")
  tab.click("New advance")
  tab.type("Farmer", farmer)
  tab.type("Amount", amount)
  if day is some(chosen) { tab.type("Date", chosen) }
  tab.click("Record the advance")
}

pub fn begin_payday(tab: BrowserTab) {
  tab.click("Paydays")
  tab.click("New payday")
}

// Records the payday in the open form, and returns the amounts that it showed, and their total.
pub fn record_payday(tab: BrowserTab) -> List<Text> {
  shown = rows(tab, "dialog") + tab.texts(css("dialog .preview strong"))
  tab.click("Record the payday")
  shown
}

// Corrects a farmer's name on her statement, which opens the form for merging if it's another's.
pub fn correct_name(tab: BrowserTab, farmer: Str, name: Str) {
  tab.click("Farmers")
  tab.click(farmer)
  tab.click("Correct the name")
  tab.type("Name", name)
  tab.click("Save")
}

pub fn merge(tab: BrowserTab, farmer: Str, into: Str) {
  correct_name(tab, farmer, into)
  sign(tab, "Same man")
}

// Goes to Farmers, and reads each one's name and the weight that she delivered.
pub fn delivered(tab: BrowserTab) -> List<Text> {
  tab.click("Farmers")
  tab.texts(css("main td:nth-child(-n+2)")).chunks(2).map(cells => cells.join(" "))
}
