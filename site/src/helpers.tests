// Steps that the page's tests share.
import json
import test_tabs { BrowserTab, css, open_tab }
import ./rules/season { Season }

pub fn open_empty_board() -> BrowserTab {
  tab = open_tab("/")
  tab.click("Start your own")
  tab.type("Name", "Test harvest")
  tab.click("Start the season")
  tab
}

// Opens the page on a text that an earlier visit left in the browser's storage.
pub fn open_saved(text: Str, address: Str) -> BrowserTab {
  tab = open_tab(address)
  tab.store(:unsent, "coffee-season", text)
  tab.reload()
  tab
}

pub fn open_season(season: Season, address: Str) -> BrowserTab {
  open_saved(json.encode(season), address)
}

// Ana's 176 kg should weigh 100 kg once it's dried, and weighs only `dried`.
pub fn open_held_lot(dried: Str) -> BrowserTab {
  tab = open_empty_board()
  deliver(tab, "Ana", "176", "50")
  weigh(tab, "Dry: lot 1", dried, "12")
  tab
}

pub fn restore(tab: BrowserTab, backup: [u8]) {
  tab.add_file("backup.json", "application/json", backup)
  tab.click("Season")
  tab.type(css("input[type=file]"), "backup.json")
}

pub fn deliver(tab: BrowserTab, farmer: Str, weight: Str, moisture: Str) {
  tab.click("New delivery")
  tab.type("Farmer", farmer)
  tab.type("Weight", weight)
  tab.type("Moisture", moisture)
  tab.click("Add to the board")
}

// The title and the main figure of each card in a stage, as in "Lot 1 100.0 kg".
pub fn cards(tab: BrowserTab, stage: Str) -> List<Text> {
  figures = tab.texts(css(".stage-{stage} .figure"))
  titles = tab.texts(css(".stage-{stage} h3"))
  List.filled_by(titles.size, index => "{titles[index]} {figures[index]}")
}

// Fills in and sends the form that a button such as "Dry: lot 1" opens.
pub fn weigh(tab: BrowserTab, button: Str, weight: Str, moisture: Str) {
  tab.click(button)
  tab.type("Weight", weight)
  tab.type("Moisture", moisture)
  tab.click(css("dialog .primary"))
}

// The cells of a table's rows, with a bar between each two.
pub fn rows(tab: BrowserTab, table: Str) -> List<Text> {
  width = tab.count(css("{table} thead th"))
  tab.texts(css("{table} tbody td")).chunks(width).map(cells => cells.join(" | "))
}

// Fills in the open form's reason, as Marta, and sends it.
pub fn sign(tab: BrowserTab, reason: Str) {
  tab.type("What happened", reason)
  tab.type("Your name", "Marta")
  tab.click(css("dialog .primary"))
}

pub fn cancel(tab: BrowserTab, tag: Int, reason: Str) {
  tab.click("More for lot {tag}")
  tab.click("Cancel this delivery")
  sign(tab, reason)
}

// Grades all of a lot as Excelso, at 12% moisture.
pub fn grade(tab: BrowserTab, tag: Int, weight: Str) {
  tab.click("Grade: lot {tag}")
  tab.type("Excelso", weight)
  tab.type("Moisture", "12")
  tab.click("Record")
}

pub fn sell(tab: BrowserTab, tag: Int, proceeds: Str) {
  tab.click("Sell: lot {tag}")
  tab.type("Buyer", "Roaster")
  tab.type("Proceeds", proceeds)
  tab.click("Record the sale")
}

// Goes to Farmers, and reads each one's name, earned, paid, owed and ahead, and then the totals.
pub fn balances(tab: BrowserTab) -> List<Text> {
  tab.click("Farmers")
  lines =
    tab.texts(css("main tbody td")).chunks(9).map(cells => (cells[..1] + cells[5..]).join(" "))
  lines + ["All {tab.texts(css(".stats dd")).join(" ")}"]
}

pub fn advance(tab: BrowserTab, farmer: Str, amount: Str, day: Str? = none) {
  tab.click("Paydays")
  tab.click("New advance")
  tab.type("Farmer", farmer)
  tab.type("Amount", amount)
  if day is some(chosen) { tab.type("Date", chosen) }
  tab.click("Record the advance")
}

pub fn begin_payday(tab: BrowserTab) {
  tab.click("Paydays")
  tab.click("New payday")
}

// Records the payday in the open form, and returns the amounts that it showed, and their total.
pub fn record_payday(tab: BrowserTab) -> List<Text> {
  shown = rows(tab, "dialog") + tab.texts(css("dialog .preview strong"))
  tab.click("Record the payday")
  shown
}

pub fn open_statement(tab: BrowserTab, farmer: Str) {
  tab.click("Farmers")
  tab.click(farmer)
}

// Corrects a farmer's name on her statement, which opens the form for merging if it's another's.
pub fn correct_name(tab: BrowserTab, farmer: Str, name: Str) {
  open_statement(tab, farmer)
  tab.click("Correct the name")
  tab.type("Name", name)
  tab.click("Save")
}

pub fn merge(tab: BrowserTab, farmer: Str, into: Str) {
  correct_name(tab, farmer, into)
  sign(tab, "Same man")
}

// Goes to Farmers, and reads each one's name and the weight that she delivered.
pub fn delivered(tab: BrowserTab) -> List<Text> {
  tab.click("Farmers")
  tab.texts(css("main td:nth-child(-n+2)")).chunks(2).map(cells => cells.join(" "))
}

// Asks to take back the last entry, which opens a form if that needs a reason.
pub fn take_back(tab: BrowserTab) {
  tab.click("Season")
  tab.click("Take it back")
}

// Goes to Losses, and reads its changes.
pub fn changes(tab: BrowserTab) -> List<Text> {
  tab.click("Losses")
  rows(tab, ".changes")
}

pub fn open_sheet(tab: BrowserTab, number: Int) {
  tab.click("Paydays")
  tab.click("Payday {number}")
}

// Each name and amount on the open payday's sheet, and then the total.
pub fn sheet(tab: BrowserTab) -> List<Text> {
  tab.texts(css(".payday td:nth-child(-n+2)")).chunks(2).map(cells => cells.join(" "))
    + tab.texts(css(".total"))
}

// Downloads the open payday's spreadsheet, and reads its rows after the header.
pub fn spreadsheet(tab: BrowserTab) -> List<Text> {
  header = "\u{feff}Payday,Date,Farmer,Pesos\r\n"
  tab.click("Download the spreadsheet")
  text = (tab.downloads().last() else panic("nothing was downloaded")).text()
  (text.strip_prefix(header) else panic("that isn't the header")).lines().map(line => Text(line))
}
