import test_tabs { BrowserTab, css }
import ../helpers { open_season }
import ../rules/paydays { payday_for }
import ../rules/shares { FarmId }
import ../rules/three_farmers { day, paid, pasilla }

with test_tabs

const header = "\u{feff}Payday,Date,Farmer,Pesos\r\n"

pub fn open_sheet(tab: BrowserTab, number: Int) {
  tab.click("Paydays")
  tab.click("Payday {number}")
}

// Each line's name and amount, and then the total.
pub fn sheet(tab: BrowserTab) -> List<Text> {
  tab.texts(css(".payday td:nth-child(-n+2)")).chunks(2).map(cells => cells.join(" "))
    + tab.texts(css(".total"))
}

// Its rows, after the header.
pub fn spreadsheet(tab: BrowserTab) -> List<Text> {
  tab.click("Download the spreadsheet")
  text = (tab.downloads().last() else panic("nothing was downloaded")).text()
  (text.strip_prefix(header) else panic("that isn't the header")).lines().map(line => Text(line))
}

test "a payday has a sheet, a spreadsheet and the statements of just its own farmers" {
  var season = paid()
  season.record(day, :sell(pasilla, "Mill", 412_340))
  season.record(day.plus_days(7) else day, :payday(payday_for(season, :thousand, [FarmId(1)])))
  tab = open_season(season, "/")
  open_sheet(tab, 2)
  expect sheet(tab) == ["Ana $206,000", "Total $206,000"]
  expect spreadsheet(tab) == ["2,2026-11-09,Ana,206000"] and tab.is_visible("Nov 9, 2026")

  open_sheet(tab, 1)
  expect sheet(tab) == ["Ana $1,000,000", "Bea $900,000", "Total $1,900,000"]
  expect spreadsheet(tab) == ["1,2026-11-02,Ana,1000000", "1,2026-11-02,Bea,900000"]
  tab.click("Print the statements")
  expect tab.texts(css(".statement h1")) == ["Ana", "Bea"] and tab.is_visible("Print 2 statements")
  expect tab.texts(css(".owed strong")) == ["$170", "$123,702"]
}

test "a payday has its names as they're spelled now, in order, and none runs as a formula" {
  var season = paid()
  season.record(day, :rename(FarmId(0), "Ana María"))
  tab = open_season(season, "/?view=paydays&payday=1")
  expect sheet(tab) == ["Ana María $1,000,000", "Bea $900,000", "Total $1,900,000"]

  season.record(day, :rename(FarmId(1), "=Bea"))
  later = open_season(season, "/?view=paydays&payday=1")
  expect spreadsheet(later)
    == [`"1","2026-11-02","'=Bea","900000"`, "1,2026-11-02,Ana María,1000000"]
}

test "on paper, a sheet has room for each signature and no buttons" {
  tab = open_season(paid(), "/?view=paydays&payday=1")
  tab.resize(700, 1000)
  buttons = ["Print the sheet", "Void $900,000 to Bea"]
  expect buttons.all(button => tab.is_visible(button))
  tab.set_printing(true)
  rooms = tab.bounding_boxes(css("td:has(.signature)"))
  expect rooms.size == 2 and rooms.all(room => room.width > 250.0 and room.height > 45.0)
  expect not buttons.any(button => tab.is_visible(button))
}

test "an address with no such payday shows the list" {
  tab = open_season(paid(), "/?view=paydays&payday={each("2", "0", "x")}")
  expect tab.texts(css("h1")) == ["Advances and paydays"]
}

test "the screens of a season with paydays fit a phone" {
  set_time_limit(2m)
  tab = open_season(paid(), each("/?view=paydays", "/?view=paydays&payday=1", "/?view=farmers"))
  tab.resize(360, 740)
  expect not tab.overflows_horizontally(css("html"))
}
