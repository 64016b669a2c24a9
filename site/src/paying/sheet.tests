import test_tabs { css }
import ../helpers {
  balances, merge, open_season, open_sheet, rows, sheet, sign, spreadsheet, take_back,
}
import ../rules/entries { day }
import ../rules/paydays { payday_for }
import ../rules/season { Season }
import ../rules/shares { FarmId }
import ../rules/three_farmers { ana_anna_and_bea, excelso, paid, pasilla, two_spellings }

with test_tabs

test "a payday has a sheet, a spreadsheet and the statements of just its own farmers" {
  var season = paid()
  season.record(day, :sell(pasilla, "Mill", 412_340))
  season.record(day.plus_days(7) else day, :payday(payday_for(season, :thousand, [FarmId(1)])))
  tab = open_season(season, "/")
  open_sheet(tab, 2)
  expect sheet(tab) == ["Ana $206,000", "Total $206,000"]
  expect spreadsheet(tab) == ["2,2026-11-09,Ana,206000"] and tab.is_visible("Nov 9, 2026")

  open_sheet(tab, 1)
  expect sheet(tab) == ["Ana $1,000,000", "Bea $900,000", "Total $1,900,000"]
  expect spreadsheet(tab) == ["1,2026-11-02,Ana,1000000", "1,2026-11-02,Bea,900000"]
  tab.click("Print the statements")
  expect tab.texts(css(".statement h1")) == ["Ana", "Bea"] and tab.is_visible("Print 2 statements")
  expect tab.texts(css(".owed strong")) == ["$170", "$123,702"]
}

test "a payday has its names as they're spelled now, in order, and none runs as a formula" {
  var season = paid()
  season.record(day, :rename(FarmId(0), "Ana María"))
  tab = open_season(season, "/?view=paydays&payday=1")
  expect sheet(tab) == ["Ana María $1,000,000", "Bea $900,000", "Total $1,900,000"]

  season.record(day, :rename(FarmId(1), "=Bea"))
  later = open_season(season, "/?view=paydays&payday=1")
  expect spreadsheet(later)
    == [`"1","2026-11-02","'=Bea","900000"`, "1,2026-11-02,Ana María,1000000"]
}

test "on paper, a sheet has room for each signature and no buttons" {
  tab = open_season(paid(), "/?view=paydays&payday=1")
  tab.resize(700, 1000)
  buttons = ["Print the sheet", "Void $900,000 to Bea"]
  expect buttons.all(button => tab.is_visible(button))
  tab.set_printing(true)
  rooms = tab.bounding_boxes(css("td:has(.signature)"))
  expect rooms.size == 2 and rooms.all(room => room.width > 250.0 and room.height > 45.0)
  expect not buttons.any(button => tab.is_visible(button))
}

test "an address with no such payday shows the list" {
  tab = open_season(paid(), "/?view=paydays&payday={each("2", "0", "x")}")
  expect tab.texts(css("h1")) == ["Advances and paydays"]
}

test "the screens of a season with paydays fit a phone" {
  set_time_limit(2m)
  tab = open_season(paid(), each("/?view=paydays", "/?view=paydays&payday=1", "/?view=farmers"))
  tab.resize(360, 740)
  expect not tab.overflows_horizontally(css("html"))
}

fn paid_as_two(left_out: [FarmId]) -> Season {
  var season = two_spellings()
  season.record(day, :sell(excelso, "Roaster", 3_000_000))
  season.record(day, :payday(payday_for(season, :one, left_out)))
  season
}

test "a payday's amount goes with a merged farmer, under the name that she has now" {
  set_time_limit(2m)
  tab = open_season(paid_as_two([FarmId(2)]), "/")
  merge(tab, "Óscar Tovar", "Oscar Tovar")
  expect balances(tab)[1] == "Oscar Tovar $2,100,000 $1,500,000 $600,000 $0"
  open_sheet(tab, 1)
  expect sheet(tab) == ["Bea $900,000", "Oscar Tovar $1,500,000", "Total $2,400,000"]
}

test "a payday that paid both spellings has her once, and each amount can still be voided" {
  set_time_limit(2m)
  tab = open_season(paid_as_two([]), "/")
  merge(tab, "Oscar Tovar", "Óscar Tovar")
  tab.click("Paydays")
  expect rows(tab, "main") == ["Payday 1 | Nov 2, 2026 | 2 farmers | $3,000,000 | "]
  tab.click("Payday 1")
  expect sheet(tab)
    == ["Bea $900,000", "Óscar Tovar $2,100,000 $1,500,000 $600,000", "Total $3,000,000"]
  expect spreadsheet(tab) == ["1,2026-11-02,Bea,900000", "1,2026-11-02,Óscar Tovar,2100000"]

  tab.click("Void $600,000 to Óscar Tovar")
  sign(tab, "Not given")
  expect sheet(tab)[1..] == ["Óscar Tovar $1,500,000 $1,500,000 Void $600,000", "Total $2,400,000"]
  expect spreadsheet(tab)[1..] == ["1,2026-11-02,Óscar Tovar,1500000"]
  tab.click("Print the statements")
  expect tab.texts(css(".statement h1")) == ["Bea", "Óscar Tovar"]
  expect tab.texts(css(".owed strong")) == ["$0", "$600,000"]
}

test "so does a payday that was taken back before the merge" {
  set_time_limit(2m)
  tab = open_season(paid_as_two([]), "/")
  take_back(tab)
  sign(tab, "Wrong week")
  merge(tab, "Oscar Tovar", "Óscar Tovar")
  tab.click("Losses")
  expect rows(tab, ".changes")[1].contains("| Bea: $900,000 to $0 Óscar Tovar: $2,100,000 to $0 |")
}

test "a merged farmer whose amounts are both void has a line and a statement, but no row" {
  set_time_limit(2m)
  var season = ana_anna_and_bea()
  season.record(day, :payday(payday_for(season, :one, [])))
  tab = open_season(season, "/")
  merge(tab, "Anna", "Ana")
  open_sheet(tab, 1)
  for amount in ["$1,500,000", "$900,000"] {
    tab.click("Void {amount} to Ana")
    sign(tab, "Not given")
  }

  tab.click("Paydays")
  expect rows(tab, "main") == ["Payday 1 | Nov 2, 2026 | 1 farmer, and 2 void | $600,000 | "]
  tab.click("Payday 1")
  expect sheet(tab) == ["Ana $0 Void $1,500,000 Void $900,000", "Bea $600,000", "Total $600,000"]
  expect spreadsheet(tab) == ["1,2026-11-02,Bea,600000"]
  tab.click("Print the statements")
  expect tab.texts(css(".statement h1")) == ["Ana", "Bea"] and tab.is_visible("Print 2 statements")
  expect tab.texts(css(".owed strong")) == ["$2,400,000", "$0"]
}
