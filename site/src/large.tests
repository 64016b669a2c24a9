// A large cooperative's harvest, with 300 farmers and 3,000 deliveries.
import test_tabs { css }
import ./helpers { begin_payday, deliver, open_season, rows, sign, weigh }
import ./rules/entries { day, delivery, take_to_sale }
import ./rules/lots { Reason }
import ./rules/paydays { payday_for }
import ./rules/season { Season }
import ./rules/shares { FarmId }

// Thirty deliveries of 30 kg dry each are pooled, and go all the way to a sale. Farmer 0 is in
// every batch, so her statement is a long one.
fn sell_a_batch(edit season: Season, batch: Int) {
  for index in 0..30 {
    pool = season.board.lots.size - 1
    farm = if index == 0 { 0 } else { (batch * 30 + index) % 299 + 1 }
    season.record(day, delivery("Farmer {farm}", 60.0, moisture: 50.0))
    if index > 0 { season.record(day, :combine([pool + 1], pool)) }
  }

  take_to_sale(edit season, 995.3, 820.0, 21_000_000, moisture: 10.0)
}

test "a large season can be opened and worked on" with test_tabs {
  set_time_limit(3m)
  var season = Season("Large")
  for batch in 0..100 { sell_a_batch(edit season, batch) }

  tab = open_season(season, "/")
  deliver(tab, "Farmer 7", "176", "50")
  weigh(tab, "Dry: lot 3001", "100", "12")
  tab.click("Undo")
  expect tab.texts(css(".summary strong")) == ["180,176.0 kg", "$2,100,000,000"]
  tab.click("Farmers")
  tab.click("Farmer 0")
  expect tab.texts(css(".earned strong")) == ["$70,000,000"]
  expect rows(tab, ".sales").size == 100
}

test "a large season's paydays have every farmer, on the form, the sheet and in print"
    with test_tabs {
  set_time_limit(3m)
  var season = Season("Large")
  for batch in 0..100 {
    sell_a_batch(edit season, batch)
    if batch % 4 == 0 and batch < 80 {
      season.record(day, :payday(payday_for(season, :thousand, [])))
    }
  }

  // The last payday followed the 77th sale, which leaves 23 to pay.
  tab = open_season(season, "/")
  begin_payday(tab)
  expect rows(tab, "dialog").size == 300
  tab.click("Record the payday")
  tab.click("Payday 21")
  expect rows(tab, ".payday").size == 300 and tab.texts(css(".total")) == ["Total $483,000,000"]
  tab.click("Download the spreadsheet")
  expect tab.downloads()[0].text().lines().size == 301

  tab.visit("/?view=paydays&payday=1&show=statements")
  expect tab.texts(css(".owed strong")) == List.filled(30, Text("$0"))
}

// Farmers 2 to 11 have 100 deliveries between them, and each of those earned $700,000.
test "a large season with several merges can be opened, and merged again" with test_tabs {
  set_time_limit(3m)
  var season = Season("Large")
  for batch in 0..100 { sell_a_batch(edit season, batch) }
  for farm in 1..10 {
    season.record(day, :merge(FarmId(farm), FarmId(0), Reason { by: "Marta", text: "Same man" }))
  }

  tab = open_season(season, "/?view=farmers&farm=10")
  tab.click("Correct the name")
  tab.type("Name", "Farmer 0")
  tab.click("Save")
  sign(tab, "Same man")
  expect tab.texts(css(".earned strong")) == ["$140,000,000"]
  expect rows(tab, ".sales").size == 100 and rows(tab, ".changes").size == 10
}
