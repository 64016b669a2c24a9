import test_tabs { BoundingBox, BrowserTab, css, open_tab }
import ../helpers { changes, open_season, open_statement, rows }
import ../rules/entries { day }
import ../rules/lots { Reason }
import ../rules/paydays { payday_for }
import ../rules/shares { FarmId }
import ../rules/three_farmers { ana_anna_and_bea, paid, pasilla }

with test_tabs

// The figures here were worked out from the example's readings with exact fractions.
fn open_luz_marina() -> BrowserTab { open_tab("/?view=farmers&farm=0") }

test "the list has each farmer's totals, and leads to her statement" {
  tab = open_tab("/")
  tab.click("Farmers")
  expect rows(tab, "main") == [
    "Amparo Quintero | 775.0 kg | 431.4 kg | 261.6 kg | 109.9 kg | $3,629,096 | $0 | $3,629,096 | $0",
    "Edilma Rojas | 419.5 kg | 214.8 kg | 192.6 kg | 0.0 kg | $0 | $0 | $0 | $0",
    "Hernán Muñoz | 655.5 kg | 310.8 kg | 117.2 kg | 133.7 kg | $4,412,779 | $0 | $4,412,779 | $0",
    "Jairo Perdomo | 538.5 kg | 264.8 kg | 181.4 kg | 51.7 kg | $1,833,477 | $0 | $1,833,477 | $0",
    "Luz Marina Ortiz | 826.0 kg | 449.0 kg | 179.6 kg | 202.8 kg | $6,785,308 | $0 | $6,785,308 | $0",
    "Nubia Cuéllar | 582.0 kg | 306.3 kg | 203.7 kg | 63.1 kg | $2,239,090 | $0 | $2,239,090 | $0",
    "Óscar Tovar | 488.5 kg | 247.6 kg | 246.6 kg | 0.0 kg | $0 | $0 | $0 | $0",
  ]
  expect tab.has_text(css("hgroup"), "Together they've earned $18,899,750.")
  tab.click("Edilma Rojas")
  expect tab.texts(css("h1")) == ["Edilma Rojas"]
  expect tab.is_visible("None of your coffee has been sold yet.")
  expect tab.is_visible("You haven't been paid anything yet.")
}

test "a statement follows her deliveries into the lots that sold" {
  tab = open_luz_marina()
  expect tab.texts(css(".earned strong, .outcome strong"))
    == ["$6,785,308", "826.0 kg", "449.0 kg of dry coffee"]
  expect tab.texts(css(".outcome dd")) == ["202.8 kg", "179.6 kg", "57.4 kg", "9.2 kg"]
  expect rows(tab, ".sales") == [
    "Lot 1, Supremo | Dec 1, 2026 | Tostadores del Sur | $13,639,500 | 131.1 kg | 34.1% | $4,651,242",
    "Lot 7, Excelso | Dec 4, 2026 | Exportadora Andina | $5,260,250 | 71.7 kg | 40.6% | $2,134,066",
  ]
  expect rows(tab, ".waiting") == [
    "Lot 9, Excelso | Grading | 37.6 kg | 24.1%",
    "Lot 8, Pasilla | Grading | 18.6 kg | 33.5%",
    "Lot 16 | Drying | 123.5 kg | 55.1%",
  ]
  expect rows(tab, ".deliveries") == [
    "Lot 1 | Nov 2, 2026 | 412.0 kg | 46.0% | 222.5 kg",
    "Lot 6 | Nov 6, 2026 | 186.0 kg | 45.0% | 102.3 kg",
    "Lot 16 | Dec 11, 2026 | 228.0 kg | 45.5% | 124.3 kg",
  ]
}

test "a statement leads with what she has earned and been paid, and lists each time she was" {
  var season = paid()
  later = day.plus_days(7) else day
  season.record(later, :sell(pasilla, "Mill", 412_340))
  season.record(later, :payday(payday_for(season, :thousand, [FarmId(1)])))
  season.record(later, :payday(payday_for(season, :fifty, [])))

  tab = open_season(season, "/?view=farmers&farm=0")
  expect tab.texts(css(".standing p"))
    == ["Earned so far $1,706,170", "Paid $1,706,150", "Owed $20"]
  expect rows(tab, ".payouts") == [
    "Advance | Nov 2, 2026 | $500,000",
    "Payday 1 | Nov 2, 2026 | $1,000,000",
    "Payday 2 | Nov 9, 2026 | $206,000",
    "Payday 3 | Nov 9, 2026 | $150",
  ]
  expect tab.texts(css(".statement h2")) == [
    "Advances and paydays",
    "Lots that sold",
    "Your coffee's trail",
    "Still in process",
    "Deliveries",
  ]

  tab.visit("/?view=farmers&farm=2")
  expect tab.texts(css(".standing p")) == [
    "Earned so far $682,468",
    "Paid $700,000",
    "Ahead $17,532 This comes out of your later earnings.",
  ]
  expect rows(tab, ".payouts") == ["Advance | Nov 2, 2026 | $700,000"]
}

test "a statement has every advance and change, though the screens show them in pages" {
  var season = ana_anna_and_bea()
  for at in 0..60 {
    season.record(day, :advance("Bea", 1_000))
    season.record(day, :void(at, Reason { by: "Marta", text: "Not given" }))
  }

  tab = open_season(season, "/?view=paydays")
  expect rows(tab, "main").size == 25 and changes(tab).size == 25
  open_statement(tab, "Bea")
  expect rows(tab, ".payouts") == List.filled(60, Text("Advance | Nov 2, 2026 | Void $1,000"))
  expect rows(tab, ".changes").size == 60
  expect tab.texts(css(".standing p")) == ["Earned so far $600,000", "Paid $0", "Owed $600,000"]
}

test "a name can be corrected, another farmer's only offers a merge, and Undo follows across screens" {
  tab = open_luz_marina()
  tab.click("Correct the name")
  tab.type("Name", "edilma rojas")
  tab.click("Save")
  expect tab.texts(css("dialog h2")) == ["Merge Luz Marina Ortiz into Edilma Rojas"]
  tab.click("Cancel")
  expect tab.is_disabled("Undo")
  tab.click("Correct the name")
  tab.type("Name", "Luz Ortiz")
  tab.click("Save")
  tab.click("All farmers")
  expect tab.is_visible("Luz Ortiz")
  tab.click("Undo")
  expect tab.is_visible("Luz Marina Ortiz")
}

test "an address with no such farm shows the list" {
  expect open_tab("/?view=farmers&farm=99").texts(css("h1")) == ["Farmers"]
}

test "the trail draws each of her lots to scale, with its payment at the end" {
  tab = open_luz_marina()
  expect tab.texts(css(".stop .amount"))[..3] == ["222.5 kg", "102.3 kg", "124.3 kg"]
  expect tab.texts(css(".stop.waiting .name")).sorted()
    == ["Lot 16", "Lot 8, Pasilla", "Lot 9, Excelso"]
  expect tab.texts(css(".stop.sold text")).sorted()
    == ["$2,134,066", "$4,651,242", "Lot 1, Supremo", "Lot 7, Excelso"]

  bars = tab.bounding_boxes(css(".stop rect"))
  expect (bars[0].height / bars[1].height).to_fixed(2) == (222.48 / 102.3).to_fixed(2)

  // Every ribbon runs from the side of one bar to the side of another.
  ribbons = tab.bounding_boxes(css(".ribbon"))
  expect ribbons.size == 13
  for ribbon in ribbons {
    expect bars.any(bar => touches(ribbon, bar, bar.x + bar.width - ribbon.x))
    expect bars.any(bar => touches(ribbon, bar, ribbon.x + ribbon.width - bar.x))
  }
}

fn touches(ribbon: BoundingBox, bar: BoundingBox, distance: F64) -> Bool {
  distance.abs() < 2.0 and ribbon.y < bar.y + bar.height and bar.y < ribbon.y + ribbon.height
}
