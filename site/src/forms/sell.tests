import test_tabs { css, open_blank_tab, open_tab }
import ../helpers {
  balances, begin_payday, cards, open_season, open_sheet, record_payday, rows, sell, sheet, sign,
  spreadsheet,
}
import ../rules/entries { day }
import ../rules/three_farmers { ana_anna_and_bea, paid }

with test_tabs

// Lot 9 is all from lot 4, whose farms delivered 176.8, 144.7725 and 102.3 kg dry. Their exact
// shares of 1,000,000 pesos are 417,106.56, 341,547.28 and 241,346.16.
test "a sale shows each payment first, and they add up to the peso" {
  tab = open_tab("/")
  tab.click("Sell: lot 9")
  tab.type("Proceeds", "1,000,000")
  expect rows(tab, "dialog") == [
    "Nubia Cuéllar | 65.0 kg | 41.7% | $417,107",
    "Jairo Perdomo | 53.2 kg | 34.2% | $341,547",
    "Luz Marina Ortiz | 37.6 kg | 24.1% | $241,346",
  ]
  expect tab.texts(css(".preview"))
    == ["The payments add up to $1,000,000, which is $5,682 a kilo."]
  tab.click("Record the sale")
  expect tab.is_visible("Say who bought it.")
  tab.type("Buyer", "Café Norte")
  tab.double_click("Record the sale")
  expect cards(tab, "sold") == ["Lot 9 $1,000,000", "Lot 7 $5,260,250", "Lot 1 $13,639,500"]
  expect not tab.is_visible("More for lot 9") and tab.is_visible("More for lot 8")
}

test "the latest sale is first, whatever its tag, and a correction doesn't move one" {
  set_time_limit(2m)
  tab = open_tab("/")
  sell(tab, 9, "900")
  sell(tab, 8, "800")
  tab.press_in("Payments: lot 1", "enter")
  tab.click("Correct the sale")
  tab.type("Proceeds", "100")
  sign(tab, "A typo")
  expect cards(tab, "sold") == ["Lot 8 $800", "Lot 9 $900", "Lot 7 $5,260,250", "Lot 1 $100"]
}

test "proceeds have to be whole pesos" {
  set_time_limit(2m)
  typed = each("", "0", "-5", "10.5", "1.500,000")
  tab = open_tab("/")
  tab.click("Sell: lot 9")
  tab.type("Buyer", "Café Norte")
  tab.type("Proceeds", typed)
  tab.click("Record the sale")
  expect cards(tab, "sold").size == 2
  expect tab.has_text(css("dialog .alert"), "as 1500000, 1.500.000 or 1,500,000.")
}

// Lot 7 is all from lot 1, where Hernán had 178.835 of the 548.39 kg delivered dry.
test "a corrected sale replaces the payments on a statement" {
  tab = open_tab("/")
  tab.click("Payments: lot 7")
  tab.click("Correct the sale")
  expect tab.value("Buyer") == "Exportadora Andina"
  tab.type("Proceeds", "548390")
  sign(tab, "A typo")
  expect cards(tab, "sold") == ["Lot 7 $548,390", "Lot 1 $13,639,500"]
  tab.visit("/?view=farmers&farm=1")
  expect tab.texts(css(".sales td strong")) == ["$2,697,363", "$178,835"]
}

test "proceeds are read the same with dots or commas, in any language" {
  set_time_limit(2m)
  (typed, shown) = each(
    ("3.000.000", "$3,000,000"),
    ("3,000,000", "$3,000,000"),
    ("500.000", "$500,000"),
    ("500,000", "$500,000"),
  )

  tab = open_blank_tab()
  tab.set_language(each("en-US", "es-CO"))
  tab.visit("/")
  sell(tab, 9, typed)
  expect cards(tab, "sold")[0] == "Lot 9 {shown}"
}

test "a correction after payday names who in the lot would be ahead, and leaves the payday alone" {
  set_time_limit(2m)
  var season = paid()
  season.record(day, :advance("Dora", 5))
  tab = open_season(season, "/")
  tab.click("Payments: lot 1")
  tab.click("Correct the sale")
  expect tab.texts(css(".ahead li")) == ["Caro would be $100,000 ahead."]
  tab.type("Proceeds", "3.500.000")
  expect tab.count(css(".ahead")) == 0
  tab.type("Proceeds", "2.700.000")
  expect tab.texts(css(".ahead li")) == [
    "Ana would be $150,000 ahead.",
    "Bea would be $90,000 ahead.",
    "Caro would be $160,000 ahead.",
  ]

  sign(tab, "A typo")
  sell(tab, 4, "412340")
  open_sheet(tab, 1)
  expect sheet(tab) == ["Ana $1,000,000", "Bea $900,000", "Total $1,900,000"]
  expect spreadsheet(tab) == ["1,2026-11-02,Ana,1000000", "1,2026-11-02,Bea,900000"]
  begin_payday(tab)
  expect record_payday(tab) == ["Ana | $56,170 | $56,170", "Bea | $33,702 | $33,702", "$89,872"]
  expect balances(tab)[2] == "Caro $622,468 $700,000 $0 $77,532"
}

test "a correction asks for whole pesos, then for its buyer, and then for its reason" {
  set_time_limit(2m)
  tab = open_season(ana_anna_and_bea(), "/")
  tab.click("Payments: lot 1")
  tab.click("Correct the sale")
  for (buyer, proceeds, problem) in [
    ("", "2,5", "Write whole pesos, from 1 to a trillion, as 1500000, 1.500.000 or 1,500,000."),
    ("", "2.500.000", "Say who bought it."),
    ("Roaster", "2.500.000", "Say what happened, and give your name."),
  ] {
    tab.type("Buyer", buyer)
    tab.type("Proceeds", proceeds)
    tab.click("Record the sale")
    expect tab.texts(css("dialog .alert")) == [problem]
  }

  sign(tab, "A typo")
  tab.click("Farmers")
  expect tab.texts(css("td strong")) == ["$1,250,000", "$750,000", "$500,000"]
}
