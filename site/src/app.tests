import test_tabs { css, open_tab }
import ./helpers {
  advance, balances, begin_payday, cards, correct_name, deliver, grade, open_empty_board,
  open_season, open_sheet, record_payday, rows, sheet, weigh,
}
import ./rules/three_farmers { sold_in_halves }

with test_tabs

test "a first visit shows the example's lots in their stages" {
  tab = open_tab("/")
  expect tab.texts(css(".stage-receiving h3")) == ["Lot 18", "Lot 19", "Lot 20"]
  expect tab.texts(css(".stage-drying h3")) == ["Lot 14", "Lot 16"]
  expect tab.texts(css(".stage > header .number"))
    == ["572.5 kg", "598.5 kg", "372.0 kg", "238.5 kg", "631.5 kg"]
}

test "following a farmer sets aside the lots that have none of her coffee" {
  tab = open_tab("/")
  tab.type("Follow a farmer", "Edilma Rojas")
  expect tab.texts(css(".lot:not(.aside) h3")) == ["Lot 16", "Lot 11"]

  // Her 101.4 kg of dry coffee joined Luz Marina's 124.26 kg in lot 16.
  expect tab.texts(css(".stage-drying .followed")) == ["Edilma Rojas 44.9%"]
}

// These were worked out apart from the page, step by step, and add up to what was delivered.
test "the summary says where all the weight went" {
  tab = open_tab("/")
  expect tab.texts(css(".summary p")) == ["4,285.0 kg delivered · $18,899,750 for the farmers"]
  expect tab.texts(css(".summary dd"))
    == ["631.5 kg", "1,781.5 kg", "1,556.1 kg", "274.8 kg", "41.1 kg"]
}

test "a season goes from two deliveries to a statement" {
  set_time_limit(2m)
  tab = open_empty_board()
  deliver(tab, "Ana", "100", "40")
  deliver(tab, "Bea", "100", "70")
  tab.click("More for lot 1")
  tab.click("Combine…")
  tab.click("Add lot 2")
  tab.click("Combine")
  weigh(tab, "Dry: lot 1", "100", "10")
  weigh(tab, "Hull: lot 1", "82", "10")
  tab.click("Grade: lot 1")
  tab.type("Supremo", "82")
  tab.type("Moisture", "10")
  tab.click("Record")
  tab.click("Sell: lot 1")
  tab.type("Buyer", "Café Norte")
  tab.type("Proceeds", "1000000")
  tab.click("Record the sale")
  expect tab.texts(css(".summary dd")) == ["82.0 kg", "0.0 kg", "100.0 kg", "18.0 kg", "0.0 kg"]

  tab.click("Farmers")
  expect tab.texts(css("td strong")) == ["$666,667", "$333,333"]
  tab.click("Bea")
  expect tab.texts(css(".outcome dd")) == ["24.6 kg", "0.0 kg", "5.4 kg", "0.0 kg"]
}

test "the README's example runs as it's written" {
  set_time_limit(3m)
  tab = open_tab("/")
  tab.click("Start your own")
  tab.type("Name", "My harvest")
  tab.click("Start the season")
  for (farmer, weight, moisture, dry) in [
    ("Ana", "120", "45", "66.0"), ("Bea", "110", "60", "44.0"),
  ] {
    tab.click("New delivery")
    tab.type("Farmer", farmer)
    tab.type("Weight", weight)
    tab.type("Moisture", moisture)
    expect tab.texts(css("dialog .preview strong")) == ["{dry} kg of dry coffee"]
    tab.click("Add to the board")
  }

  for button in ["More for lot 1", "Combine…", "Add lot 2", "Combine"] { tab.click(button) }
  expect cards(tab, "receiving") == ["Lot 1 230.0 kg"]
  expect tab.texts(css(".owners li")) == ["Ana 60.0%", "Bea 40.0%"]
  for (verb, weight, figures) in [
    ("Dry", "125", "Coffee 125.0 kg Water, expected 105.0 kg Unexplained 0.0 kg"),
    (
      "Hull",
      "102.5",
      "Coffee 102.5 kg Water, expected 0.0 kg Husk, expected 22.5 kg Unexplained 0.0 kg",
    ),
  ] {
    tab.click("{verb}: lot 1")
    tab.type("Weight", weight)
    tab.type("Moisture", "12")
    expect tab.texts(css("dialog dt, dialog dd")).join(" ") == figures
    tab.click("Record")
  }

  grade(tab, 1, "102.5")
  tab.click("Sell: lot 1")
  tab.type("Buyer", "Roaster")
  tab.type("Proceeds", "3,000,000")
  expect rows(tab, "dialog")
    == ["Ana | 54.1 kg | 60.0% | $1,800,000", "Bea | 36.1 kg | 40.0% | $1,200,000"]
  tab.click("Record the sale")

  advance(tab, "Bea", "200,000")
  begin_payday(tab)
  expect record_payday(tab)
    == ["Ana | $1,800,000 | $1,800,000", "Bea | $1,000,000 | $1,000,000", "$2,800,000"]
  open_sheet(tab, 1)
  expect sheet(tab) == ["Ana $1,800,000", "Bea $1,000,000", "Total $2,800,000"]
  expect balances(tab).last() == "All $3,000,000 $3,000,000 $0 $0"
  tab.click("Losses")
  expect rows(tab, "main").size == 3
}

test "every screen fits a phone" {
  tab = open_tab(
    each("/", "/?view=farmers", "/?view=farmers&farm=0", "/?view=paydays", "/?view=losses")
  )
  tab.resize(360, 740)
  expect not tab.overflows_horizontally(css("html"))
}

// The payday form has a test of its own.
test "no other dialog cuts off its table on a phone" {
  set_time_limit(3m)
  name = "María de los Ángeles Santodomingo Piedrahita"
  tab = open_season(sold_in_halves(name, 1_999_999_998), "/")
  tab.resize(360, 740)
  for button in ["Payments: lot 1", "Correct the sale"] {
    tab.click(button)
    expect tab.count(css("dialog table")) == 1
    expect not tab.overflows_horizontally(css("dialog, dialog :has(> table), dialog td"))
  }

  tab.click("Cancel")
  correct_name(tab, name, "Bea")
  expect tab.count(css("dialog table")) == 1
  expect not tab.overflows_horizontally(css("dialog, dialog :has(> table), dialog td"))
}

test "clicking and typing at random breaks nothing" {
  set_time_limit(3m)
  open_tab("/").run_random_steps(80)
}

test "a sold card gives its price by the kilo, and its largest shares" {
  tab = open_tab("/")
  expect tab.texts(css("#lot-1 .detail"))
    == ["433.0 kg at $31,500 a kilo", "Tostadores del Sur, Dec 1"]
  expect tab.texts(css("#lot-1 .owners li"))
    == ["Luz Marina Ortiz 34.1%", "Hernán Muñoz 19.8%", "Nubia Cuéllar 16.4%", "and 2 more"]
}

test "the bars are drawn to scale" {
  tab = open_tab("/")
  stripes = tab.bounding_boxes(css("#lot-16 .share-bar span"))
  expect (stripes[0].width / stripes[1].width - 124.26 / 101.4).abs() < 0.01
  slices = tab.bounding_boxes(css(".summary .slices span"))
  expect (slices[0].width / slices[2].width - 631.5 / 1556.1).abs() < 0.01
}
