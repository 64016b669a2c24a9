import test_tabs { css, open_tab }
import ../helpers { cards, deliver, open_empty_board, sign, weigh }

with test_tabs

test "the form separates water from unexplained loss, and warns of a hold" {
  tab = open_empty_board()
  deliver(tab, "Ana", "176", "50")
  tab.click("Dry: lot 1")
  tab.type("Moisture", "12")
  tab.type("Weight", "95")
  expect tab.texts(css("dialog dd")) == ["95.0 kg", "76.0 kg", "5.0 kg"]
  expect tab.is_visible("Dry weight is down 5.0%, over the 2.0% allowed.")
  expect tab.is_visible("Hold for a reason")
  tab.type("Weight", "98")
  expect tab.is_visible("Dry weight is down 2.0%, within the 2.0% allowed.")
  tab.click("Record")
  expect cards(tab, "receiving").is_empty() and cards(tab, "drying") == ["Lot 1 98.0 kg"]
}

test "grading makes a card for each grade that was weighed" {
  tab = open_tab("/")
  tab.click("Grade: lot 11")
  tab.type("Moisture", "10.8")
  tab.click("Record")
  expect tab.count(css("dialog .alert")) == 1
  tab.type("Excelso", "300")
  tab.type("Pasilla", "70")
  expect tab.texts(css("dialog dd")) == ["370.0 kg", "0.0 kg", "2.0 kg"]
  tab.click("Record")
  expect cards(tab, "grading")[2..] == ["Lot 11 300.0 kg", "Lot 21 70.0 kg"]
  expect tab.texts(css(".stage-grading .badge"))[2..] == ["Excelso", "Pasilla"]
}

test "a lot that's weighed again stays in its stage" {
  tab = open_tab("/")
  tab.click("More for lot 16")
  weigh(tab, "Weigh again…", "249.1", "10")
  expect cards(tab, "drying") == ["Lot 14 346.0 kg", "Lot 16 249.1 kg"]
}

test "a new allowance applies to the next weighing, and releases nothing" {
  tab = open_tab("/")
  tab.click("Allowances")
  tab.type("Hulling, with the husk", "30")
  sign(tab, "A thicker husk")
  weigh(tab, "Hull: lot 16", "180", "11.2")
  expect cards(tab, "hulling") == ["Lot 11 372.0 kg", "Lot 16 180.0 kg"]
  expect tab.texts(css(".hold"))
    == ["Hulling is held. Dry weight is down 23.2%, over the 20.0% allowed."]
}

test "a form closes if another tab moves its lot, and stays if it moves another" {
  first = open_tab("/")
  second = open_tab("/")
  first.click("Dry: lot 18")
  first.type("Weight", "135")
  weigh(second, "Dry: lot 19", "135", "11")
  expect first.value("Weight") == "135"
  weigh(second, "Dry: lot 18", "134", "11")
  expect first.count(css("dialog")) == 0
  expect cards(first, "drying")[2..] == ["Lot 18 134.0 kg", "Lot 19 135.0 kg"]
}

test "each allowance is saved as itself" {
  tab = open_tab("/?view=losses")
  chosen = [
    ("Drying", "3.1"),
    ("Hulling, with the husk", "22.2"),
    ("Grading", "1.3"),
    ("Check weighing", "0.4"),
    ("Expected husk", "19.5"),
  ]
  tab.click("Allowances")
  for (label, amount) in chosen { tab.type(css("dialog input[aria-label='{label}']"), amount) }
  sign(tab, "This year's limits")
  expect tab.texts(css(".stats .muted")).map(line => Text(line.cut_last(' ').1 else ""))
    == ["3.1%", "22.2%", "1.3%", "0.4%"]
  tab.click("Allowances")
  for (label, amount) in chosen {
    expect tab.value(css("dialog input[aria-label='{label}']")) == amount
  }
}

test "a lot that gains dry weight is held too" {
  tab = open_empty_board()
  deliver(tab, "Ana", "176", "50")
  weigh(tab, "Dry: lot 1", "105", "12")
  expect tab.texts(css(".hold"))
    == ["Drying is held. Dry weight is up 5.0%, over the 1.0% allowed for a meter's error."]
}

test "water that's added a little at a time is held, even if the meter doesn't show it" {
  tab = open_empty_board()
  deliver(tab, "Ana", "200", "50")
  for weight in ["202", "204"] {
    tab.click("More for lot 1")
    weigh(tab, "Weigh again…", weight, "50")
  }

  expect tab.texts(css(".lot .detail")) == ["50.0% water · 101.0 kg dry"]
  expect tab.texts(css(".hold")) == [
    "Check weighing is held. Dry weight is up 1.0% and 2.0% with its earlier gains, over the 1.0% allowed for a meter's error.",
  ]
}

test "a gain of exactly 1% in two steps is called that, and isn't held" {
  tab = open_empty_board()
  deliver(tab, "Ana", "300", "12")
  tab.click("More for lot 1")
  weigh(tab, "Weigh again…", "301", "12")
  tab.click("More for lot 1")
  tab.click("Weigh again…")
  tab.type("Weight", "303")
  tab.type("Moisture", "12")
  expect tab.texts(css("dialog .status")) == [
    "Dry weight is up 0.7% and 1.0% with its earlier gains, within the 1.0% allowed for a meter's error.",
  ]
  tab.click("Record")
  tab.reload()
  expect cards(tab, "receiving") == ["Lot 1 303.0 kg"] and tab.count(css(".hold")) == 0
}

test "a lot that's heavy with water isn't credited for it because the moisture was left alone" {
  tab = open_empty_board()
  deliver(tab, "Ana", "176", "50")
  weigh(tab, "Dry: lot 1", "100", "12")

  // Hulling left 82 kg, and then 18 kg of water was poured on.
  tab.click("Hull: lot 1")
  tab.type("Weight", "100")
  tab.click("Record")
  expect cards(tab, "hulling").is_empty()
  tab.type("Moisture", "27.8")
  tab.click("Record")
  expect tab.texts(css(".stage-hulling .detail")) == ["27.8% water · 72.2 kg dry"]
}

// The proofs begin at a reading, so they say nothing of one that a form has made up.
test "every form that takes a reading waits for both figures, and records those that were typed" {
  set_time_limit(3m)
  (clicks, weight_field, weight, moisture, card) = each(
    ("New delivery", "Weight", 50.0, 40.0, "#lot-21"),
    ("Dry: lot 18", "Weight", 135.0, 11.5, "#lot-18"),
    ("Hull: lot 16", "Weight", 215.0, 14.0, "#lot-16"),
    ("Grade: lot 11", "Supremo", 374.0, 11.5, "#lot-11"),
    ("More for lot 18;Weigh again…", "Weight", 242.0, 50.4, "#lot-18"),
    ("More for lot 16;Weigh again…", "Weight", 254.0, 11.8, "#lot-16"),
    ("More for lot 11;Weigh again…", "Weight", 374.0, 11.4, "#lot-11"),
    ("More for lot 9;Weigh again…", "Weight", 177.0, 12.0, "#lot-9"),
  )

  var figures = [(weight_field, weight), ("Moisture", moisture)]
  if each(false, true) { figures.reverse() }
  tab = open_tab("/")
  for target in clicks.split(';') { tab.click(target) }
  if clicks == "New delivery" { tab.type("Farmer", "Ana") }
  for (field, figure) in figures {
    expect tab.stored(:unsent, "coffee-season") is none
    tab.type(field, figure.to_fixed(1))
    tab.press_in(field, "enter")
  }

  dry = weight * (100.0 - moisture) / 100.0
  expect tab.texts(css("{card} .figure, {card} .detail"))
    == ["{weight.to_fixed(1)} kg", "{moisture.to_fixed(1)}% water · {dry.to_fixed(1)} kg dry"]
}

test "a hulling that loses no husk is held" {
  tab = open_empty_board()
  deliver(tab, "Bea", "100", "12")
  weigh(tab, "Dry: lot 1", "100", "12")
  weigh(tab, "Hull: lot 1", "100", "12")
  expect cards(tab, "hulling").is_empty() and tab.count(css(".hold")) == 1
}

test "the form and the card say that a hulling lost too little, and what the limit is" {
  tab = open_empty_board()
  deliver(tab, "Ana", "200", "12")
  weigh(tab, "Dry: lot 1", "200", "12")
  tab.click("Hull: lot 1")
  tab.type("Moisture", "12")
  tab.type("Weight", "170")
  expect tab.texts(css("dialog .status, dialog .primary"))
    == ["Dry weight is down 15.0%, within the 20.0% allowed.", "Record"]
  tab.type("Weight", "170.1")
  why = "Dry weight is down 14.9%, so too little was lost. A hulling has to lose at least 15.0%."
  expect tab.texts(css("dialog .status")) == [why]
  tab.click("Hold for a reason")
  tab.click("Undo")
  tab.reload()
  expect tab.texts(css(".hold")) == ["Hulling is held. {why}"]
}

test "a new expected husk moves the least that a hulling has to lose" {
  (weight, holds) = each(("186", 0), ("186.1", 1))
  tab = open_empty_board()
  tab.click("Allowances")
  tab.type("Expected husk", "10")
  sign(tab, "A thinner husk")
  deliver(tab, "Ana", "200", "12")
  weigh(tab, "Dry: lot 1", "200", "12")
  weigh(tab, "Hull: lot 1", weight, "12")
  expect tab.count(css(".hold", showing: "at least 7.0%")) == holds
  expect cards(tab, "hulling").size == 1 - holds
}

test "a grade's weight with a comma isn't left out, and the advice follows what's typed" {
  tab = open_tab("/")
  tab.click("Grade: lot 11")
  tab.type("Supremo", "360")
  tab.type("Moisture", "10.8")
  for (typed, meant) in [("12,5", "12.5"), ("11,5", "11.5")] {
    tab.type("Pasilla", typed)
    tab.click(css("dialog .primary"))
    expect tab.texts(css("dialog .field-error")) == ["Write it as {meant}, with a point."]
  }
}
