import test_tabs { css }
import ../helpers { cards, deliver, grade, open_empty_board, open_held_lot, sell, sign, weigh }

with test_tabs

test "a held step waits through a reload and a blank reason" {
  tab = open_held_lot("90")
  tab.reload()
  expect cards(tab, "receiving") == ["Lot 1 176.0 kg"] and not tab.is_visible("More for lot 1")
  tab.click("Record a reason: lot 1")
  tab.type("Your name", "Marta")
  tab.type("What happened", " \u{a0} ")
  tab.click("Record the reason")
  expect tab.is_visible("Say what happened, and give your name.")
  tab.type("What happened", "A sack split")
  tab.click("Record the reason")
  expect cards(tab, "drying") == ["Lot 1 90.0 kg"] and tab.is_visible("More for lot 1")
  expect tab.texts(css(".summary dd")) == ["0.0 kg", "90.0 kg", "76.0 kg", "0.0 kg", "10.0 kg"]
  tab.reload()
  tab.click("Lot 1")
  expect tab.texts(css(".history .given")) == ["Marta: “A sack split”"]
}

test "a discarded weighing leaves the lot as it was" {
  tab = open_held_lot("90")
  tab.click("Record a reason: lot 1")
  tab.click("The weighing is wrong, so discard it")
  tab.type("Your name", "Marta")
  tab.type("What happened", "I misread the scale")
  tab.click("Record the reason")
  expect cards(tab, "receiving") == ["Lot 1 176.0 kg"] and tab.is_visible("Dry: lot 1")
}

test "a hulling that lost no husk changes the pay only if it's accepted" {
  set_time_limit(2m)
  is_accepted = each(false, true)
  tab = open_empty_board()
  for farmer in ["Ana", "Bea"] { deliver(tab, farmer, "100", "12") }
  for tag in 1..=2 { weigh(tab, "Dry: lot {tag}", "100", "12") }
  weigh(tab, "Hull: lot 1", "82", "12")
  weigh(tab, "Hull: lot 2", "100", "12")
  tab.click("More for lot 1")
  expect tab.is_disabled("Combine…") and not tab.is_visible("More for lot 2")
  tab.press("escape")

  tab.click("Record a reason: lot 2")
  if not is_accepted { tab.click("The weighing is wrong, so discard it") }
  sign(tab, "I checked the scale")
  if not is_accepted { weigh(tab, "Hull: lot 2", "82", "12") }
  for button in ["More for lot 1", "Combine…", "Add lot 2", "Combine"] { tab.click(button) }
  grade(tab, 1, if is_accepted { "182" } else { "164" })
  sell(tab, 1, "3640000")
  tab.click("Farmers")
  expect tab.texts(css("td strong"))
    == if is_accepted { ["$1,640,000", "$2,000,000"] } else { ["$1,820,000", "$1,820,000"] }
}
