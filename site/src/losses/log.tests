import test_tabs { css, open_tab }
import ../helpers { cards, deliver, open_empty_board, restore, rows, sign, weigh }
import ../rules/old_seasons { gained_in_steps, held_after_hulling }

with test_tabs

test "the log has each weighing's losses, with the held one first" {
  tab = open_tab("/?view=losses")
  lines = rows(tab, "main")
  expect lines.size == 11
  expect lines[0]
    == "Dec 20 | 14 | Hulling | 346.0 kg | 266.0 kg | 0.0 kg | 62.3 kg | 17.7 kg | 23.2% | 15.0% to 20.0% | Held"
  expect lines[10]
    == "Nov 14 | 1 | Drying | 1,057.5 kg | 611.0 kg | 441.3 kg | 0.0 kg | 5.2 kg | 0.9% | 2.0% | Allowed"
  expect lines[9].ends_with(
    "19.5 kg | 4.1% | 2.0% | Accepted Marta: “Wind tipped over bed 3 in the night.”"
  )
  expect tab.texts(css(".stats dd")) == [
    "31.4 kg", "5 steps · allowance 2.0%",
    "6.2 kg", "3 steps · allowance 20.0%",
    "3.5 kg", "2 steps · allowance 1.0%",
    "0.0 kg", "0 steps · allowance 0.5%",
  ]
}

test "a discarded weighing stays in the log with its reason, and out of the totals" {
  tab = open_tab("/")
  tab.click("Record a reason: lot 14")
  tab.click("The weighing is wrong, so discard it")
  tab.type("What happened", "A sack was left off")
  tab.type("Your name", "Inés")
  tab.click("Record the reason")
  tab.click("Losses")
  expect rows(tab, "main").count(line => line.ends_with("Discarded Inés: “A sack was left off”"))
    == 1
  expect tab.texts(css(".stats dd"))[2] == "6.2 kg"
}

test "an empty season's screens say what will be there" {
  tab = open_empty_board()
  expect tab.count(css(".hint")) == 5
  tab.click("Losses")
  expect tab.is_visible("Each weighing is listed here, from the first lot that's dried.")
  tab.click("Farmers")
  expect tab.is_visible("Farmers appear here with their first delivery or advance.")
}

test "an allowance that was raised for one weighing shows in the log and in the changes" {
  set_time_limit(2m)
  drying = css("dialog input[aria-label='Drying']")
  tab = open_empty_board()
  deliver(tab, "Ana", "200", "50")
  tab.click("Allowances")
  tab.type(drying, "40")
  sign(tab, "   ")
  expect tab.is_visible("Say what happened, and give your name.")
  sign(tab, "Floaters skimmed off")
  weigh(tab, "Dry: lot 1", "80", "20")
  tab.click("Allowances")
  tab.type(drying, "2")
  sign(tab, "Back to the usual")
  tab.click("Losses")
  for _ in 0..2 {
    expect rows(tab, ".weighings") == [
      "Mar 1 | 1 | Drying | 200.0 kg | 80.0 kg | 75.0 kg | 0.0 kg | 45.0 kg | 36.0% | 40.0% | Allowed",
    ]
    expect rows(tab, ".changes") == [
      "Mar 1, 2027 | Changed allowances | Drying: 40.0% to 2.0% | Marta | “Back to the usual”",
      "Mar 1, 2027 | Changed allowances | Drying: 2.0% to 40.0% | Marta | “Floaters skimmed off”",
    ]
    tab.reload()
  }
}

test "an old hulling shows no lower limit, and a gain shows its own" {
  tab = open_tab("/?view=losses")
  tab.store(:unsent, "coffee-season", held_after_hulling)
  expect tab.texts(css(".weighings td:nth-child(10)"))
    == ["0.5%, or 1.0% gain", "20.0%, or 1.0% gain", "3.0%", "20.0%, or 1.0% gain"]
}

test "one lot's gain doesn't hide another's loss, except on a statement" {
  set_time_limit(2m)
  second_farmer = each("Bea", "Ana")
  tab = open_empty_board()
  deliver(tab, "Ana", "200", "50")
  deliver(tab, second_farmer, "200", "50")
  weigh(tab, "Dry: lot 1", "124", "20")
  expect tab.count(css(".summary dt", text: "Gained")) == 0
  weigh(tab, "Dry: lot 2", "126", "20")
  expect tab.texts(css(".summary strong"))[0] == "400.0 kg"
  expect tab.texts(css(".summary dt"))[4..] == ["Unexplained", "Gained"]
  expect tab.texts(css(".summary dd"))
    == ["0.0 kg", "250.0 kg", "150.0 kg", "0.0 kg", "1.0 kg", "1.0 kg"]
  expect tab.count(css(".summary .slices span")) == 3

  tab.click("Losses")
  expect tab.texts(css(".stats dd"))[..5] == [
    "1.0 kg",
    "Gained 1.0 kg",
    "2 steps · allowance 2.0%",
    "0.0 kg",
    "0 steps · allowance 20.0%",
  ]
  tab.visit("/?view=farmers&farm=0")
  expect tab.texts(css(".outcome dd"))[3..]
    == [if second_farmer == "Ana" { "0.0 kg" } else { "0.8 kg" }]
}

test "a backup's hold at exactly 1% opens as it was, with any reason that ended it" {
  (ending, card, outcome) = each(
    (none, "Lot 1 301.0 kg", "Held"),
    (some("accept"), "Lot 1 303.0 kg", "Accepted Marta: “A wet day”"),
    (some("discard"), "Lot 1 301.0 kg", "Discarded Marta: “A wet day”"),
  )
  tab = open_tab("/")
  restore(tab, gained_in_steps(ending))
  tab.reload()
  expect cards(tab, "receiving") == [card] and (tab.count(css(".hold")) == 1) == (ending is none)
  tab.click("Losses")
  lines = rows(tab, "main").filter(line => line.contains("301.0 kg | 303.0 kg"))
  expect lines is [line] and line.ends_with(outcome)
}
