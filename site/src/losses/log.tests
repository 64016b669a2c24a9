import test_tabs { css, open_tab }
import ../helpers { open_empty_board, rows }

with test_tabs

test "the log has each weighing's losses, with the held one first" {
  tab = open_tab("/?view=losses")
  lines = rows(tab, "main")
  expect lines.size == 11
  expect lines[0]
    == "Dec 20 | 14 | Hulling | 346.0 kg | 266.0 kg | 0.0 kg | 62.3 kg | 17.7 kg | 23.2% | Held"
  expect lines[10]
    == "Nov 14 | 1 | Drying | 1,057.5 kg | 611.0 kg | 441.3 kg | 0.0 kg | 5.2 kg | 0.9% | Allowed"
  expect lines[9].ends_with(
    "19.5 kg | 4.1% | Accepted Marta: “Wind tipped over bed 3 in the night.”"
  )
  expect tab.texts(css(".stats dd")) == [
    "31.4 kg", "5 steps · allowance 2.0%",
    "6.2 kg", "3 steps · allowance 20.0%",
    "3.5 kg", "2 steps · allowance 1.0%",
    "0.0 kg", "0 steps · allowance 0.5%",
  ]
}

test "a discarded weighing stays in the log with its reason, and out of the totals" {
  tab = open_tab("/")
  tab.click("Record a reason: lot 14")
  tab.click("The weighing is wrong, so discard it")
  tab.type("What happened", "A sack was left off")
  tab.type("Your name", "Inés")
  tab.click("Record the reason")
  tab.click("Losses")
  expect rows(tab, "main").count(line => line.ends_with("Discarded Inés: “A sack was left off”"))
    == 1
  expect tab.texts(css(".stats dd"))[2] == "6.2 kg"
}

test "an empty season's screens say what will be there" {
  tab = open_empty_board()
  expect tab.count(css(".hint")) == 5
  tab.click("Losses")
  expect tab.is_visible("Each weighing is listed here, from the first lot that's dried.")
  tab.click("Farmers")
  expect tab.is_visible("Farmers appear here with their first delivery.")
}
