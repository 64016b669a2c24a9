import test_tabs { css }
import ../helpers { advance, balances, deliver, open_empty_board, open_season, rows }
import ../rules/three_farmers { ana_anna_and_bea, graded, paid }

with test_tabs

test "an advance to a new name adds a farmer, whose later delivery is hers" {
  set_time_limit(2m)
  tab = open_season(graded(), "/")
  advance(tab, "Dora", "250.000")
  tab.click("Farmers")
  expect rows(tab, "main")[3]
    == "Dora | 0.0 kg | 0.0 kg | 0.0 kg | 0.0 kg | $0 | $250,000 | $0 | $250,000"
  tab.click("Dora")
  expect tab.texts(css("h1")) == ["Dora"]
  expect tab.texts(css(".ahead strong")) == ["$250,000"]
  expect rows(tab, ".payouts") == ["Advance | Mar 1, 2027 | $250,000"]

  tab.click("Board")
  deliver(tab, "dora", "10", "50")
  tab.click("Farmers")
  expect rows(tab, "main")[3..]
    == ["Dora | 10.0 kg | 5.0 kg | 5.0 kg | 0.0 kg | $0 | $250,000 | $0 | $250,000"]
}

test "a farmer who has only had an advance is suggested for a delivery" {
  tab = open_empty_board()
  advance(tab, "Dora Peña", "1")
  tab.press("n")
  tab.type("Farmer", "pena")
  expect tab.texts(css("[role=listbox] [role=option]")) == ["Dora Peña"]
}

test "an advance that isn't whole pesos, has no farmer or is dated tomorrow is refused" {
  set_time_limit(2m)
  how = "Write whole pesos, from 1 to a trillion, as 1500000, 1.500.000 or 1,500,000."
  tab = open_empty_board()
  for (farmer, amount, day, problem) in [
    ("Dora", "0", "2027-03-01", how),
    ("Dora", "1.5", "2027-03-01", how),
    ("Dora", "1500,50", "2027-03-01", how),
    ("Dora", "1.500,000", "2027-03-01", how),
    ("Dora", "1000000000001", "2027-03-01", how),
    (" ", "5", "2027-03-01", "Say who it's for."),
    ("Dora", "5", "2027-03-02", "That day hasn't come yet."),
  ] {
    advance(tab, farmer, amount, day: day)
    expect tab.texts(css("dialog .alert")) == [problem]
    tab.click("Cancel")
  }

  expect tab.is_visible("Nothing has been paid yet.") and balances(tab) == ["All $0 $0 $0 $0"]
}

test "an advance asks who it's for, then for whole pesos, and then for a day that has come" {
  tab = open_season(ana_anna_and_bea(), "/?view=paydays")
  tab.click("New advance")
  tab.type("Date", "2027-03-02")
  for (farmer, amount, problem) in [
    ("", "2,5", "Say who it's for."),
    ("Bea", "2,5", "Write whole pesos, from 1 to a trillion, as 1500000, 1.500.000 or 1,500,000."),
    ("Bea", "2.500", "That day hasn't come yet."),
  ] {
    tab.type("Farmer", farmer)
    tab.type("Amount", amount)
    tab.click("Record the advance")
    expect tab.texts(css("dialog .alert")) == [problem]
  }
}

test "advances and paydays are listed by date from the newest, and an advance starts as today's" {
  tab = open_season(paid(), "/")
  advance(tab, "Bea", "20")
  advance(tab, "Bea", "10", day: "2026-10-05")
  expect rows(tab, "main") == [
    "Advance | Mar 1, 2027 | Bea | $20 | Void…",
    "Payday 1 | Nov 2, 2026 | 2 farmers | $1,900,000 | ",
    "Advance | Nov 2, 2026 | Caro | $700,000 | Void…",
    "Advance | Nov 2, 2026 | Ana | $500,000 | Void…",
    "Advance | Oct 5, 2026 | Bea | $10 | Void…",
  ]
  expect tab.is_visible("The farmers have been paid $3,100,030 in all.")
}
