import json
import test_tabs { BrowserTab, css, open_tab }
import ../helpers {
  balances, begin_payday, correct_name, deliver, delivered, merge, open_season, open_statement,
  record_payday, restore, rows, sell, sign,
}
import ../rules/amounts
import ../rules/entries { day }
import ../rules/lots { Reason }
import ../rules/paydays { payday_for }
import ../rules/season { Season }
import ../rules/three_farmers { advanced_to_one_spelling, excelso, graded, two_spellings }

with test_tabs

const reason = Reason { by: "Marta", text: "Same man" }

const listed =
  "Merged Oscar Tovar into Óscar Tovar | Name: Oscar Tovar to Óscar Tovar | Marta | “Same man”"

fn merged_and_paid() -> Season {
  var season = advanced_to_one_spelling()
  season.record(day, :merge(FarmId(2), FarmId(0), reason))
  season.record(day, :payday(payday_for(season, :one, [])))
  season
}

test "a name that's another's offers a merge, which needs a reason and leaves one balance" {
  set_time_limit(2m)
  tab = open_season(advanced_to_one_spelling(), "/")
  correct_name(tab, "Oscar Tovar", "óscar tovar")
  expect rows(tab, "dialog")
    == ["Oscar Tovar | 40.0 kg | $600,000 | $900,000", "Óscar Tovar | 100.0 kg | $1,500,000 | $0"]
  expect tab.count(css(".rounding")) == 0
  for (name, text) in [("", ""), ("Marta", " "), (" ", "Same man")] {
    tab.type("Your name", name)
    tab.type("What happened", text)
    tab.click("Merge them")
    expect tab.is_visible("Say what happened, and give your name.")
  }

  sign(tab, "Same man")
  expect tab.texts(css(".statement h1")) == ["Óscar Tovar"]
  expect delivered(tab) == ["Bea 60.0 kg", "Óscar Tovar 140.0 kg"]
  expect not tab.has_text(css("main"), "Oscar")
  expect balances(tab) == [
    "Bea $900,000 $0 $900,000 $0",
    "Óscar Tovar $2,100,000 $900,000 $1,200,000 $0",
    "All $3,000,000 $900,000 $2,100,000 $0",
  ]

  begin_payday(tab)
  expect record_payday(tab)
    == ["Bea | $900,000 | $900,000", "Óscar Tovar | $1,200,000 | $1,200,000", "$2,100,000"]
}

fn expect_one_farmer(tab: BrowserTab) {
  open_statement(tab, "Óscar Tovar")
  expect tab.texts(css(".deliveries td:nth-child(3)")) == ["100.0 kg", "40.0 kg"]
  expect rows(tab, ".payouts")
    == ["Advance | Nov 2, 2026 | $900,000", "Payday 1 | Nov 2, 2026 | $1,200,000"]
  expect rows(tab, ".sales") == [
    "Lot 1, Excelso | Nov 2, 2026 | Roaster | $3,000,000 | 75.8 kg | 70.0% | $2,100,000",
    "Lot 4, Pasilla | Mar 1, 2027 | Roaster | $412,340 | 25.3 kg | 70.0% | $288,638",
  ]
  expect rows(tab, ".changes") == ["Nov 2, 2026 | {listed}"]
  expect tab.texts(css(".stop .amount"))[..2] == ["88.0 kg", "35.2 kg"]

  open_statement(tab, "Bea")
  expect tab.count(css(".changes")) == 0
  tab.click("Losses")
  expect rows(tab, ".changes") == ["Nov 2, 2026 | {listed}"]
  tab.click("Season")
  tab.click("Download the payments")
  tab.click("Close")
  expect tab.downloads().last()?.text().lines()[1..] == [
    "2026-11-02,1,Excelso,Roaster,Óscar Tovar,2100000",
    "2026-11-02,1,Excelso,Roaster,Bea,900000",
    "2027-03-01,4,Pasilla,Roaster,Óscar Tovar,288638",
    "2027-03-01,4,Pasilla,Roaster,Bea,123702",
  ]
}

test "she has one statement and one share of each lot, also after a reload and from a backup" {
  set_time_limit(3m)
  tab = open_season(merged_and_paid(), "/")
  expect tab.texts(css("#lot-4 .owners li")) == ["Óscar Tovar 70.0%", "Bea 30.0%"]
  sell(tab, 4, "412,340")
  expect_one_farmer(tab)
  tab.reload()
  expect_one_farmer(tab)

  tab.click("Season")
  tab.click("Download a backup")
  phone = open_tab("/", browser: "phone")
  restore(phone, tab.downloads()[2].body)
  expect_one_farmer(phone)
}

test "the dropped spelling isn't suggested, and is free for a farmer who can be merged in turn" {
  set_time_limit(2m)
  tab = open_season(merged_and_paid(), "/")
  for (screen, button) in [("Paydays", "New advance"), ("Board", "New delivery")] {
    tab.click(screen)
    tab.click(button)
    tab.type("Farmer", "oscar")
    expect tab.texts(css("[role=listbox] [role=option]")) == ["Óscar Tovar"]
    tab.click("Cancel")
  }

  deliver(tab, "Oscar Tovar", "10", "12")
  expect delivered(tab).sorted() == ["Bea 60.0 kg", "Oscar Tovar 10.0 kg", "Óscar Tovar 140.0 kg"]
  expect balances(tab).has("Oscar Tovar $0 $0 $0 $0")
  tab.click("Oscar Tovar")
  expect tab.count(css(".changes")) == 0
  merge(tab, "Oscar Tovar", "Óscar Tovar")
  expect rows(tab, ".changes") == ["Mar 1, 2027 | {listed}", "Nov 2, 2026 | {listed}"]
  expect delivered(tab) == ["Bea 60.0 kg", "Óscar Tovar 150.0 kg"]
}

test "her statement has the changes of both spellings, with both their payments" {
  var season = advanced_to_one_spelling()
  season.record(day, :void(0, reason))
  season.record(day, :correct_sale(10, "Roaster", 2_000_000), reason: reason)
  season.record(day, :deliver("Oscar Tovar", amounts.Reading { weight: 5.0, moisture: 12.0 }))
  season.record(day, :cancel(11), reason: reason)
  season.record(day, :merge(FarmId(2), FarmId(0), reason))
  tab = open_season(season, "/?view=farmers&farm={each(0, 2)}")
  expect tab.texts(css(".changes td:nth-child(n+2):nth-child(-n+3)"))[2..] == [
    "Canceled delivery from Óscar Tovar: Lot 5",
    "Delivered: 5.0 kg to 0.0 kg",
    "Corrected sale: Lot 1, Excelso",
    "Proceeds: $3,000,000 to $2,000,000 Your payment: $2,100,000 to $1,400,000",
    "Voided for Óscar Tovar: Advance, Nov 2, 2026",
    "Amount: $900,000 to $0",
  ]
}

// Ana's exact share is $500,001.50, Bea's $300,000.90 and Caro's $200,000.60.
test "an odd peso that a merge moves is shown first, and then on Losses and to its farmer" {
  set_time_limit(2m)
  var season = graded()
  season.record(day, :sell(excelso, "Roaster", 1_000_003))
  tab = open_season(season, "/")
  correct_name(tab, "Caro", "Bea")
  expect tab.texts(css(".rounding li")) == [
    "Ana will have earned $500,002, not $500,001.",
    "Bea will have earned $500,001, not $500,002.",
  ]
  sign(tab, "Same woman")
  figures = css(".changes td:nth-child(3)")
  tab.click("Losses")
  expect tab.texts(figures) == [
    "Name: Caro to Bea Ana's earnings, by rounding: $500,001 to $500,002 Bea's earnings, by rounding: $500,002 to $500,001",
  ]
  open_statement(tab, "Ana")
  expect tab.texts(figures)
    == ["Name: Caro to Bea Your earnings, by rounding: $500,001 to $500,002"]
}

test "a merge that's open in two tabs is recorded once, and the second form says why it closed" {
  set_time_limit(2m)
  (first, second) = (open_season(two_spellings(), "/"), open_tab("/"))
  correct_name(first, "Oscar Tovar", "Óscar Tovar")
  (farmer, into) = each(("Oscar Tovar", "Óscar Tovar"), ("Óscar Tovar", "Oscar Tovar"))
  correct_name(second, farmer, into)
  sign(first, "Same man")
  expect second.count(css("dialog")) == 0
  expect second.is_visible(
    "One of the two farmers was changed in another tab, so the form has closed."
  )
  second.click("Losses")
  expect rows(second, ".changes") == ["Mar 1, 2027 | {listed}"]
}

test "a tab that hasn't yet heard of a merge can't record it again" {
  tab = open_season(advanced_to_one_spelling(), "/")
  correct_name(tab, "Oscar Tovar", "Óscar Tovar")
  tab.store(:unsent, "coffee-season", json.encode(merged_and_paid()), is_heard: false)
  sign(tab, "Same man")
  expect tab.is_visible("Those are no longer two farmers, so they can't be merged.")
  tab.visit("/?view=losses")
  expect rows(tab, ".changes") == ["Nov 2, 2026 | {listed}"]
}
