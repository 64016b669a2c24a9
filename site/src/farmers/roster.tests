import test_tabs { open_tab }
import ../helpers { balances, cards, open_season, restore }
import ../rules/old_seasons { before_paydays }
import ../rules/three_farmers { sold }

with test_tabs

test "Farmers has what each has been paid, and totals what's owed apart from what's ahead" {
  expect balances(open_season(sold(), "/")) == [
    "Ana $1,500,000 $500,000 $1,000,000 $0",
    "Bea $900,000 $0 $900,000 $0",
    "Caro $600,000 $700,000 $0 $100,000",
    "All $3,000,000 $1,200,000 $1,900,000 $100,000",
  ]
}

test "a backup from before paydays opens with nothing paid, and has the spreadsheet that it had" {
  tab = open_tab("/")
  restore(tab, before_paydays)
  expect cards(tab, "sold") == ["Lot 4 $412,340", "Lot 1 $3,000,000"]
  expect balances(tab) == [
    "Ana $1,706,170 $0 $1,706,170 $0",
    "Bea $1,023,702 $0 $1,023,702 $0",
    "Caro $682,468 $0 $682,468 $0",
    "All $3,412,340 $0 $3,412,340 $0",
  ]

  tab.click("Season")
  tab.click("Download the payments")
  expect tab.downloads()[0].text().lines()[1..] == [
    "2026-11-02,1,Excelso,Roaster,Ana,1500000",
    "2026-11-02,1,Excelso,Roaster,Bea,900000",
    "2026-11-02,1,Excelso,Roaster,Caro,600000",
    "2026-11-02,4,Pasilla,Mill,Ana,206170",
    "2026-11-02,4,Pasilla,Mill,Bea,123702",
    "2026-11-02,4,Pasilla,Mill,Caro,82468",
  ]
}
