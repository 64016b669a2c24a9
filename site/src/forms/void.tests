import test_tabs { BrowserTab, css, open_tab }
import ../helpers {
  advance, balances, begin_payday, open_empty_board, open_season, open_sheet, open_statement,
  record_payday, restore, rows, sheet, sign, spreadsheet,
}
import ../rules/three_farmers { paid }

with test_tabs

const bea_void = "Mar 1, 2027 | Voided for Bea: Payday 1, Nov 2, 2026 | Amount: $900,000 to $0 | Marta | “Didn't come”"
const caro_void = "Mar 1, 2027 | Voided for Caro: Advance, Nov 2, 2026 | Amount: $700,000 to $0 | Marta | “Not given”"

fn changes_for(tab: BrowserTab, farmer: Str) -> List<Text> {
  open_statement(tab, farmer)
  if tab.count(css(".changes")) == 0 { [] } else { rows(tab, ".changes") }
}

fn expect_both_voids(tab: BrowserTab) {
  open_sheet(tab, 1)
  expect sheet(tab) == ["Ana $1,000,000", "Bea Void $900,000", "Total $1,000,000"]
  expect spreadsheet(tab) == ["1,2026-11-02,Ana,1000000"]
  expect tab.is_visible("Void $1,000,000 to Ana") and not tab.is_visible("Void $900,000 to Bea")
  tab.click("Paydays")
  expect rows(tab, "main") == [
    "Payday 2 | Mar 1, 2027 | 2 farmers | $1,500,000 | ",
    "Payday 1 | Nov 2, 2026 | 1 farmer, and 1 void | $1,000,000 | ",
    "Advance | Nov 2, 2026 | Caro | Void $700,000 | ",
    "Advance | Nov 2, 2026 | Ana | $500,000 | Void…",
  ]
  expect tab.is_visible("The farmers have been paid $3,000,000 in all.")
  expect balances(tab).last() == "All $3,000,000 $3,000,000 $0 $0"

  tab.click("Losses")
  expect rows(tab, ".changes") == [caro_void, bea_void]
  expect changes_for(tab, "Ana").is_empty() and changes_for(tab, "Caro") == [caro_void]
  expect changes_for(tab, "Bea") == [bea_void]
  expect rows(tab, ".payouts")
    == ["Payday 1 | Nov 2, 2026 | Void $900,000", "Payday 2 | Mar 1, 2027 | $900,000"]
}

test "a void needs a reason, stays in sight and counts in no total, also in a backup" {
  set_time_limit(3m)
  office = open_season(paid(), "/?view=paydays&payday=1")
  office.click("Void $900,000 to Bea")
  sign(office, " ")
  expect office.is_visible("Say what happened, and give your name.")
  sign(office, "Didn't come")
  office.click("Paydays")
  office.click("Void $700,000 to Caro")
  sign(office, "Not given")
  begin_payday(office)
  expect record_payday(office)
    == ["Bea | $900,000 | $900,000", "Caro | $600,000 | $600,000", "$1,500,000"]
  expect_both_voids(office)
  office.reload()
  expect_both_voids(office)

  office.click("Season")
  office.click("Download a backup")
  phone = open_tab("/", browser: "phone")
  restore(phone, office.downloads()[2].body)
  expect_both_voids(phone)
}

test "an amount that's being voided in two tabs is voided once" {
  first = open_season(paid(), "/?view=paydays")
  second = open_tab("/?view=paydays")
  for tab in [first, second] { tab.click("Void $700,000 to Caro") }
  sign(first, "Not given")
  expect second.count(css("dialog")) == 0 and second.has_text(css("body"), "in another tab")
  expect changes_for(second, "Caro") == [caro_void]
}

test "a farmer whose only advance is void is still in the table" {
  tab = open_empty_board()
  advance(tab, "Dora", "5")
  tab.click("Void $5 to Dora")
  sign(tab, "A typo")
  expect balances(tab) == ["Dora $0 $0 $0 $0", "All $0 $0 $0 $0"]
}
