// A name that's pasted can have spaces of other kinds, and characters that don't show.
import test_tabs { BrowserTab, css }
import ./helpers {
  balances, begin_payday, correct_name, deliver, delivered, open_season, record_payday,
}
import ./rules/three_farmers { sold_in_halves }

with test_tabs

const adds_farmer = "This will add a new farmer."

fn open_oscar_and_bea() -> BrowserTab { open_season(sold_in_halves("Óscar Tovar", 3_000_000), "/") }

test "an advance to a pasted name comes out of that farmer's earnings" {
  set_time_limit(2m)
  tab = open_oscar_and_bea()
  tab.click("Paydays")
  tab.click("New advance")
  tab.type("Farmer", "Oscar Tovar")
  expect tab.is_visible(adds_farmer)
  tab.type("Farmer", "Óscar\u{a0}Tovar")
  expect not tab.is_visible(adds_farmer)
  tab.type("Amount", "900,000")
  tab.click("Record the advance")
  expect balances(tab) == [
    "Bea $1,500,000 $0 $1,500,000 $0",
    "Óscar Tovar $1,500,000 $900,000 $600,000 $0",
    "All $3,000,000 $900,000 $2,100,000 $0",
  ]

  begin_payday(tab)
  expect record_payday(tab)
    == ["Bea | $1,500,000 | $1,500,000", "Óscar Tovar | $600,000 | $600,000", "$2,100,000"]
}

test "a delivery under a pasted name is that farmer's, but an accent tells two apart" {
  set_time_limit(2m)
  tab = open_oscar_and_bea()
  for name in ["Óscar\u{202f}Tovar", "Óscar Tovar\u{200e}", "Oscar Tovar"] {
    deliver(tab, name, "10", "12")
  }

  expect delivered(tab) == ["Bea 100.0 kg", "Oscar Tovar 10.0 kg", "Óscar Tovar 120.0 kg"]
}

test "correcting a name to another's, pasted, offers to merge them" {
  tab = open_oscar_and_bea()
  correct_name(tab, "Bea", "Óscar Tovar\u{200b}")
  expect tab.texts(css("dialog h2")) == ["Merge Bea into Óscar Tovar"]
}
