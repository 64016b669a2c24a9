// A name that's pasted can have spaces of other kinds, and characters that don't show.
import test_tabs { BrowserTab, css, open_tab, wait }
import ./helpers {
  advance, balances, begin_payday, correct_name, deliver, delivered, open_season, record_payday,
  restore, sign,
}
import ./rules/old_seasons { with_a_double }
import ./rules/three_farmers { sold_in_halves }

with test_tabs

const adds_farmer = "This will add a new farmer."

fn open_oscar_and_bea() -> BrowserTab { open_season(sold_in_halves("Óscar Tovar", 3_000_000), "/") }

test "an advance to a pasted name comes out of that farmer's earnings" {
  set_time_limit(2m)
  tab = open_oscar_and_bea()
  tab.click("Paydays")
  tab.click("New advance")
  tab.type("Farmer", "Oscar Tovar")
  expect tab.is_visible(adds_farmer)
  tab.type("Farmer", "Óscar\u{a0}Tovar")
  expect not tab.is_visible(adds_farmer)
  tab.type("Amount", "900,000")
  tab.click("Record the advance")
  expect balances(tab) == [
    "Bea $1,500,000 $0 $1,500,000 $0",
    "Óscar Tovar $1,500,000 $900,000 $600,000 $0",
    "All $3,000,000 $900,000 $2,100,000 $0",
  ]

  begin_payday(tab)
  expect record_payday(tab)
    == ["Bea | $1,500,000 | $1,500,000", "Óscar Tovar | $600,000 | $600,000", "$2,100,000"]
}

test "a delivery under a pasted name is that farmer's, but an accent tells two apart" {
  set_time_limit(2m)
  tab = open_oscar_and_bea()
  for name in ["Óscar\u{202f}Tovar", "Óscar Tovar\u{200e}", "Oscar Tovar"] {
    deliver(tab, name, "10", "12")
  }

  expect delivered(tab) == ["Bea 100.0 kg", "Oscar Tovar 10.0 kg", "Óscar Tovar 120.0 kg"]
}

test "correcting a name to another's, pasted, offers to merge them" {
  tab = open_oscar_and_bea()
  correct_name(tab, "Bea", "Óscar Tovar\u{200b}")
  expect tab.texts(css("dialog h2")) == ["Merge Bea into Óscar Tovar"]
}

test "a pasted name is suggested and found, and a new farmer's is kept as it looks" {
  tab = open_oscar_and_bea()
  deliver(tab, "\u{200e}Ana\u{a0} Pe\u{ad}ña\u{200b} ", "10", "12")
  tab.click("New delivery")
  tab.type("Farmer", "\u{200e}óscar\u{a0}to")
  expect tab.texts(css("[role=option]")) == ["Óscar Tovar"]
  tab.click("Cancel")

  tab.click("Farmers")
  tab.type("Find a farmer", "Ana\u{202f}Peña\u{200b}")
  wait(1s)
  expect tab.texts(css("main .farm-name")) == ["Ana Peña"]
}

test "a name in which nothing shows is no name" {
  set_time_limit(2m)
  tab = open_oscar_and_bea()
  nothing = "\u{200b}\u{a0}\u{200e}"
  deliver(tab, nothing, "10", "12")
  expect tab.is_visible("Say whose coffee this is.") and not tab.is_visible(adds_farmer)
  tab.click("Cancel")
  advance(tab, nothing, "10")
  expect tab.is_visible("Say who it's for.")
  tab.click("Cancel")
  correct_name(tab, "Bea", nothing)
  expect tab.is_visible("Give a name.") and tab.is_disabled("Undo")
}

test "a backup's double opens as it was, and is merged from either one's statement" {
  set_time_limit(2m)
  tab = open_tab("/")
  restore(tab, with_a_double)
  expect balances(tab).map(line => line.replace("\u{a0}", " ")) == [
    "Bea $1,500,000 $1,500,000 $0 $0",
    "Óscar Tovar $1,500,000 $0 $1,500,000 $0",
    "Óscar Tovar $0 $900,000 $0 $900,000",
    "All $3,000,000 $2,400,000 $1,500,000 $900,000",
  ]

  tab.visit("/?view=farmers&farm={each(2, 0)}")
  tab.click("Correct the name")
  tab.type("Name", "Óscar Tovar")
  tab.click("Save")
  sign(tab, "Same man")
  for _ in 0..2 {
    expect balances(tab).map(line => line.replace("\u{a0}", " ")) == [
      "Bea $1,500,000 $1,500,000 $0 $0",
      "Óscar Tovar $1,500,000 $900,000 $600,000 $0",
      "All $3,000,000 $2,400,000 $600,000 $0",
    ]
    tab.reload()
  }
}

test "a double is suggested once, and either can be followed on the board" {
  tab = open_tab("/")
  restore(tab, with_a_double.replace(`["Bea",`, `["Óscar Tovar\u200e",`))
  tab.type("Follow a farmer", "Óscar Tovar\u{200e}")
  expect tab.texts(css(".followed")) == ["Óscar Tovar\u{200e} 50.0%"]
  tab.click("New delivery")
  tab.type("Farmer", "tovar")
  expect tab.texts(css("[role=option]")) == ["Óscar Tovar"]
}
