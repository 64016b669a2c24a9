import test_tabs { BrowserTab, css, open_blank_tab, open_tab }
import ./helpers { sign }

with test_tabs

const drying = css("dialog input[aria-label='Drying']")
const grading = css("dialog input[aria-label='Grading']")

test "a form that was left open doesn't put back an allowance that another tab has lowered" {
  (first, second) = (open_tab("/?view=losses"), open_tab("/"))
  first.click("Allowances")
  first.type(grading, "0.5")
  second.click("Allowances")
  second.type(drying, "1")
  sign(second, "A stricter limit")
  if first.is_visible("Save") { sign(first, "A stricter limit") }
  expect first.texts(css(".stats .muted"))[0] == "5 steps · allowance 1.0%"
}

// These forms begin with something from the season, which saving them writes back or relies on.
type Subject = allowances | first_farmer | second_farmer | sale | lot

// Opens the form, types in it, and returns the field that was typed in.
fn fill_in(tab: BrowserTab, subject: Subject, figure: Str) -> Text {
  (address, buttons, field) = match subject {
    :allowances => ("/", "Allowances", drying)
    :first_farmer => ("/?view=farmers&farm=0", "Correct the name", "Name")
    :second_farmer => ("/?view=farmers&farm=1", "Correct the name", "Name")
    :sale => ("/", "Payments: lot 7;Correct the sale", "Proceeds")
    :lot => ("/", "Sell: lot 9", "Proceeds")
  }

  tab.visit(address)
  for button in buttons.split(';') { tab.press_in(button, "enter") }
  if subject == :lot { tab.type("Buyer", "Roaster") }
  if subject is :allowances | :sale {
    tab.type("What happened", "A typo")
    tab.type("Your name", "Marta")
  }

  tab.type(field, figure)
  field
}

test "a form closes and says so if another tab changes its subject, and otherwise loses nothing" {
  set_time_limit(3m)
  (mine, theirs) = (each(Subject.all), each(Subject.all))
  (first, second) = (open_blank_tab(), open_blank_tab())
  field = fill_in(first, mine, "7")
  _ = fill_in(second, theirs, "8")
  second.click(css("dialog .primary"))
  if mine == theirs {
    expect first.count(css("dialog")) == 0 and first.has_text(css("body"), "in another tab")
  } else {
    expect first.value(field) == "7"
  }
}

test "saving a form with nothing changed records nothing, and needs no reason" {
  (address, buttons) = each(
    ("/", "Allowances"),
    ("/", "Payments: lot 7;Correct the sale"),
    ("/?view=farmers&farm=0", "Correct the name"),
  )

  tab = open_tab(address)
  for button in buttons.split(';') { tab.press_in(button, "enter") }
  tab.click(css("dialog .primary"))
  expect tab.count(css("dialog")) == 0 and tab.is_visible("Nothing was changed.")
  expect tab.stored(:unsent, "coffee-season") is none and tab.is_disabled("Undo")
}

test "a change is recorded only with both a name and a reason" {
  set_time_limit(2m)
  (buttons, field) = each(
    ("Allowances", "Expected husk"),
    ("Payments: lot 7;Correct the sale", "Proceeds"),
    ("Payments: lot 7;Correct the sale", "Buyer"),
    ("More for lot 19;Cancel this delivery", ""),
  )

  tab = open_tab("/")
  for button in buttons.split(';') { tab.click(button) }
  if field != "" { tab.type(field, "7") }
  for (name, reason) in [("", ""), ("Marta", "   "), ("  ", "A typo")] {
    tab.type("Your name", name)
    tab.type("What happened", reason)
    tab.click(css("dialog .primary"))
    expect tab.is_visible("Say what happened, and give your name.")
    expect tab.stored(:unsent, "coffee-season") is none
  }

  sign(tab, "A typo")
  expect (tab.stored(:unsent, "coffee-season") else "").contains(`{"by":"Marta","text":"A typo"}`)
}
