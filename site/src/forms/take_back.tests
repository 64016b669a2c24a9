import test_tabs { BrowserTab, css, open_tab }
import ../helpers {
  advance, balances, begin_payday, cards, changes, deliver, delivered, merge, open_empty_board,
  open_held_lot, open_season, restore, rows, sign, take_back, weigh,
}
import ../rules/old_seasons { of_two_editions }
import ../rules/three_farmers { advanced_to_one_spelling, ana_anna_and_bea, paid, two_spellings }

with test_tabs

test "Undo doesn't end a hold" {
  tab = open_held_lot("50")
  tab.click("Undo")
  expect tab.count(css(".hold")) == 1
}

test "asking to take back the last entry doesn't end a hold" {
  tab = open_held_lot("50")
  take_back(tab)
  tab.reload()
  expect tab.count(css(".hold")) == 1
}

test "a mistyped delivery can be corrected after a hold, which stays in the log with its reason" {
  set_time_limit(2m)
  tab = open_held_lot("50")
  take_back(tab)
  tab.click("Take it back")
  expect tab.is_visible("Say what happened, and give your name.")
  sign(tab, "The delivery was 88 kg")
  take_back(tab)
  deliver(tab, "Ana", "88", "50")
  weigh(tab, "Dry: lot 1", "50", "12")
  expect cards(tab, "drying") == ["Lot 1 50.0 kg"]

  tab.visit("/?view=losses")
  tab.reload()
  expect rows(tab, "main") == [
    "Mar 1 | 1 | Drying | 88.0 kg | 50.0 kg | 38.0 kg | 0.0 kg | 0.0 kg | 0.0% | 2.0% | Allowed",
    "Mar 1 | 1 | Drying | 176.0 kg | 50.0 kg | 76.0 kg | 0.0 kg | 50.0 kg | 50.0% | 2.0% | "
      + "Taken back Marta: “The delivery was 88 kg”",
  ]
  expect tab.texts(css(".stats dd"))[..2] == ["0.0 kg", "1 step · allowance 2.0%"]
}

test "the form closes if another tab makes a later entry, so that isn't what's taken back" {
  first = open_held_lot("50")
  second = open_tab("/")
  take_back(first)
  expect first.count(css("dialog")) == 1
  deliver(second, "Bea", "20", "50")
  expect first.count(css("dialog")) == 0 and cards(first, "receiving").size == 2
}

test "Undo still brings back the season that one with a hold replaced" {
  office = open_held_lot("50")
  office.click("Season")
  office.click("Download a backup")

  phone = open_tab("/", browser: "phone")
  restore(phone, office.downloads()[0].body)
  expect phone.texts(css("h1")) == ["Test harvest"]
  phone.click("Undo")
  expect phone.texts(css("h1")) == ["Cooperativa El Mirador, main harvest"]
}

// Goes to Losses, and reads the outcome of each weighing that ended at this weight.
fn outcomes_at(tab: BrowserTab, weight: Str) -> List<Text> {
  tab.click("Losses")
  lines = tab.texts(css(".weighings td")).chunks(11).filter(cells => cells[4] == weight)
  lines.map(cells => cells[10])
}

test "Undo brings back a hold that was taken back, and Losses has its weighing once either way" {
  set_time_limit(2m)
  tab = open_empty_board()
  deliver(tab, "Ana", "100", "12")
  weigh(tab, "Dry: lot 1", "90", "12")
  tab.press("ctrl+z")
  expect tab.is_visible(
    "A held weighing can't be undone. Record a reason, or take it back under Season."
  )
  take_back(tab)
  sign(tab, "The wrong lot")
  expect tab.count(css(".hold")) == 0

  tab.press("ctrl+z")
  expect tab.count(css(".hold")) == 1 and outcomes_at(tab, "90.0 kg") == ["Held"]
  tab.press("ctrl+shift+z")
  expect outcomes_at(tab, "90.0 kg") == ["Taken back Marta: “The wrong lot”"]
}

fn weigh_again(tab: BrowserTab, tag: Int, weight: Str) {
  tab.click("More for lot {tag}")
  weigh(tab, "Weigh again…", weight, "12")
}

test "each entry keeps its edition through reloads, and one that takes its place has today's" {
  set_time_limit(3m)
  tab = open_tab("/")
  restore(tab, of_two_editions)
  deliver(tab, "Caro", "300", "12")
  for weight in ["301", "303"] { weigh_again(tab, 3, weight) }
  tab.reload()
  expect cards(tab, "hulling") == ["Lot 1 100.0 kg"]
  expect cards(tab, "receiving") == ["Lot 2 301.0 kg", "Lot 3 303.0 kg"]
  expect tab.texts(css(".held h3")) == ["Lot 2"]

  for count in 1..=4 {
    take_back(tab)
    expect tab.is_visible("What happened") == (count == 4)
  }

  sign(tab, "It was within the limit")
  weigh_again(tab, 2, "303")
  tab.reload()
  expect cards(tab, "receiving") == ["Lot 2 303.0 kg"] and tab.count(css(".hold")) == 0
  expect outcomes_at(tab, "303.0 kg") == ["Allowed", "Taken back Marta: “It was within the limit”"]
}

fn rename(tab: BrowserTab, farm: Int, name: Str) {
  tab.visit("/?view=farmers&farm={farm}")
  tab.click("Correct the name")
  tab.type("Name", name)
  tab.click("Save")
}

test "a payday is taken back only with a reason, stays on Losses, and keeps its number" {
  set_time_limit(2m)
  tab = open_season(paid(), "/")
  take_back(tab)
  expect tab.has_text(css("dialog"), "The $1,900,000 to 2 farmers will no longer count as paid.")
  tab.click("Take it back")
  expect tab.is_visible("Say what happened, and give your name.")
  sign(tab, "Wrong week")
  expect balances(tab)[..2]
    == ["Ana $1,500,000 $500,000 $1,000,000 $0", "Bea $900,000 $0 $900,000 $0"]

  listed = "Mar 1, 2027 | Taken back: Payday 1, Nov 2, 2026 | Ana: $1,000,000 to $0 Bea: $900,000 to $0 | Marta | “Wrong week”"
  expect changes(tab) == [listed]
  tab.reload()
  expect changes(tab) == [listed]
  begin_payday(tab)
  tab.click("Record the payday")
  tab.reload()
  expect tab.is_visible("Payday 2") and not tab.is_visible("Payday 1")
  rename(tab, 0, "Zoila")
  expect changes(tab)[0].contains("| Bea: $900,000 to $0 Zoila: $1,000,000 to $0 |")
}

test "a void that's taken back counts again, and Losses keeps both reasons in their turn" {
  set_time_limit(2m)
  tab = open_season(paid(), "/?view=paydays&payday=1")
  tab.click("Void $900,000 to Bea")
  sign(tab, "Didn't come")
  take_back(tab)
  sign(tab, "She came late")
  expect balances(tab)[1] == "Bea $900,000 $900,000 $0 $0"
  tab.click("Paydays")
  tab.click("Void $500,000 to Ana")
  sign(tab, "Not given")
  tab.reload()
  expect changes(tab) == [
    "Mar 1, 2027 | Voided for Ana: Advance, Nov 2, 2026 | Amount: $500,000 to $0 | Marta | “Not given”",
    "Mar 1, 2027 | Void taken back: Payday 1, Nov 2, 2026 | Bea: $0 to $900,000. Marta had voided it: “Didn't come” | Marta | “She came late”",
  ]
}

test "a void and then its advance are taken back, and each form says what will count as paid" {
  set_time_limit(2m)
  tab = open_season(ana_anna_and_bea(), "/")
  advance(tab, "Bea", "700,000")
  tab.click("Void $700,000 to Bea")
  sign(tab, "Not given")
  for (entry, effect, balance) in [
    ("a void by Marta", "count as paid again", "Bea $600,000 $700,000 $0 $100,000"),
    ("an advance to Bea", "no longer count as paid", "Bea $600,000 $0 $600,000 $0"),
  ] {
    tab.click("Season")
    expect tab.texts(css(".last-entry span")) == ["The last entry is {entry}, on Mar 1, 2027."]
    tab.click("Take it back")
    expect tab.has_text(css("dialog"), "The $700,000 to Bea will {effect}.")
    sign(tab, "A mistake")
    expect balances(tab)[2] == balance
  }

  expect changes(tab) == [
    "Mar 1, 2027 | Taken back: Advance, Mar 1, 2027 | Bea: $700,000 to $0 | Marta | “A mistake”",
    "Mar 1, 2027 | Void taken back: Advance, Mar 1, 2027 | Bea: $0 to $700,000. Marta had voided it: “Not given” | Marta | “A mistake”",
  ]
}

test "an advance that's taken back keeps its farmer's name, though another farmer takes her place" {
  set_time_limit(2m)
  tab = open_empty_board()
  deliver(tab, "Ana", "10", "50")
  advance(tab, "Dora", "250.000")
  advance(tab, "Ana", "7")
  for reason in ["To reach Dora's", "To reach the delivery"] {
    take_back(tab)
    sign(tab, reason)
  }

  take_back(tab)
  for name in ["Eva", "Flor"] { advance(tab, name, "1") }
  tab.reload()
  expect changes(tab) == [
    "Mar 1, 2027 | Taken back: Advance, Mar 1, 2027 | Dora: $250,000 to $0 | Marta | “To reach the delivery”",
    "Mar 1, 2027 | Taken back: Advance, Mar 1, 2027 | Ana: $7 to $0 | Marta | “To reach Dora's”",
  ]
}

test "if two tabs set out to take back an advance that was entered twice, only one goes" {
  set_time_limit(2m)
  first = open_empty_board()
  for _ in 0..2 { advance(first, "Dora", "5") }
  second = open_tab("/")
  for tab in [first, second] { take_back(tab) }
  sign(first, "Entered twice")
  expect second.count(css("dialog")) == 0 and second.has_text(css("body"), "in another tab")
  expect balances(second)[0] == "Dora $0 $5 $0 $5"
}

test "a mistaken merge that moved no money is simply taken back or undone" {
  set_time_limit(2m)
  tab = open_season(two_spellings(), "/")
  merge(tab, "Bea", "Óscar Tovar")
  expect delivered(tab).sorted() == ["Oscar Tovar 40.0 kg", "Óscar Tovar 160.0 kg"]
  for button in each("Season;Take it back", "Undo").split(';') { tab.click(button) }
  for _ in 0..2 {
    expect delivered(tab).sorted() == ["Bea 60.0 kg", "Oscar Tovar 40.0 kg", "Óscar Tovar 100.0 kg"]
    tab.reload()
  }

  tab.click("Losses")
  expect tab.count(css(".changes")) == 0
}

test "a merge that moved money stops Undo, and is taken back with a reason that stays on Losses" {
  set_time_limit(2m)
  tab = open_season(advanced_to_one_spelling(), "/")
  apart = balances(tab)
  merge(tab, "Oscar Tovar", "Óscar Tovar")
  together = balances(tab)
  tab.press("ctrl+z")
  expect tab.has_text(css(".toasts"), "A merge that moved money can't be undone.")
  expect together != apart and balances(tab) == together

  take_back(tab)
  expect tab.has_text(
    css("dialog"),
    "$900,000 will count as paid to Oscar Tovar and not to Óscar Tovar.",
  )
  tab.click("Take it back")
  expect tab.is_visible("Say what happened, and give your name.")
  sign(tab, "They're cousins")
  tab.press("ctrl+z")
  expect tab.has_text(css(".toasts"), "Taking back a merge that moved money can't be undone.")
  tab.reload()
  expect balances(tab) == apart
  expect changes(tab) == [
    "Mar 1, 2027 | Merge taken back: Oscar Tovar into Óscar Tovar | Advance, Nov 2, 2026, $900,000: Óscar Tovar to Oscar Tovar | Marta | “They're cousins”",
  ]
}

test "so is a merge that moved only a void amount" {
  set_time_limit(2m)
  tab = open_season(ana_anna_and_bea(), "/")
  advance(tab, "Anna", "500,000")
  tab.click("Void $500,000 to Anna")
  sign(tab, "Not given")
  merge(tab, "Anna", "Ana")
  expect balances(tab)[0] == "Ana $2,400,000 $0 $2,400,000 $0"
  tab.press("ctrl+z")
  expect tab.has_text(css(".toasts"), "A merge that moved money can't be undone.")

  take_back(tab)
  expect tab.has_text(css("dialog"), "$0 will count as paid to Anna and not to Ana.")
  sign(tab, "They're cousins")
  expect balances(tab)[..2] == ["Ana $1,500,000 $0 $1,500,000 $0", "Anna $900,000 $0 $900,000 $0"]
  expect changes(tab) == [
    "Mar 1, 2027 | Merge taken back: Anna into Ana | Advance, Mar 1, 2027, void $500,000: Ana to Anna | Marta | “They're cousins”",
    "Mar 1, 2027 | Voided for Anna: Advance, Mar 1, 2027 | Amount: $500,000 to $0 | Marta | “Not given”",
  ]
}

test "the form for taking back a merge closes if another tab makes a later entry" {
  set_time_limit(2m)
  first = open_season(advanced_to_one_spelling(), "/")
  merge(first, "Oscar Tovar", "Óscar Tovar")
  take_back(first)
  expect first.count(css("dialog")) == 1
  deliver(open_tab("/"), "Bea", "20", "50")
  expect first.count(css("dialog")) == 0 and first.has_text(css("body"), "in another tab")
}
