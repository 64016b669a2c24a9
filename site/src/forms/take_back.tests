import test_tabs { BrowserTab, css, open_tab }
import ../helpers { cards, deliver, open_empty_board, rows, weigh }

with test_tabs

// Half of Ana's dry coffee is missing.
fn open_held_lot() -> BrowserTab {
  tab = open_empty_board()
  deliver(tab, "Ana", "176", "50")
  weigh(tab, "Dry: lot 1", "50", "12")
  tab
}

test "Undo doesn't end a hold" {
  tab = open_held_lot()
  tab.click("Undo")
  expect tab.count(css(".hold")) == 1
}

test "asking to take back the last entry doesn't end a hold" {
  tab = open_held_lot()
  tab.click("Season")
  tab.click("Take it back")
  tab.reload()
  expect tab.count(css(".hold")) == 1
}

fn take_back(tab: BrowserTab) {
  tab.click("Season")
  tab.click("Take it back")
}

fn give_a_reason(tab: BrowserTab) {
  tab.type("What happened", "The delivery was 88 kg")
  tab.type("Your name", "Marta")
  tab.click("Take it back")
}

test "a mistyped delivery can be corrected after a hold, which stays in the log with its reason" {
  set_time_limit(2m)
  tab = open_held_lot()
  take_back(tab)
  tab.click("Take it back")
  expect tab.is_visible("Say what happened, and give your name.")
  give_a_reason(tab)
  take_back(tab)
  deliver(tab, "Ana", "88", "50")
  weigh(tab, "Dry: lot 1", "50", "12")
  expect cards(tab, "drying") == ["Lot 1 50.0 kg"]

  tab.visit("/?view=losses")
  tab.reload()
  expect rows(tab, "main") == [
    "Mar 1 | 1 | Drying | 88.0 kg | 50.0 kg | 38.0 kg | 0.0 kg | 0.0 kg | 0.0% | 2.0% | Allowed",
    "Mar 1 | 1 | Drying | 176.0 kg | 50.0 kg | 76.0 kg | 0.0 kg | 50.0 kg | 50.0% | 2.0% | "
      + "Taken back Marta: “The delivery was 88 kg”",
  ]
  expect tab.texts(css(".stats dd"))[..2] == ["0.0 kg", "1 step · allowance 2.0%"]
}

test "the form closes if another tab makes a later entry, so that isn't what's taken back" {
  first = open_held_lot()
  second = open_tab("/")
  take_back(first)
  expect first.count(css("dialog")) == 1
  deliver(second, "Bea", "20", "50")
  expect first.count(css("dialog")) == 0 and cards(first, "receiving").size == 2
}

test "Undo still brings back the season that one with a hold replaced" {
  office = open_held_lot()
  office.click("Season")
  office.click("Download a backup")

  phone = open_tab("/", browser: "phone")
  phone.add_file("backup.json", "application/json", office.downloads()[0].body)
  phone.click("Season")
  phone.type(css("input[type=file]"), "backup.json")
  expect phone.texts(css("h1")) == ["Test harvest"]
  phone.click("Undo")
  expect phone.texts(css("h1")) == ["Cooperativa El Mirador, main harvest"]
}
