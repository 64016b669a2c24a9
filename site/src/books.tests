import json
import test_tabs { BrowserTab, css, open_tab }
import ./helpers {
  advance, balances, begin_payday, cards, deliver, open_empty_board, open_season, rows, sign,
  take_back,
}
import ./rules/entries { day, delivery, weighing }
import ./rules/three_farmers { paid, sold }

with test_tabs

test "undo and redo go a step at a time, as far back as the season before" {
  tab = open_empty_board()
  deliver(tab, "Ana", "10", "50")
  deliver(tab, "Bea", "20", "50")
  tab.click("Undo")
  expect cards(tab, "receiving") == ["Lot 1 10.0 kg"]
  tab.click("Redo")
  expect cards(tab, "receiving") == ["Lot 1 10.0 kg", "Lot 2 20.0 kg"]
  for _ in 0..3 { tab.press("ctrl+z") }
  expect tab.is_visible("Cooperativa El Mirador, main harvest") and tab.is_disabled("Undo")
}

test "two tabs fill in deliveries at once, and neither can undo the other's" {
  first = open_empty_board()
  second = open_tab("/")
  first.click("New delivery")
  first.type("Farmer", "Ana")
  first.type("Weight", "10")
  deliver(second, "Bea", "20", "50")
  first.type("Moisture", "50")
  first.click("Add to the board")
  expect cards(second, "receiving") == ["Lot 1 20.0 kg", "Lot 2 10.0 kg"]
  expect second.is_disabled("Undo")
  first.click("Undo")
  expect cards(first, "receiving") == ["Lot 1 20.0 kg"] and first.is_disabled("Undo")
}

type Move = weigh_short | weigh_well | accept | discard | undo | redo | take_back | reload

// Six lots of 176 kg wait to be dried, and each should then weigh 100 kg.
fn open_six_deliveries() -> BrowserTab {
  var saved = Season("Test")
  for _ in 0..6 { saved.record(day, delivery("Ana", 176.0, moisture: 50.0)) }
  open_season(saved, "/")
}

// Presses the first of the cards' buttons whose label begins this way, if there is one. A click
// could begin a drag, which would move the test to Chromium and slow it.
fn press_a_card(tab: BrowserTab, verb: Str) -> Bool {
  label = List.filled_by(6, at => "{verb}: lot {at + 1}").first_where(it => tab.is_visible(it))
  if label is some(found) { tab.press_in(found, "enter") }
  label is not none
}

// Returns whether it recorded a weighing that has to be held, which comes to `short` kilos.
fn make(tab: BrowserTab, move: Move, short: Int) -> Bool {
  match move {
    :weigh_short | :weigh_well => if press_a_card(tab, "Dry") {
      tab.type("Weight", if move == :weigh_short { "{short}" } else { "100" })
      tab.type("Moisture", "12")
      tab.click(css("dialog .primary"))
      return move == :weigh_short
    }
    :accept | :discard => if press_a_card(tab, "Record a reason") {
      if move == :discard { tab.click("The weighing is wrong, so discard it") }
      sign(tab, "A sack split")
    }
    :undo => tab.press("ctrl+z")
    :redo => tab.press("ctrl+shift+z")
    :take_back => {
      tab.click("Season")
      tab.click(if tab.is_visible("Take it back") { "Take it back" } else { "Close" })
      if tab.count(css("dialog")) > 0 { sign(tab, "A sack split") }
    }
    :reload => tab.reload()
  }

  false
}

// The claims on Board don't reach code that puts one season in place of another.
test "a weighing that was ever held is still held, or is in the log with a reason" {
  set_time_limit(5m)

  // After a hold and any two moves, it tries each way of going back.
  moves = [Move.weigh_short, each(Move.all), each(Move.all), :undo, :take_back, :undo, :redo]
  tab = open_six_deliveries()
  var shorts = List<Int>()
  for at, move in moves {
    if make(tab, move, 50 + at) { shorts.push(50 + at) }
    holds = tab.count(css(".hold"))
    tab.click("Losses")
    log = rows(tab, "main")
    expect log.count(line => line.ends_with("Held")) == holds
    for weight in shorts {
      lines = log.filter(line => line.contains("| 176.0 kg | {weight}.0 kg |"))
      expect lines is [line] and (line.ends_with("Held") or line.ends_with("Marta: “A sack split”"))
    }

    tab.click("Board")
  }
}

type Pay = advance | payday | void

fn pay(tab: BrowserTab, how: Pay) {
  match how {
    :advance => advance(tab, "Bea", "5")
    :payday => {
      begin_payday(tab)
      tab.click("Record the payday")
    }
    :void => {
      tab.click("Paydays")
      tab.click("Void $700,000 to Caro")
      sign(tab, "Not given")
    }
  }
}

test "Undo stops at an advance, a payday or a void, and at the taking back of one, and says why" {
  set_time_limit(2m)
  tab = open_season(sold(), "/")
  before = balances(tab)
  pay(tab, each(Pay.all))
  after = balances(tab)
  tab.click("Board")
  deliver(tab, "Eva", "10", "50")
  for _ in 0..3 { tab.press("ctrl+z") }
  expect tab.has_text(css(".toasts"), "An advance, a payday or a void can't be undone.")
  expect after != before and balances(tab) == after
  tab.press("ctrl+shift+z")
  expect balances(tab).has("Eva $0 $0 $0 $0")

  tab.press("ctrl+z")
  take_back(tab)
  sign(tab, "A mistake")
  tab.press("ctrl+z")
  expect tab.has_text(css(".toasts"), "Taking back an advance, a payday or a void can't be undone.")
  tab.press("ctrl+shift+z")
  expect balances(tab) == before
  tab.click("Losses")
  expect rows(tab, ".changes").size == 1
}

test "Undo brings back a season that a backup replaced, whatever was paid in either" {
  (mine, backup) = each((sold(), paid()), (paid(), sold()))
  tab = open_season(mine, "/")
  advance(tab, "Caro", "5")
  before = balances(tab)
  helpers.restore(tab, json.encode(backup))
  tab.click("Replace it")
  after = balances(tab)
  tab.click("Undo")
  expect after != before and balances(tab) == before
  tab.click("Undo")
  expect balances(tab) == before
  tab.click("Redo")
  expect balances(tab) == after
}

test "Undo stops at a backup that only adds a held weighing, and not at one that adds more" {
  var mine = Season("Test")
  mine.record(day, delivery("Ana", 100.0))
  var backup = copy mine
  adds_more = each(false, true)
  if adds_more { backup.record(day, delivery("Bea", 100.0)) }
  backup.record(day, :weigh(0, weighing(:drying, 90.0)))

  tab = open_season(mine, "/")
  helpers.restore(tab, json.encode(backup))
  tab.click("Replace it")
  tab.press("ctrl+z")
  expect tab.count(css(".hold")) == if adds_more { 0 } else { 1 }
  expect tab.has_text(css(".toasts"), "A held weighing can't be undone.") == not adds_more
}

test "a tab that hasn't yet heard of a payday doesn't erase it by going back" {
  set_time_limit(2m)
  tab = open_season(sold(), "/")
  for name in ["Eva", "Flor"] { deliver(tab, name, "10", "50") }
  tab.click("Undo")
  tab.store(:unsent, "coffee-season", json.encode(paid()), is_heard: false)
  for button in each("Undo", "Redo", "Season;Take it back").split(';') { tab.click(button) }
  expect tab.is_visible("The season was changed in another tab, so this wasn't done.")
  tab.press("escape")
  expect balances(tab).last() == "All $3,000,000 $3,100,000 $0 $100,000"
  tab.reload()
  expect balances(tab).last() == "All $3,000,000 $3,100,000 $0 $100,000"
}

test "nor does it by recording something of its own, and then going back past that" {
  tab = open_season(sold(), "/")
  deliver(tab, "Eva", "10", "50")
  tab.store(:unsent, "coffee-season", json.encode(paid()), is_heard: false)
  deliver(tab, "Flor", "10", "50")
  for _ in 0..2 { tab.press("ctrl+z") }
  expect balances(tab)[3..] == ["All $3,000,000 $3,100,000 $0 $100,000"]
}

test "Undo and taking back still work on entries that there was no room to save" {
  set_time_limit(2m)
  tab = open_empty_board()
  tab.set_storage_full(true)
  for name in ["Ana", "Bea", "Caro"] { deliver(tab, name, "10", "50") }
  tab.press("ctrl+z")
  take_back(tab)
  expect cards(tab, "receiving") == ["Lot 1 10.0 kg"]
}
