import json
import test_tabs { BoundingBox, BrowserTab, css, open_tab }
import ../helpers { advance, balances, begin_payday, open_season, record_payday, rows, sell }
import ../rules/entries { day, delivery, take_to_sale }
import ../rules/season { Season }
import ../rules/three_farmers { graded, paid, sold, sold_in_halves }

with test_tabs

const nobody = "A payday needs at least one farmer who would get something."

test "a payday pays those who are owed, and another is then refused" {
  set_time_limit(2m)
  tab = open_season(graded(), "/")
  advance(tab, "Ana", "500,000")
  advance(tab, "Caro", "700.000")
  tab.click("Board")
  sell(tab, 1, "3000000")
  begin_payday(tab)
  expect record_payday(tab)
    == ["Ana | $1,000,000 | $1,000,000", "Bea | $900,000 | $900,000", "$1,900,000"]
  expect rows(tab, "main")[0] == "Payday 1 | Mar 1, 2027 | 2 farmers | $1,900,000 | "

  begin_payday(tab)
  tab.click("Record the payday")
  expect tab.is_visible("Nobody is owed anything.") and tab.is_visible(nobody)
  tab.click("Cancel")
  expect balances(tab).last() == "All $3,000,000 $3,100,000 $0 $100,000"
}

test "a payday is in multiples, can leave a farmer out, and leaves the rest owed" {
  set_time_limit(2m)
  tab = open_season(paid(), "/")
  sell(tab, 4, "412.340")
  begin_payday(tab)
  tab.type("In multiples of", "$1,000")
  tab.click("Pay Bea")
  expect tab.texts(css("dialog h2")) == ["Payday 2"]
  expect record_payday(tab) == ["Ana | $206,170 | $206,000", "Bea | $123,702 | Nothing", "$206,000"]

  begin_payday(tab)
  tab.type("In multiples of", "$50")
  expect record_payday(tab) == ["Ana | $170 | $150", "Bea | $123,702 | $123,700", "$123,850"]

  begin_payday(tab)
  tab.type("In multiples of", "$50")
  expect record_payday(tab) == ["Ana | $20 | Nothing", "Bea | $2 | Nothing", "$0"]
  expect tab.is_visible(nobody)
  tab.click("Cancel")
  expect balances(tab)[..3] == [
    "Ana $1,706,170 $1,706,150 $20 $0",
    "Bea $1,023,702 $1,023,700 $2 $0",
    "Caro $682,468 $700,000 $0 $17,532",
  ]
}

test "the form lists the farmers by name, and one who's ticked again is paid" {
  tab = open_tab("/")
  begin_payday(tab)
  for name in ["Hernán Muñoz", "Nubia Cuéllar", "Hernán Muñoz"] { tab.click("Pay {name}") }
  expect record_payday(tab) == [
    "Amparo Quintero | $3,629,096 | $3,629,096",
    "Hernán Muñoz | $4,412,779 | $4,412,779",
    "Jairo Perdomo | $1,833,477 | $1,833,477",
    "Luz Marina Ortiz | $6,785,308 | $6,785,308",
    "Nubia Cuéllar | $2,239,090 | Nothing",
    "$16,660,660",
  ]
}

test "a payday can't be dated tomorrow, and one dated before the sale still pays what's owed now" {
  tab = open_season(sold(), "/")
  begin_payday(tab)
  tab.type("Date", "2027-03-02")
  tab.click("Record the payday")
  expect tab.texts(css("dialog .alert")) == ["That day hasn't come yet."]
  tab.type("Date", "2026-10-01")
  tab.click("Record the payday")
  expect rows(tab, "main")[2..] == ["Payday 1 | Oct 1, 2026 | 2 farmers | $1,900,000 | "]
}

test "a payday that's open in two tabs is recorded once, and the second form says why it closed" {
  first = open_season(sold(), "/")
  second = open_tab("/")
  for tab in [first, second] { begin_payday(tab) }
  first.double_click("Record the payday")
  expect second.count(css("dialog")) == 0
  expect second.is_visible("What's owed was changed in another tab, so the form has closed.")
  expect rows(second, "main").count(row => row.starts_with("Payday")) == 1
  expect balances(second).last() == "All $3,000,000 $3,100,000 $0 $100,000"
}

test "a tab that hasn't yet heard of a payday can't pay it again" {
  tab = open_season(sold(), "/")
  begin_payday(tab)
  tab.store(:unsent, "coffee-season", json.encode(paid()), is_heard: false)
  tab.click("Record the payday")
  expect tab.is_visible("What's owed has changed since this payday was worked out.")
  tab.reload()
  expect balances(tab).last() == "All $3,000,000 $3,100,000 $0 $100,000"
}

test "the form stays open, as it was, when another tab changes nothing that's owed" {
  first = open_season(sold(), "/")
  begin_payday(first)
  first.click("Pay Ana")
  advance(open_tab("/"), "Caro", "5")
  expect record_payday(first)
    == ["Ana | $1,000,000 | Nothing", "Bea | $900,000 | $900,000", "$900,000"]
}

// Each is owed $100,000.
fn eighty_farmers() -> Season {
  var season = Season("Eighty")
  for at in 1..=80 {
    season.record(day, delivery("Farmer {at.zero_pad(2)}", 10.0))
  }

  season.record(day, :combine(List.filled_by(79, at => at + 1), 0))
  take_to_sale(edit season, 800.0, 656.0, 8_000_000)
  season
}

test "everyone can be ticked or unticked at once, and then one farmer paid alone" {
  set_time_limit(2m)
  tab = open_season(eighty_farmers(), "/")
  begin_payday(tab)
  for (button, total) in [
    ("Pay Farmer 02", "$7,900,000 in all, for 79 farmers"),
    ("Tick everyone", "$8,000,000 in all, for 80 farmers"),
    ("Untick everyone", "$0 in all, for 0 farmers"),
    ("Pay Farmer 57", "$100,000 in all, for 1 farmer"),
  ] {
    tab.click(button)
    expect tab.texts(css("dialog .preview")) == ["That's {total}."]
  }

  expect tab.is_checked("Pay Farmer 57") and not tab.is_checked("Pay Farmer 02")
  tab.click("Record the payday")
  tab.click("Payday 1")
  expect rows(tab, ".payday") == ["Farmer 57 | $100,000 |  | Void…"]
}

test "with eighty farmers, the total and the button are in sight without scrolling" {
  set_time_limit(2m)
  tab = open_season(eighty_farmers(), "/")
  (width, height) = each((1280, 800), (390, 800))
  tab.resize(width, height)
  begin_payday(tab)
  frame = tab.bounding_box(css("dialog"))
  expect frame.y + frame.height <= F64(height)
  for target in ["Untick everyone", "Pay Farmer 01", css("dialog .preview"), "Record the payday"] {
    box = tab.bounding_box(target)
    expect box.y >= frame.y and box.y + box.height <= frame.y + frame.height
  }
}

fn is_inside(box: BoundingBox, frame: BoundingBox) -> Bool {
  box.x >= frame.x - 0.5
    and box.x + box.width <= frame.x + frame.width + 0.5
    and box.y >= frame.y - 0.5
    and box.y + box.height <= frame.y + frame.height + 0.5
}

// Nothing in the form scrolls sideways or is cut off, and its total and button are in sight.
fn expect_form_fits(tab: BrowserTab, width: Int, height: Int) {
  frame = tab.bounding_box(css("dialog"))
  expect is_inside(frame, BoundingBox { x: 0.0, y: 0.0, width: F64(width), height: F64(height) })
  expect not tab.overflows_horizontally(css("dialog, dialog :is(div, td, td label, p)"))
  for target in [css("dialog .preview"), "Record the payday"] {
    expect is_inside(tab.bounding_box(target), frame)
  }
}

test "a phone shows what each farmer is owed and gets, whole" {
  set_time_limit(2m)
  (width, height) = each((360, 740), (390, 844))
  tab = open_season(sold_in_halves("Ana Cárdenas", 32_400_698), "/")
  tab.resize(width, height)
  begin_payday(tab)
  tab.type("In multiples of", "$1,000")
  expect_form_fits(tab, width, height)
  list = tab.bounding_box(css(".long-list"))
  expect tab.bounding_boxes(css("dialog td")).all(cell => is_inside(cell, list))
  expect tab.texts(css("dialog td, dialog .preview strong")) == [
    "Ana Cárdenas", "$16,200,349", "$16,200,000", "Bea", "$16,200,349", "$16,200,000",
    "$32,400,000",
  ]
}

const long_names = [
  "María de los Ángeles Santodomingo Piedrahita",
  "Maríadelosángelessantodomingopiedrahitaquintero",
]

test "so does any width from 360 pixels, with long names and the largest amounts" {
  set_time_limit(3m)
  tab = open_season(sold_in_halves(each(long_names), 1_999_999_998), "/")
  begin_payday(tab)
  for width in [360, 412, 480, 540, 600, 640, 700, 768, 1280] {
    tab.resize(width, 740)
    expect_form_fits(tab, width, 740)
    expect tab.texts(css("dialog td")).count(text => text == "$999,999,999") == 4
  }
}
