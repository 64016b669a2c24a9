import test_tabs { css, open_blank_tab, open_tab, role }
import ../helpers { cards, deliver, open_empty_board }

with test_tabs

test "a delivery becomes a card that shows its dry weight, and outlasts a reload" {
  tab = open_empty_board()
  tab.press("n")
  expect tab.is_focused("Farmer") and tab.value("Farmer") == ""
  tab.type("Farmer", "Ana")
  expect tab.is_visible("This will add a new farmer.")
  tab.type("Weight", "120.5")
  tab.type("Moisture", "40")
  expect tab.texts(css(".preview")) == ["That's 72.3 kg of dry coffee and 48.2 kg of water."]
  tab.click("Add to the board")
  tab.reload()
  expect cards(tab, "receiving") == ["Lot 1 120.5 kg"]
  expect tab.texts(css(".lot .detail")) == ["40.0% water · 72.3 kg dry"]
}

test "a known farmer is suggested without her accents" {
  tab = open_tab("/")
  tab.click("New delivery")
  tab.type("Farmer", "cuellar")
  tab.click(css("[role=listbox] [role=option]", text: "Nubia Cuéllar"))
  expect tab.value("Farmer") == "Nubia Cuéllar"
  expect not tab.is_visible("This will add a new farmer.")
}

test "a delivery that's incomplete or impossible isn't recorded" {
  set_time_limit(2m)
  tab = open_empty_board()
  for (farmer, weight, moisture) in [
    (" ", "10", "50"), ("Ana", "", "50"), ("Ana", "0", "50"), ("Ana", "-5", "50"),
    ("Ana", "ten", "50"), ("Ana", "10", ""), ("Ana", "10", "100"),
  ] {
    deliver(tab, farmer, weight, moisture)
    tab.click("Cancel")
    expect cards(tab, "receiving").is_empty()
  }
}

test "a delivery can be dated in the past, but not in the future" {
  tab = open_empty_board()
  tab.click("New delivery")
  tab.type("Farmer", "Ana")
  tab.type("Weight", "10")
  tab.type("Moisture", "50")
  tab.type("Date", "2999-01-01")
  tab.click("Add to the board")
  expect tab.texts(role(:alert)).has("That day hasn't come yet.")
  tab.type("Date", "2020-02-03")
  tab.click("Add to the board")
  tab.click("Lot 1")
  expect tab.texts(css(".history small")) == ["Feb 3"]
}

test "a weight or a moisture that can't be read is refused, and the form says how to write it" {
  set_time_limit(2m)
  (weight, moisture, advice) = each(
    ("12,5", "12", "Write it as 12.5, with a point."),
    ("40", "12,5", "Write it as 12.5, with a point."),
    (" 140,3 ", "12", "Write it as 140.3, with a point."),
    (
      "12,55",
      "12",
      "Write a weight from 0.1 to 1,000,000 kg, with at most one decimal, as in 12.5.",
    ),
    ("40", "81", "Write a moisture from 0 to 80%, with at most one decimal, as in 12.5."),
  )

  tab = open_empty_board()
  deliver(tab, "Ana", weight, moisture)
  tab.click("Add to the board")
  expect tab.texts(css("dialog .field-error")) == [advice] and cards(tab, "receiving").is_empty()
  for field in ["Weight", "Moisture"] { tab.type(field, "12.5") }
  expect tab.count(css("dialog .field-error")) == 0
  tab.click("Add to the board")
  expect cards(tab, "receiving") == ["Lot 1 12.5 kg"]
}

test "a Spanish browser still takes 12,5" {
  tab = open_blank_tab()
  tab.set_language("es-CO")
  tab.visit("/")
  deliver(tab, "Ana", "12,5", "12,5")
  expect cards(tab, "receiving").last() == "Lot 21 12.5 kg"
}
