import test_tabs { css, open_tab, role }
import ../helpers { cards, deliver, open_empty_board }

with test_tabs

test "a delivery becomes a card that shows its dry weight, and outlasts a reload" {
  tab = open_empty_board()
  tab.press("n")
  expect tab.is_focused("Farmer") and tab.value("Farmer") == ""
  tab.type("Farmer", "Ana")
  expect tab.is_visible("This will add a new farmer.")
  tab.type("Weight", "120.5")
  tab.type("Moisture", "40")
  expect tab.texts(css(".preview")) == ["That's 72.3 kg of dry coffee and 48.2 kg of water."]
  tab.click("Add to the board")
  tab.reload()
  expect cards(tab, "receiving") == ["Lot 1 120.5 kg"]
  expect tab.texts(css(".lot .detail")) == ["40.0% water · 72.3 kg dry"]
}

test "a known farmer is suggested without her accents" {
  tab = open_tab("/")
  tab.click("New delivery")
  tab.type("Farmer", "cuellar")
  tab.click(css("[role=listbox] [role=option]", text: "Nubia Cuéllar"))
  expect tab.value("Farmer") == "Nubia Cuéllar"
  expect not tab.is_visible("This will add a new farmer.")
}

test "a delivery that's incomplete or impossible isn't recorded" {
  set_time_limit(2m)
  tab = open_empty_board()
  for (farmer, weight, moisture) in [
    (" ", "10", "50"), ("Ana", "", "50"), ("Ana", "0", "50"), ("Ana", "-5", "50"),
    ("Ana", "ten", "50"), ("Ana", "10", ""), ("Ana", "10", "100"),
  ] {
    deliver(tab, farmer, weight, moisture)
    tab.click("Cancel")
    expect cards(tab, "receiving").is_empty()
  }
}

test "a delivery can be dated in the past, but not in the future" {
  tab = open_empty_board()
  tab.click("New delivery")
  tab.type("Farmer", "Ana")
  tab.type("Weight", "10")
  tab.type("Moisture", "50")
  tab.type("Date", "2999-01-01")
  tab.click("Add to the board")
  expect tab.texts(role(:alert)).has("That day hasn't come yet.")
  tab.type("Date", "2020-02-03")
  tab.click("Add to the board")
  tab.click("Lot 1")
  expect tab.texts(css(".history small")) == ["Feb 3"]
}
