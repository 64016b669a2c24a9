import test_tabs { css, open_tab }
import ../helpers { rows }

with test_tabs

test "a sold lot lists its payments, and only the steps that led to it" {
  tab = open_tab("/")
  tab.click("Payments: lot 7")
  expect rows(tab, "dialog") == [
    "Luz Marina Ortiz | 71.7 kg | 40.6% | $2,134,066",
    "Hernán Muñoz | 57.6 kg | 32.6% | $1,715,416",
    "Amparo Quintero | 47.4 kg | 26.8% | $1,410,768",
  ]
  expect tab.texts(css(".history small + p")) == [
    "Exportadora Andina bought it for $5,260,250.",
    "198.5 kg was taken from lot 1 to make lot 7.",
    "Grading took lot 1 from 498.0 kg to 496.0 kg.",
    "Hulling took lot 1 from 611.0 kg to 498.0 kg.",
    "Drying took lot 1 from 1,057.5 kg to 611.0 kg.",
    "Lot 3 joined lot 1, making 1,057.5 kg.",
    "Lot 2 joined lot 1, making 792.5 kg.",
    "Amparo Quintero delivered 265.0 kg at 44.5% moisture, as lot 3.",
    "Hernán Muñoz delivered 380.5 kg at 53.0% moisture, as lot 2.",
    "Luz Marina Ortiz delivered 412.0 kg at 46.0% moisture, as lot 1.",
  ]
}

test "a reason follows the coffee into later lots" {
  tab = open_tab("/")
  tab.click("Lot 8")
  expect tab.texts(css(".given")) == ["Marta: “Wind tipped over bed 3 in the night.”"]
  expect rows(tab, "dialog").size == 5
}

test "the payments fit their panel" {
  tab = open_tab("/")
  tab.resize(each(1440, 390), 800)
  tab.click("Lot 1")
  expect not tab.overflows_horizontally(css(".shares"))
}
