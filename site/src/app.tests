import test_tabs { css, open_tab }

with test_tabs

test "a first visit shows the example's lots in their stages" {
  tab = open_tab("/")
  expect tab.texts(css(".stage-receiving h3")) == ["Lot 18", "Lot 19", "Lot 20"]
  expect tab.texts(css(".stage-drying h3")) == ["Lot 14", "Lot 16"]
  expect tab.texts(css(".stage > header .number"))
    == ["572.5 kg", "598.5 kg", "372.0 kg", "238.5 kg", "631.5 kg"]
}

test "following a farmer sets aside the lots that have none of her coffee" {
  tab = open_tab("/")
  tab.type("Follow a farmer", "Edilma Rojas")
  expect tab.texts(css(".lot:not(.aside) h3")) == ["Lot 16", "Lot 11"]

  // Her 101.4 kg of dry coffee joined Luz Marina's 124.26 kg in lot 16.
  expect tab.texts(css(".stage-drying .followed")) == ["Edilma Rojas 44.9%"]
}

// These were worked out apart from the page, step by step, and add up to what was delivered.
test "the summary says where all the weight went" {
  tab = open_tab("/")
  expect tab.texts(css(".summary p")) == ["4,285.0 kg delivered · $18,899,750 for the farmers"]
  expect tab.texts(css(".summary dd"))
    == ["631.5 kg", "1,781.5 kg", "1,556.1 kg", "274.8 kg", "41.1 kg"]
}
