import test_tabs { css, open_tab }

with test_tabs

test "the first visit shows the sample, with a walk from each entrance" {
  tab = open_tab("/")
  expect tab.count(css("#map .entrance")) == 24 and tab.count(css("#map .route")) == 24
  expect tab.texts(css("#map .site .letter")) == ["A", "B", "C", "D", "E", "F"]
}

test "the sample's totals and its first site's chart match a count by hand" {
  tab = open_tab("/")
  expect tab.texts(css(".totals dd")) == ["6", "22", "52 m", "80 m"]

  // Site A has all of 101, and the first entrance of 102. Its bins hold 400 kg.
  expect tab.texts(css(".site-card h3 .plain"))[0] == "A 4 bins"
  expect tab.texts(css(".site-card .load"))[0] == "170 households, 93.5 kg a weekday"
  expect tab.texts(css(".site-card:first-child .percent"))
    == ["24", "47", "24", "47", "24", "52", "80"]
  expect tab.texts(css(".site-card:first-child .pickup .tick")) == ["Mon", "Wed", "Fri"]
  expect tab.texts(css(".note")) == [
    "All 898 households can walk to a site within 90 m, and nothing overflows in an ordinary week.",
  ]
}
