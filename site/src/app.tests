import test_tabs { css, open_tab }

with test_tabs

test "the first visit shows the sample, with a walk from each entrance" {
  tab = open_tab("/")
  expect tab.count(css("#map .entrance")) == 24 and tab.count(css("#map .route")) == 24
  expect tab.texts(css("#map .site .letter")) == ["A", "B", "C", "D", "E", "F"]
}
