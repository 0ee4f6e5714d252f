import test_tabs { css, open_tab }

test "the map has its fields, and calls the brooks by their new names" with test_tabs {
  tab = open_tab("/")
  expect tab.count(css(".ground")) == 144
  expect tab.texts(css(".way-name")).has("Harborne")
}
