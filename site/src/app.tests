import test_tabs { css, open_tab }

with test_tabs

test "the first screen shows a practice day under way" {
  tab = open_tab("/")
  expect tab.texts(css(".clock time")) == ["13:59"]
}
