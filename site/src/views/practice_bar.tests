import test_tabs { css, open_tab, wait }

with test_tabs

test "the practice day runs, pauses and can be taken back" {
  tab = open_tab("/")
  tab.click("Watch it run")
  wait(2200ms)
  tab.click("Pause")
  wait(5s)
  expect tab.texts(css(".clock time")) == ["14:19"]
  expect tab.texts(css(".tile .who"))[0] == "Nguyen"
  tab.click("Undo")
  expect tab.texts(css(".clock time")) == ["14:14"]
}

test "left to run, the day closes by itself, and can be started again" {
  set_time_limit(120s)
  tab = open_tab("/")
  tab.click("Watch it run")
  wait(70s)
  expect tab.is_visible("The day is closed") and tab.texts(css(".clock time")) == ["15:00"]
  tab.click("Start again")
  expect tab.is_visible("Watch it run") and tab.texts(css(".clock time")) == ["14:14"]
}
