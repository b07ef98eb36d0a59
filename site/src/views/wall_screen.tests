import test_tabs { css, open_tab }

with test_tabs

test "the wall follows the desk's window, soonest first, and names nobody" {
  wall = open_tab("/")
  wall.click("Wall screen")
  expect wall.texts(css(".call .ticket")) == ["10", "13", "14", "15", "12"]
  expect wall.texts(css(".call strong"))
    == ["About 14:00", "About 14:01", "About 14:04", "About 14:09", "About 14:21"]
  expect wall.texts(css(".call small")) == ["Table 1", "Table 3", "Table 7", "Table 8", "Table 4"]

  wall.reload()
  coordinator = open_tab("/")
  coordinator.click("+1 min")
  coordinator.click("Finish Rahman")
  expect wall.texts(css(".ready .ticket")) == ["10"]
  expect coordinator.screen().contains("Nguyen") and not wall.screen().contains("Nguyen")
}
