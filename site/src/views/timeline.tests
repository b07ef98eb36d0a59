import test_tabs { css }
import ./driver { open_busy_room }

with test_tabs

test "a table's lane has its past, present and expected visits, to scale" {
  tab = open_busy_room()
  lane = `.lane[data-table="4"]`
  expect ["past", "present", "future"].map(
    it => tab.attribute(css("{lane} .{it}"), "aria-label") else ""
  )
    == [
      "Campbell, 13:11 to 13:46, shortened",
      "Fairley, 13:46 to 14:21, shortened",
      "Mistry, 14:21 to 15:21",
    ]

  // The chart runs for the 150 minutes from 13:00, so 14:21 is 54% of the way along.
  expect tab.texts(css(".tick")) == ["13:00", "13:30", "14:00", "14:30", "15:00"]
  expect tab.attribute(css("{lane} .future"), "style") == "left: 54%; width: 40%;"
  expect tab.attribute(css(".now"), "style")?.starts_with("left: 39.3") == true
}

test "a day with no visits still has an hour on its scale" {
  expect scale_for(9 * 60, []) == Scale { start: 9 * 60, end: 10 * 60, step: 30 }
}
