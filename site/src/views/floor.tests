import test_tabs { css }
import ./driver { open_busy_room }

with test_tabs

test "each table shows who is there, and how long they have" {
  tab = open_busy_room()
  expect tab.texts(css(".occupancy")) == ["8 of 8 tables in use"]
  expect tab.texts(css(".tile .who"))
    == ["Rahman", "Price", "Santos", "Fairley", "O'Rourke", "Docherty", "Adeyemi", "Begum"]
  expect tab.texts(css(".tile .left")) == ["1", "38", "2", "47", "54", "23", "15", "30"]
  expect tab.texts(css(".tile .state")) == [
    "Goodbyes to 14:00", "Guaranteed to 14:07", "Goodbyes to 14:01", "Guaranteed to 14:16",
    "Guaranteed to 14:23", "Until 14:22", "Next to be asked", "Until 14:29",
  ]
  expect tab.texts(css(".tile .next")).filter(it => it != "") == ["Next: Nguyen", "Next: Gallagher"]
}

test "a table is drawn with its chairs, and a ring for the visit so far" {
  tab = open_busy_room()
  expect tab.count(css(".floor li:nth-child(4) .chair")) == 6
  expect tab.count(css(".floor li:nth-child(4) .chair.taken")) == 2

  // The Price family sat down at 13:12 for 85 minutes, of which 55 are guaranteed.
  expect tab.attribute(css(".floor li:nth-child(2) .elapsed"), "stroke-dasharray") == "47 85"
  expect tab.attribute(css(".floor li:nth-child(2) .notch"), "transform") == "rotate(232)"
}
