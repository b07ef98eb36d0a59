import test_tabs { css, wait }
import ../rules/policy { Policy }
import ./driver {
  add_party, choose_for, open_busy_room, open_own_room, open_room_with_ames, seat_party,
}

with test_tabs

test "closing early asks first, and then adds up the day" {
  tab = open_busy_room()
  tab.click("Close the day")
  expect tab.has_text(css("dialog"), "13 parties are still here.")
  tab.click("Cancel")
  expect tab.count(css(".tile")) == 8
  tab.click("Close the day")
  tab.click("Close it")

  // Five were waiting, and lose 300 minutes. The two who had finished lost 48. The eight at tables
  // had 34, 47, 40, 13, 6, 37, 45 and 48 of their 60, which loses another 210.
  expect tab.texts(css(".figures dd")) == ["15", "0", "4", "5", "6", "9 h 18 min", "0 min"]
}

test "minutes lost one week lengthen and protect the next week's visit" {
  tab = open_busy_room()
  tab.click("Close the day")
  tab.click("Close it")
  tab.click("Open next Saturday")
  add_party(tab, "Llewellyn")
  tab.click("Check Llewellyn")
  tab.click("Seat Llewellyn at table 2")
  expect tab.texts(css(".tile .left")) == ["83"]
  expect tab.texts(css(".tile .state"))[1] == "Guaranteed to 13:53"
  expect tab.count(css(".tile .shield")) == 1
}

test "minutes that are given back are counted as made up" {
  tab = open_busy_room()
  for _ in 0..8 { tab.click("+5 min") }
  tab.click("Close the day")
  tab.click("Close it")

  // By 14:39, Price has had the 25 minutes that were owed, and Begum the 18.
  expect tab.texts(css(".figures dd")).last() == "43 min"
}

test "each ending is counted once in the closed day's figures" {
  tab = open_own_room()
  for name in ["Ames", "Bell", "Cole"] { seat_party(tab, name) }
  seat_party(tab, "Dunn", last_bus: "09:45")
  add_party(tab, "Egan")
  choose_for(tab, "Egan", "They gave up waiting")
  for label in ["Bell", "Staff stopped the visit", "Cole", "They chose to leave"] {
    tab.click(label)
  }

  wait(61m)
  seat_party(tab, "Fox")
  for label in ["Close the day", "Close it"] { tab.click(label) }

  // Cole chose to leave, Dunn left for the bus, and the room closed on Fox.
  expect tab.texts(css(".figures dt"))[..5]
    == ["Parties", "Full visits", "Shortened", "No visit", "Ended otherwise"]
  expect tab.texts(css(".figures dd"))[..5] == ["6", "1", "1", "1", "3"]
}

test "a day that everyone has left is closed without a question, and keeps its last table" {
  tab = open_room_with_ames(policy: Policy { closes: 10 * 60 })
  wait(60m + 1s)
  expect tab.texts(css(".step p")) == ["Time is up at table 1."]
  tab.click("Finish Ames")
  expect tab.texts(css(".idle")) == ["Everyone has gone, so the day can be closed."]
  for label in ["Rules", "Remove table 1"] { tab.click(label) }
  expect tab.has_text(css(".toast"), "The room needs at least one table.")
  for label in ["Today", "Close the day"] { tab.click(label) }
  expect tab.texts(css(".figures dd")) == ["1", "1", "0", "0", "0", "0 min", "0 min"]
}
