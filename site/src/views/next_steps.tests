import test_tabs { css, open_tab }
import ./driver { add_party, open_busy_room }

with test_tabs

test "a proposal says who, why and at what cost" {
  tab = open_busy_room()
  expect tab.texts(css(".proposal h3")) == ["Yilmaz needs table 7"]
  expect tab.texts(css(".proposal p")) == [
    "Adeyemi has had 45 min there, so the guarantee is met. Compared with the next in line, this family has the shorter journey.",
    "Adeyemi would lose 10 min, which is carried forward.",
  ]
}

test "every visit's standing is explained" {
  tab = open_busy_room()
  expect tab.texts(css(".in-line li")) == [
    "Adeyemi 0 shortened before · 2 h 45 min journey · no access needs · 45 min so far",
    "Docherty 0 shortened before · 3 h 20 min journey · no access needs · 37 min so far",
    "Begum Shortened last time, so asked only after the rest",
  ]

  tab.click("Why not the others?")
  expect tab.texts(css(".out-of-line li")) == [
    "Rahman Already asked", "Price Guaranteed to 14:07", "Santos Already asked",
    "Fairley Guaranteed to 14:16", "O'Rourke Guaranteed to 14:23",
  ]
}

test "a visit is shortened and finished, and its table goes to the party it was for" {
  tab = open_busy_room()
  tab.click("Ask Adeyemi to finish at 14:04")
  expect tab.texts(css(".idle")) == ["Check the parties that have arrived."]
  tab.click("Check Sutton")
  expect tab.texts(css(".idle")) == ["Nothing to do just now. The next visit ends at 14:00."]
  tab.click("+5 min")
  expect tab.texts(css(".step button")) == ["Finish Rahman", "Finish Santos", "Finish Adeyemi"]
  tab.click("Finish Adeyemi")
  tab.click("Seat Yilmaz at table 7")
  expect tab.texts(css(".tile .who"))[6] == "Yilmaz"
  tab.reload()
  expect tab.texts(css(".tile .state"))[6] == "Guaranteed to 14:34"
}

test "Undo takes back a request, but not another tab's work" {
  tab = open_busy_room()
  expect tab.is_disabled("Undo")
  tab.click("Ask Adeyemi to finish at 14:04")
  tab.click("Undo")
  tab.click("Ask Adeyemi to finish at 14:04")
  open_tab("/").click("+1 min")
  expect tab.texts(css(".clock time")) == ["14:00"] and tab.is_disabled("Undo")
}

test "a double click takes one step, and not the next one too" {
  tab = open_busy_room()
  tab.click("+5 min")
  tab.double_click("Finish Rahman")
  expect tab.texts(css(".occupancy")) == ["7 of 8 tables in use"]
}

test "the board says why it won't yet ask a family that was shortened last time" {
  tab = open_busy_room()
  tab.click("Ask Adeyemi to finish at 14:04")
  tab.click("Check Sutton")

  // Only Begum's table is in a quiet corner, but Docherty's visit is still eligible.
  expect tab.count(css(".proposal")) == 0
  expect tab.is_visible(
    "Nobody is asked yet, since a family that wasn't shortened last time is still eligible."
  )
  tab.click("Why not the others?")
  expect tab.texts(css(".out-of-line li"))
    .has("Docherty Eligible, but those it suits have tables coming")
}

test "a party that runs out of time is sent home, and is owed its visit" {
  tab = open_busy_room()
  add_party(tab, "Ames", last_bus: "14:25")
  tab.click("+5 min")
  expect tab.is_visible("There's no time left for a visit. 1 h will be carried forward.")
  tab.click("Send Ames home")
  expect tab.texts(css(".finished .tag"))[0] == "Owed 1 h"
}
