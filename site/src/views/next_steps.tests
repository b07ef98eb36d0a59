import test_tabs { css, open_tab, wait }
import ../rules/day_fixtures { quiet_if }
import ../rules/policy { Policy }
import ../rules/table { Table }
import ./driver {
  add_party, choose_for, in_dialog, on_screen, open_busy_room, open_room_with_ames, open_small_room,
  queue_party, seat_party,
}

with test_tabs

test "a proposal says who, why and at what cost" {
  tab = open_busy_room()
  expect tab.texts(css(".proposal h3")) == ["Yilmaz needs table 7"]
  expect tab.texts(css(".proposal p")) == [
    "As things stand, Yilmaz would wait 25 min, and so can't wait.",
    "Adeyemi has had 45 min there, so the guarantee is met. Compared with the next in line, this family has the shorter journey.",
    "Adeyemi would lose 10 min, which is carried forward.",
  ]
}

test "every visit's standing is explained" {
  tab = open_busy_room()
  expect tab.texts(css(".in-line li")) == [
    "Adeyemi 0 shortened before · 2 h 45 min journey · no access needs · 45 min so far",
    "Docherty 0 shortened before · 3 h 20 min journey · no access needs · 37 min so far",
    "Begum Shortened last time, so asked only after the rest",
  ]

  tab.click("Why not the others?")
  expect tab.texts(css(".out-of-line li")) == [
    "Rahman Already asked", "Price Guaranteed to 14:07", "Santos Already asked",
    "Fairley Guaranteed to 14:16", "O'Rourke Guaranteed to 14:23",
  ]
}

test "a visit is shortened and finished, and its table goes to the party it was for" {
  tab = open_busy_room()
  tab.click("Ask Adeyemi to finish at 14:04")
  expect tab.texts(css(".idle")) == ["Check the parties that have arrived."]
  tab.click("Check Sutton")
  expect tab.texts(css(".idle")) == ["Nothing to do just now. The next visit ends at 14:00."]
  tab.click("+5 min")
  expect tab.texts(css(".step button")) == ["Finish Rahman", "Finish Santos", "Finish Adeyemi"]
  tab.click("Finish Adeyemi")
  tab.click("Seat Yilmaz at table 7")
  expect tab.texts(css(".tile .who"))[6] == "Yilmaz"
  tab.reload()
  expect tab.texts(css(".tile .state"))[6] == "Guaranteed to 14:34"
}

test "Undo takes back a request, but not another tab's work" {
  tab = open_busy_room()
  expect tab.is_disabled("Undo")
  tab.click("Ask Adeyemi to finish at 14:04")
  tab.click("Undo")
  tab.click("Ask Adeyemi to finish at 14:04")
  open_tab("/").click("+1 min")
  expect tab.texts(css(".clock time")) == ["14:00"] and tab.is_disabled("Undo")
}

test "a double click takes one step, and not the next one too" {
  tab = open_busy_room()
  tab.click("+5 min")
  tab.double_click("Finish Rahman")
  expect tab.texts(css(".occupancy")) == ["7 of 8 tables in use"]
}

test "the board says why it won't yet ask a family that was shortened last time" {
  tab = open_busy_room()
  tab.click("Ask Adeyemi to finish at 14:04")
  tab.click("Check Sutton")

  // Only Begum's table is in a quiet corner, but Docherty's visit is still eligible.
  expect tab.count(css(".proposal")) == 0
  expect tab.is_visible(
    "Nobody is asked yet, since a family that wasn't shortened last time is still eligible."
  )
  tab.click("Why not the others?")
  expect tab.texts(css(".out-of-line li"))
    .has("Docherty Eligible, but those it suits have tables coming")
}

test "a party that runs out of time is sent home, and is owed its visit" {
  tab = open_busy_room()
  add_party(tab, "Ames", last_bus: "14:25")
  tab.click("+5 min")
  expect tab.is_visible("There's no time left for a visit. 1 h will be carried forward.")
  tab.click("Send Ames home")
  expect tab.texts(css(".finished .tag"))[0] == "Owed 1 h"
}

test "the board says when a visit is left alone because a party can wait" {
  tab = open_room_with_ames()
  wait(30m)
  expect tab.count(css(".can-wait")) == 0
  queue_party(tab, "Bell")
  expect tab.count(css(".proposal, .cannot-wait")) == 0
  expect tab.texts(css(".can-wait")) == ["Bell can wait, so Ames isn't asked to finish early."]
  expect tab.texts(css(".expected")) == ["Table 1, about 10:00"]
  tab.click("Why not the others?")
  expect tab.texts(css(".out-of-line li")) == ["Ames Eligible, but Bell can wait"]
}

test "a proposal and the record say who can't wait, and when the table goes to an earlier party" {
  tab = open_room_with_ames(policy: Policy { closes: 11 * 60 })
  wait(30m)
  for name in ["Bell", "Cole"] { queue_party(tab, name) }
  expect tab.texts(css(".proposal h3, .proposal p"))[..2] == [
    "Bell needs table 1",
    "As things stand, Cole would get no visit, and so can't wait. The table goes to Bell, who is ahead and couldn't wait if Cole had it.",
  ]
  expect tab.count(css(".can-wait")) == 0
  tab.click("Ask Ames to finish at 09:35")
  wait(5m)
  for label in ["Finish Ames", "Seat Bell at table 1"] { tab.click(label) }
  wait(30m)
  expect tab.is_visible("As things stand, Cole would get 25 min, and so can't wait.")
  tab.click("Ask Bell to finish at 10:10")
  wait(5m)
  for label in ["Finish Bell", "Seat Cole at table 1"] { tab.click(label) }
  wait(50m)
  for label in ["Finish Cole", "Close the day"] { tab.click(label) }
  expect tab.texts(css(".figures dd")) == ["3", "0", "2", "0", "1", "1 h", "0 min"]
  tab.click("Record")
  expect tab.texts(css(".what")).filter(line => line.contains("Asked")) == [
    "Ticket 2. Asked to finish at 10:10, so that ticket 3 can have table 1. As things stand, ticket 3 would get 25 min, and so can't wait. No other visit could make room.",
    "Ticket 1. Asked to finish at 09:35, so that ticket 2 can have table 1. As things stand, ticket 3 would get no visit, and so can't wait. The table goes to ticket 2, who is ahead and couldn't wait if ticket 3 had it. No other visit could make room.",
  ]
}

test "the board says when a visit is left alone because cutting it wouldn't help" {
  tab = open_room_with_ames(policy: Policy { closes: 10 * 60 + 40 }, tables: [Table(4), Table(4)])
  wait(20m)
  seat_party(tab, "Bell")
  wait(10m)
  for name in ["Cole", "Dunn"] { queue_party(tab, name) }
  expect tab.count(css(".proposal, .can-wait, .in-line li")) == 0
  expect tab.texts(css(".waiting:has(.cannot-wait) .name")) == ["Dunn"]
  expect tab.texts(css(".no-help"))
    == ["Shortening Ames wouldn't help Dunn, who would sit down no sooner."]
  expect tab.texts(css(".expected")) == ["Table 1, about 10:00", "Table 2, about 09:55"]
  tab.click("Why not the others?")
  expect tab.texts(css(".out-of-line li"))
    == ["Ames Eligible, but shortening it wouldn't help Dunn", "Bell Guaranteed to 09:50"]

  wait(20m)
  expect tab.is_visible("Ask Bell to finish at 09:55") and tab.count(css(".no-help")) == 0
  expect tab.texts(css(".in-line strong")) == ["Bell"]
}

test "the board says whom a cut would leave with no visit, while it proposes another" {
  tab = open_room_with_ames(policy: Policy { closes: 10 * 60 + 30 }, tables: [Table(4), Table(2)])
  wait(5m)
  seat_party(tab, "Bell")
  wait(40m)
  queue_party(tab, "Cole")
  queue_party(tab, "Dunn", size: 4)
  expect tab.texts(css(".waiting:has(.cannot-wait) .name")) == ["Cole"]
  expect tab.texts(css(".no-help"))
    == ["Shortening Ames wouldn't help, since it would leave Dunn with no visit."]
  expect tab.texts(css(".proposal p"))[0]
    == "As things stand, Cole would get 25 min, and so can't wait."
  expect tab.is_visible("Ask Bell to finish at 09:50")
    and tab.texts(css(".in-line strong")) == ["Bell"]
  expect tab.texts(css(".expected")) == ["Table 2, about 09:50", "Table 1, about 10:00"]
  tab.click("Why not the others?")
  expect tab.texts(css(".out-of-line li"))
    == ["Ames Eligible, but shortening it wouldn't help, since it would leave Dunn with no visit"]
}

test "a proposal and the record give the queue as the reason, when that's what decided" {
  tab = open_room_with_ames()
  wait(30m)
  for name in ["Bell", "Cole", "Dunn"] { queue_party(tab, name) }
  expect tab.texts(css(".proposal h3, .proposal p"))[..2] == [
    "Bell is next for table 1",
    "As things stand, Dunn would wait 2 h 30 min, and so can't wait. The table goes to Bell, who is ahead in the queue, and Dunn would still sit down sooner.",
  ]
  expect tab.texts(css(".expected"))
    == ["Table 1, about 09:35", "Table 1, about 10:10", "Table 1, about 10:45"]
  tab.click("Ask Ames to finish at 09:35")
  expect tab.texts(css(".tile .next")) == ["Next: Bell"]
  tab.click("Record")
  expect tab.texts(css(".what"))[0]
    == "Ticket 1. Asked to finish at 09:35, so that ticket 2 can have table 1. As things stand, ticket 4 would wait 2 h 30 min, and so can't wait. The table goes to ticket 2, who is ahead in the queue, and ticket 4 would still sit down sooner. No other visit could make room."
}

test "a party that faces no visit isn't said to sit down sooner" {
  tab = open_room_with_ames(policy: Policy { closes: 11 * 60 }, tables: [Table(4), Table(4)])
  seat_party(tab, "Bell")
  wait(30m)
  for name in ["Cole", "Dunn", "Egan"] { queue_party(tab, name) }
  expect tab.texts(css(".proposal p"))[0]
    == "As things stand, Egan would get no visit, and so can't wait. The table goes to Cole, who is ahead in the queue."
}

test "a full tie goes against the later arrival, unless its access needs spare it" {
  (is_quiet, asked, reason) = each(
    (
      false,
      "Bell",
      "This family is level with the next in line on every priority, and arrived later.",
    ),
    (true, "Ames", "Compared with the next in line, this family has no access needs."),
  )
  needs = quiet_if(is_quiet)
  tab = open_room_with_ames(tables: [Table(4), Table(4, features: needs)])
  queue_party(tab, "Bell", journey: 59, needs: needs)
  tab.click("Seat Bell at table 2")
  wait(30m)
  queue_party(tab, "Cole", last_bus: "10:30")
  expect tab.texts(css(".step button")) == ["Ask {asked} to finish at 09:35"]
  expect tab.texts(css(".proposal p"))[1]
    == "{asked} has had 30 min there, so the guarantee is met. {reason}"
}

test "a family that was shortened last time is asked as a last resort, and is told so" {
  set_time_limit(120s)
  tab = open_room_with_ames()
  wait(35m + 1s)
  choose_for(tab, "Ames", "Staff stopped the visit")
  tab.click("Close the day")
  wait(25m)
  tab.click("Open the day")
  seat_party(tab, "Ames")
  wait(54m)
  queue_party(tab, "Bell", last_bus: "11:45")
  expect tab.count(css(".proposal")) == 0
  wait(1m)
  reason = "This family was shortened last time, but no family that wasn't can make room."
  expect tab.has_text(css(".proposal"), reason)
  tab.click("Ask Ames to finish at 11:00")
  expect in_dialog(tab, "Ames", ".slip p").has("Why yours was chosen: {reason}")
  wait(5m)
  tab.click("Finish Ames")
  expect on_screen(tab, "Families", "tbody td")[..3] == ["Ames", "25 min", "2"]
}

test "each visit that isn't eligible, or is about to end, has its own reason" {
  tab = open_room_with_ames(tables: [Table(2), Table(2), Table(4)])
  for (name, table) in [("Bell", 2), ("Cole", 3)] {
    wait(15m)
    seat_party(tab, name, table: table)
  }

  wait(20m)
  queue_party(tab, "Dunn", size: 4)
  expect tab.texts(css(".standings p")) == ["Nobody can be asked just now."]
  tab.click("Why not the others?")
  expect tab.texts(css(".out-of-line li")) == [
    "Ames Ends at 10:00 anyway",
    "Bell Nobody waiting can use this table",
    "Cole Guaranteed to 10:00",
  ]
}

test "a party is called to its held table, though seating it at another by hand saves a cut" {
  tab = open_small_room(tables: [Table(4), Table(2), Table(4)])
  for (name, table) in [("Ames", 3), ("Bell", 2), ("Cole", 1)] {
    seat_party(tab, name, table: table)
  }

  wait(30m)
  queue_party(tab, "Dunn", last_bus: "10:30")
  tab.click("Ask Cole to finish at 09:35")
  wait(5m)
  tab.click("Finish Cole")
  choose_for(tab, "Bell", "They chose to leave")
  queue_party(tab, "Egan", size: 4, last_bus: "10:30")
  expect tab.texts(css(".step button")) == ["Seat Dunn at table 1", "Ask Ames to finish at 09:40"]
  choose_for(tab, "Dunn", "Seat at table 2")
  expect tab.texts(css(".step button")) == ["Seat Egan at table 1"]
}

test "a family that's told that it may stay can be asked again at once, for another party" {
  tab = open_room_with_ames()
  wait(30m)
  for (name, bus) in [("Bell", "10:20"), ("Cole", "10:30")] {
    queue_party(tab, name, last_bus: bus)
  }

  expect tab.texts(css(".proposal h3")) == ["Bell needs table 1"]
  tab.click("Ask Ames to finish at 09:35")
  wait(4m)
  choose_for(tab, "Bell", "They gave up waiting")
  expect tab.has_text(css(".toast"), "Tell Ames that they may stay.")
  expect tab.texts(css(".step button")) == ["Ask Ames to finish at 09:39"]
  expect tab.is_visible("As things stand, Cole would get 15 min, and so can't wait.")
}
