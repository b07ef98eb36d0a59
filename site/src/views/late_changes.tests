// Changes the rules or a family's details around the time that its visit is due to end.
import test_tabs { BrowserTab, css, wait }
import ../rules/board_fixtures { open_board, welcome }
import ../rules/policy { Policy }
import ./driver {
  change_detail, change_time, open_own_room, open_room_with_ames, store_room, today,
}

with test_tabs

// A test's clock starts at 09:00, so this is a room that closes at 09:20, `days_ago`.
fn room_closing_on_ames(days_ago: Int = 0) -> BrowserTab {
  var room = open_board(policy: Policy { closes: 9 * 60 + 20 }, date: today(days_ahead: -days_ago))
  welcome(edit room, "Ames", table: 1)
  tab = open_own_room()
  store_room(tab, room)
  tab
}

// Finishes Ames, and returns what the record says of that.
fn finish_ames(tab: BrowserTab) -> Text {
  for label in ["Finish Ames", "Record"] { tab.click(label) }
  tab.texts(css(".what"))[0]
}

test "a later closing time doesn't lengthen a visit that closing has ended" {
  (days_ago, minutes, is_reloaded) = each((0, 21, false), (0, 35, true), (1, 0, true))
  tab = room_closing_on_ames(days_ago: days_ago)
  wait(1m * minutes + 1s)
  change_time(tab, "Closing time", "17:00")
  if is_reloaded { tab.reload() }
  expect tab.texts(css(".tile .state")) == ["Time is up"]
  tab.click("Ames")
  expect tab.texts(css(".slip p")).last()
    == "The room closed at 09:20. Any minutes that you lose are carried forward."
  tab.click("Close")
  expect finish_ames(tab) == "Ticket 1. Room closed, after 20 min. 40 min carried forward."
}

test "a visit can be lengthened in the minute that it's due to end" {
  tab = room_closing_on_ames()
  wait(20m + 1s)
  change_time(tab, "Closing time", "17:00")
  wait(40m)
  expect finish_ames(tab) == "Ticket 1. Full visit, after 1 h. Nothing is owed."
}

test "a later bus or a shorter walk doesn't lengthen a visit that the bus has ended" {
  tab = open_room_with_ames()
  change_detail(tab, "Ames", "Last bus, if any", "09:45")
  wait(50m + 1s)
  match each("later", "cleared", "walk") {
    "later" => change_detail(tab, "Ames", "Last bus, if any", "12:00")
    "cleared" => change_detail(tab, "Ames", "Last bus, if any", "")
    else => change_time(tab, "Walk to the bus From the table to the stop.", "0")
  }

  expect finish_ames(tab) == "Ticket 1. Left for the bus, after 30 min. 30 min carried forward."
}

test "Undo takes back a mistaken closing time, after the visit that it ended" {
  tab = open_room_with_ames()
  wait(10m + 1s)
  change_time(tab, "Closing time", "04:00")
  wait(5m)
  tab.click("Undo")
  wait(45m)
  expect finish_ames(tab) == "Ticket 1. Full visit, after 1 h. Nothing is owed."
}
