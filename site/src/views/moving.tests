// Moves a family from its dialog, and reads back each screen that has to follow.
import test_tabs { BrowserTab, css, open_tab, wait }
import ../rules/board { Board }
import ../rules/board_fixtures { open_board, welcome }
import ../rules/policy { Policy }
import ../rules/table { Table }
import ./driver {
  choose_for, in_dialog, on_screen, open_room_with_ames, open_small_room, queue_party, seat_party,
  store_room, today,
}

with test_tabs

const two_tables: List<Table> = [Table(4, features: [:quiet]), Table(4)]

fn move(tab: BrowserTab, name: Str, number: Int) { choose_for(tab, name, "Move to table {number}") }

// Reads Through the day's bars for Ames, each with the number of its row.
fn parts(tab: BrowserTab) -> List<Text> {
  var found = List<Text>()
  for row in 1..=2 {
    bars = `.lane[data-table="` + "{row}" + `"] .bar`
    for nth in 1..=tab.count(css(bars)) {
      label = tab.attribute(css("{bars}:nth-child({nth})"), "aria-label") else panic("no label")
      if label.strip_prefix("Ames, ") is some(times) { found.push("{row}: {times}") }
    }
  }

  found
}

// Ames has been at table 1 since 09:00, which is the time now.
fn expect_one_visit_at_two_tables(tab: BrowserTab) {
  wait(20m + 1s)
  expect in_dialog(tab, "Ames", ".moves button") == ["Move to table 2"]
  move(tab, "Ames", 2)
  expect tab.texts(css(".tile .who")) == ["Free", "Ames"]
  expect tab.texts(css(".tile .state")) == ["4 seats", "Guaranteed to 09:30"]
  expect in_dialog(tab, "Ames", "h3") == ["Your visit is due to end at 10:00."]
  expect on_screen(tab, "Record", ".when")[0] == "2027-03-01 09:20"
  expect on_screen(tab, "Record", "td strong")[0] == "Ames"
  expect on_screen(tab, "Record", ".what")[0].ends_with(". Moved from table 1 to table 2.")
  two_parts: List<Text> = ["1: 09:00 to 09:20, then moved", "2: 09:20 to 10:00"]
  expect parts(tab) == two_parts and tab.count(css(".bar.present")) == 1
  wait(40m)
  tab.click("Finish Ames")
  expect parts(tab) == two_parts
  tab.reload()
  expect parts(tab) == two_parts
  expect tab.texts(css(".finished small"))[0] == "Full visit"
  row = "tbody tr:has([aria-label='Erase Ames'])"
  expect on_screen(tab, "Families", "{row} .owed, {row} .past-visit") == ["–", "60"]
}

test "a family that moves has one visit, on the same terms" {
  expect_one_visit_at_two_tables(open_room_with_ames(tables: two_tables))
}

// The build before moves saved this at 09:00. Dunn had been stopped after 35 minutes at table 2.
const old_seated: Str = embed "../rules/old_saves/old_seated.json"

test "a board that was saved before there were moves opens as it was, and its family can move" {
  tab = open_small_room(tables: two_tables)
  tab.store(:unsent, "room", old_seated)
  expect tab.texts(css(".tile .who")) == ["Ames", "Free"] and parts(tab) == ["1: 09:00 to 10:00"]
  expect tab.attribute(css(".bar.past"), "aria-label") == "Dunn, 08:00 to 08:35, shortened"
  expect_one_visit_at_two_tables(tab)
  expect on_screen(tab, "Families", ".total") == ["The room owes 25 min to 1 family."]
}

test "a visit that goes there and back has three parts, and counts once in the day's figures" {
  tab = open_small_room(tables: two_tables)
  store_room(tab, room_that_owes_ames())
  tab.click("Open the day")
  seat_party(tab, "Ames", table: 1)
  wait(1s)
  for (pause, number) in [(10m, 2), (30m, 1)] {
    wait(pause)
    move(tab, "Ames", number)
    expect tab.count(css(".tile .shield")) == 1 and tab.is_visible("Guaranteed to 09:55")
    expect in_dialog(tab, "Ames", "h3") == ["Your visit is due to end at 10:25."]
  }

  wait(45m)
  for label in ["Finish Ames", "Close the day"] { tab.click(label) }
  expect parts(tab)
    == ["1: 09:00 to 09:10, then moved", "1: 09:40 to 10:25", "2: 09:10 to 09:40, then moved"]
  expect tab.texts(css(".figures dd")) == ["1", "1", "0", "0", "0", "0 min", "25 min"]
}

// On the day before, Ames was stopped after 35 minutes.
fn room_that_owes_ames() -> Board {
  var room = open_board(tables: two_tables, date: today(days_ahead: -1))
  welcome(edit room, "Ames", table: 1)
  room.advance(9 * 60 + 35)
  room.apply(:finish(1, :stopped))
  room.apply(:close_day)
  room
}

test "only the last part of a shortened visit is marked as shortened" {
  tab = open_room_with_ames(tables: two_tables)
  wait(20m + 1s)
  move(tab, "Ames", 2)
  wait(5m)
  for label in ["Ames", "Staff stopped the visit"] { tab.click(label) }
  expect parts(tab) == ["1: 09:00 to 09:20, then moved", "2: 09:20 to 09:25, shortened"]
  expect tab.count(css(".bar.cut")) == 1
}

test "a move frees the only quiet table, though the board doesn't suggest it" {
  tab = open_room_with_ames(tables: two_tables)
  wait(10m + 1s)
  queue_party(tab, "Bell", needs: [:quiet])
  expect tab.texts(css(".expected")) == ["Table 1, about 10:00"] and tab.count(css(".step")) == 0
  expect not tab.screen().lower_ascii().contains("move")
  move(tab, "Ames", 2)
  expect on_screen(tab, "Wall screen", ".call") == ["2 Ready now Table 1"]
  tab.click("Seat Bell at table 1")
  expect in_dialog(tab, "Bell", "h3") == ["Your visit is due to end at 10:10."]
  for name in ["Ames", "Bell"] { expect in_dialog(tab, name, ".moves button") == [] }
}

test "a proposal goes when its family is moved instead" {
  tab = open_room_with_ames(tables: two_tables)
  wait(30m + 1s)
  queue_party(tab, "Bell", needs: [:quiet], last_bus: "10:30")
  expect tab.texts(css(".step button")) == ["Ask Ames to finish at 09:35"]
  move(tab, "Ames", 2)
  expect tab.texts(css(".step button")) == ["Seat Bell at table 1"]
}

test "a party that was being called to the new table is called to the old one" {
  tab = open_room_with_ames(tables: two_tables)
  wait(20m + 1s)
  queue_party(tab, "Cole")
  expect tab.texts(css(".step button")) == ["Seat Cole at table 2"]
  move(tab, "Ames", 2)
  expect tab.texts(css(".step button")) == ["Seat Cole at table 1"]
  expect on_screen(tab, "Wall screen", ".call") == ["2 Ready now Table 1"]
  expect in_dialog(tab, "Cole", "h3") == ["Table 1 is ready for you."]
}

test "the offer goes when the family's time is up, and the dialog says why" {
  tab = open_room_with_ames(tables: two_tables, last_bus: "10:00")
  wait(44m + 1s)
  tab.click("Ames")
  expect tab.is_visible("Move to table 2")
  wait(1m)
  expect not tab.is_visible("Move to table 2")
  expect tab.is_visible("A family can't be moved once its time is up.")
}

test "a table that won't do is refused with the reason, and nothing changes" {
  tab = open_room_with_ames(tables: two_tables)
  for label in ["Ames", "Change details", "Quiet corner", "Save", "Close"] { tab.click(label) }
  saved = tab.stored(:unsent, "room")
  move(tab, "Ames", 2)
  expect tab.texts(css("dialog .alert"))
    == ["Not moved to table 2. The table must have enough seats and meet the party's needs."]
  expect tab.stored(:unsent, "room") == saved
}

// Ames was asked to finish at 09:35 for Bell. It's 09:32, and Ames has moved to table 2.
fn room_after_a_move_in_goodbyes() -> BrowserTab {
  tab = open_room_with_ames(policy: Policy { longest_wait: 0 }, tables: two_tables)
  wait(30m + 1s)
  queue_party(tab, "Bell", needs: [:quiet])
  tab.click("Ask Ames to finish at 09:35")
  wait(2m)
  move(tab, "Ames", 2)
  tab
}

test "a family that moves in its goodbyes is told that it may stay, and can't take the held table" {
  tab = room_after_a_move_in_goodbyes()
  expect tab.has_text(css(".toast"), "Tell Ames that they may stay.")
  expect tab.texts(css(".tile .state")) == ["4 seats", "Until 10:00"]
  move(tab, "Ames", 1)
  expect tab.texts(css("dialog .alert"))
    == ["Not moved to table 1. That table is held for another party."]
}

test "a family that moves in its goodbyes, and then goes when it was told to, is owed nothing" {
  tab = open_room_with_ames(tables: two_tables)
  wait(30m + 1s)
  queue_party(tab, "Bell", needs: [:quiet], last_bus: "10:30")
  tab.click("Ask Ames to finish at 09:35")
  wait(2m)
  move(tab, "Ames", 2)
  wait(3m)
  choose_for(tab, "Ames", "They chose to leave")
  expect in_dialog(tab, "Ames", ".slip h3, dialog .slip p")
    == ["You had 35 min today, from 09:00 to 09:35.", "There are no minutes to carry forward."]
  expect on_screen(tab, "Families", ".owed, .violet") == ["–"]
}

test "two desks that are about to move two families to one table can't both do it" {
  first = open_small_room(tables: two_tables)
  for label in ["Rules", "Add a table", "Today"] { first.click(label) }
  seat_party(first, "Ames", table: 1)
  seat_party(first, "Bell", table: 2)
  second = open_tab("/")
  second.click("Bell")
  expect second.texts(css(".moves button")) == ["Move to table 3"]
  move(first, "Ames", 3)
  expect second.texts(css(".moves button")) == ["Move to table 1"]
  second.click("Move to table 1")
  expect first.texts(css(".tile .who")) == ["Bell", "Free", "Ames"]
}

test "Undo takes a move back, and the minutes since then still count" {
  tab = open_room_with_ames(tables: two_tables)
  wait(20m + 1s)
  move(tab, "Ames", 2)
  wait(5m)
  tab.click("Undo")
  expect tab.texts(css(".tile .who")) == ["Ames", "Free"]
    and tab.texts(css(".tile .left")) == ["35"]
  expect in_dialog(tab, "Ames", "h3") == ["Your visit is due to end at 10:00."]
  expect not on_screen(tab, "Record", ".what").any(line => line.contains("Moved"))
  expect parts(tab) == ["1: 09:00 to 10:00"]
}

test "a move that let a family stay can be undone just until the extra time begins" {
  minutes = each(3, 4)
  tab = room_after_a_move_in_goodbyes()
  wait(1m * minutes)
  tab.click("Undo")
  expect tab.texts(css(".tile .who")).join(", ")
    == if minutes == 3 { "Ames, Free" } else { "Free, Ames" }
  expect tab.screen().contains("That can't be undone now") == (minutes == 4)
}
