import test_tabs { BrowserTab, css, open_blank_tab, open_tab, wait }
import ./rules/board { change_for, lines_kept }
import ./rules/board_fixtures { follow_advice, open_board, welcome }
import ./rules/party { Details }
import ./rules/policy { Policy }
import ./rules/table { Table }
import ./views/driver {
  add_party, change_detail, change_time, choose_for, longest_wait, open_own_room,
  open_room_with_ames, queue_party, seat_party, store_room, today,
}

with test_tabs

test "a real day follows the device's clock, and outlasts a reload" {
  tab = open_own_room()
  expect tab.is_visible("Nobody is waiting. Add each family as it comes in.")
  change_time(tab, longest_wait, "59")
  add_party(tab, "Ames", size: 6)
  add_party(tab, "Bell", size: 5)
  for name in ["Ames", "Bell"] { tab.click("Check {name}") }
  tab.click("Seat Ames at table 4")
  wait(29m + 30s)
  expect tab.texts(css(".clock time")) == ["09:29"] and tab.count(css(".proposal")) == 0
  wait(1m)
  tab.reload()
  expect tab.is_visible("Ask Ames to finish at 09:35")
}

test "the real room and the practice one are kept apart" {
  tab = open_own_room()
  add_party(tab, "Price")
  expect tab.texts(css(".waiting .violet")) == []
  tab.click("Go to the practice day")
  expect tab.is_disabled("Undo") and tab.count(css(".waiting")) == 5
  tab.click("Start again")
  tab.click("Use my own room")
  expect tab.texts(css(".waiting .name")) == ["Price"]
}

test "a day can't open after its closing time" {
  tab = open_tab("/")
  tab.click("Use my own room")
  tab.type("The room closes at", "08:30")
  tab.click("Open the day")
  expect tab.is_visible("The room closes too soon for another visit.")
}

test "a day that was left open overnight is closed without losing anyone's minutes" {
  first = open_own_room()
  add_party(first, "Ames", last_bus: "09:55")
  first.click("Check Ames")
  first.click("Seat Ames at table 2")
  first.close()
  wait(24h)

  tab = open_tab("/")
  expect tab.has_text(css(".stale"), "Close that day to open today's.")
  tab.click("Close the day")
  tab.click("Close it")
  tab.click("Open the day")
  add_party(tab, "Ames")
  expect tab.texts(css(".waiting .violet")) == ["Owed 20 min"]
}

test "two desks that enter the same family at once get one ticket between them" {
  first = open_own_room()
  second = open_tab("/")
  second.click("New arrival")
  second.type("People", "2")
  second.type("Journey, in minutes", "30")
  second.type("Family name", "Ames")
  add_party(first, "Ames")
  second.press("enter")
  expect second.is_visible("That family is already here today.")
  expect second.texts(css(".waiting .name")) == ["Ames"]
}

test "a saved board that overfills a table isn't trusted" {
  tab = open_own_room()
  add_party(tab, "Ames")
  tab.click("Check Ames")
  tab.click("Seat Ames at table 2")
  saved = tab.stored(:unsent, "room") else panic("the board wasn't saved")
  tab.store(:unsent, "room", saved.replace(`"size":2`, `"size":3`))
  expect tab.is_visible("What this browser had saved can't be read, so the room is shown empty.")
}

test "what was begun on the practice board never lands on the real one" {
  real = open_own_room()
  add_party(real, "Ames")
  real.click("Go to the practice day")
  closing = open_tab("/")
  closing.click("Close the day")
  reading = open_tab("/")
  reading.click("Campbell")

  real.click("Use my own room")
  closing.click("Close it")
  expect real.texts(css(".waiting .name")) == ["Ames"]
  expect not reading.is_visible(css("dialog"))
}

// Twenty tables and sixty parties, with a full record behind them.
fn large_room() -> Board {
  var room = Board(today(), Policy {}, List.filled_by(20, at => Table(2 + at % 5)))
  for _ in 0..lines_kept { room.apply(:refit_table(0, 2, [])) }
  room.apply(:open_day(today(), 9 * 60, 17 * 60))
  for ticket in 1..=60 {
    size = if ticket == 60 { 12 } else { 1 + ticket % 6 }
    room.apply(:arrive(Details { name: "Family {ticket}", size, journey: 3 * ticket }))
    if ticket > 5 { room.apply(:check(ticket)) }
  }

  room
}

test "a large room gives every party an expected time" {
  set_time_limit(120s)
  tab = open_own_room()
  store_room(tab, large_room())
  for ticket in 1..=5 { tab.click("Check Family {ticket}") }
  expected = tab.texts(css(".expected"))
  expect expected.size == 60 and expected.count(it => it == "No table expected today") == 1
}

// Each of the usual eight tables has had its guarantee, and the last two arrivals aren't checked.
fn crowded_room(waiting: Int) -> Board {
  var room = practice.empty_room(today())
  room.apply(:open_day(today(), 8 * 60 + 30, 17 * 60))
  for ticket in 1..=8 + waiting {
    size = if ticket <= 8 { 2 } else { 1 + ticket % 5 }
    last_bus = if ticket % 3 == 0 { some(11 * 60 + 5 * ticket) } else { none }
    room.apply(:arrive(Details { name: "Family {ticket}", size, journey: 3 * ticket, last_bus }))
    if ticket <= 6 + waiting { room.apply(:check(ticket)) }
    if ticket <= 8 { room.apply(change_for(advice.steps(room.day)[0])) }
  }

  room
}

// `stet profile` times these clicks, which may take half a second and two seconds.
test "a crowded room of eight tables has a forecast for thirty who are waiting, and for sixty" {
  set_time_limit(120s)
  tab = open_own_room()
  for waiting in [30, 60] {
    store_room(tab, crowded_room(waiting))
    for ticket in 7 + waiting..=8 + waiting { tab.click("Check Family {ticket}") }
    expect tab.count(css(".checked .expected")) == waiting and tab.count(css(".proposal")) == 1
  }
}

test "the clock is the device's own, and not UTC" {
  tab = open_blank_tab()
  tab.set_time_zone("Asia/Kolkata")
  tab.visit("/")
  tab.click("Use my own room")
  expect tab.texts(css(".clock time")) == ["14:30"]
}

// Ames was asked to finish at 09:35 for Bell. It's 09:32, and Bell has been taken off the board.
fn room_after_a_reprieve() -> BrowserTab {
  tab = open_room_with_ames(policy: Policy { longest_wait: 0 })
  wait(30m)
  queue_party(tab, "Bell")
  tab.click("Ask Ames to finish at 09:35")
  wait(2m)
  choose_for(tab, "Bell", "Take off the board")
  tab
}

test "Undo brings back a notice that hasn't run out" {
  tab = room_after_a_reprieve()
  wait(2m)
  tab.click("Undo")
  expect tab.texts(css(".waiting .name")) == ["Bell"]
  expect tab.texts(css(".tile .state")) == ["Goodbyes to 09:35"]
}

test "Undo doesn't owe a family minutes that it sat through" {
  tab = room_after_a_reprieve()
  wait(23m)
  saved = tab.stored(:unsent, "room")

  // The step stays where it is, so a second try doesn't reach the one before it.
  for _ in 0..2 {
    tab.click("Undo")
    expect tab.stored(:unsent, "room") == saved
  }

  expect tab.screen().contains(
    "That can't be undone now, because minutes that a seated family has had would stop counting."
  )
  wait(5m + 1s)
  tab.click("Finish Ames")
  tab.click("Families")
  expect tab.texts(css(".owed, .past-visit")) == ["–", "60"] and tab.count(css(".violet")) == 0
}

test "an old step can still be undone, even one that seated a family" {
  tab = open_own_room()
  seat_party(tab, "Ames")
  add_party(tab, "Bell")
  wait(20m)
  for _ in 0..2 { tab.click("Undo") }
  expect tab.texts(css(".waiting .name")) == ["Ames"]
}

type Cut = notice | bus | closing

// Ames sat down at 08:28, and is due to finish at 09:03 for this cause.
fn room_with_a_cut_visit(cut: Cut) -> Board {
  var room = open_board(policy: Policy { longest_wait: 0 }, date: today(), opens: 8 * 60 + 28)
  welcome(edit room, "Ames", table: 1)
  room.advance(8 * 60 + 58)
  match cut {
    :notice => {
      welcome(edit room, "Bell")
      follow_advice(edit room)
    }
    :bus => room.apply(:amend(1, Details { name: "Ames", size: 2, last_bus: 9 * 60 + 18 }))
    :closing => room.apply(:set_policy(Policy { closes: 9 * 60 + 3 }))
  }

  room
}

test "whatever let a family stay, it can be undone just until the extra time begins" {
  (cut, minutes) = (each(Cut.notice, :bus, :closing), each(2, 3, 4))
  tab = open_own_room()
  store_room(tab, room_with_a_cut_visit(cut))
  match cut {
    :notice => choose_for(tab, "Bell", "They gave up waiting")
    :bus => change_detail(tab, "Ames", "Last bus, if any", "12:00")
    :closing => change_time(tab, "Closing time", "12:00")
  }

  wait(1m * minutes)
  tab.click("Undo")

  saved = (try read(try tab.stored(:unsent, "room"))).day
  ames = saved.visits()[0]
  expect ames.end(9 * 60 + minutes, saved.policy, :own_choice).minutes() == 32 + minutes
  expect ames.due(saved.policy) == 9 * 60 + if minutes <= 3 { 3 } else { 28 }
}
