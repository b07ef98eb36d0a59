// Moves seated families between tables, in small rooms.
import ./advice
import ./board { Board, Change }
import ./board_fixtures {
  board_with_ames, follow_advice, history_of, nine, open_next_day, place_for, welcome,
}
import ./clock
import ./day_fixtures { no_waiting }
import ./history { History }
import ./party { Details }
import ./policy { Policy }
import ./refusal { Refusal }
import ./shortening
import ./table { Table }

const two_tables: List<Table> = [Table(4, features: [:quiet]), Table(4)]

fn move(edit room: Board, name: Str, number: Int) {
  room.apply(:move(place_for(room, name, number)))
}

// Ames has just sat down at table 1, and was stopped after 35 minutes last time.
fn board_with_protected_ames(policy: Policy = Policy {}) -> Board {
  var room = board_with_ames(policy: policy, tables: two_tables)
  room.advance(nine + 35)
  room.apply(:finish(1, :stopped))
  open_next_day(edit room)
  welcome(edit room, "Ames", table: 1)
  room
}

// Says who is at each table and until when, and who it's held for.
fn floor(room: Board) -> List<Text> {
  room.day.tables.map(table => {
    held = if table.held_for is some(ticket) { ", held for {ticket}" } else { "" }
    visit = table.visit else return "Free{held}"
    "{visit.party.details.name} to {clock.time(visit.due(room.day.policy))}{held}"
  })
}

fn endings(room: Board) -> List<Text> {
  room.day.outcomes.map(it => {
    times = "{clock.time(it.started)} to {clock.time(it.ended)}"
    "{it.party.details.name} {times}, {it.ending.name}, owed {it.history.owed}"
  })
}

fn last_lines(room: Board, count: Int) -> List<Text> {
  room.record[room.record.size - count..].map(it => "{clock.time(it.at)} {it.family}: {it.text}")
}

test "a family that moves has the same visit, and the record has both tables" {
  var room = board_with_ames(tables: two_tables)
  room.advance(nine + 20)
  move(edit room, "Ames", 2)
  expect floor(room) == ["Free", "Ames to 10:00"]
  expect room.day.visits()[0].guarantee_ends() == nine + 30
  expect last_lines(room, 1) == ["09:20 Ames: Ticket 1. Moved from table 1 to table 2."]
  follow_advice(edit room, at: nine + 60)
  expect endings(room) == ["Ames 09:00 to 10:00, full, owed 0"]
  expect room.register.families.get("ames")?.visits.map(it => it.minutes) == [60]
}

test "a move in place of a proposal shortens nobody" {
  var room = board_with_ames(tables: two_tables)
  room.advance(nine + 30)
  welcome(edit room, "Bell", needs: [:quiet], last_bus: nine + 90)
  expect shortening.propose(room.day)?.ticket == 1
  move(edit room, "Ames", 2)
  expect advice.steps(room.day) == [:seat(place_for(room, "Bell", 1))]
  for minutes in 30..=75 { follow_advice(edit room, at: nine + minutes) }
  expect endings(room) == ["Ames 09:00 to 10:00, full, owed 0", "Bell 09:30 to 10:15, bus, owed 15"]
  expect history_of(room, "Ames") == History {}
}

test "protection and made-up minutes go with a family, there and back" {
  var room = board_with_protected_ames()
  for (minutes, number) in [(10, 2), (40, 1)] {
    room.advance(nine + minutes)
    move(edit room, "Ames", number)
    ames = room.day.tables[number - 1].visit else panic("Ames isn't there")
    expect ames.party.history.was_shortened_last
    expect (ames.guarantee_ends(), ames.due(room.day.policy)) == (nine + 55, nine + 85)
  }

  follow_advice(edit room, at: nine + 85)
  expect endings(room) == ["Ames 09:00 to 10:25, full, owed 0"]
}

test "a family may move in its last ten minutes, until its time is up" {
  minutes = each(40, 44, 45, 46)
  var room = board_with_ames(tables: two_tables, last_bus: nine + 60)
  room.advance(nine + minutes)
  if minutes < 45 {
    move(edit room, "Ames", 2)
    expect floor(room) == ["Free", "Ames to 09:45"]
  } else {
    expect move(edit room, "Ames", 2) fails Refusal.time_up
  }

  follow_advice(edit room, at: nine + 46)
  expect endings(room) == ["Ames 09:00 to 09:45, bus, owed 15"]
}

test "a move that can't be made gives its reason, and changes nothing" {
  var room = board_with_ames(tables: two_tables)
  for _ in 0..2 { room.apply(:add_table) }
  room.apply(:refit_table(3, 1, [:quiet]))
  room.apply(:amend(1, Details { name: "Ames", size: 2, needs: [:quiet] }))
  welcome(edit room, "Bell", table: 2)
  welcome(edit room, "Cole")
  before = copy room
  for number in [1, 2] {
    expect move(edit room, "Ames", number) fails Refusal.table_taken
  }

  for number in [3, 4] {
    expect move(edit room, "Ames", number) fails Refusal.table_unsuitable
  }

  expect move(edit room, "Ames", 5) fails Refusal.out_of_date
  expect move(edit room, "Cole", 3) fails Refusal.out_of_date
  expect room == before
}

// Ames was asked at 09:30 to finish for Bell, who needs the quiet table. It's now 09:32.
fn board_in_goodbyes() -> Board {
  var room = board_with_ames(policy: no_waiting, tables: two_tables)
  welcome(edit room, "Bell", needs: [:quiet])
  follow_advice(edit room, at: nine + 30)
  room.advance(nine + 32)
  room
}

test "a family that moves during its goodbyes may stay, and its old table stays held" {
  var room = board_in_goodbyes()
  expect floor(room) == ["Ames to 09:35, held for 2", "Free"]
  move(edit room, "Ames", 2)
  expect floor(room) == ["Free, held for 2", "Ames to 10:00"]
  expect last_lines(room, 2) == [
    "09:32 Ames: Ticket 1. Moved from table 1 to table 2.",
    "09:32 Ames: Ticket 1. May stay after all, since the table is no longer needed.",
  ]
  expect move(edit room, "Ames", 1) fails Refusal.table_held
  for minutes in [32, 60] { follow_advice(edit room, at: nine + minutes) }
  expect floor(room) == ["Bell to 10:32", "Free"] and history_of(room, "Ames") == History {}
}

test "a family can't be moved once its goodbyes are over" {
  var room = board_in_goodbyes()
  room.advance(nine + 35)
  expect move(edit room, "Ames", 2) fails Refusal.time_up
}

test "of two families in their goodbyes, the one shortened last time stays, whichever moves" {
  var room = board_with_protected_ames(policy: no_waiting)
  for (name, minutes) in [("Bell", 20), ("Cole", 55), ("Dunn", 55)] {
    room.advance(nine + minutes)
    welcome(edit room, name)
    follow_advice(edit room, at: nine + minutes)
  }

  room.apply(:add_table)
  expect floor(room) == ["Ames to 10:00, held for 4", "Bell to 10:00, held for 3", "Free"]
  (mover, expected) = each(
    ("Ames", "Free, held for 4; Bell to 10:00, held for 3; Ames to 10:25"),
    ("Bell", "Ames to 10:25; Free, held for 3; Bell to 10:00, held for 4"),
  )
  move(edit room, mover, 3)
  expect floor(room).join("; ") == expected
}

type Few = Int where 0 <= it <= 3

// One family is moved at random, or its room's closing time is changed. Another room has the same
// changes but no moves, and a list keeps the table that the family had at each minute.
test "moves change nothing but where each minute of a visit was spent" (
  turns: List<(Few, Few, Few?)>,
  is_stopped: Bool,
) {
  var room = board_with_protected_ames(), tables = List<Int>()
  room.apply(:add_table)
  var unmoved = copy room
  for (pause, target, closes_in) in turns {
    position = room.day.table_of(1) else panic("Ames has gone")
    tables.grow_by(4 * pause, position)
    now = min(room.day.now + 4 * pause, clock.last_minute)
    room.advance(now)
    unmoved.advance(now)
    _ = move(edit room, "Ames", target + 1) catch _ {}
    if closes_in is some(length) {
      change = Change.set_policy(Policy { closes: nine + 45 * length })
      room.apply(change)
      unmoved.apply(change)
    }
  }

  ending = Change.finish(1, if is_stopped { :stopped } else { :own_choice })
  room.apply(ending)
  unmoved.apply(ending)
  expect endings(room) == endings(unmoved) and room.register == unmoved.register
  outcome = room.day.outcomes[0]
  expect outcome.parts().flat_map(it => List.filled(it.ended - it.started, Int(it.table)))
    == tables[..outcome.minutes()]
}
