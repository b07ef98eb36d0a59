// Helpers for tests that go through `Board.apply`, as the page does. Parties go by name, tables are
// numbered from 1 as they are in the room, and a day opens at 09:00. A test of one rule, which
// needs neither the register nor the record, can use day_fixtures.tests instead.
import time { Date }
import ./advice
import ./board { Board, change_for }
import ./clock { Minute }
import ./day_fixtures { no_waiting }
import ./history { History }
import ./line_up { Place }
import ./party { Details, Headcount, Need }
import ./policy { Policy }
import ./table { Table }

pub const nine = 9 * 60
pub const saturday = Date { year: 2027, month: 1, day: 9 }
pub const next_saturday = Date { year: 2027, month: 1, day: 16 }

// Opens a new board's first day, with nobody in the room.
pub fn open_board(
  policy: Policy = Policy {},
  tables: List<Table> = [Table(4)],
  date: Date = saturday,
  opens: Minute = nine,
) -> Board {
  var room = Board(date, policy, tables)
  room.apply(:open_day(date, opens, policy.closes))
  room
}

// Opens a new board's first day, and seats Ames at table 1.
pub fn board_with_ames(
  policy: Policy = Policy {},
  tables: List<Table> = [Table(4)],
  last_bus: Minute? = none,
) -> Board {
  var room = open_board(policy: policy, tables: tables)
  welcome(edit room, "Ames", last_bus: last_bus, table: 1)
  room
}

// Ames was shortened at 09:35 for Bell, who has just sat down. Ames is owed 25 min.
pub fn board_after_a_shortening() -> Board {
  var room = board_with_ames(policy: no_waiting)
  welcome(edit room, "Bell")
  for minute in [nine + 30, nine + 35] { follow_advice(edit room, at: minute) }
  room
}

// Closes the day if it's open, and opens another.
pub fn open_next_day(edit room: Board, date: Date = next_saturday) {
  if room.is_open { room.apply(:close_day) }
  room.apply(:open_day(date, nine, room.day.policy.closes))
}

// Enters a party and checks it. If it's given a table, it's seated there by hand.
pub fn welcome(
  edit room: Board,
  name: Str,
  size: Headcount = 2,
  needs: List<Need> = [],
  last_bus: Minute? = none,
  table: Int? = none,
) {
  room.apply(:arrive(Details { name, size, needs, journey: 30, last_bus }))
  ticket = room.day.waiting[room.day.waiting.size - 1].ticket
  room.apply(:check(ticket))
  if table is some(number) { room.apply(:seat(Place { ticket, table: number - 1 })) }
}

pub fn place_for(room: Board, name: Str, table: Int) -> Place {
  party = room.day.present().first_where(it => it.details.name == name) else panic("who's that?")
  Place { ticket: party.ticket, table: table - 1 }
}

// Takes each step of Do now from the top, after moving the clock straight to `at` if that's given.
pub fn follow_advice(edit room: Board, at: Minute? = none) {
  if at is some(minute) { room.advance(minute) }
  while advice.steps(room.day).first() is some(step) { room.apply(change_for(step)) }
}

// Follows the advice at each minute before this one, whose own advice is still to be taken.
pub fn run_until(edit room: Board, minute: Minute) {
  while room.day.now < minute {
    follow_advice(edit room)
    room.advance(room.day.now + 1)
  }
}

// Returns what the register has for the family with this name.
pub fn history_of(room: Board, name: Str) -> History {
  room.register.history_at(room.family_of(name))
}

pub fn names_in_turn(room: Board) -> Text {
  line_up.queue(room.day).map(party => party.details.name).join(", ")
}

// Plays the day out, which has to go as it was forecast.
pub fn visits_played_out(take room: Board) -> List<Text> {
  forecast = advice.forecast(room.day)
  run_until(edit room, room.day.policy.closes + 1)
  expect room.day.outcomes == forecast
  forecast.map(
    it => "{it.party.details.name} {clock.time(it.started)}-{clock.time(it.ended)}, owed {it.history.owed}"
  )
}
