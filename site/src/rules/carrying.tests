// What a family takes home from a day: the minutes that it's owed, and its protection.
import ./board { Board, Change }
import ./board_fixtures {
  board_after_a_shortening, follow_advice, history_of, nine, open_board, open_next_day, saturday,
  welcome,
}
import ./clock { Minute }
import ./day_fixtures { no_waiting }
import ./history { History }
import ./party { Details }
import ./policy { Policy }
import ./refusal { Refusal }

test "closing the day settles with everyone who is still there" {
  var room = open_board(policy: no_waiting)
  welcome(edit room, "Ames")
  welcome(edit room, "Bell")
  follow_advice(edit room)
  room.advance(nine + 20)
  room.apply(:close_day)
  expect ["Ames", "Bell"].map(name => history_of(room, name).owed) == [40, 60]
  expect welcome(edit room, "Cole") fails Refusal.not_open
}

test "minutes are carried through several days, until all of them are made up" {
  var room = board_after_a_shortening()
  var owed = List<Int>()
  for week in 1..=5 {
    room.apply(:close_day)
    owed.push(history_of(room, "Ames").owed)
    open_next_day(edit room, date: saturday.plus_days(7 * week) else saturday)
    welcome(edit room, "Ames")

    // In the first of these weeks, the day is closed before they have a table.
    if week > 1 {
      for minute in [nine, nine + 120] { follow_advice(edit room, at: minute) }
    }
  }

  expect owed == [25, 85, 55, 25, 0]
}

test "a corrected time ends a visit now, and not before the minutes that it has had" {
  late_news: List<Change> = [
    :set_policy(Policy { closes: 4 * 60 }),
    :amend(1, Details { name: "Ames", size: 2, last_bus: nine + 56 }),
  ]

  for change in late_news {
    var room = open_board(policy: no_waiting)
    welcome(edit room, "Ames")
    follow_advice(edit room)
    room.advance(nine + 55)
    room.apply(change)
    follow_advice(edit room, at: nine + 58)
    expect room.day.outcomes.map(outcome => outcome.minutes()) == [55]
    expect history_of(room, "Ames").owed == 5
  }
}

test "a family keeps its protection if the day is closed just as it sits down" {
  var room = board_after_a_shortening()
  open_next_day(edit room)
  welcome(edit room, "Ames")
  follow_advice(edit room)
  room.apply(:close_day)
  expect history_of(room, "Ames")
    == History { owed: 85, times_shortened: 1, was_shortened_last: true }
}

// Ames was shortened once, is owed 30 minutes, and has just sat down, guaranteed for an hour.
fn board_with_a_protected_visit(last_bus: Minute? = none) -> Board {
  var room = open_board(policy: no_waiting)
  welcome(edit room, "Ames")
  follow_advice(edit room)
  room.advance(nine + 30)
  room.apply(:finish(1, :stopped))
  open_next_day(edit room)
  welcome(edit room, "Ames", last_bus: last_bus)
  follow_advice(edit room)
  room
}

// Returns what Ames takes home, if this change ends that visit after so many minutes.
fn protected_visit_ends(minutes: Int, change: Change, last_bus: Minute? = none) -> History {
  var room = board_with_a_protected_visit(last_bus: last_bus)
  room.advance(nine + minutes)
  room.apply(change)
  history_of(room, "Ames")
}

test "closing or the bus doesn't use up a family's protection inside its guarantee" {
  used_up = History { owed: 30, times_shortened: 1 }
  kept = History { ..used_up, was_shortened_last: true }
  expect protected_visit_ends(12, :close_day) == History { ..kept, owed: 78 }
  expect protected_visit_ends(59, :finish(1, :own_choice), last_bus: nine + 74)
    == History { ..kept, owed: 31 }
  expect protected_visit_ends(60, :close_day) == used_up
  expect protected_visit_ends(12, :finish(1, :own_choice)) == used_up
}
