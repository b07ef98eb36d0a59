// Which families go ahead in the queue, for having had no visit last time.
import ./board { Board, Change }
import ./board_fixtures {
  board_with_ames, names_in_turn, nine, open_board, open_next_day, run_until, visits_played_out,
  welcome,
}
import ./day_fixtures { no_waiting }
import ./party { Details }
import ./policy { Policy }

// Opens a day after one on which this family had no visit.
fn board_after_no_visit(name: Str) -> Board {
  var room = open_board(policy: no_waiting)
  welcome(edit room, name)
  open_next_day(edit room)
  room
}

test "giving up today, or being taken off, neither earns the first place nor loses it" {
  (went_without, in_turn) = each(("Cole", "Egan, Bell"), ("Bell", "Bell, Egan"))
  var room = board_after_no_visit(went_without)
  room.advance(nine + 5)
  welcome(edit room, "Bell")
  room.apply(each(Change.send_home(1), Change.remove(1)))
  for (name, minute) in [("Egan", nine + 6), ("Bell", nine + 7)] {
    room.advance(minute)
    welcome(edit room, name)
  }

  expect names_in_turn(room) == in_turn
}

test "a corrected name brings its own family's place in the queue" {
  var room = board_after_no_visit("Cole")
  for name in ["Bell", "Coel"] { welcome(edit room, name) }
  room.apply(:amend(2, Details { name: "Cole", size: 2 }))
  expect names_in_turn(room) == "Cole, Bell"
  room.apply(:amend(2, Details { name: "Dunn", size: 2 }))
  expect names_in_turn(room) == "Bell, Dunn"
}

test "no visit last time goes after a close bus, and sits down before an earlier arrival" {
  var room = board_with_ames(policy: Policy { longest_wait: 240 })
  welcome(edit room, "Cole")
  room.apply(:finish(1, :own_choice))
  open_next_day(edit room)
  welcome(edit room, "Ames", table: 1)
  for (name, minute) in [("Bell", nine + 5), ("Cole", nine + 10)] {
    run_until(edit room, minute)
    welcome(edit room, name)
  }

  expect visits_played_out(room)
    == ["Ames 09:00-10:00, owed 0", "Cole 10:00-11:30, owed 30", "Bell 11:30-12:30, owed 0"]
  run_until(edit room, nine + 15)
  welcome(edit room, "Dunn", last_bus: 10 * 60 + 30)
  expect names_in_turn(room) == "Dunn, Cole, Bell"
}
