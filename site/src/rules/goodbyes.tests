// What becomes of a notice and a held table, when things change during the goodbyes.
import ./advice
import ./board { Board }
import ./board_fixtures {
  board_after_a_shortening, follow_advice, nine, open_board, open_next_day, welcome,
}
import ./day_fixtures { no_waiting }
import ./line_up { Place }
import ./party { Details }
import ./policy { Policy }

test "a family isn't left saying goodbye for nobody after a mistyped closing time" {
  var room = open_board(policy: no_waiting)
  welcome(edit room, "Ames")
  welcome(edit room, "Bell")
  for minute in [nine, nine + 30] { follow_advice(edit room, at: minute) }
  room.apply(:set_policy(Policy { closes: 4 * 60 }))
  room.apply(:remove(2))
  room.apply(:set_policy(Policy {}))
  expect room.day.visits()[0].due(room.day.policy) == nine + 60
  expect room.record.last()?.topic == :reprieve
}

test "nobody is asked to finish while an empty table is held for a party that's out of time" {
  var room = open_board(policy: no_waiting)
  room.apply(:add_table)
  for (name, minute) in [("Ames", nine), ("Bell", nine + 6)] {
    welcome(edit room, name)
    follow_advice(edit room, at: minute)
  }

  // Table 1 is cleared for the Coles, who have to sit down by 09:35 because of their bus.
  welcome(edit room, "Cole", last_bus: nine + 60)
  follow_advice(edit room, at: nine + 30)
  welcome(edit room, "Diaz")
  room.advance(nine + 35)
  room.apply(:finish(1, :own_choice))
  room.advance(nine + 36)
  expect advice.steps(room.day) == [:send_home(3), :seat(Place { ticket: 4, table: 0 })]
}

// The Coles are saying goodbye for the Diazes, with ticket 3. So are the Ameses, who were shortened
// last week, for the Egans.
fn board_with_two_goodbyes() -> Board {
  var room = board_after_a_shortening()
  room.apply(:close_day)
  room.apply(:add_table)
  open_next_day(edit room)
  for (name, minute) in [("Ames", 0), ("Cole", 20), ("Diaz", 55), ("Egan", 55)] {
    welcome(edit room, name)
    follow_advice(edit room, at: nine + minute)
  }

  room
}

test "when only one of two families has to go after all, the one shortened last time stays" {
  var room = board_with_two_goodbyes()
  expect room.day.visits().map(visit => visit.due(room.day.policy)) == [nine + 60, nine + 60]
  room.advance(nine + 57)
  room.apply(:remove(3))
  expect room.day.visits().map(visit => visit.due(room.day.policy)) == [nine + 85, nine + 60]
  expect room.record[room.record.size - 2..].map(entry => entry.text) == [
    "Ticket 2. Still asked to finish, now so that ticket 4 can have table 2. That spares a family that was shortened last time.",
    "Ticket 1. May stay after all, since the table is no longer needed.",
  ]
  follow_advice(edit room, at: nine + 60)
  expect room.day.visits().map(visit => visit.party.details.name) == ["Ames", "Egan"]
}

test "the forecast knows who will stay once a table is added for one of two waiting parties" {
  var room = board_with_two_goodbyes()
  room.apply(:add_table)
  shortened = advice.forecast(room.day).filter(outcome => outcome.ending == :shortened)
  expect shortened.map(outcome => outcome.party.details.name) == ["Cole"]
}

test "a protected family still has to go if the other table wouldn't do" {
  var room = board_with_two_goodbyes()
  room.apply(:refit_table(0, 6, []))
  room.apply(:amend(4, Details { name: "Egan", size: 6 }))
  room.apply(:remove(3))
  expect room.day.visits().map(visit => visit.due(room.day.policy)) == [nine + 60, nine + 80]
}
