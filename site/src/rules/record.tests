// The lines that each change writes in the record.
import ./board { Entry, lines_kept }
import ./board_fixtures { board_after_a_shortening, next_saturday, open_board, welcome }
import ./clock
import ./day_fixtures { no_waiting }
import ./line_up { Place }
import ./party { Details }

test "each decision is recorded, with its reason" {
  lines = board_after_a_shortening().record.filter(entry => entry.family == "Ames")
  expect lines.map(entry => "{clock.time(entry.at)} {entry.text}") == [
    "09:00 Ticket 1. Arrived: 2 people, 30 min journey.",
    "09:00 Ticket 1. Checked, and waiting for a table.",
    "09:00 Ticket 1. Seated at table 1, guaranteed until 09:30.",
    "09:30 Ticket 1. Asked to finish at 09:35, so that ticket 2 can have table 1. As things stand, ticket 2 would wait 1 h, and so can't wait. No other visit could make room.",
    "09:35 Ticket 1. Shortened, after 35 min. 25 min carried forward.",
  ]
}

test "a seating that the board didn't advise is recorded as the coordinator's choice" {
  var room = open_board(policy: no_waiting)
  welcome(edit room, "Ames")
  welcome(edit room, "Bell")
  room.apply(:seat(Place { ticket: 2, table: 0 }))
  expect room.record.last()?.text
    == "Ticket 2. Seated at table 1 by the coordinator's own choice, guaranteed until 09:30."
}

test "the record keeps its latest lines" {
  var room = open_board(policy: no_waiting)
  for _ in 0..lines_kept { room.apply(:refit_table(0, 4, [])) }
  expect room.record.size == lines_kept and room.record[0].text == "Table 1 now has 4 seats."
}

test "a change between visiting days is recorded when it was made" {
  var room = open_board(policy: no_waiting)
  room.apply(:close_day)
  room.catch_up(next_saturday, 9 * 60)
  room.apply(:add_table)
  expect room.record.last()
    == Entry { date: next_saturday, at: 9 * 60, topic: :room, family: "", text: "Table 2 added." }
}

test "a correction moves neither a longer ticket's lines, nor those of the family's giving up" {
  var room = open_board(policy: no_waiting)
  welcome(edit room, "Ames")
  room.apply(:send_home(1))
  welcome(edit room, "Ames")
  for ticket in 3..=20 { welcome(edit room, "Family {ticket}") }
  room.apply(:amend(2, Details { name: "Dunn", size: 2 }))
  expect ["Ames", "Dunn", "Family 20"].map(name => room.record.count(entry => entry.family == name))
    == [3, 3, 2]
}
