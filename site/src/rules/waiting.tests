// Plays small days in which a party can or can't wait, taking all of the board's advice.
import ./advice
import ./board { Board, change_for }
import ./board_fixtures {
  board_with_ames, follow_advice, history_of, nine, open_board, open_next_day, run_until, saturday,
  visits_played_out, welcome,
}
import ./clock { Minute }
import ./line_up { Place }
import ./look_ahead { Hardship, hardship_for, look_ahead_of }
import ./party { Details }
import ./policy { Policy }
import ./practice
import ./shortening { NamedParty }
import ./table { Table }

// Lists where and when each waiting party is expected to sit down, in order of arrival.
fn seatings(room: Board) -> List<Text> {
  forecast = advice.forecast(room.day)
  room.day.waiting
    .flat_map(party => forecast.filter(it => it.party.ticket == party.ticket))
    .map(it => "{it.party.details.name} {(it.table else -1) + 1} {clock.time(it.started)}")
}

// Returns the ticket that's asked to finish, the holder's ticket, and the named party.
fn proposed(room: Board) -> (Int, Int, NamedParty)? {
  shortening.propose(room.day).map(it => (it.ticket, it.holder_ticket, it.named))
}

// Lists what each waiting party is told that it would face, in order of arrival.
fn hardships(room: Board) -> List<Hardship?> {
  look_ahead = look_ahead_of(room.day)
  room.day.waiting.map(party => hardship_for(party.ticket, look_ahead))
}

test "no visit is shortened for a party that can wait" {
  var room = board_with_ames(policy: each(Policy {}, Policy { longest_wait: 30 }))
  run_until(edit room, nine + 30)
  welcome(edit room, "Bell")
  expect proposed(room) is none
  expect visits_played_out(room) == ["Ames 09:00-10:00, owed 0", "Bell 10:00-11:00, owed 0"]
}

test "a visit is shortened for a party that would wait a minute too long" {
  var room = board_with_ames(policy: Policy { longest_wait: 29 })
  run_until(edit room, nine + 30)
  welcome(edit room, "Bell")
  expect proposed(room) == (1, 2, NamedParty { ticket: 2, hardship: :long_wait(30) })
  expect visits_played_out(room) == ["Ames 09:00-09:35, owed 25", "Bell 09:35-10:35, owed 0"]
  run_until(edit room, nine + 36)
  expect history_of(room, "Ames").was_shortened_last
}

test "a party that would get the room's guaranteed minutes can wait, even if it's owed more" {
  owed = each(0, 30)
  var room = board_with_ames()
  if owed > 0 {
    room.apply(:finish(1, :own_choice))
    welcome(edit room, "Bell", last_bus: nine + 45)
    run_until(edit room, nine + 31)
    open_next_day(edit room)
    welcome(edit room, "Ames", table: 1)
  }

  run_until(edit room, nine + 30)
  welcome(edit room, "Bell", last_bus: 10 * 60 + 45)
  expect room.day.waiting[0].history.owed == owed and proposed(room) is none
  expect visits_played_out(room)
    == ["Ames 09:00-10:00, owed 0", "Bell 10:00-10:30, owed {owed + 30}"]
}

test "a visit is shortened for a party that would get less, and isn't let off by the look ahead" {
  var room = board_with_ames()
  run_until(edit room, nine + 30)
  welcome(edit room, "Bell", last_bus: 10 * 60 + 44)
  expect proposed(room) == (1, 2, NamedParty { ticket: 2, hardship: :few_minutes(29) })
  expect visits_played_out(room) == ["Ames 09:00-09:35, owed 25", "Bell 09:35-10:29, owed 6"]
  run_until(edit room, nine + 32)
  room.apply(:amend(2, Details { name: "Bell", size: 2 }))
  expect visits_played_out(room) == ["Ames 09:00-09:35, owed 25", "Bell 09:35-10:35, owed 0"]
}

test "the table goes to an earlier party that would otherwise be left unable to wait" {
  var room = board_with_ames(policy: Policy { closes: 11 * 60 })
  run_until(edit room, nine + 30)
  for name in ["Bell", "Cole"] { welcome(edit room, name) }
  expect proposed(room) == (1, 2, NamedParty { ticket: 3, hardship: :no_visit })
  run_until(edit room, 10 * 60 + 5)
  expect proposed(room) == (2, 3, NamedParty { ticket: 3, hardship: :few_minutes(25) })
  expect visits_played_out(room)
    == ["Ames 09:00-09:35, owed 25", "Bell 09:35-10:10, owed 25", "Cole 10:10-11:00, owed 10"]
}

test "the table doesn't go to an earlier party that could still wait" {
  var room = board_with_ames(policy: Policy { closes: 10 * 60 + 30 }, tables: [Table(2), Table(6)])
  run_until(edit room, nine + 5)
  welcome(edit room, "Bell", size: 6)
  run_until(edit room, nine + 35)
  welcome(edit room, "Cole")
  welcome(edit room, "Dunn", size: 6)
  expect proposed(room) == (2, 4, NamedParty { ticket: 4, hardship: :few_minutes(25) })
  expect visits_played_out(room) == [
    "Bell 09:05-09:40, owed 25",
    "Ames 09:00-10:00, owed 0",
    "Cole 10:00-10:30, owed 30",
    "Dunn 09:40-10:30, owed 10",
  ]
}

test "a visit isn't cut if the party that can't wait would sit down no sooner" {
  var room = board_with_ames(policy: Policy { closes: 10 * 60 + 40 }, tables: [Table(4), Table(4)])
  run_until(edit room, nine + 20)
  welcome(edit room, "Bell")
  run_until(edit room, nine + 30)
  for name in ["Cole", "Dunn"] { welcome(edit room, name) }
  expect proposed(room) is none
  run_until(edit room, nine + 50)
  expect proposed(room) == (2, 4, NamedParty { ticket: 4, hardship: :few_minutes(20) })
  expect visits_played_out(room) == [
    "Bell 09:20-09:55, owed 25",
    "Ames 09:00-10:00, owed 0",
    "Cole 10:00-10:40, owed 20",
    "Dunn 09:55-10:40, owed 15",
  ]
}

test "a visit is cut for a party that faces no visit, though it takes a second cut to seat it" {
  var room = board_with_ames(policy: Policy { closes: 10 * 60 + 40 })
  run_until(edit room, nine + 30)
  for name in ["Bell", "Cole"] { welcome(edit room, name) }
  expect proposed(room) == (1, 2, NamedParty { ticket: 3, hardship: :no_visit })
  follow_advice(edit room)
  expect hardship_for(3, look_ahead_of(room.day)) == :no_visit
  expect visits_played_out(room)
    == ["Ames 09:00-09:35, owed 25", "Bell 09:35-10:10, owed 25", "Cole 10:10-10:40, owed 30"]
}

test "among parties that are all alike, a table is held for the first in the queue" {
  var room = practice.empty_room(saturday)
  open_next_day(edit room)
  for ticket in 1..=8 { welcome(edit room, "Family {ticket}") }
  run_until(edit room, nine + 30)
  for ticket in 9..=25 { welcome(edit room, "Family {ticket}") }
  expect proposed(room) == (8, 9, NamedParty { ticket: 25, hardship: :long_wait(150) })
  follow_advice(edit room)
  expect room.day.tables.filter_map(table => table.held_for) == [9]
}

test "the first in the queue has the table, though the next would then sit down later" {
  var room = board_with_ames()
  run_until(edit room, nine + 30)
  for name in ["Bell", "Cole", "Dunn"] { welcome(edit room, name) }
  expect proposed(room) == (1, 2, NamedParty { ticket: 4, hardship: :long_wait(150) })
  expect visits_played_out(room) == [
    "Ames 09:00-09:35, owed 25",
    "Bell 09:35-10:10, owed 25",
    "Cole 10:10-10:45, owed 25",
    "Dunn 10:45-11:45, owed 0",
  ]
}

test "a notice stands if the party that can't wait leaves, while the table is still needed" {
  var room = board_with_ames()
  run_until(edit room, nine + 30)
  for name in ["Bell", "Cole", "Dunn"] { welcome(edit room, name) }
  run_until(edit room, nine + 32)
  room.apply(:remove(4))
  expect visits_played_out(room)[..2] == ["Ames 09:00-09:35, owed 25", "Bell 09:35-10:35, owed 0"]
}

test "a second cut waits until it would help" {
  var room = board_with_ames(policy: Policy { closes: 11 * 60 }, tables: [Table(4), Table(4)])
  welcome(edit room, "Bell")
  run_until(edit room, nine + 30)
  for name in ["Cole", "Dunn", "Egan"] { welcome(edit room, name) }
  expect proposed(room) == (2, 3, NamedParty { ticket: 5, hardship: :no_visit })
  room.apply(change_for(advice.steps(room.day)[0]))
  expect proposed(room) is none
  expect hardship_for(5, look_ahead_of(room.day)) == :few_minutes(25)
  run_until(edit room, 10 * 60 + 5)
  expect proposed(room) == (3, 5, NamedParty { ticket: 5, hardship: :few_minutes(25) })
  expect visits_played_out(room) == [
    "Bell 09:00-09:35, owed 25",
    "Ames 09:00-10:00, owed 0",
    "Cole 09:35-10:10, owed 25",
    "Dunn 10:00-11:00, owed 0",
    "Egan 10:10-11:00, owed 10",
  ]
}

test "a party is passed over if its having the table would set others back" {
  var room = board_with_ames(tables: [Table(2), Table(6)])
  welcome(edit room, "Bell", size: 6)
  run_until(edit room, nine + 30)
  welcome(edit room, "Cole")
  for name in ["Dunn", "Egan", "Fox"] { welcome(edit room, name, size: 6) }
  expect proposed(room) == (2, 4, NamedParty { ticket: 6, hardship: :long_wait(150) })
  expect shortening.propose(room.day)?.neediest_ticket == 5
  expect advice.forecast(room.day)
      .filter(it => it.party.ticket == 3)
      .map(it => (it.table, it.started))
    == [(some(0), 10 * 60)]
}

test "the priorities choose only among the visits that it would help to cut" {
  var room = board_with_ames(policy: Policy { closes: 10 * 60 + 30 }, tables: [Table(2), Table(6)])
  run_until(edit room, nine + 5)
  welcome(edit room, "Bell", size: 6)
  run_until(edit room, nine + 40)
  for name in ["Cole", "Dunn"] { welcome(edit room, name) }
  expect proposed(room) == (2, 3, NamedParty { ticket: 4, hardship: :few_minutes(25) })
  expect visits_played_out(room) == [
    "Bell 09:05-09:45, owed 20",
    "Ames 09:00-10:00, owed 0",
    "Dunn 10:00-10:30, owed 30",
    "Cole 09:45-10:30, owed 15",
  ]
}

test "a later arrival isn't called to the empty table, if one that's ahead could have it" {
  (coles_bus, dunns_bus) = each((some(10 * 60 + 30), some(10 * 60 + 35)), (none, none))
  var room = open_board(tables: [Table(4), Table(4), Table(2)])
  for (name, table) in [("Ames", 2), ("Bell", 3)] { welcome(edit room, name, table: table) }
  run_until(edit room, nine + 50)
  welcome(edit room, "Cole", last_bus: coles_bus)
  welcome(edit room, "Dunn", size: 4, last_bus: dunns_bus)
  welcome(edit room, "Egan", size: 4)
  expect advice.steps(room.day) == [:seat(Place { ticket: 4, table: 0 })]
  expect hardship_for(4, look_ahead_of(room.day)) is none
  expect seatings(room) == ["Cole 3 10:00", "Dunn 1 09:50", "Egan 2 10:00"]
  expect visits_played_out(room)
    .has(if dunns_bus is none { "Dunn 09:50-10:50, owed 0" } else { "Dunn 09:50-10:20, owed 30" })
}

test "a table that's left early goes to the first in turn that doesn't have one held" {
  var room = board_with_ames(tables: [Table(4), Table(4), Table(4)])
  run_until(edit room, nine + 15)
  for name in ["Bell", "Cole"] { welcome(edit room, name) }
  run_until(edit room, nine + 53)
  welcome(edit room, "Dunn", last_bus: 10 * 60 + 40)
  welcome(edit room, "Egan", last_bus: 10 * 60 + 45)
  expect proposed(room) == (3, 5, NamedParty { ticket: 5, hardship: :few_minutes(15) })
  follow_advice(edit room)
  welcome(edit room, "Fox")
  room.apply(:finish(2, :own_choice))
  expect advice.steps(room.day) == [:seat(Place { ticket: 4, table: 1 })]
  expect seatings(room) == ["Dunn 2 09:53", "Egan 3 09:58", "Fox 1 10:00"]
  expect visits_played_out(room).has("Cole 09:15-09:58, owed 17")
}

test "no visit is shortened for a party that would go first once its bus was close" {
  var room = board_with_ames()
  run_until(edit room, nine + 30)
  welcome(edit room, "Bell")
  welcome(edit room, "Cole", last_bus: 11 * 60 + 15)
  expect proposed(room) is none and hardships(room) == [none, none]
  expect seatings(room) == ["Bell 1 11:00", "Cole 1 10:00"]
  expect visits_played_out(room)
    == ["Ames 09:00-10:00, owed 0", "Cole 10:00-11:00, owed 0", "Bell 11:00-12:00, owed 0"]
}

test "a visit is still shortened for a party that would get too little, even by going first" {
  var room = board_with_ames()
  run_until(edit room, nine + 30)
  welcome(edit room, "Bell")
  welcome(edit room, "Cole", last_bus: 10 * 60 + 44)
  expect proposed(room) == (1, 3, NamedParty { ticket: 3, hardship: :few_minutes(29) })
  expect visits_played_out(room)[0] == "Ames 09:00-09:35, owed 25"
}

test "a party is marked if one with a bus would go ahead of it, and take the last visit" {
  var room = open_board(policy: Policy { closes: 11 * 60 })
  run_until(edit room, nine + 15)
  welcome(edit room, "Ames")
  run_until(edit room, nine + 35)
  welcome(edit room, "Bell", last_bus: 10 * 60 + 30)
  welcome(edit room, "Cole")
  welcome(edit room, "Dunn", last_bus: 11 * 60 + 10)
  expect hardships(room) == [some(:no_visit), some(:no_visit), none]
}

// Ames sits at the table of four at `start`, and Bell at the table of two five minutes later.
fn board_of_four_and_two(closes: Minute, start: Minute) -> Board {
  var room = open_board(policy: Policy { closes }, tables: [Table(4), Table(2)])
  for (name, table, minute) in [("Ames", 1, start), ("Bell", 2, start + 5)] {
    run_until(edit room, minute)
    welcome(edit room, name, table: table)
  }

  room
}

test "no visit is shortened for a party that an earlier one would leave its table to" {
  var room = board_of_four_and_two(11 * 60 + 30, nine + 15)
  run_until(edit room, nine + 50)
  welcome(edit room, "Cole")
  welcome(edit room, "Dunn", size: 4)
  expect proposed(room) is none and hardships(room) == [none, none]
  expect visits_played_out(room) == [
    "Ames 09:15-10:15, owed 0",
    "Bell 09:20-10:20, owed 0",
    "Dunn 10:15-11:15, owed 0",
    "Cole 10:20-11:20, owed 0",
  ]
}

test "a visit isn't cut if that would leave another party with none" {
  var room = board_of_four_and_two(10 * 60 + 30, nine)
  run_until(edit room, nine + 45)
  welcome(edit room, "Cole")
  welcome(edit room, "Dunn", size: 4)
  expect hardships(room) == [some(:few_minutes(25)), none]
  expect proposed(room) == (2, 3, NamedParty { ticket: 3, hardship: :few_minutes(25) })
  expect seatings(room) == ["Cole 2 09:50", "Dunn 1 10:00"]
  expect visits_played_out(room) == [
    "Bell 09:05-09:50, owed 15",
    "Ames 09:00-10:00, owed 0",
    "Dunn 10:00-10:30, owed 30",
    "Cole 09:50-10:30, owed 20",
  ]
}

test "nor is it cut for a party that faces no visit, if another would then have none" {
  // Cole would have the table until 10:05, and Bell needs ten minutes after that.
  (closes, is_cut) = each((10 * 60 + 15, true), (10 * 60 + 14, false))
  var room = board_with_ames(policy: Policy { closes })
  run_until(edit room, nine + 40)
  welcome(edit room, "Bell")
  welcome(edit room, "Cole", last_bus: 10 * 60 + 20)
  expect hardships(room) == [some(:few_minutes(closes - 10 * 60)), some(:no_visit)]
  expect (proposed(room) is not none) == is_cut
  expect seatings(room)[0] == if is_cut { "Bell 1 10:05" } else { "Bell 1 10:00" }
}
