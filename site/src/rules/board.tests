import ./board_fixtures {
  follow_advice, history_of, next_saturday, nine, open_board, open_next_day, saturday, welcome,
}
import ./day_fixtures { no_waiting, one }
import ./history { History }

// The Ames family is shortened at 09:35 for the Bell family.
fn board_after_a_shortening() -> Board {
  var room = open_board(policy: no_waiting)
  welcome(edit room, "Ames")
  welcome(edit room, "Bell")
  for minute in [nine, nine + 30, nine + 35] { follow_advice(edit room, at: minute) }
  room
}

test "each decision is recorded, with its reason" {
  lines = board_after_a_shortening().record.filter(entry => entry.family == "Ames")
  expect lines.map(entry => "{clock.time(entry.at)} {entry.text}") == [
    "09:00 Ticket 1. Arrived: 2 people, 30 min journey.",
    "09:00 Ticket 1. Checked, and waiting for a table.",
    "09:00 Ticket 1. Seated at table 1, guaranteed until 09:30.",
    "09:30 Ticket 1. Asked to finish at 09:35, so that ticket 2 can have table 1. As things stand, ticket 2 would wait 1 h, and so can't wait. No other visit could make room.",
    "09:35 Ticket 1. Shortened, after 35 min. 25 min carried forward.",
  ]
}

test "lost minutes and protection reach the next visit, however the name is typed" {
  var room = board_after_a_shortening()
  open_next_day(edit room)
  welcome(edit room, " AMES ")
  follow_advice(edit room)
  seated = room.day.visits()[0]
  expect seated.party.history == History { owed: 25, times_shortened: 1, was_shortened_last: true }
  expect (seated.guarantee_ends(), seated.full_end()) == (nine + 55, nine + 85)
}

test "correcting a misspelled name finds the family's history" {
  var room = board_after_a_shortening()
  open_next_day(edit room)
  welcome(edit room, "Amse")
  welcome(edit room, "Bell")
  room.apply(:amend(1, Details { name: "Ames", size: 2 }))
  expect room.day.waiting[0].history.owed == 25
  expect room.apply(:amend(1, Details { name: "bell", size: 2 })) fails Refusal.already_here
}

test "closing the day settles with everyone who is still there" {
  var room = open_board(policy: no_waiting)
  welcome(edit room, "Ames")
  welcome(edit room, "Bell")
  follow_advice(edit room)
  room.advance(nine + 20)
  room.apply(:close_day)
  expect ["Ames", "Bell"].map(name => history_of(room, name).owed) == [40, 60]
  expect welcome(edit room, "Cole") fails Refusal.not_open
}

test "a seating that the board didn't advise is recorded as the coordinator's choice" {
  var room = open_board(policy: no_waiting)
  welcome(edit room, "Ames")
  welcome(edit room, "Bell")
  room.apply(:seat(Place { ticket: 2, table: 0 }))
  expect room.record.last()?.text
    == "Ticket 2. Seated at table 1 by the coordinator's own choice, guaranteed until 09:30."
}

test "erasing a family leaves no trace of its name" {
  var room = board_after_a_shortening()
  expect room.apply(:forget("Ames")) fails Refusal.on_board
  open_next_day(edit room)
  room.apply(:forget("Ames"))
  saved = json.encode(room).lower_ascii()
  expect saved.contains("bell") and not saved.contains("ames")
}

test "the record keeps its latest lines" {
  var room = open_board(policy: no_waiting)
  for _ in 0..lines_kept { room.apply(:refit_table(0, 4, [])) }
  expect room.record.size == lines_kept and room.record[0].text == "Table 1 now has 4 seats."
}

test "a change between visiting days is recorded when it was made" {
  var room = open_board(policy: no_waiting)
  room.apply(:close_day)
  room.catch_up(next_saturday, 9 * 60)
  room.apply(:add_table)
  expect room.record.last()
    == Entry { date: next_saturday, at: 9 * 60, topic: :room, family: "", text: "Table 2 added." }
}

test "a family's latest eight visits are kept" {
  var room = open_board(policy: no_waiting)
  for minutes in 1..=9 {
    welcome(edit room, "Ames")
    follow_advice(edit room)
    room.advance(room.day.now + minutes)
    room.apply(:finish(1, :own_choice))
    open_next_day(edit room, date: saturday)
  }

  expect room.register.families.get("ames")?.visits.map(visit => visit.minutes)
    == [2, 3, 4, 5, 6, 7, 8, 9]
}

test "a family isn't left saying goodbye for nobody after a mistyped closing time" {
  var room = open_board(policy: no_waiting)
  welcome(edit room, "Ames")
  welcome(edit room, "Bell")
  for minute in [nine, nine + 30] { follow_advice(edit room, at: minute) }
  room.apply(:set_policy(Policy { closes: 4 * 60 }))
  room.apply(:remove(2))
  room.apply(:set_policy(Policy {}))
  expect room.day.visits()[0].due(room.day.policy) == nine + 60
  expect room.record.last()?.topic == :reprieve
}

test "a day can't be opened over another, closed twice, or left with no table" {
  var room = open_board(policy: no_waiting)
  welcome(edit room, "Ames")
  expect room.apply(:open_day(next_saturday, nine, 16 * 60)) fails Refusal.out_of_date
  expect room.apply(:remove_last_table) fails Refusal.last_table
  room.apply(:close_day)
  expect room.apply(:close_day) fails Refusal.not_open
  expect history_of(room, "Ames").owed == 60
}

test "minutes are carried through several days, until all of them are made up" {
  var room = board_after_a_shortening()
  var owed = List<Int>()
  for week in 1..=5 {
    room.apply(:close_day)
    owed.push(history_of(room, "Ames").owed)
    open_next_day(edit room, date: saturday.plus_days(7 * week) else saturday)
    welcome(edit room, "Ames")

    // In the first of these weeks, the day is closed before they have a table.
    if week > 1 {
      for minute in [nine, nine + 120] { follow_advice(edit room, at: minute) }
    }
  }

  expect owed == [25, 85, 55, 25, 0]
}

test "a family keeps its protection if the day is closed just as it sits down" {
  var room = board_after_a_shortening()
  open_next_day(edit room)
  welcome(edit room, "Ames")
  follow_advice(edit room)
  room.apply(:close_day)
  expect history_of(room, "Ames")
    == History { owed: 85, times_shortened: 1, was_shortened_last: true }
}

test "a corrected time ends a visit now, and not before the minutes that it has had" {
  late_news: List<Change> = [
    :set_policy(Policy { closes: 4 * 60 }),
    :amend(1, Details { name: "Ames", size: 2, last_bus: nine + 56 }),
  ]

  for change in late_news {
    var room = open_board(policy: no_waiting)
    welcome(edit room, "Ames")
    follow_advice(edit room)
    room.advance(nine + 55)
    room.apply(change)
    follow_advice(edit room, at: nine + 58)
    expect room.day.outcomes.map(outcome => outcome.minutes()) == [55]
    expect history_of(room, "Ames").owed == 5
  }
}

test "nobody is asked to finish while an empty table is held for a party that's out of time" {
  var room = open_board(policy: no_waiting)
  room.apply(:add_table)
  for (name, minute) in [("Ames", nine), ("Bell", nine + 6)] {
    welcome(edit room, name)
    follow_advice(edit room, at: minute)
  }

  // Table 1 is cleared for the Coles, who have to sit down by 09:35 because of their bus.
  welcome(edit room, "Cole", last_bus: nine + 60)
  follow_advice(edit room, at: nine + 30)
  welcome(edit room, "Diaz")
  room.advance(nine + 35)
  room.apply(:finish(1, :own_choice))
  room.advance(nine + 36)
  expect advice.steps(room.day) == [:send_home(3), :seat(Place { ticket: 4, table: 0 })]
}

// The Coles are saying goodbye for the Diazes, with ticket 3. So are the Ameses, who were shortened
// last week, for the Egans.
fn board_with_two_goodbyes() -> Board {
  var room = board_after_a_shortening()
  room.apply(:close_day)
  room.apply(:add_table)
  open_next_day(edit room)
  for (name, minute) in [("Ames", 0), ("Cole", 20), ("Diaz", 55), ("Egan", 55)] {
    welcome(edit room, name)
    follow_advice(edit room, at: nine + minute)
  }

  room
}

test "when only one of two families has to go after all, the one shortened last time stays" {
  var room = board_with_two_goodbyes()
  expect room.day.visits().map(visit => visit.due(room.day.policy)) == [nine + 60, nine + 60]
  room.advance(nine + 57)
  room.apply(:remove(3))
  expect room.day.visits().map(visit => visit.due(room.day.policy)) == [nine + 85, nine + 60]
  expect room.record[room.record.size - 2..].map(entry => entry.text) == [
    "Ticket 2. Still asked to finish, now so that ticket 4 can have table 2. That spares a family that was shortened last time.",
    "Ticket 1. May stay after all, since the table is no longer needed.",
  ]
  follow_advice(edit room, at: nine + 60)
  expect room.day.visits().map(visit => visit.party.details.name) == ["Ames", "Egan"]
}

test "the forecast knows who will stay once a table is added for one of two waiting parties" {
  var room = board_with_two_goodbyes()
  room.apply(:add_table)
  shortened = advice.forecast(room.day).filter(outcome => outcome.ending == :shortened)
  expect shortened.map(outcome => outcome.party.details.name) == ["Cole"]
}

test "a protected family still has to go if the other table wouldn't do" {
  var room = board_with_two_goodbyes()
  room.apply(:refit_table(0, 6, []))
  room.apply(:amend(4, Details { name: "Egan", size: 6 }))
  room.apply(:remove(3))
  expect room.day.visits().map(visit => visit.due(room.day.policy)) == [nine + 60, nine + 80]
}

// The first build saved this at 14:05, with the Bells saying goodbye for the Coles.
const old_backup: [u8] = embed "old_backup.json"

test "a backup from the first build is read, and its day goes on" {
  var room = json.decode<Board>(old_backup)
  follow_advice(edit room, at: one + 70)
  expect ["Ames", "Bell"].map(name => history_of(room, name).owed) == [25, 25]
  expect room.day.visits().map(visit => visit.party.details.name) == ["Cole"]
}

test "a name that's corrected to a family that gave up takes its place, and only today's" {
  var room = open_board(policy: no_waiting)
  for _ in 0..2 {
    open_next_day(edit room, date: saturday)
    welcome(edit room, "Ames")
    room.apply(:send_home(1))
  }

  welcome(edit room, "Amse")
  room.apply(:amend(2, Details { name: "Ames", size: 2 }))
  expect room.day.waiting[0].history.owed == 60
  for minute in [nine, nine + 90] { follow_advice(edit room, at: minute) }
  expect history_of(room, "Ames").owed == 30
  expect room.register.families.get("ames")?.visits.map(visit => visit.minutes) == [0, 90]
}

// A build that counted each entry saved this at 13:35. Ames gave up and is waiting again, Bell gave
// up and has just sat down, Cole gave up twice, and Diaz had 35 minutes and is waiting again.
const old_second_entries: [u8] = embed "old_second_entries.json"

test "a saved day with second entries opens as it was, and counts the day once as they end" {
  (bell_stays, bell_is_owed) = each((10, 50), (90, 0))
  names = ["Ames", "Bell", "Cole", "Diaz"]
  var room = json.decode<Board>(old_second_entries)
  expect names.map(name => history_of(room, name).owed) == [60, 60, 120, 25]
  welcome(edit room, "Cole")
  room.apply(:amend(8, Details { name: "Diaz", size: 3 }))
  room.advance(one + 35 + bell_stays)
  room.apply(:close_day)
  expect names.map(name => history_of(room, name).owed) == [60, bell_is_owed, 60, 25]
  expect room.day.outcomes.sum(outcome => outcome.carried()) == 145 + bell_is_owed
  expect room.register.families.get("cole")?.visits.size == 1
}

// Ames was shortened once, is owed 30 minutes, and has just sat down, guaranteed for an hour.
fn board_with_a_protected_visit(last_bus: Minute? = none) -> Board {
  var room = open_board(policy: no_waiting)
  welcome(edit room, "Ames")
  follow_advice(edit room)
  room.advance(nine + 30)
  room.apply(:finish(1, :stopped))
  open_next_day(edit room)
  welcome(edit room, "Ames", last_bus: last_bus)
  follow_advice(edit room)
  room
}

// Returns what Ames takes home, if this change ends that visit after so many minutes.
fn protected_visit_ends(minutes: Int, change: Change, last_bus: Minute? = none) -> History {
  var room = board_with_a_protected_visit(last_bus: last_bus)
  room.advance(nine + minutes)
  room.apply(change)
  history_of(room, "Ames")
}

test "closing or the bus doesn't use up a family's protection inside its guarantee" {
  used_up = History { owed: 30, times_shortened: 1 }
  kept = History { ..used_up, was_shortened_last: true }
  expect protected_visit_ends(12, :close_day) == History { ..kept, owed: 78 }
  expect protected_visit_ends(59, :finish(1, :own_choice), last_bus: nine + 74)
    == History { ..kept, owed: 31 }
  expect protected_visit_ends(60, :close_day) == used_up
  expect protected_visit_ends(12, :finish(1, :own_choice)) == used_up
}

test "a correction moves neither a longer ticket's lines, nor those of the family's giving up" {
  var room = open_board(policy: no_waiting)
  welcome(edit room, "Ames")
  room.apply(:send_home(1))
  welcome(edit room, "Ames")
  for ticket in 3..=20 { welcome(edit room, "Family {ticket}") }
  room.apply(:amend(2, Details { name: "Dunn", size: 2 }))
  expect ["Ames", "Dunn", "Family 20"].map(name => room.record.count(entry => entry.family == name))
    == [3, 3, 2]
}

fn Board.names_in_turn(self) -> Text {
  line_up.queue(@day).map(party => party.details.name).join(", ")
}

// Opens a day after one on which this family had no visit.
fn board_after_no_visit(name: Str) -> Board {
  var room = open_board(policy: no_waiting)
  welcome(edit room, name)
  open_next_day(edit room)
  room
}

test "giving up today, or being taken off, neither earns the first place nor loses it" {
  (went_without, in_turn) = each(("Cole", "Egan, Bell"), ("Bell", "Bell, Egan"))
  var room = board_after_no_visit(went_without)
  room.advance(nine + 5)
  welcome(edit room, "Bell")
  room.apply(each(Change.send_home(1), Change.remove(1)))
  for (name, minute) in [("Egan", nine + 6), ("Bell", nine + 7)] {
    room.advance(minute)
    welcome(edit room, name)
  }

  expect room.names_in_turn() == in_turn
}

test "a corrected name brings its own family's place in the queue" {
  var room = board_after_no_visit("Cole")
  for name in ["Bell", "Coel"] { welcome(edit room, name) }
  room.apply(:amend(2, Details { name: "Cole", size: 2 }))
  expect room.names_in_turn() == "Cole, Bell"
  room.apply(:amend(2, Details { name: "Dunn", size: 2 }))
  expect room.names_in_turn() == "Bell, Dunn"
}

// The build before Longest wait saved this, after a day on which Cole had no visit.
const old_no_visit: Str = embed "old_no_visit.json"

test "a family that was saved with no visit goes first, and on just its next day" {
  var room = read(old_no_visit) else panic("the board wasn't read")
  room.apply(:set_policy(Policy { longest_wait: 240 }))
  for (cole_is_owed, in_turn) in [(60, "Cole, Bell"), (30, "Bell, Cole")] {
    open_next_day(edit room, date: saturday)
    expect history_of(room, "Cole").owed == cole_is_owed
    for (name, minute) in [("Ames", 0), ("Bell", 5), ("Cole", 10)] {
      room.advance(nine + minute)
      welcome(edit room, name)
      follow_advice(edit room, at: nine + minute)
    }

    expect room.names_in_turn() == in_turn
    for minute in [10 * 60, 11 * 60 + 30, 12 * 60 + 30] { follow_advice(edit room, at: minute) }
    room.apply(:close_day)
  }
}
