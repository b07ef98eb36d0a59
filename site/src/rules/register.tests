// Which names are one family, and what the register keeps for it.
import ./board
import ./board_fixtures {
  board_after_a_shortening, follow_advice, history_of, nine, open_board, open_next_day, saturday,
  welcome,
}
import ./day_fixtures { no_waiting }
import ./refusal { Refusal }

// Each of these is another family, however it's typed.
table Surname   | written: Str {
  with_both     | "de la O'Neil"
  no_apostrophe | "de la ONeil"
  backtick      | "de la O`Neil"
  no_space      | "dela O'Neil"
  hyphen        | "de-la O'Neil"
  accent        | "de la O'Néil"
}

table Apostrophe | mark: Str {
  straight       | "'"
  closing        | "’"
  opening        | "‘"
}

type Gap = Int where 1 <= it <= 4

data Typing { apostrophe: Apostrophe, gap: Gap, is_upper: Bool }

fn Typing.of(self, surname: Surname) -> Text {
  typed = surname.written.replace("'", @apostrophe.mark).replace(" ", " ".repeat(@gap))
  if @is_upper { unicode.upper(typed) } else { typed }
}

fn arrival(name: Str) -> board.Change { :arrive(Details { name, size: 2 }) }

test "two names are one family just when they differ only in capitals, apostrophes and spacing" (
  first: Typing,
  second: Typing,
) {
  for surname in Surname.all {
    (name, other, is_same) = (first.of(:with_both), second.of(surname), surname == :with_both)
    var room = open_board()
    room.apply(arrival(name))
    if is_same { expect room.apply(arrival(other)) fails Refusal.already_here }

    open_next_day(edit room)
    room.apply(arrival("Ames"))
    room.apply(:amend(1, Details { name: other, size: 2 }))
    expect room.day.waiting[0].history.owed == if is_same { 60 } else { 0 }
    if is_same { expect room.apply(:forget(name)) fails Refusal.on_board }

    open_next_day(edit room)
    expect room.register.families.size == if is_same { 1 } else { 2 }
    room.apply(:forget(other))
    expect room.register.families.size == if is_same { 0 } else { 1 }
    expect room.record.any(entry => entry.family == name) == not is_same
  }
}

test "Weiss is taken for Weiß, since the two have the same capitals" {
  var room = open_board()
  welcome(edit room, "Weiß")
  open_next_day(edit room)
  expect history_of(room, "Weiss").owed == 60
}

test "lost minutes and protection reach the next visit, however the name is typed" {
  var room = board_after_a_shortening()
  open_next_day(edit room)
  welcome(edit room, " AMES ")
  follow_advice(edit room)
  seated = room.day.visits()[0]
  expect seated.party.history == History { owed: 25, times_shortened: 1, was_shortened_last: true }
  expect (seated.guarantee_ends(), seated.full_end()) == (nine + 55, nine + 85)
}

test "correcting a misspelled name finds the family's history" {
  var room = board_after_a_shortening()
  open_next_day(edit room)
  welcome(edit room, "Amse")
  welcome(edit room, "Bell")
  room.apply(:amend(1, Details { name: "Ames", size: 2 }))
  expect room.day.waiting[0].history.owed == 25
  expect room.apply(:amend(1, Details { name: "bell", size: 2 })) fails Refusal.already_here
}

test "a name that's corrected to a family that gave up takes its place, and only today's" {
  var room = open_board(policy: no_waiting)
  for _ in 0..2 {
    open_next_day(edit room, date: saturday)
    welcome(edit room, "Ames")
    room.apply(:send_home(1))
  }

  welcome(edit room, "Amse")
  room.apply(:amend(2, Details { name: "Ames", size: 2 }))
  expect room.day.waiting[0].history.owed == 60
  for minute in [nine, nine + 90] { follow_advice(edit room, at: minute) }
  expect history_of(room, "Ames").owed == 30
  expect room.register.families.get("ames")?.visits.map(visit => visit.minutes) == [0, 90]
}

test "erasing a family leaves no trace of its name" {
  var room = board_after_a_shortening()
  expect room.apply(:forget("Ames")) fails Refusal.on_board
  open_next_day(edit room)
  room.apply(:forget("Ames"))
  saved = json.encode(room).lower_ascii()
  expect saved.contains("bell") and not saved.contains("ames")
}

test "a family's latest eight visits are kept" {
  var room = open_board(policy: no_waiting)
  for minutes in 1..=9 {
    welcome(edit room, "Ames")
    follow_advice(edit room)
    room.advance(room.day.now + minutes)
    room.apply(:finish(1, :own_choice))
    open_next_day(edit room, date: saturday)
  }

  expect room.register.families.get("ames")?.visits.map(visit => visit.minutes)
    == [2, 3, 4, 5, 6, 7, 8, 9]
}
