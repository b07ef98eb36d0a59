import json
import ./board { Board }
import ./board_fixtures { history_of, open_board, open_next_day }
import ./refusal { Refusal }

// Each of these is another family, however it's typed.
table Surname   | written: Str {
  with_both     | "de la O'Neil"
  no_apostrophe | "de la ONeil"
  backtick      | "de la O`Neil"
  no_space      | "dela O'Neil"
  hyphen        | "de-la O'Neil"
  accent        | "de la O'Néil"
}

table Apostrophe | mark: Str {
  straight       | "'"
  closing        | "’"
  opening        | "‘"
}

type Gap = Int where 1 <= it <= 4

data Typing { apostrophe: Apostrophe, gap: Gap, is_upper: Bool }

fn Typing.of(self, surname: Surname) -> Text {
  typed = surname.written.replace("'", @apostrophe.mark).replace(" ", " ".repeat(@gap))
  if @is_upper { unicode.upper(typed) } else { typed }
}

fn arrival(name: Str) -> board.Change { :arrive(Details { name, size: 2 }) }

test "two names are one family just when they differ only in capitals, apostrophes and spacing" (
  first: Typing,
  second: Typing,
) {
  for surname in Surname.all {
    (name, other, is_same) = (first.of(:with_both), second.of(surname), surname == :with_both)
    var room = open_board()
    room.apply(arrival(name))
    if is_same { expect room.apply(arrival(other)) fails Refusal.already_here }

    open_next_day(edit room)
    room.apply(arrival("Ames"))
    room.apply(:amend(1, Details { name: other, size: 2 }))
    expect room.day.waiting[0].history.owed == if is_same { 60 } else { 0 }
    if is_same { expect room.apply(:forget(name)) fails Refusal.on_board }

    open_next_day(edit room)
    expect room.register.families.size == if is_same { 1 } else { 2 }
    room.apply(:forget(other))
    expect room.register.families.size == if is_same { 0 } else { 1 }
    expect room.record.any(entry => entry.family == name) == not is_same
  }
}

// A build that told spellings apart saved this. The register has both D'Arcy and D’Arcy, and Le
// Roux with two spaces. Le Roux with one, N'Dour and N’Dour are waiting, each as a new family.
const old_spellings: [u8] = embed "old_spellings.json"

test "a family that was saved with an odd spelling is found by the plain one" {
  var room = json.decode<Board>(old_spellings)
  room.apply(arrival("O'Shea"))
  room.apply(:send_home(4))
  expect history_of(room, "O’Shea").owed == 120 and room.register.families.size == 5
}

test "families that were saved apart stay apart, whether in the register or in the queue" {
  names = ["D'ARCY", "D’ARCY", "Le  Roux", "Le Roux", "N'Dour", "N’Dour"]
  var room = json.decode<Board>(old_spellings)
  expect names.map(name => history_of(room, name).owed) == [60, 40, 60, 0, 0, 0]
  room.apply(:amend(3, Details { name: "N’Dour", size: 3 }))
  for name in names[..3] { room.apply(arrival(name)) }
  open_next_day(edit room)
  expect names.map(name => history_of(room, name).owed) == [120, 100, 120, 60, 60, 60]
  expect room.register.families.size == 8

  // A third spelling goes to one of them, and doesn't start another family.
  expect history_of(room, "D‘Arcy").owed == 120

  room.apply(:forget("D'Arcy"))
  expect history_of(room, "D’Arcy").owed == 100
  expect ["D'", "D’"].map(start => room.record.count(entry => entry.family.starts_with(start)))
    == [0, 6]
}
