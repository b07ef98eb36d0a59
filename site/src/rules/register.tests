import ./board { Board }
import ./fixtures { one }
import ./practice
import ./refusal { Refusal }

const saturday = Date { year: 2027, month: 1, day: 9 }

// Each of these is another family, however it's typed.
table Surname   | written: Str {
  with_both     | "de la O'Neil"
  no_apostrophe | "de la ONeil"
  backtick      | "de la O`Neil"
  no_space      | "dela O'Neil"
  hyphen        | "de-la O'Neil"
  accent        | "de la O'Néil"
}

table Apostrophe | mark: Str {
  straight       | "'"
  closing        | "’"
  opening        | "‘"
}

type Gap = Int where 1 <= it <= 4

data Typing { apostrophe: Apostrophe, gap: Gap, is_upper: Bool }

fn Typing.of(self, surname: Surname) -> Text {
  typed = surname.written.replace("'", @apostrophe.mark).replace(" ", " ".repeat(@gap))
  if @is_upper { unicode.upper(typed) } else { typed }
}

fn arrival(name: Str) -> board.Change { :arrive(Details { name, size: 2 }) }

fn open_next_day(edit room: Board) {
  if room.is_open { room.apply(:close_day) }
  room.apply(:open_day(saturday, one, 16 * 60))
}

test "two names are one family just when they differ only in capitals, apostrophes and spacing" (
  first: Typing,
  second: Typing,
) {
  for surname in Surname.all {
    (name, other, is_same) = (first.of(:with_both), second.of(surname), surname == :with_both)
    var room = practice.empty_room(saturday)
    open_next_day(edit room)
    room.apply(arrival(name))
    if is_same { expect room.apply(arrival(other)) fails Refusal.already_here }

    open_next_day(edit room)
    room.apply(arrival("Ames"))
    room.apply(:amend(1, Details { name: other, size: 2 }))
    expect room.day.waiting[0].history.owed == if is_same { 60 } else { 0 }
    if is_same { expect room.apply(:forget(name)) fails Refusal.on_board }

    open_next_day(edit room)
    expect room.register.families.size == if is_same { 1 } else { 2 }
    room.apply(:forget(other))
    expect room.register.families.size == if is_same { 0 } else { 1 }
    expect room.record.any(entry => entry.family == name) == not is_same
  }
}
