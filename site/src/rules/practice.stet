// A made-up room to practise on. Its families come back each Saturday, in a different order, and
// its history is made by the same rules as any other.
import time { Date }
import ./advice
import ./board { Board, Change, change_for }
import ./clock { Minute, last_minute }
import ./party { Details, Need }
import ./policy { Policy }
import ./table { Table }

const first_saturday = Date { year: 2027, month: 1, day: 2 }
const opens = 13 * 60
const closes = 15 * 60

// The page first shows the second Saturday at this time, when there's a decision to make.
const first_look = 14 * 60 + 14

const families: List<Details> = [
  family("Okafor", 3, 95),
  family("Brennan", 2, 25),
  family("Haddad", 4, 140, last_bus: 15 * 60 + 5),
  family("Whitlock", 2, 50, needs: [:step_free]),
  family("Nowak", 1, 35),
  family("Campbell", 5, 70),
  family("Begum", 3, 110, needs: [:quiet]),
  family("Price", 2, 15),
  family("Adeyemi", 2, 165, last_bus: 14 * 60 + 50),
  family("Llewellyn", 2, 80, needs: [:hearing_loop]),
  family("Santos", 4, 40),
  family("Docherty", 1, 200, last_bus: 15 * 60 + 10),
  family("Rahman", 3, 55),
  family("Fairley", 2, 20),
  family("Nguyen", 4, 65, needs: [:step_free]),
  family("O'Rourke", 2, 125, last_bus: 14 * 60 + 40),
  family("Mistry", 6, 45),
  family("Gallagher", 2, 30),
  family("Yilmaz", 3, 85),
  family("Sutton", 1, 60, needs: [:quiet]),
  family("Mensah", 2, 100),
  family("Kaur", 4, 35),
  family("Lindqvist", 2, 150, last_bus: 15 * 60 + 20),
  family("Baptiste", 3, 75),
]

// Each arrival, in minutes after opening. There are too many for everyone to have a full visit.
const arrivals = [1, 1, 2, 4, 6, 9, 12, 15, 24, 31, 38, 43, 46, 49, 52, 64, 70, 70, 73, 75]

fn family(
  name: Str,
  size: Int,
  journey: Int,
  needs: List<Need> = [],
  last_bus: Minute? = none,
) -> Details {
  Details { name, size, needs, journey, last_bus }
}

// A new room starts with these tables too.
pub fn empty_room(date: Date) -> Board {
  Board(date, Policy {}, [
    Table(4, features: [:step_free, :hearing_loop]),
    Table(2),
    Table(4),
    Table(6, features: [:step_free]),
    Table(2, features: [:hearing_loop]),
    Table(4),
    Table(3),
    Table(4, features: [:quiet]),
  ])
}

pub fn first_board() -> Board {
  var room = empty_room(first_saturday)
  play_first_week(edit room) catch refusal {
    panic("the practice day was refused: {refusal.message}")
  }

  room
}

fn play_first_week(edit room: Board) {
  room.apply(:open_day(first_saturday, opens, closes))
  while room.is_open { run_minute(edit room) }
  room.apply(next_week(room))
  while room.day.now < first_look { run_minute(edit room) }
}

pub fn next_week(room: Board) -> Change {
  :open_day(room.date.plus_days(7) else room.date, opens, closes)
}

// Lets a minute go by, in which families arrive and nothing else is done.
pub fn pass_minute(edit room: Board) {
  if room.day.now == last_minute { return }
  room.advance(room.day.now + 1)
  week = time.days_between(first_saturday, room.date) / 7
  for turn, after_opening in arrivals {
    if opens + after_opening != room.day.now { continue }

    // A family that's turned away, perhaps because it was already entered by hand, just goes.
    room.apply(:arrive(families[(turn + 5 * week).floor_mod(families.size)])) catch _ { continue }
  }
}

// Plays a minute as a coordinator who takes all of the board's advice, and closes on time.
pub fn run_minute(edit room: Board) {
  while advice.steps(room.day).first() is some(step) { room.apply(change_for(step)) }
  if room.day.now >= room.day.policy.closes { return room.apply(:close_day) }
  pass_minute(edit room)
  for ticket in advice.checks_due(room.day) { room.apply(:check(ticket)) }
}
