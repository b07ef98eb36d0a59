// Small rooms for the tests of the rules.
import ./board { Board }
import ./clock { Minute }
import ./day { Day }
import ./history { History }
import ./party { Details, Headcount, Need }
import ./policy { Policy }
import ./table { Table }

pub const one = 13 * 60
pub const shortened_last = History { times_shortened: 1, was_shortened_last: true }

// Opens a room at 13:00, under the usual policy.
pub fn room(tables: [Table]) -> Day { Day(one, Policy {}, tables) }

// Nobody without a table coming can wait here, so a visit is shortened whenever it may be.
pub const no_waiting = Policy { longest_wait: 0 }

pub fn hasty_room(tables: [Table]) -> Day { Day(one, no_waiting, tables) }

// Admits and checks a party, and returns its ticket.
pub fn join(
  edit day: Day,
  size: Headcount = 2,
  needs: List<Need> = [],
  journey: Int = 0,
  last_bus: Minute? = none,
  history: History = History {},
  had_no_visit_last: Bool = false,
) -> ignorable Int {
  name = "Family {day.present().size + day.outcomes.size + 1}"
  ticket = day.admit(
    Details { name, size, needs, journey, last_bus },
    history,
    had_no_visit_last: had_no_visit_last,
  )
  day.check(ticket)
  ticket
}

// Returns what the register has for the family with this name.
pub fn history_of(board: Board, name: Str) -> History {
  board.register.history_at(board.family_of(name))
}
