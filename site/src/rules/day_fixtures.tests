// Helpers for tests that call `Day` directly, to try one rule. Parties go by ticket and can be
// given any history, and a day opens at 13:00. These tests pass `Day` a table's position, which
// counts from 0. For whole days and names, use board_fixtures.tests.
import ./clock { Minute }
import ./day { Day }
import ./history { History }
import ./party { Background, Details, Headcount, Need }
import ./policy { Policy }
import ./table { Table }

pub const one = 13 * 60
pub const newcomer = Background { family_key: "newcomer" }
pub const shortened_last = History { times_shortened: 1, was_shortened_last: true }

pub fn new_day(tables: [Table]) -> Day { Day(one, Policy {}, tables) }

// Nobody without a table coming can wait here, so a visit is shortened whenever it may be.
pub const no_waiting = Policy { longest_wait: 0 }

pub fn hasty_day(tables: [Table]) -> Day { Day(one, no_waiting, tables) }

// Admits and checks a party, and returns its ticket.
pub fn join(
  edit day: Day,
  size: Headcount = 2,
  needs: List<Need> = [],
  journey: Int = 0,
  last_bus: Minute? = none,
  history: History = History {},
  had_no_visit_last: Bool = false,
) -> ignorable Int {
  name = "Family {day.present().size + day.outcomes.size + 1}"
  ticket = day.admit(
    Details { name, size, needs, journey, last_bus },
    Background { family_key: name, history, had_no_visit_last },
  )
  day.check(ticket)
  ticket
}

pub fn quiet_if(is_wanted: Bool) -> List<Need> {
  if is_wanted { [:quiet] } else { [] }
}
