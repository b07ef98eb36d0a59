// A party is the people from one family who have come to visit today.
import json { Json }
import ./clock { Minute }
import ./history { History, shortest_visit }
import ./old_saves
import ./policy { Policy }

// Something that a party may need, and that a table may offer.
pub table Need | label: Str     | phrase: Str {
  step_free    | "Step-free"    | "step-free access"
  hearing_loop | "Hearing loop" | "a hearing loop"
  quiet        | "Quiet corner" | "a quiet corner"
}

pub const max_seats = 12

pub type Headcount = Int where 1 <= it <= max_seats, "Enter 1 to 12."
pub type Journey = Int where 0 <= it <= 24 * 60, "Enter the minutes, up to 1440."

// What the coordinator writes down at the door.
pub data Details {
  name: Text,
  size: Headcount,
  needs: List<Need> = [],
  journey: Journey = 0,
  last_bus: Minute? = none,
}

// What a party brings from its family's earlier days. It's looked up by name, so all of it changes
// when the name is corrected. A `Party` is saved with these as three fields of its own.
pub data Background {
  family_key: Text,
  history: History = History {},
  had_no_visit_last: Bool = false,
}

// Tickets count up from 1 each day. `history` is the family's as it stood when the day opened.
pub data Party {
  ticket: Int,
  details: Details,
  history: History,
  arrived: Minute,
  is_checked: Bool = false,
  // Only a party that an older build saved has none.
  family_key: Text? = none,
  // The family's latest day before this one ended with no visit.
  had_no_visit_last: Bool = false,
}

pub Party is Json

pub fn Party.new(
  ticket: Int,
  take details: Details,
  background: Background,
  arrived: Minute,
) -> Party {
  Background { family_key, history, had_no_visit_last } = background
  Party { ticket, details, history, arrived, family_key, had_no_visit_last }
}

pub fn Party.corrected(self, take details: Details, background: Background) -> Party {
  Party { ..Party(@ticket, details, background, @arrived), is_checked: @is_checked }
}

// Returns the key that the party's family has in the register.
pub fn Party.family(self) -> Text { @family_key else old_saves.key_by_spelling(@details) }

// Returns the time by which the party has to be out of the room.
pub fn Party.leave_by(self, policy: Policy) -> Int {
  claim result <= policy.closes
  claim if @details.last_bus is some(bus) { result + policy.walk <= bus }
  claim result == policy.closes or (@details.last_bus is some(bus) and result + policy.walk == bus)

  bus = @details.last_bus else return policy.closes
  min(policy.closes, bus - policy.walk)
}

// Says whether a visit that began at `start` would be long enough to count as one.
pub fn Party.has_time(self, start: Int, policy: Policy) -> Bool {
  start + shortest_visit <= @leave_by(policy)
}

// Returns how many of the minutes that the family is owed are added to this visit.
pub fn Party.made_up(self, policy: Policy) -> Int { min(@history.owed, policy.make_up) }
