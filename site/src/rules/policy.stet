// The rules that each room sets for itself.
import json { Json }
import ./clock { Minute }

// A reason to spare one family, when another could be asked to finish early in its place.
pub table Priority | label: Str                 | detail: Str {
  earlier_cuts     | "Earlier shortened visits" | "The more of a family's visits were shortened, the later it's asked."
  journey          | "Length of journey"        | "Longer journeys are spared, counted in whole half hours."
  access           | "Access needs"             | "A party with an access need is spared before one with none."
  time_had         | "Time at the table"        | "Whoever has had the least time so far is spared."
}

pub type VisitLength = Int where 10 <= it <= 240, "Enter 10 to 240 minutes."

// A room has to make up something, or lost minutes would never be given back.
pub type MakeUp = Int where 5 <= it <= 120, "Enter 5 to 120 minutes."
pub type Allowance = Int where 0 <= it <= 120, "Enter 0 to 120 minutes."
pub type LongestWait = Int where 0 <= it <= 240, "Enter 0 to 240 minutes."

// Every length is in minutes.
pub data Policy {
  closes: Minute = 16 * 60,
  visit: VisitLength = 60,
  guaranteed: VisitLength = 30,
  // The most that's made up in one visit. Whatever else a family is owed stays owed.
  make_up: MakeUp = 30,
  // How long a family has to say goodbye, once it's asked to finish.
  goodbye: Allowance = 5,
  // A table that's due free this soon is waited for, rather than shortening a visit.
  patience: Allowance = 10,
  // How long it takes to get from a table to the bus stop.
  walk: Allowance = 15,
  // A party that would be seated more than this long after it arrived can't wait.
  longest_wait: LongestWait = 90,
  // The first of these counts the most.
  priorities: List<Priority> = [:earlier_cuts, :journey, :access, :time_had],
} where guaranteed <= visit and names_each_once(priorities)

pub Policy is Json

fn names_each_once(priorities: [Priority]) -> Bool {
  priorities.size == Priority.all.size and Priority.all.all(it => priorities.has(it))
}
