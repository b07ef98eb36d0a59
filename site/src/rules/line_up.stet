// Matches waiting parties to the tables that are free, or soon will be. This only suggests places.
// `Day.seat` has the last word on who may sit where.
import ./day { Day }
import ./party { Party }
import ./table { Table }

pub data Place { ticket: Int, table: Size }

// Says whether any more waiting would cost the party minutes, because of its last bus.
pub fn is_hurried(day: Day, party: Party) -> Bool {
  leave_by = party.leave_by(day.policy)
  visit_end = day.now + day.policy.visit + party.made_up(day.policy)
  leave_by < day.policy.closes and leave_by <= visit_end + day.policy.patience
}

pub fn held_table(day: Day, ticket: Int) -> Size? {
  day.tables.find_where(table => table.held_for == ticket)
}

// Lists the checked parties in turn: any that a table is held for, then those in a hurry for a bus,
// with the earliest bus first, and then the rest in order of arrival.
pub fn queue(day: Day) -> List<Party> {
  day.waiting
    .filter(party => party.is_checked)
    .sorted_by(
      party => (
        held_table(day, party.ticket) is none,
        if is_hurried(day, party) { party.leave_by(day.policy) } else { day.policy.closes },
        party.ticket,
      )
    )
}

// Says whether the table is free, or is due free so soon that it's worth waiting for.
pub fn is_coming_free(day: Day, table: Table) -> Bool {
  table.visit?.notice is not none
    or day.free_at(table) <= day.now + max(day.policy.patience, day.policy.goodbye)
}

// Gives a table to as many parties as it can, and never to a later one in place of an earlier one.
pub fn places(day: Day) -> List<Place> {
  parties = queue(day)
  choices = parties.map(party => tables_for(day, party))
  var takers = List<Size?>.filled(day.tables.size, none)
  for turn in 0..parties.size {
    var tried = Set<Size>()
    _ = find_table(turn, choices, edit takers, edit tried)
  }

  var found = List<Place>()
  for turn, party in parties {
    if takers.find(some(turn)) is some(table) { found.push(Place { ticket: party.ticket, table }) }
  }

  found
}

// Lists the checked parties that have no table coming, in turn.
pub fn unplaced(day: Day) -> List<Party> {
  claim every party in result { day.waiting.has(party) }

  placed = places(day)
  queue(day).filter(party => not placed.any(place => place.ticket == party.ticket))
}

// Lists the tables that the party could have, with the soonest first. Among those it prefers the
// plainest and the smallest, which keeps the others for parties that need them.
fn tables_for(day: Day, party: Party) -> List<Size> {
  var usable = List<Size>()
  for position, table in day.tables {
    is_open = is_coming_free(day, table) and (table.held_for else party.ticket) == party.ticket
    if is_open and day.can_use(party, table, day.free_at(table)) { usable.push(position) }
  }

  usable.sorted_by(position => {
    table = day.tables[position]
    is_taken = table.visit is not none
    (day.free_at(table), is_taken, table.held_for is none, table.features.size, table.seats)
  })
}

// Finds a table for the party whose turn it is. If all of its choices have takers, one of those
// moves to another choice of its own, which may in turn move a third.
fn find_table(
  turn: Size,
  choices: [List<Size>],
  edit takers: List<Size?>,
  edit tried: Set<Size>,
) -> Bool {
  if choices[turn].first_where(table => takers[table] is none) is some(table) {
    takers[table] = turn
    return true
  }

  for table in choices[turn] {
    if tried.has(table) { continue }
    tried.add(table)
    if takers[table] is some(taker) and find_table(taker, choices, edit takers, edit tried) {
      takers[table] = turn
      return true
    }
  }

  false
}
