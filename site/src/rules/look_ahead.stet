// What each checked party would get if no more visits were shortened, and so who can't wait.
import ./day { Day }
import ./line_up
import ./party { Party }

pub data Stay { table: Size, start: Int, end: Int }

// What a party that can't wait would face.
pub type Hardship = no_visit | few_minutes(minutes: Int) | long_wait(minutes: Int)

// A party that can wait has no hardship.
pub data Prospect { party: Party, has_table_coming: Bool, stay: Stay?, hardship: Hardship? }

// Lists the checked parties as they take their tables: those with one coming, and then the rest in
// turn.
pub fn prospects(day: Day) -> List<Prospect> {
  var in_order = line_up.queue(day)
  placed = line_up.places_among(day, in_order)
  in_order.sort_by(party => not placed.any(place => place.ticket == party.ticket))

  var free_from = day.tables.map(table => day.free_at(table)), found = List<Prospect>()
  for party in take in_order {
    coming = placed.first_where(place => place.ticket == party.ticket)?.table
    position = if coming is none { soonest_table(day, party, free_from) } else { coming }
    stay = position.map(table => stay_at(day, party, table, free_from[table]))
    if stay is some(it) { free_from[it.table] = it.end }
    has_table_coming = coming is not none
    hardship = hardship_of(day, party, stay, has_table_coming)
    found.push(Prospect { party, has_table_coming, stay, hardship })
  }

  found
}

// Returns what the party with this ticket would face, if it can't wait.
pub fn hardship_for(ticket: Int, outlook: [Prospect]) -> Hardship? {
  outlook.first_where(it => it.party.ticket == ticket)?.hardship
}

fn soonest_table(day: Day, party: Party, free_from: [Int]) -> Size? {
  var best: Size? = none
  for position, table in day.tables {
    if best is some(other) and not is_better(day, position, other, free_from) { continue }
    if day.can_use(party, table, free_from[position]) { best = position }
  }

  best
}

fn is_better(day: Day, position: Size, other: Size, free_from: [Int]) -> Bool {
  if free_from[position] != free_from[other] { return free_from[position] < free_from[other] }
  (ours, theirs) = (day.tables[position], day.tables[other])
  (ours.features.size, ours.seats) < (theirs.features.size, theirs.seats)
}

fn stay_at(day: Day, party: Party, table: Size, start: Int) -> Stay {
  full_end = start + day.policy.visit + party.made_up(day.policy)
  Stay { table, start, end: min(full_end, party.leave_by(day.policy)) }
}

fn hardship_of(day: Day, party: Party, stay: Stay?, has_table_coming: Bool) -> Hardship? {
  it = stay else return :no_visit
  if it.end - it.start < day.policy.guaranteed { return :few_minutes(it.end - it.start) }
  wait = it.start - party.arrived

  // A table that's held for a party who will sit elsewhere can give a wait of no minutes at all.
  is_too_long =
    wait > day.policy.longest_wait or (day.policy.longest_wait == 0 and not has_table_coming)
  if is_too_long { :long_wait(wait) } else { none }
}
