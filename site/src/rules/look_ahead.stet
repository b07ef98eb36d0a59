// What each checked party would get if no more visits were shortened, and so who can't wait.
import ./day { Day }
import ./line_up
import ./party { Party }

pub data Stay { table: Size, start: Int, end: Int }

// What a party that can't wait would face.
pub type Hardship = no_visit | few_minutes(minutes: Int) | long_wait(minutes: Int)

// A party that can wait has no hardship.
pub data Prospect { party: Party, has_table_coming: Bool, stay: Stay?, hardship: Hardship? }

// Lists the checked parties as they take their tables: those with one coming, and then the rest in
// turn.
pub fn prospects(day: Day) -> List<Prospect> {
  // It counts each checked party once, and no other.
  claim every it in result { day.waiting.has(it.party) and it.party.is_checked }
  claim every party in day.waiting {
    if party.is_checked {
      any it in result { it.party == party }
    }
  }

  claim result.all_distinct(it => it.party.ticket)
  claim every it in result {
    it.has_table_coming == line_up.is_placed(it.party, line_up.places(day))
  }

  // Those with a table coming are first.
  claim every turn, it in result {
    if it.has_table_coming {
      every ahead in result[..turn] { ahead.has_table_coming }
    }
  }

  // The claims on proposals speak of the places, so they need to know that finding them ends.
  claim line_up.places(day) returns _

  // Each takes the table that's coming to it, or else the best of those that it can use.
  claim every turn, it in result { takes_its_table(day, it, result[..turn]) }

  // A party can't wait just when the room's rules say so, and it's told what it would really face.
  claim every it in result { is_judged_rightly(day, it) }

  // Each stays for its whole visit, or until it must leave, and none sits down in the past.
  claim every it in result { stays_its_time(day, it) }

  var in_order = line_up.queue(day)
  placed = line_up.places_among(day, in_order)
  in_order.sort_by(party => not placed.any(place => place.ticket == party.ticket))

  var free_from = day.tables.map(table => day.free_at(table)), found = List<Prospect>()
  for turn, party in in_order {
    invariant every position in 0..day.tables.size {
      free_from[position] == free_after(day, position, found)
    }

    invariant every start in free_from { start >= day.now }
    invariant found.size == turn and every at, it in found { it.party == in_order[at] }
    invariant every it in found {
      it.has_table_coming == line_up.is_placed(it.party, placed) and is_judged_rightly(day, it)
    }

    own = placed.first_where(place => place.ticket == party.ticket)?.table
    position = if own is none { soonest_table(day, party, free_from) } else { own }
    stay = position.map(table => stay_at(day, party, table, free_from[table]))
    if stay is some(it) { free_from[it.table] = it.end }
    has_table_coming = own is not none
    hardship = hardship_of(day, party, stay, has_table_coming)
    found.push(Prospect { party, has_table_coming, stay, hardship })
  }

  found
}

// Returns what the party with this ticket would face, if it can't wait.
pub fn hardship_for(ticket: Int, outlook: [Prospect]) -> Hardship? {
  outlook.first_where(it => it.party.ticket == ticket)?.hardship
}

// Returns when the party with this ticket would sit down, if it would.
pub fn start_for(ticket: Int, outlook: [Prospect]) -> Int? {
  outlook.first_where(it => it.party.ticket == ticket)?.stay?.start
}

fn soonest_table(day: Day, party: Party, free_from: [Int]) -> Size? {
  proved require free_from.size == day.tables.size

  claim is_best_of(day.tables.size, result, day, party, free_from)

  var best: Size? = none
  for position, table in day.tables {
    if best is some(other) and not is_better(day, position, other, free_from) { continue }
    if day.can_use(party, table, free_from[position]) { best = position }
  }

  best
}

fn is_better(day: Day, position: Size, other: Size, free_from: [Int]) -> Bool {
  if free_from[position] != free_from[other] { return free_from[position] < free_from[other] }
  (ours, theirs) = (day.tables[position], day.tables[other])
  (ours.features.size, ours.seats) < (theirs.features.size, theirs.seats)
}

fn stay_at(day: Day, party: Party, table: Size, start: Int) -> Stay {
  full_end = start + day.policy.visit + party.made_up(day.policy)
  Stay { table, start, end: min(full_end, party.leave_by(day.policy)) }
}

fn hardship_of(day: Day, party: Party, stay: Stay?, has_table_coming: Bool) -> Hardship? {
  it = stay else return :no_visit
  if it.end - it.start < day.policy.guaranteed { return :few_minutes(it.end - it.start) }
  wait = it.start - party.arrived

  // A table that's held for a party who will sit elsewhere can give a wait of no minutes at all.
  is_too_long =
    wait > day.policy.longest_wait or (day.policy.longest_wait == 0 and not has_table_coming)
  if is_too_long { :long_wait(wait) } else { none }
}

// The rest of this file is for the claims.

// When the table is free, once these parties have had their stays.
spec fn free_after(day: Day, position: Int, earlier: [Prospect]) -> Int {
  require 0 <= position < day.tables.size

  last = earlier.last() else return day.free_at(day.tables[position])
  if last.stay is some(stay) and stay.table == position { return stay.end }
  free_after(day, position, earlier[..earlier.size - 1])
}

spec fn is_usable(day: Day, party: Party, position: Int, earlier: [Prospect]) -> Bool {
  party.is_checked
    and day.tables[position].suits(party.details)
    and free_after(day, position, earlier) + 10 <= party.leave_by(day.policy)
}

spec fn takes_its_table(day: Day, it: Prospect, earlier: [Prospect]) -> Bool {
  stay = it.stay
    else return not it.has_table_coming
      and every position in 0..day.tables.size { not is_usable(day, it.party, position, earlier) }

  stay.table < day.tables.size
    and stay.start == free_after(day, stay.table, earlier)
    and if it.has_table_coming {
      line_up.places(day).has(line_up.Place { ticket: it.party.ticket, table: stay.table })
    } else {
      is_usable(day, it.party, stay.table, earlier) and every position in 0..day.tables.size {
        if is_usable(day, it.party, position, earlier) {
          merit(day, stay.table, earlier) <= merit(day, position, earlier)
        }
      }
    }
}

spec fn stays_its_time(day: Day, it: Prospect) -> Bool {
  stay = it.stay else return true
  whole = day.policy.visit + min(it.party.history.owed, day.policy.make_up)
  stay.start >= day.now and stay.end == min(stay.start + whole, it.party.leave_by(day.policy))
}

// The least is the best: the soonest, then the fewest features, the fewest seats and the lowest
// number.
spec fn merit(day: Day, position: Int, earlier: [Prospect]) -> (Int, Int, Int, Int) {
  table = day.tables[position]
  (free_after(day, position, earlier), table.features.size, table.seats, position)
}

spec fn is_judged_rightly(day: Day, it: Prospect) -> Bool {
  stay = it.stay else return it.hardship == :no_visit
  (minutes, wait) = (stay.end - stay.start, stay.start - it.party.arrived)
  is_enough = minutes >= day.policy.guaranteed
  is_in_time =
    wait <= day.policy.longest_wait and (day.policy.longest_wait > 0 or it.has_table_coming)
  match it.hardship {
    none => is_enough and is_in_time
    some(:no_visit) => false
    some(:few_minutes(told)) => not is_enough and told == minutes
    some(:long_wait(told)) => is_enough and not is_in_time and told == wait
  }
}

// Of the first `count` tables, the party can use none, or can use none that's better than `best`.
spec fn is_best_of(count: Int, best: Size?, day: Day, party: Party, free_from: [Int]) -> Bool {
  (if best is some(at) {
    at < count and day.can_use(party, day.tables[at], free_from[at])
  })
    and every other in 0..count {
      if day.can_use(party, day.tables[other], free_from[other]) {
        best is some(at)
          and (free_from[at], day.tables[at].features.size, day.tables[at].seats, Int(at))
            <= (free_from[other], day.tables[other].features.size, day.tables[other].seats, other)
      }
    }
}
