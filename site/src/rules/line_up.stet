// Matches waiting parties to the tables that are free, or soon will be. This only suggests places.
// `Day.seat` has the last word on who may sit where.
import ./day { Day, may_sit }
import ./matching
import ./party { Party }
import ./table { Table }
import ./visit

pub data Place { ticket: Int, table: Size }

// Says whether any more waiting would cost the party minutes, because of its last bus.
pub fn is_hurried(day: Day, party: Party) -> Bool {
  leave_by = party.leave_by(day.policy)
  visit_end = day.now + day.policy.visit + party.made_up(day.policy)
  leave_by < day.policy.closes and leave_by <= visit_end + day.policy.patience
}

pub fn held_table(day: Day, ticket: Int) -> Size? {
  day.tables.find_where(table => table.held_for == ticket)
}

// Lists the checked parties in turn: any that a table is held for, then those in a hurry for a bus,
// with the earliest bus first, then those who had no visit last time, and then the rest. Each of
// those is otherwise in order of arrival.
pub fn queue(day: Day) -> List<read Party> {
  claim is_permutation(result, day.waiting.filter(party => party.is_checked))
  claim result.all_distinct(party => party.ticket)

  // Held tables and close buses come first. After those, whoever had no visit last time is ahead of
  // whoever didn't, and nobody is otherwise passed by a later arrival.
  claim every turn, party in result {
    every ahead in result[..turn] {
      is_urgent(day, ahead)
        or (not is_urgent(day, party)
          and if ahead.had_no_visit_last == party.had_no_visit_last {
            ahead.ticket < party.ticket
          } else {
            ahead.had_no_visit_last
          })
    }
  }

  // The forecast asks thousands of times, so the parties are borrowed, and only the few that aren't
  // in order already are sorted.
  held = day.tables.filter_map(table => table.held_for)
  var urgent = List<read Party>(), unvisited = List<read Party>(), others = List<read Party>()
  for at, party in day.waiting {
    invariant is_permutation(
      urgent + unvisited + others,
      day.waiting[..at].filter(it => it.is_checked),
    )
    invariant is_group(day, unvisited, true, at) and is_group(day, others, false, at)

    prove day.waiting[..at + 1] == day.waiting[..at] + [party]
    if not party.is_checked { continue }
    if held.has(party.ticket) or is_hurried(day, party) {
      urgent.push(party)
    } else if party.had_no_visit_last {
      unvisited.push(party)
    } else {
      others.push(party)
    }
  }

  urgent.sort_by(party => {
    leave_by = if is_hurried(day, party) { party.leave_by(day.policy) } else { day.policy.closes }
    (not held.has(party.ticket), leave_by)
  })

  urgent + unvisited + others
}

// Says whether the table is free, or is due free so soon that it's worth waiting for.
pub fn is_coming_free(day: Day, table: Table) -> Bool {
  claim result == is_free_soon(day, table)

  table.visit?.notice is not none
    or day.free_at(table) <= day.now + max(day.policy.patience, day.policy.goodbye)
}

pub fn places(day: Day) -> List<Place> { places_among(day, queue(day)) }

// Lists the places whose tables are empty.
pub fn calls(day: Day) -> List<Place> {
  claim every place in places(day) {
    day.tables[place.table].visit is not none or result.has(place)
  }

  claim every place in result { may_sit(day, place.ticket, place.table) }

  // The look ahead asks after each seating, and in a full room nobody can be called.
  if day.tables.all(table => table.visit is not none) { return [] }
  places(day).filter(place => day.tables[place.table].visit is none)
}

// Seats the first party that's being called, and returns its place. Seating one party can change
// the others' calls, so a day that's played forward takes them one at a time.
pub fn seat_next(edit day: Day) -> Place? {
  // The party could sit there, and has begun its visit. No table is free any sooner.
  claim if succeeds { is_no_freer(old day, day) }
  claim if succeeds and result is some(place) {
    may_sit(old day, place.ticket, place.table)
      and (old day).waiting_party(place.ticket) is some(party)
      and day.tables[place.table].visit == visit.begin(party, day.now, day.policy)
  }

  place = try calls(day).first()
  day.seat(place.ticket, place.table)
  day.settle_holds()
  place
}

// Gives a table to as many parties as it can, and never to a later one in place of an earlier one.
// Each of them, in turn, then has the soonest that it can.
//
// The look ahead needs the queue as well as the places, and runs thousands of times in a forecast.
// So it hands over the queue that it has, rather than have it worked out again. No other list will
// do, since these promises are about the queue's order.
pub fn places_among(day: Day, parties: [read Party]) -> List<Place> {
  proved require parties == queue(day)

  // Each place is one that a waiting party could have, and no table or party is in two.
  claim every place in result {
    place.table < day.tables.size and any party in day.waiting {
      party.ticket == place.ticket and could_have(day, party, day.tables[place.table])
    }
  }

  claim has_no_repeats(result)

  // A party only goes without if each table that it could have is going to another.
  claim every party in day.waiting {
    is_placed(party, result) or is_crowded_out(day, party, result)
  }

  // However the tables were shared out, it couldn't have one unless a party ahead of it lost its
  // own.
  claim every turn, party in queue(day) {
    is_placed(party, result)
      or every plan: List<Size> { not makes_room(plan, queue(day)[..turn + 1], result, day) }
  }

  // Nor could one that has a table sit down sooner, unless another lost its own or one ahead of it
  // sat down later.
  claim every turn in 0..queue(day).size {
    every plan: List<Size> { not seats_sooner(plan, turn, queue(day), result, day) }
  }

  open = open_tables(day)
  var choices = List<List<Size>>(), takers = List<Size?>.filled(day.tables.size, none)
  for turn, party in parties {
    invariant choices.size == turn and takers.size == day.tables.size

    // The tables have been shared out rightly among the parties so far.
    invariant matching.is_shared_out(choices, takers) and are_their_choices(day, parties, choices)

    // The look ahead asks after each seating, and the first few in turn usually take every table.
    if open.all(position => takers[position] is not none) { break }
    matching.add_party(tables_for(day, party, open), edit choices, edit takers)
  }

  spec before = takers
  ready = day.tables.map(table => readiness(day, table))
  matching.bring_forward(choices, ready, edit takers)
  found = places_of(parties, choices.size, takers)
  prove every turn, party in parties { is_placed(party, found) == takers.has(turn) }
  prove every turn, party in parties { is_placed(party, found) == before.has(turn) }
  prove every place in found {
    place.table < day.tables.size and any party in parties {
      party.ticket == place.ticket and could_have(day, party, day.tables[place.table])
    }
  }

  prove every turn, party in parties {
    every plan: List<Size> {
      is_placed(party, found) or not makes_room(plan, parties[..turn + 1], found, day)
    }
  } by {
    has_no_room(turn, day, parties, open, choices, before, found)
  }

  prove every turn, party in parties {
    is_placed(party, found) or is_crowded_out(day, party, found)
  } by {
    leaves_none_free(turn, day, parties, found)
  }

  prove every turn in 0..parties.size {
    every plan: List<Size> { not seats_sooner(plan, turn, parties, found, day) }
  } by {
    has_none_sooner(turn, day, parties, choices, ready, takers, found)
  }

  found
}

// Lists the places in turn. Only the first `count` parties can have one.
fn places_of(parties: [read Party], count: Size, takers: [Size?]) -> List<Place> {
  proved require count <= parties.size and parties.all_distinct(party => party.ticket)
  proved require every taker in takers { (taker else -1) < count }
  proved require every turn: Size { matching.tables_of(turn, takers) <= 1 }

  claim are_the_places(result, parties, count, takers) and has_no_repeats(result)

  var found = List<Place>()
  for turn, party in parties[..count] {
    if takers.find(some(turn)) is some(table) { found.push(Place { ticket: party.ticket, table }) }
  }

  found
}

// Lists the tables that are free or soon will be, with the soonest first. Among those it prefers
// the plainest and the smallest, which keeps the others for parties that need them.
fn open_tables(day: Day) -> List<Size> {
  claim are_the_open_tables(day, result)

  var open = List<Size>()
  for position, table in day.tables {
    invariant every found in open { found < position and is_free_soon(day, day.tables[found]) }
    invariant every earlier in 0..position {
      if is_free_soon(day, day.tables[earlier]) { open.has(earlier) }
    }

    if is_coming_free(day, table) { open.push(position) }
  }

  open.sorted_by(position => {
    table = day.tables[position]
    (readiness(day, table), table.held_for is none, table.features.size, table.seats)
  })
}

// The least is the soonest. A table that's still to be cleared comes just after an empty one.
fn readiness(day: Day, table: Table) -> Int {
  if table.visit is none { day.now - 1 } else { day.free_at(table) }
}

// Lists those of the open tables that the party could have.
fn tables_for(day: Day, party: Party, open: [Size]) -> List<Size> {
  claim every position in result { open.has(position) }
  claim if are_the_open_tables(day, open) {
    every position, table in day.tables { result.has(position) == could_have(day, party, table) }
  }

  open.filter(position => {
    table = day.tables[position]
    (table.held_for else party.ticket) == party.ticket
      and day.can_use(party, table, day.free_at(table))
  })
}

// The rest of this file is for the claims.

// It's the same room at the same minute, with nobody new, and no table is free sooner than it was.
pub spec fn is_no_freer(before: Day, after: Day) -> Bool {
  (after.now, after.policy) == (before.now, before.policy)
    and (every party in after.waiting { before.waiting.has(party) })
    and after.tables.size == before.tables.size
    and every position, table in before.tables {
      later = after.tables[position]
      (later.seats, later.features) == (table.seats, table.features)
        and after.free_at(later) >= before.free_at(table)
    }
}

spec fn is_urgent(day: Day, party: Party) -> Bool {
  (any table in day.tables { table.held_for == party.ticket })
    or (party.details.last_bus is not none and is_hurried(day, party))
}

// These parties are among the first `count` that are waiting, in order of arrival. None is urgent.
spec fn is_group(day: Day, parties: [Party], had_no_visit_last: Bool, count: Int) -> Bool {
  every turn, party in parties {
    not is_urgent(day, party)
      and party.had_no_visit_last == had_no_visit_last
      and (every later in count..day.waiting.size { party.ticket < day.waiting[later].ticket })
      and every ahead in parties[..turn] { ahead.ticket < party.ticket }
  }
}

spec fn are_the_open_tables(day: Day, open: [Size]) -> Bool {
  (every position in open { position < day.tables.size })
    and every position, table in day.tables { open.has(position) == is_free_soon(day, table) }
}

// These are the tables that each of the first few parties could have.
spec fn are_their_choices(day: Day, parties: [read Party], choices: [List<Size>]) -> Bool {
  choices.size <= parties.size and every turn, tables in choices {
    every position, table in day.tables {
      tables.has(position) == could_have(day, parties[turn], table)
    }
  }
}

// These are the places that `takers` gives to the first `count` parties.
spec fn are_the_places(found: [Place], parties: [read Party], count: Int, takers: [Size?]) -> Bool {
  (every place in found {
    takers.get(place.table) is some(some(taker))
      and taker < count
      and parties[taker].ticket == place.ticket
  })
    and every table, taker in takers {
      if taker is some(turn) and turn < count {
        found.has(Place { ticket: parties[turn].ticket, table })
      }
    }
}

// The table is empty, or its family has been asked to finish, or will finish in the time that the
// room waits for a table or that goodbyes would take.
pub spec fn is_free_soon(day: Day, table: Table) -> Bool {
  visit = table.visit else return true
  left = visit.due(day.policy) - day.now
  visit.notice is not none or left <= day.policy.patience or left <= day.policy.goodbye
}

// The party could have this table without anyone else's visit being shortened.
pub spec fn could_have(day: Day, party: Party, table: Table) -> Bool {
  is_free_soon(day, table)
    and (table.held_for is none or table.held_for == party.ticket)
    and day.can_use(party, table, day.free_at(table))
}

pub spec fn has_no_repeats(placed: [Place]) -> Bool {
  every later, place in placed {
    every earlier in placed[..later] {
      earlier.table != place.table and earlier.ticket != place.ticket
    }
  }
}

pub spec fn is_placed(party: Party, placed: [Place]) -> Bool {
  any place in placed { place.ticket == party.ticket }
}

pub spec fn is_crowded_out(day: Day, party: Party, placed: [Place]) -> Bool {
  every position, table in day.tables {
    if could_have(day, party, table) {
      any place in placed { place.table == position }
    }
  }
}

// A plan has a table for each of these parties. This one gives a different table, which it could
// have, to the last of them and to each one that's placed.
pub spec fn makes_room(plan: [Size], parties: [Party], placed: [Place], day: Day) -> Bool {
  plan.size >= parties.size and every turn, party in parties {
    if turn == parties.size - 1 or is_placed(party, placed) {
      plan[turn] < day.tables.size
        and could_have(day, party, day.tables[plan[turn]])
        and every ahead in 0..turn {
          if is_placed(parties[ahead], placed) { plan[ahead] != plan[turn] }
        }
    }
  }
}

// This plan gives a different table, which it could have, to each party that's placed. The one
// whose turn it is sits down sooner, and none that's ahead of it sits down later.
spec fn seats_sooner(plan: [Size], turn: Int, parties: [Party], placed: [Place], day: Day) -> Bool {
  plan.size >= parties.size and is_placed(parties[turn], placed) and every at, party in parties {
    every place in placed {
      if place.ticket == party.ticket {
        plan[at] < day.tables.size
          and could_have(day, party, day.tables[plan[at]])
          and (every ahead in 0..at {
            if is_placed(parties[ahead], placed) { plan[ahead] != plan[at] }
          })
          and (at != turn or is_sooner(day, plan[at], place.table))
          and (at >= turn or not is_sooner(day, place.table, plan[at]))
      }
    }
  }
}

// An empty table is sooner than one that's still to be cleared.
spec fn is_sooner(day: Day, position: Size, other: Size) -> Bool {
  (ours, theirs) = (day.tables[position], day.tables[other])
  day.free_at(ours) < day.free_at(theirs) or (ours.visit is none and theirs.visit is not none)
}

// A party that has no place was either tried, or came after every open table had been taken.
proof fn has_no_room(
  turn: Size,
  day: Day,
  parties: [read Party],
  open: [Size],
  choices: [List<Size>],
  takers: [Size?],
  placed: [Place],
) {
  require turn < parties.size and takers.size == day.tables.size
  require matching.is_shared_out(choices, takers) and are_their_choices(day, parties, choices)
  require every at, party in parties { is_placed(party, placed) == takers.has(at) }
  require are_the_open_tables(day, open)
  require choices.size == parties.size or every position in open { takers[position] is not none }

  claim every plan: List<Size> {
    takers.has(turn) or not makes_room(plan, parties[..turn + 1], placed, day)
  }

  if turn >= choices.size {
    prove every plan: List<Size> { not matching.crowds_in(plan, turn, takers, open) } by {
      matching.too_few_tables(plan, turn, takers, open)
    }
  }
}

// If a table that the party could have were going to nobody, there'd be a plan with room for it.
proof fn leaves_none_free(turn: Size, day: Day, parties: [read Party], placed: [Place]) {
  require turn < parties.size
    and parties.all_distinct(party => party.ticket)
    and has_no_repeats(placed)
  require every place in placed {
    place.table < day.tables.size and any party in parties {
      party.ticket == place.ticket and could_have(day, party, day.tables[place.table])
    }
  }

  require every plan: List<Size> {
    is_placed(parties[turn], placed) or not makes_room(plan, parties[..turn + 1], placed, day)
  }

  claim is_placed(parties[turn], placed) or is_crowded_out(day, parties[turn], placed)

  spare = range_list(0, day.tables.size).first_where(
    position => could_have(day, parties[turn], day.tables[position])
      and placed.all(place => place.table != position)
  )

  if spare is some(position) and not is_placed(parties[turn], placed) {
    plan: List<Size> = parties.map(
      party => placed.first_where(place => place.ticket == party.ticket)?.table else position
    )
    prove every at, party in parties {
      if is_placed(party, placed) {
        placed.has(Place { ticket: party.ticket, table: plan[at] })
      } else {
        plan[at] == position
      }
    }

    prove makes_room(plan, parties[..turn + 1], placed, day)
  }
}

proof fn has_none_sooner(
  turn: Size,
  day: Day,
  parties: [read Party],
  choices: [List<Size>],
  ready: [Int],
  takers: [Size?],
  placed: [Place],
) {
  require turn < parties.size and takers.size == day.tables.size and ready.size == takers.size
  require matching.is_shared_out(choices, takers) and are_their_choices(day, parties, choices)
  require are_the_places(placed, parties, choices.size, takers)
  require every at, party in parties { is_placed(party, placed) == takers.has(at) }
  require every position, table in day.tables { ready[position] == readiness(day, table) }
  require every at in 0..choices.size {
    every plan: List<Size> {
      not matching.is_sooner_plan(plan, at, choices, ready, takers)
    }
  }

  claim every plan: List<Size> { not seats_sooner(plan, turn, parties, placed, day) }

  prove every a in 0..ready.size {
    every b in 0..ready.size { is_sooner(day, a, b) == (ready[a] < ready[b]) }
  }

  prove every plan: List<Size> {
    if seats_sooner(plan, turn, parties, placed, day) {
      matching.is_sooner_plan(plan, turn, choices, ready, takers)
    }
  }
}
