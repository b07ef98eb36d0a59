// What each checked party would get if no more visits were shortened, and so who can't wait.
//
// This isn't the forecast in advice.stet, which gives the expected times. Both play the day
// forward. They seat parties by `line_up.seat_next`, and see them off by `Visit.is_over` and
// `Party.has_time`. The rest has to differ:
// - The forecast makes checks and cuts. The look ahead makes neither, since it's what decides on a
//   cut. Nor can it use `advice.follow`, which can reach a proposal, and so a look ahead. The
//   prover can't follow that circle.
// - The forecast starts by seating all who are being called, at the tables that they've been told.
//   The look ahead takes even those calls one at a time, as the coordinator will, so it can give a
//   party another table.
// - The forecast goes minute by minute, since a check or a cut can fall due in any, and keeps each
//   outcome. It looks ahead thousands of times, so the look ahead jumps to the end of the next
//   visit and keeps none.
import ./day { Day }
import ./line_up
import ./party { Party }

pub data Stay { table: Size, start: Int, end: Int }

// What a party that can't wait would face.
pub type Hardship = no_visit | few_minutes(minutes: Int) | long_wait(minutes: Int)

// What the look ahead gives one party. One that can wait has no hardship.
pub data Row { party: Party, has_table_coming: Bool, stay: Stay?, hardship: Hardship? }

// Has a row for each checked party: those with a table coming, and then the rest in turn.
pub fn look_ahead_of(day: Day) -> List<Row> {
  // It counts each checked party once, and no other.
  claim every it in result { day.waiting.has(it.party) and it.party.is_checked }
  claim every party in day.waiting {
    if party.is_checked {
      any it in result { it.party == party }
    }
  }

  claim result.all_distinct(it => it.party.ticket)
  claim every it in result {
    it.has_table_coming == line_up.is_placed(it.party, line_up.places(day))
  }

  // Those with a table coming are first.
  claim every turn, it in result {
    if it.has_table_coming {
      every ahead in result[..turn] { ahead.has_table_coming }
    }
  }

  // The claims on proposals speak of the places, so they need to know that finding them ends.
  claim line_up.places(day) returns _

  // Each sits at a table that it can use, once that's free, and no two have one at the same time.
  claim every it in result {
    if it.stay is some(stay) { could_sit(day, it.party, stay) }
  }

  claim every turn, it in result {
    every ahead in result[..turn] {
      if it.stay is some(ours) and ahead.stay is some(theirs) { do_not_overlap(ours, theirs) }
    }
  }

  // A party can't wait just when the room's rules say so, and it's told what its stay comes to.
  claim every it in result { is_judged_rightly(day, it) }

  // Each stays for its whole visit, or until it must leave, and none sits down in the past.
  claim every it in result {
    if it.stay is some(stay) { stays_its_time(day, it.party, stay) }
  }

  var in_order = line_up.queue(day)
  placed = line_up.places_among(day, in_order)
  in_order.sort_by(party => not placed.any(place => place.ticket == party.ticket))

  stays = stays_without_cuts(day) catch refusal {
    panic("the board refused its own advice: {refusal.message}")
  }

  in_order.map(party => {
    stay = stays.get(party.ticket)
    has_table_coming = placed.any(place => place.ticket == party.ticket)
    Row { party, has_table_coming, stay, hardship: hardship_of(day, party, stay, has_table_coming) }
  })
}

// Returns what the party with this ticket would face, if it can't wait.
pub fn hardship_for(ticket: Int, look_ahead: [Row]) -> Hardship? {
  look_ahead.first_where(it => it.party.ticket == ticket)?.hardship
}

// Returns when the party with this ticket would sit down, if it would.
pub fn start_for(ticket: Int, look_ahead: [Row]) -> Int? {
  look_ahead.first_where(it => it.party.ticket == ticket)?.stay?.start
}

// Plays the day forward, and returns the stay of each party that sits, by its ticket. Those who are
// being called now sit down before anyone leaves.
fn stays_without_cuts(day: Day) -> Map<Int, Stay> {
  claim if succeeds { are_possible(day, result) }

  var future = day, stays = Map<Int, Stay>()
  loop {
    invariant has_led_to(day, future, stays)

    while line_up.seat_next(edit future) is some(place) {
      invariant has_led_to(day, future, stays)

      end = future.free_at(future.tables[place.table])
      stays[place.ticket] = Stay { table: place.table, start: future.now, end }
    }

    if future.waiting.is_empty() { return stays }

    // Those who are left can't use a table that's still empty, so nobody is called until a visit
    // ends.
    next_end =
      future.tables.filter_map(table => table.visit?.due(day.policy)).min() else return stays
    future.advance(next_end)
    future.skip_departures()
  }
}

fn hardship_of(day: Day, party: Party, stay: Stay?, has_table_coming: Bool) -> Hardship? {
  it = stay else return :no_visit
  if it.end - it.start < day.policy.guaranteed { return :few_minutes(it.end - it.start) }
  wait = it.start - party.arrived

  // A table that's held for a party who will sit elsewhere can give a wait of no minutes at all.
  is_too_long =
    wait > day.policy.longest_wait or (day.policy.longest_wait == 0 and not has_table_coming)
  if is_too_long { :long_wait(wait) } else { none }
}

// The rest of this file is for the claims.

spec fn could_sit(day: Day, party: Party, stay: Stay) -> Bool {
  day.tables.get(stay.table) is some(table)
    and stay.start >= day.free_at(table)
    and table.suits(party.details)
    and stay.start + 10 <= party.leave_by(day.policy)
}

spec fn do_not_overlap(a: Stay, b: Stay) -> Bool {
  a.table != b.table or a.end <= b.start or b.end <= a.start
}

spec fn stays_its_time(day: Day, party: Party, stay: Stay) -> Bool {
  whole = day.policy.visit + min(party.history.owed, day.policy.make_up)
  stay.start >= day.now and stay.end == min(stay.start + whole, party.leave_by(day.policy))
}

spec fn are_possible(day: Day, stays: Map<Int, Stay>) -> Bool {
  every ticket, stay in stays {
    (any party in day.waiting {
      party.ticket == ticket and could_sit(day, party, stay) and stays_its_time(day, party, stay)
    })
      and every other_ticket, other in stays {
        other_ticket == ticket or do_not_overlap(stay, other)
      }
  }
}

// It's the same room later on, with nobody new. No table is free before it was due to be, or before
// the end of a stay there.
spec fn has_led_to(day: Day, future: Day, stays: Map<Int, Stay>) -> Bool {
  future.policy == day.policy
    and future.now >= day.now
    and (every party in future.waiting { day.waiting.has(party) })
    and future.tables.size == day.tables.size
    and (every position, table in day.tables {
      later = future.tables[position]
      (later.seats, later.features) == (table.seats, table.features)
        and future.free_at(later) >= day.free_at(table)
    })
    and are_possible(day, stays)
    and every _, stay in stays { stay.end <= future.free_at(future.tables[stay.table]) }
}

spec fn is_judged_rightly(day: Day, it: Row) -> Bool {
  stay = it.stay else return it.hardship == :no_visit
  (minutes, wait) = (stay.end - stay.start, stay.start - it.party.arrived)
  is_enough = minutes >= day.policy.guaranteed
  is_in_time =
    wait <= day.policy.longest_wait and (day.policy.longest_wait > 0 or it.has_table_coming)
  match it.hardship {
    none => is_enough and is_in_time
    some(:no_visit) => false
    some(:few_minutes(told)) => not is_enough and told == minutes
    some(:long_wait(told)) => is_enough and not is_in_time and told == wait
  }
}
