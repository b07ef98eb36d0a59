// Chooses among the candidates: by protection, then by the room's priorities, and then by arrival.
part of shortening

pub fn is_protected(visit: Visit) -> Bool { visit.party.history.was_shortened_last }

// The other eligible visit may be no use to those who can't wait. Even so, the protected family
// isn't asked while there is one.
pub fn is_shielded(day: Day, visit: Visit) -> Bool {
  is_protected(visit)
    and day.tables.any(
      table => table.visit is some(other) and not is_protected(other) and is_eligible(day, table)
    )
}

// The visit with the lowest rank is asked first. A tie goes to the party that arrived later.
pub fn rank(day: Day, visit: Visit) -> (Bool, List<Int>, Int) {
  weights = day.policy.priorities.map(priority => weight(priority, visit))
  (is_protected(visit), weights, -visit.party.ticket)
}

// The greater the weight, the stronger the case for sparing the visit.
fn weight(priority: Priority, visit: Visit) -> Int {
  match priority {
    :earlier_cuts => visit.party.history.times_shortened
    :journey => visit.party.details.journey / 30
    :access => if visit.party.details.needs.is_empty() { 0 } else { 1 }
    :time_had => visit.started
  }
}

// Finds what set the chosen visit apart from the one that would have been asked next.
fn reason_for(day: Day, chosen: Candidate, all: [Candidate]) -> Reason {
  if is_protected(chosen.visit) { return :last_resort }
  others = all.filter(other => other.table != chosen.table)
  next = others.min_by(other => rank(day, other.visit)) else return :only_one
  if is_protected(next.visit) { return :others_protected }
  deciding =
    day.policy.priorities.first_where(it => weight(it, chosen.visit) != weight(it, next.visit))
  if deciding is some(priority) { :priority(priority) } else { :latest_arrival }
}

// The rest of this file is for the claims. It's written apart from the code above on purpose, so
// that the two don't share a slip.

// The visit is a candidate, and no other has a lower rank.
spec fn is_first_candidate(day: Day, proposal: Proposal) -> Bool {
  any chosen in candidates(day) {
    chosen.table == proposal.table
      and every other in candidates(day) { rank(day, chosen.visit) <= rank(day, other.visit) }
  }
}

// In the room's own words, no visit that could make room should have been asked first.
spec fn follows_the_priorities(day: Day, chosen: Visit) -> Bool {
  every position, table in day.tables {
    if would_help(day, position) and table.visit is some(other) {
      not is_spared_before(day, chosen, other)
    }
  }
}

spec fn has_stronger_case(priority: Priority, visit: Visit, other: Visit) -> Bool {
  (ours, theirs) = (visit.party, other.party)
  match priority {
    :earlier_cuts => ours.history.times_shortened > theirs.history.times_shortened
    :journey => ours.details.journey / 30 > theirs.details.journey / 30
    :access => ours.details.needs.size > 0 and theirs.details.needs.size == 0
    :time_had => visit.started > other.started
  }
}

// Protection decides, then the first priority on which the visits differ, and then who came first.
spec fn is_spared_before(day: Day, visit: Visit, other: Visit) -> Bool {
  is_ours_protected = visit.party.history.was_shortened_last
  if is_ours_protected != other.party.history.was_shortened_last { return is_ours_protected }
  deciding = day.policy.priorities.first_where(
    it => has_stronger_case(it, visit, other) or has_stronger_case(it, other, visit)
  )
  if deciding is some(priority) {
    has_stronger_case(priority, visit, other)
  } else {
    visit.party.ticket < other.party.ticket
  }
}

proof fn ranks_by_priorities(day: Day, visit: Visit, other: Visit) {
  claim if rank(day, visit) returns ours and rank(day, other) returns theirs {
    if is_spared_before(day, visit, other) { theirs < ours }
  }
}
