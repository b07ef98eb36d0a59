// Says of each visit whether it would help to cut it, and if not, why not. A visit is a candidate
// just when `would_help`, below, says so.
part of shortening

// Why a visit is left alone, or else that it would help to cut it. A visit gets the first of these
// that applies.
pub type Verdict =
  | already_asked
  | ends_soon
  | guaranteed
  // No waiting party can use its table.
  | unusable
  // Those who could use it have tables coming.
  | not_wanted
  // These are all who want it, and they can wait.
  | can_wait(tickets: List<Int>)
  // The named party would sit down no sooner for the cut.
  | no_sooner(named_ticket: Int)
  // The cut would leave these parties with no visit.
  | strands(tickets: List<Int>)
  | helps(named_turn: Size)

// A visit that it would help to shorten.
pub data Candidate { table: Size, visit: Visit, named_turn: Size }

// Lists the eligible visits whose tables can be used by a party that has none coming and can't
// wait, and that it would help to cut.
pub fn candidates(day: Day) -> List<Candidate> {
  claim every candidate in result { is_sound(day, candidate) }
  claim every position in 0..day.tables.size {
    if would_help(day, position) {
      any candidate in result { candidate.table == position }
    }
  }

  // The forecast asks at every minute, and there's often no visit to look ahead for.
  is_any_in_question = day.tables.any(
    table => table.visit is some(visit) and verdict_at_a_glance(day, table, visit) is none
  )
  if not is_any_in_question { return [] }
  look_ahead = look_ahead_of(day)
  var found = List<Candidate>()
  for position in 0..day.tables.size {
    invariant every candidate in found { is_sound(day, candidate) }
    invariant every earlier in 0..position {
      if would_help(day, earlier) {
        any candidate in found { candidate.table == earlier }
      }
    }

    visit = day.tables[position].visit else continue
    if verdict_on(day, position, visit, look_ahead) is :helps(named_turn) {
      found.push(Candidate { table: position, visit, named_turn })
    }
  }

  found
}

// Judges the visit at this table. The proposal and all that Do now says of the other visits come
// from here, so a new reason to leave a visit alone only needs a case in `Verdict`, and its words.
pub fn verdict_on(day: Day, position: Size, visit: Visit, look_ahead: [Row]) -> Verdict {
  proved require position < day.tables.size and day.tables[position].visit == visit

  spec is_current = look_ahead == look_ahead_of(day)
  claim if is_current { (result is :helps(_)) == would_help(day, position) }
  claim if is_current and result is :helps(named_turn) {
    is_sound(day, Candidate { table: position, visit, named_turn })
  }

  table = day.tables[position]
  if verdict_at_a_glance(day, table, visit) is some(verdict) { return verdict }
  if named_turn_for(day, table, look_ahead) is some(named_turn) {
    return verdict_on_cut(day, position, named_turn, look_ahead)
  }

  wanting = look_ahead.filter_map(it => if wants(day, it, table) { it.party.ticket } else { none })
  if wanting.is_empty() { :not_wanted } else { :can_wait(wanting) }
}

// Returns the verdict, if it can be given without looking ahead. A visit that ends soon may still
// be eligible, but its table is waited for.
fn verdict_at_a_glance(day: Day, table: Table, visit: Visit) -> Verdict? {
  if visit.notice is none and line_up.is_coming_free(day, table) { return :ends_soon }
  why_ineligible(day, table, visit)
}

fn why_ineligible(day: Day, table: Table, visit: Visit) -> Verdict? {
  handover = day.now + day.policy.goodbye
  if visit.notice is not none { return :already_asked }
  if visit.due(day.policy) <= handover { return :ends_soon }
  if day.now < visit.guarantee_ends() { return :guaranteed }
  if not day.waiting.any(party => day.can_use(party, table, handover)) { return :unusable }
  none
}

pub fn is_eligible(day: Day, table: Table) -> Bool {
  claim result == could_be_asked(day, table)

  table.visit is some(visit) and why_ineligible(day, table, visit) is none
}

// Looks ahead as if the neediest party had the table. The named party has to sit down sooner,
// unless it faces no visit, since it can take two cuts to seat it. Either way, nobody may lose a
// visit.
fn verdict_on_cut(day: Day, position: Size, named_turn: Size, look_ahead: [Row]) -> Verdict {
  proved require may_suppose(day, position) and named_turn < look_ahead.size

  claim (result is :helps(_)) == helps_named(day, position, named_turn, look_ahead)
  claim if result is :helps(turn) { turn == named_turn }

  (_, afterwards) = neediest_turn_for(day, position, named_turn, look_ahead)
  named = look_ahead[named_turn]
  if named.stay is some(stay) {
    start = start_for(named.party.ticket, afterwards) else return :no_sooner(named.party.ticket)
    if start >= stay.start { return :no_sooner(named.party.ticket) }
  }

  stranded =
    look_ahead.filter(it => it.stay is not none and start_for(it.party.ticket, afterwards) is none)
  if stranded.is_empty() {
    :helps(named_turn)
  } else {
    :strands(stranded.map(it => it.party.ticket))
  }
}

// The rest of this file is for the claims. It's written apart from the code above on purpose, so
// that the two don't share a slip.

spec fn would_help(day: Day, position: Size) -> Bool {
  may_suppose(day, position)
    and not line_up.is_free_soon(day, day.tables[position])
    and any turn in 0..look_ahead_of(day).size {
      is_named(day, day.tables[position], turn, look_ahead_of(day))
        and helps_named(day, position, turn, look_ahead_of(day))
    }
}

// The holder has no table coming, and the visit wasn't about to end anyway.
spec fn is_needed_by_holder(day: Day, proposal: Proposal) -> Bool {
  not line_up.is_free_soon(day, day.tables[proposal.table]) and every party in day.waiting {
    if party.ticket == proposal.holder_ticket {
      has_no_table_coming(day, party) and line_up.is_crowded_out(day, party, line_up.places(day))
    }
  }
}

// No second visit is shortened for a party that a table is already held for.
spec fn is_holders_only_cut(day: Day, proposal: Proposal) -> Bool {
  every party in day.waiting {
    every table in day.tables {
      if party.ticket == proposal.holder_ticket and table.held_for == party.ticket {
        not line_up.could_have(day, party, table)
      }
    }
  }
}

// With the table held as proposed, the named party would sit down sooner, unless it faces no visit,
// which it can take a second cut to mend.
spec fn is_not_in_vain(day: Day, proposal: Proposal) -> Bool {
  not day.has_no_future_arrivals() or any it in look_ahead_of(day) {
    it.party.ticket == proposal.named.ticket
      and is_worth_it(day, proposal.table, it, proposal.holder_ticket)
  }
}

spec fn is_sound(day: Day, candidate: Candidate) -> Bool {
  day.tables.get(candidate.table) is some(table)
    and table.visit == candidate.visit
    and could_be_asked(day, table)
    and not line_up.is_free_soon(day, table)
    and line_up.places(day) returns _
    and is_named(day, table, candidate.named_turn, look_ahead_of(day))
    and helps_named(day, candidate.table, candidate.named_turn, look_ahead_of(day))
}

spec fn helps_named(day: Day, position: Size, named_turn: Int, look_ahead: [Row]) -> Bool {
  any turn, it in look_ahead {
    is_neediest(day, position, named_turn, turn, look_ahead)
      and is_worth_it(day, position, look_ahead[named_turn], it.party.ticket)
      and keeps_every_visit(day, position, it.party.ticket, look_ahead)
  }
}

// The party faces no visit, or would sit down sooner with the table held for this ticket.
spec fn is_worth_it(day: Day, position: Size, it: Row, holder_ticket: Int) -> Bool {
  it.stay is none or any after in look_ahead_if_cut(day, position, holder_ticket) {
    after.party.ticket == it.party.ticket and sits_later(it, after)
  }
}

// Each party that has a visit in this look ahead still has one if the table is held for this
// ticket.
spec fn keeps_every_visit(day: Day, position: Size, holder_ticket: Int, look_ahead: [Row]) -> Bool {
  every it in look_ahead {
    it.stay is none or any after in look_ahead_if_cut(day, position, holder_ticket) {
      after.party.ticket == it.party.ticket and after.stay is not none
    }
  }
}

// No visit counts as later than any time, but not as later than no visit.
spec fn sits_later(it: Row, other: Row) -> Bool {
  other.stay is some(sooner) and if it.stay is some(stay) { stay.start > sooner.start }
}
