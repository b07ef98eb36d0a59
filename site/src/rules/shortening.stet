// Chooses which visit to shorten, when a party has no table coming and can't wait for one.
import ./day { Day }
import ./line_up
import ./look_ahead { Hardship, Prospect }
import ./party { Party }
import ./policy { Priority }
import ./table { Table }
import ./visit { Reason, Visit }

// The ticket of a party that has no table coming and can't wait, and what it faces.
pub data Plea { ticket: Int, hardship: Hardship }

// A visit that it would help to shorten, and the plea of the first party in turn that can use its
// table.
pub data Candidate { table: Size, visit: Visit, plea: Plea }

// The party with `ticket` is asked to finish, so that the one with `for_ticket` can have its table.
// That's the `neediest` party, unless one that's ahead of it can have the table and set nobody
// back.
pub data Proposal {
  table: Size,
  ticket: Int,
  for_ticket: Int,
  reason: Reason,
  plea: Plea,
  neediest: Int,
}

pub fn propose(day: Day) -> Proposal? {
  // The visit has had its guaranteed minutes, and the party it's shortened for can use the table.
  claim if result is some(proposal) { is_justified(day, proposal) }

  // That party has no table coming, and the visit wasn't about to end anyway.
  claim if result is some(proposal) {
    not line_up.is_free_soon(day, day.tables[proposal.table]) and every party in day.waiting {
      if party.ticket == proposal.for_ticket {
        has_no_table_coming(day, party) and line_up.is_crowded_out(day, party, line_up.places(day))
      }
    }
  }

  // The table can be used by a party that has none coming and can't wait, and the proposal says
  // what that party faces.
  claim if result is some(proposal) { is_true_plea(day, proposal.plea, day.tables[proposal.table]) }

  // No family loses minutes for nothing. With the table held as proposed, that party would sit down
  // sooner, unless it faces no visit, which it can take a second cut to mend.
  claim if result is some(proposal) {
    is_worth_it(day, proposal.plea, proposal.table, proposal.for_ticket)
  }

  // Nobody is passed over without a cause. The party that gets the table sets nobody back, and each
  // one ahead of it that wants the table would.
  claim if result is some(proposal) { keeps_to_the_queue(day, proposal) }

  // No second visit is shortened for a party that a table is already held for.
  claim if result is some(proposal) {
    every party in day.waiting {
      every table in day.tables {
        if party.ticket == proposal.for_ticket and table.held_for == party.ticket {
          not line_up.could_have(day, party, table)
        }
      }
    }
  }

  // A family that was shortened last time is chosen only when nobody else is eligible.
  claim if result is some(proposal) and is_protected_at(day.tables[proposal.table]) {
    every table in day.tables {
      if could_be_asked(day, table) { is_protected_at(table) }
    }
  }

  // No other candidate comes earlier by the room's priorities.
  claim if result is some(proposal) {
    any chosen in candidates(day) {
      chosen.table == proposal.table
        and every other in candidates(day) { rank(day, chosen.visit) <= rank(day, other.visit) }
    }
  }

  // In the room's own words, no visit that could make room should have been asked first.
  claim if result is some(proposal) and day.tables[proposal.table].visit is some(chosen) {
    every table in day.tables {
      if would_help(day, table) and table.visit is some(other) {
        not is_spared_before(day, chosen, other)
      }
    }
  }

  // A waiting party isn't left without a proposal while an unprotected visit could make room.
  claim if result is none {
    every candidate in candidates(day) { candidate.visit.party.history.was_shortened_last }
  }

  // There's a proposal whenever a visit could make room, unless it's protected and another isn't.
  claim (result is not none) == any table in day.tables {
    would_help(day, table)
      and (not is_protected_at(table) or every other in day.tables {
        if could_be_asked(day, other) { is_protected_at(other) }
      })
  }

  all = candidates(day)
  chosen = try all.min_by(candidate => rank(day, candidate.visit))
  prove all.has(chosen) and every other in all { rank(day, chosen.visit) <= rank(day, other.visit) }
  prove every other in all { not is_spared_before(day, chosen.visit, other.visit) } by {
    ranks_by_priorities(day, chosen.visit, other.visit)
  }

  if is_shielded(day, chosen.visit) { return none }

  outlook = look_ahead.prospects(day)
  neediest = neediest_for(day, chosen.table, chosen.plea.ticket, outlook)
  Proposal {
    table: chosen.table,
    ticket: chosen.visit.party.ticket,
    for_ticket: first_in_turn(day, chosen.table, neediest, outlook),
    reason: reason_for(day, chosen, all),
    plea: chosen.plea,
    neediest,
  }
}

// Finds the first party that can have the table in place of the neediest, and set nobody back.
fn first_in_turn(day: Day, position: Size, neediest: Int, outlook: [Prospect]) -> Int {
  ahead = wanting_before(neediest, day, day.tables[position], outlook)
  if ahead.is_empty() { return neediest }
  otherwise = look_ahead.prospects(day.supposing(position, neediest))
  ahead.first_where(ticket => {
    afterwards = look_ahead.prospects(day.supposing(position, ticket))
    not afterwards.any(it => is_set_back(it, otherwise))
  }) else neediest
}

fn is_set_back(it: Prospect, otherwise: [Prospect]) -> Bool {
  if it.hardship is none { return false }
  start = look_ahead.start_for(it.party.ticket, otherwise) else return false
  stay = it.stay else return true
  stay.start > start
}

// Returns the ticket of the party that needs the table most. That's the one with the plea, unless
// its having the table would leave one that's ahead of it unable to wait.
fn neediest_for(day: Day, position: Size, pleader: Int, outlook: [Prospect]) -> Int {
  passed_over = wanting_before(pleader, day, day.tables[position], outlook)
  if passed_over.is_empty() { return pleader }
  afterwards = look_ahead.prospects(day.supposing(position, pleader))
  passed_over.first_where(ticket => look_ahead.hardship_for(ticket, afterwards) is not none)
    else pleader
}

// Says whether the party with the plea would sit down sooner. One that faces no visit needn't,
// since it can take two cuts to seat it.
fn helps(day: Day, cut: Candidate, outlook: [Prospect]) -> Bool {
  start = look_ahead.start_for(cut.plea.ticket, outlook) else return true
  neediest = neediest_for(day, cut.table, cut.plea.ticket, outlook)
  afterwards = look_ahead.prospects(day.supposing(cut.table, neediest))
  look_ahead.start_for(cut.plea.ticket, afterwards) is some(sooner) and sooner < start
}

// Lists the tickets of those that want the table, and are ahead of the party with this one.
fn wanting_before(ticket: Int, day: Day, table: Table, outlook: [Prospect]) -> List<Int> {
  turn = outlook.find_where(it => it.party.ticket == ticket) else panic("the party is waiting")
  wanting(day, table, outlook[..turn]).map(it => it.party.ticket)
}

// Lists, in turn, the parties that have no table coming and could use this one after the goodbyes.
pub fn wanting(day: Day, table: Table, outlook: [Prospect]) -> List<Prospect> {
  outlook.filter(it => wants(day, it, table))
}

fn wants(day: Day, prospect: Prospect, table: Table) -> Bool {
  claim result == (not prospect.has_table_coming and could_take(day, prospect.party, table))

  not prospect.has_table_coming and day.can_use(prospect.party, table, day.now + day.policy.goodbye)
}

// Lists the eligible visits whose tables can be used by a party that has none coming and can't
// wait.
pub fn candidates(day: Day) -> List<Candidate> {
  claim every candidate in result { is_sound(day, candidate) }
  claim every position, table in day.tables {
    if would_help(day, table) {
      any candidate in result { candidate.table == position }
    }
  }

  // The forecast asks at every minute, and there's often no visit to look ahead for.
  if not day.tables.any(table => is_worth_asking(day, table)) { return [] }
  outlook = look_ahead.prospects(day)
  var found = List<Candidate>()
  for position in 0..day.tables.size {
    invariant every candidate in found { is_sound(day, candidate) }
    invariant every earlier in 0..position {
      if would_help(day, day.tables[earlier]) {
        any candidate in found { candidate.table == earlier }
      }
    }

    if candidate_at(day, position, outlook) is some(candidate) { found.push(candidate) }
  }

  found
}

fn candidate_at(day: Day, position: Size, outlook: [Prospect]) -> Candidate? {
  proved require position < day.tables.size and outlook == look_ahead.prospects(day)

  claim (result is not none) == would_help(day, day.tables[position])
  claim if result is some(candidate) { candidate.table == position and is_sound(day, candidate) }

  table = day.tables[position]
  visit = try table.visit
  if not is_worth_asking(day, table) { return none }
  cut = Candidate { table: position, visit, plea: try plea_for(day, table, outlook) }
  if helps(day, cut, outlook) { cut } else { none }
}

// Finds the first party in turn that wants the table and can't wait.
pub fn plea_for(day: Day, table: Table, outlook: [Prospect]) -> Plea? {
  first = try outlook.first_where(it => it.hardship is not none and wants(day, it, table))
  Plea { ticket: first.party.ticket, hardship: try first.hardship }
}

pub fn is_worth_asking(day: Day, table: Table) -> Bool {
  not line_up.is_coming_free(day, table) and is_eligible(day, table)
}

pub fn is_eligible(day: Day, table: Table) -> Bool {
  claim result == could_be_asked(day, table)

  visit = table.visit else return false
  handover = day.now + day.policy.goodbye
  visit.notice is none
    and day.now >= visit.guarantee_ends()
    and visit.due(day.policy) > handover
    and day.waiting.any(party => day.can_use(party, table, handover))
}

pub fn is_protected(visit: Visit) -> Bool { visit.party.history.was_shortened_last }

// The other eligible visit may be no use to those who can't wait. Even so, the protected family
// isn't asked while there is one.
pub fn is_shielded(day: Day, visit: Visit) -> Bool {
  is_protected(visit)
    and day.tables.any(
      table => table.visit is some(other) and not is_protected(other) and is_eligible(day, table)
    )
}

// The visit with the lowest rank is asked first. A tie goes to the party that arrived later.
pub fn rank(day: Day, visit: Visit) -> (Bool, List<Int>, Int) {
  weights = day.policy.priorities.map(priority => weight(priority, visit))
  (is_protected(visit), weights, -visit.party.ticket)
}

// The greater the weight, the stronger the case for sparing the visit.
fn weight(priority: Priority, visit: Visit) -> Int {
  match priority {
    :earlier_cuts => visit.party.history.times_shortened
    :journey => visit.party.details.journey / 30
    :access => if visit.party.details.needs.is_empty() { 0 } else { 1 }
    :time_had => visit.started
  }
}

// Finds what set the chosen visit apart from the one that would have been asked next.
fn reason_for(day: Day, chosen: Candidate, all: [Candidate]) -> Reason {
  if is_protected(chosen.visit) { return :last_resort }
  others = all.filter(other => other.table != chosen.table)
  next = others.min_by(other => rank(day, other.visit)) else return :only_one
  if is_protected(next.visit) { return :others_protected }
  deciding =
    day.policy.priorities.first_where(it => weight(it, chosen.visit) != weight(it, next.visit))
  if deciding is some(priority) { :priority(priority) } else { :latest_arrival }
}

// The rest of this file states the brief's rules for the claims. It's written from the plain
// fields, so that it doesn't share a slip with the code above.

spec fn is_protected_at(table: Table) -> Bool {
  table.visit is some(visit) and visit.party.history.was_shortened_last
}

spec fn has_had_guarantee(day: Day, visit: Visit) -> Bool {
  day.now - visit.started >= visit.guaranteed + visit.made_up
}

// The party is checked, fits the table, and would have ten minutes there after the goodbyes.
spec fn could_take(day: Day, party: Party, table: Table) -> Bool {
  earliest_end = day.now + day.policy.goodbye + 10
  party.is_checked
    and party.details.size <= table.seats
    and (every need in party.details.needs { table.features.has(need) })
    and earliest_end <= day.policy.closes
    and (if party.details.last_bus is some(bus) {
      earliest_end + day.policy.walk <= bus
    } else {
      true
    })
}

// This is what the brief calls eligible. A visit that would be over before the goodbyes were can't
// be shortened, and nor can one that has been already.
pub spec fn could_be_asked(day: Day, table: Table) -> Bool {
  table.visit is some(visit)
    and visit.notice is none
    and has_had_guarantee(day, visit)
    and visit.due(day.policy) > day.now + day.policy.goodbye
    and any party in day.waiting { could_take(day, party, table) }
}

spec fn would_help(day: Day, table: Table) -> Bool {
  could_be_asked(day, table) and not line_up.is_free_soon(day, table) and any party in day.waiting {
    has_no_table_coming(day, party) and cannot_wait(day, party) and could_take(day, party, table)
  }
}

// The claims on `line_up.places` say when that may be.
spec fn has_no_table_coming(day: Day, party: Party) -> Bool {
  not line_up.is_placed(party, line_up.places(day))
}

// The claims on `look_ahead.prospects` say when that is.
spec fn cannot_wait(day: Day, party: Party) -> Bool {
  any it in look_ahead.prospects(day) { it.party == party and it.hardship is not none }
}

spec fn is_sound(day: Day, candidate: Candidate) -> Bool {
  day.tables.get(candidate.table) is some(table)
    and table.visit == candidate.visit
    and could_be_asked(day, table)
    and not line_up.is_free_soon(day, table)
    and line_up.places(day) returns _
    and is_true_plea(day, candidate.plea, table)
}

spec fn is_true_plea(day: Day, plea: Plea, table: Table) -> Bool {
  any party in day.waiting {
    party.ticket == plea.ticket
      and has_no_table_coming(day, party)
      and could_take(day, party, table)
      and any it in look_ahead.prospects(day) { it.party == party and it.hardship == plea.hardship }
  }
}

spec fn is_worth_it(day: Day, plea: Plea, position: Size, for_ticket: Int) -> Bool {
  plea.hardship == :no_visit or any before in look_ahead.prospects(day) {
    before.party.ticket == plea.ticket
      and any after in look_ahead.prospects(day.supposing(position, for_ticket)) {
        after.party.ticket == plea.ticket and sits_later(before, after)
      }
  }
}

spec fn keeps_to_the_queue(day: Day, proposal: Proposal) -> Bool {
  (outlook, position) = (look_ahead.prospects(day), proposal.table)
  not sets_someone_back(day, position, proposal.for_ticket, proposal.neediest)
    and every turn, it in outlook {
      if it.party.ticket == proposal.for_ticket {
        every ahead in outlook[..turn] {
          if not ahead.has_table_coming and could_take(day, ahead.party, day.tables[position]) {
            sets_someone_back(day, position, ahead.party.ticket, proposal.neediest)
          }
        }
      }
    }
}

// With the table held for this party instead of that one, somebody would sit down later, and would
// be unable to wait.
spec fn sets_someone_back(day: Day, position: Size, for_ticket: Int, instead_of: Int) -> Bool {
  any it in look_ahead.prospects(day.supposing(position, for_ticket)) {
    it.hardship is not none
      and any other in look_ahead.prospects(day.supposing(position, instead_of)) {
        other.party.ticket == it.party.ticket and sits_later(it, other)
      }
  }
}

// No visit counts as later than any time, but not as later than no visit.
spec fn sits_later(it: Prospect, other: Prospect) -> Bool {
  other.stay is some(sooner) and if it.stay is some(stay) { stay.start > sooner.start }
}

spec fn is_justified(day: Day, proposal: Proposal) -> Bool {
  day.tables.get(proposal.table) is some(table)
    and table.visit is some(visit)
    and visit.party.ticket == proposal.ticket
    and could_be_asked(day, table)
    and any party in day.waiting {
      party.ticket == proposal.for_ticket and could_take(day, party, table)
    }
}

spec fn has_stronger_case(priority: Priority, visit: Visit, other: Visit) -> Bool {
  (ours, theirs) = (visit.party, other.party)
  match priority {
    :earlier_cuts => ours.history.times_shortened > theirs.history.times_shortened
    :journey => ours.details.journey / 30 > theirs.details.journey / 30
    :access => ours.details.needs.size > 0 and theirs.details.needs.size == 0
    :time_had => visit.started > other.started
  }
}

// Protection decides, then the first priority on which the visits differ, and then who came first.
spec fn is_spared_before(day: Day, visit: Visit, other: Visit) -> Bool {
  is_ours_protected = visit.party.history.was_shortened_last
  if is_ours_protected != other.party.history.was_shortened_last { return is_ours_protected }
  deciding = day.policy.priorities.first_where(
    it => has_stronger_case(it, visit, other) or has_stronger_case(it, other, visit)
  )
  if deciding is some(priority) {
    has_stronger_case(priority, visit, other)
  } else {
    visit.party.ticket < other.party.ticket
  }
}

proof fn ranks_by_priorities(day: Day, visit: Visit, other: Visit) {
  claim if rank(day, visit) returns ours and rank(day, other) returns theirs {
    if is_spared_before(day, visit, other) { theirs < ours }
  }
}
