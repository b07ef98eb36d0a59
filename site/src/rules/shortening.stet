// Chooses which visit to shorten, when a party has no table coming and can't wait for one.
import ./day { Day }
import ./line_up
import ./look_ahead { Hardship, Row, hardship_for, look_ahead_of, start_for }
import ./party { Party }
import ./policy { Priority }
import ./table { Table }
import ./visit { Reason, Visit }

// The party with `ticket` is asked to finish. Three waiting parties have a part in that, and
// they're often the same one:
// - The *named party* is the first in turn that wants the table and can't wait.
// - The *neediest* is the named party, unless one ahead of it would then be unable to wait.
// - The *holder* gets the table. It's the neediest, unless one ahead of that sets nobody back.
// In the code, a `_ticket` is such a party's ticket, and a `_turn` is its place in the look ahead.
pub data Proposal {
  table: Size,
  ticket: Int,
  reason: Reason,
  named: NamedParty,
  neediest_ticket: Int,
  holder_ticket: Int,
}

pub data NamedParty { ticket: Int, hardship: Hardship }

// A visit that it would help to shorten.
pub data Candidate { table: Size, visit: Visit, named_turn: Size }

// Why a visit is left alone, or else that it would help to cut it. A visit gets the first of these
// that applies.
pub type Verdict =
  | already_asked
  | ends_soon
  | guaranteed
  // No waiting party can use its table.
  | unusable
  // Those who could use it have tables coming.
  | not_wanted
  // These are all who want it, and they can wait.
  | can_wait(tickets: List<Int>)
  // The named party would sit down no sooner for the cut.
  | no_sooner(named_ticket: Int)
  // The cut would leave these parties with no visit.
  | strands(tickets: List<Int>)
  | helps(named_turn: Size)

pub fn propose(day: Day) -> Proposal? {
  // The visit has had its guaranteed minutes, and the party it's shortened for can use the table.
  claim if result is some(proposal) { is_justified(day, proposal) }

  // That party has no table coming, and the visit wasn't about to end anyway.
  claim if result is some(proposal) {
    not line_up.is_free_soon(day, day.tables[proposal.table]) and every party in day.waiting {
      if party.ticket == proposal.holder_ticket {
        has_no_table_coming(day, party) and line_up.is_crowded_out(day, party, line_up.places(day))
      }
    }
  }

  // The table can be used by a party that has none coming and can't wait, and the proposal says
  // what that party faces.
  claim if result is some(proposal) {
    is_named_truly(day, proposal.named, day.tables[proposal.table])
  }

  // It's the first such party in turn, and the neediest party is the one that the rules say.
  claim if result is some(proposal) { names_the_right_parties(day, proposal) }

  // No family loses minutes for nothing. With the table held as proposed, that party would sit down
  // sooner, unless it faces no visit, which it can take a second cut to mend.
  claim if result is some(proposal) and day.has_no_future_arrivals() {
    any it in look_ahead_of(day) {
      it.party.ticket == proposal.named.ticket
        and is_worth_it(day, proposal.table, it, proposal.holder_ticket)
    }
  }

  // With the table held as proposed, whoever would have had a visit still gets one.
  claim if result is some(proposal) {
    keeps_every_visit(day, proposal.table, proposal.holder_ticket, look_ahead_of(day))
  }

  // Nobody is passed over without a cause. The party that gets the table sets nobody back, and each
  // one ahead of it that wants the table would.
  claim if result is some(proposal) { keeps_to_the_queue(day, proposal) }

  // If the table goes to another party than the one that's named, the reason that's given is true.
  claim if result is some(proposal) { has_true_grounds(day, proposal) }

  // No second visit is shortened for a party that a table is already held for.
  claim if result is some(proposal) {
    every party in day.waiting {
      every table in day.tables {
        if party.ticket == proposal.holder_ticket and table.held_for == party.ticket {
          not line_up.could_have(day, party, table)
        }
      }
    }
  }

  // A family that was shortened last time is chosen only when nobody else is eligible.
  claim if result is some(proposal) and is_protected_at(day.tables[proposal.table]) {
    every table in day.tables {
      if could_be_asked(day, table) { is_protected_at(table) }
    }
  }

  // No other candidate comes earlier by the room's priorities.
  claim if result is some(proposal) {
    any chosen in candidates(day) {
      chosen.table == proposal.table
        and every other in candidates(day) { rank(day, chosen.visit) <= rank(day, other.visit) }
    }
  }

  // In the room's own words, no visit that could make room should have been asked first.
  claim if result is some(proposal) and day.tables[proposal.table].visit is some(chosen) {
    every position, table in day.tables {
      if would_help(day, position) and table.visit is some(other) {
        not is_spared_before(day, chosen, other)
      }
    }
  }

  // A waiting party isn't left without a proposal while an unprotected visit could make room.
  claim if result is none {
    every candidate in candidates(day) { candidate.visit.party.history.was_shortened_last }
  }

  // There's a proposal whenever a visit could make room, unless it's protected and another isn't.
  claim (result is not none) == any position, table in day.tables {
    would_help(day, position)
      and (not is_protected_at(table) or every other in day.tables {
        if could_be_asked(day, other) { is_protected_at(other) }
      })
  }

  all = candidates(day)
  chosen = try all.min_by(candidate => rank(day, candidate.visit))
  prove all.has(chosen) and every other in all { rank(day, chosen.visit) <= rank(day, other.visit) }
  prove every other in all { not is_spared_before(day, chosen.visit, other.visit) } by {
    ranks_by_priorities(day, chosen.visit, other.visit)
  }

  if is_shielded(day, chosen.visit) { return none }

  look_ahead = look_ahead_of(day)
  named = look_ahead[chosen.named_turn]
  (neediest_turn, otherwise) = neediest_turn_for(day, chosen.table, chosen.named_turn, look_ahead)
  holder_turn = holder_turn_for(day, chosen.table, neediest_turn, look_ahead, otherwise)
  proof still_helps(day, chosen.table, chosen.named_turn, neediest_turn, holder_turn, look_ahead)
  proof still_keeps_visits(day, chosen.table, neediest_turn, holder_turn, look_ahead)
  Proposal {
    table: chosen.table,
    ticket: chosen.visit.party.ticket,
    holder_ticket: look_ahead[holder_turn].party.ticket,
    reason: reason_for(day, chosen, all),
    named: NamedParty { ticket: named.party.ticket, hardship: try named.hardship },
    neediest_ticket: look_ahead[neediest_turn].party.ticket,
  }
}

// Returns the turn of the first party that wants the table and can't wait.
fn named_turn_for(day: Day, table: Table, look_ahead: [Row]) -> Size? {
  claim match result {
    some(turn) => is_named(day, table, turn, look_ahead)
    none => every it in look_ahead { not could_be_named(day, it, table) }
  }

  look_ahead.find_where(it => it.hardship is not none and wants(day, it, table))
}

// Returns the turn of the party that needs the table most, and the look ahead if it had it. That's
// the named party, unless its having the table would leave one that's ahead of it unable to wait.
fn neediest_turn_for(
  day: Day,
  position: Size,
  named_turn: Size,
  look_ahead: [Row],
) -> (Size, List<Row>) {
  proved require may_suppose(day, position) and named_turn < look_ahead.size

  claim is_neediest(day, position, named_turn, result.0, look_ahead)
  claim look_ahead_if_cut(day, position, look_ahead[result.0].party.ticket) returns _
  claim result.1 == look_ahead_if_cut(day, position, look_ahead[result.0].party.ticket)

  (table, ahead) = (day.tables[position], look_ahead[..named_turn])
  afterwards = look_ahead_if_cut(day, position, look_ahead[named_turn].party.ticket)
  turn = ahead.find_where(
    it => wants(day, it, table) and hardship_for(it.party.ticket, afterwards) is not none
  ) else return (named_turn, afterwards)
  (turn, look_ahead_if_cut(day, position, look_ahead[turn].party.ticket))
}

// Looks ahead as if the neediest party had the table. The named party has to sit down sooner,
// unless it faces no visit, since it can take two cuts to seat it. Either way, nobody may lose a
// visit.
fn verdict_on_cut(day: Day, position: Size, named_turn: Size, look_ahead: [Row]) -> Verdict {
  proved require may_suppose(day, position) and named_turn < look_ahead.size

  claim (result is :helps(_)) == helps_named(day, position, named_turn, look_ahead)
  claim if result is :helps(turn) { turn == named_turn }

  (_, afterwards) = neediest_turn_for(day, position, named_turn, look_ahead)
  named = look_ahead[named_turn]
  if named.stay is some(stay) {
    start = start_for(named.party.ticket, afterwards) else return :no_sooner(named.party.ticket)
    if start >= stay.start { return :no_sooner(named.party.ticket) }
  }

  stranded =
    look_ahead.filter(it => it.stay is not none and start_for(it.party.ticket, afterwards) is none)
  if stranded.is_empty() {
    :helps(named_turn)
  } else {
    :strands(stranded.map(it => it.party.ticket))
  }
}

// Returns the turn of the first party that can have the table in place of the neediest, and set
// nobody back, or else the neediest's own.
fn holder_turn_for(
  day: Day,
  position: Size,
  neediest_turn: Size,
  look_ahead: [Row],
  otherwise: [Row],
) -> Size {
  proved require may_suppose(day, position) and neediest_turn < look_ahead.size
  proved require look_ahead_if_cut(day, position, look_ahead[neediest_turn].party.ticket) returns _
  proved require otherwise
    == look_ahead_if_cut(day, position, look_ahead[neediest_turn].party.ticket)

  spec neediest_ticket = look_ahead[neediest_turn].party.ticket
  claim result <= neediest_turn
  claim result == neediest_turn or is_harmless(day, position, look_ahead[result], neediest_ticket)
  claim every it in look_ahead[..result] { not is_harmless(day, position, it, neediest_ticket) }

  for turn, it in look_ahead[..neediest_turn] {
    if not wants(day, it, day.tables[position]) { continue }
    afterwards = look_ahead_if_cut(day, position, it.party.ticket)
    if not sets_back(afterwards, otherwise) { return turn }
  }

  neediest_turn
}

// Looks ahead as if the visit at this table were cut, and the table held for this ticket.
fn look_ahead_if_cut(day: Day, position: Size, holder_ticket: Int) -> List<Row> {
  proved require may_suppose(day, position)

  look_ahead_of(day.supposing(position, holder_ticket))
}

fn sets_back(afterwards: [Row], otherwise: [Row]) -> Bool {
  proved require otherwise.all_distinct(it => it.party.ticket)

  claim result == is_anyone_set_back(afterwards, otherwise)

  afterwards.any(it => {
    if it.hardship is none { return false }
    start = start_for(it.party.ticket, otherwise) else return false
    stay = it.stay else return true
    stay.start > start
  })
}

// Says whether the party has no table coming, and could use this one after the goodbyes.
fn wants(day: Day, row: Row, table: Table) -> Bool {
  claim result == (not row.has_table_coming and could_take(day, row.party, table))

  not row.has_table_coming and day.can_use(row.party, table, day.now + day.policy.goodbye)
}

// Lists the eligible visits whose tables can be used by a party that has none coming and can't
// wait, and that it would help to cut.
pub fn candidates(day: Day) -> List<Candidate> {
  claim every candidate in result { is_sound(day, candidate) }
  claim every position in 0..day.tables.size {
    if would_help(day, position) {
      any candidate in result { candidate.table == position }
    }
  }

  // The forecast asks at every minute, and there's often no visit to look ahead for.
  is_any_in_question = day.tables.any(
    table => table.visit is some(visit) and verdict_at_a_glance(day, table, visit) is none
  )
  if not is_any_in_question { return [] }
  look_ahead = look_ahead_of(day)
  var found = List<Candidate>()
  for position in 0..day.tables.size {
    invariant every candidate in found { is_sound(day, candidate) }
    invariant every earlier in 0..position {
      if would_help(day, earlier) {
        any candidate in found { candidate.table == earlier }
      }
    }

    visit = day.tables[position].visit else continue
    if verdict_on(day, position, visit, look_ahead) is :helps(named_turn) {
      found.push(Candidate { table: position, visit, named_turn })
    }
  }

  found
}

// Judges the visit at this table. The proposal and all that Do now says of the other visits come
// from here, so a new reason to leave a visit alone only needs a case in `Verdict`, and its words.
pub fn verdict_on(day: Day, position: Size, visit: Visit, look_ahead: [Row]) -> Verdict {
  proved require position < day.tables.size and day.tables[position].visit == visit

  spec is_current = look_ahead == look_ahead_of(day)
  claim if is_current { (result is :helps(_)) == would_help(day, position) }
  claim if is_current and result is :helps(named_turn) {
    is_sound(day, Candidate { table: position, visit, named_turn })
  }

  table = day.tables[position]
  if verdict_at_a_glance(day, table, visit) is some(verdict) { return verdict }
  if named_turn_for(day, table, look_ahead) is some(named_turn) {
    return verdict_on_cut(day, position, named_turn, look_ahead)
  }

  wanting = look_ahead.filter_map(it => if wants(day, it, table) { it.party.ticket } else { none })
  if wanting.is_empty() { :not_wanted } else { :can_wait(wanting) }
}

// Returns the verdict, if it can be given without looking ahead. A visit that ends soon may still
// be eligible, but its table is waited for.
fn verdict_at_a_glance(day: Day, table: Table, visit: Visit) -> Verdict? {
  if visit.notice is none and line_up.is_coming_free(day, table) { return :ends_soon }
  why_ineligible(day, table, visit)
}

fn why_ineligible(day: Day, table: Table, visit: Visit) -> Verdict? {
  handover = day.now + day.policy.goodbye
  if visit.notice is not none { return :already_asked }
  if visit.due(day.policy) <= handover { return :ends_soon }
  if day.now < visit.guarantee_ends() { return :guaranteed }
  if not day.waiting.any(party => day.can_use(party, table, handover)) { return :unusable }
  none
}

pub fn is_eligible(day: Day, table: Table) -> Bool {
  claim result == could_be_asked(day, table)

  table.visit is some(visit) and why_ineligible(day, table, visit) is none
}

pub fn is_protected(visit: Visit) -> Bool { visit.party.history.was_shortened_last }

// The other eligible visit may be no use to those who can't wait. Even so, the protected family
// isn't asked while there is one.
pub fn is_shielded(day: Day, visit: Visit) -> Bool {
  is_protected(visit)
    and day.tables.any(
      table => table.visit is some(other) and not is_protected(other) and is_eligible(day, table)
    )
}

// The visit with the lowest rank is asked first. A tie goes to the party that arrived later.
pub fn rank(day: Day, visit: Visit) -> (Bool, List<Int>, Int) {
  weights = day.policy.priorities.map(priority => weight(priority, visit))
  (is_protected(visit), weights, -visit.party.ticket)
}

// The greater the weight, the stronger the case for sparing the visit.
fn weight(priority: Priority, visit: Visit) -> Int {
  match priority {
    :earlier_cuts => visit.party.history.times_shortened
    :journey => visit.party.details.journey / 30
    :access => if visit.party.details.needs.is_empty() { 0 } else { 1 }
    :time_had => visit.started
  }
}

// Finds what set the chosen visit apart from the one that would have been asked next.
fn reason_for(day: Day, chosen: Candidate, all: [Candidate]) -> Reason {
  if is_protected(chosen.visit) { return :last_resort }
  others = all.filter(other => other.table != chosen.table)
  next = others.min_by(other => rank(day, other.visit)) else return :only_one
  if is_protected(next.visit) { return :others_protected }
  deciding =
    day.policy.priorities.first_where(it => weight(it, chosen.visit) != weight(it, next.visit))
  if deciding is some(priority) { :priority(priority) } else { :latest_arrival }
}

// The rest of this file states the brief's rules for the claims. It's written from the plain
// fields, so that it doesn't share a slip with the code above.

spec fn is_protected_at(table: Table) -> Bool {
  table.visit is some(visit) and visit.party.history.was_shortened_last
}

spec fn has_had_guarantee(day: Day, visit: Visit) -> Bool {
  day.now - visit.started >= visit.guaranteed + visit.made_up
}

// The party is checked, fits the table, and would have ten minutes there after the goodbyes.
spec fn could_take(day: Day, party: Party, table: Table) -> Bool {
  earliest_end = day.now + day.policy.goodbye + 10
  party.is_checked
    and party.details.size <= table.seats
    and (every need in party.details.needs { table.features.has(need) })
    and earliest_end <= day.policy.closes
    and (if party.details.last_bus is some(bus) {
      earliest_end + day.policy.walk <= bus
    } else {
      true
    })
}

// This is what the brief calls eligible. A visit that would be over before the goodbyes were can't
// be shortened, and nor can one that has been already.
spec fn could_be_asked(day: Day, table: Table) -> Bool {
  table.visit is some(visit)
    and visit.notice is none
    and has_had_guarantee(day, visit)
    and visit.due(day.policy) > day.now + day.policy.goodbye
    and any party in day.waiting { could_take(day, party, table) }
}

pub spec fn may_suppose(day: Day, position: Int) -> Bool {
  0 <= position < day.tables.size and could_be_asked(day, day.tables[position])
}

spec fn could_want(day: Day, it: Row, table: Table) -> Bool {
  not it.has_table_coming and could_take(day, it.party, table)
}

spec fn could_be_named(day: Day, it: Row, table: Table) -> Bool {
  could_want(day, it, table) and it.hardship is not none
}

spec fn is_named(day: Day, table: Table, turn: Int, look_ahead: [Row]) -> Bool {
  0 <= turn < look_ahead.size
    and could_be_named(day, look_ahead[turn], table)
    and every ahead in 0..turn { not could_be_named(day, look_ahead[ahead], table) }
}

spec fn is_neediest(
  day: Day,
  position: Size,
  named_turn: Int,
  turn: Int,
  look_ahead: [Row],
) -> Bool {
  ticket = look_ahead[named_turn].party.ticket
  0 <= turn <= named_turn
    and (turn == named_turn or is_left_unable(day, position, ticket, look_ahead[turn]))
    and every ahead in 0..turn { not is_left_unable(day, position, ticket, look_ahead[ahead]) }
}

spec fn helps_named(day: Day, position: Size, named_turn: Int, look_ahead: [Row]) -> Bool {
  any turn, it in look_ahead {
    is_neediest(day, position, named_turn, turn, look_ahead)
      and is_worth_it(day, position, look_ahead[named_turn], it.party.ticket)
      and keeps_every_visit(day, position, it.party.ticket, look_ahead)
  }
}

spec fn would_help(day: Day, position: Size) -> Bool {
  may_suppose(day, position)
    and not line_up.is_free_soon(day, day.tables[position])
    and any turn in 0..look_ahead_of(day).size {
      is_named(day, day.tables[position], turn, look_ahead_of(day))
        and helps_named(day, position, turn, look_ahead_of(day))
    }
}

// The claims on `line_up.places` say when that may be.
spec fn has_no_table_coming(day: Day, party: Party) -> Bool {
  not line_up.is_placed(party, line_up.places(day))
}

spec fn is_sound(day: Day, candidate: Candidate) -> Bool {
  day.tables.get(candidate.table) is some(table)
    and table.visit == candidate.visit
    and could_be_asked(day, table)
    and not line_up.is_free_soon(day, table)
    and line_up.places(day) returns _
    and is_named(day, table, candidate.named_turn, look_ahead_of(day))
    and helps_named(day, candidate.table, candidate.named_turn, look_ahead_of(day))
}

spec fn is_named_truly(day: Day, named: NamedParty, table: Table) -> Bool {
  any party in day.waiting {
    party.ticket == named.ticket
      and has_no_table_coming(day, party)
      and could_take(day, party, table)
      and any it in look_ahead_of(day) { it.party == party and it.hardship == named.hardship }
  }
}

// The party faces no visit, or would sit down sooner with the table held for this ticket.
spec fn is_worth_it(day: Day, position: Size, it: Row, holder_ticket: Int) -> Bool {
  it.stay is none or any after in look_ahead_if_cut(day, position, holder_ticket) {
    after.party.ticket == it.party.ticket and sits_later(it, after)
  }
}

// Each party that has a visit in this look ahead still has one if the table is held for this
// ticket.
spec fn keeps_every_visit(day: Day, position: Size, holder_ticket: Int, look_ahead: [Row]) -> Bool {
  every it in look_ahead {
    it.stay is none or any after in look_ahead_if_cut(day, position, holder_ticket) {
      after.party.ticket == it.party.ticket and after.stay is not none
    }
  }
}

// The party wants the table, and couldn't wait if it were held for this ticket.
spec fn is_left_unable(day: Day, position: Size, holder_ticket: Int, it: Row) -> Bool {
  could_want(day, it, day.tables[position])
    and any after in look_ahead_if_cut(day, position, holder_ticket) {
      after.party.ticket == it.party.ticket and after.hardship is not none
    }
}

// The party wants the table, and sets nobody back by having it instead of this ticket.
spec fn is_harmless(day: Day, position: Size, it: Row, neediest_ticket: Int) -> Bool {
  could_want(day, it, day.tables[position])
    and look_ahead_if_cut(day, position, it.party.ticket) returns _
    and look_ahead_if_cut(day, position, neediest_ticket) returns _
    and not is_anyone_set_back(
      look_ahead_if_cut(day, position, it.party.ticket),
      look_ahead_if_cut(day, position, neediest_ticket),
    )
}

spec fn names_the_right_parties(day: Day, proposal: Proposal) -> Bool {
  look_ahead = look_ahead_of(day)
  any named_turn, it in look_ahead {
    it.party.ticket == proposal.named.ticket
      and is_named(day, day.tables[proposal.table], named_turn, look_ahead)
      and any turn, neediest in look_ahead {
        neediest.party.ticket == proposal.neediest_ticket
          and is_neediest(day, proposal.table, named_turn, turn, look_ahead)
      }
  }
}

spec fn keeps_to_the_queue(day: Day, proposal: Proposal) -> Bool {
  look_ahead = look_ahead_of(day)
  any turn, it in look_ahead {
    it.party.ticket == proposal.holder_ticket
      and (it.party.ticket == proposal.neediest_ticket
        or is_harmless(day, proposal.table, it, proposal.neediest_ticket))
      and every ahead in look_ahead[..turn] {
        not is_harmless(day, proposal.table, ahead, proposal.neediest_ticket)
      }
  }
}

// The party that gets the table is ahead of the named party. If it's the neediest, it couldn't wait
// otherwise.
spec fn has_true_grounds(day: Day, proposal: Proposal) -> Bool {
  (look_ahead, named_ticket) = (look_ahead_of(day), proposal.named.ticket)
  proposal.holder_ticket == named_ticket or any turn, it in look_ahead {
    it.party.ticket == named_ticket and any ahead in look_ahead[..turn] {
      ahead.party.ticket == proposal.holder_ticket
        and if proposal.holder_ticket == proposal.neediest_ticket {
          is_left_unable(day, proposal.table, named_ticket, ahead)
        }
    }
  }
}

// Somebody would sit down later, and would also be unable to wait.
spec fn is_anyone_set_back(afterwards: [Row], otherwise: [Row]) -> Bool {
  any it in afterwards {
    it.hardship is not none and any other in otherwise {
      other.party.ticket == it.party.ticket and sits_later(it, other)
    }
  }
}

// No visit counts as later than any time, but not as later than no visit.
spec fn sits_later(it: Row, other: Row) -> Bool {
  other.stay is some(sooner) and if it.stay is some(stay) { stay.start > sooner.start }
}

spec fn is_justified(day: Day, proposal: Proposal) -> Bool {
  day.tables.get(proposal.table) is some(table)
    and table.visit is some(visit)
    and visit.party.ticket == proposal.ticket
    and could_be_asked(day, table)
    and any party in day.waiting {
      party.ticket == proposal.holder_ticket and could_take(day, party, table)
    }
}

spec fn has_stronger_case(priority: Priority, visit: Visit, other: Visit) -> Bool {
  (ours, theirs) = (visit.party, other.party)
  match priority {
    :earlier_cuts => ours.history.times_shortened > theirs.history.times_shortened
    :journey => ours.details.journey / 30 > theirs.details.journey / 30
    :access => ours.details.needs.size > 0 and theirs.details.needs.size == 0
    :time_had => visit.started > other.started
  }
}

// Protection decides, then the first priority on which the visits differ, and then who came first.
spec fn is_spared_before(day: Day, visit: Visit, other: Visit) -> Bool {
  is_ours_protected = visit.party.history.was_shortened_last
  if is_ours_protected != other.party.history.was_shortened_last { return is_ours_protected }
  deciding = day.policy.priorities.first_where(
    it => has_stronger_case(it, visit, other) or has_stronger_case(it, other, visit)
  )
  if deciding is some(priority) {
    has_stronger_case(priority, visit, other)
  } else {
    visit.party.ticket < other.party.ticket
  }
}

proof fn ranks_by_priorities(day: Day, visit: Visit, other: Visit) {
  claim if rank(day, visit) returns ours and rank(day, other) returns theirs {
    if is_spared_before(day, visit, other) { theirs < ours }
  }
}

// A cut that helps with the table held for the neediest party still does with it held for another
// that sets nobody back. The named party either sits down no later, or can now wait, which it
// couldn't if it sat down as late as before.
proof fn still_helps(
  day: Day,
  position: Size,
  named_turn: Size,
  neediest_turn: Size,
  holder_turn: Size,
  look_ahead: [Row],
) {
  require may_suppose(day, position) and look_ahead == look_ahead_of(day)
  require holder_turn <= neediest_turn <= named_turn < look_ahead.size
    and look_ahead[named_turn].hardship is not none
  require is_worth_it(day, position, look_ahead[named_turn], look_ahead[neediest_turn].party.ticket)
  require holder_turn == neediest_turn
    or is_harmless(day, position, look_ahead[holder_turn], look_ahead[neediest_turn].party.ticket)

  claim if day.has_no_future_arrivals() {
    is_worth_it(day, position, look_ahead[named_turn], look_ahead[holder_turn].party.ticket)
  }

  before = look_ahead[named_turn]
  if holder_turn != neediest_turn
      and before.stay is not none
      and day.has_no_future_arrivals()
      and look_ahead_if_cut(day, position, look_ahead[holder_turn].party.ticket) returns afterwards
      and look_ahead_if_cut(
        day,
        position,
        look_ahead[neediest_turn].party.ticket,
      ) returns otherwise {
    prove any other in otherwise {
      other.party.ticket == before.party.ticket and sits_later(before, other)
    }

    // So the named party faced a wait of some minutes, which matters at a longest wait of 0.
    prove before.stay is some(stay) and stay.start > before.party.arrived
    prove any after in afterwards { after.party == before.party }
  }
}

// To lose a visit is to be set back, so a party that sets nobody back costs nobody one.
proof fn still_keeps_visits(
  day: Day,
  position: Size,
  neediest_turn: Size,
  holder_turn: Size,
  look_ahead: [Row],
) {
  require may_suppose(day, position) and holder_turn <= neediest_turn < look_ahead.size
  require keeps_every_visit(day, position, look_ahead[neediest_turn].party.ticket, look_ahead)
  require holder_turn == neediest_turn
    or is_harmless(day, position, look_ahead[holder_turn], look_ahead[neediest_turn].party.ticket)

  claim keeps_every_visit(day, position, look_ahead[holder_turn].party.ticket, look_ahead)

  if holder_turn != neediest_turn
      and look_ahead_if_cut(day, position, look_ahead[holder_turn].party.ticket) returns afterwards
      and look_ahead_if_cut(
        day,
        position,
        look_ahead[neediest_turn].party.ticket,
      ) returns otherwise {
    prove every other in otherwise {
      any after in afterwards { after.party == other.party }
    }
  }
}
