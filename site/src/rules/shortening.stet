// Chooses which visit to shorten, when a party has no table coming and can't wait for one. The
// brief's rules are the first claims on `propose`. The steps that it takes are in shortening/.
import ./day { Day }
import ./line_up
import ./look_ahead { Hardship, Row, hardship_for, look_ahead_of, start_for }
import ./party { Party }
import ./policy { Priority }
import ./table { Table }
import ./visit { Reason, Visit }

part shortening/verdicts, shortening/priorities, shortening/parties

// The party with `ticket` is asked to finish. Three waiting parties have a part in that, and
// they're often the same one:
// - The *named party* is the first in turn that wants the table and can't wait.
// - The *neediest* is the named party, unless one ahead of it would then be unable to wait.
// - The *holder* gets the table. It's the neediest, unless one ahead of that sets nobody back.
// In the code, a `_ticket` is such a party's ticket, and a `_turn` is its place in the look ahead.
pub data Proposal {
  table: Size,
  ticket: Int,
  reason: Reason,
  named: NamedParty,
  neediest_ticket: Int,
  holder_ticket: Int,
}

pub data NamedParty { ticket: Int, hardship: Hardship }

pub fn propose(day: Day) -> Proposal? {
  // The brief's first two rules: the visit has had its guaranteed minutes, and the party that it's
  // shortened for can use the table.
  claim if result is some(proposal) { is_justified(day, proposal) }

  // The brief's third rule: a family that was shortened last time is chosen only when nobody else
  // is eligible.
  claim if result is some(proposal) { respects_protection(day, day.tables[proposal.table]) }

  // Those aren't kept by doing nothing. There's a proposal whenever they allow a cut that would
  // help.
  claim (result is not none) == any position, table in day.tables {
    would_help(day, position) and respects_protection(day, table)
  }

  // The cut is needed, it helps, and it costs nobody a visit. These terms are in verdicts.stet.
  claim if result is some(proposal) { is_needed_by_holder(day, proposal) }
  claim if result is some(proposal) { is_holders_only_cut(day, proposal) }
  claim if result is some(proposal) { is_not_in_vain(day, proposal) }
  claim if result is some(proposal) {
    keeps_every_visit(day, proposal.table, proposal.holder_ticket, look_ahead_of(day))
  }

  // No other visit should have been asked first. These terms are in priorities.stet.
  claim if result is some(proposal) { is_first_candidate(day, proposal) }
  claim if result is some(proposal) and day.tables[proposal.table].visit is some(chosen) {
    follows_the_priorities(day, chosen)
  }

  // The table goes to the right party, and what's said of that is true. These are in parties.stet.
  claim if result is some(proposal) {
    is_named_truly(day, proposal.named, day.tables[proposal.table])
  }

  claim if result is some(proposal) { names_the_right_parties(day, proposal) }
  claim if result is some(proposal) { keeps_to_the_queue(day, proposal) }
  claim if result is some(proposal) { has_true_grounds(day, proposal) }

  all = candidates(day)
  chosen = try all.min_by(candidate => rank(day, candidate.visit))
  prove all.has(chosen) and every other in all { rank(day, chosen.visit) <= rank(day, other.visit) }
  prove every other in all { not is_spared_before(day, chosen.visit, other.visit) } by {
    ranks_by_priorities(day, chosen.visit, other.visit)
  }

  prove follows_the_priorities(day, chosen.visit)
  if is_shielded(day, chosen.visit) { return none }

  look_ahead = look_ahead_of(day)
  named = look_ahead[chosen.named_turn]
  (neediest_turn, otherwise) = neediest_turn_for(day, chosen.table, chosen.named_turn, look_ahead)
  holder_turn = holder_turn_for(day, chosen.table, neediest_turn, look_ahead, otherwise)
  spec holder = look_ahead[holder_turn].party
  prove has_no_table_coming(day, holder)
    and line_up.is_crowded_out(day, holder, line_up.places(day))
  prove every party in day.waiting { party.ticket != holder.ticket or party == holder }
  prove day.waiting.has(named.party) and has_no_table_coming(day, named.party)
  proof still_helps(day, chosen.table, chosen.named_turn, neediest_turn, holder_turn, look_ahead)
  proof still_keeps_visits(day, chosen.table, neediest_turn, holder_turn, look_ahead)
  Proposal {
    table: chosen.table,
    ticket: chosen.visit.party.ticket,
    holder_ticket: look_ahead[holder_turn].party.ticket,
    reason: reason_for(day, chosen, all),
    named: NamedParty { ticket: named.party.ticket, hardship: try named.hardship },
    neediest_ticket: look_ahead[neediest_turn].party.ticket,
  }
}

// The rest of this file states the brief's rules for the claims. It's written from the plain
// fields, so that it doesn't share a slip with the code.

spec fn is_justified(day: Day, proposal: Proposal) -> Bool {
  day.tables.get(proposal.table) is some(table)
    and table.visit is some(visit)
    and visit.party.ticket == proposal.ticket
    and could_be_asked(day, table)
    and any party in day.waiting {
      party.ticket == proposal.holder_ticket and could_take(day, party, table)
    }
}

spec fn respects_protection(day: Day, table: Table) -> Bool {
  not is_protected_at(table) or every other in day.tables {
    if could_be_asked(day, other) { is_protected_at(other) }
  }
}

// This is what the brief calls eligible. A visit that would be over before the goodbyes were can't
// be shortened, and nor can one that has been already.
spec fn could_be_asked(day: Day, table: Table) -> Bool {
  table.visit is some(visit)
    and visit.notice is none
    and has_had_guarantee(day, visit)
    and visit.due(day.policy) > day.now + day.policy.goodbye
    and any party in day.waiting { could_take(day, party, table) }
}

spec fn has_had_guarantee(day: Day, visit: Visit) -> Bool {
  day.now - visit.started >= visit.guaranteed + visit.made_up
}

// The party is checked, fits the table, and would have ten minutes there after the goodbyes.
spec fn could_take(day: Day, party: Party, table: Table) -> Bool {
  earliest_end = day.now + day.policy.goodbye + 10
  party.is_checked
    and party.details.size <= table.seats
    and (every need in party.details.needs { table.features.has(need) })
    and earliest_end <= day.policy.closes
    and (if party.details.last_bus is some(bus) {
      earliest_end + day.policy.walk <= bus
    } else {
      true
    })
}

spec fn is_protected_at(table: Table) -> Bool {
  table.visit is some(visit) and visit.party.history.was_shortened_last
}

pub spec fn may_suppose(day: Day, position: Int) -> Bool {
  0 <= position < day.tables.size and could_be_asked(day, day.tables[position])
}
