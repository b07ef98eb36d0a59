// Chooses which visit to shorten, when a party has no table coming and can't wait for one. The
// brief's rules are the first claims on `propose`. The steps that it takes are in shortening/.
import ./day { Day }
import ./line_up
import ./look_ahead { Hardship, Row, hardship_for, look_ahead_of, start_for }
import ./party { Party }
import ./policy { Priority }
import ./table { Table }
import ./visit { Reason, Visit }

part shortening/verdicts, shortening/priorities, shortening/parties

// The party with `ticket` is asked to finish. Three waiting parties have a part in that, and
// they're often the same one:
// - The *named party* is the first in turn that wants the table and can't wait.
// - The *neediest* is the named party, unless one ahead of it would then be unable to wait.
// - The *holder* gets the table. It's the neediest, unless one ahead of that sets nobody back.
// In the code, a `_ticket` is such a party's ticket, and a `_turn` is its place in the look ahead.
pub data Proposal {
  table: Size,
  ticket: Int,
  reason: Reason,
  named: NamedParty,
  neediest_ticket: Int,
  holder_ticket: Int,
}

pub data NamedParty { ticket: Int, hardship: Hardship }

pub fn propose(day: Day) -> Proposal? {
  // The visit has had its guaranteed minutes, and the party it's shortened for can use the table.
  claim if result is some(proposal) { is_justified(day, proposal) }

  // That party has no table coming, and the visit wasn't about to end anyway.
  claim if result is some(proposal) {
    not line_up.is_free_soon(day, day.tables[proposal.table]) and every party in day.waiting {
      if party.ticket == proposal.holder_ticket {
        has_no_table_coming(day, party) and line_up.is_crowded_out(day, party, line_up.places(day))
      }
    }
  }

  // The table can be used by a party that has none coming and can't wait, and the proposal says
  // what that party faces.
  claim if result is some(proposal) {
    is_named_truly(day, proposal.named, day.tables[proposal.table])
  }

  // It's the first such party in turn, and the neediest party is the one that the rules say.
  claim if result is some(proposal) { names_the_right_parties(day, proposal) }

  // No family loses minutes for nothing. With the table held as proposed, that party would sit down
  // sooner, unless it faces no visit, which it can take a second cut to mend.
  claim if result is some(proposal) and day.has_no_future_arrivals() {
    any it in look_ahead_of(day) {
      it.party.ticket == proposal.named.ticket
        and is_worth_it(day, proposal.table, it, proposal.holder_ticket)
    }
  }

  // With the table held as proposed, whoever would have had a visit still gets one.
  claim if result is some(proposal) {
    keeps_every_visit(day, proposal.table, proposal.holder_ticket, look_ahead_of(day))
  }

  // Nobody is passed over without a cause. The party that gets the table sets nobody back, and each
  // one ahead of it that wants the table would.
  claim if result is some(proposal) { keeps_to_the_queue(day, proposal) }

  // If the table goes to another party than the one that's named, the reason that's given is true.
  claim if result is some(proposal) { has_true_grounds(day, proposal) }

  // No second visit is shortened for a party that a table is already held for.
  claim if result is some(proposal) {
    every party in day.waiting {
      every table in day.tables {
        if party.ticket == proposal.holder_ticket and table.held_for == party.ticket {
          not line_up.could_have(day, party, table)
        }
      }
    }
  }

  // A family that was shortened last time is chosen only when nobody else is eligible.
  claim if result is some(proposal) and is_protected_at(day.tables[proposal.table]) {
    every table in day.tables {
      if could_be_asked(day, table) { is_protected_at(table) }
    }
  }

  // No other candidate comes earlier by the room's priorities.
  claim if result is some(proposal) {
    any chosen in candidates(day) {
      chosen.table == proposal.table
        and every other in candidates(day) { rank(day, chosen.visit) <= rank(day, other.visit) }
    }
  }

  // In the room's own words, no visit that could make room should have been asked first.
  claim if result is some(proposal) and day.tables[proposal.table].visit is some(chosen) {
    every position, table in day.tables {
      if would_help(day, position) and table.visit is some(other) {
        not is_spared_before(day, chosen, other)
      }
    }
  }

  // A waiting party isn't left without a proposal while an unprotected visit could make room.
  claim if result is none {
    every candidate in candidates(day) { candidate.visit.party.history.was_shortened_last }
  }

  // There's a proposal whenever a visit could make room, unless it's protected and another isn't.
  claim (result is not none) == any position, table in day.tables {
    would_help(day, position)
      and (not is_protected_at(table) or every other in day.tables {
        if could_be_asked(day, other) { is_protected_at(other) }
      })
  }

  all = candidates(day)
  chosen = try all.min_by(candidate => rank(day, candidate.visit))
  prove all.has(chosen) and every other in all { rank(day, chosen.visit) <= rank(day, other.visit) }
  prove every other in all { not is_spared_before(day, chosen.visit, other.visit) } by {
    ranks_by_priorities(day, chosen.visit, other.visit)
  }

  if is_shielded(day, chosen.visit) { return none }

  look_ahead = look_ahead_of(day)
  named = look_ahead[chosen.named_turn]
  (neediest_turn, otherwise) = neediest_turn_for(day, chosen.table, chosen.named_turn, look_ahead)
  holder_turn = holder_turn_for(day, chosen.table, neediest_turn, look_ahead, otherwise)
  proof still_helps(day, chosen.table, chosen.named_turn, neediest_turn, holder_turn, look_ahead)
  proof still_keeps_visits(day, chosen.table, neediest_turn, holder_turn, look_ahead)
  Proposal {
    table: chosen.table,
    ticket: chosen.visit.party.ticket,
    holder_ticket: look_ahead[holder_turn].party.ticket,
    reason: reason_for(day, chosen, all),
    named: NamedParty { ticket: named.party.ticket, hardship: try named.hardship },
    neediest_ticket: look_ahead[neediest_turn].party.ticket,
  }
}

// The rest of this file states the brief's rules for the claims. It's written from the plain
// fields, so that it doesn't share a slip with the code.

spec fn is_justified(day: Day, proposal: Proposal) -> Bool {
  day.tables.get(proposal.table) is some(table)
    and table.visit is some(visit)
    and visit.party.ticket == proposal.ticket
    and could_be_asked(day, table)
    and any party in day.waiting {
      party.ticket == proposal.holder_ticket and could_take(day, party, table)
    }
}

// This is what the brief calls eligible. A visit that would be over before the goodbyes were can't
// be shortened, and nor can one that has been already.
spec fn could_be_asked(day: Day, table: Table) -> Bool {
  table.visit is some(visit)
    and visit.notice is none
    and has_had_guarantee(day, visit)
    and visit.due(day.policy) > day.now + day.policy.goodbye
    and any party in day.waiting { could_take(day, party, table) }
}

spec fn has_had_guarantee(day: Day, visit: Visit) -> Bool {
  day.now - visit.started >= visit.guaranteed + visit.made_up
}

// The party is checked, fits the table, and would have ten minutes there after the goodbyes.
spec fn could_take(day: Day, party: Party, table: Table) -> Bool {
  earliest_end = day.now + day.policy.goodbye + 10
  party.is_checked
    and party.details.size <= table.seats
    and (every need in party.details.needs { table.features.has(need) })
    and earliest_end <= day.policy.closes
    and (if party.details.last_bus is some(bus) {
      earliest_end + day.policy.walk <= bus
    } else {
      true
    })
}

spec fn is_protected_at(table: Table) -> Bool {
  table.visit is some(visit) and visit.party.history.was_shortened_last
}

pub spec fn may_suppose(day: Day, position: Int) -> Bool {
  0 <= position < day.tables.size and could_be_asked(day, day.tables[position])
}
