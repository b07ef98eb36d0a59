// What the claims in board.stet mean. Nothing here is ever run.
import ./board { Board, Change }
import ./day { Day }
import ./party { Party }
import ./register { Register, key }
import ./visit { EarlyEnding, Visit }

// Whoever is here has the history that the register has for their family. No family is here twice,
// so no minute is made up twice. This isn't a claim on the fields, since a saved board's reader
// would have to test it, and `key` isn't proved never to panic.
pub spec fn adds_up(board: Board) -> Bool {
  (every party in board.day.waiting { is_accounted_for(board, party) })
    and every table in board.day.tables {
      if table.visit is some(visit) { is_accounted_for(board, visit.party) }
    }
}

spec fn is_accounted_for(board: Board, party: Party) -> Bool {
  party.history == board.register.history_at(key(party.details.name))
    and has_no_other(board.day, key(party.details.name), party.ticket)
}

// No party of this family is here, unless it has this ticket.
pub spec fn has_no_other(day: Day, family: Str, ticket: Int?) -> Bool {
  (every party in day.waiting { ticket == party.ticket or key(party.details.name) != family })
    and every table in day.tables {
      if table.visit is some(visit) {
        ticket == visit.party.ticket or key(visit.party.details.name) != family
      }
    }
}

pub spec fn is_waiting(day: Day, ticket: Int) -> Bool {
  any party in day.waiting { party.ticket == ticket }
}

pub spec fn is_seated(day: Day, ticket: Int) -> Bool {
  any table in day.tables { table.visit?.party.ticket == ticket }
}

spec fn sends_home(change: Change, party: Party) -> Bool {
  change == :send_home(party.ticket) or change == :close_day
}

// Returns how the change ends this party's visit, if it does.
spec fn ending_for(change: Change, party: Party) -> EarlyEnding? {
  match change {
    :finish(ticket, if_early) if ticket == party.ticket => if_early
    :close_day => :closing
    else => none
  }
}

pub spec fn settles_leavers(before: Board, change: Change, after: Board) -> Bool {
  (every party in before.day.waiting {
    if sends_home(change, party) { is_owed_a_visit(before.day, party, after.register) }
  })
    and every table in before.day.tables {
      if table.visit is some(seated) and ending_for(change, seated.party) is some(if_early) {
        is_settled(before.day, seated, if_early, after.register)
      }
    }
}

pub spec fn is_owed_a_visit(day: Day, party: Party, known: Register) -> Bool {
  history = known.history_at(key(party.details.name))
  history.owed == party.history.owed + day.policy.visit
    and history.times_shortened == party.history.times_shortened
    and history.was_shortened_last == party.history.was_shortened_last
}

pub spec fn is_settled(day: Day, seated: Visit, if_early: EarlyEnding, known: Register) -> Bool {
  known.history_at(key(seated.party.details.name))
    == seated.end(day.now, day.policy, if_early).history
}

// The register is as it was for every family that the change isn't about.
pub spec fn spares_the_rest(before: Board, change: Change, after: Board) -> Bool {
  every family: Text {
    concerns(before.day, change, family)
      or after.register.families.get(family) == before.register.families.get(family)
  }
}

// The change erases this family, or is its departure.
spec fn concerns(day: Day, change: Change, family: Str) -> Bool {
  (change is :forget(name) and key(name) == family)
    or (any party in day.waiting {
      sends_home(change, party) and key(party.details.name) == family
    })
    or any table in day.tables {
      table.visit?.party is some(party)
        and ending_for(change, party) is not none
        and key(party.details.name) == family
    }
}
