// What the claims in board.stet mean. Nothing here is ever run.
import unicode
import ./board { Board, Change }
import ./clock { Minute }
import ./day { Day }
import ./history { History }
import ./line_up { Place }
import ./party { Details, Party }
import ./policy { Policy }
import ./register { Register }
import ./visit { EarlyEnding, Outcome, Visit }

// Whoever is here has the history that their family began the day with. No family is here twice, or
// back after its visit, so no minute is made up twice. This isn't a claim on the fields, since a
// saved board's reader would have to test it, and an older build's board may not meet it.
pub spec fn adds_up(day: Day, known: Register) -> Bool {
  (every outcome in day.outcomes {
    began_with(day, known, outcome.party.family(), outcome.party.history)
  })
    and (every party in day.waiting { is_accounted_for(party, day, known) })
    and every table in day.tables {
      if table.visit is some(visit) { is_accounted_for(visit.party, day, known) }
    }
}

spec fn is_accounted_for(party: Party, day: Day, known: Register) -> Bool {
  began_with(day, known, party.family(), party.history)
    and has_had_no_visit(day, party.family())
    and has_no_other(day, party.family(), party.ticket)
}

// When one party goes home, everyone else is still accounted for.
pub proof fn leaving_adds_up(
  before: Day,
  known: Register,
  gone: Outcome,
  after: Day,
  settled: Register,
) {
  require register.only_changes(gone.party.family(), known, settled)
  require after.outcomes == day.with_outcome(gone, before.outcomes)
  require every party in after.waiting { before.waiting.has(party) }
  require after.tables.size == before.tables.size and every at, table in after.tables {
    table.visit is none or table.visit == before.tables[at].visit
  }

  spec is_in_order = adds_up(before, known)
    and day.starts_afresh(before, gone.party)
    and has_no_other(after, gone.party.family(), none)
  claim if is_in_order { adds_up(after, settled) }

  if not is_in_order { return }
  prove every party: Party {
    if party.family() != gone.party.family() and is_accounted_for(party, before, known) {
      is_accounted_for(party, after, settled)
    }
  }
}

// No party of this family is here, unless it has this ticket.
pub spec fn has_no_other(day: Day, family: Str, ticket: Int?) -> Bool {
  (every party in day.waiting { ticket == party.ticket or party.family() != family })
    and every table in day.tables {
      if table.visit is some(visit) {
        ticket == visit.party.ticket or visit.party.family() != family
      }
    }
}

spec fn has_had_no_visit(day: Day, family: Str) -> Bool {
  every outcome in day.outcomes {
    outcome.party.family() != family or outcome.ending == :missed
  }
}

// The party with this ticket, or a new one, can be of this family. It can always stay as it is.
pub spec fn may_enter(day: Day, family: Str, ticket: Int?) -> Bool {
  has_no_other(day, family, ticket)
    and (has_had_no_visit(day, family) or not has_no_other(day, family, none))
}

pub spec fn is_waiting(day: Day, ticket: Int) -> Bool {
  any party in day.waiting { party.ticket == ticket }
}

pub spec fn is_seated(day: Day, ticket: Int) -> Bool {
  any table in day.tables { table.visit?.party.ticket == ticket }
}

spec fn sends_home(change: Change, party: Party) -> Bool {
  change == :send_home(party.ticket) or change == :close_day
}

// Returns how the change ends this party's visit, if it does.
spec fn ending_for(change: Change, party: Party) -> EarlyEnding? {
  match change {
    :finish(ticket, if_early) if ticket == party.ticket => if_early
    :close_day => :closing
    else => none
  }
}

pub spec fn settles_leavers(before: Board, change: Change, after: Board) -> Bool {
  (every party in before.day.waiting {
    if sends_home(change, party) { is_owed_a_visit(before.day, party, after.register) }
  })
    and every table in before.day.tables {
      if table.visit is some(seated) and ending_for(change, seated.party) is some(if_early) {
        is_settled(before.day, seated, if_early, after.register)
      }
    }
}

pub spec fn is_owed_a_visit(day: Day, party: Party, known: Register) -> Bool {
  history = known.history_at(party.family())
  history.owed == party.history.owed + day.policy.visit
    and history.times_shortened == party.history.times_shortened
    and history.was_shortened_last == party.history.was_shortened_last
}

pub spec fn is_settled(day: Day, seated: Visit, if_early: EarlyEnding, known: Register) -> Bool {
  known.history_at(seated.party.family()) == seated.end(day.now, day.policy, if_early).history
}

// What a family began the day with stays the measure all day. Whenever what it's owed changes, it
// comes to at most one usual visit more than that.
pub spec fn counts_the_day_once(before: Board, after: Board) -> Bool {
  every family: Text {
    every first: History {
      if began_with(before.day, before.register, family, first) {
        owed = after.register.history_at(family).owed
        began_with(after.day, after.register, family, first)
          and (owed == before.register.history_at(family).owed
            or is_within_a_visit(owed - first.owed, before.day, family))
      }
    }
  }
}

// The family had this history when the day opened. The register has it until the family goes home.
pub spec fn began_with(day: Day, known: Register, family: Str, history: History) -> Bool {
  (every outcome in day.outcomes {
    if outcome.party.family() == family { outcome.party.history == history }
  })
    and (history == known.history_at(family)
      or any outcome in day.outcomes { outcome.party.family() == family })
}

// A seated family's usual visit is the one that the room had when it sat down.
spec fn is_within_a_visit(minutes: Int, day: Day, family: Str) -> Bool {
  (minutes <= day.policy.visit and any party in day.waiting { party.family() == family })
    or any table in day.tables {
      table.visit is some(seated) and seated.party.family() == family and minutes <= seated.usual
    }
}

// The register is as it was for every family that the change isn't about.
pub spec fn spares_the_rest(before: Board, change: Change, after: Board) -> Bool {
  every family: Text {
    concerns(before, change, family)
      or after.register.families.get(family) == before.register.families.get(family)
  }
}

// The change erases this family, or is its departure.
spec fn concerns(board: Board, change: Change, family: Str) -> Bool {
  (change is :forget(name) and board.family_of(name) == family)
    or (any party in board.day.waiting { sends_home(change, party) and party.family() == family })
    or any table in board.day.tables {
      table.visit?.party is some(party)
        and ending_for(change, party) is not none
        and party.family() == family
    }
}

// A party stops waiting, or moves or leaves its table, just when the change says so.
pub spec fn keeps_the_rest(before: Day, change: Change, after: Day) -> Bool {
  (every party in before.waiting {
    goes = sends_home(change, party)
      or change == :remove(party.ticket)
      or (change is :seat(place) and place.ticket == party.ticket)
    is_changed =
      change == :check(party.ticket) or (change is :amend(ticket, _) and ticket == party.ticket)
    is_waiting(after, party.ticket) == not goes and (goes or is_changed or after.waiting.has(party))
  })
    and every position, table in before.tables {
      if table.visit is some(seated) {
        after.tables.get(table_after(change, seated.party, position)) is some(later)
          and if ending_for(change, seated.party) is none {
            later.visit is some(still) and has_same_terms(seated, still)
          } else {
            later.visit is none
          }
      }
    }
}

// Returns where the change leaves a party that was seated at `position`.
spec fn table_after(change: Change, party: Party, position: Size) -> Size {
  if change is :move(place) and place.ticket == party.ticket { place.table } else { position }
}

// Returns the visit that the change leaves at `position`, as it was beforehand.
spec fn visit_before(before: Day, change: Change, position: Size) -> Visit? {
  if change is :move(place) and place.table == position { return before.visit_of(place.ticket) }
  before.tables.get(position)?.visit
}

// The party is at the new table, its old one is empty, and every other table has whoever it had. No
// visit begins or ends.
pub spec fn moves_one_party(before: Day, place: Place, after: Day) -> Bool {
  (after.now, after.policy, after.waiting, after.outcomes)
      == (before.now, before.policy, before.waiting, before.outcomes)
    and after.tables.size == before.tables.size
    and every position, table in before.tables {
      later = after.tables[position]
      if position == place.table {
        table.visit is none and later.visit?.party.ticket == place.ticket
      } else if table.visit?.party.ticket == place.ticket {
        later.visit is none
      } else {
        later.visit?.party == table.visit?.party
      }
    }
}

pub spec fn moves_at_no_cost(before: Day, place: Place, after: Day) -> Bool {
  every table in before.tables {
    if table.visit is some(seated) and seated.party.ticket == place.ticket {
      after.tables.get(place.table)?.visit is some(moved)
        and is_no_worse_off(seated, moved, before.policy)
    }
  }
}

// The visit is due to end when it was, unless a notice has been lifted, and is never due sooner.
spec fn is_no_worse_off(seated: Visit, moved: Visit, policy: Policy) -> Bool {
  moved.party == seated.party
    and has_same_terms(seated, moved)
    and moved.due(policy) >= seated.due(policy)
    and if moved.notice == seated.notice {
      moved.due(policy) == seated.due(policy)
    } else {
      moved.notice is none
    }
}

// What that means for the family, if it leaves at `now` in this way.
pub proof fn moving_loses_no_minutes(
  seated: Visit,
  moved: Visit,
  policy: Policy,
  now: Minute,
  if_early: EarlyEnding,
) {
  require is_no_worse_off(seated, moved, policy)

  claim if seated.end(now, policy, if_early) returns unmoved
      and moved.end(now, policy, if_early) returns after {
    // It has had at least as long, and is owed just what it would have been.
    after.minutes() >= unmoved.minutes()
      and if moved.notice == seated.notice {
        after.history.owed == unmoved.history.owed
      } else {
        // If it was let off its goodbyes, each minute is still had or owed, unless it chooses to
        // go.
        after.ending == :own_choice
          or after.minutes() + after.history.owed == unmoved.minutes() + unmoved.history.owed
      }
  }
}

spec fn has_same_terms(a: Visit, b: Visit) -> Bool {
  a.party.ticket == b.party.ticket
    and a.party.details.name == b.party.details.name
    and a.party.history == b.party.history
    and (a.started, a.usual, a.guaranteed, a.made_up)
      == (b.started, b.usual, b.guaranteed, b.made_up)
}

// Every minute that a seated family has had so far still counts as had.
pub spec fn keeps_time_had(before: Day, change: Change, after: Day) -> Bool {
  every position, table in after.tables {
    if visit_before(before, change, position) is some(seated) and table.visit is some(still) {
      still.due(after.policy) >= min(before.now, seated.due(before.policy))
    }
  }
}

// A visit whose time was already up ends when it did, and for the same reason.
pub spec fn keeps_past_ends(before: Day, change: Change, after: Day) -> Bool {
  every position, table in after.tables {
    if visit_before(before, change, position) is some(seated)
        and seated.due(before.policy) < before.now
        and table.visit is some(still) {
      still.due(after.policy) == seated.due(before.policy)
        and still.due_ending(after.policy) == seated.due_ending(before.policy)
    }
  }
}

// The minutes of this visit that count as had, leaving out any after `until`.
pub spec fn minutes_had(seated: Visit, day: Day, until: Int) -> Int {
  max(min(min(day.now, until), seated.due(day.policy)) - seated.started, 0)
}

pub spec fn carries_history(before: Board, change: Change, after: Board) -> Bool {
  match change {
    :arrive(details) =>
      after.day.waiting.last() is some(party) and is_entered_as(details, party, before)
    :amend(ticket, details) => every party in after.day.waiting {
      if party.ticket == ticket { is_entered_as(details, party, before) }
    }
    :seat(place) => after.day.tables.get(place.table)?.visit is some(seated)
      and seated.party.ticket == place.ticket
      and began_with(before.day, before.register, seated.party.family(), seated.party.history)
      and makes_up(seated, before.day)
    else => true
  }
}

spec fn is_entered_as(details: Details, party: Party, board: Board) -> Bool {
  party.details == Details { ..details, name: unicode.trim(details.name) }
    and party.family() == board.family_of(party.details.name)
    and began_with(board.day, board.register, party.family(), party.history)
    and party.had_no_visit_last == board.had_no_visit_last(party.family())
}

// The visit and its guarantee are both longer by what the family is owed, up to the room's limit.
spec fn makes_up(seated: Visit, day: Day) -> Bool {
  extra = min(seated.party.history.owed, day.policy.make_up)
  seated.started == day.now
    and seated.usual == day.policy.visit
    and seated.guaranteed == day.policy.guaranteed
    and seated.made_up == extra
}

// The day is open, the party has a name, its family isn't here and hasn't had its visit, and
// there's time for one.
pub spec fn may_arrive(board: Board, details: Details) -> Bool {
  (now, policy, name) = (board.day.now, board.day.policy, unicode.trim(details.name))
  board.is_open
    and name.size > 0
    and has_no_other(board.day, board.family_of(name), none)
    and has_had_no_visit(board.day, board.family_of(name))
    and now + 10 <= policy.closes
    and if details.last_bus is some(bus) { now + 10 + policy.walk <= bus }
}

pub spec fn asks_only_as_proposed(before: Day, change: Change, after: Day) -> Bool {
  every position, table in after.tables {
    if change is :shorten(proposal) and proposal.table == position {
      table.held_for == proposal.holder_ticket
        and table.visit is some(asked)
        and asked.party.ticket == proposal.ticket
        and asked.notice is not none
        and asked.due(after.policy) == before.now + before.policy.goodbye
    } else if table.visit?.notice is some(notice) {
      visit_before(before, change, position)?.notice == notice
    }
  }
}

// No unprotected family is let off while a protected one is left saying goodbye, for a party that
// could have had the first one's table when its goodbyes were over.
pub spec fn lets_protected_stay_first(before: Day, change: Change, after: Day) -> Bool {
  every position, table in after.tables {
    if visit_before(before, change, position)?.notice is some(notice)
        and table.visit is some(let_off)
        and let_off.notice is none
        and not let_off.party.history.was_shortened_last {
      handover = min(notice.given + notice.goodbye, let_off.due(after.policy))
      every other in after.tables { not day.could_be_spared(after, other, table, handover) }
    }
  }
}

// Every family that had been asked to finish, and is still seated, has the same notice.
pub spec fn keeps_notices(before: Day, change: Change, after: Day) -> Bool {
  every position, table in after.tables {
    if visit_before(before, change, position)?.notice is some(notice)
        and table.visit is some(still) {
      still.notice == notice
    }
  }
}

// The clock doesn't go back, nobody moves, and no goodbye or hold comes to be for nobody.
pub spec fn only_passes_time(before: Day, after: Day) -> Bool {
  after.now >= before.now
    and (after == before or day.drops_idle_holds(after, before.tables, after.tables))
    and after.waiting == before.waiting
    and after.policy == before.policy
    and if day.takes_nothing_in_vain(before) { day.takes_nothing_in_vain(after) }
}
