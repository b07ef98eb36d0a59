// Finds the named party, the neediest and the holder for a table that might be cleared. `Proposal`
// says who those are.
part of shortening

// Returns the turn of the first party that wants the table and can't wait.
fn named_turn_for(day: Day, table: Table, look_ahead: [Row]) -> Size? {
  claim match result {
    some(turn) => is_named(day, table, turn, look_ahead)
    none => every it in look_ahead { not could_be_named(day, it, table) }
  }

  look_ahead.find_where(it => it.hardship is not none and wants(day, it, table))
}

// Returns the turn of the party that needs the table most, and the look ahead if it had it. That's
// the named party, unless its having the table would leave one that's ahead of it unable to wait.
fn neediest_turn_for(
  day: Day,
  position: Size,
  named_turn: Size,
  look_ahead: [Row],
) -> (Size, List<Row>) {
  proved require may_suppose(day, position) and named_turn < look_ahead.size

  claim is_neediest(day, position, named_turn, result.0, look_ahead)
  claim look_ahead_if_cut(day, position, look_ahead[result.0].party.ticket) returns _
  claim result.1 == look_ahead_if_cut(day, position, look_ahead[result.0].party.ticket)

  (table, ahead) = (day.tables[position], look_ahead[..named_turn])
  afterwards = look_ahead_if_cut(day, position, look_ahead[named_turn].party.ticket)
  turn = ahead.find_where(
    it => wants(day, it, table) and hardship_for(it.party.ticket, afterwards) is not none
  ) else return (named_turn, afterwards)
  (turn, look_ahead_if_cut(day, position, look_ahead[turn].party.ticket))
}

// Returns the turn of the first party that can have the table in place of the neediest, and set
// nobody back, or else the neediest's own.
fn holder_turn_for(
  day: Day,
  position: Size,
  neediest_turn: Size,
  look_ahead: [Row],
  otherwise: [Row],
) -> Size {
  proved require may_suppose(day, position) and neediest_turn < look_ahead.size
  proved require look_ahead_if_cut(day, position, look_ahead[neediest_turn].party.ticket) returns _
  proved require otherwise
    == look_ahead_if_cut(day, position, look_ahead[neediest_turn].party.ticket)

  spec neediest_ticket = look_ahead[neediest_turn].party.ticket
  claim result <= neediest_turn
  claim result == neediest_turn or is_harmless(day, position, look_ahead[result], neediest_ticket)
  claim every it in look_ahead[..result] { not is_harmless(day, position, it, neediest_ticket) }

  for turn, it in look_ahead[..neediest_turn] {
    if not wants(day, it, day.tables[position]) { continue }
    afterwards = look_ahead_if_cut(day, position, it.party.ticket)
    if not sets_back(afterwards, otherwise) { return turn }
  }

  neediest_turn
}

// Says whether the party has no table coming, and could use this one after the goodbyes.
fn wants(day: Day, row: Row, table: Table) -> Bool {
  claim result == (not row.has_table_coming and could_take(day, row.party, table))

  not row.has_table_coming and day.can_use(row.party, table, day.now + day.policy.goodbye)
}

// Looks ahead as if the visit at this table were cut, and the table held for this ticket.
fn look_ahead_if_cut(day: Day, position: Size, holder_ticket: Int) -> List<Row> {
  proved require may_suppose(day, position)

  look_ahead_of(day.supposing(position, holder_ticket))
}

fn sets_back(afterwards: [Row], otherwise: [Row]) -> Bool {
  proved require otherwise.all_distinct(it => it.party.ticket)

  claim result == is_anyone_set_back(afterwards, otherwise)

  afterwards.any(it => {
    if it.hardship is none { return false }
    start = start_for(it.party.ticket, otherwise) else return false
    stay = it.stay else return true
    stay.start > start
  })
}

// The rest of this file is for the claims. It's written apart from the code above on purpose, so
// that the two don't share a slip.

spec fn could_want(day: Day, it: Row, table: Table) -> Bool {
  not it.has_table_coming and could_take(day, it.party, table)
}

spec fn could_be_named(day: Day, it: Row, table: Table) -> Bool {
  could_want(day, it, table) and it.hardship is not none
}

spec fn is_named(day: Day, table: Table, turn: Int, look_ahead: [Row]) -> Bool {
  0 <= turn < look_ahead.size
    and could_be_named(day, look_ahead[turn], table)
    and every ahead in 0..turn { not could_be_named(day, look_ahead[ahead], table) }
}

spec fn is_neediest(
  day: Day,
  position: Size,
  named_turn: Int,
  turn: Int,
  look_ahead: [Row],
) -> Bool {
  ticket = look_ahead[named_turn].party.ticket
  0 <= turn <= named_turn
    and (turn == named_turn or is_left_unable(day, position, ticket, look_ahead[turn]))
    and every ahead in 0..turn { not is_left_unable(day, position, ticket, look_ahead[ahead]) }
}

// The party wants the table, and couldn't wait if it were held for this ticket.
spec fn is_left_unable(day: Day, position: Size, holder_ticket: Int, it: Row) -> Bool {
  could_want(day, it, day.tables[position])
    and any after in look_ahead_if_cut(day, position, holder_ticket) {
      after.party.ticket == it.party.ticket and after.hardship is not none
    }
}

// The party wants the table, and sets nobody back by having it instead of this ticket.
spec fn is_harmless(day: Day, position: Size, it: Row, neediest_ticket: Int) -> Bool {
  could_want(day, it, day.tables[position])
    and look_ahead_if_cut(day, position, it.party.ticket) returns _
    and look_ahead_if_cut(day, position, neediest_ticket) returns _
    and not is_anyone_set_back(
      look_ahead_if_cut(day, position, it.party.ticket),
      look_ahead_if_cut(day, position, neediest_ticket),
    )
}

// Somebody would sit down later, and would also be unable to wait.
spec fn is_anyone_set_back(afterwards: [Row], otherwise: [Row]) -> Bool {
  any it in afterwards {
    it.hardship is not none and any other in otherwise {
      other.party.ticket == it.party.ticket and sits_later(it, other)
    }
  }
}

// The claims on `line_up.places` say when that may be.
spec fn has_no_table_coming(day: Day, party: Party) -> Bool {
  not line_up.is_placed(party, line_up.places(day))
}

// The named party can use the table, has none coming and can't wait, and this is what it faces.
spec fn is_named_truly(day: Day, named: NamedParty, table: Table) -> Bool {
  any party in day.waiting {
    party.ticket == named.ticket
      and has_no_table_coming(day, party)
      and could_take(day, party, table)
      and any it in look_ahead_of(day) { it.party == party and it.hardship == named.hardship }
  }
}

// The named party is the first such party in turn, and the neediest is the one that the rules say.
spec fn names_the_right_parties(day: Day, proposal: Proposal) -> Bool {
  look_ahead = look_ahead_of(day)
  any named_turn, it in look_ahead {
    it.party.ticket == proposal.named.ticket
      and is_named(day, day.tables[proposal.table], named_turn, look_ahead)
      and any turn, neediest in look_ahead {
        neediest.party.ticket == proposal.neediest_ticket
          and is_neediest(day, proposal.table, named_turn, turn, look_ahead)
      }
  }
}

// Nobody is passed over without a cause. The holder sets nobody back, and each party ahead of it
// that wants the table would.
spec fn keeps_to_the_queue(day: Day, proposal: Proposal) -> Bool {
  look_ahead = look_ahead_of(day)
  any turn, it in look_ahead {
    it.party.ticket == proposal.holder_ticket
      and (it.party.ticket == proposal.neediest_ticket
        or is_harmless(day, proposal.table, it, proposal.neediest_ticket))
      and every ahead in look_ahead[..turn] {
        not is_harmless(day, proposal.table, ahead, proposal.neediest_ticket)
      }
  }
}

// A holder that isn't the named party is ahead of it. If it's the neediest, it couldn't wait
// otherwise.
spec fn has_true_grounds(day: Day, proposal: Proposal) -> Bool {
  (look_ahead, named_ticket) = (look_ahead_of(day), proposal.named.ticket)
  proposal.holder_ticket == named_ticket or any turn, it in look_ahead {
    it.party.ticket == named_ticket and any ahead in look_ahead[..turn] {
      ahead.party.ticket == proposal.holder_ticket
        and if proposal.holder_ticket == proposal.neediest_ticket {
          is_left_unable(day, proposal.table, named_ticket, ahead)
        }
    }
  }
}

// A cut that helps with the table held for the neediest party still does with it held for another
// that sets nobody back. The named party either sits down no later, or can now wait, which it
// couldn't if it sat down as late as before.
proof fn still_helps(
  day: Day,
  position: Size,
  named_turn: Size,
  neediest_turn: Size,
  holder_turn: Size,
  look_ahead: [Row],
) {
  require may_suppose(day, position) and look_ahead == look_ahead_of(day)
  require holder_turn <= neediest_turn <= named_turn < look_ahead.size
    and look_ahead[named_turn].hardship is not none
  require is_worth_it(day, position, look_ahead[named_turn], look_ahead[neediest_turn].party.ticket)
  require holder_turn == neediest_turn
    or is_harmless(day, position, look_ahead[holder_turn], look_ahead[neediest_turn].party.ticket)

  claim if day.has_no_future_arrivals() {
    is_worth_it(day, position, look_ahead[named_turn], look_ahead[holder_turn].party.ticket)
  }

  before = look_ahead[named_turn]
  if holder_turn != neediest_turn
      and before.stay is not none
      and day.has_no_future_arrivals()
      and look_ahead_if_cut(day, position, look_ahead[holder_turn].party.ticket) returns afterwards
      and look_ahead_if_cut(
        day,
        position,
        look_ahead[neediest_turn].party.ticket,
      ) returns otherwise {
    prove any other in otherwise {
      other.party.ticket == before.party.ticket and sits_later(before, other)
    }

    // So the named party faced a wait of some minutes, which matters at a longest wait of 0.
    prove before.stay is some(stay) and stay.start > before.party.arrived
    prove any after in afterwards { after.party == before.party }
  }
}

// To lose a visit is to be set back, so a party that sets nobody back costs nobody one.
proof fn still_keeps_visits(
  day: Day,
  position: Size,
  neediest_turn: Size,
  holder_turn: Size,
  look_ahead: [Row],
) {
  require may_suppose(day, position) and holder_turn <= neediest_turn < look_ahead.size
  require keeps_every_visit(day, position, look_ahead[neediest_turn].party.ticket, look_ahead)
  require holder_turn == neediest_turn
    or is_harmless(day, position, look_ahead[holder_turn], look_ahead[neediest_turn].party.ticket)

  claim keeps_every_visit(day, position, look_ahead[holder_turn].party.ticket, look_ahead)

  if holder_turn != neediest_turn
      and look_ahead_if_cut(day, position, look_ahead[holder_turn].party.ticket) returns afterwards
      and look_ahead_if_cut(
        day,
        position,
        look_ahead[neediest_turn].party.ticket,
      ) returns otherwise {
    prove every other in otherwise {
      any after in afterwards { after.party == other.party }
    }
  }
}
