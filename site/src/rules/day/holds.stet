// Asks a family to finish early, and holds its table for a waiting party. Only the current proposal
// can do that. Once the holds are settled, nobody is saying goodbye and no table is held, except
// for a party that can use it, which is `takes_nothing_in_vain` below.
part of day

// Asks a family to finish early. This is the only way to, and it takes only the current proposal.
pub fn Day.shorten(edit self, proposal: Proposal) {
  claim succeeds == (shortening.propose(old self) == proposal)
  claim if fails { identical(self, old self) }

  // The family gets the whole of its goodbyes, and then the table is held for the waiting party.
  claim if succeeds {
    (old @tables[proposal.table]).visit is some(before)
      and @tables[proposal.table].visit is some(after)
      and after.with_notice(none) == before
      and after.notice == Notice { given: @now, goodbye: @policy.goodbye, reason: proposal.reason }
      and after.due(@policy) == @now + @policy.goodbye
      and @tables[proposal.table].held_for == proposal.holder_ticket
      and is_needed(self, @tables[proposal.table])
  }

  claim only_changes_at(proposal.table, old @tables, @tables)
  claim identical(self, Day { ..old self, tables: @tables })

  if shortening.propose(self) != proposal { fail Refusal.out_of_date }
  @give_notice(proposal.table, proposal.holder_ticket, proposal.reason)
}

// Returns the day as it would be if the family at this table were asked, to look ahead from. The
// reason that it's given makes no difference to that, and nor do those who have gone home.
pub fn Day.supposing(self, position: Size, holder_ticket: Int) -> Day {
  proved require shortening.may_suppose(self, position)

  // The table is free after the goodbyes, and held for that ticket. The rest is as it was.
  claim result.free_at(result.tables[position]) == @now + @policy.goodbye
  claim result.tables[position].held_for == holder_ticket
  claim only_changes_at(position, @tables, result.tables)
  claim (result.now, result.policy, result.waiting) == (@now, @policy, @waiting)

  var supposed = Day { ..self, outcomes: [] }
  supposed.give_notice(position, holder_ticket, :only_one)
  supposed
}

fn Day.give_notice(edit self, position: Size, holder_ticket: Int, reason: Reason) {
  proved require shortening.may_suppose(self, position)

  edit table = @tables[position]
  asked = table.visit else panic("a proposal is always about a visit")
  table.set_visit(asked.with_notice(Notice { given: @now, goodbye: @policy.goodbye, reason }))
  table.held_for = holder_ticket
}

// Has to follow any step that's taken on a day. `Board.apply` takes these two singly, so that it
// can write each in the record.
pub fn Day.settle_holds(edit self) {
  _ = @spare_protected()
  _ = @release_tables()
}

// When an unprotected family's table is no longer needed, but a protected family is saying goodbye
// for a party that could use it, the hold moves over. `release_tables` then lets the protected one
// stay. Returns the tables that a hold moved to.
pub fn Day.spare_protected(edit self) -> List<Size> {
  claim passes_holds_on(old self, self)
  claim every table in @tables { spares_all_it_can(self, table) }
  claim if takes_nothing_in_vain(old self) { @tables == old @tables }

  var standing_in = List<Size>()
  for position in 0..@tables.size {
    invariant passes_holds_on(old self, self)
    invariant every at in 0..position { spares_all_it_can(self, @tables[at]) }
    invariant if takes_nothing_in_vain(old self) { @tables == old @tables }

    spared = @table_to_spare(@tables[position]) else continue
    @tables[position].held_for = @tables[spared].held_for
    @tables[spared].held_for = none
    standing_in.push(position)
  }

  standing_in
}

fn Day.table_to_spare(self, instead: Table) -> Size? {
  claim (result is none) == spares_all_it_can(self, instead)
  claim if result is some(position) {
    position < @tables.size
      and could_stand_in(self, instead)
      and could_be_spared(self, @tables[position], instead, @free_at(instead))
  }

  asked = try @visit_ending_at(instead)
  if shortening.is_protected(asked) or @is_held_for_a_reason(instead) { return none }
  @tables.find_where(table => {
    visit = @visit_ending_at(table) else return false
    party = @held_party(table) else return false
    shortening.is_protected(visit) and @can_use(party, instead, @free_at(instead))
  })
}

// Returns the table's visit, if its family is saying goodbye.
fn Day.visit_ending_at(self, table: Table) -> Visit? {
  visit = try table.visit
  if visit.notice is not none and @now < visit.due(@policy) { visit } else { none }
}

fn Day.held_party(self, table: Table) -> Party? { @waiting_party(try table.held_for) }

// Stops holding any table whose party has gone, has sat elsewhere or can no longer use it. A family
// that's saying goodbye at a table that isn't held may stay. Returns those families.
pub fn Day.release_tables(edit self) -> List<Party> {
  claim releases(old self, self)
  claim takes_nothing_in_vain(self)

  // The coordinator hears of each family that may stay, and of no other.
  claim result == (old @tables).filter_map(table => family_to_tell(old self, table))

  var reprieved = List<Party>()
  for position in 0..@tables.size {
    invariant every at in 0..position { is_released(old self, old @tables[at], @tables[at]) }
    invariant every at in position..@tables.size { @tables[at] == old @tables[at] }
    invariant reprieved
      == (old @tables)[..position].filter_map(table => family_to_tell(old self, table))

    if @is_held_for_a_reason(@tables[position]) { continue }
    edit table = @tables[position]
    table.held_for = none
    if table.visit is some(asked) and asked.notice is not none and @now < asked.due(@policy) {
      reprieved.push(asked.party)
      table.set_visit(asked.with_notice(none))
    }
  }

  reprieved
}

fn Day.is_held_for_a_reason(self, table: Table) -> Bool {
  claim result == is_needed(self, table)

  party = @held_party(table) else return false
  @can_use(party, table, @free_at(table))
}

// The rest of this file is for the claims.

// No table is kept, and no family is hurried out, for a party that can't use it.
pub spec fn takes_nothing_in_vain(day: Day) -> Bool {
  every table in day.tables {
    if table.held_for is not none or is_saying_goodbye(day, table) { is_needed(day, table) }
  }
}

pub spec fn is_saying_goodbye(day: Day, table: Table) -> Bool {
  table.visit is some(visit) and visit.notice is not none and day.now < visit.due(day.policy)
}

// The table is held for a party that's waiting, and that can use it once it's free.
pub spec fn is_needed(day: Day, table: Table) -> Bool {
  start = if table.visit is some(visit) { max(day.now, visit.due(day.policy)) } else { day.now }
  any party in day.waiting {
    table.held_for == party.ticket and day.can_use(party, table, start)
  }
}

// An unprotected family is saying goodbye here, though its table is no longer needed.
spec fn could_stand_in(day: Day, table: Table) -> Bool {
  is_saying_goodbye(day, table)
    and table.visit?.party.history.was_shortened_last == false
    and not is_needed(day, table)
}

pub spec fn spares_all_it_can(day: Day, table: Table) -> Bool {
  not could_stand_in(day, table)
    or every other in day.tables { not could_be_spared(day, other, table, day.free_at(table)) }
}

// Only holds have changed. One that was needed stays where it was, unless it moves from a protected
// family's table to another that its party can use.
pub spec fn passes_holds_on(before: Day, after: Day) -> Bool {
  identical(after, Day { ..before, tables: after.tables })
    and after.tables.size == before.tables.size
    and every at, table in before.tables {
      later = after.tables[at]
      (later.seats, later.features, later.visit) == (table.seats, table.features, table.visit)
        and if is_needed(before, table) and later.held_for != table.held_for {
          table.visit?.party.history.was_shortened_last == true and any other in after.tables {
            other.held_for == table.held_for
              and is_needed(after, other)
              and other.visit?.party.history.was_shortened_last == false
          }
        }
    }
}

// A family that was shortened last time is saying goodbye at `table`, for a party that could sit at
// `instead` from `start`.
pub spec fn could_be_spared(day: Day, table: Table, instead: Table, start: Int) -> Bool {
  is_saying_goodbye(day, table)
    and table.visit?.party.history.was_shortened_last == true
    and any party in day.waiting {
      table.held_for == party.ticket and day.can_use(party, instead, start)
    }
}

// The tables are as they were, except that only those that are needed are still held.
pub spec fn drops_idle_holds(day: Day, before: [Table], after: [Table]) -> Bool {
  after.size == before.size and every at, table in before {
    (after[at].seats, after[at].features, after[at].visit)
        == (table.seats, table.features, table.visit)
      and after[at].held_for == if is_needed(day, table) { table.held_for } else { none }
  }
}

pub spec fn releases(before: Day, after: Day) -> Bool {
  identical(after, Day { ..before, tables: after.tables })
    and after.tables.size == before.tables.size
    and every position, table in before.tables {
      is_released(before, table, after.tables[position])
    }
}

// A table that's needed is left alone. Any other loses its hold, and a notice that's still running.
spec fn is_released(day: Day, before: Table, after: Table) -> Bool {
  if is_needed(day, before) { return after == before }
  after.seats == before.seats
    and after.features == before.features
    and after.held_for is none
    and if before.visit is some(visit) and is_saying_goodbye(day, before) {
      after.visit == visit.with_notice(none)
    } else {
      after.visit == before.visit
    }
}

pub spec fn family_to_tell(day: Day, table: Table) -> Party? {
  if is_saying_goodbye(day, table) and not is_needed(day, table) {
    table.visit?.party
  } else {
    none
  }
}
