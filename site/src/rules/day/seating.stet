// Seats a party, or moves one that's seated. Either is refused just when `may_sit` or `may_move`,
// below, says no, and leaves every other party where it was.
part of day

pub fn Day.seat(edit self, ticket: Int, position: Size) {
  claim if fails { identical(self, old self) }
  claim succeeds == may_sit(old self, ticket, position)

  // The visit includes the minutes that the family is owed.
  claim if succeeds {
    old @waiting_party(ticket) is some(party)
      and @tables[position].visit == visit.begin(party, @now, @policy)
      and @tables[position].held_for is none
  }

  // The other tables, and the rest of the queue, are left alone.
  claim if succeeds {
    only_changes_at(position, old @tables, @tables)
      and @waiting == without(ticket, old @waiting)
      and identical(self, Day { ..old self, tables: @tables, waiting: @waiting })
  }

  place = @place_of(ticket)
  table = @tables.get(position) else fail Refusal.out_of_date
  if @obstacle(@waiting[place], table) is some(refusal) { fail refusal }
  party = @waiting.remove(place)
  @tables[position].set_visit(visit.begin(party, @now, @policy))
  @tables[position].held_for = none
}

// Returns why the party can't sit at this table now, or none if it can.
pub fn Day.obstacle(self, party: Party, table: Table) -> Refusal? {
  if not party.is_checked { return :not_checked }
  if table.visit is not none { return :table_taken }
  if table.held_for is some(ticket) and ticket != party.ticket { return :table_held }
  if not table.suits(party.details) { return :table_unsuitable }
  if not party.has_time(@now, @policy) { return :out_of_time }
  none
}

// Moves a seated party to an empty table. Any notice goes with it, and any hold stays behind, so
// `release_tables` may then let it stay.
pub fn Day.move(edit self, ticket: Int, position: Size) {
  claim if fails { identical(self, old self) }
  claim succeeds == may_move(old self, ticket, position)

  // The visit goes on at the new table, and the old one is empty. Nothing else changes.
  claim identical(self, Day { ..old self, tables: @tables }) and @tables.size == old @tables.size
  claim if succeeds {
    old @table_of(ticket) is some(from) and every at, table in old @tables {
      later = @tables[at]
      (later.seats, later.features, later.held_for) == (table.seats, table.features, table.held_for)
        and if at == position {
          later.visit == (old @tables[from]).visit?.with_move(Move { from, at: @now })
        } else if at == from {
          later.visit is none
        } else {
          later.visit == table.visit
        }
    }
  }

  from = @table_of(ticket) else fail Refusal.out_of_date
  moving = @tables[from].visit else fail Refusal.out_of_date
  table = @tables.get(position) else fail Refusal.out_of_date
  if @now >= moving.due(@policy) { fail Refusal.time_up }
  if table.visit is not none { fail Refusal.table_taken }
  if table.held_for is not none { fail Refusal.table_held }
  if not table.suits(moving.party.details) { fail Refusal.table_unsuitable }
  @tables[position].set_visit(moving.with_move(Move { from, at: @now }))
  @tables[from].set_visit(none)
}

// The rest of this file is for the claims.

// The party can use the table, which is free and isn't held for another.
pub spec fn may_sit(day: Day, ticket: Int, position: Size) -> Bool {
  day.tables.get(position) is some(table)
    and table.visit is none
    and (table.held_for is none or table.held_for == ticket)
    and any party in day.waiting {
      party.ticket == ticket and day.can_use(party, table, day.now)
    }
}

// The party is seated and has time left. The table is empty, isn't held, and suits it.
pub spec fn may_move(day: Day, ticket: Int, position: Size) -> Bool {
  day.tables.get(position) is some(table)
    and table.visit is none
    and table.held_for is none
    and any own in day.tables {
      own.visit is some(seated)
        and seated.party.ticket == ticket
        and day.now < seated.due(day.policy)
        and table.suits(seated.party.details)
    }
}
