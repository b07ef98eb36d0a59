// A party's arrival, its check and corrections, and its being taken off the board. Nobody is let in
// without time for a visit. The order that parties are called in is line_up.stet's.
part of day

// Adds a party to the end of the queue, and returns its ticket.
pub fn Day.admit(edit self, take details: Details, background: Background) -> Int {
  claim succeeds
    == (@now + 10 <= @policy.closes
      and if details.last_bus is some(bus) { @now + 10 + @policy.walk <= bus })
  claim if fails { identical(self, old self) }
  claim if succeeds {
    Background { family_key, history, had_no_visit_last } = background
    @waiting
        == old @waiting + [
          Party { ticket: result, details, history, arrived: @now, family_key, had_no_visit_last },
        ]
      and identical(self, Day { ..old self, waiting: @waiting, next_ticket: @next_ticket })
  }

  party = Party(@next_ticket, details, background, @now)
  if @now + shortest_visit > @policy.closes { fail Refusal.too_late }
  if not party.has_time(@now, @policy) { fail Refusal.bus_too_soon }
  @waiting.push(party)
  @next_ticket += 1
  @next_ticket - 1
}

pub fn Day.check(edit self, ticket: Int) {
  claim succeeds == any party in old @waiting { party.ticket == ticket and not party.is_checked }
  claim if fails { identical(self, old self) }
  claim identical(self, Day { ..old self, waiting: @waiting })
    and @waiting.size == old @waiting.size
  claim every place, party in old @waiting {
    @waiting[place] == Party { ..party, is_checked: party.is_checked or party.ticket == ticket }
  }

  place = @place_of(ticket)
  if @waiting[place].is_checked { fail Refusal.out_of_date }
  @waiting[place].is_checked = true
}

// Corrects a party's details. The background goes with the name, which only a waiting party may
// change.
pub fn Day.amend(edit self, ticket: Int, take details: Details, background: Background) {
  claim if fails { identical(self, old self) }
  claim identical(self, Day { ..old self, waiting: @waiting, tables: @tables })
  claim @waiting.size == old @waiting.size and @tables.size == old @tables.size
  claim every place, party in old @waiting {
    Background { family_key, history, had_no_visit_last } = background
    is_amended = succeeds and party.ticket == ticket
    @waiting[place]
      == if is_amended {
        Party { ..party, details, history, family_key, had_no_visit_last }
      } else {
        party
      }
  }

  // A seated party keeps its name, its history and the terms of its visit.
  claim every position, table in old @tables {
    if succeeds and table.visit is some(visit) and visit.party.ticket == ticket {
      only_changes_at(position, old @tables, @tables)
        and @tables[position].held_for == table.held_for
        and @tables[position].visit == visit.as_of(@now, @policy)
          .with_details(Details { ..details, name: visit.party.details.name })
    } else {
      @tables[position] == table
    }
  }

  before = @present().first_where(party => party.ticket == ticket) else fail Refusal.out_of_date

  // A slip such as 3:30 for 15:30 would otherwise end the visit on the spot.
  is_new_bus = details.last_bus != before.details.last_bus
  if is_new_bus and details.last_bus is some(bus) and bus <= @now { fail Refusal.bus_too_soon }

  if @table_of(ticket) is some(position) and @tables[position].visit is some(visit) {
    amended =
      visit.as_of(@now, @policy).with_details(Details { ..details, name: visit.party.details.name })
    if not @tables[position].suits(amended.party.details) { fail Refusal.table_unsuitable }
    @tables[position].set_visit(amended)
  } else {
    place = @place_of(ticket)
    @waiting[place] = @waiting[place].corrected(details, background)
  }
}

// Takes a waiting party off the board, with nothing owed.
pub fn Day.remove(edit self, ticket: Int) -> Party {
  claim succeeds == any party in old @waiting { party.ticket == ticket }
  claim if fails { identical(self, old self) }
  claim if succeeds {
    old @waiting_party(ticket) == result
      and @waiting == without(ticket, old @waiting)
      and identical(self, Day { ..old self, waiting: @waiting })
  }

  @waiting.remove(@place_of(ticket))
}

// Marks just the waiting parties with these tickets as having had no visit last time. Only an
// old save needs that, since `admit` and `amend` mark each party.
pub fn Day.mark_no_visit_last(edit self, tickets: [Int]) {
  claim identical(self, Day { ..old self, waiting: @waiting })
  claim @waiting
    == (old @waiting).map(party => Party { ..party, had_no_visit_last: tickets.has(party.ticket) })

  @waiting = @waiting.map(party => Party { ..party, had_no_visit_last: tickets.has(party.ticket) })
}

fn Day.place_of(self, ticket: Int) -> Size {
  @waiting.find_where(party => party.ticket == ticket) else fail Refusal.out_of_date
}

// The rest of this file is for the claims.

pub spec fn without(ticket: Int, waiting: [Party]) -> [Party] {
  waiting.filter(party => party.ticket != ticket)
}
