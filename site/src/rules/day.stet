// One visiting day: who is waiting, who is at each table, and who has gone home. This file has what
// always holds of a day, its clock, its lookups and its room. What happens to a party is in day/.
import json { Json }
import ./clock { Minute }
import ./history { shortest_visit }
import ./old_saves
import ./party { Background, Details, Headcount, Need, Party }
import ./policy { Policy }
import ./refusal { Refusal }
import ./shortening { Proposal }
import ./table { Table }
import ./visit { EarlyEnding, Move, Notice, Outcome, Reason, Visit }

part day/waiting, day/seating, day/holds, day/endings

pub type Day {
  pub readonly now: Minute,
  pub readonly policy: Policy,
  pub readonly tables: List<Table>,
  pub readonly waiting: List<Party> = [],
  pub readonly outcomes: List<Outcome> = [],
  next_ticket: Int = 1,
}
  // A ticket stands for one party, which is in one place. Those who wait are in order of arrival.
  // allow(slow-guard): a day has some tens of parties.
  claim every place, party in @waiting {
    party.ticket < @next_ticket
      and every ahead in 0..place { @waiting[ahead].ticket < party.ticket }
  }
  // allow(slow-guard): a room has some tens of tables.
  claim every position, table in @tables {
    if table.visit is some(visit) {
      visit.party.ticket < @next_ticket
        and (every party in @waiting { party.ticket != visit.party.ticket })
        and every other in 0..position { @tables[other].visit?.party.ticket != visit.party.ticket }
    }
  }
  // No time is counted as had before it has passed.
  claim every table in @tables {
    if table.visit is some(visit) { visit.had_until <= @now }
  }
  // A new day has no arrival in the future, and no change makes one.
  claim every method {
    if old @has_no_future_arrivals() { @has_no_future_arrivals() }
  }

pub Day is Json

pub fn Day.new(now: Minute, take policy: Policy, tables: [Table]) -> Day {
  claim result.now == now and result.policy == policy and result.waiting.is_empty()
  claim result.tables == tables.map(table => Table(table.seats, features: table.features))

  Day { now, policy, tables: tables.map(table => Table(table.seats, features: table.features)) }
}

// The day's clock never goes back, even if the device's does. A table stops being held once its
// party is out of time.
pub fn Day.advance(edit self, to: Minute) {
  claim identical(self, Day { ..old self, now: max(old @now, to), tables: @tables })
  claim drops_idle_holds(self, old @tables, @tables)

  @now = max(@now, to)
  for position in 0..@tables.size {
    invariant drops_idle_holds(self, (old @tables)[..position], @tables[..position])

    if not @is_held_for_a_reason(@tables[position]) { @tables[position].held_for = none }
  }
}

pub fn Day.visits(self) -> List<Visit> { @tables.filter_map(table => table.visit) }

// Lists everyone who is waiting or seated.
pub fn Day.present(self) -> List<Party> {
  claim every party in @waiting { result.has(party) }
  claim every table in @tables {
    if table.visit is some(visit) { result.has(visit.party) }
  }

  claim every party in result {
    @waiting.has(party) or any table in @tables { table.visit?.party == party }
  }

  @waiting + @visits().map(visit => visit.party)
}

// Lists the key of each party's family, whether the party is here or has gone home.
pub fn Day.families(self) -> List<Text> {
  @present().map(party => party.family()) + @outcomes.map(outcome => outcome.party.family())
}

pub fn Day.waiting_party(self, ticket: Int) -> Party? {
  @waiting.first_where(party => party.ticket == ticket)
}

pub fn Day.table_of(self, ticket: Int) -> Size? {
  @tables.find_where(table => table.visit?.party.ticket == ticket)
}

pub fn Day.visit_of(self, ticket: Int) -> Visit? { @tables[try @table_of(ticket)].visit }

// Returns the family's outcome, if it went without a table today.
pub fn Day.giving_up_of(self, family: Str) -> Outcome? {
  @outcomes.first_where(outcome => outcome.is_missed_by(family))
}

// Says whether the family has sat at a table today, and finished.
pub fn Day.has_visited(self, family: Str) -> Bool {
  @outcomes.any(outcome => outcome.ending != :missed and outcome.party.family() == family)
}

// Says whether a waiting party could have a visit at this table, beginning at `start`.
pub fn Day.can_use(self, party: Party, table: Table, start: Int) -> Bool {
  // It has been checked, it fits, its needs are met, and it would have ten minutes.
  claim result
    == (party.is_checked
      and party.details.size <= table.seats
      and (every need in party.details.needs { table.features.has(need) })
      and start + 10 <= @policy.closes
      and if party.details.last_bus is some(bus) { start + 10 + @policy.walk <= bus })

  party.is_checked and table.suits(party.details) and party.has_time(start, @policy)
}

// Returns the earliest that someone else could sit at the table.
pub fn Day.free_at(self, table: Table) -> Int {
  claim result == if table.visit is some(visit) { max(@now, visit.due(@policy)) } else { @now }

  visit = table.visit else return @now
  max(@now, visit.due(@policy))
}

pub fn Day.set_policy(edit self, take policy: Policy) {
  claim identical(self, Day { ..old self, policy, tables: @tables })
  claim @tables.size == old @tables.size
  claim every position, table in old @tables { is_as_of(old self, table, @tables[position]) }

  for position in 0..@tables.size {
    visit = @tables[position].visit else continue
    @tables[position].set_visit(visit.as_of(@now, @policy))
  }

  @policy = policy
}

pub fn Day.add_table(edit self) { @tables.push(Table(4)) }

pub fn Day.refit_table(edit self, position: Size, seats: Headcount, features: [Need]) {
  if position >= @tables.size { fail Refusal.out_of_date }
  if not @tables[position].refit(seats, features) { fail Refusal.table_unsuitable }
}

// Only the last table can go, so that no other table's number changes.
pub fn Day.remove_last_table(edit self) {
  if @tables.size <= 1 { fail Refusal.last_table }
  if @tables[@tables.size - 1].visit is not none { fail Refusal.table_taken }
  @tables.truncate(@tables.size - 1)
}

// The rest of this file is for the claims.

pub spec fn Day.has_no_future_arrivals(self) -> Bool {
  every party in @waiting { party.arrived <= @now }
}

// No table is added, removed or refitted, and all but the one at `position` are just as they were.
pub spec fn only_changes_at(position: Int, before: [Table], after: [Table]) -> Bool {
  after.size == before.size and every at, table in before {
    after[at].seats == table.seats
      and after[at].features == table.features
      and (at == position or after[at] == table)
  }
}

// The table is as it was, except that its visit's time so far counts as had.
spec fn is_as_of(day: Day, before: Table, after: Table) -> Bool {
  (after.seats, after.features, after.held_for) == (before.seats, before.features, before.held_for)
    and if before.visit is some(visit) {
      after.visit == visit.as_of(day.now, day.policy)
    } else {
      after.visit is none
    }
}
