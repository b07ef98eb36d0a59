// One visiting day: who is waiting, who is at each table, and who has gone home.
import json { Json }
import ./clock { Minute }
import ./history { shortest_visit }
import ./old_saves
import ./party { Background, Details, Headcount, Need, Party }
import ./policy { Policy }
import ./refusal { Refusal }
import ./shortening { Proposal }
import ./table { Table }
import ./visit { EarlyEnding, Move, Notice, Outcome, Reason, Visit }

pub type Day {
  pub readonly now: Minute,
  pub readonly policy: Policy,
  pub readonly tables: List<Table>,
  pub readonly waiting: List<Party> = [],
  pub readonly outcomes: List<Outcome> = [],
  next_ticket: Int = 1,
}
  // A ticket stands for one party, which is in one place. Those who wait are in order of arrival.
  // allow(slow-guard): a day has some tens of parties.
  claim every place, party in @waiting {
    party.ticket < @next_ticket
      and every ahead in 0..place { @waiting[ahead].ticket < party.ticket }
  }
  // allow(slow-guard): a room has some tens of tables.
  claim every position, table in @tables {
    if table.visit is some(visit) {
      visit.party.ticket < @next_ticket
        and (every party in @waiting { party.ticket != visit.party.ticket })
        and every other in 0..position { @tables[other].visit?.party.ticket != visit.party.ticket }
    }
  }
  // No time is counted as had before it has passed.
  claim every table in @tables {
    if table.visit is some(visit) { visit.had_until <= @now }
  }
  // A new day has no arrival in the future, and no change makes one.
  claim every method {
    if old @has_no_future_arrivals() { @has_no_future_arrivals() }
  }

pub Day is Json

pub fn Day.new(now: Minute, take policy: Policy, tables: [Table]) -> Day {
  claim result.now == now and result.policy == policy and result.waiting.is_empty()
  claim result.tables == tables.map(table => Table(table.seats, features: table.features))

  Day { now, policy, tables: tables.map(table => Table(table.seats, features: table.features)) }
}

// The day's clock never goes back, even if the device's does. A table stops being held once its
// party is out of time.
pub fn Day.advance(edit self, to: Minute) {
  claim identical(self, Day { ..old self, now: max(old @now, to), tables: @tables })
  claim drops_idle_holds(self, old @tables, @tables)

  @now = max(@now, to)
  for position in 0..@tables.size {
    invariant drops_idle_holds(self, (old @tables)[..position], @tables[..position])

    if not @is_held_for_a_reason(@tables[position]) { @tables[position].held_for = none }
  }
}

pub fn Day.visits(self) -> List<Visit> { @tables.filter_map(table => table.visit) }

// Lists everyone who is waiting or seated.
pub fn Day.present(self) -> List<Party> {
  claim every party in @waiting { result.has(party) }
  claim every table in @tables {
    if table.visit is some(visit) { result.has(visit.party) }
  }

  claim every party in result {
    @waiting.has(party) or any table in @tables { table.visit?.party == party }
  }

  @waiting + @visits().map(visit => visit.party)
}

// Lists the key of each party's family, whether the party is here or has gone home.
pub fn Day.families(self) -> List<Text> {
  @present().map(party => party.family()) + @outcomes.map(outcome => outcome.party.family())
}

pub fn Day.waiting_party(self, ticket: Int) -> Party? {
  @waiting.first_where(party => party.ticket == ticket)
}

pub fn Day.table_of(self, ticket: Int) -> Size? {
  @tables.find_where(table => table.visit?.party.ticket == ticket)
}

pub fn Day.visit_of(self, ticket: Int) -> Visit? { @tables[try @table_of(ticket)].visit }

// Returns the family's outcome, if it went without a table today.
pub fn Day.giving_up_of(self, family: Str) -> Outcome? {
  @outcomes.first_where(outcome => outcome.is_missed_by(family))
}

// Says whether the family has sat at a table today, and finished.
pub fn Day.has_visited(self, family: Str) -> Bool {
  @outcomes.any(outcome => outcome.ending != :missed and outcome.party.family() == family)
}

// Says whether a waiting party could have a visit at this table, beginning at `start`.
pub fn Day.can_use(self, party: Party, table: Table, start: Int) -> Bool {
  // It has been checked, it fits, its needs are met, and it would have ten minutes.
  claim result
    == (party.is_checked
      and party.details.size <= table.seats
      and (every need in party.details.needs { table.features.has(need) })
      and start + 10 <= @policy.closes
      and if party.details.last_bus is some(bus) { start + 10 + @policy.walk <= bus })

  party.is_checked and table.suits(party.details) and party.has_time(start, @policy)
}

// Returns the earliest that someone else could sit at the table.
pub fn Day.free_at(self, table: Table) -> Int {
  claim result == if table.visit is some(visit) { max(@now, visit.due(@policy)) } else { @now }

  visit = table.visit else return @now
  max(@now, visit.due(@policy))
}

// Adds a party to the end of the queue, and returns its ticket.
pub fn Day.admit(edit self, take details: Details, background: Background) -> Int {
  claim succeeds
    == (@now + 10 <= @policy.closes
      and if details.last_bus is some(bus) { @now + 10 + @policy.walk <= bus })
  claim if fails { identical(self, old self) }
  claim if succeeds {
    Background { family_key, history, had_no_visit_last } = background
    @waiting
        == old @waiting + [
          Party { ticket: result, details, history, arrived: @now, family_key, had_no_visit_last },
        ]
      and identical(self, Day { ..old self, waiting: @waiting, next_ticket: @next_ticket })
  }

  party = Party(@next_ticket, details, background, @now)
  if @now + shortest_visit > @policy.closes { fail Refusal.too_late }
  if not party.has_time(@now, @policy) { fail Refusal.bus_too_soon }
  @waiting.push(party)
  @next_ticket += 1
  @next_ticket - 1
}

fn Day.place_of(self, ticket: Int) -> Size {
  @waiting.find_where(party => party.ticket == ticket) else fail Refusal.out_of_date
}

pub fn Day.check(edit self, ticket: Int) {
  claim succeeds == any party in old @waiting { party.ticket == ticket and not party.is_checked }
  claim if fails { identical(self, old self) }
  claim identical(self, Day { ..old self, waiting: @waiting })
    and @waiting.size == old @waiting.size
  claim every place, party in old @waiting {
    @waiting[place] == Party { ..party, is_checked: party.is_checked or party.ticket == ticket }
  }

  place = @place_of(ticket)
  if @waiting[place].is_checked { fail Refusal.out_of_date }
  @waiting[place].is_checked = true
}

// Corrects a party's details. The background goes with the name, which only a waiting party may
// change.
pub fn Day.amend(edit self, ticket: Int, take details: Details, background: Background) {
  claim if fails { identical(self, old self) }
  claim identical(self, Day { ..old self, waiting: @waiting, tables: @tables })
  claim @waiting.size == old @waiting.size and @tables.size == old @tables.size
  claim every place, party in old @waiting {
    Background { family_key, history, had_no_visit_last } = background
    is_amended = succeeds and party.ticket == ticket
    @waiting[place]
      == if is_amended {
        Party { ..party, details, history, family_key, had_no_visit_last }
      } else {
        party
      }
  }

  // A seated party keeps its name, its history and the terms of its visit.
  claim every position, table in old @tables {
    if succeeds and table.visit is some(visit) and visit.party.ticket == ticket {
      only_changes_at(position, old @tables, @tables)
        and @tables[position].held_for == table.held_for
        and @tables[position].visit == visit.as_of(@now, @policy)
          .with_details(Details { ..details, name: visit.party.details.name })
    } else {
      @tables[position] == table
    }
  }

  before = @present().first_where(party => party.ticket == ticket) else fail Refusal.out_of_date

  // A slip such as 3:30 for 15:30 would otherwise end the visit on the spot.
  is_new_bus = details.last_bus != before.details.last_bus
  if is_new_bus and details.last_bus is some(bus) and bus <= @now { fail Refusal.bus_too_soon }

  if @table_of(ticket) is some(position) and @tables[position].visit is some(visit) {
    amended =
      visit.as_of(@now, @policy).with_details(Details { ..details, name: visit.party.details.name })
    if not @tables[position].suits(amended.party.details) { fail Refusal.table_unsuitable }
    @tables[position].set_visit(amended)
  } else {
    place = @place_of(ticket)
    @waiting[place] = @waiting[place].corrected(details, background)
  }
}

// Marks just the waiting parties with these tickets as having had no visit last time. Only an
// old save needs that, since `admit` and `amend` mark each party.
pub fn Day.mark_no_visit_last(edit self, tickets: [Int]) {
  claim identical(self, Day { ..old self, waiting: @waiting })
  claim @waiting
    == (old @waiting).map(party => Party { ..party, had_no_visit_last: tickets.has(party.ticket) })

  @waiting = @waiting.map(party => Party { ..party, had_no_visit_last: tickets.has(party.ticket) })
}

// Returns why the party can't sit at this table now, or none if it can.
pub fn Day.obstacle(self, party: Party, table: Table) -> Refusal? {
  if not party.is_checked { return :not_checked }
  if table.visit is not none { return :table_taken }
  if table.held_for is some(ticket) and ticket != party.ticket { return :table_held }
  if not table.suits(party.details) { return :table_unsuitable }
  if not party.has_time(@now, @policy) { return :out_of_time }
  none
}

pub fn Day.seat(edit self, ticket: Int, position: Size) {
  claim if fails { identical(self, old self) }
  claim succeeds == may_sit(old self, ticket, position)

  // The visit includes the minutes that the family is owed.
  claim if succeeds {
    old @waiting_party(ticket) is some(party)
      and @tables[position].visit == visit.begin(party, @now, @policy)
      and @tables[position].held_for is none
  }

  // The other tables, and the rest of the queue, are left alone.
  claim if succeeds {
    only_changes_at(position, old @tables, @tables)
      and @waiting == without(ticket, old @waiting)
      and identical(self, Day { ..old self, tables: @tables, waiting: @waiting })
  }

  place = @place_of(ticket)
  table = @tables.get(position) else fail Refusal.out_of_date
  if @obstacle(@waiting[place], table) is some(refusal) { fail refusal }
  party = @waiting.remove(place)
  @tables[position].set_visit(visit.begin(party, @now, @policy))
  @tables[position].held_for = none
}

// Moves a seated party to an empty table. Any notice goes with it, and any hold stays behind, so
// `release_tables` may then let it stay.
pub fn Day.move(edit self, ticket: Int, position: Size) {
  claim if fails { identical(self, old self) }
  claim succeeds == may_move(old self, ticket, position)

  // The visit goes on at the new table, and the old one is empty. Nothing else changes.
  claim identical(self, Day { ..old self, tables: @tables }) and @tables.size == old @tables.size
  claim if succeeds {
    old @table_of(ticket) is some(from) and every at, table in old @tables {
      later = @tables[at]
      (later.seats, later.features, later.held_for) == (table.seats, table.features, table.held_for)
        and if at == position {
          later.visit == (old @tables[from]).visit?.with_move(Move { from, at: @now })
        } else if at == from {
          later.visit is none
        } else {
          later.visit == table.visit
        }
    }
  }

  from = @table_of(ticket) else fail Refusal.out_of_date
  moving = @tables[from].visit else fail Refusal.out_of_date
  table = @tables.get(position) else fail Refusal.out_of_date
  if @now >= moving.due(@policy) { fail Refusal.time_up }
  if table.visit is not none { fail Refusal.table_taken }
  if table.held_for is not none { fail Refusal.table_held }
  if not table.suits(moving.party.details) { fail Refusal.table_unsuitable }
  @tables[position].set_visit(moving.with_move(Move { from, at: @now }))
  @tables[from].set_visit(none)
}

// Asks a family to finish early. This is the only way to, and it takes only the current proposal.
pub fn Day.shorten(edit self, proposal: Proposal) {
  claim succeeds == (shortening.propose(old self) == proposal)
  claim if fails { identical(self, old self) }

  // The family gets the whole of its goodbyes, and then the table is held for the waiting party.
  claim if succeeds {
    (old @tables[proposal.table]).visit is some(before)
      and @tables[proposal.table].visit is some(after)
      and after.with_notice(none) == before
      and after.notice == Notice { given: @now, goodbye: @policy.goodbye, reason: proposal.reason }
      and after.due(@policy) == @now + @policy.goodbye
      and @tables[proposal.table].held_for == proposal.holder_ticket
      and is_needed(self, @tables[proposal.table])
  }

  claim only_changes_at(proposal.table, old @tables, @tables)
  claim identical(self, Day { ..old self, tables: @tables })

  if shortening.propose(self) != proposal { fail Refusal.out_of_date }
  @give_notice(proposal.table, proposal.holder_ticket, proposal.reason)
}

// Returns the day as it would be if the family at this table were asked, to look ahead from. The
// reason that it's given makes no difference to that, and nor do those who have gone home.
pub fn Day.supposing(self, position: Size, holder_ticket: Int) -> Day {
  proved require shortening.may_suppose(self, position)

  // The table is free after the goodbyes, and held for that ticket. The rest is as it was.
  claim result.free_at(result.tables[position]) == @now + @policy.goodbye
  claim result.tables[position].held_for == holder_ticket
  claim only_changes_at(position, @tables, result.tables)
  claim (result.now, result.policy, result.waiting) == (@now, @policy, @waiting)

  var supposed = Day { ..self, outcomes: [] }
  supposed.give_notice(position, holder_ticket, :only_one)
  supposed
}

// Takes off the board those whom Do now would finish or send home. It's only for the look ahead,
// since it keeps no outcomes.
pub fn Day.skip_departures(edit self) {
  claim identical(self, Day { ..old self, waiting: @waiting, tables: @tables })
  claim @waiting == (old @waiting).filter(party => party.has_time(@now, @policy))
  claim @tables.size == old @tables.size
    and every at, table in old @tables { is_cleared_if_over(old self, table, @tables[at]) }

  (now, policy) = (@now, @policy)
  @waiting.retain(party => party.has_time(now, policy))
  for position in 0..@tables.size {
    if @tables[position].visit?.is_over(now, policy) == true { @tables[position].set_visit(none) }
  }
}

fn Day.give_notice(edit self, position: Size, holder_ticket: Int, reason: Reason) {
  proved require shortening.may_suppose(self, position)

  edit table = @tables[position]
  asked = table.visit else panic("a proposal is always about a visit")
  table.set_visit(asked.with_notice(Notice { given: @now, goodbye: @policy.goodbye, reason }))
  table.held_for = holder_ticket
}

// Has to follow any step that's taken on a day. `Board.apply` takes these two singly, so that it
// can write each in the record.
pub fn Day.settle_holds(edit self) {
  _ = @spare_protected()
  _ = @release_tables()
}

// When an unprotected family's table is no longer needed, but a protected family is saying goodbye
// for a party that could use it, the hold moves over. `release_tables` then lets the protected one
// stay. Returns the tables that a hold moved to.
pub fn Day.spare_protected(edit self) -> List<Size> {
  claim passes_holds_on(old self, self)
  claim every table in @tables { spares_all_it_can(self, table) }
  claim if takes_nothing_in_vain(old self) { @tables == old @tables }

  var standing_in = List<Size>()
  for position in 0..@tables.size {
    invariant passes_holds_on(old self, self)
    invariant every at in 0..position { spares_all_it_can(self, @tables[at]) }
    invariant if takes_nothing_in_vain(old self) { @tables == old @tables }

    spared = @table_to_spare(@tables[position]) else continue
    @tables[position].held_for = @tables[spared].held_for
    @tables[spared].held_for = none
    standing_in.push(position)
  }

  standing_in
}

fn Day.table_to_spare(self, instead: Table) -> Size? {
  claim (result is none) == spares_all_it_can(self, instead)
  claim if result is some(position) {
    position < @tables.size
      and could_stand_in(self, instead)
      and could_be_spared(self, @tables[position], instead, @free_at(instead))
  }

  asked = try @visit_ending_at(instead)
  if shortening.is_protected(asked) or @is_held_for_a_reason(instead) { return none }
  @tables.find_where(table => {
    visit = @visit_ending_at(table) else return false
    party = @held_party(table) else return false
    shortening.is_protected(visit) and @can_use(party, instead, @free_at(instead))
  })
}

// Returns the table's visit, if its family is saying goodbye.
fn Day.visit_ending_at(self, table: Table) -> Visit? {
  visit = try table.visit
  if visit.notice is not none and @now < visit.due(@policy) { visit } else { none }
}

fn Day.held_party(self, table: Table) -> Party? { @waiting_party(try table.held_for) }

// Stops holding any table whose party has gone, has sat elsewhere or can no longer use it. A family
// that's saying goodbye at a table that isn't held may stay. Returns those families.
pub fn Day.release_tables(edit self) -> List<Party> {
  claim releases(old self, self)
  claim takes_nothing_in_vain(self)

  // The coordinator hears of each family that may stay, and of no other.
  claim result == (old @tables).filter_map(table => family_to_tell(old self, table))

  var reprieved = List<Party>()
  for position in 0..@tables.size {
    invariant every at in 0..position { is_released(old self, old @tables[at], @tables[at]) }
    invariant every at in position..@tables.size { @tables[at] == old @tables[at] }
    invariant reprieved
      == (old @tables)[..position].filter_map(table => family_to_tell(old self, table))

    if @is_held_for_a_reason(@tables[position]) { continue }
    edit table = @tables[position]
    table.held_for = none
    if table.visit is some(asked) and asked.notice is not none and @now < asked.due(@policy) {
      reprieved.push(asked.party)
      table.set_visit(asked.with_notice(none))
    }
  }

  reprieved
}

fn Day.is_held_for_a_reason(self, table: Table) -> Bool {
  claim result == is_needed(self, table)

  party = @held_party(table) else return false
  @can_use(party, table, @free_at(table))
}

pub fn Day.finish(edit self, ticket: Int, if_early: EarlyEnding) -> Outcome {
  claim succeeds == any table in old @tables { table.visit?.party.ticket == ticket }
  claim if fails { identical(self, old self) }
  claim if succeeds {
    old @table_of(ticket) is some(at)
      and (old @tables[at]).visit is some(ended)
      and result.party.family() == ended.party.family()
      and if starts_afresh(old self, ended.party) {
        result == Outcome { ..ended.end(@now, @policy, if_early), table: at }
      }
      and @tables[at].visit is none
  }

  // The table stays held for whoever it was held for. The others, and the queue, are left alone.
  claim if succeeds {
    old @table_of(ticket) is some(at)
      and @tables[at].held_for == (old @tables[at]).held_for
      and only_changes_at(at, old @tables, @tables)
      and identical(self, Day { ..old self, tables: @tables, outcomes: @outcomes })
      and @outcomes == with_outcome(result, old @outcomes)
  }

  position = @table_of(ticket) else fail Refusal.out_of_date
  ending = @tables[position].visit else fail Refusal.out_of_date
  outcome =
    old_saves.counted_once(self, Outcome { ..ending.end(@now, @policy, if_early), table: position })
  @tables[position].set_visit(none)
  @add_outcome(outcome)
  outcome
}

// Sends a waiting party home without a visit, which it's then owed.
pub fn Day.send_home(edit self, ticket: Int) -> Outcome {
  claim succeeds == any party in old @waiting { party.ticket == ticket }
  claim if fails { identical(self, old self) }
  claim if succeeds {
    old @waiting_party(ticket) is some(party)
      and result.party.family() == party.family()
      and if starts_afresh(old self, party) { result == visit.missed(party, @now, @policy) }
      and @waiting == without(ticket, old @waiting)
      and identical(self, Day { ..old self, waiting: @waiting, outcomes: @outcomes })
      and @outcomes == with_outcome(result, old @outcomes)
  }

  leaving = @remove(ticket)
  outcome = old_saves.counted_once(self, visit.missed(leaving, @now, @policy))
  @add_outcome(outcome)
  outcome
}

// If the family gave up earlier today, this takes the place of that.
fn Day.add_outcome(edit self, outcome: Outcome) {
  family = outcome.party.family()
  @outcomes.retain(earlier => not earlier.is_missed_by(family))
  @outcomes.push(outcome)
}

// Takes a waiting party off the board, with nothing owed.
pub fn Day.remove(edit self, ticket: Int) -> Party {
  claim succeeds == any party in old @waiting { party.ticket == ticket }
  claim if fails { identical(self, old self) }
  claim if succeeds {
    old @waiting_party(ticket) == result
      and @waiting == without(ticket, old @waiting)
      and identical(self, Day { ..old self, waiting: @waiting })
  }

  @waiting.remove(@place_of(ticket))
}

pub fn Day.set_policy(edit self, take policy: Policy) {
  claim identical(self, Day { ..old self, policy, tables: @tables })
  claim @tables.size == old @tables.size
  claim every position, table in old @tables { is_as_of(old self, table, @tables[position]) }

  for position in 0..@tables.size {
    visit = @tables[position].visit else continue
    @tables[position].set_visit(visit.as_of(@now, @policy))
  }

  @policy = policy
}

pub fn Day.add_table(edit self) { @tables.push(Table(4)) }

pub fn Day.refit_table(edit self, position: Size, seats: Headcount, features: [Need]) {
  if position >= @tables.size { fail Refusal.out_of_date }
  if not @tables[position].refit(seats, features) { fail Refusal.table_unsuitable }
}

// Only the last table can go, so that no other table's number changes.
pub fn Day.remove_last_table(edit self) {
  if @tables.size <= 1 { fail Refusal.last_table }
  if @tables[@tables.size - 1].visit is not none { fail Refusal.table_taken }
  @tables.truncate(@tables.size - 1)
}

// The rest of this file is for the claims.

pub spec fn Day.has_no_future_arrivals(self) -> Bool {
  every party in @waiting { party.arrived <= @now }
}

pub spec fn without(ticket: Int, waiting: [Party]) -> [Party] {
  waiting.filter(party => party.ticket != ticket)
}

// The party's family has at most given up today, and the party has the history that it had then.
pub spec fn starts_afresh(day: Day, party: Party) -> Bool {
  every earlier in day.outcomes {
    if earlier.party.family() == party.family() {
      earlier.ending == :missed and earlier.party.history == party.history
    }
  }
}

pub spec fn with_outcome(latest: Outcome, outcomes: [Outcome]) -> [Outcome] {
  outcomes.filter(earlier => not earlier.is_missed_by(latest.party.family())) + [latest]
}

// No table is added, removed or refitted, and all but the one at `position` are just as they were.
pub spec fn only_changes_at(position: Int, before: [Table], after: [Table]) -> Bool {
  after.size == before.size and every at, table in before {
    after[at].seats == table.seats
      and after[at].features == table.features
      and (at == position or after[at] == table)
  }
}

// The table is as it was, except that its visit's time so far counts as had.
spec fn is_as_of(day: Day, before: Table, after: Table) -> Bool {
  (after.seats, after.features, after.held_for) == (before.seats, before.features, before.held_for)
    and if before.visit is some(visit) {
      after.visit == visit.as_of(day.now, day.policy)
    } else {
      after.visit is none
    }
}

spec fn is_cleared_if_over(day: Day, before: Table, after: Table) -> Bool {
  (after.seats, after.features, after.held_for) == (before.seats, before.features, before.held_for)
    and after.visit == if day.free_at(before) > day.now { before.visit } else { none }
}

// The party can use the table, which is free and isn't held for another.
pub spec fn may_sit(day: Day, ticket: Int, position: Size) -> Bool {
  day.tables.get(position) is some(table)
    and table.visit is none
    and (table.held_for is none or table.held_for == ticket)
    and any party in day.waiting {
      party.ticket == ticket and day.can_use(party, table, day.now)
    }
}

// The party is seated and has time left. The table is empty, isn't held, and suits it.
pub spec fn may_move(day: Day, ticket: Int, position: Size) -> Bool {
  day.tables.get(position) is some(table)
    and table.visit is none
    and table.held_for is none
    and any own in day.tables {
      own.visit is some(seated)
        and seated.party.ticket == ticket
        and day.now < seated.due(day.policy)
        and table.suits(seated.party.details)
    }
}

// No table is kept, and no family is hurried out, for a party that can't use it.
pub spec fn takes_nothing_in_vain(day: Day) -> Bool {
  every table in day.tables {
    if table.held_for is not none or is_saying_goodbye(day, table) { is_needed(day, table) }
  }
}

pub spec fn is_saying_goodbye(day: Day, table: Table) -> Bool {
  table.visit is some(visit) and visit.notice is not none and day.now < visit.due(day.policy)
}

// The table is held for a party that's waiting, and that can use it once it's free.
pub spec fn is_needed(day: Day, table: Table) -> Bool {
  start = if table.visit is some(visit) { max(day.now, visit.due(day.policy)) } else { day.now }
  any party in day.waiting {
    table.held_for == party.ticket and day.can_use(party, table, start)
  }
}

// An unprotected family is saying goodbye here, though its table is no longer needed.
spec fn could_stand_in(day: Day, table: Table) -> Bool {
  is_saying_goodbye(day, table)
    and table.visit?.party.history.was_shortened_last == false
    and not is_needed(day, table)
}

pub spec fn spares_all_it_can(day: Day, table: Table) -> Bool {
  not could_stand_in(day, table)
    or every other in day.tables { not could_be_spared(day, other, table, day.free_at(table)) }
}

// Only holds have changed. One that was needed stays where it was, unless it moves from a protected
// family's table to another that its party can use.
pub spec fn passes_holds_on(before: Day, after: Day) -> Bool {
  identical(after, Day { ..before, tables: after.tables })
    and after.tables.size == before.tables.size
    and every at, table in before.tables {
      later = after.tables[at]
      (later.seats, later.features, later.visit) == (table.seats, table.features, table.visit)
        and if is_needed(before, table) and later.held_for != table.held_for {
          table.visit?.party.history.was_shortened_last == true and any other in after.tables {
            other.held_for == table.held_for
              and is_needed(after, other)
              and other.visit?.party.history.was_shortened_last == false
          }
        }
    }
}

// A family that was shortened last time is saying goodbye at `table`, for a party that could sit at
// `instead` from `start`.
pub spec fn could_be_spared(day: Day, table: Table, instead: Table, start: Int) -> Bool {
  is_saying_goodbye(day, table)
    and table.visit?.party.history.was_shortened_last == true
    and any party in day.waiting {
      table.held_for == party.ticket and day.can_use(party, instead, start)
    }
}

// The tables are as they were, except that only those that are needed are still held.
pub spec fn drops_idle_holds(day: Day, before: [Table], after: [Table]) -> Bool {
  after.size == before.size and every at, table in before {
    (after[at].seats, after[at].features, after[at].visit)
        == (table.seats, table.features, table.visit)
      and after[at].held_for == if is_needed(day, table) { table.held_for } else { none }
  }
}

pub spec fn releases(before: Day, after: Day) -> Bool {
  identical(after, Day { ..before, tables: after.tables })
    and after.tables.size == before.tables.size
    and every position, table in before.tables {
      is_released(before, table, after.tables[position])
    }
}

// A table that's needed is left alone. Any other loses its hold, and a notice that's still running.
spec fn is_released(day: Day, before: Table, after: Table) -> Bool {
  if is_needed(day, before) { return after == before }
  after.seats == before.seats
    and after.features == before.features
    and after.held_for is none
    and if before.visit is some(visit) and is_saying_goodbye(day, before) {
      after.visit == visit.with_notice(none)
    } else {
      after.visit == before.visit
    }
}

pub spec fn family_to_tell(day: Day, table: Table) -> Party? {
  if is_saying_goodbye(day, table) and not is_needed(day, table) {
    table.visit?.party
  } else {
    none
  }
}
