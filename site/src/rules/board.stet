// Everything that the page saves: the day, the register of families and the record of decisions.
// Every change goes through `apply`, which writes it in the record.
import json { Json }
import time { Date }
import unicode
import ./advice { Step }
import ./clock { Minute, span }
import ./day { Day }
import ./history { History, shortest_visit }
import ./line_up { Place }
import ./old_saves
import ./party { Background, Details, Headcount, Need, Party }
import ./policy { Policy }
import ./promises {
  asks_only_as_proposed, carries_history, counts_the_day_once, is_owed_a_visit, is_seated,
  is_settled, is_waiting, keeps_past_ends, keeps_the_rest, keeps_time_had,
  lets_protected_stay_first, may_arrive, may_enter, moves_at_no_cost, moves_one_party,
  only_passes_time, settles_leavers, spares_the_rest,
}
import ./refusal { Refusal }
import ./register { PastVisit, Register, drop_giving_up, plain }
import ./shortening { Proposal }
import ./table
import ./visit { EarlyEnding }
import ./wording

// The browser has little room, so older lines are dropped.
pub const lines_kept = 2000

pub table Topic | label: Str {
  arrival       | "Arrival"
  seating       | "Seating"
  shortening    | "Shortening"
  reprieve      | "Reprieve"
  departure     | "Departure"
  room          | "Room"
}

// A line of the record. Its text refers to any other party by ticket, and never by name.
pub data Entry { date: Date, at: Minute, topic: Topic, family: Text, text: Text }

// Saved lines are recognized by how they begin, so these two can't be reworded.
const opening_label = "The day was opened."

fn ticket_label(ticket: Int) -> Text { "Ticket {ticket}." }

pub type Change =
  | arrive(Details)
  | check(ticket: Int)
  | amend(ticket: Int, details: Details)
  | seat(Place)
  | move(Place)
  | shorten(Proposal)
  | finish(ticket: Int, if_early: EarlyEnding)
  | send_home(ticket: Int)
  | remove(ticket: Int)
  | set_policy(Policy)
  | add_table
  | refit_table(position: Size, seats: Headcount, features: List<Need>)
  | remove_last_table
  | forget(name: Text)
  | close_day
  | open_day(date: Date, now: Minute, closes: Minute)

pub type Board {
  pub readonly date: Date,
  pub readonly is_open: Bool = false,
  pub readonly day: Day,
  pub readonly register: Register,
  pub readonly record: List<Entry> = [],
  // The real date and time, which go on between visiting days. A practice board has none.
  calendar: (Date, Minute)? = none,
}
  // Nobody is left on a closed day's board, where opening the next would lose their minutes.
  claim @is_open or (@day.waiting.is_empty() and every table in @day.tables { table.visit is none })
  // A new board adds up, as promises.stet defines that, and so it does after any change.
  claim every method {
    if old @adds_up() { @adds_up() }
  }
  // A change that's refused leaves the board as it was.
  claim every method {
    if fails { identical(self, old self) }
  }
  // Only `apply` writes in the register, through these helpers.
  claim every method except [apply, finish, send_home, close_day, forget] {
    identical(@register, old @register)
  }

pub Board is Json

pub fn Board.new(date: Date, take policy: Policy, tables: [table.Table]) -> Board {
  claim result.adds_up() and day.takes_nothing_in_vain(result.day)

  Board { date, day: Day(0, policy, tables), register: Register() }
}

// Reads a saved board or a backup.
pub fn read(text: Str) -> Board? {
  var board = try json.try_decode<Board>(text)
  board.mend_old_save()
  board
}

fn Board.mend_old_save(edit self) {
  @day.mark_no_visit_last(old_saves.tickets_with_no_visit_last(self))
}

pub fn change_for(step: Step) -> Change {
  match step {
    :finish(ticket) => :finish(ticket, :own_choice)
    :send_home(ticket) => :send_home(ticket)
    :seat(place) => :seat(place)
    :shorten(proposal) => :shorten(proposal)
  }
}

pub fn Board.advance(edit self, to: Minute) {
  claim only_passes_time(old @day, @day)

  @day.advance(to)
}

// Brings an open day up to the calendar's date and time. One that was left open overnight stops at
// its own last minute.
pub fn Board.catch_up(edit self, date: Date, now: Minute) {
  claim only_passes_time(old @day, @day)

  @calendar = (date, now)
  if not @is_open or date < @date { return }
  @advance(if date == @date { now } else { clock.last_minute })
}

// Says whether going back to an earlier board would leave a family seated, at any table, with fewer
// of its minutes counted as had. The practice clock goes back too, so only the time up to then
// matters.
pub fn Board.loses_time_in(self, earlier: Board) -> Bool {
  claim result
    == (@date == earlier.date and any table in @day.tables {
      table.visit is some(seated) and any other in earlier.day.tables {
        other.visit is some(restored)
          and (restored.party.ticket, restored.started) == (seated.party.ticket, seated.started)
          and promises.minutes_had(restored, earlier.day, @day.now)
            < promises.minutes_had(seated, @day, earlier.day.now)
      }
    })

  if @date != earlier.date { return false }
  now = min(@day.now, earlier.day.now)
  for table in @day.tables {
    seated = table.visit else continue
    restored = earlier.day.visit_of(seated.party.ticket) else continue

    // A backup may have given this ticket to a different visit.
    is_same = restored.started == seated.started
    if is_same and restored.due(earlier.day.policy) < min(now, seated.due(@day.policy)) {
      return true
    }
  }

  false
}

pub fn Board.apply(edit self, change: Change) {
  // Nobody is turned away without a cause or kept from leaving, and an open day can be closed.
  claim match change {
    :arrive(details) => succeeds == may_arrive(old self, details)
    :seat(place) => succeeds == day.may_sit(old @day, place.ticket, place.table)
    :move(place) => succeeds == day.may_move(old @day, place.ticket, place.table)
    :shorten(proposal) => succeeds == (shortening.propose(old @day) == proposal)
    :finish(ticket, _) => succeeds == is_seated(old @day, ticket)
    :send_home(ticket) | :remove(ticket) => succeeds == is_waiting(old @day, ticket)
    :close_day => succeeds == old @is_open and not @is_open
    else => true
  }

  // Every departure reaches the register, whether it's one party's or everyone's at closing.
  claim if succeeds and old @adds_up() { settles_leavers(old self, change, self) }

  // Nothing else does, unless a family's details are erased.
  claim spares_the_rest(old self, change, self)

  // One day never adds more than one usual visit to what a family is owed.
  claim if succeeds and old @adds_up() {
    match change {
      :open_day(_, _, _) => @day.outcomes.is_empty()
      :forget(_) => true
      else => counts_the_day_once(old self, self)
    }
  }

  // Nobody drops off the board in any other way, and no visit's terms change once it has begun.
  claim if succeeds { keeps_the_rest(old @day, change, @day) }

  // A family that moves still has one visit, loses no minute by it, and unseats nobody.
  claim if succeeds and change is :move(place) {
    moves_one_party(old @day, place, @day) and moves_at_no_cost(old @day, place, @day)
  }

  // No change moves the end of a visit into the past.
  claim if succeeds { keeps_time_had(old @day, change, @day) }

  // Once a visit's end has passed, no change moves it, or alters why it ended.
  claim if succeeds { keeps_past_ends(old @day, change, @day) }

  // A party that arrives or is corrected has its own family's history, and sits down with it.
  claim if succeeds and old @adds_up() { carries_history(old self, change, self) }

  // A family is asked to finish just when a proposal about it is taken up. It's only left saying
  // goodbye while the table is held for a waiting party that can use it.
  claim if succeeds { day.takes_nothing_in_vain(@day) }
  claim if succeeds and (change is not :shorten(_) or day.takes_nothing_in_vain(old @day)) {
    asks_only_as_proposed(old @day, change, @day)
  }

  // Rule 3 also decides who may stay after all.
  claim if succeeds { lets_protected_stay_first(old @day, change, @day) }

  match change {
    :arrive(details) => @arrive(details)
    :check(ticket) => @check(ticket)
    :amend(ticket, details) => @amend(ticket, details)
    :seat(place) => @seat(place)
    :move(place) => @move(place)
    :shorten(proposal) => @shorten(proposal)
    :finish(ticket, if_early) => @finish(ticket, if_early)
    :send_home(ticket) => @send_home(ticket)
    :remove(ticket) => @note(
      :departure,
      @day.remove(ticket),
      "Taken off the board, with nothing added to what's owed.",
    )
    :set_policy(policy) => @set_policy(policy)
    :add_table => @add_table()
    :refit_table(position, seats, features) => @refit_table(position, seats, features)
    :remove_last_table => @remove_last_table()
    :forget(name) => @forget(name)
    :close_day => @close_day()
    :open_day(date, now, closes) => @open_day(date, now, closes)
  }

  // The change has kept these by itself, so it's only left to show that moving holds and
  // releasing tables do.
  prove spares_the_rest(old self, change, self) and if old @adds_up() { @adds_up() }
  prove keeps_the_rest(old @day, change, @day) and asks_only_as_proposed(old @day, change, @day)
  prove keeps_time_had(old @day, change, @day)
  prove keeps_past_ends(old @day, change, @day)
  prove if old @adds_up() { carries_history(old self, change, self) }
  prove if change is :shorten(_) and day.takes_nothing_in_vain(old @day) {
    day.takes_nothing_in_vain(@day)
  }

  prove if change is :move(place) { moves_one_party(old @day, place, @day) }
  prove if change is :move(place) { moves_at_no_cost(old @day, place, @day) }

  prove promises.keeps_notices(old @day, change, @day)
  @spare_protected()
  prove if change is :move(place) { moves_one_party(old @day, place, @day) }
  prove if change is :move(place) { moves_at_no_cost(old @day, place, @day) }
  prove promises.keeps_notices(old @day, change, @day)
  @release_tables()
}

fn Board.spare_protected(edit self) {
  claim identical(self, Board { ..old self, day: @day, record: @record })
  claim day.passes_holds_on(old @day, @day)
  claim every table in @day.tables { day.spares_all_it_can(@day, table) }
  claim if day.takes_nothing_in_vain(old @day) { @day == old @day }

  for position in @day.spare_protected() {
    (some(asked), some(ticket)) = (@day.tables[position].visit, @day.tables[position].held_for)
      else panic("a table only takes over a hold during its goodbyes")
    request = "Still asked to finish, now so that ticket {ticket} can have {table.name(position)}."
    @note(:shortening, asked.party, "{request} That spares a family that was shortened last time.")
  }
}

fn Board.release_tables(edit self) {
  claim day.releases(old @day, @day) and day.takes_nothing_in_vain(@day)
  claim identical(self, Board { ..old self, day: @day, record: @record })

  for party in @day.release_tables() {
    @note(:reprieve, party, "May stay after all, since the table is no longer needed.")
  }
}

fn Board.arrive(edit self, details: Details) {
  claim succeeds == may_arrive(old self, details)

  // A party arrives with just what its family began the day with.
  claim if succeeds {
    @day.waiting.last() is some(party) and party.history == @entry_history(party.family())
  }

  if not @is_open { fail Refusal.not_open }
  entered = @with_free_name(details, none)
  ticket = @day.admit(entered, @background_of(entered.name))
  @note(:arrival, @party(ticket), "Arrived: {wording.details(details)}.")
}

// Returns what a party that's entered under this name brings with it.
pub fn Board.background_of(self, name: Str) -> Background {
  family_key = @family_of(name)
  Background {
    family_key,
    history: @entry_history(family_key),
    had_no_visit_last: @had_no_visit_last(family_key),
  }
}

// Returns the key of the family that a name stands for, which may be a new one.
pub fn Board.family_of(self, name: Str) -> Text {
  old_saves.key_among(old_saves.namesakes(self, name), name) else plain(name)
}

// Returns the history that a party of this family is entered with. Giving up today doesn't count.
fn Board.entry_history(self, family: Str) -> History {
  if @day.giving_up_of(family) is some(giving_up)
      and not old_saves.is_out_of_date(@day, giving_up) {
    return giving_up.party.history
  }

  @register.history_at(family)
}

// Lists the family's recent visits, less any giving up today, which its next outcome replaces.
fn Board.earlier_visits(self, family: Str) -> List<PastVisit> {
  var visits = copy @register.families.get(family)?.visits else List<PastVisit>()
  old_saves.drop_repeated_giving_up(@day, family, edit visits)
  if @day.giving_up_of(family) is not none { drop_giving_up(edit visits) }
  visits
}

// Says whether the family's latest day before this one ended with no visit. The register's last
// lines for a family are today's, one for each of its outcomes.
pub fn Board.had_no_visit_last(self, family: Str) -> Bool {
  visits = @register.families.get(family)?.visits else return false
  today = @day.outcomes.count(outcome => outcome.party.family() == family)
  visits.get(visits.size - today - 1)?.ending == :missed
}

// A family can't be here twice at once, or come back after its visit, or it would be paid the same
// minutes again.
fn Board.with_free_name(self, details: Details, own_ticket: Int?) -> Details {
  spec trimmed = unicode.trim(details.name)
  claim succeeds == (trimmed.size > 0 and may_enter(@day, @family_of(trimmed), own_ticket))
  claim if succeeds { result == Details { ..details, name: trimmed } }

  name = unicode.trim(details.name)
  if name.is_empty() { fail Refusal.no_name }
  family = @family_of(name)
  if @day.present().any(party => party.family() == family and own_ticket != party.ticket) {
    fail Refusal.already_here
  }

  if @day.has_visited(family) and not old_saves.is_back_after_visit(@day, family) {
    fail Refusal.had_visit
  }

  Details { ..details, name }
}

fn Board.party(self, ticket: Int) -> Party {
  claim succeeds == (is_waiting(@day, ticket) or is_seated(@day, ticket))

  @day.present().first_where(party => party.ticket == ticket) else fail Refusal.out_of_date
}

fn Board.check(edit self, ticket: Int) {
  @day.check(ticket)
  @note(:arrival, @party(ticket), "Checked, and waiting for a table.")
}

fn Board.amend(edit self, ticket: Int, details: Details) {
  claim if succeeds {
    keeps_the_rest(old @day, :amend(ticket, details), @day)
      and asks_only_as_proposed(old @day, :amend(ticket, details), @day)
      and if old @adds_up() { carries_history(old self, :amend(ticket, details), self) }
  }

  entered = @with_free_name(details, ticket)
  @day.amend(ticket, entered, @background_of(entered.name))
  amended = @party(ticket)
  @move_lines(amended)
  @note(:arrival, amended, "Details changed: {wording.details(details)}.")
}

// Puts the party's lines under the name that it has now. Tickets start again at each opening, even
// on the same date.
fn Board.move_lines(edit self, party: Party) {
  claim identical(self, Board { ..old self, record: @record })

  label = ticket_label(party.ticket)
  for at in reverse 0..@record.size {
    if @record[at].text.starts_with(opening_label) { return }
    if @record[at].text.starts_with(label) { @record[at].family = party.details.name }
  }
}

fn Board.seat(edit self, place: Place) {
  claim if succeeds and old @adds_up() { carries_history(old self, :seat(place), self) }

  by_whom = if line_up.places(@day).has(place) { "" } else { " by the coordinator's own choice" }
  @day.seat(place.ticket, place.table)
  seated = @day.tables[place.table].visit else panic("the party has just sat down")
  guarantee = "guaranteed until {clock.time(min(seated.guarantee_ends(), seated.due(@day.policy)))}"
  extra = if seated.made_up == 0 { "" } else { ", with {span(seated.made_up)} made up" }
  @note(:seating, seated.party, "Seated at {table.name(place.table)}{by_whom}, {guarantee}{extra}.")
}

fn Board.move(edit self, place: Place) {
  claim if succeeds { moves_one_party(old @day, place, @day) }
  claim if succeeds { moves_at_no_cost(old @day, place, @day) }

  from = @day.table_of(place.ticket) else fail Refusal.out_of_date
  @day.move(place.ticket, place.table)
  text = "Moved from {table.name(from)} to {table.name(place.table)}."
  @note(:seating, @party(place.ticket), text)
}

fn Board.shorten(edit self, proposal: Proposal) {
  claim succeeds == (shortening.propose(old @day) == proposal)
  claim if succeeds {
    keeps_the_rest(old @day, :shorten(proposal), @day)
      and keeps_time_had(old @day, :shorten(proposal), @day)
      and keeps_past_ends(old @day, :shorten(proposal), @day)
      and promises.keeps_notices(old @day, :shorten(proposal), @day)
      and asks_only_as_proposed(old @day, :shorten(proposal), @day)
      and if day.takes_nothing_in_vain(old @day) { day.takes_nothing_in_vain(@day) }
  }

  @day.shorten(proposal)
  end = clock.time(@day.now + @day.policy.goodbye)
  request = "Asked to finish at {end}, so that ticket {proposal.holder_ticket} can have {table.name(proposal.table)}."
  grounds =
    wording.grounds(proposal, "ticket {proposal.named.ticket}", "ticket {proposal.holder_ticket}")
  @note(
    :shortening,
    @party(proposal.ticket),
    "{request} {grounds} {wording.reason(proposal.reason)}",
  )
}

fn Board.finish(edit self, ticket: Int, if_early: EarlyEnding) {
  claim if succeeds and old @adds_up() { counts_the_day_once(old self, self) }
  claim if succeeds and old @adds_up() {
    settles_leavers(old self, :finish(ticket, if_early), self)
  }

  claim spares_the_rest(old self, :finish(ticket, if_early), self)

  earlier = @earlier_visits(@party(ticket).family())
  outcome = @day.finish(ticket, if_early)
  prove if old @adds_up() { day.starts_afresh(old @day, outcome.party) }
  @register.settle(outcome, @date, earlier)
  proof promises.leaving_adds_up(old @day, old @register, outcome, @day, @register)
  @note(:departure, outcome.party, wording.outcome(outcome))
}

fn Board.send_home(edit self, ticket: Int) {
  claim if succeeds and old @adds_up() { counts_the_day_once(old self, self) }
  claim if succeeds and old @adds_up() { settles_leavers(old self, :send_home(ticket), self) }
  claim spares_the_rest(old self, :send_home(ticket), self)

  earlier = @earlier_visits(@party(ticket).family())
  outcome = @day.send_home(ticket)
  prove every party in @day.waiting { (old @day.waiting).has(party) }
  prove if old @adds_up() { day.starts_afresh(old @day, outcome.party) }
  @register.settle(outcome, @date, earlier)
  proof promises.leaving_adds_up(old @day, old @register, outcome, @day, @register)
  prove if old @adds_up() { promises.has_no_other(@day, outcome.party.family(), none) }
  @note(:departure, outcome.party, wording.outcome(outcome))
}

fn Board.set_policy(edit self, policy: Policy) {
  @day.set_policy(policy)
  @note_of_room("Rules changed. {wording.policy(policy)}")
}

fn Board.add_table(edit self) {
  @day.add_table()
  @note_of_room("{table.title(@day.tables.size - 1)} added.")
}

fn Board.refit_table(edit self, position: Size, seats: Headcount, features: [Need]) {
  @day.refit_table(position, seats, features)
  @note_of_room("{table.title(position)} now has {wording.furniture(@day.tables[position])}.")
}

fn Board.remove_last_table(edit self) {
  @day.remove_last_table()
  @note_of_room("{table.title(@day.tables.size)} removed.")
}

fn Board.forget(edit self, name: Str) {
  claim register.only_changes(old @family_of(name), old @register, @register)
  claim identical(@day, old @day)

  (erased, namesakes) = (plain(name), old_saves.namesakes(self, name))
  family = old_saves.key_among(namesakes, name) else erased
  if @day.families().has(family) { fail Refusal.on_board }
  @register.forget(family)
  @record.retain(
    entry => plain(entry.family) != erased
      or old_saves.is_kept_apart(namesakes, entry.family, family)
  )
  @note_of_room("A family's details were erased.")
}

fn Board.close_day(edit self) {
  claim succeeds == old @is_open and not @is_open
  claim if succeeds and old @adds_up() { settles_leavers(old self, :close_day, self) }
  claim if succeeds and old @adds_up() { counts_the_day_once(old self, self) }
  claim spares_the_rest(old self, :close_day, self)
  claim @day.tables.size == old @day.tables.size

  if not @is_open { fail Refusal.not_open }
  for turn, party in copy @day.waiting {
    invariant @is_open and @day.tables == old @day.tables
    invariant @day.waiting == (old @day.waiting)[turn..]
    invariant @day.now == old @day.now and @day.policy == old @day.policy
    invariant if old @adds_up() { @adds_up() and counts_the_day_once(old self, self) }
    invariant if old @adds_up() {
      every gone in (old @day.waiting)[..turn] { is_owed_a_visit(old @day, gone, @register) }
    }

    invariant spares_the_rest(old self, :close_day, self)

    @send_home(party.ticket)
  }

  for position in 0..@day.tables.size {
    invariant @is_open and @day.waiting.is_empty() and @day.tables.size == old @day.tables.size
    invariant every at in 0..position { @day.tables[at].visit is none }
    invariant every at in position..@day.tables.size { @day.tables[at] == old @day.tables[at] }
    invariant @day.now == old @day.now and @day.policy == old @day.policy
    invariant if old @adds_up() { @adds_up() and counts_the_day_once(old self, self) }
    invariant if old @adds_up() {
      every gone in old @day.waiting { is_owed_a_visit(old @day, gone, @register) }
    }

    invariant if old @adds_up() {
      every at in 0..position {
        if (old @day.tables[at]).visit is some(gone) {
          is_settled(old @day, gone, :closing, @register)
        }
      }
    }

    invariant spares_the_rest(old self, :close_day, self)

    seated = @day.tables[position].visit else continue
    @finish(seated.party.ticket, :closing)
  }

  @is_open = false
  @note_of_room("The day was closed.")
}

fn Board.open_day(edit self, date: Date, now: Minute, closes: Minute) {
  if @is_open { fail Refusal.out_of_date }
  if now + shortest_visit > closes { fail Refusal.too_late }
  @day = Day(now, Policy { ..@day.policy, closes }, @day.tables)
  (@date, @is_open) = (date, true)
  @note_of_room("{opening_label} {wording.policy(@day.policy)}")
}

fn Board.note(edit self, topic: Topic, party: Party, text: Str) {
  @write(topic, party.details.name, "{ticket_label(party.ticket)} {text}")
}

fn Board.note_of_room(edit self, text: Str) { @write(:room, "", text) }

fn Board.write(edit self, topic: Topic, family: Str, text: Str) {
  claim identical(self, Board { ..old self, record: @record })

  (date, at) = @calendar else (@date, @day.now)
  @record.push(Entry { date, at, topic, family, text })
  if @record.size > lines_kept { _ = @record.remove(0) }
}

spec fn Board.adds_up(self) -> Bool { promises.adds_up(@day, @register) }
