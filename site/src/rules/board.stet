// Everything that the page saves: the day, the register of families and the record of decisions.
// Every change goes through `apply`, whose claims are the board's main promises. promises.stet
// defines their terms, and board/ has the work behind them.
import json { Json }
import time { Date }
import unicode
import ./advice { Step }
import ./clock { Minute, span }
import ./day { Day }
import ./history { History, shortest_visit }
import ./line_up { Place }
import ./old_saves
import ./party { Background, Details, Headcount, Need, Party }
import ./policy { Policy }
import ./promises {
  asks_only_as_proposed, carries_history, counts_the_day_once, is_owed_a_visit, is_seated,
  is_settled, is_waiting, keeps_past_ends, keeps_the_rest, keeps_time_had,
  lets_protected_stay_first, may_arrive, may_enter, moves_at_no_cost, moves_one_party,
  only_passes_time, settles_leavers, spares_the_rest,
}
import ./refusal { Refusal }
import ./register { PastVisit, Register, drop_giving_up, plain }
import ./shortening { Proposal }
import ./table
import ./visit { EarlyEnding }
import ./wording

part board/changes, board/families, board/record

pub table Topic | label: Str {
  arrival       | "Arrival"
  seating       | "Seating"
  shortening    | "Shortening"
  reprieve      | "Reprieve"
  departure     | "Departure"
  room          | "Room"
}

// A line of the record. Its text refers to any other party by ticket, and never by name.
pub data Entry { date: Date, at: Minute, topic: Topic, family: Text, text: Text }

pub type Change =
  | arrive(Details)
  | check(ticket: Int)
  | amend(ticket: Int, details: Details)
  | seat(Place)
  | move(Place)
  | shorten(Proposal)
  | finish(ticket: Int, if_early: EarlyEnding)
  | send_home(ticket: Int)
  | remove(ticket: Int)
  | set_policy(Policy)
  | add_table
  | refit_table(position: Size, seats: Headcount, features: List<Need>)
  | remove_last_table
  | forget(name: Text)
  | close_day
  | open_day(date: Date, now: Minute, closes: Minute)

pub type Board {
  pub readonly date: Date,
  pub readonly is_open: Bool = false,
  pub readonly day: Day,
  pub readonly register: Register,
  pub readonly record: List<Entry> = [],
  // The real date and time, which go on between visiting days. A practice board has none.
  calendar: (Date, Minute)? = none,
}
  // Nobody is left on a closed day's board, where opening the next would lose their minutes.
  claim @is_open or (@day.waiting.is_empty() and every table in @day.tables { table.visit is none })
  // A new board adds up, as promises.stet defines that, and so it does after any change.
  claim every method {
    if old @adds_up() { @adds_up() }
  }
  // A change that's refused leaves the board as it was.
  claim every method {
    if fails { identical(self, old self) }
  }
  // Only `apply` writes in the register, through these helpers.
  claim every method except [apply, finish, send_home, close_day, forget] {
    identical(@register, old @register)
  }

pub Board is Json

pub fn Board.new(date: Date, take policy: Policy, tables: [table.Table]) -> Board {
  claim result.adds_up() and day.takes_nothing_in_vain(result.day)

  Board { date, day: Day(0, policy, tables), register: Register() }
}

// Reads a saved board or a backup.
pub fn read(text: Str) -> Board? {
  var board = try json.try_decode<Board>(text)
  board.mend_old_save()
  board
}

fn Board.mend_old_save(edit self) {
  @day.mark_no_visit_last(old_saves.tickets_with_no_visit_last(self))
}

pub fn change_for(step: Step) -> Change {
  match step {
    :finish(ticket) => :finish(ticket, :own_choice)
    :send_home(ticket) => :send_home(ticket)
    :seat(place) => :seat(place)
    :shorten(proposal) => :shorten(proposal)
  }
}

pub fn Board.advance(edit self, to: Minute) {
  claim only_passes_time(old @day, @day)

  @day.advance(to)
}

// Brings an open day up to the calendar's date and time. One that was left open overnight stops at
// its own last minute.
pub fn Board.catch_up(edit self, date: Date, now: Minute) {
  claim only_passes_time(old @day, @day)

  @calendar = (date, now)
  if not @is_open or date < @date { return }
  @advance(if date == @date { now } else { clock.last_minute })
}

// Says whether going back to an earlier board would leave a family seated, at any table, with fewer
// of its minutes counted as had. The practice clock goes back too, so only the time up to then
// matters.
pub fn Board.loses_time_in(self, earlier: Board) -> Bool {
  claim result
    == (@date == earlier.date and any table in @day.tables {
      table.visit is some(seated) and any other in earlier.day.tables {
        other.visit is some(restored)
          and (restored.party.ticket, restored.started) == (seated.party.ticket, seated.started)
          and promises.minutes_had(restored, earlier.day, @day.now)
            < promises.minutes_had(seated, @day, earlier.day.now)
      }
    })

  if @date != earlier.date { return false }
  now = min(@day.now, earlier.day.now)
  for table in @day.tables {
    seated = table.visit else continue
    restored = earlier.day.visit_of(seated.party.ticket) else continue

    // A backup may have given this ticket to a different visit.
    is_same = restored.started == seated.started
    if is_same and restored.due(earlier.day.policy) < min(now, seated.due(@day.policy)) {
      return true
    }
  }

  false
}

pub fn Board.apply(edit self, change: Change) {
  // Nobody is turned away without a cause or kept from leaving, and an open day can be closed.
  claim match change {
    :arrive(details) => succeeds == may_arrive(old self, details)
    :seat(place) => succeeds == day.may_sit(old @day, place.ticket, place.table)
    :move(place) => succeeds == day.may_move(old @day, place.ticket, place.table)
    :shorten(proposal) => succeeds == (shortening.propose(old @day) == proposal)
    :finish(ticket, _) => succeeds == is_seated(old @day, ticket)
    :send_home(ticket) | :remove(ticket) => succeeds == is_waiting(old @day, ticket)
    :close_day => succeeds == old @is_open and not @is_open
    else => true
  }

  // Every departure reaches the register, whether it's one party's or everyone's at closing.
  claim if succeeds and old @adds_up() { settles_leavers(old self, change, self) }

  // Nothing else does, unless a family's details are erased.
  claim spares_the_rest(old self, change, self)

  // One day never adds more than one usual visit to what a family is owed.
  claim if succeeds and old @adds_up() {
    match change {
      :open_day(_, _, _) => @day.outcomes.is_empty()
      :forget(_) => true
      else => counts_the_day_once(old self, self)
    }
  }

  // Nobody drops off the board in any other way, and no visit's terms change once it has begun.
  claim if succeeds { keeps_the_rest(old @day, change, @day) }

  // A family that moves still has one visit, loses no minute by it, and unseats nobody.
  claim if succeeds and change is :move(place) {
    moves_one_party(old @day, place, @day) and moves_at_no_cost(old @day, place, @day)
  }

  // No change moves the end of a visit into the past.
  claim if succeeds { keeps_time_had(old @day, change, @day) }

  // Once a visit's end has passed, no change moves it, or alters why it ended.
  claim if succeeds { keeps_past_ends(old @day, change, @day) }

  // A party that arrives or is corrected has its own family's history, and sits down with it.
  claim if succeeds and old @adds_up() { carries_history(old self, change, self) }

  // A family is asked to finish just when a proposal about it is taken up. It's only left saying
  // goodbye while the table is held for a waiting party that can use it.
  claim if succeeds { day.takes_nothing_in_vain(@day) }
  claim if succeeds and (change is not :shorten(_) or day.takes_nothing_in_vain(old @day)) {
    asks_only_as_proposed(old @day, change, @day)
  }

  // Protection also decides who may stay after all.
  claim if succeeds { lets_protected_stay_first(old @day, change, @day) }

  match change {
    :arrive(details) => @arrive(details)
    :check(ticket) => @check(ticket)
    :amend(ticket, details) => @amend(ticket, details)
    :seat(place) => @seat(place)
    :move(place) => @move(place)
    :shorten(proposal) => @shorten(proposal)
    :finish(ticket, if_early) => @finish(ticket, if_early)
    :send_home(ticket) => @send_home(ticket)
    :remove(ticket) => @note(
      :departure,
      @day.remove(ticket),
      "Taken off the board, with nothing added to what's owed.",
    )
    :set_policy(policy) => @set_policy(policy)
    :add_table => @add_table()
    :refit_table(position, seats, features) => @refit_table(position, seats, features)
    :remove_last_table => @remove_last_table()
    :forget(name) => @forget(name)
    :close_day => @close_day()
    :open_day(date, now, closes) => @open_day(date, now, closes)
  }

  // The change has kept these by itself, so it's only left to show that moving holds and
  // releasing tables do.
  prove spares_the_rest(old self, change, self) and if old @adds_up() { @adds_up() }
  prove keeps_the_rest(old @day, change, @day) and asks_only_as_proposed(old @day, change, @day)
  prove keeps_time_had(old @day, change, @day)
  prove keeps_past_ends(old @day, change, @day)
  prove if old @adds_up() { carries_history(old self, change, self) }
  prove if change is :shorten(_) and day.takes_nothing_in_vain(old @day) {
    day.takes_nothing_in_vain(@day)
  }

  prove if change is :move(place) { moves_one_party(old @day, place, @day) }
  prove if change is :move(place) { moves_at_no_cost(old @day, place, @day) }

  prove promises.keeps_notices(old @day, change, @day)
  @spare_protected()
  prove if change is :move(place) { moves_one_party(old @day, place, @day) }
  prove if change is :move(place) { moves_at_no_cost(old @day, place, @day) }
  prove promises.keeps_notices(old @day, change, @day)
  @release_tables()
}

spec fn Board.adds_up(self) -> Bool { promises.adds_up(@day, @register) }
