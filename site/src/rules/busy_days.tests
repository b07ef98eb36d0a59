// Runs generated days, in which the coordinator does as they like, and watches for harm.
import json
import ./advice
import ./board { Board, Change, Entry, change_for }
import ./board_fixtures { follow_advice, history_of, open_board, saturday }
import ./day { Day }
import ./day_fixtures { one }
import ./history { History }
import ./line_up { Place }
import ./look_ahead { Stay, look_ahead_of }
import ./party { Details, Need }
import ./policy { Policy }
import ./shortening
import ./table { Table }

type Few = Int where 0 <= it <= 5
type Surname = ames | bell | cole | diaz | egan | fox | gray

data Arrival { surname: Surname, size: Few, is_step_free: Bool, bus_in: Few? }

type Event =
  | arrive(Arrival, is_checked: Bool)
  | pass_time(Few)
  | follow_advice
  | seat_by_hand(who: Few, table: Few)
  | move(who: Few, table: Few)
  | add_table
  | amend(who: Few, Arrival)
  | leave(who: Few)
  | stop(who: Few)
  | give_up(who: Few)
  | come_back(who: Few)
  | take_off(who: Few)
  | erase(Surname)
  | mistype_closing
  | refit(table: Few, seats: Few)
  | change_rules(guaranteed: Few, goodbye: Few, patience: Few, longest_wait: Few)
  | next_day

fn Arrival.details(self, now: Int) -> Details {
  needs: List<Need> = if @is_step_free { [:step_free] } else { [] }
  last_bus = @bus_in.map(bus => min(now + 30 + 20 * bus, 1439))
  Details { name: @surname.name, size: @size + 1, needs, last_bus }
}

fn ticket_of(day: Day, who: Few) -> Int {
  present = day.present()
  if present.is_empty() { 0 } else { present[who % present.size].ticket }
}

fn changes_for(event: Event, day: Day) -> List<Change> {
  match event {
    :arrive(arrival, _) => [:arrive(arrival.details(day.now))]
    :seat_by_hand(who, table) => [:seat(Place { ticket: ticket_of(day, who), table })]
    :move(who, table) => {
      seated = day.visits()
      ticket = if seated.is_empty() { 0 } else { seated[who % seated.size].party.ticket }
      [:move(Place { ticket, table: table % day.tables.size })]
    }
    :add_table => [:add_table]
    :amend(who, arrival) => [:amend(ticket_of(day, who), arrival.details(day.now))]
    :leave(who) => [:finish(ticket_of(day, who), :own_choice)]
    :stop(who) => [:finish(ticket_of(day, who), :stopped)]
    :give_up(who) => [:send_home(ticket_of(day, who))]
    :come_back(who) => if day.outcomes.is_empty() {
      []
    } else {
      [:arrive(day.outcomes[who % day.outcomes.size].party.details)]
    }
    :take_off(who) => [:remove(ticket_of(day, who))]
    :erase(surname) => [:forget(surname.name)]
    :mistype_closing => [
      :set_policy(Policy { ..day.policy, closes: 4 * 60 }),
      :set_policy(day.policy),
    ]
    :refit(table, seats) => [:refit_table(table, seats + 1, [])]
    :change_rules(guaranteed, goodbye, patience, longest_wait) => [
      :set_policy(Policy {
        guaranteed: 10 + 10 * guaranteed,
        goodbye: 3 * goodbye,
        patience: 3 * patience,
        longest_wait: 9 * longest_wait * longest_wait,
      }),
    ]
    :next_day => [:close_day, :open_day(saturday, one, 16 * 60)]
    :pass_time(_) | :follow_advice => []
  }
}

// Plays one event. A change that's refused has to leave the board as it was.
fn play(edit room: Board, event: Event) {
  for change in changes_for(event, room.day) {
    before = copy room
    room.apply(change) catch _ {
      expect room == before
      return
    }
  }

  match event {
    :arrive(_, true) => room.apply(:check(room.day.waiting[room.day.waiting.size - 1].ticket))
    :pass_time(length) => room.advance(min(room.day.now + 7 * length, 1439))
    :follow_advice => follow_advice(edit room)
    else => {}
  }
}

// Starts with full tables and a queue, so that even a short run has visits to shorten.
fn crowded_board() -> Board {
  tables: List<Table> = [Table(6, features: [:step_free]), Table(3)]
  var room = open_board(policy: Policy { longest_wait: 20 }, tables: tables, opens: one)
  for surname in [Surname.ames, :bell, :cole] {
    play(edit room, :arrive(Arrival { surname, size: 1, is_step_free: false, bus_in: none }, true))
  }

  follow_advice(edit room)
  room.advance(one + 30)
  room
}

fn expect_no_harm(room: Board) {
  day = room.day
  everyone = day.present() + day.outcomes.map(outcome => outcome.party)
  expect Set.of(everyone.map(party => party.ticket)).size == everyone.size

  // Whoever is here is owed just what the register says, apart from a visit for giving up today.
  for party in day.present() {
    has_given_up = day.outcomes.any(outcome => outcome.party.details.name == party.details.name)
    owed = party.history.owed + if has_given_up { 60 } else { 0 }
    expect History { ..party.history, owed } == history_of(room, party.details.name)
  }

  // A family is only ever saying goodbye for a party that's still waiting and that fits.
  for table in day.tables {
    if table.visit is some(visit) and visit.notice is not none and day.now < visit.due(day.policy) {
      expect day.waiting.any(party => table.held_for == party.ticket and table.suits(party.details))
    }
  }

  // The board never asks one family to go for a party that could sit down at once.
  if shortening.propose(day) is some(proposal) {
    expect not line_up.places(day).any(place => place.ticket == proposal.holder_ticket)
  }
}

test "nobody is harmed on a busy day" (events: List<Event>) {
  var room = crowded_board()
  for event in events {
    play(edit room, event)
    expect_no_harm(room)
  }
}

test "a day is worth one usual visit to a family, however often it comes" (events: List<Event>) {
  var room = crowded_board(), at_opening = copy room.register
  for event in events {
    play(edit room, event)
    if event is :next_day { at_opening = copy room.register }
    if event is :erase(surname) and not room.register.families.has(surname.name) {
      at_opening.forget(surname.name)
    }

    for name, family in room.register.families {
      earlier = at_opening.families.get(name)
      times_listed = room.day.outcomes.count(outcome => outcome.party.details.name == name)
      expect family.history.owed <= (earlier?.history.owed else 0) + 60
      expect times_listed <= 1
      expect family.visits.size == min((earlier?.visits.size else 0) + times_listed, 8)
    }
  }
}

test "a party goes first just when its family's latest earlier day ended with no visit" (
  events: List<Event>,
) {
  var room = crowded_board(), went_without = Map<Text, Bool>()
  for event in events {
    if event is :next_day {
      for party in room.day.present() {
        went_without[party.details.name] = room.day.waiting.has(party)
      }

      for outcome in room.day.outcomes {
        name = outcome.party.details.name
        if room.day.present().all(party => party.details.name != name) {
          went_without[name] = outcome.table is none
        }
      }
    }

    play(edit room, event)
    if event is :erase(surname) and not room.register.families.has(surname.name) {
      went_without[surname.name] = false
    }

    for party in room.day.waiting {
      expect party.had_no_visit_last == (went_without.get(party.details.name) else false)
    }
  }
}

fn ticket_in(line: Entry) -> Int? { (try line.text.strip_prefix("Ticket ")).cut('.').0.to_int() }

test "today's lines go by their party's present name, and no other line changes" (
  events: List<Event>,
) {
  var room = crowded_board()
  for event in events {
    before = copy room.record
    play(edit room, event)
    if event is :erase(_) { continue }
    last_closing = before.find_last_where(line => line.text == "The day was closed.") else -1
    for at, line in before {
      owner = room.day.present()
        .first_where(party => at > last_closing and ticket_in(line) == party.ticket)
      expect room.record[at] == Entry { ..line, family: owner?.details.name else line.family }
    }
  }
}

// A board that couldn't be read back would lose every family's minutes.
test "whatever has happened, the saved board reads back the same" (events: List<Event>) {
  var room = crowded_board()
  for event in events { play(edit room, event) }
  expect board.read(json.encode(room)) == room
}

test "following the advice gives everyone the times that were forecast" (events: List<Event>) {
  var room = crowded_board()
  for event in events { play(edit room, event) }
  forecast = advice.forecast(room.day)
  everyone = room.day.present() + room.day.outcomes.map(outcome => outcome.party)
  expect forecast.size == Set.of(everyone.map(party => party.details.name)).size

  for step in advice.steps(room.day) {
    if step is :seat(place) { room.apply(:seat(place)) }
  }

  follow_advice(edit room)
  while not room.day.present().is_empty() {
    room.advance(room.day.now + 1)
    for ticket in advice.checks_due(room.day) { room.apply(:check(ticket)) }
    follow_advice(edit room)
  }

  expect room.day.outcomes == forecast
}

// Takes all of the advice but the proposals, and checks nobody, until everyone has gone. The look
// ahead is checked against this, so the two mustn't share their way of playing a day.
fn leave_visits_alone(edit room: Board) {
  while advice.steps(room.day).first_where(step => step is :seat(_)) is some(call) {
    room.apply(change_for(call))
  }

  while not room.day.present().is_empty() {
    match advice.steps(room.day).first() {
      none | some(:shorten(_)) => room.advance(room.day.now + 1)
      some(step) => room.apply(change_for(step))
    }
  }
}

test "what a party is told that it would face, if no visit were shortened, is what happens" (
  events: List<Event>,
  last_in: [Arrival; 3],
) {
  var room = crowded_board()
  for event in events + last_in.map(arrival => Event.arrive(arrival, true)) {
    play(edit room, event)
  }

  look_ahead = look_ahead_of(room.day)
  expect look_ahead.size == room.day.waiting.count(party => party.is_checked)
  leave_visits_alone(edit room)
  for it in look_ahead {
    outcome = room.day.outcomes.first_where(outcome => outcome.party.ticket == it.party.ticket)
      else panic("every party has gone home")
    expect it.stay
      == outcome.table.map(table => Stay { table, start: outcome.started, end: outcome.ended })
  }
}
