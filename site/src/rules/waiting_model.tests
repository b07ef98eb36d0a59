// Compares the look ahead and the proposals with a slow model, written from the rules in README.md.
// Where it looks like a copy of the code, that's on purpose: if they were merged, one slip would
// change both.
import ./advice { Step }
import ./day { Day }
import ./day_fixtures { one, quiet_if }
import ./history { History }
import ./line_up
import ./look_ahead { Hardship, hardship_for, look_ahead_of }
import ./party { Background, Details, Party }
import ./policy { Policy }
import ./shortening { NamedParty, Proposal }
import ./table { Table }

type Few = Int where 0 <= it <= 3

data Furniture { seats: Few, is_quiet: Bool }

data Arrival {
  after: Few,
  size: Few,
  needs_quiet: (Bool, Bool),
  bus_in: Few?,
  owed: Few,
  is_protected: Bool,
  had_no_visit_last: Bool,
}

fn Arrival.enter(self, edit day: Day) {
  last_bus = @bus_in.map(bus => day.now + 55 + 25 * bus)
  needs = quiet_if(@needs_quiet == (true, true))
  details = Details {
    name: "{day.now} {day.families().size}",
    size: 1 + @size / 2,
    needs,
    last_bus,
  }

  history = History { owed: 10 * @owed, was_shortened_last: @is_protected }
  background = Background {
    family_key: details.name,
    history,
    had_no_visit_last: @had_no_visit_last,
  }

  _ = day.admit(details, background) catch _ { return }
}

fn must_leave(day: Day, party: Party) -> Int {
  min(day.policy.closes, (party.details.last_bus else 9999) - day.policy.walk)
}

fn could_use(day: Day, party: Party, table: Table, start: Int) -> Bool {
  party.is_checked
    and party.details.size <= table.seats
    and party.details.needs.all(need => table.features.has(need))
    and must_leave(day, party) - start >= 10
}

fn without_a_table(day: Day) -> List<read Party> {
  line_up.queue(day).filter(party => line_up.places(day).all(place => place.ticket != party.ticket))
}

// When each party would sit down, and what each one that can't wait would face, by their tickets.
data Future { starts: Map<Int, Int>, faced: Map<Int, Hardship> }

fn Future.start(self, ticket: Int) -> Int { @starts.get(ticket) else 9999 }

fn take_step(edit day: Day, step: Step) {
  match step {
    :finish(ticket) => _ = day.finish(ticket, :own_choice)
    :send_home(ticket) => _ = day.send_home(ticket)
    :seat(place) => day.seat(place.ticket, place.table)
    :shorten(proposal) => day.shorten(proposal)
  }

  _ = day.spare_protected()
  _ = day.release_tables()
}

fn calls(day: Day) -> List<Step> {
  if day.tables.all(table => table.visit is not none) { return [] }
  called = line_up.places(day).filter(place => day.tables[place.table].visit is none)
  called.map(place => Step.seat(place))
}

// Plays every minute that's left, in which nobody arrives, is checked or is asked to finish.
fn played_out(take day: Day) -> Day {
  while calls(day).first() is some(call) { take_step(edit day, call) }
  while not day.present().is_empty() {
    if day.visits().first_where(visit => visit.due(day.policy) <= day.now) is some(over) {
      take_step(edit day, :finish(over.party.ticket))
    } else if day.waiting.first_where(party => must_leave(day, party) - day.now < 10)
        is some(late) {
      take_step(edit day, :send_home(late.ticket))
    } else if calls(day).first() is some(call) {
      take_step(edit day, call)
    } else {
      day.advance(day.now + 1)
    }
  }

  day
}

fn future_of(day: Day) -> Future {
  var starts = Map<Int, Int>(), faced = Map<Int, Hardship>()
  without = without_a_table(day).map(party => party.ticket)
  for outcome in played_out(day).outcomes {
    party = day.waiting_party(outcome.party.ticket) else continue
    if not party.is_checked { continue }
    if outcome.table is none {
      faced[party.ticket] = :no_visit
      continue
    }

    starts[party.ticket] = outcome.started
    if outcome.minutes() < day.policy.guaranteed {
      faced[party.ticket] = :few_minutes(outcome.minutes())
    } else if outcome.started - party.arrived > day.policy.longest_wait
        or (day.policy.longest_wait == 0 and without.has(party.ticket)) {
      faced[party.ticket] = :long_wait(outcome.started - party.arrived)
    }
  }

  Future { starts, faced }
}

// Lists each table that it would help to clear, in the order of the room's priorities, with the
// holder's ticket and the named party.
fn model_cuts(day: Day) -> List<(Size, Int, NamedParty)> {
  (uncut, waiting, handover) = (future_of(day), without_a_table(day), day.now + day.policy.goodbye)
  var cuts = List<(Size, Int, NamedParty)>()
  for visit in day.visits().sorted_by(visit => shortening.rank(day, visit)) {
    position = day.table_of(visit.party.ticket) else panic("a visit has a table")
    table = day.tables[position]
    if not shortening.is_eligible(day, table) or line_up.is_coming_free(day, table) { continue }
    able = waiting.filter(party => could_use(day, party, table, handover)).map(it => it.ticket)
    turn = able.find_where(ticket => uncut.faced.has(ticket)) else continue
    named_ticket = able[turn]
    hardship = uncut.faced.get(named_ticket) else continue
    with_named = future_of(day.supposing(position, named_ticket))
    neediest_ticket =
      able[..turn].first_where(ticket => with_named.faced.has(ticket)) else named_ticket
    with_neediest = future_of(day.supposing(position, neediest_ticket))
    if hardship != :no_visit and with_neediest.start(named_ticket) >= uncut.start(named_ticket) {
      continue
    }

    if uncut.starts.any((ticket, _) => not with_neediest.starts.has(ticket)) { continue }
    holder_ticket = able[..able.find(neediest_ticket) else 0].first_where(ticket => {
      instead = future_of(day.supposing(position, ticket))
      instead.faced.all((other, _) => instead.start(other) <= with_neediest.start(other))
    }) else neediest_ticket

    cuts.push((position, holder_ticket, NamedParty { ticket: named_ticket, hardship }))
  }

  cuts
}

fn model_proposal(day: Day) -> (Size, Int, NamedParty)? {
  cut = try model_cuts(day).first()
  is_shielded = day.tables[cut.0].visit?.party.history.was_shortened_last == true
    and day.tables.any(
      other => shortening.is_eligible(day, other)
        and other.visit?.party.history.was_shortened_last == false
    )
  if is_shielded { none } else { cut }
}

fn expect_as_modelled(day: Day) {
  faced = future_of(day).faced
  look_ahead = look_ahead_of(day)
  for party in day.waiting {
    expect hardship_for(party.ticket, look_ahead) == faced.get(party.ticket)
  }

  expect shortening.candidates(day).map(it => it.table) == model_cuts(day).map(it => it.0).sorted()
  expect shortening.propose(day).map(it => (it.table, it.holder_ticket, it.named))
    == model_proposal(day)
}

// This asks only what becomes of everyone, so it doesn't share a slip in the rule with the model.
fn expect_no_visit_lost(day: Day, proposal: Proposal) {
  var cut = day
  take_step(edit cut, :shorten(proposal))
  with_cut = future_of(cut).starts
  expect future_of(day).starts.keys().filter(ticket => not with_cut.has(ticket)) == []
}

fn pass_minutes(edit day: Day, minutes: Int) {
  for _ in 0..minutes {
    for ticket in advice.checks_due(day) { day.check(ticket) }
    while advice.steps(day).first() is some(step) {
      expect_as_modelled(day)
      if step is :shorten(proposal) { expect_no_visit_lost(day, proposal) }
      take_step(edit day, step)
    }

    expect_as_modelled(day)
    day.advance(day.now + 1)
  }
}

// The board has to agree with the model after a move too, though neither looks ahead to one.
fn try_move(edit day: Day, from: Few, to: Few) {
  ticket = day.tables.get(from)?.visit?.party.ticket else return
  day.move(ticket, to) catch _ { return }
  _ = day.spare_protected()
  _ = day.release_tables()
}

test "all through a crowded day, the board agrees with the model" (
  tables: [Furniture; 3],
  arrivals: [Arrival; 9],
  moves: [(Few, Few); 9],
  longest_wait: Few,
  length: Few,
) {
  policy = Policy { closes: one + 110 + 25 * length, longest_wait: [90, 45, 240, 0][longest_wait] }
  var day = Day(one, policy, tables.map(it => Table(1 + it.seats, features: quiet_if(it.is_quiet))))
  for turn, arrival in arrivals {
    pass_minutes(edit day, 3 * arrival.after)
    arrival.enter(edit day)
    try_move(edit day, moves[turn].0, moves[turn].1)
  }

  pass_minutes(edit day, policy.closes + 1 - day.now)
  expect day.present().is_empty()
}
