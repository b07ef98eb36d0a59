import ./day_fixtures { hasty_day, join, new_day, newcomer, one }

test "a party goes from arrived to checked, seated and finished" {
  var day = new_day([Table(2)])
  ticket = day.admit(Details { name: "Ames", size: 2 }, newcomer)
  expect day.seat(ticket, 0) fails Refusal.not_checked
  day.check(ticket)
  day.seat(ticket, 0)
  expect day.waiting.is_empty() and day.table_of(ticket) == 0

  day.advance(one + 60)
  outcome = day.finish(ticket, :own_choice)
  expect (outcome.ending, outcome.table, outcome.minutes()) == (:full, some(0), 60)
  expect day.present().is_empty()
  expect day.finish(ticket, :own_choice) fails Refusal.out_of_date
}

test "a party isn't seated where it doesn't fit, or at someone else's table" {
  var day = new_day([Table(2), Table(4)])
  three = join(edit day, size: 3)
  wheelchair = join(edit day, needs: [:step_free])
  expect day.seat(three, 0) fails Refusal.table_unsuitable
  expect day.seat(wheelchair, 1) fails Refusal.table_unsuitable
  day.seat(three, 1)
  expect day.seat(join(edit day), 1) fails Refusal.table_taken
}

test "neither a late relative nor a change of furniture can overfill a table" {
  var day = new_day([Table(4), Table(4)])
  ticket = join(edit day, size: 3)
  day.seat(ticket, 1)
  day.amend(ticket, Details { name: "Family", size: 4 }, newcomer)
  five = Details { name: "Family", size: 5 }
  expect day.amend(ticket, five, newcomer) fails Refusal.table_unsuitable
  expect day.refit_table(1, 3, []) fails Refusal.table_unsuitable
  expect day.remove_last_table() fails Refusal.table_taken
}

test "a party needs ten minutes before its walk to the bus, or before closing" {
  var day = new_day([Table(2)])
  expect join(edit day, last_bus: one + 24) fails Refusal.bus_too_soon
  ticket = join(edit day, last_bus: one + 25)
  day.advance(one + 1)
  expect day.seat(ticket, 0) fails Refusal.out_of_time
  expect day.send_home(ticket).history.owed == 60

  day.advance(16 * 60 - 9)
  expect join(edit day) fails Refusal.too_late
}

test "a correction can't name a bus that has already gone" {
  var day = new_day([Table(2)])
  day.seat(join(edit day), 0)
  mistyped = Details { name: "Family", size: 2, last_bus: 3 * 60 + 30 }
  expect day.amend(1, mistyped, newcomer) fails Refusal.bus_too_soon
  day.amend(1, Details { ..mistyped, last_bus: one + 20 }, newcomer)
  expect day.free_at(day.tables[0]) == one + 5
}

test "the clock never goes back" {
  var day = new_day([Table(2)])
  day.advance(one - 30)
  expect day.now == one
}

const first_proposal = Proposal {
  table: 0,
  ticket: 1,
  holder_ticket: 2,
  reason: :only_one,
  named: shortening.NamedParty { ticket: 2, hardship: :long_wait(60) },
  neediest_ticket: 2,
}

// Ticket 1 has been asked to finish at 13:35, for ticket 2.
fn day_with_a_notice() -> Day {
  var day = hasty_day([Table(4)])
  day.seat(join(edit day), 0)
  join(edit day)
  day.advance(one + 30)
  day.shorten(first_proposal)
  day
}

test "a shortened visit's table is held for the party that it was shortened for" {
  var day = day_with_a_notice()
  expect shortening.propose(day) is none
  hurried = join(edit day, last_bus: one + 70)
  day.advance(one + 35)
  expect day.finish(1, :own_choice).carried() == 25
  expect day.release_tables().is_empty()
  expect day.seat(hurried, 0) fails Refusal.table_held
  day.seat(2, 0)
  expect day.tables[0].held_for is none and day.release_tables().is_empty()
}

test "only the current proposal can be taken up" {
  var day = day_with_a_notice()
  expect day.shorten(first_proposal) fails Refusal.out_of_date
}

test "a family may stay if its table is no longer needed before its goodbyes are over" {
  var day = day_with_a_notice()
  _ = day.remove(2)
  expect day.release_tables().map(party => party.ticket) == [1]
  expect day.free_at(day.tables[0]) == one + 60

  day = day_with_a_notice()
  day.advance(one + 35)
  _ = day.remove(2)
  expect day.release_tables().is_empty()
  expect day.finish(1, :own_choice).ending == :shortened
}

test "a saved day that gives one ticket to two parties isn't read" {
  var day = new_day([Table(4)])
  day.seat(join(edit day), 0)
  join(edit day)
  join(edit day)
  saved = json.encode(day)
  expect json.try_decode<Day>(saved) == day

  // The last party gets a seated party's ticket, a waiting one's, and the next arrival's.
  for ticket in [1, 2, 4] {
    expect json.try_decode<Day>(saved.replace(`"ticket":3`, "\"ticket\":{ticket}")) is none
  }
}
