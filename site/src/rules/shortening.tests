import ./advice
import ./day_fixtures { hasty_day, join, new_day, one, shortened_last }
import ./history { History }
import ./policy { Policy }

fn chosen(day: Day) -> (Size, Reason)? { propose(day).map(it => (it.table, it.reason)) }

test "nothing is proposed until the guaranteed minutes are up, with those being made up" {
  var day = hasty_day([Table(4)])
  day.seat(join(edit day, history: History { owed: 10 }), 0)
  join(edit day)
  day.advance(one + 39)
  expect chosen(day) is none
  day.advance(one + 40)
  expect propose(day) == Proposal {
    table: 0,
    ticket: 1,
    holder_ticket: 2,
    reason: :only_one,
    named: NamedParty { ticket: 2, hardship: :long_wait(70) },
    neediest_ticket: 2,
  }
}

test "nothing is proposed unless a waiting party can use the table" {
  var day = hasty_day([Table(4)])
  day.seat(join(edit day), 0)
  day.advance(one + 30)
  join(edit day, size: 5)
  join(edit day, needs: [:hearing_loop])
  join(edit day, last_bus: one + 59)
  expect chosen(day) is none
  in_time = join(edit day, last_bus: one + 60)
  expect propose(day)?.holder_ticket == in_time
}

test "nothing is proposed for a party that has a table coming" {
  var day = hasty_day([Table(4), Table(4)])
  day.seat(join(edit day), 0)
  day.advance(one + 15)
  day.seat(join(edit day), 1)
  day.advance(one + 50)
  join(edit day)
  expect chosen(day) is none
  join(edit day)
  expect chosen(day) == (1, :only_one)
}

test "a family shortened last time is spared, whatever the priorities say" {
  var day = hasty_day([Table(4), Table(4)])
  day.seat(join(edit day, history: shortened_last), 0)
  day.seat(join(edit day, journey: 300, history: History { times_shortened: 5 }), 1)
  join(edit day)
  day.advance(one + 30)
  expect chosen(day) == (1, :others_protected)
}

test "a family shortened last time is asked when no other table will do" {
  var day = hasty_day([Table(6), Table(2)])
  day.seat(join(edit day, history: shortened_last), 0)
  day.seat(join(edit day), 1)
  join(edit day, size: 5)
  day.advance(one + 30)
  expect chosen(day) == (0, :last_resort)
}

test "a family shortened last time isn't asked while another is eligible, even to no purpose" {
  var day = hasty_day([Table(6), Table(2), Table(2)])
  day.seat(join(edit day, history: shortened_last), 0)
  day.seat(join(edit day), 1)
  day.advance(one + 30)
  pair = join(edit day)
  join(edit day, size: 5)
  expect chosen(day) is none
  day.seat(pair, 2)
  expect chosen(day) == (0, :last_resort)
}

test "the first of the room's priorities decides" {
  // Each table is the weakest on just one priority.
  var day = hasty_day([Table(4, features: [:quiet]); 4])
  once = History { times_shortened: 1 }
  day.seat(join(edit day, needs: [:quiet], journey: 90, history: once), 3)
  day.advance(one + 1)
  day.seat(join(edit day, needs: [:quiet], journey: 90), 0)
  day.seat(join(edit day, needs: [:quiet], journey: 20, history: once), 1)
  day.seat(join(edit day, journey: 90, history: once), 2)
  join(edit day)
  day.advance(one + 31)
  for table, first in Priority.all {
    day.set_policy(Policy {
      ..day.policy,
      priorities: [first] + Priority.all.filter(other => other != first),
    })

    expect chosen(day) == (table, :priority(first))
  }
}

test "journeys in the same half hour are level, and a full tie goes to the later arrival" {
  var day = hasty_day([Table(4), Table(4)])
  day.seat(join(edit day, journey: 30), 0)
  day.seat(join(edit day, journey: 59), 1)
  join(edit day)
  day.advance(one + 30)
  expect chosen(day) == (1, :latest_arrival)
}

test "an unprotected visit shields a protected one, though it's only of use to one that can wait" {
  var day = new_day([Table(2), Table(6)])
  day.seat(join(edit day), 0)
  day.seat(join(edit day, size: 6, history: shortened_last), 1)
  day.advance(one + 30)
  dunn = join(edit day, size: 6, last_bus: one + 90)
  expect propose(day) == Proposal {
    table: 1,
    ticket: 2,
    holder_ticket: dunn,
    reason: :last_resort,
    named: NamedParty { ticket: dunn, hardship: :few_minutes(15) },
    neediest_ticket: dunn,
  }

  join(edit day)
  expect propose(day) is none
  expect advice.forecast(day).first_where(it => it.party.ticket == dunn)?.started == one + 60
}

test "the priorities choose only among the visits that a party who can't wait could use" {
  var day = new_day([Table(2), Table(6)])
  day.seat(join(edit day), 0)
  day.seat(join(edit day, journey: 300), 1)
  day.advance(one + 30)
  join(edit day)
  expect chosen(day) is none
  join(edit day, size: 6, last_bus: one + 90)
  expect chosen(day) == (1, :only_one)
}

test "an unprotected visit shields a protected one, though cutting it wouldn't help" {
  var day = Day(one, Policy { closes: one + 90 }, [Table(2), Table(6)])
  day.seat(join(edit day), 0)
  day.advance(one + 5)
  day.seat(join(edit day, size: 6, history: shortened_last), 1)
  day.advance(one + 40)
  for _ in 0..2 { join(edit day) }
  expect candidates(day).map(it => it.table) == [1] and propose(day) is none
  expect advice.forecast(day).map(it => (it.started - one, it.ended - one))
    == [(0, 60), (5, 65), (60, 90), (65, 90)]
}
