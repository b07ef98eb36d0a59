import ./advice
import ./clock { time }
import ./day_fixtures { join, new_day, newcomer, one, quiet_if }
import ./history { History }
import ./party { Details }
import ./policy { Policy }
import ./shortening
import ./table { Table }

fn stays(day: Day) -> List<Text> {
  look_ahead_of(day).map(it => match it.stay {
    some(stay) => "{it.party.ticket}: table {stay.table + 1}, {time(stay.start)}-{time(stay.end)}"
    none => "{it.party.ticket}: no visit"
  })
}

fn faces(day: Day, ticket: Int) -> Hardship? { hardship_for(ticket, look_ahead_of(day)) }

test "each checked party stays for its whole visit, or until it must leave" {
  var day = new_day([Table(4)])
  day.seat(join(edit day), 0)
  _ = day.admit(Details { name: "Unchecked", size: 2 }, newcomer)
  join(edit day, history: History { owed: 45 })
  join(edit day, size: 5)
  join(edit day)
  join(edit day)
  expect stays(day)
    == ["3: table 1, 14:00-15:30", "4: no visit", "5: table 1, 15:30-16:00", "6: no visit"]
}

test "a party with a table coming takes it before an earlier one is given any" {
  var day = new_day([Table(4), Table(2)])
  day.seat(join(edit day), 0)
  join(edit day, size: 4)
  join(edit day, last_bus: one + 100)
  join(edit day)
  expect stays(day)
    == ["3: table 2, 13:00-14:00", "2: table 1, 14:00-15:00", "4: table 2, 14:00-15:00"]
}

test "a tie goes to the fewest features, then the fewest seats, then the lowest number" {
  var day = new_day([Table(2, features: [:quiet]), Table(6), Table(4), Table(4)])
  for position in 0..4 { day.seat(join(edit day), position) }
  for _ in 0..4 { join(edit day) }
  expect look_ahead_of(day).filter_map(it => it.stay?.table) == [2, 3, 1, 0]
}

test "a party can wait for just the room's guaranteed minutes, whatever it's owed" {
  var day = new_day([Table(4)])
  day.seat(join(edit day), 0)
  (leaves_after, hardship) =
    each((90, none), (89, some(Hardship.few_minutes(29))), (69, some(Hardship.no_visit)))
  ticket = join(edit day, last_bus: one + leaves_after + 15, history: History { owed: each(0, 30) })
  expect faces(day, ticket) == hardship
}

test "a party can wait for just the longest wait, counted from when it arrived" {
  var day = new_day([Table(4)])
  day.seat(join(edit day), 0)
  day.advance(one + 30)
  ticket = join(edit day)
  day.advance(one + 40)
  day.set_policy(Policy { longest_wait: 30 })
  expect faces(day, ticket) is none
  day.set_policy(Policy { longest_wait: 29 })
  expect faces(day, ticket) == :long_wait(30)
}

test "at a longest wait of 0, not even a party that would be seated at once can wait for its table" {
  var day = new_day([Table(4), Table(2)])
  day.set_policy(Policy { longest_wait: 0 })
  for position in 0..2 { day.seat(join(edit day, journey: 60 * position), position) }
  join(edit day)
  day.advance(one + 30)
  day.shorten(shortening.propose(day) else panic("a proposal was due"))
  day.advance(one + 35)

  // Table 1 is still held for ticket 3, which is now called to table 2.
  _ = day.finish(2, :own_choice)
  ticket = join(edit day, size: 4)
  expect faces(day, ticket) == :long_wait(0)
}

type Few = Int where 1 <= it <= 3

fn expect_seated_as_called(tables: [(Few, Bool)], parties: [(Few, Bool)]) {
  var day = new_day(tables.map(((seats, is_quiet)) => Table(seats, features: quiet_if(is_quiet))))
  for (size, needs_quiet) in parties { join(edit day, size: size, needs: quiet_if(needs_quiet)) }
  look_ahead = look_ahead_of(day)
  while advice.steps(day).first() is some(:seat(place)) {
    expect look_ahead.first_where(it => it.party.ticket == place.ticket)?.stay?.table == place.table
    day.seat(place.ticket, place.table)
  }
}

test "seating one party can change the next one's table, and the look ahead follows that" {
  expect_seated_as_called(
    [(2, false), (1, true), (2, false), (1, true)],
    [(1, false), (1, false), (2, false), (1, false)],
  )
}

test "parties that are called together take their tables as Do now calls them, one by one" (
  tables: [(Few, Bool); 4],
  parties: [(Few, Bool); 4],
) {
  expect_seated_as_called(tables, parties)
}
