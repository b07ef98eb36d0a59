import ./clock { time }
import ./day_fixtures { join, new_day, newcomer, one, shortened_last }
import ./history { History }
import ./party { Details }
import ./table { Table }

fn expected(day: Day) -> List<Text> {
  forecast(day).map(it => "{it.party.ticket}: {time(it.started)}-{time(it.ended)} {it.ending.name}")
}

test "a table is cleared before it's offered" {
  var day = new_day([Table(4)])
  day.seat(join(edit day), 0)
  join(edit day)
  day.advance(one + 60)
  expect steps(day) == [:finish(1)]
  follow(edit day, :finish(1))
  expect steps(day) == [:seat(Place { ticket: 2, table: 0 })]
}

test "the forecast allows for shortened visits, minutes owed and the last bus" {
  var day = new_day([Table(4)])
  day.seat(join(edit day), 0)
  join(edit day, history: History { ..shortened_last, owed: 10 })
  join(edit day, last_bus: 15 * 60 + 15)
  expect expected(day)
    == ["1: 13:00-13:35 shortened", "2: 13:35-14:20 shortened", "3: 14:20-15:00 bus"]
}

test "the forecast allows ten minutes for a check" {
  var day = new_day([Table(4)])
  _ = day.admit(Details { name: "Ames", size: 2 }, newcomer)
  expect expected(day) == ["1: 13:10-14:10 full"]
}

test "a party that no table suits is forecast to go without" {
  var day = new_day([Table(4)])
  join(edit day, size: 5)
  expect expected(day) == ["1: 15:51-15:51 missed"]
}

expect forecast(new_day([Table(4)])).is_empty()
