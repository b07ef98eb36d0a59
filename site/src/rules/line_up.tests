import ./day_fixtures { join, new_day, one }
import ./look_ahead { look_ahead_of }
import ./party { Need }

fn pairs(day: Day) -> List<(Int, Size)> { places(day).map(place => (place.ticket, place.table)) }

test "a party gets the plainest, smallest table that suits it" {
  var day = new_day([Table(2, features: [:step_free]), Table(6), Table(4)])
  first = join(edit day)
  second = join(edit day)
  expect pairs(day) == [(first, 2), (second, 1)]
}

test "a party that fits nowhere doesn't hold up the queue" {
  var day = new_day([Table(4)])
  large = join(edit day, size: 5)
  small = join(edit day)
  expect pairs(day) == [(small, 0)]
  expect look_ahead_of(day).filter(it => not it.has_table_coming).map(it => it.party.ticket)
    == [large]
}

test "a close bus goes first, and a distant one waits its turn" {
  var day = new_day([Table(4)])
  first = join(edit day)
  distant = join(edit day, last_bus: one + 86)
  close = join(edit day, last_bus: one + 85)
  closest = join(edit day, last_bus: one + 50)
  expect queue(day).map(party => party.ticket) == [closest, close, first, distant]
}

test "no visit last time goes after close buses, which keep their own order, and before the rest" {
  var day = new_day([Table(4)])
  first = join(edit day)
  went_without = join(edit day, had_no_visit_last: true)
  close = join(edit day, last_bus: one + 50)
  also_without = join(edit day, last_bus: one + 86, had_no_visit_last: true)
  as_close = join(edit day, last_bus: one + 50, had_no_visit_last: true)
  expect queue(day).map(party => party.ticket)
    == [close, as_close, went_without, also_without, first]
}

test "a table is waited for once it's due free within ten minutes" {
  var day = new_day([Table(4)])
  day.seat(join(edit day), 0)
  next = join(edit day)
  day.advance(one + 49)
  expect pairs(day) == []
  day.advance(one + 50)
  expect pairs(day) == [(next, 0)]
}

test "an earlier party moves over when that gives both a table" {
  var day = new_day([Table(6), Table(2, features: [:quiet])])
  pair = join(edit day)
  six = join(edit day, size: 6)
  expect pairs(day) == [(pair, 1), (six, 0)]
}

type Few = Int where 1 <= it <= 3
data Shape { size: Few, need: Need? }

fn Shape.needs(self) -> List<Need> {
  if @need is some(need) { [need] } else { [] }
}

// Tries every way of giving these parties a table each.
fn can_all_sit(parties: [Shape], tables: [Shape]) -> Bool {
  party = parties.first() else return true
  for at, table in tables {
    fits = party.size <= table.size and (party.need is none or party.need == table.need)
    if fits and can_all_sit(parties[1..], tables[..at] + tables[at + 1..]) { return true }
  }

  false
}

test "a party is placed just when it and all those placed before it can sit" (
  tables: [Shape; 4],
  parties: [Shape; 6],
) {
  var day = new_day(tables.map(shape => Table(shape.size, features: shape.needs())))
  var sitting = List<Shape>(), expected = List<Int>()
  for shape in parties {
    ticket = join(edit day, size: shape.size, needs: shape.needs())
    if can_all_sit(sitting + [shape], tables) {
      sitting.push(shape)
      expected.push(ticket)
    }
  }

  expect places(day).map(place => place.ticket) == expected
  for place in places(day) { day.seat(place.ticket, place.table) }
}

// A table's visit may be just over, or have some minutes left.
type Left = Int where 0 <= it <= 3

// The least is the soonest, and an empty table is sooner than one that's still to be cleared.
fn wait_for(left: Left?) -> Int { left else -1 }

// Tries every way of giving these parties a table each, and returns the waits that are least in
// turn.
fn least_waits(parties: [Shape], tables: [(Shape, Left?)]) -> List<Int>? {
  party = parties.first() else return []
  var ways = List<List<Int>>()
  for at, (table, left) in tables {
    if not can_all_sit([party], [table]) { continue }
    rest = least_waits(parties[1..], tables[..at] + tables[at + 1..]) else continue
    ways.push([wait_for(left)] + rest)
  }

  ways.min()
}

test "each party with a table coming, in turn, has the soonest that leaves the others theirs" (
  tables: [(Shape, Left?); 5],
  parties: [Shape; 6],
) {
  var day = new_day(tables.map(((shape, _)) => Table(shape.size, features: shape.needs())))
  for minute in 0..=3 {
    day.advance(one + minute)
    for position, (_, left) in tables {
      if left == minute { day.seat(join(edit day, size: 1), position) }
    }
  }

  day.advance(one + 60)
  shapes = Map.of(parties, shape => (join(edit day, size: shape.size, needs: shape.needs()), shape))
  placed = places(day)
  expect least_waits(placed.filter_map(place => shapes.get(place.ticket)), tables)
    == placed.map(place => wait_for(tables[place.table].1))
}
