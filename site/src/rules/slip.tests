import ./day_fixtures { hasty_day, join, new_day, one, shortened_last }
import ./history { History }
import ./line_up { Place }
import ./shortening
import ./table { Table }

fn told(day: Day, ticket: Int) -> List<Text> {
  outcome =
    advice.forecast(day).first_where(it => it.party.ticket == ticket) else panic("no such ticket")
  slip = write(day, outcome)
  [slip.headline] + slip.lines
}

test "a waiting family is told when, where and why" {
  var day = new_day([Table(4, features: [:quiet]), Table(2)])
  day.seat(join(edit day, size: 4), 0)
  ticket = join(edit day, size: 3, needs: [:quiet], last_bus: one + 90, history: History {
    ..shortened_last,
    owed: 20,
  })

  expect told(day, ticket) == [
    "We expect to seat you at about 13:35, at table 1.",
    "You're first in the queue. You're given priority because your last bus is soon.",
    "You're marked as unable to wait: if no more visits were shortened, you would get 15 min. We only shorten a visit when someone can't wait.",
    "Only one of our tables has room for 3 and a quiet corner.",
    "A full visit for you is 1 h 20 min, including 20 min that you were owed. Nobody can take your table in the first 50 min.",
    protection,
    "You'll need to leave at 14:15 to catch your last bus. {carry_promise}",
    "These times may change as more families arrive.",
  ]
}

test "a seated family is warned, then asked, then told what it's owed" {
  var day = hasty_day([Table(4)])
  day.seat(join(edit day), 0)
  expect told(day, 1).last() == "As things stand, you'll have your full visit."
  join(edit day)
  expect told(day, 1).last()
    == "The room is busy, so you may be asked to finish at about 13:35. {carry_promise}"

  day.advance(one + 30)
  day.shorten(shortening.propose(day) else panic("a proposal was due"))
  promises: List<Text> = [
    "You're owed 25 min, which will be added to your next visit.",
    "If room is needed next time, we'll first ask families whose last visit wasn't shortened.",
  ]
  expect told(day, 1)
    == [
      "Please finish your visit by 13:35.",
      "A waiting family needs this table, and you've had your guaranteed 30 min.",
      "Why yours was chosen: No other visit could make room.",
    ] + promises
  expect told(day, 2)[1] == "A table is being held for you."

  day.advance(one + 35)
  _ = day.finish(1, :own_choice)
  expect told(day, 1) == ["You had 35 min today, from 13:00 to 13:35."] + promises
  expect told(day, 2)[0] == "Table 1 is ready for you."
}

test "a family that won't get a table is told so plainly" {
  var day = new_day([Table(4)])
  day.seat(join(edit day), 0)
  large = join(edit day, size: 5)
  expect told(day, large)[1] == "None of our tables has room for 5."
  hurried = join(edit day, last_bus: one + 50)
  expect told(day, hurried)[1]
    == "No table that suits you is expected in time for a visit before 13:35."

  _ = day.send_home(hurried)
  expect told(day, hurried) == [
    "We're sorry that you had no visit today.",
    "You're owed 1 h. Up to 30 min will be added to each visit until it's all made up.",
  ]
}

test "a family that's expected to get no table is still told what the queue marks it with" {
  var day = new_day([Table(4)])
  large = join(edit day, size: 5, had_no_visit_last: true)
  expect told(day, large)[3..] == [
    first_place,
    "You're marked as unable to wait: if no more visits were shortened, you would get no visit. We only shorten a visit when someone can't wait.",
  ]
}

type Few = Int where 1 <= it <= 4

// A table's visit may be under way, nearly over, just over or long over.
data Setting { seats: Few, began: Few? }

test "a party is told that a table is ready just when Do now seats it there" (
  settings: [Setting; 4],
  sizes: [Few; 4],
) {
  var day = new_day(settings.map(setting => Table(setting.seats)))
  for step, minute in [0, 5, 10, 30] {
    day.advance(one + minute)
    for position, setting in settings {
      if setting.began == 4 - step { day.seat(join(edit day, size: 1), position) }
    }
  }

  day.advance(one + 65)
  for size in sizes { join(edit day, size: size) }
  steps = advice.steps(day)

  // The wall and the queue show the forecast's table, as the slip does.
  for outcome in advice.forecast(day) {
    for position in 0..settings.size {
      is_called = steps.has(:seat(Place { ticket: outcome.party.ticket, table: position }))
      is_told = write(day, outcome).headline == "Table {position + 1} is ready for you."
      expect is_told == is_called
      if is_called {
        expect outcome.table == position and outcome.started == day.now
      }
    }
  }
}
