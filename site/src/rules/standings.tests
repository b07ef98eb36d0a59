import ./day_fixtures { join, new_day, one, shortened_last }
import ./history { History }
import ./look_ahead { look_ahead_of }
import ./policy { Policy }
import ./table { Table }

fn said(day: Day) -> Standings { standings_of(day, look_ahead_of(day)) }

test "only a visit that could otherwise be asked is said to be left alone for those who can wait" {
  var day = new_day([Table(2), Table(2), Table(6), Table(2)])
  for position in 0..2 { day.seat(join(edit day), position) }
  day.seat(join(edit day, history: shortened_last), 2)
  day.advance(one + 29)
  day.seat(join(edit day), 3)
  join(edit day)
  join(edit day, size: 6)
  expect said(day).can_wait is none

  // Protection spares the third family anyway, and the fourth is inside its guarantee.
  day.advance(one + 30)
  expect said(day).can_wait
    == "Family 5 can wait, so Family 1 and Family 2 aren't asked to finish early."
  join(edit day, last_bus: one + 90)
  expect said(day).can_wait is none
}

test "only a visit that could otherwise be asked is said to be left alone as no help" {
  history = each(History {}, shortened_last)
  var day = Day(one, Policy { closes: one + 100 }, [Table(4); 3])
  day.seat(join(edit day), 0)
  day.seat(join(edit day, history: history), 1)
  day.advance(one + 20)
  day.seat(join(edit day), 2)
  for _ in 0..3 { join(edit day) }
  expect said(day).no_help is none

  // A protected family is spared anyway, and the third is inside its guarantee.
  day.advance(one + 30)
  spared = if history.was_shortened_last { "Family 1" } else { "Family 1 and Family 2" }
  expect said(day).no_help
    == "Shortening {spared} wouldn't help Family 6, who would sit down no sooner."
  expect said(day).can_wait is none and said(day).in_line.is_empty()
}
