import ./party { Details }

const two = 14 * 60
const usual_policy = Policy {}

fn visit_at_two(owed: Size = 0, last_bus: Minute? = none) -> Visit {
  details = Details { name: "Ames", size: 2, last_bus }
  begin(Party { ticket: 1, details, history: History { owed }, arrived: two }, two, usual_policy)
}

// Returns the ending, the minutes that were had and the minutes that are owed afterwards.
fn after(visit: Visit, minutes: Int, if_early: EarlyEnding = :own_choice) -> (Ending, Int, Int) {
  outcome = visit.end(two + minutes, usual_policy, if_early)
  (outcome.ending, outcome.minutes(), outcome.history.owed)
}

test "owed minutes lengthen the visit and its guarantee, up to the room's limit" {
  expect (visit_at_two(20).guarantee_ends(), visit_at_two(20).full_end()) == (two + 50, two + 80)
  expect after(visit_at_two(20), 80) == (:full, 80, 0)
  expect after(visit_at_two(100), 90) == (:full, 90, 70)
}

test "a shortened visit carries what it lost, however late Finish is pressed" {
  notice = Notice { given: two + 32, goodbye: 5, reason: :only_one }
  visit = Visit { ..visit_at_two(), notice }
  expect after(visit, 34) == (:shortened, 34, 26)
  expect after(visit, 37) == (:shortened, 37, 23)
  expect after(visit, 90) == (:shortened, 37, 23)
}

test "the last bus and closing time end a visit, and the rest is carried" {
  expect after(visit_at_two(last_bus: two + 55), 40) == (:bus, 40, 20)
  outcome = visit_at_two().end(two + 45, Policy { closes: two + 45 }, :own_choice)
  expect (outcome.ending, outcome.carried()) == (:closing, 15)
}

test "choosing to leave gives up only the usual minutes that were on offer" {
  expect after(visit_at_two(), 10) == (:own_choice, 10, 0)
  expect after(visit_at_two(20), 10) == (:own_choice, 10, 20)
  expect after(visit_at_two(20), 65) == (:own_choice, 65, 15)
  expect after(visit_at_two(last_bus: two + 55), 38) == (:own_choice, 38, 20)
}

test "a visit that staff stop is carried, and counts as shortened" {
  outcome = visit_at_two().end(two + 10, usual_policy, :stopped)
  expect outcome.history == History { owed: 50, times_shortened: 1, was_shortened_last: true }
}

test "a visit that has run its course isn't marked, even if staff then stop it" {
  protected = History { times_shortened: 2, was_shortened_last: true }
  party = Party { ..visit_at_two().party, history: protected }
  outcome = begin(party, two, usual_policy).end(two + 60, usual_policy, :stopped)
  expect (outcome.ending, outcome.history) == (:full, History { times_shortened: 2 })
}
