import ./board_fixtures { history_of }
import ./shortening

test "the first look has a decision to make, in which a protected family is passed over" {
  day = first_board().day
  expect shortening.propose(day) is not none
  expect shortening.candidates(day).any(candidate => shortening.is_protected(candidate.visit))
}

test "over a season, every minute is either had or still owed" {
  var room = empty_room(first_saturday)
  var balances = Map<Text, Int>()
  for _ in 0..8 {
    room.apply(next_week(room))
    while room.is_open { run_minute(edit room) }
    expect room.day.outcomes.size == arrivals.size
    for outcome in room.day.outcomes {
      balances.get_or_insert(outcome.party.details.name, 0) += 60
        - (outcome.ended - outcome.started)
    }
  }

  for name, balance in balances { expect history_of(room, name).owed == balance }
}
