// What a family takes from one visit to the next.

pub table Ending | label: Str {
  full           | "Full visit"
  shortened      | "Shortened"
  stopped        | "Stopped by staff"
  bus            | "Left for the bus"
  closing        | "Room closed"
  own_choice     | "Chose to leave"
  missed         | "No visit"
}

// Says whether the family was told to leave before its time.
pub fn Ending.is_shortening(self) -> Bool { self is :shortened | :stopped }

pub data History { owed: Size = 0, times_shortened: Size = 0, was_shortened_last: Bool = false }

// Returns the history after a visit that should have lasted `usual` minutes, plus any that were
// being made up, and of which `counted` minutes count as given.
pub fn History.after(self, ending: Ending, usual: Size, counted: Size) -> History {
  require counted <= usual + @owed

  // No minute is lost from the account, and none is invented.
  claim result.owed + counted == @owed + usual
  claim if ending is :shortened | :stopped {
    result.was_shortened_last and result.times_shortened == @times_shortened + 1
  } else {
    result.times_shortened == @times_shortened
  }

  // Going home without a visit doesn't use up a family's protection.
  claim if ending == :missed { result.was_shortened_last == @was_shortened_last }
  claim if ending is :full | :bus | :closing | :own_choice { not result.was_shortened_last }

  History {
    owed: @owed + usual - counted,
    times_shortened: @times_shortened + if ending.is_shortening() { 1 } else { 0 },
    was_shortened_last: ending.is_shortening() or (ending == :missed and @was_shortened_last),
  }
}

test "lost minutes are owed until a later visit makes them up" {
  cut = History {}.after(:shortened, 60, 35)
  expect cut == History { owed: 25, times_shortened: 1, was_shortened_last: true }
  expect cut.after(:missed, 60, 0) == History { ..cut, owed: 85 }
  expect cut.after(:full, 60, 85) == History { times_shortened: 1 }
}
