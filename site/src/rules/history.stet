// What a family takes from one visit to the next.

// Fewer minutes than this aren't a visit. Nobody is seated for them, so nobody's visit is shortened
// for them, and they don't use up a family's protection.
pub const shortest_visit = 10

pub table Ending | label: Str {
  full           | "Full visit"
  shortened      | "Shortened"
  stopped        | "Stopped by staff"
  bus            | "Left for the bus"
  closing        | "Room closed"
  own_choice     | "Chose to leave"
  missed         | "No visit"
}

// Says whether the family was told to leave before its time.
pub fn Ending.is_shortening(self) -> Bool { self is :shortened | :stopped }

pub data History { owed: Size = 0, times_shortened: Size = 0, was_shortened_last: Bool = false }

// Returns the history after a visit that should have lasted `usual` minutes, plus any that were
// being made up. The family had `had` minutes, and chose to go without `given_up`. `is_cut_off`
// says that closing or the bus ended the visit inside its guarantee.
pub fn History.after(
  self,
  ending: Ending,
  usual: Size,
  had: Size,
  given_up: Size = 0,
  is_cut_off: Bool = false,
) -> History {
  require had + given_up <= usual + @owed

  // No minute is lost from the account, and none is invented.
  claim result.owed + had + given_up == @owed + usual
  claim if ending is :shortened | :stopped {
    result.was_shortened_last and result.times_shortened == @times_shortened + 1
  } else {
    // Going home without a visit, or being cut off, doesn't use up a family's protection.
    result.was_shortened_last == (@was_shortened_last and (had < 10 or is_cut_off))
      and result.times_shortened == @times_shortened
  }

  History {
    owed: @owed + usual - had - given_up,
    times_shortened: @times_shortened + if ending.is_shortening() { 1 } else { 0 },
    was_shortened_last: ending.is_shortening()
      or (@was_shortened_last and (had < shortest_visit or is_cut_off)),
  }
}

test "lost minutes are owed until a later visit makes them up" {
  cut = History {}.after(:shortened, 60, 35)
  expect cut == History { owed: 25, times_shortened: 1, was_shortened_last: true }
  expect cut.after(:missed, 60, 0) == History { ..cut, owed: 85 }
  expect cut.after(:full, 60, 85) == History { times_shortened: 1 }
}
