// All that's needed only by boards that an older build saved. On a board that this build began,
// nothing here changes an answer, so a call to `old_saves` can be skipped in reading today's rules.
//
// Most of this can't be mended as the board is read, since a board has to open just as it was.
import ./board { Board }
import ./day { Day, starts_afresh }
import ./party { Details }
import ./register { PastVisit, drop_giving_up, plain, spelling }
import ./visit { Outcome }

// Older builds knew a family by its name's spelling, and not by its plain form. So they may have
// saved two families of one name apart, and those stay apart.

// Such a build saved no key with a party.
pub fn key_by_spelling(details: Details) -> Text { spelling(details.name) }

// Lists the keys, in the register or on the day's board, that have the same plain form as this
// name.
pub fn namesakes(board: Board, name: Str) -> List<Text> {
  wanted = plain(name)
  (board.register.families.keys() + board.day.families()).filter(family => plain(family) == wanted)
}

// Each of the namesakes is found by its own spelling, and any other finds the one that sorts first.
pub fn key_among(namesakes: [Text], name: Str) -> Text? {
  claim if result is some(key) { namesakes.has(key) } else { namesakes.is_empty() }
  claim if namesakes.has(spelling(name)) { result == spelling(name) }

  own = spelling(name)
  if namesakes.has(own) { own } else { namesakes.min() }
}

// The name is that of a namesake, which was saved apart from this family.
pub fn is_kept_apart(namesakes: [Text], name: Str, family: Str) -> Bool {
  key_among(namesakes, name) is some(key) and key != family
}

// Older builds let a family be entered again after its visit, and counted each entry. So their days
// may list a family several times, or have one that's back with today's visit in what it's owed.

// That visit isn't added to what the family is owed a second time.
pub fn counted_once(day: Day, outcome: Outcome) -> Outcome {
  claim (result.party.family(), result.ending) == (outcome.party.family(), outcome.ending)
  claim if starts_afresh(day, outcome.party) { result == outcome }

  var counted = outcome
  first =
    day.outcomes.first_where(it => it.party.family() == outcome.party.family()) else return counted
  var added_already: Int = day.policy.visit
  if first.ending == :missed {
    added_already = outcome.party.history.owed - first.party.history.owed
    counted.party.history = first.party.history
  }

  // It may have sat for longer than it was due, and a family never owes the room.
  counted.history.owed = max(outcome.history.owed - added_already, 0)
  counted
}

// A family that gave up several times today has a line in its recent visits for each. This drops
// all but one, which today's rule drops.
pub fn drop_repeated_giving_up(day: Day, family: Str, edit visits: List<PastVisit>) {
  times = day.outcomes.count(outcome => outcome.is_missed_by(family))
  for _ in 1..times { drop_giving_up(edit visits) }
}

// The family has had its visit, which would have replaced its giving up in this build.
pub fn is_out_of_date(day: Day, giving_up: Outcome) -> Bool {
  day.has_visited(giving_up.party.family())
}

// The family was let back in after its visit, and its party's details can still be corrected.
pub fn is_back_after_visit(day: Day, family: Str) -> Bool {
  day.has_visited(family) and day.present().any(party => party.family() == family)
}

// Older builds didn't mark who had no visit last time. This lists the waiting tickets to mark.
pub fn tickets_with_no_visit_last(board: Board) -> List<Int> {
  marked = board.day.waiting.filter(party => board.had_no_visit_last(party.family()))
  marked.map(party => party.ticket)
}
