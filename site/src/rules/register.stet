// The families that the room has seen, and what each of them is owed.
import json { Json }
import time { Date }
import unicode
import ./history { Ending, History }
import ./party { Details }
import ./visit { Outcome }

const visits_kept = 8

pub data PastVisit { date: Date, minutes: Int, ending: Ending }

// `details` are from the latest visit, and `visits` has the latest few, with the oldest first.
pub data Family { details: Details, history: History, visits: List<PastVisit> = [] }

pub type Register { pub readonly families: Map<Text, Family> = Map() }

pub Register is Json

pub fn Register.new() -> Register { Register {} }

// A name as it's spelled, whatever capitals it's typed with. Older builds made this the family's
// key.
pub fn spelling(name: Str) -> Text { unicode.name_key(name) }

// Two names are the same if they have the same plain form.
pub fn plain(name: Str) -> Text {
  straightened = spelling(name).replace("’", "'").replace("‘", "'")
  straightened.split(' ').list().filter(word => not word.is_empty()).join(" ")
}

// Returns the key of the family that a name stands for, given the keys of those with the same name.
// There are only several if an older build saved them apart, and each keeps its own spelling.
pub fn key_among(namesakes: [Text], name: Str) -> Text {
  claim namesakes.is_empty() or namesakes.has(result)
  claim if namesakes.has(spelling(name)) { result == spelling(name) }

  own = spelling(name)
  if namesakes.has(own) { own } else { namesakes.min() else plain(name) }
}

// A family that hasn't been before is owed nothing, and isn't protected.
pub fn Register.history_at(self, family: Str) -> History {
  @families.get(family)?.history else History {}
}

// The outcome takes the place of the times that the family has already given up today.
pub fn Register.settle(edit self, outcome: Outcome, date: Date, times_missed: Int) {
  claim @history_at(outcome.party.family()) == outcome.history
  claim only_changes(outcome.party.family(), old self, self)

  family = outcome.party.family()
  var visits = copy @families.get(family)?.visits else List<PastVisit>()
  for _ in 0..times_missed {
    if visits.find_last_where(visit => visit.ending == :missed) is some(at) {
      _ = visits.remove(at)
    }
  }

  visits.push(PastVisit { date, minutes: outcome.minutes(), ending: outcome.ending })
  if visits.size > visits_kept { _ = visits.remove(0) }
  @families[family] = Family { details: outcome.party.details, history: outcome.history, visits }
}

pub fn Register.forget(edit self, family: Str) {
  claim not @families.has(family) and only_changes(family, old self, self)

  _ = @families.swap_remove(family)
}

// No other family's entry is added, changed or removed.
pub spec fn only_changes(family: Str, before: Register, after: Register) -> Bool {
  every other: Text {
    other == family or after.families.get(other) == before.families.get(other)
  }
}
