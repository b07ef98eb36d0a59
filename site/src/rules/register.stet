// The families that the room has seen, and what each of them is owed.
import json { Json }
import time { Date }
import unicode
import ./history { Ending, History }
import ./party { Details }
import ./visit { Outcome }

const visits_kept = 8

pub data PastVisit { date: Date, minutes: Int, ending: Ending }

// `details` are from the latest visit, and `visits` has the latest few, with the oldest first.
pub data Family { details: Details, history: History, visits: List<PastVisit> = [] }

pub type Register { pub readonly families: Map<Text, Family> = Map() }

pub Register is Json

pub fn Register.new() -> Register { Register {} }

// A family is known by its name, whatever capitals it's typed with.
pub fn key(name: Str) -> Text { unicode.name_key(name) }

pub fn Register.history_of(self, name: Str) -> History { @history_at(key(name)) }

// A family that hasn't been before is owed nothing, and isn't protected.
pub fn Register.history_at(self, family: Str) -> History {
  @families.get(family)?.history else History {}
}

// The outcome takes the place of the times that the family has already given up today.
pub fn Register.settle(edit self, outcome: Outcome, date: Date, times_missed: Int) {
  claim @history_at(outcome.party.family()) == outcome.history
  claim only_changes(outcome.party.family(), old self, self)

  family = outcome.party.family()
  var visits = copy @families.get(family)?.visits else List<PastVisit>()
  for _ in 0..times_missed {
    if visits.find_last_where(visit => visit.ending == :missed) is some(at) {
      _ = visits.remove(at)
    }
  }

  visits.push(PastVisit { date, minutes: outcome.minutes(), ending: outcome.ending })
  if visits.size > visits_kept { _ = visits.remove(0) }
  @families[family] = Family { details: outcome.party.details, history: outcome.history, visits }
}

pub fn Register.forget(edit self, name: Str) {
  claim not @families.has(key(name)) and only_changes(key(name), old self, self)

  _ = @families.swap_remove(key(name))
}

// No other family's entry is added, changed or removed.
pub spec fn only_changes(family: Str, before: Register, after: Register) -> Bool {
  every other: Text {
    other == family or after.families.get(other) == before.families.get(other)
  }
}
