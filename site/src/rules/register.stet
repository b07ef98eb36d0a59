// The families that the room has seen, and what each of them is owed.
import json { Json }
import time { Date }
import unicode
import ./history { Ending, History }
import ./party { Details }
import ./visit { Outcome }

const visits_kept = 8

pub data PastVisit { date: Date, minutes: Int, ending: Ending }

// `details` are from the latest visit, and `visits` has the latest few, with the oldest first.
pub data Family { details: Details, history: History, visits: List<PastVisit> = [] }

pub type Register { pub readonly families: Map<Text, Family> = Map() }

pub Register is Json

pub fn Register.new() -> Register { Register {} }

// A name as it's spelled, whatever capitals it's typed with.
pub fn spelling(name: Str) -> Text { unicode.name_key(name) }

// Two names are the same if they have the same plain form, which is the family's key.
pub fn plain(name: Str) -> Text {
  straightened = spelling(name).replace("’", "'").replace("‘", "'")
  straightened.split(' ').list().filter(word => not word.is_empty()).join(" ")
}

// A family that hasn't been before is owed nothing, and isn't protected.
pub fn Register.history_at(self, family: Str) -> History {
  @families.get(family)?.history else History {}
}

// Enters the outcome for its family, whose recent visits become `visits` and then this one.
pub fn Register.settle(edit self, outcome: Outcome, date: Date, take visits: List<PastVisit>) {
  claim @history_at(outcome.party.family()) == outcome.history
  claim only_changes(outcome.party.family(), old self, self)

  visits.push(PastVisit { date, minutes: outcome.minutes(), ending: outcome.ending })
  if visits.size > visits_kept { _ = visits.remove(0) }
  @families[outcome.party.family()] = Family {
    details: outcome.party.details,
    history: outcome.history,
    visits,
  }
}

// Drops the latest of a family's recent visits that ended with "No visit".
pub fn drop_giving_up(edit visits: List<PastVisit>) {
  if visits.find_last_where(visit => visit.ending == :missed) is some(at) { _ = visits.remove(at) }
}

pub fn Register.forget(edit self, family: Str) {
  claim not @families.has(family) and only_changes(family, old self, self)

  _ = @families.swap_remove(family)
}

// No other family's entry is added, changed or removed.
pub spec fn only_changes(family: Str, before: Register, after: Register) -> Bool {
  every other: Text {
    other == family or after.families.get(other) == before.families.get(other)
  }
}
