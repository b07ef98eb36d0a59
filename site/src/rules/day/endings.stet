// Ends a party's day, with a visit or without one. It gets an outcome, which takes the place of its
// family's giving up earlier today. What it's then owed is worked out in visit.stet.
part of day

pub fn Day.finish(edit self, ticket: Int, if_early: EarlyEnding) -> Outcome {
  claim succeeds == any table in old @tables { table.visit?.party.ticket == ticket }
  claim if fails { identical(self, old self) }
  claim if succeeds {
    old @table_of(ticket) is some(at)
      and (old @tables[at]).visit is some(ended)
      and result.party.family() == ended.party.family()
      and if starts_afresh(old self, ended.party) {
        result == Outcome { ..ended.end(@now, @policy, if_early), table: at }
      }
      and @tables[at].visit is none
  }

  // The table stays held for whoever it was held for. The others, and the queue, are left alone.
  claim if succeeds {
    old @table_of(ticket) is some(at)
      and @tables[at].held_for == (old @tables[at]).held_for
      and only_changes_at(at, old @tables, @tables)
      and identical(self, Day { ..old self, tables: @tables, outcomes: @outcomes })
      and @outcomes == with_outcome(result, old @outcomes)
  }

  position = @table_of(ticket) else fail Refusal.out_of_date
  ending = @tables[position].visit else fail Refusal.out_of_date
  outcome =
    old_saves.counted_once(self, Outcome { ..ending.end(@now, @policy, if_early), table: position })
  @tables[position].set_visit(none)
  @add_outcome(outcome)
  outcome
}

// Sends a waiting party home without a visit, which it's then owed.
pub fn Day.send_home(edit self, ticket: Int) -> Outcome {
  claim succeeds == any party in old @waiting { party.ticket == ticket }
  claim if fails { identical(self, old self) }
  claim if succeeds {
    old @waiting_party(ticket) is some(party)
      and result.party.family() == party.family()
      and if starts_afresh(old self, party) { result == visit.missed(party, @now, @policy) }
      and @waiting == without(ticket, old @waiting)
      and identical(self, Day { ..old self, waiting: @waiting, outcomes: @outcomes })
      and @outcomes == with_outcome(result, old @outcomes)
  }

  leaving = @remove(ticket)
  outcome = old_saves.counted_once(self, visit.missed(leaving, @now, @policy))
  @add_outcome(outcome)
  outcome
}

// If the family gave up earlier today, this takes the place of that.
fn Day.add_outcome(edit self, outcome: Outcome) {
  family = outcome.party.family()
  @outcomes.retain(earlier => not earlier.is_missed_by(family))
  @outcomes.push(outcome)
}

// Takes off the board those whom Do now would finish or send home. It's only for the look ahead,
// since it keeps no outcomes.
pub fn Day.skip_departures(edit self) {
  claim identical(self, Day { ..old self, waiting: @waiting, tables: @tables })
  claim @waiting == (old @waiting).filter(party => party.has_time(@now, @policy))
  claim @tables.size == old @tables.size
    and every at, table in old @tables { is_cleared_if_over(old self, table, @tables[at]) }

  (now, policy) = (@now, @policy)
  @waiting.retain(party => party.has_time(now, policy))
  for position in 0..@tables.size {
    if @tables[position].visit?.is_over(now, policy) == true { @tables[position].set_visit(none) }
  }
}

// The rest of this file is for the claims.

// The party's family has at most given up today, and the party has the history that it had then.
pub spec fn starts_afresh(day: Day, party: Party) -> Bool {
  every earlier in day.outcomes {
    if earlier.party.family() == party.family() {
      earlier.ending == :missed and earlier.party.history == party.history
    }
  }
}

pub spec fn with_outcome(latest: Outcome, outcomes: [Outcome]) -> [Outcome] {
  outcomes.filter(earlier => not earlier.is_missed_by(latest.party.family())) + [latest]
}

spec fn is_cleared_if_over(day: Day, before: Table, after: Table) -> Bool {
  (after.seats, after.features, after.held_for) == (before.seats, before.features, before.held_for)
    and after.visit == if day.free_at(before) > day.now { before.visit } else { none }
}
