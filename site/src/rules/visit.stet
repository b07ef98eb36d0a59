// A party's time at a table, and how it's accounted for when it ends.
import json { Json }
import ./clock { Minute }
import ./history { Ending, History }
import ./party { Details, Party }
import ./policy { Allowance, Policy, Priority, VisitLength }

// Why a visit was the one chosen to finish early.
pub type Reason = only_one | others_protected | last_resort | priority(Priority) | latest_arrival

// A request to finish early, which was made at `given`.
pub data Notice { given: Minute, goodbye: Allowance, reason: Reason }

// The party left the table at position `from` for another.
pub data Move { from: Size, at: Minute }

// What a party has to be out of the room for.
pub type Deadline = Ending where it is :bus | :closing

// The lengths are fixed as the party sits down, so that a later change of policy can't take back
// what the family was told.
pub type Visit {
  pub readonly party: Party,
  pub readonly started: Minute,
  pub readonly usual: VisitLength,
  pub readonly guaranteed: VisitLength,
  pub readonly made_up: Allowance,
  pub readonly notice: Notice? = none,
  // The visit had lasted until then when its details or the room's rules were last changed.
  pub readonly had_until: Minute = 0,
  // If it was already over at such a change, it keeps the deadline that it had, and `had_until` is
  // its end for good.
  pub readonly final_deadline: Deadline? = none,
  pub readonly moves: List<Move> = [],
}
  claim @made_up <= @party.history.owed
  // Nobody is ever asked to finish before their guaranteed minutes are up.
  claim if @notice is some(notice) { notice.given >= @started + @guaranteed + @made_up }
  // A notice always cuts a visit short, so a family that has had one really was shortened.
  claim if @notice is some(notice) { notice.given + notice.goodbye < @started + @usual + @made_up }

pub Visit is Json

// How a party's day ended. `table` is the last that it had, and `history` is what the family takes
// home.
pub data Outcome {
  party: Party,
  table: Size?,
  started: Int,
  ended: Int,
  ending: Ending,
  history: History,
  moves: List<Move> = [],
}

// The time that a visit spent at one table.
pub data Part { table: Size, started: Int, ended: Int }

// The ways that a visit can end before it's due to, other than by a notice.
pub type EarlyEnding = Ending where it is :own_choice | :stopped | :closing

pub fn begin(party: Party, now: Minute, policy: Policy) -> Visit {
  claim result.party == party and result.started == now and result.notice is none
  claim result.had_until == 0 and result.final_deadline is none and result.moves.is_empty()
  claim result.usual == policy.visit
  claim result.full_end() == now + policy.visit + min(party.history.owed, policy.make_up)
  claim result.guarantee_ends() == now + policy.guaranteed + min(party.history.owed, policy.make_up)

  Visit {
    party,
    started: now,
    usual: policy.visit,
    guaranteed: policy.guaranteed,
    made_up: party.made_up(policy),
  }
}

// Minutes that are being made up are guaranteed too, or a crowded day would take them away again.
pub fn Visit.guarantee_ends(self) -> Int { @started + @guaranteed + @made_up }

pub fn Visit.full_end(self) -> Int { @started + @usual + @made_up }

pub fn Visit.with_notice(self, notice: Notice?) -> Visit {
  proved require if notice is some(it) {
    it.given >= @guarantee_ends() and it.given + it.goodbye < @full_end()
  }

  claim result.notice == notice and result.party == @party and result.started == @started
  claim (result.usual, result.guaranteed, result.made_up) == (@usual, @guaranteed, @made_up)
  claim (result.had_until, result.final_deadline) == (@had_until, @final_deadline)
  claim result.moves == @moves

  Visit { ..self, notice }
}

pub fn Visit.with_details(self, details: Details) -> Visit {
  Visit { ..self, party: Party { ..@party, details } }
}

pub fn Visit.with_move(self, move: Move) -> Visit { Visit { ..self, moves: @moves + [move] } }

// Counts the time so far as had, so that an earlier bus or closing time can't take it back. If the
// visit is over, a later one can't add to it either.
pub fn Visit.as_of(self, now: Minute, policy: Policy) -> Visit {
  proved require @had_until <= now

  // That doesn't lengthen a visit that was already over.
  claim result.due(policy) == @due(policy)

  // It can still be lengthened in the minute that it's due to end.
  claim if now <= @due(policy) { result.final_deadline == @final_deadline }

  due = @due(policy)
  if now <= due { return Visit { ..self, had_until: now } }
  Visit { ..self, had_until: due, final_deadline: @deadline(policy) }
}

fn Visit.deadline(self, policy: Policy) -> Deadline {
  @final_deadline else if @party.leave_by(policy) < policy.closes { :bus } else { :closing }
}

// Returns when the visit is due to end, whether by its length, a notice, the bus or closing time.
pub fn Visit.due(self, policy: Policy) -> Int {
  claim @started <= result <= @full_end()

  // A family is never kept past the time to leave for its bus, and never sent off without a cause.
  claim result <= max(max(@started, @had_until), @party.leave_by(policy))
  claim if @notice is some(notice) { result <= notice.given + notice.goodbye }
  claim result == @full_end()
    or result >= @party.leave_by(policy)
    or (@notice is some(notice) and result == notice.given + notice.goodbye)
    or (@final_deadline is not none and result == max(@started, @had_until))

  leaves = if @final_deadline is none {
    max(@party.leave_by(policy), @had_until)
  } else {
    @had_until
  }

  var due = min(@full_end(), leaves)
  if @notice is some(notice) { due = min(due, notice.given + notice.goodbye) }
  max(due, @started)
}

pub fn Visit.is_over(self, now: Minute, policy: Policy) -> Bool { @due(policy) <= now }

// Returns the ending that the visit will have if it lasts until it's due.
pub fn Visit.due_ending(self, policy: Policy) -> Ending {
  if @notice is not none { return :shortened }
  if @due(policy) == @full_end() { return :full }
  @deadline(policy)
}

// Time after the visit was due isn't counted, so a slow press of Finish costs the family nothing.
pub fn Visit.end(self, now: Minute, policy: Policy, if_early: EarlyEnding) -> Outcome {
  spec is_early = now < @due(policy) and @notice is none
  spec was_told_to_go = @notice is not none or (is_early and if_early == :stopped)
  spec before = @party.history
  claim result.party == @party and result.started == @started and result.moves == @moves
  claim result.ended == now.clamp(@started, @due(policy))

  // A family that sat down has had its visit, however short, so it can't come back today.
  claim result.ending != :missed

  // A visit counts as shortened, and counts once, just when the family was asked or made to go.
  claim (result.ending is :shortened | :stopped) == was_told_to_go
  claim result.history.times_shortened
    == before.times_shortened + if was_told_to_go { 1 } else { 0 }

  // It's then protected, and stays so until it has had a visit. That's at least ten minutes, and
  // the whole guarantee if closing or the bus ends it.
  claim result.history.was_shortened_last
    == (was_told_to_go
      or (before.was_shortened_last
        and (result.ended - @started < 10
          or ((result.ending is :closing | :bus)
            and result.ended < @started + @guaranteed + @made_up))))

  // A visit is called full just when the family had all of its time.
  claim (result.ending == :full) == (result.ended == @full_end())

  // Every minute that the family didn't get is carried forward, unless it chose to leave.
  claim if result.ending != :own_choice {
    result.history.owed == before.owed + @usual - (result.ended - @started)
  }

  // One that chooses to leave is owed what it would be if it had stayed for the usual minutes that
  // were on offer.
  claim (result.ending == :own_choice) == (is_early and if_early == :own_choice)
  claim if result.ending == :own_choice {
    stayed_until = max(result.ended, min(@due(policy), @started + @usual))
    result.history.owed == before.owed + @usual - (stayed_until - @started)
  }

  due = @due(policy)
  ended = now.clamp(@started, due)
  ending = if now < due and @notice is none { if_early } else { @due_ending(policy) }
  had = ended - @started

  // A family that chooses to leave gives up what was on offer of its usual visit.
  given_up = if ending == :own_choice { max(min(due - @started, @usual) - had, 0) } else { 0 }
  is_cut_off = (ending is :closing | :bus) and ended < @guarantee_ends()
  history = @party.history.after(ending, @usual, had, given_up: given_up, is_cut_off: is_cut_off)
  Outcome { party: @party, table: none, started: @started, ended, ending, history, moves: @moves }
}

// The claims on `end` say just what a family takes home. These say what must never happen to it,
// and would catch a mistake in those.
pub proof fn ending_does_no_harm(visit: Visit, now: Minute, policy: Policy, if_early: EarlyEnding) {
  spec before = visit.party.history

  // No family loses its protection before it has had its guaranteed minutes, unless it chose to go.
  claim if visit.end(now, policy, if_early) returns it and before.was_shortened_last {
    it.history.was_shortened_last
      or it.ended >= visit.started + visit.guaranteed + visit.made_up
      or it.ending is :own_choice | :full
  }

  // A family that had all of its time is never marked as shortened.
  claim if visit.end(now, policy, if_early) returns it and it.history.was_shortened_last {
    it.ended < visit.full_end()
  }

  // A family never loses old minutes that it didn't use, and is never owed for minutes that it had.
  claim if visit.end(now, policy, if_early) returns it {
    had = it.ended - visit.started
    before.owed - max(had - visit.usual, 0) <= it.history.owed <= before.owed + visit.usual - had
  }
}

// Returns the outcome for a party that goes home without having had a table.
pub fn missed(party: Party, now: Minute, policy: Policy) -> Outcome {
  claim result.party == party and result.ending == :missed

  // It's owed a whole visit, and it neither gains protection nor uses any up.
  claim result.history.owed == party.history.owed + policy.visit
  claim result.history.was_shortened_last == party.history.was_shortened_last
  claim result.history.times_shortened == party.history.times_shortened

  history = party.history.after(:missed, policy.visit, 0)
  Outcome { party, table: none, started: now, ended: now, ending: :missed, history }
}

pub fn Outcome.minutes(self) -> Int { @ended - @started }

// Cuts the visit at each move. A party that had no table has no parts.
pub fn Outcome.parts(self) -> List<Part> {
  // The parts add up to the whole visit.
  claim if @table is not none { result.sum(it => it.ended - it.started) == @ended - @started }

  last_table = @table else return []
  var parts = List<Part>(), started = @started
  for move in @moves {
    parts.push(Part { table: move.from, started, ended: move.at })
    started = move.at
  }

  parts.push(Part { table: last_table, started, ended: @ended })
  parts
}

pub fn Outcome.is_missed_by(self, family: Str) -> Bool {
  @ending == :missed and @party.family() == family
}

// Returns how many more minutes the family is owed than when it arrived.
pub fn Outcome.carried(self) -> Int { max(@history.owed - @party.history.owed, 0) }

// Returns how many fewer minutes the family is owed than when it arrived.
pub fn Outcome.repaid(self) -> Int { max(@party.history.owed - @history.owed, 0) }
