// What a family is told: when to expect what, and why. A slip never names another family.
import ./advice
import ./clock { span, time }
import ./day { Day }
import ./line_up
import ./look_ahead { hardship_for, look_ahead_of }
import ./party { Party }
import ./policy { Policy }
import ./table
import ./visit { Notice, Outcome, Visit }
import ./wording

pub data Slip { headline: Text, lines: List<Text> }

const carry_promise = "Any minutes that you lose are carried forward."
const protection = "Your last visit was shortened, so if room is needed, we first ask families whose last visit wasn't."
const first_place = "You had no visit last time, so you go ahead of other families. Only those with a table held or a bus soon, and earlier arrivals who had no visit either, come before you."

// `outcome` is the party's own, from the forecast.
pub fn write(day: Day, outcome: Outcome) -> Slip {
  ticket = outcome.party.ticket
  if day.waiting_party(ticket) is some(party) { return while_waiting(day, party, outcome) }
  seated = day.visits().first_where(it => it.party.ticket == ticket)
    else return afterwards(day.policy, outcome)
  if seated.notice is some(notice) {
    when_asked(day, seated, notice, outcome)
  } else {
    while_seated(day, seated, outcome)
  }
}

fn while_waiting(day: Day, party: Party, outcome: Outcome) -> Slip {
  position = outcome.table else return without_a_table(day, party)
  headline = if outcome.started == day.now and day.tables[position].visit is none {
    "{table.title(position)} is ready for you."
  } else {
    "We expect to seat you at about {time(outcome.started)}, at {table.name(position)}."
  }

  var lines: List<Text> = [place_in_queue(day, party)] + marks(day, party)
  if day.tables.any(it => not it.suits(party.details)) { lines.push(suitable_tables(day, party)) }
  lines.append(terms(visit.begin(party, day.now, day.policy)))
  lines.push(expected_ending(day.policy, outcome))
  lines.push("These times may change as more families arrive.")
  Slip { headline, lines }
}

fn without_a_table(day: Day, party: Party) -> Slip {
  why = if day.tables.any(it => it.suits(party.details)) {
    "No table that suits you is expected in time for a visit before {time(party.leave_by(day.policy))}."
  } else {
    suitable_tables(day, party)
  }

  Slip {
    headline: "We're sorry. We don't expect to have a table for you today.",
    lines: [why, "If you go without a visit, {span(day.policy.visit)} will be carried forward."]
      + marks(day, party),
  }
}

// Explains what the queue marks the party with.
fn marks(day: Day, party: Party) -> List<Text> {
  var lines = List<Text>()
  if party.had_no_visit_last { lines.push(first_place) }
  if hardship_for(party.ticket, look_ahead_of(day)) is some(faced) {
    lines.push(
      "You're marked as unable to wait: if no more visits were shortened, you would {wording.hardship(faced)}. We only shorten a visit when someone can't wait."
    )
  }

  lines
}

fn place_in_queue(day: Day, party: Party) -> Text {
  ahead = line_up.queue(day).find_where(it => it.ticket == party.ticket)
    else return "You'll join the queue once you've been checked, which takes about {span(advice.checking_time)}."

  if line_up.held_table(day, party.ticket) is not none { return "A table is being held for you." }
  place = if ahead == 0 {
    "You're first in the queue."
  } else {
    "You have {ahead.with_noun("party", "parties")} ahead of you."
  }

  if line_up.is_hurried(day, party) {
    "{place} You're given priority because your last bus is soon."
  } else {
    place
  }
}

fn suitable_tables(day: Day, party: Party) -> Text {
  details = party.details
  wanted = wording.listed(["room for {details.size}"] + details.needs.map(need => "{need.phrase}"))
  match day.tables.count(it => it.suits(details)) {
    0 => "None of our tables has {wanted}."
    1 => "Only one of our tables has {wanted}."
    count => "{count} of our {day.tables.size} tables have {wanted}."
  }
}

fn terms(it: Visit) -> List<Text> {
  extra = if it.made_up == 0 { "" } else { ", including {span(it.made_up)} that you were owed" }
  var lines: List<Text> = [
    "A full visit for you is {span(it.full_end() - it.started)}{extra}. Nobody can take your table in the first {span(it.guarantee_ends() - it.started)}.",
  ]
  if it.party.history.was_shortened_last { lines.push(protection) }
  lines
}

fn expected_ending(policy: Policy, outcome: Outcome) -> Text {
  end = time(outcome.ended)
  match outcome.ending {
    :shortened => "The room is busy, so you may be asked to finish at about {end}. {carry_promise}"
    :bus => "You'll need to leave at {end} to catch your last bus. {carry_promise}"
    // The room's closing time may have been changed since it ended this visit.
    :closing if outcome.ended < policy.closes => "The room closed at {end}. {carry_promise}"
    :closing => "The room closes at {time(policy.closes)}. {carry_promise}"
    else => "As things stand, you'll have your full visit."
  }
}

fn while_seated(day: Day, seated: Visit, outcome: Outcome) -> Slip {
  Slip {
    headline: "Your visit is due to end at {time(seated.due(day.policy))}.",
    lines: terms(seated) + [expected_ending(day.policy, outcome)],
  }
}

fn when_asked(day: Day, seated: Visit, notice: Notice, outcome: Outcome) -> Slip {
  guaranteed = span(seated.guarantee_ends() - seated.started)
  Slip {
    headline: "Please finish your visit by {time(seated.due(day.policy))}.",
    lines: [
      "A waiting family needs this table, and you've had your guaranteed {guaranteed}.",
      "Why yours was chosen: {wording.reason(notice.reason)}",
    ] + next_time(day.policy, outcome),
  }
}

fn afterwards(policy: Policy, outcome: Outcome) -> Slip {
  headline = if outcome.ending == :missed {
    "We're sorry that you had no visit today."
  } else {
    "You had {span(outcome.minutes())} today, from {time(outcome.started)} to {time(outcome.ended)}."
  }

  Slip { headline, lines: next_time(policy, outcome) }
}

fn next_time(policy: Policy, outcome: Outcome) -> List<Text> {
  owed = outcome.history.owed
  var lines: List<Text> = [
    if owed == 0 {
      "There are no minutes to carry forward."
    } else if owed <= policy.make_up {
      "You're owed {span(owed)}, which will be added to your next visit."
    } else {
      "You're owed {span(owed)}. Up to {span(policy.make_up)} will be added to each visit until it's all made up."
    },
  ]

  if outcome.history.was_shortened_last {
    lines.push(
      "If room is needed next time, we'll first ask families whose last visit wasn't shortened."
    )
  }

  lines
}
