// Sentences that are shared by the record, the board and the families' slips.
import ./clock { span, time }
import ./look_ahead { Hardship }
import ./party { Details, Need }
import ./policy { Policy, Priority }
import ./shortening { Proposal }
import ./table { Table }
import ./visit { Outcome, Reason }

// Joins phrases as in "a, b and c".
pub fn listed(phrases: [Text]) -> Text {
  last = phrases.last() else return ""
  if phrases.size == 1 { last } else { "{phrases[..phrases.size - 1].join(", ")} and {last}" }
}

// Lists a few names in full, and counts the rest of a longer list.
pub fn some_of(names: [Text]) -> Text {
  if names.size <= 3 { listed(names) } else { listed(names[..2] + ["{names.size - 2} others"]) }
}

pub fn people(count: Int) -> Text { count.with_noun("person", "people") }

pub fn needs(wanted: [Need]) -> Text { listed(wanted.map(need => "{need.phrase}")) }

pub fn details(party: Details) -> Text {
  var facts: List<Text> = [people(party.size), "{span(party.journey)} journey"]
  if not party.needs.is_empty() { facts.push("needs {needs(party.needs)}") }
  if party.last_bus is some(bus) { facts.push("last bus {time(bus)}") }
  facts.join(", ")
}

pub fn furniture(table: Table) -> Text {
  seats = table.seats.with_noun("seat", "seats")
  if table.features.is_empty() { seats } else { "{seats}, with {needs(table.features)}" }
}

// Families are shown this too, so it names nobody else.
pub fn reason(why: Reason) -> Text {
  match why {
    :only_one => "No other visit could make room."
    :others_protected => "Every other family that could make room was shortened last time."
    :last_resort => "This family was shortened last time, but no family that wasn't can make room."
    :priority(deciding) => "Compared with the next in line, this family {weaker_case(deciding)}."
    :latest_arrival =>
      "This family is level with the next in line on every priority, and arrived later."
  }
}

table weaker_case(priority: Priority) -> Str {
  :earlier_cuts => "has had fewer visits shortened"
  :journey      => "has the shorter journey"
  :access       => "has no access needs"
  :time_had     => "has had longer at the table"
}

// Completes a sentence such as "Bell would …".
pub fn hardship(faced: Hardship) -> Text {
  match faced {
    :no_visit => "get no visit"
    :few_minutes(minutes) => "get {span(minutes)}"
    :long_wait(minutes) => "wait {span(minutes)}"
  }
}

// Says who can't wait, and why the table goes to another party if it does. `named` and `holder` are
// what to call those two.
pub fn grounds(proposal: Proposal, named: Str, holder: Str) -> Text {
  faced = "As things stand, {named} would {hardship(proposal.named.hardship)}, and so can't wait."
  if proposal.holder_ticket == proposal.named.ticket { return faced }
  why = if proposal.holder_ticket == proposal.neediest_ticket {
    "who is ahead and couldn't wait if {named} had it"
  } else if proposal.named.hardship == :no_visit {
    "who is ahead in the queue"
  } else {
    "who is ahead in the queue, and {named} would still sit down sooner"
  }

  "{faced} The table goes to {holder}, {why}."
}

pub fn owed(minutes: Int) -> Text {
  if minutes == 0 { "Nothing is owed." } else { "{span(minutes)} carried forward." }
}

pub fn outcome(result: Outcome) -> Text {
  had = if result.ending == :missed { "" } else { ", after {span(result.minutes())}" }
  "{result.ending.label}{had}. {owed(result.history.owed)}"
}

pub fn policy(rules: Policy) -> Text {
  order = rules.priorities.map(priority => priority.label.lower_ascii()).join(", then ")
  [
    "Closing at {time(rules.closes)}.",
    "Visits of {span(rules.visit)}, with {span(rules.guaranteed)} guaranteed and up to {span(rules.make_up)} made up.",
    "{span(rules.goodbye)} for goodbyes, {span(rules.patience)} to wait for a table and {span(rules.walk)} to the bus.",
    "The longest wait is {span(rules.longest_wait)}.",
    "Spared by {order}.",
  ].join(" ")
}

expect listed([]) == "" and listed(["a"]) == "a" and listed(["a", "b", "c"]) == "a, b and c"

expect some_of(["a", "b", "c"]) == "a, b and c"
  and some_of(["a", "b", "c", "d"]) == "a, b and 2 others"
