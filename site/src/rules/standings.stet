// Puts each visit's verdict into words, so that the coordinator can see why it is or isn't the one
// proposed. The verdicts themselves are `shortening.verdict_on`'s.
import ./clock { span, time }
import ./day { Day }
import ./look_ahead { Row }
import ./shortening { Verdict }
import ./visit { Visit }
import ./wording

pub data Standing { key ticket: Int, name: Text, note: Text }

pub data Standings {
  // The visits that could make room, in the order that they'd be asked.
  in_line: List<Standing>,
  // The other visits, each with the reason that it can't be asked.
  out_of_line: List<Standing>,
  // Which visits are left alone only because those waiting can wait.
  can_wait: Text?,
  // Which visits are left alone only because cutting them wouldn't help.
  no_help: Text?,
}

data Judged { visit: Visit, verdict: Verdict }

pub fn standings_of(day: Day, look_ahead: [Row]) -> Standings {
  var all = List<Judged>()
  for position, table in day.tables {
    visit = table.visit else continue
    all.push(Judged { visit, verdict: shortening.verdict_on(day, position, visit, look_ahead) })
  }

  in_line =
    all.filter(it => it.verdict is :helps(_)).sorted_by(it => shortening.rank(day, it.visit))
  out_of_line = all.filter(it => it.verdict is not :helps(_))

  // A protected family that would be spared anyway isn't left alone only for its verdict.
  unshielded = all.filter(it => not shortening.is_shielded(day, it.visit))
  Standings {
    in_line: in_line.map(it => standing(day, it, look_ahead)),
    out_of_line: out_of_line.map(it => standing(day, it, look_ahead)),
    can_wait: can_wait(unshielded, look_ahead),
    no_help: no_help(unshielded, look_ahead),
  }
}

fn standing(day: Day, judged: Judged, look_ahead: [Row]) -> Standing {
  (visit, due) = (judged.visit, judged.visit.due(day.policy))
  note: Text = match judged.verdict {
    :already_asked => "Already asked"
    :ends_soon => "Ends at {time(due)} anyway"
    :guaranteed => "Guaranteed to {time(min(visit.guarantee_ends(), due))}"
    :unusable => "Nobody waiting can use this table"
    :not_wanted => "Eligible, but those it suits have tables coming"
    :can_wait(tickets) => "Eligible, but {names(tickets, look_ahead)} can wait"
    :no_sooner(ticket) => "Eligible, but shortening it wouldn't help {names([ticket], look_ahead)}"
    :strands(tickets) => "Eligible, but shortening it {harm(tickets, look_ahead)}"
    :helps(_) => facts(day, visit)
  }

  Standing { ticket: visit.party.ticket, name: visit.party.details.name, note }
}

// Gives what the visit is weighed by, in the order of the room's priorities.
fn facts(day: Day, visit: Visit) -> Text {
  if shortening.is_protected(visit) { return "Shortened last time, so asked only after the rest" }
  party = visit.party
  phrases = day.policy.priorities.map(priority => match priority {
    :earlier_cuts => "{party.history.times_shortened} shortened before"
    :journey => "{span(party.details.journey)} journey"
    :access => if party.details.needs.is_empty() { "no access needs" } else { "has access needs" }
    :time_had => "{span(day.now - visit.started)} so far"
  })

  phrases.join(" · ")
}

fn can_wait(visits: [Judged], look_ahead: [Row]) -> Text? {
  var spared = List<Text>(), patient = List<Int>()
  for it in visits {
    :can_wait(tickets) = it.verdict else continue
    spared.push(it.visit.party.details.name)
    patient.extend(tickets)
  }

  if spared.is_empty() { return none }
  verb = if spared.size == 1 { "isn't" } else { "aren't" }
  "{names(patient, look_ahead)} can wait, so {wording.some_of(spared)} {verb} asked to finish early."
}

// Has a sentence for each set of parties that would be left with no visit, and then one for all
// that would sit down no sooner.
fn no_help(visits: [Judged], look_ahead: [Row]) -> Text? {
  var by_harm = Map<Text, List<Text>>(), in_vain = List<Text>(), named_tickets = List<Int>()
  for it in visits {
    name = it.visit.party.details.name
    if it.verdict is :strands(tickets) {
      by_harm.get_or_insert(harm(tickets, look_ahead), []).push(name)
    } else if it.verdict is :no_sooner(ticket) {
      in_vain.push(name)
      named_tickets.push(ticket)
    }
  }

  var sentences = by_harm.map((why, whose) => "Shortening {wording.some_of(whose)} {why}.")
  if not in_vain.is_empty() {
    named = names(named_tickets, look_ahead)
    sentences.push(
      "Shortening {wording.some_of(in_vain)} wouldn't help {named}, who would sit down no sooner."
    )
  }

  if sentences.is_empty() { none } else { sentences.join(" ") }
}

fn harm(stranded: [Int], look_ahead: [Row]) -> Text {
  "wouldn't help, since it would leave {names(stranded, look_ahead)} with no visit"
}

// Names the parties with these tickets, each once and in turn.
fn names(tickets: [Int], look_ahead: [Row]) -> Text {
  rows = look_ahead.filter(it => tickets.has(it.party.ticket))
  wording.some_of(rows.map(it => it.party.details.name))
}
