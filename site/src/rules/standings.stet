// Where each visit stands, so that the coordinator can see why it is or isn't the one proposed.
import ./clock { span, time }
import ./day { Day }
import ./line_up
import ./look_ahead { Prospect }
import ./shortening
import ./table { Table }
import ./visit { Visit }
import ./wording

pub data Standing { key ticket: Int, name: Text, note: Text }

// Lists the visits that could make room, in the order that they'd be asked.
pub fn in_line(day: Day) -> List<Standing> {
  ranked = shortening.candidates(day).sorted_by(candidate => shortening.rank(day, candidate.visit))
  ranked.map(candidate => standing(candidate.visit, facts(day, candidate.visit)))
}

// Lists the other visits, each with the reason that it can't be asked.
pub fn out_of_line(day: Day) -> List<Standing> {
  asked = shortening.candidates(day).map(candidate => candidate.table)
  outlook = look_ahead.prospects(day)
  var found = List<Standing>()
  for position, table in day.tables {
    visit = table.visit else continue
    if not asked.has(position) {
      found.push(standing(visit, excuse(day, table, visit, outlook)))
    }
  }

  found
}

// Says which visits are left alone only because those waiting can wait, if there are any.
pub fn left_alone(day: Day, outlook: [Prospect]) -> Text? {
  var spared = List<Text>(), tickets = Set<Int>()
  for table in day.tables {
    visit = table.visit else continue
    if not shortening.is_worth_asking(day, table) { continue }
    wanting = shortening.wanting(day, table, outlook)
    if wanting.is_empty() or wanting.any(it => it.hardship is not none) { continue }
    if shortening.is_shielded(day, visit) { continue }
    spared.push(visit.party.details.name)
    for it in wanting { tickets.add(it.party.ticket) }
  }

  if spared.is_empty() { return none }
  patient = names(outlook.filter(it => tickets.has(it.party.ticket)))
  verb = if spared.size == 1 { "isn't" } else { "aren't" }
  "{patient} can wait, so {wording.some_of(spared)} {verb} asked to finish early."
}

// Says which visits are left alone only because cutting them wouldn't help, if there are any.
pub fn no_help(day: Day, outlook: [Prospect]) -> Text? {
  helpful = shortening.candidates(day).map(candidate => candidate.table)
  var spared = List<Text>(), tickets = Set<Int>()
  for position, table in day.tables {
    visit = table.visit else continue
    if helpful.has(position) or not shortening.is_worth_asking(day, table) { continue }
    pleader = shortening.pleader_for(day, table, outlook) else continue
    if shortening.is_shielded(day, visit) { continue }
    spared.push(visit.party.details.name)
    tickets.add(outlook[pleader].party.ticket)
  }

  if spared.is_empty() { return none }
  pleaders = names(outlook.filter(it => tickets.has(it.party.ticket)))
  "Shortening {wording.some_of(spared)} wouldn't help {pleaders}, who would sit down no sooner."
}

fn standing(visit: Visit, take note: Text) -> Standing {
  Standing { ticket: visit.party.ticket, name: visit.party.details.name, note }
}

// Gives what the visit is weighed by, in the order of the room's priorities.
fn facts(day: Day, visit: Visit) -> Text {
  if shortening.is_protected(visit) { return "Shortened last time, so asked only after the rest" }
  party = visit.party
  phrases = day.policy.priorities.map(priority => match priority {
    :earlier_cuts => "{party.history.times_shortened} shortened before"
    :journey => "{span(party.details.journey)} journey"
    :access => if party.details.needs.is_empty() { "no access needs" } else { "has access needs" }
    :time_had => "{span(day.now - visit.started)} so far"
  })

  phrases.join(" · ")
}

fn excuse(day: Day, table: Table, visit: Visit, outlook: [Prospect]) -> Text {
  due = visit.due(day.policy)
  if visit.notice is not none { return "Already asked" }
  if line_up.is_coming_free(day, table) { return "Ends at {time(due)} anyway" }
  if day.now < visit.guarantee_ends() {
    return "Guaranteed to {time(min(visit.guarantee_ends(), due))}"
  }

  if not shortening.is_eligible(day, table) { return "Nobody waiting can use this table" }
  wanting = shortening.wanting(day, table, outlook)
  if wanting.is_empty() { return "Eligible, but those it suits have tables coming" }
  pleader = wanting.first_where(it => it.hardship is not none)
    else return "Eligible, but {names(wanting)} can wait"
  "Eligible, but shortening it wouldn't help {pleader.party.details.name}"
}

fn names(parties: [Prospect]) -> Text { wording.some_of(parties.map(it => it.party.details.name)) }
