// Where each visit stands, so that the coordinator can see why it is or isn't the one proposed.
import ./clock { span, time }
import ./day { Day }
import ./line_up
import ./look_ahead { Row, look_ahead_of }
import ./shortening
import ./visit { Visit }
import ./wording

pub data Standing { key ticket: Int, name: Text, note: Text }

// Lists the visits that could make room, in the order that they'd be asked.
pub fn in_line(day: Day) -> List<Standing> {
  ranked = shortening.candidates(day).sorted_by(candidate => shortening.rank(day, candidate.visit))
  ranked.map(candidate => standing(candidate.visit, facts(day, candidate.visit)))
}

// Lists the other visits, each with the reason that it can't be asked.
pub fn out_of_line(day: Day) -> List<Standing> {
  asked = shortening.candidates(day).map(candidate => candidate.table)
  look_ahead = look_ahead_of(day)
  var found = List<Standing>()
  for position, table in day.tables {
    visit = table.visit else continue
    if not asked.has(position) {
      found.push(standing(visit, excuse(day, position, visit, look_ahead)))
    }
  }

  found
}

// Says which visits are left alone only because those waiting can wait, if there are any.
pub fn left_alone(day: Day, look_ahead: [Row]) -> Text? {
  var spared = List<Text>(), tickets = Set<Int>()
  for table in day.tables {
    visit = table.visit else continue
    if not shortening.is_worth_asking(day, table) { continue }
    wanting = shortening.wanting(day, table, look_ahead)
    if wanting.is_empty() or wanting.any(it => it.hardship is not none) { continue }
    if shortening.is_shielded(day, visit) { continue }
    spared.push(visit.party.details.name)
    for it in wanting { tickets.add(it.party.ticket) }
  }

  if spared.is_empty() { return none }
  patient = names(look_ahead.filter(it => tickets.has(it.party.ticket)))
  verb = if spared.size == 1 { "isn't" } else { "aren't" }
  "{patient} can wait, so {wording.some_of(spared)} {verb} asked to finish early."
}

// Says which visits are left alone only because cutting them wouldn't help, if there are any.
pub fn no_help(day: Day, look_ahead: [Row]) -> Text? {
  var spared = List<Text>(), tickets = Set<Int>(), by_harm = Map<Text, List<Text>>()
  for position, table in day.tables {
    visit = table.visit else continue
    if not shortening.is_worth_asking(day, table) { continue }
    named_turn = shortening.named_turn_for(day, table, look_ahead) else continue
    if shortening.is_shielded(day, visit) { continue }
    match shortening.effect_of(day, position, named_turn, look_ahead) {
      :helps => {}
      :no_sooner => {
        spared.push(visit.party.details.name)
        tickets.add(look_ahead[named_turn].party.ticket)
      }
      :strands(parties) => by_harm.get_or_insert(harm(parties), []).push(visit.party.details.name)
    }
  }

  var sentences = by_harm.map((why, whose) => "Shortening {wording.some_of(whose)} {why}.")
  if not spared.is_empty() {
    named = names(look_ahead.filter(it => tickets.has(it.party.ticket)))
    sentences.push(
      "Shortening {wording.some_of(spared)} wouldn't help {named}, who would sit down no sooner."
    )
  }

  if sentences.is_empty() { none } else { sentences.join(" ") }
}

fn harm(stranded: [Row]) -> Text {
  "wouldn't help, since it would leave {names(stranded)} with no visit"
}

fn standing(visit: Visit, take note: Text) -> Standing {
  Standing { ticket: visit.party.ticket, name: visit.party.details.name, note }
}

// Gives what the visit is weighed by, in the order of the room's priorities.
fn facts(day: Day, visit: Visit) -> Text {
  if shortening.is_protected(visit) { return "Shortened last time, so asked only after the rest" }
  party = visit.party
  phrases = day.policy.priorities.map(priority => match priority {
    :earlier_cuts => "{party.history.times_shortened} shortened before"
    :journey => "{span(party.details.journey)} journey"
    :access => if party.details.needs.is_empty() { "no access needs" } else { "has access needs" }
    :time_had => "{span(day.now - visit.started)} so far"
  })

  phrases.join(" · ")
}

fn excuse(day: Day, position: Size, visit: Visit, look_ahead: [Row]) -> Text {
  (table, due) = (day.tables[position], visit.due(day.policy))
  if visit.notice is not none { return "Already asked" }
  if line_up.is_coming_free(day, table) { return "Ends at {time(due)} anyway" }
  if day.now < visit.guarantee_ends() {
    return "Guaranteed to {time(min(visit.guarantee_ends(), due))}"
  }

  if not shortening.is_eligible(day, table) { return "Nobody waiting can use this table" }
  wanting = shortening.wanting(day, table, look_ahead)
  if wanting.is_empty() { return "Eligible, but those it suits have tables coming" }
  named_turn = shortening.named_turn_for(day, table, look_ahead)
    else return "Eligible, but {names(wanting)} can wait"
  if shortening.effect_of(day, position, named_turn, look_ahead) is :strands(parties) {
    return "Eligible, but shortening it {harm(parties)}"
  }

  "Eligible, but shortening it wouldn't help {look_ahead[named_turn].party.details.name}"
}

fn names(parties: [Row]) -> Text { wording.some_of(parties.map(it => it.party.details.name)) }
