// The parties that are waiting: those that have been checked, in turn, and then the new arrivals.
import icons { Icon }
import ../desk
import ../rules/clock { time }
import ../rules/line_up
import ../rules/look_ahead { hardship_for }
import ../rules/party { Party }
import ../rules/table
import ../rules/visit { Outcome }
import ./party_dialog { PartyButton }
import ./party_form { PartyForm }
import ./tags { PartyTags }

pub view Queue() {
  var is_adding = false
  live checked: List<Party> = line_up.queue(desk.day).map(party => copy party)
  live arrived = desk.day.waiting.filter(party => not party.is_checked)

  <section aria-labelledby="queue-title">
    <div class="heading">
      <h2 id="queue-title">"Waiting"</h2>
      <button on.click={@is_adding = true}><Icon name={icons.plus}/>"New arrival"</button>
    </div>
    if desk.day.waiting.is_empty() {
      <p class="panel muted">"Nobody is waiting. Add each family as it comes in."</p>
    }
    <div class="groups" tabindex="-1">
      <Group title="Arrived, to be checked" parties={@arrived} class="arrived"/>
      <Group title="Checked, in turn" parties={@checked} class="checked"/>
    </div>
  </section>
  if @is_adding { <PartyForm on.close={@is_adding = false}/> }
}

view Group(title: Str, parties: List<Party>, ...div) {
  if parties.is_empty() { return }
  <div ...>
    <h3>"{title} ({parties.size})"</h3>
    <ul class="bare cards">
      for party in parties key party.ticket { <Card party={party}/> }
    </ul>
  </div>
}

view Card(party: Party) {
  name = party.details.name

  <li class="panel waiting">
    <span class="ticket">"{party.ticket}"</span>
    <div class="summary">
      <span class="name"><PartyButton party={party}>{name}</PartyButton></span>
      if desk.outcome_of(party.ticket) is some(outcome) {
        <small class="expected" class.danger={outcome.table is none}>
          {expectation(outcome, desk.day.now)}
        </small>
      }
    </div>
    if not party.is_checked {
      <button
        class="small check"
        aria-label="Check {name}"
        on.click={desk.attempt(:check(party.ticket))}
      >
        <Icon name={icons.check}/>"Check"
      </button>
    }
    <div class="facts">
      <PartyTags
        party={party}
        is_hurried={line_up.is_hurried(desk.day, party)}
        cannot_wait={hardship_for(party.ticket, desk.look_ahead) is not none}
        had_no_visit_last={party.had_no_visit_last}
      />
    </div>
  </li>
}

fn expectation(outcome: Outcome, now: Int) -> Text {
  position = outcome.table else return "No table expected today"
  when = if outcome.started == now { "now" } else { "about {time(outcome.started)}" }
  "{table.title(position)}, {when}"
}
