// What the coordinator should do now, with the reasons for any visit that's to be shortened.
import icons { Icon }
import ../desk
import ../rules/advice { Step }
import ../rules/board { change_for }
import ../rules/clock { span, time }
import ../rules/day { Day }
import ../rules/shortening { Proposal }
import ../rules/standings { Standings, standings_of }
import ../rules/table
import ../rules/wording

pub view NextSteps() {
  live standings = standings_of(desk.day, desk.look_ahead)

  <section class="next-steps" aria-labelledby="steps-title">
    <div class="heading">
      <h2 id="steps-title">"Do now"</h2>
      <button class="ghost" on.click={close_day()}>"Close the day"</button>
    </div>
    <ul class="bare steps" tabindex="-1">
      for step in desk.steps key step { <StepCard step={step}/> }
      if desk.steps.is_empty() {
        <li class="panel idle"><Icon name={icons.coffee}/>{idle_text(desk.day)}</li>
      }
      if @standings.can_wait is some(text) {
        <li class="panel can-wait"><Icon name={icons.hourglass}/>{text}</li>
      }
      if @standings.no_help is some(text) {
        <li class="panel no-help"><Icon name={icons.info}/>{text}</li>
      }
    </ul>
    if desk.look_ahead.any(it => not it.has_table_coming) and desk.day.visits().size > 0 {
      <WhoCouldMakeRoom standings={@standings}/>
    }
  </section>
}

fn close_day() {
  count = desk.day.present().size
  if count == 0 { return desk.attempt(:close_day) }
  who = count.with_noun("party is", "parties are")
  detail = "{who} still here. The minutes that they lose will be carried forward."
  desk.attempt_if_sure(:close_day, "Close the day?", detail, "Close it")
}

fn idle_text(day: Day) -> Text {
  if day.now >= day.policy.closes { return "Everyone has gone, so the day can be closed." }
  if day.waiting.any(party => not party.is_checked) {
    return "Check the parties that have arrived."
  }

  next_end =
    day.visits().map(visit => visit.due(day.policy)).min() else return "Nothing to do just now."
  "Nothing to do just now. The next visit ends at {time(next_end)}."
}

fn name_of(day: Day, ticket: Int) -> Text {
  day.present().first_where(party => party.ticket == ticket)?.details.name else ""
}

view StepCard(step: Step) {
  fn take_step() { desk.attempt(change_for(step)) }

  day = desk.day

  match step {
    :finish(ticket) => {
      position = day.table_of(ticket) else return
      <li class="panel step over">
        <p>"Time is up at {table.name(position)}."</p>
        <button on.click={take_step()}>"Finish {name_of(day, ticket)}"</button>
      </li>
    }
    :send_home(ticket) => <li class="panel step over">
      <p>"There's no time left for a visit. {span(day.policy.visit)} will be carried forward."</p>
      <button on.click={take_step()}>"Send {name_of(day, ticket)} home"</button>
    </li>
    :seat(place) => <li class="panel step">
      <p>"{table.title(place.table)} is ready for ticket {place.ticket}."</p>
      <button class="primary" on.click={take_step()}>
        "Seat {name_of(day, place.ticket)} at {table.name(place.table)}"
      </button>
    </li>
    :shorten(proposal) => <ProposalCard proposal={proposal} on.accept={take_step()}/>
  }
}

view ProposalCard(proposal: Proposal, on.accept) {
  day = desk.day
  visit = day.tables.get(proposal.table)?.visit else return
  holder = day.waiting_party(proposal.holder_ticket) else return
  end = day.now + day.policy.goodbye
  name = visit.party.details.name
  verb = if proposal.holder_ticket == proposal.neediest_ticket { "needs" } else { "is next for" }

  <li class="panel step proposal">
    <h3>"{holder.details.name} {verb} {table.name(proposal.table)}"</h3>
    <p>{wording.grounds(proposal, name_of(day, proposal.named.ticket), holder.details.name)}</p>
    <p>
      "{name} has had {span(day.now - visit.started)} there, so the guarantee is met. "
      {wording.reason(proposal.reason)}
    </p>
    <p class="cost">
      "{name} would lose {span(visit.due(day.policy) - end)}, which is carried forward."
    </p>
    <button class="primary" on.click={on.accept()}>"Ask {name} to finish at {time(end)}"</button>
  </li>
}

view WhoCouldMakeRoom(standings: Standings) {
  Standings { in_line, out_of_line, .. } = standings

  <div class="panel standings">
    <h3>"Who could make room"</h3>
    if in_line.is_empty() {
      <p class="muted">"Nobody can be asked just now."</p>
    } else if not desk.steps.any(step => step is :shorten(_)) {
      <p>
        "Nobody is asked yet, since a family that wasn't shortened last time is still eligible."
      </p>
    }
    <ol class="in-line">
      for it in in_line {
        <li><strong>{it.name}</strong>" "<small>{it.note}</small></li>
      }
    </ol>
    if not out_of_line.is_empty() {
      <details>
        <summary>"Why not the others?"</summary>
        <ul class="bare out-of-line">
          for it in out_of_line { <li>{it.name}" "<small>{it.note}</small></li> }
        </ul>
      </details>
    }
  </div>
}
