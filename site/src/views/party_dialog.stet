// One party's slip, with all that the coordinator can do for that party.
import icons { Icon }
import widgets/dialog
import ../desk
import ../rules/board { Change }
import ../rules/clock
import ../rules/line_up { Place }
import ../rules/party { Party }
import ../rules/refusal { Refusal }
import ../rules/slip
import ../rules/table
import ../rules/visit { Outcome }
import ./party_form { PartyForm }
import ./tags { PartyTags }

var open_ticket: Int? = none

// A party's name, as a button that opens its dialog from anywhere on the card that it's in.
pub view PartyButton(party: Party, children: view(), ...button) {
  <button class="plain party-button" on.click={@open_ticket = party.ticket} ...>children()</button>
}

pub view PartyDialog() {
  // This is drawn afresh for the other board, where the same ticket is another family's.
  task start_closed { @open_ticket = none }

  // The party may be taken off the board in another tab, and its ticket used again on another day.
  task close_when_gone {
    run while @open_ticket is some(ticket) and desk.outcome_of(ticket) is none

    @open_ticket = none
  }

  if @open_ticket is some(ticket) and desk.outcome_of(ticket) is some(outcome) {
    <Contents key={ticket} outcome={outcome} on.close={@open_ticket = none}/>
  }
}

view Contents(outcome: Outcome, on.close) {
  var is_editing = false
  live party = desk.day.present().first_where(it => it.ticket == outcome.party.ticket)

  fn change_and_close(change: Change) {
    desk.attempt(change)
    on.close()
  }

  if @is_editing and @party is some(present) {
    <PartyForm party={present} on.close={@is_editing = false}/>
    return
  }

  <dialog.Dialog class="party" aria-labelledby="party-title" on.close={on.close()}>
    <div class="title">
      <span class="ticket">"{outcome.party.ticket}"</span>
      <h2 id="party-title">{outcome.party.details.name}</h2>
      <button class="ghost icon" aria-label="Close" on.click={on.close()}>
        <Icon name={icons.x}/>
      </button>
    </div>
    <div class="staff-only">
      <PartyTags party={@party else Party { ..outcome.party, history: outcome.history }}/>
    </div>
    <Slip outcome={outcome}/>
    <div class="staff-only actions">
      <div class="row">
        <button on.click={Window.print()}><Icon name={icons.printer}/>"Print the slip"</button>
        if @party is not none {
          <button on.click={@is_editing = true}><Icon name={icons.pencil}/>"Change details"</button>
        }
      </div>
      if desk.day.waiting_party(outcome.party.ticket) is some(waiting) {
        <WaitingActions party={waiting} on.choose={change_and_close(value)}/>
      } else if @party is some(seated) {
        <Moves ticket={seated.ticket} on.move={on.close()}/>
        <SeatedActions ticket={seated.ticket} on.choose={change_and_close(value)}/>
      }
    </div>
  </dialog.Dialog>
}

view Slip(outcome: Outcome) {
  written = slip.write(desk.day, outcome)

  <div class="slip">
    <small>"For the family, at {clock.time(desk.day.now)}"</small>
    <h3>{written.headline}</h3>
    for at, line in written.lines key at { <p>{line}</p> }
  </div>
}

view WaitingActions(party: Party, on.choose: Change) {
  <div class="row">
    if not party.is_checked {
      <button class="primary" on.click={on.choose(:check(party.ticket))}>"Mark as checked"</button>
    }
    for position, it in desk.day.tables key position {
      if desk.day.obstacle(party, it) is not none { continue }
      <button on.click={on.choose(:seat(Place { ticket: party.ticket, table: position }))}>
        "Seat at {table.name(position)}"
      </button>
    }
  </div>
  <Choice label="They gave up waiting" on.click={on.choose(:send_home(party.ticket))}>
    "A whole visit is carried forward."
  </Choice>
  <Choice label="Take off the board" on.click={on.choose(:remove(party.ticket))}>
    "For a mistake, or a party that wasn't admitted. Nothing is added to what's owed."
  </Choice>
}

// A refusal is shown here, and the dialog stays open, so that another table can be chosen.
view Moves(ticket: Int, on.move) {
  var problem: Text? = none

  fn move_to(position: Size) {
    desk.apply(:move(Place { ticket, table: position })) catch refusal {
      @problem = "Not moved to {table.name(position)}. {refusal.message}"
      return
    }

    on.move()
  }

  seated = desk.day.visit_of(ticket) else return

  if desk.day.now >= seated.due(desk.day.policy) {
    <p class="muted">{Refusal.time_up.message}</p>
    return
  }

  <div class="row moves">
    for position, it in desk.day.tables key position {
      if it.visit is not none { continue }
      <button on.click={move_to(position)}>"Move to {table.name(position)}"</button>
    }
  </div>
  if @problem is some(message) { <p class="alert danger" role="alert">{message}</p> }
}

view SeatedActions(ticket: Int, on.choose: Change) {
  seated = desk.day.visit_of(ticket) else return

  if seated.notice is not none or desk.day.now >= seated.due(desk.day.policy) {
    <Choice label="Finish the visit" on.click={on.choose(:finish(ticket, :own_choice))}>
      "Any minutes that they've lost are carried forward."
    </Choice>
  } else {
    <Choice label="They chose to leave" on.click={on.choose(:finish(ticket, :own_choice))}>
      "The usual minutes that they give up aren't carried forward."
    </Choice>
    <Choice label="Staff stopped the visit" on.click={on.choose(:finish(ticket, :stopped))}>
      "The rest is carried forward, and it counts as shortened."
    </Choice>
  }
}

view Choice(label: Str, children: view(), on.click) {
  <div class="choice">
    <button on.click={on.click()}>{label}</button>
    <small class="muted">children()</small>
  </div>
}
