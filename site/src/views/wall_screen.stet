// A screen for the waiting area's wall. Anyone may see it, so it shows tickets and never names.
import icons { Icon }
import ../desk
import ../rules/clock { span, time }
import ../rules/table
import ../rules/visit { Outcome }

pub view WallScreen() {
  <div class="heading">
    <p class="muted">
      "Open this page in a second window for the waiting area, and lock it. It then shows only the wall, until it's closed."
    </p>
    <button on.click={desk.lock_window()}><Icon name={icons.lock}/>"Lock this window"</button>
  </div>
  <Wall/>
}

pub view Wall() {
  live calls = desk.forecast
    .filter(outcome => desk.day.waiting_party(outcome.party.ticket) is not none)
    .sorted_by(outcome => (outcome.table is none, outcome.started, outcome.party.ticket))

  <section class="wall">
    <h2>"Your table"</h2>
    if @calls.is_empty() {
      <p class="quiet">
        if desk.board.is_open { "Nobody is waiting." } else { "The visiting room is closed." }
      </p>
    }
    <ul class="bare calls">
      for outcome in @calls key outcome.party.ticket { <Call outcome={outcome}/> }
    </ul>
    <p class="promise">
      "Times are estimates. Nobody can take your table in your first {span(desk.day.policy.guaranteed)}, and if your visit is shortened, the minutes are carried forward."
    </p>
  </section>
}

view Call(outcome: Outcome) {
  is_ready = desk.steps.any(step => step is :seat(place) and place.ticket == outcome.party.ticket)

  <li class="call" class.ready={is_ready}>
    <span class="ticket">"{outcome.party.ticket}"</span>
    <div>
      if outcome.table is some(position) {
        <strong>
          if is_ready { "Ready now" } else { "About {time(outcome.started)}" }
        </strong>
        <small>{table.title(position)}</small>
      } else {
        <strong>"Please ask"</strong>
        <small>"At the desk"</small>
      }
    </div>
  </li>
}
