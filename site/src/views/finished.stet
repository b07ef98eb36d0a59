// The parties that have gone home today, with the latest first.
import ../desk
import ../rules/clock { span }
import ./party_dialog { PartyButton }

pub view Finished() {
  outcomes = desk.day.outcomes

  if outcomes.is_empty() { return }
  <section class="finished" aria-labelledby="finished-title">
    <h3 id="finished-title">"Finished ({outcomes.size})"</h3>
    <ul class="bare">
      for outcome in outcomes.reversed() key outcome.party.ticket {
        <li>
          <PartyButton party={outcome.party}>{outcome.party.details.name}</PartyButton>
          <small class="muted">{outcome.ending.label}</small>
          if outcome.history.owed > 0 {
            <span class="tag violet">"Owed {span(outcome.history.owed)}"</span>
          }
        </li>
      }
    </ul>
  </section>
}
