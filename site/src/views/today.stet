// The coordinator's main screen.
import locale
import ../desk
import ../wall_clock
import ./closed { Closed }
import ./finished { Finished }
import ./floor { Floor }
import ./next_steps { NextSteps }
import ./party_dialog { PartyDialog }
import ./queue { Queue }
import ./timeline { Timeline }

pub view Today() {
  if desk.board.is_open {
    if not desk.is_practice and desk.board.date != wall_clock.shown.date {
      <p class="alert warning stale">
        "This board is for {locale.date(desk.board.date, :full)}. Close that day to open today's."
      </p>
    }
    <div class="today">
      <div class="steps-area"><NextSteps/></div>
      <div class="queue-area"><Queue/><Finished/></div>
      <div class="floor-area"><Floor/><Timeline/></div>
    </div>
  } else {
    <Closed/>
  }
  <PartyDialog/>
}
