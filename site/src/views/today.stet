// The coordinator's main screen.
import ../desk
import ./closed { Closed }
import ./finished { Finished }
import ./floor { Floor }
import ./next_steps { NextSteps }
import ./party_dialog { PartyDialog }
import ./queue { Queue }
import ./timeline { Timeline }

pub view Today() {
  if desk.board.is_open {
    <div class="today">
      <div class="steps-area"><NextSteps/></div>
      <div class="queue-area"><Queue/><Finished/></div>
      <div class="floor-area"><Floor/><Timeline/></div>
    </div>
  } else {
    <Closed/>
  }
  <PartyDialog/>
}
