// The coordinator's main screen.
import ./finished { Finished }
import ./floor { Floor }
import ./next_steps { NextSteps }
import ./party_dialog { PartyDialog }
import ./queue { Queue }
import ./timeline { Timeline }

pub view Today() {
  <div class="today">
    <div class="steps-area"><NextSteps/></div>
    <div class="queue-area"><Queue/><Finished/></div>
    <div class="floor-area"><Floor/><Timeline/></div>
  </div>
  <PartyDialog/>
}
