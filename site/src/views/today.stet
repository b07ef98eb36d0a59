// The coordinator's main screen.
import ./floor { Floor }
import ./next_steps { NextSteps }
import ./queue { Queue }

pub view Today() {
  <div class="today">
    <div class="steps-area"><NextSteps/></div>
    <div class="queue-area"><Queue/></div>
    <div class="floor-area"><Floor/></div>
  </div>
}
