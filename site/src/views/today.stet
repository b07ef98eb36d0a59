// The coordinator's main screen.
import locale
import ../desk
import ../rules/clock
import ../wall_clock { WallTime }
import ./closed { Closed }
import ./finished { Finished }
import ./floor { Floor }
import ./next_steps { NextSteps }
import ./party_dialog { PartyDialog }
import ./queue { Queue }
import ./timeline { Timeline }

pub view Today() {
  if desk.board.is_open {
    if not desk.is_practice and desk.board.date != wall_clock.shown.date {
      <p class="alert warning stale">
        "This board is for {locale.date(desk.board.date, :full)}. Close that day to open today's."
      </p>
    }
    if not desk.is_practice { <ClockWarning/> }
    <div class="today">
      <div class="steps-area"><NextSteps/></div>
      <div class="queue-area"><Queue/><Finished/></div>
      <div class="floor-area"><Floor/><Timeline/></div>
    </div>
  } else {
    <Closed/>
  }
  <PartyDialog/>
}

// The board's time never goes back, so it stands still while the device's is behind it.
view ClockWarning() {
  (board, device) = (WallTime { date: desk.board.date, minute: desk.day.now }, wall_clock.shown)

  if (device.date, device.minute) >= (board.date, board.minute) { return }

  <p class="alert warning clock-behind" role="alert">
    "The board's time is {told(board, device)}, but this device's is {told(device, board)}. "
    "Visits aren't being timed until the device catches up."
  </p>
}

// Gives the date too, if it isn't the other clock's.
fn told(it: WallTime, other: WallTime) -> Text {
  minute = clock.time(it.minute)
  if it.date == other.date { minute } else { "{minute} on {locale.date(it.date, :full)}" }
}
