// The controls of the practice day, whose clock moves only when it's told to.
import icons { Icon }
import ../desk
import ../rules/practice

pub view PracticeBar(children: view()) {
  <aside class="practice" aria-label="Practice">
    <p>
      <strong>"A practice day. "</strong>
      if desk.is_playing {
        "The board is taking its own advice."
      } else {
        "The families are made up, and you move the clock."
      }
    </p>
    children()
  </aside>
}

pub view PracticeControls() {
  <div class="row">
    if desk.board.is_open {
      <button class="small primary" on.click={desk.set_playing(not desk.is_playing)}>
        if desk.is_playing {
          <Icon name={icons.pause}/>"Pause"
        } else {
          <Icon name={icons.play}/>"Watch it run"
        }
      </button>
      <button class="small" on.click={desk.skip(1)}>"+1 min"</button>
      <button class="small" on.click={desk.skip(5)}>"+5 min"</button>
    }
    <button class="small" on.click={desk.replace_board(practice.first_board())}>
      "Start again"
    </button>
    <button class="small" on.click={desk.set_practice(false)}>"Use my own room"</button>
  </div>
}
