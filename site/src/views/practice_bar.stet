// The controls of the practice day, whose clock moves only when it's told to.
import ../desk

pub view PracticeBar() {
  <aside class="practice" aria-label="Practice">
    <p><strong>"A practice day."</strong>" The families are made up, and you move the clock."</p>
    <div class="row">
      <button class="small" on.click={desk.skip(1)}>"+1 min"</button>
      <button class="small" on.click={desk.skip(5)}>"+5 min"</button>
    </div>
  </aside>
}
