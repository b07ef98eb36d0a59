// The screen between visiting days: how the last one went, and the way into the next.
import locale
import time { TimeOfDay }
import ../desk
import ../rules/clock { span }
import ../rules/practice
import ../wall_clock
import ./form_parts { minute_of, time_of }
import ./finished { Finished }
import ./floor { Floor }
import ./timeline { Timeline }

pub view Closed() {
  <div class="closed">
    <div>
      if desk.is_practice { <NextWeek/> } else { <OpenToday/> }
      <Finished/>
    </div>
    <div class="stack review">
      if desk.day.outcomes.is_empty() { <Floor/> } else { <Summary/><Timeline/> }
    </div>
  </div>
}

view NextWeek() {
  <section class="panel stack">
    <h2>"The day is closed"</h2>
    <p>"The same families come back next week, and bring their lost minutes with them."</p>
    <button class="primary" on.click={desk.attempt(practice.next_week(desk.board))}>
      "Open next Saturday"
    </button>
  </section>
}

view OpenToday() {
  var closes: TimeOfDay? = time_of(desk.day.policy.closes)
  var problem: Text? = none

  fn open() {
    closing_time = @closes else {
      @problem = "Enter the time that the room closes."
      return
    }

    now = wall_clock.now()
    desk.apply(:open_day(now.date, now.minute, minute_of(closing_time))) catch refusal {
      @problem = refusal.message
    }
  }

  <form class="panel stack" on.submit={open()} on.input={@problem = none}>
    <h2>"Open a visiting day"</h2>
    <p>
      "The board will follow this device's clock. Set up your tables and priorities under Rules."
    </p>
    <label>"The room closes at" <input type="time" value={edit @closes}/></label>
    if @problem is some(message) { <p class="alert danger" role="alert">{message}</p> }
    <button class="primary">"Open the day"</button>
  </form>
}

view Summary() {
  outcomes = desk.day.outcomes
  full = outcomes.count(it => it.ending == :full)
  shortened = outcomes.count(it => it.ending.is_shortening())
  missed = outcomes.count(it => it.ending == :missed)

  <section>
    <div class="heading"><h2>{locale.date(desk.board.date, :full)}</h2></div>
    <dl class="figures">
      <Figure label="Parties" figure="{outcomes.size}"/>
      <Figure label="Full visits" figure="{full}"/>
      <Figure label="Shortened" figure="{shortened}"/>
      <Figure label="No visit" figure="{missed}"/>
      <Figure label="Ended otherwise" figure="{outcomes.size - full - shortened - missed}"/>
      <Figure label="Newly owed" figure={span(outcomes.sum(it => it.carried()))}/>
      <Figure label="Made up" figure={span(outcomes.sum(it => it.repaid()))}/>
    </dl>
  </section>
}

view Figure(label: Str, figure: Str) {
  <div class="panel"><dt>{label}</dt><dd>{figure}</dd></div>
}
