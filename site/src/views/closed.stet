// The screen between visiting days: how the last one went, and the way into the next.
import locale
import ../desk
import ../rules/clock { span }
import ./finished { Finished }
import ./timeline { Timeline }

pub view Closed() {
  <div class="closed">
    <div>
      <section class="panel stack">
        <h2>"The day is closed"</h2>
        <p>"The same families come back next week, and bring their lost minutes with them."</p>
        <button class="primary" on.click={desk.open_next_week()}>"Open next Saturday"</button>
      </section>
      <Finished/>
    </div>
    <div class="stack review">
      <Summary/>
      <Timeline/>
    </div>
  </div>
}

view Summary() {
  outcomes = desk.day.outcomes

  if outcomes.is_empty() { return }
  <section>
    <div class="heading"><h2>{locale.date(desk.board.date, :full)}</h2></div>
    <dl class="figures">
      <Figure label="Parties" figure="{outcomes.size}"/>
      <Figure label="Full visits" figure="{outcomes.count(it => it.ending == :full)}"/>
      <Figure label="Shortened" figure="{outcomes.count(it => it.ending.is_shortening())}"/>
      <Figure label="No visit" figure="{outcomes.count(it => it.ending == :missed)}"/>
      <Figure label="Newly owed" figure={span(outcomes.sum(it => it.carried()))}/>
      <Figure label="Made up" figure={span(outcomes.sum(it => it.repaid()))}/>
    </dl>
  </section>
}

view Figure(label: Str, figure: Str) {
  <div class="panel"><dt>{label}</dt><dd>{figure}</dd></div>
}
