// Every table's day on one scale: the visits so far, and those that the forecast expects.
import ../desk
import ../rules/clock { time }
import ../rules/day { Day }
import ../rules/visit { Outcome }

// The minutes at each end of the chart, and between its labels.
data Scale { start: Int, end: Int, step: Int } where start < end and step > 0

type Tense = past | present | future

// The chart covers every visit, and at least an hour, in round steps.
fn scale_for(now: Int, visits: [Outcome]) -> Scale {
  earliest = min(now, visits.map(it => it.started).min() else now)
  latest = max(earliest + 60, visits.map(it => it.ended).max() else now)
  step = 30 * (latest - earliest).ceil_div(210)
  Scale { start: earliest / step * step, end: latest.ceil_div(step) * step, step }
}

fn Scale.percent(self, minutes: Int) -> F64 { 100.0 * F64(minutes) / F64(@end - @start) }

fn Scale.offset(self, minute: Int) -> F64 { @percent(minute - @start) }

fn tense_of(day: Day, ticket: Int) -> Tense {
  if day.waiting_party(ticket) is not none { return :future }
  if day.table_of(ticket) is not none { :present } else { :past }
}

pub view Timeline() {
  live visits = desk.forecast.filter(outcome => outcome.table is not none)
  live scale = scale_for(desk.day.now, @visits)

  if @visits.is_empty() { return }
  <section aria-labelledby="timeline-title">
    <div class="heading">
      <h2 id="timeline-title">"Through the day"</h2>
      <ul class="bare legend" aria-hidden="true">
        <li><span class="key past"></span>"Finished"</li>
        <li><span class="key present"></span>"Seated"</li>
        <li><span class="key future"></span>"Expected"</li>
        <li><span class="key past cut"></span>"Shortened, or likely to be"</li>
      </ul>
    </div>
    <div class="panel chart">
      <div class="axis" aria-hidden="true">
        for minute in @scale.start..@scale.end by @scale.step {
          <span class="tick" style.left="{@scale.offset(minute)}%">{time(minute % (24 * 60))}</span>
        }
        if desk.board.is_open and desk.day.now <= @scale.end {
          <span class="now" style.left="{@scale.offset(desk.day.now)}%"></span>
        }
      </div>
      for position in 0..desk.day.tables.size {
        <div
          class="lane"
          role="group"
          aria-label="Visits at table {position + 1}"
          data-table={position + 1}
        >
          for visit in @visits key visit.party.ticket {
            if visit.table == position { <Bar visit={visit} scale={@scale}/> }
          }
        </div>
      }
    </div>
  </section>
}

view Bar(visit: Outcome, scale: Scale) {
  name = visit.party.details.name
  is_cut = visit.ending.is_shortening()
  summary =
    "{name}, {time(visit.started)} to {time(visit.ended)}{if is_cut { ", shortened" } else { "" }}"

  <span
    class="bar {tense_of(desk.day, visit.party.ticket).name}"
    class.cut={is_cut}
    style.left="{scale.offset(visit.started)}%"
    style.width="{scale.percent(visit.minutes())}%"
    role="img"
    aria-label={summary}
    data-tip={summary}
  >
    {name}
  </span>
}
