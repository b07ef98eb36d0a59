// Every table's day on one scale: the visits so far, and those that the forecast expects.
import ../desk
import ../rules/clock { time }
import ../rules/day { Day }
import ../rules/visit { Outcome, Part }

// The minutes at each end of the chart, and between its labels.
data Scale { start: Int, end: Int, step: Int } where start < end and step > 0

// A part of a visit, which is the whole of it unless the family has moved. `turn` counts from 0.
data Stretch { visit: Outcome, turn: Size, part: Part }

type Tense = past | present | future

// The chart covers every visit, and at least an hour, in round steps.
fn scale_for(now: Int, visits: [Outcome]) -> Scale {
  earliest = min(now, visits.map(it => it.started).min() else now)
  latest = max(earliest + 60, visits.map(it => it.ended).max() else now)
  step = 30 * (latest - earliest).ceil_div(210)
  Scale { start: earliest / step * step, end: latest.ceil_div(step) * step, step }
}

fn Scale.percent(self, minutes: Int) -> F64 { 100.0 * F64(minutes) / F64(@end - @start) }

fn Scale.offset(self, minute: Int) -> F64 { @percent(minute - @start) }

fn tense_of(day: Day, ticket: Int) -> Tense {
  if day.waiting_party(ticket) is not none { return :future }
  if day.table_of(ticket) is not none { :present } else { :past }
}

fn stretches_of(visits: [Outcome]) -> List<Stretch> {
  var found = List<Stretch>()
  for visit in visits {
    for turn, part in visit.parts() { found.push(Stretch { visit, turn, part }) }
  }

  found.sorted_by(it => it.part.started)
}

pub view Timeline() {
  live visits = desk.forecast.filter(outcome => outcome.table is not none)
  live stretches = stretches_of(@visits)
  live scale = scale_for(desk.day.now, @visits)

  if @visits.is_empty() { return }
  <section aria-labelledby="timeline-title">
    <div class="heading">
      <h2 id="timeline-title">"Through the day"</h2>
      <ul class="bare legend" aria-hidden="true">
        <li><span class="key past"></span>"Finished"</li>
        <li><span class="key present"></span>"Seated"</li>
        <li><span class="key future"></span>"Expected"</li>
        <li><span class="key past cut"></span>"Shortened, or likely to be"</li>
      </ul>
    </div>
    <div class="panel chart">
      <div class="axis" aria-hidden="true">
        for minute in @scale.start..@scale.end by @scale.step {
          <span class="tick" style.left="{@scale.offset(minute)}%">{time(minute % (24 * 60))}</span>
        }
        if desk.board.is_open and desk.day.now <= @scale.end {
          <span class="now" style.left="{@scale.offset(desk.day.now)}%"></span>
        }
      </div>
      for position in 0..desk.day.tables.size {
        <div
          class="lane"
          role="group"
          aria-label="Visits at table {position + 1}"
          data-table={position + 1}
        >
          for it in @stretches key (it.visit.party.ticket, it.turn) {
            if it.part.table == position { <Bar stretch={it} scale={@scale}/> }
          }
        </div>
      }
    </div>
  </section>
}

// A part that the family has moved on from is over, however the rest of its visit goes.
view Bar(stretch: Stretch, scale: Scale) {
  (visit, part) = (stretch.visit, stretch.part)
  is_last = stretch.turn == visit.moves.size
  name = visit.party.details.name
  tense = if is_last { tense_of(desk.day, visit.party.ticket) } else { Tense.past }
  is_cut = is_last and visit.ending.is_shortening()
  remark = if is_cut { ", shortened" } else if is_last { "" } else { ", then moved" }
  summary = "{name}, {time(part.started)} to {time(part.ended)}{remark}"

  <span
    class="bar {tense.name}"
    class.cut={is_cut}
    style.left="{scale.offset(part.started)}%"
    style.width="{scale.percent(part.ended - part.started)}%"
    role="img"
    aria-label={summary}
    data-tip={summary}
  >
    {name}
  </span>
}
