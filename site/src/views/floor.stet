// The room from above, with a ring on each table for the visit that's under way.
import icons { Icon }
import ../desk
import ../rules/clock { time }
import ../rules/day { Day }
import ../rules/line_up
import ../rules/party { Need }
import ../rules/table { Table, title }
import ../rules/visit { Visit }
import ./party_dialog { PartyButton }
import ./tags { NeedIcon }

type Phase = free | guaranteed | running | proposed | leaving | over

pub view Floor() {
  live places = line_up.places(desk.day)

  <section aria-labelledby="floor-title">
    <div class="heading">
      <h2 id="floor-title">"The room"</h2>
      <p class="muted occupancy">
        "{desk.day.visits().size} of {desk.day.tables.size.with_noun("table", "tables")} in use"
      </p>
    </div>
    <ul class="bare floor">
      for position, table in desk.day.tables key position {
        next_ticket = @places.first_where(place => place.table == position)?.ticket
        <li><Tile position={position} table={table} next_ticket={next_ticket}/></li>
      }
    </ul>
    if desk.day.visits().size > 0 {
      <p class="muted hint">"The notch marks the guarantee. Choose any family to see its slip."</p>
    }
  </section>
}

fn phase_of(day: Day, visit: Visit, is_proposed: Bool) -> Phase {
  if day.now >= visit.due(day.policy) { return :over }
  if visit.notice is not none { return :leaving }
  if is_proposed { return :proposed }
  if day.now < visit.guarantee_ends() { :guaranteed } else { :running }
}

fn status(day: Day, visit: Visit, phase: Phase) -> Text {
  due = visit.due(day.policy)
  match phase {
    :guaranteed => "Guaranteed to {time(min(visit.guarantee_ends(), due))}"
    :proposed => "Next to be asked"
    :leaving => "Goodbyes to {time(due)}"
    :over => "Time is up"
    :running | :free => "Until {time(due)}"
  }
}

view Tile(position: Size, table: Table, next_ticket: Int?) {
  live is_proposed = desk.steps.any(step => step is :shorten(it) and it.table == position)
  live phase = if table.visit is some(visit) {
    phase_of(desk.day, visit, @is_proposed)
  } else {
    Phase.free
  }

  <div class="tile" data-phase={@phase.name}>
    <div class="corners">
      <span class="table-name">{title(position)}</span>
      for need in Need.all {
        if table.features.has(need) {
          <span role="img" aria-label={need.label} data-tip={need.label}>
            <NeedIcon need={need}/>
          </span>
        }
      }
    </div>
    <Drawing table={table}/>
    if table.visit is some(visit) {
      <strong class="who">
        <PartyButton party={visit.party}>{visit.party.details.name}</PartyButton>
        if visit.party.history.was_shortened_last {
          <span
            class="shield"
            role="img"
            aria-label="Shortened last time"
            data-tip="Shortened last time"
          >
            <Icon name={icons.shield_check}/>
          </span>
        }
      </strong>
      <span class="state">{status(desk.day, visit, @phase)}</span>
    } else {
      <strong class="who">"Free"</strong>
      <span class="state">{table.seats.with_noun("seat", "seats")}</span>
    }
    <small class="next">
      if next_ticket is some(ticket) and desk.day.waiting_party(ticket) is some(party) {
        "Next: {party.details.name}"
      }
    </small>
  </div>
}

view Drawing(table: Table) {
  taken = table.visit?.party.details.size else 0

  <svg viewBox="-50 -50 100 100" role="img" aria-label="{taken} of {table.seats} seats taken">
    for seat in 0..table.seats {
      <g transform="rotate({360 * seat / table.seats})">
        <rect
          class="chair"
          class.taken={seat < taken}
          x="-9"
          y="-48"
          width="18"
          height="11"
          rx="5"
        />
      </g>
    }
    <circle class="top" r="33"/>
    if table.visit is some(visit) { <Ring visit={visit}/> }
  </svg>
}

// The whole ring is the full visit, and the notch is where its guarantee ends.
view Ring(visit: Visit) {
  length = visit.full_end() - visit.started
  elapsed = (desk.day.now - visit.started).clamp(0, length)
  left = max(visit.due(desk.day.policy) - desk.day.now, 0)
  notch = 360 * (visit.guarantee_ends() - visit.started) / length

  <circle class="track" r="27"/>
  <circle
    class="elapsed"
    r="27"
    pathLength={length}
    stroke-dasharray="{elapsed} {length}"
    transform="rotate(-90)"
  />
  <line class="notch" y1="-32" y2="-22" transform="rotate({notch})"/>
  <text class="left" y="3">"{left}"</text>
  <text class="unit" y="13">"min left"</text>
}
