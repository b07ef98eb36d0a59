// The room's tables, each with its seats and what it offers.
import icons { Icon }
import ../desk
import ../rules/party { Headcount, Need, max_seats }
import ../rules/table { Table, name, title }
import ./form_parts { NeedChoices }

pub view TableSetup() {
  tables = desk.day.tables

  <section class="panel">
    <div class="heading">
      <h2>"Tables"</h2>
      <div class="row">
        <button on.click={desk.attempt(:add_table)}><Icon name={icons.plus}/>"Add a table"</button>
        <button on.click={desk.attempt(:remove_last_table)}>"Remove table {tables.size}"</button>
      </div>
    </div>
    <p class="muted">
      "Count the seats for visitors, and not the one for the person they've come to see."
    </p>
    <ul class="bare setups">
      for position, it in tables key position { <Setup position={position} current={it}/> }
    </ul>
  </section>
}

view Setup(position: Size, current: Table) {
  fn refit(seats: Int, features: List<Need>) {
    desk.attempt(:refit_table(position, Headcount.of(seats) else return, features))
  }

  <li class="setup">
    <div class="row">
      <strong>{title(position)}</strong>
      <button
        class="small icon end"
        aria-label="One seat fewer at {name(position)}"
        disabled={current.seats == 1}
        on.click={refit(current.seats - 1, current.features)}
      >
        <Icon name={icons.minus}/>
      </button>
      <span class="seats">{current.seats.with_noun("seat", "seats")}</span>
      <button
        class="small icon"
        aria-label="One more seat at {name(position)}"
        disabled={current.seats == max_seats}
        on.click={refit(current.seats + 1, current.features)}
      >
        <Icon name={icons.plus}/>
      </button>
    </div>
    <NeedChoices
      legend="{title(position)} offers"
      needs={current.features}
      on.change={refit(current.seats, value)}
    />
  </li>
}
