// The form for a new arrival, and for correcting a party's details.
import locale
import text_search
import time { TimeOfDay }
import widgets/combobox
import widgets/dialog
import ../desk
import ../rules/party { Details, Headcount, Journey, Need, Party }
import ../rules/register
import ./form_parts { NeedChoices, minute_of, time_of }
import ./tags { HistoryTags }

const max_suggestions = 6

pub view PartyForm(party: Party? = none, on.close) {
  var name = party?.details.name else ""
  var size: Headcount? = party?.details.size
  var journey: Journey? = party?.details.journey
  var needs = party?.details.needs else List<Need>()
  var last_bus: TimeOfDay? = party?.details.last_bus.map(time_of)
  var problem: Text? = none

  // What the coordinator has entered is about today, so last time's details never replace it.
  var is_size_entered = party is not none
  var is_journey_entered = party is not none
  var are_needs_entered = party is not none

  live background = desk.board.background_of(@name)
  live is_seated = party is some(it) and desk.day.table_of(it.ticket) is not none
  live has_table = desk.day.tables.any(table => table.suits(Details {
    name: "",
    size: @size else 1,
    needs: @needs,
  }))

  // The bus is left out, since an old time would quietly cut the visit short.
  fn fill_in(known_name: Str) {
    @name = known_name
    family = desk.board.register.families.get(desk.board.family_of(known_name)) else return
    if not @is_size_entered { @size = family.details.size }
    if not @is_journey_entered { @journey = family.details.journey }
    if not @are_needs_entered { @needs = family.details.needs }
  }

  fn submit() {
    (some(people), some(minutes)) = (@size, @journey) else {
      @problem = "Enter how many people there are, and how long their journey is."
      return
    }

    details = Details {
      name: @name,
      size: people,
      needs: @needs,
      journey: minutes,
      last_bus: @last_bus.map(minute_of),
    }

    desk.apply(
      if party is some(it) { :amend(it.ticket, details) } else { :arrive(details) }
    ) catch refusal {
      @problem = refusal.message
      return
    }

    on.close()
  }

  <dialog.AlertDialog aria-labelledby="party-form-title" on.close={on.close()}>
    <form on.submit={submit()} on.input={@problem = none}>
      <h2 id="party-form-title">
        if party is none { "New arrival" } else { "Change details" }
      </h2>
      <label>
        "Family name"
        <combobox.Combobox
          text={@name}
          options={suggestions(desk.board.register, if @is_seated { "" } else { @name })}
          no_options=""
          maxlength="40"
          readonly={@is_seated}
          autofocus
          on.input={@name = value}
          on.pick={fill_in(value)}
        >
          view row(suggestion) { {suggestion} }
        </combobox.Combobox>
      </label>
      <div class="tags recognition">
        if desk.board.register.families.has(@background.family_key) {
          <span class="tag teal">"Has been before"</span>
          <HistoryTags history={@background.history}/>
        } else {
          <small class="muted">"If two families share a name, add an initial to one."</small>
        }
      </div>
      <div class="field-row">
        <label>
          "People"
          <input inputmode="numeric" value={edit @size} on.input={@is_size_entered = true}/>
        </label>
        <label>
          "Journey, in minutes"
          <input inputmode="numeric" value={edit @journey} on.input={@is_journey_entered = true}/>
        </label>
        <label>"Last bus, if any" <input type="time" value={edit @last_bus}/></label>
      </div>
      <NeedChoices
        legend="Access needs"
        needs={@needs}
        on.change={(@needs, @are_needs_entered) = (value, true)}
      />
      if not @has_table {
        <p class="alert warning">"No table in the room suits this party."</p>
      }
      if @problem is some(message) { <p class="alert danger" role="alert">{message}</p> }
      <footer>
        <button type="button" on.click={on.close()}>"Cancel"</button>
        <button class="primary">
          if party is none { "Add to the queue" } else { "Save" }
        </button>
      </footer>
    </form>
  </dialog.AlertDialog>
}

fn suggestions(known: register.Register, typed: Str) -> List<Text> {
  var names = known.families.values().map(family => family.details.name)
  wanted = register.plain(typed)
  names.retain(name => not wanted.is_empty() and text_search.contains(register.plain(name), wanted))
  locale.sort_by(edit names, name => name)
  names.truncate(max_suggestions)
  names
}
