// The screen where the room states its rules and describes its tables.
import time { TimeOfDay }
import extra/sortable { Sortable }
import widgets/toasts
import ../desk
import ../rules/policy { Allowance, LongestWait, MakeUp, Policy, Priority, VisitLength }
import ./backup { Backup }
import ./form_parts { minute_of, time_of }
import ./table_setup { TableSetup }

pub view RoomRules() {
  // The form starts over when its own figures change, as at Undo, but not when the priorities do.
  live timings = Policy { ..desk.day.policy, priorities: Priority.all }

  <div class="rules">
    <div class="stack"><Promises/><Priorities/></div>
    <Timings key={@timings} policy={@timings}/>
    <div class="whole-width"><TableSetup/></div>
    if not desk.is_practice { <div class="whole-width"><Backup/></div> }
  </div>
}

view Promises() {
  <section class="panel stack promises">
    <h2>"What never changes"</h2>
    <ol>
      <li>"Nobody is asked to finish before their guaranteed minutes are up."</li>
      <li>
        "Nobody is asked to finish unless a party that can't wait can use their table, and would sit down sooner or faces no visit. Nor is anyone asked if that would leave another party with no visit."
      </li>
      <li>"A family that was shortened last time is asked only when no other is eligible."</li>
      <li>"A table never has more visitors than seats."</li>
      <li>"Lost minutes are carried forward, and are guaranteed when they're made up."</li>
    </ol>
  </section>
}

view Priorities() {
  fn reorder(move: sortable.Move<Priority>) {
    var priorities = desk.day.policy.priorities
    move.apply(edit priorities, priority => priority)
    desk.attempt(:set_policy(Policy { ..desk.day.policy, priorities }))
  }

  <section class="panel stack">
    <hgroup>
      <h2>"Who is spared first"</h2>
      <p>
        "The top one decides, and each of the others breaks a tie. Drag them into your room's order."
      </p>
    </hgroup>
    <Sortable
      items={desk.day.policy.priorities}
      id={priority => priority}
      name={priority => "{priority.label}"}
      label="Priorities"
      on.move={reorder(value)}
    >
      view row(priority) {
        <div class="priority">
          <strong>{priority.label}</strong><small class="muted">{priority.detail}</small>
        </div>
      }
    </Sortable>
  </section>
}

view Timings(policy: Policy) {
  var closes: TimeOfDay? = time_of(policy.closes)
  var visit: VisitLength? = policy.visit
  var guaranteed: VisitLength? = policy.guaranteed
  var make_up: MakeUp? = policy.make_up
  var goodbye: Allowance? = policy.goodbye
  var patience: Allowance? = policy.patience
  var walk: Allowance? = policy.walk
  var longest_wait: LongestWait? = policy.longest_wait
  var problem: Text? = none

  // Returns none if a field is blank, or if the guarantee is longer than the visit.
  fn entered() -> Policy? {
    if try @guaranteed > try @visit { return none }
    Policy {
      closes: minute_of(try @closes),
      visit: try @visit,
      guaranteed: try @guaranteed,
      make_up: try @make_up,
      goodbye: try @goodbye,
      patience: try @patience,
      walk: try @walk,
      longest_wait: try @longest_wait,
      priorities: desk.day.policy.priorities,
    }
  }

  fn save() {
    changed = entered() else {
      @problem = "Fill in every field, and guarantee no more than a full visit."
      return
    }

    if changed != desk.day.policy { desk.attempt(:set_policy(changed)) }
    toasts.show("The times are saved.", kind: :success)
  }

  <form class="panel" on.submit={save()} on.input={@problem = none}>
    <hgroup>
      <h2>"Times"</h2>
      <p>
        "Lengths are in minutes. A family that's already seated keeps the length and the guarantee that it was given."
      </p>
    </hgroup>
    <div class="times">
      <label>
        "Full visit"
        <input inputmode="numeric" value={edit @visit}/>
        <small>"What every family should get."</small>
      </label>
      <label>
        "Guaranteed"
        <input inputmode="numeric" value={edit @guaranteed}/>
        <small>"No visit is shortened before this."</small>
      </label>
      <label>
        "Most made up at once"
        <input inputmode="numeric" value={edit @make_up}/>
        <small>"The rest stays owed."</small>
      </label>
      <label>
        "Goodbyes"
        <input inputmode="numeric" value={edit @goodbye}/>
        <small>"The notice that a family is given."</small>
      </label>
      <label>
        "Worth waiting"
        <input inputmode="numeric" value={edit @patience}/>
        <small>"A table that's due free this soon is waited for."</small>
      </label>
      <label>
        "Walk to the bus"
        <input inputmode="numeric" value={edit @walk}/>
        <small>"From the table to the stop."</small>
      </label>
      <label>
        "Longest wait"
        <input inputmode="numeric" value={edit @longest_wait}/>
        <small>"A visit may be shortened for a party that would wait longer."</small>
      </label>
      <label>"Closing time" <input type="time" value={edit @closes}/></label>
    </div>
    if @problem is some(message) { <p class="alert danger" role="alert">{message}</p> }
    <footer><button class="primary">"Save the times"</button></footer>
  </form>
}
