// The page's state. Views read it from here, and change it only through the functions here.
import storage
import extra/undo
import widgets/toasts
import ./rules/advice
import ./rules/board { Board, Change }
import ./rules/practice
import ./rules/refusal { Refusal }
import ./rules/visit { Outcome }

const playing_minute = 500ms

pub var is_playing = false
var history = undo.History<Board>.new(max_steps: 50)

// Undo would erase another tab's work, so it stops at any change from there.
live practice_room =
  storage.slot("practice", practice.first_board(), on.outside_change: @history.clear())

pub live board = @practice_room.value
pub live day = @board.day
pub live steps = advice.steps(@day)
pub live forecast = advice.forecast(@day)
pub live can_undo = @history.can_undo()

// Makes a change, as one step for Undo.
pub fn apply(change: Change) fails Refusal {
  before = copy @board
  @practice_room.change(it => it.apply(change))
  @history.record(before)
  announce_reprieves()
}

// Makes a change, and tells the coordinator if it's refused.
pub fn attempt(change: Change) {
  apply(change) catch refusal { toasts.show(refusal.message, kind: :error) }
}

// These follow from other changes, so the coordinator might not notice that there's news to give.
fn announce_reprieves() {
  for entry in reverse @board.record {
    if entry.topic != :reprieve { return }
    toasts.show(
      "Tell {entry.family} that they may stay. The table is no longer needed.",
      duration: 20s,
    )
  }
}

pub fn undo_last() {
  @is_playing = false
  var restored = copy @board
  if @history.undo(edit restored) { @practice_room.set(restored) }
}

// Returns how the party's day ended, or how it's expected to.
pub fn outcome_of(ticket: Int) -> Outcome? {
  @forecast.first_where(outcome => outcome.party.ticket == ticket)
}

// Moves the practice clock on. Families arrive, and the rest is left to the coordinator.
pub fn skip(minutes: Int) {
  @history.record(@board)
  @practice_room.change(it => {
    for _ in 0..minutes { practice.pass_minute(edit it) }
  })
}

pub fn open_next_week() { attempt(practice.next_week(@board)) }

pub fn restart_practice() {
  @is_playing = false
  @history.record(@board)
  @practice_room.set(practice.first_board())
}

pub fn set_playing(is_wanted: Bool) {
  if is_wanted { @history.record(@board) }
  @is_playing = is_wanted
}

task play {
  run while @is_playing

  while @board.is_open {
    @practice_room.change(it => practice.run_minute(edit it))
    await sleep(playing_minute)
  }

  @is_playing = false
}
