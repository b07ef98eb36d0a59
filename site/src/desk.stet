// The page's state. Views read it from here, and change it only through the functions here. There
// are two boards, which are saved apart: the real room's, and one to practise on.
import storage
import extra/undo
import widgets/dialog
import widgets/toasts
import ./rules/advice
import ./rules/board { Board, Change, read }
import ./rules/look_ahead { look_ahead_of }
import ./rules/practice
import ./rules/refusal { Refusal }
import ./rules/visit { Outcome }
import ./wall_clock

const playing_minute = 500ms

pub var is_playing = false
var history = undo.History<Board>.new(max_steps: 50)

// Undo would erase another tab's work, so it stops at any change from there.
live practising = storage.slot("practising", true, on.outside_change: forget_steps())

live practice_room = storage.slot(
  "practice",
  practice.first_board(),
  from_text: read,
  on.outside_change: forget_steps(),
)

live real_room = storage.slot(
  "room",
  practice.empty_room(wall_clock.shown.date),
  from_text: read,
  area: :unsent,
  on.outside_change: follow_other_tab(),
)

// A locked window remembers, until it's closed, whether it was locked on the practice board.
live locked_on_practice = storage.slot("locked-on-practice", false, area: :session)

pub live is_locked = @locked_on_practice.found is not none
pub live is_practice = @locked_on_practice.found else @practising.value

pub live board = if @is_practice {
  @practice_room.value
} else {
  at_wall_time(@real_room.value, wall_clock.shown)
}

pub live day = @board.day
pub live steps = advice.steps(@day)
pub live forecast = advice.forecast(@day)
pub live look_ahead = look_ahead_of(@day)
pub live can_undo = @history.can_undo()
pub live is_unreadable = not @is_practice and @real_room.is_unreadable

fn at_wall_time(take room: Board, wall: wall_clock.WallTime) -> Board {
  room.catch_up(wall.date, wall.minute)
  room
}

fn forget_steps() {
  @history.clear()
  @is_playing = false
}

// Its change may be from a minute that this tab hasn't shown yet, which would look as if the clock
// had been put back.
fn follow_other_tab() {
  forget_steps()
  wall_clock.refresh()
}

pub fn set_practice(is_wanted: Bool) {
  forget_steps()
  @practising.set(is_wanted)
}

pub fn lock_window() {
  forget_steps()
  @locked_on_practice.set(@is_practice)
}

// Makes a change, as one step for Undo.
pub fn apply(change: Change) fails Refusal {
  before = copy @board
  if @is_practice {
    @practice_room.change(it => it.apply(change))
  } else {
    wall_clock.refresh()
    wall = wall_clock.shown
    @real_room.change(it => {
      it.catch_up(wall.date, wall.minute)
      it.apply(change)
    })
  }

  @history.record(before)
  announce_reprieves()
}

// Makes a change, and tells the coordinator if it's refused.
pub fn attempt(change: Change) {
  apply(change) catch refusal { toasts.show(refusal.message, kind: :error) }
}

// Asks first. Another tab may switch boards meanwhile, and then the answer was about the other one.
pub action attempt_if_sure(change: Change, question: Text, detail: Text, accept: Text) {
  skip if running

  was_practice = @is_practice
  is_sure = await dialog.confirm(question, detail: detail, accept: accept, is_destructive: true)
  if is_sure and was_practice == @is_practice { attempt(change) }
}

// These follow from other changes, so the coordinator might not notice that there's news to give.
fn announce_reprieves() {
  for entry in reverse @board.record {
    if entry.topic != :reprieve { return }
    toasts.show(
      "Tell {entry.family} that they may stay. The table is no longer needed.",
      duration: 20s,
    )
  }
}

fn save(room: Board) {
  @is_playing = false
  if @is_practice { @practice_room.set(room) } else { @real_room.set(room) }
}

// Puts a whole board in place of the one that's showing, as one step for Undo.
pub fn replace_board(room: Board) {
  @history.record(@board)
  save(room)
}

pub fn undo_last() {
  var restored = copy @board
  if not @history.undo(edit restored) { return }
  if up_to_date(@board).loses_time_in(up_to_date(restored)) {
    // The step is put back, so that a refusal changes nothing.
    @history.redo(edit restored)
    toasts.show(Refusal.time_had.message, kind: :error)
  } else {
    save(restored)
  }
}

fn up_to_date(take room: Board) -> Board {
  if @is_practice { room } else { at_wall_time(room, wall_clock.now()) }
}

// Returns how the party's day ended, or how it's expected to. The forecast leaves out one that gave
// up, if its family is back.
pub fn outcome_of(ticket: Int) -> Outcome? {
  @forecast.first_where(outcome => outcome.party.ticket == ticket)
    else @day.outcomes.first_where(outcome => outcome.party.ticket == ticket)
}

// Moves the practice clock on. Families arrive, and the rest is left to the coordinator.
pub fn skip(minutes: Int) {
  @history.record(@board)
  @practice_room.change(it => {
    for _ in 0..minutes { practice.pass_minute(edit it) }
  })
}

pub fn set_playing(is_wanted: Bool) {
  if is_wanted { @history.record(@board) }
  @is_playing = is_wanted
}

task play {
  run while @is_playing

  while @board.is_open {
    @practice_room.change(it => practice.run_minute(edit it)) catch refusal {
      toasts.show(refusal.message, kind: :error)
      break
    }

    await sleep(playing_minute)
  }

  @is_playing = false
}
