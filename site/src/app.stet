// A board for a crowded prison visiting room. The rules are in rules/, the state is in desk.stet,
// and each part of the screen is in views/.
import icons { Icon }
import json { Json }
import locale
import storage
import widgets/dialog
import widgets/tabs
import widgets/toasts
import widgets/tooltips
import ./desk
import ./rules/clock
import ./views/families { Families }
import ./views/practice_bar { PracticeBar, PracticeControls }
import ./views/record { Record }
import ./views/room_rules { RoomRules }
import ./views/today { Today }
import ./views/wall_screen { Wall, WallScreen }
import ./wall_clock

table Screen | label: Str {
  today      | "Today"
  wall       | "Wall screen"
  families   | "Families"
  record     | "Record"
  rules      | "Rules"
}

Screen is Json

view Page() {
  if desk.is_locked { <LockedWall/> } else { <Desk/> }
}

// Anyone may see this or touch it, so it has no controls, and none of the desk's dialogs or
// notices.
view LockedWall() {
  <header class="masthead"><DateAndTime/></header>
  if desk.is_practice { <PracticeBar/> }
  <main><Wall/></main>
}

view Desk() {
  // A window keeps its screen, or a reload would put families' names on the wall.
  live screen = storage.slot("screen", Screen.today, area: :session)

  <header class="masthead">
    <h1><img src="/icon.svg" alt=""/>"Visiting Room"</h1>
    <tabs.Tabs
      id="screens"
      aria-label="Screens"
      items={Screen.all}
      selected={@screen.value}
      on.select={@screen.set(value)}
    >
      view label(item) { {item.label} }
    </tabs.Tabs>
    <DateAndTime/>
    <button class="ghost" disabled={not desk.can_undo} on.click={desk.undo_last()}>
      <Icon name={icons.undo_2}/>"Undo"
    </button>
  </header>
  if desk.is_practice { <PracticeBar><PracticeControls/></PracticeBar> }

  // The key closes any form that was open, if another tab switches to the other board.
  <main key={desk.is_practice}>
    if desk.is_unreadable {
      <p class="alert danger" role="alert">
        "What this browser had saved can't be read, so the room is shown empty."
      </p>
    }
    <tabs.Panel id="screens">
      match @screen.value {
        :today => <Today/>
        :wall => <WallScreen/>
        :families => <Families/>
        :record => <Record/>
        :rules => <RoomRules/>
      }
    </tabs.Panel>
  </main>
  if not desk.is_practice {
    <footer>
      "Everything is kept in this browser, and nothing is sent anywhere. "
      <button class="link" on.click={desk.set_practice(true)}>"Go to the practice day"</button>
    </footer>
  }
  <dialog.ConfirmDialog/>
  <toasts.ToastList/>
  <tooltips.Tooltips/>
}

view DateAndTime() {
  live now = if desk.is_practice {
    wall_clock.WallTime { date: desk.board.date, minute: desk.day.now }
  } else {
    wall_clock.shown
  }

  <p class="clock">
    <small>{locale.date(@now.date, :full)}</small>
    <time>{clock.time(@now.minute)}</time>
  </p>
}
