// A board for a crowded prison visiting room. The rules are in rules/, the state is in desk.stet,
// and each part of the screen is in views/.
import icons { Icon }
import locale
import widgets/dialog
import widgets/toasts
import widgets/tooltips
import ./desk
import ./rules/clock
import ./views/practice_bar { PracticeBar }
import ./views/today { Today }

view Page() {
  <header class="masthead">
    <h1><img src="/icon.svg" alt=""/>"Visiting Room"</h1>
    <p class="clock">
      <small>{locale.date(desk.board.date, :full)}</small>
      <time>{clock.time(desk.day.now)}</time>
    </p>
    <button class="ghost" disabled={not desk.can_undo} on.click={desk.undo_last()}>
      <Icon name={icons.undo_2}/>"Undo"
    </button>
  </header>
  <PracticeBar/>
  <main><Today/></main>
  <dialog.ConfirmDialog/>
  <toasts.ToastList/>
  <tooltips.Tooltips/>
}
