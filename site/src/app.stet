// A board for a crowded prison visiting room. The rules are in rules/, the state is in desk.stet,
// and each part of the screen is in views/.
import locale
import ./desk
import ./rules/clock
import ./views/floor { Floor }

view Page() {
  <header class="masthead">
    <h1><img src="/icon.svg" alt=""/>"Visiting Room"</h1>
    <p class="clock">
      <small>{locale.date(desk.board.date, :full)}</small>
      <time>{clock.time(desk.day.now)}</time>
    </p>
  </header>
  <main><Floor/></main>
}
