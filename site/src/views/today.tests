import test_tabs { BrowserTab, css, open_tab, wait }
import ../rules/board_fixtures { open_board }
import ./driver { add_party, open_own_room, store_room, today }

with test_tabs

// A test's clock can't be put back, so the day is opened in its future.
fn room_put_back_an_hour() -> BrowserTab {
  tab = open_own_room()
  store_room(tab, open_board(date: today(), opens: 10 * 60))
  tab
}

test "Today warns while the device's clock is behind the board's, and until it catches up" {
  tab = room_put_back_an_hour()
  warning = "The board's time is 10:00, but this device's is 09:00. Visits aren't being timed until the device catches up."
  expect tab.texts(css(".clock-behind")) == [warning]
  tab.reload()
  expect tab.texts(css(".clock-behind")) == [warning]
  wait(59m + 30s)
  expect tab.texts(css(".clock-behind")) == [warning.replace("09:00", "09:59")]
  wait(32s)
  expect tab.count(css(".clock-behind")) == 0
}

test "whatever the two clocks say, an open day keeps the device's time or Today says why not" {
  tab = open_own_room()
  for days_ahead in -1..=1 {
    for opened in [0, 8 * 60 + 59, 9 * 60, 9 * 60 + 1, 15 * 60] {
      store_room(tab, open_board(date: today(days_ahead: days_ahead), opens: opened))
      is_behind = days_ahead > 0 or (days_ahead == 0 and opened > 9 * 60)
      expect tab.count(css(".clock-behind")) == if is_behind { 1 } else { 0 }
      expect tab.count(css(".stale")) == days_ahead.abs()
      if not is_behind { continue }
      for shown in [clock.time(opened), "09:00"] {
        expect tab.has_text(css(".clock-behind"), shown)
      }
    }
  }
}

// A window only reads the device's clock once a second.
test "a change just as the minute turns isn't taken for a clock that was put back" {
  wait(300ms)
  (desk, other) = (open_own_room(), open_tab("/"))
  wait(57s + 900ms)
  expect desk.texts(css(".clock time")) == ["09:00"]
  for quarter in 0..10 {
    wait(250ms)
    add_party(desk, "Family {quarter}")
    expect desk.count(css(".clock-behind")) == 0 and other.count(css(".clock-behind")) == 0
  }

  expect desk.texts(css(".clock time")) == ["09:01"]
}

test "a day that's closed and opened again follows the corrected clock" {
  tab = room_put_back_an_hour()
  wait(1m + 1s)
  expect tab.count(css(".clock-behind")) == 1
  for label in ["Close the day", "Open the day"] {
    tab.click(label)
    expect tab.count(css(".clock-behind")) == 0
  }

  add_party(tab, "Bell", last_bus: "10:20")
  expect tab.texts(css(".waiting .name")) == ["Bell"]
}

test "the practice day has its own clock, and never warns of the device's" {
  tab = room_put_back_an_hour()
  expect tab.count(css(".clock-behind")) == 1
  tab.click("Go to the practice day")
  expect tab.texts(css(".clock time")) == ["14:14"] and tab.count(css(".clock-behind")) == 0
}
