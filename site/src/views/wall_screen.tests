import sim { always }
import test_tabs { BrowserTab, css, open_tab, wait }
import ./driver { add_party, choose_for, open_busy_room, open_own_room, store_busy_room }

with test_tabs

test "the wall follows the desk's window, soonest first, and names nobody" {
  wall = open_busy_room()
  wall.click("Wall screen")
  expect wall.texts(css(".call .ticket")) == ["10", "13", "14", "15", "12"]
  expect wall.texts(css(".call strong"))
    == ["About 14:00", "About 14:01", "About 14:04", "About 14:09", "About 14:21"]
  expect wall.texts(css(".call small")) == ["Table 1", "Table 3", "Table 7", "Table 8", "Table 4"]

  wall.reload()
  coordinator = open_tab("/")
  coordinator.click("+1 min")
  coordinator.click("Finish Rahman")
  expect wall.texts(css(".ready .ticket")) == ["10"]
  expect coordinator.screen().contains("Nguyen") and not wall.screen().contains("Nguyen")
}

test "a party is called to its empty table, and not to one that's still to be cleared" {
  tab = open_own_room()
  add_party(tab, "Ames")
  tab.click("Check Ames")
  tab.click("Seat Ames at table 2")
  wait(61m)
  add_party(tab, "Bell")
  tab.click("Check Bell")
  expect tab.texts(css(".step button")) == ["Finish Ames", "Seat Bell at table 7"]
  queued = tab.texts(css(".expected"))
  tab.click("Wall screen")
  expect tab.texts(css(".call")) == ["2 Ready now Table 7"] and queued == ["Table 7, now"]
}

const controls = "a, button, input, select, summary, textarea, [role=tab], [tabindex]"

test "a locked wall keeps to the real room while the desk practises" {
  coordinator = open_own_room()
  add_party(coordinator, "Ames")
  coordinator.click("Check Ames")
  wall = open_busy_room()
  wall.click("Wall screen")
  wall.click("Lock this window")
  expect wall.texts(css(".call")) == ["1 Ready now Table 2"]

  coordinator.click("Go to the practice day")
  for _ in 0..2 {
    expect wall.texts(css(".call")) == ["1 Ready now Table 2"] and wall.count(css(controls)) == 0
    wall.reload()
  }

  coordinator.click("Use my own room")
  coordinator.click("Seat Ames at table 2")
  expect wall.is_visible("Nobody is waiting.")
  wall.close()
  expect open_tab("/").is_visible("Undo")
}

const all_that_a_wall_says = """
  Your table Nobody is waiting. The visiting room is closed. Ready now About Table Please ask At the desk
  Times are estimates. Nobody can take your table in your first h h, min, and if your visit is shortened,
  the minutes are carried forward. A practice day. The families are made up, and you move the clock.
  Saturday, January Monday, March
  """

// Lists the words on the page that are neither numbers nor the wall's own.
fn stray_words(wall: BrowserTab) -> List<Text> {
  known = all_that_a_wall_says.words().list()
  var stray = List<Text>()
  for word in wall.texts(css("body"))[0].words() {
    if not word[0].is_digit() and not known.has(word) { stray.push(word) }
  }

  stray
}

test "whatever the desk does, a locked window has no names or controls, and keeps its board" {
  set_time_limit(120s)
  is_practice = each(false, true)
  wall = open_own_room()
  add_party(wall, "Ames")

  // This leaves a notice with a name in it on the screen.
  store_busy_room(wall)
  wall.click("Go to the practice day")
  choose_for(wall, "Gallagher", "They gave up waiting")
  if not is_practice { wall.click("Use my own room") }
  wall.click("Wall screen")
  expect stray_words(wall).has("Santos") and wall.count(css(controls)) > 0
  wall.click("Lock this window")

  coordinator = open_tab("/")
  always(
    () => stray_words(wall).is_empty()
      and wall.count(css(controls)) == 0
      and wall.is_visible("A practice day.") == is_practice,
    () => {
      coordinator.click(if is_practice { "Use my own room" } else { "Go to the practice day" })
      coordinator.run_random_steps(20)
      wall.reload()
    },
  )
}

test "locking a window stops the practice day that it was running, and the desk moves it on" {
  wall = open_busy_room()
  wall.click("Wall screen")
  wall.click("Watch it run")
  wall.click("Lock this window")
  wait(5s)
  expect wall.texts(css(".clock time")) == ["14:00"]
  open_tab("/").click("+5 min")
  expect wall.texts(css(".clock time")) == ["14:05"]
}

test "a window is locked even if the browser's storage is full" {
  wall = open_own_room()
  wall.click("Wall screen")
  wall.set_storage_full(true)
  wall.click("Lock this window")
  expect wall.is_visible("Nobody is waiting.") and not wall.is_visible("Families")
}
