// What a coordinator does again and again, for the page tests. A test's clock starts at 09:00. To
// set up a board faster than by clicking, build it with ../rules/board_fixtures and store it.
import json
import test_tabs { BrowserTab, css, open_blank_tab, open_tab }
import time { Date }
import ../rules/board { Board }
import ../rules/clock
import ../rules/party { Need }
import ../rules/policy { Policy }
import ../rules/table { Table }

pub fn today(days_ahead: Int = 0) -> Date {
  time.date(Clock.now()).plus_days(days_ahead) else panic("the date is in range")
}

// Puts this board in place of the real room's, as another window would.
pub fn store_room(tab: BrowserTab, room: Board) { tab.store(:unsent, "room", json.encode(room)) }

// The practice board at 13:59, as the build before Longest wait saved it, less its record.
const old_practice: Str = embed "../rules/old_saves/old_practice.json"

// Gives that board a longest wait of 0, under which it goes on just as it did in that build.
pub fn store_busy_room(tab: BrowserTab) {
  tab.store(:local, "practice", old_practice.replace(`"walk":15`, `"walk":15,"longest_wait":0`))
}

pub fn open_busy_room() -> BrowserTab {
  tab = open_blank_tab()
  store_busy_room(tab)
  tab.visit("/")
  tab
}

// Opens a real day with the usual eight tables, and no families yet.
pub fn open_own_room() -> BrowserTab {
  tab = open_tab("/")
  tab.click("Use my own room")
  tab.click("Open the day")
  tab
}

// Opens a real day with just these tables, and no families yet.
pub fn open_small_room(policy: Policy = Policy {}, tables: List<Table> = [Table(4)]) -> BrowserTab {
  tab = open_tab("/")
  tab.click("Use my own room")
  store_room(tab, Board(today(), policy, tables))
  tab.type("The room closes at", clock.time(policy.closes))
  tab.click("Open the day")
  tab
}

// Opens a small room, and seats Ames at table 1.
pub fn open_room_with_ames(
  policy: Policy = Policy {},
  tables: List<Table> = [Table(4)],
  last_bus: Str = "",
) -> BrowserTab {
  tab = open_small_room(policy: policy, tables: tables)
  seat_party(tab, "Ames", last_bus: last_bus, table: 1)
  tab
}

// Enters a party, which is still to be checked.
pub fn add_party(
  tab: BrowserTab,
  name: Str,
  size: Int = 2,
  journey: Int = 30,
  needs: List<Need> = [],
  last_bus: Str = "",
) {
  tab.click("New arrival")
  tab.type("Family name", name)
  tab.type("People", "{size}")
  tab.type("Journey, in minutes", "{journey}")
  tab.type("Last bus, if any", last_bus)
  for need in needs { tab.click(need.label) }
  tab.click("Add to the queue")
}

// Enters a party, and checks it.
pub fn queue_party(
  tab: BrowserTab,
  name: Str,
  size: Int = 2,
  journey: Int = 30,
  needs: List<Need> = [],
  last_bus: Str = "",
) {
  add_party(tab, name, size: size, journey: journey, needs: needs, last_bus: last_bus)
  tab.click("Check {name}")
}

// Enters a party, checks it, and seats it at this table, or else at the one that's advised.
pub fn seat_party(tab: BrowserTab, name: Str, last_bus: Str = "", table: Int? = none) {
  queue_party(tab, name, last_bus: last_bus)
  if table is some(number) {
    choose_for(tab, name, "Seat at table {number}")
  } else {
    tab.click(css(".step button.primary"))
  }
}

// Opens a waiting or seated party's dialog, and presses one of its buttons.
pub fn choose_for(tab: BrowserTab, name: Str, choice: Str) {
  tab.click(css(".waiting .party-button, .tile .party-button", text: name))
  tab.click(choice)
}

// Corrects one field of a party's details, and closes its dialog.
pub fn change_detail(tab: BrowserTab, name: Str, field: Str, value: Str) {
  choose_for(tab, name, "Change details")
  tab.type(field, value)
  for label in ["Save", "Close"] { tab.click(label) }
}

pub const longest_wait = "Longest wait A visit may be shortened for a party that would wait longer."

// Saves one of the times under Rules, and goes back to Today.
pub fn change_time(tab: BrowserTab, field: Str, value: Str) {
  tab.click("Rules")
  tab.type(field, value)
  for label in ["Save the times", "Today"] { tab.click(label) }
}

// Returns the texts that match in a party's dialog, and closes it.
pub fn in_dialog(tab: BrowserTab, name: Str, selector: Str) -> List<Text> {
  tab.click(name)
  found = tab.texts(css("dialog {selector}"))
  tab.click("Close")
  found
}

// Returns the texts that match on another screen, and goes back to Today.
pub fn on_screen(tab: BrowserTab, screen: Str, selector: Str) -> List<Text> {
  tab.click(screen)
  found = tab.texts(css(selector))
  tab.click("Today")
  found
}
