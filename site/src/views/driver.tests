// What a coordinator does again and again, for the page tests.
import json
import test_tabs { BrowserTab, css, open_blank_tab, open_tab }
import time
import ../rules/board { Board }
import ../rules/clock
import ../rules/party { Headcount }
import ../rules/policy { Policy }
import ../rules/table { Table }

pub fn add_party(tab: BrowserTab, name: Str, size: Int = 2, journey: Int = 30, last_bus: Str = "") {
  tab.click("New arrival")
  tab.type("Family name", name)
  tab.type("People", "{size}")
  tab.type("Journey, in minutes", "{journey}")
  tab.type("Last bus, if any", last_bus)
  tab.click("Add to the queue")
}

// The practice board at 13:59, as the build before Longest wait saved it, less its record.
const old_practice: Str = embed "../rules/old_saves/old_practice.json"

// Gives that board a longest wait of 0, under which it goes on just as it did in that build.
pub fn store_busy_room(tab: BrowserTab) {
  tab.store(:local, "practice", old_practice.replace(`"walk":15`, `"walk":15,"longest_wait":0`))
}

pub fn open_busy_room() -> BrowserTab {
  tab = open_blank_tab()
  store_busy_room(tab)
  tab.visit("/")
  tab
}

// Opens a real day, with no families yet. A test's clock starts at 09:00.
pub fn open_own_room() -> BrowserTab {
  tab = open_tab("/")
  tab.click("Use my own room")
  tab.click("Open the day")
  tab
}

// Opens a real day in a small room, in which Ames sits down at table 1 at 09:00.
pub fn open_room_with_ames(policy: Policy = Policy {}, seats: List<Headcount> = [4]) -> BrowserTab {
  tab = open_tab("/")
  tab.click("Use my own room")
  tables = seats.map(count => Table(count))
  tab.store(:unsent, "room", json.encode(Board(time.date(Clock.now()), policy, tables)))
  tab.type("The room closes at", clock.time(policy.closes))
  tab.click("Open the day")
  seat_party(tab, "Ames")
  tab
}

pub fn queue_party(tab: BrowserTab, name: Str, last_bus: Str = "") {
  add_party(tab, name, last_bus: last_bus)
  tab.click("Check {name}")
}

// Enters a party, checks it, and gives it the table that's advised.
pub fn seat_party(tab: BrowserTab, name: Str) {
  add_party(tab, name)
  tab.click("Check {name}")
  tab.click(css(".step button.primary"))
}

// Opens a waiting party's dialog, and presses one of its buttons.
pub fn choose_for(tab: BrowserTab, name: Str, choice: Str) {
  tab.click(css(".waiting .party-button", text: name))
  tab.click(choice)
}

pub const longest_wait = "Longest wait A visit may be shortened for a party that would wait longer."

pub fn set_longest_wait(tab: BrowserTab, minutes: Int) {
  tab.click("Rules")
  tab.type(longest_wait, "{minutes}")
  tab.click("Save the times")
}
