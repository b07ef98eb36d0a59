// What a coordinator does again and again, for the page tests.
import test_tabs { BrowserTab, css, open_tab }

pub fn add_party(tab: BrowserTab, name: Str, size: Int = 2, journey: Int = 30, last_bus: Str = "") {
  tab.click("New arrival")
  tab.type("Family name", name)
  tab.type("People", "{size}")
  tab.type("Journey, in minutes", "{journey}")
  tab.type("Last bus, if any", last_bus)
  tab.click("Add to the queue")
}

// Opens a real day, with no families yet. A test's clock starts at 09:00.
pub fn open_own_room() -> BrowserTab {
  tab = open_tab("/")
  tab.click("Use my own room")
  tab.click("Open the day")
  tab
}

// Enters a party, checks it, and gives it the table that's advised.
pub fn seat_party(tab: BrowserTab, name: Str) {
  add_party(tab, name)
  tab.click("Check {name}")
  tab.click(css(".step button.primary"))
}

// Opens a waiting party's dialog, and presses one of its buttons.
pub fn choose_for(tab: BrowserTab, name: Str, choice: Str) {
  tab.click(css(".waiting .party-button", text: name))
  tab.click(choice)
}

pub const longest_wait = "Longest wait A visit may be shortened for a party that would wait longer."

pub fn set_longest_wait(tab: BrowserTab, minutes: Int) {
  tab.click("Rules")
  tab.type(longest_wait, "{minutes}")
  tab.click("Save the times")
}
