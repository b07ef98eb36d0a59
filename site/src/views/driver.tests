// What a coordinator does again and again, for the page tests.
import test_tabs { BrowserTab, open_tab }

pub fn add_party(tab: BrowserTab, name: Str, size: Int = 2, journey: Int = 30, last_bus: Str = "") {
  tab.click("New arrival")
  tab.type("Family name", name)
  tab.type("People", "{size}")
  tab.type("Journey, in minutes", "{journey}")
  tab.type("Last bus, if any", last_bus)
  tab.click("Add to the queue")
}

// Opens a real day, with no families yet. A test's clock starts at 09:00.
pub fn open_own_room() -> BrowserTab {
  tab = open_tab("/")
  tab.click("Use my own room")
  tab.click("Open the day")
  tab
}
