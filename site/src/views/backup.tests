import test_tabs { css, open_tab }
import ./driver { add_party, open_own_room }

with test_tabs

test "a backup brings the room back in another browser" {
  tab = open_own_room()
  add_party(tab, "Ames")
  tab.click("Ames")
  tab.click("They gave up waiting")
  tab.click("Rules")
  tab.click("Download a backup")

  other = open_tab("/", browser: "spare")
  other.click("Use my own room")
  other.click("Rules")
  other.add_file("room.json", "application/json", tab.downloads()[0].body)
  other.type(css("input[type=file]"), "room.json")
  other.click("Restore")
  other.click("Families")
  expect other.texts(css(".total")) == ["The room owes 1 h to 1 family."]
}

test "a file that isn't a backup changes nothing" {
  tab = open_own_room()
  add_party(tab, "Ames")
  tab.click("Rules")
  tab.add_file("other.json", "application/json", "\{}".bytes)
  tab.type(css("input[type=file]"), "other.json")
  expect tab.has_text(css(".toast"), "That isn't a backup of this board")
  tab.click("Today")
  expect tab.texts(css(".waiting .name")) == ["Ames"]
}
