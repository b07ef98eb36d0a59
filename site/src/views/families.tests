import test_tabs { css, open_tab, role, wait }
import ./driver { add_party, open_busy_room, open_own_room, seat_party }

with test_tabs

test "the register lists who is owed the most first, with the total" {
  tab = open_busy_room()
  tab.click("Families")
  owed = tab.texts(css(".owed")).filter(it => it != "–")
  expect owed == ["25 min", "25 min", "25 min", "23 min", "23 min", "18 min", "13 min", "10 min"]
  expect tab.texts(css(".total")) == ["The room owes 2 h 42 min to 8 families."]
  expect tab.texts(css("tbody tr:has([aria-label='Erase Llewellyn']) .past-visit")) == ["60", "37"]
}

test "erasing a family asks first, and is refused while it's on the board" {
  tab = open_busy_room()
  tab.click("Families")
  tab.click("Erase Price")
  tab.click(css("dialog button.danger"))
  expect tab.has_text(css(".toast"), "That family is on the day's board.")
  tab.click("Erase Whitlock")
  tab.click("Cancel")
  expect tab.texts(css(".family")).has("Whitlock")
  tab.click("Erase Whitlock")
  tab.click(css("dialog button.danger"))
  expect not tab.texts(css(".family")).has("Whitlock")
}

test "a new room has an empty register and record" {
  tab = open_tab("/")
  tab.click("Use my own room")
  tab.click("Families")
  expect tab.is_visible("A family is listed here once its first visit is over.")
  tab.click("Record")
  expect tab.is_visible("Nothing has happened yet.")
}

test "the keyboard can find out when and how a family's recent visits ended" {
  tab = open_busy_room()
  tab.click("Families")
  tab.focus("Erase Llewellyn")
  tab.press("shift+tab")
  wait(1s)
  expect tab.texts(role(:tooltip))
    == ["Jan 2, 2027: Full visit, 1 h · Jan 9, 2027: Shortened, 37 min"]
}

// An older build saved this on a day that's still open. O'Neil is owed an hour from the week
// before.
const old_spellings: Str = embed "../rules/old_saves/old_spellings.json"

test "a family keeps its minutes when a tablet curls its apostrophe" {
  tab = open_own_room()
  tab.store(:unsent, "room", old_spellings)
  for label in ["Close the day", "Close it", "Open the day"] { tab.click(label) }
  seat_party(tab, "o’neil")
  tab.click("o’neil")
  expect tab.texts(css(".slip h3")) == ["Your visit is due to end at 10:30."]
  tab.close()
  wait(90m)

  later = open_tab("/")
  later.click("Finish o’neil")
  later.click("Families")
  expect later.texts(css(".family")).filter(name => name.ends_with("eil")) == ["o’neil"]
  row = "tbody tr:has([aria-label='Erase o’neil'])"
  expect later.texts(css("{row} .owed, {row} .past-visit")) == ["30 min", "0", "90"]
}

test "a doubled space doesn't make another family, but a missing apostrophe does" {
  tab = open_own_room()
  for name in ["O'Neil", "ONeil", "De Souza", "De  Souza"] { add_party(tab, name) }
  expect tab.is_visible("That family is already here today.")
  expect tab.texts(css(".waiting .name")) == ["O'Neil", "ONeil", "De Souza"]
}
