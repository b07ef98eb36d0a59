import test_tabs { css, open_tab, role, wait }

with test_tabs

test "the register lists who is owed the most first, with the total" {
  tab = open_tab("/")
  tab.click("Families")
  owed = tab.texts(css(".owed")).filter(it => it != "–")
  expect owed == ["25 min", "25 min", "25 min", "23 min", "23 min", "18 min", "13 min", "10 min"]
  expect tab.texts(css(".total")) == ["The room owes 2 h 42 min to 8 families."]
  expect tab.texts(css("tbody tr:has([aria-label='Erase Llewellyn']) .past-visit")) == ["60", "37"]
}

test "erasing a family asks first, and is refused while it's on the board" {
  tab = open_tab("/")
  tab.click("Families")
  tab.click("Erase Price")
  tab.click(css("dialog button.danger"))
  expect tab.has_text(css(".toast"), "That family is on the day's board.")
  tab.click("Erase Whitlock")
  tab.click("Cancel")
  expect tab.texts(css(".family")).has("Whitlock")
  tab.click("Erase Whitlock")
  tab.click(css("dialog button.danger"))
  expect not tab.texts(css(".family")).has("Whitlock")
}

test "a new room has an empty register and record" {
  tab = open_tab("/")
  tab.click("Use my own room")
  tab.click("Families")
  expect tab.is_visible("A family is listed here once its first visit is over.")
  tab.click("Record")
  expect tab.is_visible("Nothing has happened yet.")
}

test "the keyboard can find out when and how a family's recent visits ended" {
  tab = open_tab("/")
  tab.click("Families")
  tab.focus("Erase Llewellyn")
  tab.press("shift+tab")
  wait(1s)
  expect tab.texts(role(:tooltip))
    == ["Jan 2, 2027: Full visit, 1 h · Jan 9, 2027: Shortened, 37 min"]
}
