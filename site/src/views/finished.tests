import test_tabs { css, wait }
import ./driver { add_party, choose_for, open_own_room, seat_party }

with test_tabs

test "a family that gives up and comes back in vain is owed one visit" {
  second_ending = each("They gave up waiting", "Take off the board")
  tab = open_own_room()
  add_party(tab, "Ames")
  choose_for(tab, "Ames", "They gave up waiting")
  wait(5m)
  add_party(tab, "Ames")
  expect tab.texts(css(".waiting .ticket")) == ["2"]
  choose_for(tab, "Ames", second_ending)
  tab.click("Close the day")
  expect tab.texts(css(".figures dd")) == ["1", "0", "0", "1", "0", "1 h", "0 min"]
  expect tab.texts(css(".finished small")) == ["No visit"]
  tab.click("Families")
  expect tab.texts(css(".owed")) == ["1 h"]
  expect tab.attribute(css("td .tags"), "aria-label") == "Mar 1, 2027: No visit, 0 min"
}

test "a family that gives up and comes back has one usual visit, and no more that day" {
  set_time_limit(120s)
  tab = open_own_room()
  add_party(tab, "Ames")
  choose_for(tab, "Ames", "They gave up waiting")
  wait(5m)
  seat_party(tab, "Ames")
  tab.click(css(".tile .party-button"))
  expect tab.texts(css(".slip h3")) == ["Your visit is due to end at 10:05."]
  tab.click("Close")
  wait(60m)
  tab.click("Finish Ames")
  expect tab.texts(css(".finished small")) == ["Full visit"]
  tab.click("Families")
  expect tab.texts(css(".owed")) == ["–"] and tab.texts(css(".past-visit")) == ["60"]
  tab.click("Record")
  expect tab.is_visible("Ticket 1. No visit. 1 h carried forward.")
  expect tab.is_visible("Ticket 2. Full visit, after 1 h. Nothing is owed.")

  tab.click("Today")
  add_party(tab, "Ames")
  expect tab.is_visible("That family has had its visit today.")
  tab.click("Cancel")
  add_party(tab, "Bell")
  choose_for(tab, "Bell", "Change details")
  tab.type("Family name", "Ames")
  tab.click("Save")
  expect tab.is_visible("That family has had its visit today.")
  for label in ["Cancel", "Close", "Close the day", "Close it", "Open the day"] { tab.click(label) }
  add_party(tab, "Ames")
  expect tab.texts(css(".waiting .name")) == ["Ames"]
}

test "a giving up stands, and its slip opens, while the family is waiting again" {
  tab = open_own_room()
  add_party(tab, "Ames")
  choose_for(tab, "Ames", "They gave up waiting")
  tab.click("New arrival")
  tab.type("Family name", "Ames")
  expect tab.texts(css(".recognition .tag")) == ["Has been before"]
  tab.reload()
  add_party(tab, "Ames")
  expect tab.texts(css(".finished .tag")) == ["Owed 1 h"]
    and tab.count(css(".waiting .violet")) == 0
  tab.click(css(".finished .party-button"))
  expect tab.texts(css(".slip h3")) == ["We're sorry that you had no visit today."]
}
