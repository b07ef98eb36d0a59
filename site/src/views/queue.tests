import test_tabs { css, role }
import ../rules/policy { Policy }
import ./driver { add_party, open_busy_room, open_own_room, open_room_with_ames, queue_party }

with test_tabs

test "each waiting party has an expected table and time" {
  tab = open_busy_room()
  expect tab.texts(css(".checked .name")) == ["Nguyen", "Gallagher", "Mistry", "Yilmaz"]

  // Only table 4 seats the six Mistrys, and the visit there is guaranteed until 14:16.
  expect tab.texts(css(".checked .expected")) == [
    "Table 1, about 14:00",
    "Table 3, about 14:01",
    "Table 4, about 14:21",
    "Table 7, about 14:04",
  ]
}

test "a new arrival is checked, and goes ahead if its bus is close" {
  tab = open_busy_room()
  add_party(tab, "Ames", size: 1, journey: 70, last_bus: "15:00")
  expect tab.texts(css(".arrived li:last-child .tag"))
    == ["1 person", "1 h 10 min journey", "Last bus 15:00"]
  tab.click("Check Ames")

  // Tables are already held for the first two.
  expect tab.texts(css(".checked .name")) == ["Nguyen", "Gallagher", "Ames", "Mistry", "Yilmaz"]
}

test "a family that has been before is suggested, with its details and what it's owed" {
  tab = open_busy_room()
  tab.click("New arrival")
  tab.type("Family name", "whit")
  tab.click(role(:option, "Whitlock"))
  expect (tab.value("People"), tab.value("Journey, in minutes")) == ("2", "50")
  expect tab.is_checked("Step-free")
  tab.click("Add to the queue")
  expect tab.texts(css(".arrived li:last-child .violet")) == ["Shortened last time", "Owed 25 min"]
}

test "the form says what's wrong, and keeps what was typed" {
  tab = open_busy_room()
  add_party(tab, " ")
  expect tab.is_visible("Enter the family's name.")
  tab.type("Family name", "price")
  tab.click("Add to the queue")
  expect tab.is_visible("That family is already here today.")
  tab.type("Family name", "Ames")
  tab.type("Last bus, if any", "14:10")
  tab.click("Add to the queue")
  expect tab.has_text(css("dialog .alert"), "That bus leaves too soon")
  tab.type("People", "")
  tab.click("Add to the queue")
  expect tab.is_visible("Enter how many people there are, and how long their journey is.")
  tab.click("Cancel")
  expect tab.texts(css(".arrived .name")) == ["Sutton"]
}

test "a party that no table suits is warned of, and isn't promised one" {
  tab = open_busy_room()
  tab.click("New arrival")
  tab.type("People", "5")
  expect not tab.is_visible("No table in the room suits this party.")
  tab.click("Hearing loop")
  expect tab.is_visible("No table in the room suits this party.")
  tab.click("Cancel")
  add_party(tab, "Ames", size: 7)
  expect tab.texts(css(".arrived .expected")).last() == "No table expected today"
}

test "correcting a name from the suggestions keeps today's party as it was entered" {
  tab = open_busy_room()
  add_party(tab, "Whitlok", size: 5, journey: 200)
  tab.click("Whitlok")
  tab.click("Change details")
  tab.type("Family name", "whit")
  tab.click(role(:option, "Whitlock"))
  tab.click("Save")
  tab.click("Close")
  expect tab.texts(css(".arrived li:last-child .tag"))
    == ["5 people", "3 h 20 min journey", "Shortened last time", "Owed 25 min"]
}

// Last time, Begum's party was 3 with a quiet corner, and Whitlock's was 2 with step-free access.
test "a suggestion fills in just what wasn't entered, even after a wrong choice" {
  is_size_entered = each(false, true)
  is_journey_entered = each(false, true)
  is_need_entered = each(false, true)
  is_wrong_at_first = each(false, true)
  tab = open_busy_room()
  tab.click("New arrival")
  if is_size_entered { tab.type("People", "3") }
  if is_journey_entered { tab.type("Journey, in minutes", "200") }
  if is_need_entered { tab.click("Hearing loop") }
  names: List<Text> = if is_wrong_at_first { ["Begum", "Whitlock"] } else { ["Whitlock"] }
  for name in names {
    tab.type("Family name", name[..3])
    tab.click(role(:option, name))
  }

  expect tab.value("People") == if is_size_entered { "3" } else { "2" }
  expect tab.value("Journey, in minutes") == if is_journey_entered { "200" } else { "50" }
  expect ["Step-free", "Hearing loop", "Quiet corner"].map(need => tab.is_checked(need))
    == [not is_need_entered, is_need_entered, false]
}

test "a family is suggested and recognized with either apostrophe" {
  tab = open_busy_room()
  for label in ["Close the day", "Close it", "Open next Saturday", "New arrival"] {
    tab.click(label)
  }

  tab.type("Family name", "o’rourke")
  expect tab.texts(role(:option)) == ["O'Rourke"]
  expect tab.texts(css(".recognition .tag")) == ["Has been before", "Owed 54 min"]
}

// The build before Longest wait saved this, with Dunn, Bell, Cole and Egan waiting in that order.
// Cole and Egan had no visit the week before, and Bell and Egan have each given up once today.
const old_queue: Str = embed "../rules/old_saves/old_queue.json"

test "those who had no visit last time go first and are told why, even in a saved queue" {
  tab = open_own_room()
  match each("room", "practice", "backup") {
    "room" => tab.store(:unsent, "room", old_queue)
    "practice" => {
      tab.store(:local, "practice", old_queue)
      tab.click("Go to the practice day")
    }
    else => {
      tab.click("Rules")
      tab.add_file("room.json", "application/json", old_queue.bytes)
      tab.type(css("input[type=file]"), "room.json")
      for label in ["Restore", "Today"] { tab.click(label) }
    }
  }

  expect tab.texts(css(".checked .name, .checked .amber"))
    == ["Cole", "No visit last time", "Egan", "No visit last time", "Dunn", "Bell"]
  tab.click(css(".waiting .party-button", text: "Cole"))
  expect tab.texts(css(".slip p"))[1].starts_with("You had no visit last time, so you go ahead")
}

test "the queue marks who can't wait, and the wall gives no reason" {
  tab = open_room_with_ames(policy: Policy { closes: 11 * 60 })
  for name in ["Bell", "Cole"] { queue_party(tab, name) }
  expect tab.texts(css(".checked .name, .cannot-wait")) == ["Bell", "Cole", "Can't wait"]
  tab.click("Wall screen")
  expect tab.texts(css(".call")) == ["2 About 09:35 Table 1", "3 About 10:10 Table 1"]
}
