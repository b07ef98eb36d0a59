import test_tabs { css, open_tab }
import ./driver { change_time, longest_wait, open_busy_room, open_own_room }

with test_tabs

const goodbyes = "Goodbyes The notice that a family is given."
const guarantee = "Guaranteed No visit is shortened before this."

test "putting a priority first changes the reason that's given" {
  tab = open_busy_room()
  tab.click("Rules")
  tab.type(goodbyes, "7")
  tab.drag(
    css(".priority", showing: "Time at the table"),
    css(".priority", showing: "Earlier shortened visits"),
  )
  expect tab.texts(css(".priority strong"))[0] == "Time at the table"
  expect tab.value(goodbyes) == "7"
  tab.click("Today")
  expect tab.has_text(css(".proposal"), "this family has had longer at the table.")
}

test "new times apply to the board, but a seated family keeps its guarantee" {
  tab = open_busy_room()
  tab.click("Rules")
  tab.type(guarantee, "10")
  tab.type(goodbyes, "8")
  tab.click("Save the times")
  tab.click("Today")
  expect tab.is_visible("Ask Adeyemi to finish at 14:07")
  expect tab.texts(css(".tile .state"))[2..4] == ["Goodbyes to 14:01", "Guaranteed to 14:16"]
  tab.click("Rules")
  tab.click("Undo")
  expect tab.value(guarantee) == "30"
}

test "times that make no sense aren't saved" {
  tab = open_busy_room()
  tab.click("Rules")
  for guaranteed in ["61", ""] {
    tab.type(guarantee, guaranteed)
    tab.click("Save the times")
    expect tab.is_visible("Fill in every field, and guarantee no more than a full visit.")
  }

  expect tab.is_disabled("Undo")
}

test "a table can't lose a seat or a feature that its party is using" {
  tab = open_busy_room()
  tab.click("Rules")
  tab.click("One seat fewer at table 2")
  expect tab.has_text(css(".toast"), "The table must have enough seats")
  quiet = css(".setup:nth-child(8) label:last-child input")
  tab.click(quiet)
  expect tab.is_checked(quiet) and tab.texts(css(".seats"))[1] == "2 seats"
  expect tab.is_disabled("Undo")
}

test "an extra table spares the family that would have been asked" {
  tab = open_busy_room()
  tab.click("Rules")
  tab.click("Add a table")
  tab.click("One seat fewer at table 9")
  tab.click("Today")
  expect tab.texts(css(".step button")) == ["Seat Yilmaz at table 9"]
  tab.click("Rules")
  tab.click("Remove table 9")
  expect tab.count(css(".setup")) == 8
}

test "each time is saved as itself, and recorded" {
  tab = open_busy_room()
  tab.click("Rules")
  for at, typed in ["50", "25", "20", "3", "8", "12", "75", "17:30"] {
    tab.type(css(".times label:nth-child({at + 1}) input"), typed)
  }

  tab.click("Save the times")
  tab.click("Record")
  expect tab.texts(css(".what"))[0].starts_with(
    "Rules changed. Closing at 17:30. Visits of 50 min, with 25 min guaranteed and up to 20 min made up. 3 min for goodbyes, 8 min to wait for a table and 12 min to the bus. The longest wait is 1 h 15 min."
  )
}

// The build before Longest wait saved this at 09:30, with Ames saying goodbye for Bell.
const old_goodbye: Str = embed "../rules/old_saves/old_goodbye.json"

test "an older board opens with a longest wait of 90, and its notice and held table stand" {
  tab = open_own_room()
  tab.store(:unsent, "room", old_goodbye)
  tab.click("Rules")
  expect tab.value(longest_wait) == "90"
  change_time(tab, longest_wait, "240")
  expect tab.texts(css(".tile .state, .tile .next")) == ["Goodbyes to 09:35", "Next: Bell"]
  tab.click("Bell")
  expect tab.is_visible("A table is being held for you.")
}

test "a longest wait is refused outside 0 to 240, and is otherwise kept and recorded" {
  tab = open_own_room()
  saved = tab.stored(:unsent, "room")
  tab.click("Rules")
  for (minutes, is_refused) in [("241", true), ("-1", true), ("45", false)] {
    tab.type(longest_wait, minutes)
    tab.click("Save the times")
    expect (tab.stored(:unsent, "room") == saved) == is_refused
  }

  tab.reload()
  expect tab.value(longest_wait) == "45"
  tab.click("Download a backup")

  other = open_tab("/", browser: "spare")
  for label in ["Use my own room", "Rules"] { other.click(label) }
  other.add_file("room.json", "application/json", tab.downloads()[0].body)
  other.type(css("input[type=file]"), "room.json")
  other.click("Restore")
  expect other.value(longest_wait) == "45"
  other.click("Record")
  expect other.texts(css(".what"))[0].contains("The longest wait is 45 min.")
}
