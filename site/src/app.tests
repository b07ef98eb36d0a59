import test_tabs { css, open_tab, role }
import ./views/driver { add_party, in_dialog, on_screen, open_own_room, queue_party }

with test_tabs

test "the first screen shows a practice day under way" {
  tab = open_tab("/")
  expect tab.texts(css(".clock time")) == ["14:14"]
  expect tab.count(css(".steps .proposal")) == 1 and tab.count(css(".step")) == 1
}

test "the example in README.md runs as shown" {
  set_time_limit(120s)
  tab = open_tab("/")
  for label in ["Start again", "Close the day", "Close it", "Open next Saturday"] {
    tab.click(label)
  }

  expect tab.texts(css(".clock time")) == ["13:00"] and tab.is_visible("0 of 8 tables in use")
  queue_party(tab, "Ames", size: 6)
  tab.click("Seat Ames at table 4")
  for _ in 0..6 { tab.click("+5 min") }
  queue_party(tab, "Bell", size: 5, last_bus: "14:30")
  expect tab.texts(css(".proposal h3, .proposal p")) == [
    "Bell needs table 4",
    "As things stand, Bell would get 15 min, and so can't wait.",
    "Ames has had 30 min there, so the guarantee is met. No other visit could make room.",
    "Ames would lose 25 min, which is carried forward.",
  ]
  for label in ["Ask Ames to finish at 13:35", "+5 min", "Finish Ames", "Seat Bell at table 4"] {
    tab.click(label)
  }

  expect in_dialog(tab, "Ames", ".slip p")
    .has("You're owed 25 min, which will be added to your next visit.")
  row = "tbody tr:has([aria-label='Erase Ames'])"
  expect on_screen(tab, "Families", "{row} .owed, {row} .violet")
    == ["25 min", "Shortened last time"]
}

test "every screen fits a phone, even with a long name" {
  tab = open_tab("/")
  tab.resize(360, 740)
  add_party(tab, "W".repeat(40))
  for screen in Screen.all {
    tab.click(role(:tab, screen.label))
    expect not tab.overflows_horizontally(css("html"))
  }
}

test "clicking and typing at random breaks nothing" {
  set_time_limit(120s)
  open_own_room().run_random_steps(60)
  open_tab("/", browser: "spare").run_random_steps(120)
}

test "the keyboard can reach every tooltip that says something of its own" {
  // A table's features are also under Rules, and a party's shield and times are in its dialog.
  said_elsewhere = ".corners *, .shield, .bar"
  tab = open_tab("/")
  for screen in Screen.all {
    tab.click(role(:tab, screen.label))
    expect tab.count(css("[data-tip]:not(button, [tabindex='0'], {said_elsewhere})")) == 0
  }
}
