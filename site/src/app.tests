import test_tabs { css, open_tab, role }
import ./views/driver { add_party, open_own_room }

with test_tabs

test "the first screen shows a practice day under way" {
  tab = open_tab("/")
  expect tab.texts(css(".clock time")) == ["14:14"]
  expect tab.count(css(".steps .proposal")) == 1 and tab.count(css(".step")) == 1
}

test "every screen fits a phone, even with a long name" {
  tab = open_tab("/")
  tab.resize(360, 740)
  add_party(tab, "W".repeat(40))
  for screen in Screen.all {
    tab.click(role(:tab, screen.label))
    expect not tab.overflows_horizontally(css("html"))
  }
}

test "clicking and typing at random breaks nothing" {
  set_time_limit(120s)
  open_own_room().run_random_steps(60)
  open_tab("/", browser: "spare").run_random_steps(120)
}

test "the keyboard can reach every tooltip that says something of its own" {
  // A table's features are also under Rules, and a party's shield and times are in its dialog.
  said_elsewhere = ".corners *, .shield, .bar"
  tab = open_tab("/")
  for screen in Screen.all {
    tab.click(role(:tab, screen.label))
    expect tab.count(css("[data-tip]:not(button, [tabindex='0'], {said_elsewhere})")) == 0
  }
}
