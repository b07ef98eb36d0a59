import test_tabs { BrowserTab, css, open_tab }
import ./driver {
  add_party, choose_for, in_dialog, on_screen, open_busy_room, open_small_room, queue_party,
}

with test_tabs

test "a party's slip opens from its card, its table or the finished list" {
  tab = open_busy_room()
  for (name, headline) in [
    ("Mistry", "We expect to seat you at about 14:21, at table 4."),
    ("Price", "Your visit is due to end at 14:37."),
    ("Santos", "Please finish your visit by 14:01."),
    ("Llewellyn", "You had 37 min today, from 13:16 to 13:53."),
  ] {
    tab.click(name)
    expect tab.texts(css(".slip h3")) == [headline]
    tab.click("Close")
  }
}

test "a family that has finished is tagged with what it takes home" {
  tab = open_busy_room()
  tab.click("Llewellyn")
  expect tab.texts(css("dialog .violet")) == ["Shortened last time", "Owed 23 min"]
}

test "a late relative can't overfill a table" {
  tab = open_busy_room()
  tab.click("Adeyemi")
  tab.click("Change details")
  tab.type("People", "4")
  tab.click("Save")
  expect tab.is_visible("The table must have enough seats and meet the party's needs.")
  tab.type("People", "3")
  tab.click("Save")
  tab.click("Close")
  expect tab.count(css(".floor li:nth-child(7) .chair.taken")) == 3
}

test "each way of leaving carries what it says it will" {
  tab = open_busy_room()
  for (name, choice) in [
    ("Docherty", "They chose to leave"),
    ("Fairley", "Staff stopped the visit"),
    ("Santos", "Finish the visit"),
    ("Mistry", "They gave up waiting"),
    ("Sutton", "Take off the board"),
  ] {
    tab.click(name)
    tab.click(choice)
  }

  expect tab.texts(css(".finished small"))[..4]
    == ["No visit", "Shortened", "Stopped by staff", "Chose to leave"]
  expect tab.texts(css(".finished .tag"))
    == ["Owed 1 h", "Owed 20 min", "Owed 47 min", "Owed 23 min", "Owed 25 min"]
  expect not tab.is_visible("Sutton")
}

test "a party can be seated by hand, but only at a free table that suits it and isn't held" {
  tab = open_busy_room()
  for (name, choice) in [
    ("O'Rourke", "They chose to leave"),
    ("Docherty", "They chose to leave"),
    ("Santos", "Finish the visit"),
  ] {
    tab.click(name)
    tab.click(choice)
  }

  tab.click("Yilmaz")
  expect tab.texts(css("dialog button")).filter(it => it.starts_with("Seat")) == ["Seat at table 6"]
  tab.click("Seat at table 6")
  expect tab.texts(css(".tile .who"))[5] == "Yilmaz"
}

test "the coordinator is told when a family may stay after all" {
  tab = open_busy_room()
  tab.click("Gallagher")
  tab.click("They gave up waiting")
  expect tab.has_text(css(".toast"), "Tell Santos that they may stay.")
  expect tab.texts(css(".tile .left"))[2] == "20"
}

test "a dialog closes if another tab takes its party off the board" {
  tab = open_busy_room()
  tab.click("Sutton")
  expect tab.is_visible(css("dialog"))
  other = open_tab("/")
  other.click("Sutton")
  other.click("Take off the board")
  other.click("Undo")
  expect not tab.is_visible(css("dialog"))
}

test "a slip says how many are ahead, and how many tables would do" {
  tab = open_busy_room()
  tab.click("Yilmaz")
  expect tab.texts(css(".slip p"))[..3] == [
    "You have 3 parties ahead of you.",
    "You're marked as unable to wait: if no more visits were shortened, you would wait 25 min. We only shorten a visit when someone can't wait.",
    "6 of our 8 tables have room for 3.",
  ]
}

test "a printed slip has no other family on it" {
  tab = open_busy_room()
  tab.resize(800, 1100)
  tab.click("Mistry")
  expect tab.is_visible("Begum")
  tab.set_printing(true)
  expect tab.is_visible("We expect to seat you at about 14:21, at table 4.")
  expect not tab.is_visible("Begum")
}

test "whatever else is on the screen, all that's printed is the ticket, the name and the slip" {
  tab = open_busy_room()
  tab.resize(800, 1100)

  // This leaves a notice about Santos on the screen.
  tab.click("Gallagher")
  tab.click("They gave up waiting")
  for name in ["Mistry", "Price", "Llewellyn"] { expect_only_the_slip_is_printed(tab, name) }
  tab.click("Close the day")
  tab.click("Close it")
  expect_only_the_slip_is_printed(tab, "Rahman")
}

fn expect_only_the_slip_is_printed(tab: BrowserTab, name: Str) {
  tab.click(name)
  for_the_family = tab.texts(css(".title .ticket, .title h2, .slip > *"))
  tab.set_printing(true)
  expect tab.texts(css("body :not(:has(*))")).filter(it => not it.is_blank()) == for_the_family
  tab.set_printing(false)
  tab.click("Close")
}

test "a party that isn't checked is given a time, and one that no table suits is told so" {
  tab = open_small_room()
  add_party(tab, "Ames")
  queue_party(tab, "Bell", size: 5)
  expect in_dialog(tab, "Ames", ".slip h3, dialog .slip p")[..2] == [
    "We expect to seat you at about 09:10, at table 1.",
    "You'll join the queue once you've been checked, which takes about 10 min.",
  ]
  expect in_dialog(tab, "Bell", ".slip h3, dialog .slip p")[..3] == [
    "We're sorry. We don't expect to have a table for you today.",
    "None of our tables has room for 5.",
    "If you go without a visit, 1 h will be carried forward.",
  ]
  expect on_screen(tab, "Wall screen", ".call")
    == ["1 About 09:10 Table 1", "2 Please ask At the desk"]
  choose_for(tab, "Ames", "Mark as checked")
  expect tab.texts(css(".step button")) == ["Seat Ames at table 1"]
}
