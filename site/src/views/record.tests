import test_tabs { BrowserTab, css, in_row }
import ./driver {
  add_party, change_detail, choose_for, open_busy_room, open_own_room, queue_party, seat_party,
}

with test_tabs

const request = "Ticket 4. Asked to finish at 14:04, so that ticket 14 can have table 7. As things stand, ticket 14 would wait 25 min, and so can't wait. Compared with the next in line, this family has the shorter journey."

test "the latest decision is first on the screen, and last in the download" {
  tab = open_busy_room()
  tab.click("Ask Adeyemi to finish at 14:04")
  tab.click("Record")
  expect (tab.texts(css(".when"))[0], tab.texts(css(".what"))[0]) == ("2027-01-09 13:59", request)
  tab.click("Download as a spreadsheet")
  rows = tab.downloads()[0].text().lines()
  expect rows.last()?.contains("Adeyemi") == true and rows.last()?.contains(request) == true
}

// Presses Erase on the record's line about Bell's being taken off the board.
fn erase_bell(tab: BrowserTab) {
  tab.click("Record")
  tab.click(
    in_row("Ticket 2. Taken off the board, with nothing added to what's owed.", "Erase Bell")
  )
  expect tab.is_visible("Erase the Bell family?")
  tab.click(css("dialog button.danger"))
}

test "erasing leaves no corrected spelling, and reaches a party that was only taken off" {
  tab = open_own_room()
  queue_party(tab, "Amse")
  change_detail(tab, "Amse", "Family name", "Ames")
  choose_for(tab, "Ames", "They gave up waiting")
  add_party(tab, "Bell")
  choose_for(tab, "Bell", "Take off the board")
  for label in ["Close the day", "Open the day", "Families", "Erase Ames"] { tab.click(label) }
  tab.click(css("dialog button.danger"))
  tab.click("Record")
  expect not tab.screen().contains("Amse")
  erase_bell(tab)
  record = tab.screen()
  for label in ["Rules", "Download a backup"] { tab.click(label) }
  kept = "{record} {tab.downloads()[0].text()}".lower_ascii()
  expect ["amse", "ames", "bell", "were erased"].filter(it => kept.contains(it)) == ["were erased"]
}

test "a correction moves today's lines for that ticket, and not the other family's earlier ones" {
  tab = open_own_room()
  seat_party(tab, "Cole")
  for label in ["Close the day", "Close it", "Open the day"] { tab.click(label) }
  add_party(tab, "Cole")
  change_detail(tab, "Cole", "Family name", "Dunn")
  tab.click("Record")
  expect tab.texts(css("td strong")).filter(name => name != "")
    == ["Dunn", "Dunn", "Cole", "Cole", "Cole", "Cole"]
}

test "a name can't be erased from the record while its family is on the board" {
  tab = open_own_room()
  add_party(tab, "Ames")
  for label in ["Record", "Erase Ames"] { tab.click(label) }
  tab.click(css("dialog button.danger"))
  expect tab.has_text(css(".toast"), "That family is on the day's board.")
    and tab.is_visible("Ames")
}
