import test_tabs { css, open_tab }

with test_tabs

const request = "Ticket 4. Asked to finish at 14:04, so that ticket 14 can have table 7. Compared with the next in line, this family has the shorter journey."

test "the latest decision is first on the screen, and last in the download" {
  tab = open_tab("/")
  tab.click("Ask Adeyemi to finish at 14:04")
  tab.click("Record")
  expect (tab.texts(css(".when"))[0], tab.texts(css(".what"))[0]) == ("2027-01-09 13:59", request)
  tab.click("Download as a spreadsheet")
  rows = tab.downloads()[0].text().lines()
  expect rows.last()?.contains("Adeyemi") == true and rows.last()?.contains(request) == true
}
