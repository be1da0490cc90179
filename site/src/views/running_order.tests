import test_tabs { css, open_tab, role }
import ./helpers { clock, scrub_to }

with test_tabs

test "the preview says what last changed, and what's booked but missing" {
  tab = open_tab("/")
  scrub_to(tab, "00:29")
  expect tab.texts(css(".waiting li")) == [
    "Telescope finds water on a nearby world is embargoed until 00:30",
    "Council backs night buses has no room",
  ]

  scrub_to(tab, "02:15")
  expect tab.texts(css(".latest h2, .latest li")) == [
    "What happened at 02:00",
    "Ferry runs aground with 200 on board moves up to 4th",
    "Rovers reach the final on penalties moves up to 5th",
    "Ten dream cruises for spring fills 6th from reserve",
    "Storm Ingrid closes in on the coast expires",
    "Booked, but not showing",
    "Storm Ingrid closes in on the coast expired at 02:00",
  ]
}

test "the running order lists the night's changes, and can be downloaded" {
  tab = open_tab("/")
  tab.click(role(:tab, "Running order"))
  expect tab.texts(css(".update button"))
    == ["20:00", "21:00", "21:45", "22:30", "00:30", "02:00", "04:00", "06:00", "07:00"]
  tab.click("Preview 21:45")
  expect clock(tab) == "21:45"
  expect tab.texts(css(".update.current li")) == [
    "Rovers reach the final on penalties takes 4th",
    "Ten dream cruises for spring moves down to 6th",
    "Why this winter is so wet goes back into reserve",
  ]

  tab.click("Download as text")
  expect tab.downloads()[0]
    .text()
    .starts_with("20:00\n  “Storm Ingrid closes in on the coast” takes the lead.\n")
}
