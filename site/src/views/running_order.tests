import test_tabs { css, open_tab, role }
import ../rules/helpers as rule_helpers { book, crash_night }
import ../rules/models { follow }
import ./helpers { bar, clock, headlines, open_with, scrub_to }

with test_tabs

test "the preview says what last changed, and what's booked but missing" {
  tab = open_tab("/")
  scrub_to(tab, "00:29")
  expect tab.texts(css(".waiting li")) == [
    "Telescope finds water on a nearby world is embargoed until 00:30",
    "Council backs night buses has no room",
  ]

  scrub_to(tab, "02:15")
  expect tab.texts(css(".latest h2, .latest li")) == [
    "What happened at 02:00",
    "Ferry runs aground with 200 on board moves up to 4th",
    "Rovers reach the final on penalties moves up to 5th",
    "Ten dream cruises for spring fills 6th from reserve",
    "Storm Ingrid closes in on the coast expires",
    "Booked, but not showing",
    "Storm Ingrid closes in on the coast expired at 02:00",
  ]
}

test "the running order lists the night's changes, and can be downloaded" {
  tab = open_tab("/")
  tab.click(role(:tab, "Running order"))
  expect tab.texts(css(".update button"))
    == ["20:00", "21:00", "21:45", "22:30", "00:30", "02:00", "04:00", "06:00", "07:00"]
  tab.click("Preview 21:45")
  expect clock(tab) == "21:45"
  expect tab.texts(css(".update.current li")) == [
    "Rovers reach the final on penalties takes 4th",
    "Ten dream cruises for spring moves down to 6th",
    "Why this winter is so wet goes back into reserve",
  ]

  tab.click("Download as text")
  expect tab.downloads()[0]
    .text()
    .starts_with(
      "Night of Mon 1 Mar 2027\n20:00\n  “Storm Ingrid closes in on the coast” takes the lead.\n"
    )
}

test "whoever follows the downloaded running order has the page that the preview shows" {
  tab = open_tab("/")
  tab.click(role(:tab, "Running order"))
  tab.click("Download as text")
  var positions = Map<Text, Int>(), pages = Map<Text, List<Text>>(), time = ""
  for line in tab.downloads()[0].text().lines() {
    if line.strip_prefix("  “") is some(sentence)
        and sentence.cut_text("” ") is (headline, some(words)) {
      follow(headline, words, edit positions)
      pages[time] = positions.keys().sorted_by(it => positions[it])
    } else {
      time = line
    }
  }

  expect pages.keys() == tab.texts(css(".update button"))
  for start, page in pages {
    scrub_to(tab, start)
    expect headlines(tab) == page
  }
}

test "the preview says when a neighbor is what keeps a booked story off" {
  tab = open_tab("/")
  scrub_to(tab, "01:00")
  tab.click(bar("Rovers"))
  tab.click("Edit story")
  tab.type("Unsuitable neighbors", "ferry")
  tab.click(role(:option, "Ferry runs aground with 200 on board"))
  tab.click("Save")
  expect tab.texts(css(".waiting li"))
    == ["Rovers reach the final on penalties would be next to an unsuitable neighbor"]
}

test "a story with only holes between it and an unsuitable neighbor is left off, and she's told" {
  var night = crash_night()
  book(edit night.plan, night.crash, 0)
  book(edit night.plan, night.flights, 1)
  tab = open_with(night.plan)
  expect tab.texts(css(".paper h3")) == ["Crash"]
  expect tab.texts(css(".waiting li")) == ["Flights would be next to an unsuitable neighbor"]
  expect tab.texts(css(".unseen .finding"))[0]
    == "Flights The only room for it is next to an unsuitable neighbor."
}
