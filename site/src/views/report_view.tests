import test_tabs { BrowserTab, css, open_tab, role }
import ../rules/helpers as rule_helpers { book, crash_night, pin }
import ./helpers { bar, clock, headlines, open_with }

with test_tabs

fn findings(tab: BrowserTab, section: Str) -> List<Text> { tab.texts(css(".{section} .finding")) }

fn tallies(tab: BrowserTab) -> List<Text> { tab.texts(css(".summary > span")) }

test "the report on the sample has its stale stretches, its crowd and its unseen story" {
  tab = open_tab("/")
  expect findings(tab, "stale") == [
    "22:30–00:30 Nothing on the page changes for 2 h.",
    "00:30–06:00 “Telescope finds water on a nearby world” leads for 5 h 30 min.",
    "02:00–04:00 Nothing on the page changes for 2 h.",
    "04:00–06:00 Nothing on the page changes for 2 h.",
  ]
  expect findings(tab, "crowded") == ["21:00–21:45 3 Weather stories share the page for 45 min."]
  expect findings(tab, "unseen")
    == ["Council backs night buses It's pushed off the page for as long as it's booked."]
  expect tab.is_visible("The page is always full, and no unsuitable neighbors meet.")
  expect tallies(tab) == ["4 stale stretches", "1 crowded stretch", "1 never seen"]
  expect tab.texts(css(".mark")) == ["5 h 30 min", "2 h", "2 h", "2 h", "Weather"]
}

test "a finding, or its mark on the timeline, takes the clock to its start" {
  tab = open_tab("/")
  tab.click(css(".crowded .finding"))
  expect clock(tab) == "21:00"
  tab.click("04:00–06:00: Nothing on the page changes for 2 h.")
  expect clock(tab) == "04:00"
}

test "a mark covers its finding's hours" {
  tab = open_tab("/")
  (row, mark) = (tab.bounding_box(css(".marks.crowded")), tab.bounding_box(css(".crowded .mark")))
  expect (mark.x - row.x - row.width / 12.0).abs() < 1.0
    and (mark.width - row.width / 16.0).abs() < 1.0
}

test "an unseen story leads to its booking, and pinning that clears the finding" {
  tab = open_tab("/")
  tab.click(css(".unseen .finding"))
  expect tab.is_focused(bar("Council")) and clock(tab) == "22:30"
  tab.click("Pin")
  expect tab.is_visible("Every story reaches the page.")
}

test "an unseen story with no booking leads to its form" {
  tab = open_tab("/")
  tab.click(bar("Council"))
  tab.click("Unbook")
  expect findings(tab, "unseen")
    == ["Council backs night buses It's neither booked nor in reserve."]
  tab.click(css(".unseen .finding"))
  expect tab.value("Headline") == "Council backs night buses"
}

test "the limits can be changed, and are remembered" {
  tab = open_tab("/")
  tab.type("Stale after one lead for", "6 h")
  tab.type("or no change for", "3 h")
  tab.type("Crowded at", "4 stories")
  tab.reload()
  expect tallies(tab) == ["1 never seen"]
  tab.click(bar("Council"))
  tab.click("Pin")
  expect tallies(tab) == ["Nothing to report"]
}

test "the summary brings back the report" {
  tab = open_tab("/")
  tab.click(role(:tab, "Stories"))
  expect not tab.is_visible("Crowded topics")
  tab.click(css(".summary"))
  expect tab.is_visible("Crowded topics")
}

test "unsuitable neighbors that are both pinned stay together, and are reported" {
  tab = open_tab("/")
  tab.click(bar("Ferry"))
  tab.click("Pin")
  tab.click("Book a story")
  tab.type("Story", "Ten dream cruises for spring")
  tab.click("Pin it, so that it's never pushed")
  tab.click("Book it")
  expect findings(tab, "flaws") == [
    "00:30–02:30 “Ten dream cruises for spring” is pinned right above “Ferry runs aground with 200 on board”, an unsuitable neighbor.",
  ]
  expect tallies(tab).has("1 hole or clash")
}

test "the other reasons for never being seen are each told in their own words" {
  tab = open_tab("/")
  tab.click(bar("Council"))
  tab.click("Edit story")
  tab.type("Expiry", "22:00")
  tab.click("Save")
  expect findings(tab, "unseen")
    == ["Council backs night buses It's only booked for before its embargo or after its expiry."]

  // The page is fully booked from 22:30 until 02:00.
  tab.click("Unbook")
  tab.click(css(".unseen .finding"))
  tab.type("Embargo", "22:30")
  tab.type("Expiry", "02:00")
  tab.click("Keep in reserve, to fill holes")
  tab.click("Save")
  expect findings(tab, "unseen")
    == ["Council backs night buses It's in reserve, but never gets a hole to fill."]

  // From 02:00 until 04:00, the only hole is under the football.
  tab.click(role(:tab, "Stories"))
  tab.click("Edit Ten dream cruises for spring")
  tab.type("Embargo", "02:00")
  tab.type("Expiry", "04:00")
  tab.type("Expiry date", "")
  tab.type("Unsuitable neighbors", "rovers")
  tab.click(role(:option, "Rovers reach the final on penalties"))
  tab.click("Save")
  tab.click(role(:tab, "Report"))
  expect findings(tab, "unseen")[1]
    == "Ten dream cruises for spring The only room for it is next to an unsuitable neighbor."
}

// The findings in Holes and clashes, but for the holes.
fn clashes(tab: BrowserTab) -> List<Text> {
  findings(tab, "flaws").filter(finding => not finding.contains(" empty for "))
}

test "two pins with only a hole between them are reported, and so is the lead once it's unpinned" {
  var night = crash_night()
  pin(edit night.plan, night.crash, 0)
  pin(edit night.plan, night.flights, 2)
  tab = open_with(night.plan)
  expect tab.texts(css(".paper h3")) == ["Crash", "Flights"]
  expect clashes(tab) == [
    "20:00–08:00 “Crash” is pinned above “Flights”, an unsuitable neighbor, with nothing between them.",
  ]

  tab.click(bar("Crash"))
  tab.click("Pin")
  tab.click("Book a story")
  tab.type("Story", "Budget")
  tab.type("Position", "4th")
  tab.type("From", "20:00")
  tab.type("Until", "08:00")
  tab.click("Book it")
  expect headlines(tab)
    == ["Budget", "2nd is empty", "Flights", "4th is empty", "5th is empty", "6th is empty"]
  expect clashes(tab)
    == ["20:00–08:00 “Crash” is kept out of the lead by an unsuitable neighbor for 12 h."]
}

test "a lead that's unsuitable beside a pinned 2nd drops, and she's told" {
  var night = crash_night()
  book(edit night.plan, night.crash, 0)
  pin(edit night.plan, night.flights, 1)
  book(edit night.plan, night.budget, 2)
  night.plan.set_reserved(night.keeper, true)
  tab = open_with(night.plan)
  expect headlines(tab) == ["Budget", "Flights", "Keeper", "Crash", "5th is empty", "6th is empty"]
  expect clashes(tab)
    == ["20:00–08:00 “Crash” is kept out of the lead by an unsuitable neighbor for 12 h."]
}
