import test_tabs { css, open_tab, wait }
import ./helpers { clock, headlines, scrub_to }

with test_tabs

test "the first screen previews the sample just as an embargo lifts" {
  tab = open_tab("/")
  expect clock(tab) == "00:30"
  expect headlines(tab) == [
    "Telescope finds water on a nearby world",
    "Budget passes by a single vote",
    "Live: floods and road closures",
    "Storm Ingrid closes in on the coast",
    "Ferry runs aground with 200 on board",
    "Rovers reach the final on penalties",
  ]
  expect tab.texts(css(".paper .standing")).filter(text => not text.is_empty())
    == ["Pushed from Lead", "Pinned", "Pushed from Lead", "Pushed from 2nd", "Pushed from 4th"]
}

test "a minute earlier, the embargoed story isn't there" {
  tab = open_tab("/")
  scrub_to(tab, "00:29")
  expect tab.texts(css(".paper .time")) == ["00:29"]
  expect headlines(tab)[0] == "Budget passes by a single vote"
  expect not tab.has_text(css(".paper"), "Telescope")
}

test "the cruises fill a hole, but not the one under the ferry accident" {
  tab = open_tab("/")
  scrub_to(tab, "20:00")
  expect headlines(tab)[1..4] == [
    "Ferry runs aground with 200 on board",
    "Why this winter is so wet",
    "Ten dream cruises for spring",
  ]
  expect tab.count(css(".paper .standing"), showing: "From reserve") == 3
}

test "the arrows step from one change to the next, and then to the night's ends" {
  tab = open_tab("/")
  for time in ["22:30", "21:45", "21:00", "20:00", "20:00"] {
    tab.click("Previous change")
    expect clock(tab) == time
  }

  scrub_to(tab, "05:00")
  for time in ["06:00", "07:00", "07:59"] {
    tab.click("Next change")
    expect clock(tab) == time
  }
}

test "playing runs to the morning and stops, and then starts over" {
  tab = open_tab("/")
  scrub_to(tab, "07:00")
  tab.click("Play the night")
  wait(5s)
  expect clock(tab) == "07:59"
  tab.click("Play the night")
  wait(420ms)
  tab.click("Pause")
  wait(1s)
  expect clock(tab) == "20:10"
}

test "scrubbing stops the playing" {
  tab = open_tab("/")
  tab.click("Play the night")
  scrub_to(tab, "03:00")
  wait(1s)
  expect clock(tab) == "03:00"
}
