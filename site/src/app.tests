import test_tabs { css, open_tab, role }
import ./views/helpers { bar, choose, clock, clock_at, headlines, open_sized }

with test_tabs

test "README.md's example runs as shown" with Clock = clock_at("2027-03-01 18:00") {
  (honours, storm) = ("Honours list is out", "Storm shuts the coast road")
  tab = open_tab("/")
  choose(tab, "Start an empty night")
  for (headline, embargo) in [(honours, "00:30"), (storm, "")] {
    tab.click("Book a story")
    tab.type("Headline", headline)
    tab.type("Embargo", embargo)
    tab.type("From", "20:00")
    tab.type("Until", "08:00")
    tab.click("Book it")
  }

  tab.click("Previous change")
  expect clock(tab) == "20:00" and headlines(tab)[..2] == [storm, "2nd is empty"]
  expect tab.texts(css(".waiting li")) == ["{honours} is embargoed until 00:30"]
  tab.click("Next change")
  expect clock(tab) == "00:30" and headlines(tab)[..2] == [honours, storm]
  tab.click(role(:tab, "Running order"))
  tab.click("Download as text")
  expect tab.downloads()[0].text().lines() == [
    "Night of Mon 1 Mar 2027",
    "20:00",
    "  “Storm shuts the coast road” takes the lead.",
    "00:30",
    "  “Honours list is out” takes the lead as its embargo lifts.",
    "  “Storm shuts the coast road” is pushed down to 2nd.",
  ]
}

test "every panel and form fits a phone, where the preview has a clock of its own" {
  tab = open_sized(360, 740)
  tab.click(bar("Live"))
  for panel in ["Stories", "Reserve list", "Running order", "Report"] {
    tab.click(role(:tab, panel))
    expect not tab.overflows_horizontally(css("html"))
  }

  tab.type("Preview time", "90")
  expect clock(tab) == "21:30"
  tab.click("Book a story")
  expect not tab.overflows_horizontally(css("dialog"))
}

test "a very long headline doesn't widen the page" {
  tab = open_sized(360, 740)
  tab.click("Book a story")
  tab.type("Headline", "Llanfairpwllgwyngyll".repeat(12))
  tab.click("Book it")
  for panel in ["Stories", "Running order"] {
    tab.click(role(:tab, panel))
    expect not tab.overflows_horizontally(css("html"))
  }
}

test "clicking and typing at random never breaks the page" {
  set_time_limit(120s)
  open_tab("/").run_random_steps(120)
}

test "after a reload far down the page, a click at the top lands" {
  tab = open_tab("/")
  tab.click(role(:tab, "Running order"))
  tab.click("Preview 07:00")
  expect tab.bounding_box("Next change").y < 0.0
  tab.reload()
  tab.click("Next change")
  expect clock(tab) == "02:00"
}
