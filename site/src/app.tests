import test_tabs { css, open_tab, role }
import ./views/helpers { bar, clock, open_sized }

with test_tabs

test "every panel and form fits a phone, where the preview has a clock of its own" {
  tab = open_sized(360, 740)
  tab.click(bar("Live"))
  for panel in ["Stories", "Reserve list", "Running order", "Report"] {
    tab.click(role(:tab, panel))
    expect not tab.overflows_horizontally(css("html"))
  }

  tab.type("Preview time", "90")
  expect clock(tab) == "21:30"
  tab.click("Book a story")
  expect not tab.overflows_horizontally(css("dialog"))
}

test "a very long headline doesn't widen the page" {
  tab = open_sized(360, 740)
  tab.click("Book a story")
  tab.type("Headline", "Llanfairpwllgwyngyll".repeat(12))
  tab.click("Book it")
  for panel in ["Stories", "Running order"] {
    tab.click(role(:tab, panel))
    expect not tab.overflows_horizontally(css("html"))
  }
}

test "clicking and typing at random never breaks the page" {
  set_time_limit(120s)
  open_tab("/").run_random_steps(120)
}

test "after a reload far down the page, a click at the top lands" {
  tab = open_tab("/")
  tab.click(role(:tab, "Running order"))
  tab.click("Preview 07:00")
  expect tab.bounding_box("Next change").y < 0.0
  tab.reload()
  tab.click("Next change")
  expect clock(tab) == "02:00"
}
