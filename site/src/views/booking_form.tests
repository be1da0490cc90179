import test_tabs { css, open_tab }
import ./helpers { booked, headlines, point_at, ribbons, scrub_to }

with test_tabs

test "breaking news is booked as the lead at the playhead, and pushes the rest round the pin" {
  tab = open_tab("/")
  scrub_to(tab, "01:00")
  tab.click("Book a story")
  tab.type("Headline", "Minister resigns")
  tab.click("Book it")
  expect headlines(tab) == [
    "Minister resigns",
    "Telescope finds water on a nearby world",
    "Live: floods and road closures",
    "Budget passes by a single vote",
    "Storm Ingrid closes in on the coast",
    "Ferry runs aground with 200 on board",
  ]
  expect tab.texts(css(".inspector strong")) == ["Minister resigns"]
  expect ribbons(tab, "Minister resigns") == ["Lead, 01:00–03:00"]
}

test "drawing on an empty stretch books a story for those hours" {
  tab = open_tab("/")
  tab.resize(1440, 1000)
  point_at(tab, 4, "06:00")
  tab.pointer_down()
  point_at(tab, 5, "04:30")
  expect tab.texts(css(".sketch")) == ["04:30–06:00"]
  tab.pointer_up()
  tab.type("Story", "Can you learn in your sleep?")
  tab.click("Book it")
  expect booked(tab, "Can you learn") == "5th, 04:30–06:00" and tab.count(css(".sketch")) == 0
}

test "a refused pin leaves no half-made story behind, and the form keeps what was typed" {
  tab = open_tab("/")
  tab.click("Book a story")
  tab.type("Headline", "Minister resigns")
  tab.type("Position", "3rd")
  tab.click("Pin it, so that it's never pushed")
  tab.click("Book it")
  expect tab.texts(css("form .alert"))
    == ["“Live: floods and road closures” is already pinned at 3rd, 21:00–06:00."]
  expect not tab.has_text(css("main"), "Minister")

  tab.type("Position", "2nd")
  tab.click("Book it")
  expect ribbons(tab, "Minister resigns") == ["2nd, 00:30–02:30, pinned"]
  tab.click("Undo")
  expect not tab.has_text(css("main"), "Minister") and tab.is_disabled("Undo")
}

test "a booking that's wholly after its story's expiry says so, and shows nothing" {
  tab = open_tab("/")
  scrub_to(tab, "07:59")
  tab.click("Book a story")
  tab.type("Story", "Council backs night buses")
  expect tab.is_visible("It may be shown 20:00–01:00.")
  tab.click("Book it")
  expect tab.texts(css(".wasted")) == ["Council backs night buses (outside its hours)"]
  expect ribbons(tab, "Council backs night buses") == []
}
