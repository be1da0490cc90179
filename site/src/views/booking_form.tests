import test_tabs { css, open_tab, role }
import ./helpers { booked, headlines, open_sized, point_at, ribbons, scrub_to }

with test_tabs

test "breaking news is booked as the lead at the playhead, and pushes the rest round the pin" {
  tab = open_tab("/")
  scrub_to(tab, "01:00")
  tab.click("Book a story")
  tab.type("Headline", "Minister resigns")
  tab.click("Book it")
  expect headlines(tab) == [
    "Minister resigns",
    "Telescope finds water on a nearby world",
    "Live: floods and road closures",
    "Budget passes by a single vote",
    "Storm Ingrid closes in on the coast",
    "Ferry runs aground with 200 on board",
  ]
  expect tab.texts(css(".inspector strong")) == ["Minister resigns"]
  expect ribbons(tab, "Minister resigns") == ["Lead, 01:00–03:00"]
}

test "drawing on an empty stretch books a story for those hours" {
  tab = open_sized(1440, 1000)
  point_at(tab, 4, "06:00")
  tab.pointer_down()
  point_at(tab, 5, "04:30")
  expect tab.texts(css(".sketch")) == ["04:30–06:00"]
  tab.pointer_up()
  expect tab.texts(css("dialog .three-fields option:checked")) == ["5th"]
  tab.type("Story", "Can you learn in your sleep?")
  tab.click("Book it")
  expect booked(tab, "Can you learn") == "5th, 04:30–06:00" and tab.count(css(".sketch")) == 0
}

test "a refused pin leaves no half-made story behind, and the form keeps what was typed" {
  tab = open_tab("/")
  tab.click("Book a story")
  tab.type("Headline", "Minister resigns")
  tab.type("Position", "3rd")
  tab.click("Pin it, so that it's never pushed")
  tab.click("Book it")
  expect tab.texts(css("form .alert"))
    == ["“Live: floods and road closures” is already pinned at 3rd, 21:00–06:00."]
  expect not tab.has_text(css("main"), "Minister")

  tab.type("Position", "2nd")
  tab.click("Book it")
  expect ribbons(tab, "Minister resigns") == ["2nd, 00:30–02:30, pinned"]
  tab.click("Undo")
  expect not tab.has_text(css("main"), "Minister") and tab.is_disabled("Undo")
}

test "a booking that's wholly after its story's expiry says so, and shows nothing" {
  tab = open_tab("/")
  scrub_to(tab, "07:59")
  tab.click("Book a story")
  tab.type("Story", "Council backs night buses")
  expect tab.is_visible("It may be shown 20:00–01:00.")
  tab.click("Book it")
  expect tab.texts(css(".wasted")) == ["Council backs night buses (outside its hours)"]
  expect ribbons(tab, "Council backs night buses") == []
}

test "every field of the form reaches the plan, and is still there after a reload" {
  tab = open_tab("/")
  tab.click("Book a story")
  tab.type("Headline", "Minister resigns")
  tab.type("Topic", "Politics")
  tab.type("Embargo", "01:10")
  tab.type("Expiry", "02:20")
  tab.type("Unsuitable neighbors", "budget")
  tab.click(css(".neighbors [role=option]"))
  tab.click("Keep in reserve, to fill holes")
  tab.type("Position", "5th")
  tab.type("From", "23:00")
  tab.type("Until", "03:00")
  tab.click("Pin it, so that it's never pushed")
  tab.click("Book it")
  tab.reload()
  expect booked(tab, "Minister") == "5th, 23:00–03:00, pinned"
  expect ribbons(tab, "Minister resigns") == ["5th, 01:10–02:20, pinned"]
  tab.click(role(:tab, "Stories"))
  expect tab.texts(css("tbody tr", showing: "01:10")) == [
    "Minister resigns In reserve Kept apart from “Budget passes by a single vote” Politics 01:10 02:20 1 h 10 min –",
  ]
}

test "a search for a neighbor stops a booking just while its words are in the field" {
  tab = open_tab("/")
  tab.click("Book a story")
  tab.type("Headline", "Minister resigns")
  tab.type("Unsuitable neighbors", "budget")
  match each("left", "cleared", "picked", "escaped", "hidden") {
    "cleared" => tab.type("Unsuitable neighbors", "")
    "picked" => tab.press("enter")
    "escaped" => tab.press("escape")
    "hidden" => for choice in ["Council backs night buses", "A new story"] {
      tab.type("Story", choice)
    }
    else => {}
  }

  tab.focus("Headline")
  has_words = tab.value("Unsuitable neighbors") != ""
  tab.click("Book it")
  expect tab.count(css("form .alert")) == if has_words { 1 } else { 0 }
  expect tab.has_text(css("main"), "Minister resigns") == not has_words
}

test "an embargoed story's headline can't be booked as a new story, but that story can be chosen" {
  tab = open_tab("/")
  tab.click("Book a story")
  tab.type("Headline", " shipyard to  hire 2,000 WORKERS")
  tab.type("From", "21:00")
  tab.type("Until", "08:00")
  tab.click("Book it")
  expect tab.texts(css("form .alert")) == [
    "There's already a story headed “Shipyard to hire 2,000 workers”. To book it, choose that one under Story.",
  ]
  expect ["Headline", "From", "Until"].map(field => tab.value(field))
    == [" shipyard to  hire 2,000 WORKERS", "21:00", "08:00"]
  expect tab.count(css(".bar")) == 10

  tab.type("Story", "Shipyard to hire 2,000 workers")
  tab.click("Book it")
  expect tab.count(css(".bar")) == 11
  expect ribbons(tab, "Shipyard to hire 2,000 workers") == ["Lead, 06:00–08:00"]
  tab.click("Undo")
  expect tab.is_disabled("Undo")
}

test "the hours that are offered stop at 08:00, and Escape drops the form without asking" {
  tab = open_tab("/")
  scrub_to(tab, "07:30")
  tab.click("Book a story")
  expect tab.texts(css("dialog .three-fields option:checked")) == ["Lead"]
  expect (tab.value("From"), tab.value("Until")) == ("07:30", "08:00")
  tab.type("Headline", "Early trains")
  tab.press("escape")
  expect tab.count(css("dialog")) == 0 and tab.browser_messages().is_empty()
  expect tab.count(css(".bar")) == 10 and not tab.has_text(css("main"), "Early trains")
  expect tab.is_disabled("Undo")
}
