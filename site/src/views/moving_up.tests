// The page, when no booked story takes the lead.
import json
import test_tabs { BrowserTab, css, open_tab, role }
import ../rules/helpers as rule_helpers { book, cruise_night, storm_night, write }
import ../rules/old_saves { saved_before_moving_up, saved_before_turns_for_leads }
import ../rules/plan { Plan }
import ./helpers {
  booked, choose, clock_at, look_up, look_up_by_place, open_with, page_at, ribbons, scrub_to,
  start_next_night, story_rows, upload,
}

with test_tabs
with Clock = clock_at("2027-01-08 18:00")

fn standings(tab: BrowserTab) -> List<Text> { tab.texts(css(".paper .standing")) }

fn latest_changes(tab: BrowserTab) -> List<Text> { tab.texts(css(".latest .changes li")) }

test "the ferry moves up when the storm expires, and is marked and counted as the lead" {
  tab = open_with(storm_night())
  expect page_at(tab, "01:59") == "Storm Ferry Quiz Rovers Recipe -"
  expect page_at(tab, "02:00") == "Ferry Quiz Recipe Rovers - -"
  expect standings(tab) == ["Moved up from 2nd", "From reserve", "From reserve", ""]
  expect ribbons(tab, "Ferry") == ["Lead, 02:00–08:00, moved up", "2nd, 20:00–02:00"]
  expect tab.texts(css(".ribbon.moved_up")) == ["Ferry"]
  expect tab.texts(css(".legend li:has(.moved_up)")) == ["Moved up"]
  expect latest_changes(tab)[0] == "Ferry moves up to the lead"
  expect tab.texts(css(".stale .finding")).has("02:00–08:00 “Ferry” leads for 6 h.")
  expect booked(tab, "Ferry") == "2nd, 20:00–08:00"
  expect tab.stored(:local, "plan") is some(text) and text.contains(json.encode(storm_night()))
  expect story_rows(tab).any(row => row.starts_with("Ferry") and row.ends_with("12 h 6 h"))
}

test "the ferry goes back to 2nd when a booked lead's embargo lifts" {
  var plan = storm_night()
  shipyard = write(edit plan, "Shipyard", embargo: "06:00")
  book(edit plan, shipyard, 0, "05:00")
  tab = open_with(plan)
  expect page_at(tab, "05:59") == "Ferry Quiz Recipe Rovers - -"
  expect page_at(tab, "06:00") == "Shipyard Ferry Quiz Rovers Recipe -"
  expect latest_changes(tab).has("Ferry moves down to 2nd")
}

test "a later booking for the same position moves up, and leaves the others as booked" {
  var plan = Plan()
  for (headline, position, from) in [("A", 1, "20:00"), ("B", 1, "22:00"), ("C", 2, "20:00")] {
    story = write(edit plan, headline)
    book(edit plan, story, position, from)
  }

  tab = open_with(plan)
  expect page_at(tab, "21:59") == "A - C - - -"
  expect page_at(tab, "22:00") == "B A C - - -" and standings(tab) == ["Moved up from 2nd", "", ""]
}

test "six stories that are booked 2nd fill the page, and leave no hole for a reserve" {
  var plan = Plan()
  for headline in ["A", "B", "C", "D", "E", "F"] {
    story = write(edit plan, headline)
    book(edit plan, story, 1)
  }

  quiz = write(edit plan, "Quiz")
  plan.set_reserved(quiz, true)
  tab = open_with(plan)
  expect page_at(tab, "20:00") == "F E D C B A" and tab.count(css(".ribbon")) == 6
  expect ribbons(tab, "F") == ["Lead, 20:00–08:00, moved up"]
  expect standings(tab)[..2] == ["Moved up from 2nd", ""]
  expect standings(tab)[2..] == List<Text>.filled(4, "Pushed from 2nd")
  expect tab.texts(css(".unseen .finding"))
    == ["Quiz It's in reserve, but never gets a hole to fill."]
}

test "a story that's booked 6th takes the lead from a filler, for just its own hours" {
  var plan = Plan()
  (buses, quiz) = (write(edit plan, "Buses"), write(edit plan, "Quiz"))
  book(edit plan, buses, 5, "23:00", "01:00")
  plan.set_reserved(quiz, true)
  tab = open_with(plan)
  expect page_at(tab, "22:59") == "Quiz - - - - -"
  expect page_at(tab, "23:00") == "Buses Quiz - - - -" and standings(tab)[0] == "Moved up from 6th"
  expect latest_changes(tab) == ["Buses takes the lead", "Quiz moves down to 2nd"]
  expect page_at(tab, "01:00") == "Quiz - - - - -"
  expect latest_changes(tab) == ["Quiz moves up to the lead", "Buses leaves as its booking ends"]
}

test "a booked lead goes on leading, as booked, when a newer one can never show" {
  tab = open_with(cruise_night())
  for time in ["20:00", "22:00", "07:59"] {
    expect page_at(tab, time) == "Cruises - - - Flights -" and standings(tab) == ["", "Pinned"]
  }

  expect ribbons(tab, "Cruises") == ["Lead, 20:00–08:00"]
  expect tab.texts(css(".flaws .finding"))
    .has("22:00–08:00 “Crash” is kept out of the lead by an unsuitable neighbor for 10 h.")
  tab.click(role(:tab, "Running order"))
  expect tab.texts(css(".update .link")) == ["20:00"]
}

test "that lead isn't passed over for a lower booking, or banned from the page" {
  var with_rovers = cruise_night()
  rovers = write(edit with_rovers, "Rovers")
  book(edit with_rovers, rovers, 5)
  (plan, page) = each(
    (with_rovers, "Cruises - - - Flights Rovers"),
    (cruise_night(flights_at: 5), "Cruises - - - - Flights"),
  )
  tab = open_with(plan)
  for time in ["20:00", "22:00", "07:59"] { expect page_at(tab, time) == page }
  expect ribbons(tab, "Cruises") == ["Lead, 20:00–08:00"]
}

test "nothing moves up in the sample" {
  tab = open_tab("/")
  expect tab.count(css(".ribbon")) > 0 and tab.count(css(".ribbon.moved_up")) == 0
}

test "the plan that she was working on gets moving up, and a night that was closed doesn't" {
  set_time_limit(120s)
  (moved_up, as_it_was) = ("Ferry Quiz Recipe Rovers - -", "Quiz Ferry Recipe Rovers - -")
  tab = open_tab("/")
  tab.store(:local, "plan", saved_before_moving_up)
  tab.reload()
  expect page_at(tab, "02:00") == moved_up

  start_next_night(tab)
  tab.reload()
  look_up(tab, "Fri 8 Jan 2027")
  expect page_at(tab, "02:00") == moved_up
  look_up(tab, "Thu 7 Jan 2027")
  expect page_at(tab, "02:00") == as_it_was

  choose(tab, "Save to a file")
  tab.click("Back to the current night")
  upload(tab, "thursday.json", tab.downloads()[0].text())
  expect page_at(tab, "02:00") == moved_up
  look_up(tab, "Thu 7 Jan 2027")
  expect page_at(tab, "02:00") == as_it_was
}

test "a night that was closed with its booked lead pushed down keeps that page" {
  set_time_limit(120s)
  (leading, as_it_was) = ("Cruises - - - Flights -", "- Cruises - - Flights -")
  tab = open_tab("/")
  tab.store(:local, "plan", saved_before_turns_for_leads)
  tab.reload()
  look_up(tab, "Thu 7 Jan 2027")
  expect page_at(tab, "22:00") == as_it_was

  choose(tab, "Save to a file")
  tab.click("Back to the current night")
  upload(tab, "thursday.json", tab.downloads()[0].text())
  expect page_at(tab, "22:00") == leading

  // Thursday is now listed twice, with the one that was just closed first.
  start_next_night(tab)
  tab.reload()
  for (place, page) in [(1, leading), (2, as_it_was)] {
    look_up_by_place(tab, place)
    expect page_at(tab, "22:00") == page
  }
}
