import test_tabs { BrowserTab, css, open_tab, role, wait }
import ./helpers {
  choose, clock_at, headlines, night_shown, page_at, problem, ribbons, start_next_night, story_rows,
  type_times, upload,
}

with test_tabs
with Clock = clock_at("2027-01-08 18:00")

fn forecast(tab: BrowserTab) -> Text { tab.texts(css(".outcome")).join("") }

// The reserve list is C, A, B, D, and C and D are unsuitable neighbors.
fn open_with_four_reserves() -> BrowserTab {
  tab = open_tab("/")
  choose(tab, "Start an empty night")
  tab.click(role(:tab, "Stories"))
  for (headline, embargo, expiry) in [
    ("A", "", "20:00 2027-01-09"),
    ("B", "", "20:01 2027-01-09"),
    ("C", "00:01 2027-01-10", "12:00 2027-01-10"),
    ("D", "06:00", "22:00 2027-01-11"),
  ] {
    tab.click("New story")
    tab.type("Headline", headline)
    type_times(tab, embargo, expiry)
    if headline == "D" {
      tab.type("Unsuitable neighbors", "C")
      tab.press("enter")
    }

    tab.click("Save")
  }

  for headline in ["C", "A", "B", "D"] {
    for control in ["Edit {headline}", "Keep in reserve, to fill holes", "Save"] {
      tab.click(control)
    }
  }

  tab
}

test "the sample's three long reserves carry over, and Undo brings back the rest" {
  tab = open_tab("/")
  before = story_rows(tab)
  choose(tab, "Start the next night")
  expect tab.value("Date") == "2027-01-09"
  expect forecast(tab) == "3 stories carry over, and 10 have expired."
  tab.click("Start the night")
  expect night_shown(tab) == "Night of Sat 9 Jan 2027" and tab.count(css(".bar")) == 0
  expect headlines(tab) == [
    "Ten dream cruises for spring",
    "The last lighthouse keeper",
    "Can you learn in your sleep?",
    "4th is empty",
    "5th is empty",
    "6th is empty",
  ]
  expect story_rows(tab) == [
    "Ten dream cruises for spring In reserve Culture – Sat 16 Jan 2027 08:00 12 h 12 h",
    "The last lighthouse keeper In reserve Culture – Sat 16 Jan 2027 08:00 12 h –",
    "Can you learn in your sleep? In reserve Science – Sat 16 Jan 2027 08:00 12 h –",
  ]

  tab.click("Undo")
  expect night_shown(tab) == "Night of Fri 8 Jan 2027" and story_rows(tab) == before
  expect tab.is_disabled("Undo")
}

test "carried stories keep their times, their order in reserve and their marks" {
  tab = open_with_four_reserves()
  expect (page_at(tab, "05:59"), page_at(tab, "06:00")) == ("A B - - - -", "A B D - - -")
  choose(tab, "Start the next night")
  expect forecast(tab) == "3 stories carry over, and 1 has expired."
  tab.click("Start the night")
  expect ["20:00", "20:01", "00:01"].map(it => page_at(tab, it))
    == ["B D - - - -", "D - - - - -", "C - - - - -"]
  rows: List<Text> = [
    "B In reserve World – 20:01 1 min 1 min",
    "C In reserve Kept apart from “D” World 00:01 Sun 10 Jan 2027 12:00 7 h 59 min 7 h 59 min",
    "D In reserve Kept apart from “C” World Sat 9 Jan 2027 06:00 Mon 11 Jan 2027 22:00 4 h 1 min 4 h",
  ]
  expect story_rows(tab) == rows

  tab.click("Edit D")
  expect ["Embargo", "Embargo date", "Expiry", "Expiry date"].map(field => tab.value(field))
    == ["06:00", "2027-01-09", "22:00", "2027-01-11"]
  tab.click("Save")
  tab.reload()
  expect story_rows(tab) == rows
}

test "the count follows the date, which has to be after the current night's" {
  tab = open_tab("/")
  choose(tab, "Start the next night")
  for (date, reason) in [
    ("2027-01-08", "The next night has to be after Fri 8 Jan 2027."),
    ("", "Choose a date for the next night."),
  ] {
    tab.type("Date", date)
    tab.click("Start the night")
    expect problem(tab) == reason and night_shown(tab) == "Night of Fri 8 Jan 2027"
  }

  tab.type("Date", "2027-01-16")
  expect (forecast(tab), problem(tab)) == ("0 stories carry over, and 13 have expired.", "")
  tab.click("Start the night")
  expect night_shown(tab) == "Night of Sat 16 Jan 2027"
}

test "after a weekend, tonight is offered, and only what outlasts its start carries over" {
  open_with_four_reserves().close()
  wait(72h)
  tab = open_tab("/")
  choose(tab, "Start the next night")
  expect (tab.value("Date"), forecast(tab))
    == ("2027-01-11", "1 story carries over, and 3 have expired.")
  tab.click("Start the night")
  expect ribbons(tab, "D") == ["Lead, 20:00–22:00, from reserve"]
  tab.click(role(:tab, "Running order"))
  tab.click("Download as text")
  expect tab.downloads()[0].text().lines() == [
    "Night of Mon 11 Jan 2027",
    "20:00",
    "  “D” fills the lead from reserve.",
    "22:00",
    "  “D” expires.",
  ]
}

test "an embargo that lifts just as the new night starts is kept, in the browser and in a file" {
  tab = open_with_four_reserves()
  tab.click("Edit B")
  type_times(tab, "20:00 2027-01-09", "20:01 2027-01-09")
  tab.click("Save")
  start_next_night(tab)
  tab.reload()
  choose(tab, "Save to a file")
  upload(tab, "saturday.json", tab.downloads()[0].text())
  expect story_rows(tab)[0] == "B In reserve World 20:00 20:01 1 min 1 min"
}

test "a new story's form is refused once another tab has started the next night"
    with Clock = clock_at("2027-12-31 18:00") {
  first = open_tab("/")
  choose(first, "Start an empty night")
  first.click(role(:tab, "Stories"))
  first.click("New story")
  first.type("Headline", "Fireworks")
  type_times(first, "00:30", "12:00 2028-01-03")
  first.click("Save")
  first.click("New story")
  first.type("Headline", "Honours")
  first.type("Embargo", "06:00")

  start_next_night(open_tab("/"))
  wait(1s)
  for _ in 0..2 {
    first.click("Save")
    expect problem(first)
      == "This form is for the night of Fri 31 Dec 2027, but another tab has changed that to Sat 1 Jan 2028. Cancel, and open it again."
  }

  expect (first.value("Headline"), first.value("Embargo")) == ("Honours", "06:00")
  first.click("Cancel")
  expect night_shown(first) == "Night of Sat 1 Jan 2028"
  expect story_rows(first) == ["Fireworks World Sat 1 Jan 2028 00:30 Mon 3 Jan 2028 12:00 Never –"]
}

test "every form is refused once the date has changed, even in a tab that slept through that" {
  (opener, send) = each(
    ("Book a story", "Book it"),
    ("Edit The last lighthouse keeper", "Save"),
    ("Edit The last lighthouse keeper", "Delete story"),
    ("Start the next night", "Start the night"),
  )
  (tab, other) = (open_tab("/"), open_tab("/", browser: "other"))
  tab.click(role(:tab, "Stories"))
  if send == "Start the night" {
    choose(tab, opener)
    tab.type("Date", "2027-01-12")
  } else {
    tab.click(opener)
    if send == "Book it" { tab.type("Story", "The last lighthouse keeper") }
  }

  start_next_night(other)
  theirs = other.stored(:local, "plan")
  tab.store(:local, "plan", theirs, is_heard: each(true, false))
  for _ in 0..2 {
    tab.click(send)
    expect problem(tab).contains("another tab") and tab.stored(:local, "plan") == theirs
  }
}
