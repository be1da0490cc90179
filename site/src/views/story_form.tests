import test_tabs { css, open_tab, role, wait }
import ./helpers {
  bar, choose, clock_at, headlines, open_panel, problem, ribbons, scrub_to, story_rows, type_times,
}

with test_tabs

test "a later embargo and an earlier expiry take hold at once" {
  tab = open_panel("Stories")
  tab.click("Edit Telescope finds water on a nearby world")
  expect (tab.value("Embargo"), tab.value("Expiry")) == ("00:30", "08:00")
  tab.type("Embargo", "1.15")
  tab.type("Expiry", "5am")
  tab.click("Save")
  expect ribbons(tab, "Telescope finds water on a nearby world") == ["Lead, 01:15–05:00"]
  expect headlines(tab)[0] == "Budget passes by a single vote"
}

test "a story's mistakes are explained one at a time, and nothing is saved meanwhile" {
  tab = open_panel("Stories")
  tab.click("New story")
  tab.click("Save")
  expect problem(tab) == "Give the story a headline."
  tab.type("Headline", "Moon landing")
  tab.type("Embargo", "09:00")
  tab.click("Save")
  expect problem(tab)
    == "The embargo has to be a time from 20:00 to 08:00, such as 23:30. Any other time needs a date."
  tab.type("Embargo", "01:00")
  tab.type("Expiry", "23:00")
  tab.click("Save")
  expect problem(tab) == "The expiry has to be after 01:00, or the story could never appear."
  tab.click("Cancel")
  expect tab.is_disabled("Undo")

  tab.click("New story")
  expect tab.value("Headline") == "" and problem(tab) == ""
}

test "marking two stories as unsuitable neighbors parts them" {
  tab = open_tab("/")
  tab.click(bar("Budget"))
  tab.click("Edit story")
  tab.type("Unsuitable neighbors", "telesc")
  tab.click(role(:option, "Telescope finds water on a nearby world"))
  tab.click("Save")
  expect headlines(tab)[..4] == [
    "Telescope finds water on a nearby world",
    "Storm Ingrid closes in on the coast",
    "Live: floods and road closures",
    "Budget passes by a single vote",
  ]
}

test "saving a story unchanged isn't a step to undo" {
  tab = open_panel("Stories")
  tab.click("Edit Ten dream cruises for spring")
  expect tab.has_text(css("form .chip"), "Ferry runs aground")
    and tab.is_checked("Keep in reserve, to fill holes")
  tab.click("Save")
  expect tab.is_disabled("Undo")
}

test "a deleted story goes from everywhere, and Undo brings it all back" {
  tab = open_panel("Stories")
  scrub_to(tab, "20:00")
  before = headlines(tab)
  tab.click("Edit Ferry runs aground with 200 on board")
  tab.click("Delete story")
  expect not tab.has_text(css("main"), "Ferry")
  expect headlines(tab)[1] == "Ten dream cruises for spring"
  tab.click("Undo")
  expect headlines(tab) == before
}

test "a story that another tab has deleted can't be saved" {
  (first, second) = (open_panel("Stories"), open_panel("Stories"))
  for tab in [first, second] { tab.click("Edit Council backs night buses") }
  second.click("Delete story")
  wait(1s)
  first.click("Save")
  expect problem(first) == "That story has been deleted."
}

test "a form that was left open can't erase an embargo that another tab has set" {
  (first, second) = (open_panel("Stories"), open_panel("Stories"))
  for tab in [first, second] { tab.click("Edit Budget passes by a single vote") }
  second.type("Embargo", "01:00")
  second.click("Save")
  wait(1s)
  first.type("Headline", "Budget passes")
  first.click("Save")
  expect not first.has_text(css(".paper"), "Budget")
  expect problem(first)
    == "This story has been changed in another tab. Cancel, and open it again to see how."

  first.click("Cancel")
  first.click("Edit Budget passes by a single vote")
  first.type("Headline", "Budget passes")
  first.click("Save")
  expect ribbons(first, "Budget passes") == ["Lead, 01:00–04:00"]
}

test "another tab's change to a different story doesn't stop a save, and survives it" {
  (first, second) = (open_panel("Stories"), open_panel("Stories"))
  first.click("Edit Budget passes by a single vote")
  second.click("Edit Telescope finds water on a nearby world")
  second.type("Embargo", "01:00")
  second.click("Save")
  wait(1s)
  first.type("Headline", "Budget passes")
  first.click("Save")
  wait(1s)
  for tab in [first, second] { expect headlines(tab)[0] == "Budget passes" }
}

test "a neighbor that's typed but not picked isn't dropped without a word" {
  tab = open_panel("Stories")
  tab.click("Edit Budget passes by a single vote")
  tab.type("Unsuitable neighbors", "Telescope finds water on a nearby world")
  tab.press("tab")
  tab.click("Save")
  expect problem(tab)
    == "“Telescope finds water on a nearby world” isn't marked as an unsuitable neighbor yet. Pick it from the list, or clear that field."

  tab.type("Unsuitable neighbors", "telesc")
  tab.press("enter")
  tab.click("Save")
  expect tab.count(css("dialog")) == 0 and headlines(tab)[1] != "Budget passes by a single vote"
}

test "a form that was left open can't delete a story of another night" {
  (first, second) = (open_panel("Stories"), open_panel("Stories"))
  first.click("Edit Storm Ingrid closes in on the coast")
  second.click(role(:button, "Plan"))
  second.click("Start an empty night")
  second.click("New story")
  second.type("Headline", "Minister resigns")
  second.click("Save")
  wait(1s)
  first.click("Delete story")
  expect first.texts(css("tbody .headline")) == ["Minister resigns"]
  expect problem(first)
    == "This story has been changed in another tab. Cancel, and open it again to see how."
}

test "a new story can't have another's headline, until that one has been deleted" {
  tab = open_panel("Stories")
  tab.click("New story")
  tab.type("Headline", " shipyard to  hire 2,000 WORKERS")
  tab.click("Save")
  expect problem(tab) == "There's already a story headed “Shipyard to hire 2,000 workers”."
  expect tab.value("Headline") == " shipyard to  hire 2,000 WORKERS"
  tab.click("Cancel")
  expect tab.is_disabled("Undo")

  tab.click("Edit Council backs night buses")
  tab.click("Delete story")
  tab.click("New story")
  tab.type("Headline", "Council backs night buses")
  tab.click("Save")
  expect tab.count(css("dialog")) == 0
  expect tab.texts(css("tbody .headline")).has("Council backs night buses")
}

test "a story can't be given another's headline, but its own can be given capitals" {
  tab = open_panel("Stories")
  tab.click("Edit Budget passes by a single vote")
  tab.type("Headline", "Border talks resume at dawn")
  tab.click("Save")
  expect problem(tab) == "There's already a story headed “Border talks resume at dawn”."
  expect tab.value("Headline") == "Border talks resume at dawn"
  tab.type("Headline", "Budget Passes By A Single Vote")
  tab.click("Save")
  expect headlines(tab)[1] == "Budget Passes By A Single Vote"
}

test "two tabs that write one headline at the same time make only one story" {
  (first, second) = (open_panel("Stories"), open_panel("Stories"))
  for tab in [first, second] {
    tab.click("New story")
    tab.type("Headline", "Minister resigns")
  }

  second.click("Save")
  wait(1s)
  first.click("Save")
  expect problem(first) == "There's already a story headed “Minister resigns”."
  expect first.texts(css("tbody .headline")).count(it => it == "Minister resigns") == 1
}

test "a story that's embargoed until the morning never shows, even pinned and in reserve"
    with Clock = clock_at("2027-01-08 18:00") {
  tab = open_tab("/")
  choose(tab, "Start an empty night")
  tab.click("Book a story")
  tab.type("Headline", "Honours")
  type_times(tab, "09:30 2027-01-09", "22:00 2027-01-11")
  tab.type("From", "20:00")
  tab.type("Until", "08:00")
  for control in [
    "Keep in reserve, to fill holes",
    "Pin it, so that it's never pushed",
    "Book it",
  ] {
    tab.click(control)
  }

  expect tab.count(css(".ribbon")) == 0
    and tab.texts(css(".wasted")) == ["Honours (outside its hours)"]
  expect tab.texts(css(".waiting li")) == ["Honours is embargoed until Sat 9 Jan 2027 09:30"]
  expect tab.texts(css(".unseen .finding"))
    == ["Honours It's embargoed until Sat 9 Jan 2027 09:30."]
  tab.click("Unbook")
  expect tab.texts(css(".unseen .finding"))
    == ["Honours It's embargoed until Sat 9 Jan 2027 09:30."]
  expect story_rows(tab)
    == ["Honours In reserve World Sat 9 Jan 2027 09:30 Mon 11 Jan 2027 22:00 Never –"]
}

test "a date needs a time, daytime needs a date, and an expiry has to leave time to show"
    with Clock = clock_at("2027-01-08 18:00") {
  tab = open_panel("Stories")
  tab.click("New story")
  tab.type("Headline", "Honours")
  for (embargo, expiry, reason) in [
    ("09:30", "22:00 2027-01-11", "Any other time needs a date."),
    (" 2027-01-09", "22:00 2027-01-11", "The embargo needs a time to go with its date"),
    ("", " 2027-01-11", "The expiry needs a time to go with its date"),
    ("09:30 2027-01-09", "08:00", "The expiry has to be after Sat 9 Jan 2027 09:30,"),
    ("", "20:00 2027-01-08", "The expiry has to be after 20:00,"),
    ("09:00 2027-01-08", "19:00 2027-01-08", "The expiry has to be after 20:00,"),
  ] {
    type_times(tab, embargo, expiry)
    tab.click("Save")
    expect problem(tab).contains(reason)
  }

  tab.click("Cancel")
  expect tab.is_disabled("Undo")
}

test "a half-typed date isn't taken for none" {
  tab = open_panel("Stories")
  tab.click("New story")
  tab.type("Headline", "Honours")
  tab.type("Embargo", "06:00")
  for _ in 0..2 { tab.press_in("Embargo date", "1") }
  tab.click("Save")
  expect tab.count(css("dialog")) == 1 and not tab.has_text(css("main"), "Honours")
}
