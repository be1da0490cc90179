// The forms, when an embargo in the small hours is given the night's own date.
import test_tabs { BrowserTab, css, open_tab, role }
import ./helpers { choose, clock_at, problem, ribbons, start_next_night, story_rows, type_times }

with test_tabs
with Clock = clock_at("2027-01-08 18:00")

fn open_empty_night() -> BrowserTab {
  tab = open_tab("/")
  choose(tab, "Start an empty night")
  tab.click(role(:tab, "Stories"))
  tab
}

fn write_story(tab: BrowserTab, headline: Str, embargo: Str, expiry: Str = "08:00") {
  tab.click("New story")
  tab.type("Headline", headline)
  type_times(tab, embargo, expiry)
  tab.click("Save")
}

fn refusal(time: Str, date: Str) -> Text {
  "In this night, {time} is on {date} Jan 2027. Give that date, or clear the embargo if it has already lifted."
}

test "a story that's embargoed until 00:30 on the night's own date isn't booked" {
  tab = open_empty_night()
  before = tab.stored(:local, "plan")
  tab.click("Book a story")
  tab.type("Headline", "Honours")
  type_times(tab, "00:30 2027-01-08", "08:00")
  tab.type("From", "20:00")
  tab.type("Until", "08:00")
  tab.click("Book it")
  expect problem(tab) == refusal("00:30", "Sat 9")
  expect ["Headline", "Embargo", "Embargo date", "From"].map(field => tab.value(field))
    == ["Honours", "00:30", "2027-01-08", "20:00"]
  expect tab.stored(:local, "plan") == before

  tab.type("Embargo date", "2027-01-09")
  tab.click("Book it")
  expect ribbons(tab, "Honours") == ["Lead, 00:30–08:00"]
}

test "a story's form refuses the night's own date from 00:00 to 08:00, and no other embargo" {
  set_time_limit(120s)
  (opener, headline) = each(("New story", "Honours"), ("Edit Jobs", "Jobs"))
  tab = open_empty_night()
  write_story(tab, "Jobs", "")
  before = tab.stored(:local, "plan")
  for (embargo, message) in [
    ("00:00 2027-01-08", refusal("00:00", "Sat 9")),
    ("8am 2027-01-08", refusal("08:00", "Sat 9")),
    ("08:01 2027-01-08", ""),
    ("20:00 2027-01-08", ""),
    ("00:30 2027-01-07", ""),
    ("00:30", ""),
  ] {
    tab.click(opener)
    tab.type("Headline", headline)
    type_times(tab, embargo, "08:00")
    tab.click("Save")
    expect problem(tab) == message
    expect (tab.stored(:local, "plan") == before) == (message != "")
    tab.click(if message == "" { "Undo" } else { "Cancel" })
  }
}

test "a story that carries such an embargo over can be edited while it keeps it" {
  tab = open_empty_night()
  write_story(tab, "Jobs", "06:00", expiry: "22:00 2027-01-11")
  start_next_night(tab)
  tab.click("Edit Jobs")
  tab.type("Topic", "Business")
  tab.click("Save")
  expect tab.count(css("dialog")) == 0
  expect story_rows(tab)[0].starts_with("Jobs Business Sat 9 Jan 2027 06:00")

  tab.click("Edit Jobs")
  tab.type("Embargo", "07:00")
  tab.click("Save")
  expect problem(tab) == refusal("07:00", "Sun 10")
}
