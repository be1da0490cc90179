import json
import test_tabs { BrowserTab, css, open_tab, wait }
import ../rules/clock { read_time }
import ../rules/helpers as rule_helpers { book, write }
import ../rules/plan { Plan }
import ./helpers { bar, booked, drawn_over, headlines, notices, open_with, ribbons, upload }

with test_tabs

fn enter(tab: BrowserTab, field: Str, text: Str) {
  tab.type(field, text)
  tab.press("enter")
}

test "a bar shows the hours that an embargo or an expiry takes from it" {
  tab = open_tab("/")
  expect tab.count(css(".bar")) == 10
  expect booked(tab, "Telescope") == "Lead, 23:30–08:00"
  expect tab.texts(css(".embargoed")) == ["00:30", "06:00"]
  expect tab.texts(css(".expired")) == ["02:00"]
}

test "a booking can be moved and retimed, and it's still so after a reload" {
  tab = open_tab("/")
  tab.click(bar("Council"))
  expect tab.texts(css(".inspector option:checked")) == ["6th"]
  tab.type("Booked position", "Lead")
  enter(tab, "Booked from", "11pm")
  enter(tab, "Booked until", "0010")
  expect tab.value("Booked from") == "23:00"
  tab.reload()
  expect booked(tab, "Council") == "Lead, 23:00–00:10"
  expect ribbons(tab, "Council backs night buses") == ["Lead, 23:00–00:10"]
}

test "a time that won't do is explained, and the field goes back" {
  tab = open_tab("/")
  tab.click(bar("Council"))
  enter(tab, "Booked from", "noon")
  expect notices(tab).contains("The start has to be a time from 20:00 to 08:00")
  enter(tab, "Booked until", "22:30")
  expect notices(tab).contains("A booking has to end after it starts.")
  expect (tab.value("Booked from"), tab.value("Booked until")) == ("22:30", "01:00")
  expect tab.is_disabled("Undo")
}

fn fields(tab: BrowserTab) -> Text { "{tab.value("Booked from")}–{tab.value("Booked until")}" }

fn enter_both(tab: BrowserTab, from: Str, until: Str) {
  tab.type("Booked from", from)
  tab.press("tab")
  enter(tab, "Booked until", until)
}

test "a bar's two times are judged together, and are one step to undo" {
  tab = open_tab("/")
  tab.click(bar("Council"))
  enter_both(tab, "02:00", "04:00")
  expect booked(tab, "Council") == "6th, 02:00–04:00" and notices(tab) == ""
  tab.click("Undo")
  expect booked(tab, "Council") == "6th, 22:30–01:00" and tab.is_disabled("Undo")

  enter_both(tab, "23:00", "22:00")
  expect notices(tab).contains("A booking has to end after it starts.")
  expect booked(tab, "Council") == "6th, 22:30–01:00" and fields(tab) == "22:30–01:00"
}

type Ending = enter | tab_away | click_away

test "any pair of times is saved whole or not at all, however it's typed and left" {
  set_time_limit(120s)
  (ending, is_end_first) = (each(Ending.all), each(false, true))
  tab = open_tab("/")

  // Once Council is pinned 3rd, Live's pin is in its way from 21:00 to 06:00.
  tab.press_in(bar("Council"), "enter")
  enter(tab, "Booked until", "08:00")
  enter(tab, "Booked from", "07:00")
  tab.type("Booked position", "3rd")
  tab.click("Pin")
  times = ["20:00", "21:00", "06:00", "07:30", "noon"]
  for from in times {
    for until in times {
      entries = [("Booked from", from), ("Booked until", until)]
      for (field, time) in if is_end_first { entries.reversed() } else { entries.list() } {
        tab.type(field, time)
      }

      match ending {
        :enter => tab.press("enter")
        :tab_away => tab.press(if is_end_first { "shift+tab" } else { "tab" })
        :click_away => tab.click(css(".clock"))
      }

      will_do = read_time(from) is some(start)
        and read_time(until) is some(end)
        and start < end
        and (end <= 60 or start >= 600)
      hours = if will_do { "{from}–{until}" } else { "07:00–08:00" }
      expect booked(tab, "Council") == "3rd, {hours}, pinned" and fields(tab) == hours
      expect (notices(tab) == "") == will_do
      if will_do { tab.click("Undo") } else { wait(1m) }
      expect booked(tab, "Council") == "3rd, 07:00–08:00, pinned"
    }
  }
}

test "a time that's typed but not yet saved is dropped by Escape, and guarded from a reload" {
  tab = open_tab("/")
  tab.click(bar("Council"))
  tab.type("Booked from", "23:00")
  tab.press("escape")
  tab.click(bar("Council"))
  expect fields(tab) == "22:30–01:00" and tab.is_disabled("Undo")
  tab.type("Booked from", "23:00")
  tab.reload()
  expect tab.browser_messages() == ["Leave site?"]
}

test "a time that isn't typed over follows another tab's change to it" {
  (tab, other) = (open_tab("/"), open_tab("/"))
  for it in [tab, other] { it.click(bar("Council")) }
  tab.type("Booked until", "03:00")
  enter(other, "Booked from", "21:00")
  wait(1s)
  expect fields(tab) == "21:00–03:00"
  tab.press("enter")
  expect booked(tab, "Council") == "6th, 21:00–03:00"
}

// Whichever of the two stories is booked, its booking has the same id.
fn booking_only(chosen: Int) -> Plan {
  var plan = Plan()
  stories = [write(edit plan, "Ferry"), write(edit plan, "Rovers")]
  book(edit plan, stories[chosen], 0)
  plan
}

test "a typed time isn't given to another story's booking, if another tab replaces the night" {
  (tab, other) = (open_with(booking_only(0)), open_tab("/"))
  tab.press_in(bar("Ferry"), "enter")
  tab.type("Booked until", "03:00")
  upload(other, "rovers.json", json.encode(booking_only(1)))
  tab.press_in("Booked until", "enter")
  expect booked(tab, "Rovers") == "Lead, 20:00–08:00" and fields(tab) == "20:00–08:00"
}

test "pinning a lead stops it from being pushed, and a second pin there is refused" {
  tab = open_tab("/")
  tab.click(bar("Storm"))
  tab.click("Pin")
  expect ribbons(tab, "Storm Ingrid closes in on the coast") == ["Lead, 20:00–02:00, pinned"]
  tab.click(bar("Budget"))
  tab.click("Pin")
  expect notices(tab)
    .contains("“Storm Ingrid closes in on the coast” is already pinned at Lead, 20:00–03:00.")
  expect booked(tab, "Budget") == "Lead, 22:30–04:00"
}

test "unbooking the lead lets the others back up, and can be undone and redone" {
  tab = open_tab("/")
  tab.click(bar("Telescope"))
  tab.click("Unbook")
  expect headlines(tab)[0] == "Budget passes by a single vote" and not tab.is_visible("Unbook")
  tab.click("Undo")
  expect headlines(tab)[0] == "Telescope finds water on a nearby world"
  tab.click("Redo")
  expect tab.count(bar("Telescope")) == 0 and tab.is_disabled("Redo")
}

test "a second tab's change shows in the first, whose Undo can't erase it" {
  (first, second) = (open_tab("/"), open_tab("/"))
  first.click(bar("Council"))
  first.click("Pin")
  wait(1s)
  second.click(bar("Council"))
  expect booked(second, "Council") == "6th, 22:30–01:00, pinned"
  second.click("Unbook")
  wait(1s)
  expect first.count(bar("Council")) == 0 and not first.is_visible("Unbook")
  expect first.is_disabled("Undo")
}

test "with no room to save, the page says so and keeps the change" {
  tab = open_tab("/")
  tab.set_storage_full(true)
  tab.click(bar("Council"))
  tab.click("Pin")
  expect booked(tab, "Council") == "6th, 22:30–01:00, pinned"
  expect tab.screen().contains("couldn't")
}

test "the hatching, the bar and the playhead are drawn at their own times" {
  tab = open_tab("/")
  expect drawn_over(tab, bar("Storm")) == "20:00–03:00"
  expect drawn_over(tab, css(".expired")) == "02:00–03:00"
  expect drawn_over(tab, css("[data-topic=science] > .embargoed")) == "23:30–00:30"
  expect tab.attribute(css(".playhead"), "style") is some(style) and style.contains("37.5%")
}
