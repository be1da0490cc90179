import test_tabs { css, open_tab, wait }
import ./helpers { bar, booked, drawn_over, headlines, notices, ribbons }

with test_tabs

test "a bar shows the hours that an embargo or an expiry takes from it" {
  tab = open_tab("/")
  expect tab.count(css(".bar")) == 10
  expect booked(tab, "Telescope") == "Lead, 23:30–08:00"
  expect tab.texts(css(".embargoed")) == ["00:30", "06:00"]
  expect tab.texts(css(".expired")) == ["02:00"]
}

test "pinning a lead stops it from being pushed, and a second pin there is refused" {
  tab = open_tab("/")
  tab.click(bar("Storm"))
  tab.click("Pin")
  expect ribbons(tab, "Storm Ingrid closes in on the coast") == ["Lead, 20:00–02:00, pinned"]
  tab.click(bar("Budget"))
  tab.click("Pin")
  expect notices(tab)
    .contains("“Storm Ingrid closes in on the coast” is already pinned at Lead, 20:00–03:00.")
  expect booked(tab, "Budget") == "Lead, 22:30–04:00"
}

test "unbooking the lead lets the others back up, and can be undone and redone" {
  tab = open_tab("/")
  tab.click(bar("Telescope"))
  tab.click("Unbook")
  expect headlines(tab)[0] == "Budget passes by a single vote" and not tab.is_visible("Unbook")
  tab.click("Undo")
  expect headlines(tab)[0] == "Telescope finds water on a nearby world"
  tab.click("Redo")
  expect tab.count(bar("Telescope")) == 0 and tab.is_disabled("Redo")
}

test "a second tab's change shows in the first, whose Undo can't erase it" {
  (first, second) = (open_tab("/"), open_tab("/"))
  first.click(bar("Council"))
  first.click("Pin")
  wait(1s)
  second.click(bar("Council"))
  expect booked(second, "Council") == "6th, 22:30–01:00, pinned"
  second.click("Unbook")
  wait(1s)
  expect first.count(bar("Council")) == 0 and not first.is_visible("Unbook")
  expect first.is_disabled("Undo")
}

test "with no room to save, the page says so and keeps the change" {
  tab = open_tab("/")
  tab.set_storage_full(true)
  tab.click(bar("Council"))
  tab.click("Pin")
  expect booked(tab, "Council") == "6th, 22:30–01:00, pinned"
  expect tab.screen().contains("couldn't")
}

test "the hatching, the bar and the playhead are drawn at their own times" {
  tab = open_tab("/")
  expect drawn_over(tab, bar("Storm")) == "20:00–03:00"
  expect drawn_over(tab, css(".expired")) == "02:00–03:00"
  expect drawn_over(tab, css("[data-topic=science] > .embargoed")) == "23:30–00:30"
  expect tab.attribute(css(".playhead"), "style") is some(style) and style.contains("37.5%")
}
