import test_tabs { BrowserTab, css, open_blank_tab, role, wait }
import ./views/helpers { bar, booked, clock, drag_level, middle_of, notices, point_in_window }

with test_tabs

// Selects Storm and types over its end, without pressing Enter.
fn open_with_storm_typed(width: Int, height: Int, until: Str = "22:00") -> BrowserTab {
  tab = open_blank_tab()
  tab.add_touch_screen()
  tab.resize(width, height)
  tab.visit("/")
  tab.click(bar("Storm"))
  tab.type("Booked until", until)
  tab
}

// The pointer stays where it was pressed, wherever the target goes.
fn click_in_place(tab: BrowserTab, target: Str) {
  (x, y) = middle_of(tab, target)
  point_in_window(tab, x, y)
  tab.pointer_down()
  point_in_window(tab, x, y)
  tab.pointer_up()
}

// Border talks has two bars, and this is the one in the 5th row.
const talks = "#booking-21"

test "Pin is clicked, though the time that was just typed takes a lane away" {
  tab = open_with_storm_typed(1920, 1080)
  click_in_place(tab, "Pin")
  expect booked(tab, "Storm") == "Lead, 20:00–22:00, pinned"
}

test "a bar is dragged along its own row after that time is typed" {
  tab = open_with_storm_typed(1440, 1000)
  expect drag_level(tab, css(talks), 60) == ["5th"]
  expect booked(tab, "Storm") == "Lead, 20:00–22:00"
  tab.pointer_up()
  expect tab.name_of(css(talks)).ends_with("booked 5th, 21:00–02:00")

  // They're two steps, in the order that she took them.
  tab.click("Undo")
  expect booked(tab, "Storm") == "Lead, 20:00–22:00"
  expect tab.name_of(css(talks)).ends_with("booked 5th, 20:00–01:00")
}

test "a bar that's only clicked after that time is typed is selected, and unchanged" {
  tab = open_with_storm_typed(1440, 1000)
  click_in_place(tab, css(talks))
  expect tab.attribute(css(talks), "aria-pressed") == "true"
  expect tab.name_of(css(talks)).ends_with("booked 5th, 20:00–01:00")
  expect booked(tab, "Storm") == "Lead, 20:00–22:00"
}
