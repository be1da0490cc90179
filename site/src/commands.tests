import test_tabs { css, open_tab, role, wait }
import ./views/helpers { bar, booked, clock, open_sized, point_at }

with test_tabs

test "keys move the clock" {
  tab = open_tab("/")
  for key in ["l", "l", "j"] { tab.press(key) }
  expect clock(tab) == "02:00"
  tab.press("k")
  wait(220ms)
  tab.press("k")
  expect clock(tab) == "02:05"
}

test "keys pin, unbook, undo and redo" {
  tab = open_tab("/")
  tab.press_in(bar("Council"), "enter")
  tab.press("p")
  tab.press("delete")
  expect tab.count(bar("Council")) == 0
  tab.press("ctrl+z")
  expect booked(tab, "Council") == "6th, 22:30–01:00, pinned"
  tab.press("ctrl+z")
  tab.press("ctrl+shift+z")
  expect booked(tab, "Council") == "6th, 22:30–01:00, pinned"
}

test "with nothing selected, or in a field, the keys leave the plan alone" {
  tab = open_tab("/")
  for key in ["p", "e", "delete"] { tab.press(key) }
  tab.press_in(bar("Council"), "enter")
  tab.press_in("Booked from", "delete")
  tab.press("escape")
  expect tab.is_disabled("Undo") and not tab.is_visible("Unbook") and tab.count(css("dialog")) == 0
}

test "Delete does nothing in the middle of a drag" {
  tab = open_sized(1440, 1000)
  point_at(tab, 5, "23:00")
  tab.pointer_down()
  point_at(tab, 5, "22:00")
  tab.press("delete")
  tab.pointer_up()
  expect booked(tab, "Council") == "6th, 21:30–00:00"
}

test "keys open the help and the forms, whose fields start empty" {
  tab = open_tab("/")
  tab.press("?")
  expect tab.is_visible(role(:dialog, "How it works"))
  tab.click("Close")
  tab.press("n")
  expect tab.value("Headline") == ""
}

test "Delete on one bar doesn't unbook another" {
  tab = open_tab("/")
  tab.press_in(bar("Storm"), "enter")
  tab.press("tab")
  expect tab.is_focused(bar("Budget"))
  tab.press("delete")
  expect (tab.count(bar("Storm")), tab.count(bar("Budget"))) == (1, 0)
}

test "Delete in the reserve list doesn't unbook a bar" {
  tab = open_tab("/")
  tab.press_in(bar("Storm"), "enter")
  tab.click(role(:tab, "Reserve list"))
  tab.press_in("Take The last lighthouse keeper out of reserve", "delete")
  expect tab.count(bar("Storm")) == 1
}

test "a bar's keys act on the bar that has the focus, and on none from the panels" {
  key = each("p", "e", "delete", "backspace")
  tab = open_tab("/")
  tab.press_in(bar("Storm"), "enter")
  tab.press_in(role(:tab, "Report"), key)
  expect tab.is_disabled("Undo") and tab.count(css("dialog")) == 0

  tab.press_in(bar("Council"), key)
  match key {
    "p" => expect booked(tab, "Council") == "6th, 22:30–01:00, pinned"
    "e" => {
      expect tab.value("Headline") == "Council backs night buses"
      tab.click("Cancel")
    }
    else => expect tab.count(bar("Council")) == 0
  }

  expect booked(tab, "Storm") == "Lead, 20:00–03:00"
}

test "after a story is booked, the keys act on its bar" {
  tab = open_tab("/")
  tab.press_in(bar("Storm"), "n")
  tab.type("Headline", "Minister resigns")
  tab.press("enter")
  for key in ["down", "p"] { tab.press(key) }
  expect booked(tab, "Minister") == "2nd, 00:30–02:30, pinned"
  expect booked(tab, "Storm") == "Lead, 20:00–03:00"
}
