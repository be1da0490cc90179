import test_tabs { BrowserTab, css, open_tab, role, wait }
import ./helpers {
  bar, booked, clock_at, drag_level, headlines, hold, middle_of, notices, open_sized, point_at,
  point_in_window, ribbons,
}

with test_tabs

test "the night follows a bar while it's dragged, and the drop is one step to undo" {
  tab = open_sized(1440, 1000)
  hold(tab, 5, "23:00")
  point_at(tab, 3, "23:10")
  point_at(tab, 0, "22:00")
  expect ribbons(tab, "Council backs night buses")[0] == "Lead, 21:30–22:30"
  expect tab.value("Booked from") == "21:30" and tab.is_disabled("Undo")
  tab.pointer_up()
  expect booked(tab, "Council") == "Lead, 21:30–00:00"
  tab.click("Undo")
  expect booked(tab, "Council") == "6th, 22:30–01:00" and tab.is_disabled("Undo")
}

fn scroll_to_the_foot(tab: BrowserTab) { tab.scroll_by(css(".top-bar"), 0.0, 5000.0) }

test "at the foot of the page, a bar that's dragged sideways keeps its position" {
  set_time_limit(120s)
  (width, height) = each((1920, 1080), (1440, 1000), (1366, 768))
  (story, minutes, position, wanted) = each(
    ("Rovers", 60, "4th", "4th, 22:45–08:00"),
    ("Live", 120, "3rd", "3rd, 23:00–08:00, pinned"),
  )
  tab = open_sized(width, height)
  scroll_to_the_foot(tab)
  expect tab.bounding_box(css(".top-bar")).y < 0.0
  findings = tab.texts(css(".finding"))
  expect drag_level(tab, bar(story), minutes) == [position]
  expect tab.texts(css(".finding")) != findings
  tab.pointer_up()
  expect booked(tab, story) == wanted
}

test "no bar changes position on a level drag, whatever that does to the panel below" {
  set_time_limit(120s)
  (panel, minutes) = (each("Report", "Running order"), each(-180, 180))
  tab = open_sized(1440, 1000)
  tab.click(role(:tab, panel))

  // The window has room for all but the top of the page.
  tab.resize(1440, tab.bounding_box(css(".app")).height.to_int_clamped(0, 5000) - 200)
  for number in 1..=10 {
    tab.scroll_by(css(".schedule"), 0.0, 5000.0)
    (target, top) = (css(".bar:nth-of-type({number})"), tab.bounding_box(css(".schedule")).y)
    before = tab.name_of(target)
    positions = drag_level(tab, target, minutes, steps: 3)
    expect positions.size == 1 and before.contains("booked {positions[0]},")
    expect tab.bounding_box(css(".schedule")).y == top
    tab.press("escape")
    tab.pointer_up()
  }
}

test "nor does it if the page changes for another reason in the middle of the drag"
    with Clock = clock_at("2027-01-09 07:58") {
  (tab, other) = (open_sized(1440, 1000), open_sized(1440, 1000))
  tab.scroll_by(css(".top-bar"), 0.0, each(0.0, 150.0))
  (x, y) = middle_of(tab, bar("Rovers"))
  _ = drag_level(tab, bar("Rovers"), -30, steps: 2)
  if each("another tab takes lanes away", "the night ends") == "the night ends" {
    wait(3m)
    expect tab.is_visible("This night is over.")
  } else {
    for story in ["Storm", "Budget", "Telescope"] { other.press_in(bar(story), "delete") }
    wait(1s)
    expect tab.count(bar("Telescope")) == 0
  }

  point_in_window(tab, x + tab.bounding_box(css(".schedule")).width / 12.0, y)
  tab.pointer_up()
  expect booked(tab, "Rovers") == "4th, 22:45–08:00"
}

test "scrolling in the middle of a drag takes the bar to the row that comes under the pointer" {
  tab = open_sized(1440, 1000)
  scroll_to_the_foot(tab)
  (x, y) = middle_of(tab, bar("Rovers"))
  _ = drag_level(tab, bar("Rovers"), 60, steps: 2)
  tab.scroll_by(bar("Rovers"), 0.0, -36.0)
  expect booked(tab, "Rovers") == "3rd, 22:45–08:00"
  point_in_window(tab, x, y)
  tab.pointer_up()
  expect booked(tab, "Rovers") == "3rd, 21:45–07:00"
}

test "each end of a bar stretches, without changing its row" {
  tab = open_sized(1440, 1000)
  hold(tab, 5, "00:57")
  point_at(tab, 4, "02:57")
  tab.pointer_up()
  hold(tab, 5, "22:33")
  point_at(tab, 5, "20:33")
  tab.pointer_up()
  expect booked(tab, "Council") == "6th, 20:30–03:00"
}

test "Escape puts a dragged bar back" {
  tab = open_sized(1440, 1000)
  hold(tab, 5, "23:00")
  point_at(tab, 0, "01:00")
  expect booked(tab, "Council") == "Lead, 00:30–03:00"
  tab.press("escape")
  tab.pointer_up()
  expect booked(tab, "Council") == "6th, 22:30–01:00" and tab.is_disabled("Undo")
  expect headlines(tab)[0] == "Telescope finds water on a nearby world"
}

test "a pin can't be dropped on another pin" {
  tab = open_sized(1440, 1000)
  tab.click(bar("Council"))
  tab.click("Pin")
  hold(tab, 5, "23:00")
  point_at(tab, 2, "23:00")
  expect tab.count(css(".bar.refused")) == 1
  tab.pointer_up()
  expect booked(tab, "Council") == "6th, 22:30–01:00, pinned"
  expect notices(tab).contains("“Live: floods and road closures” is already pinned")
}

test "a finger rests on a bar to lift it, and a canceled touch changes nothing" {
  tab = open_sized(1440, 1000, has_touch: true)
  tab.finger_down(bar("Council"), 60.0, 10.0)
  wait(1s)
  tab.finger_move(bar("Council"), 260.0, 10.0)
  expect tab.count(css(".bar.held")) == 1
  tab.cancel_touch()
  expect tab.count(css(".bar.held")) == 0 and booked(tab, "Council") == "6th, 22:30–01:00"
}

test "the arrow keys move a bar, which keeps the focus, and stretch it with Shift" {
  tab = open_tab("/")
  tab.focus(bar("Council"))
  for key in ["down", "up", "up", "right", "right", "left", "shift+right"] { tab.press(key) }
  expect booked(tab, "Council") == "4th, 22:35–01:10"
  expect tab.is_focused(bar("Council"))
}

test "a bar that another tab unbooks in the middle of a drag stays unbooked" {
  (tab, other) = (open_sized(1440, 1000), open_sized(1440, 1000))
  hold(tab, 5, "23:00")
  point_at(tab, 0, "22:00")
  other.press_in(bar("Council"), "enter")
  other.click("Unbook")
  wait(1s)
  tab.pointer_up()
  expect tab.count(bar("Council")) == 0 and ribbons(tab, "Council backs night buses") == []

  // The drag is over, so the keys work again.
  tab.press_in(bar("Rovers"), "down")
  expect booked(tab, "Rovers") == "5th, 21:45–07:00"
}

test "a bar that another tab pins in the middle of a drag stays pinned" {
  (tab, other) = (open_sized(1440, 1000), open_sized(1440, 1000))
  hold(tab, 5, "23:00")
  point_at(tab, 5, "22:00")
  other.press_in(bar("Council"), "enter")
  other.click("Pin")
  wait(1s)
  tab.pointer_up()
  expect booked(tab, "Council") == "6th, 21:30–00:00, pinned"
}
