import test_tabs { BrowserTab, css, open_blank_tab, role, wait }
import ./views/helpers { bar, booked, clock, drag_level, middle_of, notices, point_in_window }

with test_tabs

fn open_sized(width: Int, height: Int) -> BrowserTab {
  tab = open_blank_tab()
  tab.add_touch_screen()
  tab.resize(width, height)
  tab.visit("/")
  tab
}

// Selects Storm and types over its end, without pressing Enter.
fn open_with_storm_typed(width: Int, height: Int) -> BrowserTab {
  tab = open_sized(width, height)
  tab.click(bar("Storm"))
  tab.type("Booked until", "22:00")
  tab
}

// The pointer stays where it was pressed, wherever the target goes.
fn click_in_place(tab: BrowserTab, target: Str) {
  (x, y) = middle_of(tab, target)
  point_in_window(tab, x, y)
  tab.pointer_down()
  point_in_window(tab, x, y)
  tab.pointer_up()
}

// Border talks has two bars, and this is the one in the 5th row.
const talks = "#booking-21"

test "Pin is clicked, though the time that was just typed takes a lane away" {
  tab = open_with_storm_typed(1920, 1080)
  click_in_place(tab, "Pin")
  expect booked(tab, "Storm") == "Lead, 20:00–22:00, pinned"
}

test "a bar is dragged along its own row after that time is typed" {
  tab = open_with_storm_typed(1440, 1000)
  expect drag_level(tab, css(talks), 60) == ["5th"]
  expect booked(tab, "Storm") == "Lead, 20:00–22:00"
  tab.pointer_up()
  expect tab.name_of(css(talks)).ends_with("booked 5th, 21:00–02:00")

  // They're two steps, in the order that she took them.
  tab.click("Undo")
  expect booked(tab, "Storm") == "Lead, 20:00–22:00"
  expect tab.name_of(css(talks)).ends_with("booked 5th, 20:00–01:00")
}

test "a bar that's only clicked after that time is typed is selected, and unchanged" {
  tab = open_with_storm_typed(1440, 1000)
  click_in_place(tab, css(talks))
  expect tab.attribute(css(talks), "aria-pressed") == "true"
  expect tab.name_of(css(talks)).ends_with("booked 5th, 20:00–01:00")
  expect booked(tab, "Storm") == "Lead, 20:00–22:00"
}

type Control = pin | unbook | edit_story | own_bar | mark | finding | stories_tab | undo

table target_of(control: Control) -> Text {
  :pin         => "Pin"
  :unbook      => "Unbook"
  :edit_story  => "Edit story"
  :own_bar     => bar("Storm")
  :mark        => css(".mark[aria-label^='02:00–04:00']")
  :finding     => css(".report .stale .finding:last-of-type")
  :stories_tab => role(:tab, "Stories")
  :undo        => "Undo"
}

test "whatever is pressed after a time is typed, it's clicked as it was drawn, and the time is kept" {
  set_time_limit(120s)

  // One time takes a lane away and rewrites the report, and the other brings a warning.
  (until, span) = each(("22:00", "20:00–22:00"), ("noon", "20:00–03:00"))
  is_finger = each(false, true)
  tab = open_sized(1440, 1400)
  for control in Control.all {
    tab.store(:local, "plan", none)
    tab.reload()
    tab.press_in(bar("Council"), "up")
    tab.press_in(bar("Storm"), "enter")
    tab.type("Booked until", until)
    target = target_of(control)
    (label, drawn, timeline) =
      (tab.name_of(target), tab.screen(), tab.bounding_box(css(".timeline")))
    if is_finger {
      tab.tap(target)
    } else {
      (x, y) = middle_of(tab, target)
      point_in_window(tab, x, y)
      tab.pointer_down()
      expect tab.screen() == drawn and tab.bounding_box(css(".timeline")) == timeline
      tab.pointer_up()
    }

    expect notices(tab).contains("The end has to be a time") == (until == "noon")
    match control {
      :pin => {
        expect booked(tab, "Storm") == "Lead, {span}, pinned"
        tab.click("Undo")
      }
      :unbook => {
        expect tab.count(bar("Storm")) == 0
        tab.click("Undo")
      }
      :edit_story => tab.click("Cancel")
      :own_bar => expect tab.attribute(target, "aria-pressed") == "true"
      :mark | :finding => expect label.starts_with(clock(tab))
      :stories_tab => expect tab.is_visible("New story")
      :undo => {
        expect booked(tab, "Storm") == "Lead, 20:00–03:00"
        tab.click("Redo")
      }
    }

    expect booked(tab, "Storm") == "Lead, {span}" and booked(tab, "Council") == "5th, 22:30–01:00"
  }
}

test "a time is saved when the press that leaves it ends with no click" {
  tab = open_with_storm_typed(1440, 1000)

  // Undo is disabled as it's pressed, so it doesn't take the time back.
  if each("a disabled button", "a right click") == "a right click" {
    tab.right_click(css(".clock"))
  } else {
    click_in_place(tab, "Undo")
  }

  wait(100ms)
  expect booked(tab, "Storm") == "Lead, 20:00–22:00"
}

test "clicking from one time to the other saves neither" {
  tab = open_with_storm_typed(1440, 1000)
  tab.click("Booked from")
  wait(1s)
  expect tab.is_disabled("Undo") and tab.value("Booked until") == "22:00"
  tab.type("Booked from", "21:00")
  tab.type("Booked position", "2nd")
  expect booked(tab, "Storm") == "2nd, 21:00–22:00"
}
