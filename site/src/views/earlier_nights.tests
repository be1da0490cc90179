import test_tabs { BrowserTab, css, open_tab, role, wait }
import ./helpers {
  bar, booked, choose, clock, clock_at, headlines, look_up, look_up_by_place, night_shown, notices,
  open_sized, point_at, scrub_to, start_next_night, upload,
}

with test_tabs
with Clock = clock_at("2027-01-08 18:00")

fn listed(tab: BrowserTab) -> List<Text> {
  choose(tab, "Earlier nights")
  names = tab.texts(css(".earlier-nights li"))
  expect tab.is_visible("There are no earlier nights yet.") == names.is_empty()
  tab.click("Close")
  names
}

fn all_that_is_said(tab: BrowserTab) -> List<Text> {
  ["Stories", "Reserve list", "Running order", "Report"].flat_map(panel => {
    tab.click(role(:tab, panel))
    tab.texts(css(".ribbon, .bar, .paper h3, .finding, tbody tr, .reserve, .update"))
  })
}

test "a closed night stays as it was, and its file opens as the current night" {
  set_time_limit(120s)
  tab = open_tab("/")
  friday = all_that_is_said(tab)
  start_next_night(tab)
  tab.click(role(:tab, "Stories"))
  tab.click("Edit The last lighthouse keeper")
  tab.type("Headline", "The keeper retires")
  for control in ["Save", "Edit Ten dream cruises for spring", "Delete story"] {
    tab.click(control)
  }

  tab.reload()

  look_up(tab, "Fri 8 Jan 2027")
  expect night_shown(tab) == "Night of Fri 8 Jan 2027 Closed"
    and tab.is_visible("This night is closed.")
  expect all_that_is_said(tab) == friday
  scrub_to(tab, "04:00")
  expect headlines(tab)[4..] == ["Ten dream cruises for spring", "The last lighthouse keeper"]

  choose(tab, "Save to a file")
  tab.click("Back to the current night")
  expect night_shown(tab) == "Night of Sat 9 Jan 2027" and headlines(tab)[0] == "The keeper retires"
  upload(tab, "friday.json", tab.downloads()[0].text())
  scrub_to(tab, "00:30")
  expect night_shown(tab) == "Night of Fri 8 Jan 2027" and all_that_is_said(tab) == friday
  tab.press_in(bar("Council"), "up")
  expect booked(tab, "Council") == "5th, 22:30–01:00" and listed(tab) == ["Night of Fri 8 Jan 2027"]

  // Closing Friday again lists it twice, with the edited one first.
  start_next_night(tab)
  for (place, position) in [(1, "5th"), (2, "6th")] {
    look_up_by_place(tab, place)
    expect booked(tab, "Council") == "{position}, 22:30–01:00"
  }
}

test "a closed night can be played and downloaded" {
  tab = open_tab("/")
  start_next_night(tab)
  look_up(tab, "Fri 8 Jan 2027")
  tab.click("Play the night")
  wait(220ms)
  tab.click("Pause")
  expect clock(tab) == "00:35"
  tab.click(role(:tab, "Running order"))
  tab.click("Download as text")
  expect tab.downloads()[0].text().starts_with("Night of Fri 8 Jan 2027\n20:00\n  “Storm Ingrid")
}

test "no control, key or drag in a closed night changes any night" {
  set_time_limit(120s)
  tab = open_sized(1440, 1000)
  start_next_night(tab)

  // The current night has the same date and ids, and there are steps to undo and to redo.
  for choice in ["Load the sample night", "Start an empty night"] { choose(tab, choice) }
  tab.click("Undo")
  look_up(tab, "Fri 8 Jan 2027")
  (saved, said) = (tab.stored(:local, "plan"), all_that_is_said(tab))

  for time in ["23:00", "00:57", "05:00"] {
    point_at(tab, 5, time)
    tab.pointer_down()
    point_at(tab, 4, "03:00")
    expect booked(tab, "Council") == "6th, 22:30–01:00"
    tab.pointer_up()
  }

  for key in [
    "up", "left", "shift+right", "p", "e", "n", "delete", "backspace", "ctrl+z", "ctrl+shift+z",
  ] {
    tab.press_in(bar("Council"), key)
    expect tab.stored(:local, "plan") == saved and tab.count(css("dialog")) == 0
  }

  expect notices(tab).contains("This night is closed, so it can't be changed.")
  expect tab.value("Booked from") == "22:30"
    and tab.count(css(".inspector :is(input, select, button):enabled")) == 0
  expect ["Undo", "Redo", "Book a story"].all(control => tab.is_disabled(control))
  expect all_that_is_said(tab) == said and booked(tab, "Council") == "6th, 22:30–01:00"
  tab.click(role(:tab, "Stories"))
  expect tab.is_disabled("New story") and tab.count(css("tbody button")) == 0
  tab.click(role(:tab, "Reserve list"))
  expect tab.count(css(".panel button:enabled")) == 0
  tab.click(role(:button, "Plan"))
  expect tab.texts(css(".plan-menu button:enabled")) == ["Earlier nights", "Save to a file"]
}

test "the last 14 nights are kept, and Undo restores the list" {
  set_time_limit(120s)
  tab = open_tab("/")
  start_next_night(tab)
  tab.click("Undo")
  expect listed(tab) == []

  weekdays = ["Fri", "Sat", "Sun", "Mon", "Tue", "Wed", "Thu"]
  names = List.filled_by(15, days => "Night of {weekdays[days % 7]} {8 + days} Jan 2027").reversed()
  for _ in 0..15 { start_next_night(tab) }
  expect night_shown(tab) == "Night of Sat 23 Jan 2027" and listed(tab) == names[..14]
  tab.click("Undo")
  expect night_shown(tab) == "Night of Fri 22 Jan 2027" and listed(tab) == names[1..]
  tab.reload()
  expect listed(tab) == names[1..]
}

test "the night that's being looked at stays put when another tab closes one more" {
  (tab, other) = (open_tab("/"), open_tab("/"))
  start_next_night(tab)
  look_up(tab, "Fri 8 Jan 2027")
  wait(1s)
  start_next_night(other)
  wait(1s)
  expect night_shown(tab) == "Night of Fri 8 Jan 2027 Closed"
  tab.click("Back to the current night")
  expect night_shown(tab) == "Night of Sun 10 Jan 2027"
}

test "with no room to save, closing a night is lost whole, and she's asked before leaving" {
  tab = open_tab("/")
  tab.press_in(bar("Council"), "up")
  friday = tab.stored(:local, "plan")
  tab.set_storage_full(true)
  start_next_night(tab)
  expect tab.stored(:local, "plan") == friday
  tab.reload()
  expect tab.browser_messages() == ["Leave site?"]
}

test "two nights that were closed with one date are both kept through a reload, the latest first"
    with Clock = clock_at("2027-03-01 09:00") {
  tab = open_tab("/")
  start_next_night(tab)
  choose(tab, "Load the sample night")
  tab.press_in(bar("Rovers"), "p")
  start_next_night(tab)
  tab.reload()
  expect listed(tab) == ["Night of Mon 1 Mar 2027", "Night of Mon 1 Mar 2027"]
  for (place, rovers) in [(1, "4th, 21:45–07:00, pinned"), (2, "4th, 21:45–07:00")] {
    look_up_by_place(tab, place)
    expect booked(tab, "Rovers") == rovers
  }
}
