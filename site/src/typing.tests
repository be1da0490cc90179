// All the page tests of a bar's typed times, and so of typing.stet and controls.stet.
import json
import test_tabs { BrowserTab, css, open_tab, role, wait }
import ./rules/clock as rule_clock { read_time }
import ./rules/helpers as rule_helpers { book, write }
import ./rules/plan { Plan }
import ./views/helpers {
  bar, booked, choose, clock, drag_level, headlines, hold, middle_of, notices, open_sized,
  open_with, point_at, point_in_window, ribbons, scrub_to, upload,
}

with test_tabs

// ---- Typing in the two fields ----

fn type_and_enter(tab: BrowserTab, field: Str, text: Str) {
  tab.type(field, text)
  tab.press("enter")
}

test "a booking can be moved and retimed, and it's still so after a reload" {
  tab = open_tab("/")
  tab.click(bar("Council"))
  expect tab.texts(css(".inspector option:checked")) == ["6th"]
  tab.type("Booked position", "Lead")
  type_and_enter(tab, "Booked from", "11pm")
  type_and_enter(tab, "Booked until", "0010")
  expect tab.value("Booked from") == "23:00"
  tab.reload()
  expect booked(tab, "Council") == "Lead, 23:00–00:10"
  expect ribbons(tab, "Council backs night buses") == ["Lead, 23:00–00:10"]
}

test "a time that won't do is explained, and the field goes back" {
  tab = open_tab("/")
  tab.click(bar("Council"))
  type_and_enter(tab, "Booked from", "noon")
  expect notices(tab).contains("The start has to be a time from 20:00 to 08:00")
  type_and_enter(tab, "Booked until", "22:30")
  expect notices(tab).contains("A booking has to end after it starts.")
  expect (tab.value("Booked from"), tab.value("Booked until")) == ("22:30", "01:00")
  expect tab.is_disabled("Undo")
}

fn fields(tab: BrowserTab) -> Text { "{tab.value("Booked from")}–{tab.value("Booked until")}" }

fn enter_both(tab: BrowserTab, from: Str, until: Str) {
  tab.type("Booked from", from)
  tab.press("tab")
  type_and_enter(tab, "Booked until", until)
}

test "a bar's two times are judged together, and are one step to undo" {
  tab = open_tab("/")
  tab.click(bar("Council"))
  enter_both(tab, "02:00", "04:00")
  expect booked(tab, "Council") == "6th, 02:00–04:00" and notices(tab) == ""
  tab.click("Undo")
  expect booked(tab, "Council") == "6th, 22:30–01:00" and tab.is_disabled("Undo")

  enter_both(tab, "23:00", "22:00")
  expect notices(tab).contains("A booking has to end after it starts.")
  expect booked(tab, "Council") == "6th, 22:30–01:00" and fields(tab) == "22:30–01:00"
}

type Ending = enter | tab_away | click_away

test "any pair of times is saved whole or not at all, however it's typed and left" {
  set_time_limit(120s)
  (ending, is_end_first) = (each(Ending.all), each(false, true))
  tab = open_tab("/")

  // Once Council is pinned 3rd, Live's pin is in its way from 21:00 to 06:00.
  tab.press_in(bar("Council"), "enter")
  type_and_enter(tab, "Booked until", "08:00")
  type_and_enter(tab, "Booked from", "07:00")
  tab.type("Booked position", "3rd")
  tab.click("Pin")
  times = ["20:00", "21:00", "06:00", "07:30", "noon"]
  for from in times {
    for until in times {
      entries = [("Booked from", from), ("Booked until", until)]
      for (field, time) in if is_end_first { entries.reversed() } else { entries.list() } {
        tab.type(field, time)
      }

      match ending {
        :enter => tab.press("enter")
        :tab_away => tab.press(if is_end_first { "shift+tab" } else { "tab" })
        :click_away => tab.click(css(".clock"))
      }

      will_do = read_time(from) is some(start)
        and read_time(until) is some(end)
        and start < end
        and (end <= 60 or start >= 600)
      hours = if will_do { "{from}–{until}" } else { "07:00–08:00" }
      expect booked(tab, "Council") == "3rd, {hours}, pinned" and fields(tab) == hours
      expect (notices(tab) == "") == will_do
      if will_do { tab.click("Undo") } else { wait(1m) }
      expect booked(tab, "Council") == "3rd, 07:00–08:00, pinned"
    }
  }
}

test "a time that's typed but not yet saved is dropped by Escape, and guarded from a reload" {
  tab = open_tab("/")
  tab.click(bar("Council"))
  tab.type("Booked from", "23:00")
  tab.press("escape")
  tab.click(bar("Council"))
  expect fields(tab) == "22:30–01:00" and tab.is_disabled("Undo")
  tab.type("Booked from", "23:00")
  tab.reload()
  expect tab.browser_messages() == ["Leave site?"]
}

test "a time that isn't typed over follows another tab's change to it" {
  (tab, other) = (open_tab("/"), open_tab("/"))
  for it in [tab, other] { it.click(bar("Council")) }
  tab.type("Booked until", "03:00")
  type_and_enter(other, "Booked from", "21:00")
  wait(1s)
  expect fields(tab) == "21:00–03:00"
  tab.press("enter")
  expect booked(tab, "Council") == "6th, 21:00–03:00"
}

// Whichever of the two stories is booked, its booking has the same id.
fn booking_only(chosen: Int) -> Plan {
  var plan = Plan()
  stories = [write(edit plan, "Ferry"), write(edit plan, "Rovers")]
  book(edit plan, stories[chosen], 0)
  plan
}

test "a typed time isn't given to another story's booking, if another tab replaces the night" {
  (tab, other) = (open_with(booking_only(0)), open_tab("/"))
  tab.press_in(bar("Ferry"), "enter")
  tab.type("Booked until", "03:00")
  upload(other, "rovers.json", json.encode(booking_only(1)))
  tab.press_in("Booked until", "enter")
  expect booked(tab, "Rovers") == "Lead, 20:00–08:00" and fields(tab) == "20:00–08:00"
}

// ---- Leaving them by a press, which mustn't lose the times or the click ----

// Selects Storm and types over its end, without pressing Enter.
fn open_with_storm_typed(width: Int, height: Int) -> BrowserTab {
  tab = open_sized(width, height, has_touch: true)
  tab.click(bar("Storm"))
  tab.type("Booked until", "22:00")
  tab
}

// The pointer stays where it was pressed, wherever the target goes.
fn click_in_place(tab: BrowserTab, target: Str) {
  (x, y) = middle_of(tab, target)
  point_in_window(tab, x, y)
  tab.pointer_down()
  point_in_window(tab, x, y)
  tab.pointer_up()
}

// Border talks has two bars, and this is the one in the 5th row.
const talks = "Border talks resume at dawn: booked 5th"

test "Pin is clicked, though the time that was just typed takes a lane away" {
  tab = open_with_storm_typed(1920, 1080)
  click_in_place(tab, "Pin")
  expect booked(tab, "Storm") == "Lead, 20:00–22:00, pinned"
}

test "a bar is dragged along its own row after that time is typed" {
  tab = open_with_storm_typed(1440, 1000)
  expect drag_level(tab, bar(talks), 60) == ["5th"]
  expect booked(tab, "Storm") == "Lead, 20:00–22:00"
  tab.pointer_up()
  expect booked(tab, talks) == "5th, 21:00–02:00"

  // They're two steps, in the order that she took them.
  tab.click("Undo")
  expect booked(tab, "Storm") == "Lead, 20:00–22:00"
  expect booked(tab, talks) == "5th, 20:00–01:00"
}

test "a bar that's only clicked after that time is typed is selected, and unchanged" {
  tab = open_with_storm_typed(1440, 1000)
  click_in_place(tab, bar(talks))
  expect tab.attribute(bar(talks), "aria-pressed") == "true"
  expect booked(tab, talks) == "5th, 20:00–01:00"
  expect booked(tab, "Storm") == "Lead, 20:00–22:00"
}

type Control = pin | unbook | edit_story | own_bar | mark | finding | stories_tab | undo

table target_of(control: Control) -> Text {
  :pin         => "Pin"
  :unbook      => "Unbook"
  :edit_story  => "Edit story"
  :own_bar     => bar("Storm")
  :mark        => css(".mark[aria-label^='02:00–04:00']")
  :finding     => css(".report .stale .finding:last-of-type")
  :stories_tab => role(:tab, "Stories")
  :undo        => "Undo"
}

test "whatever is pressed after a time is typed, it's clicked as it was drawn, and the time is kept" {
  set_time_limit(120s)

  // One time takes a lane away and rewrites the report, and the other brings a warning.
  (until, span) = each(("22:00", "20:00–22:00"), ("noon", "20:00–03:00"))
  is_finger = each(false, true)
  tab = open_sized(1440, 1400, has_touch: true)
  for control in Control.all {
    tab.store(:local, "plan", none)
    tab.reload()
    tab.press_in(bar("Council"), "up")
    tab.press_in(bar("Storm"), "enter")
    tab.type("Booked until", until)
    target = target_of(control)
    (label, drawn, timeline) =
      (tab.name_of(target), tab.screen(), tab.bounding_box(css(".timeline")))
    if is_finger {
      tab.tap(target)
    } else {
      (x, y) = middle_of(tab, target)
      point_in_window(tab, x, y)
      tab.pointer_down()
      expect tab.screen() == drawn and tab.bounding_box(css(".timeline")) == timeline
      tab.pointer_up()
    }

    expect notices(tab).contains("The end has to be a time") == (until == "noon")
    match control {
      :pin => {
        expect booked(tab, "Storm") == "Lead, {span}, pinned"
        tab.click("Undo")
      }
      :unbook => {
        expect tab.count(bar("Storm")) == 0
        tab.click("Undo")
      }
      :edit_story => tab.click("Cancel")
      :own_bar => expect tab.attribute(target, "aria-pressed") == "true"
      :mark | :finding => expect label.starts_with(clock(tab))
      :stories_tab => expect tab.is_visible("New story")
      :undo => {
        expect booked(tab, "Storm") == "Lead, 20:00–03:00"
        tab.click("Redo")
      }
    }

    expect booked(tab, "Storm") == "Lead, {span}" and booked(tab, "Council") == "5th, 22:30–01:00"
  }
}

test "a time is saved when the press that leaves it ends with no click" {
  tab = open_with_storm_typed(1440, 1000)

  // Undo is disabled as it's pressed, so it doesn't take the time back.
  if each("a disabled button", "a right click") == "a right click" {
    tab.right_click(css(".clock"))
  } else {
    click_in_place(tab, "Undo")
  }

  wait(100ms)
  expect booked(tab, "Storm") == "Lead, 20:00–22:00"
}

test "clicking from one time to the other saves neither" {
  tab = open_with_storm_typed(1440, 1000)
  tab.click("Booked from")
  wait(1s)
  expect tab.is_disabled("Undo") and tab.value("Booked until") == "22:00"
  tab.type("Booked from", "21:00")
  tab.type("Booked position", "2nd")
  expect booked(tab, "Storm") == "2nd, 21:00–22:00"
}

test "dragging a bar keeps the time that was just typed for it" {
  tab = open_sized(1440, 1000)
  tab.click(bar("Council"))
  tab.type("Booked until", "03:00")
  hold(tab, 5, "23:00")
  point_at(tab, 4, "23:00")
  tab.pointer_up()
  expect booked(tab, "Council") == "5th, 22:30–03:00"
}

test "a time that's typed for one bar is kept when a finger lifts another" {
  tab = open_sized(1440, 1000, has_touch: true)
  tab.tap(bar("Council"))
  tab.type("Booked until", "03:00")
  tab.finger_down(bar("Rovers"), 60.0, 10.0)
  wait(1s)
  tab.finger_up()
  expect booked(tab, "Council") == "6th, 22:30–03:00"
}

test "a typed time is kept, whatever is pressed on the schedule next, and with what" {
  (target, x) =
    each((bar("Council"), 60.0), (bar("Rovers"), 60.0), (css(".track:nth-child(5)"), 800.0))
  (is_finger, is_dragged) = (each(false, true), each(false, true))
  tab = open_sized(1440, 1000, has_touch: true)
  tab.tap(bar("Council"))
  tab.type("Booked until", "03:00")
  if is_finger {
    tab.finger_down(target, x, 10.0)
    if is_dragged { wait(1s) }
    tab.finger_up()
  } else {
    tab.point_at(target, x, 10.0)
    tab.pointer_down()
    if is_dragged { tab.point_at(target, x, 20.0) }
    tab.pointer_up()
  }

  tab.reload()
  expect booked(tab, "Council") == "6th, 22:30–03:00"
}

// ---- Controls that go by the plan, and give what they would have after Enter ----

fn click_or_tap(tab: BrowserTab, target: Str, is_finger: Bool) {
  if is_finger { tab.tap(target) } else { tab.click(target) }
}

fn files(tab: BrowserTab) -> List<Text> { tab.downloads().map(file => file.text()) }

// What a running order says of a story, as in "02:00 takes 5th".
fn mentions(file: Str, headline_start: Str) -> List<Text> {
  var found = List<Text>(), time = ""
  for line in file.lines() {
    if not line.starts_with(" ") { time = line }
    if line.starts_with("  “{headline_start}") and line.cut_text("” ").1 is some(words) {
      found.push("{time} {words}")
    }
  }

  found
}

fn open_running_order(browser: Str = "tab") -> BrowserTab {
  tab = open_sized(1920, 1080, has_touch: true, browser: browser)
  tab.click(role(:tab, "Running order"))
  tab
}

test "a downloaded running order has the two times that were just typed" {
  is_finger = each(false, true)
  (tab, entered) = (open_running_order(), open_running_order(browser: "other"))
  for it in [tab, entered] {
    it.click(bar("Rovers"))
    it.type("Booked from", "02:00")
    it.press("tab")
    it.type("Booked until", "04:00")
    if it == entered { it.press("enter") }
    click_or_tap(it, "Download as text", is_finger)
  }

  [file] = files(tab) else panic("there isn't just one file")
  expect file.lines()[1..].filter(line => not line.starts_with(" "))
    == ["20:00", "21:00", "22:30", "00:30", "01:00", "02:00", "04:00", "06:00"]
  expect mentions(file, "Rovers") == ["02:00 takes 5th.", "04:00 leaves as its booking ends."]
  expect files(entered) == [file]
}

test "a time that's saved by a download is one step to undo" {
  tab = open_running_order()
  tab.click(bar("Storm"))
  tab.type("Booked until", "22:00")
  click_or_tap(tab, "Download as text", each(false, true))
  expect files(tab).map(file => mentions(file, "Storm"))
    == [["20:00 takes the lead.", "22:00 leaves as its booking ends."]]
  tab.click("Undo")
  expect booked(tab, "Storm") == "Lead, 20:00–03:00" and tab.is_disabled("Undo")
}

test "after a time that won't do, the download is of the plan as it was" {
  tab = open_running_order()
  tab.click("Download as text")
  unchanged = files(tab)[0]
  tab.click(bar("Storm"))
  tab.type("Booked until", "noon")
  click_or_tap(tab, "Download as text", each(false, true))
  expect notices(tab).contains("The end has to be a time from 20:00 to 08:00, such as 23:30.")
  expect booked(tab, "Storm") == "Lead, 20:00–03:00"
  expect files(tab) == [unchanged, unchanged]
}

test "a night's file has the time that was just typed" {
  tab = open_with_storm_typed(1920, 1080)
  choose(tab, "Save to a file")
  expect booked(tab, "Storm") == "Lead, 20:00–22:00"
  choose(tab, "Save to a file")
  expect files(tab)[0] == files(tab)[1]
}

test "there's a file just if the typed times leave a running order" {
  var plan = Plan()
  book(edit plan, write(edit plan, "Ferry", embargo: "02:00"), 0, "20:00", "01:00")
  tab = open_with(plan)
  tab.resize(1920, 1080)
  tab.click(role(:tab, "Running order"))
  tab.press_in(bar("Ferry"), "enter")
  expect tab.is_disabled("Download as text")
  tab.type("Booked until", "08:00")
  click_in_place(tab, "Download as text")
  expect files(tab).map(file => mentions(file, "Ferry"))
    == [["02:00 takes the lead as its embargo lifts."]]

  tab.type("Booked until", "01:00")
  click_in_place(tab, "Download as text")
  expect tab.is_visible("Nothing reaches the page yet.") and tab.is_disabled("Download as text")
  expect files(tab).size == 1
}

test "a step between changes goes by the time that was just typed" {
  (from, step, to) = each(("21:50", "Next change", "22:00"), ("03:00", "Previous change", "01:00"))
  tab = open_sized(1920, 1080, has_touch: true)
  scrub_to(tab, from)
  tab.click(bar("Storm"))
  tab.type("Booked until", "22:00")
  click_or_tap(tab, step, each(false, true))
  expect clock(tab) == to and booked(tab, "Storm") == "Lead, 20:00–22:00"
}

test "a story that's never seen leads to the start that was just typed for it" {
  tab = open_sized(1920, 1080, has_touch: true)
  tab.click(bar("Council"))
  tab.type("Booked from", "23:15")
  click_or_tap(tab, css(".unseen .finding"), each(false, true))
  expect clock(tab) == "23:15" and booked(tab, "Council") == "6th, 23:15–01:00"
}

test "a finding leads to the time that it showed, though the typed time does away with it" {
  finding = "02:00–04:00 Nothing on the page changes for 2 h."
  tab = open_with_storm_typed(1920, 1080)
  click_or_tap(tab, finding, each(false, true))
  expect clock(tab) == "02:00" and booked(tab, "Storm") == "Lead, 20:00–22:00"
  expect not tab.is_visible(finding)
}

// What's typed over a story's bar, with a panel showing and the clock at 01:30.
data Scene { panel: Text, story: Text, field: Text, time: Text }

fn Scene.set_up(self, tab: BrowserTab) {
  tab.store(:local, "plan", none)
  tab.reload()
  tab.click(role(:tab, @panel))
  scrub_to(tab, "01:30")
  tab.press_in(bar(@story), "enter")
  tab.type(@field, @time)
}

// The names of the buttons that can be clicked, apart from the bars and the tabs. Those outside the
// panel are the same whichever is showing, so they're listed only with the report.
fn buttons(tab: BrowserTab, panel: Str) -> List<Text> {
  (above, rest) = tab.screen().cut_text("\n[Report")
  inside = (rest else panic("there are no tabs")).cut('\n').1 else ""
  shown = if panel == "Report" { "{above}{inside}" } else { "{inside}" }
  shown.split('[')
    .list()[1..]
    .map(piece => "{piece.cut(']').0}")
    .filter(name => not name.ends_with(", disabled") and not name.contains(": booked "))
}

fn expect_every_button_to_act_as_after_enter(scene: Scene) {
  (tab, entered) = (open_tab("/"), open_tab("/", browser: "other"))
  scene.set_up(tab)
  names = buttons(tab, scene.panel)
  expect not names.is_empty()
  for name in names {
    for it in [tab, entered] { scene.set_up(it) }
    entered.press("enter")

    // The report's summary is named by its counts, which the times may change.
    target = if name.contains("stale stretches") { css(".summary") } else { name }
    tab.click(target)

    // If the times do away with a button, it still leads to the time or the story that it showed.
    if entered.count(target) > 0 {
      entered.click(target)
    } else if name.starts_with("Council") {
      entered.press_in(bar("Council"), "enter")
      scrub_to(entered, entered.value("Booked from"))
    } else {
      scrub_to(entered, (name.strip_prefix("Preview ") else name).first_bytes(5))
    }

    expect (name, tab.screen(), files(tab)) == (name, entered.screen(), files(entered))
  }
}

test "every button gives what it would have if Enter had been pressed first" {
  set_time_limit(120s)

  // The first moves the changes on both sides of the clock, and the second an unseen story.
  (story, field, time) = each(
    ("Storm", "Booked until", "22:00"),
    ("Council", "Booked from", "23:15"),
    ("Storm", "Booked until", "noon"),
  )
  panel = each("Report", "Running order")
  expect_every_button_to_act_as_after_enter(Scene { panel, story, field, time })
}

// These panels need Chromium, which is slower.
test "so does every button in Stories and the reserve list" {
  set_time_limit(240s)
  panel = each("Stories", "Reserve list")
  scene = Scene { panel, story: "Storm", field: "Booked until", time: "22:00" }
  expect_every_button_to_act_as_after_enter(scene)
}

// Puts a finger or the mouse's button down on a point of an element.
fn press_at(tab: BrowserTab, target: Str, x: F64, y: F64, is_finger: Bool) {
  if is_finger { return tab.finger_down(target, x, y) }
  tab.point_at(target, x, y)
  tab.pointer_down()
}

fn move_to(tab: BrowserTab, target: Str, x: F64, y: F64, is_finger: Bool) {
  if is_finger { tab.finger_move(target, x, y) } else { tab.point_at(target, x, y) }
}

test "the preview has the time that was just typed while the clock is still being dragged" {
  (target, hour, is_finger) =
    each((css(".flow-chart"), 1.0, false), (css(".ruler"), 4.5, false), (css(".ruler"), 4.5, true))
  tab = open_with_storm_typed(1920, 1080)
  hour_width = tab.bounding_box(target).width / 12.0
  press_at(tab, target, hour * hour_width, 17.0, is_finger)
  move_to(tab, target, 3.0 * hour_width, 17.0, is_finger)
  expect clock(tab) == "23:00"
  expect headlines(tab).map(headline => "{headline.cut(' ').0}")
    == ["Budget", "Ferry", "Live:", "Rovers", "Border", "Council"]
}

test "every way to scrub gives what it would have if Enter had been pressed first" {
  set_time_limit(120s)

  // These take a lane away, shorten the report, and bring a warning.
  (story, field, time) = each(
    ("Storm", "Booked until", "22:00"),
    ("Rovers", "Booked from", "22:45"),
    ("Storm", "Booked until", "noon"),
  )

  // At its foot, a page that gets shorter would slide Next change under the first of these presses.
  // The second is on the chart's last ribbon, which a save can take away.
  (width, scroll, target, share, y) = each(
    (1440, 5000.0, css(".flow-chart"), 0.36, 4.0),
    (1440, 0.0, css(".flow-chart"), 0.96, 198.0),
    (1440, 5000.0, "Clock", 0.7, 17.0),
    (900, 100.0, "Preview time", 0.7, 8.0),
  )
  tabs = [
    open_sized(width, 1300, has_touch: true),
    open_sized(width, 1300, has_touch: true, browser: "other"),
  ]
  for (is_finger, is_dragged) in [(false, true), (true, true), (true, false)] {
    var held = List<Text>()
    for tab in tabs {
      Scene { panel: "Report", story, field, time }.set_up(tab)
      if tab == tabs[1] { tab.press("enter") }
      tab.scroll_by(css(".schedule"), 0.0, scroll)
      x = tab.bounding_box(target).width * share
      press_at(tab, target, x, y, is_finger)
      if is_dragged { move_to(tab, target, x / 2.0, y, is_finger) }

      // A finger that's only resting on a slider hasn't moved it yet.
      held.push(if clock(tab) == "01:30" { "" } else { tab.screen() })
      if is_finger { tab.finger_up() } else { tab.pointer_up() }
      wait(1s)
    }

    expect held[0] == held[1]
    expect tabs[0].screen() == tabs[1].screen() and clock(tabs[0]) != "01:30"
    expect tabs[0].bounding_box(css(".app")).height == tabs[1].bounding_box(css(".app")).height
  }
}

test "the report's summary scrolls to where the typed time has put the report" {
  tabs = [
    open_sized(1920, 1080, has_touch: true),
    open_sized(1920, 1080, has_touch: true, browser: "other"),
  ]
  for tab in tabs {
    // This adds a lane.
    tab.click(bar("Shipyard"))
    tab.type("Booked from", "00:00")
    if tab == tabs[1] { tab.press("enter") }
    tab.click(css(".summary"))
    wait(2s)
  }

  expect tabs[0].bounding_box(css("#panels")) == tabs[1].bounding_box(css("#panels"))
}

test "a typed time is saved before Redo, which leaves nothing to redo" {
  tab = open_sized(1920, 1080, has_touch: true)
  for control in [bar("Rovers"), "Pin", "Undo"] { tab.click(control) }
  tab.type("Booked until", "05:00")
  click_or_tap(tab, "Redo", each(false, true))
  expect booked(tab, "Rovers") == "4th, 21:45–05:00" and tab.is_disabled("Redo")
}
