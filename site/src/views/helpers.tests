// Steps and questions that the page tests share.
import clock as system_clock { FakeClock }
import json
import test_tabs { BrowserTab, css, open_blank_tab, open_tab, role, wait }
import time
import ../rules/clock { time_text }
import ../rules/helpers { at }
import ../rules/plan { Plan }

pub fn open_with(plan: Plan) -> BrowserTab {
  tab = open_tab("/")
  tab.store(:local, "plan", json.encode(plan))
  tab.reload()
  tab
}

// Tabs in different browsers don't share their storage.
pub fn open_sized(
  width: Int,
  height: Int,
  has_touch: Bool = false,
  browser: Str = "tab",
) -> BrowserTab {
  tab = open_blank_tab(browser: browser)
  if has_touch { tab.add_touch_screen() }
  tab.resize(width, height)
  tab.visit("/")
  tab
}

pub fn open_panel(panel: Str) -> BrowserTab {
  tab = open_tab("/")
  tab.click(role(:tab, panel))
  tab
}

pub fn choose(tab: BrowserTab, choice: Str) {
  tab.click(role(:button, "Plan"))
  tab.click(css(".plan-menu button", text: choice))
}

pub fn upload(tab: BrowserTab, name: Str, text: Str) {
  tab.add_file(name, "application/json", text.bytes)
  tab.click(role(:button, "Plan"))
  tab.type(css("input[type=file]"), name)
  wait(1s)
}

// A clock for the device, which is in UTC. `now` is written as "2027-01-08 18:00".
pub fn clock_at(now: Str) -> FakeClock {
  FakeClock { ms: (time.parse("{now.replace(" ", "T")}:00Z") else panic("not a time")).ms() }
}

// Takes the date that's offered.
pub fn start_next_night(tab: BrowserTab) {
  choose(tab, "Start the next night")
  tab.click("Start the night")
}

// Opens an earlier night, such as "Fri 8 Jan 2027".
pub fn look_up(tab: BrowserTab, night: Str) {
  choose(tab, "Earlier nights")
  tab.click(role(:button, "Night of {night}"))
}

// The same, for a date that's listed twice. The first place is 1.
pub fn look_up_by_place(tab: BrowserTab, place: Int) {
  choose(tab, "Earlier nights")
  tab.click(css(".earlier-nights li:nth-child({place}) button"))
}

pub fn night_shown(tab: BrowserTab) -> Text { tab.texts(css(".night-name")).join("") }

pub fn scrub_to(tab: BrowserTab, time: Str) { tab.type("Clock", "{at(time)}") }

pub fn clock(tab: BrowserTab) -> Text { tab.texts(css(".clock")).join("") }

// What the preview shows, from the top down.
pub fn headlines(tab: BrowserTab) -> List<Text> { tab.texts(css(".paper h3, .paper .hole")) }

// The preview's headlines from the lead down, with a dash for each hole.
pub fn page_at(tab: BrowserTab, time: Str) -> Text {
  scrub_to(tab, time)
  headlines(tab).map(text => if text.ends_with(" is empty") { "-" } else { text }).join(" ")
}

// What the readers' chart says of each of a story's ribbons, such as "Lead, 20:00–22:30".
pub fn ribbons(tab: BrowserTab, headline: Str) -> List<Text> {
  labels =
    List.filled_by(tab.count(css(".ribbon")), i => tab.name_of(css(".ribbon:nth-of-type({i + 1})")))
  labels.filter_map(label => label.strip_prefix("{headline}: ").map(rest => "{rest}"))
}

// The bar of a story that has one booking.
pub fn bar(headline_start: Str) -> Text { css(".bar[aria-label^='{headline_start}']") }

// What a bar says of its booking, such as "Lead, 20:00–03:00".
pub fn booked(tab: BrowserTab, headline_start: Str) -> Text {
  tab.name_of(bar(headline_start)).cut_text(": booked ").1 else ""
}

pub fn problem(tab: BrowserTab) -> Text { tab.texts(css("form .alert")).join("") }

pub fn story_rows(tab: BrowserTab) -> List<Text> {
  tab.click(role(:tab, "Stories"))
  tab.texts(css("tbody tr"))
}

// Fills in a story's times, each of which is written as "09:30" or "09:30 2027-01-09".
pub fn type_times(tab: BrowserTab, embargo: Str, expiry: Str) {
  for (field, entry) in [("Embargo", embargo), ("Expiry", expiry)] {
    (of_day, date) = entry.cut(' ')
    tab.type(field, of_day)
    tab.type("{field} date", date else "")
  }
}

pub fn notices(tab: BrowserTab) -> Text { tab.texts(css(".toast")).join(" ") }

// Moves the pointer to a time on the schedule, in the first lane of a position's row.
pub fn point_at(tab: BrowserTab, position: Int, time: Str) {
  row = css(".track:nth-child({position + 1})")
  (schedule, track) = (tab.bounding_box(css(".schedule")), tab.bounding_box(row))
  tab.point_at(
    css(".schedule"),
    schedule.width * F64(at(time)) / 720.0,
    track.y - schedule.y + 15.0,
  )
}

pub fn hold(tab: BrowserTab, position: Int, time: Str) {
  point_at(tab, position, time)
  tab.pointer_down()
}

// Where the middle of an element is in the window.
pub fn middle_of(tab: BrowserTab, target: Str) -> (F64, F64) {
  box = tab.bounding_box(target)
  (box.x + box.width / 2.0, box.y + box.height / 2.0)
}

// Moves the pointer as a hand would, with no regard to where the page has gone.
pub fn point_in_window(tab: BrowserTab, x: F64, y: F64) {
  whole = tab.bounding_box(css("html"))
  tab.point_at(css("html"), x - whole.x, y - whole.y)
}

// Presses the middle of a bar, and drags it sideways in small steps without letting go. Returns the
// positions that it said it had on the way.
pub fn drag_level(tab: BrowserTab, target: Str, minutes: Int, steps: Int = 12) -> List<Text> {
  (x, y) = middle_of(tab, target)
  distance = tab.bounding_box(css(".schedule")).width * F64(minutes) / 720.0
  point_in_window(tab, x, y)
  tab.pointer_down()
  var positions = Set<Text>()
  for done in 1..=steps {
    point_in_window(tab, x + distance * F64(done) / F64(steps), y)
    (_, booking) = tab.name_of(target).cut_text(": booked ")
    positions.add((booking else "").cut(',').0)
  }

  positions.keys()
}

// The hours that an element covers on the timeline, measured from where it's drawn.
pub fn drawn_over(tab: BrowserTab, target: Str) -> Text {
  (night, box) = (tab.bounding_box(css(".schedule")), tab.bounding_box(target))
  ends = [box.x, box.x + box.width].map(x => {
    time_text(((x - night.x) / night.width * 720.0).round().to_int_clamped(0, 720))
  })

  ends.join("–")
}
