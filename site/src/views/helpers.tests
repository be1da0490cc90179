// Steps and questions that the page tests share.
import clock as system_clock { FakeClock }
import json
import test_tabs { BrowserTab, css, open_tab, role, wait }
import time
import ../rules/clock { time_text }
import ../rules/helpers { at }
import ../rules/plan { Plan }

pub fn open_with(plan: Plan) -> BrowserTab {
  tab = open_tab("/")
  tab.store(:local, "plan", json.encode(plan))
  tab.reload()
  tab
}

pub fn choose(tab: BrowserTab, choice: Str) {
  tab.click(role(:button, "Plan"))
  tab.click(css(".plan-menu button", text: choice))
}

pub fn upload(tab: BrowserTab, name: Str, text: Str) {
  tab.add_file(name, "application/json", text.bytes)
  tab.click(role(:button, "Plan"))
  tab.type(css("input[type=file]"), name)
  wait(1s)
}

// A clock for the device, which is in UTC. `now` is written as "2027-01-08 18:00".
pub fn clock_at(now: Str) -> FakeClock {
  FakeClock { ms: (time.parse("{now.replace(" ", "T")}:00Z") else panic("not a time")).ms() }
}

// Takes the date that's offered.
pub fn start_next_night(tab: BrowserTab) {
  choose(tab, "Start the next night")
  tab.click("Start the night")
}

pub fn night_shown(tab: BrowserTab) -> Text { tab.texts(css(".night-name")).join("") }

pub fn scrub_to(tab: BrowserTab, time: Str) { tab.type("Clock", "{at(time)}") }

pub fn clock(tab: BrowserTab) -> Text { tab.texts(css(".clock")).join("") }

// What the preview shows, from the top down.
pub fn headlines(tab: BrowserTab) -> List<Text> { tab.texts(css(".paper h3, .paper .hole")) }

// What the readers' chart says of each of a story's ribbons, such as "Lead, 20:00–22:30".
pub fn ribbons(tab: BrowserTab, headline: Str) -> List<Text> {
  labels =
    List.filled_by(tab.count(css(".ribbon")), i => tab.name_of(css(".ribbon:nth-of-type({i + 1})")))
  labels.filter_map(label => label.strip_prefix("{headline}: ").map(rest => "{rest}"))
}

// The bar of a story that has one booking.
pub fn bar(headline_start: Str) -> Text { css(".bar[aria-label^='{headline_start}']") }

// What a bar says of its booking, such as "Lead, 20:00–03:00".
pub fn booked(tab: BrowserTab, headline_start: Str) -> Text {
  tab.name_of(bar(headline_start)).cut_text(": booked ").1 else ""
}

pub fn problem(tab: BrowserTab) -> Text { tab.texts(css("form .alert")).join("") }

pub fn story_rows(tab: BrowserTab) -> List<Text> {
  tab.click(role(:tab, "Stories"))
  tab.texts(css("tbody tr"))
}

// Fills in a story's times, each of which is written as "09:30" or "09:30 2027-01-09".
pub fn type_times(tab: BrowserTab, embargo: Str, expiry: Str) {
  for (field, entry) in [("Embargo", embargo), ("Expiry", expiry)] {
    (of_day, date) = entry.cut(' ')
    tab.type(field, of_day)
    tab.type("{field} date", date else "")
  }
}

pub fn notices(tab: BrowserTab) -> Text { tab.texts(css(".toast")).join(" ") }

// Moves the pointer to a time on the schedule, in the first lane of a position's row.
pub fn point_at(tab: BrowserTab, position: Int, time: Str) {
  row = css(".track:nth-child({position + 1})")
  (schedule, track) = (tab.bounding_box(css(".schedule")), tab.bounding_box(row))
  tab.point_at(
    css(".schedule"),
    schedule.width * F64(at(time)) / 720.0,
    track.y - schedule.y + 15.0,
  )
}

// The hours that an element covers on the timeline, measured from where it's drawn.
pub fn drawn_over(tab: BrowserTab, target: Str) -> Text {
  (night, box) = (tab.bounding_box(css(".schedule")), tab.bounding_box(target))
  ends = [box.x, box.x + box.width].map(x => {
    time_text(((x - night.x) / night.width * 720.0).round().to_int_clamped(0, 720))
  })

  ends.join("–")
}
