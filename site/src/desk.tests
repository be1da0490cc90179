import test_tabs { BrowserTab, css, open_tab, role, wait }
import ./views/helpers { bar, booked, ribbons }

with test_tabs

// Another tab embargoes the budget story while this one is frozen, and so doesn't hear of it.
fn miss_an_embargo(tab: BrowserTab) {
  other = open_tab("/", browser: "other")
  other.press_in(bar("Budget"), "enter")
  other.click("Edit story")
  other.type("Embargo", "01:00")
  other.click("Save")
  tab.store(:local, "plan", other.stored(:local, "plan"), is_heard: false)
}

test "a tab that slept through another's save doesn't erase the embargo that it set" {
  tab = open_tab("/")
  miss_an_embargo(tab)
  tab.press_in(bar("Council"), "up")
  tab.reload()
  expect ribbons(tab, "Budget passes by a single vote")[0] == "Lead, 01:00–04:00"
}

type Deed = move | unbook | undo | redo | save_a_story | book | unreserve | start_afresh

fn carry_out(deed: Deed, tab: BrowserTab) {
  match deed {
    :move => tab.press_in(bar("Council"), "up")
    :unbook => tab.click("Unbook")
    :undo => tab.click("Undo")
    :redo => tab.click("Redo")
    :save_a_story => {
      tab.click("Edit story")
      tab.type("Expiry", "02:00")
      tab.click("Save")
    }
    :book => {
      tab.click("Book a story")
      tab.type("Headline", "Minister resigns")
      tab.click("Book it")
    }
    :unreserve => {
      tab.click(role(:tab, "Reserve list"))
      tab.click("Take The last lighthouse keeper out of reserve")
    }
    :start_afresh => {
      tab.click(role(:button, "Plan"))
      tab.click("Start an empty night")
    }
  }
}

test "nothing is saved over a plan that this tab hasn't shown" {
  deed = each(Deed.all)
  tab = open_tab("/")
  for key in ["left", "left", "ctrl+z"] { tab.press_in(bar("Council"), key) }
  miss_an_embargo(tab)
  theirs = tab.stored(:local, "plan")
  carry_out(deed, tab)
  expect tab.stored(:local, "plan") == theirs

  // She's told, and is shown their plan, which her Undo can't erase.
  expect tab.texts(css(".toast, .alert")).map(text => text.contains("another tab")) == [true]
  expect ribbons(tab, "Budget passes by a single vote")[0] == "Lead, 01:00–04:00"
  expect tab.is_disabled("Undo") and tab.is_disabled("Redo")
}

test "a form that's refused over a missed save keeps its entries, and can be sent again" {
  tab = open_tab("/")
  miss_an_embargo(tab)
  carry_out(:book, tab)
  tab.click("Book it")
  tab.reload()
  expect booked(tab, "Minister") == "Lead, 00:30–02:30"
  expect ribbons(tab, "Budget passes by a single vote")[0] == "Lead, 01:00–04:00"
}

test "a damaged save doesn't stop the next one, and is set aside" {
  tab = open_tab("/")
  tab.store(:local, "plan", "oops")
  tab.reload()
  tab.press_in(bar("Council"), "up")
  tab.reload()
  expect booked(tab, "Council") == "5th, 22:30–01:00"
  expect tab.stored(:local, "plan.unread") == "oops"
}

test "a tab that couldn't save doesn't erase what another has saved since" {
  (tab, other) = (open_tab("/"), open_tab("/"))
  tab.set_storage_full(true)
  tab.press_in(bar("Council"), "up")
  tab.set_storage_full(false)
  other.press_in(bar("Rovers"), "up")
  theirs = other.stored(:local, "plan")
  wait(1s)
  tab.press_in(bar("Council"), "up")
  expect tab.stored(:local, "plan") == theirs and tab.screen().contains("couldn't")
}

test "once there's room, the next save includes a change that couldn't be saved" {
  tab = open_tab("/")
  tab.set_storage_full(true)
  tab.press_in(bar("Council"), "up")
  tab.set_storage_full(false)
  tab.press_in(bar("Council"), "right")
  tab.reload()
  expect booked(tab, "Council") == "5th, 22:35–01:05"
}

test "choosing one of the report's limits leaves the others as they were last saved" {
  tab = open_tab("/")
  tab.store(:local, "limits", `{"lead_minutes":360}`, is_heard: false)
  tab.type("Crowded at", "4 stories")
  tab.reload()
  expect (tab.value("Stale after one lead for"), tab.value("Crowded at")) == ("360", "4")
}

test "the browser asks before a reload loses a change that couldn't be saved" {
  tab = open_tab("/")
  tab.set_storage_full(true)
  tab.press_in(bar("Council"), "up")
  tab.reload()
  expect tab.browser_messages() == ["Leave site?"]
}

test "the browser asks before leaving just while a form or the plan has something unsaved" {
  (opener, send) = each(("Edit story", "Save"), ("Book a story", "Book it"))
  (stage, is_at_risk) = each(
    ("opened", false),
    ("typed", true),
    ("canceled", false),
    ("saved", false),
    ("no room", true),
    ("room again", false),
  )
  tab = open_tab("/")
  tab.press_in(bar("Council"), "enter")
  tab.click(opener)
  if stage != "opened" { tab.type("Headline", "Minister resigns") }
  tab.set_storage_full(stage == "no room" or stage == "room again")
  match stage {
    "opened" | "typed" => {}
    "canceled" => tab.click("Cancel")
    else => tab.click(send)
  }

  tab.set_storage_full(false)
  if stage == "room again" { tab.press_in(bar("Rovers"), "up") }
  tab.reload()
  expect tab.browser_messages().has("Leave site?") == is_at_risk
}

test "only the last 200 changes can be undone" {
  set_time_limit(240s)
  tab = open_tab("/")
  tab.press_in(bar("Rovers"), "enter")
  for _ in 0..201 { tab.press("p") }
  for _ in 0..200 {
    expect not tab.is_disabled("Undo")
    tab.click("Undo")
  }

  expect tab.is_disabled("Undo") and booked(tab, "Rovers") == "4th, 21:45–07:00, pinned"
}
