import test_tabs { BrowserTab, open_tab }
import ./views/helpers { bar, ribbons }

with test_tabs

// Another tab embargoes the budget story while this one is frozen, and so doesn't hear of it.
fn miss_an_embargo(tab: BrowserTab) {
  other = open_tab("/", browser: "other")
  other.click(bar("Budget"))
  other.click("Edit story")
  other.type("Embargo", "01:00")
  other.click("Save")
  tab.store(:local, "plan", other.stored(:local, "plan"), is_heard: false)
}

test "a tab that slept through another's save doesn't erase the embargo that it set" {
  tab = open_tab("/")
  miss_an_embargo(tab)
  tab.press_in(bar("Council"), "up")
  tab.reload()
  expect ribbons(tab, "Budget passes by a single vote")[0] == "Lead, 01:00–04:00"
}
