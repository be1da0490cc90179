import test_tabs { css, open_tab }
import ./helpers { bar, clock, drawn_over, ribbons }

with test_tabs

test "the storm's ribbon steps down under each new lead, and ends at its expiry" {
  tab = open_tab("/")
  expect ribbons(tab, "Storm Ingrid closes in on the coast")
    == ["Lead, 20:00–22:30", "2nd, 22:30–00:30, pushed down", "4th, 00:30–02:00, pushed down"]
  expect ribbons(tab, "Live: floods and road closures") == ["3rd, 21:00–06:00, pinned"]
  expect ribbons(tab, "Council backs night buses") == []
}

test "a ribbon is drawn in its row and over its hours, and a bend joins two rows" {
  tab = open_tab("/")
  chart = tab.bounding_box(css(".flow-chart"))
  pin = tab.bounding_box(css(".ribbon.pinned"))
  expect (pin.x - chart.x - chart.width / 12.0).abs() < 1.0
  expect (pin.width - chart.width * 9.0 / 12.0).abs() < 1.0
  expect pin.y - chart.y == 2.0 * 36.0 + 6.0

  // The storm leaves the lead at 22:30, which is minute 150.
  expect tab.attribute(css(".flow-chart > svg > path:first-child"), "d")
    == "M142 6 C150 6 150 42 158 42 V66 C150 66 150 30 142 30Z"
}

test "dragging across the chart scrubs the clock, until the button is let go" {
  tab = open_tab("/")
  width = tab.bounding_box(css(".flow-chart")).width
  tab.point_at(css(".flow-chart"), width / 4.0, 2.0)
  tab.pointer_down()
  expect clock(tab) == "23:00"
  tab.point_at(css(".flow-chart"), width / 2.0, 2.0)
  tab.pointer_up()
  tab.point_at(css(".flow-chart"), 5.0, 2.0)
  expect clock(tab) == "02:00"
}

test "pointing at a story dims the others" {
  tab = open_tab("/")
  tab.hover(css(".ribbon.pinned"))
  expect tab.texts(css(".ribbon:not(.dimmed)")) == ["Live: floods and road closures"]
  tab.hover(css("h1"))
  expect tab.count(css(".dimmed")) == 0
}

test "nothing stays dimmed once the bar under the pointer is unbooked" {
  tab = open_tab("/")
  tab.click(bar("Council"))
  expect tab.count(css(".dimmed")) > 0
  tab.press("delete")
  expect tab.count(css(".dimmed")) == 0
}

test "a ribbon gives up eight minutes to a bend, and only at the end that has one" {
  tab = open_tab("/")
  expect drawn_over(tab, css(".ribbon.as_booked[aria-label^=Storm]")) == "20:00–22:22"
  expect drawn_over(tab, css(".ribbon.pushed[aria-label^=Budget]")) == "00:38–04:00"
}
