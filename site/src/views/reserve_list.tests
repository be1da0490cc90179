import test_tabs { css, role, wait }
import ./helpers { headlines, open_panel, scrub_to }

with test_tabs

test "each reserve says how long it spends filling holes" {
  tab = open_panel("Reserve list")
  expect tab.texts(css(".reserve small")) == [
    "Culture · may show 20:00–Tue 9 Mar 2027 08:00 · fills holes for 8 h 30 min",
    "Weather · may show 20:00–03:00 · fills holes for 1 h 45 min",
    "Culture · may show 20:00–Tue 9 Mar 2027 08:00 · fills holes for 5 h",
    "Science · may show 20:00–Tue 9 Mar 2027 08:00 · fills holes for 1 h",
  ]
}

test "moving a reserve up gives it the first hole" {
  tab = open_panel("Reserve list")
  scrub_to(tab, "03:00")
  tab.focus(css("li:has(.reserve[data-topic=science]) > button"))
  for key in ["space", "up", "up", "up", "space"] { tab.press(key) }
  wait(1s)
  expect tab.texts(css(".reserve strong"))[0] == "Can you learn in your sleep?"
  expect headlines(tab)[5] == "Can you learn in your sleep?"
}

test "with nothing in reserve a hole stays empty, until a story is added" {
  tab = open_panel("Reserve list")
  scrub_to(tab, "03:00")
  for headline in tab.texts(css(".reserve strong")) { tab.click("Take {headline} out of reserve") }
  expect tab.is_visible("There's nothing in reserve, so holes stay empty.")
  expect headlines(tab)[5] == "6th is empty"

  tab.click("Add to reserve")
  tab.click(role(:menuitem, "Council backs night buses"))
  expect headlines(tab)[5] == "6th is empty"  // It expired at 01:00.

  tab.click("Add to reserve")
  tab.click("A new story…")
  tab.type("Headline", "Bakers who start at three")
  tab.click("Save")
  expect headlines(tab)[5] == "Bakers who start at three"
}
