import test_tabs { BrowserTab, css, role, wait }
import ./helpers { clock_at, open_panel }

with test_tabs
with Clock = clock_at("2027-03-01 09:00")

test "the table gives each story's hours, and its time on the page and in the lead" {
  tab = open_panel("Stories")
  expect tab.texts(css("tbody tr", showing: "Telescope"))
    == ["Telescope finds water on a nearby world Science 00:30 08:00 7 h 30 min 5 h 30 min"]
  expect tab.texts(css("tbody tr", showing: "Council"))
    == ["Council backs night buses Local – 01:00 Never –"]
  tab.type("Search the stories", "weather")
  wait(1s)
  expect tab.count(css("tbody .headline")) == 3
}

// The first word of each row's headline.
fn rows(tab: BrowserTab) -> List<Text> {
  tab.texts(css("tbody .headline")).map(headline => "{headline.cut(' ').0}")
}

test "embargoes and expiries are sorted by their moments, and not by their text" {
  tab = open_panel("Stories")
  tab.click("Edit Border talks resume at dawn")
  tab.type("Expiry", "23:00")
  tab.click("Save")
  tab.click(role(:button, "Expiry"))
  expect rows(tab)[..7] == ["Border", "Council", "Storm", "Why", "Ferry", "Live:", "Rovers"]

  // Three expire at 08:00, and three on Tue 9 Mar.
  expect rows(tab)[7..10].sorted() == ["Budget", "Shipyard", "Telescope"]
  expect rows(tab)[10..].sorted() == ["Can", "Ten", "The"]

  tab.click(role(:button, "Embargo"))
  expect rows(tab)[11..] == ["Telescope", "Shipyard"]
}
