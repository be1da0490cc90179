import json
import test_tabs { css, open_blank_tab, open_tab, role, wait }
import ../rules/helpers as rule_helpers { friday, write }
import ../rules/nights { Nights }
import ../rules/old_saves { undated_sample }
import ./helpers { choose, clock_at, headlines, night_shown, notices, ribbons, upload }

with test_tabs

test "an empty night says what to do on every panel, and can be undone" {
  tab = open_tab("/")
  choose(tab, "Start an empty night")
  expect headlines(tab)[0] == "Lead is empty" and tab.count(css(".bar, .ribbon")) == 0
  expect tab.texts(css(".finding")) == ["20:00–08:00 6 positions are empty for 12 h."]
  expect tab.is_visible("Drag across a row to book your first story.")
  tab.click(role(:tab, "Stories"))
  expect tab.is_visible("There are no stories here.")
  tab.click(role(:tab, "Running order"))
  expect tab.is_visible("Nothing reaches the page yet.") and tab.is_disabled("Download as text")
  tab.click("Undo")
  expect tab.count(css(".bar")) == 10
}

test "an empty night stays empty after a reload, until the sample is loaded" {
  tab = open_tab("/")
  choose(tab, "Start an empty night")
  tab.reload()
  expect tab.count(css(".bar")) == 0
  choose(tab, "Load the sample night")
  expect tab.count(css(".bar")) == 10
}

test "a plan that's saved to a file opens again" {
  tab = open_tab("/")
  before = headlines(tab)
  choose(tab, "Save to a file")
  choose(tab, "Start an empty night")
  upload(tab, "tonight.json", tab.downloads()[0].text())
  expect headlines(tab) == before
}

test "a file that's no plan, breaks a rule or is too large changes nothing" {
  tab = open_tab("/")
  choose(tab, "Save to a file")
  saved = tab.downloads()[0].text()
  files: List<(Text, Text)> = [
    ("notes.json", "hello"),
    ("other.json", `{"name":"another program's file"}`),
    ("pins.json", saved.replace("false", "true")),
    ("large.json", saved + " ".repeat(200_000)),
  ]
  for (name, text) in files {
    upload(tab, name, text)
    expect notices(tab).contains("{name} is") and tab.is_disabled("Undo")
    tab.press("escape")
  }
}

test "a damaged save is owned up to, and not passed off as the editor's plan" {
  tab = open_tab("/")
  tab.store(:local, "plan", "\{oops")
  tab.reload()
  expect tab.has_text(css(".alert"), "Your saved plan couldn't be read")
}

test "a file whose embargo is misspelled is refused, and not opened with none" {
  tab = open_tab("/")
  choose(tab, "Save to a file")
  upload(tab, "edited.json", tab.downloads()[0].text().replace(`"embargo":600`, `"Embargo":600`))
  expect ribbons(tab, "Shipyard to hire 2,000 workers") == ["Lead, 06:00–08:00"]
  expect notices(tab).contains("edited.json isn't a plan")
}

// The sample's file, once `from` has been replaced.
fn sample_file(from: Str, to: Str) -> Text { json.encode(sample_night()).replace(from, to) }

// The same, as the browser keeps it.
fn sample_save(from: Str, to: Str) -> Text { json.encode(Nights(sample_night())).replace(from, to) }

fn sample_night() -> Night { Night { date: friday, plan: sample_plan() } }

test "saving a file that's too large to open again says so" {
  tab = open_tab("/")
  tab.store(:local, "plan", sample_save("Budget", "Budget ".repeat(30_000)))
  tab.reload()
  choose(tab, "Save to a file")
  expect notices(tab).contains("too large for this page to open again")
}

test "a saved file opens again, unless she was warned as she saved it" {
  over = each(-1, 0, 1)
  padding = " ".repeat(200_000 + over - json.encode(sample_night()).size)
  tab = open_tab("/")
  tab.store(:local, "plan", sample_save("Budget", "Budget{padding}"))
  tab.reload()
  choose(tab, "Save to a file")
  expect notices(tab).contains("too large") == (over > 0)
  choose(tab, "Start an empty night")
  upload(tab, "tonight.json", tab.downloads()[0].text())
  expect tab.count(css(".bar")) == if over > 0 { 0 } else { 10 }
}

test "a file that leaves no ids for new stories doesn't stop the editor from booking" {
  tab = open_tab("/")
  upload(tab, "edited.json", sample_file(`"next_id":24`, `"next_id":` + "{Int.max_value()}"))
  tab.press("escape")
  tab.click("Book a story")
  tab.type("Headline", "Minister resigns")
  tab.click("Book it")
  expect headlines(tab)[0] == "Minister resigns"
}

test "a file is opened only if it has ids to spare" {
  spare = each(1, 2, 1_000_000_000, Int.max_value() - 1_000_000_000)
  tab = open_tab("/")
  upload(
    tab,
    "edited.json",
    sample_file(`"next_id":24`, `"next_id":` + "{Int.max_value() - spare}"),
  )
  expect notices(tab).contains("Opened edited.json") == (spare > 1_000_000_000)
}

test "a plan with twins still opens, and is reported until one is renamed" {
  var plan = Plan()
  for headline in ["Jobs", "JOBS"] { _ = write(edit plan, headline) }
  tab = open_tab("/")
  if each("file", "storage") == "file" {
    upload(tab, "twins.json", json.encode(plan))
  } else {
    tab.store(:local, "plan", json.encode(plan))
    tab.reload()
  }

  holes = "20:00–08:00 6 positions are empty for 12 h."
  expect tab.texts(css(".flaws .finding")) == [holes, "20:00–08:00 2 stories are headed “Jobs”."]

  tab.click(role(:tab, "Stories"))
  tab.click("Edit JOBS")
  tab.type("Embargo", "06:00")
  tab.click("Save")
  expect tab.count(css("dialog")) == 0 and tab.count(css("tbody tr", showing: "06:00")) == 1

  tab.click("Edit JOBS")
  tab.type("Headline", "Jobs: the reaction")
  tab.click("Save")
  expect tab.texts(css("tbody .headline")) == ["Jobs", "Jobs: the reaction"]
  tab.click(role(:tab, "Report"))
  expect tab.texts(css(".flaws .finding")) == [holes]
}

test "a first visit is tonight's, which is yesterday's until 08:00" {
  (now, night) = each(
    ("2027-01-08 18:00", "Night of Fri 8 Jan 2027"),
    ("2027-01-09 07:59", "Night of Fri 8 Jan 2027"),
    ("2027-01-09 08:00", "Night of Sat 9 Jan 2027"),
  )
  with Clock = clock_at(now) { expect night_shown(open_tab("/")) == night }
}

test "tonight goes by the device's time zone" with Clock = clock_at("2027-01-08 23:00") {
  (zone, night) =
    each(("Asia/Shanghai", "Night of Fri 8 Jan 2027"), ("Asia/Tokyo", "Night of Sat 9 Jan 2027"))
  tab = open_blank_tab()
  tab.set_time_zone(zone)
  tab.visit("/")
  expect night_shown(tab) == night
}

test "an undated plan opens as tonight's, and keeps that date"
    with Clock = clock_at("2027-01-08 18:00") {
  (tab, first_visit) = (open_blank_tab(), open_tab("/", browser: "other"))
  tab.store(:local, "plan", undated_sample)
  tab.visit("/")
  for one in [tab, first_visit] { one.click(role(:tab, "Running order")) }
  expect tab.screen() == first_visit.screen()

  first_visit.close()
  wait(24h)
  tab.reload()
  expect night_shown(tab) == "Night of Fri 8 Jan 2027" and tab.is_visible("This night is over.")
}

test "a file keeps its date, but an undated one, the sample and an empty night are tonight's"
    with Clock = clock_at("2027-01-09 07:58") {
  tab = open_tab("/")
  choose(tab, "Save to a file")
  wait(2m)
  upload(tab, "friday.json", tab.downloads()[0].text())
  expect night_shown(tab) == "Night of Fri 8 Jan 2027"
  match each("Open a file", "Load the sample night", "Start an empty night") {
    "Open a file" => upload(tab, "undated.json", undated_sample)
    choice => choose(tab, choice)
  }

  expect night_shown(tab) == "Night of Sat 9 Jan 2027"
}

test "an undated plan opens even if its date can't be saved, and she's told" {
  tab = open_blank_tab()
  tab.store(:local, "plan", undated_sample.replace("Budget", "Bill"))
  tab.set_storage_full(true)
  tab.visit("/")
  expect headlines(tab)[1] == "Bill passes by a single vote"
  expect notices(tab).contains("Your plan's date couldn't be saved.")
}
