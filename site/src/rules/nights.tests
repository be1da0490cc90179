import ./helpers { cruise_night, day, friday, storm_night }
import ./old_saves { saved_before_moving_up, saved_before_turns_for_leads, without_turns_for_leads }
import ./sample { sample_plan }

fn undated(embargo: Int, expiry: Int) -> Text {
  json.fill(
    `{"stories":[[1,{"headline":"A","topic":"world","embargo":?,"expiry":?}]],"bookings":[],"reserve":[1],"unsuitable_pairs":[],"next_id":2}`,
    embargo,
    expiry,
  )
}

test "an undated story keeps its hours, and an embargo of 0 becomes none" {
  embargo = each(0, 1, 719)
  text = undated(embargo, 720)
  night = read_night(text, friday) else panic("it should open")
  story = night.plan.stories.values()[0]
  expect night.date == friday and story.expiry == 720
  expect story.embargo == if embargo == 0 { none } else { some(embargo) }
  expect read_saved(text, friday) == Nights(night)
}

test "what the browser keeps reads back the same on any day" {
  var nights = Nights(Night { date: friday, plan: sample_plan() })
  nights.start_next(friday, day("2027-01-10"))
  expect read_saved(json.encode(nights), day("2030-06-01")) == nights
}

test "a file is refused if its date is no date, or a story's time has none or has passed" {
  file = json.encode(Night { date: friday, plan: sample_plan() })
  expect read_night(file, friday) is not none
  (from, to) = each(
    ("2027-01-08", "2027-02-30"),
    ("2027-01-08", "9999-12-30"),
    (`"date"`, `"Date"`),
    (`"embargo":600`, `"embargo":-5000000000`),
    (`"expiry":360`, `"expiry":9223372036854775807`),
    (`"expiry":360`, `"expiry":0`),
  )
  expect read_night(file.replace(from, to), friday) is none
}

test "of the nights that were saved before moving up, only the current one gets it" {
  var nights = read_saved(saved_before_moving_up, friday) else panic("it should open")
  expect nights.current.plan == storm_night()
    and nights.earlier[0].plan.rules() == :before_moving_up

  nights.start_next(friday, day("2027-01-09"))
  expect nights.current.plan.rules() == :todays
  expect nights.earlier.map(night => night.plan.rules()) == [:todays, :before_moving_up]
  expect read_saved(json.encode(nights), friday) == nights
}

test "a file from before moving up gets it, as it becomes the current night" {
  nights = read_saved(saved_before_moving_up, friday) else panic("it should open")
  file = json.encode(nights.earlier[0].value)
  expect file.contains(`"has_moving_up":false,`)
  opened =
    read_night(file.replace(`"has_moving_up":false,`, each("", `"has_moving_up":false,`)), friday)
  expect opened == Night { date: day("2027-01-07"), plan: storm_night() }
}

test "of the nights that were saved before leads got a turn, only the current one gets that" {
  var nights = read_saved(saved_before_turns_for_leads, friday) else panic("it should open")
  closed = without_turns_for_leads(cruise_night())
  expect nights.current.plan.rules() == :todays and nights.earlier[0].plan == closed

  nights.start_next(friday, day("2027-01-09"))
  expect nights.earlier.map(night => night.plan.rules()) == [:todays, :before_turns_for_leads]
  expect read_saved(json.encode(nights), friday) == nights

  file = json.encode(nights.earlier[1].value)
  field = `"has_turns_for_leads":false,`
  expect file.contains(field)
  expect read_night(file.replace(field, each("", field)), friday)?.plan == cruise_night()
}
