import ./clock { MinuteOfDay }
import ./helpers { at, friday, typed }

test "a time that's typed with any date is shown with that date, unless it's in the night" (
  night: Date,
  date: Date,
  of_day: MinuteOfDay,
) {
  draft = TimeDraft { time: time_of_day_text(of_day), date }
  is_in_the_night =
    (date == night and of_day >= 1200) or (night.plus_days(1) == date and of_day <= 480)
  expect time_draft(draft.read_as("It", night), night)
    == if is_in_the_night { TimeDraft { time: draft.time } } else { draft }
}

test "a date is the calendar's, so the small hours of a night have the next day's" {
  expect typed("00:30", date: "2027-01-09").meaning(friday) == at("00:30")
  expect typed("00:30", date: "2027-01-08").meaning(friday) == at("00:30") - 1440
}
