import ./helpers { day }

test "a night is named for its evening" {
  expect night_name(day("2027-01-08")) == "Night of Fri 8 Jan 2027"
  expect ["2027-01-10", "2027-01-11", "2027-12-31", "2028-02-29"].map(it => date_text(day(it)))
    == ["Sun 10 Jan 2027", "Mon 11 Jan 2027", "Fri 31 Dec 2027", "Tue 29 Feb 2028"]
}

test "tonight is the day before until 08:00" {
  (now, night) = each(
    ("00:00", "2027-12-31"),
    ("07:59:59", "2027-12-31"),
    ("08:00", "2028-01-01"),
    ("23:59", "2028-01-01"),
  )
  expect night_at(day("2028-01-01"), TimeOfDay.parse(now) else panic("not a time")) == day(night)
}

test "just the times outside the night are shown with their dates" {
  expect [-1201, -1, 0, 240, 720, 721, 810].map(when => dated_text(when, day("2027-01-08"))) == [
    "Thu 7 Jan 2027 23:59",
    "Fri 8 Jan 2027 19:59",
    "20:00",
    "00:00",
    "08:00",
    "Sat 9 Jan 2027 08:01",
    "Sat 9 Jan 2027 09:30",
  ]
}
