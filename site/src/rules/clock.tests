test "the night runs from 20:00, through midnight, to 08:00" {
  expect [0, 239, 240, 720].map(minute => time_text(minute)) == ["20:00", "23:59", "00:00", "08:00"]
}

test "every time reads back as it's written" {
  for minute in 0..=night_length { expect read_time(time_text(minute)) == minute }
}

test "a time can be typed in several ways" {
  for typed in ["23:30", "2330", "23.30", " 11:30 PM ", "1130pm"] { expect read_time(typed) == 210 }
  for typed in ["6", "06", "600", "6:00", "6am"] { expect read_time(typed) == 600 }
  expect read_time("12am") == 240
}

test "a time in the day, or one that makes no sense, is refused" {
  for typed in [
    "19:59", "08:01", "11:30", "12pm", "", "soon", "25:00", "23:60", "6:5", "-1", "21pm",
  ] {
    expect read_time(typed) is none
  }
}

test "no text makes the reader panic" (typed: Text) { _ = read_time(typed) }

expect [0, 59, 60, 135].map(length_text) == ["0 min", "59 min", "1 h", "2 h 15 min"]

test "each time of the day means the same however it's typed, and only the night's are accepted" {
  for hour in 0..24 {
    for past in 0..60 {
      meant: Int? = match hour {
        20..=23 => (hour - 20) * 60 + past
        0..=7 => (hour + 4) * 60 + past
        8 if past == 0 => 720
        else => none
      }

      minutes = past.zero_pad(2)
      twelve_hour = if hour % 12 == 0 { 12 } else { hour % 12 }
      half = if hour < 12 { "am" } else { "pm" }
      for typed in [
        "{hour}:{minutes}",
        "{hour.zero_pad(2)}.{minutes}",
        "{hour}{minutes}",
        "{twelve_hour}:{minutes} {half}",
      ] {
        expect read_time(typed).map(minute => Int(minute)) == meant
      }
    }
  }
}
