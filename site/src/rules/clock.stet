// Times of the night, which runs from 20:00 until 08:00. They're counted in minutes from its start,
// so that 23:00 comes before 01:00.
import json { Json }

pub const night_length = 720

pub const first_hour = 20
pub const day_length = 24 * 60

pub type Minute = Int where 0 <= it <= night_length

// What a clock shows, in minutes from midnight.
pub type MinuteOfDay = Int where 0 <= it < day_length

// A span includes `from` and leaves out `to`, so one can begin just as another ends.
pub data Span { from: Minute, to: Minute } where from < to
pub Span is Json

pub const whole_night = Span { from: 0, to: night_length }

pub fn Span.length(self) -> Int { @to - @from }

pub fn Span.has(self, minute: Int) -> Bool { @from <= minute < @to }

pub fn Span.overlaps(self, other: Span) -> Bool { @from < other.to and other.from < @to }

// The minutes that are in both spans, if there are any.
pub fn Span.shared_with(self, other: Span) -> Span? {
  claim every minute: Minute {
    (result is some(shared) and shared.has(minute)) == (@has(minute) and other.has(minute))
  }

  if not @overlaps(other) { return none }
  Span { from: max(@from, other.from), to: min(@to, other.to) }
}

pub fn Span.text(self) -> Text { "{time_text(@from)}–{time_text(@to)}" }

pub fn time_text(minute: Minute) -> Text {
  time_of_day_text((first_hour * 60 + minute) % day_length)
}

pub fn time_of_day_text(of_day: MinuteOfDay) -> Text {
  "{(of_day / 60).zero_pad(2)}:{(of_day % 60).zero_pad(2)}"
}

// A form shows a time and then reads it again, which mustn't move it.
pub proof fn time_reads_back(minute: Minute) {
  claim read_time(time_text(minute)) == minute and not time_text(minute).is_blank()

  time_of_day_reads_back((first_hour * 60 + minute) % day_length)
}

pub proof fn time_of_day_reads_back(of_day: MinuteOfDay) {
  claim read_time_of_day(time_of_day_text(of_day)) == of_day
  claim not time_of_day_text(of_day).is_blank()

  prove times_that_read_back.has(of_day)
}

// The build tries every minute of the day.
const times_that_read_back = List
  .filled_by(day_length, of_day => of_day)
  .filter(
    of_day => 0 <= of_day < day_length
      and read_time_of_day(time_of_day_text(of_day)) == of_day
      and not time_of_day_text(of_day).is_blank()
  )

pub fn length_text(minutes: Int) -> Text {
  match (minutes / 60, minutes % 60) {
    (0, rest) => "{rest} min"
    (hours, 0) => "{hours} h"
    (hours, rest) => "{hours} h {rest} min"
  }
}

// A time in the day is refused, since it could mean either today or tomorrow.
pub fn read_time(typed: Str) -> Minute? {
  of_day = try read_time_of_day(typed)
  Minute.of((of_day - first_hour * 60).floor_mod(day_length))
}

// Reads a time as someone might type it, such as "23:30", "2330", "6.15" or "11pm".
pub fn read_time_of_day(typed: Str) -> MinuteOfDay? {
  text = typed.trim().lower_ascii()
  if text.strip_suffix("am") is some(digits) {
    try read_twelve_hour(digits)
  } else if text.strip_suffix("pm") is some(digits) {
    (try read_twelve_hour(digits)) + 12 * 60
  } else {
    (hour, minute) = try read_digits(text)
    hour * 60 + minute
  }
}

fn read_twelve_hour(text: Str) -> Int? {
  (hour, minute) = try read_digits(text.trim())
  if hour is not 1..=12 { return none }
  hour % 12 * 60 + minute
}

fn read_digits(text: Str) -> (Int, Int)? {
  (hour, minute) = match text.replace(".", ":").cut(':') {
    (hours, some(minutes)) if minutes.size == 2 => {
      (try hours.parse_digits(10), try minutes.parse_digits(10))
    }
    (_, some(_)) => return none
    (digits, none) => {
      number = try digits.parse_digits(10)
      if digits.size <= 2 { (number, 0) } else { (number / 100, number % 100) }
    }
  }

  if hour >= 24 or minute >= 60 { return none }
  (hour, minute)
}
