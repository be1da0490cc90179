// Converts between minutes and distances along a chart, which is as wide as the night.
import ../rules/clock { Minute, night_length }

pub fn percent(minutes: Int) -> F64 { F64(minutes) * 100.0 / F64(night_length) }

pub fn minute_at(x: F64, width: F64) -> Minute {
  (x / width * F64(night_length)).round().to_int_clamped(0, night_length)
}
