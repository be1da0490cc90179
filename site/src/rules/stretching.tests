import ./helpers { at, span }

const evening = span("21:02", "23:02")

test "a dragged bar snaps to five minutes, and stops at the night's ends" {
  expect dragged(evening, :whole, 62) == span("22:05", "00:05")
  expect dragged(evening, :whole, -500) == span("20:00", "22:00")
  expect dragged(evening, :whole, 900) == span("06:00", "08:00")
  expect dragged(evening, :whole, 2) == evening
}

test "one end can't be dragged past the other" {
  expect dragged(evening, :start, -30) == span("20:30", "23:02")
  expect dragged(evening, :start, 300) == span("22:57", "23:02")
  expect dragged(evening, :end, -300) == span("21:02", "21:07")
}

test "shortening a bar that's already under five minutes doesn't lengthen it" {
  flash = span("22:30", "22:32")
  expect dragged(flash, :end, -step) == flash
  expect dragged(flash, :start, 60) == flash
}

test "a span can be drawn backward, and is never empty" {
  expect drawn(at("02:01"), at("23:58")) == span("00:00", "02:00")
  expect drawn(at("08:00"), at("08:00")) == span("07:55", "08:00")
}

test "every drag ends in a span of the night" (
  before: Span,
  grip: Grip,
  one: Minute,
  other: Minute,
) {
  expect dragged(before, grip, other - one).length() >= min(step, before.length())
  expect drawn(one, other).length() >= step
}
