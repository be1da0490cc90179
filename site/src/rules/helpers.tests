// Short ways for tests to build a plan. Times are written as they are on the page.
import ./booking { Booking, BookingId, Position }
import ./clock { Minute, Span, read_time }
import ./plan { Plan }
import ./story { Story, StoryId, Topic }

pub fn at(time: Str) -> Minute { read_time(time) else panic("not a time of the night") }

pub fn span(from: Str, to: Str) -> Span { Span { from: at(from), to: at(to) } }

pub fn write(
  edit plan: Plan,
  headline: Str,
  embargo: Str = "20:00",
  expiry: Str = "08:00",
  topic: Topic = :world,
) -> StoryId {
  plan.add_story(Story { headline, topic, embargo: at(embargo), expiry: at(expiry) })
}

pub fn book(
  edit plan: Plan,
  story: StoryId,
  position: Position,
  from: Str = "20:00",
  to: Str = "08:00",
) -> ignorable BookingId {
  plan.book(Booking { story, position, span: span(from, to) })
}

pub fn pin(
  edit plan: Plan,
  story: StoryId,
  position: Position,
  from: Str = "20:00",
  to: Str = "08:00",
) -> ignorable BookingId {
  plan.book(Booking { story, position, span: span(from, to), is_pinned: true })
}
