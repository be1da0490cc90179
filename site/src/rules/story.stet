// A story, and the hours in which it may be shown.
import json { Json }
import time { Date }
import ./calendar { Time, dated_text }
import ./clock { Minute, Span, night_length }

pub type StoryId = distinct Int where it > 0

pub table Topic | label: Str {
  world         | "World"
  politics      | "Politics"
  business      | "Business"
  science       | "Science"
  sport         | "Sport"
  culture       | "Culture"
  weather       | "Weather"
  local         | "Local"
}

pub data Story { headline: Text, topic: Topic, embargo: Time? = none, expiry: Time }
  where 0 < expiry and (embargo else 0) < expiry

pub Story is Json {
  version = 2
  fn upgrade(take old: StoryV1) -> Story {
    embargo: Time? = if old.embargo == 0 { none } else { old.embargo }
    Story { headline: old.headline, topic: old.topic, embargo, expiry: old.expiry }
  }
}

// This is Story as it was before nights had dates, when an embargo of 0 stood for none.
data StoryV1 { headline: Text, topic: Topic, embargo: Minute = 0, expiry: Minute }
  where embargo < expiry

pub StoryV1 is Json

// A story may be shown from the minute that its embargo lifts, and is gone at its expiry.
pub fn Story.start(self) -> Time { @embargo else 0 }

// The part of the night in which it may be shown, unless it's embargoed for all of it.
pub fn Story.window(self) -> Span? {
  if @start() >= night_length { return none }
  Span { from: max(@start(), 0), to: min(@expiry, night_length) }
}

pub fn Story.hours_text(self, night: Date) -> Text {
  "{dated_text(@start(), night)}–{dated_text(@expiry, night)}"
}

// The same story, with its times counted from a later night's `start`.
pub fn Story.counted_from(self, start: Time) -> Story {
  Story { ..self, embargo: @embargo.map(embargo => embargo - start), expiry: @expiry - start }
}
