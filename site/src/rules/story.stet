// A story, and the hours in which it may be shown.
import json { Json }
import ./clock { Minute, Span }

pub type StoryId = distinct Int where it > 0

pub table Topic | label: Str {
  world         | "World"
  politics      | "Politics"
  business      | "Business"
  science       | "Science"
  sport         | "Sport"
  culture       | "Culture"
  weather       | "Weather"
  local         | "Local"
}

// An embargo of 0 has lifted by the start of the night, which is the same as having none.
pub data Story { headline: Text, topic: Topic, embargo: Minute = 0, expiry: Minute }
  where embargo < expiry

pub Story is Json

// A story may be shown from the minute that its embargo lifts, and is gone at its expiry.
pub fn Story.window(self) -> Span { Span { from: @embargo, to: @expiry } }

pub fn Story.has_embargo(self) -> Bool { @embargo > 0 }
