// A booking asks for one position on the page, for one story, over a span of the night.
import json { Json }
import ./clock { Span }
import ./story { StoryId }

pub const position_count = 6

// The page is one column, and position 0 is its lead.
pub type Position = Int where 0 <= it < position_count

pub type BookingId = distinct Int

pub data Booking { story: StoryId, position: Position, span: Span, is_pinned: Bool = false }
pub Booking is Json

// Two pins can't both be honored if they want one position, or one story, at the same time.
pub fn Booking.collides_with(self, other: Booking) -> Bool {
  // The plan's claims are worded with this function, so it has one that's worded without it.
  spec is_at_once = any minute in @span.from..@span.to { other.span.from <= minute < other.span.to }
  spec is_one_thing = @position == other.position or @story == other.story
  claim result == (@is_pinned and other.is_pinned and is_at_once and is_one_thing)

  @is_pinned
    and other.is_pinned
    and @span.overlaps(other.span)
    and (@position == other.position or @story == other.story)
}

const position_names: List<Text> = ["Lead", "2nd", "3rd", "4th", "5th", "6th"]

pub fn position_name(position: Position) -> Text { position_names[position] }
