// A booking asks for one position on the page, for one story, over a span of the night.
import json { Json }
import ./clock { Span }
import ./story { StoryId }

pub const position_count = 6

// The page is one column, and position 0 is its lead.
pub type Position = Int where 0 <= it < position_count

pub type BookingId = distinct Int

pub data Booking { story: StoryId, position: Position, span: Span, is_pinned: Bool = false }
pub Booking is Json

// Two pins can't both be honored if they want one position, or one story, at the same time.
pub fn Booking.collides_with(self, other: Booking) -> Bool {
  @is_pinned
    and other.is_pinned
    and @span.overlaps(other.span)
    and (@position == other.position or @story == other.story)
}

const position_names: List<Text> = ["Lead", "2nd", "3rd", "4th", "5th", "6th"]

pub fn position_name(position: Position) -> Text { position_names[position] }
