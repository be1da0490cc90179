// Which dialog is open.
import time { Date }
import ./desk
import ./playhead
import ./rules/booking { Position }
import ./rules/booking_draft { BookingDraft }
import ./rules/clock { Span, night_length, time_text }
import ./rules/next_night { date_to_offer }
import ./rules/story { StoryId }
import ./rules/story_draft { StoryDraft, draft_of }
import ./tonight

pub type Form =
  | story(existing: StoryId?, draft: StoryDraft)
  | booking(draft: BookingDraft)
  | next_night(closing: Date, offered: Date?)
  | earlier_nights
  | help

pub var open: Form? = none

pub fn write_story(is_reserved: Bool = false) {
  open_to_change(:story(none, StoryDraft { night: desk.date, is_reserved }))
}

pub fn edit_story(id: StoryId) {
  open_to_change(:story(id, draft_of(id, desk.plan, desk.date)))
}

pub fn book(position: Position, span: Span) {
  open_to_change(:booking(BookingDraft {
    new_story: StoryDraft { night: desk.date },
    position,
    from: time_text(span.from),
    until: time_text(span.to),
  }))
}

// With nothing else to go on, a new story is a lead for two hours from the playhead.
pub fn book_at_playhead() {
  book(0, Span { from: playhead.minute, to: min(playhead.minute + 120, night_length) })
}

pub fn start_next_night() {
  open_to_change(:next_night(desk.date, date_to_offer(desk.date, tonight.by_the_clock())))
}

fn open_to_change(form: Form) {
  if desk.is_closed { desk.warn_of(desk.closed_warning) } else { @open = form }
}

pub fn show_earlier_nights() { @open = :earlier_nights }

pub fn show_help() { @open = :help }

pub fn close() { @open = none }
