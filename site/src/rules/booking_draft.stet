// The form that books a story, as it's being filled in.
import ./booking { Booking, BookingId, Position }
import ./clock { read_time }
import ./headline { makes_no_twins }
import ./hours_draft { are_hours, read_span }
import ./mistake { Mistake }
import ./plan { Plan, keeps_other_bookings }
import ./story { StoryId }
import ./story_draft { StoryDraft, lifts_nothing_a_day_early }

// `new_story` counts only if no existing story is chosen.
pub data BookingDraft {
  existing: StoryId? = none,
  new_story: StoryDraft,
  position: Position,
  from: Text,
  until: Text,
  is_pinned: Bool = false,
}

pub fn BookingDraft.save(self, edit plan: Plan) -> ignorable BookingId {
  claim if fails { identical(plan, old plan) }
  claim makes_no_twins(old plan, plan)
  claim lifts_nothing_a_day_early(@new_story.night, old plan, plan)
  claim if succeeds {
    plan.bookings.get(result) is some(booking)
      and @describes(booking)
      and not (old plan).bookings.has(result)
      and keeps_other_bookings(result, old plan, plan)
      and if @existing is some(id) {
        booking.story == id
          and identical(plan.stories, (old plan).stories)
          and plan.reserve == (old plan).reserve
          and plan.unsuitable_pairs == (old plan).unsuitable_pairs
      } else {
        not (old plan).stories.has(booking.story)
          and @new_story.is_saved_as(booking.story, old plan, plan)
      }
  }

  // A form that's filled in properly is refused only for a headline that's taken, an embargo that
  // could be a day early, or a pin that's in its way.
  spec has_story = if @existing is some(id) {
    (old plan).stories.has(id)
  } else {
    @new_story.may_be_saved(none, old plan)
  }

  spec is_blocked = any _, pin in (old plan).bookings { @collides_with(pin) }
  claim succeeds == (has_story and are_hours(@from, @until) and not is_blocked)

  if @existing is none and @new_story.headline_problem(none, plan) is some(problem) {
    fail Mistake { message: "{problem} To book it, choose that one under Story." }
  }

  var changed = copy plan
  story = @existing else @new_story.save(none, edit changed)
  span = read_span(@from, @until)
  id = changed.book(Booking { story, position: @position, span, is_pinned: @is_pinned })
  plan = changed
  id
}

spec fn BookingDraft.describes(self, booking: Booking) -> Bool {
  booking.position == @position
    and booking.is_pinned == @is_pinned
    and read_time(@from) == booking.span.from
    and read_time(@until) == booking.span.to
}

spec fn BookingDraft.collides_with(self, pin: Booking) -> Bool {
  @is_pinned
    and pin.is_pinned
    and (pin.position == @position or @existing == pin.story)
    and read_time(@from) is some(from)
    and read_time(@until) is some(until)
    and from < pin.span.to
    and pin.span.from < until
}
