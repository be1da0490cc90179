// Generated plans. They have few stories and few times, so that their bookings often meet.
import ./booking { Booking, Position }
import ./calendar { Time }
import ./clock { Span }
import ./plan { Plan }
import ./story { Story, StoryId, Topic }

pub type Choice = Int where 0 <= it < 8
type Hour = Int where 0 <= it <= 12

// Where a story's embargo and expiry fall.
type Reach = within_the_night | no_embargo | lifted_earlier | expires_later | embargoed_all_night

pub data StoryRecipe { topic: Topic, embargo: Hour, hours_fresh: Hour, reach: Reach }

pub data BookingRecipe {
  story: Choice,
  position: Position,
  start: Hour,
  hours: Hour,
  is_pinned: Bool,
}

pub data Recipe {
  stories: [StoryRecipe; 8],
  bookings: [BookingRecipe; 12],
  reserve: List<Choice>,
  marks: List<(Choice, Choice)>,
}

pub fn Recipe.plan(self) -> Plan {
  var plan = Plan(), ids = List<StoryId>()
  for number, story in @stories {
    window = hours_from(story.embargo / 2, 12 - story.hours_fresh)
    (embargo, expiry) = times_of(window, story.reach)
    ids.push(plan.add_story(Story {
      headline: "Story {number}",
      topic: story.topic,
      embargo,
      expiry,
    }))
  }

  for booking in @bookings {
    _ = plan.book(Booking {
      story: ids[booking.story],
      position: booking.position,
      span: hours_from(booking.start, 12 - booking.hours),
      is_pinned: booking.is_pinned,
    }) catch :pin_in_the_way(_) {
      continue
    }
  }

  for choice in @reserve { plan.set_reserved(ids[choice], true) }
  for (one, other) in @marks {
    plan.set_unsuitable_neighbors(ids[one], plan.unsuitable_neighbors(ids[one]) + [ids[other]])
  }

  plan
}

fn times_of(window: Span, reach: Reach) -> (Time?, Time) {
  match reach {
    :within_the_night => (window.from, window.to)
    :no_embargo => (none, window.to)
    :lifted_earlier => (window.from - 720, window.to)
    :expires_later => (window.from, window.to + 1440)
    :embargoed_all_night => (window.from + 720, window.to + 2880)
  }
}

fn hours_from(hour: Int, hours: Int) -> Span {
  from = min(hour * 60, 719)
  Span { from, to: min(from + hours * 60 + 7, 720) }
}
