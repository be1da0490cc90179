// Starting the next night, and what carries over to it.
import time { Date }
import ./booking { Position }
import ./calendar { date_text, on_the_clock, time_at }
import ./clock { Minute, first_hour }
import ./front_page { lay_out }
import ./mistake { Mistake }
import ./nights { Night }
import ./story { Story, StoryId }

// This is none only on the calendar's last night.
pub fn date_to_offer(current: Date, tonight: Date) -> Date? {
  if current < tonight { tonight } else { current.plus_days(1) }
}

pub fn next_night(night: Night, date: Date) -> Night {
  claim succeeds == (night.date.day_number() < date.day_number())
  claim if succeeds { result.date == date and follows_on(night, result) }

  start = time_at(date, first_hour * 60, night.date)
  if start <= 0 {
    fail Mistake { message: "The next night has to be after {date_text(night.date)}." }
  }

  Night { date, plan: night.plan.carried_over(start) }
}

// Just the stories that expire after the new night's start are carried, and nothing else is.
pub spec fn follows_on(before: Night, after: Night) -> Bool {
  after.plan.bookings.size == 0
    and (every id, was in before.plan.stories {
      after.plan.stories.has(id)
        == (on_the_clock(was.expiry, before.date) > on_the_clock(0, after.date))
    })
    and (every id, story in after.plan.stories {
      before.plan.stories.get(id) is some(was) and is_the_same(was, before, story, after)
    })
    and after.plan.reserve == before.plan.reserve.filter(id => after.plan.stories.has(id))
    and every one: StoryId {
      every other: StoryId {
        after.plan.are_unsuitable(one, other)
          == (before.plan.are_unsuitable(one, other)
            and after.plan.stories.has(one)
            and after.plan.stories.has(other))
      }
    }
}

spec fn is_the_same(was: Story, before: Night, story: Story, after: Night) -> Bool {
  story.headline == was.headline
    and story.topic == was.topic
    and on_the_clock(story.expiry, after.date) == on_the_clock(was.expiry, before.date)
    and match (was.embargo, story.embargo) {
      (none, none) => true
      (some(first), some(second)) =>
        on_the_clock(first, before.date) == on_the_clock(second, after.date)
      else => false
    }
}

// The new night never shows a story before the embargo that the editor gave it, or after its
// expiry.
pub proof fn a_carried_story_keeps_its_hours(before: Night, after: Night, minute: Minute) {
  require follows_on(before, after)

  spec now = on_the_clock(minute, after.date)
  claim every position: Position {
    if lay_out(after.plan, minute).slots[position] is some(slot) {
      before.plan.stories.get(slot.story) is some(was)
        and now < on_the_clock(was.expiry, before.date)
        and not (was.embargo is some(embargo) and now < on_the_clock(embargo, before.date))
    }
  }
}
