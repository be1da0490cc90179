// Why a story isn't on the page.
import ./booking { Booking, position_count }
import ./clock { Minute }
import ./front_page { FrontPage, precedence }
import ./plan { Plan }
import ./promises { is_due, is_held_ahead_of, is_kept_out_of, keeps_every_promise }
import ./story { StoryId }

pub type Absence = embargoed | expired | no_room | kept_apart

// The reason is true of the booking at this minute. No two reasons can both be.
pub spec fn explains(
  why: Absence,
  booking: Booking,
  page: FrontPage,
  plan: Plan,
  minute: Minute,
) -> Bool {
  story = plan.stories.get(booking.story) else return false
  match why {
    :embargoed => minute < story.embargo
    :expired => minute >= story.expiry
    :no_room => is_due(booking, plan, minute)
      and every position in booking.position..position_count {
        is_held_ahead_of(booking, page, position, plan)
      }
    :kept_apart => is_due(booking, plan, minute)
      and any position in booking.position..position_count {
        not is_held_ahead_of(booking, page, position, plan)
          and is_kept_out_of(position, booking, page, plan)
      }
  }
}

pub spec fn is_missing(booking: Booking, page: FrontPage, minute: Minute) -> Bool {
  booking.span.from <= minute < booking.span.to and not page.has(booking.story)
}

// Explains a booking whose hours include `minute`, but whose story isn't on that minute's page.
pub fn absence(booking: Booking, page: FrontPage, plan: Plan, minute: Minute) -> Absence {
  claim if keeps_every_promise(page, plan, minute)
      and plan.bookings.values().has(booking)
      and is_missing(booking, page, minute) {
    explains(result, booking, page, plan, minute)
  }

  story = plan.story(booking.story)
  if minute < story.embargo { return :embargoed }
  if minute >= story.expiry { return :expired }

  // If a position was still free at its turn, only a neighbor can have kept the story out of it.
  for position in booking.position..position_count {
    holder = page.slots[position]?.booking else return :kept_apart
    if not holder.is_pinned and precedence(holder, plan) > precedence(booking, plan) {
      return :kept_apart
    }
  }

  :no_room
}

// The stories that are booked for this minute but aren't on its page.
pub fn absentees(page: FrontPage, plan: Plan, minute: Minute) -> Map<StoryId, Absence> {
  claim every _, booking in plan.bookings {
    if is_missing(booking, page, minute) { result.has(booking.story) }
  }

  claim every story, why in result {
    any _, booking in plan.bookings {
      booking.story == story
        and is_missing(booking, page, minute)
        and if keeps_every_promise(page, plan, minute) {
          explains(why, booking, page, plan, minute)
        }
    }
  }

  var found = Map<StoryId, Absence>()
  for _, booking in plan.bookings {
    if not booking.span.has(minute) or page.has(booking.story) { continue }
    if found.get(booking.story) != :kept_apart {
      found[booking.story] = absence(booking, page, plan, minute)
    }
  }

  found
}
