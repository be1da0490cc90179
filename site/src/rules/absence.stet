// Why a story isn't on the page.
import ./booking { Booking, position_count }
import ./clock { Minute }
import ./front_page { FrontPage, precedence }
import ./plan { Plan }
import ./story { StoryId }

pub type Absence = embargoed | expired | no_room | kept_apart

// Explains a booking whose hours include `minute`, but whose story isn't on that minute's page.
pub fn absence(booking: Booking, page: FrontPage, plan: Plan, minute: Minute) -> Absence {
  story = plan.story(booking.story)
  if minute < story.embargo { return :embargoed }
  if minute >= story.expiry { return :expired }

  // If a position was still free at its turn, only a neighbor can have kept the story out of it.
  for position in booking.position..position_count {
    holder = page.slots[position]?.booking else return :kept_apart
    if not holder.is_pinned and precedence(holder, plan) > precedence(booking, plan) {
      return :kept_apart
    }
  }

  :no_room
}

// The stories that are booked for this minute but aren't on its page.
pub fn absentees(page: FrontPage, plan: Plan, minute: Minute) -> Map<StoryId, Absence> {
  var found = Map<StoryId, Absence>()
  for _, booking in plan.bookings {
    if not booking.span.has(minute) or page.has(booking.story) { continue }
    if found.get(booking.story) != :kept_apart {
      found[booking.story] = absence(booking, page, plan, minute)
    }
  }

  found
}
