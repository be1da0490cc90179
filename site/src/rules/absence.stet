// Why a story isn't on the page.
import ./booking { Booking, Position, position_count }
import ./clock { Minute }
import ./front_page { FrontPage, Slot, precedence }
import ./plan { Plan }
import ./promises {
  has_moving_up, is_banned, is_due, is_embargoed, is_held_ahead_of, is_kept_out_of, is_passed_over,
  keeps_every_promise, outranks_the_lead,
}
import ./report_promises { is_offered }
import ./story { StoryId }

pub type Absence = embargoed | expired | no_room | kept_apart

// The reason is true of the booking at this minute. No two reasons can both be.
pub spec fn explains(
  why: Absence,
  booking: Booking,
  page: FrontPage,
  plan: Plan,
  minute: Minute,
) -> Bool {
  story = plan.stories.get(booking.story) else return false
  match why {
    :embargoed => is_embargoed(story, minute)
    :expired => minute >= story.expiry
    :no_room => is_due(booking, plan, minute)
      and not has_a_banned_hole(booking.story, page, plan)
      and not (has_moving_up(plan) and outranks_the_lead(booking, page, plan))
      and every position in booking.position..position_count {
        is_held_ahead_of(booking, page, position, plan)
      }
    :kept_apart => is_due(booking, plan, minute)
      and (has_a_banned_hole(booking.story, page, plan)
        or (has_moving_up(plan)
          and outranks_the_lead(booking, page, plan)
          and is_passed_over(booking, plan, minute))
        or any position in booking.position..position_count {
          not is_held_ahead_of(booking, page, position, plan)
            and (is_kept_out_of(position, booking, page, plan)
              or is_banned(position, booking.story, page))
        })
  }
}

// The story is in reserve, and is banned from a position that would otherwise have come to it.
pub spec fn has_a_banned_hole(story: StoryId, page: FrontPage, plan: Plan) -> Bool {
  any position: Position {
    is_banned(position, story, page) and is_offered(position, story, page, plan)
  }
}

pub spec fn is_missing(booking: Booking, page: FrontPage, minute: Minute) -> Bool {
  booking.span.from <= minute < booking.span.to and not page.has(booking.story)
}

// Explains a booking whose hours include `minute`, but whose story isn't on that minute's page.
pub fn absence(booking: Booking, page: FrontPage, plan: Plan, minute: Minute) -> Absence {
  claim if keeps_every_promise(page, plan, minute)
      and plan.bookings.values().has(booking)
      and is_missing(booking, page, minute) {
    explains(result, booking, page, plan, minute)
  }

  story = plan.story(booking.story)
  if minute < story.start() { return :embargoed }
  if minute >= story.expiry { return :expired }
  if is_banned_as_a_filler(booking.story, page, plan) { return :kept_apart }

  // If a position was still free at its turn, only a neighbor can have kept the story out of it.
  // That goes for the lead too, if the story would have moved up.
  if plan.rules().lets_move_up(booking.position) and is_free_for(booking, page.slots[0], plan) {
    return :kept_apart
  }

  for position in booking.position..position_count {
    if is_free_for(booking, page.slots[position], plan) { return :kept_apart }
  }

  :no_room
}

// Neither a pin nor a booking that's as strong has taken the position.
fn is_free_for(booking: Booking, held: Slot?, plan: Plan) -> Bool {
  holder = held?.booking else return true
  not holder.is_pinned and precedence(holder, plan) > precedence(booking, plan)
}

pub fn is_banned_as_a_filler(story: StoryId, page: FrontPage, plan: Plan) -> Bool {
  claim result == has_a_banned_hole(story, page, plan)

  page.banned.any(placing => {
    placing.story == story
      and plan.reserve.find(story) is some(rank)
      and is_left_by(plan.reserve[..rank], page.slots[placing.position])
  })
}

// Neither a booking nor one of these reserves has taken the position.
pub fn is_left_by(reserves: [StoryId], held: Slot?) -> Bool {
  slot = held else return true
  slot.booking is none and not reserves.has(slot.story)
}

// The stories that are booked for this minute but aren't on its page.
pub fn absentees(page: FrontPage, plan: Plan, minute: Minute) -> Map<StoryId, Absence> {
  claim every _, booking in plan.bookings {
    if is_missing(booking, page, minute) { result.has(booking.story) }
  }

  claim every story, why in result {
    any _, booking in plan.bookings {
      booking.story == story
        and is_missing(booking, page, minute)
        and if keeps_every_promise(page, plan, minute) {
          explains(why, booking, page, plan, minute)
        }
    }
  }

  var found = Map<StoryId, Absence>()
  for _, booking in plan.bookings {
    if not booking.span.has(minute) or page.has(booking.story) { continue }
    if found.get(booking.story) != :kept_apart {
      found[booking.story] = absence(booking, page, plan, minute)
    }
  }

  found
}
