// "A new lead pushes others down", and when it doesn't, in an editor's terms and without the order
// of turns. None of this runs.
import ./booking { Booking, Position, position_count }
import ./clock { Minute }
import ./front_page { FrontPage, Placing, lay_out }
import ./plan { Plan }
import ./promises {
  arrival, follows_the_steps, given_the_lead, goes_before, has_a_pinned_neighbor, has_had_its_turn,
  has_moving_up, has_to_give_way, holds_a_booking, holds_a_pin, is_a_clash, is_banned,
  is_called_for, is_due, is_first_in_line, is_kept_out_of, is_passed_over, is_placed_before,
  is_settled, lacks_a_booked_lead, shows, wants_the_lead, was_given_the_lead,
}
import ./story { StoryId }

// The latest story to arrive for the lead gets it, unless a pin is in its way. A pin that's lower
// than 2nd is in its way only if it's an unsuitable neighbor, and had the lead banned from the page
// as it's booked.
pub proof fn a_new_lead_leads(plan: Plan, minute: Minute, lead: Booking) {
  require plan.bookings.values().has(lead) and lead.position == 0 and is_due(lead, plan, minute)
  require every _, other in plan.bookings {
    if other != lead and is_due(other, plan, minute) {
      if other.is_pinned {
        other.position > 0
          and other.story != lead.story
          and not (other.position == 1 and plan.are_unsuitable(other.story, lead.story))
      } else {
        other.position > 0 or arrival(other, plan) < arrival(lead, plan)
      }
    }
  }

  spec page = lay_out(plan, minute)
  claim shows(page, 0, lead.story)
    or (has_a_pinned_neighbor(lead.story, plan, minute) and any as_booked: FrontPage {
      is_settled(as_booked, plan, minute)
        and given_the_lead(as_booked) is none
        and is_banned(0, lead.story, as_booked)
    })

  if lead.is_pinned { return }
  prove wants_the_lead(lead, plan, minute) and is_first_in_line(lead.story, plan, minute)
  only_a_pinned_neighbor_ousts_a_lead(plan, minute, lead.story)
  prove every as_booked: FrontPage {
    if follows_the_steps(as_booked, plan, minute) and given_the_lead(as_booked) is none {
      leads(lead.story, as_booked) or is_banned(0, lead.story, as_booked)
    }
  } by {
    if follows_the_steps(as_booked, plan, minute) and given_the_lead(as_booked) is none {
      prove has_had_its_turn(lead, as_booked, plan)
      prove not is_kept_out_of(0, lead, as_booked, plan)
    }
  }
}

// Unless a story has an unsuitable neighbor, it's never pushed below a hole, a filler, or an
// unpinned story that asked for a lower position.
pub proof fn a_push_goes_no_further_than_it_must(plan: Plan, minute: Minute, booking: Booking) {
  require plan.bookings.values().has(booking) and is_due(booking, plan, minute)
  require has_no_neighbor(booking.story, plan)

  spec page = lay_out(plan, minute)
  claim every position in booking.position..position_count {
    (page.slots[position] is some(slot)
        and slot.booking is some(holder)
        and (holder.is_pinned or holder.position <= booking.position))
      or any other: Position {
        shows(page, other, booking.story) and (other < position or holds_a_pin(page, other))
      }
  }

  is_never_kept_out(booking, page, plan, minute)
  is_never_passed_over(booking, plan, minute)
  prove has_had_its_turn(booking, page, plan)
}

// A story is called the ousted lead just if it doesn't lead, but would by a booking if nothing were
// marked unsuitable.
pub proof fn the_ousted_lead_would_have_led(
  plan: Plan,
  unmarked: Plan,
  minute: Minute,
  story: StoryId,
) {
  require identical(unmarked.stories, plan.stories) and identical(unmarked.bookings, plan.bookings)
  require has_moving_up(unmarked) == has_moving_up(plan) and unmarked.unsuitable_pairs.is_empty()

  spec page = lay_out(plan, minute)
  spec free = lay_out(unmarked, minute)
  claim (page.ousted_lead == story)
    == (shows(free, 0, story) and holds_a_booking(free, 0) and not shows(page, 0, story))

  prove is_first_in_line(story, plan, minute) == is_first_in_line(story, unmarked, minute)
  only_a_pinned_neighbor_ousts_a_lead(unmarked, minute, story)
  if free.slots[0]?.booking is some(holder) {
    prove unmarked.bookings.values().has(holder) and is_due(holder, unmarked, minute)
    if holder.is_pinned {
      prove shows(page, 0, holder.story)
    } else {
      prove wants_the_lead(holder, unmarked, minute)
      prove every _, other in unmarked.bookings {
        if wants_the_lead(other, unmarked, minute) { not goes_before(other, holder, unmarked) }
      } by {
        is_never_kept_out(other, free, unmarked, minute)
        is_never_passed_over(other, unmarked, minute)
        prove if is_due(other, unmarked, minute) { has_had_its_turn(other, free, unmarked) }
        if wants_the_lead(other, unmarked, minute) and other.position == 0 {
          prove not other.is_pinned and not is_kept_out_of(0, other, free, unmarked)
          prove every at: Position {
            if shows(free, at, other.story) { not holds_a_pin(free, at) }
          }
        }
      }

      prove is_first_in_line(holder.story, unmarked, minute)
    }
  }
}

// The first in line leads, and is never said to be kept out, unless an unsuitable neighbor is
// pinned at that minute.
pub proof fn only_a_pinned_neighbor_ousts_a_lead(plan: Plan, minute: Minute, story: StoryId) {
  spec page = lay_out(plan, minute)
  claim if page.ousted_lead == story { has_a_pinned_neighbor(story, plan, minute) }
  claim if is_first_in_line(story, plan, minute)
      and not has_a_pinned_neighbor(story, plan, minute) {
    leads(story, page)
      and not (is_booked_to_lead(story, plan, minute) and was_given_the_lead(page, 0))
  }

  if not is_first_in_line(story, plan, minute) or has_a_pinned_neighbor(story, plan, minute) {
    return
  }

  prove if page.slots[0]?.booking is some(lead) {
    plan.bookings.values().has(lead) and wants_the_lead(lead, plan, minute)
  }

  if not is_booked_to_lead(story, plan, minute) { return }
  prove every as_booked: FrontPage {
    if is_settled(as_booked, plan, minute) and given_the_lead(as_booked) is none {
      leads(story, as_booked)
    }
  } by {
    only_a_pin_bans_the_first_in_line(story, as_booked, plan, minute)
  }

  prove not lacks_a_booked_lead(plan, minute)
}

spec fn leads(story: StoryId, page: FrontPage) -> Bool {
  shows(page, 0, story) and holds_a_booking(page, 0)
}

spec fn is_booked_to_lead(story: StoryId, plan: Plan, minute: Minute) -> Bool {
  is_first_in_line(story, plan, minute) and any _, booking in plan.bookings {
    booking.position == 0 and wants_the_lead(booking, plan, minute)
  }
}

proof fn only_a_pin_bans_the_first_in_line(
  story: StoryId,
  page: FrontPage,
  plan: Plan,
  minute: Minute,
) {
  require is_booked_to_lead(story, plan, minute) and not has_a_pinned_neighbor(story, plan, minute)
  claim if is_settled(page, plan, minute) and given_the_lead(page) is none { leads(story, page) }

  if not is_settled(page, plan, minute) or given_the_lead(page) is not none { return }

  // It could only have been banned from the lead by a clash on an earlier page, and only a pin is
  // placed before the story that's first in line.
  the_first_in_line_leads(story, page, plan, minute)
  prove every earlier: FrontPage {
    if follows_the_steps(earlier, plan, minute)
        and given_the_lead(earlier) is none
        and has_to_give_way(Placing { story, position: 0 }, earlier, plan) {
      has_a_pinned_neighbor(story, plan, minute)
    }
  } by {
    the_first_in_line_leads(story, earlier, plan, minute)
    prove every lower: Position {
      if is_a_clash(0, lower, earlier, plan) and not is_placed_before(0, lower, earlier, plan) {
        has_a_pinned_neighbor(story, plan, minute)
      }
    } by {
      if earlier.slots[lower]?.booking is some(other) {
        prove plan.bookings.values().has(other) and is_due(other, plan, minute)
      }
    }
  }
}

proof fn the_first_in_line_leads(story: StoryId, page: FrontPage, plan: Plan, minute: Minute) {
  require follows_the_steps(page, plan, minute) and given_the_lead(page) is none
  claim if is_booked_to_lead(story, plan, minute)
      and not is_banned(0, story, page)
      and not has_a_pinned_neighbor(story, plan, minute) {
    shows(page, 0, story) and page.slots[0]?.booking is some(own) and every position: Position {
      if page.slots[position]?.booking is some(other) {
        other.is_pinned or not goes_before(other, own, plan)
      }
    }
  }

  if not is_booked_to_lead(story, plan, minute) { return }
  prove every position: Position {
    if page.slots[position]?.booking is some(other)
        and other.position == 0
        and not other.is_pinned {
      plan.bookings.values().has(other) and wants_the_lead(other, plan, minute)
    }
  }
}

pub spec fn has_no_neighbor(story: StoryId, plan: Plan) -> Bool {
  every pair in plan.unsuitable_pairs { pair.0 != story and pair.1 != story }
}

proof fn is_never_kept_out(booking: Booking, page: FrontPage, plan: Plan, minute: Minute) {
  require has_no_neighbor(booking.story, plan) and is_settled(page, plan, minute)
  claim every position: Position {
    not is_kept_out_of(position, booking, page, plan)
      and not is_banned(position, booking.story, page)
  }

  prove every round, placing in page.banned {
    is_called_for(placing, page.banned[..round], given_the_lead(page), plan, minute)
      and placing.story != booking.story
  }
}

pub proof fn is_never_passed_over(booking: Booking, plan: Plan, minute: Minute) {
  require has_no_neighbor(booking.story, plan)
  claim not is_passed_over(booking, plan, minute)

  prove every page: FrontPage {
    if is_settled(page, plan, minute) {
      not is_kept_out_of(0, booking, page, plan) and not is_banned(0, booking.story, page)
    }
  } by {
    is_never_kept_out(booking, page, plan, minute)
  }
}
