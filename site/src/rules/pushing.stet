// "A new lead pushes others down", and when it doesn't, in an editor's terms and without the order
// of turns. None of this runs.
import ./booking { Booking, Position, position_count }
import ./clock { Minute }
import ./front_page { FrontPage, Placing, lay_out }
import ./plan { Plan }
import ./promises {
  arrival, follows_the_steps, goes_before, has_had_its_turn, has_to_give_way, holds_a_booking,
  holds_a_pin, is_a_clash, is_barred, is_called_for, is_due, is_first_in_line, is_kept_out_of,
  is_placed_before, shows, wants_the_lead,
}
import ./story { StoryId }

// The latest story to arrive for the lead gets it, unless a pin is in its way. A pin that's lower
// than 2nd is in its way only if it's an unsuitable neighbor, and had the lead barred.
pub proof fn a_new_lead_leads(plan: Plan, minute: Minute, lead: Booking) {
  require plan.bookings.values().has(lead) and lead.position == 0 and is_due(lead, plan, minute)
  require every _, other in plan.bookings {
    if other != lead and is_due(other, plan, minute) {
      if other.is_pinned {
        other.position > 0
          and other.story != lead.story
          and not (other.position == 1 and plan.are_unsuitable(other.story, lead.story))
      } else {
        other.position > 0 or arrival(other, plan) < arrival(lead, plan)
      }
    }
  }

  spec page = lay_out(plan, minute)
  claim shows(page, 0, lead.story)
    or (is_barred(0, lead.story, page) and has_a_pinned_neighbor(lead.story, plan, minute))

  if lead.is_pinned { return }
  prove wants_the_lead(lead, plan, minute) and is_first_in_line(lead.story, plan, minute)
  only_a_pinned_neighbor_ousts_a_lead(plan, minute, lead.story)
}

// Unless a story has an unsuitable neighbor, it's never pushed below a hole, a filler, or an
// unpinned story that asked for a lower position.
pub proof fn a_push_goes_no_further_than_it_must(plan: Plan, minute: Minute, booking: Booking) {
  require plan.bookings.values().has(booking) and is_due(booking, plan, minute)
  require every pair in plan.unsuitable_pairs {
    pair.0 != booking.story and pair.1 != booking.story
  }

  spec page = lay_out(plan, minute)
  claim every position in booking.position..position_count {
    (page.slots[position] is some(slot)
        and slot.booking is some(holder)
        and (holder.is_pinned or holder.position <= booking.position))
      or any other: Position {
        shows(page, other, booking.story) and (other < position or holds_a_pin(page, other))
      }
  }

  prove every round, placing in page.barred {
    is_called_for(placing, page.barred[..round], plan, minute) and placing.story != booking.story
  }

  prove has_had_its_turn(booking, page, plan)
  prove every position: Position { not is_kept_out_of(position, booking, page, plan) }
}

// A story is called the ousted lead just if it doesn't lead, but would by a booking if nothing were
// marked unsuitable.
pub proof fn the_ousted_lead_would_have_led(
  plan: Plan,
  unmarked: Plan,
  minute: Minute,
  story: StoryId,
) {
  require identical(unmarked.stories, plan.stories) and identical(unmarked.bookings, plan.bookings)
  require unmarked.unsuitable_pairs.is_empty()

  spec page = lay_out(plan, minute)
  spec free = lay_out(unmarked, minute)
  claim (page.ousted_lead == story)
    == (shows(free, 0, story) and holds_a_booking(free, 0) and not shows(page, 0, story))

  prove free.barred.is_empty() by {
    if free.barred.size > 0 {
      prove is_called_for(free.barred[0], free.barred[..0], unmarked, minute)
    }
  }

  prove is_first_in_line(story, plan, minute) == is_first_in_line(story, unmarked, minute)
  the_first_in_line_leads(story, free, unmarked, minute)
  if free.slots[0]?.booking is some(holder) {
    prove unmarked.bookings.values().has(holder) and is_due(holder, unmarked, minute)
    if holder.is_pinned {
      prove shows(page, 0, holder.story)
    } else {
      prove wants_the_lead(holder, unmarked, minute)
      prove every _, other in unmarked.bookings {
        if wants_the_lead(other, unmarked, minute) { not goes_before(other, holder, unmarked) }
      } by {
        prove has_had_its_turn(other, free, unmarked)
        prove not is_kept_out_of(0, other, free, unmarked)
      }

      prove is_first_in_line(holder.story, unmarked, minute)
    }
  }
}

// A lead is never said to be kept out unless an unsuitable neighbor is pinned at that minute.
pub proof fn only_a_pinned_neighbor_ousts_a_lead(plan: Plan, minute: Minute, story: StoryId) {
  spec page = lay_out(plan, minute)
  claim if page.ousted_lead == story { has_a_pinned_neighbor(story, plan, minute) }

  if page.ousted_lead != story { return }

  // Unless a pin is right under the lead, the story was barred from it by a clash on an earlier
  // page. Only a pin is placed before the story that's first in line.
  the_first_in_line_leads(story, page, plan, minute)
  prove every earlier: FrontPage {
    if follows_the_steps(earlier, plan, minute)
        and has_to_give_way(Placing { story, position: 0 }, earlier, plan) {
      has_a_pinned_neighbor(story, plan, minute)
    }
  } by {
    the_first_in_line_leads(story, earlier, plan, minute)
    prove every lower: Position {
      if is_a_clash(0, lower, earlier, plan) and not is_placed_before(0, lower, earlier, plan) {
        has_a_pinned_neighbor(story, plan, minute)
      }
    } by {
      if earlier.slots[lower]?.booking is some(other) {
        prove plan.bookings.values().has(other) and is_due(other, plan, minute)
      }
    }
  }
}

spec fn has_a_pinned_neighbor(story: StoryId, plan: Plan, minute: Minute) -> Bool {
  any _, pin in plan.bookings {
    pin.is_pinned and is_due(pin, plan, minute) and plan.are_unsuitable(pin.story, story)
  }
}

proof fn the_first_in_line_leads(story: StoryId, page: FrontPage, plan: Plan, minute: Minute) {
  require follows_the_steps(page, plan, minute)
  claim if is_first_in_line(story, plan, minute)
      and not is_barred(0, story, page)
      and not has_a_pinned_neighbor(story, plan, minute) {
    shows(page, 0, story) and page.slots[0]?.booking is some(own) and every position: Position {
      if page.slots[position]?.booking is some(other) {
        other.is_pinned or not goes_before(other, own, plan)
      }
    }
  }

  if not is_first_in_line(story, plan, minute) { return }
  prove every position: Position {
    if page.slots[position]?.booking is some(other)
        and other.position == 0
        and not other.is_pinned {
      plan.bookings.values().has(other) and wants_the_lead(other, plan, minute)
    }
  }
}
