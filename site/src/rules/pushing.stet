// "A new lead pushes others down", in an editor's terms and without the order of turns. None of
// this runs.
import ./booking { Booking, Position, position_count }
import ./clock { Minute }
import ./front_page { Placing, lay_out }
import ./plan { Plan }
import ./promises {
  arrival, has_had_its_turn, holds_a_pin, is_barred, is_called_for, is_due, is_kept_out_of, shows,
}

// The latest story to arrive for the lead gets it, unless a pin is in its way. A pin that's lower
// than 2nd is in its way only if it's an unsuitable neighbor, and had the lead barred.
pub proof fn a_new_lead_leads(plan: Plan, minute: Minute, lead: Booking) {
  require plan.bookings.values().has(lead) and lead.position == 0 and is_due(lead, plan, minute)
  require every _, other in plan.bookings {
    if other != lead and is_due(other, plan, minute) {
      if other.is_pinned {
        other.position > 0
          and other.story != lead.story
          and not (other.position == 1 and plan.are_unsuitable(other.story, lead.story))
      } else {
        other.position > 0 or arrival(other, plan) < arrival(lead, plan)
      }
    }
  }

  spec page = lay_out(plan, minute)
  claim shows(page, 0, lead.story)
    or (is_barred(0, lead.story, page) and any _, pin in plan.bookings {
      pin.is_pinned and is_due(pin, plan, minute) and plan.are_unsuitable(pin.story, lead.story)
    })

  if page.barred.find(Placing { story: lead.story, position: 0 }) is some(round) {
    prove is_called_for(page.barred[round], page.barred[..round], plan, minute)
  }
}

// Unless a story has an unsuitable neighbor, it's never pushed below a hole, a filler, or an
// unpinned story that asked for a lower position.
pub proof fn a_push_goes_no_further_than_it_must(plan: Plan, minute: Minute, booking: Booking) {
  require plan.bookings.values().has(booking) and is_due(booking, plan, minute)
  require every pair in plan.unsuitable_pairs {
    pair.0 != booking.story and pair.1 != booking.story
  }

  spec page = lay_out(plan, minute)
  claim every position in booking.position..position_count {
    (page.slots[position] is some(slot)
        and slot.booking is some(holder)
        and (holder.is_pinned or holder.position <= booking.position))
      or any other: Position {
        shows(page, other, booking.story) and (other < position or holds_a_pin(page, other))
      }
  }

  prove every round, placing in page.barred {
    is_called_for(placing, page.barred[..round], plan, minute) and placing.story != booking.story
  }

  prove has_had_its_turn(booking, page, plan)
  prove every position: Position { not is_kept_out_of(position, booking, page, plan) }
}
