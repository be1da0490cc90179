// Moving up into an empty lead, in an editor's terms. None of this runs.
import ./booking { Booking, Position }
import ./clock { Minute }
import ./front_page { FrontPage, Placing, lay_out }
import ./one_page { a_booked_lead_is_not_lacking, settling_allows_one_page }
import ./plan { Plan }
import ./promises {
  arrival, follows_the_steps, given_the_lead, has_moving_up, has_to_give_way, holds_a_booking,
  is_called_for, is_due, is_first_in_line, is_settled, shows, wants_the_lead, was_given_the_lead,
}
import ./pushing { only_a_pinned_neighbor_ousts_a_lead }

// If a story would have the lead by its own booking were there no moving up, then moving up changes
// nothing on the page.
pub proof fn a_booked_lead_keeps_its_page(plan: Plan, without: Plan, minute: Minute) {
  require not has_moving_up(without) and identical(plan, without.under_todays_rules())

  spec page = lay_out(plan, minute)
  spec as_booked = lay_out(without, minute)
  claim if holds_a_booking(as_booked, 0) {
    every position: Position {
      page.slots[position]?.story == as_booked.slots[position]?.story
        and not was_given_the_lead(page, position)
    }
  }

  if not holds_a_booking(as_booked, 0) { return }
  stays_settled_with_moving_up(as_booked, plan, without, minute)
  a_booked_lead_is_not_lacking(as_booked, plan, minute)
  settling_allows_one_page(page, as_booked, plan, minute)
}

proof fn stays_settled_with_moving_up(page: FrontPage, plan: Plan, without: Plan, minute: Minute) {
  require identical(plan, without.under_todays_rules()) and is_settled(page, without, minute)
  claim is_settled(page, plan, minute)

  prove every any_page: FrontPage {
    if follows_the_steps(any_page, without, minute) { follows_the_steps(any_page, plan, minute) }
  }

  prove every any_page: FrontPage {
    every placing: Placing {
      if has_to_give_way(placing, any_page, without) { has_to_give_way(placing, any_page, plan) }
    }
  }

  prove every round, placing in page.banned {
    is_called_for(placing, page.banned[..round], given_the_lead(page), plan, minute)
  } by {
    prove is_called_for(placing, page.banned[..round], given_the_lead(page), without, minute)
  }
}

// Of the stories that aren't pinned, the one that's booked highest leads, wherever that is. Ties go
// to the later to arrive, and then to the one written last.
pub proof fn the_highest_booked_story_leads(plan: Plan, minute: Minute, highest: Booking) {
  require is_free_to_lead(highest, plan, minute)
  require every _, other in plan.bookings {
    if is_due(other, plan, minute) and not other.is_pinned and other.position <= highest.position {
      other.position == highest.position
        and (arrival(other, plan) < arrival(highest, plan)
          or (arrival(other, plan) == arrival(highest, plan)
            and Int(other.story) <= Int(highest.story)))
    }
  }

  spec page = lay_out(plan, minute)
  claim shows(page, 0, highest.story) and page.slots[0]?.booking?.position == highest.position

  prove wants_the_lead(highest, plan, minute) and is_first_in_line(highest.story, plan, minute)
  only_a_pinned_neighbor_ousts_a_lead(plan, minute, highest.story)
  lead = page.slots[0]?.booking else return
  prove plan.bookings.values().has(lead) and is_due(lead, plan, minute) and not lead.is_pinned
  prove lead.position >= highest.position
}

// Readers never get a filler, a hole or a lower story in the lead while a booked one is free to
// take it, whether that's booked for the lead or below it.
pub proof fn no_filler_leads_over_the_news(plan: Plan, minute: Minute, news: Booking) {
  require is_free_to_lead(news, plan, minute)
  require plan.has_todays_rules() or news.position > 0
  claim lay_out(plan, minute).slots[0]?.booking is some(lead) and lead.position <= news.position

  prove wants_the_lead(news, plan, minute)
}

// That's so even if it has a pinned unsuitable neighbor, as long as the steps can make some page
// that it leads.
pub proof fn a_story_that_could_lead_is_not_passed_over(
  plan: Plan,
  minute: Minute,
  news: Booking,
  led: FrontPage,
) {
  require plan.has_todays_rules() and plan.bookings.values().has(news)
  require is_settled(led, plan, minute) and led.slots[0]?.booking == news and not news.is_pinned
  claim lay_out(plan, minute).slots[0]?.booking is some(lead) and lead.position <= news.position

  prove wants_the_lead(news, plan, minute)

  a_booked_lead_is_not_lacking(led, plan, minute)
}

// A story is above its booked position only in the lead, and never in a night that was closed
// before that was the rule, or if it's pinned. Its booking is still the one that the editor made.
pub proof fn only_the_lead_is_moved_into(plan: Plan, minute: Minute, position: Position) {
  claim if lay_out(plan, minute).slots[position]?.booking is some(booking)
      and position < booking.position {
    position == 0
      and has_moving_up(plan)
      and plan.bookings.values().has(booking)
      and every _, pin in plan.bookings {
        not (pin.is_pinned and pin.story == booking.story and is_due(pin, plan, minute))
      }
  }
}

// No pin has the lead, this story or one of its unsuitable neighbors.
spec fn is_free_to_lead(booking: Booking, plan: Plan, minute: Minute) -> Bool {
  has_moving_up(plan)
    and plan.bookings.values().has(booking)
    and is_due(booking, plan, minute)
    and every _, pin in plan.bookings {
      if pin.is_pinned and is_due(pin, plan, minute) {
        pin.position > 0
          and pin.story != booking.story
          and not plan.are_unsuitable(pin.story, booking.story)
      }
    }
}
