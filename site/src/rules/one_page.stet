// Shows that promises.stet settles the whole page, so that no slip in `lay_out` can change what
// readers get and leave its claim true. None of this runs.
import ./booking { Booking, Position }
import ./clock { Minute }
import ./front_page { FrontPage, Placing, lay_out }
import ./plan { Plan }
import ./promises {
  arrival, bans_only_what_it_must, cannot_move_up, follows_the_steps, given_the_lead, goes_before,
  has_a_pinned_neighbor, has_had_its_turn, has_no_clash_above, has_to_give_way, holds_a_booking,
  holds_a_pin, is_a_clash, is_called_for, is_due, is_filled_in_order, is_held_ahead_of,
  is_kept_out_of, is_placed_before, is_settled, keeps_every_promise, lacks_a_booked_lead, may_fill,
  outranks_the_lead, shows, wants_the_lead, was_given_the_lead,
}
import ./story { StoryId }

// Any page that keeps every promise has the same stories, in the same positions, as `lay_out`'s.
pub proof fn the_promises_allow_one_page(page: FrontPage, plan: Plan, minute: Minute) {
  require keeps_every_promise(page, plan, minute)

  claim every position: Position { agree_at(position, page, lay_out(plan, minute)) }

  spec made = lay_out(plan, minute)
  moves_up_as_much(page, made, plan, minute)
  moves_up_as_much(made, page, plan, minute)
  settling_allows_one_page(page, made, plan, minute)
}

// If a story was given the lead on one page, then on the other so was one that's booked as high.
proof fn moves_up_as_much(one: FrontPage, other: FrontPage, plan: Plan, minute: Minute) {
  require keeps_every_promise(one, plan, minute) and keeps_every_promise(other, plan, minute)
  claim if was_given_the_lead(one, 0) and one.slots[0]?.booking is some(booking) {
    was_given_the_lead(other, 0) and not outranks_the_lead(booking, other, plan)
  }

  if not was_given_the_lead(one, 0) { return }
  booking = one.slots[0]?.booking else return
  prove plan.bookings.values().has(booking) and wants_the_lead(booking, plan, minute)
  a_booked_lead_is_not_lacking(other, plan, minute)
}

pub proof fn a_booked_lead_is_not_lacking(page: FrontPage, plan: Plan, minute: Minute) {
  require is_settled(page, plan, minute)
  claim if holds_a_booking(page, 0) and given_the_lead(page) is none {
    not lacks_a_booked_lead(plan, minute)
  }

  if given_the_lead(page) is not none { return }
  prove every other: FrontPage {
    if is_settled(other, plan, minute) and not holds_a_booking(other, 0) {
      not holds_a_booking(page, 0)
    }
  } by {
    settling_allows_one_page(page, other, plan, minute)
  }
}

// The two pages have the same bans, and those settle the rest.
pub proof fn settling_allows_one_page(
  one: FrontPage,
  other: FrontPage,
  plan: Plan,
  minute: Minute,
) {
  require is_settled(one, plan, minute) and is_settled(other, plan, minute)
  require given_the_lead(one) == given_the_lead(other)
  claim every position: Position {
    agree_at(position, one, other)
      and holds_a_booking(one, position) == holds_a_booking(other, position)
  }

  spec rounds = min(one.banned.size, other.banned.size)
  bans_agree(rounds, one.banned, other.banned, given_the_lead(one), plan, minute)
  bans_end_together(one, other.banned, plan, minute)
  bans_end_together(other, one.banned, plan, minute)
  the_steps_allow_one_page(one, other, plan, minute)
}

// Once a story that was given the lead has to give way, no page can end with it in the lead.
pub proof fn giving_way_is_final(story: StoryId, page: FrontPage, plan: Plan, minute: Minute) {
  spec placing = Placing { story, position: 0 }

  require follows_the_steps(page, plan, minute) and given_the_lead(page) == story
  require bans_only_what_it_must(page.banned, story, plan, minute)
  require has_to_give_way(placing, page, plan)

  claim has_a_pinned_neighbor(story, plan, minute) and cannot_move_up(story, plan, minute)

  spec bans = page.banned + [placing]
  prove bans_only_what_it_must(bans, story, plan, minute)
  prove every other: FrontPage {
    not (is_settled(other, plan, minute) and given_the_lead(other) == story)
  } by {
    if is_settled(other, plan, minute) and given_the_lead(other) == story {
      bans_agree(min(bans.size, other.banned.size), bans, other.banned, story, plan, minute)
      bans_end_together(other, bans, plan, minute)
      prove other.banned[page.banned.size] == placing
    }
  }
}

// By induction, from the first round to the last.
proof fn bans_agree(
  rounds: Int,
  one: [Placing],
  other: [Placing],
  given: StoryId?,
  plan: Plan,
  minute: Minute,
) {
  require bans_only_what_it_must(one, given, plan, minute)
    and bans_only_what_it_must(other, given, plan, minute)
  require 0 <= rounds <= min(one.size, other.size)
  decreases rounds
  claim one[..rounds] == other[..rounds]

  if rounds == 0 { return }
  spec last = rounds - 1
  bans_agree(last, one, other, given, plan, minute)
  prove every page: FrontPage {
    if page.banned == one[..last]
        and given_the_lead(page) == given
        and follows_the_steps(page, plan, minute)
        and has_to_give_way(one[last], page, plan) {
      one[last] == other[last]
    }
  } by {
    is_called_for_by_any(other[last], page, plan, minute)
  }
}

// Once a page has no clash, no further ban is called for.
proof fn bans_end_together(page: FrontPage, banned: [Placing], plan: Plan, minute: Minute) {
  require is_settled(page, plan, minute)
    and bans_only_what_it_must(banned, given_the_lead(page), plan, minute)

  spec rounds = page.banned.size
  claim not (banned.size > rounds and banned[..rounds] == page.banned)

  if banned.size > rounds and banned[..rounds] == page.banned {
    is_called_for_by_any(banned[rounds], page, plan, minute)
  }
}

// If one page with these bans calls for another, they all do.
proof fn is_called_for_by_any(placing: Placing, page: FrontPage, plan: Plan, minute: Minute) {
  require follows_the_steps(page, plan, minute)
    and is_called_for(placing, page.banned, given_the_lead(page), plan, minute)
  claim has_to_give_way(placing, page, plan)

  prove every other: FrontPage {
    if other.banned == page.banned
        and given_the_lead(other) == given_the_lead(page)
        and follows_the_steps(other, plan, minute)
        and has_to_give_way(placing, other, plan) {
      has_to_give_way(placing, page, plan)
    }
  } by {
    the_steps_allow_one_page(page, other, plan, minute)
    prove every position: Position { holds_a_pin(page, position) == holds_a_pin(other, position) }
    prove every upper: Position {
      every lower: Position {
        is_a_clash(upper, lower, page, plan) == is_a_clash(upper, lower, other, plan)
      }
    }

    prove every upper: Position {
      every lower: Position {
        is_placed_before(upper, lower, page, plan) == is_placed_before(upper, lower, other, plan)
      }
    }

    prove every lower: Position {
      has_no_clash_above(lower, page, plan) == has_no_clash_above(lower, other, plan)
    }

    prove shows(page, placing.position, placing.story)
  }
}

spec fn have_the_same_bans(one: FrontPage, other: FrontPage, plan: Plan, minute: Minute) -> Bool {
  follows_the_steps(one, plan, minute)
    and follows_the_steps(other, plan, minute)
    and one.banned == other.banned
    and given_the_lead(one) == given_the_lead(other)
}

proof fn the_steps_allow_one_page(one: FrontPage, other: FrontPage, plan: Plan, minute: Minute) {
  require have_the_same_bans(one, other, plan, minute)
  claim every position: Position {
    agree_at(position, one, other)
      and has_same_booking(position, one, other, plan)
      and has_same_booking(position, other, one, plan)
  }

  prove every position: Position {
    has_same_booking(position, one, other, plan) and has_same_booking(position, other, one, plan)
  } by {
    // Each page has the other's bookings.
    bookings_agree(position, one, other, plan, minute)
    bookings_agree(position, other, one, plan, minute)
  }

  prove every position: Position { agree_at(position, one, other) } by {
    fillers_agree(position, one, other, plan, minute)
  }
}

spec fn agree_at(position: Position, one: FrontPage, other: FrontPage) -> Bool {
  one.slots[position]?.story == other.slots[position]?.story
}

// If a booking holds the position on one page, then on the other its story holds it as strongly,
// or was given the lead on both.
spec fn has_same_booking(position: Position, one: FrontPage, other: FrontPage, plan: Plan) -> Bool {
  if one.slots[position]?.booking is some(booking) {
    other.slots[position]?.booking is some(twin)
      and twin.story == booking.story
      and was_given_the_lead(one, position) == was_given_the_lead(other, position)
      and (was_given_the_lead(one, position)
        or not (goes_before(twin, booking, plan) or goes_before(booking, twin, plan)))
  } else {
    true
  }
}

// By induction, from the strongest booking to the weakest.
proof fn bookings_agree(
  position: Position,
  one: FrontPage,
  other: FrontPage,
  plan: Plan,
  minute: Minute,
) {
  require have_the_same_bans(one, other, plan, minute)
  decreases if was_given_the_lead(one, position) {
    0
  } else {
    weakness(one.slots[position]?.booking, plan)
  }

  claim has_same_booking(position, one, other, plan)

  booking = one.slots[position]?.booking else return
  prove plan.bookings.values().has(booking) and is_due(booking, plan, minute)
  if booking.is_pinned or was_given_the_lead(one, position) { return }
  prove every at: Position {
    if is_held_ahead_of(booking, one, at, plan) { has_same_booking(at, one, other, plan) }
  } by {
    bookings_agree(at, one, other, plan, minute)
  }

  prove every at: Position {
    if is_held_ahead_of(booking, other, at, plan) { has_same_booking(at, other, one, plan) }
  } by {
    bookings_agree(at, other, one, plan, minute)
  }

  prove has_had_its_turn(booking, other, plan)
  prove not is_held_ahead_of(booking, other, position, plan)
  prove not is_kept_out_of(position, booking, other, plan)
  prove every at: Position {
    if shows(other, at, booking.story) { at == position }
  } by {
    if other.slots[at]?.booking is some(twin) {
      prove plan.bookings.values().has(twin) and is_due(twin, plan, minute)
      prove not twin.is_pinned and not was_given_the_lead(other, at)
      prove at <= position and not goes_before(booking, twin, plan)
      prove has_had_its_turn(twin, one, plan)
      prove not is_held_ahead_of(twin, one, at, plan)
      prove not is_kept_out_of(at, twin, one, plan)
    }
  }
}

// A booking that goes before another has a lower number, which is what ends the induction.
spec fn weakness(held: Booking?, plan: Plan) -> Int {
  booking = held else return 0
  if booking.is_pinned { return 0 }
  ((booking.position * 1000 + 721 - arrival(booking, plan)) << 64) - Int(booking.story)
}

// By induction, from the top of the page down.
proof fn fillers_agree(
  position: Position,
  one: FrontPage,
  other: FrontPage,
  plan: Plan,
  minute: Minute,
) {
  require have_the_same_bans(one, other, plan, minute)
  require every at: Position {
    has_same_booking(at, one, other, plan) and has_same_booking(at, other, one, plan)
  }

  decreases position
  claim agree_at(position, one, other)

  prove every above in 0..position { agree_at(above, one, other) } by {
    fillers_agree(above, one, other, plan, minute)
  }

  if holds_a_booking(one, position) or holds_a_booking(other, position) { return }
  prove is_filled_in_order(one, position, plan, minute)
    and is_filled_in_order(other, position, plan, minute)

  prove if one.slots[position] is some(slot) { may_fill(position, slot.story, other, plan, minute) }
}
