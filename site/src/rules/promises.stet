// The brief's rules, as facts about a front page. None of this runs. `lay_out` claims it all, and
// it's worded without that function's helpers, so that a slip in one of them can't hide here.
import ./booking { Booking, Position, position_count }
import ./clock { Minute }
import ./front_page { FrontPage, Placing }
import ./plan { Plan }
import ./story { Story, StoryId }

// one_page.stet proves that only one lineup can meet this.
pub spec fn keeps_every_promise(page: FrontPage, plan: Plan, minute: Minute) -> Bool {
  is_settled(page, plan, minute) and moves_up_the_highest(page, plan, minute)
}

// It's the page that the steps and the bans end with, once it's known who was given the lead.
pub spec fn is_settled(page: FrontPage, plan: Plan, minute: Minute) -> Bool {
  follows_the_steps(page, plan, minute)
    and parts_neighbors_with_a_story(page, plan)
    and bans_only_what_it_must(page.banned, given_the_lead(page), plan, minute)
}

// It's the page that pins, bookings and the reserve list make, given its bans too.
pub spec fn follows_the_steps(page: FrontPage, plan: Plan, minute: Minute) -> Bool {
  keeps_the_rules(page, plan, minute)
    and (every _, booking in plan.bookings {
      if is_due(booking, plan, minute) { has_had_its_turn(booking, page, plan) }
    })
    and every position: Position { is_filled_in_order(page, position, plan, minute) }
}

pub spec fn keeps_the_rules(page: FrontPage, plan: Plan, minute: Minute) -> Bool {
  keeps_embargoes_and_expiries(page, plan, minute)
    and shows_nothing_twice(page)
    and keeps_pins_in_place(page, plan, minute)
    and keeps_neighbors_apart(page, plan)
    and keeps_to_its_bans(page)
    and shows_only_what_was_asked_for(page, plan, minute)
}

spec fn keeps_embargoes_and_expiries(page: FrontPage, plan: Plan, minute: Minute) -> Bool {
  every position: Position {
    if page.slots[position] is some(slot) { is_in_date(slot.story, plan, minute) }
  }
}

spec fn shows_nothing_twice(page: FrontPage) -> Bool {
  every one: Position {
    every other: Position {
      if page.slots[one] is some(slot) and shows(page, other, slot.story) { one == other }
    }
  }
}

spec fn keeps_pins_in_place(page: FrontPage, plan: Plan, minute: Minute) -> Bool {
  every _, pin in plan.bookings {
    if pin.is_pinned and is_due(pin, plan, minute) {
      shows(page, pin.position, pin.story) and holds_a_pin(page, pin.position)
    }
  }
}

// Unsuitable neighbors meet only if the editor pinned both of them there.
spec fn keeps_neighbors_apart(page: FrontPage, plan: Plan) -> Bool {
  every position in 1..position_count {
    if page.slots[position] is some(slot)
        and is_marked_against(page, position - 1, slot.story, plan) {
      holds_a_pin(page, position - 1) and holds_a_pin(page, position)
    }
  }
}

// A site closes up its gaps, so only a story keeps two others apart. Unless the editor pinned both,
// there's always one between unsuitable neighbors.
pub spec fn parts_neighbors_with_a_story(page: FrontPage, plan: Plan) -> Bool {
  every upper: Position {
    every lower: Position { not is_a_clash(upper, lower, page, plan) }
  }
}

pub spec fn is_a_clash(upper: Position, lower: Position, page: FrontPage, plan: Plan) -> Bool {
  upper < lower
    and page.slots[lower] is some(slot)
    and is_marked_against(page, upper, slot.story, plan)
    and not (holds_a_pin(page, upper) and holds_a_pin(page, lower))
    and every between in upper + 1..lower { page.slots[between] is none }
}

spec fn keeps_to_its_bans(page: FrontPage) -> Bool {
  every position: Position {
    if page.slots[position] is some(slot) and is_banned(position, slot.story, page) {
      holds_a_pin(page, position)
    }
  }
}

// Each ban was called for by the page that the bans before it made, with the same lead `given`.
pub spec fn bans_only_what_it_must(
  banned: [Placing],
  given: StoryId?,
  plan: Plan,
  minute: Minute,
) -> Bool {
  opaque
  every round, placing in banned { is_called_for(placing, banned[..round], given, plan, minute) }
}

pub spec fn is_called_for(
  placing: Placing,
  before: [Placing],
  given: StoryId?,
  plan: Plan,
  minute: Minute,
) -> Bool {
  any page: FrontPage {
    page.banned == before
      and given_the_lead(page) == given
      and follows_the_steps(page, plan, minute)
      and has_to_give_way(placing, page, plan)
  }
}

// It's the later to be placed of the two stories in the page's topmost clash.
pub spec fn has_to_give_way(placing: Placing, page: FrontPage, plan: Plan) -> Bool {
  shows(page, placing.position, placing.story) and any upper: Position {
    any lower: Position {
      is_a_clash(upper, lower, page, plan)
        and has_no_clash_above(lower, page, plan)
        and placing.position
          == if is_placed_before(upper, lower, page, plan) { lower } else { upper }
    }
  }
}

pub spec fn has_no_clash_above(position: Int, page: FrontPage, plan: Plan) -> Bool {
  every upper: Position {
    every lower: Position {
      lower >= position or not is_a_clash(upper, lower, page, plan)
    }
  }
}

// Pins are placed first, then a story that's given the lead, the other bookings in their order, and
// fillers from the top. `one` is the upper position.
pub spec fn is_placed_before(one: Position, other: Position, page: FrontPage, plan: Plan) -> Bool {
  match (page.slots[one]?.booking, page.slots[other]?.booking) {
    (some(first), some(second)) => if was_given_the_lead(page, one) {
      not second.is_pinned
    } else {
      not goes_before(second, first, plan)
    }
    (some(_), none) => true
    (none, some(_)) => false
    (none, none) => one < other
  }
}

// A filler is from the reserve list. Any other story is within the hours of one of its bookings,
// and is at that booking's position or, unless it's pinned, below it or was given the lead.
pub spec fn shows_only_what_was_asked_for(page: FrontPage, plan: Plan, minute: Minute) -> Bool {
  every position: Position {
    if page.slots[position] is some(slot) {
      match slot.booking {
        none => plan.reserve.has(slot.story) and not slot.was_given_the_lead
        some(booking) => {
          plan.bookings.values().has(booking)
            and booking.story == slot.story
            and is_due(booking, plan, minute)
            and if slot.was_given_the_lead {
              position == 0 and not booking.is_pinned and may_move_up(booking, plan)
            } else if booking.is_pinned {
              booking.position == position
            } else {
              booking.position <= position
            }
        }
      }
    }
  }
}

// Any booking may, except in a night that was closed under an earlier rule.
pub spec fn may_move_up(booking: Booking, plan: Plan) -> Bool {
  has_moving_up(plan) and (booking.position > 0 or plan.has_todays_rules())
}

pub spec fn has_moving_up(plan: Plan) -> Bool { plan.rules() != :before_moving_up }

// An empty page would keep most of those rules, so the next two say what has to be shown, and
// where.

// A booked story is pushed past a position, or off the page, only by a ban, or by a booking that
// goes before its own and that holds the position or is an unsuitable neighbor of it. So unless
// it's banned, it never gives way to a weaker booking, a filler or a hole. A story that was given
// the lead goes before all but the pins.
pub spec fn has_had_its_turn(booking: Booking, page: FrontPage, plan: Plan) -> Bool {
  every position in booking.position..position_count {
    is_placed_by(position, booking, page, plan)
      or is_held_ahead_of(booking, page, position, plan)
      or is_kept_out_of(position, booking, page, plan)
      or is_banned(position, booking.story, page)
  }
}

// The booking's story is pinned or was given the lead, or else it's no lower than `lowest`, under
// this booking or one of its others that's as strong.
spec fn is_placed_by(lowest: Int, booking: Booking, page: FrontPage, plan: Plan) -> Bool {
  any position: Position {
    page.slots[position] is some(slot)
      and slot.story == booking.story
      and slot.booking is some(own)
      and (own.is_pinned
        or was_given_the_lead(page, position)
        or (position <= lowest and not goes_before(booking, own, plan)))
  }
}

pub spec fn is_held_ahead_of(booking: Booking, page: FrontPage, position: Int, plan: Plan) -> Bool {
  0 <= position < position_count
    and page.slots[position] is some(slot)
    and slot.booking is some(holder)
    and (goes_before(holder, booking, plan)
      or (was_given_the_lead(page, position) and not booking.is_pinned))
}

pub spec fn is_kept_out_of(position: Int, booking: Booking, page: FrontPage, plan: Plan) -> Bool {
  (is_held_ahead_of(booking, page, position - 1, plan)
      and is_marked_against(page, position - 1, booking.story, plan))
    or (is_held_ahead_of(booking, page, position + 1, plan)
      and is_marked_against(page, position + 1, booking.story, plan))
}

// Pins go first, and then the booking for the higher position. Of two for one position, the later
// to arrive goes first, and then the story that was written last.
pub spec fn goes_before(one: Booking, other: Booking, plan: Plan) -> Bool {
  if one.is_pinned or other.is_pinned { return not other.is_pinned }
  if one.position != other.position { return one.position < other.position }
  if arrival(one, plan) != arrival(other, plan) { return arrival(one, plan) > arrival(other, plan) }
  Int(one.story) > Int(other.story)
}

// A story that's booked for before its embargo arrives when that lifts.
pub spec fn arrival(booking: Booking, plan: Plan) -> Int {
  if plan.stories.get(booking.story) is some(story)
      and story.embargo is some(embargo)
      and embargo > booking.span.from {
    embargo
  } else {
    booking.span.from
  }
}

// A position that no booking holds has the first story in reserve that may go there, and stays
// empty only if there's none.
pub spec fn is_filled_in_order(
  page: FrontPage,
  position: Position,
  plan: Plan,
  minute: Minute,
) -> Bool {
  holds_a_booking(page, position) or every rank, story in plan.reserve {
    not may_fill(position, story, page, plan, minute)
      or any chosen in 0..=rank { shows(page, position, plan.reserve[chosen]) }
  }
}

// Holes are filled from the top, so a filler lower down never stands in the way.
pub spec fn may_fill(
  hole: Position,
  story: StoryId,
  page: FrontPage,
  plan: Plan,
  minute: Minute,
) -> Bool {
  is_in_date(story, plan, minute)
    and not is_banned(hole, story, page)
    and every position: Position {
      if position < hole or holds_a_booking(page, position) {
        not shows(page, position, story)
          and not ((position - hole).abs() == 1 and is_marked_against(page, position, story, plan))
      }
    }
}

// A story moves up only if the page as it's booked has no booked lead. Then a booking is left below
// a weaker one, a filler or a hole in the lead only if it has to be passed over.
pub spec fn moves_up_the_highest(page: FrontPage, plan: Plan, minute: Minute) -> Bool {
  if not has_moving_up(plan) or (holds_a_booking(page, 0) and given_the_lead(page) is none) {
    return true
  }

  lacks_a_booked_lead(plan, minute) and every _, booking in plan.bookings {
    if wants_the_lead(booking, plan, minute) and outranks_the_lead(booking, page, plan) {
      is_passed_over(booking, plan, minute)
    }
  }
}

pub spec fn lacks_a_booked_lead(plan: Plan, minute: Minute) -> Bool {
  opaque
  any page: FrontPage {
    is_settled(page, plan, minute) and not holds_a_booking(page, 0)
  }
}

pub spec fn outranks_the_lead(booking: Booking, page: FrontPage, plan: Plan) -> Bool {
  if page.slots[0]?.booking is some(lead) { goes_before(booking, lead, plan) } else { true }
}

// Only an unsuitable neighbor keeps a booking from a lead that it outranks.
pub spec fn is_passed_over(booking: Booking, plan: Plan, minute: Minute) -> Bool {
  if may_move_up(booking, plan) {
    has_a_pinned_neighbor(booking.story, plan, minute)
      and cannot_move_up(booking.story, plan, minute)
  } else {
    is_kept_from_its_own_lead(booking, plan, minute)
  }
}

// That's on the page as it's booked, before anything moves up.
pub spec fn is_kept_from_its_own_lead(booking: Booking, plan: Plan, minute: Minute) -> Bool {
  opaque
  any page: FrontPage {
    is_settled(page, plan, minute)
      and not holds_a_booking(page, 0)
      and (is_kept_out_of(0, booking, page, plan) or is_banned(0, booking.story, page))
  }
}

pub spec fn cannot_move_up(story: StoryId, plan: Plan, minute: Minute) -> Bool {
  opaque
  every page: FrontPage {
    not (is_settled(page, plan, minute) and given_the_lead(page) == story)
  }
}

pub spec fn has_a_pinned_neighbor(story: StoryId, plan: Plan, minute: Minute) -> Bool {
  any _, pin in plan.bookings {
    pin.is_pinned and is_due(pin, plan, minute) and plan.are_unsuitable(pin.story, story)
  }
}

pub spec fn names_the_ousted_lead(page: FrontPage, plan: Plan, minute: Minute) -> Bool {
  every story: StoryId {
    (page.ousted_lead == story)
      == (is_first_in_line(story, plan, minute) and not shows(page, 0, story))
  }
}

// No pin has the lead, and this story has the strongest booking that could take it.
// pushing.stet proves that it's the one that would lead if nothing were marked unsuitable.
pub spec fn is_first_in_line(story: StoryId, plan: Plan, minute: Minute) -> Bool {
  any _, booking in plan.bookings {
    booking.story == story
      and wants_the_lead(booking, plan, minute)
      and every _, other in plan.bookings {
        not (wants_the_lead(other, plan, minute) and goes_before(other, booking, plan))
      }
  }
}

pub spec fn wants_the_lead(booking: Booking, plan: Plan, minute: Minute) -> Bool {
  (booking.position == 0 or has_moving_up(plan))
    and is_due(booking, plan, minute)
    and every _, pin in plan.bookings {
      if pin.is_pinned and is_due(pin, plan, minute) {
        pin.position != 0 and pin.story != booking.story
      }
    }
}

pub spec fn is_due(booking: Booking, plan: Plan, minute: Minute) -> Bool {
  booking.span.from <= minute < booking.span.to and is_in_date(booking.story, plan, minute)
}

pub spec fn is_in_date(id: StoryId, plan: Plan, minute: Minute) -> Bool {
  plan.stories.get(id) is some(story) and not is_embargoed(story, minute) and minute < story.expiry
}

pub spec fn is_embargoed(story: Story, minute: Minute) -> Bool {
  story.embargo is some(embargo) and minute < embargo
}

pub spec fn shows(page: FrontPage, position: Position, story: StoryId) -> Bool {
  page.slots[position] is some(slot) and slot.story == story
}

pub spec fn is_banned(position: Position, story: StoryId, page: FrontPage) -> Bool {
  page.banned.has(Placing { story, position })
}

pub spec fn holds_a_booking(page: FrontPage, position: Position) -> Bool {
  page.slots[position] is some(slot) and slot.booking is not none
}

pub spec fn holds_a_pin(page: FrontPage, position: Position) -> Bool {
  page.slots[position] is some(slot) and slot.booking is some(booking) and booking.is_pinned
}

pub spec fn was_given_the_lead(page: FrontPage, position: Position) -> Bool {
  page.slots[position] is some(slot) and slot.was_given_the_lead
}

pub spec fn given_the_lead(page: FrontPage) -> StoryId? {
  if was_given_the_lead(page, 0) { page.slots[0]?.story } else { none }
}

pub spec fn is_marked_against(page: FrontPage, position: Int, story: StoryId, plan: Plan) -> Bool {
  0 <= position < position_count
    and page.slots[position] is some(slot)
    and (plan.unsuitable_pairs.has((slot.story, story))
      or plan.unsuitable_pairs.has((story, slot.story)))
}

// Nothing that was on the page has been moved or taken off, and the bans are the same.
pub spec fn only_adds(before: FrontPage, after: FrontPage) -> Bool {
  after.banned == before.banned and every position: Position {
    before.slots[position] is none or after.slots[position] == before.slots[position]
  }
}
