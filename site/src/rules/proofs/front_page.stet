// The lemmas behind `lay_out`.
part of front_page

// Counts the placings in the top `positions` that aren't banned. Each round bans one more, so the
// rounds come to an end.
spec fn count_unbanned(positions: Int, page: FrontPage, plan: Plan) -> Int {
  claim 0 <= result <= max(positions, 0) * plan.stories.size

  if not (0 < positions <= position_count) { return 0 }
  count_unbanned(positions - 1, page, plan)
    + plan.stories.keys().count(story => not is_banned(positions - 1, story, page))
}

proof fn a_ban_leaves_fewer(
  positions: Int,
  placing: Placing,
  before: FrontPage,
  after: FrontPage,
  plan: Plan,
) {
  require 0 <= positions <= position_count and after.banned == before.banned + [placing]
  require plan.stories.has(placing.story) and not before.banned.has(placing)

  spec newly_banned = if placing.position < positions { 1 } else { 0 }
  claim count_unbanned(positions, after, plan) + newly_banned
    <= count_unbanned(positions, before, plan)

  if positions > 0 {
    a_ban_leaves_fewer(positions - 1, placing, before, after, plan)
  }
}

proof fn lead_bookings_are_passed_over(page: FrontPage, plan: Plan, minute: Minute) {
  require is_settled(page, plan, minute) and not holds_a_booking(page, 0)
  claim lacks_a_booked_lead(plan, minute)
  claim every _, booking in plan.bookings {
    if booking.position == 0 and wants_the_lead(booking, plan, minute) {
      is_kept_from_its_own_lead(booking, plan, minute)
    }
  }
}

proof fn whatever_wants_the_lead_is_waiting(
  pins: FrontPage,
  waiting: [Booking],
  plan: Plan,
  minute: Minute,
) {
  require keeps_the_rules(pins, plan, minute) and has_only_pins(pins)
  require is_the_queue(waiting, plan, minute)
  claim every _, booking in plan.bookings {
    if wants_the_lead(booking, plan, minute) {
      waiting.has(booking) and not pins.has(booking.story)
    }
  }

  prove every position: Position {
    if pins.slots[position]?.booking is some(pin) {
      plan.bookings.values().has(pin) and is_due(pin, plan, minute)
    }
  }
}

// On a page that the story leads, whatever is nearest above the pin would clash with it.
proof fn nothing_parts_them(
  story: StoryId,
  above: Position,
  pins: FrontPage,
  waiting: [Booking],
  plan: Plan,
  minute: Minute,
) {
  require keeps_the_rules(pins, plan, minute) and has_only_pins(pins)
  require is_the_queue(waiting, plan, minute) and is_marked_against(pins, above + 1, story, plan)
  require every position in 0..=above { pins.slots[position] is none }
  require above == 0
    or ((every booking in waiting {
      booking.position > above or not pins.accepts(booking.story, above, plan, minute)
    }) and every id in plan.reserve { not pins.accepts(id, above, plan, minute) })

  claim cannot_move_up(story, plan, minute)

  prove every page: FrontPage {
    not (is_settled(page, plan, minute) and given_the_lead(page) == story)
  } by {
    if is_settled(page, plan, minute) and given_the_lead(page) == story {
      prove page.slots[above + 1]?.story == pins.slots[above + 1]?.story
      if page.position_above(above + 1) is some(nearest) {
        if page.slots[nearest]?.booking is some(booking) {
          prove plan.bookings.values().has(booking) and is_due(booking, plan, minute)
          prove not booking.is_pinned
          prove waiting.has(booking)
        }

        if page.slots[nearest] is some(slot) {
          prove every at: Position {
            if shows(pins, at, slot.story) { shows(page, at, slot.story) }
          }

          prove is_marked_against(pins, above + 1, slot.story, plan)
        }

        prove is_a_clash(nearest, above + 1, page, plan)
      }
    }
  }
}

// The same stories are in date at both minutes, and the same bookings are due.
spec fn are_alike(one: Minute, other: Minute, plan: Plan) -> Bool {
  (every story: StoryId {
    is_in_date(story, plan, one) == is_in_date(story, plan, other)
  })
    and every _, booking in plan.bookings {
      is_due(booking, plan, one) == is_due(booking, plan, other)
    }
}

proof fn promises_carry_over(page: FrontPage, from: Minute, to: Minute, plan: Plan) {
  require are_alike(from, to, plan)
  require keeps_every_promise(page, plan, from) and names_the_ousted_lead(page, plan, from)
  claim keeps_every_promise(page, plan, to) and names_the_ousted_lead(page, plan, to)

  prove every any_page: FrontPage {
    is_settled(any_page, plan, from) == is_settled(any_page, plan, to)
  } by {
    stays_settled(any_page, from, to, plan)
  }
}

proof fn stays_settled(page: FrontPage, from: Minute, to: Minute, plan: Plan) {
  require are_alike(from, to, plan)
  claim if is_settled(page, plan, from) { is_settled(page, plan, to) }

  if not is_settled(page, plan, from) { return }
  prove every any_page: FrontPage {
    if follows_the_steps(any_page, plan, from) { follows_the_steps(any_page, plan, to) }
  }
}
