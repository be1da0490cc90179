// What the running order has to say, in terms of the page at each minute. None of this runs, and
// it's worded without the running order's helpers.
import ./absence { Absence, explains, has_a_banned_hole }
import ./booking { Position }
import ./changes { Change, Event, Update }
import ./clock { Minute, night_length }
import ./front_page { FrontPage, lay_out }
import ./plan { Plan }
import ./promises { holds_a_booking, is_in_date, shows }
import ./report_promises { looks_like }
import ./story { StoryId }

// Until `end`, there's one update for each minute at which a reader would see a change, in order.
pub spec fn is_the_running_order(updates: [Update], plan: Plan, end: Int) -> Bool {
  (every later in 0..updates.size {
    every earlier in 0..later { updates[earlier].minute < updates[later].minute }
  })
    and (every update in updates {
      update.minute < end
        and not update.changes.is_empty()
        and tells_the_change(
          update.changes,
          page_before(update.minute, plan),
          lay_out(plan, update.minute),
          plan,
          update.minute,
        )
    })
    and every minute in 0..night_length {
      minute >= end
        or looks_like(page_before(minute, plan), lay_out(plan, minute))
        or any update in updates { update.minute == minute }
    }
}

pub spec fn page_before(minute: Minute, plan: Plan) -> FrontPage {
  if minute == 0 { FrontPage.blank() } else { lay_out(plan, minute - 1) }
}

// Each story that comes, moves or goes is told of just once, and truly.
pub spec fn tells_the_change(
  changes: [Change],
  before: FrontPage,
  after: FrontPage,
  plan: Plan,
  minute: Minute,
) -> Bool {
  (every change in changes {
    is_true(change.event, change.story, before, after, plan, minute)
  })
    and tells_each_once(changes)
    and every position: Position {
      before.slots[position]?.story == after.slots[position]?.story
        or (is_told(position, before, changes) and is_told(position, after, changes))
    }
}

pub spec fn tells_each_once(changes: [Change]) -> Bool {
  every later in 0..changes.size {
    every earlier in 0..later { changes[earlier].story != changes[later].story }
  }
}

pub spec fn is_told(position: Position, page: FrontPage, changes: [Change]) -> Bool {
  page.slots[position] is none or any change in changes { shows(page, position, change.story) }
}

pub spec fn is_true(
  event: Event,
  id: StoryId,
  before: FrontPage,
  after: FrontPage,
  plan: Plan,
  minute: Minute,
) -> Bool {
  story = plan.stories.get(id) else return false
  is_lifting = minute > 0 and story.embargo == minute
  has_left = before.has(id) and not after.has(id)
  match event {
    :arrives(at) =>
      not before.has(id) and shows(after, at, id) and holds_a_booking(after, at) and not is_lifting
    :embargo_lifts(at) =>
      not before.has(id) and shows(after, at, id) and holds_a_booking(after, at) and is_lifting
    :fills(at) => not before.has(id) and shows(after, at, id) and not holds_a_booking(after, at)
    :rises(to) => shows(after, to, id) and any was: Position { was > to and shows(before, was, id) }
    :is_pushed(to) => has_come_down(id, to, before, after) and is_below_its_booking(to, after)
    :drops(to) => has_come_down(id, to, before, after) and not is_below_its_booking(to, after)
    :expires => has_left and story.expiry == minute
    :is_pushed_off => has_left and is_absent_for(:no_room, id, after, plan, minute)
    :is_kept_apart => has_left
      and (is_absent_for(:kept_apart, id, after, plan, minute)
        or (is_in_date(id, plan, minute) and has_a_banned_hole(id, after, plan)))
    :booking_ends => has_left and is_unbooked(id, plan, minute) and any was: Position {
      shows(before, was, id)
        and before.slots[was]?.booking is some(booking)
        and booking.span.to == minute
    }
    :returns_to_reserve => has_left
      and is_unbooked(id, plan, minute)
      and plan.reserve.has(id)
      and not has_a_banned_hole(id, after, plan)
      and any was: Position { shows(before, was, id) and not holds_a_booking(before, was) }
  }
}

spec fn has_come_down(id: StoryId, to: Position, before: FrontPage, after: FrontPage) -> Bool {
  shows(after, to, id) and any was: Position { was < to and shows(before, was, id) }
}

spec fn is_below_its_booking(position: Position, page: FrontPage) -> Bool {
  page.slots[position]?.booking is some(booking)
    and not booking.is_pinned
    and booking.position < position
}

spec fn is_absent_for(
  why: Absence,
  id: StoryId,
  page: FrontPage,
  plan: Plan,
  minute: Minute,
) -> Bool {
  any _, booking in plan.bookings {
    booking.story == id and explains(why, booking, page, plan, minute)
  }
}

// The story could still be shown, but has no booking for this minute.
spec fn is_unbooked(id: StoryId, plan: Plan, minute: Minute) -> Bool {
  is_in_date(id, plan, minute) and every _, booking in plan.bookings {
    booking.story != id or not (booking.span.from <= minute < booking.span.to)
  }
}

// Someone who starts from a blank page and does just what the running order says has, at every
// minute, the page that readers get.
pub proof fn following_it_gives_the_page(
  minute: Minute,
  story: StoryId,
  updates: [Update],
  plan: Plan,
) {
  require minute < night_length and is_the_running_order(updates, plan, night_length)
  decreases minute
  claim position_by(minute, story, updates) == lay_out(plan, minute).position_of(story)

  if minute > 0 {
    following_it_gives_the_page(minute - 1, story, updates, plan)
  }

  spec before = page_before(minute, plan)
  spec after = lay_out(plan, minute)
  if updates.first_where(it => it.minute == minute) is some(update) {
    prove tells_the_change(update.changes, before, after, plan, minute)
    if update.changes.first_where(it => it.story == story) is some(change) {
      prove destination(change.event) == after.position_of(story)
    }
  } else {
    prove looks_like(before, after)
  }
}

// A story stays where the latest change about it put it.
spec fn position_by(minute: Int, story: StoryId, updates: [Update]) -> Position? {
  if minute < 0 { return none }
  if updates.first_where(it => it.minute == minute) is some(update)
      and update.changes.first_where(it => it.story == story) is some(change) {
    return destination(change.event)
  }

  position_by(minute - 1, story, updates)
}

spec fn destination(event: Event) -> Position? {
  match event {
    :arrives(to) | :embargo_lifts(to) | :fills(to) | :rises(to) | :is_pushed(to) | :drops(to) => to
    :expires | :is_pushed_off | :is_kept_apart | :booking_ends | :returns_to_reserve => none
  }
}
