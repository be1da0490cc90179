// What happens to each story when the page changes, and why.
import ./absence { absentees, is_banned_as_a_filler }
import ./booking { Position, position_name }
import ./changes_promises {
  is_the_running_order, is_told, is_true, page_before, tells_each_once, tells_the_change,
}
import ./clock { Minute, night_length }
import ./editions { Edition, standing, tells_the_night }
import ./front_page { FrontPage, Slot, lay_out }
import ./plan { Plan }
import ./promises { keeps_every_promise, shows }
import ./story { StoryId }

pub type Event =
  | arrives(at: Position)
  | embargo_lifts(at: Position)
  | fills(at: Position)
  | rises(to: Position)
  | is_pushed(to: Position)
  | drops(to: Position)
  | expires
  | is_pushed_off
  | is_kept_apart
  | booking_ends
  | returns_to_reserve

pub data Change { story: StoryId, event: Event }

// One minute's changes: first those on the new page, from the top, and then the departures.
pub data Update { key minute: Minute, changes: List<Change> }

// The first update is the page that the night opens with.
pub fn running_order(plan: Plan, editions: [Edition]) -> List<Update> {
  spec is_its_night = tells_the_night(editions, plan, night_length)
  claim if is_its_night { is_the_running_order(result, plan, night_length) }

  var updates = List<Update>(), before = FrontPage.blank()
  spec var end: Minute = 0
  for done, edition in editions {
    invariant end == if done == 0 { 0 } else { editions[done - 1].span.to }
    invariant if is_its_night { before == page_before(end, plan) }
    invariant if is_its_night { is_the_running_order(updates, plan, end) }

    prove if is_its_night {
      every minute in edition.span.from + 1..edition.span.to {
        page_before(minute, plan) == edition.page and lay_out(plan, minute) == edition.page
      }
    }

    changes = changes_between(before, edition.page, plan, edition.span.from)
    if not changes.is_empty() { updates.push(Update { minute: edition.span.from, changes }) }
    before = edition.page
    spec end = edition.span.to
  }

  updates
}

// These could be the pages of this minute and the one before.
spec fn are_in_step(before: FrontPage, after: FrontPage, plan: Plan, minute: Minute) -> Bool {
  keeps_every_promise(after, plan, minute)
    and if minute == 0 {
      every position: Position { before.slots[position] is none }
    } else {
      keeps_every_promise(before, plan, minute - 1)
    }
}

fn changes_between(
  before: FrontPage,
  after: FrontPage,
  plan: Plan,
  minute: Minute,
) -> List<Change> {
  spec is_in_step = are_in_step(before, after, plan, minute)
  claim if is_in_step { tells_the_change(result, before, after, plan, minute) }

  var changes = List<Change>()
  for position, held in after.slots {
    invariant if is_in_step { tells_each_once(changes) }
    invariant if is_in_step {
      every change in changes {
        is_true(change.event, change.story, before, after, plan, minute)
      }
    }

    invariant every change in changes {
      any above in 0..position { shows(after, above, change.story) }
    }

    invariant every above in 0..position {
      before.slots[above]?.story == after.slots[above]?.story or is_told(above, after, changes)
    }

    slot = held else continue
    event = match before.position_of(slot.story) {
      none => arrival(slot, position, plan, minute)
      some(was) if was == position => continue
      some(was) if was > position => :rises(position)
      else => if standing(slot, position) == :pushed {
        :is_pushed(position)
      } else {
        :drops(position)
      }
    }

    changes.push(Change { story: slot.story, event })
  }

  for position, held in before.slots {
    invariant if is_in_step { tells_each_once(changes) }
    invariant if is_in_step {
      every change in changes {
        is_true(change.event, change.story, before, after, plan, minute)
      }
    }

    invariant every change in changes {
      after.has(change.story) or any above in 0..position { shows(before, above, change.story) }
    }

    invariant every at: Position {
      before.slots[at]?.story == after.slots[at]?.story or is_told(at, after, changes)
    }

    invariant if is_in_step {
      every above in 0..position {
        before.slots[above]?.story == after.slots[above]?.story or is_told(above, before, changes)
      }
    }

    if held is some(slot) and not after.has(slot.story) {
      changes.push(Change { story: slot.story, event: departure(slot, after, plan, minute) })
    }
  }

  changes
}

fn arrival(slot: Slot, position: Position, plan: Plan, minute: Minute) -> Event {
  story = plan.story(slot.story)
  if slot.booking is none { return :fills(position) }
  if minute > 0 and story.embargo == minute { :embargo_lifts(position) } else { :arrives(position) }
}

fn departure(slot: Slot, after: FrontPage, plan: Plan, minute: Minute) -> Event {
  if minute >= plan.story(slot.story).expiry { return :expires }
  if is_banned_as_a_filler(slot.story, after, plan) { return :is_kept_apart }
  match absentees(after, plan, minute).get(slot.story) {
    some(:kept_apart) => :is_kept_apart
    some(_) => :is_pushed_off
    none => if slot.booking is none { :returns_to_reserve } else { :booking_ends }
  }
}

// This finishes a sentence that begins with the story's headline.
pub fn Event.text(self) -> Text {
  match self {
    :arrives(position) => "takes {place(position)}"
    :embargo_lifts(position) => "takes {place(position)} as its embargo lifts"
    :fills(position) => "fills {place(position)} from reserve"
    :rises(position) => "moves up to {place(position)}"
    :is_pushed(position) => "is pushed down to {place(position)}"
    :drops(position) => "moves down to {place(position)}"
    :expires => "expires"
    :is_pushed_off => "is pushed off the page"
    :is_kept_apart => "leaves, to avoid an unsuitable neighbor"
    :booking_ends => "leaves as its booking ends"
    :returns_to_reserve => "goes back into reserve"
  }
}

fn place(position: Position) -> Text {
  if position == 0 { "the lead" } else { position_name(position) }
}
