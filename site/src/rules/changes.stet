// What happens to each story when the page changes, and why.
import ./absence { absentees }
import ./booking { Position, position_name }
import ./clock { Minute }
import ./front_page { FrontPage, Slot }
import ./night { Edition, standing }
import ./plan { Plan }
import ./story { StoryId }

pub type Event =
  | arrives(at: Position)
  | embargo_lifts(at: Position)
  | fills(at: Position)
  | rises(to: Position)
  | is_pushed(to: Position)
  | drops(to: Position)
  | expires
  | is_pushed_off
  | is_kept_apart
  | booking_ends
  | returns_to_reserve

pub data Change { story: StoryId, event: Event }

// One minute's changes: first those on the new page, from the top, and then the departures.
pub data Update { key minute: Minute, changes: List<Change> }

// The first update is the page that the night opens with.
pub fn running_order(plan: Plan, editions: [Edition]) -> List<Update> {
  var updates = List<Update>(), before = FrontPage.blank()
  for edition in editions {
    changes = changes_between(before, edition.page, plan, edition.span.from)
    if not changes.is_empty() { updates.push(Update { minute: edition.span.from, changes }) }
    before = edition.page
  }

  updates
}

fn changes_between(
  before: FrontPage,
  after: FrontPage,
  plan: Plan,
  minute: Minute,
) -> List<Change> {
  var changes = List<Change>()
  for position, held in after.slots {
    slot = held else continue
    event = match before.position_of(slot.story) {
      none => arrival(slot, position, plan, minute)
      some(was) if was == position => continue
      some(was) if was > position => :rises(position)
      else => if standing(slot, position) == :pushed {
        :is_pushed(position)
      } else {
        :drops(position)
      }
    }

    changes.push(Change { story: slot.story, event })
  }

  for held in before.slots {
    if held is some(slot) and not after.has(slot.story) {
      changes.push(Change { story: slot.story, event: departure(slot, after, plan, minute) })
    }
  }

  changes
}

fn arrival(slot: Slot, position: Position, plan: Plan, minute: Minute) -> Event {
  story = plan.story(slot.story)
  if slot.booking is none { return :fills(position) }
  if story.has_embargo() and story.embargo == minute {
    :embargo_lifts(position)
  } else {
    :arrives(position)
  }
}

fn departure(slot: Slot, after: FrontPage, plan: Plan, minute: Minute) -> Event {
  if minute >= plan.story(slot.story).expiry { return :expires }
  match absentees(after, plan, minute).get(slot.story) {
    some(:kept_apart) => :is_kept_apart
    some(_) => :is_pushed_off
    none => if slot.booking is none { :returns_to_reserve } else { :booking_ends }
  }
}

// This finishes a sentence that begins with the story's headline.
pub fn Event.text(self) -> Text {
  match self {
    :arrives(position) => "takes {place(position)}"
    :embargo_lifts(position) => "takes {place(position)} as its embargo lifts"
    :fills(position) => "fills {place(position)} from reserve"
    :rises(position) => "moves up to {place(position)}"
    :is_pushed(position) => "is pushed down to {place(position)}"
    :drops(position) => "moves down to {place(position)}"
    :expires => "expires"
    :is_pushed_off => "is pushed off the page"
    :is_kept_apart => "leaves, to avoid an unsuitable neighbor"
    :booking_ends => "leaves as its booking ends"
    :returns_to_reserve => "goes back into reserve"
  }
}

fn place(position: Position) -> Text {
  if position == 0 { "the lead" } else { position_name(position) }
}
