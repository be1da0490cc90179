// The plain models that several files' tests compare with. They share nothing with the code that
// they check.
import ./booking { Booking }
import ./plan { Plan }
import ./story { StoryId }

// A plain model of the bookings that are due, in the order that they get their turns.
pub fn modeled_turns(plan: Plan, minute: Int) -> List<Booking> {
  due = plan.bookings.values().filter(it => {
    it.span.from <= minute < it.span.to
      and (plan.story(it.story).embargo else 0) <= minute < plan.story(it.story).expiry
  })

  due
    .sorted_by(
      it => (-it.position, max(it.span.from, plan.story(it.story).embargo else 0), Int(it.story))
    )
    .reversed()
}

// A plain model of the three steps. Each story in turn tries a position, and stays if the whole
// page is still allowed. One that moves up tries the lead first. Returns the page, and the tries
// that worked, in order.
pub fn modeled_steps(
  plan: Plan,
  minute: Int,
  bans: [(StoryId, Int)],
  moving_up: StoryId?,
) -> (List<StoryId?>, List<(StoryId, Int)>) {
  in_date = plan.stories.keys()
    .filter(id => (plan.story(id).embargo else 0) <= minute < plan.story(id).expiry)
  due = modeled_turns(plan, minute)
  pins = List.filled_by(
    6,
    position => due.first_where(it => it.is_pinned and it.position == position)?.story,
  )

  var tries = List<(StoryId, Int)>()
  if moving_up is some(story) { tries.push((story, 0)) }
  for booking in due {
    for position in booking.position..6 { tries.push((booking.story, position)) }
  }

  for position in 0..6 {
    for story in plan.reserve {
      if in_date.has(story) { tries.push((story, position)) }
    }
  }

  var page = copy pins, placed = List<(StoryId, Int)>()
  for (story, position) in tries {
    if page[position] is not none or page.has(story) or bans.has((story, position)) { continue }
    page[position] = story
    if clashes(page, plan) > clashes(pins, plan) {
      page[position] = none
    } else {
      placed.push((story, position))
    }
  }

  (page, placed)
}

fn clashes(page: [StoryId?], plan: Plan) -> Int {
  plan.unsuitable_pairs.count(((one, other)) => {
    page.find(one) is some(here) and page.find(other) is some(there) and (here - there).abs() == 1
  })
}

// Does what a line of the running order says to `headline`, going by its words alone.
pub fn follow(headline: Str, words: Str, edit positions: Map<Text, Int>) {
  places = ["the lead", "2nd", "3rd", "4th", "5th", "6th"]
  (was, place) = (positions.swap_remove(headline), places.find_where(it => words.contains(it)))
  now = place else {
    expect was is not none
    return
  }

  match was {
    none => expect words.starts_with("takes ") or words.starts_with("fills ")
    some(from) if from > now => expect words.starts_with("moves up ")
    some(from) => expect from < now and words.contains(" down ")
  }

  positions[headline] = now
}
