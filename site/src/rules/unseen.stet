// The stories that no reader ever sees, and why.
import ./absence { absence, explains, is_left_by }
import ./booking { Booking, position_count }
import ./clock { night_length }
import ./editions { Edition, tells_the_night }
import ./front_page { lay_out }
import ./plan { Plan }
import ./promises { is_due, is_in_date, keeps_every_promise }
import ./report_promises {
  gives_way_to_a_neighbor, has_no_room, is_a_true_reason, is_beside_a_mark, is_ever_due,
  is_ever_shown, is_offered, lists_the_unseen,
}
import ./story { StoryId }

pub type Neglect = embargoed | not_scheduled | outside_its_hours | no_room | kept_apart | no_hole
pub data Unseen { story: StoryId, why: Neglect }

pub fn unseen_stories(plan: Plan, editions: [Edition]) -> List<Unseen> {
  claim if tells_the_night(editions, plan, night_length) { lists_the_unseen(result, plan) }

  prove if tells_the_night(editions, plan, night_length) {
    every edition in editions { edition.page == lay_out(plan, edition.span.from) }
  }

  prove if tells_the_night(editions, plan, night_length) {
    every story, _ in plan.stories { is_seen(story, editions) == is_ever_shown(story, plan) }
  }

  plan.stories.keys()
    .filter(story => not is_seen(story, editions))
    .map(story => Unseen { story, why: neglect(story, plan, editions) })
}

fn is_seen(story: StoryId, editions: [Edition]) -> Bool {
  editions.any(edition => edition.page.has(story))
}

fn neglect(story: StoryId, plan: Plan, editions: [Edition]) -> Neglect {
  spec is_unseen = tells_the_night(editions, plan, night_length) and not is_ever_shown(story, plan)
  claim if is_unseen { is_a_true_reason(result, story, plan) }

  window = plan.story(story).window() else return :embargoed

  // Naming a minute of each edition saves the prover a long search.
  prove if is_unseen {
    every edition in editions {
      edition.page == lay_out(plan, edition.span.from) and not edition.page.has(story)
    }
  }

  prove if is_unseen {
    every edition in editions { leaves_out(story, edition, plan) }
  }

  bookings = plan.bookings.values().filter(booking => booking.story == story)
  prove are_bookings_of(story, bookings, plan)
  rank = plan.reserve.find(story)
  if editions.any(edition => is_kept_apart(story, bookings, rank, edition, plan)) {
    return :kept_apart
  }

  prove if is_unseen {
    every edition in editions {
      every minute in edition.span.from..edition.span.to {
        has_no_room(story, edition.page, plan, minute)
      }
    }
  }

  prove every booking in bookings {
    booking.span.overlaps(window) == is_due(booking, plan, max(booking.span.from, window.from))
  }

  if bookings.any(booking => booking.span.overlaps(window)) { return :no_room }
  if not bookings.is_empty() { return :outside_its_hours }
  if rank is none { :not_scheduled } else { :no_hole }
}

spec fn leaves_out(story: StoryId, edition: Edition, plan: Plan) -> Bool {
  not edition.page.has(story) and every minute in edition.span.from..edition.span.to {
    keeps_every_promise(edition.page, plan, minute)
  }
}

spec fn are_bookings_of(story: StoryId, bookings: [Booking], plan: Plan) -> Bool {
  (every booking in bookings {
    plan.bookings.values().has(booking) and booking.story == story
  }) and every _, booking in plan.bookings { booking.story != story or bookings.has(booking) }
}

// Whether a story that isn't in this edition would have been, but for an unsuitable neighbor.
// `rank` is its place in the reserve list.
fn is_kept_apart(
  story: StoryId,
  bookings: [Booking],
  rank: Int?,
  edition: Edition,
  plan: Plan,
) -> Bool {
  proved require rank == plan.reserve.find(story)
  spec minutes = edition.span
  claim if are_bookings_of(story, bookings, plan) and leaves_out(story, edition, plan) {
    if result {
      any minute in minutes.from..minutes.to {
        gives_way_to_a_neighbor(story, edition.page, plan, minute)
      }
    } else {
      every minute in minutes.from..minutes.to { has_no_room(story, edition.page, plan, minute) }
    }
  }

  window = plan.story(story).window() else return false
  in_date = edition.span.shared_with(window) else return false
  for done, booking in bookings {
    invariant if are_bookings_of(story, bookings, plan) and leaves_out(story, edition, plan) {
      every earlier in bookings[..done] {
        every minute in minutes.from..minutes.to {
          if is_due(earlier, plan, minute) {
            explains(:no_room, earlier, edition.page, plan, minute)
          }
        }
      }
    }

    missed = booking.span.shared_with(in_date) else continue
    if absence(booking, edition.page, plan, missed.from) == :kept_apart { return true }
  }

  // If a hole came down to the story in the reserve list, only a neighbor can have kept it out.
  ahead = plan.reserve[..(rank else return false)]
  for position in 0..position_count {
    invariant every above in 0..position { not is_offered(above, story, edition.page, plan) }

    if is_left_by(ahead, edition.page.slots[position]) {
      prove is_offered(position, story, edition.page, plan)
      prove if leaves_out(story, edition, plan) {
        gives_way_to_a_neighbor(story, edition.page, plan, in_date.from)
      } by {
        prove keeps_every_promise(edition.page, plan, in_date.from)
          and is_in_date(story, plan, in_date.from)
      }

      return true
    }
  }

  false
}
