// What the report has to say, in terms of the page at each minute. None of this runs, and it's
// worded without the report's helpers.
import ./absence { explains }
import ./booking { Position }
import ./clock { Minute, Span, night_length }
import ./front_page { FrontPage, lay_out }
import ./plan { Plan }
import ./promises { holds_a_booking, is_banned, is_due, is_in_date, is_marked_against, shows }
import ./report { Finding, Limits }
import ./story { StoryId }
import ./unseen { Neglect, Unseen }

// One story leads for the whole finding and no longer, and that's at least the limit.
pub spec fn is_a_stale_lead(finding: Finding, plan: Plan, limits: Limits) -> Bool {
  finding.value is :stale_lead(story)
    and finding.span.to - finding.span.from >= limits.lead_minutes
    and lasts_for(finding.span, plan, page => shows(page, 0, story))
}

// The same, for a page on which nothing that a reader can see changes, and which isn't blank.
pub spec fn is_a_stale_page(finding: Finding, plan: Plan, limits: Limits) -> Bool {
  first = lay_out(plan, finding.span.from)
  finding.value is :stale_page
    and finding.span.to - finding.span.from >= limits.page_minutes
    and (any position: Position { first.slots[position] is not none })
    and lasts_for(finding.span, plan, page => looks_like(page, first))
}

// One story is kept out of the lead for the whole finding, and no longer.
pub spec fn is_an_ousted_lead(finding: Finding, plan: Plan) -> Bool {
  finding.value is :ousted_lead(story)
    and lasts_for(finding.span, plan, page => page.ousted_lead == story)
}

// Something is true of the page for all of `span`, but not just before it or just after it.
pub spec fn lasts_for(span: Span, plan: Plan, is_true_of: fn(FrontPage) -> Bool) -> Bool {
  every minute in 0..night_length {
    if span.from - 1 <= minute <= span.to { is_true_of(lay_out(plan, minute)) == span.has(minute) }
  }
}

pub spec fn looks_like(page: FrontPage, other: FrontPage) -> Bool {
  every position: Position { page.slots[position]?.story == other.slots[position]?.story }
}

// Just the stories that no minute's page has are listed, each with a reason that's true.
pub spec fn lists_the_unseen(listed: [Unseen], plan: Plan) -> Bool {
  (every story, _ in plan.stories {
    is_ever_shown(story, plan) or any unseen in listed { unseen.story == story }
  })
    and every unseen in listed {
      not is_ever_shown(unseen.story, plan) and is_a_true_reason(unseen.why, unseen.story, plan)
    }
}

pub spec fn is_ever_shown(story: StoryId, plan: Plan) -> Bool {
  any minute in 0..night_length { lay_out(plan, minute).has(story) }
}

pub spec fn is_a_true_reason(why: Neglect, story: StoryId, plan: Plan) -> Bool {
  is_booked = any _, booking in plan.bookings { booking.story == story }

  // An embargo that lasts all night is the reason, whatever else is true.
  if plan.stories.get(story)?.embargo is some(embargo) and embargo >= night_length {
    return why == :embargoed
  }

  match why {
    :embargoed => false
    :not_scheduled => not is_booked and not plan.reserve.has(story)
    :outside_its_hours => is_booked and not is_ever_due(story, plan)
    :no_room => is_ever_due(story, plan) and every minute in 0..night_length {
      has_no_room(story, lay_out(plan, minute), plan, minute)
    }
    :no_hole => not is_booked and plan.reserve.has(story) and every minute in 0..night_length {
      has_no_room(story, lay_out(plan, minute), plan, minute)
    }
    :kept_apart => any minute in 0..night_length {
      gives_way_to_a_neighbor(story, lay_out(plan, minute), plan, minute)
    }
  }
}

pub spec fn is_ever_due(story: StoryId, plan: Plan) -> Bool {
  any _, booking in plan.bookings {
    booking.story == story and any minute in 0..night_length { is_due(booking, plan, minute) }
  }
}

// Every position that the story might have had, booked or from reserve, went to a stronger one.
pub spec fn has_no_room(story: StoryId, page: FrontPage, plan: Plan, minute: Minute) -> Bool {
  (every _, booking in plan.bookings {
    if booking.story == story and is_due(booking, plan, minute) {
      explains(:no_room, booking, page, plan, minute)
    }
  })
    and if is_in_date(story, plan, minute) {
      every position: Position { not is_offered(position, story, page, plan) }
    } else {
      true
    }
}

pub spec fn gives_way_to_a_neighbor(
  story: StoryId,
  page: FrontPage,
  plan: Plan,
  minute: Minute,
) -> Bool {
  (any _, booking in plan.bookings {
    booking.story == story and explains(:kept_apart, booking, page, plan, minute)
  })
    or (is_in_date(story, plan, minute) and any position: Position {
      is_offered(position, story, page, plan)
        and (is_beside_a_mark(position, story, page, plan) or is_banned(position, story, page))
    })
}

// The story is in reserve, and neither a booking nor an earlier reserve has the position.
pub spec fn is_offered(position: Position, story: StoryId, page: FrontPage, plan: Plan) -> Bool {
  not holds_a_booking(page, position) and any rank, reserve in plan.reserve {
    reserve == story
      and every earlier in 0..rank { not shows(page, position, plan.reserve[earlier]) }
  }
}

pub spec fn is_beside_a_mark(
  position: Position,
  story: StoryId,
  page: FrontPage,
  plan: Plan,
) -> Bool {
  is_marked_against(page, position - 1, story, plan)
    or is_marked_against(page, position + 1, story, plan)
}
