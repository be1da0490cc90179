// What an editor would want to know about the night before she goes home.
import json { Json }
import ./absence { absence }
import ./booking { Booking, Position, position_count }
import ./clock { night_length }
import ./front_page { FrontPage, lay_out }
import ./night { Edition, Stretch, editions_of, stretches }
import ./plan { Plan }
import ./story { StoryId, Topic }

// A stretch is reported once it reaches one of these.
pub data Limits { lead_minutes: Int = 240, page_minutes: Int = 120, topic_stories: Int = 3 }
pub Limits is Json

pub type Warning =
  | stale_lead(story: StoryId)
  | stale_page
  | crowded(topic: Topic, stories: Int)
  | holes(count: Int)
  | pinned_together(upper: StoryId, lower: StoryId)

pub type Finding = Stretch<Warning>

pub type Neglect = not_scheduled | outside_its_hours | no_room | kept_apart | no_hole
pub data Unseen { story: StoryId, why: Neglect }

pub data Report {
  stale: List<Finding>,
  crowded: List<Finding>,
  unseen: List<Unseen>,
  flaws: List<Finding>,
}

pub fn Report.count(self) -> Int { @stale.size + @crowded.size + @unseen.size + @flaws.size }

pub fn report_on(plan: Plan, editions: [Edition], limits: Limits) -> Report {
  Report {
    stale: in_order(stale_leads(editions, limits) + stale_pages(editions, limits)),
    crowded: in_order(crowded_topics(plan, editions, limits)),
    unseen: plan.stories.keys()
      .filter(story => not is_seen(story, editions))
      .map(story => Unseen { story, why: neglect(story, plan, editions) }),
    flaws: in_order(holes(editions) + pinned_neighbors(plan, editions)),
  }
}

fn in_order(findings: [Finding]) -> List<Finding> {
  findings.sorted_by(finding => finding.span.from)
}

fn stale_leads(editions: [Edition], limits: Limits) -> List<Finding> {
  stretches(editions, page => page.story_at(0).map(story => Warning.stale_lead(story)))
    .filter(finding => finding.span.length() >= limits.lead_minutes)
}

// A page with nothing on it isn't called stale, since its holes are reported.
fn stale_pages(editions: [Edition], limits: Limits) -> List<Finding> {
  stretches(editions, page => some(page.lineup()))
    .filter(
      still => still.span.length() >= limits.page_minutes
        and still.value.any(story => story is not none)
    )
    .map(still => Stretch { span: still.span, value: Warning.stale_page })
}

fn crowded_topics(plan: Plan, editions: [Edition], limits: Limits) -> List<Finding> {
  Topic.all.flat_map(topic => stretches(editions, page => {
    stories = page.lineup().count(story => story is some(id) and plan.story(id).topic == topic)
    if stories >= limits.topic_stories { some(Warning.crowded(topic, stories)) } else { none }
  }))
}

fn holes(editions: [Edition]) -> List<Finding> {
  stretches(editions, page => {
    count = page.slots.count(slot => slot is none)
    if count > 0 { some(Warning.holes(count)) } else { none }
  })
}

fn pinned_neighbors(plan: Plan, editions: [Edition]) -> List<Finding> {
  var found = List<Finding>()
  for position in 1..position_count {
    found.append(stretches(editions, page => {
      (upper, lower) = (try page.story_at(position - 1), try page.story_at(position))
      if plan.are_unsuitable(upper, lower) {
        some(Warning.pinned_together(upper, lower))
      } else {
        none
      }
    }))
  }

  found
}

fn is_seen(story: StoryId, editions: [Edition]) -> Bool {
  editions.any(edition => edition.page.has(story))
}

// A story counts as seen just if some minute of the night has it on the page.
pub proof fn seen_means_shown(plan: Plan, story: StoryId) {
  spec is_ever_shown = any minute in 0..night_length { lay_out(plan, minute).has(story) }
  claim is_seen(story, editions_of(plan)) == is_ever_shown

  prove every edition in editions_of(plan) { edition.page == lay_out(plan, edition.span.from) }
}

fn neglect(story: StoryId, plan: Plan, editions: [Edition]) -> Neglect {
  bookings = plan.bookings.values().filter(booking => booking.story == story)
  if editions.any(edition => is_kept_apart(story, bookings, edition, plan)) { return :kept_apart }
  window = plan.story(story).window()
  if bookings.any(booking => booking.span.overlaps(window)) { return :no_room }
  if not bookings.is_empty() { return :outside_its_hours }
  if plan.reserve.has(story) { :no_hole } else { :not_scheduled }
}

// Whether a story that isn't in this edition would have been, but for an unsuitable neighbor.
fn is_kept_apart(story: StoryId, bookings: [Booking], edition: Edition, plan: Plan) -> Bool {
  in_date = edition.span.shared_with(plan.story(story).window()) else return false
  for booking in bookings {
    missed = booking.span.shared_with(in_date) else continue
    if absence(booking, edition.page, plan, missed.from) == :kept_apart { return true }
  }

  for position in 0..position_count {
    if is_kept_from_filling(position, story, edition.page, plan) { return true }
  }

  false
}

fn is_kept_from_filling(position: Position, story: StoryId, page: FrontPage, plan: Plan) -> Bool {
  if not page.has_unsuitable_neighbor(story, position, plan) { return false }
  rank = plan.reserve.find(story) else return false
  slot = page.slots[position] else return true
  slot.booking is none and not plan.reserve[..rank].has(slot.story)
}
