// What an editor would want to know about the night before she goes home.
import json { Json }
import ./booking { position_count }
import ./clock { night_length }
import ./night { Edition, Stretch, stretches, tells_the_night }
import ./plan { Plan }
import ./report_promises { lists_the_unseen }
import ./story { StoryId, Topic }
import ./unseen { Unseen, unseen_stories }

// A stretch is reported once it reaches one of these.
pub data Limits { lead_minutes: Int = 240, page_minutes: Int = 120, topic_stories: Int = 3 }
pub Limits is Json

pub type Warning =
  | stale_lead(story: StoryId)
  | stale_page
  | crowded(topic: Topic, stories: Int)
  | holes(count: Int)
  | pinned_together(upper: StoryId, lower: StoryId)

pub type Finding = Stretch<Warning>

pub data Report {
  stale: List<Finding>,
  crowded: List<Finding>,
  unseen: List<Unseen>,
  flaws: List<Finding>,
}

pub fn Report.count(self) -> Int { @stale.size + @crowded.size + @unseen.size + @flaws.size }

pub fn report_on(plan: Plan, editions: [Edition], limits: Limits) -> Report {
  claim if tells_the_night(editions, plan, night_length) { lists_the_unseen(result.unseen, plan) }

  Report {
    stale: in_order(stale_leads(editions, limits) + stale_pages(editions, limits)),
    crowded: in_order(crowded_topics(plan, editions, limits)),
    unseen: unseen_stories(plan, editions),
    flaws: in_order(holes(editions) + pinned_neighbors(plan, editions)),
  }
}

fn in_order(findings: [Finding]) -> List<Finding> {
  findings.sorted_by(finding => finding.span.from)
}

fn stale_leads(editions: [Edition], limits: Limits) -> List<Finding> {
  stretches(editions, page => page.story_at(0).map(story => Warning.stale_lead(story)))
    .filter(finding => finding.span.length() >= limits.lead_minutes)
}

// A page with nothing on it isn't called stale, since its holes are reported.
fn stale_pages(editions: [Edition], limits: Limits) -> List<Finding> {
  stretches(editions, page => some(page.lineup()))
    .filter(
      still => still.span.length() >= limits.page_minutes
        and still.value.any(story => story is not none)
    )
    .map(still => Stretch { span: still.span, value: Warning.stale_page })
}

fn crowded_topics(plan: Plan, editions: [Edition], limits: Limits) -> List<Finding> {
  Topic.all.flat_map(topic => stretches(editions, page => {
    stories = page.lineup().count(story => story is some(id) and plan.story(id).topic == topic)
    if stories >= limits.topic_stories { some(Warning.crowded(topic, stories)) } else { none }
  }))
}

fn holes(editions: [Edition]) -> List<Finding> {
  stretches(editions, page => {
    count = page.slots.count(slot => slot is none)
    if count > 0 { some(Warning.holes(count)) } else { none }
  })
}

fn pinned_neighbors(plan: Plan, editions: [Edition]) -> List<Finding> {
  var found = List<Finding>()
  for position in 1..position_count {
    found.append(stretches(editions, page => {
      (upper, lower) = (try page.story_at(position - 1), try page.story_at(position))
      if plan.are_unsuitable(upper, lower) {
        some(Warning.pinned_together(upper, lower))
      } else {
        none
      }
    }))
  }

  found
}
