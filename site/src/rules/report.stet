// What an editor would want to know about the night before she goes home.
import json { Json }
import ./booking { Position, position_count }
import ./clock { Span, night_length, whole_night }
import ./editions { Edition, Stretch, are_stretches, stretches, tells_the_night }
import ./front_page { FrontPage, lay_out }
import ./headline { Twins, twins_in }
import ./plan { Plan }
import ./report_promises {
  is_a_stale_lead, is_a_stale_page, is_an_ousted_lead, lasts_for, lists_the_unseen, looks_like,
}
import ./story { StoryId, Topic }
import ./unseen { Unseen, unseen_stories }

part proofs/report

// A stretch is reported once it reaches one of these.
pub data Limits { lead_minutes: Int = 240, page_minutes: Int = 120, topic_stories: Int = 3 }
pub Limits is Json

pub type Warning =
  | stale_lead(story: StoryId)
  | stale_page
  | crowded(topic: Topic, stories: Int)
  | holes(count: Int)
  | pinned_together(upper: StoryId, lower: StoryId)
  | pinned_across_holes(upper: StoryId, lower: StoryId)
  | ousted_lead(story: StoryId)
  | same_headline(Twins)

pub type Finding = Stretch<Warning>

pub data Report {
  stale: List<Finding>,
  crowded: List<Finding>,
  unseen: List<Unseen>,
  flaws: List<Finding>,
}

pub fn Report.count(self) -> Int { @stale.size + @crowded.size + @unseen.size + @flaws.size }

pub fn report_on(plan: Plan, editions: [Edition], limits: Limits) -> Report {
  spec is_its_night = tells_the_night(editions, plan, night_length)
  claim if is_its_night { lists_the_unseen(result.unseen, plan) }
  claim if is_its_night {
    every finding: Finding {
      result.stale.has(finding)
        == (is_a_stale_lead(finding, plan, limits) or is_a_stale_page(finding, plan, limits))
    }
  }

  claim if is_its_night {
    every finding: Finding {
      (result.flaws.has(finding) and finding.value is :ousted_lead(_))
        == is_an_ousted_lead(finding, plan)
    }
  }

  Report {
    stale: in_order(stale_leads(plan, editions, limits) + stale_pages(plan, editions, limits)),
    crowded: in_order(crowded_topics(plan, editions, limits)),
    unseen: unseen_stories(plan, editions),
    flaws: in_order(
      holes(editions)
        + pinned_neighbors(plan, editions)
        + pins_across_holes(plan, editions)
        + ousted_leads(plan, editions)
        + same_headlines(plan)
    ),
  }
}

fn in_order(findings: [Finding]) -> List<Finding> {
  findings.sorted_by(finding => finding.span.from)
}

fn stale_leads(plan: Plan, editions: [Edition], limits: Limits) -> List<Finding> {
  claim if tells_the_night(editions, plan, night_length) {
    every finding: Finding {
      result.has(finding) == is_a_stale_lead(finding, plan, limits)
    }
  }

  leads = stretches(editions, lead_of)
  proof findings_are_whole(leads, editions, plan, lead_of)
  leads.filter(finding => finding.span.length() >= limits.lead_minutes)
}

fn lead_of(page: FrontPage) -> Warning? { page.story_at(0).map(story => Warning.stale_lead(story)) }

// A page with nothing on it isn't called stale, since its holes are reported.
fn stale_pages(plan: Plan, editions: [Edition], limits: Limits) -> List<Finding> {
  claim if tells_the_night(editions, plan, night_length) {
    every finding: Finding {
      result.has(finding) == is_a_stale_page(finding, plan, limits)
    }
  }

  stills = stretches(editions, lineup_of)
  proof stills_are_whole(stills, editions, plan)
  long = stills.filter(
    still => still.span.length() >= limits.page_minutes
      and still.value.any(story => story is not none)
  )
  found = long.map(still => Stretch { span: still.span, value: Warning.stale_page })
  prove every still in long {
    found.has(Stretch { span: still.span, value: Warning.stale_page })
  }

  prove if tells_the_night(editions, plan, night_length) {
    every finding: Finding {
      if is_a_stale_page(finding, plan, limits) {
        any still in long { still.span == finding.span }
      }
    }
  }

  found
}

fn lineup_of(page: FrontPage) -> List<StoryId?>? { page.lineup() }

fn crowded_topics(plan: Plan, editions: [Edition], limits: Limits) -> List<Finding> {
  Topic.all.flat_map(topic => stretches(editions, page => {
    stories = page.lineup().count(story => story is some(id) and plan.story(id).topic == topic)
    if stories >= limits.topic_stories { some(Warning.crowded(topic, stories)) } else { none }
  }))
}

fn holes(editions: [Edition]) -> List<Finding> {
  claim every finding in result { finding.value is :holes(_) }

  stretches(editions, page => {
    count = page.slots.count(slot => slot is none)
    if count > 0 { some(Warning.holes(count)) } else { none }
  })
}

fn pinned_neighbors(plan: Plan, editions: [Edition]) -> List<Finding> {
  claim every finding in result { finding.value is :pinned_together(_, _) }

  var found = List<Finding>()
  for position in 1..position_count {
    found.append(stretches(editions, page => {
      (upper, lower) = (try page.story_at(position - 1), try page.story_at(position))
      if plan.are_unsuitable(upper, lower) {
        some(Warning.pinned_together(upper, lower))
      } else {
        none
      }
    }))
  }

  found
}

// Each pair is followed through the night, so its stretch goes on if either pin changes position.
fn pins_across_holes(plan: Plan, editions: [Edition]) -> List<Finding> {
  claim every finding in result { finding.value is :pinned_across_holes(_, _) }

  var found = List<Finding>()
  for pair in Set.of(editions.flat_map(edition => pairs_across_holes(edition.page, plan))) {
    found.append(stretches(editions, page => {
      pairs_across_holes(page, plan).first_where(other => other == pair)
    }))
  }

  found
}

// Only two pins can be left like this.
fn pairs_across_holes(page: FrontPage, plan: Plan) -> List<Warning> {
  claim every pair in result { pair is :pinned_across_holes(_, _) }

  var pairs = List<Warning>()
  for position in 0..position_count {
    if page.story_at(position) is some(lower)
        and page.position_above(position) is some(above)
        and above < position - 1
        and page.story_at(above) is some(upper)
        and plan.are_unsuitable(upper, lower) {
      pairs.push(:pinned_across_holes(upper, lower))
    }
  }

  pairs
}

fn ousted_leads(plan: Plan, editions: [Edition]) -> List<Finding> {
  claim if tells_the_night(editions, plan, night_length) {
    every finding: Finding { result.has(finding) == is_an_ousted_lead(finding, plan) }
  }

  found = stretches(editions, ousted_lead_of)
  proof findings_are_whole(found, editions, plan, ousted_lead_of)
  found
}

fn ousted_lead_of(page: FrontPage) -> Warning? {
  page.ousted_lead.map(story => Warning.ousted_lead(story))
}

fn same_headlines(plan: Plan) -> List<Finding> {
  claim every finding in result { finding.value is :same_headline(_) }

  twins_in(plan).map(twins => Stretch { span: whole_night, value: Warning.same_headline(twins) })
}
