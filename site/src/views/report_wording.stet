// The report's findings, in words.
import time { Date }
import ../rules/calendar { dated_text }
import ../rules/clock { length_text }
import ../rules/plan { Plan }
import ../rules/report { Finding }
import ../rules/story { Story }
import ../rules/unseen { Neglect }

pub fn describe(finding: Finding, plan: Plan) -> Text {
  length = length_text(finding.span.length())
  match finding.value {
    :stale_lead(story) => "“{plan.story(story).headline}” leads for {length}."
    :stale_page => "Nothing on the page changes for {length}."
    :crowded(topic, stories) => "{stories} {topic.label} stories share the page for {length}."
    :holes(count) => "{count.with_noun("position is", "positions are")} empty for {length}."
    :pinned_together(upper, lower) => {
      "“{plan.story(upper).headline}” is pinned right above “{plan.story(lower).headline}”, an unsuitable neighbor."
    }
    :pinned_across_holes(upper, lower) => {
      "“{plan.story(upper).headline}” is pinned above “{plan.story(lower).headline}”, an unsuitable neighbor, with nothing between them."
    }
    :ousted_lead(story) => {
      "“{plan.story(story).headline}” is kept out of the lead by an unsuitable neighbor for {length}."
    }
    :same_headline(twins) =>
      "{twins.count} stories are headed “{plan.story(twins.first).headline}”."
  }
}

pub fn reason(neglect: Neglect, story: Story, night: Date) -> Text {
  match neglect {
    :embargoed => "It's embargoed until {dated_text(story.start(), night)}."
    :not_scheduled => "It's neither booked nor in reserve."
    :outside_its_hours => "It's only booked for before its embargo or after its expiry."
    :no_room => "It's pushed off the page for as long as it's booked."
    :kept_apart => "The only room for it is next to an unsuitable neighbor."
    :no_hole => "It's in reserve, but never gets a hole to fill."
  }
}
