// The same headline is the same story, since a reader has nothing else to tell them apart by.
import unicode
import ./plan { Plan }
import ./story { StoryId }

// Two headlines have one key if they differ only in capitals, or in the spaces around their words.
pub fn headline_key(headline: Str) -> Text { unicode.words(unicode.name_key(headline)).join(" ") }

pub spec fn is_headed(id: StoryId, headline: Str, plan: Plan) -> Bool {
  plan.stories.get(id) is some(story) and headline_key(story.headline) == headline_key(headline)
}

// The story `existing`, or else a new one, would be given a headline that another story has. A
// story that keeps its headline isn't given it, even if it already has a twin.
pub spec fn is_taken(headline: Str, existing: StoryId?, plan: Plan) -> Bool {
  not (existing is some(id) and is_headed(id, headline, plan))
    and any other, _ in plan.stories { is_headed(other, headline, plan) }
}

// Two stories share a headline only if both had it already, as they may in an old plan or a file.
pub spec fn makes_no_twins(before: Plan, after: Plan) -> Bool {
  every id, story in after.stories {
    every other, _ in after.stories {
      if other != id and is_headed(other, story.headline, after) {
        is_headed(id, story.headline, before) and is_headed(other, story.headline, before)
      }
    }
  }
}

// The story that has taken a headline, if there is one.
pub fn taken_by(headline: Str, existing: StoryId?, plan: Plan) -> StoryId? {
  claim (result is not none) == is_taken(headline, existing, plan)
  claim if result is some(id) { is_headed(id, headline, plan) }

  key = headline_key(headline)
  if existing is some(id)
      and plan.stories.get(id) is some(own)
      and headline_key(own.headline) == key {
    return none
  }

  for id, story in plan.stories {
    if headline_key(story.headline) == key { return id }
  }

  none
}

// The stories that share a headline, and which of them was written first.
pub data Twins { first: StoryId, count: Int }

pub fn twins_in(plan: Plan) -> List<Twins> {
  var sets = Map<Text, Twins>()
  for id in plan.stories.keys().sorted_by(id => Int(id)) {
    key = headline_key(plan.story(id).headline)
    sets.get_or_insert(key, Twins { first: id, count: 0 }).count += 1
  }

  sets.values().filter(twins => twins.count > 1)
}
