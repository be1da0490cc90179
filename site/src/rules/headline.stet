// The same headline is the same story, since a reader has nothing else to tell them apart by.
import unicode
import ./plan { Plan }
import ./story { StoryId }

// Two headlines have one key if they differ only in capitals, or in the spaces around their words.
pub fn headline_key(headline: Str) -> Text { unicode.words(unicode.name_key(headline)).join(" ") }

pub spec fn is_headed(id: StoryId, headline: Str, plan: Plan) -> Bool {
  plan.stories.get(id) is some(story) and headline_key(story.headline) == headline_key(headline)
}

// Two stories share a headline only if both had it already, as they may in an old plan or a file.
pub spec fn makes_no_twins(before: Plan, after: Plan) -> Bool {
  every id, story in after.stories {
    every other, _ in after.stories {
      if other != id and is_headed(other, story.headline, after) {
        is_headed(id, story.headline, before) and is_headed(other, story.headline, before)
      }
    }
  }
}
