// Reads what the editor types, and says what's wrong with it in her terms.
import unicode
import ./booking { Booking, Position, position_name }
import ./clock { Minute, Span, read_time, time_text }
import ./plan { Plan, Refusal }
import ./story { Story, StoryId, Topic }

pub data Mistake { message: Text }

pub fn explain(refusal: Refusal, plan: Plan) -> Text {
  match refusal {
    :pin_in_the_way(pin) => {
      headline = plan.story(pin.story).headline
      "“{headline}” is already pinned at {position_name(pin.position)}, {pin.span.text()}."
    }
    :no_such_story => "That story has been deleted."
    :no_such_booking => "That booking has been removed."
  }
}

pub fn read_span(from: Str, until: Str) -> Span {
  (start, end) = (read_field("The start", from), read_field("The end", until))
  if end <= start {
    fail Mistake { message: "A booking has to end after it starts." }
  }

  Span { from: start, to: end }
}

// A story's form, as it's being filled in.
pub data StoryDraft {
  headline: Text = "",
  topic: Topic = :world,
  embargo: Text = "",
  expiry: Text = "08:00",
  unsuitable: List<StoryId> = [],
  is_reserved: Bool = false,
}

pub fn draft_of(id: StoryId, plan: Plan) -> StoryDraft {
  story = plan.story(id)
  StoryDraft {
    headline: story.headline,
    topic: story.topic,
    embargo: if story.has_embargo() { time_text(story.embargo) } else { "" },
    expiry: time_text(story.expiry),
    unsuitable: plan.unsuitable_neighbors(id),
    is_reserved: plan.reserve.has(id),
  }
}

pub fn StoryDraft.story(self) -> Story {
  // An embargo that can't be read is never taken for none.
  claim if succeeds and not @embargo.is_blank() { read_time(@embargo) == result.embargo }
  claim if succeeds { read_time(@expiry) == result.expiry }

  headline = unicode.trim(@headline)
  if headline.is_empty() { fail Mistake { message: "Give the story a headline." } }
  embargo = if @embargo.is_blank() { 0 } else { read_field("The embargo", @embargo) }
  expiry = read_field("The expiry", @expiry)
  if expiry <= embargo {
    fail Mistake {
      message: "The expiry has to be after {time_text(embargo)}, or the story could never appear.",
    }
  }

  Story { headline, topic: @topic, embargo, expiry }
}

// Puts the draft in the plan, in place of the story `existing` or else as a new one.
pub fn StoryDraft.save(self, existing: StoryId?, edit plan: Plan) -> ignorable StoryId {
  story = @story()
  id = existing else plan.add_story(story)
  plan.revise_story(id, story)
  plan.set_unsuitable_neighbors(id, @unsuitable)
  plan.set_reserved(id, @is_reserved)
  id
}

// A booking's form. `new_story` counts only if no existing story is chosen.
pub data BookingDraft {
  existing: StoryId? = none,
  new_story: StoryDraft = StoryDraft {},
  position: Position,
  from: Text,
  until: Text,
  is_pinned: Bool = false,
}

pub fn BookingDraft.save(self, edit plan: Plan) {
  story = @existing else @new_story.save(none, edit plan)
  span = read_span(@from, @until)
  _ = plan.book(Booking { story, position: @position, span, is_pinned: @is_pinned })
}

fn read_field(name: Str, typed: Str) -> Minute {
  read_time(typed)
    else fail Mistake { message: "{name} has to be a time from 20:00 to 08:00, such as 23:30." }
}
