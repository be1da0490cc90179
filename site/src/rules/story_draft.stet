// A story's form, as it's being filled in, and what sending it does to the plan.
import time { Date }
import unicode
import ./calendar {
  Time, closing_hour, date_text, dated_text, minute_of_day, on_the_clock, time_at,
}
import ./clock { read_time_of_day, time_of_day_text }
import ./headline { is_taken, makes_no_twins, taken_by }
import ./mistake { Mistake }
import ./plan { Plan, Refusal, keeps_other_marks, keeps_other_stories, reserve_after }
import ./story { Story, StoryId, Topic }
import ./time_draft { TimeDraft, time_draft }

// The draft has all that's typed, so that the claims cover it.
pub data StoryDraft {
  // The night that the form was opened in.
  night: Date,
  headline: Text = "",
  topic: Topic = :world,
  embargo: TimeDraft = TimeDraft {},
  expiry: TimeDraft = TimeDraft { time: "08:00" },
  unsuitable: List<StoryId> = [],
  // Words in the neighbors' field, for which no story has been picked.
  search: Text = "",
  is_reserved: Bool = false,
}

spec fn StoryDraft.is_complete(self) -> Bool {
  not unicode.trim(@headline).is_empty()
    and @search.is_blank()
    and @expiry.meaning(@night) is some(expiry)
    and expiry > 0
    and (@embargo.is_blank() or (@embargo.meaning(@night) is some(embargo) and embargo < expiry))
}

// It's filled in properly, as the story `existing` or else as a new one.
pub spec fn StoryDraft.may_be_saved(self, existing: StoryId?, plan: Plan) -> Bool {
  @is_complete()
    and not is_taken(unicode.trim(@headline), existing, plan)
    and not @gives_a_day_early_embargo(existing, plan)
    and if existing is some(id) { plan.stories.has(id) } else { true }
}

spec fn StoryDraft.gives_a_day_early_embargo(self, existing: StoryId?, plan: Plan) -> Bool {
  @embargo.date == @night
    and read_time_of_day(@embargo.time) is some(of_day)
    and of_day <= 8 * 60
    and not (existing is some(id) and plan.stories.get(id)?.embargo == @embargo.meaning(@night))
}

// An embargo that can't be read is never taken for none.
spec fn StoryDraft.has_hours_of(self, story: Story) -> Bool {
  @expiry.meaning(@night) == story.expiry and match story.embargo {
    none => @embargo.is_blank()
    some(embargo) => not @embargo.is_blank() and @embargo.meaning(@night) == embargo
  }
}

spec fn StoryDraft.describes(self, story: Story) -> Bool {
  story.headline == unicode.trim(@headline) and story.topic == @topic and @has_hours_of(story)
}

// The story `id` now has all that the form says, and nothing about another story has changed.
pub spec fn StoryDraft.is_saved_as(self, id: StoryId, before: Plan, after: Plan) -> Bool {
  after.stories.get(id) is some(story)
    and @describes(story)
    and (every other: StoryId {
      other == id or after.are_unsuitable(id, other) == @unsuitable.has(other)
    })
    and after.reserve == reserve_after(id, @is_reserved, before.reserve)
    and keeps_other_stories(id, before, after)
    and keeps_other_marks(id, before, after)
}

// An embargo from 00:00 to 08:00 on the night's own date has lifted, though it looks like one of
// the night's small hours. A story has one only if it had it already.
pub spec fn lifts_nothing_a_day_early(night: Date, before: Plan, after: Plan) -> Bool {
  midnight = night.day_number() * 24 * 60
  every id, story in after.stories {
    if story.embargo is some(embargo)
        and midnight <= on_the_clock(embargo, night) <= midnight + 8 * 60 {
      before.stories.get(id)?.embargo == embargo
    }
  }
}

pub fn draft_of(id: StoryId, plan: Plan, night: Date) -> StoryDraft {
  // The form opens with all that the plan says, so saving it loses nothing that she didn't change.
  claim plan.stories.get(id) is some(story)
    and result.headline == story.headline
    and result.topic == story.topic
    and result.has_hours_of(story)
  claim every other, _ in plan.stories {
    result.unsuitable.has(other) == plan.are_unsuitable(id, other)
  }

  claim result.is_reserved == plan.reserve.has(id) and result.search.is_empty()
  claim result.night == night

  story = plan.story(id)
  StoryDraft {
    night,
    headline: story.headline,
    topic: story.topic,
    embargo: if story.embargo is some(embargo) { time_draft(embargo, night) } else { TimeDraft {} },
    expiry: time_draft(story.expiry, night),
    unsuitable: plan.unsuitable_neighbors(id),
    is_reserved: plan.reserve.has(id),
  }
}

pub fn StoryDraft.story(self) -> Story {
  claim succeeds == @is_complete()
  claim if succeeds { @describes(result) }

  headline = unicode.trim(@headline)
  if headline.is_empty() { fail Mistake { message: "Give the story a headline." } }
  embargo: Time? = if @embargo.is_blank() { none } else { @embargo.read_as("The embargo", @night) }
  expiry = @expiry.read_as("The expiry", @night)
  earliest = max(embargo else 0, 0)
  if expiry <= earliest {
    fail Mistake {
      message: "The expiry has to be after {dated_text(earliest, @night)}, or the story could never appear.",
    }
  }

  if not @search.is_blank() {
    fail Mistake {
      message: "“{@search.trim()}” isn't marked as an unsuitable neighbor yet. Pick it from the list, or clear that field.",
    }
  }

  Story { headline, topic: @topic, embargo, expiry }
}

// Puts the draft in the plan, in place of the story `existing` or else as a new one.
pub fn StoryDraft.save(self, existing: StoryId?, edit plan: Plan) -> ignorable StoryId {
  claim succeeds == @may_be_saved(existing, old plan)
  claim if fails { identical(plan, old plan) } else { @is_saved_as(result, old plan, plan) }
  claim if succeeds {
    if existing is some(id) { result == id } else { not (old plan).stories.has(result) }
  }

  claim identical(plan.bookings, (old plan).bookings)
  claim makes_no_twins(old plan, plan)
  claim lifts_nothing_a_day_early(@night, old plan, plan)

  story = @story()
  if @headline_problem(existing, plan) is some(message) { fail Mistake { message } }
  if @embargo_problem(existing, plan) is some(message) { fail Mistake { message } }
  id = existing else plan.add_story(story)
  plan.revise_story(id, story)
  plan.set_unsuitable_neighbors(id, @unsuitable)
  plan.set_reserved(id, @is_reserved)
  id
}

pub fn StoryDraft.headline_problem(self, existing: StoryId?, plan: Plan) -> Text? {
  holder = try taken_by(unicode.trim(@headline), existing, plan)
  "There's already a story headed “{plan.story(holder).headline}”."
}

// She could mean either this morning or the coming one, unless the story has that embargo already.
fn StoryDraft.embargo_problem(self, existing: StoryId?, plan: Plan) -> Text? {
  embargo = try @embargo.meaning(@night)
  if not is_in_the_morning_before(embargo, @night) { return none }
  if existing is some(id) and plan.stories.get(id)?.embargo == embargo { return none }
  morning = if @night.plus_days(1) is some(date) { date_text(date) } else { "the next day" }
  "In this night, {time_of_day_text(minute_of_day(embargo))} is on {morning}. Give that date, or clear the embargo if it has already lifted."
}

// That's from 00:00 to 08:00 on the night's own date, long before it begins.
fn is_in_the_morning_before(when: Time, night: Date) -> Bool {
  time_at(night, 0, night) <= when <= time_at(night, closing_hour * 60, night)
}

// Saves a form that was `opened` on the story `id`. If another tab has changed that story since,
// the form's old entries would undo the change, so it's refused.
pub fn StoryDraft.save_over(self, id: StoryId, opened: StoryDraft, edit plan: Plan) {
  require @night == opened.night
  claim succeeds == (@may_be_saved(id, old plan) and draft_of(id, old plan, opened.night) == opened)
  claim if fails { identical(plan, old plan) } else { @is_saved_as(id, old plan, plan) }
  claim identical(plan.bookings, (old plan).bookings)
  claim makes_no_twins(old plan, plan)
  claim lifts_nothing_a_day_early(@night, old plan, plan)

  // An embargo or an expiry moves only if she has typed over it.
  claim if (old plan).stories.get(id) is some(was) {
    plan.stories.get(id) is some(now)
      and (@embargo != opened.embargo or now.embargo == was.embargo)
      and (@expiry != opened.expiry or now.expiry == was.expiry)
  }

  check_unchanged(id, opened, plan)
  @save(id, edit plan)
}

// Deletes the story that a form was `opened` on, and never one that has taken its id since.
pub fn delete_story(id: StoryId, opened: StoryDraft, edit plan: Plan) {
  claim succeeds == ((old plan).stories.has(id) and draft_of(id, old plan, opened.night) == opened)
  claim if fails {
    identical(plan, old plan)
  } else {
    (old plan).stories.get(id)?.headline == opened.headline and not plan.stories.has(id)
  }

  claim keeps_other_stories(id, old plan, plan)

  check_unchanged(id, opened, plan)
  plan.remove_story(id)
}

fn check_unchanged(id: StoryId, opened: StoryDraft, plan: Plan) {
  if not plan.stories.has(id) { fail Refusal.no_such_story }
  if draft_of(id, plan, opened.night) != opened {
    fail Mistake {
      message: "This story has been changed in another tab. Cancel, and open it again to see how.",
    }
  }
}
